// Estimates how long simulating takes, in units of about one caller or agent. Effort only decides
// when a comparison pauses to report, and never changes a result.
import ./headcount { count_stints }
import ./plan { Plan, Staffing }

// This takes about a tenth of a second.
pub const per_turn = 2_000_000

// Drawing a day that has this many callers.
pub fn to_draw(plan: Plan, callers: Size) -> Int {
  callers + plan.forecast.demand.size * plan.forecast.intervals()
}

// Playing that day against one roster.
pub fn to_play(plan: Plan, roster: Staffing, callers: Size) -> Int {
  callers + to_set_up(roster) + to_score(plan)
}

fn to_set_up(roster: Staffing) -> Int {
  roster.crews.sum(crew => {
    counts = crew.headcount.agents
    1 + crew.shifts.sum(shift => 1 + shift.agents) + counts.size + count_stints(counts)
  })
}

// Judging a skill takes about as long as serving a few callers, and adding up a period takes less.
fn to_score(plan: Plan) -> Int { plan.skills.size * (4 + plan.periods()) }
