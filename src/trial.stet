// Runs a comparison day by day, and spends each day only on the rosters that are still too close.
import json { Json }
import ./evidence { Estimate, Evidence, Verdict }
import ./forecast { Caller, is_in_order, minutes }
import ./plan { Plan, Staffing }
import ./routing
import ./tally { Tally }

pub data Standing is Json {
  name: Text,
  verdict: Verdict,
  days: Size,
  on_time: Estimate?,
  calls: Tally,
}

// `evidence` has an item for each of the plan's rosters.
pub type Trial { plan: Frozen<Plan>, pub readonly days: Size = 0, evidence: List<Evidence> }
  claim @evidence.size == @plan.rosters.size
  claim @days <= @plan.max_days
  // No roster misses a day unless it has its verdict.
  claim every each in @evidence {
    each.days == @days or (each.days < @days and each.verdict(@plan.target) is not :too_close)
  }
  // Neither a roster's rivals nor the pauses have any bearing on its numbers.
  claim every i, each in @evidence { each == run_alone(@plan, @plan.rosters[i], @days) }
  // No day is run once every roster has its verdict.
  claim @days == 0 or any each in @evidence { each.days == @days }

// What one roster has to show after this many days, when it stops at its first verdict.
spec fn run_alone(plan: Plan, roster: Staffing, days: Size) -> Evidence {
  if days == 0 { return Evidence.new() }
  before = run_alone(plan, roster, days - 1)
  if before.verdict(plan.target) is not :too_close { return before }
  before.with_day(play(plan, roster, plan.forecast.callers(plan.seed, days - 1)))
}

pub fn Trial.new(take plan: Plan) -> Trial {
  claim identical(result.plan.value, old plan) and result.days == 0

  evidence = List.filled(plan.rosters.size, Evidence.new())
  Trial { plan: Frozen.of(plan), evidence }
}

pub fn Trial.is_settled(self) -> Bool {
  claim result == every each in @evidence { each.verdict(@plan.target) is not :too_close }

  @evidence.all(each => each.verdict(@plan.target) is not :too_close)
}

pub fn Trial.is_over(self) -> Bool {
  claim result == (@is_settled() or @days >= @plan.max_days)

  @is_settled() or @days == @plan.max_days
}

// Returns the trial after more days. It stops when the trial is over or about `effort` has been
// spent, which counts the callers and agents that were simulated. The effort decides only when
// there's a pause, and never changes a result.
pub fn Trial.advanced(take self, effort: Int) -> Trial {
  claim identical(result.plan, old @plan)

  // Each turn gets somewhere, so a trial takes at most `max_days` of them.
  claim if effort > 0 and not (old self).is_over() {
    result.days > old @days
  } else {
    identical(result, old self)
  }

  var spent = 0
  while spent < effort and not @is_over() {
    invariant if @days > old @days {
      effort > 0 and not (old self).is_over()
    } else {
      spent == 0 and identical(self, old self)
    }

    spent += @run_day()
  }

  self
}

// Returns the effort that the day took.
fn Trial.run_day(edit self) -> Int {
  require @days < @plan.max_days
  proved require any each in @evidence { each.verdict(@plan.target) is :too_close }

  claim @days == old @days + 1
  claim identical(@plan, old @plan)

  // Every close roster faces this day's callers, and the others stay as they were.
  claim every i, before in old @evidence {
    @evidence[i]
      == if before.verdict(@plan.target) is :too_close {
        before.with_day(
          play(@plan, @plan.rosters[i], @plan.forecast.callers(@plan.seed, before.days))
        )
      } else {
        before
      }
  }

  callers = @plan.forecast.callers(@plan.seed, @days)
  var effort = callers.size + @plan.forecast.demand.size * @plan.forecast.intervals()
  for i, roster in @plan.rosters {
    invariant @evidence.size == @plan.rosters.size
    invariant every k in i..@evidence.size { @evidence[k] == (old @evidence)[k] }
    invariant every k, before in (old @evidence)[..i] {
      @evidence[k]
        == if before.verdict(@plan.target) is :too_close {
          before.with_day(play(@plan, @plan.rosters[k], callers))
        } else {
          before
        }
    }

    invariant every k in 0..i {
      if (old @evidence)[k].verdict(@plan.target) is :too_close { @evidence[k].days == @days + 1 }
    }

    if @evidence[i].verdict(@plan.target) is not :too_close { continue }
    @evidence[i] = @evidence[i].with_day(play(@plan, roster, callers))
    effort += callers.size + setup_effort(roster)
  }

  @days += 1
  effort
}

fn play(plan: Plan, roster: Staffing, callers: [Caller]) -> Tally {
  proved require is_in_order(callers)

  claim result.offered == callers.size

  spec closing = plan.forecast.demand[0].calls.size * plan.forecast.interval_minutes * 60_000
  claim result == Tally.of(routing.serve(roster.crews, callers, closing), plan.max_wait)

  Tally.of(
    routing.serve(roster.crews, callers, minutes(plan.forecast.open_minutes())),
    plan.max_wait,
  )
}

fn setup_effort(roster: Staffing) -> Int {
  roster.crews.sum(crew => 1 + crew.shifts.sum(shift => 1 + shift.agents))
}

pub fn Trial.standings(self) -> List<Standing> {
  claim result.size == @plan.rosters.size
  claim every i, standing in result {
    standing.name == @plan.rosters[i].name
      and standing.days == @evidence[i].days
      and standing.calls == @evidence[i].total
      and standing.on_time == @evidence[i].estimate()
      and standing.verdict == @evidence[i].verdict(@plan.target)
  }

  List.filled_by(@evidence.size, i => Standing {
    name: @plan.rosters[i].name,
    verdict: @evidence[i].verdict(@plan.target),
    days: @evidence[i].days,
    on_time: @evidence[i].estimate(),
    calls: @evidence[i].total,
  })
}
