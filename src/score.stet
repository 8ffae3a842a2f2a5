// What one roster's days say about it, over all callers and for each skill and period.
import json { Json }
import ./evidence { Estimate, Evidence, Fraction, Verdict, on_time_share }
import ./forecast { Caller, minutes }
import ./plan { PeriodMinutes, Plan }
import ./routing { Outcome }
import ./tally { Tally }

pub data SkillStanding is Json {
  skill: Text,
  verdict: Verdict?,
  on_time: Estimate?,
  calls: Tally,
  periods: List<Period>?,
}

pub data Period { start_minute: Int, share: Fraction?, calls: Tally }

pub type SkillScore { pub readonly evidence: Evidence, pub readonly periods: List<Tally> }

// `skills` has an item for each of the plan's.
pub type Score { pub readonly overall: Evidence, pub readonly skills: List<SkillScore> }

pub fn Score.new(plan: Plan) -> Score {
  evidence = Evidence.new(plan.targets())
  skill = SkillScore { evidence, periods: List.filled(plan.periods(), Tally.new()) }
  Score { overall: evidence, skills: List.filled(plan.skills.size, skill) }
}

// `outcomes` says what became of each of the day's callers.
pub fn Score.with_day(self, plan: Plan, callers: [Caller], outcomes: [Outcome]) -> Score {
  day = tally_periods(plan, callers, outcomes)
  Score {
    overall: @overall.with_day(Tally.of(outcomes, plan.max_wait)),
    skills: List.filled_by(@skills.size, i => @skills[i].with_day(day[i])),
  }
}

fn SkillScore.with_day(self, day: [Tally]) -> SkillScore {
  SkillScore {
    evidence: @evidence.with_day(Tally.sum(day)),
    periods: List.filled_by(@periods.size, at => @periods[at].plus(day[at])),
  }
}

// Counts each caller under their skill, and then under the period in which they arrived.
fn tally_periods(plan: Plan, callers: [Caller], outcomes: [Outcome]) -> List<List<Tally>> {
  if plan.skills.is_empty() { return [] }
  var tallies = List.filled(plan.skills.size, List.filled(plan.periods(), Tally.new()))
  for at, caller in callers {
    edit tally = tallies[caller.skill][caller.arrival / minutes(plan.period_length())]
    tally = tally.plus(Tally.of([outcomes[at]], plan.skills[caller.skill].max_wait))
  }

  tallies
}

// The verdict on all of the roster's targets together.
pub fn Score.verdict(self, plan: Plan) -> Verdict {
  var verdict = @overall.verdict(plan.target)
  for i, goal in plan.skills {
    if goal.target is some(target) { verdict = both(verdict, @skills[i].evidence.verdict(target)) }
  }

  verdict
}

table both(first: Verdict, second: Verdict) -> Verdict {
  :below | _      => :below
  _      | :below => :below
  :above | :above => :above
  _      | _      => :too_close
}

pub fn Score.skill_standings(self, plan: Plan) -> List<SkillStanding> {
  List.filled_by(@skills.size, i => SkillStanding {
    skill: plan.forecast.demand[i].skill,
    verdict: plan.skills[i].target.map(target => @skills[i].evidence.verdict(target)),
    on_time: @skills[i].evidence.estimate(),
    calls: @skills[i].evidence.total,
    periods: plan.period_minutes.map(length => periods_of(@skills[i].periods, length)),
  })
}

fn periods_of(tallies: [Tally], length: PeriodMinutes) -> List<Period> {
  List.filled_by(tallies.size, at => Period {
    start_minute: at * length,
    share: on_time_share(tallies[at]),
    calls: tallies[at],
  })
}
