// What one roster's days say about it, over all callers and for each skill and period.
import json { Json }
import ./evidence { Estimate, Evidence, Fraction, Verdict, is_share_of, on_time_share }
import ./forecast { Caller, minutes }
import ./plan { PeriodMinutes, Plan }
import ./routing { Outcome }
import ./tally { Tally }

pub data SkillStanding is Json {
  skill: Text,
  verdict: Verdict?,
  on_time: Estimate?,
  calls: Tally,
  periods: List<Period>?,
}

pub data Period { start_minute: Int, share: Fraction?, calls: Tally }

pub type SkillScore { pub readonly evidence: Evidence, pub readonly periods: List<Tally> }

// `skills` has an item for each of the plan's.
pub type Score { pub readonly overall: Evidence, pub readonly skills: List<SkillScore> }

// It has the plan's skills and periods, and each of its ranges is for the roster's days and allows
// for all of the roster's targets.
pub spec fn Score.fits(self, plan: Plan) -> Bool {
  @overall.targets == 1 + plan.skills.count(goal => goal.target is not none)
    and @skills.size == plan.skills.size
    and every skill in @skills {
      skill.periods.size == plan.periods()
        and skill.evidence.days == @overall.days
        and skill.evidence.targets == @overall.targets
    }
}

pub fn Score.new(plan: Plan) -> Score {
  claim result.fits(plan)

  evidence = Evidence.new(plan.targets())
  skill = SkillScore { evidence, periods: List.filled(plan.periods(), Tally.new()) }
  Score { overall: evidence, skills: List.filled(plan.skills.size, skill) }
}

// `outcomes` says what became of each of the day's callers.
pub fn Score.with_day(self, plan: Plan, callers: [Caller], outcomes: [Outcome]) -> Score {
  claim if @fits(plan) { result.fits(plan) }

  day = tally_periods(plan, callers, outcomes)
  Score {
    overall: @overall.with_day(Tally.of(outcomes, plan.max_wait)),
    skills: List.filled_by(@skills.size, i => @skills[i].with_day(day[i])),
  }
}

fn SkillScore.with_day(self, day: [Tally]) -> SkillScore {
  SkillScore {
    evidence: @evidence.with_day(Tally.sum(day)),
    periods: List.filled_by(@periods.size, at => @periods[at].plus(day[at])),
  }
}

// Counts each caller under their skill, and then under the period in which they arrived.
fn tally_periods(plan: Plan, callers: [Caller], outcomes: [Outcome]) -> List<List<Tally>> {
  if plan.skills.is_empty() { return [] }
  var tallies = List.filled(plan.skills.size, List.filled(plan.periods(), Tally.new()))
  for at, caller in callers {
    edit tally = tallies[caller.skill][caller.arrival / minutes(plan.period_length())]
    tally = tally.plus(Tally.of([outcomes[at]], plan.skills[caller.skill].max_wait))
  }

  tallies
}

// The verdict on all of the roster's targets together.
pub fn Score.verdict(self, plan: Plan) -> Verdict {
  claim if @fits(plan) {
    (result is :above)
      == (@overall.verdict(plan.target) is :above and every i, goal in plan.skills {
        if goal.target is some(target) { @skills[i].evidence.verdict(target) is :above }
      })
  }

  claim if @fits(plan) {
    (result is :below)
      == (@overall.verdict(plan.target) is :below or any i, goal in plan.skills {
        goal.target is some(target) and @skills[i].evidence.verdict(target) is :below
      })
  }

  var verdict = @overall.verdict(plan.target)
  for i, goal in plan.skills {
    if goal.target is some(target) { verdict = both(verdict, @skills[i].evidence.verdict(target)) }
  }

  verdict
}

table both(first: Verdict, second: Verdict) -> Verdict {
  :below | _      => :below
  _      | :below => :below
  :above | :above => :above
  _      | _      => :too_close
}

pub fn Score.skill_standings(self, plan: Plan) -> List<SkillStanding> {
  claim result.size == @skills.size
  claim if @fits(plan) {
    every i, standing in result { shows(standing, @skills[i], plan, i) }
  }

  List.filled_by(@skills.size, i => SkillStanding {
    skill: plan.forecast.demand[i].skill,
    verdict: plan.skills[i].target.map(target => @skills[i].evidence.verdict(target)),
    on_time: @skills[i].evidence.estimate(),
    calls: @skills[i].evidence.total,
    periods: plan.period_minutes.map(length => periods_of(@skills[i].periods, length)),
  })
}

pub spec fn shows(standing: SkillStanding, score: SkillScore, plan: Plan, skill: Int) -> Bool {
  0 <= skill < plan.skills.size
    and standing.skill == plan.forecast.demand[skill].skill
    and standing.calls == score.evidence.total
    and standing.on_time == score.evidence.estimate()
    and standing.verdict == plan.skills[skill].target.map(target => score.evidence.verdict(target))
    and match plan.period_minutes {
      none => standing.periods is none
      some(length) =>
        standing.periods is some(periods) and are_periods_of(periods, score.periods, length)
    }
}

spec fn are_periods_of(periods: [Period], tallies: [Tally], length: Int) -> Bool {
  periods.size == tallies.size and every at, period in periods {
    period.start_minute == at * length
      and period.calls == tallies[at]
      and is_share_of(period.share, period.calls)
  }
}

fn periods_of(tallies: [Tally], length: PeriodMinutes) -> List<Period> {
  claim are_periods_of(result, tallies, length)

  List.filled_by(tallies.size, at => Period {
    start_minute: at * length,
    share: on_time_share(tallies[at]),
    calls: tallies[at],
  })
}
