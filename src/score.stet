// What one roster's days say about it, over all callers and for each skill and period.
import ./evidence { Evidence, Verdict }
import ./forecast { Caller, minutes }
import ./plan { Plan }
import ./routing { Outcome }
import ./tally { Count, Tally, is_counted }

pub type SkillScore { pub readonly evidence: Evidence, pub readonly periods: List<Tally> }
  claim every count: Count {
    @evidence.total.get(count) == @periods.sum(tally => tally.get(count))
  }

// `skills` has an item for each of the plan's.
pub type Score { pub readonly overall: Evidence, pub readonly skills: List<SkillScore> }

// It has the plan's skills and periods, and each of its ranges is for the roster's days and allows
// for all of the roster's targets.
pub spec fn Score.fits(self, plan: Plan) -> Bool {
  @overall.targets == 1 + plan.skills.count(goal => goal.target is not none)
    and @skills.size == plan.skills.size
    and every skill in @skills {
      skill.periods.size == plan.periods()
        and skill.evidence.days == @overall.days
        and skill.evidence.targets == @overall.targets
    }
}

// On-time calls only add up when every skill uses the overall target's seconds.
pub spec fn is_comparable(count: Count, plan: Plan) -> Bool {
  plan.is_by_skill()
    and (count is not :on_time or every goal in plan.skills { goal.max_wait == plan.max_wait })
}

pub spec fn Score.adds_up(self, plan: Plan) -> Bool {
  every count: Count {
    if is_comparable(count, plan) { @overall.total.get(count) == total_of(@skills, count) }
  }
}

pub spec fn total_of(skills: [SkillScore], count: Count) -> Int {
  skills.sum(skill => skill.evidence.total.get(count))
}

pub fn Score.new(plan: Plan) -> Score {
  claim result.fits(plan) and result.adds_up(plan)
  claim result.overall.days == 0 and result.overall.total == Tally.new()
  claim every skill in result.skills {
    every tally in skill.periods { tally.offered == 0 }
  }

  evidence = Evidence.new(plan.targets())
  skill = SkillScore { evidence, periods: List.filled(plan.periods(), Tally.new()) }
  Score { overall: evidence, skills: List.filled(plan.skills.size, skill) }
}

// `outcomes` says what became of each of the day's callers.
pub fn Score.with_day(self, plan: Plan, callers: [Caller], outcomes: [Outcome]) -> Score {
  require callers.size == outcomes.size

  claim if @fits(plan) { result.fits(plan) }
  claim if @fits(plan) and @adds_up(plan) { result.adds_up(plan) }
  claim result.overall == @overall.with_day(Tally.of(outcomes, plan.max_wait))
  claim if @fits(plan) {
    every i, skill in result.skills {
      every period, tally in skill.periods {
        every count: Count {
          tally.get(count)
            == @skills[i].periods[period].get(count)
              + count_in(plan, callers, outcomes, callers.size, i, period, count)
        }
      }
    }
  }

  day = tally_periods(plan, callers, outcomes)
  skills = List.filled_by(@skills.size, i => @skills[i].with_day(day[i]))
  prove every count: Count {
    if @fits(plan) {
      total_of(skills, count)
        == total_of(@skills, count) + day.sum(row => row.sum(tally => tally.get(count)))
    }
  } by {
    totals_grow(@skills, day, skills, count)
  }

  Score { overall: @overall.with_day(Tally.of(outcomes, plan.max_wait)), skills }
}

// Adding each skill's day to its own total adds all of the day to their sum.
proof fn totals_grow(before: [SkillScore], day: [List<Tally>], after: [SkillScore], count: Count) {
  require before.size == day.size == after.size
  require every i, skill in after {
    skill.evidence.total.get(count)
      == before[i].evidence.total.get(count) + day[i].sum(tally => tally.get(count))
  }

  claim total_of(after, count)
    == total_of(before, count) + day.sum(row => row.sum(tally => tally.get(count)))

  last = after.size - 1
  if last >= 0 {
    totals_grow(before[..last], day[..last], after[..last], count)
  }
}

// Of the day's `first` callers, counts one skill's who arrived in one period, by its own seconds.
spec fn count_in(
  plan: Plan,
  callers: [Caller],
  outcomes: [Outcome],
  first: Int,
  skill: Int,
  period: Int,
  count: Count,
) -> Int {
  length = (plan.period_minutes else 1440) * 60_000
  goal = plan.skills.get(skill) else return 0
  range_list(0, first).count(at => {
    callers.get(at) is some(caller)
      and outcomes.get(at) is some(outcome)
      and caller.skill == skill
      and period * length <= caller.arrival < (period + 1) * length
      and is_counted(outcome, count, goal.max_wait)
  })
}

fn SkillScore.with_day(self, day: [Tally]) -> SkillScore {
  require day.size == @periods.size

  claim result.evidence == @evidence.with_day(Tally.sum(day))
  claim result.periods.size == day.size
    and every at, tally in result.periods { tally == @periods[at].plus(day[at]) }
  claim every count: Count {
    result.evidence.total.get(count)
      == @evidence.total.get(count) + day.sum(tally => tally.get(count))
  }

  SkillScore {
    evidence: @evidence.with_day(Tally.sum(day)),
    periods: List.filled_by(@periods.size, at => @periods[at].plus(day[at])),
  }
}

// Counts each caller under their skill, and then under the period in which they arrived.
fn tally_periods(plan: Plan, callers: [Caller], outcomes: [Outcome]) -> List<List<Tally>> {
  require callers.size == outcomes.size

  claim result.size == plan.skills.size and every row in result { row.size == plan.periods() }
  claim every skill, row in result {
    every period, tally in row {
      every count: Count {
        tally.get(count) == count_in(plan, callers, outcomes, callers.size, skill, period, count)
      }
    }
  }

  claim every count: Count {
    if is_comparable(count, plan) {
      result.sum(row => row.sum(tally => tally.get(count)))
        == outcomes.count(outcome => is_counted(outcome, count, plan.max_wait))
    }
  }

  if not plan.is_by_skill() { return [] }
  var tallies = List.filled(plan.skills.size, List.filled(plan.periods(), Tally.new()))
  for at, caller in callers {
    invariant tallies.size == plan.skills.size
      and every row in tallies { row.size == plan.periods() }
    invariant every skill, row in tallies {
      every period, cell in row {
        every count: Count {
          cell.get(count) == count_in(plan, callers, outcomes, at, skill, period, count)
        }
      }
    }

    invariant every count: Count {
      if is_comparable(count, plan) {
        tallies.sum(row => row.sum(cell => cell.get(count)))
          == outcomes[..at].count(outcome => is_counted(outcome, count, plan.max_wait))
      }
    }

    edit tally = tallies[caller.skill][caller.arrival / minutes(plan.period_length())]
    tally = tally.plus(Tally.of([outcomes[at]], plan.skills[caller.skill].max_wait))
  }

  tallies
}

// The verdict on all of the roster's targets together.
pub fn Score.verdict(self, plan: Plan) -> Verdict {
  claim if @fits(plan) {
    (result is :above)
      == (@overall.verdict(plan.target) is :above and every i, goal in plan.skills {
        if goal.target is some(target) { @skills[i].evidence.verdict(target) is :above }
      })
  }

  claim if @fits(plan) {
    (result is :below)
      == (@overall.verdict(plan.target) is :below or any i, goal in plan.skills {
        goal.target is some(target) and @skills[i].evidence.verdict(target) is :below
      })
  }

  var verdict = @overall.verdict(plan.target)
  for i, goal in plan.skills {
    if goal.target is some(target) { verdict = both(verdict, @skills[i].evidence.verdict(target)) }
  }

  verdict
}

table both(first: Verdict, second: Verdict) -> Verdict {
  :below | _      => :below
  _      | :below => :below
  :above | :above => :above
  _      | _      => :too_close
}
