// The terms of the claims on what a result shows.
part of report

// Each range that the client is shown is clear of its target, and so are the calls that were
// counted.
spec fn meets_targets(standing: Standing, plan: Plan) -> Bool {
  meets(standing.on_time, standing.calls, plan.target) and every k, goal in plan.skills {
    if goal.target is some(target) {
      standing.skills is some(skills)
        and skills.value.get(k) is some(skill)
        and meets(skill.on_time, skill.calls, target)
    }
  }
}

spec fn meets(estimate: Estimate?, calls: Tally, target: Target) -> Bool {
  estimate is some(range)
    and range.low > target
    and calls.on_time * 10_000 > target.units * calls.offered
}

spec fn parts_add_up(standing: Standing, plan: Plan) -> Bool {
  skills = standing.skills else return not plan.is_by_skill()
  (every skill in skills.value { skill.periods_add_up() }) and every count: Count {
    if is_comparable(count, plan) {
      standing.calls.get(count) == skills.value.sum(skill => skill.calls.get(count))
    }
  }
}

spec fn SkillStanding.periods_add_up(self) -> Bool {
  periods = @periods else return true
  every count: Count {
    @calls.get(count) == periods.sum(period => period.calls.get(count))
  }
}

spec fn shows(standing: SkillStanding, score: SkillScore, plan: Plan, skill: Int) -> Bool {
  0 <= skill < plan.skills.size
    and standing.skill == plan.forecast.demand[skill].skill
    and standing.calls == score.evidence.total
    and standing.on_time == score.evidence.estimate()
    and standing.verdict == plan.skills[skill].target.map(target => score.evidence.verdict(target))
    and match plan.period_minutes {
      none => standing.periods is none
      some(length) =>
        standing.periods is some(periods) and are_periods_of(periods, score.periods, length)
    }
}

spec fn are_periods_of(periods: [Period], tallies: [Tally], length: Int) -> Bool {
  periods.size == tallies.size and every at, period in periods {
    period.start_minute == at * length
      and period.calls == tallies[at]
      and is_share_of(period.share, period.calls)
  }
}

spec fn lacks_only_periods(sent: Standing, full: Standing) -> Bool {
  skills = full.skills else return sent == full
  Standing { ..sent, skills: full.skills } == full
    and sent.skills is some(brief)
    and brief.value.size == skills.value.size
    and every i, skill in brief.value {
      skill == SkillStanding { ..skills.value[i], periods: none }
    }
}
