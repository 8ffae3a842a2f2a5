// When a plan is what the client asked for. `Plan.new` is proved against this, so keep the two
// apart.
part of plan

spec fn is_staffing_of(staffing: Staffing, roster: Roster, comparison: Comparison) -> Bool {
  staffing.name == roster.name
    and staffing.crews.size == comparison.teams.size
    and every i, crew in staffing.crews {
      has_skills_of(crew, comparison.teams[i], comparison.forecast)
        and has_shifts_of(crew, comparison.teams[i], roster)
        and has_headcount_of(crew, comparison.teams[i], roster, comparison.forecast)
    }
}

spec fn has_skills_of(crew: Crew, team: Team, forecast: Forecast) -> Bool {
  every skill, line in forecast.demand { crew.has_skill.get(skill) == team.skills.has(line.skill) }
}

spec fn has_shifts_of(crew: Crew, team: Team, roster: Roster) -> Bool {
  asked = (roster.shifts else []).filter(shift => shift.team == team.name)
  crew.shifts.size == asked.size and every i, shift in crew.shifts {
    shift.agents == asked[i].agents
      and shift.start == asked[i].start_minute * 60_000
      and shift.end == asked[i].end_minute * 60_000
  }
}

spec fn has_headcount_of(crew: Crew, team: Team, roster: Roster, forecast: Forecast) -> Bool {
  entries = roster.headcounts else []
  asked = entries.first_where(entry => entry.team == team.name)
    else return crew.headcount.agents.is_empty()
  crew.headcount.agents == asked.agents
    and crew.headcount.interval == forecast.interval_minutes * 60_000
}

spec fn has_goals_of(plan: Plan, comparison: Comparison) -> Bool {
  if comparison.skill_targets is none and comparison.period_minutes is none {
    return not plan.is_by_skill() and plan.skills.is_empty()
  }

  targets = comparison.skill_targets else []
  plan.is_by_skill()
    and plan.skills.size == comparison.forecast.demand.size
    and every i, line in comparison.forecast.demand {
      is_goal_of(plan.skills[i], line.skill, targets, comparison.target)
    }
}

spec fn is_goal_of(goal: SkillGoal, skill: Name, targets: [SkillTarget], overall: Goal) -> Bool {
  if every target in targets { target.skill != skill } {
    return goal.target is none and goal.max_wait == overall.within_seconds * 1000
  }

  every target in targets {
    if target.skill == skill {
      goal.target == target.share and goal.max_wait == target.within_seconds * 1000
    }
  }
}
