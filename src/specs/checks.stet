// Which comparisons are valid. The checks are proved against this, so keep the two apart.
part of checks

pub spec fn is_valid(comparison: Comparison) -> Bool {
  Comparison { forecast, teams, rosters, .. } = comparison
  are_distinct(teams.map(team => team.name))
    and are_distinct(rosters.map(roster => roster.name))
    and (every team in teams { is_valid_team(team, forecast) })
    and (comparison.skill_targets is not some(targets) or are_valid_targets(targets, forecast))
    and (comparison.period_minutes is not some(length) or has_room(length, rosters.size, forecast))
    and every roster in rosters { is_valid_roster(roster, teams, forecast) }
}

spec fn are_distinct(names: [Name]) -> Bool {
  every j, name in names {
    every i in 0..j { names[i] != name }
  }
}

spec fn is_valid_team(team: Team, forecast: Forecast) -> Bool {
  are_distinct(team.skills) and every skill in team.skills {
    any line in forecast.demand { line.skill == skill }
  }
}

spec fn is_valid_roster(roster: Roster, teams: [Team], forecast: Forecast) -> Bool {
  shifts = roster.shifts else []
  entries = roster.headcounts else []
  intervals = forecast.demand[0].calls.size
  (roster.shifts is not none or roster.headcounts is not none)
    and shifts.sum(shift => Int(shift.agents))
        + entries.sum(entry => headcount.first_and_rises(entry.agents))
      <= 20_000
    and are_valid_shifts(shifts, teams, intervals * forecast.interval_minutes)
    and are_valid_headcounts(entries, teams, intervals)
}

spec fn are_valid_shifts(shifts: [ShiftEntry], teams: [Team], open_minutes: Int) -> Bool {
  every shift in shifts {
    shift.start_minute < shift.end_minute <= open_minutes
      and any team in teams { team.name == shift.team }
  }
}

spec fn are_valid_headcounts(entries: [HeadcountEntry], teams: [Team], intervals: Int) -> Bool {
  are_distinct(entries.map(entry => entry.team)) and every entry in entries {
    entry.agents.size == intervals and any team in teams { team.name == entry.team }
  }
}

spec fn are_valid_targets(targets: [SkillTarget], forecast: Forecast) -> Bool {
  are_distinct(targets.map(target => target.skill)) and every target in targets {
    any line in forecast.demand {
      line.skill == target.skill and any calls in line.calls { calls > 0.0 }
    }
  }
}

spec fn has_room(length: PeriodMinutes, rosters: Int, forecast: Forecast) -> Bool {
  periods = (forecast.demand[0].calls.size * forecast.interval_minutes + length - 1) / length
  rosters * forecast.demand.size * periods <= 10_000
}
