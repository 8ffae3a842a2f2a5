// Checks that the parts of a comparison agree with each other.
import ./forecast { Forecast, Name }
import ./headcount { count_stints, max_agents }
import ./request {
  Comparison, HeadcountEntry, PeriodMinutes, Roster, ShiftEntry, SkillTarget, Team,
}

part specs/checks

const max_periods = 10_000  // in a whole result

pub data Mistake { message: Text }

// Fails with the first mistake that it finds.
pub fn check_comparison(comparison: Comparison) fails Mistake {
  claim succeeds == is_valid(comparison)

  Comparison { forecast, teams, rosters, skill_targets, period_minutes, .. } = comparison
  check_distinct("team", teams.map(team => team.name))
  check_distinct("roster", rosters.map(roster => roster.name))
  for team in teams { check_team(team, forecast) }
  for roster in rosters { check_roster(roster, teams, forecast) }
  if skill_targets is some(targets) { check_skill_targets(targets, forecast) }
  if period_minutes is some(length) { check_periods(length, rosters.size, forecast) }
}

fn check_distinct(kind: Str, names: [Name]) {
  claim succeeds == are_distinct(names)

  var seen = Set<Text>()
  for name in names {
    if not seen.add(name) { fail Mistake { message: "{kind} {name} is listed twice" } }
  }
}

// A misspelled skill would leave calls unanswered, and make a good roster look bad.
fn check_team(team: Team, forecast: Forecast) {
  claim succeeds == is_valid_team(team, forecast)

  check_distinct("team {team.name}: skill", team.skills)
  for skill in team.skills {
    if not forecast.demand.any(line => line.skill == skill) {
      fail Mistake { message: "team {team.name}: skill {skill} isn't in the forecast" }
    }
  }
}

fn check_roster(roster: Roster, teams: [Team], forecast: Forecast) {
  claim succeeds == is_valid_roster(roster, teams, forecast)

  if roster.shifts is none and roster.headcounts is none {
    fail mistake_in(roster, "it has neither shifts nor headcounts")
  }

  shifts = roster.shifts else []
  entries = roster.headcounts else []
  stints = entries.sum(entry => count_stints(entry.agents))
  if shifts.sum(shift => Int(shift.agents)) + stints > max_agents {
    how = if stints > 0 { ", counting each headcount's first number and every rise" } else { "" }
    fail mistake_in(roster, "it has more than {max_agents} agents{how}")
  }

  {
    check_shifts(shifts, teams, forecast.open_minutes())
    check_headcounts(entries, teams, forecast.intervals())
  } catch mistake {
    fail mistake_in(roster, mistake.message)
  }
}

fn mistake_in(roster: Roster, reason: Str) -> Mistake {
  Mistake { message: "roster {roster.name}: {reason}" }
}

fn check_shifts(shifts: [ShiftEntry], teams: [Team], open_minutes: Int) {
  claim succeeds == are_valid_shifts(shifts, teams, open_minutes)

  for shift in shifts {
    check_team_exists(shift.team, teams)
    if shift.end_minute <= shift.start_minute {
      fail Mistake { message: "a shift has to end after it starts" }
    }

    if shift.end_minute > open_minutes {
      fail Mistake { message: "a shift ends after the lines close, at minute {open_minutes}" }
    }
  }
}

fn check_headcounts(entries: [HeadcountEntry], teams: [Team], intervals: Size) {
  claim succeeds == are_valid_headcounts(entries, teams, intervals)

  check_distinct("headcounts: team", entries.map(entry => entry.team))
  for entry in entries {
    check_team_exists(entry.team, teams)
    if entry.agents.size != intervals {
      fail Mistake {
        message: "headcounts: team {entry.team} needs one number for each interval, "
          + "which is {intervals}, and has {entry.agents.size}",
      }
    }
  }
}

fn check_team_exists(name: Name, teams: [Team]) {
  if not teams.any(team => team.name == name) {
    fail Mistake { message: "there is no team {name}" }
  }
}

// A target for a skill that nobody calls for could never be met.
fn check_skill_targets(targets: [SkillTarget], forecast: Forecast) {
  claim succeeds == are_valid_targets(targets, forecast)

  check_distinct("skill_targets: skill", targets.map(target => target.skill))
  for target in targets {
    line = forecast.demand.first_where(each => each.skill == target.skill)
      else fail Mistake { message: "skill_targets: skill {target.skill} isn't in the forecast" }
    if not line.calls.any(calls => calls > 0.0) {
      fail Mistake { message: "skill_targets: skill {target.skill} has no calls in the forecast" }
    }
  }
}

fn check_periods(length: PeriodMinutes, rosters: Size, forecast: Forecast) {
  claim succeeds == has_room(length, rosters, forecast)

  periods = rosters * forecast.demand.size * forecast.open_minutes().ceil_div(length)
  if periods > max_periods {
    fail Mistake {
      message: "period_minutes: rosters times skills times periods is {periods}, "
        + "and may be at most {max_periods}",
    }
  }
}
