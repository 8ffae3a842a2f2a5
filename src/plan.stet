// A comparison as a client describes it, and the checked plan that is made from it.
import json { Json }
import ./evidence { Target }
import ./forecast { Forecast, Milliseconds, Name, minutes }
import ./routing { Crew }

const max_teams = 64
const max_rosters = 32
const max_shifts = 2000
const max_agents = 20_000

pub type DayLimit = Int where 1 <= it <= 100_000
type Seconds = Int where 0 <= it <= 86_400
type Minute = Int where 0 <= it <= 1440
type AgentCount = Int where 0 <= it <= max_agents
type Teams = List<Team> where 1 <= it.size <= max_teams
type Rosters = List<Roster> where 1 <= it.size <= max_rosters
type Shifts = List<Shift> where it.size <= max_shifts

pub data Team { name: Name, skills: List<Name> }
pub data Shift { team: Name, agents: AgentCount, start_minute: Minute, end_minute: Minute }
pub data Roster { name: Name, shifts: Shifts }
pub data Goal { share: Target, within_seconds: Seconds }

pub data Comparison is Json {
  forecast: Forecast,
  teams: Teams,
  rosters: Rosters,
  target: Goal,
  max_days: DayLimit = 2000,
  seed: Int = 1,
}

// A roster whose names of teams and skills have been looked up. It has a crew for each team.
pub data Staffing { name: Name, crews: List<Crew> }

pub type Plan {
  pub readonly forecast: Forecast,
  pub readonly rosters: List<Staffing>,
  pub readonly target: Target,
  pub readonly max_wait: Milliseconds,
  pub readonly max_days: DayLimit,
  pub readonly seed: Int,
}

pub data Mistake { message: Text }

pub fn Plan.new(comparison: Comparison) -> Plan fails Mistake {
  claim succeeds == is_valid(comparison)

  // The plan is what the client asked for.
  claim if succeeds {
    identical(result.forecast, comparison.forecast)
      and result.target == comparison.target.share
      and result.max_wait == comparison.target.within_seconds * 1000
      and result.max_days == comparison.max_days
      and result.seed == comparison.seed
  }

  claim if succeeds {
    result.rosters.size == comparison.rosters.size and every i, staffing in result.rosters {
      is_staffing_of(staffing, comparison.rosters[i], comparison)
    }
  }

  Comparison { forecast, teams, rosters, target, max_days, seed } = comparison
  check_distinct("team", teams.map(team => team.name))
  check_distinct("roster", rosters.map(roster => roster.name))
  for team in teams { check_team(team, forecast) }
  for roster in rosters { check_roster(roster, teams, forecast.open_minutes()) }

  Plan {
    forecast,
    rosters: rosters.map(roster => {
      Staffing { name: roster.name, crews: teams.map(team => crew_of(team, roster, forecast)) }
    }),
    target: target.share,
    max_wait: target.within_seconds * 1000,
    max_days,
    seed,
  }
}

spec fn is_valid(comparison: Comparison) -> Bool {
  Comparison { forecast, teams, rosters, .. } = comparison
  are_distinct(teams.map(team => team.name))
    and are_distinct(rosters.map(roster => roster.name))
    and (every team in teams { is_valid_team(team, forecast) })
    and every roster in rosters {
      is_valid_roster(roster, teams, forecast.demand[0].calls.size * forecast.interval_minutes)
    }
}

spec fn are_distinct(names: [Name]) -> Bool {
  every j, name in names {
    every i in 0..j { names[i] != name }
  }
}

spec fn is_valid_team(team: Team, forecast: Forecast) -> Bool {
  are_distinct(team.skills) and every skill in team.skills {
    any line in forecast.demand { line.skill == skill }
  }
}

spec fn is_valid_roster(roster: Roster, teams: [Team], open_minutes: Int) -> Bool {
  roster.shifts.sum(shift => Int(shift.agents)) <= 20_000 and every shift in roster.shifts {
    shift.start_minute < shift.end_minute <= open_minutes
      and any team in teams { team.name == shift.team }
  }
}

spec fn is_staffing_of(staffing: Staffing, roster: Roster, comparison: Comparison) -> Bool {
  staffing.name == roster.name
    and staffing.crews.size == comparison.teams.size
    and every i, crew in staffing.crews {
      has_skills_of(crew, comparison.teams[i], comparison.forecast)
        and has_shifts_of(crew, comparison.teams[i], roster)
    }
}

spec fn has_shifts_of(crew: Crew, team: Team, roster: Roster) -> Bool {
  asked = roster.shifts.filter(shift => shift.team == team.name)
  crew.shifts.size == asked.size and every i, shift in crew.shifts {
    shift.agents == asked[i].agents
      and shift.start == asked[i].start_minute * 60_000
      and shift.end == asked[i].end_minute * 60_000
  }
}

spec fn has_skills_of(crew: Crew, team: Team, forecast: Forecast) -> Bool {
  every skill, line in forecast.demand { crew.has_skill.get(skill) == team.skills.has(line.skill) }
}

fn crew_of(team: Team, roster: Roster, forecast: Forecast) -> Crew {
  claim has_skills_of(result, team, forecast) and has_shifts_of(result, team, roster)

  has_skill = forecast.demand.map(line => team.skills.has(line.skill))
  shifts = roster.shifts.filter(shift => shift.team == team.name).map(shift => {
    routing.Shift {
      agents: shift.agents,
      start: minutes(shift.start_minute),
      end: minutes(shift.end_minute),
    }
  })

  Crew { has_skill, shifts }
}

fn check_distinct(kind: Str, names: [Name]) {
  claim succeeds == are_distinct(names)

  var seen = Set<Text>()
  for name in names {
    if not seen.add(name) { fail Mistake { message: "{kind} {name} is listed twice" } }
  }
}

// A misspelled skill would leave calls unanswered, and make a good roster look bad.
fn check_team(team: Team, forecast: Forecast) {
  claim succeeds == is_valid_team(team, forecast)

  check_distinct("team {team.name}: skill", team.skills)
  for skill in team.skills {
    if not forecast.demand.any(line => line.skill == skill) {
      fail Mistake { message: "team {team.name}: skill {skill} isn't in the forecast" }
    }
  }
}

fn check_roster(roster: Roster, teams: [Team], open_minutes: Int) {
  claim succeeds == is_valid_roster(roster, teams, open_minutes)

  if roster.shifts.sum(shift => Int(shift.agents)) > max_agents {
    fail roster.mistake("it has more than {max_agents} agents")
  }

  for shift in roster.shifts {
    if not teams.any(team => team.name == shift.team) {
      fail roster.mistake("there is no team {shift.team}")
    }

    if shift.end_minute <= shift.start_minute {
      fail roster.mistake("a shift has to end after it starts")
    }

    if shift.end_minute > open_minutes {
      fail roster.mistake("a shift ends after the lines close, at minute {open_minutes}")
    }
  }
}

fn Roster.mistake(self, reason: Str) -> Mistake { Mistake { message: "roster {@name}: {reason}" } }
