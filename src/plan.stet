// A comparison as a client describes it, and the checked plan that is made from it.
import json { Json }
import ./evidence { Target, TargetCount }
import ./forecast { Forecast, Milliseconds, Name, minutes }
import ./headcount { AgentCount, Headcount, count_stints, max_agents }
import ./routing { Crew, Shift }

const max_teams = 64
const max_rosters = 32
const max_shifts = 2000
const max_periods = 10_000  // in a whole result

pub type DayLimit = Int where 1 <= it <= 100_000
type Seconds = Int where 0 <= it <= 86_400
type Minute = Int where 0 <= it <= 1440
pub type PeriodMinutes = Int where 1 <= it <= 1440
type Teams = List<Team> where 1 <= it.size <= max_teams
type Rosters = List<Roster> where 1 <= it.size <= max_rosters
type Shifts = List<ShiftEntry> where it.size <= max_shifts

pub data Team { name: Name, skills: List<Name> }
pub data ShiftEntry { team: Name, agents: AgentCount, start_minute: Minute, end_minute: Minute }
pub data HeadcountEntry { team: Name, agents: List<AgentCount> }
pub data Roster { name: Name, shifts: Shifts? = none, headcounts: List<HeadcountEntry>? = none }
pub data Goal { share: Target, within_seconds: Seconds }
pub data SkillTarget { skill: Name, share: Target, within_seconds: Seconds }

pub data Comparison {
  forecast: Forecast,
  teams: Teams,
  rosters: Rosters,
  target: Goal,
  max_days: DayLimit = 2000,
  seed: Int = 1,
  skill_targets: List<SkillTarget>? = none,
  period_minutes: PeriodMinutes? = none,
}

pub Comparison is Json { null_is_none = false }
pub Roster is Json { null_is_none = false }

// A roster whose names of teams and skills have been looked up. It has a crew for each team.
pub data Staffing { name: Name, crews: List<Crew> }

// How one skill's calls are counted and judged.
pub data SkillGoal { target: Target?, max_wait: Milliseconds }

// `skills` has an item for each of the forecast's skills, or none if the client didn't ask for
// them.
pub type Plan {
  pub readonly forecast: Forecast,
  pub readonly rosters: List<Staffing>,
  pub readonly target: Target,
  pub readonly max_wait: Milliseconds,
  pub readonly max_days: DayLimit,
  pub readonly seed: Int,
  pub readonly skills: List<SkillGoal>,
  pub readonly period_minutes: PeriodMinutes?,
}
  claim @skills.is_empty() or @skills.size == @forecast.demand.size
  // A patience of 0 could mean hanging up at once or never, so it's never simulated.
  claim every line in @forecast.demand { line.patience_seconds > 0.0 }

pub data Mistake { message: Text }

pub fn Plan.new(comparison: Comparison) -> Plan fails Mistake {
  claim succeeds == is_valid(comparison)

  // The plan is what the client asked for.
  claim if succeeds {
    identical(result.forecast, comparison.forecast)
      and result.target == comparison.target.share
      and result.max_wait == comparison.target.within_seconds * 1000
      and result.max_days == comparison.max_days
      and result.seed == comparison.seed
      and result.period_minutes == comparison.period_minutes
  }

  claim if succeeds {
    result.rosters.size == comparison.rosters.size and every i, staffing in result.rosters {
      is_staffing_of(staffing, comparison.rosters[i], comparison)
    }
  }

  claim if succeeds { are_goals_of(result.skills, comparison) }

  Comparison { forecast, teams, rosters, target, max_days, seed, skill_targets, period_minutes } =
    comparison
  check_distinct("team", teams.map(team => team.name))
  check_distinct("roster", rosters.map(roster => roster.name))
  for team in teams { check_team(team, forecast) }
  for roster in rosters { check_roster(roster, teams, forecast) }
  if skill_targets is some(targets) { check_skill_targets(targets, forecast) }
  if period_minutes is some(length) { check_periods(length, rosters.size, forecast) }

  Plan {
    forecast,
    rosters: rosters.map(roster => {
      Staffing { name: roster.name, crews: teams.map(team => crew_of(team, roster, forecast)) }
    }),
    target: target.share,
    max_wait: target.within_seconds * 1000,
    max_days,
    seed,
    skills: skill_goals(comparison),
    period_minutes,
  }
}

pub fn Plan.targets(self) -> TargetCount { 1 + @skills.count(goal => goal.target is not none) }

// Without `period_minutes`, the whole day is counted as one period, which isn't shown.
pub fn Plan.period_length(self) -> PeriodMinutes { @period_minutes else 1440 }

pub fn Plan.periods(self) -> Size {
  // They cover the day, and none starts after it.
  spec length = @period_minutes else 1440
  claim (result - 1) * length
    < @forecast.demand[0].calls.size * @forecast.interval_minutes
    <= result * length

  @forecast.open_minutes().ceil_div(@period_length())
}

spec fn is_valid(comparison: Comparison) -> Bool {
  Comparison { forecast, teams, rosters, .. } = comparison
  are_distinct(teams.map(team => team.name))
    and are_distinct(rosters.map(roster => roster.name))
    and (every team in teams { is_valid_team(team, forecast) })
    and (comparison.skill_targets is not some(targets) or are_valid_targets(targets, forecast))
    and (comparison.period_minutes is not some(length) or has_room(length, rosters.size, forecast))
    and every roster in rosters { is_valid_roster(roster, teams, forecast) }
}

spec fn are_distinct(names: [Name]) -> Bool {
  every j, name in names {
    every i in 0..j { names[i] != name }
  }
}

spec fn is_valid_team(team: Team, forecast: Forecast) -> Bool {
  are_distinct(team.skills) and every skill in team.skills {
    any line in forecast.demand { line.skill == skill }
  }
}

spec fn is_valid_roster(roster: Roster, teams: [Team], forecast: Forecast) -> Bool {
  shifts = roster.shifts else []
  entries = roster.headcounts else []
  intervals = forecast.demand[0].calls.size
  (roster.shifts is not none or roster.headcounts is not none)
    and shifts.sum(shift => Int(shift.agents))
        + entries.sum(entry => headcount.first_and_rises(entry.agents))
      <= 20_000
    and are_valid_shifts(shifts, teams, intervals * forecast.interval_minutes)
    and are_valid_headcounts(entries, teams, intervals)
}

spec fn are_valid_shifts(shifts: [ShiftEntry], teams: [Team], open_minutes: Int) -> Bool {
  every shift in shifts {
    shift.start_minute < shift.end_minute <= open_minutes
      and any team in teams { team.name == shift.team }
  }
}

spec fn are_valid_headcounts(entries: [HeadcountEntry], teams: [Team], intervals: Int) -> Bool {
  are_distinct(entries.map(entry => entry.team)) and every entry in entries {
    entry.agents.size == intervals and any team in teams { team.name == entry.team }
  }
}

spec fn are_valid_targets(targets: [SkillTarget], forecast: Forecast) -> Bool {
  are_distinct(targets.map(target => target.skill)) and every target in targets {
    any line in forecast.demand {
      line.skill == target.skill and any calls in line.calls { calls > 0.0 }
    }
  }
}

spec fn has_room(length: PeriodMinutes, rosters: Int, forecast: Forecast) -> Bool {
  periods = (forecast.demand[0].calls.size * forecast.interval_minutes + length - 1) / length
  rosters * forecast.demand.size * periods <= 10_000
}

spec fn are_goals_of(goals: [SkillGoal], comparison: Comparison) -> Bool {
  if comparison.skill_targets is none and comparison.period_minutes is none {
    return goals.is_empty()
  }

  targets = comparison.skill_targets else []
  goals.size == comparison.forecast.demand.size and every i, line in comparison.forecast.demand {
    is_goal_of(goals[i], line.skill, targets, comparison.target)
  }
}

spec fn is_goal_of(goal: SkillGoal, skill: Name, targets: [SkillTarget], overall: Goal) -> Bool {
  if every target in targets { target.skill != skill } {
    return goal.target is none and goal.max_wait == overall.within_seconds * 1000
  }

  every target in targets {
    if target.skill == skill {
      goal.target == target.share and goal.max_wait == target.within_seconds * 1000
    }
  }
}

spec fn is_staffing_of(staffing: Staffing, roster: Roster, comparison: Comparison) -> Bool {
  staffing.name == roster.name
    and staffing.crews.size == comparison.teams.size
    and every i, crew in staffing.crews {
      has_skills_of(crew, comparison.teams[i], comparison.forecast)
        and has_shifts_of(crew, comparison.teams[i], roster)
        and has_headcount_of(crew, comparison.teams[i], roster, comparison.forecast)
    }
}

spec fn has_shifts_of(crew: Crew, team: Team, roster: Roster) -> Bool {
  asked = (roster.shifts else []).filter(shift => shift.team == team.name)
  crew.shifts.size == asked.size and every i, shift in crew.shifts {
    shift.agents == asked[i].agents
      and shift.start == asked[i].start_minute * 60_000
      and shift.end == asked[i].end_minute * 60_000
  }
}

spec fn has_headcount_of(crew: Crew, team: Team, roster: Roster, forecast: Forecast) -> Bool {
  entries = roster.headcounts else []
  asked = entries.first_where(entry => entry.team == team.name)
    else return crew.headcount.agents.is_empty()
  crew.headcount.agents == asked.agents
    and crew.headcount.interval == forecast.interval_minutes * 60_000
}

spec fn has_skills_of(crew: Crew, team: Team, forecast: Forecast) -> Bool {
  every skill, line in forecast.demand { crew.has_skill.get(skill) == team.skills.has(line.skill) }
}

fn crew_of(team: Team, roster: Roster, forecast: Forecast) -> Crew {
  claim has_skills_of(result, team, forecast) and has_shifts_of(result, team, roster)
  claim has_headcount_of(result, team, roster, forecast)

  has_skill = forecast.demand.map(line => team.skills.has(line.skill))
  shifts = (roster.shifts else []).filter(shift => shift.team == team.name).map(shift => {
    Shift {
      agents: shift.agents,
      start: minutes(shift.start_minute),
      end: minutes(shift.end_minute),
    }
  })

  entries = roster.headcounts else []
  entry = entries.first_where(each => each.team == team.name) else return Crew { has_skill, shifts }
  interval = minutes(forecast.interval_minutes)
  Crew { has_skill, shifts, headcount: Headcount { interval, agents: entry.agents } }
}

fn skill_goals(comparison: Comparison) -> List<SkillGoal> {
  if comparison.skill_targets is none and comparison.period_minutes is none { return [] }
  targets = comparison.skill_targets else []
  comparison.forecast.demand.map(line => {
    match targets.first_where(target => target.skill == line.skill) {
      some(own) => SkillGoal { target: own.share, max_wait: own.within_seconds * 1000 }
      none => SkillGoal { target: none, max_wait: comparison.target.within_seconds * 1000 }
    }
  })
}

fn check_distinct(kind: Str, names: [Name]) {
  claim succeeds == are_distinct(names)

  var seen = Set<Text>()
  for name in names {
    if not seen.add(name) { fail Mistake { message: "{kind} {name} is listed twice" } }
  }
}

// A misspelled skill would leave calls unanswered, and make a good roster look bad.
fn check_team(team: Team, forecast: Forecast) {
  claim succeeds == is_valid_team(team, forecast)

  check_distinct("team {team.name}: skill", team.skills)
  for skill in team.skills {
    if not forecast.demand.any(line => line.skill == skill) {
      fail Mistake { message: "team {team.name}: skill {skill} isn't in the forecast" }
    }
  }
}

// A target for a skill that nobody calls for could never be met.
fn check_skill_targets(targets: [SkillTarget], forecast: Forecast) {
  claim succeeds == are_valid_targets(targets, forecast)

  check_distinct("skill_targets: skill", targets.map(target => target.skill))
  for target in targets {
    line = forecast.demand.first_where(each => each.skill == target.skill)
      else fail Mistake { message: "skill_targets: skill {target.skill} isn't in the forecast" }
    if not line.calls.any(calls => calls > 0.0) {
      fail Mistake { message: "skill_targets: skill {target.skill} has no calls in the forecast" }
    }
  }
}

fn check_periods(length: PeriodMinutes, rosters: Size, forecast: Forecast) {
  claim succeeds == has_room(length, rosters, forecast)

  periods = rosters * forecast.demand.size * forecast.open_minutes().ceil_div(length)
  if periods > max_periods {
    fail Mistake {
      message: "period_minutes: rosters times skills times periods is {periods}, "
        + "and may be at most {max_periods}",
    }
  }
}

fn check_roster(roster: Roster, teams: [Team], forecast: Forecast) {
  claim succeeds == is_valid_roster(roster, teams, forecast)

  if roster.shifts is none and roster.headcounts is none {
    fail roster.mistake("it has neither shifts nor headcounts")
  }

  shifts = roster.shifts else []
  entries = roster.headcounts else []
  stints = entries.sum(entry => count_stints(entry.agents))
  if shifts.sum(shift => Int(shift.agents)) + stints > max_agents {
    how = if stints > 0 { ", counting each headcount's first number and every rise" } else { "" }
    fail roster.mistake("it has more than {max_agents} agents{how}")
  }

  {
    check_shifts(shifts, teams, forecast.open_minutes())
    check_headcounts(entries, teams, forecast.intervals())
  } catch mistake {
    fail roster.mistake(mistake.message)
  }
}

fn check_shifts(shifts: [ShiftEntry], teams: [Team], open_minutes: Int) {
  claim succeeds == are_valid_shifts(shifts, teams, open_minutes)

  for shift in shifts {
    check_team_exists(shift.team, teams)
    if shift.end_minute <= shift.start_minute {
      fail Mistake { message: "a shift has to end after it starts" }
    }

    if shift.end_minute > open_minutes {
      fail Mistake { message: "a shift ends after the lines close, at minute {open_minutes}" }
    }
  }
}

fn check_headcounts(entries: [HeadcountEntry], teams: [Team], intervals: Size) {
  claim succeeds == are_valid_headcounts(entries, teams, intervals)

  check_distinct("headcounts: team", entries.map(entry => entry.team))
  for entry in entries {
    check_team_exists(entry.team, teams)
    if entry.agents.size != intervals {
      fail Mistake {
        message: "headcounts: team {entry.team} needs one number for each interval, "
          + "which is {intervals}, and has {entry.agents.size}",
      }
    }
  }
}

fn check_team_exists(name: Name, teams: [Team]) {
  if not teams.any(team => team.name == name) {
    fail Mistake { message: "there is no team {name}" }
  }
}

fn Roster.mistake(self, reason: Str) -> Mistake { Mistake { message: "roster {@name}: {reason}" } }
