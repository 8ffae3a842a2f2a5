// A comparison as a client describes it. The limits in these types are checked as it's read, and
// checks.stet has the rest.
import json { Json }
import ./evidence { Target }
import ./forecast { Forecast, Name }
import ./headcount { AgentCount }

const max_teams = 64
const max_rosters = 32
const max_shifts = 2000

pub type DayLimit = Int where 1 <= it <= 100_000
type Seconds = Int where 0 <= it <= 86_400
type Minute = Int where 0 <= it <= 1440
pub type PeriodMinutes = Int where 1 <= it <= 1440
type Teams = List<Team> where 1 <= it.size <= max_teams
type Rosters = List<Roster> where 1 <= it.size <= max_rosters
type Shifts = List<ShiftEntry> where it.size <= max_shifts

pub data Team { name: Name, skills: List<Name> }
pub data ShiftEntry { team: Name, agents: AgentCount, start_minute: Minute, end_minute: Minute }
pub data HeadcountEntry { team: Name, agents: List<AgentCount> }
pub data Roster { name: Name, shifts: Shifts? = none, headcounts: List<HeadcountEntry>? = none }
pub data Goal { share: Target, within_seconds: Seconds }
pub data SkillTarget { skill: Name, share: Target, within_seconds: Seconds }

pub data Comparison {
  forecast: Forecast,
  teams: Teams,
  rosters: Rosters,
  target: Goal,
  max_days: DayLimit = 2000,
  seed: Int = 1,
  skill_targets: List<SkillTarget>? = none,
  period_minutes: PeriodMinutes? = none,
}

pub Comparison is Json { null_is_none = false }
pub Roster is Json { null_is_none = false }
