// A comparison that has passed its checks, in the form that the simulation uses.
import ./checks { Mistake, check_comparison, is_valid }
import ./evidence { Target, TargetCount }
import ./forecast { Forecast, Milliseconds, Name, minutes }
import ./headcount { Headcount }
import ./request { Comparison, DayLimit, Goal, PeriodMinutes, Roster, SkillTarget, Team }
import ./routing { Crew, Shift }

part specs/plan

// A roster whose names of teams and skills have been looked up. It has a crew for each team.
pub data Staffing { name: Name, crews: List<Crew> }

// How one skill's calls are counted and judged.
pub data SkillGoal { target: Target?, max_wait: Milliseconds }

// `skills` has an item for each of the forecast's skills, or none unless `is_by_skill`.
pub type Plan {
  pub readonly forecast: Forecast,
  pub readonly rosters: List<Staffing>,
  pub readonly target: Target,
  pub readonly max_wait: Milliseconds,
  pub readonly max_days: DayLimit,
  pub readonly seed: Int,
  pub readonly skills: List<SkillGoal>,
  pub readonly period_minutes: PeriodMinutes?,
}
  claim @skills.is_empty() or @skills.size == @forecast.demand.size
  // A patience of 0 could mean hanging up at once or never, so it's never simulated.
  claim every line in @forecast.demand { line.patience_seconds > 0.0 }

pub fn Plan.new(comparison: Comparison) -> Plan fails Mistake {
  claim succeeds == is_valid(comparison)

  // The plan is what the client asked for.
  claim if succeeds {
    identical(result.forecast, comparison.forecast)
      and result.target == comparison.target.share
      and result.max_wait == comparison.target.within_seconds * 1000
      and result.max_days == comparison.max_days
      and result.seed == comparison.seed
      and result.period_minutes == comparison.period_minutes
  }

  claim if succeeds {
    result.rosters.size == comparison.rosters.size and every i, staffing in result.rosters {
      is_staffing_of(staffing, comparison.rosters[i], comparison)
    }
  }

  claim if succeeds { has_goals_of(result, comparison) }

  check_comparison(comparison)
  Comparison { forecast, teams, rosters, target, max_days, seed, period_minutes, .. } = comparison
  Plan {
    forecast,
    rosters: rosters.map(roster => {
      Staffing { name: roster.name, crews: teams.map(team => crew_of(team, roster, forecast)) }
    }),
    target: target.share,
    max_wait: target.within_seconds * 1000,
    max_days,
    seed,
    skills: skill_goals(comparison),
    period_minutes,
  }
}

// Whether each skill is counted, and shown in the results.
pub fn Plan.is_by_skill(self) -> Bool { not @skills.is_empty() }

pub fn Plan.targets(self) -> TargetCount { 1 + @skills.count(goal => goal.target is not none) }

// Without `period_minutes`, the whole day is counted as one period, which isn't shown.
pub fn Plan.period_length(self) -> PeriodMinutes { @period_minutes else 1440 }

pub fn Plan.periods(self) -> Size {
  // They cover the day, and none starts after it.
  spec length = @period_minutes else 1440
  claim (result - 1) * length
    < @forecast.demand[0].calls.size * @forecast.interval_minutes
    <= result * length

  @forecast.open_minutes().ceil_div(@period_length())
}

fn crew_of(team: Team, roster: Roster, forecast: Forecast) -> Crew {
  claim has_skills_of(result, team, forecast) and has_shifts_of(result, team, roster)
  claim has_headcount_of(result, team, roster, forecast)

  has_skill = forecast.demand.map(line => team.skills.has(line.skill))
  shifts = (roster.shifts else []).filter(shift => shift.team == team.name).map(shift => {
    Shift {
      agents: shift.agents,
      start: minutes(shift.start_minute),
      end: minutes(shift.end_minute),
    }
  })

  entries = roster.headcounts else []
  entry = entries.first_where(each => each.team == team.name) else return Crew { has_skill, shifts }
  interval = minutes(forecast.interval_minutes)
  Crew { has_skill, shifts, headcount: Headcount { interval, agents: entry.agents } }
}

fn skill_goals(comparison: Comparison) -> List<SkillGoal> {
  if comparison.skill_targets is none and comparison.period_minutes is none { return [] }
  targets = comparison.skill_targets else []
  comparison.forecast.demand.map(line => {
    match targets.first_where(target => target.skill == line.skill) {
      some(own) => SkillGoal { target: own.share, max_wait: own.within_seconds * 1000 }
      none => SkillGoal { target: none, max_wait: comparison.target.within_seconds * 1000 }
    }
  })
}
