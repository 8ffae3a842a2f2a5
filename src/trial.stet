// Runs a comparison day by day, and spends each day only on the rosters that are still too close.
import ./effort
import ./evidence { Evidence }
import ./forecast { Caller, Forecast, Milliseconds, is_in_order, minutes }
import ./plan { Plan, Staffing }
import ./routing { Crew }
import ./score { Score }
import ./tally { Tally }

// `scores` has an item for each of the plan's rosters.
pub type Trial {
  pub readonly plan: Frozen<Plan>,
  pub readonly days: Size = 0,
  pub readonly scores: List<Score>,
}
  claim @scores.size == @plan.rosters.size
  claim every each in @scores { each.fits(@plan) and each.adds_up(@plan) }
  claim @days <= @plan.max_days
  // No roster misses a day unless it has its verdict.
  claim every each in @scores {
    each.overall.days == @days
      or (each.overall.days < @days and each.verdict(@plan) is not :too_close)
  }
  // Neither a roster's rivals nor the pauses have any bearing on its numbers.
  claim every i, each in @scores { each == run_alone(@plan, @plan.rosters[i], @days) }
  // Skill targets and periods may change when a roster stops, but not what happens on its days.
  claim every i, each in @scores { has_own_counts(each, @plan, @plan.rosters[i]) }
  // No day is run once every roster has its verdict.
  claim @days == 0 or any each in @scores { each.overall.days == @days }

// What one roster has to show after this many days, when it stops at its first verdict.
spec fn run_alone(plan: Plan, roster: Staffing, days: Size) -> Score {
  if days == 0 { return Score.new(plan) }
  before = run_alone(plan, roster, days - 1)
  if before.verdict(plan) is not :too_close { return before }
  play(plan, roster, before, plan.forecast.callers(plan.seed, days - 1))
}

spec fn has_own_counts(score: Score, plan: Plan, roster: Staffing) -> Bool {
  score.overall.total
    == own_counts(plan.forecast, plan.seed, roster.crews, plan.max_wait, score.overall.days)
}

// A roster's own counts after this many days. Skill targets and periods have no part in them.
pub spec fn own_counts(
  forecast: Forecast,
  seed: Int,
  crews: [Crew],
  max_wait: Milliseconds,
  days: Size,
) -> Tally {
  if days == 0 { return Tally.new() }
  closing = forecast.demand[0].calls.size * forecast.interval_minutes * 60_000
  outcomes = routing.serve(crews, forecast.callers(seed, days - 1), closing)
  own_counts(forecast, seed, crews, max_wait, days - 1).plus(Tally.of(outcomes, max_wait))
}

pub fn Trial.new(take plan: Plan) -> Trial {
  claim identical(result.plan.value, old plan) and result.days == 0

  scores = List.filled(plan.rosters.size, Score.new(plan))
  Trial { plan: Frozen.of(plan), scores }
}

pub fn Trial.is_settled(self) -> Bool {
  claim result == every each in @scores { each.verdict(@plan) is not :too_close }

  @scores.all(each => has_verdict(each, @plan, @days))
}

// A roster only misses a day once it has its verdict, and that's far cheaper to check than all of
// its targets.
fn has_verdict(score: Score, plan: Plan, days: Size) -> Bool {
  score.overall.days < days or score.verdict(plan) is not :too_close
}

pub fn Trial.is_over(self) -> Bool {
  claim result == (@is_settled() or @days >= @plan.max_days)

  @is_settled() or @days == @plan.max_days
}

// Returns the trial after more days. It stops when the trial is over or its effort has reached
// `budget`.
pub fn Trial.advanced(take self, budget: Int) -> Trial {
  claim identical(result.plan, old @plan)

  // A roster that stopped before the last turn ended is neither judged again nor played.
  claim before Evidence.estimate(evidence) { evidence.days >= old @days }
  claim before play(_, _, score, _) { score.overall.days >= old @days }

  // Each turn gets somewhere, so a trial takes at most `max_days` of them.
  claim if budget > 0 and not (old self).is_over() {
    result.days > old @days
  } else {
    identical(result, old self)
  }

  var spent = 0
  while spent < budget and not @is_over() {
    invariant if @days > old @days {
      budget > 0 and not (old self).is_over()
    } else {
      spent == 0 and identical(self, old self)
    }

    spent += @run_day()
  }

  self
}

// Returns the effort that the day took.
fn Trial.run_day(edit self) -> Int {
  require @days < @plan.max_days
  proved require any each in @scores { each.verdict(@plan) is :too_close }

  claim @days == old @days + 1
  claim identical(@plan, old @plan)

  // Every close roster faces this day's callers, and the others stay as they were.
  claim every i, before in old @scores {
    @scores[i]
      == if before.verdict(@plan) is :too_close {
        play(
          @plan,
          @plan.rosters[i],
          before,
          @plan.forecast.callers(@plan.seed, before.overall.days),
        )
      } else {
        before
      }
  }

  callers = @plan.forecast.callers(@plan.seed, @days)
  var spent = effort.to_draw(@plan, callers.size)
  for i, roster in @plan.rosters {
    invariant @scores.size == @plan.rosters.size
    invariant every k in i..@scores.size { @scores[k] == (old @scores)[k] }
    invariant every k, before in (old @scores)[..i] {
      @scores[k]
        == if before.verdict(@plan) is :too_close {
          play(@plan, @plan.rosters[k], before, callers)
        } else {
          before
        }
    }

    invariant every k in 0..i {
      if (old @scores)[k].verdict(@plan) is :too_close { @scores[k].overall.days == @days + 1 }
    }

    if has_verdict(@scores[i], @plan, @days) { continue }
    @scores[i] = play(@plan, roster, @scores[i], callers)
    spent += effort.to_play(@plan, roster, callers.size)
  }

  @days += 1
  spent
}

// Returns the roster's score after one more day.
fn play(plan: Plan, roster: Staffing, before: Score, callers: [Caller]) -> Score {
  proved require is_in_order(callers)

  claim result.overall.total.offered == before.overall.total.offered + callers.size

  spec closing = plan.forecast.demand[0].calls.size * plan.forecast.interval_minutes * 60_000
  claim result == before.with_day(plan, callers, routing.serve(roster.crews, callers, closing))

  outcomes = routing.serve(roster.crews, callers, minutes(plan.forecast.open_minutes()))
  before.with_day(plan, callers, outcomes)
}
