// A client's expected demand, and the simulated callers that are drawn from it.
import json { Json }
import random

const max_skills = 64
const max_daily_calls = 250_000.0

pub type Name = Text where 1 <= it.size <= 128

// A length of time, or a time of day that is counted from opening.
pub type Milliseconds = Int where it >= 0
pub type TimeOfDay = Milliseconds where it <= 86_400_000

type IntervalMinutes = Int where 1 <= it <= 1440
pub type ExpectedCalls = F64 where 0.0 <= it <= max_daily_calls
type MeanSeconds = F64 where 0.0 <= it <= 86_400.0

type PatienceSeconds = MeanSeconds
  where it != 0.0,
    "can't be 0: use 86400 for callers who never hang up, or 0.001 for those who never wait"

pub data Demand {
  skill: Name,
  calls: List<ExpectedCalls>,  // one number for each interval of the day
  handle_seconds: MeanSeconds,
  patience_seconds: PatienceSeconds,
}

pub data Forecast { interval_minutes: IntervalMinutes, demand: List<Demand> }
  where 1 <= demand.size <= max_skills, "must have 1 to 64 skills",
    Set.of(demand.map(line => line.skill)).size == demand.size, "can't list a skill twice",
    demand.all(line => line.calls.size == demand[0].calls.size),
    "must have the same number of intervals for each skill",
    demand[0].calls.size <= 1440 / interval_minutes, "can't cover more than 24 hours",
    0.0 < expected_calls(demand) <= max_daily_calls,
    "must expect more than 0 and at most 250000 calls a day"

pub Forecast is Json

fn expected_calls(demand: [Demand]) -> F64 {
  demand.sum(line => line.calls.sum(calls => F64(calls)))
}

pub fn Forecast.intervals(self) -> Size { @demand[0].calls.size }

pub fn Forecast.open_minutes(self) -> Int { @intervals() * @interval_minutes }

pub fn minutes(count: Int) -> Milliseconds { count * 60_000 }

// All that is random about a call is drawn here, before any roster sees it. That is what lets
// different rosters face the same callers.
pub data Caller {
  arrival: Milliseconds,
  skill: Size,  // a position in the forecast's `demand`
  handle_time: Milliseconds,
  patience: Milliseconds,
}

pub spec fn is_in_order(callers: [Caller]) -> Bool {
  every i in 1..callers.size { callers[i - 1].arrival <= callers[i].arrival }
}

// Returns one day's callers in order of arrival. Each day has a random stream of its own, so it
// doesn't depend on the days that were drawn before it.
pub fn Forecast.callers(self, seed: Int, day: Int) -> List<Caller> {
  claim is_in_order(result)
  claim every caller in result { caller.skill < @demand.size }

  var rng = random.stream(seed, day), callers = List<Caller>()
  length = minutes(@interval_minutes)
  for skill, line in @demand {
    // The gaps between calls are exponential, so each interval gets a Poisson number of them.
    // `next` is measured in expected calls from the start of the interval.
    var next = exponential(edit rng)
    for interval, expected in line.calls {
      while next < expected {
        callers.push(Caller {
          arrival: interval * length + whole_milliseconds(next / expected * F64(length)),
          skill,
          handle_time: draw_time(edit rng, line.handle_seconds),
          patience: draw_time(edit rng, line.patience_seconds),
        })

        next += exponential(edit rng)
      }

      next -= expected
    }
  }

  callers.sort_by_int(caller => caller.arrival)
  callers
}

fn exponential(edit rng: random.Rng) -> F64 { -(1.0 - rng.float()).ln() }

fn draw_time(edit rng: random.Rng, mean: MeanSeconds) -> Milliseconds {
  whole_milliseconds(exponential(edit rng) * mean * 1000.0)
}

fn whole_milliseconds(time: F64) -> Milliseconds {
  time.floor().to_int() else panic("a drawn time is at most 37 times a mean of a day")
}
