fn demand(skill: Name, take calls: List<ExpectedCalls>) -> Demand {
  Demand { skill, calls, handle_seconds: 240.0, patience_seconds: 60.0 }
}

fn two_skills() -> Forecast {
  Forecast {
    interval_minutes: 30,
    demand: [demand("billing", [20.0, 0.0, 0.5]), demand("tech", [0.0, 5.0, 10.0])],
  }
}

fn mean(values: [Int]) -> F64 { F64(values.sum()) / F64(values.size) }

fn variance(values: [Int]) -> F64 { mean(values.map(n => n * n)) - mean(values).powi(2) }

fn is_near(value: F64, expected: F64, tolerance: F64) -> Bool {
  (value - expected).abs() <= tolerance * expected
}

test "callers arrive in order, while the lines are open" (seed: Int, day: u16) {
  arrivals = two_skills().callers(seed, day).map(caller => caller.arrival)
  expect arrivals.is_sorted()
  expect arrivals.all(arrival => 0 <= arrival < 90 * 60_000)
}

test "the seed and the day decide who calls" {
  forecast = two_skills()
  expect forecast.callers(1, 5) == forecast.callers(1, 5)
  expect forecast.callers(1, 5) != forecast.callers(1, 6)
  expect forecast.callers(1, 5) != forecast.callers(2, 5)
  expect forecast.callers(1, 5) != forecast.callers(2, 4)
}

test "each interval gets a Poisson number of calls, with the forecast as its mean" {
  forecast = two_skills()
  days = List.filled_by(4000, day => forecast.callers(1, day))
  for skill, line in forecast.demand {
    for interval, expected in line.calls {
      counts = days.map(callers => {
        callers.count(caller => caller.skill == skill and caller.arrival / 1_800_000 == interval)
      })

      expect is_near(mean(counts), expected, 0.07)
      expect is_near(variance(counts), expected, 0.1)
    }
  }
}

// No two of its means are alike, so a time that is drawn from the wrong one shows.
fn busy_hour() -> Forecast {
  Forecast {
    interval_minutes: 60,
    demand: [
      Demand { skill: "tech", calls: [40_000.0], handle_seconds: 240.0, patience_seconds: 60.0 },
      Demand { skill: "sales", calls: [50_000.0], handle_seconds: 30.0, patience_seconds: 500.0 },
      Demand { skill: "billing", calls: [60_000.0], handle_seconds: 0.0, patience_seconds: 2.5 },
    ],
  }
}

// An exponential time's standard deviation equals its mean, and 1 in e of them is above that.
fn expect_exponential(times: [Milliseconds], mean_seconds: F64) {
  expected = mean_seconds * 1000.0
  expect is_near(mean(times), expected, 0.02)
  expect is_near(variance(times).sqrt(), expected, 0.03)
  if expected > 0.0 {
    expect is_near(F64(times.count(time => F64(time) > expected)) / F64(times.size), 0.3679, 0.03)
  }
}

test "handle times and patience are exponential, with their own skill's means" {
  forecast = busy_hour()
  everyone = forecast.callers(1, 0)
  for skill, line in forecast.demand {
    callers = everyone.filter(caller => caller.skill == skill)
    expect_exponential(callers.map(caller => caller.handle_time), line.handle_seconds)
    expect_exponential(callers.map(caller => caller.patience), line.patience_seconds)
  }
}

test "a caller's patience says nothing about their handle time" {
  patient =
    busy_hour().callers(1, 0).filter(caller => caller.skill == 0 and caller.patience > 60_000)
  expect is_near(mean(patient.map(caller => caller.handle_time)), 240_000.0, 0.03)
}

test "calls are spread over the whole of their interval" {
  callers = busy_hour().callers(1, 0)
  for minute in 0..60 {
    expect is_near(F64(callers.count(caller => caller.arrival / 60_000 == minute)), 2500.0, 0.08)
  }
}

test "one skill's busy day says nothing about another's" {
  forecast = Forecast { interval_minutes: 30, demand: [demand("a", [5.0]), demand("b", [5.0])] }

  // The variances of independent counts add up.
  expect is_near(variance(List.filled_by(4000, day => forecast.callers(1, day).size)), 10.0, 0.1)
}

test "a forecast that makes no sense is refused as it's read" {
  (lines, reason) = each(
    ([("a", "1"), ("a", "1")], "twice"),
    ([("a", "1"), ("b", "1,1")], "same number"),
    ([("a", "1,1,1"), ("b", "1,1,1")], "24 hours"),
    ([("a", ""), ("b", "")], "more than 0"),
    ([("a", "0"), ("b", "0")], "more than 0"),
    ([("a", "250000"), ("b", "1")], "at most 250000"),
    ([("a", "5"), ("b", "-1")], "demand[1].calls[0]"),
  )
  demand_json = lines.map(((skill, calls)) => {
    `{"skill":"` + skill + `","calls":[` + calls + `],"handle_seconds":1,"patience_seconds":1}`
  })

  text = `{"interval_minutes":720,"demand":[` + demand_json.join(",") + "]}"
  error = json.find_read_error<Forecast>(text) else panic("it was accepted")
  expect error.public_message().contains(reason)
}
