import ./evidence { Target }
import ./forecast { Demand, Forecast, Name }
import ./report { standings_of }
import ./request { Comparison, Goal, PeriodMinutes, SkillTarget }
import ./samples { first_shift, help_desk, three_lines }

fn finished(comparison: Comparison, budget: Int = 10_000) -> Trial {
  var trial = Trial(Plan(comparison))
  while not trial.is_over() { trial = trial.advanced(budget) }
  trial
}

test "clear rosters stop early, and the close one runs to the limit" {
  comparison = Comparison {
    ..help_desk([1, 4, 9]),
    target: Goal { share: 0.87, within_seconds: 20 },
    max_days: 300,
  }

  trial = finished(comparison)
  [few, close, many] = standings_of(trial) else panic("there are three rosters")
  expect few.verdict is :below and few.days < 30
  expect many.verdict is :above and many.days == 62
  expect close.verdict is :too_close and close.days == 300
  expect trial.days == 300 and not trial.is_settled()
}

test "a trial ends on the day of its last verdict" {
  trial = finished(help_desk([0, 9]))
  expect trial.is_settled()
  expect trial.days == standings_of(trial)[1].days
  expect standings_of(trial)[0].calls.answered == 0
}

test "the least effort runs one day, and a trial that is over stays as it is" {
  var trial = Trial(Plan(Comparison { ..help_desk([3]), max_days: 3 }))
  for days in [1, 2, 3, 3] {
    trial = trial.advanced(1)
    expect trial.days == days and standings_of(trial)[0].days == days
    expect trial.is_over() == (days == 3)
  }
}

test "a roster's result doesn't depend on its rivals or on the pauses" (seed: Int) {
  together = standings_of(finished(Comparison { ..help_desk([1, 3, 9]), seed, max_days: 40 }))
  alone = standings_of(finished(Comparison { ..help_desk([3]), seed, max_days: 40 }, budget: 1))
  expect together[1] == alone[0]
}

test "each roster has met all the callers of its days" {
  comparison = help_desk([1, 3, 9])
  for standing in standings_of(finished(comparison)) {
    daily = List.filled_by(standing.days, day => comparison.forecast.callers(1, day).size)
    expect standing.calls.offered == daily.sum()
  }
}

// When patience and handle time have the same mean, everyone leaves at the same rate whether or not
// they're served. So the number of callers present is Poisson, here with a mean of 10. Then 11
// agents answer P(N <= 10) = 58.30% at once, and E[max(N - 11, 0)] / 10 = 8.34% hang up.
test "a steady day agrees with queueing theory" {
  var comparison = help_desk([11])
  first_shift(edit comparison).end_minute = 1440
  comparison.target = Goal { share: 0.583, within_seconds: 0 }
  comparison.max_days = 30
  comparison.forecast = Forecast {
    interval_minutes: 1440,
    demand: [
      Demand { skill: "tech", calls: [14_400.0], handle_seconds: 60.0, patience_seconds: 60.0 },
    ],
  }

  calls = standings_of(finished(comparison))[0].calls
  expect (F64(calls.on_time) / F64(calls.offered) - 0.5830).abs() < 0.007
  expect (F64(calls.hung_up) / F64(calls.offered) - 0.0834).abs() < 0.002
}

// There are agents to spare, but they all leave after 57 of the 60 minutes, so the share is exactly
// 95%.
test "a quiet line that is exactly on target gets a verdict for at most 1 seed in 100" {
  var comparison = help_desk([9])
  first_shift(edit comparison).end_minute = 57
  comparison.target.share = 0.95
  comparison.max_days = 500
  comparison.forecast = Forecast {
    interval_minutes: 60,
    demand: [Demand { ..comparison.forecast.demand[0], calls: [1.0] }],
  }

  var verdicts = 0
  for seed in 0..2000 {
    if finished(Comparison { ..comparison, seed }).is_settled() { verdicts += 1 }
  }

  expect verdicts <= 20
}

// In the long run, this roster answers 73% of all calls on time, and 82% of those for sales.
test "a roster runs until it clearly meets every target, or clearly misses one" {
  (overall, sales, verdicts) = each<(Target, Target, Text)>(
    (0.3, 0.3, "above: above above"),
    (0.3, 0.99, "below: above below"),
    (0.73, 0.99, "below: too_close below"),
    (0.99, 0.82, "below: below too_close"),
    (0.3, 0.82, "too_close: above too_close"),
    (0.73, 0.3, "too_close: too_close above"),
  )
  comparison = Comparison {
    ..three_lines([3]),
    target: Goal { share: overall, within_seconds: 20 },
    skill_targets: [SkillTarget { skill: "sales", share: sales, within_seconds: 20 }],
    max_days: 100,
  }

  standing = standings_of(finished(comparison))[0]
  skills = standing.skills else panic("they were asked for")
  own = [standing.overall_verdict] + skills.value.map(skill => skill.verdict)
  expect "{standing.verdict.name}: {own.filter_map(each => each?.name).join(" ")}" == verdicts
  expect (standing.days == 100) == (standing.verdict is :too_close)
}

test "over the same days, skill targets and periods leave a roster's own counts alone" (
  seed: Int,
  length: PeriodMinutes?,
) {
  plain = Comparison { ..three_lines([2, 3]), seed, max_days: 3 }
  target = SkillTarget { skill: "sales", share: 0.5, within_seconds: 90 }
  detailed = Comparison { ..plain, skill_targets: [target], period_minutes: length }
  expect standings_of(finished(detailed)).map(each => (each.days, each.calls))
    == standings_of(finished(plain)).map(each => (each.days, each.calls))
}

// Nobody waits, and the agents all leave after 3 of the 60 minutes, so each share is exactly 5%.
test "64 quiet skills that are exactly on target get a verdict for at most 1 seed in 100" {
  set_time_limit(120s)
  names: List<Name> = List.filled_by<Name>(64, n => "{n}")
  var comparison = help_desk([64])
  first_shift(edit comparison).end_minute = 3
  comparison.teams[0].skills = names
  comparison.target.share = 0.01
  comparison.skill_targets =
    names.map(skill => SkillTarget { skill, share: 0.05, within_seconds: 0 })
  comparison.max_days = 300
  comparison.forecast = Forecast {
    interval_minutes: 60,
    demand: names.map(skill => Demand {
      skill,
      calls: [1.0],
      handle_seconds: 1.0,
      patience_seconds: 0.001,
    }),
  }

  var verdicts = 0
  for seed in 0..400 {
    if finished(Comparison { ..comparison, seed }).is_settled() { verdicts += 1 }
  }

  expect verdicts <= 4
}
