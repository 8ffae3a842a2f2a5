import ./report { skill_standings }
import ./request { Comparison, PeriodMinutes, SkillTarget }
import ./samples { three_lines }

fn caller(arrival: Int, skill: Size) -> Caller {
  Caller { arrival, skill, handle_time: 1, patience: 1 }
}

test "a period includes its start and not its end, and the last may be shorter" {
  plan = Plan(Comparison { ..three_lines([3]), period_minutes: 25 })
  callers = [0, 1_499_999, 1_500_000, 2_999_999, 3_000_000, 3_599_999].map(at => caller(at, 0))
  outcomes: List<Outcome> = [
    :answered(0, 20_000),
    :answered(0, 20_001),
    :answered(0, 0),
    :answered(0, 1),
    :hung_up,
    :still_waiting,
  ]

  skills = skill_standings(Score(plan).with_day(plan, callers, outcomes), plan)
  periods = skills[0].periods else panic("they were asked for")
  expect periods.map(period => (period.start_minute, period.calls.offered, period.share))
    == [(0, 2, some(0.5)), (25, 2, some(1)), (50, 2, some(0))]
  expect skills[1].on_time is none
}

// Picks out one skill's callers from some minutes of the day, one group at a time.
fn plain_tally(calls: [(Caller, Outcome)], skill: Size, from: Int, to: Int, seconds: Int) -> Tally {
  own = calls.filter(
    ((who, _)) => who.skill == skill and from * 60_000 <= who.arrival < to * 60_000
  )
  Tally.of(own.map(call => call.1), seconds * 1000)
}

test "each skill and period has the counts that are found by picking out its callers" (
  seed: Int,
  length: PeriodMinutes,
) {
  plan = Plan(Comparison {
    ..three_lines([2]),
    skill_targets: [SkillTarget { skill: "sales", share: 0.5, within_seconds: 90 }],
    period_minutes: length,
  })

  var score = Score(plan), calls = List<(Caller, Outcome)>()
  for day in 0..3 {
    callers = plan.forecast.callers(seed, day)
    outcomes = routing.serve(plan.rosters[0].crews, callers, 3_600_000)
    score = score.with_day(plan, callers, outcomes)
    for at, who in callers { calls.push((who, outcomes[at])) }
  }

  skills = skill_standings(score, plan)
  expect skills.map(skill => skill.skill) == ["tech", "sales", "legal"]
  for i, seconds in [20, 90, 20] {
    var expected = List<(Int, Tally)>()
    for start in 0..60 by length {
      expected.push((start, plain_tally(calls, i, start, start + length, seconds)))
    }

    periods = skills[i].periods else panic("they were asked for")
    expect periods.map(period => (period.start_minute, period.calls)) == expected
    expect skills[i].calls == plain_tally(calls, i, 0, 60, seconds)
  }
}
