// Requests that are refused as `invalid`, and the limits that they're over.
import json
import server/scenarios
import /src/forecast { Demand, ExpectedCalls, Forecast }
import /src/protocol { Reply }
import /src/request { Comparison, HeadcountEntry, PeriodMinutes, Roster, SkillTarget }
import /src/samples {
  all_morning, clerks, first_shift, help_desk, morning, morning_with_roster, quarter_hours,
}
import ./client { compare, periods_of, ping, pong, rewritten, run, send, skills_of, with_server }

with scenarios

// Returns the message that refuses the request "q", after checking that it's the only reply, and
// that the connection carries on.
fn refusal_of(request: Text) -> Text {
  lines = send("a", [request, ping])
  expect lines[0].starts_with(`{"type":"error","id":"q","code":"invalid",`)
  expect lines[1..] == [pong]
  :error(problem) = json.decode<Reply>(lines[0]) else panic("it starts as an error does")
  problem.message
}

fn expect_invalid(request: Text, reason: Str) { expect refusal_of(request).contains(reason) }

// Any part of a request

test "a bad request is refused by its id, and the connection carries on" {
  with_server(() => {
    expect send("a", [`{"type":"ping","id":"x","loud":true}`, ping]) == [
      `{"type":"error","id":"x","code":"invalid",`
        + `"message":"\"loud\": line 1: the name at column 25 isn't allowed here"}`,
      pong,
    ]
  })
}

test "a mistake in a comparison is explained" {
  (right, wrong, reason) = each(
    (`"agents":3`, `"agents":-1`, "rosters[0].shifts[0].agents"),
    (`"share":0.8000`, `"share":80`, "target.share"),
    (`"max_days":2000`, `"max_days":0`, "max_days"),
    (`"max_days"`, `"maxdays"`, "maxdays"),
    (`"team":"desk"`, `"team":"dusk"`, "there is no team dusk"),
  )
  with_server(() => expect_invalid(rewritten(help_desk([3]), right, wrong), reason))
}

test "a request that repeats a field is refused by its id" {
  field = each(`"seed":1`, `"agents":3`, `"type":"compare"`)
  with_server(() => expect_invalid(rewritten(help_desk([3]), field, "{field},{field}"), "twice"))
}

test "of several mistakes, the first is explained, and mending it brings the next" {
  var comparison = morning()
  comparison.teams.push(comparison.teams[0])
  comparison.rosters[2].name = "lean"
  comparison.teams[1].skills.push("sales")
  first_shift(edit comparison).end_minute = 241
  comparison.rosters[0].headcounts = [clerks([1])]
  comparison.skill_targets = [SkillTarget { skill: "legal", share: 0.8, within_seconds: 20 }]
  with_server(() => {
    expect refusal_of(compare("q", comparison)) == "team clerks is listed twice"

    comparison.teams.truncate(2)
    expect refusal_of(compare("q", comparison)) == "roster lean is listed twice"

    comparison.rosters[2].name = "generous"
    expect refusal_of(compare("q", comparison)) == "team seniors: skill sales isn't in the forecast"

    comparison.teams[1].skills.truncate(2)
    expect refusal_of(compare("q", comparison))
      == "roster lean: a shift ends after the lines close, at minute 240"

    first_shift(edit comparison).end_minute = 240
    expect refusal_of(compare("q", comparison))
      == "roster lean: headcounts: team clerks needs one number for each interval, "
        + "which is 4, and has 1"

    comparison.rosters[0].headcounts = none
    expect refusal_of(compare("q", comparison))
      == "skill_targets: skill legal isn't in the forecast"

    comparison.skill_targets = none
    expect run(comparison) == run(morning())
  })
}

// The target

test "a target may allow a wait of a day, and no longer" {
  var comparison = morning()
  comparison.target.within_seconds = 86_400
  too_long = rewritten(comparison, `"within_seconds":86400`, `"within_seconds":86401`)
  with_server(() => {
    report = run(comparison)
    expect report.status is :out_of_days
    expect report.rosters.map(roster => (roster.verdict, roster.days))
      == [(:too_close, 2000), (:above, 55), (:above, 44)]
    expect (report.rosters[0].calls.on_time, report.rosters[0].calls.offered) == (779_968, 969_803)
    expect report.rosters.all(roster => roster.calls.on_time == roster.calls.answered)
    expect_invalid(too_long, "target.within_seconds")
  })
}

// Patience

test "a patience of 0 is refused, with what to write instead" {
  zero = each("0", "0.0", "-0.0", "0e5")
  request = rewritten(quarter_hours(19), `"patience_seconds":120`, `"patience_seconds":` + zero)
  advice = "use 86400 for callers who never hang up, or 0.001 for those who never wait"
  with_server(() => expect_invalid(request, advice))
}

test "a skill with no calls changes no result, but can't have a patience of 0 either" {
  legal = Demand {
    skill: "legal",
    calls: [0.0, 0.0, 0.0, 0.0],
    handle_seconds: 60.0,
    patience_seconds: 60.0,
  }

  var comparison = morning()
  comparison.forecast = Forecast {
    ..comparison.forecast,
    demand: comparison.forecast.demand + [legal],
  }

  impatient = rewritten(comparison, `"patience_seconds":60`, `"patience_seconds":0`)
  with_server(() => {
    expect run(comparison) == run(morning())
    expect_invalid(impatient, "forecast.demand[2].patience_seconds")
  })
}

// Skill targets

fn morning_with_targets(take targets: List<SkillTarget>) -> Comparison {
  Comparison { ..morning(), skill_targets: targets }
}

test "a bad skill target is explained, and the connection carries on" {
  tech = SkillTarget { skill: "tech", share: 0.75, within_seconds: 60 }
  sales = SkillTarget { ..tech, skill: "sales" }
  good = morning_with_targets([tech])
  [billing_calls, tech_calls] = good.forecast.demand else panic("there are two skills")
  no_tech_calls = Forecast {
    ..good.forecast,
    demand: [billing_calls, Demand { ..tech_calls, calls: [0.0, 0.0, 0.0, 0.0] }],
  }

  (request, reason) = each(
    (compare("q", morning_with_targets([sales])), "sales isn't in the forecast"),
    (compare("q", morning_with_targets([tech, tech])), "tech is listed twice"),
    (compare("q", Comparison { ..good, forecast: no_tech_calls }), "tech has no calls"),
    (rewritten(good, `"share":0.7500`, `"share":1`), "skill_targets[0].share"),
    (rewritten(good, `"share":0.7500`, `"share":0`), "skill_targets[0].share"),
    (rewritten(good, `"within_seconds":60`, `"within_seconds":86401`), "[0].within_seconds"),
    (rewritten(morning_with_targets([]), "[]", "null"), "skill_targets"),
  )
  with_server(() => expect_invalid(request, reason))
}

// Periods

// It has 25 rosters and 4 skills.
fn day_of(open_minutes: Int, length: PeriodMinutes) -> Comparison {
  comparison = help_desk(List.filled_by(25, n => n))
  line = Demand {
    ..comparison.forecast.demand[0],
    calls: List.filled<ExpectedCalls>(open_minutes, 1.0),
  }

  Comparison {
    ..comparison,
    forecast: Forecast {
      interval_minutes: 1,
      demand: ["tech", "b", "c", "d"].map(skill => Demand { ..line, skill }),
    },
    max_days: 1,
    period_minutes: length,
  }
}

test "a period is from 1 to 1,440 whole minutes" {
  hourly = Comparison { ..morning(), period_minutes: 60 }
  length = each("0", "1441", "1.5", "null")
  request = rewritten(hourly, `"period_minutes":60`, `"period_minutes":` + length)
  with_server(() => expect_invalid(request, "period_minutes"))
}

test "a result may have 10,000 periods, and no more" {
  length: PeriodMinutes = each(1, 2)
  with_server(() => {
    report = run(day_of(100 * length, length))
    expect report.rosters.sum(roster => skills_of(roster).sum(skill => periods_of(skill).size))
      == 10_000
    expect_invalid(compare("q", day_of(100 * length + 1, length)), "periods is 10100")
  })
}

// Headcounts

fn morning_with_headcounts(take headcounts: List<HeadcountEntry>) -> Comparison {
  morning_with_roster(Roster { name: "r", headcounts })
}

test "a roster needs shifts or headcounts" {
  request = compare("q", morning_with_roster(Roster { name: "r" }))
  with_server(() => expect_invalid(request, "neither shifts nor headcounts"))
}

test "a bad headcount is explained, and the connection carries on" {
  good = clerks([4, 4, 4, 4])
  (headcounts, reason) = each<(List<HeadcountEntry>, Text)>(
    ([HeadcountEntry { ..good, team: "sales" }], "roster r: there is no team sales"),
    ([good, good], "roster r: headcounts: team clerks is listed twice"),
    ([clerks([4, 4, 4])], "each interval, which is 4, and has 3"),
    ([clerks([4, 4, 4, 4, 4])], "each interval, which is 4, and has 5"),
    ([clerks([])], "each interval, which is 4, and has 0"),
    ([clerks([10_001, 0, 10_000, 0])], "more than 20000 agents"),
  )
  with_server(() => expect_invalid(compare("q", morning_with_headcounts(headcounts)), reason))
}

test "a headcount's numbers are whole, and from 0 to 20,000" {
  good = morning_with_headcounts([clerks([4, 4, 4, 4])])
  request = rewritten(good, "[4,4,4,4]", each("[4,-1,4,4]", "[4,4.5,4,4]", "[4,20001,4,4]"))
  with_server(() => expect_invalid(request, "headcounts[0].agents[1]"))
}

test "a roster's shifts and headcounts can't be null" {
  (roster, field) = each(
    (Roster { name: "r", headcounts: [] }, "headcounts"),
    (Roster { name: "r", shifts: [], headcounts: [] }, "headcounts"),
    (Roster { name: "r", shifts: [], headcounts: [clerks([4, 4, 4, 4])] }, "shifts"),
  )
  request = rewritten(morning_with_roster(roster), "\"{field}\":[]", "\"{field}\":null")
  with_server(() => expect_invalid(request, "rosters[0].{field}"))
}

test "a headcount's first number and its rises count toward the 20,000 agents" {
  full = each(
    clerks([20_000, 20_000, 20_000, 20_000]),
    clerks([5000, 20_000, 10_000, 0]),
    clerks([10_000, 0, 10_000, 0]),
  )
  var comparison = Comparison { ..morning_with_headcounts([full]), max_days: 1 }
  with_server(() => {
    expect run(comparison).status is :out_of_days

    comparison.rosters[0].shifts = [all_morning("clerks", 1)]
    expect_invalid(compare("q", comparison), "roster r: it has more than 20000 agents")
  })
}
