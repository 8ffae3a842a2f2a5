// The examples and the figures that README.md gives.
import json
import server/scenarios
import /src/report { Report }
import /src/request { Comparison, Roster, ShiftEntry }
import /src/samples { morning_file, quarter_hours }
import ./client { is_about, outcome, run, send, skills_of, with_server }

with scenarios

const by_skill_file: [u8] = embed "../../examples/by-skill.json"
const headcounts_file: [u8] = embed "../../examples/headcounts.json"

// Sends the file as it's written, so that the server has to fill in what it leaves out.
fn run_example(file: [u8]) -> Report {
  outcome("acme", send("a", [file.utf8_lossy().replace("\n", "")]))
}

test "the example gives the results that README.md shows" {
  with_server(() => {
    report = run_example(morning_file)
    expect report.status is :settled and report.days == 318
    expect report.rosters.map(roster => "{roster.name}: {roster.verdict} after {roster.days}")
      == ["lean: below after 20", "peak cover: above after 318", "generous: above after 50"]
    expect json.encode(report.rosters[0].calls)
      == `{"offered":9594,"answered":7713,"on_time":5395,"hung_up":1868,"still_waiting":13}`
  })
}

test "the example by skill gives the results that README.md shows" {
  with_server(() => {
    roster = run_example(by_skill_file).rosters[1]
    expect roster.verdict is :below and roster.days == 42 and is_about(roster.on_time, 0.82)
    expect json.encode(skills_of(roster)[1])
      == `{"skill":"tech","verdict":"below","on_time":{"share":0.7104,"low":0.5357,"high":0.7995},`
        + `"calls":{"offered":5176,"answered":4721,"on_time":3677,"hung_up":445,"still_waiting":10},`
        + `"periods":[{"start_minute":0,"share":0.8073,`
        + `"calls":{"offered":2314,"answered":2187,"on_time":1868,"hung_up":127,"still_waiting":0}},`
        + `{"start_minute":120,"share":0.6321,`
        + `"calls":{"offered":2862,"answered":2534,"on_time":1809,"hung_up":318,"still_waiting":10}}]}`
  })
}

test "the example with headcounts gives the first example's result" {
  with_server(() => {
    expect run_example(headcounts_file) == run_example(morning_file)
  })
}

test "18 agents pass as back-to-back shifts, where a headcount needs 22" {
  shifts = List.filled_by(32, n => ShiftEntry {
    team: "desk",
    agents: 18,
    start_minute: 15 * n,
    end_minute: 15 * n + 15,
  })

  with_server(() => {
    short = run(quarter_hours(18)).rosters[0]
    expect short.verdict is :below and short.days == 20
    expect (short.calls.on_time, short.calls.offered) == (22_431, 38_077)

    enough = run(quarter_hours(22)).rosters[0]
    expect enough.verdict is :above and enough.days == 278

    relay = run(Comparison { ..quarter_hours(18), rosters: [Roster { name: "relay", shifts }] })
    expect relay.rosters[0].verdict is :above and relay.days == 650
  })
}

test "19 agents pass for the peak alone, where the whole day needs 22" {
  with_server(() => {
    peak = run(quarter_hours(19, intervals: 1)).rosters[0]
    expect peak.verdict is :above and peak.days == 164 and peak.on_time?.share == 0.8604

    day = [19, 21, 22].map(agents => run(quarter_hours(agents)).rosters[0])
    expect day.map(roster => (roster.verdict, roster.days))
      == [(:below, 24), (:below, 80), (:above, 278)]
    expect day[0].on_time?.share == 0.6539
  })
}

test "19 agents pass for callers who never wait, where patient ones need 25" {
  comparisons = [
    quarter_hours(19, patience_seconds: 0.001),
    quarter_hours(24, patience_seconds: 86_400.0),
    quarter_hours(25, patience_seconds: 86_400.0),
  ]

  with_server(() => {
    rosters = comparisons.map(comparison => run(comparison).rosters[0])
    expect rosters.map(roster => (roster.verdict, roster.days))
      == [(:above, 387), (:below, 545), (:above, 112)]
    expect rosters[0].on_time?.share == 0.8153
  })
}
