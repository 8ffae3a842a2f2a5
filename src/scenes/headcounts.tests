// Rosters that give a number of agents for each interval.
import json
import server/scenarios
import /src/evidence { Verdict }
import /src/forecast { Demand }
import /src/request { Comparison, Goal, Roster, SkillTarget }
import /src/samples { all_morning, clerks, counted_desk, morning, morning_with_roster, seniors }
import ./client { run, with_server }

with scenarios

test "the morning's rosters get the same results as headcounts" {
  by_skill = Comparison {
    ..morning(),
    skill_targets: [SkillTarget { skill: "tech", share: 0.8, within_seconds: 20 }],
    period_minutes: 120,
  }

  (with_shifts, verdict, days) =
    each((morning(), Verdict.above, 318), (by_skill, Verdict.below, 42))
  rosters: List<Roster> = [
    Roster { name: "lean", headcounts: [clerks([4, 4, 4, 4]), seniors([4, 4, 4, 4])] },
    Roster { name: "peak cover", headcounts: [clerks([4, 4, 4, 4]), seniors([5, 8, 8, 5])] },
    Roster { name: "generous", headcounts: [clerks([7, 7, 7, 7]), seniors([8, 8, 8, 8])] },
  ]

  with_server(() => {
    report = run(Comparison { ..with_shifts, rosters })
    expect report == run(with_shifts)

    peak = report.rosters[1]
    expect peak.verdict == verdict and peak.days == days
    if verdict is :above {
      expect (peak.calls.on_time, peak.calls.offered) == (126_654, 154_038)
    }
  })
}

test "a headcount's agents are extra to the shifts', and an empty list adds nobody" {
  var mixed = morning()
  mixed.rosters[0].headcounts = []
  mixed.rosters[1].shifts = [all_morning("clerks", 4), all_morning("seniors", 5)]
  mixed.rosters[1].headcounts = [seniors([0, 3, 3, 0])]
  with_server(() => { expect run(mixed) == run(morning()) })
}

test "a roster may have a headcount for only one team, or for none" {
  only_seniors = Roster { name: "seniors", headcounts: [seniors([8, 12, 10, 6])] }
  with_server(() => {
    one = run(morning_with_roster(only_seniors)).rosters[0]
    expect one.verdict is :below and one.days == 30
    expect json.encode(one.calls)
      == `{"offered":14424,"answered":12565,"on_time":9884,"hung_up":1833,"still_waiting":26}`

    empty = run(morning_with_roster(Roster { name: "r", headcounts: [] })).rosters[0]
    expect empty.verdict is :below and empty.days == 14
    expect (empty.calls.answered, empty.calls.offered) == (0, 6724)
  })
}

test "agents who come back on duty pick up the calls that have waited for them" {
  demand = Demand {
    skill: "tech",
    calls: [0.0, 60.0, 0.0],
    handle_seconds: 60.0,
    patience_seconds: 86_400.0,
  }

  (within_seconds, verdict, on_time) = each((20, Verdict.below, 8), (3600, Verdict.above, 1230))
  var comparison = counted_desk(60, demand, [1000, 0, 1000])
  comparison.target = Goal { share: 0.5, within_seconds }
  with_server(() => {
    roster = run(comparison).rosters[0]
    expect roster.verdict == verdict and roster.days == 21
    expect (roster.calls.offered, roster.calls.answered) == (1259, 1230)
    expect roster.calls.on_time == on_time
  })
}
