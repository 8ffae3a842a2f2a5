// Comparisons for the other tests to start from.
import json
import ./forecast { Demand, ExpectedCalls, Forecast, Name }
import ./headcount { AgentCount }
import ./protocol { Request }
import ./request { Comparison, Goal, HeadcountEntry, Roster, ShiftEntry, Team }

pub const morning_file: [u8] = embed "../examples/morning.json"

// README.md's first example. Its rosters are `lean`, `peak cover` and `generous`, its teams are
// `clerks` and `seniors`, and it has four hours of `billing` and `tech` calls.
pub fn morning() -> Comparison {
  :compare(submission) = json.decode<Request>(morning_file) else panic("it's a comparison")
  submission.comparison.value
}

pub fn morning_with_roster(take roster: Roster) -> Comparison {
  Comparison { ..morning(), rosters: [roster] }
}

pub fn all_morning(team: Name, agents: AgentCount) -> ShiftEntry {
  ShiftEntry { team, agents, start_minute: 0, end_minute: 240 }
}

pub fn clerks(take agents: List<AgentCount>) -> HeadcountEntry {
  HeadcountEntry { team: "clerks", agents }
}

pub fn seniors(take agents: List<AgentCount>) -> HeadcountEntry {
  HeadcountEntry { team: "seniors", agents }
}

// An hour with 30 calls of four minutes, and a roster for each of these numbers of agents.
pub fn help_desk(agent_counts: [Int]) -> Comparison {
  demand = Demand {
    skill: "tech",
    calls: [10.0, 20.0],
    handle_seconds: 240.0,
    patience_seconds: 120.0,
  }

  Comparison {
    forecast: Forecast { interval_minutes: 30, demand: [demand] },
    teams: [Team { name: "desk", skills: ["tech"] }],
    rosters: agent_counts.map(agents => Roster {
      name: "with-{agents}",
      shifts: [ShiftEntry { team: "desk", agents, start_minute: 0, end_minute: 60 }],
    }),
    target: Goal { share: 0.8, within_seconds: 20 },
  }
}

pub fn first_shift(comparison: Comparison) -> edit ShiftEntry {
  (comparison.rosters[0].shifts else panic("the sample has shifts"))[0]
}

// The help desk's agents also take `sales` calls, and nobody takes the rare `legal` ones.
pub fn three_lines(agent_counts: [Int]) -> Comparison {
  var comparison = help_desk(agent_counts)
  tech = comparison.forecast.demand[0]
  comparison.forecast = Forecast {
    interval_minutes: 30,
    demand: [
      tech,
      Demand { ..tech, skill: "sales", calls: [15.0, 0.0], handle_seconds: 60.0 },
      Demand { ..tech, skill: "legal", calls: [0.0, 0.5] },
    ],
  }

  comparison.teams[0].skills.push("sales")
  comparison
}

// The help desk with this forecast, and one roster that has only a headcount.
pub fn counted_desk(
  interval_minutes: Int,
  take demand: Demand,
  take agents: List<AgentCount>,
) -> Comparison {
  Comparison {
    ..help_desk([0]),
    forecast: Forecast { interval_minutes, demand: [demand] },
    rosters: [Roster { name: "counted", headcounts: [HeadcountEntry { team: "desk", agents }] }],
  }
}

// A steady headcount, for 60 calls of five minutes in each quarter of an hour.
pub fn quarter_hours(
  agents: AgentCount,
  intervals: Size = 32,
  patience_seconds: F64 = 120.0,
) -> Comparison {
  calls = List.filled<ExpectedCalls>(intervals, 60.0)
  demand = Demand { skill: "tech", calls, handle_seconds: 300.0, patience_seconds }
  counted_desk(15, demand, List.filled<AgentCount>(intervals, agents))
}

// Nobody calls, so there's never a verdict.
pub fn endless() -> Comparison {
  comparison = help_desk([1])
  demand = Demand {
    ..comparison.forecast.demand[0],
    calls: List.filled<ExpectedCalls>(1440, 1e-15),
  }

  Comparison {
    ..comparison,
    forecast: Forecast { interval_minutes: 1, demand: [demand] },
    max_days: 100_000,
  }
}
