import ./forecast { Demand }
import ./request { HeadcountEntry, ShiftEntry }
import ./samples { first_shift, help_desk, three_lines }

test "each team becomes a crew, with its own skills and shifts" {
  var comparison = help_desk([3])
  tech = comparison.forecast.demand[0]
  comparison.forecast = Forecast {
    interval_minutes: 30,
    demand: [Demand { ..tech, skill: "sales" }, tech],
  }

  comparison.teams.push(Team { name: "both", skills: ["tech", "sales"] })
  comparison.rosters[0].shifts = [
    first_shift(comparison),
    ShiftEntry { team: "both", agents: 2, start_minute: 10, end_minute: 20 },
  ]

  plan = Plan(comparison)
  expect plan.max_wait == 20_000
  expect plan.rosters[0].crews == [
    Crew { has_skill: [false, true], shifts: [Shift { agents: 3, start: 0, end: 3_600_000 }] },
    Crew { has_skill: [true, true], shifts: [Shift { agents: 2, start: 600_000, end: 1_200_000 }] },
  ]
}

test "a headcount joins its team's crew, beside that team's shifts" {
  var comparison = help_desk([3])
  comparison.teams.insert(0, Team { name: "spare", skills: [] })
  comparison.rosters[0].headcounts = [HeadcountEntry { team: "desk", agents: [1, 2] }]
  [spare, desk] = Plan(comparison).rosters[0].crews else panic("there are two teams")
  expect spare.headcount.agents.is_empty()
  expect desk.shifts == [Shift { agents: 3, start: 0, end: 3_600_000 }]
  expect desk.headcount == Headcount { interval: 1_800_000, agents: [1, 2] }
}

test "a skill is counted by its own seconds, or by the overall target's" {
  sales_target = SkillTarget { skill: "sales", share: 0.5, within_seconds: 60 }
  plan = Plan(Comparison { ..three_lines([3]), skill_targets: [sales_target] })
  expect plan.targets() == 2
  expect plan.skills == [
    SkillGoal { target: none, max_wait: 20_000 },
    SkillGoal { target: 0.5, max_wait: 60_000 },
    SkillGoal { target: none, max_wait: 20_000 },
  ]
}
