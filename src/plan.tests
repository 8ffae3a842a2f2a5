import ./forecast { Demand }
import ./samples { first_shift, help_desk, three_lines }

test "each team becomes a crew, with its own skills and shifts" {
  var comparison = help_desk([3])
  tech = comparison.forecast.demand[0]
  comparison.forecast = Forecast {
    interval_minutes: 30,
    demand: [Demand { ..tech, skill: "sales" }, tech],
  }

  comparison.teams.push(Team { name: "both", skills: ["tech", "sales"] })
  comparison.rosters[0].shifts = [
    first_shift(comparison),
    ShiftEntry { team: "both", agents: 2, start_minute: 10, end_minute: 20 },
  ]

  plan = Plan(comparison)
  expect plan.max_wait == 20_000
  expect plan.rosters[0].crews == [
    Crew { has_skill: [false, true], shifts: [Shift { agents: 3, start: 0, end: 3_600_000 }] },
    Crew { has_skill: [true, true], shifts: [Shift { agents: 2, start: 600_000, end: 1_200_000 }] },
  ]
}

fn refusal(spoil: fn(edit Comparison)) -> Text {
  var comparison = help_desk([3, 20_000])
  spoil(edit comparison)
  _ = Plan(comparison) catch mistake { return mistake.message }
  "accepted"
}

test "a repeated or unknown name is refused" {
  expect refusal(_ => {}) == "accepted"
  expect refusal(c => c.teams.push(c.teams[0])) == "team desk is listed twice"
  expect refusal(c => c.rosters[1].name = "with-3") == "roster with-3 is listed twice"
  expect refusal(c => c.teams[0].skills.push("tech")) == "team desk: skill tech is listed twice"
  expect refusal(c => c.teams[0].skills.push("Tech"))
    == "team desk: skill Tech isn't in the forecast"
  expect refusal(c => first_shift(edit c).team = "dusk") == "roster with-3: there is no team dusk"
}

test "a roster has to fit the day and the limit on agents" {
  expect refusal(c => first_shift(edit c).start_minute = 60)
    == "roster with-3: a shift has to end after it starts"
  expect refusal(c => first_shift(edit c).end_minute = 61)
    == "roster with-3: a shift ends after the lines close, at minute 60"
  expect refusal(c => c.rosters[1].shifts = [
    ShiftEntry { ..first_shift(c), agents: 20_000 },
    first_shift(c),
  ]) == "roster with-20000: it has more than 20000 agents"
}

test "a headcount joins its team's crew, beside that team's shifts" {
  var comparison = help_desk([3])
  comparison.teams.insert(0, Team { name: "spare", skills: [] })
  comparison.rosters[0].headcounts = [HeadcountEntry { team: "desk", agents: [1, 2] }]
  [spare, desk] = Plan(comparison).rosters[0].crews else panic("there are two teams")
  expect spare.headcount.agents.is_empty()
  expect desk.shifts == [Shift { agents: 3, start: 0, end: 3_600_000 }]
  expect desk.headcount == Headcount { interval: 1_800_000, agents: [1, 2] }
}

test "the limit on agents is for all of a roster's shifts and headcounts together" {
  (last, expected) = each<(AgentCount, Text)>(
    (9997, "accepted"),
    (
      9998,
      "roster with-3: it has more than 20000 agents, "
        + "counting each headcount's first number and every rise",
    ),
  )
  expect refusal(c => {
    c.teams.push(Team { name: "spare", skills: [] })
    c.rosters[0].headcounts = [
      HeadcountEntry { team: "desk", agents: [10_000, 0] },
      HeadcountEntry { team: "spare", agents: [5000, last] },
    ]
  }) == expected
}

const sales_target = SkillTarget { skill: "sales", share: 0.5, within_seconds: 60 }

test "a skill is counted by its own seconds, or by the overall target's" {
  plan = Plan(Comparison { ..three_lines([3]), skill_targets: [sales_target] })
  expect plan.targets() == 2
  expect plan.skills == [
    SkillGoal { target: none, max_wait: 20_000 },
    SkillGoal { target: 0.5, max_wait: 60_000 },
    SkillGoal { target: none, max_wait: 20_000 },
  ]
}

test "a skill target has to be the only one for a skill that has calls" {
  tech = SkillTarget { ..sales_target, skill: "tech" }
  expect refusal(c => c.skill_targets = [sales_target])
    == "skill_targets: skill sales isn't in the forecast"
  expect refusal(c => c.skill_targets = [tech, tech]) == "skill_targets: skill tech is listed twice"
  expect refusal(c => {
    line = c.forecast.demand[0]
    c.skill_targets = [tech, sales_target]
    c.forecast = Forecast {
      interval_minutes: 30,
      demand: [line, Demand { ..line, skill: "sales", calls: [0.0, 0.0] }],
    }
  }) == "skill_targets: skill sales has no calls in the forecast"
}
