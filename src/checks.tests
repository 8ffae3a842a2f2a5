import ./forecast { Demand }
import ./headcount { AgentCount }
import ./plan { Plan }
import ./samples { first_shift, help_desk }

fn refusal(spoil: fn(edit Comparison)) -> Text {
  var comparison = help_desk([3, 20_000])
  spoil(edit comparison)
  _ = Plan(comparison) catch mistake { return mistake.message }
  "accepted"
}

test "a repeated or unknown name is refused" {
  expect refusal(_ => {}) == "accepted"
  expect refusal(c => c.teams.push(c.teams[0])) == "team desk is listed twice"
  expect refusal(c => c.rosters[1].name = "with-3") == "roster with-3 is listed twice"
  expect refusal(c => c.teams[0].skills.push("tech")) == "team desk: skill tech is listed twice"
  expect refusal(c => c.teams[0].skills.push("Tech"))
    == "team desk: skill Tech isn't in the forecast"
  expect refusal(c => first_shift(edit c).team = "dusk") == "roster with-3: there is no team dusk"
}

test "a roster has to fit the day and the limit on agents" {
  expect refusal(c => first_shift(edit c).start_minute = 60)
    == "roster with-3: a shift has to end after it starts"
  expect refusal(c => first_shift(edit c).end_minute = 61)
    == "roster with-3: a shift ends after the lines close, at minute 60"
  expect refusal(c => c.rosters[1].shifts = [
    ShiftEntry { ..first_shift(c), agents: 20_000 },
    first_shift(c),
  ]) == "roster with-20000: it has more than 20000 agents"
}

test "the limit on agents is for all of a roster's shifts and headcounts together" {
  (last, expected) = each<(AgentCount, Text)>(
    (9997, "accepted"),
    (
      9998,
      "roster with-3: it has more than 20000 agents, "
        + "counting each headcount's first number and every rise",
    ),
  )
  expect refusal(c => {
    c.teams.push(Team { name: "spare", skills: [] })
    c.rosters[0].headcounts = [
      HeadcountEntry { team: "desk", agents: [10_000, 0] },
      HeadcountEntry { team: "spare", agents: [5000, last] },
    ]
  }) == expected
}

test "a skill target has to be the only one for a skill that has calls" {
  sales_target = SkillTarget { skill: "sales", share: 0.5, within_seconds: 60 }
  tech = SkillTarget { ..sales_target, skill: "tech" }
  expect refusal(c => c.skill_targets = [sales_target])
    == "skill_targets: skill sales isn't in the forecast"
  expect refusal(c => c.skill_targets = [tech, tech]) == "skill_targets: skill tech is listed twice"
  expect refusal(c => {
    line = c.forecast.demand[0]
    c.skill_targets = [tech, sales_target]
    c.forecast = Forecast {
      interval_minutes: 30,
      demand: [line, Demand { ..line, skill: "sales", calls: [0.0, 0.0] }],
    }
  }) == "skill_targets: skill sales has no calls in the forecast"
}
