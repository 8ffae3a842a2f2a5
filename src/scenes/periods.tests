// Results that cut the day into periods.
import server/scenarios
import /src/forecast { Demand, Forecast }
import /src/report { Period, Report, SkillStanding }
import /src/request { Comparison, PeriodMinutes, SkillTarget }
import /src/samples { first_shift, help_desk, morning }
import /src/tally { Tally }
import ./client { compare, outcome, periods_of, run, send, skills_of, with_server }

with scenarios

fn expect_periods_add_up(report: Report) {
  for roster in report.rosters {
    for skill in skills_of(roster) {
      expect Tally.sum(periods_of(skill).map(period => period.calls)) == skill.calls
    }
  }
}

test "periods are only in the last result, and change nothing else" {
  (length, starts) = each<(PeriodMinutes, List<Int>)>((100, [0, 100, 200]), (1440, [0]))
  with_server(() => {
    lines = send("a", [compare("q", Comparison { ..morning(), period_minutes: length })])
    expect lines.size > 1
    for line in lines[..lines.size - 1] {
      expect line.contains(`"skills"`) and not line.contains("periods")
    }

    var report = outcome("q", lines)
    expect_periods_add_up(report)
    for edit roster in report.rosters {
      skills = skills_of(roster)
      expect skills.all(skill => periods_of(skill).map(period => period.start_minute) == starts)
      roster.skills = Frozen.of(skills.map(skill => SkillStanding { ..skill, periods: none }))
    }

    expect report == run(Comparison { ..morning(), skill_targets: [] })
  })
}

test "a caller counts in the period of their arrival, by their skill's seconds" {
  var comparison = help_desk([1000])
  comparison.forecast = Forecast {
    interval_minutes: 60,
    demand: [
      Demand {
        skill: "tech",
        calls: [60.0, 0.0],
        handle_seconds: 60.0,
        patience_seconds: 86_400.0,
      },
    ],
  }

  first_shift(edit comparison).start_minute = 60
  first_shift(edit comparison).end_minute = 120
  comparison.target.share = 0.5
  comparison.skill_targets = [SkillTarget { skill: "tech", share: 0.5, within_seconds: 3600 }]
  comparison.period_minutes = 60
  with_server(() => {
    lines = send("a", [compare("q", comparison)])
    roster = outcome("q", lines).rosters[0]
    expect roster.verdict is :below and roster.on_time is some(range) and range.share < 0.02

    tech = skills_of(roster)[0]
    expect tech.calls.on_time == tech.calls.answered
    expect tech.on_time is some(own) and own.share > 0.95
    expect periods_of(tech)[0]
      == Period { start_minute: 0, share: tech.on_time?.share, calls: tech.calls }
    expect lines[lines.size - 1].ends_with(
      `,{"start_minute":60,`
        + `"calls":{"offered":0,"answered":0,"on_time":0,"hung_up":0,"still_waiting":0}}]}]}]}`
    )
  })
}
