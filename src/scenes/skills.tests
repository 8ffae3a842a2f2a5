// Results by skill, and rosters that are judged by skill targets.
import server/scenarios
import /src/evidence { Verdict }
import /src/forecast { Demand, Forecast, Name }
import /src/report { Standing }
import /src/request { Comparison, SkillTarget }
import /src/samples { help_desk, morning }
import ./client { is_about, run, skills_of, with_server }

with scenarios

// 200 agents who have these skills take an hour of 950 English calls and 50 French ones.
fn two_languages(take skills: List<Name>) -> Comparison {
  var comparison = help_desk([200])
  english = Demand {
    skill: "english",
    calls: [950.0],
    handle_seconds: 60.0,
    patience_seconds: 60.0,
  }

  comparison.forecast = Forecast {
    interval_minutes: 60,
    demand: [english, Demand { ..english, skill: "french", calls: [50.0] }],
  }

  comparison.teams[0].skills = skills
  comparison
}

test "an empty list of skill targets adds each skill, and changes nothing else" {
  with_server(() => {
    plain = run(morning())
    expect plain.rosters.all(roster => roster.skills is none and roster.overall_verdict is none)

    report = run(Comparison { ..morning(), skill_targets: [] })
    expect report.rosters.map(roster => Standing { ..roster, overall_verdict: none, skills: none })
      == plain.rosters
    for roster in report.rosters {
      [billing, tech] = skills_of(roster) else panic("there are two skills")
      expect billing.skill == "billing" and tech.skill == "tech"
      expect billing.verdict is none and tech.verdict is none
      expect billing.calls.plus(tech.calls) == roster.calls
      expect roster.overall_verdict == roster.verdict
    }
  })
}

test "a roster that is fine overall is judged by its target for tech too" {
  (target, verdict, share) = each(
    (SkillTarget { skill: "tech", share: 0.8, within_seconds: 20 }, Verdict.below, 0.71),
    (SkillTarget { skill: "tech", share: 0.75, within_seconds: 60 }, Verdict.above, 0.81),
  )
  with_server(() => {
    report = run(Comparison { ..morning(), skill_targets: [target] })
    expect report.status is :settled
    expect report.rosters.map(roster => roster.verdict) == [:below, verdict, :above]

    tech = skills_of(report.rosters[1])[1]
    expect is_about(report.rosters[1].on_time, 0.82)
    expect is_about(tech.on_time, share) and tech.verdict == verdict
  })
}

test "a roster that answers no French call is below a target for French" {
  var comparison = two_languages(["english"])
  with_server(() => {
    expect run(comparison).rosters[0].verdict is :above

    comparison.skill_targets = [SkillTarget { skill: "french", share: 0.5, within_seconds: 20 }]
    roster = run(comparison).rosters[0]
    french = skills_of(roster)[1]
    expect roster.verdict is :below and french.verdict == :below
    expect french.calls.answered == 0 and french.on_time?.share == 0
  })
}

test "a roster keeps running while one skill is too close" {
  var comparison = two_languages(["english", "french"])
  comparison.skill_targets = [SkillTarget { skill: "french", share: 0.99, within_seconds: 20 }]
  with_server(() => {
    short = run(Comparison { ..comparison, max_days: 200 })
    close = short.rosters[0]
    expect short.status is :out_of_days and close.days == 200 and close.verdict is :too_close
    expect close.overall_verdict == :above and skills_of(close)[1].verdict == :too_close

    long = run(comparison)
    expect long.status is :settled and long.rosters[0].verdict is :above
    expect skills_of(long.rosters[0])[1].verdict == :above
  })
}
