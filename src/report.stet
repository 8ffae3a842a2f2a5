// A comparison's result, as its client is shown it.
import json { Json }
import ./evidence { Estimate, Fraction, Target, Verdict, is_share_of, on_time_share }
import ./plan { Plan }
import ./request { PeriodMinutes }
import ./score { Score, SkillScore, is_comparable, total_of }
import ./tally { Count, Tally }
import ./trial { Trial, own_counts }

part specs/report

// A running report has its periods too, since a cancel may make it the last one. See `as_sent`.
pub data Report { id: Text, status: Status, days: Size, rosters: List<Standing> }

// Any status but `running` marks a comparison's last reply.
pub type Status = running | settled | out_of_days | canceled | shutdown | disconnected | failed

// It has `overall_verdict` and `skills` only if the client asked for a result by skill.
pub data Standing is Json {
  name: Text,
  verdict: Verdict,
  days: Size,
  on_time: Estimate?,
  calls: Tally,
  overall_verdict: Verdict?,
  skills: Frozen<List<SkillStanding>>?,  // This may take a megabyte, and reports are often copied.
}

pub data SkillStanding is Json {
  skill: Text,
  verdict: Verdict?,
  on_time: Estimate?,
  calls: Tally,
  periods: List<Period>?,
}

pub data Period { start_minute: Int, share: Fraction?, calls: Tally }

pub fn Report.of(id: Str, trial: Trial) -> Report {
  claim result.id == id
  claim result.days == trial.days and result.rosters == standings_of(trial)
  claim (result.status is :running) == not trial.is_over()
  claim result.status is :running | :settled | :out_of_days
  claim (result.status is :settled)
    == every roster in result.rosters { roster.verdict is not :too_close }

  Report { id, status: status_of(trial), days: trial.days, rosters: standings_of(trial) }
}

fn status_of(trial: Trial) -> Status {
  if trial.is_settled() { :settled } else if trial.is_over() { :out_of_days } else { :running }
}

pub fn standings_of(trial: Trial) -> List<Standing> {
  claim result.size == trial.plan.rosters.size
  claim every i, standing in result {
    standing.name == trial.plan.rosters[i].name
      and standing.days == trial.scores[i].overall.days
      and standing.calls == trial.scores[i].overall.total
      and standing.on_time == trial.scores[i].overall.estimate()
      and standing.verdict == trial.scores[i].verdict(trial.plan)
  }

  claim every i, standing in result {
    if trial.plan.is_by_skill() {
      standing.overall_verdict == trial.scores[i].overall.verdict(trial.plan.target)
        and standing.skills is some(skills)
        and skills.value.size == trial.plan.skills.size
        and every k, skill in skills.value {
          shows(skill, trial.scores[i].skills[k], trial.plan, k)
        }
    } else {
      standing.overall_verdict is none and standing.skills is none
    }
  }

  claim every standing in result {
    if standing.verdict is :above { meets_targets(standing, trial.plan) }
  }

  claim every standing in result { parts_add_up(standing, trial.plan) }
  claim every i, standing in result {
    standing.calls == own_counts(
      trial.plan.forecast,
      trial.plan.seed,
      trial.plan.rosters[i].crews,
      trial.plan.max_wait,
      standing.days,
    )
  }

  List.filled_by(trial.scores.size, i => {
    standing_of(trial.plan.rosters[i].name, trial.scores[i], trial.plan)
  })
}

fn standing_of(name: Str, score: Score, plan: Plan) -> Standing {
  Standing {
    name,
    verdict: score.verdict(plan),
    days: score.overall.days,
    on_time: score.overall.estimate(),
    calls: score.overall.total,
    overall_verdict: if plan.is_by_skill() { score.overall.verdict(plan.target) } else { none },
    skills: if plan.is_by_skill() { Frozen.of(skill_standings(score, plan)) } else { none },
  }
}

pub fn skill_standings(score: Score, plan: Plan) -> List<SkillStanding> {
  claim result.size == score.skills.size
  claim if score.fits(plan) {
    every i, standing in result { shows(standing, score.skills[i], plan, i) }
  }

  claim every count: Count {
    result.sum(standing => standing.calls.get(count)) == total_of(score.skills, count)
  }

  claim every standing in result { standing.periods_add_up() }

  List.filled_by(score.skills.size, i => SkillStanding {
    skill: plan.forecast.demand[i].skill,
    verdict: plan.skills[i].target.map(target => score.skills[i].evidence.verdict(target)),
    on_time: score.skills[i].evidence.estimate(),
    calls: score.skills[i].evidence.total,
    periods: plan.period_minutes.map(length => periods_of(score.skills[i].periods, length)),
  })
}

fn periods_of(tallies: [Tally], length: PeriodMinutes) -> List<Period> {
  claim are_periods_of(result, tallies, length)
  claim every count: Count {
    result.sum(period => period.calls.get(count)) == tallies.sum(tally => tally.get(count))
  }

  List.filled_by(tallies.size, at => Period {
    start_minute: at * length,
    share: on_time_share(tallies[at]),
    calls: tallies[at],
  })
}

// To keep progress small, only a last result is sent with its periods.
pub fn Report.as_sent(self) -> Report {
  claim if @status is not :running { result == self }
  claim result.id == @id and result.status == @status and result.days == @days
  claim if @status is :running {
    result.rosters.size == @rosters.size
      and every i, roster in result.rosters { lacks_only_periods(roster, @rosters[i]) }
  }

  if @status is not :running { return self }
  Report { ..self, rosters: @rosters.map(roster => without_periods(roster)) }
}

fn without_periods(roster: Standing) -> Standing {
  claim lacks_only_periods(result, roster)

  skills = roster.skills else return roster
  brief = skills.value.map(skill => SkillStanding { ..skill, periods: none })
  Standing { ..roster, skills: Frozen.of(brief) }
}
