// What one roster's days say about it, over all callers and for each skill.
import json { Json }
import ./evidence { Estimate, Evidence, Verdict }
import ./forecast { Caller }
import ./plan { Plan }
import ./routing { Outcome }
import ./tally { Tally }

pub data SkillStanding is Json { skill: Text, verdict: Verdict?, on_time: Estimate?, calls: Tally }

// `skills` has an item for each of the plan's.
pub type Score { pub readonly overall: Evidence, pub readonly skills: List<Evidence> }

pub fn Score.new(plan: Plan) -> Score {
  evidence = Evidence.new(plan.targets())
  Score { overall: evidence, skills: List.filled(plan.skills.size, evidence) }
}

// `outcomes` says what became of each of the day's callers.
pub fn Score.with_day(self, plan: Plan, callers: [Caller], outcomes: [Outcome]) -> Score {
  day = tally_by_skill(plan, callers, outcomes)
  Score {
    overall: @overall.with_day(Tally.of(outcomes, plan.max_wait)),
    skills: List.filled_by(@skills.size, i => @skills[i].with_day(day[i])),
  }
}

fn tally_by_skill(plan: Plan, callers: [Caller], outcomes: [Outcome]) -> List<Tally> {
  if plan.skills.is_empty() { return [] }
  var tallies = List.filled(plan.skills.size, Tally.new())
  for at, caller in callers {
    call = Tally.of([outcomes[at]], plan.skills[caller.skill].max_wait)
    tallies[caller.skill] = tallies[caller.skill].plus(call)
  }

  tallies
}

// The verdict on all of the roster's targets together.
pub fn Score.verdict(self, plan: Plan) -> Verdict {
  var verdict = @overall.verdict(plan.target)
  for i, goal in plan.skills {
    if goal.target is some(target) { verdict = both(verdict, @skills[i].verdict(target)) }
  }

  verdict
}

table both(first: Verdict, second: Verdict) -> Verdict {
  :below | _      => :below
  _      | :below => :below
  :above | :above => :above
  _      | _      => :too_close
}

pub fn Score.skill_standings(self, plan: Plan) -> List<SkillStanding> {
  List.filled_by(@skills.size, i => SkillStanding {
    skill: plan.forecast.demand[i].skill,
    verdict: plan.skills[i].target.map(target => @skills[i].verdict(target)),
    on_time: @skills[i].estimate(),
    calls: @skills[i].total,
  })
}
