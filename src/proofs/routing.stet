// Why `serve` keeps its rules.
//
// The heaps don't say who is who, since a shift's agents with the same times are interchangeable.
// So the proof keeps each pool's `members` beside its heap, and a diary that gives each call to a
// member with those times.
part of routing

// `pickups` has an item for each caller so far.
spec data Diary { pickups: List<Pickup?> }

spec fn Diary.with_entry(self, pickup: Pickup?) -> Diary { Diary { pickups: @pickups + [pickup] } }

spec fn fresh_agents(shifts: [Shift]) -> [Agent] {
  shift_of_each_agent(shifts).map(shift => Agent(shift.start, shift.end, 0))
}

spec fn can_take_more(agent: Agent, headcount: Headcount, now: Int) -> Bool {
  max(agent.free_at, now) < agent.leaves_at() or any time: Int {
    time >= max(agent.free_at, now) and headcount.is_on_duty(agent.number(), time)
  }
}

// The lists differ only in their order, and in agents who can take no more calls.
spec fn are_alike(left: [Agent], right: [Agent], headcount: Headcount, now: Int) -> Bool {
  every agent: Agent {
    if can_take_more(agent, headcount, now) { left.count_of(agent) == right.count_of(agent) }
  }
}

spec fn Pool.is_in_step(self, now: Int) -> Bool {
  is_heap(@agents.items(), is_ahead)
    and are_alike(@agents.items(), @members, @timetable.headcount, now)
}

// The pool has a member for each of the crew's people.
spec fn Pool.is_for(self, crew: Crew) -> Bool {
  on_shifts = shift_of_each_agent(crew.shifts).size
  @timetable.headcount == crew.headcount
    and on_shifts <= @members.size
    and (every count in crew.headcount.agents { on_shifts + count <= @members.size })
    and every position, agent in @members { fits_duty(agent, crew, position) }
}

spec fn fits_duty(agent: Agent, crew: Crew, position: Int) -> Bool {
  match shift_of_each_agent(crew.shifts).get(position) {
    some(shift) =>
      agent.number() == 0 and agent.free_at >= shift.start and agent.leaves_at() == shift.end
    none => agent.number() == crew.number_at(position) and is_in_stint(agent, crew.headcount)
  }
}

spec fn is_in_stint(agent: Agent, headcount: Headcount) -> Bool {
  every time in agent.free_at..agent.leaves_at() { headcount.is_on_duty(agent.number(), time) }
}

// Some of a headcount's agents have gone on to a later stint, and skipped no time on duty.
spec fn Pool.has_moved_on_from(self, before: Pool, now: Int) -> Bool {
  @timetable.headcount == before.timetable.headcount
    and @members.size == before.members.size
    and every position, agent in @members {
      agent == before.members[position]
        or is_back(before.members[position], agent, @timetable.headcount, now)
    }
}

spec fn is_back(before: Agent, after: Agent, headcount: Headcount, now: Int) -> Bool {
  after.number() == before.number()
    and after.number() > 0
    and after.free_at >= before.free_at
    and is_in_stint(after, headcount)
    and every time in max(before.free_at, now)..after.free_at {
      not headcount.is_on_duty(after.number(), time)
    }
}

spec fn Diary.is_sound(self, crews: [Crew], pools: [Pool]) -> Bool {
  pools.size == crews.size
    and (every crew, pool in pools { pool.is_for(crews[crew]) })
    and are_made_on_duty(@pickups, crews)
    and are_one_at_a_time(@pickups)
    and every each in @pickups {
      if each is some(pickup) { is_free_only_after(pools, pickup) }
    }
}

spec fn is_free_only_after(pools: [Pool], pickup: Pickup) -> Bool {
  0 <= pickup.crew < pools.size
    and 0 <= pickup.agent < pools[pickup.crew].members.size
    and pickup.end <= pools[pickup.crew].members[pickup.agent].free_at
}

spec fn are_in_step(pools: [Pool], now: Int) -> Bool {
  every pool in pools { pool.is_in_step(now) }
}

spec fn have_moved_on(before: [Pool], after: [Pool], now: Int) -> Bool {
  after.size == before.size
    and every crew, pool in after { pool.has_moved_on_from(before[crew], now) }
}

// From `now` on, an agent who is on duty is on one call or another until their `free_at`.
spec fn Diary.has_no_gaps(self, crews: [Crew], pools: [Pool], now: Int) -> Bool {
  every crew, pool in pools {
    every position, agent in pool.members {
      every time in now..agent.free_at {
        if is_agent_on_duty(crews, crew, position, time) {
          is_on_call(@pickups, crew, position, time)
        }
      }
    }
  }
}

spec fn is_first_of(best: Candidate?, agents: [Agent]) -> Bool {
  every other in agents { best is some(first) and first.agent.free_at <= other.free_at }
}

proof fn moving_on_is_sound(diary: Diary, crews: [Crew], before: [Pool], after: [Pool], now: Int) {
  require diary.is_sound(crews, before), diary.has_no_gaps(crews, before, now)
  require have_moved_on(before, after, now)

  claim diary.is_sound(crews, after)
  claim diary.has_no_gaps(crews, after, now)
}

proof fn all_are_busy(
  diary: Diary,
  pools: [Pool],
  outcome: Outcome,
  caller: Caller,
  crews: [Crew],
) {
  require diary.is_sound(crews, pools), are_in_step(pools, caller.arrival)
  require diary.has_no_gaps(crews, pools, caller.arrival)
  require every i, crew in crews {
    every other in pools[i].agents.items() {
      if crew.has_skill.get(caller.skill) == true {
        not is_unanswered(outcome, caller, max(other.free_at, caller.arrival))
      }
    }
  }

  claim waits_only_for(diary.pickups, outcome, caller, crews)
}

// Only this member has changed, by taking a call that lasts until `end`.
spec fn is_now_busy(before: [Pool], after: [Pool], crew: Int, position: Int, end: Int) -> Bool {
  after.size == before.size and every i, pool in after {
    pool.timetable.headcount == before[i].timetable.headcount
      and pool.members.size == before[i].members.size
      and every k, agent in pool.members {
        agent.rank == before[i].members[k].rank
          and agent.free_at
            == if i == crew and k == position { end } else { before[i].members[k].free_at }
      }
  }
}

proof fn pickup_is_sound(
  diary: Diary,
  crews: [Crew],
  before: [Pool],
  after: [Pool],
  call: Pickup,
  now: Int,
) {
  require diary.is_sound(crews, before), diary.has_no_gaps(crews, before, now)
  require 0 <= call.crew < crews.size
  require before[call.crew].members.get(call.agent) is some(agent)
    and call.start == max(agent.free_at, now)
    and call.start < agent.leaves_at()
  require call.start <= call.end, is_now_busy(before, after, call.crew, call.agent, call.end)

  claim diary.with_entry(call).is_sound(crews, after)
  claim diary.with_entry(call).has_no_gaps(crews, after, now)
}

proof fn alike_has(left: [Agent], right: [Agent], agent: Agent, headcount: Headcount, now: Int) {
  require are_alike(left, right, headcount, now), can_take_more(agent, headcount, now)

  claim left.has(agent) == right.has(agent)
}

spec fn Pool.front_member(self) -> Int {
  front = @agents.items().first() else return 0
  @members.find(front) else 0
}
