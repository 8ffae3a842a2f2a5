// Why `serve` keeps its rules.
//
// The heaps don't say who is who, since agents with the same times are interchangeable. So the
// proof keeps a diary beside them, which gives each call to a numbered agent with those times.
part of routing

// `agents` has each crew's agents by number, even those who have left. `pickups` has an item for
// each caller so far.
spec data Diary { agents: List<List<Agent>>, pickups: List<Pickup?> }

spec fn fresh_agents(shifts: [Shift]) -> [Agent] {
  shift_of_each_agent(shifts).map(shift => Agent(shift.start, shift.end, 0))
}

spec fn empty_diary(crews: [Crew]) -> Diary {
  Diary { agents: crews.map(crew => fresh_agents(crew.shifts)), pickups: [] }
}

spec fn Diary.with_miss(self) -> Diary { Diary { agents: @agents, pickups: @pickups + [none] } }

// `busy` is what `agent` becomes by taking a call at `start`.
spec fn Diary.with_pickup(self, crew: Int, agent: Agent, busy: Agent, start: Int) -> Diary {
  members = @agents.get(crew) else return self
  number = members.find(agent) else return self
  Diary {
    agents: @agents.with_item_at(crew, members.with_item_at(number, busy)),
    pickups: @pickups + [Pickup { crew, agent: number, start, end: busy.free_at }],
  }
}

spec fn can_take_more(agent: Agent, now: Int) -> Bool {
  agent.free_at < agent.leaves_at() and now < agent.leaves_at()
}

// The lists differ only in their order, and in agents who can take no more calls.
spec fn are_alike(left: [Agent], right: [Agent], now: Int) -> Bool {
  every agent: Agent {
    if can_take_more(agent, now) { left.count_of(agent) == right.count_of(agent) }
  }
}

spec fn Diary.matches(self, pools: [Pool], now: Int) -> Bool {
  @agents.size == pools.size
    and every crew, pool in pools { are_alike(pool.agents.items(), @agents[crew], now) }
}

spec fn Diary.is_sound(self, crews: [Crew]) -> Bool {
  @agents.size == crews.size
    and (every crew, members in @agents {
      fit_shifts(members, shift_of_each_agent(crews[crew].shifts))
    })
    and are_during_shifts(@pickups, crews)
    and are_one_at_a_time(@pickups)
    and every each in @pickups {
      if each is some(pickup) { @is_free_only_after(pickup) }
    }
}

spec fn fit_shifts(members: [Agent], shifts: [Shift]) -> Bool {
  members.size == shifts.size and every number, agent in members {
    agent.free_at >= shifts[number].start and agent.leaves_at() == shifts[number].end
  }
}

spec fn Diary.is_free_only_after(self, pickup: Pickup) -> Bool {
  0 <= pickup.crew < @agents.size
    and 0 <= pickup.agent < @agents[pickup.crew].size
    and pickup.end <= @agents[pickup.crew][pickup.agent].free_at
}

spec fn are_heaps(pools: [Pool]) -> Bool {
  every pool in pools { is_heap(pool.agents.items(), is_ahead) }
}

// From `now` on, an agent who is on shift is on one call or another until their `free_at`.
spec fn Diary.has_no_gaps(self, crews: [Crew], now: Int) -> Bool {
  every crew, members in @agents {
    every number, agent in members {
      every time in now..agent.free_at {
        if is_on_shift(crews, crew, number, time) { is_on_call(@pickups, crew, number, time) }
      }
    }
  }
}

spec fn is_first_of(best: Candidate?, agents: [Agent], now: Int) -> Bool {
  every other in agents {
    if can_take_more(other, now) { best is some(first) and first.agent.free_at <= other.free_at }
  }
}

proof fn front_is_first(before: [Agent], after: [Agent], now: Int) {
  require are_alike(after, before, now), is_heap(after, is_ahead)

  claim every other in before {
    if can_take_more(other, now) { after.size > 0 and after[0].free_at <= other.free_at }
  }
}

proof fn all_are_busy(
  diary: Diary,
  pools: [Pool],
  outcome: Outcome,
  caller: Caller,
  crews: [Crew],
) {
  require diary.is_sound(crews), diary.matches(pools, caller.arrival)
  require diary.has_no_gaps(crews, caller.arrival)
  require every i, crew in crews {
    every other in pools[i].agents.items() {
      if crew.has_skill.get(caller.skill) == true and can_take_more(other, caller.arrival) {
        not is_unanswered(outcome, caller, max(other.free_at, caller.arrival))
      }
    }
  }

  claim waits_only_for(diary.pickups, outcome, caller, crews)

  prove every crew: Int, agent: Int, time: Int {
    if is_unanswered(outcome, caller, time)
        and is_on_shift(crews, crew, agent, time)
        and crews[crew].has_skill.get(caller.skill) == true {
      time < diary.agents[crew][agent].free_at
    }
  }
}

proof fn pickup_is_sound(
  diary: Diary,
  crews: [Crew],
  crew: Int,
  agent: Agent,
  busy: Agent,
  start: Int,
) {
  require diary.is_sound(crews), 0 <= crew < crews.size, diary.agents[crew].has(agent)
  require agent.free_at <= start < agent.leaves_at()
  require start <= busy.free_at, busy.leaves_at() == agent.leaves_at()

  claim diary.with_pickup(crew, agent, busy, start).is_sound(crews)
}

proof fn alike_has(left: [Agent], right: [Agent], agent: Agent, now: Int) {
  require are_alike(left, right, now), can_take_more(agent, now)

  claim left.has(agent) == right.has(agent)
}

proof fn alike_after_pickup(
  before: [Agent],
  after: [Agent],
  members: [Agent],
  number: Int,
  busy: Agent,
  now: Int,
) {
  require are_alike(before, members, now)
  require before.size > 0, 0 <= number < members.size, members[number] == before[0]
  require is_permutation(after, before.with_item_at(0, busy))

  claim are_alike(after, members.with_item_at(number, busy), now)
}
