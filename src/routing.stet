// Plays one day's callers against one roster's agents.
//
// A free agent takes the longest-waiting call that they have the skill for, and a new call goes to
// the skilled agent who has been free the longest. Under those rules no caller is delayed by a
// later one. So callers are settled one at a time in order of arrival, with no queue of events.
import ./forecast { Caller, Milliseconds, TimeOfDay, is_in_order }
import ./headcount { AgentCount, Headcount, Timetable }

part proofs/routing

// Its agents take calls from `start` until just before `end`, and finish the call that they're on.
pub data Shift { agents: Size, start: TimeOfDay, end: TimeOfDay }

// Agents with the same skills. `has_skill` has an item for each of the forecast's skills. The
// shifts and the headcount are different people.
pub data Crew {
  has_skill: List<Bool>,
  shifts: List<Shift>,
  headcount: Headcount = headcount.nobody,
}

pub type Outcome = answered(crew: Size, wait: Milliseconds) | hung_up | still_waiting

// `rank` holds both `leaves_at` and `number`. With a third field, every roster takes a fifth
// longer.
type Agent { free_at: Milliseconds, rank: Size }

const ranks_per_moment = 1 << 15  // more than any agent's number

fn Agent.new(free_at: Milliseconds, leaves_at: TimeOfDay, number: AgentCount) -> Agent {
  Agent { free_at, rank: leaves_at * ranks_per_moment + number }
}

// The end of the agent's shift, or of one of their stints.
fn Agent.leaves_at(self) -> Milliseconds { @rank / ranks_per_moment }

// The agent's number in their headcount, or 0 if they're a shift's.
fn Agent.number(self) -> Size { @rank % ranks_per_moment }

fn Agent.can_pick_up(self, now: Milliseconds) -> Bool { max(@free_at, now) < @leaves_at() }

// A crew's agents during the day. For the proof, `members` has them by position, even those who
// have left.
type Pool { agents: Heap<Agent>, timetable: Timetable, members: ProofOnly<List<Agent>> }

// The agent at the front of a crew, who could take a call.
type Candidate { crew: Size, agent: Agent }

// Returns what becomes of each caller.
pub fn serve(crews: [Crew], callers: [Caller], closing: Milliseconds) -> List<Outcome> {
  proved require is_in_order(callers)

  claim result.size == callers.size
  claim every i, outcome in result { is_possible(outcome, callers[i], crews, closing) }

  // Each answered call can be put down to one agent, in a way that keeps all of the rules.
  claim any pickups: List<Pickup?> { keeps_rules(pickups, result, callers, crews) }

  var pools = crews.map(crew => Pool.of(crew)), outcomes = List<Outcome>()
  var diary: ProofOnly<Diary> = proof_only(Diary { pickups: [] })
  for at, caller in callers {
    invariant outcomes.size == at and diary.pickups.size == at

    // The diary agrees with the outcomes so far.
    invariant every i, outcome in outcomes { is_pickup_of(diary.pickups[i], outcome, callers[i]) }

    // Nobody so far has waited beside an idle agent.
    invariant every i, outcome in outcomes {
      waits_only_for(diary.pickups[..i], outcome, callers[i], crews)
    }

    invariant if at < callers.size { diary.has_no_gaps(crews, pools, callers[at].arrival) }
    invariant if at < callers.size { are_in_step(pools, callers[at].arrival) }

    outcomes.push(serve_one(crews, edit pools, caller, closing, edit diary))
  }

  // The diary's pickups are the ones that the claim asks for.
  prove keeps_rules(diary.pickups, outcomes, callers, crews)
  outcomes
}

// An agent is on a call from `start` until just before `end`.
spec data Pickup { crew: Int, agent: Int, start: Int, end: Int }

// An agent is known by their position in their crew. It starts with this list, and the headcount's
// agents follow in order of number.
spec fn shift_of_each_agent(shifts: [Shift]) -> [Shift] {
  shifts.flat_map(shift => range_list(0, shift.agents).map(_ => shift))
}

spec fn Crew.number_at(self, position: Int) -> Int {
  position - shift_of_each_agent(@shifts).size + 1
}

spec fn keeps_rules(
  pickups: [Pickup?],
  outcomes: [Outcome],
  callers: [Caller],
  crews: [Crew],
) -> Bool {
  pickups.size == outcomes.size == callers.size
    and (every i, outcome in outcomes { is_pickup_of(pickups[i], outcome, callers[i]) })
    and are_made_on_duty(pickups, crews)
    and are_one_at_a_time(pickups)
    and every i, outcome in outcomes { waits_only_for(pickups[..i], outcome, callers[i], crews) }
}

spec fn is_pickup_of(pickup: Pickup?, outcome: Outcome, caller: Caller) -> Bool {
  :answered(crew, wait) = outcome else return pickup is none
  pickup is some(call)
    and call.crew == crew
    and call.start == caller.arrival + wait
    and call.end == call.start + caller.handle_time
}

spec fn is_agent_on_duty(crews: [Crew], crew: Int, agent: Int, time: Int) -> Bool {
  0 <= crew < crews.size and crews[crew].is_on_duty(agent, time)
}

spec fn Crew.is_on_duty(self, position: Int, time: Int) -> Bool {
  match shift_of_each_agent(@shifts).get(position) {
    some(shift) => shift.start <= time < shift.end
    none => @headcount.is_on_duty(@number_at(position), time)
  }
}

spec fn are_made_on_duty(pickups: [Pickup?], crews: [Crew]) -> Bool {
  every pickup in pickups {
    if pickup is some(call) { is_agent_on_duty(crews, call.crew, call.agent, call.start) }
  }
}

spec fn are_one_at_a_time(pickups: [Pickup?]) -> Bool {
  every j in 0..pickups.size {
    every i in 0..j {
      if pickups[i] is some(first) and pickups[j] is some(second) {
        first.crew != second.crew or first.agent != second.agent or first.end <= second.start
      }
    }
  }
}

// For as long as a caller is left unanswered, each agent who has the skill and is on duty is busy
// with an earlier caller. So nobody waits or hangs up beside an idle agent, or is passed over.
spec fn waits_only_for(
  earlier: [Pickup?],
  outcome: Outcome,
  caller: Caller,
  crews: [Crew],
) -> Bool {
  every crew: Int, agent: Int, time: Int {
    if is_unanswered(outcome, caller, time)
        and is_agent_on_duty(crews, crew, agent, time)
        and crews[crew].has_skill.get(caller.skill) == true {
      is_on_call(earlier, crew, agent, time)
    }
  }
}

spec fn is_unanswered(outcome: Outcome, caller: Caller, time: Int) -> Bool {
  match outcome {
    :answered(_, wait) => caller.arrival <= time < caller.arrival + wait
    :hung_up | :still_waiting => caller.arrival <= time <= caller.arrival + caller.patience
  }
}

spec fn is_on_call(pickups: [Pickup?], crew: Int, agent: Int, time: Int) -> Bool {
  any pickup in pickups {
    pickup is some(call)
      and call.crew == crew
      and call.agent == agent
      and call.start <= time < call.end
  }
}

spec fn is_possible(outcome: Outcome, caller: Caller, crews: [Crew], closing: Int) -> Bool {
  match outcome {
    :answered(crew, wait) => crew < crews.size
      and crews[crew].has_skill.get(caller.skill) == true
      and 0 <= wait <= caller.patience
    :hung_up => caller.arrival + caller.patience < closing
    :still_waiting => caller.arrival + caller.patience >= closing
  }
}

// `diary` is only for the proof, and is never worked out.
fn serve_one(
  crews: [Crew],
  edit pools: [Pool],
  caller: Caller,
  closing: Milliseconds,
  edit diary: ProofOnly<Diary>,
) -> Outcome {
  proved require diary.is_sound(crews, pools) and are_in_step(pools, caller.arrival)
  proved require diary.has_no_gaps(crews, pools, caller.arrival)

  claim diary.is_sound(crews, pools) and are_in_step(pools, caller.arrival)
  claim diary.has_no_gaps(crews, pools, caller.arrival)
  claim is_possible(result, caller, crews, closing)
  claim diary.pickups.size == old diary.pickups.size + 1
    and (old diary.pickups).is_prefix_of(diary.pickups)
  claim is_pickup_of(diary.pickups[old diary.pickups.size], result, caller)
  claim waits_only_for(old diary.pickups, result, caller, crews)

  hangs_up_at = caller.arrival + caller.patience
  best = first_free(crews, edit pools, caller)
  spec before = pools

  // An agent who was moved on to a later stint still isn't free before their last call ends.
  proof moving_on_is_sound(diary, crews, old pools, pools, caller.arrival)
  if best is some(Candidate { crew, agent }) {
    answered_at = max(agent.free_at, caller.arrival)
    if answered_at <= hangs_up_at {
      outcome = Outcome.answered(crew, answered_at - caller.arrival)
      busy = Agent { ..agent, free_at: answered_at + caller.handle_time }
      spec call = Pickup {
        crew,
        agent: pools[crew].front_member(),
        start: answered_at,
        end: busy.free_at,
      }

      proof all_are_busy(diary, pools, outcome, caller, crews)
      pools[crew].replace_front(busy, proof_only(caller.arrival))
      proof pickup_is_sound(diary, crews, before, pools, call, caller.arrival)
      diary = proof_only(diary.with_entry(call))
      return outcome
    }
  }

  // Nobody was free for as long as the caller would wait.
  proof all_are_busy(diary, pools, :hung_up, caller, crews)
  diary = proof_only(diary.with_entry(none))
  if hangs_up_at < closing { :hung_up } else { :still_waiting }
}

// Finds the agent with the caller's skill who is free first. A tie goes to the earlier crew.
fn first_free(crews: [Crew], edit pools: [Pool], caller: Caller) -> Candidate? {
  proved require are_in_step(pools, caller.arrival) and pools.size == crews.size

  claim are_in_step(pools, caller.arrival) and have_moved_on(old pools, pools, caller.arrival)
  claim every i, crew in crews {
    if crew.has_skill.get(caller.skill) == true { is_first_of(result, pools[i].agents.items()) }
  }

  claim if result is some(Candidate { crew, agent }) {
    crew < crews.size
      and crew < pools.size
      and crews[crew].has_skill.get(caller.skill) == true
      and pools[crew].agents.items().first() == agent
      and max(agent.free_at, caller.arrival) < agent.leaves_at()
  }

  // The inner loop is the program's hottest, so it stops for the rare work of catching up.
  var best: Candidate? = none, index: Size = 0
  loop {
    while index < crews.size {
      if crews[index].has_skill[caller.skill] and pools[index].agents.peek() is some(agent) {
        if not agent.can_pick_up(caller.arrival) { break }
        if best is not some(other) or agent.free_at < other.agent.free_at {
          best = Candidate { crew: index, agent }
        }
      }

      index += 1
    }

    if index == crews.size { return best }
    pools[index].catch_up(caller.arrival)
  }
}

// Moves agents on until the one at the front could take another call.
fn Pool.catch_up(edit self, now: Milliseconds) {
  proved require @is_in_step(now)

  claim @is_in_step(now) and @has_moved_on_from(old self, now)
  claim if @agents.items().first() is some(agent) { max(agent.free_at, now) < agent.leaves_at() }

  while @agents.peek() is some(agent) and not agent.can_pick_up(now) { @go_off_duty(now) }
}

// Moves the front agent on to the next stint in which they could take a call, or drops them if
// there's none. One who comes back during a call finishes it first.
fn Pool.go_off_duty(edit self, now: Milliseconds) {
  proved require @is_in_step(now)
  proved require @agents.items().first() is some(front)
    and max(front.free_at, now) >= front.leaves_at()

  claim @is_in_step(now) and @has_moved_on_from(old self, now)

  agent = @agents.peek() else panic("the crew has a front agent")
  number = agent.number()
  if number > 0 and @timetable.stint_from(number, max(agent.free_at, now)) is some(stint) {
    @replace_front(Agent(max(agent.free_at, stint.start), stint.end, number), proof_only(now))
  } else {
    @agents.pop(is_ahead)
  }
}

// `now` is only for the proof.
fn Pool.replace_front(edit self, agent: Agent, now: ProofOnly<Int>) {
  proved require @is_in_step(now)
  proved require @agents.items().first() is some(front)
    and can_take_more(front, @timetable.headcount, now)

  spec position = (old self).front_member()
  claim @is_in_step(now)
  claim (old @members).get(position) == (old @agents).items().first()
  claim @members == (old @members).with_item_at(position, agent)

  spec before = @agents.items()
  @agents.replace_first(agent, is_ahead)
  proof alike_has(before, @members, before[0], @timetable.headcount, now)
  @members = proof_only(@members.with_item_at(position, agent))
}

fn Pool.of(crew: Crew) -> Pool {
  claim result.is_for(crew) and result.is_in_step(0)

  // Each agent is free from their first moment on duty.
  claim every position, agent in result.members {
    every time in 0..agent.free_at { not crew.is_on_duty(position, time) }
  }

  timetable = Timetable.of(crew.headcount)
  var agents = List<Agent>()
  agents.reserve(crew.shifts.sum(shift => Int(shift.agents)) + timetable.agents())
  for at, shift in crew.shifts {
    invariant agents == fresh_agents(crew.shifts[..at])

    agents.grow_by(shift.agents, Agent(shift.start, shift.end, 0))
  }

  for number in 1..timetable.agents() + 1 {
    first = timetable.stint_from(number, 0) else panic("each of a headcount's agents has a stint")
    agents.push(Agent(first.start, first.end, number))
  }

  Pool { members: proof_only(agents), agents: Heap.of(agents, is_ahead), timetable }
}

// Of two agents who are free at the same moment, the one who leaves first takes the call, and then
// the one with the lower number.
fn is_ahead(a: Agent, b: Agent) -> Bool { (a.free_at, a.rank) < (b.free_at, b.rank) }
