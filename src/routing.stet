// Plays one day's callers against one roster's agents.
//
// A free agent takes the longest-waiting call that they have the skill for, and a new call goes to
// the skilled agent who has been free the longest. Under those rules no caller is delayed by a
// later one. So callers are settled one at a time in order of arrival, with no queue of events.
import ./forecast { Caller, Milliseconds }

// Its agents take calls from `start` until just before `end`, and finish the call that they're on.
pub data Shift { agents: Size, start: Milliseconds, end: Milliseconds }

// Agents with the same skills. `has_skill` has an item for each of the forecast's skills.
pub data Crew { has_skill: List<Bool>, shifts: List<Shift> }

pub type Outcome = answered(crew: Size, wait: Milliseconds) | hung_up | still_waiting

type Agent { free_at: Milliseconds, shift_end: Milliseconds }

// The agent at the front of a crew, who could take a call.
type Candidate { crew: Size, agent: Agent }

// Returns what becomes of each caller. They have to be in order of arrival.
pub fn serve(crews: [Crew], callers: [Caller], closing: Milliseconds) -> List<Outcome> {
  claim result.size == callers.size
  claim every i, outcome in result { is_possible(outcome, callers[i], crews, closing) }

  var agents = crews.map(crew => agents_of(crew)), outcomes = List<Outcome>()
  for caller in callers {
    outcomes.push(serve_one(crews, edit agents, caller, closing))
  }

  outcomes
}

spec fn is_possible(outcome: Outcome, caller: Caller, crews: [Crew], closing: Int) -> Bool {
  match outcome {
    :answered(crew, wait) => crew < crews.size
      and crews[crew].has_skill.get(caller.skill) == true
      and 0 <= wait <= caller.patience
    :hung_up => caller.arrival + caller.patience < closing
    :still_waiting => caller.arrival + caller.patience >= closing
  }
}

fn serve_one(
  crews: [Crew],
  edit agents: [Heap<Agent>],
  caller: Caller,
  closing: Milliseconds,
) -> Outcome {
  claim is_possible(result, caller, crews, closing)

  hangs_up_at = caller.arrival + caller.patience
  if first_free(crews, edit agents, caller) is some(Candidate { crew, agent }) {
    answered_at = max(agent.free_at, caller.arrival)
    if answered_at <= hangs_up_at {
      agents[crew].replace_first(
        Agent { ..agent, free_at: answered_at + caller.handle_time },
        is_ahead,
      )
      return :answered(crew, answered_at - caller.arrival)
    }
  }

  if hangs_up_at < closing { :hung_up } else { :still_waiting }
}

// Finds the agent with the caller's skill who is free first. A tie goes to the earlier crew.
fn first_free(crews: [Crew], edit agents: [Heap<Agent>], caller: Caller) -> Candidate? {
  var best: Candidate? = none
  for index, crew in crews {
    if not crew.has_skill[caller.skill] { continue }
    agent = next_on_shift(edit agents[index], caller.arrival) else continue
    if best is some(other) and other.agent.free_at <= agent.free_at { continue }
    best = Candidate { crew: index, agent }
  }

  best
}

// Returns the front agent, after dropping any whose shift ends before they could take another call.
fn next_on_shift(edit agents: Heap<Agent>, now: Milliseconds) -> Agent? {
  loop {
    agent = try agents.peek()
    if max(agent.free_at, now) < agent.shift_end { return agent }
    agents.pop(is_ahead)
  }
}

fn agents_of(crew: Crew) -> Heap<Agent> {
  var agents = List<Agent>()
  for shift in crew.shifts {
    agents.grow_by(shift.agents, Agent { free_at: shift.start, shift_end: shift.end })
  }

  Heap.of(agents, is_ahead)
}

// Of two agents who are free at the same moment, the one who leaves first takes the call.
fn is_ahead(a: Agent, b: Agent) -> Bool { (a.free_at, a.shift_end) < (b.free_at, b.shift_end) }
