// A team's staffing as a number for each interval, and when that has each of its agents on duty.
import ./forecast { Milliseconds, TimeOfDay }

pub const max_agents = 20_000

pub type AgentCount = Int where 0 <= it <= max_agents
type IntervalLength = Milliseconds where it > 0

// It describes the same people all day. In an interval whose number is n, agents 1 to n are on
// duty.
pub data Headcount { interval: IntervalLength, agents: List<AgentCount> }

pub const nobody: Headcount = Headcount { interval: 1, agents: [] }

pub spec fn Headcount.is_on_duty(self, number: Int, time: Int) -> Bool {
  time >= 0 and @agents.get(time / @interval) is some(count) and 1 <= number <= count
}

// An agent comes on duty at `start`, and stays until just before `end`.
pub data Stint { start: TimeOfDay, end: TimeOfDay }

// The same, counted in intervals.
type Run { start: Size, end: Size }

// `runs` has a list for each agent, in order of time. It can be far larger than the request that it
// came from, so it's made for one day's use, and a plan keeps only the headcount.
pub type Timetable {
  interval: IntervalLength,
  runs: List<List<Run>>,
  pub readonly headcount: ProofOnly<Headcount>,
}
  claim @interval == @headcount.interval
  claim every i, own in @runs {
    are_runs_of(own, i + 1, @headcount.agents, @headcount.agents.size)
  }

// The runs are right for the first `done` intervals. One that hasn't ended by then lasts all day.
spec fn are_runs_of(runs: [Run], number: Int, counts: [AgentCount], done: Int) -> Bool {
  are_apart(runs)
    and (every run in runs {
      run.start < min(run.end, done) and (run.end < done or run.end == counts.size)
    })
    and every at, count in counts {
      if at < done {
        (number <= count) == any run in runs { run.start <= at < run.end }
      }
    }
}

spec fn are_apart(runs: [Run]) -> Bool {
  every j, later in runs {
    every i in 0..j { runs[i].end < later.start }
  }
}

pub fn Timetable.of(headcount: Headcount) -> Timetable {
  claim result.headcount == headcount
  claim every count in headcount.agents { count <= result.agents() }

  var runs = List<List<Run>>(), before: Size = 0
  for at, count in headcount.agents {
    invariant before == if at == 0 { 0 } else { headcount.agents[at - 1] }
    invariant every earlier in headcount.agents[..at] { earlier <= runs.size }
    invariant every i, own in runs { are_runs_of(own, i + 1, headcount.agents, at) }

    runs.grow_to(count, [])
    for coming in before..count {
      runs[coming].push(Run { start: at, end: headcount.agents.size })
    }

    for going in count..before { runs[going][runs[going].size - 1].end = at }
    before = count
  }

  Timetable { interval: headcount.interval, runs, headcount: proof_only(headcount) }
}

pub fn Timetable.agents(self) -> Size { @runs.size }

// Returns the stint that the agent is on at this time, or else their next one.
pub fn Timetable.stint_from(self, number: Size, time: Milliseconds) -> Stint? {
  // The agent is on duty for all of it, and not just before or after it.
  claim if result is some(stint) {
    time < stint.end
      and (every moment in stint.start..stint.end { @headcount.is_on_duty(number, moment) })
      and not @headcount.is_on_duty(number, stint.start - 1)
      and not @headcount.is_on_duty(number, stint.end)
  }

  // No time on duty is skipped.
  claim every later: Int {
    if later >= time and @headcount.is_on_duty(number, later) {
      result is some(stint) and stint.start <= later
    }
  }

  runs = @runs[number - 1]
  at = time / @interval
  run = try runs.get(runs.partition_point(each => each.end <= at))
  Stint { start: run.start * @interval, end: run.end * @interval }
}

pub spec fn first_and_rises(agents: [AgentCount]) -> Int {
  first = agents.first() else return 0
  first + range_list(1, agents.size).sum(i => max(agents[i] - agents[i - 1], 0))
}

// Counts the times that an agent comes on duty.
pub fn count_stints(agents: [AgentCount]) -> Int {
  claim result == first_and_rises(agents)

  var stints = 0, before = 0
  for count in agents {
    if count > before { stints += count - before }
    before = count
  }

  stints
}
