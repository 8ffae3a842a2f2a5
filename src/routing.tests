import random

fn caller(arrival: Int, skill: Size = 0, patience: Int = 1000) -> Caller {
  Caller { arrival, skill, handle_time: 10, patience }
}

fn one_agent(skills: [Int], start: Int = 0, end: Int = 100) -> Crew {
  Crew {
    has_skill: List.filled_by(3, skill => skills.has(skill)),
    shifts: [Shift { agents: 1, start, end }],
  }
}

test "callers wait their turn, and one who hangs up takes none of the agent's time" {
  callers = [caller(0), caller(1, patience: 8), caller(2, patience: 8), caller(3)]
  expect serve([one_agent([0])], callers, 100)
    == [:answered(0, 0), :hung_up, :answered(0, 8), :answered(0, 17)]
}

test "an idle agent leaves a call that needs another skill" {
  callers = [caller(0, skill: 1), caller(1, skill: 1), caller(2, skill: 0), caller(3, skill: 2)]
  expect serve([one_agent([0]), one_agent([1])], callers, 100)
    == [:answered(1, 0), :answered(1, 9), :answered(0, 0), :still_waiting]
}

test "an agent takes calls only during their shift" {
  expect serve([one_agent([0], start: 20, end: 40)], [caller(0), caller(1), caller(2)], 100)
    == [:answered(0, 20), :answered(0, 29), :still_waiting]
}

fn counted(interval: Int, take agents: List<AgentCount>) -> Crew {
  Crew { has_skill: [true], shifts: [], headcount: Headcount { interval, agents } }
}

test "agents who come on duty pick up waiting calls, and those who go off take no more" {
  callers = [caller(0), caller(1), caller(2), caller(3), caller(4)]
  expect serve([counted(10, [0, 2, 1, 0])], callers, 40)
    == [:answered(0, 10), :answered(0, 9), :answered(0, 18), :still_waiting, :still_waiting]
}

test "an agent who comes back on duty during a call finishes it first" {
  callers = [caller(3), caller(3)]
  expect serve([counted(5, [1, 0, 1])], callers, 15) == [:answered(0, 0), :answered(0, 10)]

  // Here the call outlasts two more stints, and ends while its agent is off duty.
  expect serve([counted(2, [0, 1, 0, 1, 0, 1, 0, 1])], callers, 16)
    == [:answered(0, 0), :answered(0, 11)]
}

test "an agent who stays on duty keeps their turn, and one who goes off loses it" {
  rival = one_agent([0], start: 5)
  expect serve([rival, counted(10, [1, 2, 1])], [caller(25)], 100) == [:answered(1, 0)]
  expect serve([rival, counted(10, [1, 0, 1])], [caller(25)], 100) == [:answered(0, 0)]
}

type Post = shift(Shift) | numbered(Size)
type Seat { crew: Size, post: Post, idle_since: Int = 0 }

fn Seat.number(self) -> Size {
  if @post is :numbered(number) { number } else { 0 }
}

fn Seat.is_filled(self, crews: [Crew], now: Int) -> Bool {
  Headcount { interval, agents } = crews[@crew].headcount
  match @post {
    :shift(shift) => shift.start <= now < shift.end
    :numbered(number) => agents.get(now / interval) is some(count) and number <= count
  }
}

fn Seat.leaves_at(self, crews: [Crew], now: Int) -> Int {
  var time = now
  while @is_filled(crews, time) { time += 1 }
  time
}

// A slow model with a real queue, which looks at every agent at every tick of the clock.
fn serve_by_ticks(crews: [Crew], callers: [Caller], closing: Int) -> List<Outcome> {
  var seats = List<Seat>(), queue = List<Int>()
  var outcomes = List.filled(callers.size, Outcome.still_waiting)
  for index, crew in crews {
    for shift in crew.shifts {
      for _ in 0..shift.agents { seats.push(Seat { crew: index, post: :shift(shift) }) }
    }

    for number in 1..=(crew.headcount.agents.max() else 0) {
      seats.push(Seat { crew: index, post: :numbered(number) })
    }
  }

  for now in 0..closing {
    for edit seat in seats {
      if not seat.is_filled(crews, now) { seat.idle_since = max(seat.idle_since, now + 1) }
    }

    for index, each in callers {
      if each.arrival == now { queue.push(index) }
    }

    for index in queue {
      waiting = callers[index]
      seats.sort_by(seat => (seat.idle_since, seat.crew, seat.leaves_at(crews, now), seat.number()))
      free = seats.find_where(seat => {
        seat.idle_since <= now and crews[seat.crew].has_skill[waiting.skill]
      })

      if free is some(at) {
        seats[at].idle_since = now + waiting.handle_time
        outcomes[index] = :answered(seats[at].crew, now - waiting.arrival)
      } else if now - waiting.arrival == waiting.patience {
        outcomes[index] = :hung_up
      }
    }

    queue.retain(index => outcomes[index] is :still_waiting)
  }

  outcomes
}

fn random_crew(edit rng: random.Rng) -> Crew {
  var shifts = List<Shift>()
  for _ in 0..rng.below(4) {
    start = rng.below(40)
    shifts.push(Shift { agents: rng.below(3), start, end: rng.between(start + 1, 60) })
  }

  Crew { has_skill: List.filled_by(3, _ => rng.chance(0.5)), shifts }
}

fn random_headcount(edit rng: random.Rng) -> Headcount {
  interval = [1, 2, 3, 5, 10, 20][rng.below(6)]
  var agents = List<AgentCount>()
  for _ in 0..60 / interval { agents.push(rng.below(4)) }
  Headcount { interval, agents }
}

// The day is only 60 ticks long, so that ties of every kind are common.
fn random_day(edit rng: random.Rng) -> (List<Crew>, List<Caller>) {
  var crews = List<Crew>(), callers = List<Caller>()
  for _ in 0..rng.below(5) { crews.push(random_crew(edit rng)) }
  for _ in 0..rng.below(50) {
    callers.push(Caller {
      arrival: rng.below(60),
      skill: rng.below(3),
      handle_time: rng.below(12),
      patience: rng.below(20),
    })
  }

  callers.sort_by(each => each.arrival)
  (crews, callers)
}

test "it agrees with a queue that is stepped tick by tick" {
  for seed in 0..1000 {
    var rng = random.new(seed)
    (crews, callers) = random_day(edit rng)
    expect serve(crews, callers, 60) == serve_by_ticks(crews, callers, 60)

    mixed = crews.map(crew => Crew { ..crew, headcount: random_headcount(edit rng) })
    expect serve(mixed, callers, 60) == serve_by_ticks(mixed, callers, 60)
  }
}

test "a headcount that never changes is one all-day shift, whoever else is working" {
  for seed in 0..1000 {
    var rng = random.new(seed), as_headcounts = List<Crew>(), as_shifts = List<Crew>()
    (crews, callers) = random_day(edit rng)
    for crew in crews {
      agents: AgentCount = rng.below(4)
      steady = Headcount { interval: 5, agents: List.filled(12, agents) }
      all_day = Shift { agents, start: 0, end: 60 }
      other = Crew { ..random_crew(edit rng), headcount: random_headcount(edit rng) }
      as_headcounts += [Crew { ..crew, headcount: steady }, other]
      as_shifts += [Crew { ..crew, shifts: crew.shifts + [all_day] }, other]
    }

    expect serve(as_headcounts, callers, 60) == serve(as_shifts, callers, 60)
  }
}
