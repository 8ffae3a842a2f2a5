import random

fn caller(arrival: Int, skill: Size = 0, patience: Int = 1000) -> Caller {
  Caller { arrival, skill, handle_time: 10, patience }
}

fn one_agent(skills: [Int], start: Int = 0, end: Int = 100) -> Crew {
  Crew {
    has_skill: List.filled_by(3, skill => skills.has(skill)),
    shifts: [Shift { agents: 1, start, end }],
  }
}

test "callers wait their turn, and one who hangs up takes none of the agent's time" {
  callers = [caller(0), caller(1, patience: 8), caller(2, patience: 8), caller(3)]
  expect serve([one_agent([0])], callers, 100)
    == [:answered(0, 0), :hung_up, :answered(0, 8), :answered(0, 17)]
}

test "an idle agent leaves a call that needs another skill" {
  callers = [caller(0, skill: 1), caller(1, skill: 1), caller(2, skill: 0), caller(3, skill: 2)]
  expect serve([one_agent([0]), one_agent([1])], callers, 100)
    == [:answered(1, 0), :answered(1, 9), :answered(0, 0), :still_waiting]
}

test "an agent takes calls only during their shift" {
  expect serve([one_agent([0], start: 20, end: 40)], [caller(0), caller(1), caller(2)], 100)
    == [:answered(0, 20), :answered(0, 29), :still_waiting]
}

type Seat { crew: Size, shift: Shift, idle_since: Int }

// A slow model with a real queue, which looks at every agent at every tick of the clock.
fn serve_by_ticks(crews: [Crew], callers: [Caller], closing: Int) -> List<Outcome> {
  var seats = List<Seat>(), queue = List<Int>()
  var outcomes = List.filled(callers.size, Outcome.still_waiting)
  for index, crew in crews {
    for shift in crew.shifts {
      for _ in 0..shift.agents {
        seats.push(Seat { crew: index, shift, idle_since: shift.start })
      }
    }
  }

  for now in 0..closing {
    for index, each in callers {
      if each.arrival == now { queue.push(index) }
    }

    for index in queue {
      waiting = callers[index]
      seats.sort_by(seat => (seat.idle_since, seat.crew, seat.shift.end))
      free = seats.find_where(seat => {
        seat.idle_since <= now < seat.shift.end and crews[seat.crew].has_skill[waiting.skill]
      })

      if free is some(at) {
        seats[at].idle_since = now + waiting.handle_time
        outcomes[index] = :answered(seats[at].crew, now - waiting.arrival)
      } else if now - waiting.arrival == waiting.patience {
        outcomes[index] = :hung_up
      }
    }

    queue.retain(index => outcomes[index] is :still_waiting)
  }

  outcomes
}

fn random_crew(edit rng: random.Rng) -> Crew {
  var shifts = List<Shift>()
  for _ in 0..rng.below(4) {
    start = rng.below(40)
    shifts.push(Shift { agents: rng.below(3), start, end: rng.between(start + 1, 60) })
  }

  Crew { has_skill: List.filled_by(3, _ => rng.chance(0.5)), shifts }
}

// The day is only 60 ticks long, so that ties of every kind are common.
test "it agrees with a queue that is stepped tick by tick" {
  for seed in 0..1000 {
    var rng = random.new(seed), crews = List<Crew>(), callers = List<Caller>()
    for _ in 0..rng.below(5) { crews.push(random_crew(edit rng)) }
    for _ in 0..rng.below(50) {
      callers.push(Caller {
        arrival: rng.below(60),
        skill: rng.below(3),
        handle_time: rng.below(12),
        patience: rng.below(20),
      })
    }

    callers.sort_by(each => each.arrival)
    expect serve(crews, callers, 60) == serve_by_ticks(crews, callers, 60)
  }
}
