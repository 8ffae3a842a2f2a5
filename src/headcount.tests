fn Timetable.stints_of(self, number: Size) -> List<(Int, Int)> {
  var stints = List<(Int, Int)>(), time = 0
  while @stint_from(number, time) is some(stint) {
    stints.push((stint.start, stint.end))
    time = stint.end
  }

  stints
}

test "the lowest numbers are on duty, and a stint lasts for as long as its agent stays" {
  timetable = Timetable.of(Headcount { interval: 10, agents: [2, 3, 1, 2, 0, 1] })
  expect timetable.agents() == 3
  expect timetable.stints_of(1) == [(0, 40), (50, 60)]
  expect timetable.stints_of(2) == [(0, 20), (30, 40)]
  expect timetable.stints_of(3) == [(10, 20)]
}

test "a stint is found until its last moment, and then the next one is" {
  timetable = Timetable.of(Headcount { interval: 10, agents: [1, 0, 1, 0] })
  expect [0, 9, 10, 20, 29, 30, 999].map(time => timetable.stint_from(1, time)?.start)
    == [0, 0, 20, 20, 20, none, none]
}

type Few = Int where 0 <= it <= 5

test "there is a stint for the first number and for every rise" (counts: List<Few>) {
  agents = List.filled_by<AgentCount>(counts.size, i => counts[i])
  timetable = Timetable.of(Headcount { interval: 7, agents })
  expect timetable.agents() == (agents.max() else 0)
  expect List.filled_by(timetable.agents(), i => timetable.stints_of(i + 1).size).sum()
    == count_stints(agents)
}
