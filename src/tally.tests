test "a wait of exactly the limit is on time" {
  outcomes: List<Outcome> = [:answered(0, 20), :answered(0, 21), :hung_up, :still_waiting, :hung_up]
  expect Tally.of(outcomes, 20)
    == Tally { offered: 5, answered: 2, on_time: 1, hung_up: 2, still_waiting: 1 }
}

test "two days add up to the count of both" (first: List<Outcome>, second: List<Outcome>) {
  expect Tally.of(first, 20).plus(Tally.of(second, 20)) == Tally.of(first + second, 20)
}
