// Counts what became of callers.
import json { Json }
import ./forecast { Milliseconds }
import ./routing { Outcome }

pub type Tally {
  pub readonly offered: Size = 0,
  pub readonly answered: Size = 0,
  pub readonly on_time: Size = 0,
  pub readonly hung_up: Size = 0,
  pub readonly still_waiting: Size = 0,
}
  claim @offered == @answered + @hung_up + @still_waiting
  claim @on_time <= @answered

pub Tally is Json

// These let a claim be about all five counts at once.
pub type Count = offered | answered | on_time | hung_up | still_waiting

pub spec fn Tally.get(self, count: Count) -> Int {
  match count {
    :offered => @offered
    :answered => @answered
    :on_time => @on_time
    :hung_up => @hung_up
    :still_waiting => @still_waiting
  }
}

pub spec fn is_counted(outcome: Outcome, count: Count, max_wait: Int) -> Bool {
  match count {
    :offered => true
    :answered => outcome is :answered(_, _)
    :on_time => outcome is :answered(_, wait) and wait <= max_wait
    :hung_up => outcome is :hung_up
    :still_waiting => outcome is :still_waiting
  }
}

pub fn Tally.new() -> Tally { Tally {} }

// A call is on time if it was answered after a wait of at most `max_wait`.
pub fn Tally.of(outcomes: [Outcome], max_wait: Milliseconds) -> Tally {
  claim every count: Count {
    result.get(count) == outcomes.count(outcome => is_counted(outcome, count, max_wait))
  }

  var on_time = 0, late = 0, hung_up = 0, still_waiting = 0
  for outcome in outcomes {
    match outcome {
      :answered(_, wait) if wait <= max_wait => on_time += 1
      :answered(_, _) => late += 1
      :hung_up => hung_up += 1
      :still_waiting => still_waiting += 1
    }
  }

  Tally { offered: outcomes.size, answered: on_time + late, on_time, hung_up, still_waiting }
}

pub fn Tally.sum(parts: [Tally]) -> Tally {
  claim every count: Count { result.get(count) == parts.sum(tally => tally.get(count)) }

  var total = Tally.new()
  for tally in parts { total = total.plus(tally) }
  total
}

pub fn Tally.plus(self, other: Tally) -> Tally {
  claim every count: Count { result.get(count) == @get(count) + other.get(count) }

  Tally {
    offered: @offered + other.offered,
    answered: @answered + other.answered,
    on_time: @on_time + other.on_time,
    hung_up: @hung_up + other.hung_up,
    still_waiting: @still_waiting + other.still_waiting,
  }
}
