import ./plan { Plan }
import ./samples { help_desk }

fn new_trial() -> Trial { Trial(Plan(help_desk([3]))) }

fn Calls.start(edit self, id: Str) -> Job {
  @add(id, new_trial())
  @take_job() else panic("a call was just added")
}

fn report(id: Str, status: Status, days: Size) -> Report {
  Report { id, status, days, rosters: [] }
}

test "a slow reader gets only the latest report" {
  var calls = Calls()
  job = calls.start("a")
  expect calls.take_job() is none

  calls.update(job.ticket, report("a", :running, 1))
  calls.update(job.ticket, report("a", :running, 2))
  expect calls.take_unsent() == [report("a", :running, 2)]
  expect not calls.has_unsent() and not calls.is_empty()
}

test "a call that was stopped keeps its results, and ends once" {
  var calls = Calls()
  job = calls.start("a")
  calls.update(job.ticket, report("a", :running, 1))
  calls.stop(job.ticket, :failed)
  calls.update(job.ticket, report("a", :settled, 2))
  expect calls.take_unsent() == [report("a", :failed, 1)]
  expect calls.is_empty()
}

test "an id is in use until its last report is sent" {
  var calls = Calls()
  first = calls.start("a")
  calls.stop(first.ticket, :failed)
  expect calls.add("a", new_trial()) fails Problem { code: :id_in_use, .. }

  _ = calls.take_unsent()
  _ = calls.start("a")
  calls.update(first.ticket, report("a", :settled, 9))  // The first call's worker is late.
  expect calls.take_unsent().map(each => each.days) == [0]
}

test "a shutdown ends the running calls, and leaves an ended one its own report" {
  var calls = Calls()
  first = calls.start("a")
  second = calls.start("b")
  calls.update(second.ticket, report("b", :running, 2))
  _ = calls.take_unsent()

  calls.update(first.ticket, report("a", :settled, 1))
  calls.cancel("a")
  calls.stop_all(:shutdown)
  expect calls.take_unsent() == [report("a", :settled, 1), report("b", :shutdown, 2)]
  expect calls.is_empty() and calls.take_unsent() == []
}

test "a connection's calls are limited" {
  var calls = Calls()
  for n in 0..64 { calls.add("{n}", new_trial()) }
  expect calls.add("more", new_trial()) fails Problem { code: :busy, .. }
}
