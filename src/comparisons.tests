import ./plan { Plan }
import ./samples { help_desk }

fn new_trial() -> Trial { Trial(Plan(help_desk([3]))) }

fn Comparisons.start(edit self, id: Str) -> Job {
  @add(id, new_trial())
  @take_job() else panic("a comparison was just added")
}

fn report(id: Str, status: Status, days: Size) -> Report {
  Report { id, status, days, rosters: [] }
}

test "a slow reader gets only the latest report" {
  var comparisons = Comparisons()
  job = comparisons.start("a")
  expect comparisons.take_job() is none

  comparisons.update(job.ticket, report("a", :running, 1))
  comparisons.update(job.ticket, report("a", :running, 2))
  expect comparisons.take_unsent() == [report("a", :running, 2)]
  expect not comparisons.has_unsent() and not comparisons.is_empty()
}

test "a comparison that was stopped keeps its results, and ends once" {
  var comparisons = Comparisons()
  job = comparisons.start("a")
  comparisons.update(job.ticket, report("a", :running, 1))
  comparisons.stop(job.ticket, :failed)
  comparisons.update(job.ticket, report("a", :settled, 2))
  expect comparisons.take_unsent() == [report("a", :failed, 1)]
  expect comparisons.is_empty()
}

test "an id is in use until its last report is sent" {
  var comparisons = Comparisons()
  first = comparisons.start("a")
  comparisons.stop(first.ticket, :failed)
  expect comparisons.add("a", new_trial()) fails Problem { code: :id_in_use, .. }

  _ = comparisons.take_unsent()
  _ = comparisons.start("a")

  // The first comparison's worker is late.
  comparisons.update(first.ticket, report("a", :settled, 9))
  expect comparisons.take_unsent().map(each => each.days) == [0]
}

test "a shutdown ends the running comparisons, and leaves an ended one its own report" {
  var comparisons = Comparisons()
  first = comparisons.start("a")
  second = comparisons.start("b")
  comparisons.update(second.ticket, report("b", :running, 2))
  _ = comparisons.take_unsent()

  comparisons.update(first.ticket, report("a", :settled, 1))
  comparisons.cancel("a")
  comparisons.stop_all(:shutdown)
  expect comparisons.take_unsent() == [report("a", :settled, 1), report("b", :shutdown, 2)]
  expect comparisons.is_empty() and comparisons.take_unsent() == []
}

test "a connection's comparisons are limited" {
  var comparisons = Comparisons()
  for n in 0..64 { comparisons.add("{n}", new_trial()) }
  expect comparisons.add("more", new_trial()) fails Problem { code: :busy, .. }
}
