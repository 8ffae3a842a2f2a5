// The comparisons that one connection has open, which its own task and its workers share.
//
// Each keeps only its latest report. So a slow reader skips some progress, and can't make the
// server hold more.
import ./protocol { Problem }
import ./report { Report, Status }
import ./trial { Trial }

const max_comparisons = 64

// A client may use an id again once its comparison has ended, so workers go by a ticket that's
// never reused.
pub type Ticket = Int

pub type LastStatus = Status where it is not :running

pub data Job { ticket: Ticket, id: Text, trial: Frozen<Trial> }

// One open comparison. Every change copies them all, so their large parts are frozen.
type Entry {
  ticket: Ticket,
  unstarted: Frozen<Trial>?,
  latest: Frozen<Report>,
  is_sent: Bool = false,
}

pub type Comparisons { open: List<Entry> = [], next_ticket: Ticket = 0 }
  claim @open.size <= max_comparisons
  claim every entry in @open { entry.ticket < @next_ticket }
  claim every j, entry in @open {
    every i in 0..j {
      @open[i].ticket != entry.ticket and @open[i].latest.id != entry.latest.id
    }
  }
  // A comparison that has ended stays only until its last report is sent.
  claim every entry in @open { entry.latest.status is :running or not entry.is_sent }
  // That's the only way for a comparison to go, and nothing changes a last report.
  claim every method except [take_unsent] { keeps_entries(old @open, @open) }
  claim every method { @next_ticket >= old @next_ticket }

spec fn keeps_entries(before: [Entry], after: [Entry]) -> Bool {
  before.size <= after.size and every i, entry in before {
    after[i].ticket == entry.ticket
      and after[i].latest.id == entry.latest.id
      and (entry.latest.status is :running or after[i].latest == entry.latest)
  }
}

// `after` is the same comparison, with this report waiting to be sent.
spec fn has_new_report(before: Entry, after: Entry, report: Report) -> Bool {
  after.latest.value == report
    and not after.is_sent
    and after.ticket == before.ticket
    and identical(after.unstarted, before.unstarted)
}

// A running comparison ends with the results that it had, and one that had ended is left alone.
spec fn is_stopped(before: Entry, after: Entry, status: LastStatus) -> Bool {
  if before.latest.status is not :running { return identical(after, before) }
  has_new_report(before, after, Report { ..before.latest.value, status })
}

pub fn Comparisons.new() -> Comparisons { Comparisons {} }

pub fn Comparisons.is_empty(self) -> Bool { @open.is_empty() }

pub fn Comparisons.is_running(self, ticket: Ticket) -> Bool {
  @open.any(entry => entry.is_running_as(ticket))
}

pub fn Comparisons.has_unsent(self) -> Bool {
  claim result == any entry in @open { not entry.is_sent }

  // A last report is never left waiting.
  claim result or every entry in @open { entry.latest.status is :running }

  @open.any(entry => not entry.is_sent)
}

pub fn Comparisons.add(edit self, id: Str, take trial: Trial) fails Problem {
  claim succeeds == (old @open.size < 64 and every entry in old @open { entry.latest.id != id })
  claim if fails { identical(self, old self) }
  claim if succeeds {
    @open.last() is some(entry)
      and identical(@open, old @open + [entry])
      and entry.ticket == old @next_ticket
      and entry.unstarted is some(work)
      and identical(work.value, old trial)
      and entry.latest.value == Report.of(id, old trial)
      and not entry.is_sent
  }

  if @open.any(entry => entry.latest.id == id) {
    fail Problem { id, code: :id_in_use, message: "a comparison with this id is still running" }
  }

  if @open.size >= max_comparisons {
    fail Problem {
      id,
      code: :busy,
      message: "a connection may run {max_comparisons} comparisons at once",
    }
  }

  latest = Frozen.of(Report.of(id, trial))
  @open.push(Entry { ticket: @next_ticket, unstarted: Frozen.of(trial), latest })
  @next_ticket += 1
}

// Hands the oldest comparison that has no worker to the one that asks.
pub fn Comparisons.take_job(edit self) -> Job? {
  claim match (old @open).find_where(entry => entry.unstarted is not none) {
    none => result is none and identical(self, old self)
    some(i) => result is some(job)
      and job.ticket == (old @open)[i].ticket
      and job.id == (old @open)[i].latest.id
      and identical((old @open)[i].unstarted, some(job.trial))
      and identical(@open, (old @open).with_item_at(i, Entry { ..(old @open)[i], unstarted: none }))
  }

  for edit entry in @open {
    if entry.unstarted.take() is some(trial) {
      return Job { ticket: entry.ticket, id: entry.latest.id, trial }
    }
  }

  none
}

// Replaces a running comparison's report. Once a comparison has ended, its report is final.
pub fn Comparisons.update(edit self, ticket: Ticket, take report: Report) {
  claim @open.size == old @open.size
  claim every i, before in old @open {
    if before.ticket != ticket or before.latest.status is not :running {
      identical(@open[i], before)
    } else {
      has_new_report(before, @open[i], old report)
    }
  }

  edit entry = @open.first_where(each => each.is_running_as(ticket)) else return
  if report.id != entry.latest.id { panic("a worker reports under its job's id") }
  entry.latest = Frozen.of(report)
  entry.is_sent = false
}

// Ends a running comparison with the results that it has so far.
pub fn Comparisons.stop(edit self, ticket: Ticket, status: LastStatus) {
  claim @open.size == old @open.size
  claim every i, before in old @open {
    if before.ticket == ticket {
      is_stopped(before, @open[i], status)
    } else {
      identical(@open[i], before)
    }
  }

  entry = @open.first_where(each => each.is_running_as(ticket)) else return
  @update(ticket, Report { ..entry.latest.value, status })
}

pub fn Comparisons.stop_all(edit self, status: LastStatus) {
  claim @open.size == old @open.size
  claim every i, before in old @open { is_stopped(before, @open[i], status) }

  for ticket in @open.map(entry => entry.ticket) { @stop(ticket, status) }
}

// A comparison that has just ended keeps its own last report, which then answers the cancel too.
pub fn Comparisons.cancel(edit self, id: Str) fails Problem {
  claim succeeds == any before in old @open { before.latest.id == id }
  claim @open.size == old @open.size
  claim every i, before in old @open {
    if before.latest.id == id {
      is_stopped(before, @open[i], :canceled)
    } else {
      identical(@open[i], before)
    }
  }

  entry = @open.first_where(each => each.latest.id == id)
    else fail Problem { id, code: :not_running, message: "no comparison with this id is running" }
  @stop(entry.ticket, :canceled)
}

// Returns the reports to send, and forgets the comparisons that have ended.
pub fn Comparisons.take_unsent(edit self) -> List<Report> {
  claim result == (old @open).filter(entry => not entry.is_sent).map(entry => entry.latest.value)
  claim identical(
    @open,
    (old @open)
      .filter(entry => entry.latest.status is :running)
      .map(entry => Entry { ..entry, is_sent: true }),
  )

  // No comparison is lost or ends twice: each one either stays open or has one last report here.
  claim every id: Text {
    (old @open).count(entry => entry.latest.id == id)
      == @open.count(entry => entry.latest.id == id)
        + result.count(report => report.id == id and report.status is not :running)
  }

  reports = @open.filter(entry => not entry.is_sent).map(entry => entry.latest.value)
  @open.retain(entry => entry.latest.status is :running)
  for edit entry in @open { entry.is_sent = true }
  reports
}

fn Entry.is_running_as(self, ticket: Ticket) -> Bool {
  @ticket == ticket and @latest.status is :running
}
