// The comparisons that one connection has open, which its own task and its workers share.
//
// Each keeps only its latest report. So a slow reader skips some progress, and can't make the
// server hold more.
import ./protocol { Problem, Report, Status }
import ./trial { Trial }

const max_calls = 64

// A client may use an id again once its call has ended, so workers go by a ticket that's never
// reused.
pub type Ticket = Int

pub type Ending = Status where it is not :running

pub data Job { ticket: Ticket, id: Text, trial: Frozen<Trial> }

// Every change copies the open calls, so their large parts are frozen.
type Call {
  ticket: Ticket,
  unstarted: Frozen<Trial>?,
  latest: Frozen<Report>,
  is_sent: Bool = false,
}

pub type Calls { open: List<Call> = [], next_ticket: Ticket = 0 }
  claim @open.size <= max_calls
  claim every call in @open { call.ticket < @next_ticket }
  claim every j, call in @open {
    every i in 0..j {
      @open[i].ticket != call.ticket and @open[i].latest.id != call.latest.id
    }
  }
  // A call that has ended stays only until its last report is sent.
  claim every call in @open { call.latest.status is :running or not call.is_sent }
  // That's the only way for a call to go, and nothing changes a last report.
  claim every method except [take_unsent] { keeps_calls(old @open, @open) }
  claim every method { @next_ticket >= old @next_ticket }

spec fn keeps_calls(before: [Call], after: [Call]) -> Bool {
  before.size <= after.size and every i, call in before {
    after[i].ticket == call.ticket
      and after[i].latest.id == call.latest.id
      and (call.latest.status is :running or after[i].latest == call.latest)
  }
}

// `after` is the same call, with this report waiting to be sent.
spec fn has_new_report(before: Call, after: Call, report: Report) -> Bool {
  after.latest.value == report
    and not after.is_sent
    and after.ticket == before.ticket
    and identical(after.unstarted, before.unstarted)
}

// A running call ends with the results that it had, and one that had ended is left alone.
spec fn is_stopped(before: Call, after: Call, status: Ending) -> Bool {
  if before.latest.status is not :running { return identical(after, before) }
  has_new_report(before, after, Report { ..before.latest.value, status })
}

pub fn Calls.new() -> Calls { Calls {} }

pub fn Calls.is_empty(self) -> Bool { @open.is_empty() }

pub fn Calls.is_running(self, ticket: Ticket) -> Bool {
  @open.any(call => call.is_running_as(ticket))
}

pub fn Calls.has_unsent(self) -> Bool {
  claim result == any call in @open { not call.is_sent }

  // A last report is never left waiting.
  claim result or every call in @open { call.latest.status is :running }

  @open.any(call => not call.is_sent)
}

pub fn Calls.add(edit self, id: Str, take trial: Trial) fails Problem {
  claim succeeds == (old @open.size < 64 and every call in old @open { call.latest.id != id })
  claim if fails { identical(self, old self) }
  claim if succeeds {
    @open.last() is some(call)
      and identical(@open, old @open + [call])
      and call.ticket == old @next_ticket
      and call.unstarted is some(work)
      and identical(work.value, old trial)
      and call.latest.value == Report.of(id, old trial)
      and not call.is_sent
  }

  if @open.any(call => call.latest.id == id) {
    fail Problem { id, code: :id_in_use, message: "a comparison with this id is still running" }
  }

  if @open.size >= max_calls {
    fail Problem {
      id,
      code: :busy,
      message: "a connection may run {max_calls} comparisons at once",
    }
  }

  latest = Frozen.of(Report.of(id, trial))
  @open.push(Call { ticket: @next_ticket, unstarted: Frozen.of(trial), latest })
  @next_ticket += 1
}

// Hands the oldest call that has no worker to the one that asks.
pub fn Calls.take_job(edit self) -> Job? {
  claim match (old @open).find_where(call => call.unstarted is not none) {
    none => result is none and identical(self, old self)
    some(i) => result is some(job)
      and job.ticket == (old @open)[i].ticket
      and job.id == (old @open)[i].latest.id
      and identical((old @open)[i].unstarted, some(job.trial))
      and identical(@open, (old @open).with_item_at(i, Call { ..(old @open)[i], unstarted: none }))
  }

  for edit call in @open {
    if call.unstarted.take() is some(trial) {
      return Job { ticket: call.ticket, id: call.latest.id, trial }
    }
  }

  none
}

// Replaces a running call's report. Once a call has ended, its report is final.
pub fn Calls.update(edit self, ticket: Ticket, take report: Report) {
  claim @open.size == old @open.size
  claim every i, before in old @open {
    if before.ticket != ticket or before.latest.status is not :running {
      identical(@open[i], before)
    } else {
      has_new_report(before, @open[i], old report)
    }
  }

  edit call = @open.first_where(each => each.is_running_as(ticket)) else return
  if report.id != call.latest.id { panic("a worker reports under its job's id") }
  call.latest = Frozen.of(report)
  call.is_sent = false
}

// Ends a running call with the results that it has so far.
pub fn Calls.stop(edit self, ticket: Ticket, status: Ending) {
  claim @open.size == old @open.size
  claim every i, before in old @open {
    if before.ticket == ticket {
      is_stopped(before, @open[i], status)
    } else {
      identical(@open[i], before)
    }
  }

  call = @open.first_where(each => each.is_running_as(ticket)) else return
  @update(ticket, Report { ..call.latest.value, status })
}

pub fn Calls.stop_all(edit self, status: Ending) {
  claim @open.size == old @open.size
  claim every i, before in old @open { is_stopped(before, @open[i], status) }

  for ticket in @open.map(call => call.ticket) { @stop(ticket, status) }
}

// A call that has just ended keeps its own last report, which then answers the cancel too.
pub fn Calls.cancel(edit self, id: Str) fails Problem {
  claim succeeds == any before in old @open { before.latest.id == id }
  claim @open.size == old @open.size
  claim every i, before in old @open {
    if before.latest.id == id {
      is_stopped(before, @open[i], :canceled)
    } else {
      identical(@open[i], before)
    }
  }

  call = @open.first_where(each => each.latest.id == id)
    else fail Problem { id, code: :not_running, message: "no comparison with this id is running" }
  @stop(call.ticket, :canceled)
}

// Returns the reports to send, and forgets the calls that have ended.
pub fn Calls.take_unsent(edit self) -> List<Report> {
  claim every before in old @open { before.is_sent or result.has(before.latest.value) }
  claim every kept in @open { kept.is_sent and kept.latest.status is :running }
  claim result == (old @open).filter(call => not call.is_sent).map(call => call.latest.value)
  claim identical(
    @open,
    (old @open)
      .filter(call => call.latest.status is :running)
      .map(call => Call { ..call, is_sent: true }),
  )

  // No call is lost or ends twice: each one either stays open or has one last report here.
  claim every id: Text {
    (old @open).count(call => call.latest.id == id)
      == @open.count(call => call.latest.id == id)
        + result.count(report => report.id == id and report.status is not :running)
  }

  reports = @open.filter(call => not call.is_sent).map(call => call.latest.value)
  @open.retain(call => call.latest.status is :running)
  for edit call in @open { call.is_sent = true }
  reports
}

fn Call.is_running_as(self, ticket: Ticket) -> Bool {
  @ticket == ticket and @latest.status is :running
}
