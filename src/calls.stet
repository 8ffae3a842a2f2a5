// The comparisons that one connection has open, which its own task and its workers share.
//
// Each keeps only its latest report. So a slow reader skips some progress, and can't make the
// server hold more.
import ./protocol { Problem, Report, Status }
import ./trial { Trial }

const max_calls = 64

// A client may use an id again once its call has ended, so workers go by a ticket that's never
// reused.
pub type Ticket = Int

pub data Job { ticket: Ticket, id: Text, trial: Frozen<Trial> }

// Every change copies the open calls, so their large parts are frozen.
type Call {
  ticket: Ticket,
  unstarted: Frozen<Trial>?,
  latest: Frozen<Report>,
  is_sent: Bool = false,
}

pub type Calls { open: List<Call> = [], next_ticket: Ticket = 0 }
  claim @open.size <= max_calls

pub fn Calls.new() -> Calls { Calls {} }

pub fn Calls.is_empty(self) -> Bool { @open.is_empty() }

pub fn Calls.is_running(self, ticket: Ticket) -> Bool {
  @open.any(call => call.is_running_as(ticket))
}

pub fn Calls.has_unsent(self) -> Bool { @open.any(call => not call.is_sent) }

pub fn Calls.add(edit self, id: Str, take trial: Trial) fails Problem {
  if @open.any(call => call.latest.id == id) {
    fail Problem { id, code: :id_in_use, message: "a comparison with this id is still running" }
  }

  if @open.size >= max_calls {
    fail Problem {
      id,
      code: :busy,
      message: "a connection may run {max_calls} comparisons at once",
    }
  }

  latest = Frozen.of(Report.of(id, trial))
  @open.push(Call { ticket: @next_ticket, unstarted: Frozen.of(trial), latest })
  @next_ticket += 1
}

// Hands the oldest call that has no worker to the one that asks.
pub fn Calls.take_job(edit self) -> Job? {
  for edit call in @open {
    if call.unstarted.take() is some(trial) {
      return Job { ticket: call.ticket, id: call.latest.id, trial }
    }
  }

  none
}

// Replaces a running call's report. Once a call has ended, its report is final.
pub fn Calls.update(edit self, ticket: Ticket, take report: Report) {
  claim @open.size == old @open.size
  claim every i, before in old @open {
    if before.ticket != ticket or before.latest.status is not :running {
      identical(@open[i], before)
    }
  }

  edit call = @open.first_where(each => each.is_running_as(ticket)) else return
  call.latest = Frozen.of(report)
  call.is_sent = false
}

// Ends a running call with the results that it has so far.
pub fn Calls.stop(edit self, ticket: Ticket, status: Status) {
  call = @open.first_where(each => each.is_running_as(ticket)) else return
  @update(ticket, Report { ..call.latest.value, status })
}

pub fn Calls.stop_all(edit self, status: Status) {
  for ticket in @open.map(call => call.ticket) { @stop(ticket, status) }
}

// A call that has just ended keeps its own last report, which then answers the cancel too.
pub fn Calls.cancel(edit self, id: Str) fails Problem {
  call = @open.first_where(each => each.latest.id == id)
    else fail Problem { id, code: :not_running, message: "no comparison with this id is running" }
  @stop(call.ticket, :canceled)
}

// Returns the reports to send, and forgets the calls that have ended.
pub fn Calls.take_unsent(edit self) -> List<Report> {
  claim every before in old @open { before.is_sent or result.has(before.latest.value) }
  claim every kept in @open { kept.is_sent and kept.latest.status is :running }

  reports = @open.filter(call => not call.is_sent).map(call => call.latest.value)
  @open.retain(call => call.latest.status is :running)
  for edit call in @open { call.is_sent = true }
  reports
}

fn Call.is_running_as(self, ticket: Ticket) -> Bool {
  @ticket == ticket and @latest.status is :running
}
