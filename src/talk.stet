// Handles one connection. Only this task writes to the socket, so replies never run into each
// other.
import net
import shared_state
import tasks
import server/listener
import ./closing { max_stall }
import ./comparisons { Comparisons, LastStatus }
import ./memory
import ./plan { Plan }
import ./protocol { Problem, Reply, Submission, max_line_size }
import ./report { Report }
import ./trial { Trial }
import ./workers { OpenComparisons }

const max_silence = 60s

// How long a shutdown goes on answering the requests that have arrived.
const last_requests_time = 500ms

pub const options: listener.Options = listener.Options {
  read_timeout: max_silence,
  write_timeout: max_stall,
  close_wait: max_stall,  // A client may still be sending while it reads what its system has.
  shutdown_timeout: 4s,
  files_per_connection: 0,
  memory_per_connection: memory.per_connection,
}

pub fn handle_connection(edit connection: listener.Connection) {
  // A report that was taken anywhere else might never be sent.
  claim never uses Comparisons.take_unsent except [send_reports]

  changed = tasks.Notify.new()
  with OpenComparisons = shared_state.new(Comparisons()) {
    tasks.cancel_when(() => serve(edit connection, changed), () => workers.run(changed))
  }
}

fn serve(edit connection: listener.Connection, changed: tasks.Notify) {
  // Unless the connection is broken, it never ends while a comparison is owed its last result.
  claim fails :aborted or last has_open_comparisons returned false

  // Only then is the client told of the end, and no normal ending skips the wait for delivery.
  claim before closing.deliver(_) { last has_open_comparisons returned false }
  claim if succeeds { closing.deliver returned _ }

  goodbye: Problem? = {
    serve_requests(edit connection, changed) catch listener.EndReason.closed {
      finish_comparisons(edit connection, changed)
    }

    none
  } catch failure {
    match failure {
      Problem(problem) => problem
      listener.EndReason(reason) => {
        if reason is :draining { stop_comparisons(edit connection, changed, :shutdown) }
        if reason is :draining | :aborted { fail reason }
        goodbye_for(reason)
      }
    }
  }

  socket = connection.socket
  tasks.cancel_when(
    () => {
      stop_comparisons(edit connection, changed, :disconnected)
      if goodbye is some(problem) { connection.send(Reply.error(problem).line()) }
      closing.deliver(edit connection)
    },
    () => closing.discard_input(socket),
  )
}

// Ends the running comparisons, and sends the results that they have so far.
fn stop_comparisons(
  edit connection: listener.Connection,
  changed: tasks.Notify,
  status: LastStatus,
) {
  claim if fails { fails :aborted } else { last has_open_comparisons returned false }

  workers.change(changed, comparisons => comparisons.stop_all(status))
  while has_open_comparisons() {
    as_cleanup(() => {
      send_reports(edit connection)
      connection.flush()
    }) catch _ {
      fail listener.EndReason.aborted
    }
  }
}

// A client that has closed its sending side may still be reading. If it's gone altogether, one of
// the next reports fails to send, and that ends the work.
fn finish_comparisons(edit connection: listener.Connection, changed: tasks.Notify) {
  while has_open_comparisons() {
    if listener.is_draining() { fail listener.EndReason.draining }

    // A shutdown doesn't end this wait.
    _ = connection.wait_for(changed, 250ms, has_unsent_reports)
    send_reports(edit connection)
  }
}

fn serve_requests(edit connection: listener.Connection, changed: tasks.Notify) {
  // The listener counts silence from the last input, but a client that is waiting for results has
  // no reason to speak. So it's counted here, from the end of the last comparison.
  connection.idle_timeout = forever
  var draining_since: MonotonicTime? = none
  loop {
    // A read only tells of a shutdown if it has to wait between requests, which it may never do.
    if draining_since is some(since) {
      if Clock.monotonic() - since > last_requests_time { fail listener.EndReason.draining }
    } else if listener.is_draining() {
      draining_since = Clock.monotonic()
    }

    send_reports(edit connection)
    if not has_open_comparisons() { wait_for_request(edit connection, changed) }
    line = connection.read_line_or(max_line_size, changed, has_unsent_reports) else continue
    answer(edit connection, line, changed) catch Problem(problem) {
      // A line with no id may come from a client that speaks some other protocol.
      if problem.id is none { fail problem }
      connection.send(Reply.error(problem).line())
    }
  }
}

fn wait_for_request(edit connection: listener.Connection, changed: tasks.Notify) {
  if connection.wait_for_input_or(changed, max_silence, () => false) is :timed_out {
    fail listener.EndReason.idle
  }
}

fn answer(edit connection: listener.Connection, line: [u8], changed: tasks.Notify) {
  match protocol.parse_request(line) {
    :compare(submission) => start(submission, changed)
    :cancel(reference) => workers.change(changed, comparisons => comparisons.cancel(reference.id))
    :ping(reference) => connection.send(Reply.pong(reference).line())
  }
}

fn start(submission: Submission, changed: tasks.Notify) {
  Submission { id, comparison } = submission
  if not memory.has_room_for_comparison() {
    fail Problem { id, code: :busy, message: "the server is short of memory" }
  }

  trial = Trial(Plan(comparison.value)) catch mistake {
    fail Problem { id, code: :invalid, message: mistake.message }
  }

  workers.change(changed, comparisons => comparisons.add(id, trial))
}

fn send_reports(edit connection: listener.Connection) {
  claim if succeeds {
    last take_reports returned reports and listener.Connection.send.calls.size == reports.size
  }

  claim before listener.Connection.send(_, line) {
    last take_reports returned reports
      and reports.get(listener.Connection.send.calls.size) is some(report)
      and line == Reply.result(report.as_sent()).line().bytes
  }

  for report in take_reports() { connection.send(Reply.result(report.as_sent()).line()) }

  connection.mark_idle()
}

fn take_reports() -> List<Report> {
  shared_state.change(OpenComparisons, (comparisons, _) => comparisons.take_unsent())
}

fn has_open_comparisons() -> Bool {
  shared_state.read(OpenComparisons, comparisons => not comparisons.is_empty())
}

fn has_unsent_reports() -> Bool {
  shared_state.read(OpenComparisons, comparisons => comparisons.has_unsent())
}

// The listener calls this for a client that it has no room for, and when handle_connection fails.
pub fn send_goodbye(socket: net.Conn, reason: listener.EndReason) {
  if goodbye_for(reason) is some(problem) { _ = Net.write(socket, Reply.error(problem).line()) }
}

fn goodbye_for(reason: listener.EndReason) -> Problem? {
  match reason {
    :full => Problem { code: :full, message: "the server has no room for this connection" }
    :idle => Problem { code: :idle, message: "the connection was silent for too long" }
    :draining => Problem { code: :shutdown, message: "the server is shutting down" }
    :too_long => Problem { code: :bad_line, message: "a line is over {max_line_size} bytes" }
    :stopped(_) | :closed | :aborted => none
  }
}
