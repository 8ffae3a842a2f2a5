// Answers one connection's requests, until closing.stet ends it. The workers never write to the
// socket, so replies don't run into each other.
import shared_state
import tasks
import server/listener
import ./closing { Ending, last_requests_time, max_shutdown_time, max_silence, max_stall }
import ./comparisons { Comparisons }
import ./memory
import ./plan { Plan }
import ./protocol { BadLine, Problem, Reply, Submission, max_line_size }
import ./sending { has_open_comparisons, has_unsent_reports, send_reports }
import ./trial { Trial }
import ./workers { OpenComparisons }

pub const options: listener.Options = listener.Options {
  read_timeout: max_silence,
  write_timeout: max_stall,
  close_wait: max_stall,  // A client may still be sending while it reads what its system has.
  shutdown_timeout: max_shutdown_time,
  files_per_connection: 0,
  memory_per_connection: memory.per_connection,
}

pub fn handle_connection(edit connection: listener.Connection) {
  // A report that was taken anywhere else might never be sent.
  claim never uses Comparisons.take_unsent except [send_reports]

  changed = tasks.Notify.new()
  with OpenComparisons = shared_state.new(Comparisons()) {
    tasks.cancel_when(() => serve(edit connection, changed), () => workers.run(changed))
  }
}

fn serve(edit connection: listener.Connection, changed: tasks.Notify) {
  // Unless the connection is broken, it never ends while a comparison is owed its last result.
  claim fails :aborted or last has_open_comparisons returned false

  // Only then is the client told of the end, and no normal ending skips the wait for delivery.
  claim before closing.deliver(_) { last has_open_comparisons returned false }
  claim if succeeds { closing.deliver returned _ }

  ending = serve_requests(edit connection, changed)
  closing.close(edit connection, changed, ending)
}

// Answers requests and sends reports, and returns the reason that it had to stop.
fn serve_requests(edit connection: listener.Connection, changed: tasks.Notify) -> Ending {
  // The listener counts silence from the last input, but a client that is waiting for results has
  // no reason to speak. So it's counted here, from the end of the last comparison.
  connection.idle_timeout = forever
  var draining_since: MonotonicTime? = none
  loop {
    // A read only tells of a shutdown if it has to wait between requests, which it may never do.
    if draining_since is some(since) {
      if Clock.monotonic() - since > last_requests_time { return :shutdown }
    } else if listener.is_draining() {
      draining_since = Clock.monotonic()
    }

    serve_next(edit connection, changed) catch failure {
      match failure {
        BadLine(line) => return :bad_line(line.message)
        listener.EndReason(reason) => return Ending.of(reason)
      }
    }
  }
}

// Sends the reports that are waiting, and then answers one request, unless more reports come first.
fn serve_next(edit connection: listener.Connection, changed: tasks.Notify) {
  send_reports(edit connection)
  if not has_open_comparisons() { wait_for_request(edit connection, changed) }
  line = connection.read_line_or(max_line_size, changed, has_unsent_reports) else return
  answer(edit connection, line, changed) catch Problem(problem) {
    connection.send(Reply.error(problem).line())
  }
}

fn wait_for_request(edit connection: listener.Connection, changed: tasks.Notify) {
  if connection.wait_for_input_or(changed, max_silence, () => false) is :timed_out {
    fail listener.EndReason.idle
  }
}

fn answer(edit connection: listener.Connection, line: [u8], changed: tasks.Notify) {
  match protocol.parse_request(line) {
    :compare(submission) => start(submission, changed)
    :cancel(reference) => workers.change(changed, comparisons => comparisons.cancel(reference.id))
    :ping(reference) => connection.send(Reply.pong(reference).line())
  }
}

fn start(submission: Submission, changed: tasks.Notify) {
  Submission { id, comparison } = submission
  if not memory.has_room_for_comparison() {
    fail Problem { id, code: :busy, message: "the server is short of memory" }
  }

  trial = Trial(Plan(comparison.value)) catch mistake {
    fail Problem { id, code: :invalid, message: mistake.message }
  }

  workers.change(changed, comparisons => comparisons.add(id, trial))
}
