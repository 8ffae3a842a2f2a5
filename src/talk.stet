// Handles one connection: it reads each request and sends the replies.
import cores
import net
import server/listener
import ./plan { Plan }
import ./protocol { Problem, Reply, Report, Submission, max_line_size }
import ./trial { Trial }

// This takes about a tenth of a second.
const effort_per_report = 2_000_000

pub const options: listener.Options = listener.Options {
  shutdown_timeout: 4s,
  files_per_connection: 0,
}

pub fn handle_connection(edit connection: listener.Connection) {
  loop {
    connection.mark_idle()
    line = connection.read_line(max_line_size)
    request = protocol.parse_request(line) catch problem {
      connection.send(Reply.error(problem).line())

      // A line with no id may come from a client that speaks some other protocol.
      if problem.id is none { return }
      continue
    }

    match request {
      :compare(submission) => compare(edit connection, submission)
      :ping(reference) => connection.send(Reply.pong(reference).line())
    }
  }
}

fn compare(edit connection: listener.Connection, submission: Submission) {
  Submission { id, comparison } = submission
  plan = Plan(comparison.value) catch mistake {
    return connection.send(
      Reply.error(Problem { id, code: :invalid, message: mistake.message }).line()
    )
  }

  var trial = Trial(plan)
  loop {
    connection.send(Reply.result(Report.of(id, trial)).line())
    if trial.is_over() { return }

    connection.flush()
    trial = cores.compute(() => trial.advanced(effort_per_report)) else return
  }
}

// The listener calls this whenever a connection ends, unless handle_connection returned normally.
pub fn send_goodbye(socket: net.Conn, reason: listener.EndReason) {
  problem = match reason {
    :full => Problem { code: :full, message: "the server has no room for this connection" }
    :idle => Problem { code: :idle, message: "the connection was silent for too long" }
    :draining => Problem { code: :shutdown, message: "the server is shutting down" }
    :too_long => Problem { code: :bad_line, message: "a line is over {max_line_size} bytes" }
    :stopped(_) | :closed | :aborted => return
  }

  _ = Net.write(socket, Reply.error(problem).line())
}
