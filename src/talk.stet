// Handles one connection: it reads each request and sends the replies.
import net
import server/listener
import ./protocol { Problem, Receipt, Reply, max_line_size }

pub const options: listener.Options = listener.Options {
  shutdown_timeout: 4s,
  files_per_connection: 0,
}

pub fn handle_connection(edit connection: listener.Connection) {
  loop {
    connection.mark_idle()
    line = connection.read_line(max_line_size)
    request = protocol.parse_request(line) catch problem {
      connection.send(Reply.error(problem).line())

      // A line with no id may come from a client that speaks some other protocol.
      if problem.id is none { return }
      continue
    }

    match request.command {
      :ping => connection.send(Reply.pong(Receipt { id: request.id }).line())
    }
  }
}

// The listener calls this whenever a connection ends, unless handle_connection returned normally.
pub fn send_goodbye(socket: net.Conn, reason: listener.EndReason) {
  problem = match reason {
    :full => Problem { code: :full, message: "the server has no room for this connection" }
    :idle => Problem { code: :idle, message: "the connection was silent for too long" }
    :draining => Problem { code: :shutdown, message: "the server is shutting down" }
    :too_long => Problem { code: :bad_line, message: "a line is over {max_line_size} bytes" }
    :stopped(_) | :closed | :aborted => return
  }

  _ = Net.write(socket, Reply.error(problem).line())
}
