// How a connection ends: each reason for it, what the client is then sent, and every time limit.
import net
import tasks
import server/listener
import ./comparisons { LastStatus }
import ./protocol { Problem, Reply, max_line_size }
import ./sending { has_open_comparisons, has_unsent_reports, send_reports }
import ./workers

// How long a client may send nothing, when it has no comparison running or is partway through a
// line.
pub const max_silence = 60s

// How long a client may seem to read nothing. Its system reports its reading in steps of up to
// about 400 KB, so at 1,000 bytes a second it may show no progress for seven minutes.
pub const max_stall = 13m

// How long a shutdown may take, and for how much of that it answers the requests that have arrived.
pub const max_shutdown_time = 4s
pub const last_requests_time = 500ms

// A shutdown doesn't end a wait for results, so that wait looks for one this often.
const shutdown_check_interval = 250ms

// Nothing wakes a task when its replies arrive, so it has to look. It looks soon at first, because
// most clients are gone at once, and each keeps its place until then.
const first_pause = 500us
const longest_pause = 100ms

pub type Ending =
  | no_more_requests  // The client has closed its sending side, or began by speaking HTTP.
  | bad_line(message: Text)
  | idle
  | full
  | killed  // The connection's own task panicked, or was stopped.
  | shutdown
  | broken  // The connection was reset, or the client has stopped reading.

pub fn Ending.of(reason: listener.EndReason) -> Ending {
  match reason {
    :closed => :no_more_requests
    :too_long => :bad_line("a line is over {max_line_size} bytes")
    :idle => :idle
    :full => :full
    :stopped(_) => :killed
    :draining => :shutdown
    :aborted => :broken
  }
}

// The error that is the connection's last line, if it has one.
fn Ending.goodbye(self) -> Problem? {
  match self {
    :bad_line(message) => Problem { code: :bad_line, message }
    :idle => Problem { code: :idle, message: "the connection was silent for too long" }
    :full => Problem { code: :full, message: "the server has no room for this connection" }
    :shutdown => Problem { code: :shutdown, message: "the server is shutting down" }
    :no_more_requests | :killed | :broken => none
  }
}

// Ends the connection. A failure leaves the rest to the listener, which calls `send_goodbye`.
pub fn close(edit connection: listener.Connection, changed: tasks.Notify, cause: Ending) {
  ending = if cause is :no_more_requests {
    finish_comparisons(edit connection, changed)
  } else {
    cause
  }

  match ending {
    :no_more_requests | :bad_line(_) | :idle | :full | :killed =>
      disconnect(edit connection, changed, ending.goodbye())
    :shutdown => {
      stop_comparisons(edit connection, changed, :shutdown)
      fail listener.EndReason.draining
    }
    :broken => fail listener.EndReason.aborted
  }
}

// The listener calls this for a client that it has no place for, and whenever a connection's task
// fails or is cut off. It allows only a moment for the write. That suits a shutdown, which has to
// keep to its time limit, but would lose a slow reader's goodbye, so `disconnect` sends the others
// itself.
pub fn send_goodbye(socket: net.Conn, reason: listener.EndReason) {
  goodbye = Ending.of(reason).goodbye() else return
  _ = Net.write(socket, Reply.error(goodbye).line())
}

// Lets the comparisons run to their ends, since a client that has closed its sending side may still
// be reading. Another ending may come first, as when the client is gone and a report fails to send.
fn finish_comparisons(edit connection: listener.Connection, changed: tasks.Notify) -> Ending {
  while has_open_comparisons() {
    if listener.is_draining() { return :shutdown }
    {
      _ = connection.wait_for(changed, shutdown_check_interval, has_unsent_reports)
      send_reports(edit connection)
    } catch reason {
      return Ending.of(reason)
    }
  }

  :no_more_requests
}

// Sends the last results and the goodbye, and waits for as long as the client keeps taking them.
//
// Once a socket is closed, its system throws away the replies that are still on their way if the
// client sends anything more, or seems to read nothing for a few minutes. So it stays open until
// they have all arrived.
fn disconnect(edit connection: listener.Connection, changed: tasks.Notify, goodbye: Problem?) {
  socket = connection.socket
  tasks.cancel_when(
    () => {
      stop_comparisons(edit connection, changed, :disconnected)
      if goodbye is some(problem) { connection.send(Reply.error(problem).line()) }
      deliver(edit connection)
    },
    () => discard_input(socket),
  )
}

// Ends the running comparisons, and sends the results that they have so far.
fn stop_comparisons(
  edit connection: listener.Connection,
  changed: tasks.Notify,
  status: LastStatus,
) {
  claim if fails { fails :aborted } else { last has_open_comparisons returned false }

  workers.change(changed, comparisons => comparisons.stop_all(status))
  while has_open_comparisons() {
    as_cleanup(() => {
      send_reports(edit connection)
      connection.flush()
    }) catch _ {
      fail listener.EndReason.aborted
    }
  }
}

// Tells the client that there are no more replies, and waits until its system has them all. In a
// shutdown it leaves that wait to the listener, which keeps to the shutdown's time limit.
fn deliver(edit connection: listener.Connection) {
  connection.flush()
  connection.mark_idle()
  socket = connection.socket
  Net.shutdown(socket)

  var undelivered = Net.unacked_bytes(socket), last_progress = Clock.monotonic()
  var pause = first_pause
  while undelivered > 0 and not listener.is_draining() {
    has_stalled = Clock.monotonic() - last_progress > max_stall
    if has_stalled or Net.peek(socket) is :broken { fail listener.EndReason.aborted }
    if tasks.sleep(pause) is not :woke { return }
    pause = min(pause * 2, longest_pause)

    left = Net.unacked_bytes(socket)
    if left < undelivered { last_progress = Clock.monotonic() }
    undelivered = left
  }
}

// Throws away what the client sends, since it may not read until its own write is done. This only
// returns when it's canceled.
fn discard_input(socket: net.ConnId) {
  var input = List<u8>()
  while Net.read(socket, edit input, 64 << 10) is :ok(_) { input.clear() }
  _ = tasks.sleep(forever)
}
