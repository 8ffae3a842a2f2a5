// Ends a connection without losing the replies that are still on their way.
//
// Once a socket is closed, its system throws those away if the client sends anything more, or
// seems to read nothing for a few minutes. So it stays open until they have all arrived.
import net
import tasks
import server/listener

// How long a client may seem to read nothing. Its system reports its reading in steps of up to
// about 400 KB, so at 1,000 bytes a second it may show no progress for seven minutes.
pub const max_stall = 13m

// Nothing wakes a task when its replies arrive, so it has to look. It looks soon at first, because
// most clients are gone at once, and each keeps its place until then.
const first_pause = 500us
const longest_pause = 100ms

// Tells the client that there are no more replies, and waits until its system has them all. In a
// shutdown it leaves that wait to the listener, which keeps to the shutdown's time limit.
pub fn deliver(edit connection: listener.Connection) {
  connection.flush()
  connection.mark_idle()
  socket = connection.socket
  Net.shutdown(socket)

  var undelivered = Net.unacked_bytes(socket), last_progress = Clock.monotonic()
  var pause = first_pause
  while undelivered > 0 and not listener.is_draining() {
    has_stalled = Clock.monotonic() - last_progress > max_stall
    if has_stalled or Net.peek(socket) is :broken { fail listener.EndReason.aborted }
    if tasks.sleep(pause) is not :woke { return }
    pause = min(pause * 2, longest_pause)

    left = Net.unacked_bytes(socket)
    if left < undelivered { last_progress = Clock.monotonic() }
    undelivered = left
  }
}

// Throws away what the client sends, since it may not read until its own write is done. This only
// returns when it's canceled.
pub fn discard_input(socket: net.ConnId) {
  var input = List<u8>()
  while Net.read(socket, edit input, 64 << 10) is :ok(_) { input.clear() }
  _ = tasks.sleep(forever)
}
