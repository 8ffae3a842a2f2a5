// Clients that fall behind with their reading, as in "Reading slowly" in README.md.
import net
import tasks
import server/scenarios { checkpoint, send_sigterm, wait }
import /src/protocol { Code, max_line_size }
import /src/request { Comparison }
import /src/samples { help_desk }
import ./client {
  closing_error, compare, connect, outcome, ping, read_to_end, send_all, with_server,
}

with scenarios

fn numbered_ids(count: Size) -> List<Text> { List.filled_by(count, n => "{n}") }

// Each gets about 10 KB of replies, and the network holds 64 KB.
fn wordy_requests(ids: [Text]) -> Text {
  comparison = Comparison { ..help_desk(List.filled_by(32, n => n)), max_days: 1 }
  ids.map(id => "{compare(id, comparison)}\n").join("")
}

// Returns a connection that has started these comparisons, and read nothing.
fn fall_behind(ids: [Text]) -> net.Conn {
  socket = connect()
  start = Clock.monotonic()
  send_all(socket, wordy_requests(ids))
  expect Clock.monotonic() - start < 1s  // The tests count their waits from here.
  socket
}

// Reads 1,000 bytes a second.
fn read_slowly(socket: net.Conn, step: Size) -> List<Text> {
  read_to_end(socket, step, pause: Duration.from_ms(step))
}

fn expect_last_results(ids: [Text], lines: [Text]) {
  for id in ids { expect outcome(id, lines).status is :out_of_days }
}

// Each way in which a client can bring its connection to an end, and the error that it's then sent.
table Exit    | code: Code? {
  silence     | some(:idle)
  half_a_line | some(:idle)
  blank_line  | some(:bad_line)
  long_line   | some(:bad_line)
  half_close  | none
}

fn leave(socket: net.Conn, exit: Exit) {
  match exit {
    :silence => {}
    :half_a_line => send_all(socket, " ")
    :blank_line => send_all(socket, "\n")
    :long_line => send_all(socket, "x".repeat(max_line_size + 1) + "\n")
    :half_close => Net.shutdown(socket)
  }
}

// Returns a connection that the server has ended, and whose client has read nothing. The replies to
// two comparisons fit in the client's system, and those to five only with the server's too.
fn end_while_behind(ids: [Text], exit: Exit) -> net.Conn {
  socket = fall_behind(ids)
  wait(1s)
  leave(socket, exit)
  wait(61s)
  socket
}

// A client's system hides its reading until it has made room for a step, which on Linux is up to
// about 400 KB.
type ReadingStep = Int where 1000 <= it <= 700_000
type BacklogSize = Int where 1 <= it <= 64

type PauseSeconds = Int where 0 <= it <= 200
type Pauses = List<PauseSeconds> where it.size <= 3

// While the connection is open

test "a client that reads nothing for almost 13 minutes still gets each last result" {
  ids = numbered_ids(40)
  with_server(() => {
    socket = fall_behind(ids)
    wait(13m - 5s)
    expect_last_results(ids, read_to_end(socket))
  })
}

test "a client that reads nothing is dropped within 15 minutes" {
  with_server(() => {
    socket = fall_behind(numbered_ids(40))
    wait(15m)
    expect Net.peek(socket) is :broken
  })
}

test "a client that reads 1,000 bytes each second gets each last result" {
  ids = numbered_ids(40)
  with_server(() => expect_last_results(ids, read_slowly(fall_behind(ids), 1000)))
}

test "a client that reads 1,000 bytes a second gets each last result, in steps of any size" (
  step: ReadingStep,
  size: BacklogSize,
) {
  ids = numbered_ids(size)
  with_server(() => {
    socket = connect()
    (lines, _) =
      tasks.all(() => read_slowly(socket, step), () => send_all(socket, wordy_requests(ids)))
    expect_last_results(ids, lines)
  })
}

// Once the connection is ending

test "a slow reader gets each last result and then the error, whatever it sends" (
  step: ReadingStep,
  size: BacklogSize,
  exit: Exit,
  pauses: Pauses,
) {
  ids = numbered_ids(size)
  with_server(() => {
    socket = connect()
    (lines, _) = tasks.all(
      () => read_slowly(socket, step),
      () => {
        send_all(socket, wordy_requests(ids))
        leave(socket, exit)
        if exit is :half_close { return }
        for pause in pauses {
          wait(Duration.from_seconds(pause))
          send_all(socket, "{ping}\n")
        }
      },
    )

    for id in ids {
      expect outcome(id, lines).status is :out_of_days | :disconnected
    }

    expect closing_error(lines) == exit.code
  })
}

test "a client that is behind may go on sending for ten minutes after the end" {
  ids = numbered_ids(each(2, 5))
  exit = each(Exit.silence, Exit.blank_line)
  with_server(() => {
    socket = end_while_behind(ids, exit)
    for pause in [10m, 1s] {
      wait(pause)
      send_all(socket, "{ping}\n".repeat(10_000))
    }

    lines = read_slowly(socket, 1000)
    expect_last_results(ids, lines)
    expect closing_error(lines) == exit.code
  })
}

test "a client that reads nothing after the end is dropped within 15 minutes too" {
  exit = each(Exit.all)
  with_server(() => {
    socket = end_while_behind(numbered_ids(5), exit)
    wait(10m)
    expect Net.peek(socket) is :has_input
    if exit is not :half_close { send_all(socket, "{ping}\n") }
    wait(5m - 62s)
    expect Net.peek(socket) is :broken
  })
}

// In a shutdown

test "a shutdown doesn't wait long for a client that is behind" {
  ids = numbered_ids(each(2, 5, 20))
  exit = each(Exit.silence, Exit.blank_line, Exit.half_close)
  with_server(() => {
    _socket = end_while_behind(ids, exit)
    since = checkpoint()
    send_sigterm()
    expect since.exit_codes() == [0]
    expect checkpoint().at - since.at <= 4000
  })
}

test "a shutdown loses no result that is backed up" {
  ids = numbered_ids(40)
  with_server(() => {
    socket = fall_behind(ids)
    wait(1s)
    (_, lines) = tasks.all(
      () => send_sigterm(),
      () => {
        wait(500ms)
        read_to_end(socket)
      },
    )

    expect_last_results(ids, lines)
    expect closing_error(lines) == :shutdown
  })
}
