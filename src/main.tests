// These tests run the real main on a simulated network and clock, so a wait takes no time and a
// race can be repeated.
import net
import tasks
import server/scenarios { checkpoint, send_sigterm, wait, write_bytes, write_bytes_until }
import ./forecast { Demand, ExpectedCalls, Forecast, Name }
import ./plan { Comparison, Goal, Headcount, PeriodMinutes, Plan, Roster, Shift, SkillTarget }
import ./protocol { Code, Reply, Report, Request, Submission, max_line_size }
import ./samples { help_desk, quarter_hours }
import ./scenes/client {
  closing_error, compare, expect_invalid, is_about, outcome, periods_of, ping, pong, reports, run,
  send, skills_of, with_server,
}
import ./trial { Standing, Trial }

fn receive(connection: Str) -> List<Text> { send(connection, []) }

fn ping_as(id: Str) -> Text { `{"type":"ping","id":"` + id + `"}` }

test "clients that run several comparisons at once get what each gives alone" with scenarios {
  // Both clients use the same ids, for different comparisons.
  requests = List.filled_by(2, client => {
    List.filled_by(3, n => compare("{n}", Comparison {
      ..help_desk([n, 3]),
      seed: client,
      max_days: 20,
    }))
  })

  with_server(() => {
    replies = simulate(
      only: [],
      () => tasks.map_index(2, client => send("client-{client}", requests[client])),
    )
    for client, lines in requests {
      for n, line in lines {
        expect outcome("{n}", replies[client]) == outcome("{n}", send("alone", [line]))
      }
    }
  })
}

// Nobody calls, so there's never a verdict.
fn endless() -> Comparison {
  comparison = help_desk([1])
  demand = Demand {
    ..comparison.forecast.demand[0],
    calls: List.filled<ExpectedCalls>(1440, 1e-15),
  }

  Comparison {
    ..comparison,
    forecast: Forecast { interval_minutes: 1, demand: [demand] },
    max_days: 100_000,
  }
}

const cancel = `{"type":"cancel","id":"long"}`

test "a cancel ends one comparison with its results so far, and frees its id" with scenarios {
  with_server(() => {
    lines = simulate(only: [], () => send("a", [
      compare("long", endless()),
      compare("short", help_desk([1])),
      cancel,
    ]))
    canceled = outcome("long", lines)
    expect canceled.status is :canceled and canceled.rosters[0].days == canceled.days
    expect outcome("short", lines).status is :settled

    expect send("a", [cancel])[0].contains(`"code":"not_running"`)
    expect outcome("long", send("a", [compare("long", help_desk([1]))])).status is :settled
  })
}

test "a comparison that is ended early has its periods" with scenarios {
  (line, status) = each((cancel, "canceled"), ("", "disconnected"))
  with_server(() => {
    lines = send("a", [compare("long", Comparison { ..endless(), period_minutes: 600 }), line])
    report = outcome("long", lines)
    expect report.status.name == status and periods_of(skills_of(report.rosters[0])[0]).size == 3
    expect lines.count(reply => reply.contains("periods")) == 1
  })
}

// With only two ids, steps often name the same one.
type Id = x | y
type Step = compare(Id) | cancel(Id) | pause
type Steps = List<Step> where it.size <= 12

// Each step's comparison has its own seed, and a roster whose name tells its reports apart.
fn comparison_of_step(at: Size) -> Comparison {
  var comparison = Comparison { ..help_desk([at % 4]), seed: at, max_days: 20 }
  comparison.rosters[0].name = "step-{at}."
  comparison
}

fn standings_after(days: Size, comparison: Comparison) -> List<Standing> {
  var trial = Trial(Plan(comparison))
  for _ in 0..days { trial = trial.advanced(1) }
  trial.standings()
}

// Sends the requests between pauses in one write, and returns all the replies.
fn take_steps(steps: [Step]) -> List<Text> {
  var requests = List<Text>(), replies = List<Text>()
  for at, step in steps {
    match step {
      :compare(id) => requests.push(compare(id.name, comparison_of_step(at)))
      :cancel(id) => requests.push(cancel.replace("long", id.name))
      :pause => replies.append(send("a", replace(edit requests, [])))
    }
  }

  replies + send("a", requests)
}

fn expect_one_ending_each(steps: [Step], replies: [Text]) {
  var refused = 0
  for at, step in steps {
    :compare(id) = step else continue
    own = replies.filter(line => line.contains("step-{at}."))
    if own.is_empty() {
      // Only a comparison that nothing has ended can hold the id.
      expect steps[..at].last_where(
        other => other is :pause or other == step or other == :cancel(id)
      ) == step
      refused += 1
      continue
    }

    last = outcome(id.name, own)
    expect last.rosters == standings_after(last.days, comparison_of_step(at))
    expect last.status is :settled | :out_of_days
      or (last.status is :canceled and steps[at..].has(:cancel(id)))
  }

  expect replies.count(line => line.contains(`"code":"id_in_use"`)) == refused
}

test "each comparison is refused or ends once, however ids are canceled and reused" (steps: Steps)
    with scenarios {
  with_server(() => expect_one_ending_each(steps, take_steps(steps)))
}

test "a cancel that races with a comparison's end leaves the id's next one alone" with scenarios {
  steps: List<Step> = [:compare(:x), :cancel(:x), :compare(:x)]
  with_server(() => expect_one_ending_each(steps, simulate(only: [], () => take_steps(steps))))
}

const backlog_ids = List.filled_by(40, n => "{n}")

// Each gets about 10 KB of replies, and the network holds 64 KB.
fn wordy_requests(ids: [Text]) -> Text {
  comparison = Comparison { ..help_desk(List.filled_by(32, n => n)), max_days: 1 }
  ids.map(id => "{compare(id, comparison)}\n").join("")
}

// Starts comparisons whose replies are more than the network holds, and reads none of them.
fn build_backlog() {
  expect write_bytes_until("a", wordy_requests(backlog_ids), 0s, _ => true).bytes().is_empty()
}

fn read_backlog() -> List<Text> {
  write_bytes_until("a", "", 5s, _ => false).bytes().utf8_lossy().lines().map(line => "{line}")
}

test "a client that is slow to read still gets each last result" with scenarios {
  with_server(() => {
    build_backlog()
    wait(55s)
    lines = read_backlog()
    for id in backlog_ids { expect outcome(id, lines).status is :out_of_days }
  })
}

// Reads 1,000 bytes a second, `step` bytes at a time, until the server closes the connection.
fn read_slowly(socket: net.Conn, step: Size) -> List<Text> {
  var received = List<u8>()
  loop {
    wait(Duration.from_ms(step))
    wanted = received.size + step
    while received.size < wanted {
      read = Net.read(socket, edit received, wanted - received.size)
      if read is :closed { return received.utf8_lossy().lines().map(line => "{line}") }
      expect read is :ok(_)
    }
  }
}

// The server doesn't read while its replies are backed up, so this may wait for a long time.
fn send_all(socket: net.Conn, text: Str) {
  expect Net.write_counted(socket, text, forever) == :sent(text.size)
}

test "a client that reads 1,000 bytes each second gets each last result" with scenarios {
  with_server(() => {
    socket = net.connect("127.0.0.1", scenarios.port)
    socket.add(wordy_requests(backlog_ids))
    lines = read_slowly(socket, 1000)
    for id in backlog_ids { expect outcome(id, lines).status is :out_of_days }
  })
}

// A client's system hides its reading until it has made room for a step, which on Linux is up to
// about 400 KB.
type ReadingStep = Int where 1000 <= it <= 700_000
type BacklogSize = Int where 1 <= it <= 64

test "a client that reads 1,000 bytes a second gets each last result, in steps of any size" (
  step: ReadingStep,
  size: BacklogSize,
) with scenarios {
  ids = List.filled_by(size, n => "{n}")
  with_server(() => {
    socket = net.connect("127.0.0.1", scenarios.port)
    (lines, _) =
      tasks.all(() => read_slowly(socket, step), () => send_all(socket, wordy_requests(ids)))
    for id in ids { expect outcome(id, lines).status is :out_of_days }
  })
}

// Each way in which a client can bring its connection to an end, and the error that it's then sent.
table Exit    | code: Code? {
  silence     | some(:idle)
  half_a_line | some(:idle)
  blank_line  | some(:bad_line)
  long_line   | some(:bad_line)
  half_close  | none
}

fn leave(socket: net.Conn, exit: Exit) {
  match exit {
    :silence => {}
    :half_a_line => send_all(socket, " ")
    :blank_line => send_all(socket, "\n")
    :long_line => send_all(socket, "x".repeat(max_line_size + 1) + "\n")
    :half_close => Net.shutdown(socket)
  }
}

type PauseSeconds = Int where 0 <= it <= 200
type Pauses = List<PauseSeconds> where it.size <= 3

test "a slow reader gets each last result and then the error, whatever it sends" (
  step: ReadingStep,
  size: BacklogSize,
  exit: Exit,
  pauses: Pauses,
) with scenarios {
  ids = List.filled_by(size, n => "{n}")
  with_server(() => {
    socket = net.connect("127.0.0.1", scenarios.port)
    (lines, _) = tasks.all(
      () => read_slowly(socket, step),
      () => {
        send_all(socket, wordy_requests(ids))
        leave(socket, exit)
        if exit is :half_close { return }
        for pause in pauses {
          wait(Duration.from_seconds(pause))
          send_all(socket, "{ping}\n")
        }
      },
    )

    for id in ids {
      expect outcome(id, lines).status is :out_of_days | :disconnected
    }

    expect closing_error(lines) == exit.code
  })
}

test "a client that reads nothing is dropped within 15 minutes" with scenarios {
  with_server(() => {
    build_backlog()
    wait(15m)
    expect read_backlog().count(line => line.contains("out_of_days")) < backlog_ids.size
  })
}

// Returns a connection that the server has ended, and whose client has read nothing. The replies to
// two comparisons fit in the client's system, and those to five only with the server's too.
fn end_while_behind(ids: [Text], exit: Exit) -> net.Conn {
  socket = net.connect("127.0.0.1", scenarios.port)
  send_all(socket, wordy_requests(ids))
  wait(1s)
  leave(socket, exit)
  wait(61s)
  socket
}

test "a client that is behind may go on sending for ten minutes after the end" with scenarios {
  ids = backlog_ids[..each(2, 5)]
  exit = each(Exit.silence, Exit.blank_line)
  with_server(() => {
    socket = end_while_behind(ids, exit)
    for pause in [10m, 1s] {
      wait(pause)
      send_all(socket, "{ping}\n".repeat(10_000))
    }

    lines = read_slowly(socket, 1000)
    for id in ids { expect outcome(id, lines).status is :out_of_days }
    expect closing_error(lines) == exit.code
  })
}

test "a client that reads nothing after the end is dropped within 15 minutes too" with scenarios {
  exit = each(Exit.all)
  with_server(() => {
    socket = end_while_behind(backlog_ids[..5], exit)
    wait(10m)
    expect Net.peek(socket) is :has_input
    if exit is not :half_close { send_all(socket, "{ping}\n") }
    wait(5m - 62s)
    expect Net.peek(socket) is :broken
  })
}

test "a shutdown doesn't wait long for a client that is behind" with scenarios {
  ids = backlog_ids[..each(2, 5, 20)]
  exit = each(Exit.silence, Exit.blank_line, Exit.half_close)
  with_server(() => {
    _socket = end_while_behind(ids, exit)
    since = checkpoint()
    send_sigterm()
    expect since.exit_codes() == [0]
    expect checkpoint().at - since.at <= 4000
  })
}

test "a shutdown loses no result that is backed up" with scenarios {
  with_server(() => {
    build_backlog()
    wait(1s)
    (_, lines) = tasks.all(
      () => send_sigterm(),
      () => {
        wait(500ms)
        read_backlog()
      },
    )

    for id in backlog_ids { expect outcome(id, lines).status is :out_of_days }
    expect lines[lines.size - 1].contains(`"code":"shutdown"`)
  })
}

test "a line with no id closes the connection" with scenarios {
  line = each("hello", "", "[]", `{"type":"ping"}`, `{"type":"ping","id":7}`, `{"id":"a","id":"b"}`)
  with_server(() => {
    reply = write_bytes("a", "{line}\n{ping}\n", 1s)
    expect reply.bytes().starts_with(`{"type":"error","code":"bad_line",`)
    expect not reply.bytes().contains("pong")
    expect reply.is_closed()
  })
}

test "a blank line doesn't cost a running comparison its last result" with scenarios {
  with_server(() => {
    lines = send("a", [compare("long", endless()), ""])
    expect outcome("long", lines).status is :disconnected
    expect lines[lines.size - 1].contains(`"code":"bad_line"`)
  })
}

test "an id's limit counts bytes" with scenarios {
  longest = each("x".repeat(128), "é".repeat(64), "📞".repeat(32))
  with_server(() => {
    expect send("a", [ping_as(longest)]) == [`{"type":"pong","id":"` + longest + `"}`]

    reply = write_bytes("a", ping_as(each("", "{longest}x", "é".repeat(100))) + "\n", 1s)
    expect reply.bytes().starts_with(`{"type":"error","code":"bad_line",`)
    expect reply.is_closed()
  })
}

test "a silent client is told why it's dropped" with scenarios {
  with_server(() => {
    expect send("a", [ping]) == [pong]
    wait(61s)
    expect receive("a")
      == [`{"type":"error","code":"idle","message":"the connection was silent for too long"}`]
  })
}

test "a line that is never finished doesn't hold the connection" with scenarios {
  with_server(() => {
    expect not write_bytes("a", `{"type":`, 1s).is_closed()
    wait(61s)
    expect write_bytes("a", "", 1s).is_closed()
  })
}

test "a shutdown doesn't wait for an idle client" with scenarios {
  with_server(() => {
    expect send("a", [ping]) == [pong]
    since = checkpoint()
    send_sigterm()
    expect since.exit_codes() == [0]
    expect checkpoint().at - since.at < 1000
  })
}
