// The client that the scenes share. A scene runs the real main on a simulated network and clock, so
// a wait takes no time and a race can be repeated.
import format
import json
import net
import server/scenarios { wait, write_bytes }
import /src/evidence { Estimate }
import /src/main
import /src/protocol { Code, Reference, Reply, Request, Submission }
import /src/report { Period, Report, SkillStanding, Standing }
import /src/request { Comparison }

pub fn with_server(scene: fn()) {
  scenarios.run(main.main, settings: ["--listen", "127.0.0.1:8090"], scene)
}

// Writing requests

pub const ping = `{"type":"ping","id":"p"}`
pub const pong = `{"type":"pong","id":"p"}`

pub fn compare(id: Str, take comparison: Comparison) -> Text {
  json.encode(Request.compare(Submission { id, comparison: format.Flat(comparison) }))
}

pub fn cancel(id: Str) -> Text { json.encode(Request.cancel(Reference { id })) }

// Requests are built as typed values. This is for what those can't hold, such as a number that's
// out of range or a repeated field: it changes that part of the request's JSON.
pub fn rewritten(comparison: Comparison, part: Str, replacement: Str) -> Text {
  request = compare("q", comparison)
  expect request.contains(part)
  request.replace(part, replacement)
}

// Talking to the server

// Sends lines on the named connection, which stays open, and returns the lines that come back.
pub fn send(connection: Str, lines: [Text]) -> List<Text> {
  lines_of(write_bytes(connection, lines.map(line => "{line}\n").join(""), 1s).bytes())
}

pub fn run(comparison: Comparison) -> Report { outcome("q", send("a", [compare("q", comparison)])) }

// Using a bare socket, which reads only when a test says so

pub fn connect() -> net.Conn { net.connect("127.0.0.1", scenarios.port) }

// The server doesn't read while its replies are backed up, so this may wait for a long time.
pub fn send_all(socket: net.Conn, text: Str) {
  expect Net.write_counted(socket, text, forever) == :sent(text.size)
}

// Reads `step` bytes after each pause, until the server closes the connection.
pub fn read_to_end(socket: net.Conn, step: Size = 64 << 10, pause: Duration = 0s) -> List<Text> {
  var received = List<u8>()
  loop {
    wait(pause)
    wanted = received.size + step
    while received.size < wanted {
      read = Net.read(socket, edit received, wanted - received.size)
      if read is :closed { return lines_of(received) }
      expect read is :ok(_)
    }
  }
}

// Reading replies

pub fn lines_of(bytes: [u8]) -> List<Text> { bytes.utf8_lossy().lines().map(line => "{line}") }

pub fn reports(id: Str, lines: [Text]) -> List<Report> {
  lines.filter_map(line => {
    if json.decode<Reply>(line) is :result(report) and report.id == id { report } else { none }
  })
}

// Returns a comparison's last report, after checking that it ended once, and at its end.
pub fn outcome(id: Str, lines: [Text]) -> Report {
  stream = reports(id, lines)
  expect stream.find_where(report => report.status is not :running) == stream.size - 1
  expect stream.map(report => report.days).is_sorted()
  stream[stream.size - 1]
}

pub fn closing_error(lines: [Text]) -> Code? {
  if json.decode<Reply>(try lines.last()) is :error(problem) { problem.code } else { none }
}

pub fn skills_of(roster: Standing) -> List<SkillStanding> {
  (roster.skills else panic("the result is by skill")).value
}

pub fn periods_of(skill: SkillStanding) -> List<Period> {
  skill.periods else panic("the result has periods")
}

pub fn is_about(estimate: Estimate?, share: F64) -> Bool {
  estimate is some(range) and (F64(range.share) - share).abs() < 0.015
}
