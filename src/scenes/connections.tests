// How lines are read, and which lines and silences end a connection.
import json
import server/scenarios { wait, write_bytes }
import /src/samples { endless, morning }
import ./client {
  closing_error, compare, connect, outcome, ping, pong, read_to_end, reports, send, send_all,
  with_server,
}

with scenarios

// The id may be one that a request's type can't hold.
fn ping_as(id: Str) -> Text { json.object().put("type", "ping").put("id", id).finish() }

// The line closes the connection, and a request that follows it gets no answer.
fn expect_bad_line(line: Str) {
  reply = write_bytes("a", "{line}\n{ping}\n", 1s)
  expect reply.bytes().starts_with(`{"type":"error","code":"bad_line",`)
  expect not reply.bytes().contains("pong")
  expect reply.is_closed()
}

test "a line may end with a carriage return" {
  with_server(() => { expect send("a", ["{ping}\r"]) == [pong] })
}

test "a line may have 1 MiB, and no more" {
  with_server(() => {
    expect send("a", [ping.pad_end(1_048_576)]) == [pong]
    expect_bad_line(ping.pad_end(1_048_577))
  })
}

test "a client that stops sending gets its results, but no answer to an unfinished line" {
  with_server(() => {
    socket = connect()
    send_all(socket, "{compare("q", morning())}\n{ping}")
    Net.shutdown(socket)

    lines = read_to_end(socket)
    last = outcome("q", lines)
    expect last.status is :settled and last.days == 318
    expect reports("q", lines).size == lines.size
  })
}

test "a connection that begins as HTTP gets no reply, and later that's a bad line" {
  with_server(() => {
    reply = write_bytes("browser", "GET / HTTP/1.1" + each("\n", "\r\n"), 1s)
    expect reply.bytes().is_empty() and reply.is_closed()

    expect send("a", [ping]) == [pong]
    expect_bad_line("GET / HTTP/1.1")
  })
}

test "a line with no id closes the connection" {
  line = each("hello", "", "[]", `{"type":"ping"}`, `{"type":"ping","id":7}`, `{"id":"a","id":"b"}`)
  with_server(() => expect_bad_line(line))
}

test "an id's limit counts bytes" {
  longest = each("x".repeat(128), "é".repeat(64), "📞".repeat(32))
  with_server(() => {
    expect send("a", [ping_as(longest)]) == [`{"type":"pong","id":"` + longest + `"}`]
    expect_bad_line(ping_as(each("", "{longest}x", "é".repeat(100))))
  })
}

test "a blank line doesn't cost a running comparison its last result" {
  with_server(() => {
    lines = send("a", [compare("long", endless()), ""])
    expect outcome("long", lines).status is :disconnected
    expect closing_error(lines) == :bad_line
  })
}

test "a silent client is told why it's dropped" {
  with_server(() => {
    expect send("a", [ping]) == [pong]
    wait(61s)
    expect send("a", [])
      == [`{"type":"error","code":"idle","message":"the connection was silent for too long"}`]
  })
}

test "a line that is never finished doesn't hold the connection" {
  with_server(() => {
    expect not write_bytes("a", `{"type":`, 1s).is_closed()
    wait(61s)
    expect write_bytes("a", "", 1s).is_closed()
  })
}
