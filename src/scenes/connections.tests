// How lines are read, and which lines and silences end a connection.
import json
import server/scenarios { wait, write_bytes }
import /src/samples { endless }
import ./client { closing_error, compare, outcome, ping, pong, send, with_server }

with scenarios

// The id may be one that a request's type can't hold.
fn ping_as(id: Str) -> Text { json.object().put("type", "ping").put("id", id).finish() }

// The line closes the connection, and a request that follows it gets no answer.
fn expect_bad_line(line: Str) {
  reply = write_bytes("a", "{line}\n{ping}\n", 1s)
  expect reply.bytes().starts_with(`{"type":"error","code":"bad_line",`)
  expect not reply.bytes().contains("pong")
  expect reply.is_closed()
}

test "a line with no id closes the connection" {
  line = each("hello", "", "[]", `{"type":"ping"}`, `{"type":"ping","id":7}`, `{"id":"a","id":"b"}`)
  with_server(() => expect_bad_line(line))
}

test "an id's limit counts bytes" {
  longest = each("x".repeat(128), "é".repeat(64), "📞".repeat(32))
  with_server(() => {
    expect send("a", [ping_as(longest)]) == [`{"type":"pong","id":"` + longest + `"}`]
    expect_bad_line(ping_as(each("", "{longest}x", "é".repeat(100))))
  })
}

test "a blank line doesn't cost a running comparison its last result" {
  with_server(() => {
    lines = send("a", [compare("long", endless()), ""])
    expect outcome("long", lines).status is :disconnected
    expect closing_error(lines) == :bad_line
  })
}

test "a silent client is told why it's dropped" {
  with_server(() => {
    expect send("a", [ping]) == [pong]
    wait(61s)
    expect send("a", [])
      == [`{"type":"error","code":"idle","message":"the connection was silent for too long"}`]
  })
}

test "a line that is never finished doesn't hold the connection" {
  with_server(() => {
    expect not write_bytes("a", `{"type":`, 1s).is_closed()
    wait(61s)
    expect write_bytes("a", "", 1s).is_closed()
  })
}
