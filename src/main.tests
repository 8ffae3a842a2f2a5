// These tests run the real main on a simulated network and clock, so a wait takes no time and a
// race can be repeated.
import server/scenarios { checkpoint, send_sigterm, wait, write_bytes }

fn with_server(scenario: fn()) {
  scenarios.run(main, settings: ["--listen", "127.0.0.1:8090"], scenario)
}

// Sends lines on the named connection, which stays open, and returns the lines that come back.
fn send(connection: Str, lines: [Text]) -> List<Text> {
  reply = write_bytes(connection, lines.map(line => "{line}\n").join(""), 1s)
  reply.bytes().utf8_lossy().lines().map(line => "{line}")
}

fn receive(connection: Str) -> List<Text> { send(connection, []) }

const ping = `{"type":"ping","id":"p"}`
const pong = `{"type":"pong","id":"p"}`

test "a bad request is refused by its id, and the connection carries on" with scenarios {
  with_server(() => {
    expect send("a", [`{"type":"ping","id":"x","loud":true}`, ping]) == [
      `{"type":"error","id":"x","code":"invalid","message":"\"loud\": isn't allowed here"}`,
      pong,
    ]
  })
}

test "a line with no id closes the connection" with scenarios {
  line = each("hello", "", "[]", `{"type":"ping"}`, `{"type":"ping","id":7}`)
  with_server(() => {
    reply = write_bytes("a", "{line}\n{ping}\n", 1s)
    expect reply.bytes().starts_with(`{"type":"error","code":"bad_line",`)
    expect not reply.bytes().contains("pong")
    expect reply.is_closed()
  })
}

test "a silent client is told why it's dropped" with scenarios {
  with_server(() => {
    expect send("a", [ping]) == [pong]
    wait(61s)
    expect receive("a")
      == [`{"type":"error","code":"idle","message":"the connection was silent for too long"}`]
  })
}

test "a shutdown doesn't wait for an idle client" with scenarios {
  with_server(() => {
    expect send("a", [ping]) == [pong]
    since = checkpoint()
    send_sigterm()
    expect since.exit_codes() == [0]
    expect checkpoint().at - since.at < 1000
  })
}
