// How the server starts and stops. The scenes on what it does in between are in scenes/.
import server/scenarios { checkpoint, send_sigterm }
import ./scenes/client { ping, pong, send, with_server }

with scenarios

test "a shutdown doesn't wait for an idle client" {
  with_server(() => {
    expect send("a", [ping]) == [pong]
    since = checkpoint()
    send_sigterm()
    expect since.exit_codes() == [0]
    expect checkpoint().at - since.at < 1000
  })
}
