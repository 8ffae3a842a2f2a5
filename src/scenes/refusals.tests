// Requests that are refused as `invalid`, and the limits that they're over.
import server/scenarios
import /src/samples { help_desk }
import ./client { expect_invalid, ping, pong, rewritten, send, with_server }

with scenarios

test "a bad request is refused by its id, and the connection carries on" {
  with_server(() => {
    expect send("a", [`{"type":"ping","id":"x","loud":true}`, ping]) == [
      `{"type":"error","id":"x","code":"invalid",`
        + `"message":"\"loud\": line 1: the name at column 25 isn't allowed here"}`,
      pong,
    ]
  })
}

test "a mistake in a comparison is explained" {
  (right, wrong, reason) = each(
    (`"agents":3`, `"agents":-1`, "rosters[0].shifts[0].agents"),
    (`"share":0.8000`, `"share":80`, "target.share"),
    (`"max_days":2000`, `"max_days":0`, "max_days"),
    (`"max_days"`, `"maxdays"`, "maxdays"),
    (`"team":"desk"`, `"team":"dusk"`, "there is no team dusk"),
  )
  with_server(() => expect_invalid(rewritten(help_desk([3]), right, wrong), reason))
}

test "a request that repeats a field is refused by its id" {
  field = each(`"seed":1`, `"agents":3`, `"type":"compare"`)
  with_server(() => expect_invalid(rewritten(help_desk([3]), field, "{field},{field}"), "twice"))
}
