// What a client is sent for one plain comparison.
import json
import server/scenarios
import /src/request { Comparison }
import /src/samples { help_desk }
import ./client { compare, outcome, reports, rewritten, run, send, with_server }

with scenarios

test "a comparison streams its results until every roster is clear" {
  // A huge roster and a high target make this take two turns.
  var comparison = help_desk([1, 20_000])
  comparison.target.share = 0.95
  with_server(() => {
    stream = reports("q", send("a", [compare("q", comparison)]))
    expect stream.map(report => report.status) == [:running, :running, :settled]
    expect stream.map(report => report.rosters.map(roster => roster.verdict))
      == [[:too_close, :too_close], [:below, :too_close], [:below, :above]]
    expect 0 == stream[0].days < stream[1].days < stream[2].days
    expect stream[1].rosters[0] == stream[2].rosters[0]
  })
}

test "a result has the days and the counts on the wire" {
  with_server(() => {
    expect send("a", [compare("q", Comparison { ..help_desk([3]), max_days: 5 })]) == [
      `{"type":"result","id":"q","status":"running","days":0,"rosters":[`
        + `{"name":"with-3","verdict":"too_close","days":0,`
        + `"calls":{"offered":0,"answered":0,"on_time":0,"hung_up":0,"still_waiting":0}}]}`,
      `{"type":"result","id":"q","status":"out_of_days","days":5,"rosters":[`
        + `{"name":"with-3","verdict":"too_close","days":5,`
        + `"on_time":{"share":0.8239,"low":0.0000,"high":1.0000},`
        + `"calls":{"offered":142,"answered":126,"on_time":117,"hung_up":15,"still_waiting":1}}]}`,
    ]
  })
}

test "the seed picks the callers, and is 1 if it's left out" {
  comparison = Comparison { ..help_desk([3]), max_days: 5, seed: 1 }
  with_server(() => {
    results = [1, 2, -1, 4_294_967_297].map(seed => run(Comparison { ..comparison, seed }))
    expect results.all(report => results.count(other => other == report) == 1)
    expect outcome("q", send("a", [rewritten(comparison, `,"seed":1`, "")])) == results[0]
  })
}
