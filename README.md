# Support Staffing Trials

A TCP server that tells you which support rosters meet a target such as "80% of calls answered within 20 seconds". It simulates days of arrivals, waiting and hang-ups, plays every roster against the same callers, and streams the results. A roster stops once it's clearly above or below the target, and the close ones keep running.

## Run it

    stet build
    tmp/main --listen 127.0.0.1:9000

Then, in another terminal, compare the three rosters in [examples/morning.json](examples/morning.json):

    python3 examples/ask.py 9000 examples/morning.json

`lean` is found to be below the target after 16 days and `generous` above it after 37, while `peak cover` takes 223. The last reply is one line, shown here with only its first roster:

```json
{"type":"result","id":"acme","status":"settled","days":223,"rosters":[
  {"name":"lean","verdict":"below","days":16,
   "on_time":{"share":0.5702,"low":0.2932,"high":0.7855},
   "calls":{"offered":7692,"answered":6232,"on_time":4386,"hung_up":1452,"still_waiting":8}}]}
```

The server saves nothing, and has no sign-in or TLS, so keep it on a network that you trust.

## Protocol

Each message is one line of JSON that ends in a newline, of at most 1 MiB. A request has a `type`, and an `id` of your choosing that its replies repeat. Ids and names are texts of 1 to 128 bytes. A connection may run 64 comparisons at once. Their replies are interleaved, so keep reading while you send.

| Request | Replies |
|-|-|
| `{"type":"compare","id":"a",…}` | A `result` at once, and more as the work goes on |
| `{"type":"cancel","id":"a"}` | That comparison's last `result` |
| `{"type":"ping","id":"b"}` | `{"type":"pong","id":"b"}` |

### A comparison

| Field | Meaning |
|-|-|
| `forecast` | `interval_minutes`, and the `demand` for up to 64 skills. Each has its expected `calls` in each interval, and its mean `handle_seconds` and `patience_seconds`. The intervals make up the day, which may have up to 24 hours and 250,000 calls |
| `teams` | Up to 64 kinds of agent, each with a `name` and its `skills` |
| `rosters` | Up to 32, each with a `name`, and up to 2,000 `shifts` with 20,000 agents in all. A shift has a `team`, a number of `agents`, and a `start_minute` and `end_minute` that count from opening |
| `target` | The `share` of callers to answer `within_seconds`. It's between 0 and 1, with up to four decimal places |
| `max_days` | When to give up on close rosters: 2,000 by default, and at most 100,000 |
| `seed` | Picks the callers. It's 1 by default, so the same request gets the same answer |

### A result

`days` is the number of days simulated so far, and each roster also has the `days` that it ran for. Its `verdict` is `above`, `below` or `too_close`. `on_time` has the share of all its callers who were answered on time, and a 99% range for that share in the long run. It's left out until somebody has called. A roster gets its verdict when the whole range clears the target.

Any `status` but `running` marks a comparison's last result:

| Status | Why it ended |
|-|-|
| `settled` | Every roster is above or below the target |
| `out_of_days` | Some were still too close after `max_days` |
| `canceled`, `shutdown`, `failed` | You canceled it, the server got SIGTERM, or the work broke, as when memory runs out. It has the results so far |

### An error

An error has the `type` `error`, a `code` and a `message`. One with an `id` refuses just that request, and never ends a running comparison. Its code is `invalid`, `id_in_use`, `not_running` or `busy`. One without an `id` closes the connection, and its code is `bad_line`, `idle`, `full` or `shutdown`.

[NOTES.md](NOTES.md) says how calls are modeled, and which questions are open.

## Speed

On a four-core machine, ten close rosters for 9,600 calls a day took about a second. The largest comparison that's allowed took 1.6 s for each simulated day, and 25 MB. Each comparison uses one core, and when there are more comparisons than cores they take turns.

## What's proved and what's tested

Proved:

- Each simulated day gives the same callers to every roster that is still too close, and leaves the others as they were. No roster misses a day unless it has its verdict.
- Every caller gets one outcome and is counted under it, so answered, hung up and still waiting add up to the calls offered.
- A call is only answered by a team that you gave its skill, and before the caller's patience runs out.
- Each report is made with the comparison's days, and with each roster's own days, counts, range and verdict.
- A roster is `above` or `below` exactly when its range clears the target, and never when its counted share says otherwise.
- A progress update changes no other call, and none that has ended.

Only tested:

- That agents take one call at a time, during their shifts and in the right order. Routing is compared with a tick-by-tick model, and whole days with queueing theory.
- That the callers follow the forecast, and that a roster's result doesn't depend on the other rosters or on other calls.
- That the range is wide enough. The 99% is an approximation, and is for each roster separately. In the tests, a roster that is exactly on target gets a verdict in at most 1 run of 100.
- The protocol: reading and writing JSON, concurrent calls, and ending each comparison once, also at a cancel or a shutdown.

The limits on a request are checked at run time, as it's read.
