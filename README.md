# Support Staffing Trials

This server is for account managers who have to quote how many agents a client's phone lines will need. Their tool sends it a forecast of the calls, several rosters, and a target such as "80% of calls answered within 20 seconds". The server says which rosters meet the target.

It does that by simulating days of arrivals, waiting and hang-ups. Every roster faces the same callers, and the results stream back over TCP. A roster stops once it's clearly above or below the target, and the close ones keep running.

## Your first quote

You need `stet` and Python 3. In this folder, build the server and start it:

    stet build
    tmp/main --listen 127.0.0.1:9000

[examples/morning.json](examples/morning.json) has four hours of billing and tech calls, a target of 80% in 20 seconds, and three rosters. `lean` has 8 agents, `generous` has 15, and `peak cover` has 9, with 3 more for the two busiest hours. Send it from another terminal:

    python3 examples/ask.py 9000 examples/morning.json

Each line that it prints is a result so far, and the last line is the answer. It's shown here with only its first roster:

```json
{"type":"result","id":"acme","status":"settled","days":318,"rosters":[
  {"name":"lean","verdict":"below","days":20,
   "on_time":{"share":0.5623,"low":0.2750,"high":0.7909},
   "calls":{"offered":9594,"answered":7713,"on_time":5395,"hung_up":1868,"still_waiting":13}}]}
```

`lean` answers 56% of its calls on time, and is found to be `below` the target after 20 simulated days. `generous` is `above` it after 50 days. `peak cover` is closer, at 82%, so it takes 318 days to be found `above`. It's the smallest of the three that meets the target, so it's the one to quote.

## Refining a quote

### Targets for skills, and parts of the day

The first quote has one share for all callers, which can hide a skill that is badly served. [examples/by-skill.json](examples/by-skill.json) is the same morning, with a target for `tech` and the day cut in two:

```json
"skill_targets": [{"skill": "tech", "share": 0.8, "within_seconds": 20}],
"period_minutes": 120
```

Run it the same way:

    python3 examples/ask.py 9000 examples/by-skill.json

Now `peak cover` is `below` after 42 days. It answers 82% of all calls on time, but 71% of those for `tech`, and only 63% of them from minute 120 on. This is the entry for `tech` in its `skills`:

```json
{"skill":"tech","verdict":"below",
 "on_time":{"share":0.7104,"low":0.5357,"high":0.7995},
 "calls":{"offered":5176,"answered":4721,"on_time":3677,"hung_up":445,"still_waiting":10},
 "periods":[
  {"start_minute":0,"share":0.8073,
   "calls":{"offered":2314,"answered":2187,"on_time":1868,"hung_up":127,"still_waiting":0}},
  {"start_minute":120,"share":0.6321,
   "calls":{"offered":2862,"answered":2534,"on_time":1809,"hung_up":318,"still_waiting":10}}]}
```

### A headcount for each interval

If your planning tool gives a headcount for each interval, enter it as `headcounts`. Don't enter it as back-to-back shifts: separate shifts are different people, who start free while the last ones finish their calls, so 18 agents can pass a target that needs 22. [examples/headcounts.json](examples/headcounts.json) is the first morning again, with rosters like this one:

```json
{"name": "peak cover", "headcounts": [
  {"team": "clerks", "agents": [4, 4, 4, 4]},
  {"team": "seniors", "agents": [5, 8, 8, 5]}
]}
```

It gets the same last result as the first example:

    python3 examples/ask.py 9000 examples/headcounts.json

### Forecast the whole day

Each day starts with every agent free and nobody waiting, since the server can't know what came before the forecast. So a forecast of the peak alone gives too few agents. Take 60 calls in each 15 minutes, with 300 seconds of handle time, 120 of patience and a target of 80% in 20 seconds. Sent one such interval, the server passes 19 agents at 86%. On the same calls all day they get 65%, and it takes 22. Send the whole day, and read the peak by `period_minutes`.

[NOTES.md](NOTES.md) has the rest of how callers and agents are modeled.

## Running the server

The server saves nothing, and has no sign-in or TLS, so keep it on a network that you trust.

It needs one option, `--listen HOST:PORT`. It exits with 2 if that's missing or isn't an address, and with 1 if it can't listen there, as when the port is in use.

To stop it, send it SIGTERM or SIGINT (Ctrl-C). Each running comparison then ends as `shutdown` with its results so far, the `shutdown` error follows, and the server exits with 0.

## Protocol

Each message is one line of JSON that ends in a newline, or in a carriage return and a newline. A request may have at most 1 MiB before that, but a result that has `skills` may be longer, so allow for 4 MiB. A request has a `type`, and an `id` of your choosing that its replies repeat. Ids and names are texts of 1 to 128 bytes. A connection may run 64 comparisons at once. Their replies are interleaved, so keep reading while you send.

| Request | Replies |
|-|-|
| `{"type":"compare","id":"a",…}` | A `result` at once, and more as the work goes on |
| `{"type":"cancel","id":"a"}` | That comparison's last `result` |
| `{"type":"ping","id":"b"}` | `{"type":"pong","id":"b"}` |

### A comparison

| Field | Meaning |
|-|-|
| `forecast` | `interval_minutes`, and the `demand` for up to 64 skills. Each has its expected `calls` in each interval, and its mean `handle_seconds` and `patience_seconds`. The intervals make up the day, which may have up to 24 hours and 250,000 calls |
| `teams` | Up to 64 kinds of agent, each with a `name` and its `skills` |
| `rosters` | Up to 32, each with a `name`, and `shifts`, `headcounts` or both |
| `target` | The `share` of callers to answer `within_seconds`. It's between 0 and 1, with up to four decimal places |
| `skill_targets` | Optional. A list, which may be empty, of a `skill` with its own `share` and `within_seconds`. Those have the limits of `target`, which still covers all callers. A skill may have one target, and must have calls in the forecast |
| `period_minutes` | Optional. Cuts the day into periods of 1 to 1,440 minutes from opening, of which the last may be shorter. Rosters times skills times periods may be at most 10,000 |
| `max_days` | When to give up on close rosters: 2,000 by default, and at most 100,000 |
| `seed` | Picks the callers. It's 1 by default, so the same request gets the same answer |

A `patience_seconds` of 0 is refused as `invalid`. Use 86400 for callers who never hang up, or 0.001 for those who never wait.

### A roster

| Field | Meaning |
|-|-|
| `shifts` | A list of up to 2,000. A shift has a `team`, a number of `agents`, and a `start_minute` and `end_minute` that count from opening |
| `headcounts` | A list, which may be empty, with at most one entry for each team. An entry has the `team`, and in `agents` a whole number from 0 to 20,000 for each of the forecast's intervals |

A headcount describes the same people all day, and the shifts' agents are extra people, even in the same team. In an interval whose number is n, agents 1 to n are on duty. Nothing happens to one who stays on duty when the interval changes. One who goes off finishes their call, as at the end of a shift. One who comes on is free at once, unless they're still on a call from before.

A roster may have 20,000 agents. That counts its shifts' agents, each headcount's first number, and every rise from one interval to the next.

### A result

`days` is the number of days simulated so far, and each roster also has the `days` that it ran for. Its `verdict` is `above`, `below` or `too_close`. `on_time` has the share of all its callers who were answered on time, and a 99% range for that share in the long run. It's left out until somebody has called. A roster gets its verdict when the whole range clears the target.

With `skill_targets` or `period_minutes`, each roster also has an `overall_verdict`, for `target` alone, and `skills`, with an entry for each skill in the forecast's order:

| Field | Meaning |
|-|-|
| `skill` | Its name |
| `calls`, `on_time` | As for the roster, over the roster's days. A call is on time by the skill's own `within_seconds`, or by `target`'s if it has none. The roster's own numbers always use `target`'s |
| `verdict` | Only for a skill that has a target |
| `periods` | Only with `period_minutes`, and only in the last result, whatever its status. Each has its `start_minute`, its `calls`, and their on-time `share` unless nobody called. A caller belongs to the period in which they arrived |

The roster's `verdict` is then `below` if any of its targets is, `above` if all of them are, and otherwise `too_close`. The 99% is for all of a roster's targets together, so each skill target widens its ranges. A roster that misses no call clears 99% in 710 days with no skill targets, about 820 with one, and about 1,370 with 64.

Any `status` but `running` marks a comparison's last result:

| Status | Why it ended |
|-|-|
| `settled` | Every roster is `above` or `below` |
| `out_of_days` | Some were still too close after `max_days` |
| `canceled`, `shutdown`, `failed` | You canceled it, the server is shutting down, or the work broke, as when memory runs out. It has the results so far |
| `disconnected` | The server is closing your connection, and the error that follows says why. It has the results so far |

### An error

An error has the `type` `error`, a `code` and a `message`. One with an `id` refuses just that request, and never ends a running comparison. Its code is `invalid`, `id_in_use`, `not_running` or `busy`. One without an `id` closes the connection, and its code is `bad_line`, `idle`, `full` or `shutdown`.

A connection whose first line is an HTTP request, such as `GET / HTTP/1.1`, is closed with no reply, so that a web page can't use the server. After any request, even a `ping`, the same line gets a `bad_line`.

### Reading slowly

To get every last result, a client has to do three things:

1. **Read at least 1,000 bytes a second.** A client that does is never dropped for its reading, unless its buffer is too large.
2. **Keep reading while it sends.** While replies are backed up, further requests wait unread, so a long write may not finish until the client reads.
3. **Keep its receive buffer under about 5 MB.** Linux may grow one past that while a client reads large results quickly. If the client may then slow down, it should fix the buffer's size with `SO_RCVBUF`, or else read at least 200 bytes a second for each MB.

A slow reader may miss some progress. Replies arrive in the order that they were sent, so it gets older progress first, even ahead of a cancel's answer.

When replies are backed up, the server waits 13 minutes for a sign of reading. A client that reads nothing is dropped within 15 minutes, with a reset, and its comparisons stop. A very large buffer can hide a slow client's reading for longer than the server waits, and then that client is dropped too.

When the server ends a connection as `idle` or for a `bad_line`, a client that goes on reading gets every last result, then the error, and right after it the connection's end. Whatever it has sent since gets no answer, and costs it no result. These limits apply:

- The server waits for as long as the client keeps taking replies, with the same 13 minutes for a sign of reading.
- Once the client's system has them all, the client has another 13 minutes to read them, unless the server is full and needs the place. A line that it sends after that may cause a reset.

A shutdown cuts all of the waits in this section to about three seconds.

## Speed and memory

On a four-core machine, ten close rosters for 9,600 calls a day took about a second. The largest comparison that's allowed took 1.6 s for each simulated day, and 25 MB. Counting by skill and period added under a tenth to either time. On lines that busy, a headcount took up to about a tenth longer than one shift of its size. A roster that has its verdict costs only the time to report it. Each comparison uses one core, and when there are more comparisons than cores they take turns.

Give the server at least 128 MB, and 3 MB more for each client that sends or gets lines of about 1 MiB. It uses `STET_MEMORY` or its container's limit, keeps a quarter of that for simulating, and refuses a comparison as `busy` when the rest is short. With less, it may run out while reading a request, which resets that connection.

The largest results take about 5 ms each to send, so a shutdown has time for a few hundred of them. A connection that is still owed some after three seconds is reset.

## What's proved and what's tested

The proofs cover checking a request, simulating it, and making its results. Reading and writing JSON, and the tasks that pass work and results between those steps, are only tested. Each item says what's proved, and then where that proof stops.

- **Your request.** What's simulated has the forecast, teams, rosters, targets and settings that you sent. Once it has been read, it passes its checks exactly when all of these hold:
  - No name is repeated, and every team and skill that it names exists.
  - Each roster has `shifts` or `headcounts`, and at most 20,000 agents.
  - Each shift fits the day. Each headcount has a number for each interval, and is its team's only one in that roster.
  - Each skill target is for a different skill, which has calls.
  - The result would have at most 10,000 periods.
- **The same callers.** Each day, every roster that is still too close meets the same callers, and the others stay as they were. A roster's numbers are those that it would get alone. Over the same days, its own counts are the same with and without skill targets and periods. It's only tested that the callers follow your forecast, and change with the day and the seed.
- **Counting.** Every caller is counted once, as answered, hung up or still waiting at closing time. A call is on time if it's answered within your `within_seconds`. The share is on-time calls out of all calls, to four places.
- **Skills and periods.** The periods cover the day, in order. Each has the counts and the share for exactly its skill's callers who arrived in it, using that skill's seconds. A skill's periods add up to its counts, and a roster's skills add up to the roster's. For on-time calls, the skills need only add up when all use the same seconds.
- **Agents.** A call is only answered by a team that has its skill, and within the caller's patience. Each team's calls can be shared among its agents so that nobody takes two at a time or picks one up off duty, and a caller only waits or hangs up while every skilled agent on duty is busy with an earlier caller. That covers both shifts and headcounts. Which of several free agents gets a call is only tested, and so is the rule that a steady headcount gives the results of one all-day shift.
- **Verdicts.** A target is `above` or `below` exactly when its range clears it, and never when the counted share says otherwise. A roster is `above` exactly when all of its targets are, and `below` exactly when any is. It runs every day until it has its verdict, and never past `max_days`. The range's width is only tested, both that it's wide enough and that it narrows enough to give a verdict.
- **Results.** Each has the comparison's days, and each roster's own days, counts, range and verdict. It has `skills` and `periods` as described above, and is `settled` exactly when every roster has a verdict.
- **Ending once.** No two of a connection's comparisons share an id. Progress, a cancel or a failure changes only the comparison that it's for, and a shutdown ends all that are running. One that is stopped keeps its results so far. Its last result never changes, and is kept until it's taken for sending, which happens once. It's only tested that the work stops, and that the result reaches you before the connection closes, even if you read slowly and go on sending.

The 99% is an approximation, and is for each roster separately, so a wrong verdict is likelier among many close rosters. In the tests, a roster's ranges miss a true share in at most 1 run of 100. Those include quiet lines, all-or-nothing days and up to 65 targets, but most run for 500 days or fewer. Whole days are also tested against queueing theory.

The proofs don't rule out a panic or running out of memory. While simulating, either ends that comparison as `failed`, which is tested for memory. It's only tested that an overloaded server says `busy` or `full`, and keeps the work that it has accepted.

A request's other limits are checked as it's read, and each result is checked at run time to have its own comparison's id. The exit codes, the handling of signals and the time limits are only tested.

## Running the checks

The first of these commands proves the claims. The second runs the tests in src/, and then the scripts in test/, which use the built server. Together they take about three minutes.

    stet prove --thorough
    stet test --thorough --scripts

The scripts in slow/ wait out the real time limits, so those commands leave them out. They take about 20 minutes in all, and need a free port:

    stet build
    PROGRAM=tmp/main PORT=9001 python3 slow/silence.py
    PROGRAM=tmp/main PORT=9001 python3 slow/steady_readers.py
    PROGRAM=tmp/main PORT=9001 python3 slow/stopped_reader.py

A script in test/ can be run the same way. Add `-k WORD` to run only the cases that have that word in their names.
