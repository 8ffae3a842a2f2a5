# Reviews

## 2027-01-08, after headcounts (1714aac)

One bug, in delivering results. I found no wrong count or verdict.

### Bug: a slow reader that sends another request can lose its last results

- **Input.** On one connection, send examples/morning.json 64 times, with ids `0` to `63` and `"period_minutes":30`. Read the replies a line at a time, and pause for 2 or 3 seconds after each `settled` one, as a tool that saves them would. After 70 seconds, send one `ping`, and go on reading.
- **Right answer.** All 64 last results, and then a `pong` or the `idle` error. NOTES.md says that a client that reads slowly "may miss some progress, but not a comparison's last result". This one never stops reading for more than 3 seconds.
- **What it did.** In 6 runs of 14, the client got 36 or 37 last results, and then the connection was reset, with no error line. The other 8 got all 64, and so did all 4 runs with no `ping`.
- **A quicker case.** Start 8 of `ENDLESS` from test/support/harness.py, and read nothing. After half a second send a blank line, after 4 more send a `ping`, and then read. The client gets some progress and a reset, but none of the 8 `disconnected` results, nor the `bad_line`. Without the `ping` it gets them all.

### For the owner to decide

These follow the documented rules, but could mislead a quote. Unless it says otherwise, each uses 32 intervals of 15 minutes with 60 calls each, 300 seconds of handle time, 120 of patience, and a target of 80% in 20 seconds. That needs 22 agents.

1. **A short forecast comes out short,** because each day starts with every agent free and nobody waiting. Sent only one of those intervals, as someone sizing the peak might, it has 19 agents `above` at 86%. All day they get 65%. README.md doesn't warn of this.
2. **Back-to-back shifts are still accepted without a warning.** 18 agents are `above` at 81% as 32 shifts, and `below` at 59% as a headcount.
3. **A jagged headcount gets free work,** since agents finish their calls off duty. With one-minute intervals of 4 calls and a target of 60 seconds, `[22,0,22,0,…]` is `above` at 82%, and a steady 11, which is the same hours, gets 30%. At 15 minutes I saw no gain: `[26,14,…]` gets 69%, and a steady 20 gets 72%.
4. **A `patience_seconds` of 0 means hanging up at once,** though a user may mean "never". Then 19 agents are `above`, where callers who wait a day need 25.
5. **There's no allowance for a low forecast.** With 5% more calls, the 22 agents are `below` at 77%.

### Also noticed

- A headcount of `4.0` is refused, with a clear message. A planning tool that rounds in floating point may write its numbers that way.
- Rosters that have their verdict still take time. With 64 skill targets and 100,000 quiet days, one close roster took 2.4 s alone, and 35 s beside 31 empty ones.

### What I tried

- **Counts.** 600 random comparisons, with shifts, headcounts, skill targets and periods, against a separate event-by-event model that was given the same 756,876 calls. Every count agreed. The model has a returning agent finish their call first, as NOTES.md's open question does.
- **Ranges.** Four quiet or lopsided lines that were on target got a verdict for at most 5 seeds of 1,500. I also worked out the range's formula exactly for one caller a day, up to 65 targets and 20,000 days. The chance that any range misses was at most 0.9%.
- **Input.** About 90 odd requests: the ticket's refusals, the edges of limits, repeated fields, odd text and numbers, lines of 1 MiB, and a reply sent back as a request.
- **Connections.** Eight clients at once that cancel and reuse ids, a stranger's cancel, a 65th comparison, a client that vanishes, and SIGTERM and SIGINT while busy. A shutdown delivered all of 1,024 large results.
- **Size.** The largest forecasts and headcounts took at most 2 s a day and 28 MB, and the longest result that I made was 3.1 MB. 400 cancels on a 128 MB server didn't harm another client's comparison.

## 2027-01-08, a second look (0fa5826)

One more bug in delivering results. I found no wrong count or verdict.

### Bug: a client that reads steadily but slowly is dropped, and loses its results

Unlike the bug above, this client sends nothing after its comparisons.

- **Input.** On one connection, send examples/morning.json 64 times, with ids `0` to `63` and `"period_minutes":30`. Then read one line each second. I used `Client` from test/support/harness.py.
- **Right answer.** All 64 last results. NOTES.md says that a client that reads slowly "may miss some progress, but not a comparison's last result", and drops one that "reads nothing for 60 seconds". This one never pauses for more than a second.
- **What it did.** In 5 runs of 6, the client got 7 last results, and after 71 seconds the connection was reset, with no error line. The server logged that the peer "didn't read anything for 60000 ms". At two lines a second, or with no pause, the client got all 64.
- **One comparison is enough.** One skill has 48 intervals of 15 minutes with 2,000 calls each, 300 seconds of handle time and 120 of patience. There are 32 rosters with steady headcounts of 700 to 731, and the target is 99% in 20 seconds. Read one line every 5 seconds, as a progress display might. In both runs, the client got 21 lines of progress and then a reset, and no last result. With no pause it got the last result in two minutes.

### For the owner to decide

1. **A slow reader sees old progress, and waits for its cancel.** With four of that last comparison, read at one line a second, a cancel sent after 20 seconds was answered 63 seconds later. The client was reading about day 5 when it canceled, and the result had 158 days.
2. **A quick comparison waits behind its connection's long ones.** Beside 63 comparisons of 240,000 calls a day, the morning took 6 s on the same connection, and 0.02 s on another. With eight such connections, it took 48 s on one of them, and 2.5 s on another.
3. **A rare skill's target can take nearly all of the default days.** With 0.02 calls a day and a target of 80%, a roster that answered all of them on time took 1,933 days to be `above`. NOTES.md warns of this only for very high targets.

### What I tried

- **The callers themselves.** Five forecasts against a separate simulation with its own random numbers, including fractions of a call, empty intervals, calls of under a second and waits of hours. The on-time and hang-up shares agreed to within 0.3 of a point. Over 1,500 seeds, the daily totals had a Poisson mean and variance, and neighboring seeds were uncorrelated.
- **Order.** Reversing the morning's rosters changed no share, range or days. Reversing its teams or its skills changed no verdict.
- **Input.** 34 odd lines, including 400,000 nested lists, 100,000 fields, numbers of a million digits, huge exponents, seeds at the edges of 64 bits, bad UTF-8 and a byte-order mark. Each was answered or refused at once. A request sent a byte at a time, beside a running comparison, got its usual result.
- **Long use.** 120,000 comparisons on one connection kept the server under 4 MB. After 4,000 dropped connections, and after each of six rounds of filling it and canceling, a 128 MB server took new work again.
- **Memory.** Ten overloads, by up to 60 clients, with the memory that README.md advises. Every request was refused as `busy` or got its last result at shutdown. None failed, and no connection was reset.
- **Pause and restart.** A comparison got the same result when the server was suspended for 70 seconds partway through. After a SIGKILL while busy, the server restarted on its port, and gave the morning's result on one core.
