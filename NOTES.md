# Notes

## Rules that must always hold

1. The rosters in my comparison face exactly the same callers, day for day.
2. Every caller is counted once, as answered, hung up or still waiting, so the parts of every result add up. A skill's periods sum to its five counts. A roster's skills sum to its offered, answered, hung up and still waiting, and to its on-time calls too when all use the same seconds.
3. An agent picks up only calls that they have the skill for, and only during their shift or while their headcount has them on duty. They take one at a time, so one who comes back on duty during a call finishes it first.
4. Every result says how many days were simulated for it.
5. A roster is called above only when it clearly meets every one of my targets, and below only when it clearly misses one. It then stops, and the close ones keep running.
6. Each of my comparisons ends exactly once. If I keep reading, within the limits that README.md gives, I get its last result exactly once, whatever else I send.
7. Other requests never change my comparison's numbers.
8. Over the same days, a roster's callers, their service and its own counts are the same with and without `skill_targets` and `period_minutes`.
9. A headcount that never changes gives exactly the results of one all-day shift of that size.

## Other rules

### Callers

- Calls arrive at random (Poisson) at each interval's forecast rate. Handle times and patience are exponential, with the given means of up to a day.
- The forecast is taken as right. Days differ only by chance, so a quote has no allowance for a forecast that is too low.
- A caller who hangs up doesn't call back.
- Even a quick hang-up counts as a miss. A wait of exactly `within_seconds` is on time.

### Agents

- A free agent takes the longest-waiting call that they have the skill for. A new call goes to the skilled agent who has been free the longest, and a tie goes to the team that is listed first. Within a team it goes to the agent who goes off duty first, then to a shift's agent, and then to the headcount's lowest number.
- Time off duty doesn't count as time free. An agent who comes back has been free only since then.
- There are no breaks, other than gaps between shifts and dips in a headcount.
- A skill that nobody on a roster has is allowed, and its calls go unanswered.

### Verdicts

- Targets are for the long run. A roster that is above can still miss a target on one day or in one period, and can do badly for a skill that has no target.
- Very high targets may stay too close. Even a roster that misses no call takes more than the default 2,000 days to clear 99.7%. None is ever above 99.99%, or below 0.01%.
- A skill target widens even the ranges of skills that have no target.
- No target's verdict is kept from an earlier day. While a roster runs, one that was `above` goes back to `too_close` if its range does.
- A roster that stops early has met only the first of the days that the others meet, so its share is rougher than theirs.

### Requests and connections

- An unknown or repeated field is refused, and so is a forecast with no calls.
- `skill_targets` and `period_minutes` can't be null.
- A connection sees only its own comparisons.
- There are no quotas, beyond each connection's limit on comparisons. A client who opens many connections can get the others refused as `busy`, or slow them.
- A client that closes only its sending side still gets its results, but a last line with no newline is ignored. When a connection is dropped, its comparisons stop.
- A line that isn't a JSON object, or whose id is missing, repeated, empty or over 128 bytes, is a `bad_line`.
- A connection is closed as `idle` after 60 seconds of silence, if it has no comparison running or is partway through a line.
- A shutdown goes on answering requests that have arrived for half a second. Any that are left get only the connection's `shutdown` error.
