# Notes

## Open questions

- Which limit wins for a client whose receive buffer is over about 5 MB? At 1,000 bytes a second, its system may show no reading for over 15 minutes, so the server can't tell it from one that has stopped. It's dropped, and README.md says how to avoid that.

## Rules that must always hold

1. The rosters in my comparison face exactly the same callers, day for day.
2. Every caller is counted once: as answered, hung up or still waiting.
3. An agent takes only calls that they have the skill for, one at a time, and only during their shift or while their headcount has them on duty.
4. Every result says how many days were simulated for it.
5. A roster is called above only when it clearly meets every one of my targets, and below only when it clearly misses one. It then stops, and the close ones keep running.
6. Each of my comparisons ends exactly once, and other calls never change its numbers.
7. The parts add up, in every result. A skill's periods sum to its five counts. A roster's skills sum to its offered, answered, hung up and still waiting, and to its on-time calls too when all use the same seconds.
8. Neither `skill_targets` nor `period_minutes` changes who calls or how they're served. Over the same days, a roster's own counts are the same with and without them.
9. A headcount that never changes gives exactly the results of one all-day shift of that size.
10. An agent who comes back on duty during a call finishes it first.
11. Within the limits that README.md gives, a client that keeps reading gets each comparison's last result exactly once, whatever else it sends.

## Other rules

- Hang-ups and callers left waiting at closing time are misses. A share is calls answered on time out of all callers, so even a quick hang-up counts against it.
- Targets are for the long run. A roster that is above can still miss a target on one day or in one period, and can do badly for a skill that has no target.
- The forecast is taken as right. Days differ only by chance, so a quote has no allowance for a forecast that is too low.
- Separate shifts are different people. A new shift's agents start free while the old one's finish their calls, so a headcount that is entered as back-to-back shifts looks better than it is. With 20 four-minute calls a minute, 76 agents score 75% as one eight-hour shift, and 83% as sixteen half-hour shifts. Enter it as `headcounts` instead.
- Very high targets may stay too close. Even a roster that misses no call takes 710 days to clear 99%, or more with skill targets, and more than the default 2,000 to clear 99.7%. None is ever above 99.99%, or below 0.01%.
- There are no quotas, beyond 64 comparisons for each connection. A client who opens many connections can get the others refused as `busy`, or slow them.
- There is no sign-in. Anyone who can reach the port may call, and a connection sees only its own calls.
- Each skill target widens all of a roster's ranges, even those of skills with no target. So the same roster can take more days to judge.
- No target's verdict is kept from an earlier day. While a roster runs, one that was `above` goes back to `too_close` if its range does.
- `skill_targets` and `period_minutes` may be left out, but can't be null.
- Calls arrive at random (Poisson) at each interval's forecast rate. Handle times and patience are exponential, with the given means of up to a day.
- A caller who hangs up doesn't call back.
- A free agent takes the longest-waiting call that they have the skill for. A new call goes to the skilled agent who has been free the longest, and a tie goes to the team that is listed first. Within a team it goes to the agent who goes off duty first, then to a shift's agent, and then to the headcount's lowest number.
- Time off duty doesn't count as time free. An agent who comes back has been free only since then.
- An agent finishes the call that they're on when their shift ends. There are no breaks, other than gaps between shifts and dips in a headcount.
- A wait of exactly `within_seconds` is on time.
- A skill that nobody on a roster has is allowed, and its calls go unanswered. A team's skill that isn't in the forecast is refused, as a likely misspelling.
- An unknown or repeated field, a repeated name, a forecast with no calls and a shift that runs past closing time are refused.
- A roster that stops early has met only the first of the days that the others meet, so its share is rougher than theirs.
- A client that closes only its sending side still gets its results, but a last line with no newline is ignored. When a connection is dropped, its comparisons stop.
- A line that isn't a JSON object, or whose id is missing, repeated, empty or over 128 bytes, is a `bad_line`. That closes the connection, and so does a pause of 60 seconds partway through a line. Its running comparisons end as `disconnected`.
- A shutdown goes on answering requests that have arrived for half a second. Any that are left get only the connection's `shutdown` error. A client has about three seconds to read its last results.
- A connection with no comparison running is closed after 60 seconds of silence.
