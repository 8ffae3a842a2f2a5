// These tests run the real main on a simulated network and clock, so a wait takes no time and a
// race can be repeated.
import tasks
import server/scenarios { checkpoint, send_sigterm, wait, write_bytes, write_bytes_until }
import ./forecast { Demand, ExpectedCalls, Forecast, Name }
import ./plan { Comparison, Goal, Headcount, PeriodMinutes, Plan, Roster, Shift, SkillTarget }
import ./samples { help_desk, quarter_hours }
import ./scenes/client {
  closing_error, compare, expect_invalid, is_about, outcome, periods_of, ping, pong, reports, run,
  send, skills_of, with_server,
}
import ./trial { Standing, Trial }

fn receive(connection: Str) -> List<Text> { send(connection, []) }

fn ping_as(id: Str) -> Text { `{"type":"ping","id":"` + id + `"}` }

test "clients that run several comparisons at once get what each gives alone" with scenarios {
  // Both clients use the same ids, for different comparisons.
  requests = List.filled_by(2, client => {
    List.filled_by(3, n => compare("{n}", Comparison {
      ..help_desk([n, 3]),
      seed: client,
      max_days: 20,
    }))
  })

  with_server(() => {
    replies = simulate(
      only: [],
      () => tasks.map_index(2, client => send("client-{client}", requests[client])),
    )
    for client, lines in requests {
      for n, line in lines {
        expect outcome("{n}", replies[client]) == outcome("{n}", send("alone", [line]))
      }
    }
  })
}

// Nobody calls, so there's never a verdict.
fn endless() -> Comparison {
  comparison = help_desk([1])
  demand = Demand {
    ..comparison.forecast.demand[0],
    calls: List.filled<ExpectedCalls>(1440, 1e-15),
  }

  Comparison {
    ..comparison,
    forecast: Forecast { interval_minutes: 1, demand: [demand] },
    max_days: 100_000,
  }
}

const cancel = `{"type":"cancel","id":"long"}`

test "a cancel ends one comparison with its results so far, and frees its id" with scenarios {
  with_server(() => {
    lines = simulate(only: [], () => send("a", [
      compare("long", endless()),
      compare("short", help_desk([1])),
      cancel,
    ]))
    canceled = outcome("long", lines)
    expect canceled.status is :canceled and canceled.rosters[0].days == canceled.days
    expect outcome("short", lines).status is :settled

    expect send("a", [cancel])[0].contains(`"code":"not_running"`)
    expect outcome("long", send("a", [compare("long", help_desk([1]))])).status is :settled
  })
}

test "a comparison that is ended early has its periods" with scenarios {
  (line, status) = each((cancel, "canceled"), ("", "disconnected"))
  with_server(() => {
    lines = send("a", [compare("long", Comparison { ..endless(), period_minutes: 600 }), line])
    report = outcome("long", lines)
    expect report.status.name == status and periods_of(skills_of(report.rosters[0])[0]).size == 3
    expect lines.count(reply => reply.contains("periods")) == 1
  })
}

// With only two ids, steps often name the same one.
type Id = x | y
type Step = compare(Id) | cancel(Id) | pause
type Steps = List<Step> where it.size <= 12

// Each step's comparison has its own seed, and a roster whose name tells its reports apart.
fn comparison_of_step(at: Size) -> Comparison {
  var comparison = Comparison { ..help_desk([at % 4]), seed: at, max_days: 20 }
  comparison.rosters[0].name = "step-{at}."
  comparison
}

fn standings_after(days: Size, comparison: Comparison) -> List<Standing> {
  var trial = Trial(Plan(comparison))
  for _ in 0..days { trial = trial.advanced(1) }
  trial.standings()
}

// Sends the requests between pauses in one write, and returns all the replies.
fn take_steps(steps: [Step]) -> List<Text> {
  var requests = List<Text>(), replies = List<Text>()
  for at, step in steps {
    match step {
      :compare(id) => requests.push(compare(id.name, comparison_of_step(at)))
      :cancel(id) => requests.push(cancel.replace("long", id.name))
      :pause => replies.append(send("a", replace(edit requests, [])))
    }
  }

  replies + send("a", requests)
}

fn expect_one_ending_each(steps: [Step], replies: [Text]) {
  var refused = 0
  for at, step in steps {
    :compare(id) = step else continue
    own = replies.filter(line => line.contains("step-{at}."))
    if own.is_empty() {
      // Only a comparison that nothing has ended can hold the id.
      expect steps[..at].last_where(
        other => other is :pause or other == step or other == :cancel(id)
      ) == step
      refused += 1
      continue
    }

    last = outcome(id.name, own)
    expect last.rosters == standings_after(last.days, comparison_of_step(at))
    expect last.status is :settled | :out_of_days
      or (last.status is :canceled and steps[at..].has(:cancel(id)))
  }

  expect replies.count(line => line.contains(`"code":"id_in_use"`)) == refused
}

test "each comparison is refused or ends once, however ids are canceled and reused" (steps: Steps)
    with scenarios {
  with_server(() => expect_one_ending_each(steps, take_steps(steps)))
}

test "a cancel that races with a comparison's end leaves the id's next one alone" with scenarios {
  steps: List<Step> = [:compare(:x), :cancel(:x), :compare(:x)]
  with_server(() => expect_one_ending_each(steps, simulate(only: [], () => take_steps(steps))))
}

test "a line with no id closes the connection" with scenarios {
  line = each("hello", "", "[]", `{"type":"ping"}`, `{"type":"ping","id":7}`, `{"id":"a","id":"b"}`)
  with_server(() => {
    reply = write_bytes("a", "{line}\n{ping}\n", 1s)
    expect reply.bytes().starts_with(`{"type":"error","code":"bad_line",`)
    expect not reply.bytes().contains("pong")
    expect reply.is_closed()
  })
}

test "a blank line doesn't cost a running comparison its last result" with scenarios {
  with_server(() => {
    lines = send("a", [compare("long", endless()), ""])
    expect outcome("long", lines).status is :disconnected
    expect lines[lines.size - 1].contains(`"code":"bad_line"`)
  })
}

test "an id's limit counts bytes" with scenarios {
  longest = each("x".repeat(128), "é".repeat(64), "📞".repeat(32))
  with_server(() => {
    expect send("a", [ping_as(longest)]) == [`{"type":"pong","id":"` + longest + `"}`]

    reply = write_bytes("a", ping_as(each("", "{longest}x", "é".repeat(100))) + "\n", 1s)
    expect reply.bytes().starts_with(`{"type":"error","code":"bad_line",`)
    expect reply.is_closed()
  })
}

test "a silent client is told why it's dropped" with scenarios {
  with_server(() => {
    expect send("a", [ping]) == [pong]
    wait(61s)
    expect receive("a")
      == [`{"type":"error","code":"idle","message":"the connection was silent for too long"}`]
  })
}

test "a line that is never finished doesn't hold the connection" with scenarios {
  with_server(() => {
    expect not write_bytes("a", `{"type":`, 1s).is_closed()
    wait(61s)
    expect write_bytes("a", "", 1s).is_closed()
  })
}

test "a shutdown doesn't wait for an idle client" with scenarios {
  with_server(() => {
    expect send("a", [ping]) == [pong]
    since = checkpoint()
    send_sigterm()
    expect since.exit_codes() == [0]
    expect checkpoint().at - since.at < 1000
  })
}
