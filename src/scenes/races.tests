// Comparisons that run at the same time, or are ended while they run.
import tasks
import server/scenarios
import /src/plan { Plan }
import /src/report { Standing, standings_of }
import /src/request { Comparison }
import /src/samples { endless, help_desk }
import /src/trial { Trial }
import ./client { cancel, compare, outcome, periods_of, send, skills_of, with_server }

with scenarios

// With only two ids, steps often name the same one.
type Id = x | y
type Step = compare(Id) | cancel(Id) | pause
type Steps = List<Step> where it.size <= 12

// Each step's comparison has its own seed, and a roster whose name tells its reports apart.
fn comparison_of_step(at: Size) -> Comparison {
  var comparison = Comparison { ..help_desk([at % 4]), seed: at, max_days: 20 }
  comparison.rosters[0].name = "step-{at}."
  comparison
}

fn standings_after(days: Size, comparison: Comparison) -> List<Standing> {
  var trial = Trial(Plan(comparison))
  for _ in 0..days { trial = trial.advanced(1) }
  standings_of(trial)
}

// Sends the requests between pauses in one write, and returns all the replies.
fn take_steps(steps: [Step]) -> List<Text> {
  var requests = List<Text>(), replies = List<Text>()
  for at, step in steps {
    match step {
      :compare(id) => requests.push(compare(id.name, comparison_of_step(at)))
      :cancel(id) => requests.push(cancel(id.name))
      :pause => replies.append(send("a", replace(edit requests, [])))
    }
  }

  replies + send("a", requests)
}

fn expect_one_ending_each(steps: [Step], replies: [Text]) {
  var refused = 0
  for at, step in steps {
    :compare(id) = step else continue
    own = replies.filter(line => line.contains("step-{at}."))
    if own.is_empty() {
      // Only a comparison that nothing has ended can hold the id.
      expect steps[..at].last_where(
        other => other is :pause or other == step or other == :cancel(id)
      ) == step
      refused += 1
      continue
    }

    last = outcome(id.name, own)
    expect last.rosters == standings_after(last.days, comparison_of_step(at))
    expect last.status is :settled | :out_of_days
      or (last.status is :canceled and steps[at..].has(:cancel(id)))
  }

  expect replies.count(line => line.contains(`"code":"id_in_use"`)) == refused
}

test "clients that run several comparisons at once get what each gives alone" {
  // Both clients use the same ids, for different comparisons.
  requests = List.filled_by(2, client => {
    List.filled_by(3, n => compare("{n}", Comparison {
      ..help_desk([n, 3]),
      seed: client,
      max_days: 20,
    }))
  })

  with_server(() => {
    replies = simulate(
      only: [],
      () => tasks.map_index(2, client => send("client-{client}", requests[client])),
    )
    for client, lines in requests {
      for n, line in lines {
        expect outcome("{n}", replies[client]) == outcome("{n}", send("alone", [line]))
      }
    }
  })
}

test "a cancel ends one comparison with its results so far, and frees its id" {
  with_server(() => {
    lines = simulate(only: [], () => send("a", [
      compare("long", endless()),
      compare("short", help_desk([1])),
      cancel("long"),
    ]))
    canceled = outcome("long", lines)
    expect canceled.status is :canceled and canceled.rosters[0].days == canceled.days
    expect outcome("short", lines).status is :settled

    expect send("a", [cancel("long")])[0].contains(`"code":"not_running"`)
    expect outcome("long", send("a", [compare("long", help_desk([1]))])).status is :settled
  })
}

test "a comparison that is ended early has its periods" {
  (line, status) = each((cancel("long"), "canceled"), ("", "disconnected"))
  with_server(() => {
    lines = send("a", [compare("long", Comparison { ..endless(), period_minutes: 600 }), line])
    report = outcome("long", lines)
    expect report.status.name == status and periods_of(skills_of(report.rosters[0])[0]).size == 3
    expect lines.count(reply => reply.contains("periods")) == 1
  })
}

test "each comparison is refused or ends once, however ids are canceled and reused" (steps: Steps) {
  with_server(() => expect_one_ending_each(steps, take_steps(steps)))
}

test "a cancel that races with a comparison's end leaves the id's next one alone" {
  steps: List<Step> = [:compare(:x), :cancel(:x), :compare(:x)]
  with_server(() => expect_one_ending_each(steps, simulate(only: [], () => take_steps(steps))))
}
