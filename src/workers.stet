// Runs a connection's comparisons side by side. The simulation itself runs on helper threads.
import cores
import semaphore { Semaphore }
import shared_state { SharedState }
import tasks
import ./comparisons { Comparisons, Job, Ticket }
import ./effort
import ./memory { Headroom, Workspaces }
import ./report { Report }
import ./trial { Trial }

// Each connection provides its own of both.
pub shared port OpenComparisons = SharedState<Comparisons>
shared port Turns = Semaphore

// Changes the connection's comparisons, and wakes the tasks that wait on `changed`.
pub fn change<E>(changed: tasks.Notify, edit_comparisons: pure fn(edit Comparisons) fails E)
    fails E {
  shared_state.change(OpenComparisons, (comparisons, tx) => {
    edit_comparisons(edit comparisons)
    tx.wake_all(changed)
  })
}

// Works on each comparison that the connection adds, until it's canceled. The comparisons take
// turns, so that a connection never asks for more threads than there are cores.
pub fn run(changed: tasks.Notify) {
  with Turns = Semaphore(cores.count()) {
    tasks.workers(
      // `Comparisons` has the limit, and a full pool would log a warning.
      max_tasks: tasks.unlimited,
      () => changed.wait_for_item(
        () => shared_state.change(OpenComparisons, (comparisons, _) => comparisons.take_job())
      ),
      job => tasks.isolated(() => run_job(job, changed)) catch stop {
        Log.line("a comparison failed: {stop}")
        change(changed, comparisons => comparisons.stop(job.ticket, :failed))
      },
    )
  }
}

// Drops the work at once if the comparison is stopped, even partway through a turn.
fn run_job(job: Job, changed: tasks.Notify) {
  _room = Headroom.promise(memory.for_skills(job.trial.plan))
  tasks.cancel_when(
    () => run_trial(job, changed),
    () => _ = changed.wait_until(() => not is_running(job.ticket)),
  )
}

fn is_running(ticket: Ticket) -> Bool {
  shared_state.read(OpenComparisons, comparisons => comparisons.is_running(ticket))
}

fn run_trial(job: Job, changed: tasks.Notify) {
  var trial = job.trial.value
  while not trial.is_over() {
    trial = take_turn(trial) else {
      if not tasks.is_canceled() { panic("only a cancel ends a turn early") }
      return
    }

    report = Report.of(job.id, trial)
    change(changed, comparisons => comparisons.update(job.ticket, report))
    _ = tasks.sleep(0s)  // A short turn may never wait, and the report should go out now.
  }
}

// Returns none only if the task is canceled, since it has no deadline.
fn take_turn(trial: Trial) -> Trial? {
  semaphore.with_permit(
    Turns,
    () => semaphore.with_permit(
      Workspaces,
      () => cores.compute(() => trial.advanced(effort.per_turn)),
    ),
  ) catch _ {
    none
  }
}
