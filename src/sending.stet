// Sends a connection's client the reports that its workers have left for it.
import shared_state
import server/listener
import ./protocol { Reply }
import ./report { Report }
import ./workers { OpenComparisons }

pub fn send_reports(edit connection: listener.Connection) {
  claim if succeeds {
    last take_reports returned reports and listener.Connection.send.calls.size == reports.size
  }

  claim before listener.Connection.send(_, line) {
    last take_reports returned reports
      and reports.get(listener.Connection.send.calls.size) is some(report)
      and line == Reply.result(report.as_sent()).line().bytes
  }

  for report in take_reports() { connection.send(Reply.result(report.as_sent()).line()) }

  connection.mark_idle()
}

fn take_reports() -> List<Report> {
  shared_state.change(OpenComparisons, (comparisons, _) => comparisons.take_unsent())
}

// A comparison is open until its last report has been taken for sending.
pub fn has_open_comparisons() -> Bool {
  shared_state.read(OpenComparisons, comparisons => not comparisons.is_empty())
}

pub fn has_unsent_reports() -> Bool {
  shared_state.read(OpenComparisons, comparisons => comparisons.has_unsent())
}
