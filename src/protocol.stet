// The messages on the wire. Each is one line of JSON, and a reply has the id of its request.
import format
import json { Json }
import ./forecast { Name }
import ./request { Comparison }
import ./score { SkillStanding }
import ./trial { Standing, Trial }

pub const max_line_size = 1 << 20

pub type Request = compare(Submission) | cancel(Reference) | ping(Reference)
pub Request is Json { tag = :member("type") }

pub data Submission { id: Name, comparison: format.Flat<Comparison> }
pub data Reference is Json { id: Name }

pub type Reply = result(Report) | pong(Reference) | error(Problem)
pub Reply is Json { tag = :member("type") }

// A running report has its periods too, since a cancel may make it the last one. See `as_sent`.
pub data Report { id: Text, status: Status, days: Size, rosters: List<Standing> }

// Any status but `running` marks a comparison's last reply.
pub type Status = running | settled | out_of_days | canceled | shutdown | disconnected | failed

// A problem with no id is about the whole connection, which then closes.
pub data Problem { id: Text? = none, code: Code, message: Text }
pub type Code = bad_line | invalid | id_in_use | not_running | busy | full | idle | shutdown

pub fn Report.of(id: Str, trial: Trial) -> Report {
  claim result.id == id
  claim result.days == trial.days and result.rosters == trial.standings()
  claim (result.status is :running) == not trial.is_over()
  claim result.status is :running | :settled | :out_of_days
  claim (result.status is :settled)
    == every roster in result.rosters { roster.verdict is not :too_close }

  Report { id, status: status_of(trial), days: trial.days, rosters: trial.standings() }
}

fn status_of(trial: Trial) -> Status {
  if trial.is_settled() { :settled } else if trial.is_over() { :out_of_days } else { :running }
}

// To keep progress small, only a last result is sent with its periods.
pub fn Report.as_sent(self) -> Report {
  claim if @status is not :running { result == self }
  claim result.id == @id and result.status == @status and result.days == @days
  claim if @status is :running {
    result.rosters.size == @rosters.size
      and every i, roster in result.rosters { lacks_only_periods(roster, @rosters[i]) }
  }

  if @status is not :running { return self }
  Report { ..self, rosters: @rosters.map(roster => without_periods(roster)) }
}

spec fn lacks_only_periods(sent: Standing, full: Standing) -> Bool {
  skills = full.skills else return sent == full
  Standing { ..sent, skills: full.skills } == full
    and sent.skills is some(brief)
    and brief.value.size == skills.value.size
    and every i, skill in brief.value {
      skill == SkillStanding { ..skills.value[i], periods: none }
    }
}

fn without_periods(roster: Standing) -> Standing {
  claim lacks_only_periods(result, roster)

  skills = roster.skills else return roster
  brief = skills.value.map(skill => SkillStanding { ..skill, periods: none })
  Standing { ..roster, skills: Frozen.of(brief) }
}

pub fn Reply.line(self) -> Text { "{json.encode(self)}\n" }

pub fn parse_request(line: [u8]) -> Request fails Problem {
  Reference { id } = json.decode<Reference>(line) catch e {
    fail Problem { code: :bad_line, message: e.public_message() }
  }

  json.decode_strict<Request>(line) catch e {
    fail Problem { id, code: :invalid, message: e.public_message() }
  }
}
