// The messages on the wire. Each is one line of JSON, and a reply has the id of its request.
import format
import json { Json }
import ./forecast { Name }
import ./report { Report }
import ./request { Comparison }

pub const max_line_size = 1 << 20

pub type Request = compare(Submission) | cancel(Reference) | ping(Reference)
pub Request is Json { tag = :member("type") }

pub data Submission { id: Name, comparison: format.Flat<Comparison> }
pub data Reference is Json { id: Name }

pub type Reply = result(Report) | pong(Reference) | error(Problem)
pub Reply is Json { tag = :member("type") }

// A problem with no id is about the whole connection, which then closes.
pub data Problem { id: Text? = none, code: Code, message: Text }
pub type Code = bad_line | invalid | id_in_use | not_running | busy | full | idle | shutdown

pub fn Reply.line(self) -> Text { "{json.encode(self)}\n" }

// A line with no id to refuse it by. It may come from a client that speaks some other protocol.
pub data BadLine { message: Text }

pub fn parse_request(line: [u8]) -> Request fails BadLine | Problem {
  Reference { id } = json.decode<Reference>(line) catch e {
    fail BadLine { message: e.public_message() }
  }

  json.decode_strict<Request>(line) catch e {
    fail Problem { id, code: :invalid, message: e.public_message() }
  }
}
