// The messages on the wire. Each is one line of JSON, and a reply has the id of its request.
import json { Json }

pub const max_line_size = 1 << 20
const max_id_size = 128

pub data Request { id: Text, command: Command }
pub type Command = ping

pub type Reply = pong(Receipt) | error(Problem)
pub Reply is Json { tag = :member("type") }

pub data Receipt { id: Text }

// A problem with no id is about the whole connection, which then closes.
pub data Problem { id: Text? = none, code: Code, message: Text }
pub type Code = bad_line | invalid | full | idle | shutdown

pub fn Reply.line(self) -> Text { "{json.encode(self)}\n" }

pub fn parse_request(line: [u8]) -> Request fails Problem {
  message = json.parse(line) catch e { fail bad_line(e) }
  id = message.at("id").text(1, max_id_size) catch e { fail bad_line(e) }
  command = parse_command(message) catch e {
    fail Problem { id, code: :invalid, message: e.public_message() }
  }

  Request { id, command }
}

fn bad_line(error: json.Error) -> Problem {
  Problem { code: :bad_line, message: error.public_message() }
}

fn parse_command(message: json.Doc) -> Command {
  message.deny_unknown_names(["type", "id"])
  match message.at("type").text() {
    "ping" => :ping
    else => fail message.at("type").error("must be ping")
  }
}
