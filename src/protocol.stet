// The lines that clients send and receive.
import ./program_time { Time }

// This includes the line ending.
pub const max_line_bytes = 1024

// A client says which of these it is in its first line.
pub type Role = operator

pub type Command = status

pub type Problem = bad_greeting | bad_command | line_too_long

pub data Status { clock: Time }

pub type Message = welcome(clock: Time) | status(Status) | error(Problem)

pub fn parse_greeting(line: [u8]) -> Role? {
  match (try line.utf8()).words().list() {
    ["OPERATOR"] => :operator
    else => none
  }
}

pub fn parse_command(line: [u8]) -> Command? {
  match (try line.utf8()).words().list() {
    ["STATUS"] => :status
    else => none
  }
}

// Returns the message without a line ending.
pub fn Message.line(self) -> Text {
  match self {
    :welcome(clock) => "WELCOME {clock}"
    :status(status) => "STATUS clock={status.clock}"
    :error(problem) => "ERROR {problem.name}"
  }
}
