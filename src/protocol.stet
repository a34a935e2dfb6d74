// The lines that clients send and receive.
import ./desk { Refusal }
import ./program_time { Time }
import ./screen { AiredLine }

// This includes the line ending.
pub const max_line_bytes = 1024

const max_name_chars = 32
const nobody = "-"

// A client says which of these it is in its first line.
pub type Role = writer(name: Text) | encoder | operator

pub type Command = status | take_over | cue(time: Time, text: Text)

pub type Problem = bad_greeting | bad_command | bad_time | bad_text | line_too_long | not_a_writer

pub data Status { clock: Time, live: Text?, turn: Text?, pending_lines: Int, encoders: Int }

pub type Message =
  | welcome(clock: Time)
  | ok
  | error(Problem)
  | refused(Refusal)
  | status(Status)
  | live(name: Text?)
  | relieved(by: Text)
  | cue(AiredLine)

pub fn parse_greeting(line: [u8]) -> Role? {
  match (try line.utf8()).words().list() {
    ["WRITER", name] if is_name(name) => :writer(name)
    ["ENCODER"] => :encoder
    ["OPERATOR"] => :operator
    else => none
  }
}

fn is_name(word: Str) -> Bool {
  word != nobody and word.char_count() <= max_name_chars and is_printable(word)
}

// A control character could be a command to the encoder, or to an operator's terminal.
fn is_printable(word: Str) -> Bool { not word.chars.any(c => c.is_unsafe_to_print()) }

pub fn parse_command(line: [u8]) -> Command fails Problem {
  words = (line.utf8() else fail Problem.bad_text).words().list()
  match words {
    ["STATUS"] => :status
    ["TAKEOVER"] => :take_over
    ["CUE", digits, ..] => {
      time = parse_time(digits) else fail Problem.bad_time
      caption = words[2..]
      if caption.is_empty() or not caption.all(word => is_printable(word)) { fail Problem.bad_text }
      :cue(time, caption.join(" "))
    }
    else => fail Problem.bad_command
  }
}

fn parse_time(digits: Str) -> Time? { Time.of(try digits.parse_digits(10)) }

// Returns the message without a line ending.
pub fn Message.line(self) -> Text {
  match self {
    :welcome(clock) => "WELCOME {clock}"
    :ok => "OK"
    :error(problem) => "ERROR {problem.name}"
    :refused(refusal) => "ERROR {refusal.name}"
    :status(status) => {
      "STATUS clock={status.clock} live={status.live else nobody} turn={status.turn else nobody}"
        + " pending={status.pending_lines} encoders={status.encoders}"
    }
    :live(name) => "LIVE {name else nobody}"
    :relieved(by) => "RELIEVED {by}"
    :cue(line) => "CUE {line.start} {line.end} {line.text}"
  }
}
