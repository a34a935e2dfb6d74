// The lines that clients send and receive.
import ./characters {
  has_blank, has_blank_spec, is_printable, is_printable_spec, shows_something, shows_something_spec,
  with_ascii_spaces, with_ascii_spaces_spec,
}
import ./desk { Refusal }
import ./program_time { Time }
import ./screen { AiredLine }

// This includes the line ending.
pub const max_line_bytes = 1024

const max_name_chars = 32
const nobody = "-"

// A client says which of these it is in its first line.
pub type Role = writer(name: Text) | encoder | operator

pub type Command =
  | status
  | take_over
  | cue(time: Time, text: Text)
  | words(time: Time, text: Text)
  | undo
  | break_line

pub type Problem = bad_greeting | bad_command | bad_time | bad_text | line_too_long | not_a_writer

pub data Status { clock: Time, live: Text?, turn: Text?, pending_lines: Int, encoders: Int }

pub type Message =
  | welcome(clock: Time)
  | ok
  | error(Problem)
  | refused(Refusal)
  | status(Status)
  | live(name: Text?)
  | relieved(by: Text)
  | cue(AiredLine)

pub fn parse_greeting(line: [u8]) -> Role? {
  claim (result == :encoder) == is_just(line, "ENCODER")
  claim if result is some(:writer(name)) {
    line.word_list() == ["WRITER", name] and is_printable_spec(name)
  }

  claim if result is some(:writer(name)) { not has_blank_spec(name) }

  match (try line.utf8()).words().list() {
    ["WRITER", name] if is_name(name) => :writer(name)
    ["ENCODER"] => :encoder
    ["OPERATOR"] => :operator
    else => none
  }
}

fn is_name(word: Str) -> Bool {
  word != nobody
    and word.char_count() <= max_name_chars
    and is_printable(word)
    and not has_blank(word)
}

pub fn parse_command(line: [u8]) -> Command fails Problem {
  claim (succeeds and result is :cue(_, _)) == is_captioned(line, "CUE")
  claim (succeeds and result is :words(_, _)) == is_captioned(line, "WORDS")
  claim (succeeds and result is :take_over) == is_just(line, "TAKEOVER")
  claim (succeeds and result is :status) == is_just(line, "STATUS")
  claim (succeeds and result is :undo) == is_just(line, "UNDO")
  claim (succeeds and result is :break_line) == is_just(line, "BREAK")

  // Text has the time that its writer gave it, and all of her words.
  claim if succeeds and result is :cue(time, text) | :words(time, text) {
    time == cue_time_of(line) and text.word_list() == caption_of(line)
  }

  // No word that's only blanks goes on to take up the screen, or to be what `UNDO` takes back.
  claim if succeeds and result is :cue(_, text) | :words(_, text) {
    every word in text.word_list() { shows_something_spec(word) }
  }

  sent = line.utf8() else fail Problem.bad_text
  words = sent.words().list()
  match words {
    ["STATUS"] => :status
    ["TAKEOVER"] => :take_over
    ["UNDO"] => :undo
    ["BREAK"] => :break_line
    ["CUE" | "WORDS", ..] if has_return_between_words(sent) => fail Problem.bad_text
    ["CUE", digits, ..] => :cue(parse_time(digits), parse_caption(words[2..]))
    ["WORDS", digits, ..] => :words(parse_time(digits), parse_caption(words[2..]))
    else => fail Problem.bad_command
  }
}

// What follows such a carriage return may be meant as another command, which mustn't air as text.
fn has_return_between_words(line: Str) -> Bool {
  claim result == (line.parts('\r').count(part => shows_something_spec(part)) > 1)

  parts = line.split('\r').list()
  parts.count(part => shows_something(part)) > 1
}

// Returns the words that show something, with one ASCII space between them.
fn parse_caption(parts: [Str]) -> Text fails Problem {
  spec all_words_spec = with_ascii_spaces_spec(parts.map(part => part.bytes).join(" ")).word_list()
  spec visible_words_spec = all_words_spec.filter(word => shows_something_spec(word))
  claim succeeds
    == (visible_words_spec.size > 0 and every word in all_words_spec { is_printable_spec(word) })
  claim if succeeds { result.word_list() == visible_words_spec }

  spaced = with_ascii_spaces(parts.join(" "))
  all_words = spaced.words().list()

  // This comes first because direction marks are blanks too.
  if not all_words.all(word => is_printable(word)) { fail Problem.bad_text }
  visible_words = all_words.filter(word => shows_something(word))
  prove all_words.map(word => word.bytes) == all_words_spec
  prove visible_words.map(word => word.bytes) == visible_words_spec
  if visible_words.is_empty() { fail Problem.bad_text }
  visible_words.join(" ")
}

fn parse_time(digits: Str) -> Time fails Problem {
  number = digits.parse_digits(10) else fail Problem.bad_time
  Time.of(number) else fail Problem.bad_time
}

pub spec fn is_just(line: [u8], word: [u8]) -> Bool { is_utf8(line) and line.word_list() == [word] }

// This is true if the line is `verb`, a time and some printable words that aren't all blank, with
// no carriage return between any two of those.
pub spec fn is_captioned(line: [u8], verb: [u8]) -> Bool {
  is_utf8(line)
    and line.word_list().first() == verb
    and line.parts('\r').count(part => shows_something_spec(part)) <= 1
    and cue_time_of(line) is some(time)
    and time < 1 << 53
    and caption_of(line).size > 0
    and every word in words_after_time(line) { is_printable_spec(word) }
}

// These are the parts of a line such as `CUE 1500 Good evening.`
pub spec fn cue_time_of(line: [u8]) -> Int? { (try line.word_list().get(1)).parse_digits(10) }

pub spec fn caption_of(line: [u8]) -> List<List<u8>> {
  words_after_time(line).filter(word => shows_something_spec(word))
}

spec fn words_after_time(line: [u8]) -> List<List<u8>> {
  if line.word_list().size < 2 { return [] }
  with_ascii_spaces_spec(line.word_list()[2..].join(" ")).word_list()
}

// Returns the message without a line ending.
pub fn Message.line(self) -> Text {
  match self {
    :welcome(clock) => "WELCOME {clock}"
    :ok => "OK"
    :error(problem) => "ERROR {problem.name}"
    :refused(refusal) => "ERROR {refusal.name}"
    :status(status) => {
      "STATUS clock={status.clock} live={status.live else nobody} turn={status.turn else nobody}"
        + " pending={status.pending_lines} encoders={status.encoders}"
    }
    :live(name) => "LIVE {name else nobody}"
    :relieved(by) => "RELIEVED {by}"
    :cue(line) => "CUE {line.start} {line.end} {line.text}"
  }
}
