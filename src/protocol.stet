// The lines that clients send and receive.
import unicode
import ./desk { Refusal }
import ./program_time { Time }
import ./screen { AiredLine }

// This includes the line ending.
pub const max_line_bytes = 1024

const max_name_chars = 32
const nobody = "-"

// A client says which of these it is in its first line.
pub type Role = writer(name: Text) | encoder | operator

pub type Command =
  | status
  | take_over
  | cue(time: Time, text: Text)
  | words(time: Time, text: Text)
  | undo
  | break_line

pub type Problem = bad_greeting | bad_command | bad_time | bad_text | line_too_long | not_a_writer

pub data Status { clock: Time, live: Text?, turn: Text?, pending_lines: Int, encoders: Int }

pub type Message =
  | welcome(clock: Time)
  | ok
  | error(Problem)
  | refused(Refusal)
  | status(Status)
  | live(name: Text?)
  | relieved(by: Text)
  | cue(AiredLine)

pub fn parse_greeting(line: [u8]) -> Role? {
  claim (result == :encoder) == is_just(line, "ENCODER")
  claim if result is some(:writer(name)) { line.word_list() == ["WRITER", name] and is_plain(name) }
  claim if result is some(:writer(name)) {
    every point in utf8_chars(name) { not is_blank_point(point) }
  }

  match (try line.utf8()).words().list() {
    ["WRITER", name] if is_name(name) => :writer(name)
    ["ENCODER"] => :encoder
    ["OPERATOR"] => :operator
    else => none
  }
}

fn is_name(word: Str) -> Bool {
  word != nobody
    and word.char_count() <= max_name_chars
    and is_printable(word)
    and not has_blank(word)
}

fn has_blank(text: Str) -> Bool {
  claim result == any point in utf8_chars(text) { is_blank_point(point) }

  text.char_list().any(c => is_blank(c))
}

fn is_blank(c: Char) -> Bool {
  claim result == is_blank_point(Int(c))

  c.is_space() or unicode.is_default_ignorable(c)
}

fn is_all_blank(text: Str) -> Bool {
  claim result == not shows_something(text)

  prove text.chars.remaining() == text.char_list()
  text.chars.all(c => is_blank(c))
}

// A control character could be a command to the encoder, or to an operator's terminal.
fn is_printable(word: Str) -> Bool {
  claim result == is_plain(word)

  not word.chars.any(c => c.is_unsafe_to_print())
}

pub fn parse_command(line: [u8]) -> Command fails Problem {
  claim (succeeds and result is :cue(_, _)) == is_captioned(line, "CUE")
  claim (succeeds and result is :words(_, _)) == is_captioned(line, "WORDS")
  claim (succeeds and result is :take_over) == is_just(line, "TAKEOVER")
  claim (succeeds and result is :status) == is_just(line, "STATUS")
  claim (succeeds and result is :undo) == is_just(line, "UNDO")
  claim (succeeds and result is :break_line) == is_just(line, "BREAK")

  // Text has the time that its writer gave it, and all of her words.
  claim if succeeds and result is :cue(time, text) | :words(time, text) {
    time == cue_time_of(line) and text.word_list() == caption_of(line)
  }

  // No word that's only blanks goes on to take up the screen, or to be what `UNDO` takes back.
  claim if succeeds and result is :cue(_, text) | :words(_, text) {
    every word in text.word_list() { shows_something(word) }
  }

  sent = line.utf8() else fail Problem.bad_text
  words = sent.words().list()
  match words {
    ["STATUS"] => :status
    ["TAKEOVER"] => :take_over
    ["UNDO"] => :undo
    ["BREAK"] => :break_line
    ["CUE" | "WORDS", ..] if has_return_between_words(sent) => fail Problem.bad_text
    ["CUE", digits, ..] => :cue(parse_time(digits), parse_caption(words[2..]))
    ["WORDS", digits, ..] => :words(parse_time(digits), parse_caption(words[2..]))
    else => fail Problem.bad_command
  }
}

// What follows such a carriage return may be meant as another command, which mustn't air as text.
fn has_return_between_words(line: Str) -> Bool {
  claim result == (line.parts('\r').count(part => shows_something(part)) > 1)

  parts = line.split('\r').list()
  parts.count(part => not is_all_blank(part)) > 1
}

fn parse_caption(words: [Str]) -> Text fails Problem {
  spec given = plainly_spaced(words.map(word => word.bytes).join(" ")).word_list()
  spec shown = given.filter(word => shows_something(word))
  claim succeeds == (shown.size > 0 and every word in given { is_plain(word) })
  claim if succeeds { result.word_list() == shown }

  spaced = with_plain_spaces(words.join(" "))
  sent = spaced.words().list()

  // This comes first because direction marks are blanks too.
  if not sent.all(word => is_printable(word)) { fail Problem.bad_text }
  caption = sent.filter(word => not is_all_blank(word))
  prove sent.map(word => word.bytes) == given
  prove caption.map(word => word.bytes) == shown
  if caption.is_empty() { fail Problem.bad_text }
  caption.join(" ")
}

// Wrapping only breaks at an ASCII space, so that replaces the others at which a line may break.
fn with_plain_spaces(text: Str) -> Text {
  claim result.bytes == plainly_spaced(text)

  spaced = Text.from_chars(text.char_list().map(c => if is_other_space(c) { ' ' } else { c }))
  proof unicode.utf8_round_trips_text(spaced)
  spaced
}

// These are Unicode's spaces beyond ASCII, apart from the no-break ones.
fn is_other_space(c: Char) -> Bool {
  Int(c) is 0x1680 | 0x2000..=0x2006 | 0x2008..=0x200a | 0x205f | 0x3000
}

fn parse_time(digits: Str) -> Time fails Problem {
  number = digits.parse_digits(10) else fail Problem.bad_time
  Time.of(number) else fail Problem.bad_time
}

pub spec fn is_just(line: [u8], word: [u8]) -> Bool { is_utf8(line) and line.word_list() == [word] }

// This is true if the line is `verb`, a time and some printable words that aren't all blank, with
// no carriage return between any two of those.
pub spec fn is_captioned(line: [u8], verb: [u8]) -> Bool {
  is_utf8(line)
    and line.word_list().first() == verb
    and line.parts('\r').count(part => shows_something(part)) <= 1
    and cue_time_of(line) is some(time)
    and time < 1 << 53
    and caption_of(line).size > 0
    and every word in words_after_time(line) { is_plain(word) }
}

pub spec fn is_plain(word: [u8]) -> Bool {
  every point in utf8_chars(word) { not is_forbidden(point) }
}

spec fn is_forbidden(point: Int) -> Bool {
  is_control = point is 0..=0x1f | 0x7f..=0x9f | 0x2028 | 0x2029
  is_direction_mark = point is 0x61c | 0x200e | 0x200f | 0x202a..=0x202e | 0x2066..=0x2069
  stands_for_bad_byte = point is 0x10fe80..=0x10feff
  is_control or is_direction_mark or stands_for_bad_byte
}

spec fn shows_something(text: [u8]) -> Bool {
  any point in utf8_chars(text) { not is_blank_point(point) }
}

spec fn is_blank_point(point: Int) -> Bool {
  is_ascii_space = point is 0x9..=0xd | 0x20
  is_line_break = point is 0x85 | 0x2028 | 0x2029
  is_ascii_space
    or is_line_break
    or is_space_beyond_ascii(point)
    or unicode.is_default_ignorable_spec(point)
}

// These are the parts of a line such as `CUE 1500 Good evening.`
pub spec fn cue_time_of(line: [u8]) -> Int? { (try line.word_list().get(1)).parse_digits(10) }

pub spec fn caption_of(line: [u8]) -> List<List<u8>> {
  words_after_time(line).filter(word => shows_something(word))
}

spec fn words_after_time(line: [u8]) -> List<List<u8>> {
  if line.word_list().size < 2 { return [] }
  plainly_spaced(line.word_list()[2..].join(" ")).word_list()
}

spec fn plainly_spaced(text: [u8]) -> List<u8> {
  unicode.utf8_of_chars(utf8_chars(text)
    .map(point => if parts_words(point) { 0x20 } else { point }))
}

spec fn parts_words(point: Int) -> Bool {
  is_no_break = point is 0xa0 | 0x2007 | 0x202f
  is_space_beyond_ascii(point) and not is_no_break
}

spec fn is_space_beyond_ascii(point: Int) -> Bool {
  point is 0xa0 | 0x1680 | 0x2000..=0x200a | 0x202f | 0x205f | 0x3000
}

// Returns the message without a line ending.
pub fn Message.line(self) -> Text {
  match self {
    :welcome(clock) => "WELCOME {clock}"
    :ok => "OK"
    :error(problem) => "ERROR {problem.name}"
    :refused(refusal) => "ERROR {refusal.name}"
    :status(status) => {
      "STATUS clock={status.clock} live={status.live else nobody} turn={status.turn else nobody}"
        + " pending={status.pending_lines} encoders={status.encoders}"
    }
    :live(name) => "LIVE {name else nobody}"
    :relieved(by) => "RELIEVED {by}"
    :cue(line) => "CUE {line.start} {line.end} {line.text}"
  }
}
