// Which characters are printable, which are blanks, and which are spaces between words.
//
// Each function is followed by its spec, whose name ends in `_spec`. A spec says the same thing in
// code points, and shares no code with its function, so that one slip can't change both.
import unicode

// A control character could be a command to the encoder, or to an operator's terminal.
pub fn is_printable(word: Str) -> Bool {
  claim result == is_printable_spec(word)

  not word.chars.any(c => c.is_unsafe_to_print())
}

pub spec fn is_printable_spec(word: [u8]) -> Bool {
  every point in utf8_chars(word) { not is_unprintable_point(point) }
}

spec fn is_unprintable_point(point: Int) -> Bool {
  is_control = point is 0..=0x1f | 0x7f..=0x9f | 0x2028 | 0x2029
  is_direction_mark = point is 0x61c | 0x200e | 0x200f | 0x202a..=0x202e | 0x2066..=0x2069
  stands_for_bad_byte = point is 0x10fe80..=0x10feff
  is_control or is_direction_mark or stands_for_bad_byte
}

// A blank is any kind of space, or a character that isn't drawn.
fn is_blank(c: Char) -> Bool {
  claim result == is_blank_spec(Int(c))

  c.is_space() or unicode.is_default_ignorable(c)
}

spec fn is_blank_spec(point: Int) -> Bool {
  is_ascii_space = point is 0x9..=0xd | 0x20
  is_line_break = point is 0x85 | 0x2028 | 0x2029
  is_no_break_space = point is 0xa0 | 0x2007 | 0x202f
  is_ascii_space
    or is_line_break
    or is_no_break_space
    or is_breaking_space_spec(point)
    or unicode.is_default_ignorable_spec(point)
}

pub fn has_blank(text: Str) -> Bool {
  claim result == has_blank_spec(text)

  text.char_list().any(c => is_blank(c))
}

pub spec fn has_blank_spec(text: [u8]) -> Bool {
  any point in utf8_chars(text) { is_blank_spec(point) }
}

pub fn shows_something(text: Str) -> Bool {
  claim result == shows_something_spec(text)

  prove text.chars.remaining() == text.char_list()
  text.chars.any(c => not is_blank(c))
}

pub spec fn shows_something_spec(text: [u8]) -> Bool {
  any point in utf8_chars(text) { not is_blank_spec(point) }
}

// These are Unicode's spaces beyond ASCII, apart from the no-break ones.
fn is_breaking_space(c: Char) -> Bool {
  claim result == is_breaking_space_spec(Int(c))

  Int(c) is 0x1680 | 0x2000..=0x2006 | 0x2008..=0x200a | 0x205f | 0x3000
}

spec fn is_breaking_space_spec(point: Int) -> Bool {
  is_figure_space = point == 0x2007
  point is 0x1680 | 0x2000..=0x200a | 0x205f | 0x3000 and not is_figure_space
}

// Wrapping only breaks at an ASCII space, so that replaces the others at which a line may break.
pub fn with_ascii_spaces(text: Str) -> Text {
  claim result.bytes == with_ascii_spaces_spec(text)

  spaced = Text.from_chars(text.char_list().map(c => if is_breaking_space(c) { ' ' } else { c }))
  proof unicode.utf8_round_trips_text(spaced)
  spaced
}

pub spec fn with_ascii_spaces_spec(text: [u8]) -> List<u8> {
  unicode.utf8_of_chars(utf8_chars(text)
    .map(point => if is_breaking_space_spec(point) { 0x20 } else { point }))
}
