import unicode

expect parse_greeting("WRITER zoë") == :writer("zoë")
expect parse_greeting("WRITER " + "n".repeat(32)) is some(:writer(_))
expect parse_greeting("WRITER " + "n".repeat(33)) is none

test "a writer needs a name of one printable word" {
  expect parse_greeting(each("WRITER", "WRITER -", "WRITER a b", "WRITER a\u{1b}b", "")) is none
}

expect parse_command(" CUE  0150 Good \t evening.") == :cue(150, "Good evening.")
expect parse_command("CUE 9007199254740991 a") == :cue((1 << 53) - 1, "a")

test "a cue's time is a whole number of milliseconds" {
  time = each("-1", "+1", "1.5", "soon", "9007199254740992", "99999999999999999999")
  expect parse_command("CUE {time} Hello") fails :bad_time
}

test "a cue's text is printable UTF-8" {
  expect parse_command(each("CUE 1", "CUE 1 a\u{0}b", "CUE 1 a\u{2028}b")) fails :bad_text
  expect parse_command(concat(["CUE 1 ", [0xff]])) fails :bad_text
}

test "other lines aren't commands" {
  expect parse_command(each("CUE", "cue 1 a", "TAKEOVER now", "ENCODER")) fails :bad_command
}

test "no control character or direction mark gets into a cue or a name" {
  point = each(0x0b, 0x1b, 0x7f, 0x85, 0x9b, 0x61c, 0x200e, 0x200f, 0x2029, 0x202a, 0x202e, 0x2069)
  c = Char.of(u32(point)) else panic("that's a code point")
  expect parse_command(each("CUE 1 {c}a b", "CUE 1 a b{c}")) fails :bad_text
  expect parse_greeting("WRITER a{c}b") is none
}

test "other scripts, joiners and no-break spaces are ordinary text" {
  text = each(
    "שלום עולם",
    "می\u{200c}خواهم",
    "👩\u{200d}🚀",
    "10\u{a0}km",
    "Quoi\u{202f}?",
    "1\u{2007}000",
  )
  expect parse_command("CUE 1 {text}") == :cue(1, text)
}

test "a run of any spaces that allow a line break becomes one, and isn't text by itself" {
  expect parse_command("CUE 1 \u{3000}雨\u{3000} \u{2009}です\u{2003}") == :cue(1, "雨 です")
  expect parse_command("CUE 1 \u{3000}") fails :bad_text
}

// Returns every character that has one of these Unicode properties.
fn chars_with(properties: [Str]) -> List<Char> {
  var chars = List<Char>()
  for property in properties {
    for range in (unicode.property_ranges(property) else panic("that's a property")).chunks(2) {
      for point in range[0]..=range[1] { chars.push(Char(u32(point))) }
    }
  }

  chars
}

test "no blank makes a word or gets into a name, and direction marks are refused even alone" {
  blanks = chars_with(["Zs", "Default_Ignorable_Code_Point"])
  direction_marks = chars_with(["Bidi_Control"])
  expect blanks.size > 4000
  for c in blanks {
    expect parse_greeting("WRITER a{c}b") is none
    expect parse_command("CUE 1 {c}") fails :bad_text
    spaced = "WORDS 1 {c} a {c}\u{200b}\u{3000}{c} b {c}"
    if direction_marks.has(c) {
      expect parse_command(spaced) fails :bad_text
    } else {
      expect parse_command(spaced) == :words(1, "a b")
    }
  }
}

test "blanks within a word stay as they are" {
  text = each("\u{feff}a", "a\u{200b}", "\u{a0}a\u{ad}b\u{a0}", "❤\u{fe0f}")
  expect parse_command("CUE 1 {text}") == :cue(1, text)
}

test "a control character that's also white space is refused even alone" {
  expect parse_command(
    "CUE 1 a {each("\u{b}", "\u{85}", "\u{2028}", "\u{2029}")} b"
  ) fails :bad_text
}

table Filler | text: Str {
  space      | " "
  tab        | "\t"
  carriage   | "\r"
  wide_space | " \u{3000}"
  blank_word | " \u{200b}\u{a0} "
}

test "a carriage return is refused between any two words, and ignored after the last" (
  between: List<Filler>,
  after: List<Filler>,
) {
  gap = " " + between.map(filler => filler.text).join("")
  line =
    "{each("CUE", "WORDS")} 0 {each("", "a")}{gap}UNDO" + after.map(filler => filler.text).join("")
  if between.has(:carriage) {
    expect parse_command(line) fails :bad_text
  } else {
    expect parse_command(line) == parse_command(line.replace("\r", " "))
  }
}

test "a command's name and time count as its words, and a carriage return before them is ignored" {
  expect parse_command(each("CUE\r0 a", "WORDS\rSTATUS", "CUE soon a\rb")) fails :bad_text
  expect parse_command("\r \rCUE 0 a") == :cue(0, "a")
}

test "a cue keeps as many words as a line can hold" {
  text = List.filled_by(508, n => "{n % 10}").join(" ")
  expect parse_command("CUE 10 {text}") == :cue(10, text)
}

test "WORDS is read as CUE is" {
  expect parse_command(" WORDS  0150 Good \t\u{2003}evening.") == :words(150, "Good evening.")
  expect parse_command(each("WORDS", "words 1 a")) fails :bad_command
  expect parse_command(each("WORDS soon", "WORDS 9007199254740992 a")) fails :bad_time
  expect parse_command(each("WORDS 1", "WORDS 1 \u{3000}", "WORDS 1 a\u{202e}")) fails :bad_text
}

expect parse_command(" UNDO ") == :undo
expect parse_command("BREAK") == :break_line

test "nothing may follow UNDO or BREAK" {
  expect parse_command(each("UNDO 2", "BREAK now")) fails :bad_command
}
