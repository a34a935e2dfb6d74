expect parse_greeting("WRITER zoë") == :writer("zoë")
expect parse_greeting("WRITER " + "n".repeat(32)) is some(:writer(_))
expect parse_greeting("WRITER " + "n".repeat(33)) is none

test "a writer needs a name of one printable word" {
  expect parse_greeting(each("WRITER", "WRITER -", "WRITER a b", "WRITER a\u{1b}b", "")) is none
}

expect parse_command(" CUE  0150 Good \t evening.") == :cue(150, "Good evening.")
expect parse_command("CUE 9007199254740991 a") == :cue((1 << 53) - 1, "a")

test "a cue's time is a whole number of milliseconds" {
  time = each("-1", "+1", "1.5", "soon", "9007199254740992", "99999999999999999999")
  expect parse_command("CUE {time} Hello") fails :bad_time
}

test "a cue's text is printable UTF-8" {
  expect parse_command(each("CUE 1", "CUE 1 a\u{0}b", "CUE 1 a\u{2028}b")) fails :bad_text
  expect parse_command(concat(["CUE 1 ", [0xff]])) fails :bad_text
}

test "other lines aren't commands" {
  expect parse_command(each("CUE", "cue 1 a", "TAKEOVER now", "ENCODER")) fails :bad_command
}
