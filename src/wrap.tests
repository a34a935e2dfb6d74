expect wrap("") == []
expect wrap(" \t ") == []
expect wrap("  Good \t evening. ") == ["Good evening."]

expect wrap("Good evening, and welcome to the news at ten.")
  == ["Good evening, and welcome to the", "news at ten."]

test "a word of 32 characters stays whole, and one of 33 is split" {
  full = "x".repeat(32)
  expect wrap("a {full} b") == ["a", full, "b"]
  expect wrap("a {full}y b") == ["a", full, "y b"]
  expect wrap("{full}{full}") == [full, full]
}

test "a line's width is counted in characters, and not in bytes" {
  expect wrap("é".repeat(30) + " ♪ ♪") == ["é".repeat(30) + " ♪", "♪"]
  expect wrap("語".repeat(33)) == ["語".repeat(32), "語"]
}

test "a cut goes back past all of a letter's accents, and each piece still starts a line" {
  accent = each("\u{301}", "\u{93e}", "\u{20e3}")
  letter = "e" + accent.repeat(31)
  expect wrap("a b{letter}c d") == ["a", "b", letter, "c d"]
  expect wrap("a b{letter}{accent}c d") == ["a", "b", letter, "{accent}c d"]
  expect wrap(accent.repeat(33)) == [accent.repeat(32), accent]
}

type WordSize = Int where 1 <= it <= 32

test "words that fit are kept, and a line only ends when the next word wouldn't fit" (
  sizes: List<WordSize>,
) {
  text = sizes.map(size => "ü".repeat(size)).join(" ")
  lines = wrap(text)
  expect lines.join(" ") == text
  for at in 1..lines.size {
    (next_word, _) = lines[at].cut(' ')
    expect "{lines[at - 1]} {next_word}".char_count() > 32
  }
}
