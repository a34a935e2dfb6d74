// Splits a cue's text into lines that fit on the screen.
import unicode

// A character is a Unicode code point.
pub const line_width = 32

// Fills each line with as many words as fit, and puts one space between them.
pub fn wrap(text: Str) -> List<Text> {
  claim every line in result { 0 < line.size and line.char_count() <= 32 }

  // Reading the lines gives the text's words in order, and only those that are too long are split.
  claim words_on(result) == text.word_list().flat_map(word => pieces_of(word))

  var lines = List<Text>()
  for word in text.words() {
    invariant words_on(lines) + _rest.remaining().flat_map(each => pieces_of(each))
      == text.word_list().flat_map(each => pieces_of(each))

    add_word(edit lines, word)
  }

  lines
}

fn add_word(edit lines: List<Text>, word: Str) {
  proved require word.size > 0 and not word.bytes.has(' ')
  proved require every line in lines { 0 < line.size and line.char_count() <= 32 }
  claim every line in lines { 0 < line.size and line.char_count() <= 32 }
  claim words_on(lines) == words_on(old lines) + pieces_of(word)

  if word.char_count() <= line_width { return add_piece(edit lines, word) }
  for piece in cut(word) { add_piece(edit lines, piece) }
}

// Cuts a word after every 32 characters.
pub fn cut(word: Str) -> List<Text> {
  proved require word.size > 0 and not word.bytes.has(' ')
  claim result.map(piece => piece.bytes) == pieces_of(word)
  claim every piece in result {
    piece.size > 0 and piece.char_count() <= 32 and not piece.bytes.has(' ')
  }

  var pieces = List<Text>(), rest = word
  while rest.char_count() > line_width {
    invariant rest.size > 0 and not rest.bytes.has(' ')
    invariant pieces.map(piece => piece.bytes) + pieces_of(rest) == pieces_of(word)

    piece = rest.first_chars(line_width)
    proof fitting_part_is(rest, piece.size)
    pieces.push(piece)
    rest = rest[piece.size..]
  }

  pieces.push(rest)
  pieces
}

fn add_piece(edit lines: List<Text>, piece: Str) {
  proved require piece.size > 0 and piece.char_count() <= 32 and not piece.bytes.has(' ')
  proved require every line in lines { 0 < line.size and line.char_count() <= 32 }
  claim every line in lines { 0 < line.size and line.char_count() <= 32 }
  claim words_on(lines) == words_on(old lines) + [piece.bytes]

  proof parts_join(piece, ' ', piece)
  if edit lines.last() is some(line) and line.char_count() + 1 + piece.char_count() <= line_width {
    proof parts_join(line, ' ', piece)
    line.push(' ')
    line.add(piece)
  } else {
    lines.push(piece)
  }
}

// Returns what stands between the spaces of these lines.
pub spec fn words_on(lines: [Text]) -> List<List<u8>> { lines.flat_map(line => line.parts(' ')) }

// Returns what a word is shown as. That's the word itself, unless it's longer than a line.
pub spec fn pieces_of(word: [u8]) -> List<List<u8>> {
  decreases word.size
  claim if word.char_count() <= 32 { result == [word] }

  // Even a word that's split loses nothing.
  claim result.flat_map(piece => piece) == word

  // A letter is only parted from an accent if it fills a line with those that come before that one.
  claim every at in 1..result.size {
    if has_accent_at(result[at], 0) { is_one_letter_filling_line(result[at - 1]) }
  }

  if word.char_count() <= 32 { return [word] }
  size = fitting_size(word)
  [word[..size]] + pieces_of(word[size..])
}

spec fn is_one_letter_filling_line(piece: [u8]) -> Bool {
  piece.char_count() == 32 and every at in 1..piece.size {
    if piece.is_boundary(at) { has_accent_at(piece, at) }
  }
}

// This is true if a character of Unicode's general category M starts at this byte.
spec fn has_accent_at(word: [u8], at: Int) -> Bool {
  0 <= at < word.size and utf8_whole(word, at) and is_in_category_m(utf8_point(word, at))
}

spec fn is_in_category_m(point: Int) -> Bool {
  opaque
  u32.of(point) is some(code)
    and Char.of(code) is some(c)
    and unicode.category(c).label.starts_with("M")
}

// Returns the size in bytes of the longest start of `word` that fits on a line.
spec fn fitting_size(word: [u8]) -> Int {
  decreases word.size
  claim min(word.size, 32) <= result <= word.size

  if word.char_count() <= 32 { word.size } else { fitting_size(word[..word.size - 1]) }
}

proof fn fitting_part_is(word: [u8], size: Int) {
  require 0 <= size <= word.size, word.is_boundary(size), word[..size].char_count() == 32
  claim fitting_size(word) == size
}
