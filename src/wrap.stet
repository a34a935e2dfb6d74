// Splits a cue's text into lines that fit on the screen.
import unicode

// A character is a Unicode code point.
pub const line_width = 32

// Fills each line with as many words as fit, and puts one space between them.
pub fn wrap(text: Str) -> List<Text> {
  claim every line in result { 0 < line.size and line.char_count() <= 32 }

  // Reading the lines gives the text's words in order, and only those that are too long are split.
  claim words_on(result) == text.word_list().flat_map(word => pieces_of(word))

  var lines = List<Text>()
  for word in text.words() {
    // The words on the lines so far, and then those that are left, are all of the text's.
    invariant words_on(lines) + _rest.remaining().flat_map(each => pieces_of(each))
      == text.word_list().flat_map(each => pieces_of(each))

    add_word(edit lines, word)
  }

  lines
}

fn add_word(edit lines: List<Text>, word: Str) {
  proved require word.size > 0 and not word.bytes.has(' ')
  proved require every line in lines { 0 < line.size and line.char_count() <= 32 }
  claim every line in lines { 0 < line.size and line.char_count() <= 32 }
  claim words_on(lines) == words_on(old lines) + pieces_of(word)

  if word.char_count() > line_width {
    // Even a piece that would fit on the last line starts one of its own.
    pieces = cut(word)
    proof each_is_one_word(pieces)
    lines.append(pieces)
  } else if edit lines.last() is some(line)
      and line.char_count() + 1 + word.char_count() <= line_width {
    proof parts_join(line, ' ', word)
    line.push(' ')
    line.add(word)
  } else {
    lines.push(word)
  }
}

// Cuts a word into pieces that each fit on a line.
pub fn cut(word: Str) -> List<Text> {
  proved require word.size > 0 and not word.bytes.has(' ')
  claim result.map(piece => piece.bytes) == pieces_of(word)
  claim every piece in result {
    piece.size > 0 and piece.char_count() <= 32 and not piece.bytes.has(' ')
  }

  var pieces = List<Text>(), rest = word
  while rest.char_count() > line_width {
    invariant rest.size > 0 and not rest.bytes.has(' ')
    invariant pieces.map(piece => piece.bytes) + pieces_of(rest) == pieces_of(word)

    piece = first_piece(rest)
    pieces.push(piece)
    rest = rest[piece.size..]
  }

  pieces.push(rest)
  pieces
}

// Returns as much of a long word as fits on a line, without parting a letter from its accents. If
// they're too many for any line, it's just filled.
fn first_piece(word: Str) -> Str {
  proved require word.char_count() > 32
  claim result.bytes == word.bytes[..cut_size(word)] and result.char_count() <= 32

  full = word.first_chars(line_width)
  proof fitting_part_is(word, full.size)
  for size in reverse 1..full.size + 1 {
    invariant every at in size..full.size + 1 { not can_cut_at(word, at) }

    if word.is_boundary(size) and not starts_with_accent(word[size..]) { return word[..size] }
  }

  full
}

fn starts_with_accent(text: Str) -> Bool {
  claim result == has_accent_at(text, 0)

  var rest = text
  first = rest.next_char() else return false
  unicode.category(first) is :nonspacing_mark | :spacing_mark | :enclosing_mark
}

// Returns what stands between the spaces of these lines.
pub spec fn words_on(lines: [Text]) -> List<List<u8>> { lines.flat_map(line => line.parts(' ')) }

// Returns what a word is shown as. That's the word itself, unless it's longer than a line.
pub spec fn pieces_of(word: [u8]) -> List<List<u8>> {
  decreases word.size
  claim if word.char_count() <= 32 { result == [word] }
  claim result.size > 0 and result[0].is_prefix_of(word)

  // Even a word that's split loses nothing.
  claim result.flat_map(piece => piece) == word

  // A letter is only parted from an accent if it fills a line with those that come before that one.
  claim every at in 1..result.size {
    if has_accent_at(result[at], 0) { is_one_letter_filling_line(result[at - 1]) }
  }

  if word.char_count() <= 32 { return [word] }
  size = cut_size(word)
  cut_keeps_accents(word, pieces_of(word[size..])[0])
  [word[..size]] + pieces_of(word[size..])
}

// A word is cut at the last place within 32 characters that isn't just before an accent, or else
// at 32.
spec fn cut_size(word: [u8]) -> Int {
  opaque

  claim min(word.size, 1) <= result <= fitting_size(word)
  claim every at in result + 1..fitting_size(word) + 1 { not can_cut_at(word, at) }
  claim can_cut_at(word, result)
    or result == fitting_size(word) and every at in 1..result { not can_cut_at(word, at) }

  full = fitting_size(word)
  last = range_list(1, full + 1).find_last_where(at => can_cut_at(word, at))
  prove every at in (last else -1) + 2..full + 1 {
    range_list(1, full + 1)[at - 1] == at and not can_cut_at(word, at)
  }

  if last is some(index) { index + 1 } else { full }
}

spec fn can_cut_at(word: [u8], at: Int) -> Bool {
  word.is_boundary(at) and not has_accent_at(word, at)
}

spec fn is_one_letter_filling_line(piece: [u8]) -> Bool {
  opaque
  piece.char_count() == 32 and every at in 1..piece.size {
    if piece.is_boundary(at) { has_accent_at(piece, at) }
  }
}

// This is true if a character of Unicode's general category M starts at this byte.
spec fn has_accent_at(word: [u8], at: Int) -> Bool {
  0 <= at < word.size and utf8_whole(word, at) and is_in_category_m(utf8_point(word, at))
}

spec fn is_in_category_m(point: Int) -> Bool {
  opaque
  u32.of(point) is some(code)
    and Char.of(code) is some(c)
    and unicode.category(c).label.starts_with("M")
}

// Returns the size in bytes of the longest start of `word` that fits on a line.
spec fn fitting_size(word: [u8]) -> Int {
  decreases word.size
  claim min(word.size, 32) <= result <= word.size
  claim if word.char_count() > 32 {
    word[..result].char_count() == 32 and word.is_boundary(result)
  }

  if word.char_count() <= 32 { word.size } else { fitting_size(word[..word.size - 1]) }
}

proof fn fitting_part_is(word: [u8], size: Int) {
  require 0 <= size <= word.size, word.is_boundary(size), word[..size].char_count() == 32
  claim fitting_size(word) == size
}

proof fn cut_keeps_accents(word: [u8], next_piece: [u8]) {
  require word.char_count() > 32, next_piece.is_prefix_of(word[cut_size(word)..])
  claim if has_accent_at(next_piece, 0) { is_one_letter_filling_line(word[..cut_size(word)]) }

  size = cut_size(word)
  if has_accent_at(next_piece, 0) { prove has_accent_at(word, size) }
}

proof fn each_is_one_word(pieces: [Text]) {
  decreases pieces.size
  require every piece in pieces { not piece.bytes.has(' ') }
  claim words_on(pieces) == pieces.map(piece => piece.bytes)

  last = pieces.last() else return
  parts_join(last, ' ', last)
  each_is_one_word(pieces[..pieces.size - 1])
}
