// Gathers the words that a writer sends one by one into full lines.
//
// An open line closes when its wait ends (`closes_at`), or when a word comes that goes on the next
// line (`place_for`). Those two functions are the whole rule here. The desk also closes a line at
// `BREAK`, at a cue and at the end of its writer's turn.
import ./program_time { Time }
import ./wrap { line_width }

const max_pause_ms = 1000
const takes_words_for_ms = 3000

// This leaves a whole pause after the line's last word, in which its mark may come.
const max_open_ms = takes_words_for_ms + max_pause_ms

const new_speaker_prefix = ">>"

// A word keeps its own time, so that a mistyped one is taken back along with it. A mark is kept as
// a word of its own, and is only joined to the one before it in the line's text.
pub data Word { text: Text, time: Time }

fn is_mark(word: Str) -> Bool {
  claim result == is_mark_spec(word)

  word.bytes.all(c => c is '.' | ',' | '?' | '!' | ':' | ';')
}

spec fn is_mark_spec(word: [u8]) -> Bool {
  every c in word { ".,?!:;".bytes.has(c) }
}

// Returns how these words read on a line. Each but the first has one space before it, unless it's a
// mark.
pub spec fn spelled(words: [List<u8>]) -> List<u8> {
  decreases words.size

  last = words.last() else return []
  earlier = spelled(words[..words.size - 1])
  if words.size == 1 or is_mark_spec(last) { earlier + last } else { earlier + [' '] + last }
}

spec fn width_of(words: [Word]) -> Int {
  if words.is_empty() { return 0 }
  words.sum(word => word.text.char_count()) + words[1..].count(word => not is_mark(word.text))
}

pub type Line { pub readonly words: List<Word>, width: Int }
  claim @words.size > 0 and @width == width_of(@words) and @width <= 32
  claim every word in @words { word.text.size > 0 and not word.text.bytes.has(' ') }

fn Line.new(take words: List<Word>) -> Line {
  proved require words.size > 0 and width_of(words) <= 32
  proved require every word in words { word.text.size > 0 and not word.text.bytes.has(' ') }
  claim result.words == old words

  chars = words.sum(word => word.text.char_count())
  spaces = words[1..].count(word => not is_mark(word.text))
  Line { words, width: chars + spaces }
}

// Returns how many characters the line would have with this word at its end.
fn Line.width_with(self, word: Str) -> Int { @width + word.char_count() + Int(not is_mark(word)) }

fn Line.has_room_for(self, word: Str) -> Bool { @width_with(word) <= line_width }

fn Line.push(edit self, take word: Word) {
  proved require word.text.size > 0 and not word.text.bytes.has(' ') and @has_room_for(word.text)
  claim @words == old @words + [old word]

  @width = @width_with(word.text)
  @words.push(word)
}

// Returns a line of what follows the last space, which is the last word and any marks after it.
fn Line.last_run(self) -> Line {
  claim result.words.size <= @words.size
    and result.words == @words[@words.size - result.words.size..]
  claim result.width == last_run_width(@words)

  start = @words.find_last_where(word => not is_mark(word.text)) else 0
  proof last_run_starts_at(@words, start)
  Line(@words[start..])
}

pub fn Line.text(self) -> Text {
  claim result.bytes == spelled(texts_of(@words))
  claim result.char_count() <= 32

  var text = ""
  for at, word in @words {
    invariant text.char_count() == width_of(@words[..at])

    if at > 0 and not is_mark(word.text) { text.push(' ') }
    text.add(word.text)
  }

  text
}

// Returns the latest time that was given for any of the line's words.
pub fn Line.time(self) -> Time {
  claim every word in @words { word.time <= result }
  claim any word in @words { word.time == result }

  @words.map(word => word.time).max() else panic("a line has a word")
}

// Both times are by the relay's clock.
pub data OpenLine { line: Line, opened_at: Time, edited_at: Time }

// From this time on, the line can't be changed.
pub fn OpenLine.closes_at(self) -> Int {
  claim result == min(@edited_at + 1000, @opened_at + 4000)

  min(@edited_at + max_pause_ms, @opened_at + max_open_ms)
}

// With `next_line_after`, these words go down from the end of the open line to start the next.
type Place = same_line | next_line | next_line_after(Line)

// Decides where a word goes, if it comes before the line's wait has ended.
fn OpenLine.place_for(self, word: Str, now: Time) -> Place {
  // A mark only starts a line by itself if no line could hold it with its word.
  claim if is_mark_spec(word) and result is :next_line {
    last_run_width(@line.words) + word.char_count() > 32
  }

  if is_mark(word) {
    if @line.has_room_for(word) { return :same_line }

    // Bringing its word down is no use if the mark wouldn't fit there either.
    run = @line.last_run()
    return if run.has_room_for(word) { :next_line_after(run) } else { :next_line }
  }

  if word.starts_with(new_speaker_prefix) { return :next_line }
  if now >= @opened_at + takes_words_for_ms { return :next_line }
  if @line.has_room_for(word) { :same_line } else { :next_line }
}

// Returns none if that was the only word.
pub fn OpenLine.without_last_word(self, now: Time) -> OpenLine? {
  claim (result is none) == (@line.words.size == 1)
  claim if result is some(open) {
    open.line.words == @line.words[..@line.words.size - 1]
      and open.opened_at == @opened_at
      and open.edited_at == now
  }

  kept = @line.words[..@line.words.size - 1]
  if kept.is_empty() { return none }
  OpenLine { line: Line(kept), opened_at: @opened_at, edited_at: now }
}

pub data Gathered { closed: List<Line>, open: OpenLine? }

pub spec fn Gathered.words(self) -> List<Word> {
  @closed.flat_map(line => line.words) + words_in(@open)
}

pub spec fn words_in(open: OpenLine?) -> List<Word> {
  if open is some(each) { each.line.words } else { [] }
}

pub spec fn texts_of(words: [Word]) -> List<List<u8>> { words.map(word => word.text.bytes) }

// This is true if `later` is `earlier`, followed by words that all have this time.
spec fn grew_at(time: Time, earlier: [Word], later: [Word]) -> Bool {
  earlier.is_prefix_of(later) and every at in earlier.size..later.size { later[at].time == time }
}

spec fn Gathered.lines(self) -> List<Line> {
  if @open is some(open) { @closed + [open.line] } else { @closed }
}

// Returns how many characters follow the last space on a line of these words.
spec fn last_run_width(words: [Word]) -> Int {
  decreases words.size

  last = words.last() else return 0
  joined_to = if is_mark_spec(last.text) { last_run_width(words[..words.size - 1]) } else { 0 }
  joined_to + last.text.char_count()
}

// This is true if `lower` begins with a mark that could have shared a line with what it belongs to.
spec fn strands_mark(upper: [Word], lower: [Word]) -> Bool {
  lower.first() is some(word)
    and is_mark_spec(word.text)
    and last_run_width(upper) + word.text.char_count() <= 32
}

// This is true if no line from `from_line` on is parted from a mark that could have shared it.
// Lines count from 0.
spec fn Gathered.keeps_marks_joined(self, from_line: Int) -> Bool {
  lines = @lines()
  every at in 1..lines.size {
    at <= from_line or not strands_mark(lines[at - 1].words, lines[at].words)
  }
}

// This is true if an open line that ends in a word stays open for a full second from now, so that
// the limit on its age can't part that word from a mark that's still to come.
spec fn Gathered.waits_for_mark(self, now: Time) -> Bool {
  if @open is some(open) and open.line.words.last() is some(last) and not is_mark_spec(last.text) {
    open.closes_at() == now + 1000
  }
}

// This is true if the first line has nothing but marks after this many words.
spec fn Gathered.has_only_marks_after(self, count: Size) -> Bool {
  @lines().first() is some(line)
    and every at in count..line.words.size { is_mark_spec(line.words[at].text) }
}

pub fn Gathered.line_count(self) -> Int {
  claim result == @closed.size + if @open is none { 0 } else { 1 }

  @closed.size + Int(@open is not none)
}

// Adds each word of `text` to the open line, or to a new one. Returns the lines that this closes,
// and the one that's left open.
pub fn gather(take open: OpenLine?, text: Str, time: Time, now: Time) -> Gathered {
  // No word is lost, repeated or moved, and each has the time that it was given.
  claim texts_of(result.words())
    == texts_of(words_in(old open)) + text.word_list().flat_map(word => wrap.pieces_of(word))
  claim grew_at(time, words_in(old open), result.words())

  // Adding words never restarts a line's age, or changes one whose wait has ended.
  claim if result.open is some(left) {
    left.opened_at == if result.closed.is_empty() { (old open)?.opened_at else now } else { now }
  }

  claim if old open is some(was) and was.closes_at() <= now { result.closed.first() == was.line }

  // After a word, its writer always has a full second in which to send its mark.
  claim if result.words().size > words_in(old open).size { result.waits_for_mark(now) }

  // A line that has been open for three seconds takes nothing but marks.
  spec is_aged = old open is some(was) and now >= was.opened_at + 3000
  claim if is_aged { result.has_only_marks_after(words_in(old open).size) }

  // A mark is only parted from an open line's last word if no line could hold them both. If line
  // 0's wait has ended, it's no longer open, so this starts from line 1.
  spec from_line = if old open is some(was) and was.closes_at() <= now { 1 } else { 0 }
  claim if every word in text.word_list() { word.char_count() <= 32 } {
    result.keeps_marks_joined(from_line)
  }

  var gathered = Gathered { closed: [], open }
  if gathered.open is some(line) and line.closes_at() <= now { gathered.close() }
  for word in text.words() {
    invariant texts_of(gathered.words()) + _rest.remaining().flat_map(each => wrap.pieces_of(each))
      == texts_of(words_in(old open)) + text.word_list().flat_map(each => wrap.pieces_of(each))
    invariant if gathered.closed.is_empty() {
      (gathered.open?.opened_at else now) == ((old open)?.opened_at else now)
    } else {
      (gathered.open?.opened_at else now) == now
    }

    invariant if every each in text.word_list() { each.char_count() <= 32 } {
      gathered.keeps_marks_joined(from_line)
        and (gathered.open is not none or gathered.closed.size <= from_line)
        and every each in _rest.remaining() { each.char_count() <= 32 }
    }

    gathered.add(word, time, now)
  }

  gathered
}

// Its claims are those of `gather` for one word, so that the loop there can rely on them.
fn Gathered.add(edit self, word: Str, time: Time, now: Time) {
  proved require word.size > 0 and not word.bytes.has(' ')

  // The word goes last, with its time, and those before it stay as they were.
  claim texts_of(@words()) == texts_of((old self).words()) + wrap.pieces_of(word)
  claim grew_at(time, (old self).words(), @words())

  // A word that fits on a line leaves one open for its marks. Marks that were joined stay joined,
  // and so is this one, unless the line before it had already closed.
  claim if word.char_count() <= 32 {
    @open is not none and every from_line: Int {
      if (old self).keeps_marks_joined(from_line)
          and (old @open is not none or old @closed.size <= from_line) {
        @keeps_marks_joined(from_line)
      }
    }
  }

  // Once the first line has closed, or been open for three seconds, it gains nothing but marks.
  claim if old @closed.size > 0 or old @open is some(was) and now >= was.opened_at + 3000 {
    every count: Size {
      if (old self).has_only_marks_after(count) { @has_only_marks_after(count) }
    }
  }

  if edit @open is some(open) {
    match take open.place_for(word, now) {
      :same_line => {}
      :next_line_after(run) => {
        @closed.push(Line(open.line.words[..open.line.words.size - run.words.size]))
        open = OpenLine { line: run, opened_at: now, edited_at: now }
      }
      :next_line => @close()
    }
  }

  if edit @open is some(open) {
    open.line.push(Word { text: word, time })
    open.edited_at = now
  } else if word.char_count() <= line_width {
    line = Line([Word { text: word, time }])
    @open = OpenLine { line, opened_at: now, edited_at: now }
  } else {
    // No piece stays open, so that part of a word can't be taken back.
    pieces = wrap.cut(word).map(piece => Line([Word { text: piece, time }]))
    prove every each in pieces.flat_map(line => line.words) { each.time == time }
    proof one_word_on_each(pieces, wrap.pieces_of(word))
    @closed.append(pieces)
  }
}

fn Gathered.close(edit self) {
  claim @words() == (old self).words()

  if @open.take() is some(open) { @closed.push(open.line) }
}

proof fn last_run_starts_at(words: [Word], start: Int) {
  decreases words.size
  require 0 <= start < words.size
  require start == 0 or not is_mark_spec(words[start].text)
  require every at in start + 1..words.size { is_mark_spec(words[at].text) }
  claim last_run_width(words) == width_of(words[start..])

  if start < words.size - 1 { last_run_starts_at(words[..words.size - 1], start) }
}

proof fn one_word_on_each(lines: [Line], texts: [List<u8>]) {
  decreases lines.size
  require lines.size == texts.size
  require every at, line in lines { line.words is [word] and word.text.bytes == texts[at] }
  claim texts_of(lines.flat_map(line => line.words)) == texts

  if lines.size > 0 {
    one_word_on_each(lines[..lines.size - 1], texts[..texts.size - 1])
  }
}
