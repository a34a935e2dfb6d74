// Gathers the words that a writer sends one by one into full lines.
import ./program_time { Time }
import ./wrap { line_width }

const max_pause_ms = 1000
const max_open_ms = 3000
const new_speaker_mark = ">>"

// A word keeps its own time, so that a mistyped one is taken back along with it.
pub data Word { text: Text, time: Time }

pub type Line { pub readonly words: List<Word> }
  claim @words.size > 0 and @words.sum(word => word.text.char_count() + 1) - 1 <= 32
  claim every word in @words { word.text.size > 0 and not word.text.bytes.has(' ') }

pub fn Line.text(self) -> Text {
  claim result.parts(' ') == @words.map(word => word.text.bytes)
  claim result.char_count() <= 32

  @words.map(word => word.text[..]).join(" ")
}

// Returns the latest time that was given for any of the line's words.
pub fn Line.time(self) -> Time {
  claim every word in @words { word.time <= result }
  claim any word in @words { word.time == result }

  @words.map(word => word.time).max() else panic("a line has a word")
}

fn Line.continues_with(self, word: Str) -> Bool {
  width = @words.sum(each => each.text.char_count() + 1) + word.char_count()
  width <= line_width and not word.starts_with(new_speaker_mark)
}

// Both times are by the relay's clock.
pub data OpenLine { line: Line, opened_at: Time, edited_at: Time }

// From this time on, the line can't be changed.
pub fn OpenLine.closes_at(self) -> Int {
  claim result == min(@edited_at + 1000, @opened_at + 3000)

  min(@edited_at + max_pause_ms, @opened_at + max_open_ms)
}

// Returns none if that was the only word.
pub fn OpenLine.without_last_word(self, now: Time) -> OpenLine? {
  claim (result is none) == (@line.words.size == 1)
  claim if result is some(open) {
    open.line.words == @line.words[..@line.words.size - 1]
      and open.opened_at == @opened_at
      and open.edited_at == now
  }

  kept = @line.words[..@line.words.size - 1]
  if kept.is_empty() { return none }
  OpenLine { line: Line { words: kept }, opened_at: @opened_at, edited_at: now }
}

pub data Gathered { closed: List<Line>, open: OpenLine? }

pub fn Gathered.line_count(self) -> Int { @closed.size + Int(@open is not none) }

// Adds each word of `text` to the open line, or to a new one. Returns the lines that this closes,
// and the one that's left open.
pub fn gather(take open: OpenLine?, text: Str, time: Time, now: Time) -> Gathered {
  var gathered = Gathered { closed: [], open }
  if gathered.open is some(line) and line.closes_at() <= now { gathered.close() }
  for word in text.words() { gathered.add(word, time, now) }
  gathered
}

fn Gathered.add(edit self, word: Str, time: Time, now: Time) {
  proved require word.size > 0 and not word.bytes.has(' ')

  if edit @open is some(open) and open.line.continues_with(word) {
    open.line.words.push(Word { text: word, time })
    open.edited_at = now
    return
  }

  @close()
  if word.char_count() <= line_width {
    line = Line { words: [Word { text: word, time }] }
    @open = OpenLine { line, opened_at: now, edited_at: now }
  } else {
    // No piece stays open, so that part of a word can't be taken back.
    @closed.append(wrap.cut(word).map(piece => Line { words: [Word { text: piece, time }] }))
  }
}

fn Gathered.close(edit self) {
  if @open.take() is some(open) { @closed.push(open.line) }
}
