// The caption desk: whose turn it is to write, and the text that's waiting to go on air.
//
// A cue's lines join one queue together, and nothing overtakes them. That's what makes a handoff
// fall between two cues, with the outgoing writer's pending text first. Her open line joins the
// queue before anything else can. As in `STATUS`, "pending" means the queue and the open line.
import ./gather { Line, OpenLine }
import ./program_time { Time }
import ./screen { AiredLine, Screen }
import ./wrap

// A cue holds up all that's behind it, so a mistyped time mustn't be able to stop the captions.
const max_lead_ms = 30_000

// This is about two minutes of captions.
const max_pending_lines = 128

// Two writers may have the same name, as when one reconnects before her old connection has ended.
pub data Writer { id: Int, name: Text }

pub data QueuedLine { writer_name: Text, cue_time: Time, text: Text }

// A mark has no space before it, so a line's text alone doesn't say which words it was made from.
pub spec data WrittenLine { text: List<u8>, words: List<List<u8>> }

// There's a spelling for each kind of line. A cue's has a space between any two words, even before
// one such as `?`, and a line that was gathered from `WORDS` has none before a mark.
spec fn WrittenLine.shows_its_words(self) -> Bool {
  @text.parts(' ') == @words or @text == gather.spelled(@words)
}

spec fn written_cue(lines: [Text]) -> List<WrittenLine> {
  lines.map(line => WrittenLine { text: line.bytes, words: line.parts(' ') })
}

spec fn written_line(line: Line) -> WrittenLine {
  words = gather.texts_of(line.words)
  WrittenLine { text: gather.spelled(words), words }
}

pub type Refusal = not_your_turn | too_far_ahead | backlog_full | too_late

pub type Desk {
  pub readonly turn: Writer? = none,  // This is the one writer whose text is accepted.
  pub readonly queue: List<QueuedLine> = [],
  pub readonly open_line: OpenLine? = none,  // This has her latest words, and isn't queued yet.
  pub readonly screen: Screen = Screen(),

  pub readonly ever_queued: ProofOnly<List<WrittenLine>> = proof_only([]),
}
  // Each line that was queued has aired once or is still in the queue, and their order never
  // changes.
  claim @ever_queued.map(line => line.text)
    == @screen.aired.map(line => line.text.bytes) + @queue.map(line => line.text.bytes)
  claim every line in @ever_queued { line.shows_its_words() }

  claim every line in @queue { line.text.char_count() <= 32 }
  claim every line in @screen.aired { line.text.char_count() <= 32 }
  claim @queue.size + Int(@open_line is not none) <= 128

  // No line stays open past the end of its writer's turn.
  claim @open_line is none or @turn is not none
  claim every method { @turn?.id == (old @turn)?.id or @open_line is none }

// Returns the queue as it will be once the open line has closed.
pub spec fn Desk.pending(self) -> List<QueuedLine> {
  if @turn is some(writer) and @open_line is some(open) {
    @queue + [queued_line(writer.name, open.line)]
  } else {
    @queue
  }
}

// Returns every line that has been queued, and then the open one.
pub spec fn Desk.written(self) -> List<WrittenLine> {
  if @open_line is some(open) { @ever_queued + [written_line(open.line)] } else { @ever_queued }
}

// Returns every word and mark that has been accepted, and hasn't been taken back.
pub spec fn Desk.words(self) -> List<List<u8>> { @written().flat_map(line => line.words) }

fn queued_line(writer_name: Str, line: Line) -> QueuedLine {
  claim every word in line.words { word.time <= result.cue_time }
  claim result.text.bytes == gather.spelled(gather.texts_of(line.words))

  QueuedLine { writer_name, cue_time: line.time(), text: line.text() }
}

pub fn Desk.new() -> Desk { Desk {} }

// An open line counts as pending, so that there's always room to close it.
pub fn Desk.pending_count(self) -> Int {
  claim result == @pending().size

  @queue.size + Int(@open_line is not none)
}

// Returns the name of the writer who's on air. After a takeover, that's still the outgoing writer
// until the last of her pending text has aired.
pub fn Desk.live_name(self) -> Text? {
  claim result == if @queue.is_empty() { @turn?.name } else { @queue[0].writer_name }

  if @queue.first() is some(line) { line.writer_name } else { @turn?.name }
}

pub fn Desk.is_turn_of(self, writer_id: Int) -> Bool { @turn?.id == writer_id }

// Gives `writer` the turn, and returns whoever had it.
pub fn Desk.take_over(edit self, take writer: Writer) -> Writer? {
  claim if (old @turn)?.id == old writer.id {
    identical(self, Desk { ..old self, turn: old writer })
  } else {
    @has_closed_line_of(old self) and @turn == old writer
  }

  claim result == old @turn

  if not @is_turn_of(writer.id) { @close_line() }
  replace(edit @turn, writer)
}

// Ends the writer's turn, if it's hers. Her pending text still airs.
pub fn Desk.leave(edit self, writer_id: Int) {
  claim if (old @turn)?.id == writer_id {
    @has_closed_line_of(old self) and @turn is none
  } else {
    identical(self, old self)
  }

  if not @is_turn_of(writer_id) { return }
  @close_line()
  @turn = none
}

// This is true if any line that was open has joined the queue, and no other text has changed.
pub spec fn Desk.has_closed_line_of(self, earlier: Desk) -> Bool {
  @open_line is none
    and @queue == earlier.pending()
    and @ever_queued == earlier.written()
    and identical(@screen, earlier.screen)
}

fn Desk.close_line(edit self) {
  claim @has_closed_line_of(old self) and @turn == old @turn

  if @turn is some(writer) and @open_line.take() is some(open) {
    @ever_queued = proof_only(@ever_queued + [written_line(open.line)])
    @queue.push(queued_line(writer.name, open.line))
  }
}

pub spec fn Desk.has_wait_ended(self, now: Time) -> Bool {
  @open_line is some(open) and (now >= open.edited_at + 1000 or now >= open.opened_at + 4000)
}

pub fn Desk.close_line_if_wait_ended(edit self, now: Time) {
  claim if (old self).has_wait_ended(now) {
    @has_closed_line_of(old self) and @turn == old @turn
  } else {
    identical(self, old self)
  }

  if @open_line is some(open) and open.closes_at() <= now { @close_line() }
}

pub spec fn Desk.accepts_cue(self, writer_id: Int, cue_time: Time, text: Str, now: Time) -> Bool {
  @turn?.id == writer_id
    and cue_time <= now + 30_000
    and @pending().size + wrap.wrap(text).size <= 128
}

pub spec fn lines_of_cue(writer_name: Text, cue_time: Time, text: Str) -> List<QueuedLine> {
  wrap.wrap(text).map(line => QueuedLine { writer_name, cue_time, text: line })
}

// Queues any open line and then all of a cue's lines, or changes nothing.
pub fn Desk.add_cue(edit self, writer: Writer, cue_time: Time, text: Str, now: Time) fails Refusal {
  claim succeeds == (old self).accepts_cue(writer.id, cue_time, text, now)
  claim if fails { identical(self, old self) }
  claim if succeeds {
    @ever_queued == (old self).written() + written_cue(wrap.wrap(text))
      and @queue == (old self).pending() + lines_of_cue(writer.name, cue_time, text)
      and @open_line is none
      and @words() == (old self).words() + text.word_list().flat_map(word => wrap.pieces_of(word))
  }

  claim @turn == old @turn and identical(@screen, old @screen)

  @check_turn_and_time(writer.id, cue_time, now)
  lines = wrap.wrap(text)
  if @pending_count() + lines.size > max_pending_lines { fail Refusal.backlog_full }

  @close_line()
  proof words_of_cue(lines)
  @ever_queued = proof_only(@ever_queued + written_cue(lines))
  @queue.append(lines.map(line => QueuedLine { writer_name: writer.name, cue_time, text: line }))
}

pub spec fn Desk.accepts_words(self, writer_id: Int, time: Time, text: Str, now: Time) -> Bool {
  @turn?.id == writer_id
    and time <= now + 30_000
    and @queue.size + gather.gather(@open_line, text, time, now).line_count() <= 128
}

pub spec fn Desk.has_added_words(
  self,
  earlier: Desk,
  writer_name: Text,
  time: Time,
  text: Str,
  now: Time,
) -> Bool {
  gathered = gather.gather(earlier.open_line, text, time, now)
  @queue == earlier.queue + gathered.closed.map(line => queued_line(writer_name, line))
    and @open_line == gathered.open
}

// Adds all of the words to the open line and those that follow it, or changes nothing.
pub fn Desk.add_words(edit self, writer: Writer, time: Time, text: Str, now: Time) fails Refusal {
  claim succeeds == (old self).accepts_words(writer.id, time, text, now)
  claim if fails { identical(self, old self) }
  claim if succeeds {
    @has_added_words(old self, writer.name, time, text, now)
      and @words() == (old self).words() + text.word_list().flat_map(word => wrap.pieces_of(word))
  }

  claim @turn == old @turn and identical(@screen, old @screen)

  @check_turn_and_time(writer.id, time, now)
  gathered = gather.gather(@open_line, text, time, now)
  if @queue.size + gathered.line_count() > max_pending_lines { fail Refusal.backlog_full }

  lines = gathered.closed.map(line => queued_line(writer.name, line))
  proof words_on_lines(gathered.closed)
  @ever_queued = proof_only(@ever_queued + gathered.closed.map(line => written_line(line)))
  @queue.append(lines)
  @open_line = gathered.open
  proof words_with_open_line(old self)
  proof words_with_open_line(self)
}

pub spec fn Desk.accepts_undo(self, writer_id: Int, now: Time) -> Bool {
  @turn?.id == writer_id and @open_line is not none and not @has_wait_ended(now)
}

// This is true if the open line has lost its last word, and nothing else has changed.
pub spec fn Desk.has_undone(self, earlier: Desk, now: Time) -> Bool {
  earlier.open_line is some(was)
    and identical(self, Desk { ..earlier, open_line: was.without_last_word(now) })
}

pub spec fn Desk.lacks_last_word_of(self, earlier: Desk) -> Bool {
  @words().is_prefix_of(earlier.words()) and @words().size == earlier.words().size - 1
}

// Takes back the last word of the open line.
pub fn Desk.undo(edit self, writer_id: Int, now: Time) fails Refusal {
  claim succeeds == (old self).accepts_undo(writer_id, now)
  claim if fails { identical(self, old self) }
  claim if succeeds { @has_undone(old self, now) and @lacks_last_word_of(old self) }

  if not @is_turn_of(writer_id) { fail Refusal.not_your_turn }
  open = @open_line else fail Refusal.too_late
  if open.closes_at() <= now { fail Refusal.too_late }
  @open_line = open.without_last_word(now)
}

pub fn Desk.break_line(edit self, writer_id: Int) fails Refusal {
  claim succeeds == ((old @turn)?.id == writer_id)
  claim if succeeds { @has_closed_line_of(old self) } else { identical(self, old self) }
  claim @turn == old @turn

  if not @is_turn_of(writer_id) { fail Refusal.not_your_turn }
  @close_line()
}

fn Desk.check_turn_and_time(self, writer_id: Int, time: Time, now: Time) fails Refusal {
  if not @is_turn_of(writer_id) { fail Refusal.not_your_turn }
  if time > now + max_lead_ms { fail Refusal.too_far_ahead }
}

// Returns when the next line may air, or none if the queue is empty.
pub fn Desk.next_air_time(self, now: Time) -> Int? {
  claim result == if @queue.is_empty() { none } else { @screen.retime(@queue[0].cue_time, now) }

  @screen.retime((try @queue.first()).cue_time, now)
}

// A line can air in the same millisecond as its wait ends, but never while it's open.
pub spec fn Desk.has_line_to_air(self, now: Time) -> Bool {
  closed = if @has_wait_ended(now) { @pending() } else { @queue }
  closed.first() is some(line) and @screen.retime(line.cue_time, now) == now
}

// Airs the first queued line if it's due. Each line needs a start of its own, so only one can be.
pub fn Desk.air(edit self, now: Time) -> AiredLine? {
  claim (result is not none) == ((old self).next_air_time(now) == now)
  claim if result is some(line) {
    line.text == (old @queue)[0].text
      and line.start == now
      and (old @queue)[0].cue_time <= line.start
      and @screen.aired == old @screen.aired + [line]
      and @queue == (old @queue)[1..]
      and @turn == old @turn
      and @open_line == old @open_line
  } else {
    identical(self, old self)
  }

  next = try @queue.first()
  line = try @screen.show(next.text, next.cue_time, now)
  @queue.remove(0)
  line
}

proof fn words_with_open_line(desk: Desk) {
  claim desk.words()
    == desk.ever_queued.flat_map(line => line.words)
      + gather.texts_of(gather.words_in(desk.open_line))
}

proof fn words_of_cue(lines: [Text]) {
  decreases lines.size
  claim written_cue(lines).flat_map(line => line.words) == wrap.words_on(lines)

  if lines.size > 0 { words_of_cue(lines[..lines.size - 1]) }
}

proof fn words_on_lines(lines: [Line]) {
  decreases lines.size
  claim lines.map(line => written_line(line)).flat_map(line => line.words)
    == gather.texts_of(lines.flat_map(line => line.words))

  if lines.size > 0 { words_on_lines(lines[..lines.size - 1]) }
}
