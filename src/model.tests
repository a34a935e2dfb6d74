// A slow, plain relay that's written from README.md and NOTES.md. It works out all that each client
// should hear, and when. It shares no code with the real one, so that a slip can't change both.
import unicode

data Member { peer: Text, role: Text, name: Text }
data Waiting { writer_name: Text, time: Int, text: Text }
data Typed { text: Text, time: Int }
data Span { start: Int, end: Int }

pub type Model {
  pub readonly now: Int = 0,
  pub readonly heard: Map<Text, List<Text>> = Map(),  // Each line begins with when it's heard.
  members: List<Member> = [],
  turn: Member? = none,
  waiting: List<Waiting> = [],
  open: List<Typed> = [],  // This is empty if no line is open.
  opened_at: Int = 0,
  touched_at: Int = 0,
  aired: List<Span> = [],
  live: Text = "-",
}

pub fn Model.new() -> Model { Model {} }

pub fn Model.join(edit self, peer: Str, greeting: Str) {
  (role, name) = greeting.cut(' ')
  @members.push(Member { peer, role, name: name else "" })
  @tell(peer, "WELCOME {@now}")
  if role != "ENCODER" { @tell(peer, "LIVE {@live}") }
}

pub fn Model.leave(edit self, peer: Str) {
  @members.retain(member => member.peer != peer)
  if @turn?.peer == peer {
    @close()
    @turn = none
  }

  @settle()
}

pub fn Model.take_over(edit self, peer: Str) {
  member = @member(peer)
  if member.role != "WRITER" { return @tell(peer, "ERROR not_a_writer") }
  if @turn is some(outgoing) and outgoing.peer != peer {
    @tell(outgoing.peer, "RELIEVED {member.name}")
    @close()
  }

  @turn = member
  @tell(peer, "OK")
  @settle()
}

pub fn Model.cue(edit self, peer: Str, time: Int, words: [Text]) {
  lines = fill_lines(words)
  if @refusal(peer, time) is some(reason) { return @tell(peer, "ERROR {reason}") }
  if @backlog() + lines.size > 128 { return @tell(peer, "ERROR backlog_full") }

  @close()
  for text in lines { @queue(text, time) }
  @tell(peer, "OK")
  @settle()
}

pub fn Model.words(edit self, peer: Str, time: Int, words: [Text]) {
  if @refusal(peer, time) is some(reason) { return @tell(peer, "ERROR {reason}") }
  var trial = copy self
  for word in words { trial.add(word, time) }
  if trial.backlog() > 128 { return @tell(peer, "ERROR backlog_full") }

  self = trial
  @touched_at = @now
  @tell(peer, "OK")
  @settle()
}

fn Model.add(edit self, word: Str, time: Int) {
  if word.char_count() > 32 {
    @close()
    for piece in pieces(word) { @queue(piece, time) }
    return
  }

  typed = Typed { text: word, time }
  var moving: List<Typed> = [typed]
  if @now - @opened_at >= 3000 and not typed.is_mark() { @close() }
  if word.starts_with(">>") or spell(@open + moving).char_count() > 32 {
    // A mark takes along all that it's joined to, if they fit on one line.
    var staying = copy @open
    while moving[0].is_mark() and staying.pop() is some(last) { moving.insert(0, last) }
    if spell(moving).char_count() <= 32 { @open = staying } else { moving = [typed] }
    @close()
  }

  if @open.is_empty() { @opened_at = @now }
  @open.append(moving)
}

pub fn Model.undo(edit self, peer: Str) {
  if @refusal(peer) is some(reason) { return @tell(peer, "ERROR {reason}") }
  if @open.pop() is none { return @tell(peer, "ERROR too_late") }
  @touched_at = @now
  @tell(peer, "OK")
}

pub fn Model.break_line(edit self, peer: Str) {
  if @refusal(peer) is some(reason) { return @tell(peer, "ERROR {reason}") }
  @close()
  @tell(peer, "OK")
  @settle()
}

fn Model.refusal(self, peer: Str, time: Int = 0) -> Text? {
  if @member(peer).role != "WRITER" { return "not_a_writer" }
  if @turn?.peer != peer { return "not_your_turn" }
  if time - @now > 30_000 { "too_far_ahead" } else { none }
}

fn Model.close(edit self) {
  if @open.map(word => word.time).max() is some(time) { @queue(spell(@open), time) }
  @open.clear()
}

fn Model.queue(edit self, text: Str, time: Int) {
  writer = @turn else panic("only the writer whose turn it is has text to queue")
  @waiting.push(Waiting { writer_name: writer.name, time, text })
}

fn Model.backlog(self) -> Int { @waiting.size + min(@open.size, 1) }

pub fn Model.status(edit self, peer: Str) {
  turn = @turn?.name else "-"
  encoders = @members.count(member => member.role == "ENCODER")
  @tell(
    peer,
    "STATUS clock={@now} live={@live} turn={turn} pending={@backlog()} encoders={encoders}",
  )
}

// It tries every millisecond, so it needs no rule for when a line will be due.
pub fn Model.wait(edit self, ms: Int) {
  for _ in 0..ms {
    @now += 1
    if @now - @touched_at == 1000 or @now - @opened_at == 4000 { @close() }
    if not @waiting.is_empty() { @settle() }
  }
}

pub fn Model.wait_until_all_aired(edit self) {
  while @backlog() > 0 { @wait(1) }
}

pub fn Model.has_just_aired(self) -> Bool { @aired.last()?.start == @now }

fn Model.settle(edit self) {
  next = @waiting.first()
  if next is some(line) and line.time <= @now and not @has_just_aired() and @has_room() {
    reading_ms = max(1000, 60 * line.text.char_count())
    end = max(@now + reading_ms, @aired.last()?.end else 0)
    @aired.push(Span { start: @now, end })
    @tell_all(["ENCODER"], "CUE {@now} {end} {line.text}")
    @waiting.remove(0)
  }

  live: Text = @waiting.first()?.writer_name else @turn?.name else "-"
  if live != @live { @tell_all(["WRITER", "OPERATOR"], "LIVE {live}") }
  @live = live
}

fn Model.has_room(self) -> Bool { @aired.last_items(2).count(span => span.end > @now) < 2 }

fn Model.member(self, peer: Str) -> Member {
  @members.first_where(member => member.peer == peer) else panic("{peer} has joined")
}

fn Model.tell(edit self, peer: Str, line: Str) {
  @heard.get_or_insert(peer, []).push("{@now} {line}")
}

fn Model.tell_all(edit self, roles: [Str], line: Str) {
  for member in @members.filter(each => roles.has(each.role)) { @tell(member.peer, line) }
}

fn Typed.is_mark(self) -> Bool { @text.chars.all(c => ".,?!:;".contains("{c}")) }

fn spell(words: [Typed]) -> Text {
  words.map(word => if word.is_mark() { word.text } else { " {word.text}" }).join("").trim_start()
}

fn fill_lines(words: [Text]) -> List<Text> {
  var lines = List<Text>()
  for word in words {
    if word.char_count() > 32 {
      lines.append(pieces(word))
    } else if lines.last() is some(last) and "{last} {word}".char_count() <= 32 {
      lines[lines.size - 1] += " {word}"
    } else {
      lines.push(word)
    }
  }

  lines
}

fn pieces(word: Str) -> List<Text> {
  var rest = word.char_list(), done = List<Text>()
  while rest.size > 32 {
    var size = 32
    for place in 1..=32 {
      if not unicode.category(rest[place]).label.starts_with("M") { size = place }
    }

    done.push(Text.from_chars(rest[..size]))
    rest.remove_range(0, size)
  }

  done + [Text.from_chars(rest)]
}
