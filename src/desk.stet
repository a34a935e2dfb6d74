// The caption desk: whose turn it is to write, and the text that's waiting to go on air.
//
// A cue's lines join one queue together, and nothing overtakes them. That's what makes a handoff
// fall between two cues, with the outgoing writer's pending text first.
import ./program_time { Time }
import ./screen { AiredLine, Screen }
import ./wrap

// A cue holds up all that's behind it, so a mistyped time mustn't be able to stop the captions.
const max_lead_ms = 30_000

// This is about two minutes of captions.
const max_pending_lines = 128

// Two writers may have the same name, as when one reconnects before her old connection has ended.
pub data Writer { id: Int, name: Text }

pub data PendingLine { writer_name: Text, cue_time: Time, text: Text }

pub type Refusal = not_your_turn | too_far_ahead | backlog_full

pub type Desk {
  pub readonly turn: Writer? = none,  // This is the one writer whose cues are accepted.
  pub readonly pending: List<PendingLine> = [],
  pub readonly screen: Screen = Screen(),
  pub readonly accepted: ProofOnly<List<Text>> = proof_only([]),  // every line ever queued
}
  // Each accepted line has aired once or is still waiting, and their order never changes.
  claim @accepted == @screen.aired.map(line => line.text) + @pending.map(line => line.text)

  claim every line in @pending { line.text.char_count() <= 32 }
  claim every line in @screen.aired { line.text.char_count() <= 32 }
  claim @pending.size <= 128

pub fn Desk.new() -> Desk { Desk {} }

// Returns the name of the writer who's on air. After a takeover, that's still the outgoing writer
// until the last of her pending text has aired.
pub fn Desk.live_name(self) -> Text? {
  claim result == if @pending.is_empty() { @turn?.name } else { @pending[0].writer_name }

  if @pending.first() is some(line) { line.writer_name } else { @turn?.name }
}

pub fn Desk.is_turn_of(self, writer_id: Int) -> Bool { @turn?.id == writer_id }

// Gives `writer` the turn, and returns whoever had it.
pub fn Desk.take_over(edit self, take writer: Writer) -> Writer? {
  claim identical(self, Desk { ..old self, turn: old writer })
  claim result == old @turn

  replace(edit @turn, writer)
}

// Ends the writer's turn, if it's hers. Her pending text still airs.
pub fn Desk.leave(edit self, writer_id: Int) {
  claim identical(self, Desk { ..old self, turn: @turn })
  claim @turn == if (old @turn)?.id == writer_id { none } else { old @turn }

  if @is_turn_of(writer_id) { @turn = none }
}

pub spec fn Desk.accepts(self, writer_id: Int, cue_time: Time, text: Str, now: Time) -> Bool {
  @turn?.id == writer_id
    and cue_time <= now + 30_000
    and @pending.size + wrap.wrap(text).size <= 128
}

pub spec fn lines_of_cue(writer_name: Text, cue_time: Time, text: Str) -> List<PendingLine> {
  wrap.wrap(text).map(line => PendingLine { writer_name, cue_time, text: line })
}

// Queues all of a cue's lines, or none of them.
pub fn Desk.submit(edit self, writer: Writer, cue_time: Time, text: Str, now: Time) fails Refusal {
  claim succeeds == (old self).accepts(writer.id, cue_time, text, now)
  claim if fails { identical(self, old self) }
  claim if succeeds {
    @accepted == old @accepted + wrap.wrap(text)
      and @pending == old @pending + lines_of_cue(writer.name, cue_time, text)
  }

  claim @turn == old @turn and identical(@screen, old @screen)

  if not @is_turn_of(writer.id) { fail Refusal.not_your_turn }
  if cue_time > now + max_lead_ms { fail Refusal.too_far_ahead }
  lines = wrap.wrap(text)
  if @pending.size + lines.size > max_pending_lines { fail Refusal.backlog_full }

  @accepted = proof_only(@accepted + lines)
  @pending.append(lines.map(line => PendingLine { writer_name: writer.name, cue_time, text: line }))
}

// Returns when the next line may air, or none if no line is waiting.
pub fn Desk.next_air_time(self, now: Time) -> Int? {
  claim result == if @pending.is_empty() { none } else { @screen.retime(@pending[0].cue_time, now) }

  @screen.retime((try @pending.first()).cue_time, now)
}

// Airs the first pending line if it's due. Each line needs a start of its own, so only one can be.
pub fn Desk.air(edit self, now: Time) -> AiredLine? {
  claim (result is not none) == ((old self).next_air_time(now) == now)
  claim if result is some(line) {
    line.text == (old @pending)[0].text
      and line.start == now
      and (old @pending)[0].cue_time <= line.start
      and @screen.aired == old @screen.aired + [line]
      and @pending == (old @pending)[1..]
      and @turn == old @turn
  } else {
    identical(self, old self)
  }

  next = try @pending.first()
  line = try @screen.show(next.text, next.cue_time, now)
  @pending.remove(0)
  line
}
