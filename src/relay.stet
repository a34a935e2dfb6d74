// What the relay does when a client connects, sends a line or leaves. It uses no sockets or clock:
// the server passes the time in, and carries out the outputs.
import ./desk { Desk, Writer }
import ./outbox { ClientId, Outbox, Output }
import ./program_time { Time }
import ./protocol { Command, Message, Problem, Role, Status }
import ./screen { AiredLine }
import ./wrap

// Without this, connections that never speak could use up the slots that a relief writer needs.
const greeting_timeout_ms = 10_000

type Client = new(deadline: Int) | greeted(Role)

fn Client.greeting_deadline(self) -> Int? {
  if self is :new(deadline) { deadline } else { none }
}

pub type Relay {
  desk: Desk = Desk(),
  clients: Map<ClientId, Client> = Map(),
  last_id: ClientId = 0,
  announced_live: Text? = none,  // This is who writers and operators were last told is live.
  outbox: Outbox = Outbox(),
}
  // Each line that airs is sent to every encoder, once and in order, and to nobody else.
  claim every method {
    (old @desk.screen.aired).is_prefix_of(@desk.screen.aired) and every id: ClientId {
      @outbox.cues_to(id) == (old @outbox).cues_to(id) + (old self).cues_owed(id, @desk)
    }
  }

  // Only a writer who's still connected can have the turn, and under her own name.
  claim if @desk.turn is some(writer) { @role_of(writer.id) == :writer(writer.name) }
  claim every id, _ in @clients { id <= @last_id }

  // Every writer and operator was last told the same name, and `advance` makes it the right one.
  claim every id: ClientId {
    if @role_of(id) is some(:writer(_) | :operator) {
      @outbox.last_live_to(id) == :live(@announced_live)
    }
  }

  // The turn only moves when a writer takes over or leaves.
  claim every method except [disconnect, receive, run, take_over] { @desk.turn == old @desk.turn }

  // Text is only added or taken back by a client's line.
  claim every method except [receive, run] { @desk.written() == (old @desk).written() }

  // Messages only leave the outbox for the server.
  claim every method except [take_outputs] { @outbox.taken == old @outbox.taken }

  // A client keeps its role for as long as it's connected.
  claim every method except [disconnect] {
    every id: ClientId {
      (old self).role_of(id) is none or @role_of(id) == (old self).role_of(id)
    }
  }

// Returns none unless the client has greeted the relay, and hasn't left.
spec fn Relay.role_of(self, id: ClientId) -> Role? {
  if @clients.get(id) is some(:greeted(role)) { role } else { none }
}

spec fn Relay.sent_since(self, earlier: Relay, id: ClientId) -> List<Message> {
  sent = @outbox.sent_to(id)
  sent[min(earlier.outbox.sent_to(id).size, sent.size)..]
}

// Returns what this client has to be sent by the time that the desk has become `later`.
spec fn Relay.cues_owed(self, id: ClientId, later: Desk) -> List<AiredLine> {
  aired_since = later.screen.aired[min(@desk.screen.aired.size, later.screen.aired.size)..]
  if @role_of(id) == :encoder { aired_since } else { [] }
}

// A command that's accepted gets `OK`. Any other changes nothing, and a writer is told so.
spec fn Relay.has_replied(self, earlier: Relay, id: ClientId, is_accepted: Bool) -> Bool {
  if is_accepted {
    @sent_since(earlier, id) == [:ok]
  } else {
    @sent_since(earlier, id) != [:ok]
      and (earlier.role_of(id) is not some(:writer(_)) or @sent_since(earlier, id) is [:refused(_)])
      and identical(@desk, earlier.desk)
  }
}

spec fn Relay.has_answered_cue(
  self,
  earlier: Relay,
  id: ClientId,
  time: Time,
  text: Str,
  now: Time,
) -> Bool {
  is_accepted = earlier.desk.accepts_cue(id, time, text, now)
  @has_replied(earlier, id, is_accepted)
    and if is_accepted {
      earlier.role_of(id) is some(:writer(name))
        and @desk.queue == earlier.desk.pending() + desk.lines_of_cue(name, time, text)
        and @desk.open_line is none
    }
}

spec fn Relay.has_answered_words(
  self,
  earlier: Relay,
  id: ClientId,
  time: Time,
  text: Str,
  now: Time,
) -> Bool {
  is_accepted = earlier.desk.accepts_words(id, time, text, now)
  @has_replied(earlier, id, is_accepted)
    and if is_accepted {
      earlier.role_of(id) is some(:writer(name))
        and @desk.has_added_words(earlier.desk, name, time, text, now)
    }
}

spec fn Relay.has_answered_undo(self, earlier: Relay, id: ClientId, now: Time) -> Bool {
  is_accepted = earlier.desk.accepts_undo(id, now)
  @has_replied(earlier, id, is_accepted) and if is_accepted { @desk.has_undone(earlier.desk, now) }
}

spec fn Relay.has_answered_break(self, earlier: Relay, id: ClientId) -> Bool {
  is_accepted = earlier.desk.turn?.id == id
  @has_replied(earlier, id, is_accepted)
    and if is_accepted { @desk.has_closed_line_of(earlier.desk) }
}

pub fn Relay.new() -> Relay { Relay {} }

// Returns what has to be done for clients since the last call, in order.
pub fn Relay.take_outputs(edit self) -> List<Output> {
  claim result == old @outbox.waiting and @outbox.waiting == []

  @outbox.take_waiting()
}

pub fn Relay.pending_count(self) -> Int { @desk.pending_count() }

// Returns the new client's id, which no other has had.
pub fn Relay.connect(edit self, now: Time) -> ClientId {
  claim old @last_id < result <= @last_id
  claim @clients.get(result) == :new(now + 10_000)

  @last_id += 1
  @clients[@last_id] = :new(now + greeting_timeout_ms)
  @last_id
}

// Forgets a client. Any of its lines that are still to be handled are ignored.
pub fn Relay.disconnect(edit self, id: ClientId) {
  claim not @clients.has(id)
  claim @desk.turn == if (old @desk.turn)?.id == id { none } else { old @desk.turn }
  claim every other: ClientId { other == id or @role_of(other) == (old self).role_of(other) }

  @clients.swap_remove(id)
  @desk.leave(id)
}

pub fn Relay.receive(edit self, id: ClientId, line: [u8], now: Time) {
  claim if (old @clients).get(id) is some(:new(_)) { @role_of(id) == protocol.parse_greeting(line) }

  // Any writer can take over, and nothing else that a client sends changes whose turn it is.
  claim if (old self).role_of(id) is some(:writer(name)) and protocol.is_just(line, "TAKEOVER") {
    @desk.turn == Writer { id, name }
  } else {
    @desk.turn == old @desk.turn
  }

  claim if (old self).role_of(id) is not none and protocol.is_just(line, "STATUS") {
    @sent_since(old self, id) is [:status(status)]
      and status.live == @desk.live_name()
      and status.turn == @desk.turn?.name
  }

  // A cue that the desk can take is queued under its sender's name. No other is, and a writer is
  // told that hers was refused.
  claim if protocol.is_captioned(line, "CUE")
      and protocol.parse_command(line) returns :cue(time, text) {
    @has_answered_cue(old self, id, time, text, now)
  }

  claim if protocol.is_captioned(line, "WORDS")
      and protocol.parse_command(line) returns :words(time, text) {
    @has_answered_words(old self, id, time, text, now)
  }

  claim if protocol.is_just(line, "UNDO") { @has_answered_undo(old self, id, now) }
  claim if protocol.is_just(line, "BREAK") { @has_answered_break(old self, id) }

  // If a writer is told that her text was accepted, then every word that she sent will air, unless
  // she's told that she has taken it back. A line that doesn't get `OK` changes nothing.
  claim if @sent_since(old self, id) != [:ok] {
    identical(@desk, old @desk)
  } else if protocol.is_captioned(line, "CUE") or protocol.is_captioned(line, "WORDS") {
    @desk.words()
      == (old @desk).words() + protocol.caption_of(line).flat_map(word => wrap.pieces_of(word))
  } else if protocol.is_just(line, "UNDO") {
    @desk.lacks_last_word_of(old @desk)
  } else {
    @desk.written() == (old @desk).written() and @desk.pending() == (old @desk).pending()
  }

  // A writer who loses the turn is told who has it now. No other client hears of this line.
  claim every other: ClientId {
    if (old @desk.turn)?.id == other and @desk.turn is some(writer) and writer.id != other {
      @sent_since(old self, other) == [:relieved(writer.name)]
    } else {
      other == id or @sent_since(old self, other) == []
    }
  }

  match @clients.get(id) else return {
    :new(_) => {
      role = protocol.parse_greeting(line) else return @reject(id, :bad_greeting)
      @greet(id, role, now)
    }
    :greeted(role) => {
      if line.trim().is_empty() {
        // So no command is ever taken for a blank line.
        prove line.word_list() == []
        return
      }

      command = protocol.parse_command(line) catch problem { return @reject(id, problem) }
      @run(id, role, command, now)
    }
  }
}

// Answers a line that couldn't be read. A client that hasn't greeted the relay may be speaking
// another protocol, such as HTTP from a web page, so its connection is closed.
pub fn Relay.reject(edit self, id: ClientId, problem: Problem) {
  claim identical(@desk, old @desk) and @announced_live == old @announced_live

  is_new = (@clients.get(id) else return) is :new(_)
  @outbox.send(id, :error(problem))
  if is_new {
    @disconnect(id)
    @outbox.close(id)
  }
}

// Returns when `advance` next has something to do, or none if it won't until a client acts.
pub fn Relay.next_deadline(self, now: Time) -> Int? {
  claim if @desk.next_air_time(now) is some(time) { result is some(deadline) and deadline <= time }
  claim if @desk.open_line is some(open) {
    result is some(deadline) and deadline <= open.closes_at()
  }

  var deadlines = @clients.filter_map((_, client) => client.greeting_deadline())
  if @desk.next_air_time(now) is some(time) { deadlines.push(time) }
  if @desk.open_line is some(open) { deadlines.push(open.closes_at()) }
  deadlines.min()
}

// Does what the clock calls for, and returns true if a line aired. Call it after each of a client's
// events too.
pub fn Relay.advance(edit self, now: Time) -> Bool {
  claim result == (old @desk).has_line_to_air(now)
  claim @desk.open_line == if (old @desk).has_wait_ended(now) { none } else { old @desk.open_line }
  claim @desk.screen.aired.size == (old @desk).screen.aired.size + Int(result)
  claim @announced_live == @desk.live_name()

  @desk.close_line_if_wait_ended(now)
  has_aired = @air(now)
  @announce_live()
  @reject_silent_clients(now)
  has_aired
}

fn Relay.reject_silent_clients(edit self, now: Time) {
  claim identical(@desk, old @desk) and @announced_live == old @announced_live

  overdue = @clients.filter_map((id, client) => {
    if (try client.greeting_deadline()) <= now { id } else { none }
  })

  for id in overdue { @reject(id, :bad_greeting) }
}

fn Relay.air(edit self, now: Time) -> Bool {
  line = @desk.air(now) else return false
  for id, client in @clients {
    if client is :greeted(:encoder) { @outbox.send(id, :cue(line)) }
  }

  true
}

fn Relay.announce_live(edit self) {
  claim identical(@desk, old @desk) and @announced_live == @desk.live_name()

  live = @desk.live_name()
  if live == @announced_live { return }
  @announced_live = live
  for id, client in @clients {
    invariant every each: ClientId {
      if @role_of(each) is some(:writer(_) | :operator) and not _rest.has(each) {
        @outbox.last_live_to(each) == :live(live)
      }
    }

    if client is :greeted(role) and follows_live(role) { @outbox.send(id, :live(live)) }
  }
}

fn follows_live(role: Role) -> Bool { role is :writer(_) | :operator }

fn Relay.greet(edit self, id: ClientId, role: Role, now: Time) {
  proved require @clients.get(id) is some(:new(_))

  @clients[id] = :greeted(role)
  @outbox.send(id, :welcome(now))
  if follows_live(role) { @outbox.send(id, :live(@announced_live)) }
}

fn Relay.run(edit self, id: ClientId, role: Role, command: Command, now: Time) {
  proved require @role_of(id) == role
  claim @desk.turn
    == if command is :take_over and role is :writer(name) {
      Writer { id, name }
    } else {
      old @desk.turn
    }

  claim if command is :cue(time, text) { @has_answered_cue(old self, id, time, text, now) }
  claim if command is :words(time, text) { @has_answered_words(old self, id, time, text, now) }
  claim if command is :undo { @has_answered_undo(old self, id, now) }
  claim if command is :break_line { @has_answered_break(old self, id) }
  claim if @sent_since(old self, id) != [:ok] {
    identical(@desk, old @desk)
  } else if command is :cue(_, text) | :words(_, text) {
    @desk.words() == (old @desk).words() + text.word_list().flat_map(word => wrap.pieces_of(word))
  } else if command is :undo {
    @desk.lacks_last_word_of(old @desk)
  } else {
    @desk.written() == (old @desk).written() and @desk.pending() == (old @desk).pending()
  }

  {
    match (command, role) {
      (:status, _) => return @outbox.send(id, :status(@status(now)))
      (:take_over, :writer(name)) => @take_over(Writer { id, name })
      (:cue(time, text), :writer(name)) => @desk.add_cue(Writer { id, name }, time, text, now)
      (:words(time, text), :writer(name)) => @desk.add_words(Writer { id, name }, time, text, now)
      (:undo, :writer(_)) => @desk.undo(id, now)
      (:break_line, :writer(_)) => @desk.break_line(id)
      (:take_over | :cue(_, _) | :words(_, _) | :undo | :break_line, :encoder | :operator) =>
        return @reject(id, :not_a_writer)
    }
  } catch refusal {
    return @outbox.send(id, :refused(refusal))
  }

  @outbox.send(id, :ok)
}

fn Relay.status(self, now: Time) -> Status {
  Status {
    clock: now,
    live: @desk.live_name(),
    turn: @desk.turn?.name,
    pending_lines: @pending_count(),
    encoders: @clients.count((_, client) => client is :greeted(:encoder)),
  }
}

fn Relay.take_over(edit self, writer: Writer) {
  proved require @role_of(writer.id) == :writer(writer.name)

  if @desk.take_over(writer) is some(outgoing) and outgoing.id != writer.id {
    @outbox.send(outgoing.id, :relieved(writer.name))
  }
}
