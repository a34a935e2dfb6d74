// What the relay does when a client connects, sends a line or leaves. It uses no sockets or clock:
// the server passes the time in, and carries out the outputs.
import ./desk { Desk, Writer }
import ./program_time { Time }
import ./protocol { Command, Message, Problem, Role, Status }

// Without this, connections that never speak could use up the slots that a relief writer needs.
const greeting_timeout_ms = 10_000

pub type ClientId = Int

pub type Output = send(ClientId, Message) | close(ClientId)

type Client = new(deadline: Int) | greeted(Role)

fn Client.greeting_deadline(self) -> Int? {
  if self is :new(deadline) { deadline } else { none }
}

pub type Relay {
  desk: Desk = Desk(),
  clients: Map<ClientId, Client> = Map(),
  announced_live: Text? = none,  // This is who writers and operators were last told is live.
  outputs: List<Output> = [],
}

pub fn Relay.new() -> Relay { Relay {} }

// Returns what has to be done for clients since the last call, in order.
pub fn Relay.take_outputs(edit self) -> List<Output> { replace(edit @outputs, []) }

pub fn Relay.pending_lines(self) -> Int { @desk.pending.size }

pub fn Relay.connect(edit self, id: ClientId, now: Time) {
  @clients[id] = :new(now + greeting_timeout_ms)
}

// Forgets a client. Any of its lines that are still to be handled are ignored.
pub fn Relay.disconnect(edit self, id: ClientId) {
  @clients.swap_remove(id)
  @desk.leave(id)
}

pub fn Relay.receive(edit self, id: ClientId, line: [u8], now: Time) {
  match @clients.get(id) else return {
    :new(_) => {
      role = protocol.parse_greeting(line) else return @reject(id, :bad_greeting)
      @greet(id, role, now)
    }
    :greeted(role) => {
      if line.trim().is_empty() { return }
      command = protocol.parse_command(line) catch problem { return @reject(id, problem) }
      @run(id, role, command, now)
    }
  }
}

// Answers a line that couldn't be read. A client that hasn't greeted the relay may be speaking
// another protocol, such as HTTP from a web page, so its connection is closed.
pub fn Relay.reject(edit self, id: ClientId, problem: Problem) {
  is_new = (@clients.get(id) else return) is :new(_)
  @send(id, :error(problem))
  if is_new {
    @disconnect(id)
    @outputs.push(:close(id))
  }
}

// Returns when `advance` next has something to do, or none if it won't until a client acts.
pub fn Relay.next_deadline(self, now: Time) -> Int? {
  var deadlines = @clients.filter_map((_, client) => client.greeting_deadline())
  if @desk.next_air_time(now) is some(time) { deadlines.push(time) }
  deadlines.min()
}

// Does what's due at this time. Call it after each of a client's events too.
pub fn Relay.advance(edit self, now: Time) {
  @air(now)
  @announce_live()
  @reject_silent_clients(now)
}

fn Relay.reject_silent_clients(edit self, now: Time) {
  overdue = @clients.filter_map((id, client) => {
    if (try client.greeting_deadline()) <= now { id } else { none }
  })

  for id in overdue { @reject(id, :bad_greeting) }
}

fn Relay.air(edit self, now: Time) {
  line = @desk.air(now) else return
  for id, client in @clients {
    if client is :greeted(:encoder) { @outputs.push(:send(id, :cue(line))) }
  }
}

fn Relay.announce_live(edit self) {
  live = @desk.live_name()
  if live == @announced_live { return }
  @announced_live = live
  for id, client in @clients {
    if client is :greeted(role) and follows_live(role) { @outputs.push(:send(id, :live(live))) }
  }
}

fn follows_live(role: Role) -> Bool { role is :writer(_) | :operator }

fn Relay.greet(edit self, id: ClientId, role: Role, now: Time) {
  @clients[id] = :greeted(role)
  @send(id, :welcome(now))
  if follows_live(role) { @send(id, :live(@announced_live)) }
}

fn Relay.run(edit self, id: ClientId, role: Role, command: Command, now: Time) {
  match (command, role) {
    (:status, _) => @send(id, :status(@status(now)))
    (:take_over, :writer(name)) => @take_over(Writer { id, name })
    (:cue(time, text), :writer(name)) => @submit(Writer { id, name }, time, text, now)
    (:take_over | :cue(_, _), :encoder | :operator) => @reject(id, :not_a_writer)
  }
}

fn Relay.status(self, now: Time) -> Status {
  Status {
    clock: now,
    live: @desk.live_name(),
    turn: @desk.turn?.name,
    pending_lines: @pending_lines(),
    encoders: @clients.count((_, client) => client is :greeted(:encoder)),
  }
}

fn Relay.take_over(edit self, writer: Writer) {
  if @desk.take_over(writer) is some(outgoing) and outgoing.id != writer.id {
    @send(outgoing.id, :relieved(writer.name))
  }

  @send(writer.id, :ok)
}

fn Relay.submit(edit self, writer: Writer, time: Time, text: Str, now: Time) {
  @desk.submit(writer, time, text, now) catch refusal { return @send(writer.id, :refused(refusal)) }
  @send(writer.id, :ok)
}

fn Relay.send(edit self, id: ClientId, take message: Message) { @outputs.push(:send(id, message)) }
