// What the relay does when a client connects, sends a line or leaves. It uses no sockets or clock:
// the server passes the time in, and carries out the outputs.
import ./desk { Desk, Writer }
import ./program_time { Time }
import ./protocol { Command, Message, Problem, Role, Status }

pub type ClientId = Int

pub type Output = send(ClientId, Message) | close(ClientId)

type Client = new | greeted(Role)

pub type Relay {
  desk: Desk = Desk(),
  clients: Map<ClientId, Client> = Map(),
  outputs: List<Output> = [],
}

pub fn Relay.new() -> Relay { Relay {} }

// Returns what has to be done for clients since the last call, in order.
pub fn Relay.take_outputs(edit self) -> List<Output> { replace(edit @outputs, []) }

pub fn Relay.connect(edit self, id: ClientId) { @clients[id] = :new }

// Forgets a client. Any of its lines that are still to be handled are ignored.
pub fn Relay.disconnect(edit self, id: ClientId) {
  @clients.swap_remove(id)
  @desk.leave(id)
}

pub fn Relay.receive(edit self, id: ClientId, line: [u8], now: Time) {
  match @clients.get(id) else return {
    :new => {
      role = protocol.parse_greeting(line) else return @reject(id, :bad_greeting)
      @greet(id, role, now)
    }
    :greeted(role) => {
      if line.trim().is_empty() { return }
      command = protocol.parse_command(line) catch problem { return @reject(id, problem) }
      @run(id, role, command, now)
    }
  }
}

// Answers a line that couldn't be read. A client that hasn't greeted the relay may be speaking
// another protocol, such as HTTP from a web page, so its connection is closed.
pub fn Relay.reject(edit self, id: ClientId, problem: Problem) {
  is_new = (@clients.get(id) else return) is :new
  @send(id, :error(problem))
  if is_new {
    @disconnect(id)
    @outputs.push(:close(id))
  }
}

// Returns when `advance` next has something to do, or none if it won't until a client acts.
pub fn Relay.next_deadline(self, now: Time) -> Int? { @desk.next_air_time(now) }

// Does what's due at this time.
pub fn Relay.advance(edit self, now: Time) {
  line = @desk.air(now) else return
  for id, client in @clients {
    if client is :greeted(:encoder) { @outputs.push(:send(id, :cue(line))) }
  }
}

fn Relay.greet(edit self, id: ClientId, take role: Role, now: Time) {
  @clients[id] = :greeted(role)
  @send(id, :welcome(now))
}

fn Relay.run(edit self, id: ClientId, role: Role, command: Command, now: Time) {
  match (command, role) {
    (:status, _) => @send(id, :status(Status { clock: now }))
    (:take_over, :writer(name)) => @take_over(Writer { id, name })
    (:cue(time, text), :writer(name)) => @submit(Writer { id, name }, time, text, now)
    (:take_over | :cue(_, _), :encoder | :operator) => @reject(id, :not_a_writer)
  }
}

fn Relay.take_over(edit self, writer: Writer) {
  _ = @desk.take_over(writer)
  @send(writer.id, :ok)
}

fn Relay.submit(edit self, writer: Writer, time: Time, text: Str, now: Time) {
  @desk.submit(writer, time, text, now) catch refusal { return @send(writer.id, :refused(refusal)) }
  @send(writer.id, :ok)
}

fn Relay.send(edit self, id: ClientId, take message: Message) { @outputs.push(:send(id, message)) }
