// What the relay does when a client connects, sends a line or leaves. It uses no sockets or clock:
// the server passes the time in, and carries out the outputs.
import ./program_time { Time }
import ./protocol { Command, Message, Problem, Role, Status }

pub type ClientId = Int

pub type Output = send(ClientId, Message) | close(ClientId)

type Client = new | greeted(Role)

pub type Relay { clients: Map<ClientId, Client> = Map(), outputs: List<Output> = [] }

pub fn Relay.new() -> Relay { Relay {} }

// Returns what has to be done for clients since the last call, in order.
pub fn Relay.take_outputs(edit self) -> List<Output> { replace(edit @outputs, []) }

pub fn Relay.connect(edit self, id: ClientId) { @clients[id] = :new }

// Forgets a client. Any of its lines that are still to be handled are ignored.
pub fn Relay.disconnect(edit self, id: ClientId) { @clients.swap_remove(id) }

pub fn Relay.receive(edit self, id: ClientId, line: [u8], now: Time) {
  match @clients.get(id) else return {
    :new => {
      role = protocol.parse_greeting(line) else return @reject(id, :bad_greeting)
      @greet(id, role, now)
    }
    :greeted(_) => {
      if line.trim().is_empty() { return }
      command = protocol.parse_command(line) else return @reject(id, :bad_command)
      @send(id, @run(command, now))
    }
  }
}

// Answers a line that couldn't be read. A client that hasn't greeted the relay may be speaking
// another protocol, such as HTTP from a web page, so its connection is closed.
pub fn Relay.reject(edit self, id: ClientId, problem: Problem) {
  is_new = (@clients.get(id) else return) is :new
  @send(id, :error(problem))
  if is_new {
    @disconnect(id)
    @outputs.push(:close(id))
  }
}

fn Relay.greet(edit self, id: ClientId, take role: Role, now: Time) {
  @clients[id] = :greeted(role)
  @send(id, :welcome(now))
}

fn Relay.run(self, command: Command, now: Time) -> Message {
  match command {
    :status => :status(Status { clock: now })
  }
}

fn Relay.send(edit self, id: ClientId, take message: Message) { @outputs.push(:send(id, message)) }
