// The event loop, which connects the relay to its sockets and its clock.
import conns { Conns }
import net
import streams { LineReader }
import tasks
import ./outbox { ClientId }
import ./program_time { Time }
import ./protocol
import ./relay { Relay }

const limits = conns.Limits {
  max_connections: 256,
  max_unsent_bytes: 1 << 20,
  write_timeout: 30s,
  idle_timeout: forever,  // A relief writer or an encoder may rightly be silent for hours.
}

type Server {
  started: MonotonicTime,
  relay: Relay = Relay(),
  connections: Conns<ClientId> = Conns.new(limits),
  readers: Map<ClientId, LineReader> = Map(),         // There's one for each connection.
  set_aside: Deque<conns.Event<ClientId>> = Deque(),  // the rest of this round's events
}

// Serves the listener's clients until the task is canceled.
pub fn serve(listener: net.Conn) {
  claim never uses Conns.send except [Server.deliver]
  claim never uses Relay.take_outputs except [Server.deliver]

  var server = Server { started: Clock.monotonic() }
  while not tasks.is_canceled() {
    timeout = server.time_to_deadline()
    tasks.limit_waits(timeout, () => server.connections.wait_and_accept([listener.id()]))
    server.advance()

    // A busy round can have a long list of events, and a line that's due mustn't wait for them all.
    while server.next_event() is some(event) {
      server.handle(event)
      server.advance()
    }
  }

  Log.line("stopping; lines that never aired: {server.relay.pending_count()}")
  Net.close(listener)
  tasks.uncanceled(3s, () => server.close_all())
}

fn Server.now(self) -> Time {
  Time.of((Clock.monotonic() - @started).ms()) else panic("the clock is out of range")
}

fn Server.time_to_deadline(self) -> Duration {
  deadline = @relay.next_deadline(@now()) else return forever
  @started + Duration.from_ms(deadline) - Clock.monotonic()
}

fn Server.advance(edit self) {
  has_aired = @relay.advance(@now())
  @deliver()
  if has_aired { @write_in_mid_round() }
}

fn Server.next_event(edit self) -> conns.Event<ClientId>? {
  @set_aside.pop_front() else @connections.next()
}

// Only a wait writes to the sockets, and only once all of the round's events have been taken. So
// this sets them aside, and waits for no time.
fn Server.write_in_mid_round(edit self) {
  while @connections.next() is some(event) {
    // A new connection is only sure to fit if it's added before the next one is taken.
    if event is :accepted(_, _) { @handle(event) } else { @set_aside.push_back(event) }
  }

  if @set_aside.is_empty() { return }  // The loop is about to wait anyway.

  // If this wait read too, a flood could add events faster than they're handled.
  for id, _ in @readers { @connections.pause(id, true) }
  tasks.limit_waits(0s, () => @connections.wait())
  for id, _ in @readers { @connections.pause(id, false) }
}

fn Server.handle(edit self, take event: conns.Event<ClientId>) {
  match take event {
    :accepted(connection, _) => @accept(connection)
    :data(id, bytes) => @read_lines(id, bytes)
    :read_closed(id) => {
      @relay.disconnect(id)
      @connections.close(id)
    }
    :closed(id, reason) => {
      if reason is :write_timeout | :aborted {
        Log.line("client {id} wasn't reading, so it was dropped")
      }

      @relay.disconnect(id)
      _ = @readers.swap_remove(id)
    }
    :writable(_) => {}
  }
}

fn Server.accept(edit self, take connection: net.Conn) {
  id = @relay.connect(@now())
  if not @connections.add(id, connection) { panic("a connection is only accepted if it fits") }
  @readers[id] = LineReader.new(protocol.max_line_bytes)
}

// A line that never gets its ending is never passed on, since it may have been cut short.
fn Server.read_lines(edit self, id: ClientId, take bytes: List<u8>) {
  now = @now()
  var unread = bytes
  edit reader = @readers.get(id) else panic("an open connection has a reader")
  loop {
    has_line = reader.next_from_buffer(edit unread, ended: false) catch _ {
      @relay.reject(id, :line_too_long)
      continue
    }

    if not has_line { return }
    @relay.receive(id, reader.line(), now)
  }
}

fn Server.deliver(edit self) {
  // Each of the relay's outputs is carried out once, in order, on its own client's connection.
  claim any Relay.take_outputs(_) returned outputs {
    outputs.size == Conns.send.calls.size + Conns.close.calls.size
  }

  claim before Conns<ClientId>.send(_, id, bytes) {
    any Relay.take_outputs(_) returned outputs {
      outputs.get(Conns.send.calls.size + Conns.close.calls.size) is some(:send(to, message))
        and to == id
        and bytes == message.line().bytes + "\n"
    }
  }

  claim before Conns<ClientId>.close(_, id) {
    any Relay.take_outputs(_) returned outputs {
      outputs.get(Conns.send.calls.size + Conns.close.calls.size) == :close(id)
    }
  }

  claim Relay.take_outputs.calls.size == 1

  // Skipping a message would leave a gap that the client couldn't detect.
  claim after Conns<ClientId>.send(_, id, _) returned :full { Conns<ClientId>.abort(_, id) called }

  for at, output in @relay.take_outputs() {
    invariant at == Conns.send.calls.size + Conns.close.calls.size

    match output {
      :send(id, message) => {
        if @connections.send(id, "{message.line()}\n") is :full { @connections.abort(id) }
      }
      :close(id) => @connections.close(id)
    }
  }
}

// Gives each client what has already been sent to it, and then closes its connection.
fn Server.close_all(edit self) {
  for id in @readers.keys() { @connections.close(id) }
  while not @connections.is_empty() and not tasks.is_canceled() {
    @connections.wait()
    while @connections.next() is not none {}
  }
}
