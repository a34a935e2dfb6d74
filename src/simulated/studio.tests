// Runs the real server with scripted clients on a simulated network, while an encoder watches.
// A file that uses this needs `with fake_net`.
import fake_net
import net
import sim
import test_peers { Client, Step, send, with_peers }
import ../server

const relay_port = 7000

pub fn dial(after_ms: Int) -> Step { Step { after_ms, action: :dial(relay_port) } }

pub fn client(name: Str, greeting: Str, steps: [Step]) -> Client {
  opening: List<Step> = [dial(0), send(0, "{greeting}\n")]
  Client { name, steps: opening + steps }
}

pub fn writer(name: Str, steps: [Step]) -> Client { client(name, "WRITER {name}", steps) }

// Sends a line when the relay's clock reads `at`.
pub fn says(peer: Str, at: Int, line: Str) -> Client {
  Client { name: peer, steps: [send(at, "{line}\n")] }
}

// Returns ann's script for sending each word by itself, from 1000 on.
pub fn word_by_word(text: Str, gap_ms: Int) -> List<Client> {
  words = text.words().list()
  List.filled_by(words.size, n => says("ann", 1000 + n * gap_ms, "WORDS 0 {words[n]}"))
}

// A line as the encoder received it, at the time `at`.
pub data Seen { at: Int, start: Int, end: Int, text: Text }

fn parse_seen(at: Int, line: Str) -> Seen? {
  words = line.words().list()
  ["CUE", start, end, _, ..] = words else return none
  Seen { at, start: try start.to_int(), end: try end.to_int(), text: words[3..].join(" ") }
}

type Recording { lines: List<Seen> = [] }

fn Recording.add(edit self, take line: Seen) { @lines.push(line) }

fn Recording.all(self) -> List<Seen> { @lines }

shared port Encoder = Recording { add, all }

// This uses only what came over the wire, and none of the relay's own code.
fn is_screen_valid() -> Bool {
  lines = Encoder.all()
  for index, line in lines {
    if index > 0 and line.start <= lines[index - 1].start { return false }
    if lines.count(other => other.start <= line.start < other.end) > 2 { return false }
    if line.at < line.start or line.text.char_count() > 32 { return false }
  }

  true
}

// Work takes no time in a simulation, so this makes each look at the clock take some.
type BusyClock { work_time: Duration }

BusyClock is Clock {
  forward now, monotonic_micros

  fn monotonic(self) -> MonotonicTime {
    if @work_time > 0s { sim.block_core(@work_time) }
    Clock.monotonic()
  }
}

pub data Heard { at: Int, peer: Text, line: Text }

// `aired` is what the encoder showed, and `heard` is every line that any client received.
pub data Transcripts { aired: List<Seen>, heard: List<Heard>, traffic: List<fake_net.Traffic> }

// Runs a program with these clients and a peer named "encoder", whose screen is checked at every
// step.
//
// An encoder misses what airs before its greeting has arrived, so the other clients start when it
// has been welcomed, which is at 0 unless something is slow. A timer that's named after each
// script's index does that.
pub fn broadcast(
  length: Duration,
  clients: [Client],
  faults: fake_net.Faults = fake_net.no_faults,
  work_time: Duration = 0s,
) -> Transcripts {
  Network.set_faults(faults)
  var heard = List<Heard>()

  // A simulation may start the relay's task late, so the port is opened before anyone dials.
  listener = net.listen("127.0.0.1", relay_port)
  with Encoder = Recording {} {
    outcome = always(is_screen_valid, () => {
      with_peers(
        length,
        [],
        [client("encoder", "ENCODER", [])],
        (event, received) => {
          if event.kind is :timer {
            script = clients[event.peer.to_int() else panic("a timer is named by an index")]
            return script.steps.map(step => Step { ..step, peer: script.name })
          }

          var timers = List<Step>()
          while test_peers.read_line(edit received) is some(bytes) {
            line = bytes.utf8_lossy()
            heard.push(Heard { at: event.at_ms, peer: event.peer, line })
            if event.peer != "encoder" { continue }
            if line.starts_with("WELCOME ") {
              timers =
                List.filled_by(clients.size, index => Step { action: :wake, peer: "{index}" })
            } else {
              Encoder.add(parse_seen(event.at_ms, line) else panic("the encoder got {line}"))
            }
          }

          timers
        },
        () => with Clock = BusyClock { work_time } { server.serve(listener) },
      )
    })

    expect outcome.unfinished_steps.is_empty()
    Transcripts { aired: Encoder.all(), heard, traffic: outcome.traffic }
  }
}

// Runs a script after the encoder, an operator, ann and bob have connected, and ann has taken over.
// What they hear in that opening is the same for every script, so it's left out.
pub fn in_studio(script: [Client]) -> Transcripts {
  opening_ends_at = 100
  cast: List<Client> = [
    writer("ann", [send(opening_ends_at, "TAKEOVER\n")]),
    writer("bob", []),
    client("op", "OPERATOR", []),
  ]

  var run = broadcast(5m, cast + script)
  run.heard.retain(heard => heard.at > opening_ends_at)
  run
}

// Returns the lines that a peer received, each after the time at which it came.
pub fn Transcripts.timed_lines(self, peer: Str) -> List<Text> {
  @heard.filter(heard => heard.peer == peer).map(heard => "{heard.at} {heard.line}")
}

// Returns the lines that a peer received, apart from its welcome.
pub fn Transcripts.lines(self, peer: Str) -> List<Text> {
  @heard
    .filter(heard => heard.peer == peer and not heard.line.starts_with("WELCOME "))
    .map(heard => heard.line)
}

// Returns the replies to a writer's or an operator's commands.
pub fn Transcripts.replies(self, peer: Str) -> List<Text> {
  @lines(peer).filter(line => not line.starts_with("LIVE ") and not line.starts_with("RELIEVED "))
}

pub fn oks(count: Int) -> List<Text> { List.filled(count, "OK") }

pub fn Transcripts.aired_text(self) -> List<Text> { @aired.map(line => line.text) }

// Returns what the encoder was sent. Each line has to arrive just as it starts.
pub fn Transcripts.aired_cues(self) -> List<Text> {
  for line in @aired { expect line.at == line.start }
  @aired.map(line => "CUE {line.start} {line.end} {line.text}")
}
