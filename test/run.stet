// Runs the built relay on real sockets. Its path is in PROGRAM, and PORT is a free port.
import exec
import net
import settings
import streams { LineReader }
import tasks
import unix

type Client { connection: net.Conn, lines: LineReader = LineReader.new(4096) }

fn Client.send(self, line: Str) { @connection.add("{line}\n".bytes) }

fn Client.receive(edit self) -> Text {
  has_line = tasks.limit_waits(30s, () => @connection.next_line(edit @lines))
  if not has_line { panic("the relay closed the connection") }
  @lines.line().utf8_lossy()
}

// Reads a line that has to begin with `prefix`, and returns the rest of it.
fn Client.receive_after(edit self, prefix: Str) -> Text {
  line = @receive()
  line.strip_prefix(prefix) else panic("expected {prefix}, but got {line}")
}

fn join(port: net.Port, greeting: Str) -> Client {
  var client = Client { connection: net.connect("127.0.0.1", port) }
  client.send(greeting)
  _ = client.receive_after("WELCOME ")
  client
}

// Reads the next line other than `LIVE`, which can come at any time. It has to be `wanted`.
fn Client.check_next(edit self, wanted: Str) {
  var line = @receive()
  while line.starts_with("LIVE ") { line = @receive() }
  if line != wanted { panic("expected {wanted}, but got {line}") }
}

fn Client.check_reply(edit self, command: Str, wanted: Str) {
  @send(command)
  @check_next(wanted)
}

// Returns a writer who has taken over, and an encoder.
fn go_on_air(port: net.Port) -> (Client, Client) {
  var ann = join(port, "WRITER ann")
  encoder = join(port, "ENCODER")
  ann.check_reply("TAKEOVER", "OK")
  (ann, encoder)
}

fn check_reader_that_stops(port: net.Port) {
  stuck = join(port, "OPERATOR")
  requests = "STATUS\n".repeat(10_000)

  // The replies to all of these would take over 500 MB.
  for _ in 0..1000 {
    stuck.connection.add(requests.bytes) catch _ { return }
  }

  panic("the relay kept a client that doesn't read")
}

// Dropping a client is logged, and the log has no room for that line.
fn check_captions_with_full_log(port: net.Port) {
  var (ann, encoder) = go_on_air(port)
  check_reader_that_stops(port)
  ann.check_reply("CUE 0 Still here.", "OK")
  check_cues(edit encoder, ["Still here."])
}

// Uses all 256 connections, the longest line, and a line that's far too long.
fn check_handoff_when_full(port: net.Port) {
  var ann = join(port, "WRITER ann"), bob = join(port, "WRITER bob")
  var encoders = List.filled_by(254, _ => join(port, "ENCODER"))
  ann.check_reply("TAKEOVER", "OK")
  ann.check_reply("CUE 0 " + "x".repeat(64 << 20), "ERROR line_too_long")
  ann.check_reply("CUE 0 Good evening, and welcome to the news at ten.".pad_end(1023), "OK")
  ann.check_reply("CUE 0 Over to Bob.", "OK")
  bob.check_reply("TAKEOVER", "OK")
  bob.check_reply("CUE 0 Thank you.", "OK")
  ann.check_next("RELIEVED bob")
  ann.check_reply("CUE 0 Too late.", "ERROR not_your_turn")

  wanted = ["Good evening, and welcome to the", "news at ten.", "Over to Bob.", "Thank you."]
  for edit encoder in encoders { check_cues(edit encoder, wanted) }

  // One more client waits until there's room.
  var extra = Client { connection: net.connect("127.0.0.1", port) }
  extra.send("OPERATOR")
  Net.close(ann.connection)
  _ = extra.receive_after("WELCOME ")
}

// Lets a corrected line close by the real clock, and then fills the backlog with the longest lines.
fn check_words(port: net.Port) {
  var (ann, encoder) = go_on_air(port)

  // These go in one write, so that a slow machine can't close the line between them.
  ann.send("WORDS 0 Good evening, whales\nUNDO\nWORDS 0 Wales.")
  for _ in 0..3 { ann.check_next("OK") }
  check_cues(edit encoder, ["Good evening, Wales."])
  ann.check_reply("UNDO", "ERROR too_late")

  ann.check_reply("WORDS 0 " + ">> ".repeat(338), "ERROR backlog_full")
  longest = "WORDS 30000" + " a".repeat(506)
  for _ in 0..4 { ann.check_reply(longest, "OK") }
  ann.check_reply(longest, "ERROR backlog_full")
  ann.check_reply("BREAK", "OK")
}

// Joins marks by the real clock, and then fills the backlog with as many as a command can hold.
fn check_marks(port: net.Port) {
  var (ann, encoder) = go_on_air(port)
  ann.send("WORDS 0 Well , what else can you tell us\nWORDS 0 ? !\nUNDO")
  for _ in 0..3 { ann.check_next("OK") }
  check_cues(edit encoder, ["Well, what else can you tell", "us?"])

  longest = "WORDS 30000" + " .".repeat(506)
  for _ in 0..8 { ann.check_reply(longest, "OK") }
  ann.check_reply(longest, "ERROR backlog_full")
}

// Sends the longest lines of blanks, of carriage returns and of accents.
fn check_odd_text(port: net.Port) {
  var (ann, encoder) = go_on_air(port)
  ann.check_reply("CUE 0" + " \u{a0}".repeat(339), "ERROR bad_text")
  ann.check_reply("CUE 0" + "\ra".repeat(509), "ERROR bad_text")
  ann.check_reply("CUE 0 Clear." + "\r".repeat(1011), "OK")
  check_cues(edit encoder, ["Clear."])

  // Each of these makes 16 lines, and no cut can avoid an accent.
  longest = "WORDS 30000 e" + "\u{301}".repeat(505)
  for _ in 0..8 { ann.check_reply(longest, "OK") }
  ann.check_reply(longest, "ERROR backlog_full")
}

fn check_cues(edit encoder: Client, wanted: [Str]) {
  var last_start = -1, ends = List<Int>()
  for text in wanted {
    cue = encoder.receive_after("CUE ")
    words = cue.words().list()
    start = words[0].to_int() else panic("{cue} has no start")
    if words[2..].join(" ") != text { panic("expected {text}, but got {cue}") }
    if start <= last_start { panic("{cue} doesn't start after the line before it") }
    if ends.count(end => end > start) >= 2 { panic("{cue} is a third line on the screen") }
    last_start = start
    ends.push(words[1].to_int() else panic("{cue} has no end"))
  }
}

// A full log is a pipe that has no room when the relay starts, and that nobody reads.
type Launch = plain | full_log | nohup

fn start_relay(port: net.Port, launch: Launch) -> exec.Child {
  program = Env.get("PROGRAM") else panic("PROGRAM isn't set")
  script = match launch {
    :plain => `exec "$0" "$@"`
    :full_log => `timeout 0.5 yes >&2; exec "$0" "$@"`
    :nohup => `exec nohup "$0" "$@"`
  }

  args: List<Text> = ["-c", script, copy Str(program), "--listen", "127.0.0.1:{port}"]
  started = exec.start(exec.any_program("sh", args), exec.Start {
    output: :pipe,
    error: if launch is :full_log { :pipe } else { :inherit },
    group: :new_group,  // Otherwise it would ignore SIGHUP whenever this script does.
  })

  :started(relay) = take started else panic("the relay didn't start")
  if Exec.stream(relay, :output)?.next() is none { panic("the relay didn't start") }
  relay
}

fn stop_relay(relay: exec.Child, signal: unix.SignalKind) {
  if exec.stop(relay, signal, 10s) is not :exited(0) { panic("the relay didn't stop cleanly") }
}

fn with_relay<E>(port: net.Port, launch: Launch, stop_with: unix.SignalKind, check: fn() fails E) {
  relay = start_relay(port, launch)
  check()
  stop_relay(relay, stop_with)
}

// A hangup doesn't end a relay that was started under nohup.
fn check_nohup(port: net.Port) {
  relay = start_relay(port, :nohup)
  var (ann, encoder) = go_on_air(port)
  if Exec.signal(relay, :hup, false) is not :done { panic("the relay couldn't be signaled") }
  ann.check_reply("WORDS 0 Still here.", "OK")
  check_cues(edit encoder, ["Still here."])
  stop_relay(relay, :term)
}

fn main() {
  port = settings.port("PORT") else panic("PORT isn't set")
  with_relay(port, :plain, stop_with: :term, () => {
    check_reader_that_stops(port)
    check_handoff_when_full(port)
  })

  with_relay(port, :plain, stop_with: :term, () => check_words(port))
  with_relay(port, :plain, stop_with: :term, () => check_marks(port))
  with_relay(port, :plain, stop_with: :term, () => check_odd_text(port))
  with_relay(port, :plain, stop_with: :int, () => { _ = join(port, "ENCODER") })
  with_relay(port, :plain, stop_with: :hup, () => { _ = join(port, "ENCODER") })
  check_nohup(port)
  with_relay(port, :full_log, stop_with: :term, () => check_captions_with_full_log(port))
}
