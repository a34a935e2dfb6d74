// Scripted stenographers hand over mid-program on a simulated network, while an encoder watches.
import fake_net
import sim
import test_peers { Client, Step, send }
import ./simulated/rehearsal {
  Deed, Deeds, Exit, Pause, Seat, Strokes, check_against_model, rehearse,
}
import ./simulated/studio { Transcripts, broadcast, client, dial, in_studio, oks, says, writer }

with fake_net

test "a shift changes in mid-sentence, with late and out-of-order cues" {
  run = broadcast(20s, [
    writer("ann", [
      send(100, "TAKEOVER\n"),
      send(900, "CUE 1500 Good evening.\n"),
      send(1000, "CUE 1200 The river has burst its banks in three towns,\n"),
      send(100, "CUE 2100 and tonight\n"),
      send(300, "CUE 2400 the army\n"),
    ]),
    writer("bob", [
      send(2200, "TAKEOVER\n"),
      send(100, "CUE 2050 the army is on its way.\n"),
      send(100, "CUE 9000 Now sport.\n"),
    ]),
    client("op", "OPERATOR", [send(2350, "STATUS\n")]),
  ])

  expect run.aired.map(line => (line.start, line.end, line.text)) == [
    (1500, 2500, "Good evening."),
    (2000, 3920, "The river has burst its banks in"),
    (2500, 3920, "three towns,"),
    (3920, 4920, "and tonight"),
    (3921, 5301, "the army is on its way."),
    (9000, 10000, "Now sport."),
  ]

  expect run.lines("ann") == [
    "LIVE -",
    "OK",
    "LIVE ann",
    "OK",
    "OK",
    "OK",
    "RELIEVED bob",
    "ERROR not_your_turn",
    "LIVE bob",
  ]
  expect run.lines("op") == [
    "LIVE -",
    "LIVE ann",
    "STATUS clock=2350 live=ann turn=bob pending=3 encoders=1",
    "LIVE bob",
  ]
}

// Returns the steps of a writer who takes over, and then sends a late cue every 200 ms.
fn shift(name: Str, takes_over_after_ms: Int) -> List<Step> {
  cues = List.filled_by(4, n => send(200, "CUE {400 - 100 * n} {name}{n}\n"))
  [send(takes_over_after_ms, "TAKEOVER\n")] + cues
}

// Returns which of a writer's cues were accepted. Her first reply is to her takeover.
fn accepted_cues(run: Transcripts, name: Str) -> List<Text> {
  replies = run.replies(name)
  expect replies.size == 5 and replies[0] == "OK"
  List.filled_by(4, n => n).filter(n => replies[n + 1] == "OK").map(n => "{name}{n}")
}

// Returns the writers in the order they took over, going by who each was told had relieved her.
fn shift_order(run: Transcripts, writers: [Text]) -> List<Text> {
  var order = writers.filter(name => not run.heard.any(heard => heard.line == "RELIEVED {name}"))
  expect order.size == 1
  while run.lines(order[order.size - 1]).first_where(line => line.starts_with("RELIEVED "))
      is some(line) {
    order.push(line.trim_prefix("RELIEVED "))
  }

  order
}

test "when two relief writers race for a handoff, each accepted cue airs once, shift by shift" {
  faults = fake_net.Faults { short_io_per_1000: 300, max_delay_ms: 150 }
  run = simulate(only: [], () => {
    writers = [
      writer("ann", shift("ann", 1000)),
      writer("bob", shift("bob", 1500)),
      writer("cat", shift("cat", 1500 + 200 * Sim.below(3))),
    ]

    broadcast(20s, writers, faults)
  })

  shifts = shift_order(run, ["ann", "bob", "cat"]).map(name => accepted_cues(run, name))
  expect shifts.size == 3 and shifts[2].size == 4
  expect run.aired_text() == shifts[0] + shifts[1] + shifts[2]
}

// Each shift begins with a takeover.
type WriterSeat = Seat where it is :ann | :other_ann | :bob
type FewDeeds = List<(Pause, Deed)> where it.size <= 5
type Shifts = List<(Pause, WriterSeat, FewDeeds)> where it.size <= 10

test "whatever the writers do, the cues that air are those sent in turn, and none is early" (
  shifts: Shifts,
) {
  var rehearsal =
    rehearse(shifts.flat_map(((pause, seat, deeds)) => [(pause, Deed.take_over(seat))] + deeds))
  run = rehearsal.check()

  // Only whether the backlog was rightly called full is left to the model.
  accepted = rehearsal.cues_sent_in_turn.filter(cue => {
    cue.time <= cue.at + 30_000 and not run.timed_lines(cue.peer).has("{cue.at} ERROR backlog_full")
  })

  wanted = accepted.flat_map(cue => cue.words.map(word => (word, max(cue.time, cue.at))))
  aired = run.aired
    .flat_map(line => line.text.words().map(word => (Text(word), line.start)))
    .filter(((word, _)) => word.starts_with("cué"))
  expect aired.map(word => word.0) == wanted.map(word => word.0)
  for index, (_, start) in aired { expect start >= wanted[index].1 }
}

test "every client hears just what the model says, at the same millisecond" (deeds: Deeds) {
  _ = check_against_model(deeds)
}

test "a full backlog airs through a handoff and a change of encoders, as the model says" {
  floods: List<(Pause, Deed)> = List.filled(5, (0, Deed.cue_in_turn(:longest, :flood)))
  run = check_against_model(
    floods + [
      (0, :take_over(:bob)),
      (0, :cue_in_turn(:near(0), :phrase(2))),
      (0, :come_or_go(:ann, each(Exit.all))),
      (0, :come_or_go(:backup, :reset)),
      (1500, :come_or_go(:backup, :reset)),
      (0, :status(:operator)),
    ]
  )

  expect run.heard.any(heard => heard.line == "ERROR backlog_full")
}

test "words are accepted and refused at the edge of a full backlog, as the model says" (
  strokes: Strokes,
) {
  cues: List<(Pause, Deed)> = List.filled(125, (0, Deed.cue_in_turn(:longest, :phrase(1))))
  run = check_against_model(
    cues + [(0, :status(:operator)), (0, :strokes_in_turn(strokes)), (0, :status(:bob))]
  )

  expect run.heard.any(heard => heard.line.contains(" pending=125 "))
}

// Returns when the relay first read or wrote this text. A busy relay delays the simulated peers
// too, so what they hear can't show that.
fn time_on_wire(run: Transcripts, text: Str) -> Int {
  first = run.traffic.first_where(each => {
    each.side is :server
      and each.kind is :sent(bytes) | :received(bytes, _)
      and bytes.contains(text)
  })

  first?.at else panic("the relay never read or wrote {text}")
}

fn status_clock(run: Transcripts, peer: Str) -> Int? {
  line = try run.replies(peer).first_where(each => each.starts_with("STATUS "))
  (try line.words().get(1)).trim_prefix("clock=").to_int()
}

test "lines that fall due in a busy round reach the encoder without waiting for it to end" {
  cues = send(3000, "TAKEOVER\nCUE 5100 One.\nCUE 5100 Two.\n")
  crowd = List.filled_by(200, n => client("op{n}", "OPERATOR", [
    send(5000, "STATUS\n"),
    send(50, "DANCE\n"),
  ]))
  newcomer = Client { name: "newcomer", steps: [dial(5000), send(0, "OPERATOR\n")] }

  clients = [writer("ann", [cues]), newcomer] + crowd
  run = broadcast(20s, clients, work_time: 1ms)

  // The round begins at 5000, and each of its events takes 3 ms.
  last_event_at = status_clock(run, "op199") else panic("op199 got no status")
  expect run.aired_text() == ["One.", "Two."]
  expect 5100 <= run.aired[0].start <= 5103
  for line in run.aired {
    expect time_on_wire(run, "CUE {line.start} {line.end} ") < last_event_at
  }

  // The rest of the round keeps its order.
  expect crowd.map(operator => status_clock(run, operator.name) else 0).is_sorted()

  // Nothing more is read until the round is over, and then nobody is left out.
  expect time_on_wire(run, "DANCE") > last_event_at
  expect run.lines("newcomer").has("LIVE ann")
  for operator in crowd {
    replies = run.lines(operator.name).last_items(2)
    expect replies[0].starts_with("STATUS ") and replies[1] == "ERROR bad_command"
  }
}

test "each of the takeovers in one round is announced" {
  run = broadcast(5s, [
    writer("ann", [send(1000, "TAKEOVER\n")]),
    writer("bob", [send(1000, "TAKEOVER\n")]),
    client("op", "OPERATOR", []),
  ])

  expect run.timed_lines("op") == ["0 WELCOME 0", "0 LIVE -", "1000 LIVE ann", "1000 LIVE bob"]
}

test "clients can leave in any way during a busy round in which a line airs" {
  exit = Step { action: each(test_peers.Action.close, :shutdown, :reset) }
  crowd = List.filled_by(50, n => client("backup{n}", "ENCODER", [send(5000, "STATUS\n"), exit]))
  others = [
    client("standby", "ENCODER", []),
    writer("ann", [send(3000, "TAKEOVER\nCUE 5100 One.\n"), Step { ..exit, after_ms: 2000 }]),
    writer("bob", [send(8000, "TAKEOVER\nCUE 0 Two.\n")]),
    client("op", "OPERATOR", [send(15_000, "STATUS\n")]),
  ]

  run = broadcast(20s, crowd + others, work_time: 1ms)
  expect run.aired_text() == ["One.", "Two."]

  // One encoder connected before those that leave, and this one after them.
  expect run.lines("standby") == run.lines("encoder")
  expect run.lines("op").last()?.ends_with("live=bob turn=bob pending=0 encoders=2") == true
}

test "a writer who closes her sending side still gets her replies, and loses the turn" {
  run = broadcast(5s, [
    writer("ann", [send(1000, "TAKEOVER\nCUE 2000 Goodnight.\n"), Step { action: :shutdown }]),
    client("op", "OPERATOR", [send(1500, "STATUS\n")]),
  ])

  expect run.timed_lines("ann")
    == ["0 WELCOME 0", "0 LIVE -", "1000 OK", "1000 OK", "1000 LIVE ann"]
  expect run.timed_lines("op").last_items(2)
    == ["1500 STATUS clock=1500 live=ann turn=- pending=1 encoders=1", "2000 LIVE -"]
  expect run.aired_text() == ["Goodnight."]
}

test "a writer who has stopped reading loses the turn as soon as she closes her sending side" {
  run = broadcast(5s, [
    writer("ann", [
      Step { after_ms: 500, action: :limit_reads(0, 0) },
      send(500, "TAKEOVER\n" + "STATUS\n".repeat(4000)),
      Step { after_ms: 1000, action: :shutdown },
    ]),
    client("op", "OPERATOR", []),
  ])

  expect run.timed_lines("op") == ["0 WELCOME 0", "0 LIVE -", "1000 LIVE ann", "2000 LIVE -"]
}

test "a client that's silent doesn't delay a line, and is turned away at exactly ten seconds" {
  run = broadcast(20s, [
    Client { name: "silent", steps: [dial(100)] },
    writer("ann", [send(1000, "TAKEOVER\nCUE 2000 Before.\nCUE 15000 After.\n")]),
  ])

  expect run.timed_lines("silent") == ["10100 ERROR bad_greeting"]
  expect run.aired.map(line => line.at) == [2000, 15_000]
}

test "an open line counts in the backlog, and a refused command leaves it open" {
  run = in_studio(
    List.filled(127, says("ann", 500, "CUE 20000 x")) + [
      says("ann", 1000, "WORDS 0 one"),
      says("ann", 1100, "WORDS 0 two >> three"),
      says("ann", 1200, "CUE 0 four"),
      says("ann", 1300, "WORDS 0 five"),
      says("ann", 1400, "STATUS"),
      says("bob", 1500, "TAKEOVER"),
    ]
  )

  expect run.replies("ann")
    == oks(128) + [
      "ERROR backlog_full",
      "ERROR backlog_full",
      "OK",
      "STATUS clock=1400 live=ann turn=ann pending=128 encoders=1",
    ]
  expect run.replies("bob") == oks(1)
  expect run.aired_text() == List.filled(127, Text("x")) + ["one five"]
  expect run.aired_cues().last() == "CUE 83001 84001 one five"
}

test "in a full backlog, a mark that fits is accepted, and one that needs a line changes nothing" {
  run = in_studio(
    List.filled(127, says("ann", 500, "CUE 20000 x")) + [
      says("ann", 1000, "WORDS 0 And what else can you tell them"),
      says("ann", 1100, "WORDS 0 ? !"),
      says("ann", 1200, "WORDS 0 ?"),
      says("ann", 1300, "WORDS 0 !"),
    ]
  )

  expect run.replies("ann") == oks(128) + ["ERROR backlog_full", "OK", "ERROR backlog_full"]
  expect run.aired_text() == List.filled(127, Text("x")) + ["And what else can you tell them?"]
}

test "a command's spelling is checked first, then who sent it, and then how far ahead it is" {
  run = in_studio([
    says("bob", 1000, "WORDS 99000 x\nCUE soon x"),
    says("op", 1000, "CUE 0\nCUE 99000 x"),
  ])

  expect run.replies("bob") == ["ERROR not_your_turn", "ERROR bad_time"]
  expect run.replies("op") == ["ERROR bad_text", "ERROR not_a_writer"]
  expect run.aired_cues().is_empty()
}

test "a line that airs while no encoder is connected isn't replayed, and still takes up room" {
  run = in_studio([
    Client { name: "encoder", steps: [Step { after_ms: 500, action: :close }] },
    says("ann", 1000, "CUE 0 one"),
    Client { name: "spare", steps: [dial(1200), send(0, "ENCODER\n")] },
    says("ann", 1300, "CUE 0 two"),
    says("ann", 1400, "CUE 0 three"),
  ])

  expect run.replies("ann") == oks(3)
  expect run.timed_lines("spare")
    == ["1200 WELCOME 1200", "1300 CUE 1300 2300 two", "2000 CUE 2000 3000 three"]
}
