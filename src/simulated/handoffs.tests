// Whose text is accepted, and how it airs when one writer takes over from another.
import fake_net
import sim
import test_peers { Step, send }
import ./rehearsal { Deed, Pause, Seat, rehearse }
import ./studio { Transcripts, broadcast, client, in_studio, says, writer }

with fake_net

test "a shift changes in mid-sentence, with late and out-of-order cues" {
  run = broadcast(20s, [
    writer("ann", [
      send(100, "TAKEOVER\n"),
      send(900, "CUE 1500 Good evening.\n"),
      send(1000, "CUE 1200 The river has burst its banks in three towns,\n"),
      send(100, "CUE 2100 and tonight\n"),
      send(300, "CUE 2400 the army\n"),
    ]),
    writer("bob", [
      send(2200, "TAKEOVER\n"),
      send(100, "CUE 2050 the army is on its way.\n"),
      send(100, "CUE 9000 Now sport.\n"),
    ]),
    client("op", "OPERATOR", [send(2350, "STATUS\n")]),
  ])

  expect run.aired.map(line => (line.start, line.end, line.text)) == [
    (1500, 2500, "Good evening."),
    (2000, 3920, "The river has burst its banks in"),
    (2500, 3920, "three towns,"),
    (3920, 4920, "and tonight"),
    (3921, 5301, "the army is on its way."),
    (9000, 10000, "Now sport."),
  ]

  expect run.lines("ann") == [
    "LIVE -",
    "OK",
    "LIVE ann",
    "OK",
    "OK",
    "OK",
    "RELIEVED bob",
    "ERROR not_your_turn",
    "LIVE bob",
  ]
  expect run.lines("op") == [
    "LIVE -",
    "LIVE ann",
    "STATUS clock=2350 live=ann turn=bob pending=3 encoders=1",
    "LIVE bob",
  ]
}

test "each of the takeovers in one round is announced" {
  run = broadcast(5s, [
    writer("ann", [send(1000, "TAKEOVER\n")]),
    writer("bob", [send(1000, "TAKEOVER\n")]),
    client("op", "OPERATOR", []),
  ])

  expect run.timed_lines("op") == ["0 WELCOME 0", "0 LIVE -", "1000 LIVE ann", "1000 LIVE bob"]
}

test "a command's spelling is checked first, then who sent it, and then how far ahead it is" {
  run = in_studio([
    says("bob", 1000, "WORDS 99000 x\nCUE soon x"),
    says("op", 1000, "CUE 0\nCUE 99000 x"),
  ])

  expect run.replies("bob") == ["ERROR not_your_turn", "ERROR bad_time"]
  expect run.replies("op") == ["ERROR bad_text", "ERROR not_a_writer"]
  expect run.aired_cues().is_empty()
}

// Returns the steps of a writer who takes over, and then sends a late cue every 200 ms.
fn shift(name: Str, takes_over_after_ms: Int) -> List<Step> {
  cues = List.filled_by(4, n => send(200, "CUE {400 - 100 * n} {name}{n}\n"))
  [send(takes_over_after_ms, "TAKEOVER\n")] + cues
}

// Returns which of a writer's cues were accepted. Her first reply is to her takeover.
fn accepted_cues(run: Transcripts, name: Str) -> List<Text> {
  replies = run.replies(name)
  expect replies.size == 5 and replies[0] == "OK"
  List.filled_by(4, n => n).filter(n => replies[n + 1] == "OK").map(n => "{name}{n}")
}

// Returns the writers in the order they took over, going by who each was told had relieved her.
fn shift_order(run: Transcripts, writers: [Text]) -> List<Text> {
  var order = writers.filter(name => not run.heard.any(heard => heard.line == "RELIEVED {name}"))
  expect order.size == 1
  while run.lines(order[order.size - 1]).first_where(line => line.starts_with("RELIEVED "))
      is some(line) {
    order.push(line.trim_prefix("RELIEVED "))
  }

  order
}

test "when two relief writers race for a handoff, each accepted cue airs once, shift by shift" {
  faults = fake_net.Faults { short_io_per_1000: 300, max_delay_ms: 150 }
  run = simulate(only: [], () => {
    writers = [
      writer("ann", shift("ann", 1000)),
      writer("bob", shift("bob", 1500)),
      writer("cat", shift("cat", 1500 + 200 * Sim.below(3))),
    ]

    broadcast(20s, writers, faults)
  })

  shifts = shift_order(run, ["ann", "bob", "cat"]).map(name => accepted_cues(run, name))
  expect shifts.size == 3 and shifts[2].size == 4
  expect run.aired_text() == shifts[0] + shifts[1] + shifts[2]
}

// Each shift begins with a takeover.
type WriterSeat = Seat where it is :ann | :other_ann | :bob
type FewDeeds = List<(Pause, Deed)> where it.size <= 5
type Shifts = List<(Pause, WriterSeat, FewDeeds)> where it.size <= 10

test "whatever the writers do, the cues that air are those sent in turn, and none is early" (
  shifts: Shifts,
) {
  var rehearsal =
    rehearse(shifts.flat_map(((pause, seat, deeds)) => [(pause, Deed.take_over(seat))] + deeds))
  run = rehearsal.check()

  // Only whether the backlog was rightly called full is left to the model.
  accepted = rehearsal.cues_sent_in_turn.filter(cue => {
    cue.time <= cue.at + 30_000 and not run.timed_lines(cue.peer).has("{cue.at} ERROR backlog_full")
  })

  wanted = accepted.flat_map(cue => cue.words.map(word => (word, max(cue.time, cue.at))))
  aired = run.aired
    .flat_map(line => line.text.words().map(word => (Text(word), line.start)))
    .filter(((word, _)) => word.starts_with("cué"))
  expect aired.map(word => word.0) == wanted.map(word => word.0)
  for index, (_, start) in aired { expect start >= wanted[index].1 }
}
