// How the event loop serves clients that come, go, stay silent or keep it busy. The tests of each
// rule for captions are in simulated/, along with the harness that they all use.
import fake_net
import test_peers { Client, Step, send }
import ./simulated/rehearsal { Deeds, check_against_model }
import ./simulated/studio { Transcripts, broadcast, client, dial, in_studio, oks, says, writer }

with fake_net

test "every client hears just what the model says, at the same millisecond" (deeds: Deeds) {
  _ = check_against_model(deeds)
}

test "a client that's silent doesn't delay a line, and is turned away at exactly ten seconds" {
  run = broadcast(20s, [
    Client { name: "silent", steps: [dial(100)] },
    writer("ann", [send(1000, "TAKEOVER\nCUE 2000 Before.\nCUE 15000 After.\n")]),
  ])

  expect run.timed_lines("silent") == ["10100 ERROR bad_greeting"]
  expect run.aired.map(line => line.at) == [2000, 15_000]
}

test "a line that airs while no encoder is connected isn't replayed, and still takes up room" {
  run = in_studio([
    Client { name: "encoder", steps: [Step { after_ms: 500, action: :close }] },
    says("ann", 1000, "CUE 0 one"),
    Client { name: "spare", steps: [dial(1200), send(0, "ENCODER\n")] },
    says("ann", 1300, "CUE 0 two"),
    says("ann", 1400, "CUE 0 three"),
  ])

  expect run.replies("ann") == oks(3)
  expect run.timed_lines("spare")
    == ["1200 WELCOME 1200", "1300 CUE 1300 2300 two", "2000 CUE 2000 3000 three"]
}

test "a writer who closes her sending side still gets her replies, and loses the turn" {
  run = broadcast(5s, [
    writer("ann", [send(1000, "TAKEOVER\nCUE 2000 Goodnight.\n"), Step { action: :shutdown }]),
    client("op", "OPERATOR", [send(1500, "STATUS\n")]),
  ])

  expect run.timed_lines("ann")
    == ["0 WELCOME 0", "0 LIVE -", "1000 OK", "1000 OK", "1000 LIVE ann"]
  expect run.timed_lines("op").last_items(2)
    == ["1500 STATUS clock=1500 live=ann turn=- pending=1 encoders=1", "2000 LIVE -"]
  expect run.aired_text() == ["Goodnight."]
}

test "a writer who has stopped reading loses the turn as soon as she closes her sending side" {
  run = broadcast(5s, [
    writer("ann", [
      Step { after_ms: 500, action: :limit_reads(0, 0) },
      send(500, "TAKEOVER\n" + "STATUS\n".repeat(4000)),
      Step { after_ms: 1000, action: :shutdown },
    ]),
    client("op", "OPERATOR", []),
  ])

  expect run.timed_lines("op") == ["0 WELCOME 0", "0 LIVE -", "1000 LIVE ann", "2000 LIVE -"]
}

// Returns when the relay first read or wrote this text. A busy relay delays the simulated peers
// too, so what they hear can't show that.
fn time_on_wire(run: Transcripts, text: Str) -> Int {
  first = run.traffic.first_where(each => {
    each.side is :server
      and each.kind is :sent(bytes) | :received(bytes, _)
      and bytes.contains(text)
  })

  first?.at else panic("the relay never read or wrote {text}")
}

fn status_clock(run: Transcripts, peer: Str) -> Int? {
  line = try run.replies(peer).first_where(each => each.starts_with("STATUS "))
  (try line.words().get(1)).trim_prefix("clock=").to_int()
}

test "lines that fall due in a busy round reach the encoder without waiting for it to end" {
  cues = send(3000, "TAKEOVER\nCUE 5100 One.\nCUE 5100 Two.\n")
  crowd = List.filled_by(200, n => client("op{n}", "OPERATOR", [
    send(5000, "STATUS\n"),
    send(50, "DANCE\n"),
  ]))
  newcomer = Client { name: "newcomer", steps: [dial(5000), send(0, "OPERATOR\n")] }

  clients = [writer("ann", [cues]), newcomer] + crowd
  run = broadcast(20s, clients, work_time: 1ms)

  // The round begins at 5000, and each of its events takes 3 ms.
  last_event_at = status_clock(run, "op199") else panic("op199 got no status")
  expect run.aired_text() == ["One.", "Two."]
  expect 5100 <= run.aired[0].start <= 5103
  for line in run.aired {
    expect time_on_wire(run, "CUE {line.start} {line.end} ") < last_event_at
  }

  // The rest of the round keeps its order.
  expect crowd.map(operator => status_clock(run, operator.name) else 0).is_sorted()

  // Nothing more is read until the round is over, and then nobody is left out.
  expect time_on_wire(run, "DANCE") > last_event_at
  expect run.lines("newcomer").has("LIVE ann")
  for operator in crowd {
    replies = run.lines(operator.name).last_items(2)
    expect replies[0].starts_with("STATUS ") and replies[1] == "ERROR bad_command"
  }
}

test "clients can leave in any way during a busy round in which a line airs" {
  exit = Step { action: each(test_peers.Action.close, :shutdown, :reset) }
  crowd = List.filled_by(50, n => client("backup{n}", "ENCODER", [send(5000, "STATUS\n"), exit]))
  others = [
    client("standby", "ENCODER", []),
    writer("ann", [send(3000, "TAKEOVER\nCUE 5100 One.\n"), Step { ..exit, after_ms: 2000 }]),
    writer("bob", [send(8000, "TAKEOVER\nCUE 0 Two.\n")]),
    client("op", "OPERATOR", [send(15_000, "STATUS\n")]),
  ]

  run = broadcast(20s, crowd + others, work_time: 1ms)
  expect run.aired_text() == ["One.", "Two."]

  // One encoder connected before those that leave, and this one after them.
  expect run.lines("standby") == run.lines("encoder")
  expect run.lines("op").last()?.ends_with("live=bob turn=bob pending=0 encoders=2") == true
}
