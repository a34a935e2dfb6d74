// What happens as the lines that are waiting to air reach their limit of 128.
import fake_net
import ./rehearsal { Deed, Exit, Pause, Strokes, check_against_model }
import ./studio { in_studio, oks, says }

with fake_net

test "an open line counts in the backlog, and a refused command leaves it open" {
  run = in_studio(
    List.filled(127, says("ann", 500, "CUE 20000 x")) + [
      says("ann", 1000, "WORDS 0 one"),
      says("ann", 1100, "WORDS 0 two >> three"),
      says("ann", 1200, "CUE 0 four"),
      says("ann", 1300, "WORDS 0 five"),
      says("ann", 1400, "STATUS"),
      says("bob", 1500, "TAKEOVER"),
    ]
  )

  expect run.replies("ann")
    == oks(128) + [
      "ERROR backlog_full",
      "ERROR backlog_full",
      "OK",
      "STATUS clock=1400 live=ann turn=ann pending=128 encoders=1",
    ]
  expect run.replies("bob") == oks(1)
  expect run.aired_text() == List.filled(127, Text("x")) + ["one five"]
  expect run.aired_cues().last() == "CUE 83001 84001 one five"
}

test "in a full backlog, a mark that fits is accepted, and one that needs a line changes nothing" {
  run = in_studio(
    List.filled(127, says("ann", 500, "CUE 20000 x")) + [
      says("ann", 1000, "WORDS 0 And what else can you tell them"),
      says("ann", 1100, "WORDS 0 ? !"),
      says("ann", 1200, "WORDS 0 ?"),
      says("ann", 1300, "WORDS 0 !"),
    ]
  )

  expect run.replies("ann") == oks(128) + ["ERROR backlog_full", "OK", "ERROR backlog_full"]
  expect run.aired_text() == List.filled(127, Text("x")) + ["And what else can you tell them?"]
}

test "a full backlog airs through a handoff and a change of encoders, as the model says" {
  floods: List<(Pause, Deed)> = List.filled(5, (0, Deed.cue_in_turn(:longest, :flood)))
  run = check_against_model(
    floods + [
      (0, :take_over(:bob)),
      (0, :cue_in_turn(:near(0), :phrase(2))),
      (0, :come_or_go(:ann, each(Exit.all))),
      (0, :come_or_go(:backup, :reset)),
      (1500, :come_or_go(:backup, :reset)),
      (0, :status(:operator)),
    ]
  )

  expect run.heard.any(heard => heard.line == "ERROR backlog_full")
}

test "words are accepted and refused at the edge of a full backlog, as the model says" (
  strokes: Strokes,
) {
  cues: List<(Pause, Deed)> = List.filled(125, (0, Deed.cue_in_turn(:longest, :phrase(1))))
  run = check_against_model(
    cues + [(0, :status(:operator)), (0, :strokes_in_turn(strokes)), (0, :status(:bob))]
  )

  expect run.heard.any(heard => heard.line.contains(" pending=125 "))
}
