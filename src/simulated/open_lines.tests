// How `WORDS` gathers words in an open line, what closes it, and what `UNDO` can take back.
import fake_net
import test_peers { Client, Step }
import ./rehearsal { Deed, Gap, Offset, Pause, Stroke, check_against_model }
import ./studio { in_studio, oks, says, word_by_word }

with fake_net

test "words that are sent one by one air as full lines" {
  run = in_studio(word_by_word("Good evening, and welcome to the news at ten.", gap_ms: 300))
  expect run.replies("ann") == oks(9)
  expect run.aired_cues()
    == ["CUE 2800 4720 Good evening, and welcome to the", "CUE 4400 5400 news at ten."]
}

test "a writer at 180 words a minute doesn't fall behind" {
  text = "and the river has burst its banks in three towns ".repeat(54).trim()
  run = in_studio(word_by_word(text, gap_ms: 333))
  expect run.aired_text().join(" ") == text
  expect run.aired.last()?.start == 1000 + 539 * 333 + 1000
}

test "the example in README.md airs as it says" {
  run = in_studio([
    says("ann", 1000, "WORDS 0 The cat"),
    says("ann", 1200, "UNDO"),
    says("ann", 1400, "WORDS 0 catalog"),
    says("ann", 1700, "WORDS 0 >> Thanks"),
  ])

  expect run.aired_cues() == ["CUE 1700 2700 The catalog", "CUE 2700 3700 >> Thanks"]
}

test "a slow writer's line is closed by her first word after three seconds" {
  run = in_studio(word_by_word("It is a very slow day", gap_ms: 800))
  expect run.replies("ann") == oks(6)
  expect run.aired_cues() == ["CUE 4200 5200 It is a very", "CUE 6000 7000 slow day"]
}

test "a word that replaces another after three seconds opens the next line" {
  run = in_studio(
    word_by_word("It is a slow dog", gap_ms: 700)
      + [says("ann", 4200, "UNDO"), says("ann", 4500, "WORDS 0 day")]
  )

  expect run.replies("ann") == oks(7)
  expect run.aired_cues() == ["CUE 4500 5500 It is a slow", "CUE 5500 6500 day"]
}

test "BREAK airs a line at once, and corrections can't hold one open for over four seconds" {
  run = in_studio([
    says("ann", 1000, "WORDS 0 Now\nBREAK\nWORDS 0 a b c d e"),
    says("ann", 1900, "UNDO"),
    says("ann", 2800, "UNDO"),
    says("ann", 3700, "UNDO"),
    says("ann", 4600, "UNDO"),
  ])

  expect run.aired_cues() == ["CUE 1000 2000 Now", "CUE 5000 6000 a"]
}

test "a new speaker or a cue closes the line, and UNDO can't reach back into it" {
  run = in_studio([
    says("ann", 1000, "WORDS 0 Over to you. >> Thanks"),
    says("ann", 1100, "UNDO"),
    says("ann", 1200, "UNDO"),
    says("ann", 1300, "UNDO"),
    says("ann", 1400, "WORDS 0 Hello"),
    says("ann", 1500, "CUE 0 [applause]"),
    says("ann", 1600, "BREAK"),
  ])

  expect run.replies("ann") == oks(3) + ["ERROR too_late"] + oks(3)
  expect run.aired_cues()
    == ["CUE 1000 2000 Over to you.", "CUE 1500 2500 Hello", "CUE 2000 3000 [applause]"]
}

test "a new speaker doesn't start a line in a cue" {
  run = in_studio([says("ann", 1000, "CUE 0 Over to you. >> Thanks")])
  expect run.replies("ann") == oks(1)
  expect run.aired_cues() == ["CUE 1000 2320 Over to you. >> Thanks"]
}

test "a handoff or a disconnection closes the line, and then nobody can take its words back" {
  run = in_studio([
    says("ann", 1000, "WORDS 4000 and the"),
    says("ann", 1100, "WORDS 0 winner"),
    says("bob", 1200, "TAKEOVER"),
    says("ann", 1250, "UNDO"),
    says("bob", 1250, "UNDO"),
    says("bob", 1300, "WORDS 0 is Wales."),
    says("ann", 1400, "STATUS"),
    Client { name: "bob", steps: [Step { after_ms: 1500, action: :close }] },
  ])

  expect run.replies("ann")
    == oks(2) + ["ERROR not_your_turn", "STATUS clock=1400 live=ann turn=bob pending=2 encoders=1"]
  expect run.replies("bob") == ["OK", "ERROR too_late", "OK"]
  expect run.aired_cues() == ["CUE 4000 5000 and the winner", "CUE 4001 5001 is Wales."]
}

test "her own takeover and refused commands neither close her line nor restart its wait" {
  run = in_studio([
    says("ann", 1000, "WORDS 0 Hello"),
    says("ann", 1500, each("TAKEOVER", "WORDS 31501 a", "CUE 31501 a", "WORDS 0", "CUE soon a")),
    says("bob", 1600, each("WORDS 0 a", "CUE 0 a", "UNDO", "BREAK")),
    Client { name: "bob", steps: [Step { after_ms: 1700, action: :close }] },
  ])

  expect run.aired_cues() == ["CUE 2000 3000 Hello"]
}

test "a word that's taken back never airs, and its time goes with it" {
  run = in_studio([
    says("ann", 1000, "WORDS 0 The cat"),
    says("ann", 1200, "UNDO"),
    says("ann", 1400, "WORDS 21000 cattle"),
    says("ann", 1600, "UNDO"),
    says("ann", 2500, "WORDS 0 catalog"),
    says("ann", 3500, "UNDO"),
  ])

  expect run.replies("ann") == oks(5) + ["ERROR too_late"]
  expect run.aired_cues() == ["CUE 3500 4500 The catalog"]
}

test "no part of a word that's longer than a line can be taken back" {
  run = in_studio([
    says("ann", 1000, "WORDS 0 See " + "x".repeat(40)),
    says("ann", 1100, "UNDO"),
    says("ann", 1200, "WORDS 0 now"),
    says("ann", 1300, "BREAK"),
  ])

  expect run.replies("ann") == ["OK", "ERROR too_late", "OK", "OK"]
  expect run.aired_cues() == [
    "CUE 1000 2000 See",
    "CUE 1001 2921 " + "x".repeat(32),
    "CUE 2000 3000 " + "x".repeat(8),
    "CUE 2921 3921 now",
  ]
}

type Correction = word(Offset) | mark(Offset) | undo
type Corrections = List<(Gap, Correction)> where it.size <= 30

// The other programs seldom keep one line open for long.
test "a line that's corrected until a wait ends closes as the model says" (typed: Corrections) {
  opening: List<(Pause, Deed)> = List.filled(3, (749, Deed.stroke(:ann, :short_word(:near(0)))))
  _ = check_against_model(
    opening + typed.map(((gap, correction)) => {
      stroke: Stroke = match correction {
        :word(offset) => :short_word(:near(offset))
        :mark(offset) => :word(:near(offset), :mark(1))
        :undo => :undo
      }

      (Pause(gap.ms - 1), Deed.stroke(:ann, stroke))
    })
  )
}
