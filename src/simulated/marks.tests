// How a mark in `WORDS` joins the word before it.
import fake_net
import ./rehearsal { Deed, Gap, LongSize, MarkSize, Pause, Stroke, WordCount, check_against_model }
import ./studio { in_studio, oks, says, word_by_word }

with fake_net

test "marks that are sent one by one join the words before them" {
  run = in_studio(word_by_word("Good evening , and welcome to the news at ten .", gap_ms: 300))
  expect run.replies("ann") == oks(11)
  expect run.aired_cues()
    == ["CUE 3100 5020 Good evening, and welcome to the", "CUE 5000 6000 news at ten."]
}

test "marks in a row all join, and the spaces that are left out don't keep the line up" {
  run = in_studio([says("ann", 1000, "WORDS 0 Well ... yes ; no : why ? !")])
  expect run.replies("ann") == oks(1)
  expect run.aired_cues() == ["CUE 2000 3320 Well... yes; no: why?!"]
}

test "other punctuation keeps its space, and so does any in a cue" {
  run = in_studio([
    says("ann", 1000, "WORDS 0 Up .5 - or 2 % ."),
    says("ann", 1200, "CUE 0 Oui ? Non !"),
  ])

  expect run.replies("ann") == oks(2)
  expect run.aired_cues() == ["CUE 1200 2200 Up .5 - or 2 %.", "CUE 1201 2201 Oui ? Non !"]
}

test "a mark joins its word across a word of blanks, and isn't a mark if it has a blank" {
  run = in_studio([
    says("ann", 1000, "WORDS 0 Yes \u{200b} . No .\u{200b}"),
    says("ann", 1500, "WORDS 0 \u{200b}"),
  ])

  expect run.replies("ann") == ["OK", "ERROR bad_text"]
  expect run.aired_cues() == ["CUE 2000 3000 Yes. No .\u{200b}"]
}

test "UNDO takes back one mark at a time, and a mark restarts the one-second wait" {
  run = in_studio([
    says("ann", 1000, "WORDS 0 Thank you"),
    says("ann", 1200, "WORDS 0 ? !!"),
    says("ann", 1400, "UNDO"),
    says("ann", 1600, "UNDO"),
    says("ann", 1800, "UNDO"),
    says("ann", 2000, "WORDS 0 goodness"),
    says("ann", 2800, "WORDS 0 ."),
  ])

  expect run.replies("ann") == oks(7)
  expect run.aired_cues() == ["CUE 3800 4800 Thank goodness."]
}

test "a mark's time counts toward its line's, unless it's taken back" {
  run = in_studio([
    says("ann", 1000, "WORDS 0 Wait"),
    says("ann", 1200, "WORDS 20000 ?"),
    says("ann", 1400, "UNDO"),
    says("ann", 1600, "WORDS 5000 !"),
  ])

  expect run.replies("ann") == oks(4)
  expect run.aired_cues() == ["CUE 5000 6000 Wait!"]
}

test "after a handoff, a mark opens a line and doesn't join the outgoing writer's" {
  run = in_studio([
    says("ann", 1000, "WORDS 0 Back to you"),
    says("bob", 1200, "TAKEOVER"),
    says("ann", 1300, "WORDS 0 ."),
    says("bob", 1400, "WORDS 0 .. . and now"),
    says("bob", 1500, "BREAK"),
  ])

  expect run.replies("ann") == ["OK", "ERROR not_your_turn"]
  expect run.replies("bob") == oks(3)
  expect run.aired_cues() == ["CUE 1200 2200 Back to you", "CUE 1500 2500 ... and now"]
}

test "a full stop that comes just after a line's three seconds still joins its word" {
  run = in_studio(word_by_word("It is a very slow day . Then more", gap_ms: 550))
  expect run.replies("ann") == oks(9)
  expect run.aired_cues() == ["CUE 4850 6170 It is a very slow day.", "CUE 6400 7400 Then more"]
}

test "marks and UNDO reach a line until just before it has been open for four seconds" {
  run = in_studio(
    word_by_word("It is a slow dog", gap_ms: 700) + [
      says("ann", 4200, "UNDO"),
      says("ann", 4500, "WORDS 0 ?"),
      says("ann", 4900, "WORDS 0 !"),
      says("ann", 5000, "UNDO"),
    ]
  )

  expect run.replies("ann") == oks(8) + ["ERROR too_late"]
  expect run.aired_cues() == ["CUE 5000 6000 It is a slow?!"]
}

type Pace = Int where 1 <= it <= 999
type Clauses = List<WordCount> where 1 <= it.size <= 6

test "at any pace without a pause, no line begins with the mark that follows a word" (
  gap_ms: Pace,
  clauses: Clauses,
) {
  run = in_studio(word_by_word(clauses.map(words => "so ".repeat(words) + ",").join(" "), gap_ms))
  expect run.aired_text().join(" ")
    == clauses.map(words => "so ".repeat(words).trim() + ",").join(" ")
}

test "a mark at the end of a full line airs with its word, and UNDO takes back just the mark" {
  run = in_studio([
    says("ann", 1000, "WORDS 0 And what else can you tell us of"),
    says("ann", 1200, "WORDS 0 ."),
    says("ann", 1400, "UNDO"),
    says("ann", 1600, "WORDS 0 ?"),
  ])

  expect run.replies("ann") == oks(4)
  expect run.aired_cues() == ["CUE 1200 2940 And what else can you tell us", "CUE 2600 3600 of?"]
}

test "a word that goes down with its mark after three seconds is on a line that takes words" {
  run = in_studio([
    says("ann", 1000, "WORDS 0 And what else"),
    says("ann", 1900, "WORDS 0 can you tell"),
    says("ann", 2800, "WORDS 0 us"),
    says("ann", 3700, "WORDS 0 of"),
    says("ann", 4300, "WORDS 0 ?"),
    says("ann", 5200, "WORDS 0 Well"),
  ])

  expect run.replies("ann") == oks(6)
  expect run.aired_cues()
    == ["CUE 4300 6040 And what else can you tell us", "CUE 6200 7200 of? Well"]
}

// A word of this size is followed by some marks, and then by any stroke.
type Marks = List<MarkSize> where 1 <= it.size <= 3
type Sentences = List<(Gap, LongSize, Marks, Stroke)> where it.size <= 8

// The other programs seldom send a mark just as a line fills.
test "marks at the end of a full line air as the model says" (sentences: Sentences) {
  _ = check_against_model(sentences.map(((gap, size, marks, last)) => {
    var strokes: List<(Gap, Stroke)> = [(gap, :words(:near(0), :short, :long(size)))]
    for count in marks { strokes.push((gap, :word(:near(500), :mark(count)))) }
    (Pause(0), Deed.strokes_in_turn(strokes + [(gap, last)]))
  }))
}
