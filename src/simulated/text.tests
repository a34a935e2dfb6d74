// What becomes of spaces, blanks and carriage returns, and where a long word is cut.
import fake_net
import test_peers { send }
import ./rehearsal { Rehearsal }
import ./studio { broadcast, in_studio, oks, says, writer }

with fake_net

// Unicode says which characters are spaces, and these three of them forbid a line break.
fn spaces_between_words() -> List<Char> {
  chars = List.filled_by(0x10000, point => Char.of(u32(point))).filter_map(c => c)
  chars.filter(c => {
    c.is_space() and not c.is_unsafe_to_print() and c is not '\u{a0}' | '\u{2007}' | '\u{202f}'
  })
}

const spaces: List<Char> = spaces_between_words()

type WordSize = Int where 1 <= it <= 32
type SpacedWords = List<(WordSize, u8)> where 1 <= it.size <= 12

test "whichever spaces come between words that fit on a line, each airs whole" (
  drawn: SpacedWords,
) {
  var text = "", words = List<Text>()
  for (size, pick) in drawn {
    word = "é".repeat(size)
    words.push(word)
    text.add("{word}{spaces[Int(pick) % spaces.size]}")
  }

  run = broadcast(20s, [writer("ann", [send(100, "TAKEOVER\nCUE 0 {text}\n")])])
  expect run.aired_text().join(" ") == words.join(" ")
}

test "only ASCII white space is a space around a command's name and time" {
  run = in_studio([
    says("ann", 1000, "CUE\u{3000}0 x"),
    says("ann", 1100, "\u{feff}STATUS"),
    says("ann", 1200, "\u{200b}"),
    says("ann", 1300, "CUE 0\u{3000}x"),
    says("ann", 1400, " \t\r"),
  ])

  expect run.replies("ann") == List.filled(3, Text("ERROR bad_command")) + ["ERROR bad_time"]
  expect run.aired_cues().is_empty()
}

test "a word of blanks counts as a space, and isn't text by itself" {
  run = in_studio([
    says("ann", 1000, "CUE 0 \u{a0}"),
    says("ann", 1100, "WORDS 0 \u{200b} \u{feff}"),
    says("ann", 1200, "WORDS 0 10\u{a0}km \u{200b} away \u{a0}"),
    says("ann", 1300, "UNDO"),
    says("ann", 1400, "BREAK"),
  ])

  expect run.replies("ann") == ["ERROR bad_text", "ERROR bad_text"] + oks(3)
  expect run.aired_cues() == ["CUE 1400 2400 10\u{a0}km"]
}

test "a command that follows a carriage return doesn't air as text" {
  run = in_studio([
    says("ann", 1000, "WORDS 0 The cat"),
    says("ann", 1100, "WORDS 0 sat\rUNDO\r"),
    says("ann", 1200, "CUE 0 one\rCUE 0 two\r"),
    says("ann", 1300, "WORDS 0 ran\taway\r\r"),
  ])

  expect run.replies("ann") == ["OK", "ERROR bad_text", "ERROR bad_text", "OK"]
  expect run.aired_cues() == ["CUE 2300 3300 The cat ran away"]
}

test "a cut keeps a letter with its accents, in a cue and in words" {
  run = in_studio([
    says("ann", 1000, "CUE 0 " + "a".repeat(31) + "e\u{301}x"),
    says("ann", 5000, "WORDS 0 สวัสดีครับท่านผู้ชมวันนี้มีข่าวที่น่าสนใจมากมาย"),
  ])

  expect run.replies("ann") == oks(2)
  expect run.aired_cues() == [
    "CUE 1000 2860 " + "a".repeat(31),
    "CUE 1001 2860 e\u{301}x",
    "CUE 5000 6860 สวัสดีครับท่านผู้ชมวันนี้มีข่าว",
    "CUE 5001 6860 ที่น่าสนใจมากมาย",
  ]
}

test "a letter with more accents than a line can hold is cut at 32 characters" {
  run = in_studio([says("ann", 1000, "CUE 0 e" + "\u{301}".repeat(40))])
  expect run.replies("ann") == oks(1)
  expect run.aired_cues()
    == ["CUE 1000 2920 e" + "\u{301}".repeat(31), "CUE 1001 2920 " + "\u{301}".repeat(9)]
}

// These are of categories Mn, Mc and Me, and take two, three or four bytes.
table Accent | text: Str {
  acute      | "\u{301}"
  thai_tone  | "\u{e48}"
  hindi_aa   | "\u{93e}"
  keycap     | "\u{20e3}"
  brahmi_aa  | "\u{11038}"
}

// Some letters are followed by some accents. Either may be enough to fill a line.
type RunSize = Int where 0 <= it <= 36
type Runs = List<(RunSize, RunSize, Accent)> where it.size <= 3

fn accented_word(runs: Runs) -> Text {
  parts =
    runs.map(((letters, accents, accent)) => "ก".repeat(letters) + accent.text.repeat(accents))
  "e" + parts.join("")
}

test "a word of letters and accents is cut as the model says, between two other words" (
  runs: Runs,
) {
  words: List<Text> = ["a", accented_word(runs), "b"]
  var rehearsal = Rehearsal()
  peer = rehearsal.peer_at(:ann)
  rehearsal.wait(1)
  rehearsal.cue(peer, 0, words)
  rehearsal.wait(1)
  rehearsal.words(peer, 0, words)
  _ = rehearsal.check()
}
