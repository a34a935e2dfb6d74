// Sends each text at the time beside it. Returns the closed lines, and the one that's left open.
fn lines_after(sent: [(Time, Str)]) -> (List<Text>, Text?) {
  var closed = List<Text>(), open: OpenLine? = none
  for (now, text) in sent {
    gathered = gather(open, text, 0, now)
    closed.append(gathered.closed.map(line => line.text()))
    open = gathered.open
  }

  (closed, open?.line.text())
}

test "a line that just reaches 32 characters stays open, and the next word closes it" {
  full = "é".repeat(30) + " ♪"
  expect lines_after([(0, full)]) == ([], full)
  expect lines_after([(0, full), (1, "a")]) == ([full], "a")
  expect lines_after([(0, "é".repeat(30)), (1, "ab")]) == (["é".repeat(30)], "ab")
}

test "only a word that begins with >> marks a new speaker" {
  expect lines_after([(0, ">> a > b>> >>c d >>")]) == ([">> a > b>>", ">>c d"], ">>")
}

test "a word of 32 characters stays open, and all the pieces of a longer one close" {
  full = "語".repeat(32)
  expect lines_after([(0, "a {full}")]) == (["a"], full)
  expect lines_after([(0, "a {full}y")]) == (["a", full, "y"], none)
  expect lines_after([(0, "{full}y b")]) == ([full, "y"], "b")
}

test "a word that arrives just as a wait ends finds the line closed" {
  expect lines_after([(0, "a"), (999, "b"), (1999, "c")]) == (["a b"], "c")
  expect lines_after([(0, "a"), (999, "b"), (1998, "c"), (2997, "d"), (2999, "e"), (3000, "f")])
    == (["a b c d e"], "f")
}

test "after three seconds a line takes marks until four, and any other word opens the next" {
  slow: List<(Time, Str)> = [(0, "a"), (900, "b"), (1800, "c"), (2700, "d")]
  expect lines_after(slow + [(3000, ". ? e ,")]) == (["a b c d.?"], "e,")
  expect lines_after(slow + [(3600, "."), (3999, "?"), (4000, "!")]) == (["a b c d.?"], "!")
}

test "a line has the latest of its own words' times, and its waits go by the relay's clock" {
  first = gather(none, "a", 9000, now: 100)
  second = gather(first.open, "b >> c", 500, now: 200)
  expect first.open?.closes_at() == 1100
  expect second.closed.map(line => line.time()) == [9000]
  expect second.open?.line.time() == 500
}

test "only a word that's made of the six characters is a mark" {
  mark = each(".", ",", "?", "!", ":", ";", "?!", ".,?!:;")
  expect lines_after([(0, "a {mark} b")]) == ([], "a{mark} b")
  other = each(".5", "5.", ".a.", "-", "'", ")", "…", "。", "¿", "\u{a0}?")
  expect lines_after([(0, "a {other} b")]) == ([], "a {other} b")
}

test "the space that a mark leaves out takes no room on the line" {
  word = "é".repeat(27)
  expect lines_after([(0, "{word} , b ."), (1, ".")]) == ([], "{word}, b..")
  expect lines_after([(0, ", {word} , b")]) == ([], ", {word}, b")
  expect lines_after([(0, ", {word} , bc")]) == ([", {word},"], "bc")
}

test "a mark never changes a line that has closed" {
  expect lines_after([(0, "a"), (999, "."), (1999, "?"), (2000, "!")]) == (["a."], "?!")
  full = "x".repeat(32)
  expect lines_after([(0, "{full}y .")]) == ([full, "y"], ".")
}

test "a mark that doesn't fit takes the last word and its marks down to a new line" {
  word = "é".repeat(28)
  expect lines_after([(0, "{word} a bc"), (1, ".")]) == (["{word} a"], "bc.")
  expect lines_after([(0, "{word} abc . d")]) == ([word], "abc. d")
  expect lines_after([(0, "{word} a ? !"), (1, "! !")]) == ([word], "a?!!!")
  expect lines_after([(0, "ab {word} ....")]) == (["ab"], "{word}....")
  expect lines_after([(0, "? {word} ,,,")]) == (["?"], "{word},,,")
}

test "a mark starts a line by itself only if no line could hold it with its word" {
  word = "é".repeat(28)
  dots = ".".repeat(32)
  expect lines_after([(0, "ab {word} .....")]) == (["ab {word}"], ".....")
  expect lines_after([(0, "ab {word} ? ....")]) == (["ab {word}?"], "....")
  expect lines_after([(0, "{word}abcd . ?")]) == (["{word}abcd"], ".?")
  expect lines_after([(0, "{dots} ?")]) == ([dots], "?")
  expect lines_after([(0, "a b {dots}.")]) == (["a b", dots, "."], none)
}

test "a word that goes down with a mark takes its time along, and starts a new three seconds" {
  first = gather(none, "x".repeat(30), 500, now: 0)
  second = gather(first.open, "a", 9000, now: 900)
  third = gather(second.open, ".", 700, now: 1800)
  expect third.closed.map(line => line.time()) == [500]
  expect third.open?.line.time() == 9000
  expect third.open?.opened_at == 1800
}
