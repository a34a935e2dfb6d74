// Airs the cues in order, each as soon as it may, and returns their starts and ends.
fn spans(cues: [(Time, Str)], arrival: Time = 0) -> List<(Int, Int)> {
  var screen = Screen(), now = arrival, aired = List<(Int, Int)>()
  for (time, text) in cues {
    now = screen.retime(time, now)
    line = screen.show(text, time, now) else panic("the line is due")
    aired.push((line.start, line.end))
  }

  aired
}

test "cues that are on time keep their times" {
  expect spans([(0, "a"), (500, "b"), (5000, "c")]) == [(0, 1000), (500, 1500), (5000, 6000)]
}

test "a late cue starts when it arrives" {
  expect spans([(100, "a")], arrival: 700) == [(700, 1700)]
}

test "a cue that ties with the last one, or is before it, starts just after it" {
  expect spans([(300, "a"), (each(300, 299, 0), "b")]) == [(300, 1300), (301, 1301)]
}

test "a third line waits until the first has left" {
  expect spans([(0, "a"), (10, "b"), (20, "c")]) == [(0, 1000), (10, 1010), (1000, 2000)]
}

test "a long line stays for longer, and the line below it doesn't leave first" {
  expect spans([(0, "é".repeat(32)), (10, "b"), (20, "c")]) == [(0, 1920), (10, 1920), (1920, 2920)]
}

test "a line isn't shown early" {
  var screen = Screen()
  expect screen.show("a", 500, 499) is none
  expect screen.show("a", 500, 500) == AiredLine { start: 500, end: 1500, text: "a" }
}
