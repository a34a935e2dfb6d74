fn ann() -> Writer { Writer { id: 1, name: "ann" } }
fn bob() -> Writer { Writer { id: 2, name: "bob" } }

fn desk_of(take writer: Writer) -> Desk {
  var desk = Desk()
  _ = desk.take_over(writer)
  desk
}

// Airs all that's queued, and returns each line's start and text, and who was live just before it.
fn drain(edit desk: Desk) -> List<Text> {
  var now: Time = 0, aired = List<Text>()
  while desk.next_air_time(now) is some(time) {
    now = time
    live = desk.live_name() else "nobody"
    line = desk.air(now) else panic("the line is due")
    aired.push("{line.start} {live}: {line.text}")
  }

  aired
}

test "the outgoing writer stays live until her text has aired, even if the next cue is earlier" {
  var desk = desk_of(ann())
  desk.add_cue(ann(), 500, "Good evening, and welcome to the news at ten.", now: 0)
  expect desk.take_over(bob()) == ann()
  desk.add_cue(bob(), 100, "Our top story.", now: 0)

  expect drain(edit desk) == [
    "500 ann: Good evening, and welcome to the",
    "501 ann: news at ten.",
    "2420 bob: Our top story.",
  ]
  expect desk.live_name() == "bob"
}

test "only the writer who took over last can add a cue" {
  var desk = Desk()
  expect desk.add_cue(ann(), 0, "a", now: 0) fails :not_your_turn
  _ = desk.take_over(ann())
  _ = desk.take_over(Writer { id: 3, name: "ann" })
  expect desk.add_cue(ann(), 0, "a", now: 0) fails :not_your_turn
}

test "a writer's text airs after she has left, and then nobody is live" {
  var desk = desk_of(ann())
  desk.add_cue(ann(), 0, "Goodbye.", now: 0)
  desk.leave(ann().id)
  expect drain(edit desk) == ["0 ann: Goodbye."]
  expect desk.live_name() is none
}

test "a relieved writer who leaves doesn't end her successor's turn" {
  var desk = desk_of(ann())
  _ = desk.take_over(bob())
  desk.leave(ann().id)
  expect desk.live_name() == "bob"
}

test "a cue that's over 30 seconds ahead is refused" {
  var desk = desk_of(ann())
  expect desk.add_cue(ann(), each(30_101, (1 << 53) - 1), "a", now: 100) fails :too_far_ahead
  desk.add_cue(ann(), 30_100, "b", now: 100)
  expect drain(edit desk) == ["30100 ann: b"]
}

test "a cue that doesn't fit in the backlog is refused whole" {
  var desk = desk_of(ann())
  for _ in 0..127 { desk.add_cue(ann(), 0, "a", now: 0) }
  expect desk.add_cue(ann(), 0, "x".repeat(33), now: 0) fails :backlog_full
  desk.add_cue(ann(), 0, "b", now: 0)
  expect drain(edit desk).size == 128
}

// The server may read a command a moment before it next checks the clock.
test "a command finds the line closed once its wait has ended, even if nothing has closed it yet" {
  var desk = desk_of(ann())
  desk.add_words(ann(), 0, "a b", now: 0)
  expect desk.undo(ann().id, now: 1000) fails :too_late
  desk.add_words(ann(), 0, "c", now: 1000)
  expect desk.queue.map(line => line.text) == ["a b"]
  expect desk.open_line?.line.text() == "c"
}

test "taking back an open line's only word makes room in a full backlog" {
  var desk = desk_of(ann())
  for _ in 0..127 { desk.add_cue(ann(), 0, "a", now: 0) }
  desk.add_words(ann(), 0, "b", now: 0)
  expect desk.add_cue(ann(), 0, "c", now: 0) fails :backlog_full
  desk.undo(ann().id, now: 0)
  desk.add_cue(ann(), 0, "c", now: 0)
  expect drain(edit desk).size == 128
}
