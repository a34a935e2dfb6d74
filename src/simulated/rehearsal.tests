// Turns a drawn program into clients' scripts, and checks what they hear against the model.
import test_peers { Client, Step, send }
import ../model { Model }
import ./studio { Transcripts, broadcast, dial }

// A seat is taken by one connection after another. Two of the writers have the same name.
pub table Seat | greeting: Str {
  ann          | "WRITER ann"
  other_ann    | "WRITER ann"
  bob          | "WRITER bob"
  main_encoder | "ENCODER"
  backup       | "ENCODER"
  operator     | "OPERATOR"
}

pub type Pause = Int where 0 <= it <= 1500
pub type Offset = Int where -3000 <= it <= 3000
pub type WordCount = Int where 1 <= it <= 9
pub type Exit = hang_up | stop_sending | reset
pub type Lead = near(Offset) | longest | too_long

// Four or five floods fill the backlog.
pub type Length = phrase(WordCount) | flood

// With a few short words, a long one makes a line of about 32 characters. Some don't fit on one.
pub type LongSize = Int where 24 <= it <= 34
pub type MarkSize = Int where 1 <= it <= 3

pub type Token =
  | short
  | long(LongSize)
  | new_speaker
  | two_lines_long
  | mark(MarkSize)
  | long_mark(LongSize)
  | almost_mark

pub type Stroke =
  | short_word(Lead)
  | word(Lead, Token)
  | words(Lead, Token, Token)
  | undo
  | break_line

// These keep a line open, or land on either side of the end of a wait.
pub table Gap | ms: Int {
  tiny        | 1
  brisk       | 250
  slow        | 750
  last_moment | 999
  full_pause  | 1000
}

pub type Strokes = List<(Gap, Stroke)> where it.size <= 10

pub type Deed =
  | take_over(Seat)
  | cue(Seat, Lead, Length)
  | cue_in_turn(Lead, Length)
  | stroke(Seat, Stroke)
  | strokes_in_turn(Strokes)
  | status(Seat)
  | come_or_go(Seat, Exit)

pub type Deeds = List<(Pause, Deed)> where it.size <= 40

pub data SentCue { peer: Text, at: Int, time: Int, words: List<Text> }

// The clients' scripts for a program, and the model's account of it.
pub type Rehearsal {
  model: Model = Model(),
  scripts: List<Client> = [],
  seated: Map<Seat, Text> = Map(),
  last_writer: Seat = :ann,

  // These are kept without the model's help, for a test that doesn't rely on it.
  last_to_take_over: Text = "",
  pub readonly cues_sent_in_turn: List<SentCue> = [],
}

pub fn Rehearsal.wait(edit self, ms: Int) { @model.wait(ms) }

fn Rehearsal.act(edit self, peer: Str, take action: test_peers.Action) {
  @scripts.push(Client { name: peer, steps: [Step { after_ms: @model.now, action }] })
}

fn Rehearsal.say(edit self, peer: Str, line: Str) { @act(peer, :send(concat([line, "\n"]))) }

fn Rehearsal.join(edit self, peer: Str, greeting: Str) {
  opening: List<Step> = [dial(@model.now)]
  @scripts.push(Client { name: peer, steps: opening + [send(0, "{greeting}\n")] })
  @model.join(peer, greeting)
  @model.wait(1)
}

// Returns the seat's peer, which first connects if the seat is empty.
pub fn Rehearsal.peer_at(edit self, seat: Seat) -> Text {
  if @seated.get(seat) is some(peer) { return peer }
  peer = "{seat.name}{@scripts.size}"
  @seated[seat] = peer
  @join(peer, seat.greeting)
  peer
}

fn Rehearsal.leave(edit self, peer: Str, exit: Exit) {
  // If a line aired just as a client left, it would be right for the client to hear of it or not.
  while @model.has_just_aired() { @model.wait(1) }
  @act(peer, match exit {
    :hang_up => :close
    :stop_sending => :shutdown
    :reset => :reset
  })

  @model.leave(peer)
}

fn Rehearsal.time_for(self, lead: Lead) -> Int {
  offset = match lead {
    :near(ms) => ms
    :longest => 30_000
    :too_long => 30_001
  }

  max(@model.now + offset, 0)
}

pub fn Rehearsal.cue(edit self, peer: Str, time: Int, words: [Text]) {
  @say(peer, "CUE {time} {words.join(" ")}")
  @model.cue(peer, time, words)
  if peer == @last_to_take_over {
    @cues_sent_in_turn.push(SentCue { peer, at: @model.now, time, words })
  }
}

pub fn Rehearsal.words(edit self, peer: Str, time: Int, words: [Text]) {
  @say(peer, "WORDS {time} {words.join(" ")}")
  @model.words(peer, time, words)
}

// No other word in the program is the same as one of these, and only a cue's words begin with
// `cué`.
fn Rehearsal.phrase(self, length: Length) -> List<Text> {
  count = match length {
    :phrase(words) => words
    :flood => 75
  }

  List.filled_by(count, n => "cué{@scripts.size}word{n}")
}

fn Rehearsal.spell(self, tokens: [Token]) -> List<Text> {
  marks = ".,?!:;".repeat(6)
  List.filled_by(tokens.size, n => {
    stem = "{@scripts.size}{n}"
    match tokens[n] {
      :short => stem
      :long(size) => stem + "é".repeat(size - stem.size)
      :new_speaker => ">>{stem}"
      :two_lines_long => stem.pad_end(64, 'x')
      :mark(size) => marks[@scripts.size % 6..][..size]
      :long_mark(size) => marks[..size]
      :almost_mark => ".{stem}?"
    }
  })
}

fn Rehearsal.stroke(edit self, seat: Seat, stroke: Stroke) {
  peer = @peer_at(seat)
  match stroke {
    :short_word(lead) => @words(peer, @time_for(lead), @spell([:short]))
    :word(lead, token) => @words(peer, @time_for(lead), @spell([token]))
    :words(lead, first, second) => @words(peer, @time_for(lead), @spell([first, second]))
    :undo => {
      @say(peer, "UNDO")
      @model.undo(peer)
    }
    :break_line => {
      @say(peer, "BREAK")
      @model.break_line(peer)
    }
  }
}

fn Rehearsal.perform(edit self, deed: Deed) {
  match deed {
    :take_over(seat) => {
      peer = @peer_at(seat)
      if seat.greeting.starts_with("WRITER") {
        @last_writer = seat
        @last_to_take_over = peer
      }

      @say(peer, "TAKEOVER")
      @model.take_over(peer)
    }
    :cue(seat, lead, length) => {
      peer = @peer_at(seat)
      @cue(peer, @time_for(lead), @phrase(length))
    }
    :cue_in_turn(lead, length) => @perform(:cue(@last_writer, lead, length))
    :stroke(seat, stroke) => @stroke(seat, stroke)
    :strokes_in_turn(strokes) => {
      for (gap, stroke) in strokes {
        @model.wait(gap.ms)
        @stroke(@last_writer, stroke)
      }
    }
    :status(seat) => {
      peer = @peer_at(seat)
      @say(peer, "STATUS")
      @model.status(peer)
    }
    :come_or_go(seat, exit) => {
      if @seated.swap_remove(seat) is some(peer) { @leave(peer, exit) } else { _ = @peer_at(seat) }
    }
  }
}

// Seats everyone, and gives ann the turn.
pub fn Rehearsal.new() -> Rehearsal {
  var rehearsal = Rehearsal {}
  rehearsal.model.join("encoder", "ENCODER")  // `broadcast` connects this one.
  rehearsal.model.wait(1)
  for seat in Seat.all { _ = rehearsal.peer_at(seat) }
  rehearsal.perform(:take_over(:ann))
  rehearsal
}

// Runs the scripts on the real relay. Returns what each client heard, which the model has to match.
pub fn Rehearsal.check(edit self) -> Transcripts {
  @model.wait_until_all_aired()
  run = broadcast(20m, @scripts)
  for peer, lines in @model.heard { expect (peer, run.timed_lines(peer)) == (peer, lines) }
  run
}

pub fn rehearse(deeds: [(Pause, Deed)]) -> Rehearsal {
  var rehearsal = Rehearsal()
  for (pause, deed) in deeds {
    rehearsal.wait(pause + 1)
    rehearsal.perform(deed)
  }

  rehearsal
}

pub fn check_against_model(deeds: [(Pause, Deed)]) -> Transcripts {
  var rehearsal = rehearse(deeds)
  rehearsal.check()
}
