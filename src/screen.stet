// Decides when each line appears on the screen, and when it leaves.
import ./program_time { Time }

const min_reading_ms = 1000

// With two lines up, this lets 33 characters through each second, which is over 300 words a minute.
const reading_ms_per_char = 60

// A line that's on the screen from `start` until just before `end`.
pub data AiredLine { start: Time, end: Int, text: Text }

pub spec fn AiredLine.is_shown_at(self, time: Int) -> Bool { @start <= time < @end }

pub type Screen {
  last_start: Time? = none,
  last_end: Int = 0,
  room_at: Int = 0,  // This is when all but the last line will have left.
  pub readonly aired: ProofOnly<List<AiredLine>> = proof_only([]),
}
  // Each line starts later than the one before it.
  claim every at in 1..@aired.size { @aired[at - 1].start < @aired[at].start }

  // At no time are more than two lines shown.
  claim every time: Int { @aired.count(line => line.is_shown_at(time)) <= 2 }

  claim (@last_start is none) == @aired.is_empty()
  claim every line in @aired { @last_start is some(start) and line.start <= start }
  claim every line in @aired { line.end <= @last_end }
  claim every at in 0..@aired.size - 1 { @aired[at].end <= @room_at }
  claim @aired.last()?.start == @last_start
  claim @last_end == (@aired.last()?.end else 0)
  claim @room_at == (@aired.get(@aired.size - 2)?.end else 0)
  claim @room_at <= @last_end <= (@last_start else 0) + 1920

spec fn Screen.is_full_at(self, time: Int) -> Bool {
  @aired is [.., upper, lower] and upper.is_shown_at(time) and lower.is_shown_at(time)
}

pub fn Screen.new() -> Screen {
  claim result.aired.is_empty()

  Screen {}
}

// Returns the earliest valid time for the next line, whose cue asked for `cue_time`.
pub fn Screen.retime(self, cue_time: Time, now: Time) -> Int {
  claim every line in @aired { line.start < result }
  claim result >= cue_time and result >= now

  // A line that's due only waits for a later start than the last one's, or for room on the screen.
  claim every time in max(cue_time, now)..result {
    @aired.last() is some(last) and (time <= last.start or @is_full_at(time))
  }

  // A line never waits for more than two seconds after the last one, except for its own time.
  claim result <= max(max(cue_time, now), (@aired.last()?.start else 0) + 2000)

  after_last = if @last_start is some(start) { start + 1 } else { 0 }
  max(max(cue_time, now), max(after_last, @room_at))
}

// Puts a line on the screen if it may start now. Otherwise it returns none, and changes nothing.
pub fn Screen.show(edit self, text: Str, cue_time: Time, now: Time) -> AiredLine? {
  proved require text.char_count() <= 32
  claim (result is none) == ((old self).retime(cue_time, now) > now)
  claim if result is some(line) {
    line.text == text
      and line.start == now
      and cue_time <= line.start
      and line.start + 1000 <= line.end <= line.start + 2000
      and @aired == old @aired + [line]
  } else {
    identical(self, old self)
  }

  if @retime(cue_time, now) > now { return none }

  // A short line stays until the one above it has left, so that lines leave in reading order.
  end = max(now + reading_ms(text), @last_end)
  line = AiredLine { start: now, end, text }
  proof one_more_fits(@aired, line)
  @room_at = @last_end
  @last_start = now
  @last_end = end
  @aired = proof_only(@aired + [line])
  line
}

fn reading_ms(text: Str) -> Int { max(min_reading_ms, reading_ms_per_char * text.char_count()) }

// If all but the last line have left when another starts, there are still at most two at once.
proof fn one_more_fits(aired: [AiredLine], next: AiredLine) {
  require every time: Int { aired.count(line => line.is_shown_at(time)) <= 2 }
  require every at in 0..aired.size - 1 { aired[at].end <= next.start }
  claim every time: Int { (aired + [next]).count(line => line.is_shown_at(time)) <= 2 }
}
