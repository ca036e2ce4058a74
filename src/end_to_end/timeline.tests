// A model of when each sound starts with --play, and when each report appears, for lines that are
// typed at any times. It follows README.md's rules, and calls none of the game's code.

// All times here are in ticks.
pub const tick = 100ms
const ticks_per_second = 10
const longest_wait = 8 * ticks_per_second

// The game opens with a click, so there's always one to replay.
pub table Line | text: Str | sounds: Int {
  click        | "c"       | 1
  replay       | "rp"      | 1
  two_replays  | "plp"     | 2
  turn         | "r"       | 0
  blank        | ""        | 0
  refused      | "vc"      | 0
  unknown      | "c oops"  | 0
}

// How long after the line before I press Enter. A sound lasts whole seconds, and each of these
// pauses but the first has one more tick, so no line comes just as a wait ends.
pub table Pause | ticks: Int {
  together      | 0
  moment        | 1
  short         | 2 * ticks_per_second + 1
  long          | 9 * ticks_per_second + 1
}

pub table Length | ticks: Int {
  brief          | 1 * ticks_per_second
  usual          | 5 * ticks_per_second
  overlong       | 11 * ticks_per_second
}

// An early line is typed along with the one before, all but its Enter.
pub data Entry { line: Line, pause: Pause, is_begun_early: Bool }

pub data Timeline {
  starts: List<Int> = [],
  reports: List<Int> = [],
  now: Int = 0,
  sound_ends: Int = 0,
}

fn Timeline.wait_for_sound(edit self) {
  @now = @sound_ends.clamp(@now, @now + longest_wait)
  if @now < @sound_ends { @reports.push(@now) }
}

// The input ends after the last line. The result's `now` is when the game exits.
pub fn expected(entries: [Entry], length: Length) -> Timeline {
  var timeline = Timeline {}, entered = 0
  for entry in entries {
    entered += entry.pause.ticks
    is_ahead = entered <= timeline.now
    timeline.now = max(timeline.now, entered)
    for sound in 0..entry.line.sounds {
      if is_ahead or sound > 0 { timeline.wait_for_sound() }
      timeline.starts.push(timeline.now)
      timeline.sound_ends = timeline.now + length.ticks
    }
  }

  timeline.wait_for_sound()
  timeline
}

// Returns what's typed at each tick.
pub fn keys_by_tick(entries: [Entry]) -> List<Text> {
  var keys: List<Text> = [""]
  for entry in entries {
    before = keys.size - 1
    keys.grow_by(entry.pause.ticks, "")
    entered = keys.size - 1
    keys[if entry.is_begun_early { before } else { entered }].add(entry.line.text)
    keys[entered].add("\n")
  }

  keys
}
