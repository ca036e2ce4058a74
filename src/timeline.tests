// These tests type drawn lines at drawn times into the real main, with --play, and compare when
// each sound starts, and each report appears, with a timeline that follows README.md's rules.
import exec { Script }
import sim
import tasks
import server/scenarios { read_file_bytes, run_command, start_command }
import ./end_to_end/tool { with_tool }

// All times here are in ticks.
const tick = 100ms
const ticks_per_second = 10
const longest_wait = 8 * ticks_per_second

const report =
  "exit-by-ear: the player \"aplay\" didn't finish within 8 seconds, so it was stopped\n"

// The game opens with a click, so there's always one to replay.
table Line    | text: Str | sounds: Int {
  click       | "c"       | 1
  replay      | "rp"      | 1
  two_replays | "plp"     | 2
  turn        | "r"       | 0
  blank       | ""        | 0
  refused     | "vc"      | 0
  unknown     | "c oops"  | 0
}

// How long after the line before I press Enter. A sound lasts whole seconds, and each of these
// pauses but the first has one more tick, so no line comes just as a wait ends.
table Pause | ticks: Int {
  together  | 0
  moment    | 1
  short     | 2 * ticks_per_second + 1
  long      | 9 * ticks_per_second + 1
}

table Length | ticks: Int {
  brief      | 1 * ticks_per_second
  usual      | 5 * ticks_per_second
  overlong   | 11 * ticks_per_second
}

// An early line is typed along with the one before, all but its Enter.
data Entry { line: Line, pause: Pause, is_begun_early: Bool }

data Timeline { starts: List<Int> = [], reports: List<Int> = [], now: Int = 0, sound_ends: Int = 0 }

fn Timeline.wait_for_sound(edit self) {
  @now = @sound_ends.clamp(@now, @now + longest_wait)
  if @now < @sound_ends { @reports.push(@now) }
}

// The input ends after the last line. The result's `now` is when the game exits.
fn expected_timeline(entries: [Entry], length: Length) -> Timeline {
  var timeline = Timeline {}, entered = 0
  for entry in entries {
    entered += entry.pause.ticks
    is_ahead = entered <= timeline.now
    timeline.now = max(timeline.now, entered)
    for sound in 0..entry.line.sounds {
      if is_ahead or sound > 0 { timeline.wait_for_sound() }
      timeline.starts.push(timeline.now)
      timeline.sound_ends = timeline.now + length.ticks
    }
  }

  timeline.wait_for_sound()
  timeline
}

// Returns what's typed at each tick.
fn keys_by_tick(entries: [Entry]) -> List<Text> {
  var keys: List<Text> = [""]
  for entry in entries {
    before = keys.size - 1
    keys.grow_by(entry.pause.ticks, "")
    entered = keys.size - 1
    keys[if entry.is_begun_early { before } else { entered }].add(entry.line.text)
    keys[entered].add("\n")
  }

  keys
}

test "a sound is cut short only by a line that's after its prompt, or with a report" (
  later: [Entry; 8],
  length: Length,
) with scenarios {
  sim.set_max_delay(0ms)  // The timeline leaves out the time that a save or a print takes.
  var entries: List<Entry> = [Entry { line: :click, pause: :together, is_begun_early: false }]
  entries.extend(later)
  expected = expected_timeline(entries, length)
  keys = keys_by_tick(entries)
  with_tool(() => {
    Exec.register("aplay", Script { steps: [:sleep(tick * length.ticks)] })
    game = start_command("--seed 3 --ears --play aplay")
    for now in 0..=expected.now {
      if now < keys.size { game.type_text(keys[now]) }
      if now == keys.size - 1 { game.close_input() }
      _ = tasks.sleep(tick / 2)
      expect Exec.calls.size == expected.starts.count(start => start <= now)
      expect game.stderr() == report.repeat(expected.reports.count(time => time <= now))
      expect game.exit_code() == (if now == expected.now { 0 } else { none })
      _ = tasks.sleep(tick / 2)
    }

    sound = read_file_bytes("echo.wav")
    expect game.stdout() == run_command("--seed 3 --ears", input: keys.join("")).stdout
    expect sound == read_file_bytes("echo.wav")
  })
}
