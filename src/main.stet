// The command itself. It turns the options into a session, and decides how the program ends.
import cli
import cores
import exec
import io
import sockets
import system
import tasks
import ./acoustics { Slowdown }
import ./commands
import ./game { Game }
import ./playback { Percent }
import ./session { SaveError, Session }
import ./sound_file { SoundFile }
import ./speaker { Speaker }

const name = "exit-by-ear"
const default_out: Path = "echo.wav"

// After a signal, the game has this long to stop its player, and is then ended regardless. That
// normally takes an instant, so this only matters if the game is stuck.
const signal_grace = 5s

// Find your way out of five dark rooms by clicking your tongue.
data Options {
  seed: u64?,             // play the rooms of an earlier game
  out: cli.File?,         // save each click's sound here, and not in echo.wav
  slow: Slowdown = 4,     // stretch the echoes in time, where 1 is true to life
  volume: Percent = 100,  // make each sound quieter or louder
  play: cli.Setting?,     // play each sound aloud with this program, such as aplay
  ears: Bool,             // leave out every sketch and chart, to test your ears alone
}

Options is cli.Cli {
  seed as "--seed N",
  out as "--out FILE",
  slow as "--slow N",
  volume as "--volume PERCENT",
  play as "--play PROGRAM",
  ears as "--ears"
}

fn main() -> u8 {
  options = cli.read<Options>(name) catch e { return cli.report(e) }
  if options.play is none { return run_game(options) }

  // A signal cancels the game, which then stops its player. If the signal were only passed on, a
  // script's background jobs would ignore it and play on.
  (code, received) =
    sockets.until_signal([:int, :term, :hup, :quit], signal_grace, () => run_game(options))
  if received is some(signal) { Signals.exit_with_signal(signal) }
  code
}

// Returns the exit code, once the last sound has finished.
fn run_game(options: Options) -> u8 {
  claim if options.play is none { exec.start never called }

  var session = new_session(options), code: u8 = 0
  session.run(welcome(options.out?.text() else default_out.display(), options.ears)) catch e {
    if not tasks.is_canceled() {
      code = io.report(1, "{system.unquoted_line(name)}: {e}")

      // If it's the output that failed, this fails too, and that has just been reported.
      if shows_score_after(e is SaveError(_), options) {
        session.print_score() catch _ {}
      }
    }
  }

  session.finish_sound()
  code
}

fn new_session(options: Options) -> Session {
  path: Path = if options.out is some(out) { out.path() } else { default_out }
  seed = options.seed else u64(Random.below(1_000_000))
  Session.new(
    Game.new(seed, options.slow, cores.count(), options.volume),
    SoundFile.new(path),
    Speaker.new(name, options.play?.setting(), path),
    shows_drawings: not options.ears,
  )
}

// Says whether a game that has failed still prints its score. After a failed save it does, since
// that line has the seed to try again with. With --play it always does, since README.md promises
// the score before the wait for the last sound, however such a game ends.
fn shows_score_after(is_failed_save: Bool, options: Options) -> Bool {
  is_failed_save or options.play is not none
}

fn welcome(sound_path: Str, is_by_ear: Bool) -> Text {
  fate = if is_by_ear { "saved" } else { "sketched here, and saved" }
  """
    FIND THE EXIT BY EAR

    Walls answer your clicks, and the doorway doesn't. Face north, east, south or
    west, and the wall ahead makes a tall spike in both ears. Try that from other
    places along the wall, and look for where the spike goes missing. A quiet
    direction is only a hint, since a far or slanting wall is quiet too.
    Each click is {fate} in {sound_path} for your headphones.

    {commands.help()}

    """
}
