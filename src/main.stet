// The command itself. It reads lines, passes their commands to the game, and delivers the replies.
import cli
import cores
import exec
import io
import parallel
import printf
import sockets
import system
import tasks
import ./acoustics { Slowdown }
import ./commands { Command }
import ./game { Game, Outcome, Reply }
import ./playback { Percent }
import ./sound_file { SoundFile }
import ./speaker { Speaker }

const name = "exit-by-ear"

// Replies wait for the next sound or prompt, unless there are more than this many bytes of them.
const max_waiting = 4096

// Find your way out of five dark rooms by clicking your tongue.
data Options {
  seed: u64?,             // play the rooms of an earlier game
  out: cli.File?,         // save each click's sound here, and not in echo.wav
  slow: Slowdown = 4,     // stretch the echoes in time, where 1 is true to life
  volume: Percent = 100,  // make each sound quieter or louder
  play: cli.Setting?,     // play each sound aloud with this program, such as aplay
  ears: Bool,             // leave out every sketch and chart, to test your ears alone
}

Options is cli.Cli {
  seed as "--seed N",
  out as "--out FILE",
  slow as "--slow N",
  volume as "--volume PERCENT",
  play as "--play PROGRAM",
  ears as "--ears"
}

fn main() -> u8 {
  options = cli.read<Options>(name) catch e { return cli.report(e) }
  if options.play is none { return play(options) }

  // A signal cancels the game, which then stops its player. If the signal were only passed on, a
  // script's background jobs would ignore it and play on.
  (code, received) = sockets.until_signal([:int, :term, :hup, :quit], 5s, () => play(options))
  if received is some(signal) { Signals.exit_with_signal(signal) }
  code
}

// A game, and the places that its replies go.
type Session {
  game: Game,
  file: SoundFile,
  speaker: Speaker,
  shows_drawings: Bool,
  output: Text,  // What's waiting to be printed.
}

type SaveError { cause: io.Error }

SaveError is Shown {
  fn text(self) -> LogLine { "{@cause}" }
}

fn play(options: Options) -> u8 {
  claim if options.play is none { exec.start never called }

  sound_path: Path = if options.out is some(out) { out.path() } else { "echo.wav" }
  seed = options.seed else u64(Random.below(1_000_000))
  game = Game.new(seed, options.slow, cores.count(), options.volume)
  output = welcome(options.out?.text() else "echo.wav", options.ears) + game.introduce_room()
  var session = Session {
    game,
    file: SoundFile.new(sound_path),
    speaker: Speaker.new(name, options.play?.setting(), sound_path),
    shows_drawings: not options.ears,
    output,
  }

  var code: u8 = 0
  session.obey_input() catch e {
    if not tasks.is_canceled() {
      code = io.report(1, "{system.unquoted_line(name)}: {e}")

      // The score's line has the seed, which is needed to try again. If it's the output that
      // failed, this fails too, and that has just been reported.
      if e is SaveError(_) or options.play is not none {
        io.write_stdout(session.game.obey(:quit).text) catch _ {}
      }
    }
  }

  session.speaker.finish()
  code
}

fn Session.obey_input(edit self) {
  is_typed = Terminal.is_terminal(:input)
  var input = io.stdin()
  loop {
    @output.add("facing {@game.heading().name}> ")
    @flush()
    line = @speaker.read_line(edit input) else break
    if not is_typed { @output.push('\n') }
    if @obey_line(line.utf8_lossy()) == :game_over { return @flush() }
  }

  io.write_stdout("\n{@game.obey(:quit).text}")
}

fn Session.flush(edit self) { io.write_stdout(replace(edit @output, "")) }

fn Session.obey_line(edit self, line: Str) -> Outcome {
  typed = commands.parse(line) catch unknown {
    word = printf.replace_control_chars(unknown.word)
    @output.add("I don't know \"{word}\", so you stay still. Type ? for the commands.\n")
    return :surprise
  }

  for command in typed {
    has_sound = @game.would_sound(command)
    if has_sound or @output.size > max_waiting { @flush() }

    if has_sound {
      @speaker.wait_for_turn()
      if tasks.is_canceled() { return :game_over }
    }

    reply = if has_sound { @obey_aloud(command) } else { @game.obey(command) }
    @output.add(reply.text)
    if @shows_drawings { @output.add(reply.drawing) }
    if reply.outcome != :as_expected { return reply.outcome }
  }

  :as_expected
}

// The sound is saved first, so that it's there to be played as soon as its sketch appears.
fn Session.obey_aloud(edit self, command: Command) -> Reply {
  (_, reply) = parallel.both_complete(() => @file.prepare(), () => @game.obey(command))
  @file.save(@game.sound().bytes, @game.sound().size) catch cause { fail SaveError { cause } }
  @speaker.play()
  reply
}

fn welcome(sound_path: Str, is_by_ear: Bool) -> Text {
  fate = if is_by_ear { "saved" } else { "sketched here, and saved" }
  """
    FIND THE EXIT BY EAR

    Walls answer your clicks, and the doorway doesn't. Face north, east, south or
    west, and the wall ahead makes a tall spike in both ears. Try that from other
    places along the wall, and look for where the spike goes missing. A quiet
    direction is only a hint, since a far or slanting wall is quiet too.
    Each click is {fate} in {sound_path} for your headphones.

    {commands.help()}

    """
}
