// A game at the terminal. It reads lines, passes their commands to the game, and delivers the
// replies.
import io
import parallel
import printf
import tasks
import ./commands { Command }
import ./game { Game, Outcome, Reply }
import ./sound_file { SoundFile }
import ./speaker { Speaker }

// Replies are held back until the next sound or prompt, unless they come to more than this.
const max_unprinted_bytes = 4096

// A game, and the places that its replies go.
pub type Session {
  game: Game,
  file: SoundFile,
  speaker: Speaker,
  shows_drawings: Bool,
  unprinted: Text = "",
}

// This tells a sound that can't be saved from input or output that has failed.
pub data SaveError { cause: io.Error }

SaveError is Shown {
  fn text(self) -> LogLine { "{@cause}" }
}

pub fn Session.new(
  take game: Game,
  take file: SoundFile,
  take speaker: Speaker,
  shows_drawings: Bool,
) -> Session {
  Session { game, file, speaker, shows_drawings }
}

// Prints the welcome, and obeys lines until the game or the input ends. The last sound may still be
// playing afterward.
pub fn Session.run(edit self, welcome: Str) {
  @unprinted.add(welcome + @game.introduce_room())
  is_typed = Terminal.is_terminal(:input)
  var input = io.stdin()
  loop {
    @unprinted.add("facing {@game.heading().name}> ")
    @flush()
    line = @speaker.read_line(edit input) else break
    if not is_typed { @unprinted.push('\n') }
    if @obey_line(line.utf8_lossy()) == :game_over { return @flush() }
  }

  io.write_stdout("\n{@game.farewell()}")
}

pub fn Session.print_score(self) { io.write_stdout(@game.farewell()) }

pub fn Session.finish_sound(edit self) { @speaker.finish() }

fn Session.flush(edit self) { io.write_stdout(replace(edit @unprinted, "")) }

fn Session.obey_line(edit self, line: Str) -> Outcome {
  typed = commands.parse(line) catch unknown {
    word = printf.replace_control_chars(unknown.word)
    @unprinted.add("I don't know \"{word}\", so you stay still. Type ? for the commands.\n")
    return :surprise
  }

  for command in typed {
    has_sound = @game.would_sound(command)
    if has_sound or @unprinted.size > max_unprinted_bytes { @flush() }
    if has_sound {
      @speaker.wait_for_turn()
      if tasks.is_canceled() { return :game_over }
    }

    reply = if has_sound { @obey_with_sound(command) } else { @game.obey(command) }
    @unprinted.add(reply.text)
    if @shows_drawings { @unprinted.add(reply.drawing) }
    if reply.outcome != :as_expected { return reply.outcome }
  }

  :as_expected
}

// The sound is saved first, so that it's there to be played as soon as its sketch appears.
fn Session.obey_with_sound(edit self, command: Command) -> Reply {
  (_, reply) = parallel.both_complete(() => @file.prepare(), () => @game.obey(command))
  @file.save(@game.sound().bytes, @game.sound().size) catch cause { fail SaveError { cause } }
  @speaker.play()
  reply
}
