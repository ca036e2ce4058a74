// Plays the sound file aloud with the program that --play names, one sound at a time.
import exec { Child, StopResult }
import io
import system
import tasks

const longest_wait = 8s
const kill_signal = 9

// Without a program, a speaker does nothing. `game` is the name that its messages begin with.
pub type Speaker { game: Text, program: Setting?, sound_path: Path, playing: Child? = none }

pub fn Speaker.new(take game: Text, take program: Setting?, take sound_path: Path) -> Speaker {
  Speaker { game, program, sound_path }
}

// A sound that has ended by itself still counts, until the next `play` or `finish`.
pub fn Speaker.may_be_playing(self) -> Bool { @playing is not none }

// Stops any sound that's playing, and starts the one in the file. It doesn't wait for that to end.
pub fn Speaker.play(edit self) {
  program = @program else return
  @stop()

  // The program may be a script that leaves the playing to another. In a tree, that one counts as
  // part of the sound, and is killed with it. Its three streams are /dev/null.
  options = exec.Start { group: :tree(forever) }
  match exec.start("{program} {exec.any_argument(@sound_path)}", options) {
    :started(child) => @playing = child
    :not_runnable => @report("couldn't start: it isn't a program")
    :failed(:canceled) => {}
    :failed(cause) => @report("couldn't start: {cause}")
  }
}

// Lets any sound that's playing end, but stops it if that takes too long or the task is canceled.
pub fn Speaker.finish(edit self) {
  child = @playing else return
  wait = tasks.limit_waits(longest_wait, () => Exec.wait_without_reaping(child))

  // A sound that ends just as the wait runs out needs no stopping.
  is_stuck = wait is :timed_out and not Exec.has_ended(child)
  @stop()
  if is_stuck {
    @report("didn't finish within {longest_wait.seconds()} seconds, so it was stopped")
  }
}

// A program can neither ignore this signal nor answer it with an exit code, so it stops at once,
// and any code is its own.
fn Speaker.stop(edit self) {
  child = @playing.take() else return
  had_ended = Exec.has_ended(child)
  match exec.stop(child, :kill, 0s) {
    :exited(code) if code != 0 => @report("failed with exit code {code}")
    :killed(signal) if had_ended or signal != kill_signal =>
      @report("was killed by signal {signal}")
    else => {}
  }
}

fn Speaker.report(self, problem: Str) {
  program = @program else panic("only a program can fail")
  io.print_error("{@game}: the player \"{program}\" {problem}")
}
