// Plays the sound file aloud, one sound at a time. The *player* is the program that --play names.
//
// Each sound waits its turn, except for the first of a line that's finished only after its prompt.
// That one cuts in.
import exec { Child, StopResult }
import io
import system
import tasks

const longest_wait = 8s
const kill_signal = 9

// A line counts as typed ahead unless the game is still waiting for it this long after its prompt.
// README.md allows up to 50 ms, so this leaves room for a busy machine.
const typed_ahead_margin = 20ms

// What a sound does if the one before is still playing.
type Turn = waits | cuts_in

// Without a program, a speaker does nothing.
pub type Speaker {
  game: Text,  // The name that its messages begin with.
  program: Setting?,
  sound_path: Path,
  playing: Child? = none,  // This stays after the sound has ended, until the next `stop`.
  next_turn: Turn = :waits,
}

pub fn Speaker.new(take game: Text, take program: Setting?, take sound_path: Path) -> Speaker {
  Speaker { game, program, sound_path }
}

// Reads the line that follows a prompt, and notes whether it came late enough to cut in. A file's
// lines are all there from the start, however long they take to read.
pub fn Speaker.read_line(edit self, edit input: io.Reader) -> List<u8>? {
  @next_turn = :waits
  if @playing is none or input.size() is not none { return input.read_line() }

  tasks.cancel_when_with(
    edit @next_turn,
    () => input.read_line(),
    turn => {
      if tasks.sleep(typed_ahead_margin) is :woke { turn = :cuts_in }
      _ = tasks.sleep(forever)  // Returning would cancel the read.
    },
  )
}

// Returns once the next sound may be made. Any later sound of the same line has to wait.
pub fn Speaker.wait_for_turn(edit self) {
  if @next_turn == :waits { @finish() }
  @next_turn = :waits
}

// Stops any sound that's playing, and starts the one in the file. It doesn't wait for that to end.
pub fn Speaker.play(edit self) {
  program = @program else return
  @stop()

  // The program may be a script that leaves the playing to another. In a tree, that one counts as
  // part of the sound, and is killed with it. Its three streams are /dev/null.
  options = exec.Start { group: :tree(forever) }
  match exec.start("{program} {exec.any_argument(@sound_path)}", options) {
    :started(child) => @playing = child
    :not_runnable => @report("couldn't start: it isn't a program")
    :failed(:canceled) => {}
    :failed(cause) => @report("couldn't start: {cause}")
  }
}

// Lets any sound that's playing end, but stops it if that takes too long or the task is canceled.
pub fn Speaker.finish(edit self) {
  child = @playing else return
  wait = tasks.limit_waits(longest_wait, () => Exec.wait_without_reaping(child))

  // A sound that ends just as the wait runs out needs no stopping.
  is_stuck = wait is :timed_out and not Exec.has_ended(child)
  @stop()
  if is_stuck {
    @report("didn't finish within {longest_wait.seconds()} seconds, so it was stopped")
  }
}

// A program can neither ignore this signal nor answer it with an exit code, so it stops at once,
// and any code is its own.
fn Speaker.stop(edit self) {
  child = @playing.take() else return
  had_ended = Exec.has_ended(child)
  match exec.stop(child, :kill, 0s) {
    :exited(code) if code != 0 => @report("failed with exit code {code}")
    :killed(signal) if had_ended or signal != kill_signal =>
      @report("was killed by signal {signal}")
    else => {}
  }
}

fn Speaker.report(self, problem: Str) {
  program = @program else panic("only a program can fail")
  io.print_error("{@game}: the player \"{program}\" {problem}")
}
