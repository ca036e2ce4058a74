// A whole game, one room after another. It turns each command into a reply, and does no I/O.
part proofs/game

import random
import ./acoustics { Slowdown }
import ./commands { Command }
import ./comparison { Half }
import ./flight
import ./floor_map
import ./grid { Cell, Heading, Position }
import ./playback { Percent }
import ./recording { Wav }
import ./room
import ./sketch
import ./sonar { Click, Sonar }
import ./stages { Stage }
import ./visit { Visit }

pub type Game {
  seed: u64,
  stage: Stage,
  visit: Visit,
  sonar: Sonar,
  score: Int,
  marked: Mark? = none,

  // The latest sound, if it was a comparison. Handing it over in the reply instead would raise the
  // game's peak memory by about 2 MB.
  compared: Wav? = none,
}
  // The listener hears the room that they're in.
  claim @sonar.is_in(@visit.room)

// A mark has its own sums, so that it can outlast its room.
type Mark { stage: Stage, click: Click, half: Half }

// After a surprise, such as a wall or a new room, the rest of the typed line no longer applies.
pub type Outcome = as_expected | surprise | game_over

// The drawing is a sketch or some charts, which may be shown after the text.
pub data Reply { text: Text, outcome: Outcome, drawing: Text = "" }

fn say(take text: Text, outcome: Outcome = :as_expected) -> Reply { Reply { text, outcome } }

fn show(take text: Text, take drawing: Text) -> Reply {
  Reply { text, outcome: :as_expected, drawing }
}

pub fn Game.new(seed: u64, slowdown: Slowdown, cores: Size = 1, volume: Percent = 100) -> Game {
  claim not result.visit.has_escaped() and result.sonar.volume == volume

  stage = Stage.all[0]
  (first, rng) = start_visit(seed, stage)
  sonar = Sonar.new(first.room, slowdown, cores, rng, volume)
  Game { seed, stage, sonar, visit: first, score: 0 }
}

// Each room has random numbers of its own, so a seed gives the same rooms however they're played.
// The rest of them are for its clicks.
fn start_visit(seed: u64, stage: Stage) -> (Visit, random.Rng) {
  // No room is too large for the rays, and none is won before it has begun.
  claim result.0.room.fits(flight.max_size)
  claim not result.0.has_escaped()

  var rng = random.stream(seed, Int(stage))
  room = stages.invent_room(edit rng, stage)
  cell = stages.choose_start(edit rng, room)
  heading = grid.sides[rng.below(grid.sides.size)]
  (Visit.new(room, Position { cell, heading }), rng)
}

pub fn Game.introduce_room(self) -> Text {
  "Room {Int(@stage) + 1} of {Stage.all.size} is {@stage.title}. It's pitch dark.\n"
}

pub fn Game.heading(self) -> Heading { @visit.position.heading }

// Returns why this command can't be obeyed now, if it can't.
fn Game.refusal(self, command: Command) -> Str? {
  if command is :replay | :mark | :versus and @sonar.last is none {
    "You haven't clicked in this room.\n"
  } else if command == :versus and @marked is none {
    "You haven't marked a click.\n"
  } else {
    none
  }
}

// Says whether obeying this command now would leave a new `sound` to be heard.
pub fn Game.would_sound(self, command: Command) -> Bool {
  command.has_sound and @refusal(command) is none
}

// Returns the sound of the latest click, replay or comparison.
pub fn Game.sound(self) -> read Wav {
  if @compared is some(wav) { wav } else { @sonar.wav }
}

spec fn Game.is_in_same_room(self, before: Game) -> Bool {
  identical(@visit.room, before.visit.room) and @stage == before.stage and @score == before.score
}

// The listener has earned points, and is in the next room or has finished the last.
spec fn Game.has_won(self, before: Game, reply: Reply) -> Bool {
  @score >= before.score + visit.least_marks
    and if Int(before.stage) == Stage.all.size - 1 {
      reply.outcome == :game_over
    } else {
      Int(@stage) == Int(before.stage) + 1
        and reply.outcome == :surprise
        and not @visit.has_escaped()
    }
}

// A step onto the floor moves the listener there, and a step into the doorway wins the room.
spec fn Game.has_stepped(self, before: Game, way: Heading, reply: Reply) -> Bool {
  every cell: Cell {
    if grid.is_step(before.visit.position.cell, way, cell) and before.visit.room.is_open(cell) {
      if before.visit.room.is_doorway(cell) {
        @has_won(before, reply)
      } else {
        @is_in_same_room(before)
          and reply.outcome == :as_expected
          and @visit.position == Position { cell, heading: before.heading() }
      }
    }
  }
}

spec fn Game.has_turned(self, before: Game, eighths: Int, reply: Reply) -> Bool {
  @is_in_same_room(before)
    and reply.outcome == :as_expected
    and @visit.position.cell == before.visit.position.cell
    and Int(@heading()) == (Int(before.heading()) + eighths).floor_mod(8)
}

pub fn Game.obey(edit self, command: Command) -> Reply {
  // Until the game is over, the listener is in a room that they haven't yet left.
  claim if not (old @visit).has_escaped() and result.outcome != :game_over {
    not @visit.has_escaped()
  }

  // The volume is the same for the whole game.
  claim @sonar.volume == old @sonar.volume

  // A click leaves the sound of where the listener stands, and doesn't move them.
  claim if command == :click {
    @sonar.has_clicked_at(@visit.position)
      and @sonar.last?.position == @visit.position
      and @is_in_same_room(old self)
      and @visit.position == old @visit.position
  }

  // Only a click changes the last click, and a new room has none. Only marking changes the mark.
  claim if command != :click {
    if @stage == old @stage { identical(@sonar, old @sonar) } else { @sonar.last is none }
  }

  claim if command != :mark or old @sonar.last is none { identical(@marked, old @marked) }

  // Replaying, marking and comparing change nothing that a later click, step or score depends on.
  claim if command is :replay | :mark | :versus {
    identical(self, Game { ..old self, marked: @marked, compared: @compared })
  }

  claim if command == :click or (command == :replay and old @sonar.last is not none) {
    identical(@sound(), @sonar.wav)
  }

  claim if command == :mark and @sonar.last is some(last) {
    @marked is some(mark)
      and mark.stage == @stage
      and identical(mark.click, last)
      and @sonar.is_last_half(mark.half)
  }

  claim if command == :versus and @sonar.last is not none and @marked is some(mark) {
    any half: Half {
      @sonar.is_last_half(half) and comparison.compares(@sound(), mark.half, half)
    }
  }

  claim if command == :left { @has_turned(old self, -1, result) }
  claim if command == :right { @has_turned(old self, 1, result) }
  claim if command == :forward { @has_stepped(old self, (old self).heading(), result) }
  claim if command == :back {
    @has_stepped(old self, (old self).heading().opposite(), result)
  }

  if @refusal(command) is some(reason) { return say(reason, :surprise) }

  // Any new sound takes a comparison's place as the latest.
  if command.has_sound { @compared = none }

  match command {
    :click => @click()
    :left => @turn(-1)
    :right => @turn(1)
    :forward => @step(@heading())
    :back => @step(@heading().opposite())
    :replay => @replay()
    :mark => @mark()
    :versus => @versus()
    :light => @leave_room("You switch on the light.")
    :help => say(commands.help())
    :quit => say(@farewell(), :game_over)
  }
}

fn Game.click(edit self) -> Reply {
  @visit.count_click()
  drawing = @sonar.click(@visit.position)
  show("You click, facing {@heading().name}.\n", drawing)
}

fn Game.replay(self) -> Reply {
  proved require @sonar.last is not none

  last = @sonar.last_click()
  show("Your last click again, facing {last.position.heading.name}.\n", last.draw())
}

fn Game.mark(edit self) -> Reply {
  proved require @sonar.last is not none

  last = @sonar.last_click()
  @marked = Mark { stage: @stage, click: last, half: @sonar.last_half() }
  say("You mark your last click, facing {last.position.heading.name}.\n")
}

fn Game.versus(edit self) -> Reply {
  proved require @sonar.last is not none, @marked is not none

  last = @sonar.last_click()
  mark = @marked else panic("a comparison is refused without a mark")
  @compared = comparison.record(mark.half, @sonar.last_half())
  first = "The mark (room {Int(mark.stage) + 1}, facing {mark.click.position.heading.name})"
  charts = mark.click.draw_echoes("mark") + last.draw_echoes("last") + sketch.ruler
  show("{first}, then your last click (facing {last.position.heading.name}).\n", charts)
}

fn Game.turn(edit self, eighths: Int) -> Reply {
  @visit.turn(eighths)
  say("")
}

fn Game.step(edit self, way: Heading) -> Reply {
  claim @has_stepped(old self, way, result)

  match @visit.step(way) {
    :bumped => say("Thud. There's a wall to the {way.name}.\n", :surprise)
    :moved if @visit.has_escaped() => @leave_room("Fresh air! You've found the way out.")
    :moved => say("You step {way.name}.\n")
  }
}

fn Game.leave_room(edit self, news: Str) -> Reply {
  @score += @visit.score()
  report = "{news}\n{floor_map.draw(@visit)}{tally(@visit)}\n\n"
  next = Stage.all.get(Int(@stage) + 1) else return say(report + @farewell(), :game_over)
  (started, rng) = start_visit(@seed, next)
  @sonar.enter(started.room, rng)
  (@stage, @visit) = (next, started)
  say(report + @introduce_room(), :surprise)
}

fn tally(visit: Visit) -> Text {
  clicks = visit.clicks.with_noun("click", "clicks")
  steps = visit.trail.size.with_noun("step", "steps")
  bumps = visit.bumps.with_noun("bump", "bumps")
  "{clicks}, {bumps} and {steps} where {visit.fewest_steps} would do: {visit.score()} points."
}

pub fn Game.farewell(self) -> Text {
  most = Stage.all.size * visit.full_marks
  "You scored {@score} of {most}. For the same rooms again, use --seed {@seed}.\n"
}
