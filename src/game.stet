// A whole game, one room after another. It turns each command into a reply, and does no I/O.
import random
import ./acoustics { Slowdown }
import ./commands { Command }
import ./flight
import ./floor_map
import ./grid { Heading, Position }
import ./recording { Wav }
import ./sonar { Sonar }
import ./stages { Stage }
import ./visit { Visit }

pub type Game { seed: u64, stage: Stage, visit: Visit, sonar: Sonar, score: Int }

// After a surprise, such as a wall or a new room, the rest of the player's line no longer applies.
pub type Outcome = as_expected | surprise | game_over

pub data Reply { text: Text, outcome: Outcome }

fn say(take text: Text, outcome: Outcome = :as_expected) -> Reply { Reply { text, outcome } }

pub fn Game.new(seed: u64, slowdown: Slowdown, cores: Size = 1) -> Game {
  stage = Stage.all[0]
  (first, rng) = start_visit(seed, stage)
  Game { seed, stage, sonar: Sonar.new(first.room, slowdown, cores, rng), visit: first, score: 0 }
}

// Each room has random numbers of its own, so a seed gives the same rooms however they're played.
// The rest of them are for its clicks.
fn start_visit(seed: u64, stage: Stage) -> (Visit, random.Rng) {
  // No room is too large for the rays, and none is won before it has begun.
  claim result.0.room.fits(flight.max_size)
  claim not result.0.has_escaped()

  var rng = random.stream(seed, Int(stage))
  room = stages.invent_room(edit rng, stage)
  cell = stages.choose_start(edit rng, room)
  heading = grid.sides[rng.below(grid.sides.size)]
  (Visit.new(room, Position { cell, heading }), rng)
}

pub fn Game.introduce_room(self) -> Text {
  "Room {Int(@stage) + 1} of {Stage.all.size} is {@stage.title}. It's pitch dark.\n"
}

pub fn Game.heading(self) -> Heading { @visit.position.heading }

// Returns the sound of the latest click.
pub fn Game.sound(self) -> read Wav { @sonar.wav }

pub fn Game.obey(edit self, command: Command) -> Reply {
  match command {
    :click => @click()
    :left => @turn(-1)
    :right => @turn(1)
    :forward => @step(@heading())
    :back => @step(@heading().opposite())
    :light => @leave_room("You switch on the light.")
    :help => say(commands.help())
    :quit => say(@farewell(), :game_over)
  }
}

fn Game.click(edit self) -> Reply {
  @visit.count_click()
  sketch = @sonar.click(@visit.position)
  say("You click, facing {@heading().name}.\n{sketch}")
}

fn Game.turn(edit self, eighths: Int) -> Reply {
  @visit.turn(eighths)
  say("")
}

fn Game.step(edit self, way: Heading) -> Reply {
  match @visit.step(way) {
    :bumped => say("Thud. There's a wall to the {way.name}.\n", :surprise)
    :moved if @visit.has_escaped() => @leave_room("Fresh air! You've found the way out.")
    :moved => say("You step {way.name}.\n")
  }
}

fn Game.leave_room(edit self, news: Str) -> Reply {
  @score += @visit.score()
  report = "{news}\n{floor_map.draw(@visit)}{tally(@visit)}\n\n"
  next = Stage.all.get(Int(@stage) + 1) else return say(report + @farewell(), :game_over)
  (started, rng) = start_visit(@seed, next)
  @sonar.enter(started.room, rng)
  (@stage, @visit) = (next, started)
  say(report + @introduce_room(), :surprise)
}

fn tally(visit: Visit) -> Text {
  clicks = visit.clicks.with_noun("click", "clicks")
  steps = visit.trail.size.with_noun("step", "steps")
  bumps = visit.bumps.with_noun("bump", "bumps")
  "{clicks}, {bumps} and {steps} where {visit.fewest_steps} would do: {visit.score()} points."
}

fn Game.farewell(self) -> Text {
  most = Stage.all.size * visit.full_marks
  "You scored {@score} of {most}. For the same rooms again, use --seed {@seed}.\n"
}
