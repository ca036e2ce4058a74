// Turns a click in a room into the sound at each ear.
import random { Rng }
import ./acoustics { Slowdown }
import ./clicks
import ./convolution { Filter, Source }
import ./flight { Scene }
import ./grid { Position }
import ./rays { Walls }
import ./recording { Settings, Wav }
import ./room { Room }

// A Sonar belongs to one room, so that what it has kept can't be heard in another.
pub type Sonar {
  scene: Scene,
  slowdown: Slowdown,
  cores: Size,
  rng: Rng,
  filter: Filter = Filter.empty(),
  tuned: Tuning? = none,
  pub readonly wav: Wav = Wav { bytes: [], size: 0 },  // The sound of the latest click.
}

// The position that the filter is for.
type Tuning { position: Position, direct_gain: Int }

// The number of cores changes only how soon a sound is ready.
pub fn Sonar.new(room: Room, slowdown: Slowdown, cores: Size, rng: Rng) -> Sonar {
  Sonar { scene: Scene.new(Walls.new(room)), slowdown, cores, rng }
}

// Records a click's sound, and returns its sketch.
pub fn Sonar.click(edit self, position: Position) -> Text {
  if @tuned?.position != position { @tune(position) }
  tuning = @tuned else panic("it was just tuned")

  direct_level = tuning.direct_gain * clicks.loudest
  settings = Settings { direct_level, slowdown: @slowdown, cores: @cores }
  @wav.record(Source.new(clicks.train(edit @rng)), @filter, settings)
}

fn Sonar.tune(edit self, position: Position) {
  echoes = acoustics.echoes(@scene, position, @slowdown)
  @filter.set(echoes)
  @tuned = Tuning { position, direct_gain: acoustics.direct_gain(echoes) }
}
