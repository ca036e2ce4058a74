// Turns a click in a room into the sound at each ear.
import random { Rng }
import ./acoustics { Slowdown }
import ./clicks
import ./convolution { Filter, Source }
import ./grid { Position }
import ./modular { Signed }
import ./ntt { Plan }
import ./playback { Sound }
import ./room { Room }

// This makes transforms of 16,384 values, and partitions of 8,192 samples.
const transform_side = 128

// A Sonar belongs to one room, so that what it has kept can't be heard in another.
pub type Sonar { room: Room, slowdown: Slowdown, plan: Plan, rng: Rng, kept: Filters? }

// The transformed partitions for one position.
type Filters { position: Position, left: Filter, right: Filter, direct_gain: Int }

// `direct_level` is the most that the click itself can add to a sample, without its echoes.
pub data Recording { sound: Sound, direct_level: Signed } where direct_level > 0

pub fn Sonar.new(take room: Room, slowdown: Slowdown, rng: Rng) -> Sonar {
  Sonar { room, slowdown, plan: Plan.new(transform_side), rng, kept: none }
}

pub fn Sonar.click(edit self, position: Position) -> Recording {
  if @kept?.position != position { @kept = @filters_for(position) }
  filters = @kept else panic("they were just made")

  source = Source.new(@plan, clicks.train(edit @rng))
  Recording {
    sound: Sound {
      left: convolution.convolve(@plan, source, filters.left),
      right: convolution.convolve(@plan, source, filters.right),
    },
    direct_level: i32(filters.direct_gain * clicks.loudest),
  }
}

fn Sonar.filters_for(self, position: Position) -> Filters {
  echoes = acoustics.echoes(@room, position, @slowdown)
  Filters {
    position,
    left: Filter.new(@plan, echoes.left),
    right: Filter.new(@plan, echoes.right),
    direct_gain: echoes.direct_gain,
  }
}

// The click plays equally loudly everywhere, unless the echo of a close wall would clip.
pub fn Recording.wav(self) -> List<u8> {
  playback.wav(playback.scale(@sound, @direct_level), acoustics.sample_rate)
}
