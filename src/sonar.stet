// Turns a click in a room into the sound at each ear.
import random { Rng }
import ./acoustics { Slowdown }
import ./clicks
import ./convolution { Filter, Source }
import ./grid { Position }
import ./playback { Signed, Sound }
import ./room { Room }

// A Sonar belongs to one room, so that what it has kept can't be heard in another.
pub type Sonar { room: Room, slowdown: Slowdown, rng: Rng, filter: Filter, tuned: Tuning? }

// The position that the filter is for.
type Tuning { position: Position, direct_gain: Int }

// `direct_level` is the most that the click itself can add to a sample, without its echoes.
pub data Recording { sound: Sound, direct_level: Signed } where direct_level > 0

pub fn Sonar.new(take room: Room, slowdown: Slowdown, rng: Rng) -> Sonar {
  Sonar { room, slowdown, rng, filter: Filter.empty(), tuned: none }
}

pub fn Sonar.click(edit self, position: Position) -> Recording {
  if @tuned?.position != position { @tune(position) }
  tuning = @tuned else panic("it was just tuned")

  source = Source.new(clicks.train(edit @rng))
  length = convolution.output_length(source, @filter)
  var left = List<Signed>(), right = List<Signed>()
  convolution.convolve(source, @filter, 0, length, (_, edit block) => {
    for at in 0..block.size by 2 {
      left.push(block[at])
      right.push(block[at + 1])
    }
  })

  Recording { sound: Sound { left, right }, direct_level: i32(tuning.direct_gain * clicks.loudest) }
}

fn Sonar.tune(edit self, position: Position) {
  echoes = acoustics.echoes(@room, position, @slowdown)
  @filter.set(echoes.response)
  @tuned = Tuning { position, direct_gain: echoes.direct_gain }
}

// The click plays equally loudly everywhere, unless the echo of a close wall would clip.
pub fn Recording.wav(self) -> List<u8> {
  playback.wav(playback.scale(@sound, @direct_level), acoustics.sample_rate)
}
