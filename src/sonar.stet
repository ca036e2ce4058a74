// Turns a click in a room into the sound at each ear.
import random { Rng }
import ./acoustics { Slowdown }
import ./clicks
import ./comparison { Half }
import ./convolution { Filter, Source }
import ./echo_cache { EchoCache }
import ./flight { Scene }
import ./grid { Position }
import ./levels { Response }
import ./playback { Percent, usual_scale }
import ./recording { Settings, Wav }
import ./room { Room }
import ./sketch { Sketch }

pub type Sonar {
  echoes: EchoCache,
  cores: Size,
  pub readonly volume: Percent,
  rng: Rng,
  filter: Filter = Filter.empty(),
  tuned: Tuning? = none,
  source: ProofOnly<Source?> = proof_only(none),       // The latest train of clicks.
  pub readonly wav: Wav = Wav { bytes: [], size: 0 },  // The sound of the latest click.
  pub readonly last: Click? = none,                    // The latest click, if it was in this room.
}
  // A filter that's kept is the one for its position, in this room.
  claim if @tuned is some(tuning) { tuning.is_right(@filter, @echoes.scene, @echoes.slowdown) }
  // Until the next click or room, the sound and the filter are still the last click's.
  claim if @last is some(click) {
    @source is some(train)
      and @tuned is some(used)
      and used.position == click.position
      and click.direct_level == used.direct_gain * clicks.amplitude
      and clicks.is_first_of(click.first.signal, train.signal)
      and @wav.plays(train, @filter, usual_scale(click.direct_level, @volume))
  }

// `first` is the first click of its train, and `direct_level` is the most that this adds to a sum,
// without its echoes.
pub data Click { position: Position, first: Source, direct_level: Int, sketch: Sketch }

pub fn Click.draw(self) -> Text { @sketch.draw(@direct_level) }

pub fn Click.draw_echoes(self, label: Str) -> Text { @sketch.draw_echoes(label, @direct_level) }

// The position that the filter is for.
type Tuning { position: Position, direct_gain: Int }

spec fn Tuning.is_right(self, filter: Filter, scene: Scene, slowdown: Slowdown) -> Bool {
  any response: Response {
    echo_cache.is_heard(response, scene, @position, slowdown)
      and filter.taps == response.taps()
      and @direct_gain == acoustics.direct_gain(response)
  }
}

pub spec fn Sonar.is_in(self, room: Room) -> Bool { @echoes.is_for(room) }

// Says that the sound is the latest train of clicks, convolved with this position's response.
pub spec fn Sonar.has_clicked_at(self, position: Position) -> Bool {
  @source is some(source)
    and @tuned is some(used)
    and used.position == position
    and used.is_right(@filter, @echoes.scene, @echoes.slowdown)
    and @wav.plays(source, @filter, usual_scale(used.direct_gain * clicks.amplitude, @volume))
}

// Says that this is the first click of the latest train, convolved with the response of where it
// was made, and with that response's level at this volume.
pub spec fn Sonar.is_last_half(self, half: Half) -> Bool {
  @last is some(click)
    and @has_clicked_at(click.position)
    and half.is_exact(click.first, @filter)
    and half.usual_scale == usual_scale(click.direct_level, @volume)
}

// The number of cores changes only how soon a sound is ready.
pub fn Sonar.new(
  room: Room,
  slowdown: Slowdown,
  cores: Size,
  rng: Rng,
  volume: Percent = 100,
) -> Sonar {
  proved require room.fits(flight.max_size)
  claim result.is_in(room) and result.last is none and result.volume == volume

  Sonar { echoes: EchoCache.new(room, slowdown, cores), cores, volume, rng }
}

// Keeps its memory for the new room, but nothing that could be heard there.
pub fn Sonar.enter(edit self, room: Room, rng: Rng) {
  proved require room.fits(flight.max_size)
  claim @is_in(room) and @last is none and @volume == old @volume

  @echoes.enter(room)
  (@rng, @tuned, @last) = (rng, none, none)
}

// Records a click's sound, and returns its sketch.
pub fn Sonar.click(edit self, position: Position) -> Text {
  claim any clicks.train(_) returned train { @source is some(latest) and latest.signal == train }
  claim @has_clicked_at(position) and @last?.position == position
  claim identical(@echoes.scene, old @echoes.scene) and @volume == old @volume

  @last = none
  if @tuned?.position != position { @tune(position) }
  tuning = @tuned else panic("it was just tuned")

  direct_level = tuning.direct_gain * clicks.amplitude
  settings = Settings {
    usual_scale: usual_scale(direct_level, @volume),
    slowdown: @echoes.slowdown,
    cores: @cores,
  }

  signal = clicks.train(edit @rng)
  (transformed, first) = (Source.new(signal), Source.new(clicks.first_of(signal)))
  @source = proof_only(transformed)
  sketch = @wav.record(transformed, @filter, settings)
  click = Click { position, first, direct_level, sketch }
  drawing = click.draw()
  @last = click
  drawing
}

pub fn Sonar.last_click(self) -> read Click {
  @last else panic("there has been a click in this room")
}

// Returns the last click's half of a comparison. Only a click changes the filter, so it still has
// the echoes of where that was made.
pub fn Sonar.last_half(self) -> Half {
  claim @is_last_half(result)

  last = @last_click()
  Half.new(last.first, @filter, usual_scale(last.direct_level, @volume))
}

fn Sonar.tune(edit self, position: Position) {
  proved require @last is none

  @echoes.move_to(position)
  echoes = @echoes.latest()
  @filter.set(echoes)
  @tuned = Tuning { position, direct_gain: acoustics.direct_gain(echoes) }
}
