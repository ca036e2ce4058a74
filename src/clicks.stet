// Synthesizes a train of tongue clicks. Like real ones, no two are quite the same.
import math { tau }
import random { Rng }
import ./hearing { sample_rate }
import ./convolution { Burst, Signal }
import ./levels { Sample }

pub const train_length = 3 * sample_rate

// No sample of a click is larger than this.
pub const amplitude = 127

const click_count = 4
const spacing = train_length / click_count
const max_lateness = sample_rate / 20
const click_length = 4 * sample_rate / 1000
const decay_seconds = 0.0007

// The first click is at the very start, so the sound's first echoes can be timed from there.
pub fn train(edit rng: Rng) -> Signal {
  bursts = List.filled_by(click_count, click => {
    start = if click == 0 { 0 } else { click * spacing + rng.below(max_lateness) }
    pitch = 2900.0 + 400.0 * rng.float()
    samples = List.filled_by(click_length, i => click_sample(F64(i) / F64(sample_rate), pitch))
    Burst { start, samples }
  })

  Signal { length: train_length, bursts }
}

pub spec fn is_first_of(first: Signal, whole: Signal) -> Bool {
  first.length == click_length and whole.bursts.first() is some(burst) and first.bursts == [burst]
}

// Returns a train's first click alone, with no silence after it.
pub fn first_of(whole: Signal) -> Signal {
  claim is_first_of(result, whole)

  Signal { length: click_length, bursts: [whole.bursts[0]] }
}

// A click is the mouth ringing for an instant, at about 3 kHz and more faintly at about 10.
fn click_sample(seconds: F64, pitch: F64) -> Sample {
  phase = tau * pitch * seconds
  wave = (0.75 * phase.sin() + 0.25 * (3.2 * phase).sin()) * (-seconds / decay_seconds).exp()
  i8((wave * F64(amplitude)).round().to_int() else panic("the wave is between -1 and 1"))
}
