// Draws a recording as text: the first click's echoes by distance, and then the whole sound.
import ./acoustics { Slowdown }
import ./playback { Signed }
import ./sonar { Recording }

const columns_per_metre = 4
const columns = 16 * columns_per_metre
const bars: List<Text> = [" ", "▁", "▂", "▃", "▄", "▅", "▆", "▇", "█"]
const margin = 7

// A chart's height in lines, and the loudness at its top and bottom, in decibels against the click.
data Scale { rows: Size, top: F64, bottom: F64 }

const echo_scale = Scale { rows: 4, top: -6.0, bottom: -36.0 }
const whole_scale = Scale { rows: 1, top: 0.0, bottom: -72.0 }

pub fn draw(recording: Recording, slowdown: Slowdown) -> Text {
  (left, right) = (recording.sound.left, recording.sound.right)
  echo_step = acoustics.samples_per_metre(slowdown) / F64(columns_per_metre)
  whole_step = F64(left.size) / F64(columns)
  whole = loudness(left, whole_step, recording.direct_level)
  seconds = F64(left.size) / F64(acoustics.sample_rate)

  var text = chart("left", loudness(left, echo_step, recording.direct_level), echo_scale)
  text.add(chart("right", loudness(right, echo_step, recording.direct_level), echo_scale))
  text.add(ruler())
  text.add(chart("all {seconds.to_fixed(0)}s", whole, whole_scale))
  text
}

// Returns the peak of each column in decibels, where a column is `step` samples long.
fn loudness(samples: [Signed], step: F64, reference: Signed) -> List<F64> {
  List.filled_by(columns, column => {
    part = samples[edge(column, step)..edge(column + 1, step)]
    20.0 * (F64(playback.peak(part)) / F64(reference)).log10()
  })
}

fn edge(column: Size, step: F64) -> Int {
  (F64(column) * step).to_int() else panic("a column's length is finite")
}

fn chart(label: Str, decibels: [F64], scale: Scale) -> Text {
  eighths = scale.rows * 8
  heights = decibels.map(level => {
    ((level - scale.bottom) / (scale.top - scale.bottom) * F64(eighths)).to_int_clamped(0, eighths)
  })

  var text = ""
  for row in reverse 0..scale.rows {
    line = heights.map(height => bars[(height - row * 8).clamp(0, 8)]).join("")
    name: Str = if row == 0 { label } else { "" }
    text.add("{name.pad_end(margin)}│{line.trim_end()}\n")
  }

  text
}

fn ruler() -> Text {
  var numbers = ""
  for metres in 0..columns / columns_per_metre by 2 {
    numbers.add("{metres}".pad_end(2 * columns_per_metre))
  }

  "{"metres".pad_end(margin)} {numbers.trim_end()}\n"
}
