// Draws a sound as text: the first click's echoes by distance, and then the whole sound.
import ./acoustics { Slowdown }
import ./hearing

const columns_per_metre = 4
const columns = 16 * columns_per_metre
const bars: List<Char> = [' ', '▁', '▂', '▃', '▄', '▅', '▆', '▇', '█']
const margin = 7
pub const ruler = draw_ruler()

// A chart's height in lines, and the loudness at its top and bottom, in decibels against the click.
data Scale { rows: Size, top: F64, bottom: F64 }

const echo_scale = Scale { rows: 4, top: -6.0, bottom: -36.0 }
const whole_scale = Scale { rows: 1, top: 0.0, bottom: -72.0 }

// The peaks of the parts of a sound that have been added so far.
pub type Sketch { frames: Size, echoes: Meter, whole: Meter }

// Each ear's peak in each column, where a column is `step` frames long.
type Meter { step: F64, peaks: [[u32; columns]; 2] = [[0; columns]; 2] }

pub fn Sketch.new(frames: Size, slowdown: Slowdown) -> Sketch {
  Sketch {
    frames,
    echoes: Meter { step: acoustics.samples_per_metre(slowdown) / F64(columns_per_metre) },
    whole: Meter { step: F64(frames) / F64(columns) },
  }
}

// Adds the sums from the frame `start` on. They come in frames of two, with the left ear's first.
pub fn Sketch.add(edit self, start: Size, sums: [i32]) {
  @echoes.add(start, sums)
  @whole.add(start, sums)
}

pub fn Sketch.merge(edit self, other: Sketch) {
  @echoes.merge(other.echoes)
  @whole.merge(other.whole)
}

fn Meter.add(edit self, start: Size, sums: [i32]) {
  end = start + sums.size / 2
  for column in whole_number(F64(start) / @step)..columns {
    (from, to) = (max(start, @edge(column)), min(end, @edge(column + 1)))
    if from >= end { break }
    if from >= to { continue }
    for side, peak in peaks(sums[2 * (from - start)..2 * (to - start)]) {
      @peaks[side][column] = max(@peaks[side][column], peak)
    }
  }
}

fn Meter.merge(edit self, other: Meter) {
  for side, ear in other.peaks {
    for column, peak in ear { @peaks[side][column] = max(@peaks[side][column], peak) }
  }
}

fn Meter.louder_ear(self) -> List<u32> {
  List.filled_by(columns, column => max(@peaks[0][column], @peaks[1][column]))
}

fn Meter.edge(self, column: Size) -> Int { whole_number(F64(column) * @step) }

fn whole_number(x: F64) -> Int {
  x.to_int() else panic("a column's length is finite and above 0")
}

simd fn peaks(sums: [i32]) -> [u32; 2] {
  var lanes = [u32(0); 16], at: Size = 0
  while at + 16 <= sums.size {
    for k in 0..16 { lanes[k] = max(lanes[k], sums[at + k].abs()) }
    at += 16
  }

  var ears = [u32(0); 2]
  for k in 0..16 { ears[k % 2] = max(ears[k % 2], lanes[k]) }
  for i in at..sums.size { ears[i % 2] = max(ears[i % 2], sums[i].abs()) }
  ears
}

// `reference` is the level that counts as 0 decibels.
pub fn Sketch.draw(self, reference: Int) -> Text {
  seconds = F64(@frames) / F64(hearing.sample_rate)
  var text = ""
  add_chart(edit text, "left", @echoes.peaks[0], reference, echo_scale)
  add_chart(edit text, "right", @echoes.peaks[1], reference, echo_scale)
  text.add(ruler)
  add_chart(edit text, "all {seconds.to_fixed(0)}s", @whole.louder_ear(), reference, whole_scale)
  text
}

// Draws both ears' echoes as one chart, which the `ruler` fits.
pub fn Sketch.draw_echoes(self, label: Str, reference: Int) -> Text {
  var text = ""
  add_chart(edit text, label, @echoes.louder_ear(), reference, echo_scale)
  text
}

fn add_chart(edit text: Text, label: Str, levels: [u32], reference: Int, scale: Scale) {
  eighths = scale.rows * 8
  heights = levels.map(level => {
    decibels = 20.0 * (F64(level) / F64(reference)).log10()
    ((decibels - scale.bottom) / (scale.top - scale.bottom) * F64(eighths)).to_int_clamped(
      0,
      eighths,
    )
  })

  for row in reverse 0..scale.rows {
    name: Str = if row == 0 { label } else { "" }
    text.add("{name.pad_end(margin)}│")
    last = heights.find_last_where(height => height > row * 8) else -1
    for height in heights[..last + 1] { text.push_char(bars[(height - row * 8).clamp(0, 8)]) }
    text.push('\n')
  }
}

fn draw_ruler() -> Text {
  var numbers = ""
  for metres in 0..columns / columns_per_metre by 2 {
    numbers.add("{metres}".pad_end(2 * columns_per_metre))
  }

  "{"metres".pad_end(margin)} {numbers.trim_end()}\n"
}
