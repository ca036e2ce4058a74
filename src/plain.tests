// The slow and obvious convolution that the tests compare with. It has no modulus and no blocks.
pub fn convolve(signal: [i8], taps: [i32]) -> List<Int> {
  if signal.is_empty() or taps.is_empty() { return [] }

  var output = List.filled(signal.size + taps.size - 1, 0)
  for i, sample in signal {
    if sample == 0 { continue }
    for j, tap in taps { output[i + j] += Int(sample) * Int(tap) }
  }

  output
}
