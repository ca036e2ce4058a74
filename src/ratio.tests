test "scaling agrees with division, on each side of a whole quotient" (
  a: Term,
  b: u32,
  numbers: List<i32>,
) {
  ratio = Ratio { numerator: min(a, b), divisor: max(a, b) + 1 }
  var samples = numbers + [i32.min_value(), i32.max_value()]
  for n in numbers {
    edge = Int(n) / 4 % (ratio.numerator + 1) * ratio.divisor / max(ratio.numerator, 1) % (1 << 30)
    samples.extend([i32(edge - 1), i32(edge), i32(edge + 1)])
  }

  samples.grow_by(lanes, 0)  // So that the others all go through the vector lanes.
  expected = samples.map(n => i32(Int(n) * ratio.numerator / ratio.divisor))
  ratio.scale(edit samples)
  expect samples == expected
}

test "a ratio can make numbers larger" {
  var samples: List<i32> = [500, -250]
  Ratio { numerator: 32_767, divisor: 1000 }.scale(edit samples)
  expect samples == [16_383, -8191]
}
