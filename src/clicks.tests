import ./plain

test "a train is four short clicks with silence between them" (seed: u64) {
  var rng = random.new(seed)
  samples = plain.samples(train(edit rng))
  expect samples.size == 132_300
  expect samples[..click_length].any(sample => sample > 64)
  for quarter in samples.chunks(33_075) {
    first = quarter.find_where(sample => sample != 0) else panic("each quarter has a click")
    expect quarter[first + click_length..].all(sample => sample == 0)
  }
}
