import random

fn convolved(a: [i32], b: [i32]) -> List<i32> {
  var plain = Spectrum.silent(), divided = Spectrum.silent(), residues = Residues.silent()
  plain.set(a, :plain)
  divided.set(b, :divided)
  residues.convolve(plain, divided)

  var sums = List.filled(2 * frames, i32(0))
  residues.add_to(0, edit sums)
  sums
}

fn noise(edit rng: random.Rng, limit: Int) -> List<i32> {
  List.filled_by(2 * frames, _ => i32(rng.between(-limit, limit)))
}

test "inverting a transform gives back the samples" (seed: u32) {
  var rng = random.new(seed)
  samples = noise(edit rng, primes.max_magnitude)
  impulse = List.filled_by(2 * frames, i => i32(if i < 2 { 1 } else { 0 }))
  expect convolved(samples, impulse) == samples and convolved(impulse, samples) == samples
}

test "a product of spectra is a cyclic convolution for each ear" (seed: u32) {
  var rng = random.new(seed)
  (a, b) = (noise(edit rng, 128), noise(edit rng, 600))
  var expected = List.filled(2 * frames, i32(0))
  for i, x in a {
    for frame in 0..frames {
      expected[(i + 2 * frame) % a.size] += x * b[2 * frame + i % 2]
    }
  }

  expect convolved(a, b) == expected
}
