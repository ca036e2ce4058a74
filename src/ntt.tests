import random

fn noise(edit rng: random.Rng, size: Size) -> List<Residue> {
  List.filled_by(size, _ => Residue(rng.below(modular.modulus)))
}

test "inverting a transform gives back the values" {
  plan = Plan.new(each(2, 4, 8, 128))
  var rng = random.new(1)
  values = noise(edit rng, plan.size())
  expect plan.invert(plan.transform(values)) == values
}

test "a product of spectra is a cyclic convolution" (seed: u32) {
  var rng = random.new(seed)
  plan = Plan.new(2 << rng.below(3))
  size = plan.size()
  (a, b) = (noise(edit rng, size), noise(edit rng, size))

  var product = plan.silence()
  product.add_product(plan.transform(a), plan.transform(b))

  var expected = List.filled(size, 0)
  for i, x in a {
    for j, y in b {
      expected[(i + j) % size] = (expected[(i + j) % size] + Int(x) * Int(y)) % modular.modulus
    }
  }

  expect plan.invert(product).map(value => Int(value)) == expected
}
