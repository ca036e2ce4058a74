// Ties the vector code's butterflies to the passes that passes.stet describes.
part of transform

spec fn Roots.are(self, prime: Prime, lane: Int, sign: Int, power: Int) -> Bool {
  0 <= lane < lanes
    and prime.is_factor(@at(0, lane), prime.root(sign * 2 * power))
    and prime.is_factor(@at(1, lane), prime.root(sign * power))
    and prime.is_factor(@at(2, lane), prime.root(sign * (power + frames / 4)))
}

spec fn Roots.are_for(self, prime: Prime, step: Pass, number: Int) -> Bool {
  opaque
  every lane in 0..lanes {
    @are(prime, lane, passes.sign(step), passes.exponent(step, number, lane / 2))
  }
}

// Says that a list has the roots for all 16 of a pass's butterflies, where runs of them share
// theirs.
spec fn has_roots(list: [Roots], prime: Prime, step: Pass, count: Int, run: Int) -> Bool {
  count > 0
    and run > 0
    and list.size == count
    and every number in 0..16 { list[number / run % count].are_for(prime, step, number) }
}

// Says that one lane of `to` has the four results of a butterfly on a, b, c and d.
spec fn is_joined(prime: Prime, from: [i16; 4], to: [i16; 4], sign: Int, power: Int) -> Bool {
  opaque
  every i in 0..4 {
    prime.same(
      to[i],
      fourier.butterfly(prime, from[0], from[2], from[1], from[3], sign * (power + 256 * i)),
    )
  }
}

spec fn lane_of(quad: Quad, lane: Int) -> [i16; 4] {
  require 0 <= lane < lanes

  [quad[0][lane], quad[1][lane], quad[2][lane], quad[3][lane]]
}

// Adding a product takes a root, and subtracting it takes the opposite one.
proof fn one_stage(prime: Prime, a: Int, x: Int, b: Int, y: Int, product: Int, k: Int) {
  require prime.is_used(),
    prime.same(a, x),
    prime.same(b, y),
    prime.same(product, b * prime.root(k))
  claim prime.same(a + product, x + y * prime.root(k))
  claim prime.same(a - product, x + y * prime.root(k + 512))

  primes.half_turn_negates(prime, k)
  fourier.same_terms(prime, x, x, y, y, prime.root(k + 512), -prime.root(k))
}

// `inner` has the four terms of the first stage, and `even` and `odd` are the second's products.
proof fn two_stages(
  prime: Prime,
  from: [i16; 4],
  inner: [i16; 4],
  even: Int,
  odd: Int,
  to: [i16; 4],
  sign: Int,
  power: Int,
) {
  require prime.is_used(), sign == 1 or sign == -1
  require prime.same(inner[0], from[0]),
    prime.same(inner[1], from[1] * prime.root(sign * 2 * power))
  require prime.same(inner[2], from[2]),
    prime.same(inner[3], from[3] * prime.root(sign * 2 * power))
  require prime.same(even, (inner[2] + inner[3]) * prime.root(sign * power))
  require prime.same(odd, (inner[2] - inner[3]) * prime.root(sign * (power + 256)))
  require to[0] == inner[0] + inner[1] + even, to[2] == inner[0] + inner[1] - even
  require to[1] == inner[0] - inner[1] + odd, to[3] == inner[0] - inner[1] - odd
  claim is_joined(prime, from, to, sign, power)

  spec k = sign * power
  spec turned = sign * (power + 256)
  spec square = prime.root(2 * k)
  spec opposite = prime.root(2 * k + 512)
  one_stage(prime, inner[0], from[0], from[1], from[1], inner[1], 2 * k)
  one_stage(prime, inner[2], from[2], from[3], from[3], inner[3], 2 * k)
  one_stage(
    prime,
    inner[0] + inner[1],
    from[0] + from[1] * square,
    inner[2] + inner[3],
    from[2] + from[3] * square,
    even,
    k,
  )
  one_stage(
    prime,
    inner[0] - inner[1],
    from[0] + from[1] * opposite,
    inner[2] - inner[3],
    from[2] + from[3] * opposite,
    odd,
    turned,
  )
  prove prime.root(2 * turned) == opposite and prime.root(2 * sign * (power + 768)) == opposite
  prove prime.root(2 * sign * (power + 512)) == square
  prove prime.root(sign * (power + 512)) == prime.root(k + 512)
  prove prime.root(sign * (power + 768)) == prime.root(turned + 512)
}

// Says that a lane has been through a butterfly, at whichever roots these are.
spec fn joins(prime: Prime, roots: Roots, lane: Int, from: [i16; 4], to: [i16; 4]) -> Bool {
  opaque
  every sign in -1..2 {
    every power in 0..256 {
      if prime.is_used() and sign != 0 and roots.are(prime, lane, sign, power) {
        is_joined(prime, from, to, sign, power)
      }
    }
  }
}

// Says that this is the butterfly that the roots are for, in any of the five passes from `first`
// on.
spec fn does_butterflies(prime: Prime, first: Int, roots: Roots, from: Quad, to: Quad) -> Bool {
  every step in 0..10 {
    every number in 0..16 {
      if first <= step < first + 5 and prime.is_used() and roots.are_for(prime, step, number) {
        is_butterfly(prime, step, number, from, to, 0)
      }
    }
  }
}

spec fn in_order_for(first: Int, quad: Quad) -> Quad {
  if first == 0 { [quad[0], quad[2], quad[1], quad[3]] } else { quad }
}

proof fn lanes_make_butterflies(prime: Prime, first: Int, roots: Roots, from: Quad, to: Quad) {
  require first == 0 or first == 5
  require every k in 0..lanes {
    joins(
      prime,
      roots,
      k,
      lane_of(in_order_for(first, from), k),
      lane_of(in_order_for(first, to), k),
    )
  }

  claim does_butterflies(prime, first, roots, from, to)

  prove every step in first..first + 5 {
    every number in 0..16 {
      if prime.is_used() and roots.are_for(prime, step, number) {
        is_butterfly(prime, step, number, from, to, 0)
      }
    }
  } by {
    prove every k in 0..lanes {
      is_joined(
        prime,
        lane_of(in_order_for(first, from), k),
        lane_of(in_order_for(first, to), k),
        passes.sign(step),
        passes.exponent(step, number, k / 2),
      )
    } by {
      prove roots.are(prime, k, passes.sign(step), passes.exponent(step, number, k / 2))
    }

    joined_lanes_are_butterfly(prime, step, number, from, to)
  }
}

proof fn joined_lanes_are_butterfly(prime: Prime, step: Pass, number: Int, from: Quad, to: Quad) {
  require every k in 0..lanes {
    is_joined(
      prime,
      lane_of(in_order_for(step / 5, from), k),
      lane_of(in_order_for(step / 5, to), k),
      passes.sign(step),
      passes.exponent(step, number, k / 2),
    )
  }

  claim is_butterfly(prime, step, number, from, to, 0)

  prove every i in 0..4 {
    every k in 0..lanes {
      prime.same(to[i][k], passes.outcome(prime, step, number, from, i, k))
    }
  } by {
    spec inputs = lane_of(in_order_for(step / 5, from), k)
    spec outputs = lane_of(in_order_for(step / 5, to), k)
    spec power = passes.exponent(step, number, k / 2)
    spec j = if step < 5 { passes.swapped(i) } else { i }
    spec value = fourier.butterfly(
      prime,
      inputs[0],
      inputs[2],
      inputs[1],
      inputs[3],
      passes.sign(step) * (power + 256 * j),
    )
    prove is_joined(prime, inputs, outputs, passes.sign(step), power)
    prove prime.same(outputs[j], value)
  }
}

spec fn gain(prime: Prime, kind: Kind) -> Int {
  if kind == :plain { 1 } else { prime.over_max_order() * primes.radix }
}

// The item of the samples' transform that belongs in this row and lane.
spec fn item_at(prime: Prime, samples: [i32], row: Int, lane: Int) -> Int {
  opaque
  fourier.transformed(prime, channel(samples, lane % 2), passes.frequency_at(row, lane / 2))
}

spec fn is_spectrum(prime: Prime, samples: [i32], kind: Kind, values: [[Small; lanes]]) -> Bool {
  opaque
  values.size == rows and every row in 0..rows {
    every k in 0..lanes {
      prime.same(values[row][k], item_at(prime, samples, row, k) * gain(prime, kind))
    }
  }
}

proof fn passes_make_spectrum(
  prime: Prime,
  samples: [i32],
  states: [[Row]],
  kind: Kind,
  scale: Factor,
  spectrum: [[Small; lanes]],
) {
  require prime.is_used(), samples.size == 2 * frames, spectrum.size == rows
  require passes.are_passes(prime, 0, states), prime.is_factor(scale, gain(prime, kind))
  require every row in 0..rows {
    every k in 0..lanes { prime.same(states[0][row][k], samples[row * lanes + k]) }
  }

  require every row in 0..rows {
    every k in 0..lanes { spectrum[row][k] == prime.times(states[5][row][k], scale) }
  }

  claim is_spectrum(prime, samples, kind, spectrum)

  prove every row in 0..rows {
    every k in 0..lanes {
      prime.same(spectrum[row][k], item_at(prime, samples, row, k) * gain(prime, kind))
    }
  } by {
    passes.forward_transforms(prime, channel(samples, k % 2), k % 2, states, row, k / 2)
    primes.times_is_exact(prime, states[5][row][k], scale, gain(prime, kind))
    primes.same_products(
      prime,
      states[5][row][k],
      item_at(prime, samples, row, k),
      gain(prime, kind),
      gain(prime, kind),
    )
  }
}

// The rows that the first inverse pass starts from, which the code never stores.
spec fn products(prime: Prime, x: [[Small; lanes]], y: [[Small; lanes]]) -> [Row] {
  opaque

  require x.size == rows, y.size == rows
  claim result.size == rows
  claim every row in 0..rows {
    every k in 0..lanes { result[row][k] == prime.multiply(x[row][k], y[row][k]) }
  }

  range_list(0, rows).map(row => product_row(prime, x[row], y[row], lanes))
}

spec fn product_row(prime: Prime, x: [Small; lanes], y: [Small; lanes], count: Int) -> Row {
  require 0 <= count <= lanes
  claim every k in 0..count { result[k] == prime.multiply(x[k], y[k]) }

  if count == 0 { return [0; lanes] }
  var row = product_row(prime, x, y, count - 1)
  row[count - 1] = prime.multiply(x[count - 1], y[count - 1])
  row
}

spec fn is_cyclic(prime: Prime, a: [i32], b: [i32], values: [Row]) -> Bool {
  values.size == rows and every slot in 0..2 * frames {
    prime.same(values[slot / lanes][slot % lanes], cyclic_sum(a, b, slot))
  }
}

proof fn product_is_exact(prime: Prime, x: Small, y: Small, a: Int, b: Int) {
  require prime.is_used(), prime.same(x, a), prime.same(y, b * gain(prime, :divided))
  claim prime.same(prime.multiply(x, y), prime.over_max_order() * a * b)

  primes.arithmetic_is_exact(prime, 0, x, y, Factor { value: 0, quotient: 0 })
  primes.radix_cancels(prime, prime.multiply(x, y), prime.over_max_order() * a * b)
}

proof fn passes_convolve(
  prime: Prime,
  a: [i32],
  b: [i32],
  x: [[Small; lanes]],
  y: [[Small; lanes]],
  states: [[Row]],
) {
  require prime.is_used(), x.size == rows, y.size == rows
  require passes.are_passes(prime, 5, states), states[0] == products(prime, x, y)

  spec are_ready = is_spectrum(prime, a, :plain, x) and is_spectrum(prime, b, :divided, y)
  claim if are_ready { is_cyclic(prime, a, b, states[5]) }

  if not are_ready { return }
  prove every slot in 0..2 * frames {
    prime.same(states[5][slot / lanes][slot % lanes], cyclic_sum(a, b, slot))
  } by {
    spec side = slot % 2
    spec product = fourier.product(prime, channel(a, side), channel(b, side))
    prove every row in 0..rows {
      every frame in 0..16 {
        prime.same(states[0][row][2 * frame + side], product[passes.frequency_at(row, frame)])
      }
    } by {
      spec k = 2 * frame + side
      product_is_exact(
        prime,
        x[row][k],
        y[row][k],
        item_at(prime, a, row, k),
        item_at(prime, b, row, k),
      )
      prove k % 2 == side and k / 2 == frame
    }

    passes.inverse_transforms(prime, product, side, states, slot / lanes, slot % lanes / 2)
    fourier.product_inverts(prime, channel(a, side), channel(b, side), slot / 2)
    prove 16 * (slot / lanes) + slot % lanes / 2 == slot / 2
    prove 2 * (slot % lanes / 2) + side == slot % lanes
  }
}
