// The number-theoretic transform, which turns a cyclic convolution into a product at each index.
//
// The values are treated as a square, and transformed in four steps: transform the columns,
// multiply each value by a twist, transpose, and transform the columns again. So every butterfly
// runs along whole rows with one root, and no loop needs to shuffle vector lanes.
import ./modular { Residue }

// The side of the square.
pub type Side = Int where 2 <= it <= 1024 and it.is_power_of_two()

// The tables for transforms of one size.
pub type Plan { side: Side, forward: Tables, inverse: Tables }

type Tables { roots: List<Residue>, twists: List<Residue> }

// The frequencies are in a scrambled order, and each is held as a factor for `modular.multiply`.
pub type Spectrum { values: List<Residue> }

pub fn Plan.new(side: Side) -> Plan {
  root = modular.root_of_unity(side * side)

  // The twists do the scaling too. Going forward they turn the values into factors, and coming back
  // they undo that and divide by the size.
  forward_scale = modular.to_factor(modular.to_factor(1))
  inverse_scale = modular.inverse(u32(side * side))
  Plan {
    side,
    forward: Tables.new(side, root, forward_scale),
    inverse: Tables.new(side, modular.inverse(root), inverse_scale),
  }
}

fn Tables.new(side: Side, root: Residue, scale: Residue) -> Tables {
  var roots = List<Residue>(), twists = List<Residue>()
  for group in 0..side / 2 {
    roots.push(modular.to_factor(modular.power(root, side * bit_reversed(group, side / 2))))
  }

  for row in 0..side {
    step = modular.to_factor(modular.power(root, bit_reversed(row, side)))
    var twist: Residue = scale
    for _ in 0..side {
      twists.push(twist)
      twist = modular.multiply(twist, step)
    }
  }

  Tables { roots, twists }
}

// Reverses the bits of an index into `count` items, where the count is a power of two.
fn bit_reversed(index: Size, count: Size) -> Size {
  Int(u64(u32(index).reverse_bits()) >> (32 - count.trailing_zeros()))
}

pub fn Plan.size(self) -> Size { @side * @side }

pub fn Plan.transform(self, take values: List<Residue>) -> Spectrum {
  require values.size == @size()

  transform_columns(edit values, @side, @forward.roots)
  multiply_each(edit values, @forward.twists)
  transpose(edit values, @side)
  transform_columns(edit values, @side, @forward.roots)
  Spectrum { values }
}

pub fn Plan.invert(self, take spectrum: Spectrum) -> List<Residue> {
  var values = take spectrum.values
  invert_columns(edit values, @side, @inverse.roots)
  transpose(edit values, @side)
  multiply_each(edit values, @inverse.twists)
  invert_columns(edit values, @side, @inverse.roots)
  values
}

pub fn Plan.silence(self) -> Spectrum { Spectrum { values: List.filled(@size(), Residue(0)) } }

// Adds the spectrum of the cyclic convolution of a and b.
pub fn Spectrum.add_product(edit self, a: Spectrum, b: Spectrum) {
  add_products(edit @values, a.values, b.values)
}

simd fn add_products(edit sums: [Residue], a: [Residue], b: [Residue]) {
  require a.size == sums.size, b.size == sums.size

  for i in 0..sums.size { sums[i] = modular.add(sums[i], modular.multiply(a[i], b[i])) }
}

simd fn multiply_each(edit values: [Residue], factors: [Residue]) {
  require factors.size == values.size

  for i in 0..values.size { values[i] = modular.multiply(values[i], factors[i]) }
}

// Transforms every column, and leaves the rows in bit-reversed order.
fn transform_columns(edit values: [Residue], side: Side, roots: [Residue]) {
  for stage in 0..side.trailing_zeros() {
    span = values.size >> stage
    for group in 0..1 << stage {
      butterflies(edit values[group * span..(group + 1) * span], roots[group])
    }
  }
}

// Undoes `transform_columns`, given the inverse roots, but leaves each value `side` times larger.
fn invert_columns(edit values: [Residue], side: Side, roots: [Residue]) {
  for stage in reverse 0..side.trailing_zeros() {
    span = values.size >> stage
    for group in 0..1 << stage {
      inverse_butterflies(edit values[group * span..(group + 1) * span], roots[group])
    }
  }
}

simd fn butterflies(edit values: [Residue], root: Residue) {
  half = values.size / 2
  for i in 0..half {
    (low, high) = (values[i], modular.multiply(values[half + i], root))
    values[i] = modular.add(low, high)
    values[half + i] = modular.subtract(low, high)
  }
}

simd fn inverse_butterflies(edit values: [Residue], root: Residue) {
  half = values.size / 2
  for i in 0..half {
    (low, high) = (values[i], values[half + i])
    values[i] = modular.add(low, high)
    values[half + i] = modular.multiply(modular.subtract(low, high), root)
  }
}

fn transpose(edit values: [Residue], side: Side) {
  require values.size == side * side

  for row in 0..side {
    for column in 0..row { values.swap(row * side + column, column * side + row) }
  }
}
