// Exact convolution by uniform partitions and overlap-add.
//
// The signal and the response are both cut into blocks of half a transform, so that the product of
// two blocks has room for its tail. Each block is transformed once. Output block k is then the sum
// of the products of signal block k - j and response block j, and takes one inverse transform.
import ./levels { Response, Sample }
import ./modular { Residue, Signed }
import ./ntt { Plan, Spectrum }

// A signal's transformed blocks, which can be convolved with any number of filters.
pub type Source { blocks: Blocks }

// A response's transformed partitions, which can be applied to any number of sources.
pub type Filter { blocks: Blocks }

// A silent block has no spectrum, and costs nothing. Most of a train of clicks is silence.
type Blocks { length: Size, plan_size: Size, spectra: List<Spectrum?> }

pub fn Source.new(plan: Plan, signal: [Sample]) -> Source {
  Source { blocks: Blocks.new(plan, signal.map(sample => Signed(sample))) }
}

pub fn Filter.new(plan: Plan, response: Response) -> Filter {
  Filter { blocks: Blocks.new(plan, response.taps) }
}

fn Blocks.new(plan: Plan, samples: [Signed]) -> Blocks {
  var spectra = List<Spectrum?>()
  for block in samples.chunks(plan.size() / 2) {
    if block.all(sample => sample == 0) {
      spectra.push(none)
    } else {
      spectra.push(plan.transform(padded_residues(block, plan.size())))
    }
  }

  Blocks { length: samples.size, plan_size: plan.size(), spectra }
}

simd fn padded_residues(block: [Signed], size: Size) -> List<Residue> {
  require block.size <= size

  var residues = List.filled(size, Residue(0))
  for i, sample in block { residues[i] = modular.from_signed(sample) }
  residues
}

// Returns the whole convolution, to the last sample of its tail.
pub fn convolve(plan: Plan, source: Source, filter: Filter) -> List<Signed> {
  require source.blocks.plan_size == plan.size(), filter.blocks.plan_size == plan.size()

  if source.blocks.length == 0 or filter.blocks.length == 0 { return [] }
  length = source.blocks.length + filter.blocks.length - 1
  block_size = plan.size() / 2

  var output = List.filled(length, Signed(0)), previous = List.filled(plan.size(), Residue(0))
  for index in 0..length.ceil_div(block_size) {
    current = plan.invert(sum_of_products(plan, source.blocks, filter.blocks, index))
    start = index * block_size
    overlap(current, previous[block_size..], edit output[start..min(start + block_size, length)])
    previous = current
  }

  output
}

// Adds up the products of the pairs of blocks whose positions add up to `index`.
fn sum_of_products(plan: Plan, signal: Blocks, response: Blocks, index: Size) -> Spectrum {
  var sum = plan.silence()
  for j in max(0, index + 1 - signal.spectra.size)..min(index + 1, response.spectra.size) {
    if signal.spectra[index - j] is some(block) and response.spectra[j] is some(partition) {
      sum.add_product(block, partition)
    }
  }

  sum
}

// Each residue here stands for a complete sum, which is what `levels.no_sum_wraps` is about.
simd fn overlap(head: [Residue], tail: [Residue], edit output: [Signed]) {
  require output.size <= head.size, output.size <= tail.size

  for i in 0..output.size { output[i] = modular.to_signed(modular.add(head[i], tail[i])) }
}
