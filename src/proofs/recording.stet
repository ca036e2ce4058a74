// How the blocks and the cores' parts of a recording fit together.
part of recording

// Says that the bytes hold the sums from the slot `first` on, for the slots from `from` up to `to`.
spec fn holds(
  bytes: [u8],
  first: Int,
  from: Int,
  to: Int,
  source: Source,
  filter: Filter,
  full_scale: Int,
) -> Bool {
  every slot in from..to {
    sample_in(bytes, slot - first) == scaled(source, filter, slot, full_scale)
  }
}

// Says that a peak covers these slots, and is no more than the whole sound's.
spec fn covers(peak: Int, from: Int, to: Int, source: Source, filter: Filter) -> Bool {
  peak <= true_peak(source, filter)
    and every slot in from..to { exact_sum(source, filter, slot).abs() <= peak }
}

proof fn peak_is_least(source: Source, filter: Filter, slots: Int, limit: Int) {
  require limit >= 0, every slot in 0..slots { exact_sum(source, filter, slot).abs() <= limit }
  claim peak_before(source, filter, slots) <= limit

  if slots > 0 { peak_is_least(source, filter, slots - 1, limit) }
}

proof fn larger_scale_is_quieter(level: Int, smaller: Int, larger: Int) {
  require 0 < smaller <= larger
  claim (level / larger).abs() <= (level / smaller).abs()
}
