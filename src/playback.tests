import codec
import ./plain

fn written(take sums: List<i32>, full_scale: Int) -> (Int, List<Int>) {
  var samples = List.filled(2 * sums.size, u8(0))
  largest = write(edit sums, full_scale, edit samples)
  (largest, plain.decode(samples))
}

test "a quiet sound is scaled by the usual factor" {
  expect written([500, 0, -250, 100], 1000) == (500, [16_383, 0, -8191, 3276])
}

test "a sound that would clip isn't written, and just reaches full scale at its own peak" {
  expect written([500, 0, -250, -2000], 1000) == (2000, [0, 0, 0, 0])
  expect written([500, 0, -250, -2000], 2000) == (2000, [8191, 0, -4095, -32_767])
}

test "a WAV file has the standard header" {
  expect header(1, 44_100).size == header_bytes
  expect codec.hex(header(1, 44_100))
    == "524946462800000057415645"
      + "666d7420100000000100020044ac000010b1020004001000"
      + "6461746104000000"
}
