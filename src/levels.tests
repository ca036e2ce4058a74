import ./plain
import ./real

test "a shape of the full weight uses all the room that there is, and sets the other ear's scale" {
  response = real.response([3, 1, 0, 0, -1, 0], 1)
  expect real.taps(response) == ([5_898_240, 0, -1_966_080], [1_966_080, 0, 0])
}

test "a lighter shape keeps its proportion to the full weight" {
  expect real.taps(real.response([1, 0, -1, 0], 7)).0 == [1_123_474, -1_123_474]
}

test "a response is silent outside its length" {
  var taps = [i32(9); 8]
  real.response([1, 2, 3, 4], max_weight).read(-1, edit taps)
  expect taps == [0, 0, 1, 2, 3, 4, 0, 0]
}

test "however loud a shape is, its layers are light enough and add up to its taps" (
  frames: List<(i32, i32)>,
) {
  response = real.response(frames.flat_map(((left, right)) => [left, right]), 1)
  var taps = List.filled(2 * frames.size, i32(0)), sums = List.filled(2 * frames.size, i32(0))
  response.read(0, edit taps)
  for side in 0..2 { expect plain.weight(plain.ear(taps, side)) <= max_weight }

  var layer = List.filled(taps.size, i32(0))
  count = count_layers(taps)
  for number in 0..count {
    take_layer(taps, number, count, edit layer)
    for side in 0..2 {
      expect plain.weight(plain.ear(layer, side)) <= max_layer_weight
    }

    for i, tap in layer { sums[i] += tap }
  }

  expect sums == taps
}
