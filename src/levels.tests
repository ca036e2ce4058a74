test "a shape of the full weight uses all the room that there is" {
  expect Response.scaled([3, 0, -1], 4).taps == [5_898_240, 0, -1_966_080]
}

test "a lighter shape keeps its proportion to the full weight" {
  expect Response.scaled([1, -1], 7).taps == [1_123_474, -1_123_474]
}
