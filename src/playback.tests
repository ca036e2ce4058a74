import codec

fn pairs(frames: [Frame]) -> List<(Int, Int)> {
  frames.map(frame => (Int(frame.left), Int(frame.right)))
}

test "a quiet sound is scaled by the usual factor" {
  frames = scale(Sound { left: [500, -250], right: [0, 100] }, 1000)
  expect pairs(frames) == [(16_383, 0), (-8191, 3276)]
}

test "one loud ear turns both down, and just reaches full volume" {
  frames = scale(Sound { left: [500, -250], right: [0, -2000] }, 1000)
  expect pairs(frames) == [(8191, 0), (-4095, -32_767)]
}

test "a WAV file has the standard header, and the left ear first" {
  expect codec.hex(wav([Frame { left: 1, right: -2 }], 44_100))
    == "524946462800000057415645"
      + "666d7420100000000100020044ac000010b1020004001000"
      + "6461746104000000"
      + "0100feff"
}
