import ./grid { Cell }
import ./plain
import ./stages

test "each click is the direct convolution for where the player is now, at full size" {
  set_time_limit(120s)
  var rng = random.new(4)
  room = stages.invent_room(edit rng, :vault)
  start = Position { cell: stages.choose_start(edit rng, room), heading: :east }
  turned = Position { ..start, heading: :south }
  moved = Position { ..turned, cell: room.way_out(start.cell)[1] }

  // The second click uses the kept filters, and the others mustn't.
  var sonar = Sonar.new(room, 4, random.new(5)), tongue = random.new(5)
  for position in [start, start, turned, moved] {
    sound = sonar.click(position).sound
    signal = plain.samples(clicks.train(edit tongue))
    (left, right) = plain.taps(acoustics.echoes(room, position, 4).response)
    expect sound.left.size == 132_300 + 88_200 - 1
    expect sound.left.map(sample => Int(sample)) == plain.convolve(signal, left)
    expect sound.right.map(sample => Int(sample)) == plain.convolve(signal, right)
  }
}

test "a second click from the same position doesn't transform the responses again" {
  var rng = random.new(4)
  room = stages.invent_room(edit rng, :cellar)
  position = Position { cell: stages.choose_start(edit rng, room), heading: :north }
  var sonar = Sonar.new(room, 4, rng)

  // This mark would be lost if the filters were made again.
  sonar.tuned = Tuning { position, direct_gain: 1 }
  expect sonar.click(position).direct_level == clicks.loudest
}
