import ./playback { Sound }

test "an echo is drawn at its distance, in its own ear, as tall as it is loud" {
  var left = List.filled(220_500, Signed(0)), right = List.filled(220_500, Signed(0))
  (left[0], right[0]) = (1000, 1000)
  left[2100] = -100  // This is 20 dB down, from 2 m away.
  right[6200] = 30   // This is 30 dB down, from 6 m away.
  expect draw(Recording { sound: Sound { left, right }, direct_level: 1000 }, 4) == """
           │█
           │█       ▁
           │█       █
    left   │█       █
           │█
           │█
           │█
    right  │█                       ▅
    metres  0       2       4       6       8       10      12      14
    all 5s │█

    """
}
