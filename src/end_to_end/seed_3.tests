// Sketches that `--seed 3` prints. They're written out, so that none comes from the code that's
// being tested.

// The first click of the game, from the start.
pub const east = """
         │█
         │█             ▇▄
         │█             ██            ▄▅▁            ▂
  left   │█             ██ ▁     ▄    ███▅▁▅ ▆▁▃▃▁ ▅▅█▆▇ ▂▂  ▂  ▂ ▅▅▅▂▃▂▅▁
         │█
         │█             ▇
         │█             █▆▃▇▁▂        ▆█            ▃▃
  right  │█    █▇█▅     ██████▅▅▂     ██▇█ ▆█▅▅  ▆  ██▁▁▅ ▇   ▅    ▄  ▃
  metres  0       2       4       6       8       10      12      14
  all 5s │▇▆▅▅▄▄▄▃▃▇▆▅▅▄▄▄▄▃▃▇▆▅▅▅▄▄▄▃▃▇▆▅▅▄▄▄▄▃▃▃▃▂▂▁▁▁
  """

// The second click, after `ll`. It faces the doorway.
pub const north = """
         │█
         │█
         │█                 ▂▃      ▃
  left   │█     ▂▂▁    ▄▅▃▁ ██▁    ▇█▅▅▄▁▁ ▃         ▃▅▄▂▂    ▁
         │█
         │█
         │█
  right  │█     ▂▂     ▃▁▃  ▅▇    ▄▄▅▂▄▂▄▄          ▄  ▁    ▂
  metres  0       2       4       6       8       10      12      14
  all 5s │▇▅▄▄▄▄▃▃▃▂▇▅▅▄▄▄▃▃▃▇▅▅▄▄▃▃▃▃▇▄▅▄▄▄▄▃▃▃▂▂▂▂▁▁▁
  """

// The second click, after `r`.
pub const southeast = """
         │█
         │█                 ▂
         │█      ▂▆▇▂    ▅▆██▄▅      ▂
  left   │█      ████▅▃▄▄██████▄█▂▅▂▂█▆▆ █▃▆▄▂ ▂▃ ▁▆▄     ▂▂▆ ▁  ▁▁
         │█
         │█
         │█      ▃▇▇▂
  right  │█    ▆█████▄ ▂▂▁▁▅▄   ▅ ▃    ▁ ▂▂██▅▄█▅▂▆▄▆▄ ▁    ▃      ▃    ▂▇
  metres  0       2       4       6       8       10      12      14
  all 5s │▇▅▅▄▄▄▃▃▃▂▇▅▅▄▄▄▃▃▃▇▅▅▄▄▄▄▃▃▇▅▅▄▄▄▄▃▃▃▂▂▂▁▁▁
  """

// The third click, after `rr`.
pub const south = """
         │█     ▂
         │█     █▂
         │█     ██                         ▁
  left   │█     ██     ▃▁▃ ▇█▅▅▆  ▆▇ ▃ ▃▄▆▁█▅▃▁▇  ▂▄ ▁     ▄▃       ▁
         │█     ▂
         │█     █▂
         │█     ██                          ▁
  right  │█     ██▁    ▄▆▃▁ ▇  ▆ ▄▇▇▄ ▆▃▆▇▇▇█▁   ▄▅ ▅      ▄▃   ▁▁▁
  metres  0       2       4       6       8       10      12      14
  all 5s │▇▄▅▄▄▄▃▃▃▇▆▄▄▄▄▄▃▃▃▇▆▄▄▄▃▄▃▃▃▇▄▅▄▄▄▄▃▃▃▃▂▂▁▁▁
  """

// The first click in the second room, from its start.
pub const room_2_south = """
         │█
         │█                                 ▂ ▃
         │█ ▂▃           ▂                  █▃█▇ ▁
  left   │█ ██▄ ▂        █                  ██████▆▁▂▁▄  ▃  ▁   ▁▃▁ █▁  ▂
         │█
         │█                                 ▂ ▄▂
         │█▅▇█▂                             █▂██                  ▆
  right  │█████▄         ▂                  ████▂▇  ▁▂▃           █
  metres  0       2       4       6       8       10      12      14
  all 5s │▇▅▆▄▅▅▄▄▄▇▅▅▆▄▅▅▃▄▄▇▅▅▆▅▅▄▄▄▇▅▄▆▄▅▅▄▄▄▄▃▃▃▃▃▂▂▂▁▁▂ ▁
  """
