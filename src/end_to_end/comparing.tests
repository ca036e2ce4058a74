// What replaying, marking and comparing print.
import server/scenarios
import ./seed_3
import ./tool { command_list, expect_game }

test "a replay repeats the sketch with the click's own heading, and costs nothing" with scenarios {
  expect_game(
    "c\nrrf\nreplay\n?\nlight\n",
    """
      facing east>
      You click, facing east.
      {seed_3.east}
      facing east>
      You step south.
      facing south>
      Your last click again, facing east.
      {seed_3.east}
      facing south>
      {command_list}
      facing south>
      You switch on the light.
        ████████*     ████
        ██· · · * · · · ██
        ██· · · * · · · ██
        ██· · · * · · · ██
        ██· · · * · · · ██
        ██· · · S*· · · ██
        ██· · · ↓ · · · ██
        ██████████████████
        S start   o your steps   ↓ you   * the way out
      1 click, 0 bumps and 1 step where 5 would do: 0 points.

      Room 2 of 5 is a bare hall. It's pitch dark.
      facing south>
      You scored 0 of 500. For the same rooms again, use --seed 3.

      """,
  )
}

test "a comparison draws the mark and the last click, and leaves the last click as it was"
    with scenarios {
  expect_game(
    "cm\nllc\nv\np\nfffff\n",
    """
      facing east>
      You click, facing east.
      {seed_3.east}
      You mark your last click, facing east.
      facing east>
      You click, facing north.
      {seed_3.north}
      facing north>
      The mark (room 1, facing east), then your last click (facing north).
             │█
             │█             ▇▄
             │█             ██▃▇▁▂        ▆█▁           ▃▃
      mark   │█    █▇█▅     ██████▅▅▂▄    ████▁▆█▆▅▃▃▆ ▅██▆▇▅▂▇  ▂▅ ▂ ▅▅▅▂▃▂▅▁
             │█
             │█
             │█                 ▂▃      ▃
      last   │█     ▂▂▁    ▄▅▃▁ ██▁   ▄▇█▅▅▄▄▄ ▃        ▄▃▅▄▂▂  ▂ ▁
      metres  0       2       4       6       8       10      12      14
      facing north>
      Your last click again, facing north.
      {seed_3.north}
      facing north>
      You step north.
      You step north.
      You step north.
      You step north.
      Fresh air! You've found the way out.
        ████████↑     ████
        ██· · · o · · · ██
        ██· · · o · · · ██
        ██· · · o · · · ██
        ██· · · o · · · ██
        ██· · · S · · · ██
        ██· · · · · · · ██
        ██████████████████
        S start   o your steps   ↑ you
      2 clicks, 0 bumps and 5 steps where 5 would do: 98 points.

      Room 2 of 5 is a bare hall. It's pitch dark.
      facing south>
      You scored 98 of 500. For the same rooms again, use --seed 3.

      """,
  )
}

test "without a click in this room, or without a mark, the rest of the line is dropped"
    with scenarios {
  expect_game(
    "pf\nmf\nvf\ncvf\nlight\nreplay f\n",
    """
      facing east>
      You haven't clicked in this room.
      facing east>
      You haven't clicked in this room.
      facing east>
      You haven't clicked in this room.
      facing east>
      You click, facing east.
      {seed_3.east}
      You haven't marked a click.
      facing east>
      You switch on the light.
        ████████*     ████
        ██· · · * · · · ██
        ██· · · * · · · ██
        ██· · · * · · · ██
        ██· · · * · · · ██
        ██· · · → · · · ██
        ██· · · · · · · ██
        ██████████████████
        S start   o your steps   → you   * the way out
      1 click, 0 bumps and 0 steps where 5 would do: 0 points.

      Room 2 of 5 is a bare hall. It's pitch dark.
      facing south>
      You haven't clicked in this room.
      facing south>
      You scored 0 of 500. For the same rooms again, use --seed 3.

      """,
  )
}

test "a mark lasts into the next room, until another replaces it" with scenarios {
  expect_game(
    "cm\nllc mark\nfffff\nv\nclick versus\nmv\n",
    """
      facing east>
      You click, facing east.
      {seed_3.east}
      You mark your last click, facing east.
      facing east>
      You click, facing north.
      {seed_3.north}
      You mark your last click, facing north.
      facing north>
      You step north.
      You step north.
      You step north.
      You step north.
      Fresh air! You've found the way out.
        ████████↑     ████
        ██· · · o · · · ██
        ██· · · o · · · ██
        ██· · · o · · · ██
        ██· · · o · · · ██
        ██· · · S · · · ██
        ██· · · · · · · ██
        ██████████████████
        S start   o your steps   ↑ you
      2 clicks, 0 bumps and 5 steps where 5 would do: 98 points.

      Room 2 of 5 is a bare hall. It's pitch dark.
      facing south>
      You haven't clicked in this room.
      facing south>
      You click, facing south.
      {seed_3.room_2_south}
      The mark (room 1, facing north), then your last click (facing south).
             │█
             │█
             │█                 ▂▃      ▃
      mark   │█     ▂▂▁    ▄▅▃▁ ██▁   ▄▇█▅▅▄▄▄ ▃        ▄▃▅▄▂▂  ▂ ▁
             │█
             │█                                 ▂ ▄▂
             │█▅▇█▂          ▂                  █▃██ ▁                ▆
      last   │█████▄▂        █                  ██████▆▁▂▂▄  ▃  ▁   ▁▃█ █▁  ▂
      metres  0       2       4       6       8       10      12      14
      facing south>
      You mark your last click, facing south.
      The mark (room 2, facing south), then your last click (facing south).
             │█
             │█                                 ▂ ▄▂
             │█▅▇█▂          ▂                  █▃██ ▁                ▆
      mark   │█████▄▂        █                  ██████▆▁▂▂▄  ▃  ▁   ▁▃█ █▁  ▂
             │█
             │█                                 ▂ ▄▂
             │█▅▇█▂          ▂                  █▃██ ▁                ▆
      last   │█████▄▂        █                  ██████▆▁▂▂▄  ▃  ▁   ▁▃█ █▁  ▂
      metres  0       2       4       6       8       10      12      14
      facing south>
      You scored 98 of 500. For the same rooms again, use --seed 3.

      """,
  )
}

test "a comparison that's turned down is drawn at the usual level" with scenarios {
  expect_game(
    "cm\nffffffff\nrrffffffff\nllc\nv\n",
    """
      facing north>
      You click, facing north.
             │█ ▇▃
             │█ ██
             │█▆██▅                ▄ ▄▄
      left   │█████▂              ▇█▄██▆▆▃▁█▆▃▄▁ ▄  █▃▂▁ ▅ ▂ ▁  ▂▃▁  ▂  ▁
             │█ █▅
             │█ ██
             │█▆██▆▂▇▅▇▁▄          ▆▆▄▆                  ▂
      right  │███████████▄ ▆▂ ▂   ▆█████▇▇▃▄ █▄ ▂█▇█▇▅▁▂▅█▆▃    ▄   ▂▄     ▁
      metres  0       2       4       6       8       10      12      14
      all 5s │▇▄▃▂      ▇▄▃▂▁    ▇▅▃▂▁     ▇▄▃▂▁
      You mark your last click, facing north.
      facing north>
      Thud. There's a wall to the north.
      facing north>
      You step east.
      Thud. There's a wall to the east.
      facing east>
      You click, facing north.
             │█ ██                  ▁
             │█ ██                ▅▂█▇
             │█▆██▂▅              ████ ▁    ▃       ▁  ▄▆
      left   │██████▄▂    ▂  ▆    ████▆█▂▄▂▅█▂▆▆▇█ ▄█▄▇██▅▃▁▃▁  ▁    ▃ ▁
             │█ █▆
             │█ ███▅              ▃▁▄▃
             │█▆████▅▃            ████▄▁     ▂▁  ▅      ▅▁
      right  │████████▇▃  ▃▁      ██████  ▂ ▆██ ▃█▃▃█ ▇▆██   ▃    ▇▄      ▄▂▂▂
      metres  0       2       4       6       8       10      12      14
      all 5s │█▄▄▂▁    ▇▆▄▂▁     ▇▆▄▃▁    ▇▆▄▃▂▁
      facing north>
      The mark (room 1, facing north), then your last click (facing north).
             │█ █▅
             │█ ██
             │█▆██▆▂▇▅▇▁▄          ▆▆▄▆                  ▂
      mark   │███████████▄ ▆▂ ▂   ▇█████▇▇▃█▆█▄▁▂█▇██▅▂▂▅█▆▃ ▁  ▄▃▁ ▂▄  ▁  ▁
             │█ ██                  ▁
             │█ ███▅              ▅▂█▇
             │█▆████▅▃            ████▄▁    ▃▂▁  ▅  ▁  ▄▆▁
      last   │████████▇▃  ▃▁ ▆    ██████▂▄▂▅███▆▇█▃▄█▄▇███▃▁▃▃  ▁ ▇▄ ▃ ▁  ▄▂▂▂
      metres  0       2       4       6       8       10      12      14
      facing north>
      You scored 0 of 500. For the same rooms again, use --seed 73.

      """,
    options: "--seed 73 --slow 1",
  )
}
