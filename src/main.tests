// These tests run the real main on a simulated machine.
import server/scenarios { read_file_bytes, run_command }
import ./end_to_end/seed_3
import ./end_to_end/tool { answer, command_list, expect_game, opening, transcript, with_tool }
import ./plain

test "the welcome says to look for a missing spike, and that quiet is only a hint" with scenarios {
  ending = "facing north> \nYou scored 0 of 500. For the same rooms again, use --seed 84.\n"
  with_tool(() => {
    run = run_command("--seed 84", input: "q\n")
    expect run.exit_code == 0 and run.stdout == opening + ending
  })
}

test "a click saves five seconds of stereo sound, and sketches it" with scenarios {
  with_tool(() => {
    run = run_command("--seed 7", input: "c\nq\n")
    expect run.exit_code == 0 and run.stderr == ""
    expect run.stdout.contains("metres  0       2")
    expect read_file_bytes("echo.wav")?.size == 44 + 4 * 220_499
  })
}

test "the file holds the sound of the latest click" with scenarios {
  var game = Game.new(7, 2)
  for command in [commands.Command.click, :right, :back] { _ = game.obey(command) }
  _ = game.obey(:click)
  expected = plain.file(game.sound())
  with_tool(() => {
    expect run_command("--seed 7 --slow 2 --out mine.wav", input: "crbc\n").exit_code == 0
    expect read_file_bytes("mine.wav") == expected
    expect read_file_bytes("echo.wav") is none
  })
}

test "the map marks a start that the way out passes over" with scenarios {
  expect_game(
    "rrf\nlight\n",
    """
      facing east>
      You step south.
      facing south>
      You switch on the light.
        ████████*     ████
        ██· · · * · · · ██
        ██· · · * · · · ██
        ██· · · * · · · ██
        ██· · · * · · · ██
        ██· · · S*· · · ██
        ██· · · ↓ · · · ██
        ██████████████████
        S start   o your steps   ↓ you   * the way out
      0 clicks, 0 bumps and 1 step where 5 would do: 0 points.

      Room 2 of 5 is a bare hall. It's pitch dark.
      facing south>
      You scored 0 of 500. For the same rooms again, use --seed 3.

      """,
  )
}

test "the map marks the steps that the way out passes over" with scenarios {
  expect_game(
    "llffbbb\nlight\n",
    """
      facing east>
      You step north.
      You step north.
      You step south.
      You step south.
      You step south.
      facing north>
      You switch on the light.
        ████████*     ████
        ██· · · * · · · ██
        ██· · · * · · · ██
        ██· · · o*· · · ██
        ██· · · o*· · · ██
        ██· · · S*· · · ██
        ██· · · ↑ · · · ██
        ██████████████████
        S start   o your steps   ↑ you   * the way out
      0 clicks, 0 bumps and 5 steps where 5 would do: 0 points.

      Room 2 of 5 is a bare hall. It's pitch dark.
      facing south>
      You scored 0 of 500. For the same rooms again, use --seed 3.

      """,
  )
}

test "the map shows only the arrow where the player stands, even at the start" with scenarios {
  expect_game(
    "llffbb\nlight\n",
    """
      facing east>
      You step north.
      You step north.
      You step south.
      You step south.
      facing north>
      You switch on the light.
        ████████*     ████
        ██· · · * · · · ██
        ██· · · * · · · ██
        ██· · · o*· · · ██
        ██· · · o*· · · ██
        ██· · · ↑ · · · ██
        ██· · · · · · · ██
        ██████████████████
        S start   o your steps   ↑ you   * the way out
      0 clicks, 0 bumps and 4 steps where 5 would do: 0 points.

      Room 2 of 5 is a bare hall. It's pitch dark.
      facing south>
      You scored 0 of 500. For the same rooms again, use --seed 3.

      """,
  )
}

test "the map leaves the marks beside the way out as they are" with scenarios {
  expect_game(
    "bb\nlight\n",
    """
      facing east>
      You step west.
      You step west.
      facing east>
      You switch on the light.
        ████████*     ████
        ██· · * · · · · ██
        ██· * · · · · · ██
        ██· * · · · · · ██
        ██· * · · · · · ██
        ██· → o S · · · ██
        ██· · · · · · · ██
        ██████████████████
        S start   o your steps   → you   * the way out
      0 clicks, 0 bumps and 2 steps where 5 would do: 0 points.

      Room 2 of 5 is a bare hall. It's pitch dark.
      facing south>
      You scored 0 of 500. For the same rooms again, use --seed 3.

      """,
  )
}

test "the map has no way out once the player has found it" with scenarios {
  expect_game(
    "fllfffff\nq\n",
    """
      facing east>
      You step east.
      You step north.
      You step north.
      You step north.
      You step north.
      Fresh air! You've found the way out.
        ████████  ↑   ████
        ██· · · · o · · ██
        ██· · · · o · · ██
        ██· · · · o · · ██
        ██· · · · o · · ██
        ██· · · S o · · ██
        ██· · · · · · · ██
        ██████████████████
        S start   o your steps   ↑ you
      0 clicks, 0 bumps and 6 steps where 5 would do: 98 points.

      Room 2 of 5 is a bare hall. It's pitch dark.
      facing south>
      You scored 98 of 500. For the same rooms again, use --seed 3.

      """,
  )
}

test "a replay repeats the sketch with the click's own heading, and costs nothing" with scenarios {
  expect_game(
    "c\nrrf\nreplay\n?\nlight\n",
    """
      facing east>
      You click, facing east.
      {seed_3.east}
      facing east>
      You step south.
      facing south>
      Your last click again, facing east.
      {seed_3.east}
      facing south>
      {command_list}
      facing south>
      You switch on the light.
        ████████*     ████
        ██· · · * · · · ██
        ██· · · * · · · ██
        ██· · · * · · · ██
        ██· · · * · · · ██
        ██· · · S*· · · ██
        ██· · · ↓ · · · ██
        ██████████████████
        S start   o your steps   ↓ you   * the way out
      1 click, 0 bumps and 1 step where 5 would do: 0 points.

      Room 2 of 5 is a bare hall. It's pitch dark.
      facing south>
      You scored 0 of 500. For the same rooms again, use --seed 3.

      """,
  )
}

test "a comparison draws the mark and the last click, and leaves the last click as it was"
    with scenarios {
  expect_game(
    "cm\nllc\nv\np\nfffff\n",
    """
      facing east>
      You click, facing east.
      {seed_3.east}
      You mark your last click, facing east.
      facing east>
      You click, facing north.
      {seed_3.north}
      facing north>
      The mark (room 1, facing east), then your last click (facing north).
             │█
             │█             ▇▄
             │█             ██▃▇▁▂        ▆█▁           ▃▃
      mark   │█    █▇█▅     ██████▅▅▂▄    ████▁▆█▆▅▃▃▆ ▅██▆▇▅▂▇  ▂▅ ▂ ▅▅▅▂▃▂▅▁
             │█
             │█
             │█                 ▂▃      ▃
      last   │█     ▂▂▁    ▄▅▃▁ ██▁   ▄▇█▅▅▄▄▄ ▃        ▄▃▅▄▂▂  ▂ ▁
      metres  0       2       4       6       8       10      12      14
      facing north>
      Your last click again, facing north.
      {seed_3.north}
      facing north>
      You step north.
      You step north.
      You step north.
      You step north.
      Fresh air! You've found the way out.
        ████████↑     ████
        ██· · · o · · · ██
        ██· · · o · · · ██
        ██· · · o · · · ██
        ██· · · o · · · ██
        ██· · · S · · · ██
        ██· · · · · · · ██
        ██████████████████
        S start   o your steps   ↑ you
      2 clicks, 0 bumps and 5 steps where 5 would do: 98 points.

      Room 2 of 5 is a bare hall. It's pitch dark.
      facing south>
      You scored 98 of 500. For the same rooms again, use --seed 3.

      """,
  )
}

test "without a click in this room, or without a mark, the rest of the line is dropped"
    with scenarios {
  expect_game(
    "pf\nmf\nvf\ncvf\nlight\nreplay f\n",
    """
      facing east>
      You haven't clicked in this room.
      facing east>
      You haven't clicked in this room.
      facing east>
      You haven't clicked in this room.
      facing east>
      You click, facing east.
      {seed_3.east}
      You haven't marked a click.
      facing east>
      You switch on the light.
        ████████*     ████
        ██· · · * · · · ██
        ██· · · * · · · ██
        ██· · · * · · · ██
        ██· · · * · · · ██
        ██· · · → · · · ██
        ██· · · · · · · ██
        ██████████████████
        S start   o your steps   → you   * the way out
      1 click, 0 bumps and 0 steps where 5 would do: 0 points.

      Room 2 of 5 is a bare hall. It's pitch dark.
      facing south>
      You haven't clicked in this room.
      facing south>
      You scored 0 of 500. For the same rooms again, use --seed 3.

      """,
  )
}

test "a mark lasts into the next room, until another replaces it" with scenarios {
  expect_game(
    "cm\nllc mark\nfffff\nv\nclick versus\nmv\n",
    """
      facing east>
      You click, facing east.
      {seed_3.east}
      You mark your last click, facing east.
      facing east>
      You click, facing north.
      {seed_3.north}
      You mark your last click, facing north.
      facing north>
      You step north.
      You step north.
      You step north.
      You step north.
      Fresh air! You've found the way out.
        ████████↑     ████
        ██· · · o · · · ██
        ██· · · o · · · ██
        ██· · · o · · · ██
        ██· · · o · · · ██
        ██· · · S · · · ██
        ██· · · · · · · ██
        ██████████████████
        S start   o your steps   ↑ you
      2 clicks, 0 bumps and 5 steps where 5 would do: 98 points.

      Room 2 of 5 is a bare hall. It's pitch dark.
      facing south>
      You haven't clicked in this room.
      facing south>
      You click, facing south.
      {seed_3.room_2_south}
      The mark (room 1, facing north), then your last click (facing south).
             │█
             │█
             │█                 ▂▃      ▃
      mark   │█     ▂▂▁    ▄▅▃▁ ██▁   ▄▇█▅▅▄▄▄ ▃        ▄▃▅▄▂▂  ▂ ▁
             │█
             │█                                 ▂ ▄▂
             │█▅▇█▂          ▂                  █▃██ ▁                ▆
      last   │█████▄▂        █                  ██████▆▁▂▂▄  ▃  ▁   ▁▃█ █▁  ▂
      metres  0       2       4       6       8       10      12      14
      facing south>
      You mark your last click, facing south.
      The mark (room 2, facing south), then your last click (facing south).
             │█
             │█                                 ▂ ▄▂
             │█▅▇█▂          ▂                  █▃██ ▁                ▆
      mark   │█████▄▂        █                  ██████▆▁▂▂▄  ▃  ▁   ▁▃█ █▁  ▂
             │█
             │█                                 ▂ ▄▂
             │█▅▇█▂          ▂                  █▃██ ▁                ▆
      last   │█████▄▂        █                  ██████▆▁▂▂▄  ▃  ▁   ▁▃█ █▁  ▂
      metres  0       2       4       6       8       10      12      14
      facing south>
      You scored 98 of 500. For the same rooms again, use --seed 3.

      """,
  )
}

test "a comparison that's turned down is drawn at the usual level" with scenarios {
  expect_game(
    "cm\nffffffff\nrrffffffff\nllc\nv\n",
    """
      facing north>
      You click, facing north.
             │█ ▇▃
             │█ ██
             │█▆██▅                ▄ ▄▄
      left   │█████▂              ▇█▄██▆▆▃▁█▆▃▄▁ ▄  █▃▂▁ ▅ ▂ ▁  ▂▃▁  ▂  ▁
             │█ █▅
             │█ ██
             │█▆██▆▂▇▅▇▁▄          ▆▆▄▆                  ▂
      right  │███████████▄ ▆▂ ▂   ▆█████▇▇▃▄ █▄ ▂█▇█▇▅▁▂▅█▆▃    ▄   ▂▄     ▁
      metres  0       2       4       6       8       10      12      14
      all 5s │▇▄▃▂      ▇▄▃▂▁    ▇▅▃▂▁     ▇▄▃▂▁
      You mark your last click, facing north.
      facing north>
      Thud. There's a wall to the north.
      facing north>
      You step east.
      Thud. There's a wall to the east.
      facing east>
      You click, facing north.
             │█ ██                  ▁
             │█ ██                ▅▂█▇
             │█▆██▂▅              ████ ▁    ▃       ▁  ▄▆
      left   │██████▄▂    ▂  ▆    ████▆█▂▄▂▅█▂▆▆▇█ ▄█▄▇██▅▃▁▃▁  ▁    ▃ ▁
             │█ █▆
             │█ ███▅              ▃▁▄▃
             │█▆████▅▃            ████▄▁     ▂▁  ▅      ▅▁
      right  │████████▇▃  ▃▁      ██████  ▂ ▆██ ▃█▃▃█ ▇▆██   ▃    ▇▄      ▄▂▂▂
      metres  0       2       4       6       8       10      12      14
      all 5s │█▄▄▂▁    ▇▆▄▂▁     ▇▆▄▃▁    ▇▆▄▃▂▁
      facing north>
      The mark (room 1, facing north), then your last click (facing north).
             │█ █▅
             │█ ██
             │█▆██▆▂▇▅▇▁▄          ▆▆▄▆                  ▂
      mark   │███████████▄ ▆▂ ▂   ▇█████▇▇▃█▆█▄▁▂█▇██▅▂▂▅█▆▃ ▁  ▄▃▁ ▂▄  ▁  ▁
             │█ ██                  ▁
             │█ ███▅              ▅▂█▇
             │█▆████▅▃            ████▄▁    ▃▂▁  ▅  ▁  ▄▆▁
      last   │████████▇▃  ▃▁ ▆    ██████▂▄▂▅███▆▇█▃▄█▄▇███▃▁▃▃  ▁ ▇▄ ▃ ▁  ▄▂▂▂
      metres  0       2       4       6       8       10      12      14
      facing north>
      You scored 0 of 500. For the same rooms again, use --seed 73.

      """,
    options: "--seed 73 --slow 1",
  )
}

test "a replay saves the click's sound again, even if the file has been spoiled" with scenarios {
  with_tool(() => {
    game = scenarios.start_command("--seed 3")
    expect answer(game, "c\n").contains("You click")
    clicked = read_file_bytes("echo.wav")
    scenarios.write_file("echo.wav", "spoiled")
    game.type_text("rrfpq\n")
    expect game.wait_for_exit(1s) == 0 and read_file_bytes("echo.wav") == clicked
  })
}

test "only a click or a comparison that's allowed saves anything" with scenarios {
  with_tool(() => {
    _ = run_command("--seed 3", input: "p\nm\nv\n")
    expect read_file_bytes("echo.wav") is none

    game = scenarios.start_command("--seed 3")
    expect answer(game, "c\n").contains("You click")
    scenarios.write_file("echo.wav", "kept")
    game.type_text("v\nm light\np\nv\nq\n")
    expect game.wait_for_exit(1s) == 0 and scenarios.read_file("echo.wav") == "kept"

    _ = run_command("--seed 3", input: "cmv\n")
    expect read_file_bytes("echo.wav")?.size == 44 + 4 * 2 * 88_375
  })
}

test "--ears leaves out every sketch and chart, but not the map" with scenarios {
  expect_game(
    "cmllcvp\nlight\n",
    """
      facing east>
      You click, facing east.
      You mark your last click, facing east.
      You click, facing north.
      The mark (room 1, facing east), then your last click (facing north).
      Your last click again, facing north.
      facing north>
      You switch on the light.
        ████████*     ████
        ██· · · * · · · ██
        ██· · · * · · · ██
        ██· · · * · · · ██
        ██· · · * · · · ██
        ██· · · ↑ · · · ██
        ██· · · · · · · ██
        ██████████████████
        S start   o your steps   ↑ you   * the way out
      2 clicks, 0 bumps and 0 steps where 5 would do: 0 points.

      Room 2 of 5 is a bare hall. It's pitch dark.
      facing south>
      You scored 0 of 500. For the same rooms again, use --seed 3.

      """,
    options: "--seed 3 --ears",
  )
}

test "--ears changes neither the sound nor the score" with scenarios {
  input = each("cmllc\n", "cmllcv\n", "cmllcvp\n") + "fffff\n"
  with_tool(() => {
    expect run_command("--seed 3", input: input).stdout.contains("You scored 98 ")
    expect run_command("--seed 3 --ears --out ears.wav", input: input).stdout
      .contains("You scored 98 ")
    expect read_file_bytes("ears.wav") is some(sound) and read_file_bytes("echo.wav") == sound
  })
}

fn largest_sample() -> Int {
  file = read_file_bytes("echo.wav") else panic("a sound was saved")
  file[44..].load_le16s(sample => Int(i16.wrap(sample)).abs()).max() else panic("it has samples")
}

test "--volume sets the level of a click, a replay or a comparison, and changes nothing printed"
    with scenarios {
  (options, volume, input, largest) = each(
    ("--seed 3", 100, "c\n", 21_746),
    ("--seed 3", 50, "c\n", 10_873),
    ("--seed 3", 150, "crp\n", 32_619),
    ("--seed 3", 10, "cmllcv\n", 2167),
    ("--seed 3 --ears", 10, "cmllcv\n", 2167),
  )

  with_tool(() => {
    usual = run_command(options, input: input)
    expect run_command("{options} --volume {volume}", input: input) == usual
    expect usual.exit_code == 0 and (largest_sample() - largest).abs() <= 2
  })
}

test "a volume that isn't a whole number from 10 to 150 is a bad option" with scenarios {
  value = each("9", "151", "50.5", "0", "-50", "50%", "loud", "''", "", "--ears", "9".repeat(30))
  with_tool(() => {
    run = run_command("--seed 3 --volume {value}", input: "c\n")
    expect run.exit_code == 2 and run.stdout == "" and run.stderr.contains("--volume")
    expect read_file_bytes("echo.wav") is none
  })
}

test "piped lines need no player" with scenarios {
  expect_game(
    "crc\nrc\np\n",
    """
      facing east>
      You click, facing east.
      You click, facing southeast.
      facing southeast>
      You click, facing south.
      facing south>
      Your last click again, facing south.
      facing south>
      You scored 0 of 500. For the same rooms again, use --seed 3.

      """,
    "--seed 3 --ears",
  )
}

test "at --slow 3, a far doorway's spike is like a faint wall's, until a step closer"
    with scenarios {
  expect_game(
    "light\nlight\nlight\nlight\nfrfrc\nfc\n",
    """
      facing north>
      You switch on the light.
        ██████████████████
        ██· · · · · · · ██
        ██· · · · · · · ██
        ██· · · · · · · ██
        ██· ↑ · · · · · ██
        ██· * · · · · · ██
        ██· * · · · · · ██
        ██· * · · · · · ██
        ██████*     ██████
        S start   o your steps   ↑ you   * the way out
      0 clicks, 0 bumps and 0 steps where 4 would do: 0 points.

      Room 2 of 5 is a bare hall. It's pitch dark.
      facing north>
      You switch on the light.
        ████████████*   ████
        ██· · · · · * · · ██
        ██· · · · · * · · ██
        ██· · · · · * · · ██
        ██· · · · · * · · ██
        ██· · · · · * · · ██
        ██· · · · · * · · ██
        ██· · · · · ↑ · · ██
        ██· · · · · · · · ██
        ████████████████████
        S start   o your steps   ↑ you   * the way out
      0 clicks, 0 bumps and 0 steps where 7 would do: 0 points.

      Room 3 of 5 is a gallery that bends around a corner. It's pitch dark.
      facing north>
      You switch on the light.
        ██████████████████████
        ██· · · · · · · · · ██
        ██↑ · · · · · · · · ██
        ██* · · · · · · · · ██
        ██* · · · · · · · · ██
        ██* · · · · · · · · ██
        ██* · · · · · · · · ██
        ██* · · · · · ████████
        ██* · · · · · ████████
        ██* · · · · · ████████
        ██* · · · · · ████████
        ██* · · · · · ████████
        ██*   ████████████████
        S start   o your steps   ↑ you   * the way out
      0 clicks, 0 bumps and 0 steps where 10 would do: 0 points.

      Room 4 of 5 is a crypt with pillars. It's pitch dark.
      facing north>
      You switch on the light.
        ████████████████████████████
        ██· · · · · · · · · · · · ██
        ██· · · · · · ██· · · · ·
        ██· · · · · · · · · · · · *
        ██· · · · · · · · · · · * ██
        ██· · · · · · · · · · * · ██
        ██· · · · · · · · · * · · ██
        ██· · · · ↑ * * * * · · · ██
        ██· · ██· · · · · · · · · ██
        ██· · · · · · · · · · ██· ██
        ██· · · · · · · · · · · · ██
        ██· · · · · · · · · · · · ██
        ████████████████████████████
        S start   o your steps   ↑ you   * the way out
      0 clicks, 0 bumps and 0 steps where 8 would do: 0 points.

      Room 5 of 5 is a vault with a bend, pillars and a narrow door. It's pitch dark.
      facing east>
      You step east.
      You step southeast.
      You click, facing south.
             │█
             │█
             │█                         ▇▅
      left   │█     ▂▇▃▁    ▂          ▂██▂           ▃       ▂   ▂
             │█
             │█
             │█▅▅▁                      █▅▄
      right  │████           ▁          ███     ▁       ▅▇▇
      metres  0       2       4       6       8       10      12      14
      all 5s │▇▅▄▄▄▃▃▃▃▇▄▅▄▄▃▃▃▃▃▇▅▄▄▄▃▃▃▃▃▇▅▄▄▄▃▃▃▃▃▂▂▁▁▁ ▁
      facing south>
      You step south.
      You click, facing south.
             │█
             │█
             │█                     ▁▃
      left   │█  ▄▂▄▆▂          ▄   ██ ▁            ▅
             │█
             │█
             │█                     ▅▁  ▄
      right  │█  ▁▅           ▁ ▃   ██  █▃    ▁ ▁▃▆▃▂           ▁▁    ▂  ▂
      metres  0       2       4       6       8       10      12      14
      all 5s │▇▅▄▄▃▃▃▃▃▇▄▅▄▄▃▃▃▃▂▇▅▅▄▄▃▃▃▃▂▇▅▄▄▄▃▃▃▃▂▂▂▂▁▂▂▁▁
      facing south>
      You scored 0 of 500. For the same rooms again, use --seed 6.

      """,
    "--seed 6 --slow 3",
  )
}

test "a bump drops the rest of the line" with scenarios {
  with_tool(() => {
    output = run_command("--seed 7", input: "ffffffffffffc\n").stdout
    expect output.count("Thud.") == 1 and not output.contains("You click")
  })
}

test "a line with an unknown word does nothing" with scenarios {
  with_tool(() => {
    output = run_command("--seed 7", input: concat(["f oops\n", [u8(255), 27], "\n"])).stdout
    expect output.contains("I don't know \"oops\"") and output.count("I don't know") == 2
    expect not output.contains("You step") and not output.has(27)
  })
}

test "the game ends once, after the last room or at the end of the input" with scenarios {
  input = each("", "q\nc\n", "light\nlight\nlight\nlight\nlight\nc\n")
  with_tool(() => {
    run = run_command("--seed 7", input: input)
    expect run.exit_code == 0 and run.stdout.count("You scored") == 1
    expect run.stdout.ends_with("You scored 0 of 500. For the same rooms again, use --seed 7.\n")
  })
}

test "--help lists --volume, --play and --ears" with scenarios {
  with_tool(() => {
    help = run_command("--help").stdout
    expect help.contains("--volume PERCENT  make each") and help.contains("(10 to 150) (100 by")
    expect help.contains("--play PROGRAM    play each sound") and help.contains("--ears  ")
  })
}

test "a bad option exits with 2, and a sound that can't be saved with 1" with scenarios {
  with_tool(() => {
    expect run_command(each("--slow 0", "--slow 5", "--seed x")).exit_code == 2
    run = run_command("--out missing/a.wav", input: "c\n")
    expect run.exit_code == 1 and run.stderr.contains("no such file or folder")
    expect not run.stdout.contains("You click")
  })
}

test "a sound that can't be saved ends the game with its score and seed" with scenarios {
  ending = "facing east> \nfacing southeast> \n"
    + "You scored 0 of 500. For the same rooms again, use --seed 3.\n"
  with_tool(() => {
    run = run_command("--seed 3 --out no/such/x.wav", input: "r\nc\n")
    expect run.stdout == opening.replace("echo.wav", "no/such/x.wav") + ending
    expect run.exit_code == 1 and run.stderr.contains("x.wav")
  })
}

test "that score has the rooms that were won, whichever command's sound can't be saved"
    with scenarios {
  with_tool(() => {
    game = scenarios.start_command("--seed 3")
    expect answer(game, "llfffff\ncm\n").contains("You mark")
    scenarios.main_host().edit_disk(disk => { disk.free_bytes = 0 })
    game.type_text(each("c\n", "p\n", "v\n", "cq\n"))
    expect game.wait_for_exit(1s) == 1 and game.stderr().starts_with("exit-by-ear: \"echo.wav\": ")
    expect game.stdout()
      .ends_with("> \nYou scored 100 of 500. For the same rooms again, use --seed 3.\n")
  })
}

test "--out with a slash at its end names a folder, so no file is made or replaced" with scenarios {
  with_tool(() => {
    scenarios.write_file("notes", "keep me")
    run = run_command(each("--out notes/", "--out sounds/"), input: "c\n")
    expect read_file_bytes("notes")?.size == 7 and read_file_bytes("sounds")?.size is none
    expect run.exit_code == 1
  })
}

test "an error begins with the game's name, as a bad option's message does" with scenarios {
  with_tool(() => {
    expect run_command("--slow 0").stderr.starts_with("exit-by-ear: ")
    expect run_command("--out missing/a.wav", input: "c\n").stderr
      == "exit-by-ear: \"missing/a.wav\": no such file or folder\n"
  })
}

// The sound isn't synced, so a power cut is left out. See NOTES.md.
test "a kill or a failing disk leaves the last sound or the new one, and never a part"
    with scenarios {
  set_time_limit(300s)
  with_tool(() => {
    scenarios.write_file("echo.wav", "the last sound")
    scenarios.check_all_or_nothing(
      "--seed 7 --slow 1",
      input: "c\n",
      except: [:power_loss],
      second_run_lasts: false,
    )
  })
}
