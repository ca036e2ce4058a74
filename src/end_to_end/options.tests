// The command line. The tests of --out are in saving.tests, and those of --play in aloud.tests.
import server/scenarios { read_file_bytes, run_command }
import ../plain
import ./tool { expect_game, transcript, with_tool }

test "--help lists every option, with its range and its default" with scenarios {
  help = """
    usage: exit-by-ear [options]
    Find your way out of five dark rooms by clicking your tongue.
      --seed N          play the rooms of an earlier game
      --out FILE        save each click's sound here, and not in echo.wav
      --slow N          stretch the echoes in time, where 1 is true to life (1 to 4) (4 by default)
      --volume PERCENT  make each sound quieter or louder (10 to 150) (100 by default)
      --play PROGRAM    play each sound aloud with this program, such as aplay
      --ears            leave out every sketch and chart, to test your ears alone
      -h, --help

    """
  with_tool(() => {
    run = run_command("--help")
    expect run.exit_code == 0 and run.stdout == help
  })
}

test "a bad option is named and exits with 2, before anything is printed or saved" with scenarios {
  volumes = ["9", "151", "50.5", "0", "-50", "50%", "loud", "''", "", "--ears", "9".repeat(30)]
  (option, value) = each(
    [("--slow", "0"), ("--slow", "5"), ("--seed", "x")] + volumes.map(bad => ("--volume", bad))
  )

  seed = if option == "--seed" { "" } else { "--seed 3" }
  with_tool(() => {
    run = run_command("{seed} {option} {value}", input: "c\n")
    expect run.exit_code == 2 and run.stdout == "" and read_file_bytes("echo.wav") is none
    expect run.stderr.starts_with("exit-by-ear: ") and run.stderr.contains(option)
  })
}

test "--ears leaves out every sketch and chart, but not the map" with scenarios {
  expect_game(
    "cmllcvp\nlight\n",
    """
      facing east>
      You click, facing east.
      You mark your last click, facing east.
      You click, facing north.
      The mark (room 1, facing east), then your last click (facing north).
      Your last click again, facing north.
      facing north>
      You switch on the light.
        ████████*     ████
        ██· · · * · · · ██
        ██· · · * · · · ██
        ██· · · * · · · ██
        ██· · · * · · · ██
        ██· · · ↑ · · · ██
        ██· · · · · · · ██
        ██████████████████
        S start   o your steps   ↑ you   * the way out
      2 clicks, 0 bumps and 0 steps where 5 would do: 0 points.

      Room 2 of 5 is a bare hall. It's pitch dark.
      facing south>
      You scored 0 of 500. For the same rooms again, use --seed 3.

      """,
    options: "--seed 3 --ears",
  )
}

test "--ears changes neither the sound nor the score" with scenarios {
  input = each("cmllc\n", "cmllcv\n", "cmllcvp\n") + "fffff\n"
  with_tool(() => {
    expect run_command("--seed 3", input: input).stdout.contains("You scored 98 ")
    expect run_command("--seed 3 --ears --out ears.wav", input: input).stdout
      .contains("You scored 98 ")
    expect read_file_bytes("ears.wav") is some(sound) and read_file_bytes("echo.wav") == sound
  })
}

fn largest_sample() -> Int {
  file = read_file_bytes("echo.wav") else panic("a sound was saved")
  plain.samples_in(file).map(sample => sample.abs()).max() else panic("it has samples")
}

test "--volume sets the level of a click, a replay or a comparison, and changes nothing printed"
    with scenarios {
  (options, volume, input, largest) = each(
    ("--seed 3", 100, "c\n", 21_746),
    ("--seed 3", 50, "c\n", 10_873),
    ("--seed 3", 150, "crp\n", 32_619),
    ("--seed 3", 10, "cmllcv\n", 2167),
    ("--seed 3 --ears", 10, "cmllcv\n", 2167),
  )

  with_tool(() => {
    usual = run_command(options, input: input)
    expect run_command("{options} --volume {volume}", input: input) == usual
    expect usual.exit_code == 0 and (largest_sample() - largest).abs() <= 2
  })
}

test "--slow 2 keeps each echo at its distance, and the sound at its length" with scenarios {
  expected = """
    facing east>
    You click, facing east.
           │█
           │█             ▇▃             ▂
           │█             ██            ██            ▂▃▂
    left   │█             ██▄▂▂▂▁       ██▇▆▆▆▁  ▄▃▁ ▅████▆▆▆▂▁▄   ▂ ▇▄▇▃▄▆▄
           │█
           │█             ▇              ▁
           │█     ▂▃      ██▃▆▆▃▂       ▆█   ▁        ▃▁
    right  │█    ███▃     ████████▃  ▂ ▁████ ██▁▁     ██▂▂▅ ▄▄▇     ▅▇
    metres  0       2       4       6       8       10      12      14
    all 5s │▇▅▄▄▃▃▂▂▁▇▆▅▄▄▃▃▂▁▁▇▆▅▄▄▃▃▂▁▁▇▅▅▄▃▃▂▂▁▁
    facing east>
    You scored 0 of 500. For the same rooms again, use --seed 3.

    """
  with_tool(() => {
    run = run_command("--seed 3 --slow 2", input: "c\n")
    expect run.exit_code == 0 and run.stdout == transcript(expected, "--slow 2")
    expect read_file_bytes("echo.wav")?.size == 882_040
  })
}

test "at --slow 3, a far doorway's spike is like a faint wall's, until a step closer"
    with scenarios {
  expect_game(
    "light\nlight\nlight\nlight\nfrfrc\nfc\n",
    """
      facing north>
      You switch on the light.
        ██████████████████
        ██· · · · · · · ██
        ██· · · · · · · ██
        ██· · · · · · · ██
        ██· ↑ · · · · · ██
        ██· * · · · · · ██
        ██· * · · · · · ██
        ██· * · · · · · ██
        ██████*     ██████
        S start   o your steps   ↑ you   * the way out
      0 clicks, 0 bumps and 0 steps where 4 would do: 0 points.

      Room 2 of 5 is a bare hall. It's pitch dark.
      facing north>
      You switch on the light.
        ████████████*   ████
        ██· · · · · * · · ██
        ██· · · · · * · · ██
        ██· · · · · * · · ██
        ██· · · · · * · · ██
        ██· · · · · * · · ██
        ██· · · · · * · · ██
        ██· · · · · ↑ · · ██
        ██· · · · · · · · ██
        ████████████████████
        S start   o your steps   ↑ you   * the way out
      0 clicks, 0 bumps and 0 steps where 7 would do: 0 points.

      Room 3 of 5 is a gallery that bends around a corner. It's pitch dark.
      facing north>
      You switch on the light.
        ██████████████████████
        ██· · · · · · · · · ██
        ██↑ · · · · · · · · ██
        ██* · · · · · · · · ██
        ██* · · · · · · · · ██
        ██* · · · · · · · · ██
        ██* · · · · · · · · ██
        ██* · · · · · ████████
        ██* · · · · · ████████
        ██* · · · · · ████████
        ██* · · · · · ████████
        ██* · · · · · ████████
        ██*   ████████████████
        S start   o your steps   ↑ you   * the way out
      0 clicks, 0 bumps and 0 steps where 10 would do: 0 points.

      Room 4 of 5 is a crypt with pillars. It's pitch dark.
      facing north>
      You switch on the light.
        ████████████████████████████
        ██· · · · · · · · · · · · ██
        ██· · · · · · ██· · · · ·
        ██· · · · · · · · · · · · *
        ██· · · · · · · · · · · * ██
        ██· · · · · · · · · · * · ██
        ██· · · · · · · · · * · · ██
        ██· · · · ↑ * * * * · · · ██
        ██· · ██· · · · · · · · · ██
        ██· · · · · · · · · · ██· ██
        ██· · · · · · · · · · · · ██
        ██· · · · · · · · · · · · ██
        ████████████████████████████
        S start   o your steps   ↑ you   * the way out
      0 clicks, 0 bumps and 0 steps where 8 would do: 0 points.

      Room 5 of 5 is a vault with a bend, pillars and a narrow door. It's pitch dark.
      facing east>
      You step east.
      You step southeast.
      You click, facing south.
             │█
             │█
             │█                         ▇▅
      left   │█     ▂▇▃▁    ▂          ▂██▂           ▃       ▂   ▂
             │█
             │█
             │█▅▅▁                      █▅▄
      right  │████           ▁          ███     ▁       ▅▇▇
      metres  0       2       4       6       8       10      12      14
      all 5s │▇▅▄▄▄▃▃▃▃▇▄▅▄▄▃▃▃▃▃▇▅▄▄▄▃▃▃▃▃▇▅▄▄▄▃▃▃▃▃▂▂▁▁▁ ▁
      facing south>
      You step south.
      You click, facing south.
             │█
             │█
             │█                     ▁▃
      left   │█  ▄▂▄▆▂          ▄   ██ ▁            ▅
             │█
             │█
             │█                     ▅▁  ▄
      right  │█  ▁▅           ▁ ▃   ██  █▃    ▁ ▁▃▆▃▂           ▁▁    ▂  ▂
      metres  0       2       4       6       8       10      12      14
      all 5s │▇▅▄▄▃▃▃▃▃▇▄▅▄▄▃▃▃▃▂▇▅▅▄▄▃▃▃▃▂▇▅▄▄▄▃▃▃▃▂▂▂▂▁▂▂▁▁
      facing south>
      You scored 0 of 500. For the same rooms again, use --seed 6.

      """,
    "--seed 6 --slow 3",
  )
}
