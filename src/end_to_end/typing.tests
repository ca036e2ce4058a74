// How a game begins, takes each line and ends.
import server/scenarios { run_command }
import ./tool { expect_game, opening, with_tool }

test "the welcome says to look for a missing spike, and that quiet is only a hint" with scenarios {
  ending = "facing north> \nYou scored 0 of 500. For the same rooms again, use --seed 84.\n"
  with_tool(() => {
    run = run_command("--seed 84", input: "q\n")
    expect run.exit_code == 0 and run.stdout == opening + ending
  })
}

test "without --play, each piped line is obeyed in order, and every sound is announced"
    with scenarios {
  expect_game(
    "crc\nrc\np\n",
    """
      facing east>
      You click, facing east.
      You click, facing southeast.
      facing southeast>
      You click, facing south.
      facing south>
      Your last click again, facing south.
      facing south>
      You scored 0 of 500. For the same rooms again, use --seed 3.

      """,
    "--seed 3 --ears",
  )
}

test "a bump drops the rest of the line" with scenarios {
  with_tool(() => {
    output = run_command("--seed 7", input: "ffffffffffffc\n").stdout
    expect output.count("Thud.") == 1 and not output.contains("You click")
  })
}

test "a click after a bump is dropped, and so is a step after leaving a room" with scenarios {
  expect_game(
    "rrffc\nc\nbbbbbbf\n",
    """
      facing east>
      You step south.
      Thud. There's a wall to the south.
      facing south>
      You click, facing south.
      facing south>
      You step north.
      You step north.
      You step north.
      You step north.
      You step north.
      Fresh air! You've found the way out.
        ████████↓     ████
        ██· · · o · · · ██
        ██· · · o · · · ██
        ██· · · o · · · ██
        ██· · · o · · · ██
        ██· · · S · · · ██
        ██· · · o · · · ██
        ██████████████████
        S start   o your steps   ↓ you
      1 click, 1 bump and 7 steps where 5 would do: 85 points.

      Room 2 of 5 is a bare hall. It's pitch dark.
      facing south>
      You scored 85 of 500. For the same rooms again, use --seed 3.

      """,
    "--seed 3 --ears",
  )
}

test "a line with an unknown word does nothing" with scenarios {
  with_tool(() => {
    output = run_command("--seed 7", input: concat(["f oops\n", [u8(255), 27], "\n"])).stdout
    expect output.contains("I don't know \"oops\"") and output.count("I don't know") == 2
    expect not output.contains("You step") and not output.has(27)
  })
}

test "capitals, CR LF and blank lines are accepted, a misspelled word isn't, and q ends its line"
    with scenarios {
  expect_game(
    "f oops\nLEFT Left\r\n\nlfet c\nfqf\nc\n",
    """
      facing east>
      I don't know "oops", so you stay still. Type ? for the commands.
      facing east>
      facing north>
      facing north>
      I don't know "lfet", so you stay still. Type ? for the commands.
      facing north>
      You step north.
      You scored 0 of 500. For the same rooms again, use --seed 3.

      """,
  )
}

test "the game ends once, after the last room or at the end of the input" with scenarios {
  input = each("", "q\nc\n", "light\nlight\nlight\nlight\nlight\nc\n")
  with_tool(() => {
    run = run_command("--seed 7", input: input)
    expect run.exit_code == 0 and run.stdout.count("You scored") == 1
    expect run.stdout.ends_with("You scored 0 of 500. For the same rooms again, use --seed 7.\n")
  })
}
