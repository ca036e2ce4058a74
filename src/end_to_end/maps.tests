// The map that's shown on leaving a room.
import server/scenarios
import ./tool { expect_game }

test "the map marks a start that the way out passes over" with scenarios {
  expect_game(
    "rrf\nlight\n",
    """
      facing east>
      You step south.
      facing south>
      You switch on the light.
        ████████*     ████
        ██· · · * · · · ██
        ██· · · * · · · ██
        ██· · · * · · · ██
        ██· · · * · · · ██
        ██· · · S*· · · ██
        ██· · · ↓ · · · ██
        ██████████████████
        S start   o your steps   ↓ you   * the way out
      0 clicks, 0 bumps and 1 step where 5 would do: 0 points.

      Room 2 of 5 is a bare hall. It's pitch dark.
      facing south>
      You scored 0 of 500. For the same rooms again, use --seed 3.

      """,
  )
}

test "the map marks the steps that the way out passes over" with scenarios {
  expect_game(
    "llffbbb\nlight\n",
    """
      facing east>
      You step north.
      You step north.
      You step south.
      You step south.
      You step south.
      facing north>
      You switch on the light.
        ████████*     ████
        ██· · · * · · · ██
        ██· · · * · · · ██
        ██· · · o*· · · ██
        ██· · · o*· · · ██
        ██· · · S*· · · ██
        ██· · · ↑ · · · ██
        ██████████████████
        S start   o your steps   ↑ you   * the way out
      0 clicks, 0 bumps and 5 steps where 5 would do: 0 points.

      Room 2 of 5 is a bare hall. It's pitch dark.
      facing south>
      You scored 0 of 500. For the same rooms again, use --seed 3.

      """,
  )
}

test "the map shows only the arrow where the listener stands, even at the start" with scenarios {
  expect_game(
    "llffbb\nlight\n",
    """
      facing east>
      You step north.
      You step north.
      You step south.
      You step south.
      facing north>
      You switch on the light.
        ████████*     ████
        ██· · · * · · · ██
        ██· · · * · · · ██
        ██· · · o*· · · ██
        ██· · · o*· · · ██
        ██· · · ↑ · · · ██
        ██· · · · · · · ██
        ██████████████████
        S start   o your steps   ↑ you   * the way out
      0 clicks, 0 bumps and 4 steps where 5 would do: 0 points.

      Room 2 of 5 is a bare hall. It's pitch dark.
      facing south>
      You scored 0 of 500. For the same rooms again, use --seed 3.

      """,
  )
}

test "the map leaves the marks beside the way out as they are" with scenarios {
  expect_game(
    "bb\nlight\n",
    """
      facing east>
      You step west.
      You step west.
      facing east>
      You switch on the light.
        ████████*     ████
        ██· · * · · · · ██
        ██· * · · · · · ██
        ██· * · · · · · ██
        ██· * · · · · · ██
        ██· → o S · · · ██
        ██· · · · · · · ██
        ██████████████████
        S start   o your steps   → you   * the way out
      0 clicks, 0 bumps and 2 steps where 5 would do: 0 points.

      Room 2 of 5 is a bare hall. It's pitch dark.
      facing south>
      You scored 0 of 500. For the same rooms again, use --seed 3.

      """,
  )
}

test "the map has no way out once that has been found" with scenarios {
  expect_game(
    "fllfffff\nq\n",
    """
      facing east>
      You step east.
      You step north.
      You step north.
      You step north.
      You step north.
      Fresh air! You've found the way out.
        ████████  ↑   ████
        ██· · · · o · · ██
        ██· · · · o · · ██
        ██· · · · o · · ██
        ██· · · · o · · ██
        ██· · · S o · · ██
        ██· · · · · · · ██
        ██████████████████
        S start   o your steps   ↑ you
      0 clicks, 0 bumps and 6 steps where 5 would do: 98 points.

      Room 2 of 5 is a bare hall. It's pitch dark.
      facing south>
      You scored 98 of 500. For the same rooms again, use --seed 3.

      """,
  )
}
