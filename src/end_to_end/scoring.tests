// What a way out earns, from the lowest score for a room to the highest for a whole game.
import server/scenarios
import ./seed_3
import ./tool { expect_game }

test "README.md's first way out takes two clicks, and earns 98 points" with scenarios {
  expect_game(
    "c\nllc\nfffff\nq\n",
    """
      facing east>
      You click, facing east.
      {seed_3.east}
      facing east>
      You click, facing north.
      {seed_3.north}
      facing north>
      You step north.
      You step north.
      You step north.
      You step north.
      Fresh air! You've found the way out.
        ████████↑     ████
        ██· · · o · · · ██
        ██· · · o · · · ██
        ██· · · o · · · ██
        ██· · · o · · · ██
        ██· · · S · · · ██
        ██· · · · · · · ██
        ██████████████████
        S start   o your steps   ↑ you
      2 clicks, 0 bumps and 5 steps where 5 would do: 98 points.

      Room 2 of 5 is a bare hall. It's pitch dark.
      facing south>
      You scored 98 of 500. For the same rooms again, use --seed 3.

      """,
  )
}

test "getting out earns 10 points, even after ten bumps" with scenarios {
  expect_game(
    "rrff\nf\nf\nf\nf\nf\nf\nf\nf\nf\nbbbbbb\n",
    """
      facing east>
      You step south.
      Thud. There's a wall to the south.
      facing south>
      Thud. There's a wall to the south.
      facing south>
      Thud. There's a wall to the south.
      facing south>
      Thud. There's a wall to the south.
      facing south>
      Thud. There's a wall to the south.
      facing south>
      Thud. There's a wall to the south.
      facing south>
      Thud. There's a wall to the south.
      facing south>
      Thud. There's a wall to the south.
      facing south>
      Thud. There's a wall to the south.
      facing south>
      Thud. There's a wall to the south.
      facing south>
      You step north.
      You step north.
      You step north.
      You step north.
      You step north.
      Fresh air! You've found the way out.
        ████████↓     ████
        ██· · · o · · · ██
        ██· · · o · · · ██
        ██· · · o · · · ██
        ██· · · o · · · ██
        ██· · · S · · · ██
        ██· · · o · · · ██
        ██████████████████
        S start   o your steps   ↓ you
      0 clicks, 10 bumps and 7 steps where 5 would do: 10 points.

      Room 2 of 5 is a bare hall. It's pitch dark.
      facing south>
      You scored 10 of 500. For the same rooms again, use --seed 3.

      """,
  )
}

test "the shortest way out of every room earns 500, and the last ends the game" with scenarios {
  expect_game(
    "llfffff\nffffffrf\nrrrffffrfffffrff\nrrrfffrrffff\nllfrffffffrrf\nc\n",
    """
      facing east>
      You step north.
      You step north.
      You step north.
      You step north.
      Fresh air! You've found the way out.
        ████████↑     ████
        ██· · · o · · · ██
        ██· · · o · · · ██
        ██· · · o · · · ██
        ██· · · o · · · ██
        ██· · · S · · · ██
        ██· · · · · · · ██
        ██████████████████
        S start   o your steps   ↑ you
      0 clicks, 0 bumps and 5 steps where 5 would do: 100 points.

      Room 2 of 5 is a bare hall. It's pitch dark.
      facing south>
      You step south.
      You step south.
      You step south.
      You step south.
      You step south.
      You step south.
      Fresh air! You've found the way out.
        ██████████████████████
        ██S · · · · · · · · ██
        ██o · · · · · · · · ██
        ██o · · · · · · · · ██
        ██o · · · · · · · · ██
        ██o · · · · · · · · ██
        ██o · · · · · · · · ██
        ██o · · · · · · · · ██
        ↙ · · · · · · · · · ██
          · · · · · · · · · ██
        ██████████████████████
        S start   o your steps   ↙ you
      0 clicks, 0 bumps and 7 steps where 7 would do: 100 points.

      Room 3 of 5 is a gallery that bends around a corner. It's pitch dark.
      facing east>
      You step southwest.
      You step southwest.
      You step southwest.
      You step southwest.
      You step west.
      You step west.
      You step west.
      You step west.
      You step west.
      You step northwest.
      Fresh air! You've found the way out.
        ██████████████████████████
        ██· · · · · · ████████████
        ██· · · · · · ████████████
        ██· · · · · · ████████████
        ██· · · · · · · · · · S ██
          · · · · · · · · · o · ██
        ↖ · · · · · · · · o · · ██
        ██o · · · · · · o · · · ██
        ██· o o o o o o · · · · ██
        ██████████████████████████
        S start   o your steps   ↖ you
      0 clicks, 0 bumps and 11 steps where 11 would do: 100 points.

      Room 4 of 5 is a crypt with pillars. It's pitch dark.
      facing east>
      You step southwest.
      You step southwest.
      You step southwest.
      You step northwest.
      You step northwest.
      You step northwest.
      Fresh air! You've found the way out.
        ████████████████████████
        ██· · · · · · · · · · ██
        ██· · · · · · · · · · ██
          · · ██· · · · · · · ██
        ↖ · · · · · · · · · · ██
        ██o · · · · · S · · · ██
        ██· o ██· · o · · · · ██
        ██· · o · o · · · · · ██
        ██· · · o · · · · · · ██
        ██· · · ██· · · · · · ██
        ██· · · · · · · · · · ██
        ████████████████████████
        S start   o your steps   ↖ you
      0 clicks, 0 bumps and 7 steps where 7 would do: 100 points.

      Room 5 of 5 is a vault with a bend, pillars and a narrow door. It's pitch dark.
      facing south>
      You step east.
      You step southeast.
      You step southeast.
      You step southeast.
      You step southeast.
      You step southeast.
      You step southeast.
      Fresh air! You've found the way out.
        ██████████████████████████
        ██· · · · · · · · · · · ██
        ██· · · · · · · · · · · ██
        ██· · · · · · · · · · · ██
        ██· S o · · · · · · · · ██
        ██· ██· o · · · · · ██· ██
        ██· · · · o · · · · · · ██
        ████████████o · · · · · ██
        ████████████· o · · · · ██
        ████████████· · o · · · ██
        ████████████· · · o · · ██
        ████████████████↙ ████████
        S start   o your steps   ↙ you
      0 clicks, 0 bumps and 8 steps where 8 would do: 100 points.

      You scored 500 of 500. For the same rooms again, use --seed 3.

      """,
  )
}
