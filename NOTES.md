# Notes

A *player* is always the audio program, as in the game's messages. The person is "I" here, "you" in
README.md and "the listener" in the code.

## Open questions
None.

## Rules that must always hold
1. What I hear is exactly my clicks convolved with the echoes of where I made them: every sample,
   across block boundaries and to the end of the tail. So is each half of a comparison.
2. No sum ever wraps around the modulus, however loud the room is.
3. A sound is scaled for playback only afterwards, and never clips, at any volume. The click plays
   equally loudly everywhere, at the level that `--volume` sets, unless the sound would then clip.
   Then both ears, and both halves of a comparison, are turned down together, no further than needed.
4. I can always walk to the exit, wherever I've wandered, and I'm never inside a wall.
5. The echoes tell the truth: a wall sounds as far off as it is and on the side where it is, and the
   doorway leaves a gap, within the limits that README.md gives for `--slow 1` to `3`.
6. A click's sound is ready almost at once, and it's the sound of where I stand now.
7. The map shows my start, every cell that I stepped onto and the whole way out, except under my own
   arrow, and its columns line up.
8. How I listen never changes my position or my score. Replaying, marking, comparing, `--play` and
   `--ears` change no later click's sound either, and the volume changes nothing that's printed.
9. Sounds take turns. Two never play at once, and a line that I type ahead never cuts one short,
   unless the wait runs out.
10. Without `--play`, no program is ever started. With it, no player outlives the game, unless both
    the game and its helper process are ended with `kill -9`.

## Other rules
**Moving and the map**
- A step goes to the next cell of a one-metre grid, even diagonally, and can slip past a corner. Only
  a wall in that cell stops it.
- A bump, or leaving a room, drops the rest of the line that was typed. A line with an unknown word
  does nothing at all.
- Where the way out passes over them, the map shows the start as `S*`, and any other cell that was
  stepped onto as `o*`. The start is never an `o`.

**Sounds**
- A position is a place and a heading. Its transforms are kept while I stay there, and may be
  computed again when I return.
- A seed gives the same rooms however they're played. Each train of clicks differs a little from the
  last, but the same seed and commands give the same sound.
- A comparison's charts show each click at its usual level, even if the sound is turned down.

**Playing aloud**
- Each line is read once the last sound of the line before has started, and is judged by its own
  prompt. So if two are pasted after a prompt, the first can stop a sound, and the second waits its
  turn, even if the first made no sound.
- A command that makes no sound, such as a refused `versus`, neither waits for the player nor stops
  it. Nor does a sound that can't be saved stop it.
- A player that has failed is tried again for the next sound. If a wait for its background job runs
  out too, both are reported.

**Saving**
- The sound file is replaced in one step, so a player never sees a part of it. It isn't synced, so a
  power cut may leave it empty or silent. A kill may leave a hidden draft, which the next save removes.
- If the sound file is a link, the file that it leads to is replaced. A folder, a named pipe, or a
  path that ends in a slash can't be saved to.

**Ending**
- The end of the input ends the game as `quit` does. An unfinished room scores nothing.
- A bad option exits with 2. Ctrl-C prints no score.
- If the input can't be read, the game says why and exits with 1. It prints its score only with
  `--play`.
