# Notes

## Open questions
None.

## Rules that must always hold
1. What I hear is exactly my clicks convolved with the room's echoes: every sample, across block
   boundaries and to the end of the tail.
2. No sum ever wraps around the modulus, however loud the room is.
3. The sound is scaled for playback only afterwards, by one factor for both ears, and never clips,
   at any volume.
4. I can always walk to the exit, wherever I've wandered, and I'm never inside a wall.
5. The echoes tell the truth: a wall sounds as far off as it is and on the side where it is, and the
   doorway leaves a gap.
6. A click's sound is ready almost at once, and it's the sound of where I stand now.
7. The map shows my start, every cell that I stepped onto and the whole way out, except under my own
   arrow, and its columns line up.
8. Every seed gives the same rooms, sketches and scores as it did before. Without `--volume`, or at
   100, every sound is byte for byte what it was.
9. Each half of a comparison is exactly that click convolved with the echoes of where I made it, and
   only then scaled. Neither half clips, or is turned down more than the other.
10. Replaying, marking, comparing, `--play` and `--ears` never change my position, my score or any
    later click's sound.
11. Two sounds never play at once, and no player outlives the game, unless both the game and its
    helper process are ended with `kill -9`. Without `--play`, no program is ever started.
12. The volume changes nothing that a game prints, and no score.
13. A line that I type ahead never cuts a sound short, unless the wait runs out.

## Other rules
- A position is a place and a heading. Its transforms are kept while the player stays there, and may
  be computed again on a return.
- The doorway's gap is clear enough, within the limits that README.md gives for `--slow 1` to `3`.
- A step goes to the next cell of a one-metre grid, even diagonally, and can slip past a corner. Only
  a wall in that cell stops it.
- A bump, or leaving a room, drops the rest of the line that was typed. A line with an unknown word
  does nothing at all.
- The end of the input ends the game as `quit` does. An unfinished room scores nothing.
- Where the way out passes over them, the map shows the start as `S*`, and any other cell that was
  stepped onto as `o*`. The start is never an `o`. The player's own cell has the arrow alone.
- A seed gives the same rooms however they're played. Each train of clicks differs a little from the
  last, but the same seed and commands give the same sound.
- The click plays equally loudly everywhere, at the level that `--volume` sets, unless the sound would
  clip. Then both ears are turned down together, no further than needed. `--volume` sets the level
  before that turning down.
- A comparison's charts show each click at its usual level, even if the sound is turned down.
- A command that makes no sound, such as a refused `versus`, neither waits for the player nor stops
  it. Nor does a sound that can't be saved stop it.
- A line that's typed while an earlier line's sounds are taking turns is read once the last of them
  has started.
- Each line is judged by its own prompt. So if two are pasted after a prompt, the first can stop a
  sound, and the second waits its turn, even if the first made no sound.
- Whatever a player starts is part of its sound, and is killed along with it. Each of its failures is
  reported, within the limit that README.md gives, and it's tried again for the next sound.
- If a player has failed, and a wait for its background job runs out too, both are reported.
- `--ears` still shows the map.
- The sound file is replaced in one step, so a player never sees a part of it. It isn't synced, so a
  power cut may leave it empty or silent. A kill may leave a hidden draft, which the next save removes.
- Two games in one folder share echo.wav, unless `--out` parts them.
- If the sound file is a link, the file that it leads to is replaced. A folder, a named pipe, or a
  path that ends in a slash can't be saved to.
- If the sound can't be saved, the game says why, prints its score and exits with 1. Ctrl-C prints no
  score. A bad option exits with 2.
- If the input can't be read, the game says why and exits with 1. It prints its score only with
  `--play`.
