# Notes

## Open questions
- SPEC.md says that the partitions' transforms are "computed once per position". Turning moves the
  ears, so a position here is a place and a heading. The transforms are kept for as long as the
  player stays in it, and are computed again if they leave and come back.

## Rules that must always hold
1. What I hear is exactly my clicks convolved with the room's echoes: every sample, across block
   boundaries and to the end of the tail.
2. No sum ever wraps around the modulus, however loud the room is.
3. The sound is scaled for playback only afterwards, by one factor for both ears, and never clips.
4. I can always walk to the exit, wherever I've wandered, and I'm never inside a wall.
5. The echoes tell the truth: a wall sounds as far off as it is and on the side where it is, and the
   doorway leaves a gap.
6. A click's sound is ready almost at once, and it's the sound of where I stand now.
