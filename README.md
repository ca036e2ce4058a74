# Find the Exit by Ear

A terminal echolocation game. You stand in a dark room, and can turn, step or click your tongue. The
walls answer and the doorway doesn't. Each click is saved as stereo audio in `echo.wav`, replacing
the last, and sketched in the terminal. There are five rooms, each harder than the one before.

## Playing

    stet build -o out/exit-by-ear
    out/exit-by-ear

Type commands and press Enter. Letters can be run together, so `rrc` turns right twice and clicks.

| Type | To |
|-|-|
| `c` | click |
| `l`, `r` | turn left or right by 45 degrees |
| `f`, `b` | step forward or back |
| `light` | give up on this room, and see its map |
| `?`, `q` | list the commands, or quit |

Play `echo.wav` in any audio player, with headphones. You can also go by the sketch alone:

    echo c | out/exit-by-ear --seed 3

           │█
           │█             ▇▄
           │█             ██            ▄▅▁            ▂
    left   │█             ██ ▁     ▄    ███▅▁▅ ▆▁▃▃▁ ▅▅█▆▇ ▂▂  ▂  ▂ ▅▅▅▂▃▂▅▁
           │█
           │█             ▇
           │█             █▆▃▇▁▂        ▆█            ▃▃
    right  │█    █▇█▅     ██████▅▅▂     ██▇█ ▆█▅▅  ▆  ██▁▁▅ ▇   ▅    ▄  ▃
    metres  0       2       4       6       8       10      12      14
    all 5s │▇▆▅▅▄▄▄▃▃▇▆▅▅▄▄▄▃▃▃▇▆▅▅▅▄▄▄▃▃▇▆▅▅▄▄▄▃▃▃▂▃▂▂▁▁

Each ear's echoes are drawn by distance, after the click itself at 0. Here a wall is 3.5 m ahead,
since both ears have a spike there, and another is 1.5 m to the right. The last line is the whole
sound, with its four clicks. To find the doorway, turn toward the quietest direction.

A room is worth 100 points, less 1 for each click, 2 for each step more than you needed, and 10 for
each bump. Getting out always earns at least 10.

Echoes take four times as long as in real air, so that a beginner can tell them apart. `--slow 1` is
true to life. `--seed N` repeats a game, and `--out FILE` saves the sound elsewhere.

## How it works

Rays from the mouth bounce around the room, and give each ear a response of two seconds at 44.1 kHz.
That's cut into partitions of 848 samples, which are transformed modulo 12,289 × 13,313 and kept until
you click somewhere else. A partition that's too loud for that modulus goes through in several layers.
Each click of a three-second train is convolved with them by overlap-save, and the exact sums are only
then scaled to 16 bits.

The work is shared among the cores. One position's rays can't be, so the other cores trace the
positions that you're likely to move to next. On four cores, a click takes about 2 ms on average, from
the typed line to the saved file, and a game uses 8 MB. The sound is the same on any number of cores.

`python3 bench/games.py out/exit-by-ear` times eight whole games.

## What's proved

- If the magnitudes of a layer's taps add up to no more than a limit, no sample of its direct
  convolution with an 8-bit signal can reach half the modulus. Any number that small comes back
  unchanged from its two residues. So no such sum wraps. Keeping layers within the limit is only tested.
- Reducing a residue and Montgomery multiplication agree with plain integers, for both primes.
- Scaling by a fraction gives exactly what a division would.
- Every sample of a block that's written for playback is scaled by the factor that it was given, in
  both ears. That none would clip is checked on every block before it's written.
- You're never inside a wall, and only a wall stops a step.
- From every open cell of every room, there's a walk through neighboring open cells to the doorway.

## What's only tested

- That the transforms and partitions give exactly the direct convolution. Every sample is compared
  for generated inputs of a few blocks, and for the game's own sounds at full size.
- That a response is scaled to its limit, and that its layers are light enough and add up to it.
- That a whole sound has one factor, and is made again more quietly if a block would clip.
- That the fast rays give the same taps as the plain ones in src/plain_acoustics.tests, and that some
  whole games print and save just what the first version did.
- That echoes come at the right time and in the right ear, and that the doorway leaves a gap.
- That kept transforms and responses are reused in the same position, and never in another.
- That each invented room has a doorway in its outer wall, and starts you away from it.
- The playback volume, the WAV format, saving, the sketch, the map, the commands, the score and the
  speed.

Indexes and sums that aren't proved safe are checked as the program runs.
