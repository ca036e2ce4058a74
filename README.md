# Find the Exit by Ear

A terminal echolocation game. You stand in a dark room, and can turn, step or click your tongue. The
walls answer and the doorway doesn't. Each click is saved as stereo audio in `echo.wav`, replacing
the last, and sketched in the terminal. There are five rooms, each harder than the one before.

## Playing

    stet build -o out/exit-by-ear
    out/exit-by-ear

Type commands and press Enter. Letters can be run together, so `rrc` turns right twice and clicks.

| Type | To |
|-|-|
| `c` | click |
| `l`, `r` | turn left or right by 45 degrees |
| `f`, `b` | step forward or back |
| `p` | replay your last click |
| `m` | mark your last click, to compare with others |
| `v` | hear the marked click versus the last one |
| `light` | give up on this room, and see its map |
| `?`, `q` | list the commands, or quit |

Play `echo.wav` in any audio player, with headphones, or have the game do it with `--play`. You can
also go by the sketch alone:

    echo c | out/exit-by-ear --seed 3

           │█
           │█             ▇▄
           │█             ██            ▄▅▁            ▂
    left   │█             ██ ▁     ▄    ███▅▁▅ ▆▁▃▃▁ ▅▅█▆▇ ▂▂  ▂  ▂ ▅▅▅▂▃▂▅▁
           │█
           │█             ▇
           │█             █▆▃▇▁▂        ▆█            ▃▃
    right  │█    █▇█▅     ██████▅▅▂     ██▇█ ▆█▅▅  ▆  ██▁▁▅ ▇   ▅    ▄  ▃
    metres  0       2       4       6       8       10      12      14
    all 5s │▇▆▅▅▄▄▄▃▃▇▆▅▅▄▄▄▄▃▃▇▆▅▅▅▄▄▄▃▃▇▆▅▅▄▄▄▄▃▃▃▃▂▂▁▁▁

Each ear's echoes are drawn by distance, after the click itself at 0. Here a wall is 3.5 m ahead,
since both ears have a spike there, and another is 1.5 m to the right. The last line is the whole
sound, with its four clicks, in whichever ear is louder.

To find the doorway, face a wall squarely, and look for the place where its spike goes missing. The
quietest direction is only a hint, since a far or slanting wall is quiet too.

A room is worth 100 points, less 1 for each click, 2 for each step more than you needed, and 10 for
each bump. Getting out always earns at least 10.

Echoes take four times as long as in real air, so that a beginner can tell them apart. `--slow 1` is
true to life, but then, from about 5.5 m, a doorway can look like a faint wall. At `--slow 2` and `3`
this happens too, though rarely, from about 6.5 m. Stepping closer helps.

`--seed N` repeats a game, and `--out FILE` saves the sound elsewhere. Two games in one folder share
`echo.wav`, unless `--out` parts them. `--ears` leaves out every sketch and chart, but not the map, to
test your ears alone. The scores and sounds stay the same.

`--volume PERCENT` sets the click's usual level in the saved sound, and the echoes follow. It's a
whole number from 10 to 150, and 100 by default. It applies to `click`, `replay` and `versus`, with
or without `--play`, and changes nothing that's printed and no score. A sound never clips: if it
would, it's turned down until it just fits. So near a wall, 150 may be no louder than 100.

If a sound can't be saved, the game says why, prints your score with the seed to try again, and exits
with 1.

## Replaying and comparing

These three commands are free, and never change your position or a later click's sound. Each names a
click by its own heading, wherever you've since gone.

- `replay` saves your last click's sound again, byte for byte, and repeats its sketch. Only `click`
  changes the last click, and a new room has none.
- `mark` keeps your last click in place of any earlier mark, and saves nothing. A mark lasts into
  later rooms.
- `versus` saves one sound in two halves of 88,375 frames, or about two seconds, with the mark's
  first. Each is the first click of its train alone, with its echoes to their end. The click is at
  its usual level in both, unless an echo in either would clip. Then both are turned down together,
  no further than needed.

So you can mark a known wall, and hear it beside a suspected doorway. `echo cmllcv | out/exit-by-ear
--seed 3` compares the wall above with the doorway to the north. Each column is the taller of that
click's left and right columns:

    The mark (room 1, facing east), then your last click (facing north).
           │█
           │█             ▇▄
           │█             ██▃▇▁▂        ▆█▁           ▃▃
    mark   │█    █▇█▅     ██████▅▅▂▄    ████▁▆█▆▅▃▃▆ ▅██▆▇▅▂▇  ▂▅ ▂ ▅▅▅▂▃▂▅▁
           │█
           │█
           │█                 ▂▃      ▃
    last   │█     ▂▂▁    ▄▅▃▁ ██▁   ▄▇█▅▅▄▄▄ ▃        ▄▃▅▄▂▂  ▂ ▁
    metres  0       2       4       6       8       10      12      14

Before a click in this room, all three say `You haven't clicked in this room.` Otherwise `versus`
with no mark says `You haven't marked a click.` Either saves nothing, and drops the rest of the line.

## Playing aloud

    out/exit-by-ear --play aplay

`--play PROGRAM` plays each sound once it's saved. PROGRAM is a player's name or path, and never a
shell line, so to give a player options, name a script that does. Its only argument is the sound
file, with `./` in front if that could be mistaken for an option. It can't read your typing, and what
it prints on standard output or standard error isn't shown. Without `--play`, no program is ever
started.

- The sketch and the prompt don't wait for the sound to end.
- Sounds from one line, as in `crcrc`, play in turn: each is saved and printed after the one before
  has ended.
- A whole line that's already waiting when its prompt appears, whether typed ahead or piped in, waits
  its turn too, just as if its sounds were on the earlier line.
- A line that you finish after its prompt appears stops the playing sound at once, if it makes a sound
  of its own. One that arrives within 50 ms after its prompt may count as either. So two sounds never
  play at the same time.
- However the game ends, it prints its score and lets the last sound finish. Ctrl-C stops both the
  game and the sound.
- Whatever a player starts counts as part of its sound, and is stopped with it.
- No player outlives the game, with one exception. While a sound plays, the game has a helper process.
  If you end both with `kill -9`, what the player started, such as a script's background job, runs on.
- No wait lasts over 8 seconds. The player is then stopped, and standard error says at once:
  `exit-by-ear: the player "./p" didn't finish within 8 seconds, so it was stopped`. The game goes on,
  and its exit code is unaffected. Being cut off by a later line, or by Ctrl-C, isn't reported.
- If the player can't start, or fails by itself, standard error says so and names it, by the next
  sound or the exit. The game goes on, and its exit code is unaffected. One failure looks just like
  being stopped, and so isn't reported: a player dies of `kill -KILL` while its background job plays
  on, and that job is then stopped, as by a later line.
- A player can't use the terminal, as for keyboard controls. One that tries may just hang.
  What it writes straight to the terminal does show.

## How it works

Rays from the mouth bounce around the room, and give each ear a response of two seconds at 44.1 kHz.
That's cut into partitions of 848 samples, which are transformed modulo 12,289 × 13,313 and kept until
you click somewhere else. A partition that's too loud for that modulus goes through in several layers.
Each click of a three-second train is convolved with them by overlap-save, and the exact sums are only
then scaled to 16 bits.

The work is shared among the cores. One position's rays can't be, so the other cores trace the
positions that you're likely to move to next. On four cores, a click takes about 2 ms on average, from
the typed line to the saved file, and a game uses 8 MB. The sound is the same on any number of cores.

`python3 bench/games.py out/exit-by-ear` times eight whole games.

## What's proved

These are proved of the code that runs, for every input. They don't rule out a failed check that stops
the game, and those checks are listed last. A *response* is the room's echoes at one place and heading.

**The sound**
- Before it's scaled, every sample equals the direct integer convolution of the clicks with the
  response, in both ears, across block boundaries and to the end of the tail (`Convolver.convolve`).
- No sum that's used wraps around the modulus, however loud the room is (`response_is_light`,
  `count_layers`).
- The whole sound is then scaled by one factor, on any number of cores (`Wav.record`). It never clips
  at any volume, and is turned down only as far as it must be to fit (`never_clips`).
- Unless a sound is turned down, its level is in proportion to the volume, apart from rounding
  (`playback.usual_scale`). A lower volume never makes any sample of a click's sound louder
  (`quieter_is_never_louder`).
- Each click makes such a sound from its own train of clicks (`Sonar.click`), at the volume that the
  game began with (`Game.new`, `Game.obey`).
- A click uses a response that was worked out for the room you're in, where you stand and the way you
  face, even if it was kept from earlier (`Game.obey`).

**Replaying and comparing**
- Each half of a comparison is exactly the first click of its train, convolved with the response of
  where that was made (`Sonar.last_half`, `Game.obey`). The mark's half comes first.
- Both halves play at the game's volume, unless either would clip. Then both are turned down by the
  same fraction, no further than needed (`comparison.record`).
- A replay's sound is the last click's. Only a click changes the last click, a new room has none, and
  only marking changes the mark (`Game.obey`).
- Replaying, marking and comparing never change your position, your score or a later click's sound
  (`Game.obey`).
- Without `--play`, playing the game starts no program (`run_game` in src/main.stet).

All of these proofs about sound take a response as given, and stop at the samples in memory. It's only
tested that a response has the right echoes for the room's walls, with none left over from an earlier
position, and that the right sound is then saved.

**The rooms**
- Every invented room has an open doorway, and you start on its floor, never in the doorway
  (`invent_room`, `choose_start`).
- No room is too large for the code that traces its echoes (`Scene.new`).
- You're never inside a wall, and only a wall stops a step (`Visit.step`).
- Wherever you've wandered, there's a way out. Following it with the game's own turns and steps earns
  at least the minimum score, and leads to the next room or ends the game after the last
  (`Game.walk_out`). That the minimum is 10 points is only tested, as is reading what you type.

**The map**
- A step adds its cell to your trail, and doesn't move your start (`Visit.step`).
- Each cell is drawn as two characters. Except under your arrow, `S` marks your start, `o` every other
  cell of your trail, and `*` the way out, and no other cell has those marks (`floor_map.picture`).

It's only tested that the map is given your true start, your whole trail and the way out from where
you stand, and that its cells are put together in the right order.

The mathematics is in src/fourier.stet and src/passes.stet, and the longer lemmas are in src/proofs/.

## What's only tested

- That the fast rays give the same taps as the plain ones in src/plain_acoustics.tests, and that some
  whole games print and save just what they did before.
- That echoes come at the right time and in the right ear, and that the doorway leaves a gap, which
  shows in the sketch as the welcome says.
- That a response stores each echo that's added to it, keeps nothing of the one whose memory it
  reuses, and is scaled no further down than it has to be.
- That kept transforms and responses are reused at all.
- That a doorway has its full width and is in the outer wall, that the start is a real walk from it,
  and that the way out is a shortest one.
- That `--play` and `--ears` change no score or sound.
- That `--slow` and `--volume` reach the game, and that the volume changes nothing that's printed and
  no score.
- That a failed save prints the score.
- All else about `--play`, including that two sounds never play at once, that a line that's typed ahead
  waits its turn, that a wait that runs out is reported, and that no player outlives the game, apart
  from the exception above. That's tested in simulated time, with lines typed at drawn times in
  src/end_to_end/aloud.tests, and with real processes in test/real_player.sh and test/terminal.py, but not
  with a sound card.
- That a half is 88,375 frames long, and what the three commands print.
- The click's own level, the WAV header, saving, the sketch, the rest of the map, reading the
  commands, the rest of the score, and the speed.

## What's checked as it runs

A failure of one of these would stop the game. No test has made one fail.
- That an invented room has space for its pillars.
- That no echo is absurdly early, late or loud.
- Indexes, sizes and sums that aren't proved safe, including the 32-bit totals of a block's layers.
  Loud bursts that overlap can overflow those, but the game's clicks never overlap.
