# Find the Exit by Ear

This is a terminal game for anyone who wants to try echolocation. You stand in a dark room, and can
turn, step or click your tongue. The walls answer and the doorway doesn't, so you can find the way out
by listening. Each click is saved as stereo audio, and sketched in the terminal. There are five rooms,
each harder than the one before.

## Your first way out

Build the game, and start it with the seed 3, so that you get the same room as here:

    stet build -o out/exit-by-ear
    out/exit-by-ear --seed 3

It first prints a welcome and a list of commands, which are left out below. All the rest is shown.
Type `c` at the prompt, and press Enter:

    Room 1 of 5 is a small cellar with a wide doorway. It's pitch dark.
    facing east> c
    You click, facing east.
           │█
           │█             ▇▄
           │█             ██            ▄▅▁            ▂
    left   │█             ██ ▁     ▄    ███▅▁▅ ▆▁▃▃▁ ▅▅█▆▇ ▂▂  ▂  ▂ ▅▅▅▂▃▂▅▁
           │█
           │█             ▇
           │█             █▆▃▇▁▂        ▆█            ▃▃
    right  │█    █▇█▅     ██████▅▅▂     ██▇█ ▆█▅▅  ▆  ██▁▁▅ ▇   ▅    ▄  ▃
    metres  0       2       4       6       8       10      12      14
    all 5s │▇▆▅▅▄▄▄▃▃▇▆▅▅▄▄▄▄▃▃▇▆▅▅▅▄▄▄▃▃▇▆▅▅▄▄▄▄▃▃▃▃▂▂▁▁▁

The sound is now in `echo.wav`, and each later one replaces it. Listen to it with headphones in any
audio player, or go by the sketch alone.

Each ear's echoes are drawn by distance, after the click itself at 0. Here a wall is 3.5 m ahead,
since both ears have a tall spike there, and another is 1.5 m to the right. The last line is the whole
sound, with its four clicks, in whichever ear is louder.

Letters can be run together, so `llc` turns left twice, to face north, and clicks again:

    facing east> llc
    You click, facing north.
           │█
           │█
           │█                 ▂▃      ▃
    left   │█     ▂▂▁    ▄▅▃▁ ██▁    ▇█▅▅▄▁▁ ▃         ▃▅▄▂▂    ▁
           │█
           │█
           │█
    right  │█     ▂▂     ▃▁▃  ▅▇    ▄▄▅▂▄▂▄▄          ▄  ▁    ▂
    metres  0       2       4       6       8       10      12      14
    all 5s │▇▅▄▄▄▄▃▃▃▂▇▅▅▄▄▄▃▃▃▇▅▅▄▄▃▃▃▃▇▄▅▄▄▄▄▃▃▃▂▂▂▂▁▁▁

This time neither ear has a tall spike, so the doorway may be straight ahead. Take five steps forward:

    facing north> fffff
    You step north.
    You step north.
    You step north.
    You step north.
    Fresh air! You've found the way out.
      ████████↑     ████
      ██· · · o · · · ██
      ██· · · o · · · ██
      ██· · · o · · · ██
      ██· · · o · · · ██
      ██· · · S · · · ██
      ██· · · · · · · ██
      ██████████████████
      S start   o your steps   ↑ you
    2 clicks, 0 bumps and 5 steps where 5 would do: 98 points.

    Room 2 of 5 is a bare hall. It's pitch dark.
    facing south>

You're out, and the map shows where you went. Go on to the next room, or type `q` to quit.

## How to play

Type one or more commands, and press Enter.

| Type | To |
|-|-|
| `c` | click |
| `l`, `r` | turn left or right by 45 degrees |
| `f`, `b` | step forward or back |
| `p` | replay your last click |
| `m` | mark your last click, to compare with others |
| `v` | hear the marked click versus the last one |
| `light` | give up on this room, and see its map |
| `?`, `q` | list the commands, or quit |

To find the doorway, face a wall squarely, and look for the place where its spike goes missing. The
quietest direction is only a hint, since a far or slanting wall is quiet too.

A room is worth 100 points, less 1 for each click, 2 for each step more than you needed, and 10 for
each bump. Getting out always earns at least 10.

### Options

- `--seed N` repeats a game. Without it you get new rooms, and the score's line gives their seed.
- `--play PROGRAM` plays each sound for you, as "Playing aloud" describes below.
- `--out FILE` saves the sound elsewhere. Two games in one folder share `echo.wav`, and replace each
  other's sounds, so give one of them a file of its own. If a sound can't be saved, the game says why,
  prints your score with the seed to try again, and exits with 1.
- `--ears` leaves out every sketch and chart, but not the map, to test your ears alone. The scores and
  sounds stay the same.
- `--volume PERCENT` sets the click's usual level in every saved sound, and the echoes follow. It's a
  whole number from 10 to 150, and 100 by default. It changes nothing that's printed and no score. A
  sound that would clip is turned down until it just fits, so near a wall, 150 may be no louder than
  100.
- `--slow N` stretches the echoes in time, from 1 to 4. By default they take four times as long as in
  real air, so that a beginner can tell them apart. `--slow 1` is true to life, but then, from about
  5.5 m, a doorway can look like a faint wall. At `--slow 2` and `3` this happens too, though rarely,
  from about 6.5 m. Stepping closer helps.

### Replaying and comparing

These three commands are free, and never change your position or a later click's sound. Each names a
click by its own heading, wherever you've since gone.

- `replay` saves your last click's sound again, byte for byte, and repeats its sketch. Only `click`
  changes the last click, and a new room has none.
- `mark` keeps your last click in place of any earlier mark, and saves nothing. A mark lasts into
  later rooms.
- `versus` saves one sound in two halves of 88,375 frames, or about two seconds, with the mark's
  first. Each is the first click of its train alone, with its echoes to their end. The click is at
  its usual level in both, unless an echo in either would clip. Then both are turned down together,
  no further than needed.

So you can mark a known wall, and hear it beside a suspected doorway. In the first room above, the
line `cmllcv` clicks at the east wall, marks that, clicks at the doorway and compares the two. After
the two clicks, it prints these charts. Each column is the taller of that click's left and right
columns.

    The mark (room 1, facing east), then your last click (facing north).
           │█
           │█             ▇▄
           │█             ██▃▇▁▂        ▆█▁           ▃▃
    mark   │█    █▇█▅     ██████▅▅▂▄    ████▁▆█▆▅▃▃▆ ▅██▆▇▅▂▇  ▂▅ ▂ ▅▅▅▂▃▂▅▁
           │█
           │█
           │█                 ▂▃      ▃
    last   │█     ▂▂▁    ▄▅▃▁ ██▁   ▄▇█▅▅▄▄▄ ▃        ▄▃▅▄▂▂  ▂ ▁
    metres  0       2       4       6       8       10      12      14

Before a click in this room, all three say `You haven't clicked in this room.` Otherwise `versus`
with no mark says `You haven't marked a click.` Either saves nothing, and drops the rest of the line.

### Playing aloud

    out/exit-by-ear --play aplay

`--play PROGRAM` plays each sound once it's saved. PROGRAM is called the *player*. It's a name or a
path, and never a shell line, so to give a player options, name a script that does. Without `--play`,
no program is ever started.

- The sketch and the prompt don't wait for the sound to end.
- Two sounds never play at the same time. Those from one line, as in `crcrc`, play in turn: each is
  saved and printed after the one before has ended.
- A whole line that's already waiting when its prompt appears, whether typed ahead or piped in, waits
  its turn too, just as if its sounds were on the earlier line.
- A line that you finish after its prompt appears stops the playing sound at once, if it makes a sound
  of its own.
- However the game ends, it prints its score and lets the last sound finish. Ctrl-C stops both the
  game and the sound.
- Whatever a player starts, such as a background job or a sound server, counts as part of its sound,
  and is stopped with it.
- If the player can't start, or fails by itself, standard error says so and names it, by the next
  sound or the exit. The game goes on, and its exit code is unaffected.

### The limits of `--play`

Most people never meet these.

- A player's only argument is the sound file, with `./` in front if that could be mistaken for an
  option. It can't read your typing, and what it prints on standard output or standard error isn't
  shown.
- A player can't use the terminal, as for keyboard controls. One that tries may just hang. What it
  writes straight to the terminal does show.
- A line that arrives within 50 ms after its prompt may either wait its turn or stop the sound.
- No wait lasts over 8 seconds. The player is then stopped, and standard error says at once:
  `exit-by-ear: the player "./p" didn't finish within 8 seconds, so it was stopped`. The game goes on,
  and its exit code is unaffected. Being cut off by a later line, or by Ctrl-C, isn't reported.
- One kind of failure isn't reported, because it looks just like being stopped: a player dies of
  `kill -KILL` while its background job plays on, and that job is then stopped, as by a later line.
- No player outlives the game, with one exception. While a sound plays, the game has a helper process.
  If you end both with `kill -9`, what the player started, such as a script's background job, runs on.

## How it works

Rays from the mouth bounce around the room, and give each ear a response of two seconds at 44.1 kHz.
That's cut into partitions of 848 samples, which are transformed modulo 12,289 × 13,313 and kept until
you click somewhere else. A partition that's too loud for that modulus goes through in several layers.
Each click of a three-second train is convolved with them by overlap-save, and the exact sums are only
then scaled to 16 bits.

The work is shared among the cores. One position's rays can't be, so the other cores trace the
positions that you're likely to move to next. The sound is the same on any number of cores.

On four cores, a click takes about 2 ms on average, from the typed line to the saved file. A game of
clicks alone uses about 8 MB. With `mark` and `versus` it uses up to about 15 MB, and a session of
10,000 lines has reached 17 MB. `python3 bench/games.py out/exit-by-ear` times eight whole games.

## What's proved

These are proved of the code that runs, for every input. They don't rule out a failed check that stops
the game, and those checks are listed last. A *response* is the room's echoes at one place and heading.
The proofs about sound take a response as given, and end at the samples in memory.

**The sound**
- Before it's scaled, every sample equals the direct integer convolution of the clicks with the
  response, in both ears, across block boundaries and to the end of the tail (`Convolver.convolve`).
- No sum that's used wraps around the modulus, however loud the room is (`response_is_light`,
  `count_layers`).
- The whole sound is then scaled by one factor, on any number of cores (`Wav.record`). It never clips
  at any volume, and is turned down only as far as it must be to fit (`never_clips`).
- Unless a sound is turned down, its level is in proportion to the volume, apart from rounding
  (`playback.usual_scale`). A lower volume never makes any sample of a click's sound louder
  (`quieter_is_never_louder`).
- Each click makes such a sound from its own train of clicks (`Sonar.click`), at the volume that the
  game began with (`Game.new`, `Game.obey`).
- A click uses a response that was worked out for the room you're in, where you stand and the way you
  face, even if it was kept from earlier (`Game.obey`).

**Replaying and comparing**
- Each half of a comparison is exactly the first click of its train, convolved with the response of
  where that was made (`Sonar.last_half`, `Game.obey`). The mark's half comes first.
- Both halves play at the game's volume, unless either would clip. Then both are turned down by the
  same fraction, no further than needed (`comparison.record`).
- A replay's sound is the last click's. Only a click changes the last click, a new room has none, and
  only marking changes the mark (`Game.obey`).
- Replaying, marking and comparing never change your position, your score or a later click's sound
  (`Game.obey`).

**Other programs**
- Without `--play`, playing the game starts no program (`run_game` in src/main.stet).

**The rooms**
- Every invented room has an open doorway, and you start on its floor, never in the doorway
  (`invent_room`, `choose_start`).
- No room is too large for the code that traces its echoes (`Scene.new`).
- You're never inside a wall, and only a wall stops a step (`Visit.step`).
- Wherever you've wandered, there's a way out. Following it with the game's own turns and steps earns
  at least the minimum score, and leads to the next room or ends the game after the last
  (`Game.walk_out`).

**The map**
- A step adds its cell to your trail, and doesn't move your start (`Visit.step`).
- Each cell is drawn as two characters, from the start, the trail and the way out that the map is
  given. Except under your arrow, `S` marks that start, `o` every other cell of the trail, and `*` the
  way out, and no other cell has those marks (`floor_map.picture`).

The mathematics is in src/fourier.stet and src/passes.stet, and the longer lemmas are in src/proofs/.

## What's only tested

Tests check the following on chosen and random cases, but none of it is proved.

**The echoes**
- A response has the right echoes for the room's walls. They come at the right time and in the right
  ear, and the doorway leaves a gap, which shows in the sketch as the welcome says.
- The fast rays give the same response as the plain ones in src/plain_acoustics.tests.
- A response stores each echo that's added to it, keeps nothing from an earlier position, and is
  scaled no further down than it has to be.
- Kept transforms and responses are really reused, and a click is ready quickly.

**The saved sound**
- The right sound is saved, whole and with a standard WAV header. A failed save prints the score.
- The click itself has the right level, and each half of a comparison is 88,375 frames long.
- Some whole games print and save just what they did in earlier versions.

**The rooms, the map and the score**
- A doorway has its full width and is in the outer wall, the start is a real walk from it, and the way
  out is a shortest one.
- The map is given your true start, your whole trail and the way out from where you stand. Its walls,
  arrow and key are right, and its cells are put together in the right order.
- The minimum score is 10 points, and clicks, extra steps and bumps cost what this page says.

**Commands and options**
- What you type is read as the right commands. Their replies, sketches and charts are right.
- `--slow` and `--volume` reach the game, and the volume changes nothing that's printed and no score.
- `--play` and `--ears` change no score or sound.
- With `--play`, sounds take turns, failures and waits that run out are reported, and no player
  outlives the game, all as described above. That's tested in simulated time in
  src/end_to_end/aloud.tests, and with real processes in test/real_player.sh and test/terminal.py. It
  isn't tested with a sound card.

## What's checked as it runs

The game checks these as it goes, and a failure would stop it. No test has made one fail.
- An invented room has space for its pillars.
- No echo is absurdly early, late or loud.
- Each index, size and sum that isn't proved safe is in range. That includes the 32-bit totals of a
  block's layers. Loud bursts that overlap can overflow those, but the game's clicks never overlap.
