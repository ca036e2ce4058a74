# Reviews

## 2027-01-07, of 84ccb74: no bug found

### What I tried, on the built game
- 300 random five-room games against a separate model of the steps, bumps, scores and maps. Each was
  played twice, the second time at another volume and on 1 to 4 cores. The text was the same, the
  levels followed the volume, 1,865 replays matched byte for byte, and the halves and charts of 1,579
  comparisons matched their clicks. So did the given cases, and the ticket's table.
- A click to each side from every cell of 1,200 rooms, at each `--slow`: 381,168 clicks. None
  panicked, and every wall ahead had its spike in both ears. At the default `--slow`, every doorway's
  spike was lower than every wall's at that distance. In 7,500 rooms, every cell led to the doorway.
- Options at and past their limits. CRLF, bad UTF-8, a 50 MB line, two million steps, the game piped
  into itself, and closed, full or non-blocking streams.
- Saving to links, folders, pipes, devices and odd names, under a limit on file size, and to a file or
  folder that was spoiled or removed during the game.
- Players that are slow, missing or failing, or that detach, on a pseudo-terminal with Ctrl-C, Ctrl-D
  and other signals. 300 interrupts of a busy game each left a sound file of full length and printed
  no score. No player outlived a game. I had no sound card or real audio player.

### For the owner to decide
These are known gaps or fair choices, and not bugs, but a player could notice them.

1. **A player that uses the terminal hangs, and nothing says so.** With `--play` naming a script that
   begins `stty -echo < /dev/tty`, or that reads /dev/tty, the script gets no further. The game waits
   8 seconds at its end, and reports no failure. A player with keyboard controls might do this, and
   so make no sound. What a player writes to /dev/tty is also shown. Should such a player be reported?
2. **What a player starts counts as part of its sound.** With a script that runs `setsid sleep 12 &`
   and exits, `cc` takes 16 seconds, and the background job is killed each time. A player that starts
   a sound server or opens a window would lose it in the same way. Is that wanted?
3. **Near a wall, the volume doesn't scale the sound as the ticket says.** With `--seed 7 --slow 1`,
   type `ffffffffffffff`, `rr`, `ffffffffffffff` and `c` on four lines. The largest sample is 16,492
   at 50, and 32,767 at both 100 and 150. These are the open questions in NOTES.md. It's uncommon: of
   about 6,500 random sounds, none was turned down at 100, and 51 were at a higher volume.
4. **Typing ahead loses a sound.** Type `crc`, and then `rc` while the first click plays. That isn't
   cut off, but the second click is, after about 5 ms. A `q` also waits for all of the line's sounds.
   NOTES.md has this rule. Should a new line take over at once?
5. **A far doorway can look like a faint wall at `--slow 2` and `3` too,** though README.md warns only
   of `--slow 1`. From 6.5 m or more, its spike tied with the faintest wall's at that distance in 9 of
   2,476 views. With `--seed 6 --slow 3`, in room 5, facing south from 6.5 m, it's 15 eighths of a
   line tall, where most walls are about 19 and the faintest is 15. Should README.md say so?
