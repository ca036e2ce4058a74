# Reviews

## 2027-01-07, of 84ccb74: no bug found

### What I tried, on the built game
- 300 random five-room games against a separate model of the steps, bumps, scores and maps. Each was
  played twice, the second time at another volume and on 1 to 4 cores. The text was the same, the
  levels followed the volume, 1,865 replays matched byte for byte, and the halves and charts of 1,579
  comparisons matched their clicks. So did the given cases, and the ticket's table.
- A click to each side from every cell of 1,200 rooms, at each `--slow`: 381,168 clicks. None
  panicked, and every wall ahead had its spike in both ears. At the default `--slow`, every doorway's
  spike was lower than every wall's at that distance. In 7,500 rooms, every cell led to the doorway.
- Options at and past their limits. CRLF, bad UTF-8, a 50 MB line, two million steps, the game piped
  into itself, and closed, full or non-blocking streams.
- Saving to links, folders, pipes, devices and odd names, under a limit on file size, and to a file or
  folder that was spoiled or removed during the game.
- Players that are slow, missing or failing, or that detach, on a pseudo-terminal with Ctrl-C, Ctrl-D
  and other signals. 300 interrupts of a busy game each left a sound file of full length and printed
  no score. No player outlived a game. I had no sound card or real audio player.

### For the owner to decide
These are known gaps or fair choices, and not bugs, but a player could notice them.

1. **A player that uses the terminal hangs, and nothing says so.** With `--play` naming a script that
   begins `stty -echo < /dev/tty`, or that reads /dev/tty, the script gets no further. The game waits
   8 seconds at its end, and reports no failure. A player with keyboard controls might do this, and
   so make no sound. What a player writes to /dev/tty is also shown. Should such a player be reported?
2. **What a player starts counts as part of its sound.** With a script that runs `setsid sleep 12 &`
   and exits, `cc` takes 16 seconds, and the background job is killed each time. A player that starts
   a sound server or opens a window would lose it in the same way. Is that wanted?
3. **Near a wall, the volume doesn't scale the sound as the ticket says.** With `--seed 7 --slow 1`,
   type `ffffffffffffff`, `rr`, `ffffffffffffff` and `c` on four lines. The largest sample is 16,492
   at 50, and 32,767 at both 100 and 150. These are the open questions in NOTES.md. It's uncommon: of
   about 6,500 random sounds, none was turned down at 100, and 51 were at a higher volume.
4. **Typing ahead loses a sound.** Type `crc`, and then `rc` while the first click plays. That isn't
   cut off, but the second click is, after about 5 ms. A `q` also waits for all of the line's sounds.
   NOTES.md has this rule. Should a new line take over at once?
5. **A far doorway can look like a faint wall at `--slow 2` and `3` too,** though README.md warns only
   of `--slow 1`. From 6.5 m or more, its spike tied with the faintest wall's at that distance in 9 of
   2,476 views. With `--seed 6 --slow 3`, in room 5, facing south from 6.5 m, it's 15 eighths of a
   line tall, where most walls are about 19 and the faintest is 15. Should README.md say so?

## 2027-01-07, a second review, of adf5778: no bug found

### What I tried, where the first review didn't look
- All eight headings from every cell of 125 rooms, through a caller that isn't committed. In all
  79,344 positions, the fast rays gave the plain ones' taps.
- 400 saved clicks and 400 comparisons, at random rooms, `--slow` and volumes, against a separate
  convolution of the plain rays' taps in unlimited integers. Every sample matched, even in the four
  cases that were turned down.
- 30,000 saved clicks at any heading, against the map alone. Each ear's first echo came from the
  nearest wall's distance. Where one wall was nearest, it was sooner and louder on its own side.
- 1 to 256 cores, valgrind's processor, and a release build. The text and sound were the same.
- 245 games with a system call made to fail, as on a full, broken or limited disk. The sound file was
  always whole, and each failed save was reported, with the score.
- Six games saving to one file at once, directly and through a link. Paths such as `notes/.`, `..`
  after a link, and a folder that was renamed during the game.
- Sessions of 10,000 lines, with and without players. No files or processes piled up. Memory peaked
  at 14 to 17 MB with `mark` and `versus`, so README.md's 8 MB is for clicks alone.
- Ctrl-Z, `bg`, `fg`, Ctrl-S and a closed terminal, under a shell. What a player inherits, and about
  twenty odd or broken players. I too had no sound card or real audio player.

### For the owner to decide
The five above are still open. These three are rare, and I don't count them as bugs.

6. **Two games in one folder can play each other's sound, without warning.** Both save to echo.wav.
   Run `echo c | exit-by-ear --seed 3 --play ./late`, where that script sleeps for half a second
   before it reads the file, and meanwhile run `echo c | exit-by-ear --seed 7`. The first game's
   player gets the second game's room. `--out` avoids it. Should README.md say so?
7. **Killing the game's helper too lets a script's sound outlive the game.** While a sound plays,
   `pidof` with the game's full path lists two processes. After `kill -9` of both, the script was
   gone, but the `sleep 3` that it had started ran on. A plain `kill` of both, or `kill -9` of the
   game alone, left nothing. README.md says that no player outlives the game. Is this exception fine?
8. **One kind of failed player isn't reported.** With a script that runs `sleep 3 &` and then
   `kill -KILL $$`, type `c`, and `c` again within those 3 seconds. Only the second failure is
   reported. Both are if it ends with `exit 3` or `kill -SEGV $$`. Does that matter?
