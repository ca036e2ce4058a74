#!/bin/sh
# A seed and its commands give the same text and sound in every version of the game. Apart from the
# welcome and each sketch's last line, this is what the first version gave, which was written
# plainly.
set -eu

# Prints a game's text and its last sound, without the commands that have joined the list since.
transcript() { grep -v -e '^  p  replay ' -e '^  m  mark ' -e '^  v  versus ' out; cat echo.wav; }

# Prints a checksum of a game's text and its last sound. The lines lead up to walls, and back
# to earlier positions.
game_checksum() {
  {
    for _ in $(seq "$3"); do echo light; done
    printf '%s\n' c c rc lc lc fc bc rrc ffffffffffff c rc llllc fc rrrc ffffffffffff c
  } | "$PROGRAM" --seed "$1" --slow "$2" $volume > out
  transcript | cksum
}

for volume in '' '--volume 100'; do
  for room in 0 1 2 3 4; do
    for slow in 1 2 3 4; do game_checksum "$((room * 4 + slow))" "$slow" "$room"; done
  done | cksum > sum
  [ "$(cat sum)" = "2837143241 351" ]

  # This game ends where an echo is louder than the click, so the whole sound is turned down.
  turns='rc rc rc rc rc rc rc rc'
  printf '%s\n' ffffffffffffff $turns rr ffffffffffffff $turns |
    "$PROGRAM" --seed 7 --slow 1 $volume > out
  [ "$(transcript | cksum)" = "2878134266 895758" ]
done
