#!/bin/sh
# Plays the built program, $PROGRAM, and checks what it saves. It runs in an empty folder.
set -eu

printf 'c\nq\n' | "$PROGRAM" --seed 7 > out
grep -q 'You click, facing west' out
grep -q 'You scored 0 of 500' out
[ "$(head -c 4 echo.wav)" = RIFF ]
[ "$(wc -c < echo.wav)" -eq 882040 ]

# A seed repeats a game, down to its sound.
printf 'c\n' | "$PROGRAM" --seed 7 --out again.wav > out
cmp echo.wav again.wav

# A new sound keeps the file's permissions, and doesn't disturb a player that has the last one open.
chmod 640 echo.wav
exec 3< echo.wav
printf 'rc\n' | "$PROGRAM" --seed 7 > out
cmp again.wav - <&3
if cmp -s again.wav echo.wav; then exit 1; fi
[ -n "$(find echo.wav -perm 640)" ]

# Without --play, input that can't be read ends the game with no score, unlike a failed save.
"$PROGRAM" --seed 7 < . > out 2> errors || echo $? > code
[ "$(cat code)" -eq 1 ]
grep -q 'standard input' errors
if grep -q 'You scored' out; then exit 1; fi

# With --play, it ends with the score, as it does however else it ends.
"$PROGRAM" --seed 7 --play true < . > out 2> errors || echo $? > code_aloud
[ "$(cat code_aloud)" -eq 1 ]
grep -q 'standard input' errors
grep -q 'You scored 0 of 500' out

# A hundred clicks in the largest room, each from a new position, take under a second. The limit
# leaves room for a slow machine.
{
  printf 'light\nlight\nlight\nlight\n'
  for _ in $(seq 100); do echo rc; done
} > moves
start=$(date +%s)
"$PROGRAM" --seed 7 --slow 1 < moves > out
[ $(($(date +%s) - start)) -le 20 ]
[ "$(grep -c 'You click' out)" -eq 100 ]
