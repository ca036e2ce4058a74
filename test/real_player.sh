#!/bin/sh
# Runs the built program, $PROGRAM, with real processes as its player. It runs in an empty folder.
set -eu

# This player prints, tries to read the typing, and ignores every signal that it can. It leaves the
# playing to a background job, and notes if any earlier job is still there when it starts.
cat > 'my player' <<'END'
#!/bin/sh
trap '' INT TERM HUP
for job in $(cat jobs); do if kill -0 "$job"; then echo "$job" >> overlaps; fi; done
echo noise; echo noise >&2
cat >> stolen
before=$(cksum < "$1")
{ sleep "$LENGTH"; [ "$before" = "$(cksum < "$1")" ] && echo "$#:$1" >> finished; } &
echo $! >> jobs
END
chmod +x 'my player'

reset() { for file in jobs overlaps stolen finished; do : > $file; done; }
game() { "$PROGRAM" --seed 3 --play './my player' "$@" > out 2> errors; }

# Waits until this many one-click lines have started their sounds, and the next prompt is well past.
await_prompt() {
  for _ in $(seq 200); do
    if [ "$(wc -l < jobs)" -ge "$1" ] && [ "$(grep -c '> ' out)" -gt "$1" ]; then break; fi
    sleep 0.1
  done
  sleep 0.3
}

# Checks that this many sounds started, one at a time and unseen, and that none is left. A second
# argument is what standard error should say.
check() {
  [ "$(wc -l < jobs)" -eq "$1" ]
  [ -z "$(cat overlaps stolen)" ]
  [ "$(cat errors)" = "${2-}" ]
  if grep -q noise out; then exit 1; fi
  for job in $(cat jobs); do if kill -0 "$job" 2> /dev/null; then exit 1; fi; done
}

# One line's sounds all play to their end, from a file that doesn't change under them. More is typed
# than the game reads at once, so there's some for a player to steal.
reset
{ echo cmrcvp; yes l | head -n 100000; } | LENGTH=0.2 game --out=-x.wav
check 4
[ "$(grep -c -x -F '1:./-x.wav' finished)" -eq 4 ]

# So do those of lines that are piped in, or come from a file, even one that takes long to read.
reset
printf 'crc\nrc\n' | LENGTH=0.3 game
check 3
[ "$(wc -l < finished)" -eq 3 ]

reset
{ echo c; head -c 100000000 /dev/zero | tr '\0' ' '; printf 'c\nc'; } > moves
LENGTH=2 game < moves
check 3
[ "$(wc -l < finished)" -eq 3 ]

# Each line that comes after its prompt cuts the last sound off, and the game's end does so after
# 8 seconds. Only that is reported.
reset
start=$(date +%s)
for count in 1 2 3 4; do echo c; await_prompt $count; done | LENGTH=60 game
check 4 "exit-by-ear: the player \"./my player\" didn't finish within 8 seconds, so it was stopped"
[ $(($(date +%s) - start)) -le 20 ]
grep -q 'You scored' out

# Runs a game that gets a signal while it waits for a sound, and prints its exit code.
interrupt() {
  reset
  echo cc | LENGTH=60 timeout --foreground --preserve-status -s "$1" 3 \
    "$PROGRAM" --seed 3 --play './my player' > out 2> errors || echo $?
}

[ "$(interrupt INT)" -eq 130 ]
check 1

# Even a game that's killed takes its player with it.
[ "$(interrupt KILL)" -eq 137 ]
sleep 1
check 1

# A player that crashes is named, though the game's exit code stays 0.
printf '#!/bin/sh\nkill -KILL $$\n' > crasher
chmod +x crasher
echo c | "$PROGRAM" --play ./crasher > out 2> errors
[ "$(cat errors)" = 'exit-by-ear: the player "./crasher" was killed by signal 9' ]
