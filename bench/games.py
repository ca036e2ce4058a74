#!/usr/bin/env python3
"""Times a built program on eight whole games, with 40 clicks in each room.

    python3 bench/games.py PROGRAM [--digest]

Like a listener, it sends a line only once it has seen the prompt. --digest also hashes all that the
program prints and every sound that it saves, so that two builds can be compared.
"""
import hashlib, os, random, subprocess, sys, tempfile, time

GAMES = [(seed, 4) for seed in range(101, 107)] + [(107, 1), (108, 1)]
program, wants_digest = os.path.abspath(sys.argv[1]), "--digest" in sys.argv


class Game:
    def __init__(self, seed, slow):
        command = [program, "--seed", str(seed), "--slow", str(slow)]
        pipe = subprocess.PIPE
        self.process = subprocess.Popen(command, stdin=pipe, stdout=pipe, bufsize=0)
        self.read_reply()

    def read_reply(self):
        text = b""
        while not text.endswith(b"> ") and (more := self.process.stdout.read(65536)):
            text += more
        return text

    def send(self, line):
        self.process.stdin.write(line + b"\n")
        return self.read_reply()

    def peak_kb(self):
        with open(f"/proc/{self.process.pid}/status") as status:
            return next(int(line.split()[1]) for line in status if line.startswith("VmHWM"))

    def end(self):
        self.process.communicate()


def plan_room(seed, room, rng):
    """Returns a room's lines, or none if they would lead out of it too soon."""
    game, lines = Game(seed, 4), []
    for _ in range(room):
        game.send(b"light")
    for _ in range(40):
        # After a bump, the listener steps the other way.
        for move in rng.choice([[b"l"], [b"r"], rng.choice([[b"f", b"b"]] * 3 + [[b"b", b"f"]]), []]):
            lines.append(move)
            reply = game.send(move)
            if b"Fresh air" in reply:
                return game.end()
            if b"Thud" not in reply:
                break
        lines.append(b"c")
    game.end()
    return lines


def plan_game(seed):
    rng, lines = random.Random(seed), []
    for room in range(5):
        while not (room_lines := plan_room(seed, room, rng)):
            pass
        lines += room_lines + [b"light"]
    return lines


with tempfile.TemporaryDirectory() as folder:
    os.chdir(folder)
    plans = [plan_game(seed) for seed, _ in GAMES]
    digest, peak, clicks = hashlib.sha256(), 0, 0
    start, cpu_start = time.perf_counter(), sum(os.times()[2:4])
    for (seed, slow), lines in zip(GAMES, plans):
        game = Game(seed, slow)
        for line in lines[:-1]:
            reply = game.send(line)
            clicks += b"You click" in reply
            if wants_digest:
                digest.update(reply + (open("echo.wav", "rb").read() if line == b"c" else b""))
        peak = max(peak, game.peak_kb())
        digest.update(game.send(lines[-1]))
        game.end()

    seconds, cpu = time.perf_counter() - start, sum(os.times()[2:4]) - cpu_start
    print(f"{clicks} clicks in {seconds:.2f} s, with {cpu:.2f} s of CPU and a peak of {peak} KB")
    if wants_digest:
        print(digest.hexdigest())
