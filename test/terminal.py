#!/usr/bin/env python3
"""Types at the built program, $PROGRAM, on a real terminal. It runs in an empty folder."""
import os
import pty
import select
import signal
import time
from pathlib import Path


class Game:
    """A game whose player is a shell script, and whose standard error is the file `errors`."""

    def __init__(self, player):
        Path("p").write_text("#!/bin/sh\n" + player)
        Path("p").chmod(0o755)
        self.screen = b""
        self.pid, self.terminal = pty.fork()
        if self.pid == 0:
            os.dup2(os.open("errors", os.O_WRONLY | os.O_CREAT | os.O_TRUNC), 2)
            os.execv(os.environ["PROGRAM"], ["exit-by-ear", "--seed", "3", "--play", "./p"])

    def type(self, line):
        os.write(self.terminal, line.encode() + b"\n")

    def wait_for(self, text, count=1):
        while self.screen.count(text.encode()) < count:
            assert select.select([self.terminal], [], [], 30)[0], f"no {text!r} in {self.screen}"
            self.screen += os.read(self.terminal, 65536)

    def quit(self):
        """Returns what the game wrote to standard error."""
        self.type("q")
        self.wait_for("You scored")
        assert os.waitpid(self.pid, 0)[1] == 0
        os.close(self.terminal)
        return Path("errors").read_text()


# A terminal hands over one line at a time, so one that's typed ahead isn't yet in the game's buffer.
game = Game("echo start >> log; sleep 1; echo end >> log")
game.type("crc")
game.wait_for("You click")
game.type("rc")
assert game.quit() == ""
assert Path("log").read_text().split() == ["start", "end"] * 3

# A player that uses the terminal is suspended, and never finishes.
game = Game("stty -echo < /dev/tty; touch played")
game.type("c")
errors = game.quit()
assert errors == 'exit-by-ear: the player "./p" didn\'t finish within 8 seconds, so it was stopped\n'
assert not Path("played").exists()

# A sound that ends while the game is suspended isn't reported, though the wait's time has passed.
game = Game("sleep 2")
game.type("cc")
game.wait_for("You click")
time.sleep(0.5)
os.kill(game.pid, signal.SIGSTOP)
time.sleep(8.5)
os.kill(game.pid, signal.SIGCONT)
assert game.quit() == ""
