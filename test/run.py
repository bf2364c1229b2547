#!/usr/bin/env python3
"""Plays the built program, PROGRAM, on a pseudo-terminal.

It takes an offer, buys a crate while the clock runs in real time, and then sits out the rest of the
week.
"""
import fcntl
import os
import pty
import re
import select
import struct
import subprocess
import termios

keyboard, terminal = pty.openpty()
fcntl.ioctl(terminal, termios.TIOCSWINSZ, struct.pack("HHHH", 24, 80, 0, 0))
game = subprocess.Popen(
    [os.environ["PROGRAM"], "--seed", "3"],
    stdin=terminal,
    stdout=terminal,
    stderr=terminal,
    env={**os.environ, "TERM": "xterm-256color"},
    start_new_session=True,
)
output = b""


def wait_for(pattern):
    """Reads until the output, without its escape sequences, matches the pattern."""
    global output
    while True:
        text = re.sub(r"\x1b\[[0-9;?]*[a-zA-Z]", "", output.decode(errors="ignore"))
        if found := re.search(pattern, text):
            return found
        assert select.select([keyboard], [], [], 20)[0], f"it never showed {pattern}"
        output += os.read(keyboard, 1 << 16)


try:
    wait_for("D A W N")
    os.write(keyboard, b"\r\r")
    wait_for("Enter does nothing")
    os.write(keyboard, b"1\r")
    wait_for("SPACE buys at £63")
    os.write(keyboard, b" ")

    sale = wait_for(r"SOLD to you, £(\d+)\D")
    offers = re.findall(r"SPACE buys at £(\d+)", sale.string[: sale.start()])
    assert sale[1] == offers[-1], f"paid £{sale[1]} after the offers {offers}"

    # X declines the offers, S ends a lot, and Enter moves on from every other screen.
    os.write(keyboard, b"xs\r" * 120)

    # The 12 kg of mackerel sell over two days, at £3 a kilo. The order for turbot is missed on the
    # second, and forfeits its £6 bonus.
    wait_for(rf"You came with £155, and leave with £{155 - int(sale[1]) + 36 - 6}\.")
    os.write(keyboard, b"q")

    # It can't end while the terminal's buffer is full.
    while game.poll() is None and select.select([keyboard], [], [], 1)[0]:
        os.read(keyboard, 1 << 16)
    assert game.wait(timeout=20) == 0
finally:
    game.kill()
