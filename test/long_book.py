#!/usr/bin/env python3
"""Proofreads a book of a million words with the built program, $PROGRAM, in two sittings."""
import fcntl
import os
import pty
import random
import select
import struct
import subprocess
import termios


def start():
    keyboard, terminal = pty.openpty()
    fcntl.ioctl(terminal, termios.TIOCSWINSZ, struct.pack("4H", 24, 80, 0, 0))
    command = [os.environ["PROGRAM"], "scans/book.txt", "--words", "words.txt"]
    program = subprocess.Popen(command, stdin=terminal, stdout=terminal)
    os.close(terminal)
    return program, keyboard


def read(keyboard):
    assert select.select([keyboard], [], [], 60)[0], "the program has stopped drawing"
    try:
        return os.read(keyboard, 65536)
    except OSError:
        return b""  # On Linux, this is how a read says that the program has closed the terminal.


def press(keyboard, keys, expected):
    os.write(keyboard, keys)
    drawn = b""
    while expected not in drawn:
        output = read(keyboard)
        assert output, f"it ended without showing {expected}: {drawn[-500:]}"
        drawn += output


def finish(program, keyboard, keys):
    os.write(keyboard, keys)
    while read(keyboard):
        pass
    assert program.wait() == 0


random.seed(1)
names = ["".join(random.choices("aeiouzxjpkw", k=9)) for _ in range(200_000)]
lines = [f"The rnill  of {random.choice(names)} stood by the river in 1791.\r\n" for _ in range(100_000)]
book = "".join(lines).encode() + b"\xff no final line break"
os.mkdir("scans")
with open("scans/book.txt", "wb") as file:
    file.write(book)
with open("words.txt", "w") as file:
    file.write("\n".join(names))

program, keyboard = start()
press(keyboard, b"", b"100,000")
press(keyboard, b"\r", b"99,999 more")
finish(program, keyboard, b"aqn")
assert not os.path.exists("scans/book.corrected.txt")

program, keyboard = start()
press(keyboard, b"", b"Resumed")
finish(program, keyboard, b"sq")
with open("scans/book.corrected.txt", "rb") as file:
    assert file.read() == book.replace(b"rnill", b"mill")
with open("scans/book.txt", "rb") as file:
    assert file.read() == book
assert sorted(os.listdir("scans")) == ["book.corrected.txt", "book.corrected.txt.progress", "book.txt"]
