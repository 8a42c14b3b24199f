"""Types into the built program, $PROGRAM, on a terminal of its own."""
import fcntl
import os
import pty
import select
import struct
import subprocess
import termios


def start(*arguments):
    keyboard, terminal = pty.openpty()
    fcntl.ioctl(terminal, termios.TIOCSWINSZ, struct.pack("4H", 24, 80, 0, 0))
    command = [os.environ["PROGRAM"], *arguments]
    program = subprocess.Popen(command, stdin=terminal, stdout=terminal)
    os.close(terminal)
    return program, keyboard


def read(keyboard):
    assert select.select([keyboard], [], [], 60)[0], "the program has stopped drawing"
    try:
        return os.read(keyboard, 65536)
    except OSError:
        return b""  # On Linux, this is how a read says that the program has closed the terminal.


def press(keyboard, keys, expected):
    os.write(keyboard, keys)
    drawn = b""
    while expected not in drawn:
        output = read(keyboard)
        assert output, f"it ended without showing {expected}: {drawn[-500:]}"
        drawn += output


def finish(program, keyboard, keys):
    os.write(keyboard, keys)
    while read(keyboard):
        pass
    assert program.wait() == 0
