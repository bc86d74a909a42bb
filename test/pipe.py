#!/usr/bin/env python3
"""Puts a named pipe in the place of a saved plan, which no fake disk can, and checks that q asks
instead of waiting for a writer. $PROGRAM is the built program."""
import fcntl
import os
import pty
import select
import struct
import subprocess
import termios

keyboard, terminal = pty.openpty()
fcntl.ioctl(terminal, termios.TIOCSWINSZ, struct.pack("4H", 24, 80, 0, 0))
program = subprocess.Popen([os.environ["PROGRAM"], "piped.json"], stdin=terminal, stdout=terminal)


def type_and_wait_for(keys, word):
    os.write(keyboard, keys + b"\x0c")  # After Ctrl-L it draws every cell, and not just the new ones.
    drawn = b""
    while word not in drawn:
        assert select.select([keyboard], [], [], 20)[0], f"it didn't show {word}"
        drawn += os.read(keyboard, 4096)


try:
    type_and_wait_for(b"", b"photograph?")
    type_and_wait_for(b"640x480\rs", b"Saved")
    os.remove("piped.json")
    os.mkfifo("piped.json")
    type_and_wait_for(b"q", b"quit?")
    type_and_wait_for(b"n", b"\x1b[?1049l")  # It leaves the full screen.
    assert program.wait(20) == 0
finally:
    program.kill()
