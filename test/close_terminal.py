#!/usr/bin/env python3
# Closes the terminal of the built program, PROGRAM, in mid-drive, and checks that the drive is kept.
import fcntl
import json
import os
import pty
import signal
import struct
import termios

child, terminal = pty.fork()
if child == 0:
    fcntl.ioctl(0, termios.TIOCSWINSZ, struct.pack("HHHH", 24, 80, 0, 0))
    os.execv(os.environ["PROGRAM"], ["road-train", "--logbook", "logbook"])

signal.alarm(30)


def wait_for(text):
    output = b""
    while text not in output:
        output += os.read(terminal, 65536)


wait_for(b"Roadhouse")
os.write(terminal, b"s\rw")
wait_for(b"SCRAPE")
os.close(terminal)
os.waitpid(child, 0)

with open("logbook") as logbook:
    assert json.load(logbook)["waiting"]["depot"] == "Wool Shed"
