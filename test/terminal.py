#!/usr/bin/env python3
# Plays the built program, $PROGRAM, on a real pseudo-terminal, since the simulated one never echoes.
import os
import pty
import signal

signal.alarm(60)
child, terminal = pty.fork()
if child == 0:
    os.execv(os.environ["PROGRAM"], ["ox-plows", "--seed", "1"])


def press(keys):
    """Types the keys, and returns all that's shown from then until the next prompt."""
    os.write(terminal, keys.encode())
    shown = b""
    while not shown.endswith(b"> "):
        shown += os.read(terminal, 4096)
    return shown.decode()


press("")
press("friend\r")
for keys, reply in [
    ("the ox plws\x1b[D\x1b[Do\r", "again> "),
    ("the ox plows\r", "Those don't match. Start again."),
    ("The ox plows.\r", "again> "),
    ("the ox plows\r", "A stone in 4 strips"),
]:
    shown = press(keys)
    assert reply in shown and "ox" not in shown, shown

# Commands are echoed again.
shown = press("reveal\r")
assert shown.startswith("reveal") and "The ox plows." in shown, shown

os.write(terminal, b"quit\r")
assert os.waitpid(child, 0)[1] == 0
