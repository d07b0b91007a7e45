#!/usr/bin/env python3
"""Opens a far larger decision than a team would make in $PROGRAM, edits it and checks the record.

Usage: large.py [CRITERIA [DESIGNS]]
"""
import fcntl
import json
import math
import os
import pty
import random
import signal
import struct
import subprocess
import sys
import termios
import time

criteria = int(sys.argv[1]) if len(sys.argv) > 1 else 100
designs = int(sys.argv[2]) if len(sys.argv) > 2 else 100
signal.alarm(120)

# Random answers to every pair make for thousands of circles and disagreements.
random.seed(1)
strengths = [[random.randint(-8, 8) for _ in range(at)] for at in range(criteria)]
scores = [[sorted(random.choices(range(1, 10), k=2)) for _ in range(criteria)] for _ in range(designs)]
decision = {
    "title": "Large",
    "criteria": [
        {"name": f"C{at}", "against": [f"{s + 1}" if s >= 0 else f"1/{1 - s}" for s in row]}
        for at, row in enumerate(strengths)
    ],
    "designs": [
        {"name": f"D{at}", "scores": [{"low": low, "high": high} for low, high in row]}
        for at, row in enumerate(scores)
    ],
}
with open("large.md", "w") as file:
    file.write(f"# Large\n```scorecard\n{json.dumps(decision)}\n```\n")

keyboard, terminal = pty.openpty()
fcntl.ioctl(terminal, termios.TIOCSWINSZ, struct.pack("4H", 24, 80, 0, 0))
program = subprocess.Popen([os.environ["PROGRAM"], "large.md"], stdin=terminal, stdout=terminal)
os.close(terminal)


def press(keys, expected):
    started = time.monotonic()
    os.write(keyboard, keys.encode())
    output = b""
    while expected.encode() not in output:
        output += os.read(keyboard, 65536)
    print(f"{time.monotonic() - started:.3f} s until {expected!r}")


press("", "matters")
press("\t", "answered")
press("\t", "circular")
press("\t", "worst")
press("?", "[1–9]")
scores[0][0] = [1, 9]
press("\t", "wins")
os.write(keyboard, b"q")
try:
    while os.read(keyboard, 65536):
        pass
except OSError:
    pass  # On Linux, this is how a read says that the program has closed the terminal.
assert program.wait() == 0

# With every pair answered, the weights are geometric means.
logs = [0.0] * criteria
for first, row in enumerate(strengths):
    for second, strength in enumerate(row):
        log = math.copysign(math.log(abs(strength) + 1), strength)
        logs[first] += log / criteria
        logs[second] -= log / criteria
totals = [sum(math.exp(log) * sum(ends) for log, ends in zip(logs, row)) for row in scores]
with open("large.md", encoding="utf-8") as file:
    assert f"**D{totals.index(max(totals))} wins.**" in file.read()
