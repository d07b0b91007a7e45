#!/usr/bin/env python3
"""Opens a far larger decision than a team would make in $PROGRAM, edits it and checks the record.

It does so with nobody named, and then with several people, first for random answers and then for
ones that are consistent enough.

Usage: large.py [CRITERIA [DESIGNS [PEOPLE]]]
"""
import fcntl
import json
import math
import os
import pty
import random
import signal
import struct
import subprocess
import sys
import termios
import time

criteria = int(sys.argv[1]) if len(sys.argv) > 1 else 100
designs = int(sys.argv[2]) if len(sys.argv) > 2 else 100
people = int(sys.argv[3]) if len(sys.argv) > 3 else 8
signal.alarm(120)
random.seed(1)


def random_answers():
    """Random answers to every pair make for thousands of circles and disagreements."""
    strengths = [[random.randint(-8, 8) for _ in range(at)] for at in range(criteria)]
    scores = [[sorted(random.choices(range(1, 10), k=2)) for _ in range(criteria)] for _ in range(designs)]
    return strengths, scores


def careful_answers():
    """One answer is exactly 2 times off, which takes the most work to judge."""
    sizes = [1, 2] + random.choices([1, 2, 4, 8], k=criteria - 2)
    strengths = [
        [size // other - 1 if size >= other else 1 - other // size for other in sizes[:at]]
        for at, size in enumerate(sizes)
    ]
    strengths[1][0] = 3
    return strengths, random_answers()[1]


def encoded(team):
    against = [[[f"{s + 1}" if s >= 0 else f"1/{1 - s}" for s in row] for row in own] for own, _ in team]
    scores = [[[{"low": low, "high": high} for low, high in row] for row in own] for _, own in team]
    if len(team) == 1:
        return {
            "title": "Large",
            "criteria": [{"name": f"C{at}", "against": row} for at, row in enumerate(against[0])],
            "designs": [{"name": f"D{at}", "scores": row} for at, row in enumerate(scores[0])],
        }
    return {
        "stet_version": 2,
        "title": "Large",
        "criteria": [f"C{at}" for at in range(criteria)],
        "designs": [f"D{at}" for at in range(designs)],
        "people": [f"P{at}" for at in range(len(team))],
        "answers": [{"against": ratios, "scores": rows} for ratios, rows in zip(against, scores)],
    }


def winner(team):
    """With every pair answered by everyone, the weights are geometric means."""
    logs = [0.0] * criteria
    for strengths, _ in team:
        for first, row in enumerate(strengths):
            for second, strength in enumerate(row):
                log = math.copysign(math.log(abs(strength) + 1), strength) / len(team)
                logs[first] += log / criteria
                logs[second] -= log / criteria
    totals = [
        sum(math.exp(log) * sum(ends) for _, scores in team for log, ends in zip(logs, scores[design]))
        for design in range(designs)
    ]
    return f"D{totals.index(max(totals))}"


def start():
    keyboard, terminal = pty.openpty()
    fcntl.ioctl(terminal, termios.TIOCSWINSZ, struct.pack("4H", 24, 80, 0, 0))
    program = subprocess.Popen([os.environ["PROGRAM"], "large.md"], stdin=terminal, stdout=terminal)
    os.close(terminal)
    return program, keyboard


def finish(program, keyboard):
    os.write(keyboard, b"q")
    try:
        while os.read(keyboard, 65536):
            pass
    except OSError:
        pass  # On Linux, this is how a read says that the program has closed the terminal.
    assert program.wait() == 0


def check(team, is_careful=False):
    team[0][1][0][0] = [5, 5]  # The edit below has to change it.
    with open("large.md", "w") as file:
        file.write(f"# Large\n```scorecard\n{json.dumps(encoded(team))}\n```\n")

    program, keyboard = start()

    def press(keys, expected):
        started = time.monotonic()
        os.write(keyboard, keys.encode())
        output = b""
        while expected.encode() not in output:
            output += os.read(keyboard, 65536)
        print(f"{time.monotonic() - started:.3f} s until {expected!r}")
        return output

    first_question = "answering?" if len(team) > 1 else "matters"
    assert b"rewrites" in press("", first_question)  # The file has no report yet.
    if len(team) > 1:
        press("\r", "matters")
    press("\t", "answered")
    press("\t", "enough." if is_careful else "circular")
    press("\t", "worst")
    press("4-10", "again.")
    press("\r", "worst")
    team[0][1][0][0] = [1, 9]
    press("?", "[1–9]")
    press("\t", "wins")
    finish(program, keyboard)

    program, keyboard = start()
    assert b"rewrites" not in press("", first_question)
    finish(program, keyboard)

    with open("large.md", encoding="utf-8") as file:
        record = file.read()
    assert f"**{winner(team)} wins.**" in record
    assert record.count("These answers are consistent enough.") == (len(team) if is_careful else 0)
    if len(team) > 1:
        assert all(f"- P{at}: {winner([own])} wins." in record for at, own in enumerate(team))


check([random_answers()])
check([random_answers() for _ in range(people)])
check([careful_answers()], is_careful=True)
check([careful_answers() for _ in range(people)], is_careful=True)
