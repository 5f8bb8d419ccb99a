#!/usr/bin/env python3
"""Audits halls with fixed courts, and checks that each is in place or rightly refused.

To try more halls than usual, give it a number.
"""
import itertools
import os
import random
import re
import subprocess
import sys
from pathlib import Path

sys.dont_write_bytecode = True
from auditing import audit
from descriptions import at, example, random_court, with_fixed, with_none_fixed
from model import meters, mm, read_description

# Each of these has to happen to some hall, so that no check goes unused.
unseen = {"a plan", "a wall", "two turns", "too close"}


def positions():
    """The turn and corner of each row of the summary."""
    table = Path("plan/summary.txt").read_text(encoding="utf-8").split("\n\n")[1]
    rows = [re.split(r"  +", row) for row in table.splitlines()[1:]]
    return {name: (int(turn.rstrip("°")), complex(mm(west), mm(south))) for name, _, turn, west, south, *_ in rows}


def broken_rule(hall, copies):
    """Puts a court's copies where they're fixed, and says what's wrong with that."""
    if not copies[0].fixed_at:
        return None
    for court, position in zip(copies, copies[0].fixed_at, strict=True):
        court.place(*position)
        low, high = court.outline()
        if min(low.real, low.imag, (hall.size - high).real, (hall.size - high).imag) < max(court.margin, hall.width / 2):
            return "a wall"
    if len({turn for turn, _ in copies[0].fixed_at}) > 1:
        return "two turns"
    for first, second in itertools.combinations(copies, 2):
        (low, high), (other_low, other_high) = first.outline(), second.outline()
        in_line = [axis(low) == axis(other_low) for axis in (lambda point: point.real, lambda point: point.imag)]
        gaps = [max((other_low - high).real, (low - other_high).real), max((other_low - high).imag, (low - other_high).imag)]
        if all(in_line) or any(gap < first.between and not is_in_line for gap, is_in_line in zip(gaps, in_line)):
            return "too close"


def audit_fixed(text, rounds):
    hall = read_description(text)
    for name, copies in hall.copies.items():
        if rule := broken_rule(hall, copies):
            Path("hall").write_text(text)
            run = subprocess.run([os.environ["PROGRAM"], "hall", "--out", "refused"], capture_output=True, text=True)
            assert (run.returncode, run.stdout) == (1, "") and name in run.stderr, f"{name} isn't refused for {rule}"
            assert not Path("refused").exists()
            unseen.discard(rule)
            return

    audit(text, "--rounds", str(rounds))
    unseen.discard("a plan")
    found = positions()
    for name, copies in hall.copies.items():
        wanted = sorted(copies[0].fixed_at, key=lambda position: (position[1].imag, position[1].real))
        assert not wanted or [found[court.name] for court in copies] == wanted, f"{name} has moved"


def check_copied_plan(text):
    """Fixing every court where a plan has it gives that plan again."""
    hall = audit(text, "--rounds", "0")
    files, found = {path: path.read_bytes() for path in Path("plan").iterdir()}, positions()
    for name, copies in hall.copies.items():
        text = with_fixed(text, name, [found[court.name] for court in reversed(copies)])
    audit_fixed(text, 100)
    assert files == {path: path.read_bytes() for path in Path("plan").iterdir()}, "the copied plan differs"


def careless_hall(rng):
    """Most courts are fixed, on or just beside each other's lines, as the search would never lay them."""
    text = f"hall 19 18\nline-width {rng.choice([0.02, 0.05, 0.075])}\n"
    for number in range(4):
        color = rng.choice(["black", "red", "green"])
        text += f"court Court {number}\ncolor {color}\npriority {rng.randint(1, 3)}\nmargin {rng.choice([0, 1])}\n"
        if rng.random() < 0.75:
            text += at(rng.choice([0, 0, 90, 180, 270]), complex(*(2000 + rng.choice([0, 0, 1, 30, 200, 1000]) for _ in "xy")))
        text += random_court(rng)
    return text


def borderline_hall(rng):
    """The fixed copies are against the walls and each other, and one may be a little out."""
    count, between, turn = rng.randint(2, 6), rng.choice([0, 200, 1000]), rng.choice([0, 90, 180, 270])
    side = 3000 + between
    cells = [[turn, complex(1000 + x * side, 1000 + y * side)] for x, y in rng.sample([(x, y) for x in range(3) for y in range(2)], count)]
    slip = rng.randrange(4)
    cells[0][0] = (turn + 180) % 360 if slip == 0 else turn
    cells[0][1] += rng.choice([1, -1, 1j, -1j]) if slip == 1 else 0
    return (
        f"hall {meters(3 * side - between + 2000)} {meters(2 * side - between + 2000)}\n"
        f"court Bow\ncolor red\npriority {rng.randint(1, 3)}\nmargin 0.5\ncount {rng.randint(1, 3)}\narc 0 0 0.9 10 200\nline 0 0 2 0\n"
        f"court Mini\ncolor green\npriority 2\nmargin 1\nbetween {meters(between)}\ncount {count}\n"
        + "".join(at(*cell) for cell in cells)
        + "rectangle -1 2 2 5\narc 2 3.5 1 90 270\n"
    )


check_copied_plan(example("four-court"))
for seed in range(int(sys.argv[1]) if sys.argv[1:] else 16):
    try:
        audit_fixed(careless_hall(random.Random(seed)), seed % 3)
        audit_fixed(borderline_hall(random.Random(seed)), seed % 3)
        if seed % 4 == 0:
            check_copied_plan(with_none_fixed(careless_hall(random.Random(seed))))
    except Exception:
        print(f"with seed {seed}:\n{Path('hall').read_text()}", file=sys.stderr)
        raise

assert not unseen, f"some kind of case never came up: {unseen}"
