#!/usr/bin/env python3
"""Audits halls whose courts have copies, and checks where the copies stand."""
import itertools
import re
import sys

sys.dont_write_bytecode = True
from auditing import audit, saved
from descriptions import example
from harness import Coverage, check_drawn, positions_in, seeds

# Each of these has to be in the named file of some hall.
SIGNS = [
    ("taping-red.txt", r"Mini \d+ uses Mini \d+'s red line"),
    ("taping-red.txt", r"Mini \d+ uses Main's black line"),
    ("summary.txt", r"Mini \d+ and Mini \d+, for"),
    ("summary.txt", r"leaves Mini \d+ unpainted"),
    ("summary.txt", r"Mini 1 +red +(90|270)°"),
    ("plan.svg", r"<line"),
]
coverage = Coverage(*SIGNS)


def check_rows_and_columns(copies):
    positions = positions_in(saved("summary.txt"))
    turns = {positions[court.name][0] for court in copies}
    assert len(turns) == 1, f"{copies[0].name} and its fellows have different turns"
    for first, second in itertools.combinations(copies, 2):
        (low, high), (next_low, next_high) = first.outline(), second.outline()
        what = f"{first.name} and {second.name}"
        assert (low.imag, low.real) < (next_low.imag, next_low.real), f"{what} are out of order"
        assert low.real == next_low.real or max((next_low - high).real, (low - next_high).real) >= first.between, f"{what} are too close"
        assert low.imag == next_low.imag or (next_low - high).imag >= first.between, f"{what} are too close"


def audit_copies(text, *options):
    for copies in audit(text, *options).copies.values():
        check_rows_and_columns(copies)
    for name, pattern in SIGNS:
        coverage.note((name, pattern), len(re.findall(pattern, saved(name))))


def packed_hall(rng):
    """The copies have little or no room to spare, and may have to turn."""
    columns, rows, between = rng.randint(2, 4), rng.randint(1, 3), rng.choice([0, 0, 0.02, 0.2, 1])
    width, height = rng.sample([4, 3], 2)
    x, y = (round(count * (side + between) - between + rng.choice([0, 0.03, 0.7]), 3) for count, side in [(columns, width), (rows, height)])
    return (
        f"hall {x + 2:.3f} {y + 2:.3f}\n"
        f"court Mini\ncolor red\npriority {rng.randint(1, 2)}\nmargin 1\nbetween {between}\ncount {columns * rows - rng.randrange(rows)}\n"
        "rectangle 0 0 4 3\nline 0 0 2 3\narc 4 1.5 1 90 270\n"
        f"court Main\ncolor black\npriority 2\nmargin 1\nrectangle 0 0 {x} {y}\nline 0 0.02 {x} 0.04\nline {width} 0 {width} {y}\n"
        f"court Bow\ncolor {rng.choice(['red', 'green'])}\npriority {rng.randint(1, 3)}\nmargin 0.5\ncount {rng.randint(1, 3)}\n"
        f"arc 0 0 0.9 {rng.randrange(90)} {rng.randrange(100, 300)}\n"
    )


def vast_hall(rng):
    """The copies may be specks in the plan's small pictures, which may be thin strips themselves."""
    text = f"hall {rng.choice(['1000 1000', '300 6', '6 200', '60 34.5', '30 20'])}\n"
    for name in "ABCDEF"[: rng.randint(1, 6)]:
        text += f"court {name}\ncolor red\npriority 1\nmargin {rng.choice([0, 1])}\ncount {rng.choice([1, 2, 5, 12])}\n"
        text += rng.choice(["line 0 0 4 0\n", "circle 0 0 0.2\n", "rectangle 0 0 4 3\n"])
    return text


SEEDS = seeds(8)
audit_copies(example("four-court"), "--rounds", "3")
check_drawn(audit_copies, packed_hall, SEEDS, rounds=[0, 1, 2])
check_drawn(audit_copies, vast_hall, SEEDS, rounds=[0])
coverage.check()
