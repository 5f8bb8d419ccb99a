#!/usr/bin/env python3
"""Checks that copies of a dashed court are laid quickly.

The scripts run side by side, so this goes by processor time.
"""
import sys
from functools import partial

sys.dont_write_bytecode = True
from harness import check_drawn, seeds, summary_of

CORES = 4


def summary_within(seconds, text, *options):
    return summary_of(text, *options, cpu_seconds=CORES * seconds)


def handball(hall, count):
    text = f"hall {hall}\ncourt Handball\ncolor red\npriority 1\nmargin 1\ncount {count}\n"
    text += "rectangle 0 0 40 20\nline 20 0 20 20\nline 6 8.5 6 11.5\nline 34 8.5 34 11.5\nline 7 9.5 7 10.5\nline 33 9.5 33 10.5\n"
    for x, y, solid, dashed in (0, 11.5, 0, 0), (0, 8.5, 270, 290), (40, 11.5, 90, 110), (40, 8.5, 180, 180):
        text += f"arc {x} {y} 6 {solid} {solid + 90}\n"
        text += "".join(f"arc {x} {y} 9 {dashed + 1.91 * dash:.3f} {dashed + 1.91 * dash + 0.955:.3f}\n" for dash in range(37))
    return text + "".join(f"line {x} {8.55 + 0.3 * dash:.2f} {x} {8.7 + 0.3 * dash:.2f}\n" for x in (9, 31) for dash in range(10))


def dashed_line(start, end, count):
    points = [start + (end - start) * step / (2 * count) for step in range(2 * count)]
    return "".join(f"line {a.real:.3f} {a.imag:.3f} {b.real:.3f} {b.imag:.3f}\n" for a, b in zip(points[::2], points[1::2]))


# Each of these has about as many dashes as a handball court.
DASHES = [
    "".join(f"arc 9 9 8 {2 * dash} {2 * dash + 1}\n" for dash in range(180)),
    "".join(dashed_line(at, at + 18j, 45) + dashed_line(at * 1j, at * 1j + 18, 45) for at in (3, 15)),
    dashed_line(0, 18 + 9j, 90) + dashed_line(18j, 18, 90),
]


def hall_of_dashed_copies(rng, dashes):
    """The hall may be tight or roomy, the copies may touch, and the dashes may be too far apart to count as one line."""
    text = f"hall {rng.choice(['40 40', '80 21', '150 100'])}\nspacing {rng.choice([0.04, 0.3])}\n"
    text += f"court Dashed\ncolor red\npriority 1\nmargin 1\ncount {rng.randint(3, 4)}\nbetween {rng.choice([0, 0.1, 1])}\n"
    text += "rectangle 0 0 18 18\n" + dashes
    return text + rng.choice(["", "court Other\ncolor green\npriority 2\nmargin 1\nrectangle 0 0 16 9\n"])


assert summary_within(5, handball("46 44", 2)) == """\
The hall is 46 m from west to east and 44 m from south to north. Lengths are in meters.

Court       Color  Turned   West   South  Painted  Shared  Broken
Handball 1  red        0°  3.000   1.500  210.900   0.000   0.000
Handball 2  red        0°  3.000  22.500  210.900   0.000   0.000

Color  To paint
red     421.800
Total   421.800

No two courts run side by side within 0.3 m.
"""

assert summary_within(10, handball("86 46", 4)) == """\
The hall is 86 m from west to east and 46 m from south to north. Lengths are in meters.

Court       Color  Turned    West   South  Painted  Shared  Broken
Handball 1  red        0°   2.500   2.500  210.900   0.000   0.000
Handball 2  red        0°  43.500   2.500  210.900   0.000   0.000
Handball 3  red        0°   2.500  23.500  210.900   0.000   0.000
Handball 4  red        0°  43.500  23.500  210.900   0.000   0.000

Color  To paint
red     843.600
Total   843.600

No two courts run side by side within 0.3 m.
"""

for first, dashes in enumerate(DASHES):
    draw = partial(hall_of_dashed_copies, dashes=dashes)
    check_drawn(partial(summary_within, 2), draw, seeds(9)[first :: len(DASHES)], rounds=[5])
