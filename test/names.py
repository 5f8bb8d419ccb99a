#!/usr/bin/env python3
"""Audits halls whose courts have long names."""
import sys

sys.dont_write_bytecode = True
from auditing import audit, saved
from harness import check_drawn, seeds

WORDS = ["and", "Doubler", "<group>", "WWWWWW", "mmm", "100%", "ШЩ", "羽毛球", "ünën", "W" * 45, "b" * 200]


def named_hall(rng):
    """The pictures may be thin strips, or have the numbers of copies beyond their walls."""
    text = f"hall {rng.choice(['1000 1000', '300 6', '6 200', '30 20'])}\n"
    for number in range(rng.randint(1, 11)):
        words = rng.choices(WORDS[: rng.choice([-2, -2, None])], k=rng.choice([1, 2, 3, 4, 5, 8, 30]))
        text += f"court {' '.join(words)} #{number}\ncolor red\npriority 1\nmargin 1\ncount {rng.choice([1, 1, 2, 12])}\ncircle 0 0 0.2\n"
    return text


LONG_NAMES = ["Basketball (FIBA main competition court)", "Netball", "W" * 60, "Tennis", "Badminton (evening club, doubles and singles play)"]
audit(
    "hall 31 12\n"
    + "".join(
        f"court {name}\ncolor {color}\npriority {5 - index}\nmargin 1\nat {1 + 6 * index} 3\nrectangle 0 0 5 6\n"
        for index, (name, color) in enumerate(zip(LONG_NAMES, ["black", "red", "green", "yellow", "white"]))
    )
)
assert saved("summary.txt") == """\
The hall is 31 m from west to east and 12 m from south to north. Lengths are in meters.

Court                                                         Color   Turned    West  South  Painted  Shared  Broken
Basketball (FIBA main competition court)                      black       0°   1.000  3.000   22.000   0.000   0.000
Netball                                                       red         0°   7.000  3.000   22.000   0.000   0.000
WWWWWWWWWWWWWWWWWWWWWWWWWWWWWWWWWWWWWWWWWWWWWWWWWWWWWWWWWWWW  green       0°  13.000  3.000   22.000   0.000   0.000
Tennis                                                        yellow      0°  19.000  3.000   22.000   0.000   0.000
Badminton (evening club, doubles and singles play)            white       0°  25.000  3.000   22.000   0.000   0.000

Color   To paint
black     22.000
red       22.000
green     22.000
yellow    22.000
white     22.000
Total    110.000

No two courts run side by side within 0.3 m.
"""

check_drawn(audit, named_hall, seeds(30), rounds=[0])
