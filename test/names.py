#!/usr/bin/env python3
"""Audits halls whose courts have long names, as audit.py does."""
import sys
from pathlib import Path

sys.dont_write_bytecode = True
from audit import audit

LONG_NAMES = ["Basketball (FIBA main competition court)", "Netball", "W" * 60, "Tennis", "Badminton (evening club, doubles and singles play)"]
audit(
    "hall 31 12\n"
    + "".join(
        f"court {name}\ncolor {color}\npriority {5 - index}\nmargin 1\nat {1 + 6 * index} 3\nrectangle 0 0 5 6\n"
        for index, (name, color) in enumerate(zip(LONG_NAMES, ["black", "red", "green", "yellow", "white"]))
    )
)
assert Path("plan/summary.txt").read_text(encoding="utf-8") == """\
The hall is 31 m from west to east and 12 m from south to north. Lengths are in meters.

Court                                                         Color   Turned    West  South  Painted  Shared  Broken
Basketball (FIBA main competition court)                      black       0°   1.000  3.000   22.000   0.000   0.000
Netball                                                       red         0°   7.000  3.000   22.000   0.000   0.000
WWWWWWWWWWWWWWWWWWWWWWWWWWWWWWWWWWWWWWWWWWWWWWWWWWWWWWWWWWWW  green       0°  13.000  3.000   22.000   0.000   0.000
Tennis                                                        yellow      0°  19.000  3.000   22.000   0.000   0.000
Badminton (evening club, doubles and singles play)            white       0°  25.000  3.000   22.000   0.000   0.000

Color   To paint
black     22.000
red       22.000
green     22.000
yellow    22.000
white     22.000
Total    110.000

No two courts run side by side within 0.3 m.
"""
