"""Writes and edits descriptions for the scripts. A position is a turn and a southwest corner, as in model.py."""
import re
from pathlib import Path

from model import meters


def example(name):
    return (Path(__file__).parent / f"../examples/{name}.hall").read_text(encoding="utf-8")


def at(turn, corner):
    return f"at {meters(corner.real)} {meters(corner.imag)} {turn}\n"


def with_fixed(text, name, positions):
    """Gives the named court an `at` line for each position."""
    heading = f"court {name}\n"
    assert heading in text, f"there's no court {name}"
    return text.replace(heading, heading + "".join(at(*position) for position in positions))


def with_none_fixed(text):
    return re.sub("^at .*\n", "", text, flags=re.MULTILINE)


def random_court(rng):
    x, y, start = rng.randint(2, 4), rng.randint(2, 4), rng.randrange(-180, 180, 15)
    return (
        f"rectangle 0 0 {rng.choice([6, 9, 9.02, 13])} {rng.choice([4, 6.1, 10])}\n"
        f"circle {x} {y} {rng.choice([0.45, 1.8])}\nline 0 1 {x} {y + 1}\n"
        f"arc {y} {x} {rng.choice([1.8, 2])} {start} {start + rng.randrange(15, 180, 15)}\n"
    )
