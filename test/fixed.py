#!/usr/bin/env python3
"""Audits halls with fixed courts, and checks that each is in place or rightly refused."""
import itertools
import sys
from pathlib import Path

sys.dont_write_bytecode = True
from auditing import audit, saved
from descriptions import at, example, random_court, with_fixed, with_none_fixed
from harness import Coverage, check_drawn, positions_in, run, seeds
from model import meters, read_description

coverage = Coverage("a plan", "a wall", "two turns", "too close")


def broken_rule(hall, copies):
    """Puts a court's copies where they're fixed, and says what's wrong with that."""
    if not copies[0].fixed_at:
        return None
    for court, position in zip(copies, copies[0].fixed_at, strict=True):
        court.place(*position)
        low, high = court.outline()
        if min(low.real, low.imag, (hall.size - high).real, (hall.size - high).imag) < max(court.margin, hall.width / 2):
            return "a wall"
    if len({turn for turn, _ in copies[0].fixed_at}) > 1:
        return "two turns"
    for first, second in itertools.combinations(copies, 2):
        (low, high), (other_low, other_high) = first.outline(), second.outline()
        in_line = [axis(low) == axis(other_low) for axis in (lambda point: point.real, lambda point: point.imag)]
        gaps = [max((other_low - high).real, (low - other_high).real), max((other_low - high).imag, (low - other_high).imag)]
        if all(in_line) or any(gap < first.between and not is_in_line for gap, is_in_line in zip(gaps, in_line)):
            return "too close"


def audit_fixed(text, *options):
    hall = read_description(text)
    for name, copies in hall.copies.items():
        if rule := broken_rule(hall, copies):
            result = run(text, "--out", "refused")
            assert (result.returncode, result.stdout) == (1, "") and name in result.stderr, f"{name} isn't refused for {rule}"
            assert not Path("refused").exists()
            coverage.note(rule)
            return

    audit(text, *options)
    coverage.note("a plan")
    found = positions_in(saved("summary.txt"))
    for name, copies in hall.copies.items():
        wanted = sorted(copies[0].fixed_at, key=lambda position: (position[1].imag, position[1].real))
        assert not wanted or [found[court.name] for court in copies] == wanted, f"{name} has moved"


def check_copied_plan(text, *options):
    """Fixing every court where a plan has it gives that plan again."""
    hall = audit(text, *options)
    files, found = {path: path.read_bytes() for path in Path("plan").iterdir()}, positions_in(saved("summary.txt"))
    for name, copies in hall.copies.items():
        text = with_fixed(text, name, [found[court.name] for court in reversed(copies)])
    audit_fixed(text, "--rounds", "100")
    assert files == {path: path.read_bytes() for path in Path("plan").iterdir()}, "the copied plan differs"


def careless_hall(rng):
    """Most courts are fixed, on or just beside each other's lines, as the search would never lay them."""
    text = f"hall 19 18\nline-width {rng.choice([0.02, 0.05, 0.075])}\n"
    for number in range(4):
        color = rng.choice(["black", "red", "green"])
        text += f"court Court {number}\ncolor {color}\npriority {rng.randint(1, 3)}\nmargin {rng.choice([0, 1])}\n"
        if rng.random() < 0.75:
            text += at(rng.choice([0, 0, 90, 180, 270]), complex(*(2000 + rng.choice([0, 0, 1, 30, 200, 1000]) for _ in "xy")))
        text += random_court(rng)
    return text


def borderline_hall(rng):
    """The fixed copies are against the walls and each other, and one may be a little out."""
    count, between, turn = rng.randint(2, 6), rng.choice([0, 200, 1000]), rng.choice([0, 90, 180, 270])
    side = 3000 + between
    cells = [[turn, complex(1000 + x * side, 1000 + y * side)] for x, y in rng.sample([(x, y) for x in range(3) for y in range(2)], count)]
    slip = rng.randrange(4)
    cells[0][0] = (turn + 180) % 360 if slip == 0 else turn
    cells[0][1] += rng.choice([1, -1, 1j, -1j]) if slip == 1 else 0
    return (
        f"hall {meters(3 * side - between + 2000)} {meters(2 * side - between + 2000)}\n"
        f"court Bow\ncolor red\npriority {rng.randint(1, 3)}\nmargin 0.5\ncount {rng.randint(1, 3)}\narc 0 0 0.9 10 200\nline 0 0 2 0\n"
        f"court Mini\ncolor green\npriority 2\nmargin 1\nbetween {meters(between)}\ncount {count}\n"
        + "".join(at(*cell) for cell in cells)
        + "rectangle -1 2 2 5\narc 2 3.5 1 90 270\n"
    )


SEEDS = seeds(16)
check_drawn(audit_fixed, careless_hall, SEEDS, rounds=[0, 1, 2])
check_drawn(audit_fixed, borderline_hall, SEEDS, rounds=[0, 1, 2])
check_copied_plan(example("four-court"), "--rounds", "0")
check_drawn(check_copied_plan, lambda rng: with_none_fixed(careless_hall(rng)), SEEDS[::4], rounds=[0])
coverage.check()
