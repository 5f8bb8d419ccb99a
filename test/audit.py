#!/usr/bin/env python3
"""Audits the school's hall, and drawn halls that are roomy, tight, dashed, barred or crowded."""
import sys

sys.dont_write_bytecode = True
from auditing import audit, coverage
from descriptions import example, random_court
from harness import check_drawn, seeds


def random_hall(rng):
    text = f"hall 16 13\nline-width {rng.choice([0.02, 0.05, 0.075, 0.2])}\n"
    marks = None
    for number in range(5):
        color = rng.choice(["black", "red", "green", "#00a0ff"])
        text += f"court Court {number}\ncolor {color}\npriority {rng.randint(-1, 1)}\nmargin {rng.choice([0, 0.5, 1, 1.25])}\n"
        marks = marks if marks and rng.random() < 0.15 else random_court(rng)
        text += marks
    return text


def tight_hall(rng):
    """The courts almost fill the hall, so the search can't keep their lines apart."""
    text = f"hall 8 6\nline-width {rng.choice([0.03, 0.05, 0.101])}\nspacing {rng.choice([0.04, 0.2, 0.5])}\n"
    for number in range(4):
        color = rng.choice(["black", "red", "green"])
        x, y = rng.choice([2, 2.02, 2.15]), rng.choice([2, 2.03, 2.3])
        text += f"court Court {number}\ncolor {color}\npriority {rng.randint(1, 3)}\nmargin {rng.choice([0.99, 1])}\n"
        text += f"rectangle 0 0 6 4\nline 0 {y} 6 {y}\nline {x} 0.02 {x + 0.1:.3f} 0.02\nline {x} 0 {x + 3:.3f} 4\n"
        text += f"arc 3 2 {rng.choice([1, 1.02, 1.2, 2])} {rng.choice([-100, 0, 45])} {rng.choice([100, 260])}\n"
    return text


def hall_of_dashed_courts(rng):
    """Each court fills the hall, and has a dashed circle, a dashed slant and a dashed square line."""
    text = "hall 8 6\n"
    for number, color in enumerate(["black", "red", "green"]):
        text += f"court Court {number}\ncolor {color}\npriority {rng.randint(1, 3)}\nmargin 1\nrectangle 0 0 6 4\n"
        radius, sweep, y, rise = rng.choice([1.5, 1.52, 1.7]), rng.choice([10, 25, 40]), rng.choice([1, 1.1]), rng.randint(1, 3) / 10
        text += "".join(f"arc 3 2 {radius} {start} {start + sweep}\n" for start in range(rng.choice([-10, 0, 5]), 316, 45))
        text += "".join(f"line {x} {y} {x + 0.7} {y}\nline {x} {x * rise:.3f} {x + 0.5} {(x + 0.5) * rise:.3f}\n" for x in range(5))
    return text


def barred_hall(rng):
    """Each court fills the hall, and the highest has pairs of close lines, which cut slivers from the others."""
    text = "hall 8 6\n"
    for number, color in enumerate(["black", "red", rng.choice(["black", "red", "green"])]):
        text += f"court Court {number}\ncolor {color}\npriority {-number}\nmargin 1\nrectangle 0 0 6 4\n"
        offsets = [[-0.07, rng.choice([0.04, 0.07, 0.079, 0.08])], [], [rng.choice([0, 0.02, 0.025])]][number]
        text += "".join(f"line {x + offset:.3f} 0 {x + offset:.3f} 4\n" for x in (2, 3, 4) for offset in offsets)
        if number:
            text += f"line 0 {number} 6 {number}\nline 0 0 6 {rng.randint(1, 4)}\ncircle 3 2 {rng.choice([1.1, 1.5, 1.9])}\n"
    return text


def crowded_hall(rng):
    """One court has up to 100 lines, in a few crowds that are each by a wall, in a corner or in the middle."""
    width, height = rng.choice([(40, 22), (40, 22), (14, 30), (300, 6), (6, 200)])
    text = f"hall {width + 0.2} {height + 0.2}\ncourt Crowds\ncolor red\npriority 1\nmargin 0.1\nrectangle 0 0 {width} {height}\n"
    crowds = rng.randint(1, 4)
    for _ in range(crowds):
        kind, pitch, length = rng.randrange(7), rng.choice([0.001, 0.01, 0.03]), rng.choice([0.05, 1, 3])
        (x, east), (y, north) = (rng.choice([(0, 1), (side / 2, 1), (side, -1)]) for side in (width, height))

        def at(across, up):
            return f"{x + east * across:.3f} {y + north * up:.3f}"

        for index in range(1, 96 // crowds + 1):
            step, radius = index * pitch, index * length + 1
            text += [
                f"line {at(0, step)} {at(length, step)}\n",
                f"line {at(step, 0)} {at(step, length)}\n",
                f"line {at(step, 0)} {at(0, length)}\n",
                f"circle {at(1.5, 1.5)} {step / 2 + 0.001:.3f}\n",
                f"circle {at(0.1 + index % 10 * 0.2, 0.1 + index // 10 * 0.2)} 0.04\n",
                # These have their centers beyond a wall.
                f"arc {at(step + 0.1 - radius, 1.5)} {radius:.3f} {90 - 90 * east - 0.2:.1f} {90 - 90 * east + 0.2:.1f}\n",
                f"arc {at(1.5, step + 0.1 - radius)} {radius:.3f} {90 * north - 0.2:.1f} {90 * north + 0.2:.1f}\n",
            ][kind]
    return text


SEEDS = seeds(18)
audit(example("school"))
check_drawn(audit, random_hall, SEEDS, rounds=[0, 3, 100])
check_drawn(audit, tight_hall, SEEDS, rounds=[1])
check_drawn(audit, hall_of_dashed_courts, SEEDS[::6], rounds=[0])
check_drawn(audit, barred_hall, SEEDS, rounds=[0])
check_drawn(audit, crowded_hall, SEEDS, rounds=[0])
coverage.check()
