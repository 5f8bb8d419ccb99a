#!/usr/bin/env python3
"""Runs the built program, and checks the rules against the files that it saves.

This shares no code with the program. It lays out each court from the description and the summary,
and compares points along it with the runs on the taping sheets and the paths in the plan.
"""
import math
import os
import random
import re
import subprocess
from pathlib import Path
from xml.etree import ElementTree

WIDTH = 50
ROUNDING = 1.5  # The sheets give whole millimeters.
NUMBER = r"(-?[\d.]+)"


def mm(meters):
    return round(float(meters) * 1000)


# A curve is ("line", start, end) or ("arc", center, start, sweep), with points as complex numbers.
def point_on(curve, fraction):
    if curve[0] == "line":
        return curve[1] + (curve[2] - curve[1]) * fraction
    return curve[1] + (curve[2] - curve[1]) * spin(curve[3] * fraction)


def spin(radians):
    return complex(math.cos(radians), math.sin(radians))


def sweep_between(center, start, end):
    ratio = (end - center) / (start - center)
    return math.atan2(ratio.imag, ratio.real) % math.tau


def distance(curve, point):
    if curve[0] == "line":
        fraction = ((point - curve[1]) / (curve[2] - curve[1])).real if curve[1] != curve[2] else 0
    else:
        fraction = sweep_between(curve[1], curve[2], point) / curve[3]
    return min(abs(point_on(curve, at) - point) for at in (0, min(max(fraction, 0), 1), 1))


def is_near(curves, point, limit):
    return any(distance(curve, point) < limit for curve in curves)


def samples(curves, count):
    return [point_on(curve, step / count) for curve in curves for step in range(count + 1)]


def read_description(text):
    courts = []
    for keyword, *words in filter(None, (line.split("//")[0].split() for line in text.splitlines())):
        if keyword == "court":
            courts.append({"name": words[0], "curves": []})
        elif keyword in ("color", "priority", "margin"):
            courts[-1][keyword] = words[0]
        elif keyword == "hall":
            size = complex(*map(mm, words))
        elif keyword in ("line", "rectangle"):
            a, c = complex(*map(mm, words[:2])), complex(*map(mm, words[2:]))
            corners = [a, c] if keyword == "line" else [a, complex(c.real, a.imag), c, complex(a.real, c.imag), a]
            courts[-1]["curves"] += [("line", *ends) for ends in zip(corners, corners[1:])]
        else:
            center = complex(*map(mm, words[:2]))
            start, end = (math.radians(float(word)) for word in words[3:] or [0, 360])
            courts[-1]["curves"].append(("arc", center, center + mm(words[2]) * spin(start), end - start))
    return size, courts


def place(court, summary):
    turn, west, south = re.search(rf"^{court['name']} +\S+ +(\d+)° +{NUMBER} +{NUMBER}", summary, re.M).groups()
    turned = [(kind, a * 1j ** (int(turn) // 90), b * 1j ** (int(turn) // 90), *rest) for kind, a, b, *rest in court["curves"]]
    points = samples(turned, 3600)
    corner = complex(math.floor(min(p.real for p in points) + 0.001), math.floor(min(p.imag for p in points) + 0.001))
    shift = complex(mm(west), mm(south)) - corner
    court["curves"] = [(kind, a + shift, b + shift, *rest) for kind, a, b, *rest in turned]


def read_sheet(text):
    runs, total = [], 0
    rows, rest = text.split("To paint: ")
    for row in rows.splitlines():
        if re.match(r"\d+\. ", row):
            center = re.search(rf"centered {NUMBER} from the west wall and {NUMBER}", row)
            center = center and complex(*map(mm, center.groups()))
        elif row.startswith("    from"):
            x1, y1, x2, y2, length = map(mm, re.findall(NUMBER, row))
            start, end = complex(x1, y1), complex(x2, y2)
            run = ("line", start, end)
            if center is not None and length > 0:
                radius = abs(start - center)
                sweep = sweep_between(center, start, end) if length < 6 * radius and start != end else length / radius
                run = ("arc", center, start, sweep)
                assert abs(radius * sweep - length) < 6, f"wrong length: {row}"
            else:
                assert abs(abs(end - start) - length) < 2, f"wrong length: {row}"
            runs.append(run)
            total += length
    assert total == mm(rest.split()[0]), "a sheet's rows don't add up"
    return runs, total


def plan_paths(path):
    """The start of each run in the plan, for each color."""
    hall = ElementTree.parse(path).find("{*}g")
    return [
        [complex(float(x), float(y)) for x, y in re.findall(rf"M{NUMBER} {NUMBER}", group[0].get("d"))]
        for group in hall.findall("{*}g")
    ]


def audit(text):
    Path("hall").write_text(text)
    summary = subprocess.check_output([os.environ["PROGRAM"], "hall", "--out", "plan"], encoding="utf-8")
    size, courts = read_description(text)
    courts.sort(key=lambda court: -int(court["priority"]))
    for court in courts:
        place(court, summary)
        court["runs"], court["length"] = read_sheet(Path(f"plan/taping-{court['color']}.txt").read_text())
        ElementTree.parse(f"plan/taping-{court['color']}.svg")

    assert sum(court["length"] for court in courts) == mm(re.search(rf"Total +{NUMBER}", summary)[1])
    painted = [court for court in courts if court["runs"]]
    for court, starts in zip(painted, plan_paths("plan/plan.svg"), strict=True):
        assert len(starts) == len(court["runs"]), "the plan and a sheet differ"
        assert all(any(abs(point_on(run, 0) - start) < 1 for start in starts) for run in court["runs"])

    for rank, court in enumerate(courts):
        name, margin = court["name"], mm(court["margin"]) - 0.001
        higher = [curve for other in courts[:rank] for curve in other["curves"]]
        for point in samples(court["curves"], 150):
            assert margin <= point.real <= size.real - margin, f"{name} is too near a wall"
            assert margin <= point.imag <= size.imag - margin, f"{name} is too near a wall"
            is_painted = is_near(court["runs"], point, 2 * ROUNDING)
            assert is_painted or is_near(higher, point, WIDTH + ROUNDING), f"{name} is missing at {point}"
        for point in samples(court["runs"], 20):
            assert is_near(court["curves"], point, 2 * ROUNDING), f"{name} has stray paint at {point}"
        for run in court["runs"]:
            # Only the end of a run may meet a higher line, where it carries on from a shared stretch.
            for point in samples([run], 20):
                is_at_end = min(abs(point - point_on(run, end)) for end in (0, 1)) < WIDTH + ROUNDING
                assert is_at_end or not is_near(higher, point, WIDTH - 2 * ROUNDING), f"{name} overlaps at {point}"


def random_hall(rng):
    text = "hall 16 13\n"
    for color in ["black", "red", "green", "blue", "white"]:
        text += f"court {color}\ncolor {color}\npriority {rng.randint(1, 3)}\nmargin {rng.choice([0.5, 1, 1.25])}\n"
        text += f"rectangle 0 0 {rng.choice([6, 9, 9.02, 13])} {rng.choice([4, 6.1, 10])}\n"
        x, y, start = rng.randint(2, 4), rng.randint(2, 4), rng.randrange(-180, 180, 15)
        text += f"circle {x} {y} {rng.choice([0.45, 1.8])}\nline 0 1 {x} {y + 1}\n"
        text += f"arc {y} {x} {rng.choice([1.8, 2])} {start} {start + rng.randrange(15, 180, 15)}\n"
    return text


audit((Path(__file__).parent / "../examples/school.hall").read_text())
for seed in range(6):
    audit(random_hall(random.Random(seed)))
