#!/usr/bin/env python3
"""Checks that no plan can be bettered by moving one court wholly onto another's lines.

It does what a contractor could: it fixes every court with `at`, moves one, and compares the summaries.
"""
import copy
import itertools
import re
import sys

sys.dont_write_bytecode = True
from descriptions import example, with_fixed, with_none_fixed
from geometry import EPSILON, Circle, stretches, union, without
from harness import Coverage, check_drawn, court_rows, positions_in, seeds, summary_of
from model import meters, mm, read_description

ROUNDING = 30  # A summary rounds each length, and the trade multiplies some of those.
SCHOOL = example("school")
coverage = Coverage("a move onto another court")


def lines_of(court):
    return {track: union(span for mark in court.marks if mark.track == track for span in mark.positions()) for track in {mark.track for mark in court.marks}}


def parallels(hall):
    """Yields the gap and the length of each pair of parallel lines of two courts, and whether their colors differ."""
    taken, owned = {}, []
    for court in sorted(hall.courts, key=lambda court: -court.priority):
        for track, spans in lines_of(court).items():
            if not isinstance(track, Circle):
                owned += [(court, part) for part in stretches(track, without(spans, taken.get(track, [])))]
                taken[track] = taken.get(track, []) + spans
    for (first, a), (second, b) in itertools.combinations(owned, 2):
        if first is not second and a.track.along == b.track.along:
            start, end = ((b.at(fraction) - a.track.origin) / a.track.along for fraction in (0, 1))
            yield abs(start.imag), max(min(a.end, end.real) - max(a.start, start.real), 0), first.color != second.color


def trade(hall, summary):
    """What a plan costs, in millimeters of paint, by the rates in NOTES.md."""
    cost = -sum(row.shared for row in court_rows(summary))
    cost += 3 * sum(map(mm, re.findall(r", for (\S+) m", summary)))
    cost += 30 * sum(map(mm, re.findall(r"unpainted for (\S+) m", summary)))
    for gap, length, colors_differ in parallels(hall):
        cost += 3 * max(1 - gap / hall.spacing, 0) * length
        if gap < hall.width - EPSILON and colors_differ and length <= 10 * hall.width:
            cost += 30 * length
    return cost


def landings(hall, court):
    """Yields the positions where a court lies wholly on another. If it can slide, that's a few along each line."""
    moved = copy.copy(court)
    for host, turn in itertools.product([other for other in hall.courts if other is not court], [0, 90, 180, 270]):
        lines = lines_of(host)
        moved.place(turn, 0)
        corners = set()
        for mine, theirs in itertools.product(moved.marks, [part for track in lines for part in stretches(track, lines[track])]):
            if isinstance(mine.track, Circle) or isinstance(theirs.track, Circle):
                corners |= {theirs.track.center - mine.track.center} if type(mine.track) is type(theirs.track) else set()
            elif mine.track.slope == theirs.track.slope and mine.length < theirs.length + EPSILON:
                corners |= {theirs.at(fraction) - mine.at(fraction) for fraction in (0, 0.3, 0.5, 1)}
        for x, y in itertools.product({round(corner.real) for corner in corners}, {round(corner.imag) for corner in corners}):
            if any(all(theirs.distance(mine.at(0.5) + complex(x, y)) > 0.001 for theirs in host.marks) for mine in moved.marks):
                continue
            there = copy.copy(court)
            there.place(turn, complex(x, y))
            room = hall.size - there.outline()[1]
            if min(x, y, room.real, room.imag) >= court.margin and not any(without(mark.positions(), lines.get(mark.track, [])) for mark in there.marks):
                yield turn, complex(x, y)


def fixed_trade(text, positions):
    """The cost and the warnings of the plan that has every court at its position."""
    text = with_none_fixed(text)
    hall = read_description(text)
    for name, copies in hall.copies.items():
        for court in copies:
            court.place(*positions[court.name])
        text = with_fixed(text, name, [positions[court.name] for court in reversed(copies)])
    summary = summary_of(text)
    return trade(hall, summary), set(re.findall("Warning.*", summary))


def check(text, *options):
    hall = read_description(text)
    positions = positions_in(summary_of(text, *options))
    for court in hall.courts:
        court.place(*positions[court.name])
    cost, warnings = fixed_trade(text, positions)
    for [court] in (copies for copies in hall.copies.values() if len(copies) == 1 and not copies[0].fixed_at):
        for position in set(landings(hall, court)):
            coverage.note("a move onto another court")
            new_cost, new_warnings = fixed_trade(text, positions | {court.name: position})
            # The search measures an overlap without the line's width that a warning adds at each end.
            slack = ROUNDING + 30 * 2 * hall.width * len(warnings - new_warnings)
            assert cost - new_cost < slack, f"moving {court.name} from {positions[court.name]} to {position} saves {meters(cost - new_cost)} m"


def guest(rng, name, marks):
    """A court that has some of another's marks, and may outrank it or have its color."""
    some = rng.sample(marks, rng.randint(1, min(len(marks), 4)))
    return f"court {name}\ncolor {rng.choice(['blue', 'black', 'red'])}\npriority {rng.choice([0, 0, 3, 6])}\nmargin 1\n" + "".join(some)


def marks_in(text):
    return re.findall(r"^ *(?:line|rectangle|circle|arc) .*\n", text, re.MULTILINE)


def old_floor(rng):
    """Most of the school's sports are fixed, often just beside each other's lines, and one or two are added."""
    text, hall = SCHOOL, read_description(SCHOOL)
    for court in hall.courts:
        court.place(0, 0)
        room = hall.size - court.outline()[1] - 2 * court.margin * (1 + 1j)
        x, y = (court.margin + rng.randrange(0, int(side) - 100, 250) + rng.choice([0, 0, 25, 100]) for side in (room.real, room.imag))
        if rng.random() < 0.9:
            text = with_fixed(text, court.name, [(0, complex(x, y))])
    sports = SCHOOL.split("\ncourt ")[1:]
    return text + "".join(guest(rng, name, marks_in(rng.choice(sports))) for name in ["New", "Newer"][: rng.randint(1, 2)])


def hall_of_copies(rng):
    """The copies have close lines of their own, and the other court may be described with another turn."""
    gap = rng.choice([0.06, 0.2])
    marks = f"rectangle 0 0 10 6\nrectangle {gap} {gap} {10 - gap} {6 - gap}\n" + rng.choice(["", "line 1 1 4 5\n", "arc 3 3 1 0 90\n"])
    turned = f"rectangle 0 0 6 10\nrectangle {gap} {gap} {6 - gap} {10 - gap}\n"
    text = f"hall 34 22\ncourt Main\ncolor black\npriority 2\nmargin 1\ncount {rng.choice([2, 4, 9])}\n{marks}"
    return text + guest(rng, "New", marks_in(rng.choice([marks, turned])))


def check_dodgeball():
    """Dodgeball needs no paint on an old floor's volleyball court, though that has near-parallels."""
    corners = {"Basketball": 3250 + 2500j, "Netball": 2000 + 2375j, "Volleyball": 8500 + 6000j, "Tennis": 5500 + 3000j, "Badminton": 18500 + 10000j}
    text = SCHOOL + "court Dodgeball\ncolor blue\npriority 0\nmargin 1\nrectangle 0 0 18 9\nline 9 0 9 9\n"
    for name, corner in corners.items():
        text = with_fixed(text, name, [(0, corner)])
    summary = summary_of(text)
    assert summary == """\
The hall is 34.5 m from west to east and 20 m from south to north. Lengths are in meters.

Court       Color   Turned    West   South  Painted  Shared  Broken
Basketball  black       0°   3.250   2.500  205.290   0.000   0.000
Netball     red         0°   2.000   2.375  154.134   0.000   1.480
Volleyball  green       0°   8.500   6.000   79.000   0.000   2.000
Tennis      yellow      0°   5.500   3.000  139.683   0.000   6.797
Badminton   white       0°  18.500  10.000   94.085   0.000   5.555
Dodgeball   blue        0°   8.500   6.000    0.000  63.000   0.000

Color   To paint
black    205.290
red      154.134
green     79.000
yellow   139.683
white     94.085
Total    672.192

These still run side by side within 0.3 m:
  Netball and Basketball, for 28.000 m around (17.250, 2.375)
  Netball and Basketball, for 28.000 m around (17.250, 17.625)
  Volleyball and Basketball, for 9.000 m around (17.500, 10.500)
  Volleyball and Netball, for 1.416 m around (17.500, 10.000)
  Tennis and Basketball, for 3.550 m around (7.275, 12.600)
  Tennis and Basketball, for 3.820 m around (27.360, 12.600)
  Tennis and Basketball, for 1.632 m around (10.985, 10.000)
  Tennis and Basketball, for 1.517 m around (10.985, 7.330)
  Tennis and Basketball, for 2.560 m around (23.785, 10.000)
  Tennis and Basketball, for 1.247 m around (23.785, 6.749)
  Tennis and Basketball, for 2.910 m around (17.250, 8.485)
  Badminton and Basketball, for 1.440 m around (26.860, 16.100)
  Badminton and Basketball, for 6.100 m around (31.140, 13.050)
  Badminton and Basketball, for 2.835 m around (23.220, 11.418)
""", summary


check_dodgeball()
for draw in old_floor, hall_of_copies:
    check_drawn(check, draw, seeds(12), rounds=[0, 1, 5, 100])
coverage.check()
