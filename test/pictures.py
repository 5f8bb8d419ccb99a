"""Checks that the plan and the taping diagrams show what the sheets list, for audit.py."""
import cmath
import math
import re
from xml.etree import ElementTree

from geometry import ROUNDING, SLACK, Circle
from model import meters

CODES = {"black": "#1a1a1a", "white": "#ffffff", "red": "#d62728", "yellow": "#ffd500", "green": "#128a3c"}
PIXEL = 0.02  # The pictures give two decimal places.


def code_of(color):
    return CODES.get(color, color)


def numbers(text):
    return [float(word) for word in re.findall(r"-?[\d.]+", text)]


def points(text):
    values = numbers(text)
    return [complex(x, y) for x, y in zip(values[::2], values[1::2], strict=True)]


def is_drawing_of(path, run):
    """Whether one unbroken path follows a run from end to end."""
    move, *steps = re.findall(r"[A-Za-z][^A-Za-z]*", path)
    [at] = points(move)
    if abs(at - run.at(0)) > SLACK:
        return False
    if not isinstance(run.track, Circle):
        return [step[0] for step in steps] == ["L"] and abs(points(steps[0])[0] - run.at(1)) < SLACK

    center, radius, length = run.track.center, run.track.radius, 0
    for step in steps:
        *shape, x, y = numbers(step)
        end = complex(x, y)
        # This is the short way around, counterclockwise. SVG misplaces the center of a longer arc.
        angle = cmath.phase((end - center) / (at - center))
        if step[0] != "A" or shape != [radius, radius, 0, 0, 1] or not -0.001 < angle < math.pi / 2 + 0.001:
            return False
        if abs(abs(end - center) - radius) > PIXEL:
            return False
        at, length = end, length + angle * radius
    return abs(length - run.length) < SLACK


def check_strokes(group, runs, what):
    """The group draws each run once, and nothing else but dots at their corners. Returns the dots."""
    strokes, corners = group
    paths = re.findall(r"M[^M]*", strokes.get("d"))
    assert len(paths) == len(runs), f"{what} has {len(paths)} runs, and should have {len(runs)}"
    for run in runs:
        path = next((path for path in paths if is_drawing_of(path, run)), None)
        assert path, f"{what} lacks the run from {run.at(0)} to {run.at(1)}"
        paths.remove(path)

    assert group.get("fill") == "none" and "stroke-linecap" not in {**group.attrib, **strokes.attrib}
    dots = points(corners.get("d").replace("h0", ""))
    for dot in dots:
        assert sum(abs(run.at(end) - dot) < SLACK for run in runs for end in (0, 1)) > 1, f"{what} has a stray dot at {dot}"
    return dots


def check_hall(view, hall):
    """North is up, and the walls are around the floor. Returns a function from the floor to the page."""
    x, y, scale, flipped = numbers(view.get("transform"))
    walls = view.find("{*}rect")
    left, bottom, width, height, wall = (float(walls.get(name)) for name in ("x", "y", "width", "height", "stroke-width"))
    assert scale == -flipped > 0
    assert abs(complex(left + wall / 2, bottom + wall / 2)) < PIXEL and abs(complex(width - wall, height - wall) - hall.size) < PIXEL
    return lambda point: complex(x, y) + point.conjugate() * scale


def runs_of(entries):
    return [run for entry in entries for run in entry.runs()]


def length_of(entries):
    return sum(row.length for entry in entries for row in entry.rows)


def check_plan(hall, lines, entries, shared):
    page = ElementTree.parse("plan/plan.svg").getroot()
    floor, *insets = page.findall("{*}g")
    check_hall(floor, hall)
    by_color = {color: [entry for entry in entries if entry.line.court.color == color] for color in hall.colors()}
    by_color = {color: own for color, own in by_color.items() if own}
    groups = floor.findall("{*}g")
    assert sorted(group.get("stroke") for group in groups) == sorted(map(code_of, by_color))

    captions = [text.text for text in page.findall("{*}text")]
    assert f"To paint: {meters(length_of(entries))} m in all, {hall.width / 1000:g} m wide." in captions
    for color, own in by_color.items():
        [group] = [group for group in groups if group.get("stroke") == code_of(color)]
        assert float(group.get("stroke-width")) == hall.width
        [key] = [index for index, part in enumerate(page) if part.text == f"{meters(length_of(own))} m of {color}"]
        assert page[key - 1].get("fill") == code_of(color)
        rivals = runs_of(entry for entry in entries if entry.line.court.color != color)
        for dot in check_strokes(group, runs_of(own), f"the plan's {color}"):
            assert all(run.distance(dot) > hall.width - SLACK for run in rivals), f"{color} covers another at {dot}"

    for court, inset in zip(hall.courts, insets, strict=True):
        what = f"the picture of {court.name}"
        check_hall(inset, hall)
        assert page[list(page).index(inset) + 1].text == court.name
        x, y, width, height = (int(inset.findall("{*}rect")[1].get(name)) for name in ("x", "y", "width", "height"))
        (low, high), margin = court.outline(), court.margin * (1 + 1j)
        assert (complex(x, y), complex(x + width, y + height)) == (low - margin, high + margin), f"{what} has the wrong margin"

        own, *borrowed = inset.findall("{*}g")
        assert own.get("stroke") == code_of(court.color)
        check_strokes(own, [part for line in lines if line.court is court for part in line.owned_stretches()], what)
        for group, (line, owner, row) in zip(borrowed, [use for use in shared if use[0].court is court], strict=True):
            assert group.get("stroke") == code_of(owner.color)
            check_strokes(group, [row.on(line.track)], what)


def check_diagram(hall, entries, color):
    what = f"the diagram for {color}"
    own = [entry for entry in entries if entry.line.court.color == color]
    page = ElementTree.parse(f"plan/taping-{color.lstrip('#')}.svg").getroot()
    assert page.find("{*}title").text == f"Taping diagram for {color}: {meters(length_of(own))} m"
    [view] = page.findall("{*}g")
    pixel = check_hall(view, hall)
    faint, outline, lines = view.findall("{*}g")
    assert lines.get("stroke") == code_of(color)
    check_strokes(faint, runs_of(entry for entry in entries if entry.line.court.color != color), what)
    check_strokes(outline, runs_of(own), what)
    check_strokes(lines, runs_of(own), what)

    def label_after(part):
        return page[list(page).index(part) + 1].text

    # Each number is on the line that has it on the sheet, or just above a short run.
    scale = (pixel(1) - pixel(0)).real
    for number, (entry, badge) in enumerate(zip(own, page.findall("{*}circle"), strict=True), 1):
        point = ((complex(float(badge.get("cx")), float(badge.get("cy"))) - pixel(0)) / scale).conjugate()
        radius = float(badge.get("r")) / scale
        assert label_after(badge) == str(number)
        assert any(
            run.distance(point) < SLACK or run.length < 3 * radius + ROUNDING and run.distance(point) < 2 * radius
            for run in entry.runs()
        ), f"{what} has {number} in the wrong place"

    # Each arc's center has a cross, and each distance is written where it meets its wall.
    tracks = [entry.line.track for entry in own]
    centers = [track.center for track in tracks if isinstance(track, Circle)]
    straight = [track for track in tracks if not isinstance(track, Circle)]
    west = {int(center.real) for center in centers} | {int(track.intercept) for track in straight if track.slope is None}
    south = {int(center.imag) for center in centers} | {int(track.intercept) for track in straight if track.slope == 0}
    crosses, *leaders = page.findall("{*}path")
    for center, cross in zip(centers, re.findall(r"M[^m]*", crosses.get("d")), strict=True):
        assert abs(points(cross)[0] - pixel(center)) < PIXEL, f"{what} has a center in the wrong place"
    figures = [(x, x) for x in sorted(west)] + [(y, y * 1j) for y in sorted(south)]
    for (distance, foot), leader in zip(figures, leaders, strict=True):
        assert label_after(leader) == meters(distance), f"{what} lacks {meters(distance)}"
        assert abs(points(leader.get("d"))[0] - pixel(foot)) < PIXEL, f"{what} has {meters(distance)} in the wrong place"
