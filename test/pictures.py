"""Checks that the plan and the taping diagrams show what the sheets list, for auditing.py."""
import cmath
import itertools
import math
import re
import unicodedata
from xml.etree import ElementTree

from geometry import SLACK, Circle
from model import meters

CODES = {"black": "#1a1a1a", "white": "#ffffff", "red": "#d62728", "yellow": "#ffd500", "green": "#128a3c"}
PIXEL = 0.02  # The pictures give two decimal places.
PAGE_WIDTH = 1400
TO_SCALE = 200  # A diagram is to scale for this many pixels beyond the walls.


def code_of(color):
    return CODES.get(color, color)


def numbers(text):
    return [float(word) for word in re.findall(r"-?[\d.]+", text)]


def points(text):
    values = numbers(text)
    return [complex(x, y) for x, y in zip(values[::2], values[1::2], strict=True)]


def is_drawing_of(path, run):
    """Whether one unbroken path follows a run from end to end."""
    move, *steps = re.findall(r"[A-Za-z][^A-Za-z]*", path)
    [at] = points(move)
    if abs(at - run.at(0)) > SLACK:
        return False
    if not isinstance(run.track, Circle):
        return [step[0] for step in steps] == ["L"] and abs(points(steps[0])[0] - run.at(1)) < SLACK

    center, radius, length = run.track.center, run.track.radius, 0
    for step in steps:
        *shape, x, y = numbers(step)
        end = complex(x, y)
        # This is the short way around, counterclockwise. SVG misplaces the center of a longer arc.
        angle = cmath.phase((end - center) / (at - center))
        if step[0] != "A" or shape != [radius, radius, 0, 0, 1] or not -0.001 < angle < math.pi / 2 + 0.001:
            return False
        if abs(abs(end - center) - radius) > PIXEL:
            return False
        at, length = end, length + angle * radius
    return abs(length - run.length) < SLACK


def miss_of(path, run):
    values = numbers(path)
    return abs(complex(*values[:2]) - run.at(0)) + abs(complex(*values[-2:]) - run.at(1))


def check_strokes(group, runs, what):
    """The group draws each run once, and nothing else but dots at their corners. Returns the dots."""
    strokes, corners = group
    paths = re.findall(r"M[^M]*", strokes.get("d"))
    assert len(paths) == len(runs), f"{what} has {len(paths)} runs, and should have {len(runs)}"
    for run in runs:
        # Lines in a crowd can be closer than the slack.
        fitting = [path for path in paths if is_drawing_of(path, run)]
        path = min(fitting, key=lambda path: miss_of(path, run), default=None)
        assert path, f"{what} lacks the run from {run.at(0)} to {run.at(1)}"
        paths.remove(path)

    assert group.get("fill") == "none" and "stroke-linecap" not in {**group.attrib, **strokes.attrib}
    dots = points(corners.get("d").replace("h0", ""))
    for dot in dots:
        assert sum(abs(run.at(end) - dot) < SLACK for run in runs for end in (0, 1)) > 1, f"{what} has a stray dot at {dot}"
    return dots


def check_hall(view, hall):
    """North is up, and the walls are around the floor. Returns a function from the floor to the page."""
    x, y, scale, flipped = numbers(view.get("transform"))
    walls = view.find("{*}rect")
    left, bottom, width, height, wall = (float(walls.get(name)) for name in ("x", "y", "width", "height", "stroke-width"))
    assert scale == -flipped > 0
    assert abs(complex(left + wall / 2, bottom + wall / 2)) < PIXEL and abs(complex(width - wall, height - wall) - hall.size) < PIXEL
    return lambda point: complex(x, y) + point.conjugate() * scale


def runs_of(entries):
    return [run for entry in entries for run in entry.runs()]


def length_of(entries):
    return sum(row.length for entry in entries for row in entry.rows)


def check_plan(hall, lines, entries, shared):
    page = ElementTree.parse("plan/plan.svg").getroot()
    floor, *insets = page.findall("{*}g")
    check_hall(floor, hall)
    by_color = {color: [entry for entry in entries if entry.line.court.color == color] for color in hall.colors()}
    by_color = {color: own for color, own in by_color.items() if own}
    groups = floor.findall("{*}g")
    assert sorted(group.get("stroke") for group in groups) == sorted(map(code_of, by_color))

    captions = [text.text for text in page.findall("{*}text")]
    assert f"To paint: {meters(length_of(entries))} m in all, {hall.width / 1000:g} m wide." in captions
    for color, own in by_color.items():
        [group] = [group for group in groups if group.get("stroke") == code_of(color)]
        assert float(group.get("stroke-width")) == hall.width
        [key] = [index for index, part in enumerate(page) if part.text == f"{meters(length_of(own))} m of {color}"]
        assert page[key - 1].get("fill") == code_of(color)
        rivals = runs_of(entry for entry in entries if entry.line.court.color != color)
        for dot in check_strokes(group, runs_of(own), f"the plan's {color}"):
            assert all(run.distance(dot) > hall.width - SLACK for run in rivals), f"{color} covers another at {dot}"

    badges = iter(page.findall("{*}circle"))
    walls, names = [], []
    for (name, copies), inset in zip(hall.copies.items(), insets, strict=True):
        pixel = check_hall(inset, hall)
        walls.append([pixel(corner) for corner in (0, hall.size.real, hall.size, hall.size.imag * 1j)])
        names += check_name(page[list(page).index(inset) + 1 :], name, pixel(0))
        check_inset(inset, copies, lines, shared)
        for number, court in enumerate(copies, 1) if len(copies) > 1 else []:
            check_copy_number(page, next(badges), number, court, pixel)
    assert not list(badges), "the plan has a stray number"
    assert not any(overlap(a, b) for a, b in itertools.combinations(walls, 2)), "the plan has one picture over another"
    assert not any(overlap(outline_of(line), wall) for line in names for wall in walls), "the plan has a name over a picture"
    assert all(0 < corner.real < PAGE_WIDTH for wall in walls for corner in wall), "the plan has a picture off the page"
    assert numbers(page.get("viewBox"))[2] == PAGE_WIDTH, "a wider page would make the names smaller"
    check_legible(page, "the plan")


def check_name(parts, name, southwest):
    """A name is whole, at full size, and just under its picture and any numbers. Returns its lines."""
    lines, rest, above = [], name, southwest
    while rest:
        line = parts[len(lines)]
        start = complex(*numbers(line.get("transform"))[:2])
        assert rest.startswith(line.text) and int(line.get("font-size")) >= 16, f"the plan lacks some of {name}"
        assert 0 < (start - above).imag < 200 and -200 < (start - above).real < PIXEL, f"the plan has {name} away from its picture"
        lines, rest, above = lines + [line], rest.removeprefix(line.text).lstrip(" "), start
    return lines


def check_inset(inset, copies, lines, shared):
    """A small picture has the margin of each copy, and then its lines, so that no margin hides a line."""
    groups = (group for group in inset.findall("{*}g") if group.find("{*}path") is not None)
    assert inset.findall("{*}rect")[1:] == inset[1 : len(copies) + 1]
    for court, zone in zip(copies, inset[1:]):
        what = f"the picture of {court.name}"
        x, y, width, height = (int(zone.get(name)) for name in ("x", "y", "width", "height"))
        (low, high), margin = court.outline(), court.margin * (1 + 1j)
        assert (complex(x, y), complex(x + width, y + height)) == (low - margin, high + margin), f"{what} has the wrong margin"

        own = next(groups)
        assert own.get("stroke") == code_of(court.color)
        check_strokes(own, [part for line in lines if line.court is court for part in line.owned_stretches()], what)
        for line, owner, row in (use for use in shared if use[0].court is court):
            group = next(groups)
            assert group.get("stroke") == code_of(owner.color)
            check_strokes(group, [row.on(line.track)], what)
    assert not list(groups), f"{what} has stray lines"


def check_copy_number(page, badge, number, court, pixel):
    """A copy's number is in its middle, or has a leader from there."""
    index = list(page).index(badge)
    start = center = point_of(badge, "cx", "cy")
    if page[index - 1].get("x1"):
        start, end = ends_of(page[index - 1])
        assert abs(abs(end - center) - float(badge.get("r"))) < PIXEL, f"the plan has a leader that misses {court.name}'s number"
    assert page[index + 1].text == str(number) and int(page[index + 1].get("font-size")) >= 12
    assert abs(start - pixel(sum(court.outline()) / 2)) < abs(pixel(1) - pixel(0)) + PIXEL, f"the plan misplaces {court.name}'s number"


def point_of(part, x, y):
    return complex(float(part.get(x)), float(part.get(y)))


def ends_of(leader):
    return points(leader.get("d")) if leader.get("d") else [point_of(leader, "x1", "y1"), point_of(leader, "x2", "y2")]


def width_of(letter):
    if letter in "WmШЩ" or unicodedata.east_asian_width(letter) == "W":
        return 0.98
    return 0.32 if letter in " .,:'il" else 0.41 if letter in "-frt()" else 0.64


def outline_of(part):
    """The corners of what a number's circle covers, or a text in a wide font."""
    if part.get("r"):
        return [point_of(part, "cx", "cy") + cmath.rect(float(part.get("r")), step * math.pi / 8) for step in range(16)]
    x, y, angle = numbers(part.get("transform"))
    size = float(part.get("font-size"))
    width = size * sum(map(width_of, part.text))
    left = -width * {"start": 0, "middle": 0.5, "end": 1}[part.get("text-anchor")]
    top, bottom = -0.8j * size, 0.2j * size
    corners = [left + top, left + width + top, left + width + bottom, left + bottom]
    return [complex(x, y) + corner * cmath.rect(1, math.radians(angle)) for corner in corners]


def overlap(a, b):
    """Whether two convex outlines do more than touch. An outline of two points is a line."""
    for shape in (a, b):
        for start, end in zip(shape, shape[1:] + shape[:1]):
            along = cmath.rect(1, cmath.phase(end - start))
            first, second = ([(corner / along).imag for corner in each] for each in (a, b))
            if max(first) < min(second) + PIXEL or max(second) < min(first) + PIXEL:
                return False
    return True


def check_legible(page, what):
    """Every title, figure and number is on the page, and no other one or leader runs over it."""
    size = points(page.get("viewBox"))[1]
    labels = []
    for before, part in zip(page, page[1:]):
        if part.get("font-size"):
            labels.append((part.text, outline_of(before if before.get("r") else part)))
            for corner in outline_of(part) if before.get("r") else []:
                assert abs(corner - point_of(before, "cx", "cy")) < float(before.get("r")) + 0.5, f"{part.text} is too large"

    for words, outline in labels:
        assert all(0 < corner.real < size.real and 0 < corner.imag < size.imag for corner in outline), f"{what} has {words} off the page"
    for (words, outline), (other_words, other) in itertools.combinations(labels, 2):
        assert not overlap(outline, other), f"{what} has {words} over {other_words}"
    for leader in map(ends_of, page.findall("{*}path")[1:] + page.findall("{*}line")):
        for words, outline in labels:
            assert not overlap(leader, outline), f"{what} has a leader through {words}"


def check_diagram(hall, entries, color):
    what = f"the diagram for {color}"
    own = [entry for entry in entries if entry.line.court.color == color]
    page = ElementTree.parse(f"plan/taping-{color.lstrip('#')}.svg").getroot()
    assert page.find("{*}title").text == f"Taping diagram for {color}: {meters(length_of(own))} m"
    [view] = page.findall("{*}g")
    pixel = check_hall(view, hall)
    faint, outline, lines = view.findall("{*}g")
    assert lines.get("stroke") == code_of(color)
    check_strokes(faint, runs_of(entry for entry in entries if entry.line.court.color != color), what)
    check_strokes(outline, runs_of(own), what)
    check_strokes(lines, runs_of(own), what)

    def label_after(part):
        return page[list(page).index(part) + 1].text

    check_legible(page, what)

    # Each number is on the line that has it on the sheet, or has a leader from it, and covers no other line.
    scale = (pixel(1) - pixel(0)).real

    def pixels_to(entry, place):
        return scale * min(run.distance(((place - pixel(0)) / scale).conjugate()) for run in entry.runs())

    for number, (entry, badge) in enumerate(zip(own, page.findall("{*}circle"), strict=True), 1):
        start = center = point_of(badge, "cx", "cy")
        radius, leader = float(badge.get("r")), page[list(page).index(badge) - 1]
        if leader.get("x1"):
            start, end = ends_of(leader)
            assert abs(abs(end - center) - radius) < PIXEL, f"{what} has a leader that misses {number}"
        assert label_after(badge) == str(number)
        assert pixels_to(entry, start) < SLACK * scale + PIXEL, f"{what} has {number} in the wrong place"
        assert all(other is entry or pixels_to(other, center) > radius for other in own), f"{what} has {number} on another line"

    def shows(place, point):
        """A point that's far beyond a wall may be drawn nearer to it, but it's on the page."""
        true, size = pixel(point), points(page.get("viewBox"))[1]
        for axis in (lambda z: z.real, lambda z: z.imag):
            low, high = sorted([axis(pixel(0)), axis(pixel(hall.size))])
            nearest, furthest = sorted([min(max(axis(true), low - TO_SCALE), high + TO_SCALE), axis(true)])
            if not max(nearest - PIXEL, 0) < axis(place) < min(furthest + PIXEL, axis(size)):
                return False
        return True

    # Each arc's center has a cross, and each distance is written where it meets its wall.
    tracks = [entry.line.track for entry in own]
    centers = [track.center for track in tracks if isinstance(track, Circle)]
    straight = [track for track in tracks if not isinstance(track, Circle)]
    west = {int(center.real) for center in centers} | {int(track.intercept) for track in straight if track.slope is None}
    south = {int(center.imag) for center in centers} | {int(track.intercept) for track in straight if track.slope == 0}
    crosses, *leaders = page.findall("{*}path")
    for center, cross in zip(centers, re.findall(r"M[^m]*", crosses.get("d")), strict=True):
        assert shows(points(cross)[0], center), f"{what} has a center in the wrong place"
    figures = [(x, x) for x in sorted(west)] + [(y, y * 1j) for y in sorted(south)]
    for (distance, foot), leader in zip(figures, leaders, strict=True):
        assert label_after(leader) == meters(distance), f"{what} lacks {meters(distance)}"
        assert shows(ends_of(leader)[0], foot), f"{what} has {meters(distance)} in the wrong place"
