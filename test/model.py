"""What the floor should be, by the rules in README.md and NOTES.md."""
import itertools
import math
from dataclasses import dataclass, field, replace

from geometry import EPSILON, SLACK, Circle, Straight, Stretch, arc, meet, near, segment, stretches, union, without


def mm(meters):
    return round(float(meters) * 1000)


def meters(millimeters):
    return f"{millimeters / 1000:.3f}"


@dataclass(eq=False)
class Court:
    name: str
    color: str = None
    priority: int = None
    margin: int = None
    count: int = 1
    between: int = None
    fixed_at: list = field(default_factory=list)  # The turn and southwest corner of each `at`.
    shapes: list = field(default_factory=list)  # As they're described.
    marks: list = None  # As they lie in the hall.

    def outline(self):
        """Its southwest and northeast corners, rounded outward."""
        points = [point for mark in self.marks for point in mark.extremes()]
        xs, ys = [point.real for point in points], [point.imag for point in points]
        low = complex(math.floor(min(xs) + EPSILON), math.floor(min(ys) + EPSILON))
        return low, complex(math.ceil(max(xs) - EPSILON), math.ceil(max(ys) - EPSILON))

    def place(self, degrees, southwest):
        turn = {0: 1, 90: 1j, 180: -1, 270: -1j}[degrees]

        def marks(shift):
            return [
                segment(a * turn + shift, b * turn + shift)
                if kind == "line"
                else arc(a * turn + shift, b, angles[0] + degrees, angles[1])
                for kind, a, b, *angles in self.shapes
            ]

        self.marks = marks(0)
        self.marks = marks(southwest - self.outline()[0])


@dataclass
class Hall:
    size: complex = None
    width: int = 50
    spacing: int = 300
    courts: list = field(default_factory=list)  # Each copy is one.
    copies: dict = None  # Those of each court in the description, by its name.

    def colors(self):
        return sorted({court.color for court in self.courts})


def copies_of(court):
    if court.count == 1:
        return [court]
    between = court.margin if court.between is None else court.between
    return [replace(court, name=f"{court.name} {number + 1}", between=between) for number in range(court.count)]


def read_description(text):
    hall = Hall()
    for keyword, *words in filter(None, (line.split("//")[0].split() for line in text.splitlines())):
        if keyword == "hall":
            hall.size = complex(*map(mm, words))
        elif keyword == "line-width":
            hall.width = mm(words[0])
        elif keyword == "spacing":
            hall.spacing = mm(words[0])
        elif keyword == "court":
            court = Court(" ".join(words))
            hall.courts.append(court)
        elif keyword in ("color", "priority", "margin", "count", "between"):
            setattr(court, keyword, {"color": str, "priority": int, "count": int}.get(keyword, mm)(words[0]))
        elif keyword == "at":
            court.fixed_at.append((int(words[2]) if words[2:] else 0, complex(*map(mm, words[:2]))))
        elif keyword in ("line", "rectangle"):
            a, c = complex(*map(mm, words[:2])), complex(*map(mm, words[2:]))
            corners = [a, c] if keyword == "line" else [a, complex(c.real, a.imag), c, complex(a.real, c.imag), a]
            court.shapes += [("line", *ends) for ends in zip(corners, corners[1:])]
        else:
            start, end = map(float, words[3:] or [0, 360])
            court.shapes.append(("arc", complex(*map(mm, words[:2])), mm(words[2]), start, (end - start) % 360 or 360))
    hall.copies = {court.name: copies_of(court) for court in hall.courts}
    hall.courts = [court for copies in hall.copies.values() for court in copies]
    return hall


@dataclass(eq=False)
class Line:
    """All that a court has on one track."""

    court: Court
    track: Straight | Circle
    wanted: list
    shared: dict = None  # The positions that each higher court paints for it.
    owned: list = None
    broken: list = None
    paint: list = None
    slivers: list = None  # Those that are left out.
    shown: list = field(default_factory=list)  # The slivers that stay, over a lower line.

    def owned_stretches(self):
        return stretches(self.track, self.owned)

    def bridged_stretches(self, spacing):
        """What it owns, along with the gaps between its dashes."""
        longest = 2 * spacing - EPSILON
        spans = union(self.wanted, gap=longest)
        if isinstance(self.track, Circle) and len(stretches(self.track, self.wanted)) > 1:
            if spans[0][0] + self.track.length - spans[-1][1] < longest:
                spans = union([(0, spans[0][0]), *spans, (spans[-1][1], self.track.length)])
        return stretches(self.track, without(spans, without(self.wanted, self.owned)))


def slivers(hall, line, higher, lower, is_listed):
    """Yields the runs of a line that are left out. `lower` is the marks of the courts that it outranks."""
    bare = without(line.wanted, line.paint + [span for other in higher if other.track == line.track for span in other.paint])
    for run in stretches(line.track, line.paint):
        if run.length > hall.width + SLACK:
            continue
        if not any(gap.distance(run.at(end)) < 0.01 for gap in stretches(line.track, bare) for end in (0, 1)):
            continue

        # The program rounds each break outward, so its run may be up to a millimeter shorter at each end.
        crossing = [mark for mark in lower if mark.track != line.track and meet(run, mark)]
        if run.length > SLACK and any(meet(Stretch(run.track, run.start + 1, run.end - 1), mark) for mark in crossing):
            line.shown.append(run)
        elif not ((crossing or run.length > hall.width - 0.51) and is_listed(line.court, run)):
            yield run


def settle(hall, is_listed):
    """The lines of all the courts, once those are placed, from the highest down.

    `is_listed` says whether the program kept a run, and is only asked of one that's too near a limit to tell.
    """
    lines = []
    ranked = sorted(hall.courts, key=lambda court: -court.priority)
    for rank, court in enumerate(ranked):
        lower = [mark for other in ranked[rank + 1 :] if other.color != court.color for mark in other.marks]
        higher = list(lines)
        for track in dict.fromkeys(mark.track for mark in court.marks):
            line = Line(court, track, union(span for mark in court.marks if mark.track == track for span in mark.positions()))
            line.shared, line.owned = {}, line.wanted
            for other in higher:
                if other.track == track:
                    left = without(line.owned, other.wanted)
                    line.shared[other.court], line.owned = without(line.owned, left), left

            crossing = [
                stretch
                for other in higher
                if other.track != track and other.court.color != court.color
                for stretch in stretches(other.track, other.paint)
            ]
            line.broken = union(span for own in line.owned_stretches() for other in crossing for span in near(own, other, hall.width))
            line.paint = without(line.owned, line.broken)
            line.slivers = list(slivers(hall, line, higher, lower, is_listed))
            line.broken = union(line.broken + [span for run in line.slivers for span in run.positions()])
            line.paint = without(line.owned, line.broken)
            lines.append(line)
    return lines


def near_parallels(hall, lines):
    """Yields the lower court, the higher one and the stretch, and whether that's too near the limit to tell."""
    for index, line in enumerate(lines):
        for other in lines[:index]:
            if other.court is line.court or other.track == line.track:
                continue
            if isinstance(line.track, Straight) and isinstance(other.track, Straight) and line.track.slope == other.track.slope:
                for own, theirs in itertools.product(line.owned_stretches(), other.owned_stretches()):
                    start, end = (own.track.position(theirs.at(fraction)) for fraction in (0, 1))
                    level = Stretch(own.track, max(own.start, start), min(own.end, end))
                    if level.length > EPSILON and theirs.distance(level.at(0.5)) < hall.spacing - EPSILON:
                        yield line.court, other.court, level, False
            else:
                for own, theirs in itertools.product(line.bridged_stretches(hall.spacing), other.bridged_stretches(hall.spacing)):
                    for part in stretches(own.track, union(near(own, theirs, hall.spacing), gap=1)):
                        if part.length > 4 * hall.spacing - SLACK:
                            yield line.court, other.court, part, part.length < 4 * hall.spacing + SLACK


def losses(hall, lines):
    """Yields the court and the break, and whether that's too near the limit to tell."""
    for line in lines:
        bare = without(line.wanted, [span for other in lines if other.track == line.track for span in other.paint])
        marks = stretches(line.track, line.wanted)
        for part in stretches(line.track, union(bare, gap=1)):
            is_whole = any(abs(own.length - part.length) < EPSILON and own.distance(part.at(0.5)) < EPSILON for own in marks)
            if is_whole or part.length > 10 * hall.width - SLACK:
                yield line.court, part, not is_whole and part.length < 10 * hall.width + SLACK
