"""Plain geometry for the scripts, which shares no code with the program. Points are complex numbers, in millimeters.

A position is a distance along a track, and a set of positions is a sorted list of (start, end).
"""
import cmath
import math
from dataclasses import dataclass
from fractions import Fraction

EPSILON = 1e-6
ROUNDING = 0.75  # How far a point moves when it's rounded to whole millimeters.
SLACK = 2  # A break is rounded outward, and then the sheet rounds the ends of each run.


@dataclass(frozen=True)
class Straight:
    """The line y = slope * x + intercept, or x = intercept if it has no slope."""

    slope: Fraction | None
    intercept: Fraction

    def __post_init__(self):
        is_upright = self.slope is None
        along = 1j if is_upright else complex(1, self.slope)
        object.__setattr__(self, "along", along / abs(along))
        object.__setattr__(self, "origin", float(self.intercept) * (1 if is_upright else 1j))

    def point(self, position):
        return self.origin + self.along * position

    def position(self, point, start=None):
        return ((point - self.origin) / self.along).real


@dataclass(frozen=True)
class Circle:
    center: complex
    radius: int

    @property
    def length(self):
        return math.tau * self.radius

    def point(self, position):
        return self.center + cmath.rect(self.radius, position / self.radius)

    def position(self, point, start=0):
        """The first position from `start` on."""
        return start + (cmath.phase(point - self.center) * self.radius - start) % self.length


@dataclass(frozen=True)
class Stretch:
    """On a circle, this may go on past a full turn."""

    track: Straight | Circle
    start: float
    end: float

    @property
    def length(self):
        return self.end - self.start

    def at(self, fraction):
        return self.track.point(self.start + fraction * self.length)

    def samples(self, count):
        return [self.at(step / count) for step in range(count + 1)]

    def distance(self, point):
        position = self.track.position(point, self.start)
        if self.start <= position <= self.end:
            return abs(self.track.point(position) - point)
        return min(abs(self.at(0) - point), abs(self.at(1) - point))

    def positions(self):
        if isinstance(self.track, Straight) or self.end <= self.track.length:
            return [(self.start, self.end)]
        return union([(0, self.end - self.track.length), (self.start, self.track.length)])

    def extremes(self):
        """The points at which it can be furthest north, south, east or west."""
        points = [self.at(0), self.at(1)]
        if isinstance(self.track, Circle):
            points += [self.track.center + self.track.radius * way for way in (1, 1j, -1, -1j)]
        return [point for point in points if self.distance(point) < EPSILON]


def segment(a, b):
    x, y, run, rise = int(a.real), int(a.imag), int((b - a).real), int((b - a).imag)
    track = Straight(Fraction(rise, run), y - Fraction(rise, run) * x) if run else Straight(None, Fraction(x))
    return Stretch(track, *sorted([track.position(a), track.position(b)]))


def arc(center, radius, start, sweep):
    """Takes its angles in degrees."""
    first = math.radians(start % 360) * radius
    return Stretch(Circle(center, radius), first, first + math.radians(sweep) * radius)


def union(spans, gap=EPSILON):
    """Joins the spans that overlap, or are less than `gap` apart."""
    joined = []
    for start, end in sorted(spans):
        if joined and start - joined[-1][1] < gap:
            joined[-1] = (joined[-1][0], max(joined[-1][1], end))
        else:
            joined.append((start, end))
    return joined


def without(spans, cuts):
    for low, high in cuts:
        parts = [part for start, end in spans for part in [(start, min(end, low)), (max(start, high), end)]]
        spans = [(start, end) for start, end in parts if end - start > EPSILON]
    return spans


def size_of(spans):
    return sum(end - start for start, end in spans)


def stretches(track, spans):
    """Makes one stretch of an arc that passes due east."""
    if isinstance(track, Circle) and len(spans) > 1 and spans[0][0] + track.length - spans[-1][1] < EPSILON:
        spans = spans[1:-1] + [(spans[-1][0], track.length + spans[0][1])]
    return [Stretch(track, *span) for span in spans]


def near(stretch, other, limit):
    """The positions on a stretch that are less than `limit` from another, found by walking along it."""

    def clearance(position):
        return other.distance(stretch.track.point(position)) - limit + EPSILON

    position, room = stretch.start, clearance(stretch.start)
    edges = [position] if room < 0 else []
    while position < stretch.end:
        # The distance can't change by more than the length of a step.
        low, was_near = position, room < 0
        high = position = min(position + max(abs(room), 1), stretch.end)
        room = clearance(position)
        if (room < 0) != was_near:
            while high - low > 0.001:
                middle = (low + high) / 2
                low, high = (middle, high) if (clearance(middle) < 0) == was_near else (low, middle)
            edges.append(high if was_near else low)  # Outward, so that no false speck is left.

    found = union(zip(edges[::2], edges[1::2] + [stretch.end]))
    if isinstance(stretch.track, Straight):
        return found
    turn = stretch.track.length
    moved = [(start - turn, end - turn) if start >= turn else (start, end) for start, end in found]
    return union(span for ends in moved for span in Stretch(stretch.track, *ends).positions())


def meet(stretch, other):
    """Whether two stretches cross or touch, found by halving the first."""
    distance = other.distance(stretch.at(0.5))
    if distance < 0.002:
        return True
    middle = (stretch.start + stretch.end) / 2
    halves = Stretch(stretch.track, stretch.start, middle), Stretch(stretch.track, middle, stretch.end)
    return distance < stretch.length / 2 + 0.001 and any(meet(half, other) for half in halves)
