"""An audit runs the built program, and checks the rules against the files that it saves.

This shares no code with the program. It takes only each court's turn and corner from the summary,
works out the floor from the description by model.py, and compares the files with that.
"""
import re
from dataclasses import dataclass
from pathlib import Path

from geometry import EPSILON, ROUNDING, SLACK, Circle, Stretch, size_of, union, without
from harness import Coverage, court_rows, summary_of
from model import Line, losses, meters, mm, near_parallels, read_description, settle
from pictures import check_diagram, check_plan, length_of, runs_of

NUMBER = r"(-?[\d.]+)"
POINT = rf"W +{NUMBER}  S +{NUMBER}"

coverage = Coverage(
    *(f"a turn of {degrees}°" for degrees in (0, 90, 180, 270)),
    *("a shared side", "a shared slant", "a shared arc", "a line that one color shares", "a tie", "a break"),
    *("a sheet with two courts", "a sheet with nothing to paint"),
    *("a straight near-parallel", "a curved near-parallel", "a long break", "a swallowed mark"),
    *("a square sliver", "a slanted sliver", "a curved sliver", "a sliver that stays"),
)


@dataclass
class Row:
    start: complex
    end: complex
    length: int
    is_whole_circle: bool

    def on(self, track):
        """The row as a stretch of a track, or None if its ends and length don't fit that."""
        start = track.position(self.start)
        end = start + self.length if isinstance(track, Circle) else track.position(self.end)
        stretch = Stretch(track, start, max(start, end))
        fits = (
            abs(stretch.at(0) - self.start) < ROUNDING
            and abs(stretch.at(1) - self.end) < SLACK
            and abs(stretch.length - self.length) < SLACK
            and (not self.is_whole_circle or isinstance(track, Circle) and abs(self.length - track.length) <= 0.5)
        )
        return stretch if fits else None

    def lies_exactly_on(self, track):
        return all(abs(track.point(track.position(end)) - end) < EPSILON for end in (self.start, self.end))


@dataclass
class Entry:
    """A numbered line of a taping sheet."""

    line: Line
    rows: list

    def runs(self):
        return [row.on(self.line.track) for row in self.rows]


def saved(name):
    return Path("plan", name).read_text(encoding="utf-8")


def saved_sheet(color):
    return saved(f"taping-{color.lstrip('#')}.txt")


def read_row(text):
    found = re.fullmatch(rf"    from  {POINT}   to  {POINT}   length +{NUMBER}(  \(the whole circle\))?", text)
    x1, y1, x2, y2, length = map(mm, found.groups()[:5])
    return Row(complex(x1, y1), complex(x2, y2), length, bool(found[6]))


def is_listed(court, run):
    text = saved_sheet(court.color).split("To paint:")[0]
    rows = [read_row(row) for row in text.splitlines() if row.startswith("    from")]
    return any(abs(row.start - run.at(0)) < SLACK and abs(row.end - run.at(1)) < SLACK for row in rows)


def describe(track):
    if isinstance(track, Circle):
        west, south = meters(track.center.real), meters(track.center.imag)
        return f"radius {meters(track.radius)}, centered {west} from the west wall and {south} from the south"
    if track.slope:
        return "straight, on a slant"
    return f"straight, {meters(int(track.intercept))} from the {'west' if track.slope is None else 'south'} wall"


def check_covers_once(stretches, expected, what):
    """The stretches have the expected positions and no others, and none of them twice."""
    found = union(span for stretch in stretches for span in stretch.positions())
    for start, end in without(found, expected):
        assert end - start < SLACK, f"{what} has too much, from {start} to {end}"
    for start, end in without(expected, found):
        assert end - start < SLACK, f"{what} is missing from {start} to {end}"
    assert sum(stretch.length for stretch in stretches) < size_of(found) + SLACK, f"{what} is listed twice"


def check_sheet(hall, lines, color):
    """Returns the sheet's entries, and the stretches that it leaves to others, each with its line and owner."""
    text = saved_sheet(color)
    title, notes, *blocks = text.rstrip("\n").split("\n\n")
    assert title == f"Taping sheet for {color}" and f"Lines are {hall.width / 1000:g} m wide" in notes
    sharing = blocks.pop().splitlines()[1:] if blocks[-1].startswith("Shared with another court") else []
    total = blocks.pop()
    own = [line for line in lines if line.court.color == color]

    entries = []
    for number, block in enumerate(blocks, 1):
        heading, *rows = block.splitlines()
        rows = [read_row(row) for row in rows]
        fitting = [
            line
            for line in own
            if heading == f"{number}. {line.court.name}: {describe(line.track)}" and all(row.on(line.track) for row in rows)
        ]
        if len(fitting) > 1:  # Slants in a crowd can be closer than the slack, so go by their exact ends.
            fitting = [line for line in fitting if all(row.lies_exactly_on(line.track) for row in rows)]
        assert rows and len(fitting) == 1, f"this isn't one line of a court:\n{block}"
        entries.append(Entry(fitting[0], rows))
    assert total == f"To paint: {meters(length_of(entries))} m", "a sheet's rows don't add up"

    shared = []
    for heading, row in zip(sharing[::2], map(read_row, sharing[1::2]), strict=True):
        fitting = [
            (line, owner, row)
            for line in own
            for owner in line.shared
            if heading == f"  {line.court.name} uses {owner.name}'s {owner.color} line" and row.on(line.track)
        ]
        if len(fitting) > 1:  # A millimeter at a corner is within the slack of both sides.
            fitting = [(line, owner, row) for line, owner, _ in fitting if row.lies_exactly_on(line.track)]
        assert len(fitting) == 1, f"this isn't one shared line: {heading} {row}"
        shared += fitting

    for line in own:
        what = f"{line.court.name}'s line ({describe(line.track)})"
        check_covers_once(runs_of(entry for entry in entries if entry.line is line), line.paint, what)
        for owner, positions in line.shared.items():
            given = [row.on(line.track) for user, other, row in shared if user is line and other is owner]
            check_covers_once(given, positions, f"what {what} shares with {owner.name}")
            if positions:
                coverage.note("a shared arc" if isinstance(line.track, Circle) else "a shared slant" if line.track.slope else "a shared side")
                coverage.note("a line that one color shares", owner.color == color)
                coverage.note("a tie", owner.priority == line.court.priority)
    coverage.note("a sheet with two courts", len({entry.line.court for entry in entries}) > 1)
    coverage.note("a sheet with nothing to paint", not entries)
    return entries, shared


def check_harms(hall, entries):
    """Looks at points along the courts and the sheets' runs, without the model's idea of who gives way."""
    ranked = sorted(hall.courts, key=lambda court: -court.priority)
    for rank, court in enumerate(ranked):
        room = max(court.margin, hall.width / 2) - 0.001
        runs = runs_of(entry for entry in entries if entry.line.court is court)
        higher = [mark for other in ranked[:rank] for mark in other.marks]
        for mark in court.marks:
            for point in mark.extremes() + mark.samples(150):
                assert room <= point.real <= hall.size.real - room, f"{court.name} is too near a wall"
                assert room <= point.imag <= hall.size.imag - room, f"{court.name} is too near a wall"
                # A break reaches a width from a higher line, and a sliver less than a width more.
                assert any(run.distance(point) < SLACK for run in runs) or any(
                    other.distance(point) < 2 * hall.width + SLACK for other in higher
                ), f"{court.name} is missing at {point}"

        rivals = runs_of(entry for entry in entries if entry.line.court.color != court.color)
        for run in runs:
            for point in run.samples(20):
                assert any(mark.distance(point) < SLACK for mark in court.marks), f"{court.name} has stray paint at {point}"
                # Only the end of a run may meet another color, where it carries on from a shared stretch.
                is_at_end = min(abs(point - run.at(0)), abs(point - run.at(1))) < hall.width + SLACK
                for other in rivals:
                    is_apart = other.distance(point) > hall.width - SLACK
                    assert is_apart or is_at_end and other.track == run.track, f"{court.name} overlaps at {point}"


def check_tables(hall, lines, entries, shared, court_table, color_table):
    for court, listed in zip(hall.courts, court_table, strict=True):
        name, painted, given, broken = listed.name, listed.painted, listed.shared, listed.broken
        own = [line for line in lines if line.court is court]
        assert (name, listed.color) == (court.name, court.color)
        assert painted == length_of(entry for entry in entries if entry.line.court is court), f"{name}'s Painted"
        assert given == sum(row.length for line, _, row in shared if line.court is court), f"{name}'s Shared"
        breaks = [span for line in own for span in line.broken]
        assert abs(broken - size_of(breaks)) <= SLACK * len(breaks), f"{name}'s Broken"
        # Each piece is rounded to the millimeter.
        pieces = sum(len(line.paint) + len(line.broken) + sum(map(len, line.shared.values())) for line in own)
        assert abs(painted + given + broken - sum(size_of(line.wanted) for line in own)) <= pieces / 2, f"{name}'s lengths"
        coverage.note("a break", len(breaks))

    _, *rows, total = (row.split() for row in color_table.splitlines())
    lengths = {color: [entry for entry in entries if entry.line.court.color == color] for color in hall.colors()}
    assert sorted(rows) == [[color, meters(length_of(own))] for color, own in lengths.items() if own]
    assert total == ["Total", meters(length_of(entries))]


def check_cautions(hall, lines, text):
    heading, *rows = text.splitlines()
    if any(row.startswith("  ") for row in rows):
        assert heading == f"These still run side by side within {hall.spacing / 1000:g} m:"
    else:
        assert heading == f"No two courts run side by side within {hall.spacing / 1000:g} m."

    expected = []
    for court, other, part, is_borderline in near_parallels(hall, lines):
        expected.append((f"  {court.name} and {other.name},", part, is_borderline))
        coverage.note("a curved near-parallel" if isinstance(part.track, Circle) else "a straight near-parallel")
    for court, part, is_borderline in losses(hall, lines):
        expected.append((f"Warning: a higher line leaves {court.name} unpainted", part, is_borderline))
        coverage.note("a long break" if part.length > 10 * hall.width else "a swallowed mark")

    for row in rows:
        start, length, x, y = re.fullmatch(rf"(.*) for {NUMBER} m around \({NUMBER}, {NUMBER}\)", row).groups()
        fitting = [
            (words, part, is_borderline)
            for words, part, is_borderline in expected
            if words == start and abs(part.length - mm(length)) < SLACK and abs(part.at(0.5) - complex(mm(x), mm(y))) < SLACK
        ]
        assert fitting, f"the summary shouldn't have: {row}"
        expected.remove(fitting[0])
    for words, part, is_borderline in expected:
        assert is_borderline, f"the summary lacks: {words} for {part.length} mm around {part.at(0.5)}"


def audit(text, *options):
    """Saves the files in plan/, and returns the model's hall with its courts in place."""
    summary = summary_of(text, "--out", "plan", *options)
    assert summary == saved("summary.txt")
    _, _, color_table, cautions = summary.split("\n\n")
    rows = court_rows(summary)

    hall = read_description(text)
    for court, row in zip(hall.courts, rows, strict=True):
        court.place(row.turn, row.corner)
        coverage.note(f"a turn of {row.turn}°")
    lines = settle(hall, is_listed)
    for line in lines:
        shape = "curved" if isinstance(line.track, Circle) else "slanted" if line.track.slope else "square"
        coverage.note(f"a {shape} sliver", len(line.slivers))
        coverage.note("a sliver that stays", len(line.shown))

    entries, shared = [], []
    for color in hall.colors():
        own_entries, own_shared = check_sheet(hall, lines, color)
        entries += own_entries
        shared += own_shared
    check_harms(hall, entries)
    check_tables(hall, lines, entries, shared, rows, color_table)
    check_cautions(hall, lines, cautions)
    check_plan(hall, lines, entries, shared)
    for color in hall.colors():
        check_diagram(hall, entries, color)
    return hall
