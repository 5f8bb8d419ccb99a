"""Runs the built program, $PROGRAM, for the scripts, and reads its summary. Each script starts in an empty folder."""
import os
import random
import re
import resource
import subprocess
import sys
from dataclasses import dataclass
from pathlib import Path

from model import mm


def run(text, *options, cpu_seconds=None):
    """Runs it on a description, and stops it if it uses more than `cpu_seconds` of processor time."""

    def limit():
        resource.setrlimit(resource.RLIMIT_CPU, (cpu_seconds, cpu_seconds))

    Path("hall").write_text(text, encoding="utf-8")
    command = [os.environ["PROGRAM"], "hall", *options]
    return subprocess.run(command, capture_output=True, encoding="utf-8", preexec_fn=limit if cpu_seconds else None)


def summary_of(text, *options, cpu_seconds=None):
    result = run(text, *options, cpu_seconds=cpu_seconds)
    given = f", given {cpu_seconds} s of processor time" if cpu_seconds else ""
    assert result.returncode == 0, f"the program ended with {result.returncode}{given}: {result.stderr}"
    return result.stdout


@dataclass
class CourtRow:
    """A row of the summary's first table, with its lengths in millimeters."""

    name: str
    color: str
    turn: int
    corner: complex
    painted: int
    shared: int
    broken: int


def court_rows(summary):
    rows = []
    for row in summary.split("\n\n")[1].splitlines()[1:]:
        name, color, turn, west, south, *lengths = re.split(r"  +", row)
        assert turn in ("0°", "90°", "180°", "270°"), f"{name} has a turn of {turn}"
        rows.append(CourtRow(name, color, int(turn.rstrip("°")), complex(mm(west), mm(south)), *map(mm, lengths)))
    return rows


def positions_in(summary):
    """The turn and corner of each court or copy, by its name."""
    return {row.name: (row.turn, row.corner) for row in court_rows(summary)}


def seeds(usual_count):
    """To try more halls than usual, give any script that draws them a number."""
    return range(int(sys.argv[1]) if sys.argv[1:] else usual_count)


def check_drawn(check, draw, seeds, rounds):
    """Draws a hall from each seed, and passes it to `check` with its options. The seeds take the rounds in turn."""
    for seed in seeds:
        text = draw(random.Random(seed))
        options = ["--rounds", str(rounds[seed % len(rounds)])]
        try:
            check(text, *options)
        except Exception:
            print(f"with seed {seed} and {' '.join(options)}:\n{text}", file=sys.stderr)
            raise


class Coverage:
    """The kinds of case that have to come up in some hall, so that no check goes unused."""

    def __init__(self, *kinds):
        self.counts = dict.fromkeys(kinds, 0)

    def note(self, kind, count=1):
        self.counts[kind] += count

    def check(self):
        missing = [kind for kind, count in self.counts.items() if not count]
        assert not missing, f"these never came up: {missing}"
