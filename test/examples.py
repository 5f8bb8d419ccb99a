#!/usr/bin/env python3
"""Checks the plans for the example halls, with the default rounds."""
import re
import sys
import textwrap
from pathlib import Path

sys.dont_write_bytecode = True
from auditing import audit, saved
from descriptions import example, with_fixed
from harness import summary_of
from model import mm

SCHOOL = example("school")
ALL_CLEAR = "No two courts run side by side within 0.3 m."


def total_of(summary):
    return mm(re.search(r"^Total +(\S+)$", summary, re.MULTILINE)[1])


def check_readme():
    """The first plan in README.md is as it's shown there."""
    readme = (Path(__file__).parent / "../README.md").read_text(encoding="utf-8")
    audit(example("small"))
    first_line_to_tape = saved("taping-white.txt").split("\n\n")[2]
    for shown in example("small"), saved("summary.txt"), first_line_to_tape:
        assert textwrap.indent(shown, "    ") in readme, f"README.md should show:\n{shown}"


def check_school():
    summary = summary_of(SCHOOL)
    assert ALL_CLEAR in summary and "Total    586.175" in summary, summary


def check_school_around_a_fixed_court():
    """With a small court fixed where the school's plan has it, the others still find their places around it."""
    summary = summary_of(with_fixed(SCHOOL, "Volleyball", [(0, 8433 + 5905j)]))
    assert "Volleyball  green       0°  8.433  5.905" in summary, summary
    assert ALL_CLEAR in summary and "Total    586.175" in summary, summary


def check_school_without_basketball():
    """Three of these courts can share one side, but there's a floor with less paint that doesn't."""
    text = re.sub(r"^hall .*", "hall 36.5 21.8", SCHOOL, flags=re.MULTILINE)
    summary = summary_of(re.sub(r"court Basketball\n(.+\n)*\n", "", text))
    assert ALL_CLEAR in summary and total_of(summary) <= mm(397.929), summary


def check_four_courts():
    """Four courts that were drawn by hand took 849.636 m of paint, with 2.863 m of near-parallel.

    A meter of that costs 3 to 6 m, so the drawing is charged the least here, and the example the most.
    """
    summary = summary_of(example("four-court"))
    near = sum(map(mm, re.findall(r", for (\S+) m", summary)))
    assert "Badminton 4  white" in summary and "Warning" not in summary, summary
    assert total_of(summary) + 6 * near <= mm(849.636) + 3 * mm(2.863), summary


check_readme()
check_school()
check_school_around_a_fixed_court()
check_school_without_basketball()
check_four_courts()
