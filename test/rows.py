"""Helpers for the scripts that try many programs on one exercise, with a row for each program."""
from pathlib import Path
from typing import NamedTuple

from classroom import expect, grade_anew


class Row(NamedTuple):
    program: str  # a script for bash, unless it begins with "#!"
    outcomes: str  # one for each case, as in "earned held"
    quotes: str = ""  # a line that the student's report and the review list both quote
    says: str = ""  # a phrase in the report


def values(**answers):
    """Values that are each asked for by their own name."""
    return {word: {"words": [word], "answer": answer} for word, answer in answers.items()}


def results(*words):
    """Results that are each labeled by their own name."""
    return {word: {"words": [word]} for word in words}


def cases(*terms):
    return [{"name": f"case {at}", "skill": "logic"} | each for at, each in enumerate(terms)]


def check(exercise, *rows):
    """Grades the rows' programs as one class, and checks each one's report."""
    students = {f"{at}.{'run' if row.program.startswith('#!') else 'sh'}": row for at, row in enumerate(rows)}
    grade_anew({student: row.program for student, row in students.items()}, **exercise)
    review = Path("reports/review.txt").read_text()
    for student, row in students.items():
        quoted = f'"{row.quotes}"' if row.quotes else ""
        expect(student, row.outcomes, row.says, quoted)
        assert not quoted or any(
            entry.startswith(f"{student}: ") and quoted in entry for entry in review.splitlines()
        ), f"expected {quoted} for {student} in:\n{review}"
