#!/usr/bin/env python3
"""A pass mark gives each student a result, which follows the teacher's decisions."""
import shutil
import sys
from pathlib import Path

sys.dont_write_bytecode = True
from classroom import expect_table, grade, run, submit, teacher

ASKS = 'read -p "Bill: " b || exit 0\nread -p "Percent: " p || exit 0\n'
PRINTS = 'printf "Tip: %d.%02d\\n" $((b * p / 100)) $((b * p % 100))\n'
students = {
    "ann.sh": ASKS + PRINTS,
    "cy.sh": ASKS + 'echo "Tip: $((b * p / 100))"\n',
    "eve.sh": ASKS + 'echo "Tip: $((b / p * 100))"\n',
}
whole = {"name": "round", "skill": "arithmetic", "points": 2, "expect": {"tip": "12"}}
cents = {"name": "cents", "skill": "arithmetic", "points": 3, "answers": {"bill": "50"}, "expect": {"tip": "7.50"}}
tip = {
    "values": {"bill": {"words": ["bill"], "answer": "80"}, "percent": {"words": ["percent"], "answer": "15"}},
    "results": {"tip": {"words": ["tip"]}, "total": {"words": ["total"]}},
    "cases": [whole, cents, {"name": "no input", "skill": "ending", "end_input_at": "bill"}],
}


def expect_results(ended, *table):
    """Checks the table, and that each student's report has the same result as their row, or none."""
    expect_table(ended, *table)
    for row in table[1:]:
        cells = row.split()
        lines = Path("reports/students", cells[0] + ".txt").read_text().splitlines()
        assert lines[4].startswith("total "), lines
        assert lines[5].split() == (["result", cells[-1]] if table[0].endswith("result") else []), lines


HEADINGS = "student  arithmetic  ending  total  result"
ANN = "ann.sh   5/5         1/1     6/6    pass"
expect_results(grade(students, **tip, pass_mark=50), HEADINGS, ANN, "cy.sh    2/5         1/1     3/6    pass", "eve.sh   0/5         1/1     1/6    fail")

# The commands go by the saved grading's pass mark, and not by the one that the exercise has now.
submit(students, **tip, pass_mark=90)
EVE = "eve.sh   2/5         1/1     3/6    pass"
expect_results(teacher("decide", "eve.sh", "cents", "2", "Only the order of the division is wrong"), HEADINGS, ANN, "cy.sh    2/5         1/1     3/6    pass", EVE)
CY = "cy.sh    2/5         0/1     2/6    fail"
expect_results(teacher("decide", "cy.sh", "no input", "0", "Say something before you quit"), HEADINGS, ANN, CY, EVE)

# Changing, removing and adding a pass mark leave the decisions and marks.csv as they were.
marks = Path("reports/marks.csv").read_bytes()
expect_results(grade(students, **tip, pass_mark=100), HEADINGS, ANN, CY, "eve.sh   2/5         1/1     3/6    fail")
expect_results(
    grade(students, **tip),
    "student  arithmetic  ending  total",
    "ann.sh   5/5         1/1     6/6",
    "cy.sh    2/5         0/1     2/6",
    "eve.sh   2/5         1/1     3/6",
)
assert Path("reports/marks.csv").read_bytes() == marks
expect_results(grade(students, **tip, pass_mark=50), HEADINGS, ANN, CY, EVE)
expect_results(teacher("undo", "eve.sh", "cents"), HEADINGS, ANN, CY, "eve.sh   0/5         1/1     1/6    fail")

# Nothing is rounded.
shutil.rmtree("reports")
whole["points"] = cents["points"] = 1
for pass_mark, result in [(66, "pass"), (67, "fail")]:
    expect_results(
        grade(students, **tip, pass_mark=pass_mark),
        HEADINGS,
        "ann.sh   2/2         1/1     3/3    pass",
        "cy.sh    1/2         1/1     2/3    " + result,
        "eve.sh   0/2         1/1     1/3    fail",
    )

ended = run(submit(students, **tip, pass_mark=101), code=2)
assert ended.stdout == "" and "pass_mark" in ended.stderr, ended

# A prompt that fits two values leaves the result to the teacher.
shutil.rmtree("class")
students = {"dee.sh": ASKS.replace("Percent", "Percent of the bill") + PRINTS}
expect_results(grade(students, **tip, pass_mark=67), "student  arithmetic    ending  total         result", "dee.sh   0/2 (2 held)  1/1     1/3 (2 held)  held")
expect_results(teacher("accept", "dee.sh", "It's right"), HEADINGS, "dee.sh   2/2         1/1     3/3    pass")
