#!/usr/bin/env python3
"""Each part of an exercise's file does what README.md says, as the class's table shows."""
import sys

sys.dont_write_bytecode = True
from classroom import expect_table, grade_anew

BASH = [{"file": "*.sh", "command": ["bash", "{file}"]}]

# A value's words fit a prompt in any order, case or number, above a bare ">", or with one typo.
TIP = {
    "run": BASH,
    "values": {
        "bill": {"words": ["bill", "meal"], "answer": "80"},
        "percent": {"words": ["tip", "percent"], "answer": "15"},
    },
    "results": {"tip": {"words": ["tip"]}},
    "cases": [{"name": "whole", "skill": "sums", "expect": {"tip": "12"}}],
}


def tips(questions):
    """A program that's right only if each question got its own answer."""
    return questions + '\n(( b > p )) || b=0\necho "Tip: $((b * p / 100))"\n'


students = {
    "below.sh": tips('echo "Give the bill"; read -p "> " b; echo "Give the percent"; read -p "> " p'),
    "order.sh": tips('read -p "Percent: " p; read -p "What did the MEALS cost? " b'),
    "short.sh": tips('read -p "Bil: " b; read -p "Percent: " p'),
    "tie.sh": tips('read -p "Bill: " b; read -p "Tip on the bill: " p'),
    "typo.sh": tips('read -p "Bill: " b; read -p "Precent: " p'),
}
expect_table(
    grade_anew(students, **TIP),
    "student   sums          total",
    "below.sh  1/1           1/1",
    "order.sh  1/1           1/1",
    "short.sh  0/1 (1 held)  0/1 (1 held)",
    "tie.sh    0/1 (1 held)  0/1 (1 held)",
    "typo.sh   1/1           1/1",
)

# A ruling is on a prompt's words, and a student's own comes before the class's.
students = {
    "ann.sh": tips('read -p "Bill: " b; read -p "TIP on the bill? " p'),
    "bo.sh": tips('read -p "Tip on the bill: " b; read -p "Percent: " p'),
    "cy.sh": tips('read -p "Bill: " b; read -p "Tip for the meal: " p'),
}
rulings = [
    {"prompt": "Tip on the bill:", "value": "percent"},
    {"prompt": "Tip on the bill:", "value": "bill", "student": "bo.sh"},
]
expect_table(
    grade_anew(students, **TIP, rulings=rulings),
    "student  sums          total",
    "ann.sh   1/1           1/1",
    "bo.sh    1/1           1/1",
    "cy.sh    0/1 (1 held)  0/1 (1 held)",
)

# A tolerance includes its ends, and a result is what the screen shows at last.
ASKS = 'read -p "Bill: " b; read -p "Percent: " p\n'
students = {
    "above.sh": ASKS + 'echo "Tip: 8.56"',
    "below.sh": ASKS + 'echo "Tip: 8.54"',
    "color.sh": ASKS + r"printf 'Tip: \033[1;32m8.55\033[0m\n'",
    "over.sh": ASKS + 'echo "Tip: 8.561"',
    "redrawn.sh": ASKS + r"printf 'Tip: 8.55\rTip: 9.55\n'",
}
cents = {"name": "cents", "skill": "sums", "answers": {"bill": "47.50", "percent": "18"}, "expect": {"tip": "8.55"}}
expect_table(
    grade_anew(students, **TIP | {"results": {"tip": {"words": ["tip"], "tolerance": "0.01"}}, "cases": [cents]}),
    "student     sums  total",
    "above.sh    1/1   1/1",
    "below.sh    1/1   1/1",
    "color.sh    1/1   1/1",
    "over.sh     0/1   0/1",
    "redrawn.sh  0/1   0/1",
)

# The teacher's own complaint turns a bad answer down, though quitting may not be enough.
NUMBER = {"run": BASH, "values": {"number": {"words": ["number"], "answer": "5"}}}
DOUBLE = NUMBER | {"results": {"double": {"words": ["double"]}}}
CHECKS = 'while read -p "Number: " n; do if (( n < 0 )); then %s; fi; echo "Double: $((n * 2))"; break; done'
students = {
    "again.sh": CHECKS % 'echo "Too small"; continue',
    "other.sh": CHECKS % 'echo "Nope"; exit 1',
    "quits.sh": CHECKS % 'echo "Too small"; exit 1',
}
checks = DOUBLE | {"complaints": ["too small"], "cases": [{"name": "negative", "skill": "checks", "bad": {"number": "-3"}}]}
rows = ["student   checks        total", "again.sh  1/1           1/1", "other.sh  0/1 (1 held)  0/1 (1 held)"]
expect_table(grade_anew(students, **checks), *rows, "quits.sh  1/1           1/1")
expect_table(grade_anew(students, **checks, must_ask_again=True), *rows, "quits.sh  0/1           0/1")

# Each case gets the whole of the limits, even when the students take turns.
LOOPS = 'read -p "Number: " n; while (( n == 13 )); do %s; done; echo "Double: $((n * 2))"'
students = {
    "prints.sh": LOOPS % 'echo "Double: 26"',
    "right.sh": LOOPS % "break",
    "sleeps.sh": LOOPS % "sleep 1",
    "spins.sh": LOOPS % ":",
}
doublings = [
    {"name": name, "skill": name, "answers": {"number": str(n)}, "expect": {"double": str(n * 2)}}
    for name, n in [("before", 5), ("unlucky", 13), ("after", 7)]
]
expect_table(
    grade_anew(students, "--jobs", "1", **DOUBLE, cases=doublings, limits={"seconds": 1}),
    "student    before  unlucky  after  total",
    "prints.sh  1/1     0/1      1/1    2/3",
    "right.sh   1/1     1/1      1/1    3/3",
    "sleeps.sh  1/1     0/1      1/1    2/3",
    "spins.sh   1/1     0/1      1/1    2/3",
)

# A rule in `run` has to match just one file at the top of a submission. A hidden file is nobody's.
DOUBLES = 'read -p "Number: " n; echo "Double: $((n * 2))"'
students = {name: DOUBLES for name in [".hidden.sh", "ann/lib/rest.sh", "bo/one.sh", "bo/two.sh", "cy.txt"]}
expect_table(
    grade_anew(students | {"ann/double.sh": ". ./lib/rest.sh"}, **DOUBLE, cases=doublings[:1]),
    "student  before        total",
    "ann      1/1           1/1",
    "bo       0/1 (1 held)  0/1 (1 held)",
    "cy.txt   0/1 (1 held)  0/1 (1 held)",
)

# A result for a bad answer holds its case, unless there's another fault. A typed number with no
# label is held too, but loses if the program goes round.
FACTORIAL = """
    while read -p "Number: " n; do
      f=1; for (( i = 2; i <= n; i++ )); do f=$((f * i)); done
      %s
    done
"""
students = {
    "ends.sh": FACTORIAL % 'echo "Result: $f"; (( n < 0 )) || break',
    "killed.sh": FACTORIAL % 'echo "Result: $f"; (( n < 0 )) || kill -KILL $$',
    "round.sh": FACTORIAL % 'echo "Result: $f"',
    "wrong.sh": FACTORIAL % 'echo "Result: $((f + 7))"; (( n < 0 )) || break',
}
two = {"name": "two", "skill": "two", "answers": {"number": "2"}, "expect": {"factorial": "2"}}
negative = {"name": "negative", "skill": "negative", "bad": {"number": "-3"}, "expect": {"factorial": "120"}}
expect_table(
    grade_anew(students, **NUMBER, results={"factorial": {"words": ["factorial"]}}, cases=[two, negative]),
    "student    two           negative      total",
    "ends.sh    0/1 (1 held)  0/1 (1 held)  0/2 (2 held)",
    "killed.sh  0/1           0/1           0/2",
    "round.sh   0/1           0/1 (1 held)  0/2 (1 held)",
    "wrong.sh   0/1           0/1           0/2",
)
