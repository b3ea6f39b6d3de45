#!/usr/bin/env python3
"""The teacher decides cases, and each decision counts for just the work that it was made on."""
import os
import subprocess
import sys
import time
from pathlib import Path

sys.dont_write_bytecode = True
from classroom import expect_rows, grade, submit, teacher

ASKS = 'read -p "Bill: " b || exit 0\nread -p "Percent: " p || exit 0\n'
PRINTS = 'printf "%s: %%d.%%02d\\n" $((b * p / 100)) $((b * p %% 100))\n'
students = {
    "ann.sh": ASKS + PRINTS % "Tip",
    "bo.sh": ASKS + PRINTS % "Total tip",
    "cy.sh": ASKS + 'echo "Tip: $((b * p / 100))"\n',
    "dee.sh": 'read -p "Your name: " n || exit 0\n' + ASKS + PRINTS % "Tip",
}
whole = {"name": "round", "skill": "arithmetic", "points": 2, "expect": {"tip": "12"}}
cents = {"name": "cents", "skill": "arithmetic", "points": 3, "answers": {"bill": "50"}, "expect": {"tip": "7.50"}}
ending = {"name": "no input", "skill": "ending", "end_input_at": "bill"}
tip = {
    "values": {"bill": {"words": ["bill"], "answer": "80"}, "percent": {"words": ["percent"], "answer": "15"}},
    "results": {"tip": {"words": ["tip"]}, "total": {"words": ["total"]}},
    "cases": [whole, cents, ending],
}


def saved(name):
    return Path("reports", name).read_text()


expect_rows(
    grade(students, **tip),
    "ann.sh 5/5 1/1 6/6",
    "bo.sh 0/5 (5 held) 1/1 1/6 (5 held)",
    "cy.sh 2/5 1/1 3/6",
    "dee.sh 0/5 (5 held) 0/1 (1 held) 0/6 (6 held)",
)
expect_rows(teacher("decide", "bo.sh", "cents", "1", "Say which total is the tip"), "bo.sh 1/5 (2 held) 1/1 2/6 (2 held)")
assert "== cents (arithmetic): 1 of 3 points, decided by the teacher\n  TEACHER: Say which total is the tip\n  | Bill:" in saved("students/bo.sh.txt")
expect_rows(teacher("accept", "bo.sh", "The tip is right"), "bo.sh 3/5 1/1 4/6")
assert "bo.sh" not in saved("review.txt") and "bo.sh,arithmetic,3,2,0" in saved("marks.csv")
assert teacher("decide", "dee.sh", "cents", "4", "The case has only three", code=2).stdout == ""

# A decision is on the work that was graded, and not on what's been handed in since.
changed = {"cy.sh": ASKS + 'echo "Tip: $((b / p * 100))"\n'}
submit(changed, **tip)
expect_rows(teacher("decide", "cy.sh", "cents", "2", "Only the cents are dropped"), "cy.sh 4/5 1/1 5/6")
tip["values"]["name"] = {"words": ["name"], "answer": "Sam"}
tip["cases"] = [cents, whole, ending]
expect_rows(grade(students | changed, **tip), "bo.sh 3/5 1/1 4/6", "cy.sh 0/5 1/1 1/6", "dee.sh 5/5 1/1 6/6", set_aside=1)
assert "since the submission changed\n  2 of 3 points: Only the cents are dropped\n" in saved("review.txt")
assert "TEACHER" not in saved("students/cy.sh.txt")

whole["points"] = 4
expect_rows(grade(students, **tip), "bo.sh 1/7 (4 held) 1/1 2/8 (4 held)", "cy.sh 6/7 1/1 7/8", set_aside=1)
assert "since the case changed\n  2 of 2 points: The tip is right\n" in saved("review.txt")
expect_rows(teacher("undo", "bo.sh", "cents"), "bo.sh 0/7 (7 held) 1/1 1/8 (7 held)")
teacher("undo", "bo.sh", "round")

# Work that can't be started has decisions too, which go by its files and not by the rules in `run`.
odd = {"eve/tip.txt": ASKS, os.fsdecode(b"-\xff" + b"x" * 253): ASKS}
grade(odd, **tip)
for name in odd:
    teacher("accept", name.split("/")[0], "Read by hand")
tip["run"] = [{"file": "*", "command": ["bash", "{file}"]}]
expect_rows(grade({}, **tip), "eve 7/7 1/1 8/8")
expect_rows(grade({"eve/more.txt": ""}, **tip), "eve 0/7 (7 held) 0/1 (1 held) 0/8 (8 held)", set_aside=3)
Path("class/eve/more.txt").unlink()

# Assistants decide at once, during a grading whose last program is waiting for them.
here = Path.cwd()
waiting = f"touch '{here}/started'; until [ -e '{here}/decided' ]; do sleep 0.05; done\n" + students["ann.sh"]
grader = subprocess.Popen(submit({"zed.sh": waiting}, **tip, limits={"seconds": 200}), stdout=subprocess.PIPE, text=True)
while not Path("started").exists():
    assert grader.poll() is None
    time.sleep(0.01)
commands = [
    subprocess.Popen([os.environ["PROGRAM"], "decide", "reports", name, case["name"], "0", "Late"], stdout=subprocess.DEVNULL)
    for name in students
    for case in tip["cases"]
]
try:
    assert all(command.wait(100) == 0 for command in commands)
finally:
    Path("decided").touch()
rows = [row.split() for row in grader.communicate(timeout=100)[0].splitlines()]
assert all([name, "0/7", "0/1", "0/8"] in rows for name in students) and ["zed.sh", "7/7", "1/1", "8/8"] in rows, rows
