#!/usr/bin/env python3
"""A large class on an overloaded machine gets exact marks, and odd submissions cost nobody else."""
import itertools
import sys

sys.dont_write_bytecode = True
from classroom import expect, grade

FIRST = ["First? ", "Give me the FIRST one: ", "\\e[1mfirst number\\e[0m\\n> ", "Frist: "]
SECOND = ["Second? ", "And the second...", "second\\nYour answer: "]
SUM = ["Sum: $sum", "$sum is the sum", "The sum of $a and $b is $sum.", "$a + $b = $sum"]

students = {}
for number, (first, second, said, order, error) in enumerate(
    itertools.product(FIRST, SECOND, SUM, [1, -1], [0, 1, 100])
):
    questions = [f"printf '{first}'; read a", f"printf '{second}'; read b"][::order]
    source = "\n".join(questions + [f"sum=$((a + b + {error}))", f'echo "{said}"'])
    students[f"{number}_{error}.sh"] = source

odd = {
    "tie.sh": "read -p 'First or second? ' a",
    "empty/notes.txt": "I didn't finish.",
    "old.cobol": "",
    "wordy.sh": "read -p First a; read -p Second b; seq -s ' sum ' 1 8000; echo Sum $((a + b))",
}
grade(students | odd, "-j", "48")

for name in students:
    if not name.endswith("_0.sh"):
        expect(name, "lost lost lost")
    elif "$a + $b" in students[name]:
        # With 0 + 22 and no label, the answer can't be told from an echo.
        expect(name, "earned earned held")
    else:
        expect(name, "earned earned earned")

expect("tie.sh", "held held held", "fits first and second equally well")
expect("empty", "held held held", "no rule in `run` matches")
expect("old.cobol", "held held held", "no-such-compiler didn't start")
expect("wordy.sh", "earned earned earned")
