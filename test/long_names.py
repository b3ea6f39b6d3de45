#!/usr/bin/env python3
"""A submission is graded and gets a report of its own, however long its name is."""
import os
import sys
from pathlib import Path

sys.dont_write_bytecode = True
from classroom import grade

ADDS = "read -p First a; read -p Second b; echo Sum $((a + b + %d))"


def reports_of(names):
    """Grades a class in which every other student is wrong, and returns each one's report's name."""
    table = grade({name: ADDS % (at % 2) for at, name in enumerate(names)}).stdout
    marks = Path("reports/marks.csv").read_text()
    reports = {path.read_text().split("\n")[0]: path.name for path in Path("reports/students").iterdir()}
    assert len(os.listdir("reports/students")) >= len(names)
    for at, name in enumerate(names):
        earned = 0 if at % 2 else 3
        assert [name, f"{earned}/3", f"{earned}/3"] in [row.split() for row in table.splitlines()], table
        assert f"{name},adding,{earned}," in marks, marks
    return [reports[f"Sum: {name}"] for name in names]


names = ["x" * 249 + "1.sh", "x" * 249 + "2.sh"]
reports_of(names)

# Every length near the limit, with a character of each size at the cut. A name that fits is kept.
for letter in "yé語😀":
    for size in range(248, 256):
        count, padding = divmod(size - len(".sh"), len(letter.encode()))
        names.append("z" * padding + letter * count + ".sh")
first = reports_of(names)
for name, report in zip(names, first):
    assert (report == f"{name}.txt") == (len(name.encode()) <= 251), report
assert reports_of(names) == first

# A classmate may have the very name that another's was shortened to.
twin = first[0].removesuffix(".txt")
Path("class", twin).mkdir()
Path("class", twin, "main.sh").write_text(ADDS % 0)
assert reports_of(names)[0] != first[0]
assert Path("reports/students", first[0]).read_text().startswith(f"Sum: {twin}\n")
