"""Helpers for the scripts that grade real programs with the built program, $PROGRAM."""
import json
import os
import re
import subprocess
import tempfile
import textwrap
from pathlib import Path

TOP = os.getcwd()

# Add two numbers. In the last case the right answer is also one of those that were typed.
EXERCISE = {
    "title": "Sum",
    "run": [
        {"file": "*.py", "command": ["python3", "{file}"]},
        {"file": "*.sh", "command": ["bash", "{file}"]},
        {"file": "*.js", "command": ["node", "{file}"]},
        {"file": "*.java", "command": ["java", "{file}"]},
        {"file": "*.c", "command": ["sh", "-c", 'cc -w "$0" -o program && ./program', "{file}"]},
        {"file": "*.run", "command": ["{file}"]},
        {"file": "*.cobol", "command": ["no-such-compiler", "{file}"]},
    ],
    "values": {
        "first": {"words": ["first"], "answer": "20"},
        "second": {"words": ["second"], "answer": "22"},
        "again": {"words": ["again"], "answer": "n"},
    },
    "results": {"sum": {"words": ["sum"]}},
    "cases": [
        {"name": "plain", "skill": "adding", "expect": {"sum": "42"}},
        {"name": "unlucky", "skill": "adding", "answers": {"first": "13"}, "expect": {"sum": "35"}},
        {"name": "zero", "skill": "adding", "answers": {"first": "0"}, "expect": {"sum": "22"}},
    ],
}


def submit(students, **changes):
    """Writes the exercise and the class, and returns the command that grades them."""
    Path("exercise.json").write_text(json.dumps(EXERCISE | changes))
    for name, source in students.items():
        path = Path("class", name)
        path.parent.mkdir(parents=True, exist_ok=True)
        path.write_text(textwrap.dedent(source).lstrip())
        path.chmod(0o755)
    return [os.environ["PROGRAM"], "exercise.json", "class", "reports"]


def run(command, code=0):
    """Runs a command to its end, and checks its exit code."""
    ended = subprocess.run(command, capture_output=True, text=True, timeout=300)
    assert ended.returncode == code, ended
    return ended


def grade(students, *options, **changes):
    return run(submit(students, **changes) + list(options))


def grade_anew(students, *options, **changes):
    """Grades in a new folder, which has no earlier class or reports."""
    os.chdir(tempfile.mkdtemp(dir=TOP))
    return grade(students, *options, **changes)


def teacher(name, *operands, code=0):
    """Gives one of the teacher's commands on the last grading."""
    return run([os.environ["PROGRAM"], name, "reports", *operands], code)


def expect_table(ended, *lines):
    """Checks the whole table that a command printed, and that it warned of nothing."""
    assert (ended.stdout, ended.stderr) == ("\n".join(lines) + "\n", ""), ended


def expect_rows(ended, *rows, set_aside=0):
    """Checks some rows of the table, without their padding, and how many decisions are set aside."""
    printed = [" ".join(row.split()) for row in ended.stdout.splitlines()]
    assert all(row in printed for row in rows), ended.stdout
    if set_aside:
        assert f"{set_aside} decision" in ended.stderr and "set aside" in ended.stderr, ended.stderr
    else:
        assert not ended.stderr, ended.stderr


def expect(student, outcomes, *phrases):
    """Checks how each of a student's cases came out, and that their report has these phrases."""
    report = Path("reports/students", student + ".txt").read_text()
    found = " ".join(re.findall(r"^== .* (\w+)$", report, re.MULTILINE))
    assert found == outcomes, f"expected {outcomes}, but got {found}:\n{report}"
    for phrase in phrases:
        assert phrase in report, f"expected {phrase!r} in:\n{report}"
