#!/usr/bin/env python3
"""With 500 students and 20 cases, whose conversations are as long as a report shows, a command is quick."""
import resource
import sys
import time
from pathlib import Path

sys.dont_write_bytecode = True
from classroom import grade, teacher

CHATTY = f"for n in {{1..70}}; do echo {'la' * 100}; done; read -p 'First or second? ' a"
cases = [{"name": f"case {n}", "skill": f"skill {n % 4}", "expect": {"sum": "42"}} for n in range(20)]
grade({f"{n}.sh": CHATTY for n in range(500)}, "-j", "16", cases=cases, pass_mark=95)


def cpu_seconds():
    used = resource.getrusage(resource.RUSAGE_CHILDREN)
    return used.ru_utime + used.ru_stime


# The limit is on CPU time, since the other scripts run beside this one.
for name, operands, earned, result in [
    ("decide", ["case 7", "0", "No"], 0, "held"),
    ("accept", ["Yes"], 19, "pass"),
    ("undo", ["case 0"], 18, "held"),
]:
    began, used = time.monotonic(), cpu_seconds()
    table = teacher(name, "99.sh", *operands).stdout
    used = cpu_seconds() - used
    print(f"{name}: {time.monotonic() - began:.2f} s, and {used:.2f} s of CPU")
    assert used < 1.5
    assert f" {earned}/20" in table.splitlines()[-1] and table.endswith(f" {result}\n"), table
    assert f" {earned}/20" in Path("reports/students/99.sh.txt").read_text()
