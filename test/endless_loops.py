#!/usr/bin/env python3
"""Each kind of endless loop costs its own case and no other, and leaves nothing behind."""
import os
import signal
import subprocess
import sys
import time
from pathlib import Path

sys.dont_write_bytecode = True
from classroom import expect, grade, submit

TEMPORARY = Path("temporary").resolve()
TEMPORARY.mkdir()
os.environ["TMPDIR"] = str(TEMPORARY)

# Each goes wrong only in the second of the three cases, and comes with what its report should say.
LOOPS = {
    "spinning": ("while True: pass", "kept computing"),
    "printing": ("while True: print('Sum: 35')", "limit on output"),
    "sleeping": ("time.sleep(60)", "sat idle"),
    "ticking": ("while True: print('.'); time.sleep(0.05)", "sat idle"),
    "hoarding": ("xs = [b'x' * 10**7 for _ in range(30)]; time.sleep(60)", "taking memory"),
    "forking": ("[subprocess.Popen(['sleep', '60']) for _ in range(60)]; time.sleep(60)", "starting processes"),
    "stopping": ("os.kill(os.getpid(), signal.SIGSTOP)", "sat idle"),
    "pausing": ("while True: input('Press Enter to go on')", "asking for Enter"),
    "writing": ("f = open('log', 'w'); [f.write('x' * 10**6) for _ in range(200)]", "crashed"),
    "deaf": ("[signal.signal(s, signal.SIG_IGN) for s in (1, 2, 15)]; os.closerange(0, 3)\n    while True: pass", "kept computing"),
    "escaping": ("subprocess.Popen(['setsid', '-f', 'sleep', '60']); time.sleep(60)", "sat idle"),
    "wrecking": ("os.remove(__file__)\n    while True: pass", "kept computing"),
}
PROGRAM = """
import os, signal, subprocess, time
a, b = int(input("First? ")), int(input("Second? "))
if a == 13:
    {loop}
print("Sum:", a + b)
"""


def running_in_temporary():
    found = []
    for process in Path("/proc").glob("[0-9]*"):
        try:
            if os.readlink(process / "cwd").startswith(str(TEMPORARY)):
                found.append(process)
        except OSError:
            pass  # It has exited, or it's another user's.
    return found


def expect_nothing_left():
    assert not running_in_temporary(), running_in_temporary()
    assert not list(TEMPORARY.iterdir()), list(TEMPORARY.iterdir())


students = {f"{name}.py": PROGRAM.format(loop=loop) for name, (loop, _) in LOOPS.items()}
students["good.py"] = PROGRAM.format(loop="subprocess.Popen(['setsid', '-f', 'sleep', '60']).wait()")
limits = {"seconds": 3, "memory_megabytes": 150, "processes": 30}

# They all run at once, so the good student competes with every loop.
grade(students, "-j", "20", limits=limits)
for name, (_, phrase) in LOOPS.items():
    expect(f"{name}.py", "earned lost earned", phrase)
expect("good.py", "earned earned earned")
expect_nothing_left()

# Ctrl-C stops the programs, and leaves the last run's marks as they were.
marks = Path("reports/marks.csv").read_bytes()
grader = subprocess.Popen(submit(students, limits=limits))
while not running_in_temporary():
    assert grader.poll() is None
    time.sleep(0.01)
grader.send_signal(signal.SIGINT)
assert grader.wait(30) == -signal.SIGINT
assert Path("reports/marks.csv").read_bytes() == marks
expect_nothing_left()
