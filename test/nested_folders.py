#!/usr/bin/env python3
"""Clearing up after a loop takes about as long as rm would, and leaves nothing."""
import os
import subprocess
import sys
import textwrap
import time
from pathlib import Path

sys.dont_write_bytecode = True
from classroom import expect, grade

TEMPORARY = Path("temporary").resolve()
TEMPORARY.mkdir()
os.environ["TMPDIR"] = str(TEMPORARY)

SECONDS = 1
CASES = [{"name": "plain", "skill": "adding", "expect": {"sum": "42"}}]
GOOD = "read -p First a; read -p Second b; echo Sum $((a + b))"


def seconds_to_make_and_remove(source):
    """Runs the loop for as long as the grader will, and clears up with rm, at this disk's speed."""
    Path("alone").mkdir()
    start = time.monotonic()
    subprocess.run(["timeout", str(SECONDS), "bash", "-c", textwrap.dedent(source)], cwd="alone")
    subprocess.run(["rm", "-rf", "alone"], check=True)
    return time.monotonic() - start


def expect_prompt_clearing(source):
    allowed = 4 * seconds_to_make_and_remove(source) + 5  # The margin is for a busy machine.
    start = time.monotonic()
    grade({"loop.sh": source, "good.sh": GOOD}, "-j", "1", cases=CASES, limits={"seconds": SECONDS})
    taken = time.monotonic() - start
    assert taken < allowed, f"it took {taken:.0f} s to grade, of {allowed:.0f}:\n{source}"
    expect("loop.sh", "lost", "endless loop")
    expect("good.sh", "earned")
    assert not os.listdir(TEMPORARY), os.listdir(TEMPORARY)


expect_prompt_clearing("""
    p=$(printf "a/%.0s" {1..1000})
    for i in {1..20}; do mkdir -p "$p" && cd -P "$p" 2>/dev/null; done
    while true; do :; done
""")

# Trees of other shapes. A link may lead out of the folder, and mustn't be followed.
KEPT = Path("kept/inner/file").resolve()
KEPT.parent.mkdir(parents=True)
KEPT.touch()
for step in [
    "os.mkdir('a'); os.chdir('a')",
    "os.mkdir(str(n)); os.mkdir(str(n + 1)); open('log', 'w').close(); os.chdir(str(n))",
    f"os.symlink('{KEPT.parent.parent}', 'link'); os.mkdir(b'\\xff' * 255); os.chdir(b'\\xff' * 255)",
    "os.makedirs(f'{n}/a')",
]:
    expect_prompt_clearing(f"""
        exec python3 - <<'END'
        import os
        for n in range(25_000):
            {step}
        while True: pass
        END
    """)
    assert KEPT.exists()
