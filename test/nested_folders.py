#!/usr/bin/env python3
"""Clearing up after a loop takes about as long as its mess did to make, and leaves nothing."""
import os
import sys
import time
from pathlib import Path

sys.dont_write_bytecode = True
from classroom import expect, grade

TEMPORARY = Path("temporary").resolve()
TEMPORARY.mkdir()
os.environ["TMPDIR"] = str(TEMPORARY)

SECONDS = 2
CASES = [{"name": "plain", "skill": "adding", "expect": {"sum": "42"}}]
GOOD = "read -p First a; read -p Second b; echo Sum $((a + b))"


def expect_prompt_clearing(source):
    """The loop has SECONDS to make its mess, and the margin is for a busy machine."""
    start = time.monotonic()
    grade({"loop.sh": source, "good.sh": GOOD}, "-j", "1", cases=CASES, limits={"seconds": SECONDS})
    taken = time.monotonic() - start
    assert taken < 8 * SECONDS, f"it took {taken:.0f} s to grade:\n{source}"
    expect("loop.sh", "lost", "endless loop")
    expect("good.sh", "earned")
    assert not os.listdir(TEMPORARY), os.listdir(TEMPORARY)


expect_prompt_clearing("""
    p=$(printf "a/%.0s" {1..1000})
    for i in {1..20}; do mkdir -p "$p" && cd -P "$p" 2>/dev/null; done
    while true; do :; done
""")

# These go on until they're stopped. A link may lead out of the folder, and mustn't be followed.
KEPT = Path("kept/inner/file").resolve()
KEPT.parent.mkdir(parents=True)
KEPT.touch()
for step in [
    "os.mkdir('a'); os.chdir('a')",
    "os.mkdir(str(n)); os.mkdir(str(n + 1)); open('log', 'w').close(); os.chdir(str(n))",
    f"os.symlink('{KEPT.parent.parent}', 'link'); os.mkdir(b'\\xff' * 255); os.chdir(b'\\xff' * 255)",
    "os.makedirs(f'{n}/a')",
]:
    expect_prompt_clearing(f"""
        exec python3 - <<'END'
        import itertools, os
        for n in itertools.count():
            {step}
        END
    """)
    assert KEPT.exists()
