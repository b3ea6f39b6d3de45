#!/usr/bin/env python3
"""Real programs that ask for one value twice, and meet a bad answer in between."""
import sys

sys.dont_write_bytecode = True
from classroom import expect, grade, run, submit

A, B, OP = 'read -p "Number: " a', 'read -p "Number: " b', 'read -p "Operator: " o'
STARTS_OVER = "if [[ $o != - ]]; then echo Invalid; continue; fi"
STAYS = f"while [[ $o != - ]]; do echo Invalid; {OP}; done"


def calculator(result, *steps):
    return "\n".join(["while true; do", *steps, f'echo "Result: $(({result}))"', "break", "done"])


students = {
    "backward.sh": calculator("b - a", A, OP, STARTS_OVER, B),
    "over.sh": calculator("a - b", A, OP, STARTS_OVER, B),
    "stays.sh": calculator("a - b", A, OP, STAYS, B),
    "whole.sh": calculator("a - b", A, B, OP, STARTS_OVER),
}
exercise = {
    "values": {"number": {"words": ["number"], "answer": "1"}, "op": {"words": ["operator"], "answer": "-"}},
    "results": {"result": {"words": ["result"]}},
}
listed = {"skill": "checks", "answers": {"number": ["10", "4"]}}

grade(students, **exercise, cases=[listed | {"name": "operator", "bad": {"op": "q"}, "expect": {"result": "6"}}])
expect("backward.sh", "held", '"Result: 6"')
expect("over.sh", "held")
expect("stays.sh", "earned")
expect("whole.sh", "earned")

unchecked = listed | {"name": "letters", "bad": {"number": "abc"}}
refused = run(submit(students, **exercise, cases=[unchecked]), code=2)
assert refused.stdout == "" and "letters" in refused.stderr, refused
