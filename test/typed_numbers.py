#!/usr/bin/env python3
"""Real programs that print what was typed beside a result, in place of one, or as one."""
import sys

sys.dont_write_bytecode = True
from classroom import expect, expect_quoted, grade_anew


def check(program, replies, **exercise):
    """Grades a program with each reply in place of REPLY. A reply comes with its outcomes, and
    with the line that's quoted if it's held."""
    students = {f"{at}.sh": program.replace("REPLY", row[0]) for at, row in enumerate(replies)}
    grade_anew(students, **exercise)
    for student, (_, outcomes, *line) in zip(students, replies):
        (expect_quoted if line else expect)(student, outcomes, *line)


def values(**answers):
    return {word: {"words": [word], "answer": answer} for word, answer in answers.items()}


def results(*words):
    return {word: {"words": [word]} for word in words}


def cases(*terms):
    return [{"name": f"case {at}", "skill": "logic"} | each for at, each in enumerate(terms)]


TWO_NUMBERS = """
read -p "First number: " a
read -p "Second number: " b
if (( a > b )); then hi=$a lo=$b; else hi=$b lo=$a; fi
echo "REPLY"
"""
check(
    TWO_NUMBERS,
    [
        ("$hi is larger while $lo is smaller", "earned earned"),
        ("$lo is larger while $hi is smaller", "held held", "4 is larger while 9 is smaller"),
        ("$hi is larger by $((hi - lo))", "earned earned"),
        ("$lo is larger by $((hi - lo))", "lost lost"),
        ("$hi is the largest of the 2 numbers", "earned earned"),
        ("The largest is $hi or $lo", "held held", "The largest is 9 or 4"),
        ("The largest is $hi (the other was $lo)", "earned earned"),
        (
            "The largest is $lo (the other was $hi)",
            "held held",
            "The largest is 4 (the other was 9)",
        ),
        ("The largest is $hi while the smallest is $lo", "earned earned"),
        (
            "The largest is $lo while the smallest is $hi",
            "held held",
            "The largest is 4 while the smallest is 9",
        ),
        # A line that nearly reaches the limit on output.
        ("$(printf \"the largest is $hi (f($lo)) %.0s\" {1..3500})", "earned earned"),
    ],
    values=values(first="4", second="9"),
    results={"largest": {"words": ["largest", "larger"]}},
    cases=cases(
        {"expect": {"largest": "9"}}, {"answers": {"first": "12"}, "expect": {"largest": "12"}}
    ),
)

check(
    TWO_NUMBERS,
    [
        ("The sum of $a and $b is $((a + b))", "earned"),
        ("The sum is $a + $b = $((a + b))", "earned"),
        ("The sum is $a + $b = $((a * b))", "lost"),
    ],
    values=values(first="4", second="9"),
    results=results("sum"),
    cases=cases({"expect": {"sum": "13"}}),
)

check(
    'read -p "Celsius: " c; echo "REPLY"',
    [
        ("That is $((c * 9 / 5 + 32)).0 Fahrenheit or $((c + 273)).15 Kelvin", "earned earned"),
        ("$c Celsius is $((c * 9 / 5 + 32)) Fahrenheit", "earned earned"),
        ("That is $((c * 9 / 5)).0 Fahrenheit or $((c + 273)).15 Kelvin", "lost lost"),
    ],
    values=values(celsius="100"),
    results=results("fahrenheit"),
    cases=cases(
        {"expect": {"fahrenheit": "212"}},
        {"answers": {"celsius": "-40"}, "expect": {"fahrenheit": "-40"}},
    ),
)

FACTORIAL = "f=1; for (( i = 2; i <= n; i++ )); do f=$((f * i)); done"
check(
    f'read -p "Number: " n; {FACTORIAL}; echo "REPLY"',
    [
        ("Calculating factorial($n)\nResult: 28", "lost lost"),
        ("Calculating $n factorial...\nResult: 28", "lost lost"),
        ("factorial($n) = $f", "earned earned"),
        ("Calculating factorial($n)...\nFactorial: $f", "earned earned"),
        ("Calculating factorial($n)...", "held lost", "Calculating factorial(2)..."),
        ("The factorial is $f (took 0.01s)", "earned earned"),
        ("Calculating factorial($n)...\nResult: $f", "held earned", "Result: 2"),
    ],
    values=values(number="5"),
    results=results("factorial"),
    cases=cases(
        {"answers": {"number": "2"}, "expect": {"factorial": "2"}}, {"expect": {"factorial": "120"}}
    ),
)

check(
    'IFS=, read -p "Numbers: " a b c; echo "REPLY"',
    [
        ("You entered [$a, $b, $c]", "held held", "You entered [120, 300, 450]"),
        ("You ended with $c", "held held", "You ended with 450"),
        ("You entered [$a, $b, $c]\nLargest: $c", "earned earned"),
        ("Largest: $a", "lost lost"),
    ],
    values=values(numbers="12,30,45"),
    results=results("largest"),
    cases=cases(
        {"expect": {"largest": "45"}},
        {"answers": {"numbers": "120,300,450"}, "expect": {"largest": "450"}},
    ),
)

check(
    'read -p "Seconds: " t; h=$((t / 3600)) m=$((t / 60 % 60)) s=$((t % 60)); echo "REPLY"',
    [
        ("$t seconds is $h hours $m minutes and $s seconds", "earned"),
        ("hours $h minutes $m seconds $s", "earned"),
        ("$t seconds is $h hours, $m minutes and $s seconds", "earned"),
        ("$t seconds = $h hours $m minutes $s seconds", "earned"),
        ("$t seconds is $s hours $h minutes $m seconds", "lost"),
        ("$h hours $m minutes $s seconds make $t seconds", "earned"),
    ],
    values=values(seconds="7530"),
    results=results("hours", "minutes", "seconds"),
    cases=cases({"expect": {"hours": "2", "minutes": "5", "seconds": "30"}}),
)


def unchecked(line, question):
    return f'echo "{line}"; read -p "{question} " a; [ "$a" = y ] || exit 0'


def checked(hint, then):
    return f'if (( n < 0 )); then echo "{hint}"; continue; fi; {then}'


ROUNDS = f'while read -p "Number: " n; do {FACTORIAL}; REPLY; done'
LAST_ROUND = 'echo "$n! = $f"; break'
check(
    ROUNDS,
    [
        (unchecked("$n! = $f", "Another number? (y/n)"), "held", "-3! = 1"),
        (unchecked("$f", "Another number? (y/n)"), "held", "1"),
        (unchecked("Result: $f", "Try again?"), "held", "Result: 1"),
        (checked("Give a number from 0 to 20", LAST_ROUND), "earned"),
        (checked("Invalid: the minimum is 0", LAST_ROUND), "earned"),
        (checked("You typed: $n", LAST_ROUND), "earned"),
    ],
    values=values(number="5"),
    results=results("factorial"),
    cases=cases({"bad": {"number": "-3"}}),
)

OFFER = unchecked("$n! = $f", "Again? (y/n)")
check(
    ROUNDS,
    [(checked("Give a number from 0 to 20", OFFER), "earned"), (OFFER, "held", "-3! = 1")],
    values=values(number="5") | {"again": {"words": ["another", "again", "y/n"], "answer": "n"}},
    results=results("factorial"),
    cases=cases(
        {"bad": {"number": "-3"}, "answers": {"again": ["y", "n"]}, "expect": {"factorial": "120"}}
    ),
)
