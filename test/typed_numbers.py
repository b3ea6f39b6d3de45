#!/usr/bin/env python3
"""Real programs that print what was typed beside a result, in place of one, or as one."""
import sys

sys.dont_write_bytecode = True
from rows import Row, cases, check, results, values


def compares(reply):
    return f"""
        read -p "First number: " a
        read -p "Second number: " b
        if (( a > b )); then hi=$a lo=$b; else hi=$b lo=$a; fi
        echo "{reply}"
    """


check(
    dict(
        values=values(first="4", second="9"),
        results={"largest": {"words": ["largest", "larger"]}},
        cases=cases({"expect": {"largest": "9"}}, {"answers": {"first": "12"}, "expect": {"largest": "12"}}),
    ),
    Row(compares("$hi is larger while $lo is smaller"), "earned earned"),
    Row(compares("$lo is larger while $hi is smaller"), "held held", quotes="4 is larger while 9 is smaller"),
    Row(compares("$hi is larger by $((hi - lo))"), "earned earned"),
    Row(compares("$lo is larger by $((hi - lo))"), "lost lost"),
    Row(compares("$hi is the largest of the 2 numbers"), "earned earned"),
    Row(compares("The largest is $hi or $lo"), "held held", quotes="The largest is 9 or 4"),
    Row(compares("The largest is $hi (the other was $lo)"), "earned earned"),
    Row(compares("The largest is $lo (the other was $hi)"), "held held", quotes="The largest is 4 (the other was 9)"),
    Row(compares("The largest is $hi while the smallest is $lo"), "earned earned"),
    Row(
        compares("The largest is $lo while the smallest is $hi"),
        "held held",
        quotes="The largest is 4 while the smallest is 9",
    ),
    # A line that nearly reaches the limit on output.
    Row(compares('$(printf "the largest is $hi (f($lo)) %.0s" {1..3500})'), "earned earned"),
)

check(
    dict(values=values(first="4", second="9"), results=results("sum"), cases=cases({"expect": {"sum": "13"}})),
    Row(compares("The sum of $a and $b is $((a + b))"), "earned"),
    Row(compares("The sum is $a + $b = $((a + b))"), "earned"),
    Row(compares("The sum is $a + $b = $((a * b))"), "lost"),
)


def converts(reply):
    return f'read -p "Celsius: " c; echo "{reply}"'


check(
    dict(
        values=values(celsius="100"),
        results=results("fahrenheit"),
        cases=cases(
            {"expect": {"fahrenheit": "212"}},
            {"answers": {"celsius": "-40"}, "expect": {"fahrenheit": "-40"}},
        ),
    ),
    Row(converts("That is $((c * 9 / 5 + 32)).0 Fahrenheit or $((c + 273)).15 Kelvin"), "earned earned"),
    Row(converts("$c Celsius is $((c * 9 / 5 + 32)) Fahrenheit"), "earned earned"),
    Row(converts("That is $((c * 9 / 5)).0 Fahrenheit or $((c + 273)).15 Kelvin"), "lost lost"),
)

FACTORIAL = dict(values=values(number="5"), results=results("factorial"))
MULTIPLIES = "f=1; for (( i = 2; i <= n; i++ )); do f=$((f * i)); done"


def multiplies(reply):
    return f'read -p "Number: " n; {MULTIPLIES}; echo "{reply}"'


check(
    dict(
        FACTORIAL,
        cases=cases({"answers": {"number": "2"}, "expect": {"factorial": "2"}}, {"expect": {"factorial": "120"}}),
    ),
    Row(multiplies("Calculating factorial($n)\nResult: 28"), "lost lost"),
    Row(multiplies("Calculating $n factorial...\nResult: 28"), "lost lost"),
    Row(multiplies("factorial($n) = $f"), "earned earned"),
    Row(multiplies("Calculating factorial($n)...\nFactorial: $f"), "earned earned"),
    Row(multiplies("Calculating factorial($n)..."), "held lost", quotes="Calculating factorial(2)..."),
    Row(multiplies("The factorial is $f (took 0.01s)"), "earned earned"),
    Row(multiplies("Calculating factorial($n)...\nResult: $f"), "held earned", quotes="Result: 2"),
)


def reads_list(reply):
    return f'IFS=, read -p "Numbers: " a b c; echo "{reply}"'


check(
    dict(
        values=values(numbers="12,30,45"),
        results=results("largest"),
        cases=cases(
            {"expect": {"largest": "45"}},
            {"answers": {"numbers": "120,300,450"}, "expect": {"largest": "450"}},
        ),
    ),
    Row(reads_list("You entered [$a, $b, $c]"), "held held", quotes="You entered [120, 300, 450]"),
    Row(reads_list("You ended with $c"), "held held", quotes="You ended with 450"),
    Row(reads_list("You entered [$a, $b, $c]\nLargest: $c"), "earned earned"),
    Row(reads_list("Largest: $a"), "lost lost"),
)


def splits_time(reply):
    return f'read -p "Seconds: " t; h=$((t / 3600)) m=$((t / 60 % 60)) s=$((t % 60)); echo "{reply}"'


check(
    dict(
        values=values(seconds="7530"),
        results=results("hours", "minutes", "seconds"),
        cases=cases({"expect": {"hours": "2", "minutes": "5", "seconds": "30"}}),
    ),
    Row(splits_time("$t seconds is $h hours $m minutes and $s seconds"), "earned"),
    Row(splits_time("hours $h minutes $m seconds $s"), "earned"),
    Row(splits_time("$t seconds is $h hours, $m minutes and $s seconds"), "earned"),
    Row(splits_time("$t seconds = $h hours $m minutes $s seconds"), "earned"),
    Row(splits_time("$t seconds is $s hours $h minutes $m seconds"), "lost"),
    Row(splits_time("$h hours $m minutes $s seconds make $t seconds"), "earned"),
)


def in_rounds(steps):
    return f'while read -p "Number: " n; do {MULTIPLIES}; {steps}; done'


def offers(line, question):
    return f'echo "{line}"; read -p "{question} " a; [ "$a" = y ] || exit 0'


def checks(hint, then='echo "$n! = $f"; break'):
    return f'if (( n < 0 )); then echo "{hint}"; continue; fi; {then}'


check(
    dict(FACTORIAL, cases=cases({"bad": {"number": "-3"}})),
    Row(in_rounds(offers("$n! = $f", "Another number? (y/n)")), "held", quotes="-3! = 1"),
    Row(in_rounds(offers("$f", "Another number? (y/n)")), "held", quotes="1"),
    Row(in_rounds(offers("Result: $f", "Try again?")), "held", quotes="Result: 1"),
    Row(in_rounds(checks("Give a number from 0 to 20")), "earned"),
    Row(in_rounds(checks("Invalid: the minimum is 0")), "earned"),
    Row(in_rounds(checks("You typed: $n")), "earned"),
)

OFFER = offers("$n! = $f", "Again? (y/n)")
check(
    dict(
        FACTORIAL,
        values=values(number="5") | {"again": {"words": ["another", "again", "y/n"], "answer": "n"}},
        cases=cases({"bad": {"number": "-3"}, "answers": {"again": ["y", "n"]}, "expect": {"factorial": "120"}}),
    ),
    Row(in_rounds(checks("Give a number from 0 to 20", OFFER)), "earned"),
    Row(in_rounds(OFFER), "held", quotes="-3! = 1"),
)
