#!/usr/bin/env python3
"""Real programs that word their results in ways that are easy to misread."""
import json
import sys
from pathlib import Path

sys.dont_write_bytecode = True
from rows import Row, cases, check, results, values

YEARS = [{"expect": {"kind": "leap"}}, {"answers": {"year": "1900"}, "expect": {"kind": "common"}}]
IS, IS_NOT = "$y is a leap year", "$y is not a leap year"


def leap_year(*more_phrases):
    choices = {"leap": ["leap year"], "common": ["not a leap year", *more_phrases]}
    return dict(values=values(year="2024"), results={"kind": {"choices": choices}}, cases=cases(*YEARS))


def says(if_leap, if_common):
    return f"""
        read -p "Year: " y
        if (( y % 4 == 0 && (y % 100 != 0 || y % 400 == 0) ))
        then echo "{if_leap}"
        else echo "{if_common}"
        fi
    """


def forever(program):
    return f"while :; do{program}done"


# A choice that's denied in words that its phrases lack is held.
BACKWARD = says("$y isn't a leap year", IS)
BOOLEAN = says("Leap year: True", "Leap year: False")
CONTRACTED = says(IS, "$y isn't a leap year")
check(
    leap_year(),
    Row(BACKWARD, "held lost", quotes="2024 isn't a leap year"),
    Row(BOOLEAN, "earned held", quotes="Leap year: False"),
    Row(CONTRACTED, "earned held", quotes="1900 isn't a leap year"),
    Row(says("Leap year.", "Not leap year."), "earned held", quotes="Not leap year."),
    Row(says(IS, "$y ISN’T a leap year"), "earned held", quotes="1900 ISN’T a leap year"),
    Row(says(IS, "$y is a non-leap year"), "earned held", quotes="1900 is a non-leap year"),
    Row(says(f"Yes, {IS}", f"No, {IS_NOT}"), "earned earned"),
    Row(says(IS_NOT, IS), "lost lost"),
)

# The teacher adds phrases, and grades again.
check(
    leap_year("isn't a leap year", "leap year false"),
    Row(BACKWARD, "lost lost"),
    Row(BOOLEAN, "earned earned"),
    Row(CONTRACTED, "earned earned"),
)

# A choice in other words is held, but a crash or no line at all loses.
check(
    leap_year(),
    Row(says(IS, "$y is a normal year"), "earned held", quotes="1900 is a normal year"),
    Row(says("Yes", "No"), "held held", quotes="No"),
    Row('read -p "Year: " y; echo "Let me see"; kill -SEGV $$', "lost lost"),
    Row('read -p "Year: " y; read -p "Press Enter to exit"', "lost lost"),
    Row('echo Welcome; read -p "Year: " y', "lost lost"),
)

# "Sorry" is also how a program turns an answer down, and these two ask for a year again.
check(
    leap_year(),
    Row(forever(says(IS, f"Sorry, {IS_NOT}")), "earned earned", says="it began another round"),
    Row(forever(says(IS, f"Sorry, {IS}")), "earned lost", says="kind should be common, not leap"),
)

LARGEST = dict(
    values=values(first="3", second="9"),
    results={"largest": {"words": ["largest", "larger"]}},
    cases=cases({"expect": {"largest": "9"}}, {"answers": {"first": "12"}, "expect": {"largest": "12"}}),
)


def compares(last_line):
    return f"""
        read -p "First number: " a
        read -p "Second number: " b
        hi=$((a > b ? a : b)); lo=$((a > b ? b : a))
        {last_line}
    """


# Only the first number of a comparison is its result.
check(
    LARGEST,
    Row(compares('echo "$lo is larger than $hi"'), "lost lost", says="largest should be 9, not 3"),
    Row(
        compares('(( a > b )) || no="not "; echo "$a is ${no}larger than $b"'),
        "held earned",
        quotes="3 is not larger than 9",
    ),
    Row(compares('echo "$hi is larger than $lo"'), "earned earned"),
    Row(compares('echo "$hi is larger"'), "earned earned"),
    Row(compares('echo "Largest: $hi"'), "earned earned"),
    Row(compares('echo "The larger of $a and $b is $hi"'), "earned earned"),
)

# What a real shell says of a bad answer isn't the student's own complaint.
ASKS = 'printf "First: "; read a; printf "Second: "; read b\n'
check(
    dict(cases=cases({"bad": {"second": "0"}}, {"bad": {"second": "a lot"}})),
    Row(ASKS + "echo $((a / b))", "lost lost", says="it crashed here"),
    Row("#!/bin/sh\n" + ASKS + "echo $((a / b))", "lost lost", says="it crashed here"),
    Row(ASKS + '[ "$b" -gt 0 ] || { echo Invalid; exit 1; }', "earned earned"),
)

# A goodbye that names the exercise states no choice.
FAREWELL = "Thanks for using the leap year checker"
ENDING = dict(leap_year(), values=values(year="2024", again="n"), cases=cases(*YEARS, {"end_input_at": "year"}))


def says_or_leaves(if_leap, if_common, at_end="exit 0"):
    return says(if_leap, if_common).replace('" y\n', '" y || { %s; }\n' % at_end)


def thanks(if_leap, if_common):
    return says_or_leaves(if_leap, if_common, f"echo {FAREWELL}; exit 0") + f"echo {FAREWELL}"


check(
    ENDING,
    Row(thanks(IS, IS_NOT), "earned earned earned"),
    Row(thanks(IS_NOT, IS), "lost lost earned"),
    Row(thanks("", ""), "held held earned", quotes=FAREWELL),
    Row(says_or_leaves(f"{IS}. Goodbye!", f"Thanks! {IS_NOT}"), "earned earned earned"),
)

# A refusal that happens to have the right answer in it.
check(
    ENDING,
    Row('while read -p "Year: " y; do echo "Invalid leap year"; done', "held lost earned", quotes="Invalid leap year"),
    Row(forever(says_or_leaves(IS, f"Sorry, {IS_NOT}")), "earned earned earned"),
)


def factorial(at_zero, label="Factorial:"):
    return f"""
        while read -p "Number: " n && (( n < 1 )); do {at_zero}; done
        f=1; for ((i = 2; i <= n; i++)); do f=$((f * i)); done
        echo "{label} $f"
    """


REFUSAL = "Invalid: it must be at least 1"
check(
    dict(
        values=values(number="5"),
        results=results("factorial"),
        cases=cases({"expect": {"factorial": "120"}}, {"answers": {"number": "0"}, "expect": {"factorial": "1"}}),
    ),
    Row(factorial(f"echo {REFUSAL}"), "earned held", quotes=REFUSAL),
    Row(factorial(f"echo {REFUSAL}; exit 0"), "earned held", quotes=REFUSAL),
    Row(factorial("echo Sorry, I start from 1; exit 0"), "earned held", quotes="Sorry, I start from 1"),
    Row(factorial("break", "It comes to"), "earned earned"),
)

# A choice's own words make no complaint.
CHECKS = 'read -p "Password: " p; if (( ${#p} >= 8 )); then echo %s; else echo %s; fi'
check(
    dict(
        values=values(password="longenough"),
        results={"verdict": {"choices": {"good": ["valid password"], "poor": ["invalid password"]}}},
        cases=cases({"expect": {"verdict": "good"}}, {"answers": {"password": "abc"}, "expect": {"verdict": "poor"}}),
    ),
    Row(CHECKS % ("That is a valid password", "Invalid password"), "earned earned"),
    Row(CHECKS % ("Invalid password", "Valid password"), "lost lost"),
)

# The answers are printed back, each after a name.
check(
    LARGEST,
    Row(compares('echo "largest=$hi"'), "earned earned"),
    Row(compares('echo "The largest of a=$a and b=$b"'), "held held", quotes="The largest of a=12 and b=9"),
    Row(compares('echo "The largest of a=$a and b=$b is $hi"'), "earned earned"),
    Row(compares('echo "The largest of a=$a and b=$b is $lo"'), "lost lost"),
)


def splits(questions):
    return f"""
        {questions}
        read -p "People: " n
        if (( n < 1 )); then echo "You need at least 1 person to share with"; exit 0; fi
        echo "Tip: $((b * p / 100))"
        echo "Share: $(((b + b * p / 100) / n))"
    """


# A prompt may ask for two values, or only seem to.
check(
    dict(
        values=values(bill="80") | {"percent": {"words": ["tip", "percent"], "answer": "15"}} | values(people="4"),
        results=results("tip", "share"),
        rulings=[{"prompt": "Bill before tax and tip percent:", "value": "bill"}],
        cases=cases({"expect": {"tip": "12", "share": "23"}}, {"bad": {"people": "0"}}),
    ),
    Row(splits('read -p "Bill and tip percent: " b p'), "held held", quotes="Bill and tip percent:"),
    Row(
        splits('read -p "Type the bill for food and drink: " b; read -p "What percent tip on the bill? " p'),
        "earned earned",
    ),
    Row(splits('read -p "Bill before tax and tip percent: " b; read -p "Tip: " p'), "earned earned"),
)

# A choice in other words, with nothing after the last answer.
check(
    ENDING,
    Row(
        says_or_leaves(IS, "$y is a normal year") + 'read -p "Again? " a',
        "earned held earned",
        quotes="1900 is a normal year",
    ),
)

# A value and a ruling answer a question that the example didn't plan for, as README.md says. The
# last row is one of its known limits.
TIP = json.loads((Path(__file__).parent.parent / "examples/tip/exercise.json").read_text())
TIP["cases"] = TIP["cases"][:1]
TIP["values"] |= {
    "menu": {"words": ["choice"], "answer": "1"},
    "name": {"words": ["name"], "answer": "Sam"},
    "split": {"words": ["split it"], "answer": "y"},
}
TIP["rulings"] = [
    {"prompt": "Pick one:", "value": "menu"},
    {"prompt": "Who is paying?", "value": "name"},
    {"prompt": "Split? (y/n)", "value": "split"},
]
BILL = 'read -p "Bill: " b; read -p "Percent: " p'


def insists(question, answer):
    return splits(f'{BILL}; echo "2) Quit"; read -p "{question} " a; [ "$a" = {answer} ] || exit 0')


check(
    TIP,
    Row(insists("Pick one:", "1"), "earned"),
    Row(insists("Enter your choice:", "1"), "earned"),
    Row(insists("Who is paying?", "Sam"), "earned"),
    Row(insists("Split? (y/n)", "y"), "earned"),
    Row(splits(BILL), "earned"),
    Row(BILL + "; echo 'Your total is $80 + $12 tip = $92'; echo Each 23", "lost", says="tip should be 12, not 92"),
)
