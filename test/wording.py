#!/usr/bin/env python3
"""Real programs that word their results in ways that are easy to misread."""
import sys

sys.dont_write_bytecode = True
from classroom import expect, expect_quoted, grade_anew


def leap_year(*more_phrases):
    choices = {"leap": ["leap year"], "common": ["not a leap year", *more_phrases]}
    century = {"answers": {"year": "1900"}, "expect": {"kind": "common"}}
    return {
        "values": {"year": {"words": ["year"], "answer": "2024"}},
        "results": {"kind": {"choices": choices}},
        "cases": [
            {"name": "leap", "skill": "logic", "expect": {"kind": "leap"}},
            {"name": "century", "skill": "logic"} | century,
        ],
    }


def says(if_leap, if_common):
    return f"""
        read -p "Year: " y
        if (( y % 4 == 0 && (y % 100 != 0 || y % 400 == 0) ))
        then echo "{if_leap}"
        else echo "{if_common}"
        fi
    """


denials = {
    "backward.sh": says("$y isn't a leap year", "$y is a leap year"),
    "bool.sh": says("Leap year: True", "Leap year: False"),
    "isnt.sh": says("$y is a leap year", "$y isn't a leap year"),
    "short.sh": says("Leap year.", "Not leap year."),
    "curly.sh": says("$y is a leap year", "$y ISN’T a leap year"),
    "no.sh": says("Yes, $y is a leap year", "No, $y is not a leap year"),
    "non.sh": says("$y is a leap year", "$y is a non-leap year"),
    "wrong.sh": says("$y is not a leap year", "$y is a leap year"),
}
grade_anew(denials, **leap_year())
expect_quoted("backward.sh", "held lost", "2024 isn't a leap year")
expect_quoted("bool.sh", "earned held", "Leap year: False")
expect_quoted("isnt.sh", "earned held", "1900 isn't a leap year")
expect_quoted("short.sh", "earned held", "Not leap year.")
expect_quoted("curly.sh", "earned held", "1900 ISN’T a leap year")
expect_quoted("non.sh", "earned held", "1900 is a non-leap year")
expect("no.sh", "earned earned")
expect("wrong.sh", "lost lost")

# The teacher adds phrases, and grades again.
grade_anew(denials, **leap_year("isn't a leap year", "leap year false"))
expect("backward.sh", "lost lost")
expect("bool.sh", "earned earned")
expect("isnt.sh", "earned earned")

grade_anew(
    {
        "crash.sh": 'read -p "Year: " y; echo "Let me see"; kill -SEGV $$',
        "normal.sh": says("$y is a leap year", "$y is a normal year"),
        "pause.sh": 'read -p "Year: " y; read -p "Press Enter to exit"',
        "silent.sh": 'echo Welcome; read -p "Year: " y',
        "yesno.sh": says("Yes", "No"),
    },
    **leap_year(),
)
expect_quoted("normal.sh", "earned held", "1900 is a normal year")
expect_quoted("yesno.sh", "held held", "No")
for student in ["crash.sh", "pause.sh", "silent.sh"]:
    expect(student, "lost lost")

# "Sorry" is also how a program turns an answer down, and these two ask for a year again.
grade_anew(
    {
        "sorry.sh": "while :; do" + says("$y is a leap year", "Sorry, $y is not a leap year") + "done",
        "wrong.sh": "while :; do" + says("$y is a leap year", "Sorry, $y is a leap year") + "done",
    },
    **leap_year(),
)
expect("sorry.sh", "earned earned", "it began another round")
expect("wrong.sh", "earned lost", "kind should be common, not leap")


LARGEST = {
    "values": {
        "first": {"words": ["first"], "answer": "3"},
        "second": {"words": ["second"], "answer": "9"},
    },
    "results": {"largest": {"words": ["largest", "larger"]}},
    "cases": [
        {"name": "second", "skill": "logic", "expect": {"largest": "9"}},
        {"name": "first", "skill": "logic", "answers": {"first": "12"}, "expect": {"largest": "12"}},
    ],
}


def compares(last_line):
    return f"""
        read -p "First number: " a
        read -p "Second number: " b
        hi=$((a > b ? a : b)); lo=$((a > b ? b : a))
        {last_line}
    """


grade_anew(
    {
        "backward.sh": compares('echo "$lo is larger than $hi"'),
        "right.sh": compares('echo "$hi is larger than $lo"'),
        "after.sh": compares('echo "$hi is larger"'),
        "denied.sh": compares('(( a > b )) || no="not "; echo "$a is ${no}larger than $b"'),
        "label.sh": compares('echo "Largest: $hi"'),
        "of.sh": compares('echo "The larger of $a and $b is $hi"'),
    },
    **LARGEST,
)
expect("backward.sh", "lost lost", "largest should be 9, not 3")
expect_quoted("denied.sh", "held earned", "3 is not larger than 9")
for student in ["right.sh", "after.sh", "label.sh", "of.sh"]:
    expect(student, "earned earned")

# What a real shell says of a bad answer isn't the student's own complaint.
ASKS = 'printf "First: "; read a; printf "Second: "; read b\n'
grade_anew(
    {
        "bash.sh": ASKS + "echo $((a / b))",
        "dash.run": "#!/bin/sh\n" + ASKS + "echo $((a / b))",
        "checks.sh": ASKS + '[ "$b" -gt 0 ] || { echo Invalid; exit 1; }',
    },
    cases=[
        {"name": "zero", "skill": "checks", "bad": {"second": "0"}},
        {"name": "words", "skill": "checks", "bad": {"second": "a lot"}},
    ],
)
expect("bash.sh", "lost lost", "it crashed here")
expect("dash.run", "lost lost", "it crashed here")
expect("checks.sh", "earned earned")

# A goodbye that names the exercise states no choice.
FAREWELL = "Thanks for using the leap year checker"
IS, IS_NOT = "$y is a leap year", "$y is not a leap year"


def says_or_leaves(if_leap, if_common, at_end="exit 0"):
    return says(if_leap, if_common).replace('" y\n', '" y || { %s; }\n' % at_end)


def thanks(if_leap, if_common):
    return says_or_leaves(if_leap, if_common, f"echo {FAREWELL}; exit 0") + f"echo {FAREWELL}"


ending = leap_year()
ending["values"]["again"] = {"words": ["again"], "answer": "n"}
ending["cases"].append({"name": "no input", "skill": "ending", "end_input_at": "year"})
grade_anew(
    {
        "backward.sh": thanks(IS_NOT, IS),
        "goodbye.sh": says_or_leaves(f"{IS}. Goodbye!", f"Thanks! {IS_NOT}"),
        "only.sh": thanks("", ""),
        "right.sh": thanks(IS, IS_NOT),
    },
    **ending,
)
expect("backward.sh", "lost lost earned")
expect("goodbye.sh", "earned earned earned")
expect_quoted("only.sh", "held held earned", FAREWELL)
expect("right.sh", "earned earned earned")

# A refusal that happens to have the right answer in it.
grade_anew(
    {
        "refuses.sh": 'while read -p "Year: " y; do echo "Invalid leap year"; done',
        "sorry.sh": "while :; do" + says_or_leaves(IS, f"Sorry, {IS_NOT}") + "done",
    },
    **ending,
)
expect_quoted("refuses.sh", "held lost earned", "Invalid leap year")
expect("sorry.sh", "earned earned earned")


def factorial(at_zero, label="Factorial:"):
    return f"""
        while read -p "Number: " n && (( n < 1 )); do {at_zero}; done
        f=1; for ((i = 2; i <= n; i++)); do f=$((f * i)); done
        echo "{label} $f"
    """


REFUSAL = "Invalid: it must be at least 1"
grade_anew(
    {
        "asks.sh": factorial(f"echo {REFUSAL}"),
        "bare.sh": factorial("break", "It comes to"),
        "quits.sh": factorial(f"echo {REFUSAL}; exit 0"),
        "sorry.sh": factorial("echo Sorry, I start from 1; exit 0"),
    },
    values={"n": {"words": ["number"], "answer": "5"}},
    results={"factorial": {"words": ["factorial"]}},
    cases=[
        {"name": "five", "skill": "logic", "expect": {"factorial": "120"}},
        {"name": "zero", "skill": "logic", "answers": {"n": "0"}, "expect": {"factorial": "1"}},
    ],
)
expect_quoted("asks.sh", "earned held", REFUSAL)
expect("bare.sh", "earned earned")
expect_quoted("quits.sh", "earned held", REFUSAL)
expect_quoted("sorry.sh", "earned held", "Sorry, I start from 1")

CHECKS = 'read -p "Password: " p; if (( ${#p} >= 8 )); then echo %s; else echo %s; fi'
grade_anew(
    {
        "backward.sh": CHECKS % ("Invalid password", "Valid password"),
        "right.sh": CHECKS % ("That is a valid password", "Invalid password"),
    },
    values={"password": {"words": ["password"], "answer": "longenough"}},
    results={"verdict": {"choices": {"good": ["valid password"], "poor": ["invalid password"]}}},
    cases=[
        {"name": "long", "skill": "logic", "expect": {"verdict": "good"}},
        {"name": "short", "skill": "logic", "answers": {"password": "abc"}, "expect": {"verdict": "poor"}},
    ],
)
expect("backward.sh", "lost lost")
expect("right.sh", "earned earned")

# The answers are printed back, each after a name.
grade_anew(
    {
        "label.sh": compares('echo "largest=$hi"'),
        "listed.sh": compares('echo "The largest of a=$a and b=$b"'),
        "right.sh": compares('echo "The largest of a=$a and b=$b is $hi"'),
        "wrong.sh": compares('echo "The largest of a=$a and b=$b is $lo"'),
    },
    **LARGEST,
)
expect("label.sh", "earned earned")
expect_quoted("listed.sh", "held held", "The largest of a=12 and b=9")
expect("right.sh", "earned earned")
expect("wrong.sh", "lost lost")


def splits(questions):
    return f"""
        {questions}
        read -p "People: " n
        if (( n < 1 )); then echo "You need at least 1 person to share with"; exit 0; fi
        echo "Tip: $((b * p / 100))"
        echo "Share: $(((b + b * p / 100) / n))"
    """


# A prompt may ask for two values, or only seem to.
grade_anew(
    {
        "both.sh": splits('read -p "Bill and tip percent: " b p'),
        "one.sh": splits(
            'read -p "Type the bill for food and drink: " b; read -p "What percent tip on the bill? " p'
        ),
        "ruled.sh": splits('read -p "Bill before tax and tip percent: " b; read -p "Tip: " p'),
    },
    values={
        "bill": {"words": ["bill"], "answer": "80"},
        "percent": {"words": ["tip", "percent"], "answer": "15"},
        "people": {"words": ["people"], "answer": "4"},
    },
    results={"tip": {"words": ["tip"]}, "share": {"words": ["share"]}},
    rulings=[{"prompt": "Bill before tax and tip percent:", "value": "bill"}],
    cases=[
        {"name": "round", "skill": "sums", "expect": {"tip": "12", "share": "23"}},
        {"name": "nobody", "skill": "checks", "bad": {"people": "0"}},
    ],
)
expect_quoted("both.sh", "held held", "Bill and tip percent:")
expect("one.sh", "earned earned")
expect("ruled.sh", "earned earned")

# A choice in other words, with nothing after the last answer.
grade_anew({"again.sh": says_or_leaves(IS, "$y is a normal year") + 'read -p "Again? " a'}, **ending)
expect_quoted("again.sh", "earned held earned", "1900 is a normal year")
