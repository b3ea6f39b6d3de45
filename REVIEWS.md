# Reviews

## 2027-01-07, of 1e54903
**Tried,** on the built program:
- About 150 wordings of results, right and wrong, in seven exercises, and about 50 whole programs in
  Python, C, shell, JavaScript, Java and Perl, with bad answers and the end of input.
- 14 kinds of runaway or stray process, output near the limit, and killing the grader during a loop.
- Odd names, links, pipes, nested folders, and REPORTS inside the class or reached through a link.
- 30 commands at once during a grading, 60 killed at random in a class of 400, saved files that were
  cut short or swapped, and students who change or go.
- Pass marks at and past each limit, and of the wrong type.

No decision was lost, no loop cost another case, and no result disagreed with its tally.

### Bugs, worst first
Unless it says otherwise, each exercise has one result, and programs run as in examples/tip. The
*factorial exercise* has the value `{"words": ["number"], "answer": "5"}` and the result
`{"words": ["factorial"]}`.

**1. A backward program earns its case, and the right one loses it.** The values have the words
"first" and "second", and get 4 and 9. The result has the words "largest" and "larger", and 9 is
expected. The program asks "First number:" and "Second number:", and prints one of these:

| Line | Should be | Is |
|-|-|-|
| `The largest is 4 while the smallest is 9` | lost | earned |
| `The largest is 4 (the other was 9)` | lost | earned |
| `4 is larger while 9 is smaller` | lost | earned |
| `The largest is 9 while the smallest is 4` | earned | lost: "largest should be 9, not 4" |
| `The largest is 9 (the other was 4)` | earned | lost, likewise |
| `9 is larger while 4 is smaller` | earned | lost, likewise |
| `9 is larger by 5` | earned | lost: "largest should be 9, not 5" |
| `9 is the largest of the 2 numbers` | earned | lost: "largest should be 9, not 2" |

Each line says plainly which is the largest, and rule 4 says that wording doesn't change marks.
README.md warns only that a result equal to an answer is held more often, but nothing here reaches
review.txt. In the factorial exercise, `The factorial is 2 (took 0.01s)` loses for 2 in the same
way, though it earns for 5.

**2. An answer that's repeated in a progress line earns, over a wrong result.** In the factorial
exercise, answer 2 and expect 2. The program prints `Calculating factorial(2)...` and then
`Result: 28`. It should lose, or at least be held, since its result is 28 and the 2 is only what was
typed (SPEC.md, and rule 1). It earns, with "ok" under the progress line. So does
`Calculating 2 factorial...`, and so does the progress line with no result at all.

**3. A right program that uses curses gets no marks.** In the factorial exercise, expect 120 of:

    import curses, math
    def main(w):
        curses.echo()
        w.addstr(0, 0, "Number: "); n = int(w.getstr())
        w.addstr(2, 0, f"Factorial: {math.factorial(n)}"); w.refresh()
    curses.wrapper(main)

It writes `Factorial: 120` two rows below the answer, so it should earn. It's lost, with "it never
gave" the result, and the report's conversation lacks that line (rule 6). If it waits for a key
before it ends, or asks a second question, those lines are missing too, and it's held for waiting
"without saying what it wanted".

**4. Dividing by a bad answer earns the point for turning it down.** The values are "bill" (80) and
"people", the result is "each", and the case has `"bad": {"people": "0"}`. The script is:

    read -p "Bill: " b; read -p "People: " n
    echo "Each: $(echo "$b/$n" | bc)"

It checks nothing, and prints bc's `Runtime error (func=(main), adr=6): Divide by zero` and then
`Each:`. It should lose, as it does with `$((b/n))`, or be held. It earns: "it turned this bad
answer down, and quit without asking again".

**5. A program that ends cleanly is said to have given a result.** In examples/tip, a right program
that meets the end of input by printing `Thanks for using Tip Calculator 2.0` and exiting with 0
loses "input ends early": "it gave a result after the input ended". It gave none, so it should earn,
or be held. The same goes for a C program that calls `scanf` twice and then checks both, in the
exercise of bug 4. If its second prompt is `How many people (1-20) will each pay a part?` and it
then prints only `Stopping.`, that prompt is taken for a result, after the end of input or after
"lots" for the bill, and both cases are lost.

**6. The same right script earns or loses by chance.** In the factorial exercise, expect 120 of a
script that keeps a log:

    exec > >(tee log)
    echo -n "Number: "; read n; f=1
    for ((i=2;i<=n;i++)); do f=$((f*i)); done; echo "Factorial: $f"

Run from a shell, it showed `Factorial: 120` 20 times out of 20. Of 40 copies, all earned with
`--jobs 1`, but 17 lost with `--jobs 4` on four cores, for never giving the result. All should earn.

**7. A gone student's report can keep a pass by a decision that's been undone.** With a pass mark of
70, `decide` takes cy.sh from 3/6 to 6/6. Cut grading.dat short, remove cy.sh from the class, and
grade again. The decision is reported as set aside, but cy.sh's report still has it, with 6/6 and
`pass`, and keeps them after `undo`. NOTES.md says that it has the grader's marks in place of any
decisions, which are 3/6 and `fail`. It does have those if grading.dat is whole.

### For the owner to decide
README.md or NOTES.md allows each of these, but each can hurt a student. The first four mark a case
wrongly with nothing in review.txt. The choices are "leap year" and "not a leap year".
- **A heading or a remark outweighs the answer.** `--- Leap Year Result ---` and then
  `1900 is not leap` states `leap`. So does `Is it a leap year?` and then `No, it has 365 days`.
  A right program loses on 1900, and one that says the same of 2024 earns.
- **Some denials aren't seen.** `Leap year: N`, `Leap year: nope` and `Is 1900 a leap year? 0` state
  `leap`. `Not a leap year: False` states `common`, though rule 7 says that it never earns that.
- **Any complaint before quitting turns a bad answer down.** A program that never checks the bill
  earns for "lots" if it goes on to refuse a valid number of people. One that answers everything
  with `Error` earns both bad answers in examples/tip. And `Sorry, -4 is not a leap year` earns for
  turning -4 down, from a program that prints that of every year.
- **A decimal comma loses.** `Tip: 8,55` is read as 8.
- **A decision on a linked submission never lasts.** A link in the class to a folder outside it is
  held as "access is denied". After `accept`, the next grading sets those decisions aside "since the
  submission changed", though it didn't, and the student goes from `pass` back to `held`.
- **A stray file sets decisions aside.** An empty .DS_Store that appears in a student's folder counts
  as changed work, and took a student from `pass` to `fail`. The grading does warn of it.

## 2027-01-07, a second look, of c1c571b
The code is as it was above, so those seven bugs stand. **Tried,** on the built program:
- Odd things to type: lists with commas, bad answers that read like complaints, 400 answers in one
  case, and an answer of 4,000 bytes.
- Numbered prompts, rulings on them, programs that offer another round, and fixed-width reads.
- Programs in C++, Go, Rust, Tcl, awk and Perl, with threads, timers and crashes, and Windows habits.
- Several results in one line, signs, a result of 2,568 digits, and 100,000 lines of output.
- A missing compiler, too few open files, `nohup`, and suspending the grader.
- A submission of 10,000 files, decisions after its files are moved, and names that look like options
  or formulas.

Nothing panicked or was slow, and no decision was lost.

### Bugs, worst first
The factorial exercise is as above. Bugs 8 to 15 mark a case wrongly with nothing in review.txt.

**8. A program that checks nothing earns for a bad answer, if it offers another round.** In the
factorial exercise, with `"bad": {"number": "-3"}`:

    while True:
        n = int(input("Number: ")); f = 1
        for i in range(2, n + 1): f *= i
        print(f"{n}! = {f}")
        if input("Another number? (y/n) ") != "y": break

It prints `-3! = 1`, gets 5 at its last question, and ends. It should lose or be held: it gave a
result, which needs no label here, and NOTES.md holds a program that goes round and meets a bad answer
with a number and no complaint. It earns: "it turned this bad answer down, and asked again". So it
does with the `again` value of examples/tip, if the question is `Try again?`, or if it's
`Again? (y/n)` and the case answers that with `["y", "n"]`.

**9. The grader's own typing earns, when it's a list with commas.** The value has the word "numbers"
and gets `120,300,450`. The result has the word "largest", and 450 is expected.

    print("You entered", [int(x) for x in input("Numbers: ").split(",")])

It works nothing out, and only prints the answer back, so it can't earn (rule 1, and "You typed 9" in
NOTES.md). It earns, with "ok" under `You entered [120, 300, 450]`. With `12,30,45` it's held.

**10. The grader's own bad answer is taken for the program's complaint.** In the factorial exercise:

    read -p "Number: " n; f=1
    for ((i=2;i<=n;i++)); do f=$((f*i)); done; echo "The factorial of $n is $f"

It checks nothing, and rightly loses for the bad answer `abc`. For `invalid`, `oops` or `not a number`
it should lose too. But `The factorial of invalid is 1` earns: "it turned this bad answer down". The
only complaint in that line is the word that the grader typed.

**11. A right line with units after its numbers loses, and a wrong one earns.** The value has the word
"seconds" and gets 7530. The three results have the words "hours", "minutes" and "seconds", and 2, 5
and 30 are expected. Each line says plainly which is which (rule 4).

| Line | Should be | Is |
|-|-|-|
| `7530 seconds is 2 hours 5 minutes and 30 seconds` | earned | lost: hours "should be 2, not 5" |
| `7530 seconds = 2 hours 5 minutes 30 seconds` | earned | lost, with all three called wrong |
| `7530 seconds is 30 hours 2 minutes 5 seconds` | lost | earned |

**12. If the grader's machine has no compiler, the student fails.** Grade a right C program by
examples/tip, with a pass mark of 70 and no `cc` on the PATH. NOTES.md says that a submission that
can't be started is held, as a Python one is with no `python3`. The C program gets
`./a.c: 1: cc: not found` and "it crashed here", and its result is `fail`. The grading warns of nothing.

**13. A shell's error earns as the result.** In the factorial exercise, answer 0 and expect 1. The
program prints the wrong `0! = 0` and then calls `system("pause")`, as students on Windows do. It should
lose, and NOTES.md says that a shell's error is never a result. It earns, with "ok" under
`sh: 1: pause: not found`. So does a program that only reads the number and calls `os.system("cls")`.
A right one that prints `5! = 120` before its pause is held.

**14. A right script that reads a fixed number of keys loses.** The value "year" gets 2024, and the
choice "leap year" is expected.

    read -n 4 -p "Year: " y; echo; echo "$y is a leap year"
    read -n 1 -p "Press any key to exit"

On a terminal it shows `2024 is a leap year`, and without its last line it earns. With it, it "never
gave" the result, and the report lacks that line (rule 6). In examples/tip, a right script that reads
the percent by `read -n 2` and then the people by `read -n 1` is never given the people. It loses for
dividing by zero, and that prompt is missing from its report.

**15. A crash in Perl earns for turning a bad answer down.** The value is "number", the result is
"root", the bad answer is -4, and a rule runs `perl`.

    $| = 1; print "Number: "; $n = <STDIN>; print "Root: ", sqrt($n), "\n";

It dies with `Can't take sqrt of -4 at ./a.pl line 1, <STDIN> line 1.` That's a runtime's error report
and a failing exit, so by NOTES.md it loses, as the same program does in Python. It earns.

**16. "Enter value 1:" isn't seen as a prompt, and a ruling on it does nothing.** One value has the
words "first" and "1", and the other "second" and "2". A right program that asks `Enter number 1:` and
`Enter number 2:` earns. One that asks `Enter value 1:` and `Enter value 2:` should too (rule 4). It's
held for waiting "without saying what it wanted", and still is with a ruling on each of those prompts.
Under the banner `I take away the second value you give me`, its first prompt gets the second value.

### For the owner to decide
README.md or NOTES.md allows each of these or is silent, but each marks a case wrongly with nothing in
review.txt.
- **"Try again?" gets the value, and not yes or no.** A right program prints `Invalid number` for -3,
  asks `Try again?`, gets 5 and ends. If the case expects a result it loses, though the exercise has
  the `again` value and the case answers it with "y". With `Again? (y/n)` it earns.
- **One check earns for two bad answers.** With "lots" for the bill and 0 people in one case, a program
  that reads everything, checks only the bill and starts over is said to have turned both down.
- **A timer of over two seconds counts as asking.** A Node program that leaves `readline` open, prints
  `Working on your number...` and answers three seconds later is typed at. It earns for "asking
  again" after -3, though it checks nothing and goes on to print `-3! = 1`.
- **The example's rule for C has no `-lm`.** A right tip calculator that calls `round` fails to link,
  and loses. README.md tells teachers to start from that file.
- **A true minus sign (U+2212) is dropped.** `Celsius: −10` loses for -10, and earns for 10.
