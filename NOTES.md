# Notes

## Rules that must always hold
1. The echo of what the grader typed never earns me credit as a result.
2. If my prompt fits two values equally well, the grader doesn't guess, and I lose nothing for it.
3. An endless loop costs me only the case in which it happened, and costs my classmates nothing.
4. My wording and the order of my questions don't change my marks, if the vocabulary covers them.
5. Every point is earned, lost or held for the teacher, and counts once, under its own skill. The
   table, marks.csv and my report agree on my points, and the table and my report on my result.
6. When I lose a case, my report shows where and why.
7. A line that denies a choice with a denying word never earns credit for that choice.
8. The number after "than" never earns credit as a result.
9. When the grader can't tell which choice I stated, the teacher sees my line, and I lose nothing
   for it.
10. Turning down a valid answer never earns me a result, with the two exceptions in README.md.
11. A decision counts only for the work and the case that it was made on.
12. A decision is never lost, unless it's undone or replaced.
13. Nobody passes without having earned the pass mark, and a pass mark changes nobody's points.

Rules 1 to 4 and 7 to 10 bind the grader, and not the teacher, who may decide any case. README.md says
where the grader still misreads a line or misses one, and so falls short of them and of rule 6.

## Other rules
These add to what SPEC.md and README.md say.

**Prompts**
- Case, accents and a plural's s don't matter. If nothing fits exactly, one typo is allowed in a word
  of five letters or more.
- "And" makes a tie even inside a phrase, and even after a bad answer, as in "Check the bill and try
  again". "&" doesn't.
- A prompt such as "Type the amount and press Enter" excuses only a fault that comes after it.
- After a bad answer, if a prompt's other words fit another value too, as in "Tip (must be a
  number):", its complaint can at most make a tie.

**Numbers and their labels**
- Commas stand only between thousands. Digits right after a letter are a number only if they have a
  decimal point. A right answer that only lacks a space before it, as in "Tip is12" or "Tip:-12",
  holds the case.
- A number's label is the words before it in its clause, or else those after it. If the exercise has
  only one result that's a number, it needs no label.
- Nothing printed before the first answer counts. The right answer in an earlier statement than the
  last, or under an unclear label, holds the case. For a choice, the last statement is quoted.
- A number with no label is held right below a complaint other than "sorry", as in "Invalid input"
  and then "Start from 1". A refusal with no known complaint, such as "The smallest I take is 1", is
  read as a result.
- In "A is … than B", B is the next number, after any punctuation, or after other words in the same
  clause, as in "than the number 3". But in "Scores higher than average: 2", with no A and a 2 that
  wasn't typed, "than" is only part of a label. If B is the right answer and nothing is labeled as
  that result, as in "3 is smaller than 9", the case is held. A denying word counts in the
  comparison's clause or later in its line.

**Typed numbers**
- After a list of the answers, as in "Which is larger, 3 or 9?" or "Is 9 larger or 4?", a result needs
  a label of its own, or a link such as "is" or "=".
- A listed answer's name is the word before "=", with any "the", "your", "number", "value" or words
  of that value or its prompt before it. So "The largest of side one=12 and side two=9" earns 12
  unless the prompts have "side". A result's label is no name, so "a=3 b=9 largest=9" earns 9. One
  named answer is an echo only if the line goes on to another number, so with 1 typed, "The factorial
  of n=1" earns 1.
- A typed number keeps no label if only an operator stands between it and the next number, as in
  "The sum is 4 + 9, which is 13", or if "% of" or "percent of" follows it. In "N is … LABEL", it keeps
  none right after "of", "for" or "to", or at the end of a list of answers. There the label also has
  to come before any "while", "so", "not", bracket or the like, and not lead up to the next number.
  So "4 is smaller so the largest is 9" states 9.
- The brackets in a progress line may be round, square or curly, nested, or never closed. The word
  that they touch has to have a letter.
- In a line of numbers with units, a typed number at either end is an echo even if its prompt lacks
  that unit, when a link, a round bracket or words other than "and" and "or" set it apart. In "-40
  Celsius is -40 Fahrenheit", only one of the two is.

**Choices**
- A greeting's sentence ends at "!", "?", a dot that isn't inside a word, or the end of its line.
  "Thank" alone begins one too, and a denying word in one still counts. A result's `words` exempt no
  greeting.
- Only a phrase that's in the line excuses a complaint: one that overlaps it or repeats part of it.
  So "Invalid input: give a valid password" is a refusal, even if "invalid password" is a choice.
- Any line but a bare answer, perhaps after its prompt, may be a choice in other words, even "You
  typed 1900". Enter and the end of input aren't answers, but in a case with no answer at all, the
  lines after the end of input count.

**Cases**
- To the grader, a case is all or nothing. A plain fault loses it even if another result is in doubt,
  but an unclear prompt holds it whatever came before.
- A crash is death by a signal, or an exit code other than 0 with the error report of Python, Java,
  Go, Rust, Node, C# or Ruby. Such a code alone is no crash, and Perl's report is read as any other
  line is.
- A shell's error that names a script, by a path or by ".sh", as "./tip.sh: line 3: …" does, is such
  a report if it's the last line, and is never a complaint or a result. Any other, such as "sh: 1:
  pause: not found", is read as the program's own line.
- A submission is held if it can't be read, or if the first word of its command can't be started.
  What that command then fails to start, such as the compiler in `sh -c "cc …"`, counts against it.
- At the end of input a program has to end, and give no further result unless the case expects one.
  Any other number that it then prints, outside a prompt or a complaint, holds the case. There, and
  after a bad answer, a result that's denied is still a result.

**Bad answers**
- A bad answer is turned down if the program asks for that value again, or complains and quits,
  without giving a result. Quitting ends the case, so its later answers and results aren't checked.
- A number that seems to be a result can have a unit's sign, a bracket or a quote before it. It's
  alone if its line has no letter and no other number. The first five such lines are quoted. In a
  program that goes round, any number with no complaint holds the case, and so does any new line in
  an exercise with choices.
- Each bad answer lets every value's valid answers be given once more, in turn. If those repeats run
  out partway through another round, that round's answers are ignored. A result that comes partway
  through a repeat of a list holds the case only if the case expects it.
- A list of answers may have gone to the wrong questions if, before any result, it begins again, or
  the program complains and quits partway through it after a bad one. Then only a crash or an
  endless loop loses the case, and any other fault holds it.

**Further rounds**
- A program that starts another round after its results is stopped, at no cost. There a plain choice
  or a right number is a result even in a line that reads like a complaint, unless the program printed
  the same line after a bad answer. But one that can't earn for its complaint holds the case, even if
  it expects no result.
- A program that asks again after a valid answer, with no result, loses the case. But it's held if
  its reply to that answer has any of these:
  - what may be the expected choice, or a denied comparison, even if it reads like a complaint
  - a complaint that may be a result, if it has a right answer or the case expects none
  - any line but a complaint, if the case expects no result and the exercise has choices
  - a typed number that may be the result, with no complaint, if an answer had a comma or the reply
    has a typed number in a progress line

**The pass mark**
- Like `points`, it's written without a point or an exponent, so 70.0 is refused. `null` is the same
  as leaving it out.

**Decisions**
- A student has one decision on a case at most, so `decide` replaces one that's set aside, and so
  does `accept` if the case is held. A case or a student that's renamed is gone.
- A decision on a submission that can't be read is set aside as changed at the next grading, since
  nothing shows that it's the same work. One that can be read but not started keeps its decisions.
- A submission's modes, links, empty folders and the contents of its .git aren't part of its work.
- In a case, the order of members doesn't matter, one answer is the same as a list of one, an empty
  list is the same as none, and `"points": 1` is the same as leaving it out. Answers and results are
  compared as written, so "7.5" for "7.50" is a change.
- A command that's given during a grading decides on the grading before it.
- A command rewrites each report that differs from what it should say, so edits by hand don't last.
  One that's refused does so only to finish for a command that was killed.
- Decisions that are missing beside a saved grading are damaged. A saved grading that's damaged stops
  only the commands, and grading again replaces it.
- If the reports can't be written once a decision is saved, the command says so and exits with 2,
  and the decision stands.

**Running**
- A case's seconds are CPU time plus time asleep, and include any compiling in its command. Waiting
  for a CPU or for the grader is free.
- A program is also stopped after 100 pauses, 100 reads past the end of input, or 100 MB in one file.
- Each case runs in a new copy of the submission, without its links or the contents of its .git. Its
  only variables are PATH, TERM and LANG, and HOME and TMPDIR, which name that copy.
- Each copy is removed before that student's next case. After Ctrl-C that gets ten seconds, so
  hundreds of thousands of folders may be left behind then.
- Reports are saved once the whole class is graded. An earlier run's are replaced, but never removed.
- If a student is gone, their last report stays, with the grader's marks in place of any decisions.
  Its result goes by those marks, and by the pass mark of the last grading that they were in. But if
  the saved grading is damaged or missing when they go, their report is left as it was.
