# Notes

## Rules that must always hold
1. The echo of what the grader typed never earns me credit as a result.
2. If my prompt fits two values equally well, the grader doesn't guess, and I lose nothing for it.
3. An endless loop costs me only the case in which it happened, and costs my classmates nothing.
4. My wording and the order of my questions don't change my marks, if the vocabulary covers them.
5. Every point is earned, lost or held for the teacher, and counts once, under its own skill. The
   table, marks.csv and my report agree.
6. When I lose a case, my report shows where and why.
7. A line that denies a choice with a denying word never earns credit for that choice.
8. The number after "than" never earns credit as a result.
9. When the grader can't tell which choice I stated, the teacher sees my line, and I lose nothing
   for it.
10. Turning down a valid answer never earns me a result, with the two exceptions in README.md.
11. A decision counts only for the work and the case that it was made on.
12. A decision is never lost, unless it's undone or replaced.
13. Nobody passes without having earned the pass mark.
14. The table and my report give the same result.
15. A pass mark changes nobody's points.

Rules 1 to 4 and 7 to 10 bind the grader, and not the teacher, who may decide any case.

## Other rules
**Prompts**
- A prompt that fits no value goes to the teacher, as a tie does, since the gap may be in the
  vocabulary.
- The prompt is the last line before a wait, or the line above a bare one such as ">".
- Case, accents and a plural's s don't matter. If nothing fits exactly, one typo is allowed in a word
  of five letters or more.
- "And" makes a tie wherever it stands between two values' words, even inside a phrase, and even after
  a bad answer, as in "Check the bill and try again". "&" doesn't.
- "Press Enter" gets Enter. If the prompt may also want a value, as "Type the amount and press
  Enter" does, a fault that comes after it holds the case and doesn't lose it.
- After a bad answer, a complaint counts as asking for that value again. But if the prompt's other
  words fit another value as well, as in "Tip (must be a number):", the complaint can at most make a
  tie.
- A program that waits with a timeout, or in `poll`, is answered after two seconds of quiet.

**Results**
- An answer that the program prints back is treated as an echo, unless the program labels it as a
  result in words that its prompt didn't use. So "Largest: 9" can earn credit, and "You typed 9"
  can't. Nor can answers that are only listed, as in "Which is larger, 3 or 9?" After such a list, a
  result needs a label of its own, or a link such as "is" or "=".
- In a list of answers, a name is the word before "=", with any "the", "your", "number", "value" or
  words of that value or its prompt before it. A result's label is no name, so "a=3 b=9 largest=9"
  earns 9.
- One named answer is an echo only if the line goes on to another number, as in "The factorial of
  n=1 is 7". So if 1 was typed, "The factorial of n=1" earns 1, as "Absolute value of x = 1" does.
  And "The largest of side one=12 and side two=9" earns 12 unless the prompts have "side".
- A number with no label is held right below a complaint other than "sorry", as in "Invalid input"
  and then "Start from 1". A labeled number or a choice there still earns, and so does any result
  further off, or below a lone "Sorry", or in a refusal with no known complaint, such as "The
  smallest I take is 1".
- A number's label is the words before it in its clause, or else those after it. If the exercise has
  only one result that's a number, it needs no label.
- A typed number keeps no label if only an operator stands between it and the next number, as in
  "The sum is 4 + 9, which is 13", or if "% of" or "percent of" follows it. "Is 9 larger or 4?" only
  lists its answers.
- In "N is … LABEL", the label has to come before any "while", "so", "not", bracket or the like, and
  not lead up to the next number. So "4 is smaller so the largest is 9" states 9. Nor does N keep a
  label right after "of", "for" or "to", or at the end of a list of answers.
- The brackets around a typed number in a progress line may be round, square or curly, nested, or
  never closed. The word that they touch has to have a letter.
- In a line of numbers with units, a typed number at either end is an echo even if its prompt lacks
  that unit, when a link, a round bracket or words other than "and" and "or" set it apart. In "-40
  Celsius is -40 Fahrenheit", only one of the two is.
- The last statement of a result counts. The right answer in an earlier one, or under an unclear
  label, holds the case. For a choice that's right only in an earlier one, the last is quoted.
  Nothing printed before the first answer counts.
- A greeting's sentence ends at "!", "?", a dot that isn't inside a word, or the end of its line.
  "Thank" alone begins one too, and a denying word in one still counts. Only the choices' phrases can
  exempt a greeting's word, and not a result's `words`.
- A line that's only a denial, such as "No" or "Answer: False", is read as the end of the line above.
- Only a phrase that's in the line excuses a complaint: one that overlaps it or repeats part of it.
  So "Invalid input: give a valid password" is a refusal, even if "invalid password" is a choice.
- An unclear line that's followed by a plain statement of the same result counts for nothing.
- In "A is … than B", B is the next number, after any punctuation, or after other words in the same
  clause, as in "than the number 3". But in "Scores higher than average: 2", with no A and a 2 that
  wasn't typed, "than" is only part of a label.
- If the words from A to "than" fit no result, A is labeled as any number is. If B is the right
  answer and nothing is labeled as that result, as in "3 is smaller than 9", the case is held.
- A comparison is denied by a denying word in its clause or later in its line.
- A line that's only an answer, perhaps after its prompt, isn't a choice in other words. Any other
  line may be, even "You typed 1900". Enter and the end of input aren't answers, but in a case with
  no answer at all, the lines after the end of input count.
- Numbers have a decimal point, and commas only between thousands. Digits right after a letter are a
  number only if they have a decimal point. A right answer that only lacks a space before it, as in
  "Tip is12" or "Tip:-12", holds the case.

**Cases**
- "Without a penalty" means that the case's points are *held*: neither earned nor lost, and shown
  apart until the teacher has ruled. They aren't given away, or a vague prompt would be the best way
  to score.
- To the grader, a case is all or nothing. A plain fault loses it even if another of its results is
  in doubt, but an unclear prompt holds it whatever came before.
- A crash loses the case: death by a signal, or an exit code other than 0 with the error report of
  Python, Java, Go, Rust, Node, C# or Ruby. Such a code alone doesn't, and Perl's report is read as
  any other line is.
- A shell's error that names a script, by a path or by ".sh", as "./tip.sh: line 3: …" does, is such
  a report if it's the last line, and is never a complaint or a result. Any other, such as "sh: 1:
  pause: not found", is read as the program's own line.
- A result for a bad answer holds the case whether the program then goes round or exits. A crash, an
  endless loop, or a result that's wrong or missing for the valid answers still loses it.
- A bad answer is turned down if the program asks for that value again, or complains and quits,
  without giving a result. Quitting ends the case, so its later answers and results aren't checked.
- At the end of input a program has to end, and give no further result unless the case expects one.
  Any other number that it then prints, outside a prompt or a complaint, holds the case. There, and
  after a bad answer, a result that's denied is still a result.
- A program that goes round asks again after every answer. So if it meets a bad one with no
  complaint, but with a number, or any new line in an exercise with choices, the case is held.
- A number that may be a result for a bad answer can have a unit's sign, a bracket or a quote before
  it. It's alone if its line has no letter and no other number. The first five such lines are quoted.
- A program that starts another round after its results is stopped, at no cost. One that asks
  again after a valid answer, with no result, loses the case. But it's held if it replied to that
  answer, and what it printed may be the expected choice, or is a denied comparison, even if that
  reads like a complaint. If the case expects no result and the exercise has choices, any line but a
  complaint holds it. With no complaint, so does a typed number that may be the result, if an answer
  had a comma or the reply has a typed number in a progress line. Any other typed number with no
  label doesn't, so with 2 typed and expected, "Result: 2" loses if the program goes round.
- Before another round, a plain choice or a right number is a result even in a line that reads like
  a complaint, unless the program printed the same line after a bad answer. But one that can't earn
  for its complaint holds the case, even if it expects no result. Any other such line that may be a
  result holds the case, if it has a right answer or the case expects none.
- Each bad answer lets every value's valid answers be given once more, in turn. If those repeats run
  out partway through another round, that round's answers are ignored.
- A list of answers may have gone to the wrong questions if, before any result, it begins again, or
  the program complains and quits partway through it after a bad one. Then only a crash or an
  endless loop loses the case, and any other fault holds it.
- A result that comes partway through a repeat of a list holds the case only if the case expects it.
- A submission is held if it can't be read, or if the first word of its command can't be started.
  What that command then fails to start, such as the compiler in `sh -c "cc …"`, counts against it.

**The pass mark**
- Like `points`, it's written without a point or an exponent, so 70.0 is refused. `null` is the same
  as leaving it out.

**Decisions**
- A student has one decision on a case at most. So `decide` replaces one that's set aside, and so
  does `accept` if the case is held.
- A case is known by its name, and a student by their submission's. One that's renamed is gone.
- A decision on a submission that can't be read is set aside as changed at the next grading, since
  nothing shows that it's the same work. One that can be read but not started keeps its decisions.
- A submission's modes, links, empty folders and the contents of its .git aren't part of its work.
- In a case, the order of members doesn't matter, one answer is the same as a list of one, an empty
  list is the same as none, and `"points": 1` is the same as leaving it out. Answers and results are
  compared as written, so "7.5" for "7.50" is a change.
- A command that's given during a grading decides on the grading before it. The new one then keeps
  that decision or sets it aside, like any other.
- A command rewrites each report that differs from what it should say, so edits by hand don't last.
- Even a command that's refused finishes the reports for one that was killed. With nothing left
  unfinished, it changes nothing.
- Decisions that are missing beside a saved grading are damaged. A saved grading that's damaged stops
  only the commands, and grading again replaces it.
- If the reports can't be written once a decision is saved, the command says so and exits with 2,
  and the decision stands.

**Running**
- Submissions are taken to be buggy, not malicious. They run with the rights of whoever runs the
  grader.
- A case's seconds are CPU time plus time asleep, and include any compiling in its command. Waiting
  for a CPU or for the grader is free.
- A program is also stopped after 100 pauses, 100 reads past the end of input, or 100 MB in one file.
- Each case runs in a new copy of the submission, without its links or the contents of its .git. Its
  only variables are PATH, TERM and LANG, and HOME and TMPDIR, which name that copy.
- Each copy is removed before that student's next case. After Ctrl-C that gets ten seconds, so
  hundreds of thousands of folders may be left behind then.
- Reports are saved once the whole class is graded. An earlier run's are replaced, but never removed.
  If a student is gone, their last report stays, with the grader's marks in place of any decisions.
  Its result goes by those marks, and by the pass mark of the last grading that they were in.
  But if the saved grading is damaged or missing when they go, their report is left as it was.
