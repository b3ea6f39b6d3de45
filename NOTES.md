# Notes

## Open questions about the spec
- **What does "without a penalty" do to a total?** The case's points are *held*: neither earned nor
  lost, and shown apart until the teacher has ruled. They aren't given away, or a vague prompt would
  be the best way to score.
- **What about a prompt that fits no value?** It goes to the teacher too, since the gap may be in
  the vocabulary.
- **Is it an echo when the program itself prints an answer back?** It's treated as one, unless the
  program labels it as a result in words that its prompt didn't use. So "Largest: 9" can earn
  credit, and "You typed 9" can't.
- **Are submissions hostile?** They're taken to be buggy, not malicious. They run with the rights of
  whoever runs the grader.

## Rules that must always hold
1. The echo of what the grader typed never earns me credit as a result.
2. If my prompt fits two values equally well, the grader doesn't guess, and I lose nothing for it.
3. An endless loop costs me only the case in which it happened, and costs my classmates nothing.
4. My wording and the order of my questions don't change my marks, if the vocabulary covers them.
5. Every point is earned, lost or held for the teacher, and counts once, under its own skill.
6. When I lose a case, my report shows where and why.
