import ./samples { case_named, play, tip }
import ./transcript { Ending }

fn attempt(case: Str, script: Str, ending: Ending = :exited(0)) -> Attempt {
  Attempt.judged(tip(), case_named(tip(), case), [0; 32], play(tip(), case, script, ending))
}

fn book_of(student: Str, attempts: [Attempt]) -> Gradebook {
  write_up(tip(), [Graded { student, attempts }])
}

test "a student sees each note beside the line that it's about" {
  attempts = [
    attempt("round numbers", "Bill?|Tip 13\nBye"),
    attempt("nobody to pay", "People?|Sorry"),
    attempt("input ends early", "Tip on the bill?|"),
  ]
  book = book_of("ann", attempts)
  expect feedback(book, book.sheets[0]) == """
    Tip calculator: ann

    arithmetic    0/2
    bad answers   1/1
    end of input  0/1 (1 held)
    total         1/4 (1 held)

    Held points aren't lost. They're waiting for your teacher to take a look.

    == round numbers (arithmetic): 2 points lost
      | Bill?
      > 80   [bill]
      | Tip 13
      WRONG: tip should be 12, not 13
      | Bye
      WRONG: it never gave share, which should be 23

    == nobody to pay (bad answers): 1 point earned
      | People?
      > 0   [bad people]
      ok: it turned this bad answer down, and quit without asking again
      | Sorry

    == input ends early (end of input): 1 point held
      | Tip on the bill?
      FOR THE TEACHER: the prompt "Tip on the bill?" fits bill and percent equally well

    """
}

test "a long conversation is shortened, but keeps its notes" {
  filler = "la\n".repeat(500)
  text = annotated(attempt("round numbers", "Bill?|{filler}Tip 13\n{filler}"))
  expect text.lines().size < 90
  expect text.contains(
    "more lines\n  | la\n  | la\n  | Tip 13\n  WRONG: tip should be 12, not 13\n"
  )
}

test "a student's name can't act on a terminal or run in a spreadsheet" {
  book = book_of("=\u{1b}[2J", [attempt("cents", "Name?|")])
  for text in [summary(book), review(book), feedback(book, book.sheets[0])] {
    expect not text.contains("\u{1b}")
  }

  expect spreadsheet(book).contains("'=")
}

test "the teacher sees a tied prompt that got Enter, and what went wrong after it" {
  script = "Bill?|People?|Press Enter to confirm a tip on the bill:|Tip 0\nEach 23"
  expect review(book_of("ann", [attempt("round numbers", script)])) == """
    ann: the prompt "Press Enter to confirm a tip on the bill:" fits bill and percent equally well, and got only Enter
      in: round numbers
    ann: tip should be 12, not 0
      in: round numbers

    """
}
