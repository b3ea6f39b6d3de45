import ./samples { case_named, play, small_class, tip }
import ./transcript { Ending }

fn attempt(case: Str, script: Str, ending: Ending = :exited(0)) -> Attempt {
  Attempt.judged(tip(), case_named(tip(), case), [0; 32], play(tip(), case, script, ending))
}

fn book_of(student: Str, attempts: [Attempt]) -> Gradebook {
  write_up(tip(), [Graded { student, attempts }])
}

test "a student sees each note beside the line that it's about" {
  attempts = [
    attempt("round numbers", "Bill?|Tip 13\nBye"),
    attempt("nobody to pay", "People?|Sorry"),
    attempt("input ends early", "Tip on the bill?|"),
  ]
  book = book_of("ann", attempts)
  expect feedback(book, Decisions.new(), book.sheets[0]) == """
    Tip calculator: ann

    arithmetic    0/2
    bad answers   1/1
    end of input  0/1 (1 held)
    total         1/4 (1 held)

    Held points aren't lost. They're waiting for your teacher to take a look.

    == round numbers (arithmetic): 2 points lost
      | Bill?
      > 80   [bill]
      | Tip 13
      WRONG: tip should be 12, not 13
      | Bye
      WRONG: it never gave share, which should be 23

    == nobody to pay (bad answers): 1 point earned
      | People?
      > 0   [bad people]
      ok: it turned this bad answer down, and quit without asking again
      | Sorry

    == input ends early (end of input): 1 point held
      | Tip on the bill?
      FOR THE TEACHER: the prompt "Tip on the bill?" fits bill and percent equally well

    """
}

test "a long conversation is shortened, but keeps its notes" {
  filler = "la\n".repeat(500)
  text = annotated(attempt("round numbers", "Bill?|{filler}Tip 13\n{filler}"))
  expect text.lines().size < 90
  expect text.contains(
    "more lines\n  | la\n  | la\n  | Tip 13\n  WRONG: tip should be 12, not 13\n"
  )
}

test "a student's name can't act on a terminal or run in a spreadsheet" {
  book = book_of("=\u{1b}[2J", [attempt("cents", "Name?|")])
  for text in [
    summary(book, Decisions.new()),
    review(book, Decisions.new()),
    feedback(book, Decisions.new(), book.sheets[0]),
  ] {
    expect not text.contains("\u{1b}")
  }

  expect spreadsheet(book, Decisions.new()).contains("'=")
}

test "the teacher sees a tied prompt that got Enter, and what went wrong after it" {
  script = "Bill?|People?|Press Enter to confirm a tip on the bill:|Tip 0\nEach 23"
  expect review(book_of("ann", [attempt("round numbers", script)]), Decisions.new()) == """
    ann: the prompt "Press Enter to confirm a tip on the bill:" fits bill and percent equally well, and got only Enter
      in: round numbers
    ann: tip should be 12, not 0
      in: round numbers

    """
}

test "a decided case keeps its conversation, counts under its skill and leaves the review" {
  book = small_class()
  var decided = Decisions.new()
  decided.decide(book, "bo", "cents", 1, "Say which total is the tip")
  decided.accept(book, "bo", "The tip is right")
  expect feedback(book, decided, book.sheets[1]) == """
    Tip: bo

    arithmetic  3/5
    ending      1/1
    total       4/6

    == round (arithmetic): 2 of 2 points, decided by the teacher
      TEACHER: The tip is right
      | Total tip: 12

    == cents (arithmetic): 1 of 3 points, decided by the teacher
      TEACHER: Say which total is the tip
      | Total tip: 12

    == no input (ending): 1 of 1 point, decided by the teacher
      TEACHER: The tip is right
      | Total tip: 12

    """
  expect summary(book, decided).ends_with("bo       3/5         1/1           4/6\n")
  expect spreadsheet(book, decided).contains("bo,arithmetic,3,2,0")
  expect review(book, decided) == "ann: which total?\n  in: no input\n"
}

test "only the teacher sees a decision that's set aside" {
  var decided = Decisions.new(), later = small_class()
  decided.decide(small_class(), "bo", "round", 2, "Fine")
  decided.decide(small_class(), "bo", "cents", 1, "Say which")
  later.sheets[1].entries[0].basis.points = 4
  later.sheets[1].entries[1].basis.work = [1; 32]
  expect feedback(later, decided, later.sheets[1])
    == feedback(later, Decisions.new(), later.sheets[1])
  expect review(later, decided) == """
    ann: which total?
      in: no input
    bo: which total?
      in: round; cents; no input
    bo: the decision on cents is set aside, since the submission changed
      1 of 3 points: Say which
    bo: the decision on round is set aside, since the case changed
      2 of 2 points: Fine

    """
}

test "a pass mark adds a last column to the table, and a row under the report's total" {
  book = Gradebook { ..small_class(), pass_mark: 51 }
  expect summary(book, Decisions.new()) == """
    student  arithmetic    ending        total         result
    ann      2/5           0/1 (1 held)  2/6 (1 held)  fail
    bo       0/5 (5 held)  0/1 (1 held)  0/6 (6 held)  held

    """
  expect feedback(book, Decisions.new(), book.sheets[0]).starts_with("""
    Tip: ann

    arithmetic  2/5
    ending      0/1 (1 held)
    total       2/6 (1 held)
    result      fail

    Held points
    """)
}

test "a tied prompt neither passes a student nor fails them" {
  attempts = [attempt("round numbers", "Tip on the bill?|")]
  book = write_up(samples.tip_with(`"pass_mark": 70`), [Graded { student: "ann", attempts }])
  expect summary(book, Decisions.new()).ends_with("0/2 (2 held)  held\n")
}

type Award = Int where 0 <= it <= 3

test "the table and the report give the result that the points call for, and no points change" (
  pass_mark: exercise.PassMark,
  outcomes: [verdict.Outcome; 3],
  awarded: Award?,
) {
  var plain = small_class(), decided = Decisions.new()
  for at, outcome in outcomes { plain.sheets[1].entries[at].outcome = outcome }
  if awarded is some(points) { decided.decide(plain, "bo", "cents", points, "Why") }
  book = Gradebook { ..plain, pass_mark }

  // Bo's cases have six points in all.
  total = tally(decided.marks(plain.sheets[1]))
  needed = (6 * pass_mark).ceil_div(100)
  word = if total.earned >= needed {
    "pass"
  } else if total.lost > 6 - needed {
    "fail"
  } else {
    "held"
  }

  expect summary(book, decided).lines()[2].words().list()
    == (summary(plain, decided).lines()[2] + " {word}").words().list()
  expect feedback(book, decided, book.sheets[1]).replace("\nresult      {word}\n", "\n")
    == feedback(plain, decided, plain.sheets[1])
  expect feedback(book, decided, book.sheets[1]).lines()[5] == "result      {word}"
  expect spreadsheet(book, decided) == spreadsheet(plain, decided)
  expect review(book, decided) == review(plain, decided)
}
