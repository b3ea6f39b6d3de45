import ./marks { Tally, tally }
import ./samples { small_class }

fn Decisions.total(self, book: Gradebook, student: Str) -> Tally {
  tally(@marks(book.sheet(student) else panic("the sample has that student")))
}

test "any case can be decided, and a later decision replaces the earlier" {
  book = small_class()
  var decisions = Decisions.new()
  decisions.decide(book, "ann", "round", 0, "Copied")
  decisions.decide(book, "ann", "cents", 3, "Close")
  decisions.decide(book, "ann", "cents", 2, "Less close")
  expect decisions.total(book, "ann") == Tally { earned: 2, lost: 3, held: 1 }
  expect decisions.total(book, "bo") == Tally { earned: 0, lost: 0, held: 6 }

  decisions.undo(book, "ann", "cents")
  expect decisions.total(book, "ann") == Tally { earned: 0, lost: 5, held: 1 }
}

test "accepting decides only what's still held" {
  book = small_class()
  var decisions = Decisions.new()
  decisions.decide(book, "bo", "cents", 1, "Unclear")
  for student in ["ann", "bo"] { decisions.accept(book, student, "Fine") }
  expect decisions.total(book, "ann") == Tally { earned: 3, lost: 3, held: 0 }
  expect decisions.total(book, "bo") == Tally { earned: 4, lost: 2, held: 0 }

  before = copy decisions
  decisions.accept(book, "bo", "Again")
  expect decisions == before
}

fn command_error(student: Str, case: Str, awarded: Int, reason: Str) -> Text {
  var decisions = Decisions.new()
  decisions.decide(small_class(), student, case, awarded, reason) catch e { return e.message }
  "accepted"
}

test command_error {
  "cy", "cents", 1, "Why"             => "there's no student `cy`"
  "bo", "Cents", 1, "Why"             => "there's no case `Cents`"
  "bo", "cents", 4, "Why"             => "POINTS has to be a whole number from 0 to 3"
  "bo", "cents", -1, "Why"            => "POINTS has to be a whole number from 0 to 3"
  "bo", "cents", 1, ""                => "REASON can't be blank"
  "bo", "cents", 1, " \u{a0}\u{3000}" => "REASON can't be blank"
  "bo", "cents", 1, "a\tb"            => "REASON can't have a control character"
  "bo", "cents", 1, "a\u{9b}b"        => "REASON can't have a control character"
  "bo", "cents", 1, "Très bien"       => "accepted"
}

test "a decision is set aside while its work or its case differs, and can still be undone" {
  var decisions = Decisions.new(), later = small_class()
  decisions.decide(small_class(), "bo", "cents", 3, "Fine")
  cause = each(Cause.all)
  if cause is :work_changed | :both_changed { later.sheets[1].entries[1].basis.work = [1; 32] }
  if cause is :case_changed | :both_changed {
    edit basis = later.sheets[1].entries[1].basis
    if each(true, false) { basis.terms = [1; 32] } else { basis.points = 2 }
  }

  if cause is :case_gone { later.sheets[1].entries[1].case = "pence" }
  if cause is :student_gone { later.sheets[1].student = "bob" }

  expect decisions.set_aside(later).map(aside => aside.cause) == [cause]
  expect tally(decisions.marks(later.sheets[1])).earned == 0
  expect decisions.set_aside(small_class()).is_empty()

  decisions.undo(later, "bo", "cents")
  expect decisions == Decisions.new()
  expect decisions.undo(later, "bo", "cents") fails CommandError { .. }
}

test "a decision counts under the case's skill, whatever the grader now finds" {
  var decisions = Decisions.new(), later = small_class()
  decisions.decide(small_class(), "bo", "cents", 1, "Unclear")
  edit entry = later.sheets[1].entries[1]
  entry.skill = "ending"
  entry.outcome = :earned
  expect decisions.mark("bo", entry)
    == Mark { skill: "ending", points: 3, outcome: :earned, awarded: 1 }
}
