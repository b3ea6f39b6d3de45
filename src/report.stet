// Words the marks for the teacher and the students.
import csv
import printf
import unicode
import ./decisions { Decision, Decisions, SetAside }
import ./exercise { Exercise }
import ./gradebook { Entry, Gradebook, Sheet }
import ./grading { Attempt, Graded }
import ./marks { Standing, Tally, skills_of, standing, tally, tally_skill }
import ./screen
import ./transcript { Event }
import ./verdict { Note, has_place }

pub fn write_up(lesson: Exercise, class: [Graded]) -> Gradebook {
  claim result.sheets.size == class.size
    and every at, graded in class { is_sheet_of(result.sheets[at], graded) }
  claim result.pass_mark == lesson.pass_mark

  Gradebook {
    title: lesson.title,
    skills: skills_of(lesson.cases),
    sheets: class.map(graded => sheet_for(graded)),
    pass_mark: lesson.pass_mark,
  }
}

spec fn is_sheet_of(sheet: Sheet, graded: Graded) -> Bool {
  sheet.student == graded.student
    and sheet.entries.size == graded.attempts.size
    and every at, attempt in graded.attempts { is_entry_of(sheet.entries[at], attempt) }
}

// No note is left out, however much a long conversation is shortened.
spec fn is_entry_of(entry: Entry, attempt: Attempt) -> Bool {
  entry.case == attempt.name
    and entry.skill == attempt.mark.skill
    and entry.basis == attempt.basis
    and entry.outcome == attempt.mark.outcome
    and shows_notes(entry.conversation, attempt)
    and every note in attempt.notes {
      if attempt.mark.outcome is :held and note.outcome is :held { entry.questions.has(note.text) }
    }
}

fn sheet_for(graded: Graded) -> Sheet {
  claim is_sheet_of(result, graded)

  Sheet { student: graded.student, entries: graded.attempts.map(attempt => entry_for(attempt)) }
}

fn entry_for(attempt: Attempt) -> Entry {
  claim is_entry_of(result, attempt)

  is_held = attempt.mark.outcome is :held
  Entry {
    case: attempt.name,
    skill: attempt.mark.skill,
    basis: attempt.basis,
    outcome: attempt.mark.outcome,
    questions: attempt.notes
      .filter(note => is_held and note.outcome is :held)
      .map(note => note.text),
    conversation: annotated(attempt),
  }
}

// A table with a row for each student, and a column for each skill.
pub fn summary(book: Gradebook, decided: Decisions) -> Text {
  // Each student's row ends with their result.
  claim before unicode.format_table(rows, _) {
    rows.size == book.sheets.size + 1 and every at, sheet in book.sheets {
      if result_of(book, decided, sheet) is some(reached) { rows[at + 1].last() == reached.word }
    }
  }

  var rows = List<List<Text>>()
  var headings = ["student"] + book.skills + ["total"]
  if book.pass_mark is not none { headings.push("result") }
  rows.push(headings)
  for sheet in book.sheets {
    marks = decided.marks(sheet)
    by_skill = book.skills.map(skill => score(tally_skill(marks, skill)))
    var row = [printf.replace_control_chars(sheet.student)] + by_skill + [score(tally(marks))]
    if result_of(book, decided, sheet) is some(reached) { row.push(reached.word) }
    rows.push(row)
  }

  unicode.format_table(rows, [])
}

// Both the table and the student's report give this, if there's a pass mark.
fn result_of(book: Gradebook, decided: Decisions, sheet: Sheet) -> Standing? {
  claim (result is none) == (book.pass_mark is none)
  claim if book.pass_mark is some(percent) {
    (result is some(:passed))
      == (100 * tally(decided.marks(sheet)).earned
        >= percent * sheet.entries.sum(entry => entry.basis.points))
  }

  claim if book.pass_mark is some(percent) {
    result == standing(tally(decided.marks(sheet)), percent)
  }

  standing(tally(decided.marks(sheet)), try book.pass_mark)
}

fn score(points: Tally) -> Text {
  held = if points.held > 0 { " ({points.held} held)" } else { "" }
  "{points.earned}/{points.possible()}{held}"
}

// A row for each student and skill, for a spreadsheet or a gradebook.
pub fn spreadsheet(book: Gradebook, decided: Decisions) -> Text {
  var rows = csv.Writer.for_people(',')
  rows.write_row(["student", "skill", "earned", "lost", "held"])
  for sheet in book.sheets {
    marks = decided.marks(sheet)
    for skill in book.skills {
      points = tally_skill(marks, skill)
      rows.write_row([sheet.student, skill, "{points.earned}", "{points.lost}", "{points.held}"])
    }
  }

  rows.take_text()
}

// What the teacher has to decide, and the decisions that are set aside. A question that holds up
// several cases is listed once.
pub fn review(book: Gradebook, decided: Decisions) -> Text {
  // Each note that holds a case is there, under its student's name, until the case is decided.
  claim every sheet in book.sheets { lists_questions(result, decided, sheet) }
  claim every aside in decided.set_aside(book) { result.contains(set_aside_lines(aside)) }

  var text = ""
  for sheet in book.sheets { text.add(questions_for(decided, sheet)) }

  if text.is_empty() { text.add("Nothing is held.\n") }
  for aside in decided.set_aside(book) { text.add(set_aside_lines(aside)) }
  text
}

spec fn lists_questions(text: [u8], decided: Decisions, sheet: Sheet) -> Bool {
  every entry in sheet.entries {
    every question in entry.questions {
      if decided.on(sheet.student, entry) is none {
        text.contains(review_line(sheet.student, question))
      }
    }
  }
}

fn questions_for(decided: Decisions, sheet: Sheet) -> Text {
  claim lists_questions(result, decided, sheet)

  by_question = cases_by_question(decided, sheet)
  var text = ""
  for question, cases in by_question {
    text.add(review_line(sheet.student, question))
    text.add(line_of("  in: {cases.join("; ")}"))
  }

  text
}

fn review_line(student: Str, question: Str) -> Text { line_of("{student}: {question}") }

fn cases_by_question(decided: Decisions, sheet: Sheet) -> Map<Text, List<Text>> {
  claim every entry in sheet.entries {
    every question in entry.questions {
      if decided.on(sheet.student, entry) is none { result.has(question) }
    }
  }

  var cases = Map<Text, List<Text>>()
  for entry in sheet.entries {
    if decided.on(sheet.student, entry) is not none { continue }
    for question in entry.questions { cases.get_or_insert(question, []).push_unique(entry.case) }
  }

  cases
}

fn set_aside_lines(aside: SetAside) -> Text {
  line_of(
    "{aside.student}: the decision on {aside.case} is set aside, since {aside.cause.description}"
  ) + line_of("  {award(aside.decision)}: {aside.decision.reason}")
}

fn award(decision: Decision) -> Text {
  "{decision.awarded.with_commas()} of {decision.basis.points.with_noun("point", "points")}"
}

// One student's marks by skill, and each case's conversation with notes on it.
pub fn feedback(book: Gradebook, decided: Decisions, sheet: Sheet) -> Text {
  claim every entry in sheet.entries { result.contains(entry.conversation) }
  claim before unicode.format_table(rows, _) {
    if result_of(book, decided, sheet) is some(reached) { rows.last() == ["result", reached.word] }
  }

  marks = decided.marks(sheet)
  var rows = List<List<Text>>()
  for skill in book.skills { rows.push([skill, score(tally_skill(marks, skill))]) }
  rows.push(["total", score(tally(marks))])
  if result_of(book, decided, sheet) is some(reached) { rows.push(["result", reached.word]) }

  var text = line_of("{book.title}: {sheet.student}") + "\n" + unicode.format_table(rows, [])
  if tally(marks).held > 0 {
    text.add("\nHeld points aren't lost. They're waiting for your teacher to take a look.\n")
  }

  for at, entry in sheet.entries {
    invariant every done in sheet.entries[..at] { text.contains(done.conversation) }

    text.add("\n" + heading(entry, decided.on(sheet.student, entry)))
    text.add(entry.conversation)
  }

  text
}

// A student's report has every note, whatever the teacher decides.
pub proof fn no_note_is_left_out(
  book: Gradebook,
  decided: Decisions,
  sheet: Sheet,
  graded: Graded,
) {
  require is_sheet_of(sheet, graded)

  claim every attempt in graded.attempts { shows_notes(feedback(book, decided, sheet), attempt) }
}

const reason_tag = "  TEACHER: "

pub fn mentions_decision(report: [u8]) -> Bool { report.contains("\n{reason_tag}") }

fn heading(entry: Entry, decision: Decision?) -> Text {
  title = "== {entry.case} ({entry.skill})"
  if decision is some(made) {
    return line_of("{title}: {award(made)}, decided by the teacher")
      + line_of("{reason_tag}{made.reason}")
  }

  line_of("{title}: {entry.basis.points.with_noun("point", "points")} {entry.outcome.name}")
}

// An endless loop's conversation is shown by its beginning, its end and what's near a note.
const first_events_shown = 60
const last_events_shown = 6
const context_shown = 2

fn is_shown(attempt: Attempt, at: Size) -> Bool {
  at < first_events_shown
    or at >= attempt.record.events.size - last_events_shown
    or attempt.notes.any(note => note.at is some(noted) and (noted - at).abs() <= context_shown)
}

spec fn shows_notes(text: [u8], attempt: Attempt) -> Bool {
  every note in attempt.notes {
    if has_place(note, attempt.record.events) { text.contains(note_line(note)) }
  }
}

fn notes_at(notes: [Note], at: Size?) -> Text {
  claim every note in notes {
    if note.at == at { result.contains(note_line(note)) }
  }

  var text = ""
  for note in notes {
    if note.at == at { text.add(note_line(note)) }
  }

  text
}

fn annotated(attempt: Attempt) -> Text {
  claim shows_notes(result, attempt)

  var text = "", skipped = 0
  for at, event in attempt.record.events {
    invariant every note in attempt.notes {
      if note.at is some(noted) and noted < at and has_place(note, attempt.record.events) {
        text.contains(note_line(note))
      }
    }

    shown = describe(event) else continue
    if not is_shown(attempt, at) {
      skipped += 1
      continue
    }

    if skipped > 0 {
      text.add("  ... {replace(edit skipped, 0).with_noun("more line", "more lines")}\n")
    }

    text.add(line_of(shown))
    text.add(notes_at(attempt.notes, at))
  }

  text + notes_at(attempt.notes, none)
}

// Every line of the program's begins with |, so it can't pass for a note. An echo would only repeat
// the answer above it.
fn describe(event: Event) -> Text? {
  match event {
    :output(line) | :prompt(line) => "  | {unicode.truncate(line, screen.columns)}"
    :answer(answer) =>
      "  > {answer.text}   [{if answer.is_bad { "bad " } else { "" }}{answer.value}]"
    :enter(..) => "  > [Enter]"
    :end_of_input(value) => "  > [end of input, in place of {value}]"
    :echo(_) => none
  }
}

fn note_line(note: Note) -> Text {
  tag = match note.outcome {
    :earned => "ok"
    :lost => "WRONG"
    :held => "FOR THE TEACHER"
  }

  line_of("  {tag}: {note.text}")
}

// A file's name may have control characters in it, which would act on the reader's terminal.
fn line_of(text: Str) -> Text { printf.replace_control_chars(text) + "\n" }
