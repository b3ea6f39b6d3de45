// Words the marks for the teacher and the students.
import csv
import printf
import unicode
import ./exercise { Exercise }
import ./grading { Attempt, Graded }
import ./marks { Tally, skills_of, tally, tally_skill }
import ./screen
import ./transcript { Event }
import ./verdict { Note, has_place }

// A table with a row for each student, and a column for each skill.
pub fn summary(lesson: Exercise, class: [Graded]) -> Text {
  skills = skills_of(lesson.cases)
  var rows = List<List<Text>>()
  rows.push(["student"] + skills + ["total"])
  for graded in class {
    marks = graded.marks()
    by_skill = skills.map(skill => score(tally_skill(marks, skill)))
    rows.push([printf.replace_control_chars(graded.student)] + by_skill + [score(tally(marks))])
  }

  unicode.format_table(rows, [])
}

fn score(points: Tally) -> Text {
  held = if points.held > 0 { " ({points.held} held)" } else { "" }
  "{points.earned}/{points.possible()}{held}"
}

// A row for each student and skill, for a spreadsheet or a gradebook.
pub fn spreadsheet(lesson: Exercise, class: [Graded]) -> Text {
  var sheet = csv.Writer.for_people(',')
  sheet.write_row(["student", "skill", "earned", "lost", "held"])
  for graded in class {
    for skill in skills_of(lesson.cases) {
      points = tally_skill(graded.marks(), skill)
      sheet.write_row([graded.student, skill, "{points.earned}", "{points.lost}", "{points.held}"])
    }
  }

  sheet.take_text()
}

// What the teacher has to decide. A question that holds up several cases is listed once.
pub fn review(class: [Graded]) -> Text {
  // Each note that holds a case is there, under its student's name.
  claim every graded in class { lists_questions(result, graded) }

  var text = ""
  for graded in class { text.add(questions_for(graded)) }

  if text.is_empty() { "Nothing is held.\n" } else { text }
}

spec fn lists_questions(text: [u8], graded: Graded) -> Bool {
  every attempt in graded.attempts {
    every note in attempt.notes {
      if attempt.mark.outcome is :held and note.outcome is :held {
        text.contains(question_line(graded.student, note.text))
      }
    }
  }
}

fn questions_for(graded: Graded) -> Text {
  claim lists_questions(result, graded)

  by_question = cases_by_question(graded.attempts)
  var text = ""
  for question, cases in by_question {
    text.add(question_line(graded.student, question))
    text.add(line_of("  in: {cases.join("; ")}"))
  }

  text
}

fn question_line(student: Str, question: Str) -> Text { line_of("{student}: {question}") }

fn cases_by_question(attempts: [Attempt]) -> Map<Text, List<Text>> {
  claim every attempt in attempts {
    every note in attempt.notes {
      if attempt.mark.outcome is :held and note.outcome is :held { result.has(note.text) }
    }
  }

  var cases = Map<Text, List<Text>>()
  for attempt in attempts {
    for note in attempt.notes {
      if attempt.mark.outcome is :held and note.outcome is :held {
        cases.get_or_insert(note.text, []).push_unique(attempt.name)
      }
    }
  }

  cases
}

// One student's marks by skill, and each case's conversation with notes on it.
pub fn feedback(lesson: Exercise, graded: Graded) -> Text {
  // No note is left out, however much a long conversation is shortened.
  claim every attempt in graded.attempts { shows_notes(result, attempt) }

  marks = graded.marks()
  var rows = List<List<Text>>()
  for skill in skills_of(lesson.cases) { rows.push([skill, score(tally_skill(marks, skill))]) }
  rows.push(["total", score(tally(marks))])

  var text = line_of("{lesson.title}: {graded.student}") + "\n" + unicode.format_table(rows, [])
  if tally(marks).held > 0 {
    text.add("\nHeld points aren't lost. They're waiting for your teacher to take a look.\n")
  }

  for at, attempt in graded.attempts {
    invariant every done in graded.attempts[..at] { shows_notes(text, done) }

    text.add("\n" + annotated(attempt))
  }

  text
}

// An endless loop's conversation is shown by its beginning, its end and what's near a note.
const first_events_shown = 60
const last_events_shown = 6
const context_shown = 2

fn is_shown(attempt: Attempt, at: Size) -> Bool {
  at < first_events_shown
    or at >= attempt.record.events.size - last_events_shown
    or attempt.notes.any(note => note.at is some(noted) and (noted - at).abs() <= context_shown)
}

spec fn shows_notes(text: [u8], attempt: Attempt) -> Bool {
  every note in attempt.notes {
    if has_place(note, attempt.record.events) { text.contains(note_line(note)) }
  }
}

fn notes_at(notes: [Note], at: Size?) -> Text {
  claim every note in notes {
    if note.at == at { result.contains(note_line(note)) }
  }

  var text = ""
  for note in notes {
    if note.at == at { text.add(note_line(note)) }
  }

  text
}

fn annotated(attempt: Attempt) -> Text {
  claim shows_notes(result, attempt)

  mark = attempt.mark
  points = mark.points.with_noun("point", "points")
  var text = line_of("== {attempt.name} ({mark.skill}): {points} {mark.outcome.name}"), skipped = 0
  for at, event in attempt.record.events {
    invariant every note in attempt.notes {
      if note.at is some(noted) and noted < at and has_place(note, attempt.record.events) {
        text.contains(note_line(note))
      }
    }

    shown = describe(event) else continue
    if not is_shown(attempt, at) {
      skipped += 1
      continue
    }

    if skipped > 0 {
      text.add("  ... {replace(edit skipped, 0).with_noun("more line", "more lines")}\n")
    }

    text.add(line_of(shown))
    text.add(notes_at(attempt.notes, at))
  }

  text + notes_at(attempt.notes, none)
}

// Every line of the program's begins with |, so it can't pass for a note. An echo would only repeat
// the answer above it.
fn describe(event: Event) -> Text? {
  match event {
    :output(line) | :prompt(line) => "  | {unicode.truncate(line, screen.columns)}"
    :answer(answer) =>
      "  > {answer.text}   [{if answer.is_bad { "bad " } else { "" }}{answer.value}]"
    :enter(..) => "  > [Enter]"
    :end_of_input(value) => "  > [end of input, in place of {value}]"
    :echo(_) => none
  }
}

fn note_line(note: Note) -> Text {
  tag = match note.outcome {
    :earned => "ok"
    :lost => "WRONG"
    :held => "FOR THE TEACHER"
  }

  line_of("  {tag}: {note.text}")
}

// A file's name may have control characters in it, which would act on the reader's terminal.
fn line_of(text: Str) -> Text { printf.replace_control_chars(text) + "\n" }
