// Words the marks for the teacher and the students.
import printf
import unicode
import ./exercise { Exercise }
import ./grading { Graded }
import ./marks { Tally, skills_of, tally, tally_skill }

// A table with a row for each student, and a column for each skill.
pub fn summary(lesson: Exercise, class: [Graded]) -> Text {
  skills = skills_of(lesson.cases)
  var rows = List<List<Text>>()
  rows.push(["student"] + skills + ["total"])
  for graded in class {
    marks = graded.marks()
    by_skill = skills.map(skill => score(tally_skill(marks, skill)))
    rows.push([printf.replace_control_chars(graded.student)] + by_skill + [score(tally(marks))])
  }

  unicode.format_table(rows, [])
}

fn score(points: Tally) -> Text {
  held = if points.held > 0 { " ({points.held} held)" } else { "" }
  "{points.earned}/{points.possible()}{held}"
}
