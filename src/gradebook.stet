// All that the reports need of one grading, without the exercise or the class.
import bytes { Bytes }
import ./exercise { PassMark }
import ./grading { Basis }
import ./verdict { Outcome }

pub data Gradebook {
  title: Text,
  skills: List<Text>,
  sheets: List<Sheet>,
  pass_mark: PassMark? = none,
}

pub Gradebook is Bytes { is_saved = true }

pub data Sheet { student: Text, entries: List<Entry> }

// What the grader found in one case.
pub data Entry {
  case: Text,
  skill: Text,
  basis: Basis,
  outcome: Outcome,
  questions: List<Text>,  // the notes that hold the case
  conversation: Text,     // as the report shows it, so that an endless loop takes little room
}

pub fn Gradebook.sheet(self, student: Str) -> read Sheet? {
  @sheets.first_where(sheet => sheet.student == student)
}

pub fn Sheet.entry(self, case: Str) -> read Entry? {
  @entries.first_where(entry => entry.case == case)
}
