// The teacher's decisions on single cases, and when each one counts.
import bytes { Bytes }
import unicode
import ./gradebook { Entry, Gradebook, Sheet }
import ./grading { Basis }
import ./marks { Mark }

pub data Decision { basis: Basis, awarded: Int, reason: Text } where 0 <= awarded <= basis.points

// The keys are a student's name and a case's. One that's set aside is kept here like any other.
pub type Decisions { pub readonly by_case: Map<(Text, Text), Decision> = Map() }
pub Decisions is Bytes { is_saved = true }

pub fn Decisions.new() -> Decisions { Decisions {} }

// Why the teacher's command can't be carried out.
pub data Refusal { message: Text }

// The decision that counts for this entry, if there is one.
pub fn Decisions.on(self, student: Str, entry: Entry) -> Decision? {
  decision = try @by_case.get((student, entry.case))
  if decision.basis == entry.basis { decision } else { none }
}

pub fn Decisions.mark(self, student: Str, entry: Entry) -> Mark {
  Mark {
    skill: entry.skill,
    points: entry.basis.points,
    outcome: entry.outcome,
    awarded: @on(student, entry)?.awarded,
  }
}

pub fn Decisions.marks(self, sheet: Sheet) -> List<Mark> {
  sheet.entries.map(entry => @mark(sheet.student, entry))
}

pub fn Decisions.decide(
  edit self,
  book: Gradebook,
  student: Str,
  case: Str,
  awarded: Int,
  reason: Str,
) {
  basis = entry_in(sheet_in(book, student), case).basis
  if not (0 <= awarded <= basis.points) {
    fail Refusal { message: "POINTS has to be a whole number from 0 to {basis.points}" }
  }

  check_reason(reason)
  @by_case[(student, case)] = Decision { basis, awarded, reason }
}

pub fn Decisions.accept(edit self, book: Gradebook, student: Str, reason: Str) {
  sheet = sheet_in(book, student)
  check_reason(reason)
  for entry in sheet.entries {
    if entry.outcome is :held and @on(student, entry) is none {
      @by_case[(student, entry.case)] = Decision {
        basis: entry.basis,
        awarded: entry.basis.points,
        reason,
      }
    }
  }
}

// The decision comes first, since its student or its case may be gone from the gradebook.
pub fn Decisions.undo(edit self, book: Gradebook, student: Str, case: Str) {
  if @by_case.swap_remove((student, case)) is none {
    _ = entry_in(sheet_in(book, student), case)
    fail Refusal { message: "there's nothing to undo: {student} has no decision on `{case}`" }
  }
}

fn sheet_in(book: Gradebook, student: Str) -> read Sheet {
  book.sheet(student) else fail Refusal { message: "there's no student `{student}`" }
}

fn entry_in(sheet: Sheet, case: Str) -> read Entry {
  sheet.entry(case) else fail Refusal { message: "there's no case `{case}`" }
}

fn check_reason(reason: Str) {
  if unicode.trim(reason).is_empty() { fail Refusal { message: "REASON can't be blank" } }
  if reason.has_controls() {
    fail Refusal { message: "REASON can't have a control character" }
  }
}

pub table Cause | description: Str {
  work_changed  | "the submission changed"
  case_changed  | "the case changed"
  both_changed  | "the submission changed, and the case changed"
  student_gone  | "the submission is gone"
  case_gone     | "the case is gone"
}

pub data SetAside { student: Text, case: Text, decision: Decision, cause: Cause }

// The decisions that don't count in this grading, by student and case.
pub fn Decisions.set_aside(self, book: Gradebook) -> List<SetAside> {
  var found = List<SetAside>()
  for (student, case), decision in @by_case {
    if cause_against(decision, book, student, case) is some(cause) {
      found.push(SetAside { student, case, decision, cause })
    }
  }

  found.sorted_by(aside => (aside.student[..], aside.case[..]))
}

fn cause_against(decision: Decision, book: Gradebook, student: Str, case: Str) -> Cause? {
  sheet = book.sheet(student) else return :student_gone
  entry = sheet.entry(case) else return :case_gone
  (was, now) = (decision.basis, entry.basis)
  match (was.work == now.work, was.terms == now.terms and was.points == now.points) {
    (true, true) => none
    (false, true) => :work_changed
    (true, false) => :case_changed
    (false, false) => :both_changed
  }
}
