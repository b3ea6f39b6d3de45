// The teacher's decisions on single cases, and when each one counts.
import bytes { Bytes }
import unicode
import ./gradebook { Entry, Gradebook, Sheet }
import ./grading { Basis }
import ./marks { Mark }

pub data Decision { basis: Basis, awarded: Int, reason: Text } where 0 <= awarded <= basis.points

// The keys are a student's name and a case's. One that's set aside is kept here like any other.
pub type Decisions { pub readonly by_case: Map<(Text, Text), Decision> = Map() }
pub Decisions is Bytes { is_saved = true }

pub fn Decisions.new() -> Decisions { Decisions {} }

// Why the teacher's command or grading can't be carried out on what's saved.
pub data CommandError { message: Text }

spec fn is_made_on(decision: Decision, entry: Entry) -> Bool {
  decision.basis.work == entry.basis.work
    and decision.basis.terms == entry.basis.terms
    and decision.basis.points == entry.basis.points
}

// The decision that counts for this entry, if there is one.
pub fn Decisions.on(self, student: Str, entry: Entry) -> Decision? {
  claim every key, decision in @by_case {
    if key.0 == student and key.1 == entry.case and is_made_on(decision, entry) {
      result == decision
    }
  }

  claim if result is some(decision) {
    @by_case.get((student, entry.case)) == decision and is_made_on(decision, entry)
  }

  decision = try @by_case.get((student, entry.case))
  if decision.basis == entry.basis { decision } else { none }
}

pub fn Decisions.mark(self, student: Str, entry: Entry) -> Mark {
  claim result.skill == entry.skill
    and result.points == entry.basis.points
    and result.outcome == entry.outcome
  claim result.awarded == @on(student, entry)?.awarded

  Mark {
    skill: entry.skill,
    points: entry.basis.points,
    outcome: entry.outcome,
    awarded: @on(student, entry)?.awarded,
  }
}

pub fn Decisions.marks(self, sheet: Sheet) -> List<Mark> {
  sheet.entries.map(entry => @mark(sheet.student, entry))
}

spec fn differs_only_at(was: Decisions, now: Decisions, student: Str, case: Str) -> Bool {
  every key: (Text, Text) {
    (key.0 == student and key.1 == case) or now.by_case.get(key) == was.by_case.get(key)
  }
}

pub fn Decisions.decide(
  edit self,
  book: Gradebook,
  student: Str,
  case: Str,
  awarded: Int,
  reason: Str,
) {
  claim if fails { identical(self, old self) }
  claim if succeeds {
    book.sheet(student) is some(sheet)
      and sheet.entry(case) is some(entry)
      and @on(student, entry) is some(decision)
      and decision.awarded == awarded
      and decision.reason == reason
  }

  claim differs_only_at(old self, self, student, case)

  basis = entry_in(sheet_in(book, student), case).basis
  if not (0 <= awarded <= basis.points) {
    fail CommandError { message: "POINTS has to be a whole number from 0 to {basis.points}" }
  }

  check_reason(reason)
  @by_case[(student, case)] = Decision { basis, awarded, reason }
}

// Whether only this student's held cases have changed, and each has got all of its points.
spec fn only_accepts(was: Decisions, now: Decisions, sheet: Sheet) -> Bool {
  every key: (Text, Text) {
    now.by_case.get(key) == was.by_case.get(key) or any entry in sheet.entries {
      key.0 == sheet.student
        and key.1 == entry.case
        and entry.outcome is :held
        and was.on(sheet.student, entry) is none
        and now.by_case.get(key)?.awarded == entry.basis.points
    }
  }
}

pub fn Decisions.accept(edit self, book: Gradebook, student: Str, reason: Str) {
  claim if fails { identical(self, old self) }
  claim if succeeds {
    book.sheet(student) is some(sheet) and only_accepts(old self, self, sheet)
  }

  sheet = sheet_in(book, student)
  check_reason(reason)
  held = sheet.entries.filter(entry => entry.outcome is :held and @on(student, entry) is none)
  for entry in held {
    basis = entry.basis
    @by_case[(student, entry.case)] = Decision { basis, awarded: basis.points, reason }
  }
}

// The decision comes first, since its student or its case may be gone from the gradebook.
pub fn Decisions.undo(edit self, book: Gradebook, student: Str, case: Str) {
  claim succeeds == (old self).by_case.has((student, case))
  claim not @by_case.has((student, case)) and differs_only_at(old self, self, student, case)

  if @by_case.swap_remove((student, case)) is none {
    _ = entry_in(sheet_in(book, student), case)
    fail CommandError { message: "there's nothing to undo: {student} has no decision on `{case}`" }
  }
}

fn sheet_in(book: Gradebook, student: Str) -> read Sheet {
  book.sheet(student) else fail CommandError { message: "there's no student `{student}`" }
}

fn entry_in(sheet: Sheet, case: Str) -> read Entry {
  sheet.entry(case) else fail CommandError { message: "there's no case `{case}`" }
}

fn check_reason(reason: Str) {
  if unicode.trim(reason).is_empty() { fail CommandError { message: "REASON can't be blank" } }
  if reason.has_controls() {
    fail CommandError { message: "REASON can't have a control character" }
  }
}

pub table Cause | description: Str {
  work_changed  | "the submission changed"
  case_changed  | "the case changed"
  both_changed  | "the submission changed, and the case changed"
  student_gone  | "the submission is gone"
  case_gone     | "the case is gone"
}

pub data SetAside { student: Text, case: Text, decision: Decision, cause: Cause }

// The decisions that don't count in this grading, by student and case.
pub fn Decisions.set_aside(self, book: Gradebook) -> List<SetAside> {
  // Each decision either counts or is listed.
  claim every key, decision in @by_case {
    (book.sheet(key.0) is some(sheet)
        and sheet.entry(key.1) is some(entry)
        and is_made_on(decision, entry))
      or any aside in result {
        aside.student == key.0 and aside.case == key.1 and aside.decision == decision
      }
  }

  var found = List<SetAside>()
  for (student, case), decision in @by_case {
    if cause_against(decision, book, student, case) is some(cause) {
      found.push(SetAside { student, case, decision, cause })
    }
  }

  found.sorted_by(aside => (aside.student[..], aside.case[..]))
}

fn cause_against(decision: Decision, book: Gradebook, student: Str, case: Str) -> Cause? {
  sheet = book.sheet(student) else return :student_gone
  entry = sheet.entry(case) else return :case_gone
  (was, now) = (decision.basis, entry.basis)
  match (was.work == now.work, was.terms == now.terms and was.points == now.points) {
    (true, true) => none
    (false, true) => :work_changed
    (true, false) => :case_changed
    (false, false) => :both_changed
  }
}
