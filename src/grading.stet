// Takes one student through every case of the exercise.
import io
import system
import ./clearing
import ./conversation { Conversation }
import ./exercise { Case, Exercise, Points }
import ./fingerprints { Fingerprint }
import ./marks { Mark }
import ./processes { Kernel }
import ./screen
import ./submissions { Submission, Unusable }
import ./terminal { Session, Trouble }
import ./transcript { Event, Transcript }
import ./verdict { Note }

// What a case was tried on: the submission's files, and the case's own terms and points.
pub data Basis { work: Fingerprint, terms: Fingerprint, points: Points }

pub data Attempt { name: Text, basis: Basis, mark: Mark, record: Transcript, notes: List<Note> }
pub data Graded { student: Text, attempts: List<Attempt> }

pub fn Attempt.judged(
  lesson: Exercise,
  case: Case,
  work: Fingerprint,
  take record: Transcript,
) -> Attempt {
  // The mark is the verdict's, for all of the case's points and under its own skill.
  claim result.mark == Mark {
    skill: case.skill,
    points: case.points,
    outcome: verdict.judge(lesson, case, record).outcome,
  }

  claim result.notes == verdict.judge(lesson, case, record).notes
  claim result.name == case.name
    and result.basis == Basis { work, terms: case.terms, points: case.points }

  judged = verdict.judge(lesson, case, record)
  mark = Mark { skill: case.skill, points: case.points, outcome: judged.outcome }
  basis = Basis { work, terms: case.terms, points: case.points }
  Attempt { name: case.name, basis, mark, record, notes: judged.notes }
}

pub fn grade(lesson: Exercise, kernel: Kernel, class: Path, student: Str) -> Graded {
  // Each case gets one mark, whatever became of the others.
  claim if succeeds {
    result.student == student
      and result.attempts.size == lesson.cases.size
      and every at, case in lesson.cases {
        identical(
          result.attempts[at],
          Attempt.judged(lesson, case, result.attempts[at].basis.work, result.attempts[at].record),
        )
      }
  }

  var attempts = List<Attempt>()
  for case in lesson.cases {
    (work, record) = run_case(lesson, case, kernel, class, student) catch e {
      why = match e {
        io.Error(failure) => "{failure}"
        Unusable(unusable) => unusable.why
        Trouble(trouble) => trouble.why
        terminal.Interrupted(interrupted) => fail interrupted
      }

      (
        submissions.fingerprint_in_place(class, student),
        Transcript { events: [], ending: :not_graded(why) },
      )
    }

    attempts.push(Attempt.judged(lesson, case, work, record))
  }

  Graded { student, attempts }
}

// Each case gets a new copy of the submission, a new terminal and the whole of the limits, so
// nothing that goes wrong in one can reach the next.
fn run_case(
  lesson: Exercise,
  case: Case,
  kernel: Kernel,
  class: Path,
  student: Str,
) -> (Fingerprint, Transcript) {
  submission = Submission.find(class, student, lesson.run)
  io.with_temp_folder(folder => {
    work = submission.copy_into(folder)

    // It's opened first, since the program may put something else in its place.
    top = io.Folder.open_to_edit(folder)
    var session = Session.start(submission.command, folder, lesson.limits)
    record = converse(lesson, case, kernel, student, edit session) catch e {
      session.stop()
      clearing.empty_folder(top)
      fail e
    }

    session.stop()
    clearing.empty_folder(top)
    (work, record)
  })
}

spec fn are_all_heard(events: [Event]) -> Bool {
  every event in events {
    if event is :output(line) | :prompt(line) {
      any Session.listen(_, _) returned heard { screen.lines_of(heard.0.output).has(line) }
    }
  }
}

fn converse(
  lesson: Exercise,
  case: Case,
  kernel: Kernel,
  student: Str,
  edit session: Session,
) -> Transcript {
  // Each line that's recorded as the program's is from a reply's output, and never from its echo.
  claim if succeeds { are_all_heard(result.events) }

  // Nothing more is typed once the conversation has stopped, and the case is judged by why it did.
  claim before Session.type_line(_, _, text) {
    last Conversation.respond returned :type_line(chosen) and chosen == text
  }

  claim if succeeds and last Conversation.respond returned :stop(why) { result.ending == why }

  var talk = Conversation.new(student)
  loop {
    (reply, ending) = session.listen(kernel)
    if ending is some(ended) { return talk.finish(reply, ended) }
    match talk.respond(lesson, case, reply) {
      :type_line(text) => session.type_line(kernel, text)
      :end_input => session.end_input()
      :stop(early) => return talk.stop(early)
    }
  }
}
