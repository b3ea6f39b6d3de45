// When the grader can't tell what a program stated, for the claims that the teacher is then asked.
import ./exercise { Case, Exercise, Expected }
import ./results { is_about, is_last_and_denied, is_last_and_right }
import ./right_run { follows_plans, turns_down_bad_answers }
import ./statements { Statement }
import ./transcript { Ending, Event }
import ./verdict { Note }

// Whether the line at `at` leaves an expected choice in doubt. Either it's the last word on that
// result and has an unexplained denial, or no choice was stated and it's the program's last line.
pub spec fn leaves_in_doubt(
  at: Int,
  events: [Event],
  stated: [Statement],
  name: Str,
  expected: Expected,
) -> Bool {
  opaque
  expected is :choice(_)
    and ((any index, statement in stated {
      statement.at == at and is_last_and_denied(stated, index, name)
    }) or (is_last_own_line(at, events) and not stated.any(statement => is_about(statement, name))))
}

// Whether this is the last line that the program printed, leaving out answers that it only printed
// back, and comes after something that the grader typed.
pub spec fn is_last_own_line(at: Int, events: [Event]) -> Bool {
  is_own_line(at, events)
    and (any other, event in events { other < at and event.is_response() })
    and every other in 0..events.size { other <= at or not is_own_line(other, events) }
}

// Whether the program's last own line comes after all that the grader typed.
pub spec fn ends_with_own_line(events: [Event]) -> Bool {
  any at in 0..events.size {
    is_last_own_line(at, events)
      and every other, event in events { other < at or not event.is_response() }
  }
}

spec fn is_own_line(at: Int, events: [Event]) -> Bool {
  events.get(at) is some(:output(line)) and every event in events {
    not (event is :answer(answer) and answer.is_printed_back_in(line))
  }
}

// Whether the program ended, or went on to another round after a line of its own.
spec fn ends_normally(events: [Event], ending: Ending) -> Bool {
  ending is :exited(0) or (ending is :out_of_answers(..) and ends_with_own_line(events))
}

// Whether each result is right or in doubt, and all else is as a right program's would be.
spec fn has_no_plain_fault(
  lesson: Exercise,
  case: Case,
  events: [Event],
  stated: [Statement],
) -> Bool {
  turns_down_bad_answers(events, stated)
    and follows_plans(case, events, stated)
    and every name, expected in case.expected {
      is_last_and_right(stated, name, expected, lesson.has_one_number())
        or any at in 0..events.size { leaves_in_doubt(at, events, stated, name, expected) }
    }
}

// Whether a note holds the case, points at this line and quotes it.
pub spec fn quotes(note: Note, at: Int, events: [Event]) -> Bool {
  opaque
  note.outcome is :held
    and note.at is some(noted)
    and noted == at
    and events.get(at) is some(:output(line) | :prompt(line))
    and note.text.contains(line)
}

pub spec fn quotes_doubts(
  notes: [Note],
  events: [Event],
  stated: [Statement],
  name: Str,
  expected: Expected,
) -> Bool {
  every at in 0..events.size {
    if leaves_in_doubt(at, events, stated, name, expected) {
      notes.any(note => quotes(note, at, events))
    }
  }
}

// Whether nothing is lost, and each line that leaves a choice in doubt is quoted.
pub spec fn shows_doubts(notes: [Note], case: Case, events: [Event], stated: [Statement]) -> Bool {
  notes.all(note => note.outcome is not :lost) and every name, expected in case.expected {
    quotes_doubts(notes, events, stated, name, expected)
  }
}

spec fn has_doubt(case: Case, events: [Event], stated: [Statement]) -> Bool {
  any name, expected in case.expected {
    any at in 0..events.size { leaves_in_doubt(at, events, stated, name, expected) }
  }
}

pub spec fn is_only_in_doubt(
  lesson: Exercise,
  case: Case,
  events: [Event],
  stated: [Statement],
  ending: Ending,
) -> Bool {
  has_doubt(case, events, stated)
    and has_no_plain_fault(lesson, case, events, stated)
    and ends_normally(events, ending)
}
