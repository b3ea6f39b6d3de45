// When a program seems to have accepted a bad answer, for the claim that it then doesn't earn its
// case by asking again.
import ./exercise { Exercise }
import ./right_run { turns_down_bad_answers }
import ./statements { Statement }
import ./transcript { Event }

// The program asks again after each bad answer, but seems to have given a result for one of them.
pub spec fn seems_to_accept_yet_asks_again(
  lesson: Exercise,
  events: [Event],
  stated: [Statement],
) -> Bool {
  turns_down_bad_answers(events, stated) and seems_to_accept_one(lesson, events, stated)
}

pub spec fn seems_to_accept_one(lesson: Exercise, events: [Event], stated: [Statement]) -> Bool {
  any at, event in events {
    event is :answer(answer)
      and answer.is_bad
      and seems_accepted(lesson, at, answer.value, events, stated)
  }
}

// After the bad answer at `at`, the program seems to give a result before it next asks for this
// value.
pub spec fn seems_accepted(
  lesson: Exercise,
  at: Int,
  value: Str,
  events: [Event],
  stated: [Statement],
) -> Bool {
  events.slice(0, at) is some(earlier) and any again, event in events {
    again > at
      and event.responds_to(value)
      and (every other, between in events {
        not (at < other < again and between.responds_to(value))
      })
      and seems_to_give_result(lesson, at + 1, again, earlier, events, stated)
  }
}

// The stretch has no complaint, and has a line that looks like a result and isn't among `earlier`.
pub spec fn seems_to_give_result(
  lesson: Exercise,
  from: Int,
  to: Int,
  earlier: [Event],
  events: [Event],
  stated: [Statement],
) -> Bool {
  opaque
  (every at in from..to {
    not (events.get(at) is some(:output(line)) and lesson.is_complaint(line))
  })
    and any statement in stated {
      from <= statement.at < to
        and statement.looks_like_result
        and not was_printed_earlier(statement.at, events, earlier)
    }
}

pub spec fn was_printed_earlier(at: Int, events: [Event], earlier: [Event]) -> Bool {
  events.get(at) is some(:output(line)) and any event in earlier { event.printed() == line }
}
