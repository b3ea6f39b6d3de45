// What a right program's conversation looks like, for the claim that it earns its case.
//
// Nothing here depends on the order of its questions, or on the other words in its lines.
import ./acceptance { seems_to_accept_one }
import ./exercise { Case, Exercise }
import ./results { agrees, is_last_and_right }
import ./statements { Statement }
import ./transcript { Ending, Event, valid_answers_in }

pub spec fn is_right_run(
  lesson: Exercise,
  case: Case,
  events: [Event],
  stated: [Statement],
  ending: Ending,
) -> Bool {
  turns_down_bad_answers(events, stated)
    and not seems_to_accept_one(lesson, events, stated)
    and follows_plans(case, events, stated)
    and gives_results(lesson, case, stated)
    and has_whole_lists(case, events, stated)
    and (ending is :exited(0)
      or (ending is :out_of_answers(..) and ends_with_result(case, events, stated)))
}

// After each bad answer it asks for that value again, with no result in between.
pub spec fn turns_down_bad_answers(events: [Event], stated: [Statement]) -> Bool {
  every at, event in events {
    if event is :answer(answer) and answer.is_bad { asks_again(at, answer.value, events, stated) }
  }
}

pub spec fn asks_again(at: Int, value: Str, events: [Event], stated: [Statement]) -> Bool {
  any again, event in events {
    again > at and event.responds_to(value) and has_no_result(stated, at, again)
  }
}

pub spec fn has_no_result(stated: [Statement], after: Int, before: Int) -> Bool {
  every statement in stated {
    not (after < statement.at < before and statement.label is :result(_))
  }
}

// It asks for each value that has a bad answer, and for the one at which the input is to end.
pub spec fn follows_plans(case: Case, events: [Event], stated: [Statement]) -> Bool {
  every value, plan in case.plans {
    (plan.bad.is_empty()
        or any event in events { event is :answer(answer) and answer.value == value })
      and (not plan.ends_input or ends_cleanly(value, not case.expected.is_empty(), events, stated))
  }
}

pub spec fn ends_cleanly(
  value: Str,
  expects_results: Bool,
  events: [Event],
  stated: [Statement],
) -> Bool {
  (any event in events { event is :end_of_input(wanted) and wanted == value })
    and every at, event in events {
      event is not :end_of_input(_) or expects_results or states_nothing(events, stated, at)
    }
}

// Any later number or choice is in a prompt.
pub spec fn states_nothing(events: [Event], stated: [Statement], after: Int) -> Bool {
  every statement in stated {
    statement.at <= after or events.get(statement.at) is some(:prompt(_))
  }
}

spec fn gives_results(lesson: Exercise, case: Case, stated: [Statement]) -> Bool {
  every name, expected in case.expected {
    is_last_and_right(stated, name, expected, lesson.has_one_number())
  }
}

// It gives no right answer partway through a repeat of a list.
pub spec fn has_whole_lists(case: Case, events: [Event], stated: [Statement]) -> Bool {
  every statement in stated {
    every name, expected in case.expected {
      if agrees(statement, name, expected) and events.slice(0, statement.at) is some(earlier) {
        every value, plan in case.plans {
          not plan.is_partway_through_repeat(valid_answers_in(earlier, value))
        }
      }
    }
  }
}

// It states an expected result after its last answer, so a further question begins another round.
// A line that it also printed in reply to a bad answer might be a refusal, so those cases are left
// out.
pub spec fn ends_with_result(case: Case, events: [Event], stated: [Statement]) -> Bool {
  not has_bad_answer(events) and any statement in stated {
    statement.stance is :plain
      and not statement.may_be_refusal
      and statement.label is :result(name)
      and case.expected.get(name) is some(expected)
      and agrees(statement, name, expected)
      and every at, event in events { event is not :answer(_) or at < statement.at }
  }
}

pub spec fn has_bad_answer(events: [Event]) -> Bool {
  any event in events { event is :answer(answer) and answer.is_bad }
}
