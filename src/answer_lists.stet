// Holds a case whose list of answers for one value may have been taken in another order.
part of verdict

// A note on a list of answers that may have gone to the wrong questions, since the grader can't
// tell a repeat of one question from the next.
fn Evidence.list_in_doubt(self, case: Case) -> Note? {
  claim if result is some(note) { note.outcome is :held and has_place(note, @events) }

  for value, plan in case.plans {
    if plan.valid.size > 1 and @is_out_of_step(value, plan) {
      return at_end(:held, "did each of its questions for {value} get the right answer?")
    }
  }

  none
}

// A note on a right result that came partway through a repeat of a list. The program may have had
// the answers in another order, and then a wrong one can be right by chance.
fn Evidence.result_out_of_step(self, case: Case) -> Note? {
  claim if result is some(note) { note.outcome is :held and has_place(note, @events) }
  claim if right_run.has_whole_lists(case, @events, @stated) { result is none }

  for name, expected in case.expected {
    :right(found) = results.find(@stated, name, expected, @lesson.has_one_number()) else continue
    for value, plan in case.plans {
      if plan.is_partway_through_repeat(valid_answers_in(@events[..found.at], value)) {
        text = "\"{@quote(found.at)}\" came partway through a repeat of the answers for {value}"
        return Note { at: found.at, outcome: :held, text: "{text}. Did it have them in order?" }
      }
    }
  }

  none
}

// Whether the program began a list again before any result, perhaps from partway through it, or
// complained and quit partway through, perhaps having taken the bad answer for one of the list.
fn Evidence.is_out_of_step(self, value: Str, plan: Plan) -> Bool {
  var given = List<Size>()
  for at, event in @events {
    if event is :answer(answer) and answer.value == value and not answer.is_bad { given.push(at) }
  }

  first_repeat = given.get(plan.valid.size)
  reaction = @reaction(0, first_repeat else @events.size)
  if reaction.has_result() or reaction.has_unlabeled_number() { return false }
  first_repeat is not none
    or (reaction.has_complaint and not plan.bad.is_empty() and 0 < given.size < plan.valid.size)
}
