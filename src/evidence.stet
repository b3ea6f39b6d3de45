// What the notes on a case are drawn from, and what a program printed in each stretch of it.
part of verdict

// One conversation, with what the program stated in it.
type Evidence {
  lesson: read Exercise,
  events: [Event],
  stated: List<Statement>,
  last_answer: Size?,
}
  claim every statement in @stated { is_from_program(statement, @events) }
  claim every statement in @stated { is_borne_out(statement, @lesson, @events) }
  claim if @last_answer is some(at) { @events.get(at) is some(:answer(_)) }
  claim (@last_answer is none) == not @events.any(event => event is :answer(_))

// Where the program got the last answer that it had to work with. The repeats that a bad answer
// allows may run out partway through another round, and then that round's answers are left out.
fn last_answer_in(record: Transcript) -> Size? {
  claim if result is some(at) { record.events.get(at) is some(:answer(_)) }
  claim (result is none) == not record.events.any(event => event is :answer(_))

  for at, event in reverse record.events {
    :answer(answer) = event else continue
    is_next_round = record.ending is :out_of_answers(value, _)
      and answer.value != value
      and record.events[..at].any(
        earlier => earlier is :answer(first)
          and first.value == answer.value
          and first.text == answer.text
      )
    if not is_next_round { return at }
  }

  none
}

// The last line that the program printed after any answer, or after the end of input if it got
// no answer. Prompts and echoes are left out, and so is an answer that's only printed back.
fn Evidence.last_own_line(self, skips_greetings: Bool = false) -> Size? {
  claim every at in 0..@events.size {
    if is_last_own_line(at, @events) and not skips_greetings { result == at }
  }

  response = try @events.find_where(event => event.is_response())
  answers = @events.filter_map(event => if event is :answer(answer) { answer } else { none })
  at = try @events.find_last_where(event => {
    event is :output(line)
      and not answers.any(answer => answer.is_printed_back_in(line))
      and not (skips_greetings and has_greeting(@lesson, line))
  })

  if at > response { at } else { none }
}

// The program's last own line, if it came after the last answer.
fn Evidence.last_reply(self) -> Size? {
  at = try @last_own_line()
  if @last_answer is some(answer_at) and at < answer_at { none } else { at }
}

// What a program printed over a stretch of the conversation, leaving out its prompts.
data Reaction {
  novelty: Novelty,
  has_complaint: Bool,

  // What it stated in new lines with no complaint. The 100 of "It must be under 100" is no result.
  stated: List<Statement>,
}

type Novelty = silence | only_old_lines | new_lines

fn Reaction.has_result(self) -> Bool { @stated.any(statement => statement.label is :result(_)) }

fn Reaction.has_unlabeled_number(self) -> Bool {
  @stated.any(statement => statement.label is :unlabeled)
}

// The stretch is `from..to`, and a line in it is old if it's among `earlier` too.
fn Evidence.reaction(self, from: Size, to: Size, earlier: [Event] = []) -> Reaction {
  claim if right_run.has_no_result(@stated, from - 1, to) { not result.has_result() }
  claim if right_run.states_nothing(@events, @stated, from - 1) { result.stated.is_empty() }
  claim result.has_result()
    or result.seems_to_accept()
      == acceptance.seems_to_give_result(@lesson, from, to, earlier, @events, @stated)

  familiar = Set.of(earlier.filter_map(event => event.printed()))
  var complaints = Set<Int>(), repeats = Set<Int>(), novelty = Novelty.silence
  for at in from..to {
    invariant every done in from..at {
      repeats.has(done) == acceptance.was_printed_earlier(done, @events, earlier)
    }

    invariant every repeat in repeats { repeat < at }
    invariant complaints.is_empty() == every done in from..at {
      not (@events.get(done) is some(:output(line)) and @lesson.is_complaint(line))
    }

    :output(line) = @events[at] else continue
    if @lesson.is_complaint(line) { complaints.add(at) }
    if familiar.has(line) {
      repeats.add(at)
      if novelty is :silence { novelty = :only_old_lines }
    } else {
      novelty = :new_lines
    }
  }

  stated = @stated.filter(each => {
    from <= each.at < to
      and @events[each.at] is :output(_)
      and not complaints.has(each.at)
      and not repeats.has(each.at)
  })

  Reaction { novelty, has_complaint: not complaints.is_empty(), stated }
}
