// What the notes on a case are drawn from, and what a program printed in each stretch of it.
part of verdict

type Evidence {
  lesson: read Exercise,
  events: [Event],
  stated: List<Statement>,
  last_answer: Size?,
}
  claim every statement in @stated { is_from_program(statement, @events) }
  claim every statement in @stated { is_borne_out(statement, @lesson, @events) }
  claim if @last_answer is some(at) { @events.get(at) is some(:answer(_)) }
  claim (@last_answer is none) == not @events.any(event => event is :answer(_))

// Where the program got the last answer that it had to work with. The repeats that a bad answer
// allows may run out partway through another round, and then that round's answers are left out.
fn last_answer_in(record: Transcript) -> Size? {
  claim if result is some(at) { record.events.get(at) is some(:answer(_)) }
  claim (result is none) == not record.events.any(event => event is :answer(_))

  for at, event in reverse record.events {
    :answer(answer) = event else continue
    is_next_round = record.ending is :out_of_answers(value, _)
      and answer.value != value
      and record.events[..at].any(
        earlier => earlier is :answer(first)
          and first.value == answer.value
          and first.text == answer.text
      )
    if not is_next_round { return at }
  }

  none
}

// The last line that the program printed after any answer, or after the end of input if it got
// no answer. Prompts and echoes are left out, and so is an answer that's only printed back.
fn Evidence.last_own_line(self, skips_greetings: Bool = false) -> Size? {
  claim every at in 0..@events.size {
    if is_last_own_line(at, @events) and not skips_greetings { result == at }
  }

  response = try @events.find_where(event => event.is_response())
  answers = @events.filter_map(event => if event is :answer(answer) { answer } else { none })
  at = try @events.find_last_where(event => {
    event is :output(line)
      and not answers.any(answer => answer.is_printed_back_in(line))
      and not (skips_greetings and has_greeting(@lesson, line))
  })

  if at > response { at } else { none }
}

// That line, if it came after the last answer.
fn Evidence.last_reply(self) -> Size? {
  at = try @last_own_line()
  if @last_answer is some(answer_at) and at < answer_at { none } else { at }
}

// What a program printed over a stretch of the conversation. The numbers in a complaint, as in "The
// tip must be under 100", aren't results.
data Reaction {
  has_complaint: Bool,
  has_result: Bool,
  has_other_number: Bool,
  has_statement: Bool,       // any number or choice in a line of its own, however it's labeled
  result_lines: List<Size>,  // those that have a result, or look as if they do
  has_new_line: Bool,
  is_silent: Bool,
}

fn Reaction.seems_to_accept(self) -> Bool { not @result_lines.is_empty() and not @has_complaint }

// Lines that are among `earlier` too aren't results either.
fn Evidence.reaction(self, from: Size, to: Size, earlier: [Event] = []) -> Reaction {
  claim if right_run.has_no_result(@stated, from - 1, to) { not result.has_result }
  claim if right_run.states_nothing(@events, @stated, from - 1) { not result.has_statement }
  claim result.has_result
    or result.seems_to_accept()
      == right_run.seems_to_give_result(@lesson, from, to, earlier, @events, @stated)

  familiar = Set.of(earlier.filter_map(event => event.printed()))
  var complaints = Set<Int>(), repeats = Set<Int>()
  for at in from..to {
    invariant every done in from..at {
      repeats.has(done) == right_run.is_among(done, @events, earlier)
    }

    invariant every repeat in repeats { repeat < at }
    invariant complaints.is_empty() == every done in from..at {
      not (@events.get(done) is some(:output(line)) and @lesson.is_complaint(line))
    }

    :output(line) = @events[at] else continue
    if @lesson.is_complaint(line) { complaints.add(at) }
    if familiar.has(line) { repeats.add(at) }
  }

  stated = @stated.filter(
    each => from <= each.at < to and not complaints.has(each.at) and not repeats.has(each.at)
  )
  var result_lines = stated
    .filter(statement => statement.looks_like_result or statement.label is :result(_))
    .map(statement => statement.at)
  result_lines.dedup()
  Reaction {
    has_complaint: not complaints.is_empty(),
    has_result: stated.any(statement => statement.label is :result(_)),
    has_other_number: stated.any(statement => statement.label is :unlabeled),
    has_statement: stated.any(statement => @events[statement.at] is :output(_)),
    result_lines,
    has_new_line: @events[from..to].any(event => event is :output(line) and not familiar.has(line)),
    is_silent: not @events[from..to].any(event => event is :output(_)),
  }
}
