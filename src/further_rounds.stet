// Judges a program that wanted a value once more than the case has answers for it. It may have
// begun another round, or turned a valid answer down.
part of verdict

// A note on the extra question for `value`, if a result came before it. Otherwise it's none.
fn Evidence.next_round_note(self, case: Case, value: Str) -> Note? {
  claim if result is some(note) { has_place(note, @events) and note.outcome is not :lost }
  claim if right_run.ends_with_result(case, @events, @stated) {
    result is some(note) and note.outcome is :earned
  }

  last = @last_answer else panic("answers run out only after one was given")
  sure = @possible_results(last).filter(statement => @is_sure_result(statement, case))
  if @reaction(last + 1, @events.size).has_result() or sure.any(each => not each.may_be_refusal) {
    return at_end(:earned, "it began another round, and was stopped")
  }

  refusal = try sure.last()
  @unclear_note(refusal.at, "it seemed to ask for {value} again")
}

// What the grader makes of an extra question that had no sure result before it.
type ExtraQuestion =
  | refusal  // the program turned a valid answer down
  | after_unclear_line(Size)  // this line may be a result, in a case that expects none
  | unexplained(Size?)  // it may be another round or another question, perhaps after this line

// A note on the extra question for `value`, if no sure result came before it.
fn Evidence.extra_question_note(self, case: Case, value: Str, is_same_question: Bool) -> Note {
  claim has_place(result, @events) and result.outcome is not :earned

  last = @last_answer else panic("answers run out only after one was given")
  reaction = @reaction(last + 1, @events.size)
  question = if reaction.has_complaint {
    @question_after_complaint(case, last)
  } else {
    @question_without_complaint(case, last, reaction, is_same_question)
  }

  match question {
    :refusal => at_end(:lost, "it asked for {value} again, after a valid answer")
    :after_unclear_line(at) => @unclear_note(at, "it seemed to ask for {value} again")
    :unexplained(line) => {
      said = if line is some(at) { " It said \"{@quote(at)}\"" } else { "" }
      at_end(:held, "it seemed to ask for {value} again, but did it mean something else?{said}")
    }
  }
}

// A complaint and a question make a refusal, unless the reply may have had a result in it.
fn Evidence.question_after_complaint(self, case: Case, answer_at: Size) -> ExtraQuestion {
  possible = @possible_results(answer_at)
  last = possible.last() else return :refusal

  // With nothing to compare it to, "Sorry, the tip is 12" reads like "Sorry, tips stop at 12".
  if case.expected.is_empty() { return :after_unclear_line(last.at) }
  if has_right_answer(possible, case) { :unexplained(last.at) } else { :refusal }
}

// With no complaint, only the very same question makes a refusal, and only if nothing before it may
// have been a result.
fn Evidence.question_without_complaint(
  self,
  case: Case,
  answer_at: Size,
  reaction: Reaction,
  is_same_question: Bool,
) -> ExtraQuestion {
  // With no result expected, no other note would show the teacher a choice in other words.
  if case.expected.is_empty() and @lesson.has_choices() and @last_reply() is some(at) {
    return :after_unclear_line(at)
  }

  possible = @possible_results(answer_at)
  echo = @possible_echo(answer_at, case)
  may_have_answered =
    reaction.has_unlabeled_number() or has_right_answer(possible, case) or echo is not none
  if is_same_question and not may_have_answered { return :refusal }
  :unexplained(possible.last()?.at else echo)
}

fn has_right_answer(stated: [Statement], case: Case) -> Bool {
  stated.any(statement => statement.stance is :plain and is_expected(statement, case))
}

fn is_expected(statement: Statement, case: Case) -> Bool {
  case.expected.any((name, expected) => results.agrees(statement, name, expected))
}

// The last line after an answer that may be the result, though it was taken for an echo.
//
// A progress line and an answer with commas are where the grader is most ready to see an echo: it
// distrusts every typed number in the one, and counts each part of the other as typed. A right
// program that goes round mustn't lose for that caution, so it's held. Anywhere else, an echo is no
// excuse for asking again, which is the known limit on "Result: 2" in README.md.
fn Evidence.possible_echo(self, answer_at: Size, case: Case) -> Size? {
  reply = @stated.filter(each => each.at > answer_at and @events[each.at] is :output(_))
  has_list = @events.any(event => event is :answer(answer) and answer.text.has(','))
  if not (has_list or reply.any(statement => statement.label is :progress)) { return none }
  reply.last_where(statement => case.expected.is_empty() or is_expected(statement, case))?.at
}

// What was stated after an answer that may be a result, even in a line that reads like a complaint.
// But a complaint that the program also made of a bad answer is only that.
fn Evidence.possible_results(self, answer_at: Size) -> List<Statement> {
  refusals = replies_to_bad_answers(@events)
  @stated.filter(statement => {
    statement.at > answer_at
      and statement.label is :result(_) | :unlabeled
      and not (@events[statement.at] is :output(line) and refusals.has(line))
  })
}

fn replies_to_bad_answers(events: [Event]) -> Set<Text> {
  claim has_bad_answer(events) or result.is_empty()

  var lines = Set<Text>(), was_bad = false
  for event in events {
    if event is :answer(answer) { was_bad = answer.is_bad }
    if was_bad and event is :output(line) { lines.add(line) }
  }

  lines
}

// A plain choice reads as a result whatever else its line says, as in "Sorry, 1900 is not a leap
// year", and so does a number that's right.
fn Evidence.is_sure_result(self, statement: Statement, case: Case) -> Bool {
  if statement.stance is not :plain { return false }
  statement.said is :choice(..) or case.expected.any((name, expected) => {
    is_labeled = statement.label is :result(label) and label == name
    results.agrees(statement, name, expected) and (is_labeled or @lesson.has_one_number())
  })
}

// The notes that hold a choice or a denied comparison, if the program printed anything after its
// last answer.
fn Evidence.unclear_results(self, case: Case) -> List<Note> {
  claim every note in result { note.outcome is :held and has_place(note, @events) }
  claim if ends_with_own_line(@events) { shows_doubts(result, case, @events, @stated) }

  var unclear = List<Note>()
  if @last_reply() is none { return unclear }
  for name, expected in case.expected {
    invariant every done, wanted in case.expected {
      _rest.has(done) or quotes_doubts(unclear, @events, @stated, done, wanted)
    }

    // A refusal is no excuse for asking again.
    if results.find(@stated, name, expected, @lesson.has_one_number()) is :refused(_) { continue }
    unclear.append(@result_notes(name, expected).filter(note => {
      is_denial = @stated.any(statement => note.at == statement.at and statement.stance is :denied)
      note.outcome is :held and (expected is :choice(_) or is_denial)
    }))
  }

  unclear
}
