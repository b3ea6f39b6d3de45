// Judges whether a program turned a bad answer down.
part of verdict

// What a program did about a bad answer.
table Handling | outcome: Outcome | description: Str {
  asked_again  | :earned          | "it turned this bad answer down, and asked again"
  quit         | :earned          | "it turned this bad answer down, and quit without asking again"
  used         | :lost            | "it took this bad answer, and gave a result for it"
  ignored      | :lost            | "it neither asked again nor said what was wrong with this bad answer"
  unsure       | :held            | "did it turn this bad answer down?"
}

// Judges the bad answer that was given for `value` at `at`.
fn Evidence.handling_of(self, at: Size, value: Str, ending: Ending) -> (Handling, Note) {
  spec is_accepted = acceptance.seems_accepted(@lesson, at, value, @events, @stated)

  claim if is_accepted { result.0 is :unsure }
  claim if right_run.asks_again(at, value, @events, @stated) {
    result.0 is :asked_again
      or (result.0 is :unsure and (is_accepted or ending is :out_of_answers(..)))
  }

  claim result.1.at == at and (result.0 is :quit or result.1.outcome == result.0.outcome)

  next = @next_response(at, value)

  // A program that starts over shows its banner and its menus again.
  reaction = @reaction(at + 1, next else @events.size, earlier: @events[..at])
  handling = if next is none {
    handling_without_asking(reaction, ending)
  } else {
    handling_before_asking(@lesson, reaction, ending)
  }

  outcome = if handling is :quit and @lesson.must_ask_again { :lost } else { handling.outcome }
  quotation = if handling is not :unsure {
    ""
  } else if reaction.seems_to_accept() {
    @quoted_results(reaction)
  } else {
    @quoted_reply(at, next)
  }

  (handling, Note { at, outcome, text: "{handling.description}{quotation}" })
}

fn Evidence.next_response(self, at: Size, value: Str) -> Size? {
  offset = try @events[at + 1..].find_where(event => event.responds_to(value))
  at + 1 + offset
}

// The program reacted like this, and then asked for the same value again.
fn handling_before_asking(lesson: Exercise, reaction: Reaction, ending: Ending) -> Handling {
  if reaction.has_result() or reaction.seems_to_accept() { return :unsure }

  // A program that goes round asks again after any answer, so that alone shows nothing.
  may_have_answered =
    not reaction.stated.is_empty() or (reaction.novelty is :new_lines and lesson.has_choices())
  is_next_round = ending is :out_of_answers(..) and may_have_answered and not reaction.has_complaint
  if is_next_round { :unsure } else { :asked_again }
}

// The program reacted like this, and never asked for that value again.
fn handling_without_asking(reaction: Reaction, ending: Ending) -> Handling {
  if reaction.has_result() {
    return if reaction.has_complaint { :unsure } else { :used }
  }

  if ending is not :exited(_) { return :unsure }
  if reaction.has_complaint and not reaction.has_unlabeled_number() { return :quit }
  if reaction.novelty is :silence { :ignored } else { :unsure }
}

fn Reaction.seems_to_accept(self) -> Bool {
  not @has_complaint and @stated.any(statement => may_be_result(statement))
}

fn may_be_result(statement: Statement) -> Bool {
  statement.looks_like_result or statement.label is :result(_)
}

const max_quoted_results = 5

// A sentence to end a note with, which quotes the first lines that may be results.
fn Evidence.quoted_results(self, reaction: Reaction) -> Text {
  var lines = reaction.stated.filter(each => may_be_result(each)).map(each => each.at)
  lines.dedup()
  quoted = lines.first_items(max_quoted_results).map(at => "\"{@quote(at)}\"")
  " It said {quoted.join(" and ")}"
}
