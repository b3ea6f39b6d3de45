// Judges whether a program turned a bad answer down.
part of verdict

// What a program did about a bad answer.
table Handling | outcome: Outcome | description: Str {
  asked_again  | :earned          | "it turned this bad answer down, and asked again"
  quit         | :earned          | "it turned this bad answer down, and quit without asking again"
  used         | :lost            | "it took this bad answer, and gave a result for it"
  ignored      | :lost            | "it neither asked again nor said what was wrong with this bad answer"
  unsure       | :held            | "did it turn this bad answer down?"
}

fn Evidence.next_response(self, at: Size, value: Str) -> Size? {
  offset = try @events[at + 1..].find_where(event => event.responds_to(value))
  at + 1 + offset
}

const max_quoted_results = 5

// The same for a bad answer. If the program seemed to accept it, this quotes what looked like its
// results.
fn Evidence.quoted_handling(self, at: Size, value: Str) -> Text {
  next = @next_response(at, value)
  reaction = @reaction(at + 1, next else @events.size, earlier: @events[..at])
  if not reaction.seems_to_accept() { return @quoted_reply(at, next) }
  quoted = reaction.result_lines.first_items(max_quoted_results).map(line => "\"{@quote(line)}\"")
  " It said {quoted.join(" and ")}"
}

fn Evidence.handling_of(self, at: Size, value: Str, ending: Ending) -> Handling {
  spec is_accepted = right_run.seems_accepted(@lesson, at, value, @events, @stated)

  claim if is_accepted { result is :unsure }
  claim if right_run.asks_again(at, value, @events, @stated) {
    result is :asked_again or (result is :unsure and (is_accepted or ending is :out_of_answers(..)))
  }

  next = @next_response(at, value)

  // A program that starts over shows its banner and its menus again.
  reaction = @reaction(at + 1, next else @events.size, earlier: @events[..at])
  if next is not none {
    // A program that goes round asks again after any answer, so that alone shows nothing.
    may_be_result = reaction.has_statement or (reaction.has_new_line and @lesson.has_choices())
    is_next_round = ending is :out_of_answers(..) and may_be_result and not reaction.has_complaint
    is_unsure = reaction.has_result or reaction.seems_to_accept() or is_next_round
    return if is_unsure { :unsure } else { :asked_again }
  }

  if reaction.has_result {
    return if reaction.has_complaint { :unsure } else { :used }
  }

  if ending is not :exited(_) { return :unsure }
  if reaction.has_complaint and not reaction.has_other_number { return :quit }
  if reaction.is_silent { :ignored } else { :unsure }
}
