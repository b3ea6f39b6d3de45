// Judges what a program did once its input had ended.
part of verdict

fn Evidence.end_of_input_note(self, value: Str, expects_results: Bool) -> Note {
  claim has_place(result, @events)
  claim if right_run.ends_cleanly(value, expects_results, @events, @stated) {
    result.outcome is :earned
  }

  at = @events.find_where(event => event is :end_of_input(wanted) and wanted == value)
    else return at_end(:lost, "it never asked for the {value} at which the input was to end")
  reaction = @reaction(at + 1, @events.size)
  if expects_results or reaction.stated.is_empty() {
    return Note { at, outcome: :earned, text: "it ended cleanly when the input did" }
  }

  if not reaction.has_result() {
    text = "is what it printed after the input ended a result?{@quoted_reply(at, none)}"
    return Note { at, outcome: :held, text }
  }

  Note {
    at,
    outcome: if reaction.has_complaint { :held } else { :lost },
    text: "it gave a result after the input ended, without ever getting {value}",
  }
}
