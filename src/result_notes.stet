// Turns what a program stated of an expected result into notes.
part of verdict

fn Evidence.result_notes(self, name: Str, expected: Expected) -> List<Note> {
  claim if result.all(note => note.outcome is :earned) {
    is_printed(@lesson, @events, name, expected)
  }

  claim if results.is_last_and_right(@stated, name, expected, @lesson.has_one_number()) {
    result.all(note => note.outcome is :earned)
  }

  claim every at in 0..@events.size {
    if leaves_in_doubt(at, @events, @stated, name, expected) {
      result.all(note => note.outcome is :held) and result.any(note => quotes(note, at, @events))
    }
  }

  claim every note in result { has_place(note, @events) }

  // Whenever a choice is held, a line is quoted.
  claim every note in result {
    if expected is :choice(_) and note.outcome is :held {
      note.at is some(at) and quotes(note, at, @events)
    }
  }

  // Credit for a result always points at a line of the program's own that gives it.
  claim every note in result {
    if note.outcome is :earned {
      note.at is some(at) and is_given_at(at, @lesson, @events, name, expected)
    }
  }

  // A choice is lost only if the program plainly stated another, or printed nothing more.
  claim if expected is :choice(_) and result.any(note => note.outcome is :lost) {
    @last_own_line() is none or @stated.any(statement => {
      statement.label is :result(about)
        and about == name
        and statement.stance is :plain
        and not results.agrees(statement, name, expected)
    })
  }

  wanted = match expected {
    :number(written, ..) | :choice(written) => written
  }

  goal = "{name} should be {wanted}"
  var unclear_lines = List<Size>()
  match results.find(@stated, name, expected, @lesson.has_one_number()) {
    :right(found) => {
      proof a_right_statement_is_printed(found, @lesson, @events, name, expected)
      return [Note { at: found.at, outcome: :earned, text: "{name} is right" }]
    }
    :wrong(found) => {
      if @run_on_line(found.at, expected) is some(at) { return [@unclear_note(at, goal)] }
      return [Note { at: found.at, outcome: :lost, text: "{goal}, not {shown(found.said)}" }]
    }
    :unsure(found) => {
      text =
        "{goal}, but is this {shown(found.said)} meant as {name}? It said \"{@quote(found.at)}\""
      return [Note { at: found.at, outcome: :held, text }]
    }
    :refused(found) | :unclear(found) => unclear_lines.push(found.at)
    :missing => if @run_on_line(0, expected) is some(at) { unclear_lines.push(at) }
  }

  // It may have stated its choice in words that the vocabulary lacks.
  if expected is :choice(_) and not @stated.any(statement => results.is_about(statement, name)) {
    if @last_own_line(skips_greetings: true) is some(at) { unclear_lines.push_unique(at) }
    if @last_own_line() is some(at) { unclear_lines.push_unique(at) }
  }

  if unclear_lines.is_empty() {
    return [at_end(:lost, "it never gave {name}, which should be {wanted}")]
  }

  unclear_lines.map(at => @unclear_note(at, goal))
}

// The last line since `from` that would have the expected number, but for a missing space.
fn Evidence.run_on_line(self, from: Size, expected: Expected) -> Size? {
  :number(_, exact, tolerance) = expected else return none
  first_response = try @events.find_where(event => event.is_response())
  at = try @events.find_last_where(event => {
    event is :output(line)
      and run_on_numbers(line).any(number => number.is_within(tolerance, exact))
  })

  if at >= max(from, first_response) { at } else { none }
}

fn shown(said: Said) -> Str {
  match said {
    :number(written, _) | :choice(_, written) => written
  }
}
