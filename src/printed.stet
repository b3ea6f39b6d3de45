// What it takes for a program to have printed a result, for the claim that nothing else earns one.
import ./exercise { Exercise, Expected }
import ./numbers { numerals_in }
import ./results
import ./statements {
  Statement, asserts_choice, asserts_number, is_borne_out, is_from_program, under_heading,
}
import ./transcript { Event }

// Whether a line has the expected number other than right after "than", or has a phrase of the
// expected choice and doesn't deny it.
spec fn gives(lesson: Exercise, line: Str, name: Str, expected: Expected) -> Bool {
  opaque
  match expected {
    :number(_, exact, tolerance) => any numeral in numerals_in(line) {
      numeral.number is some(number)
        and number.is_within(tolerance, exact)
        and asserts_number(line, number)
    }
    :choice(wanted) => asserts_choice(lesson, line, name, wanted)
  }
}

pub spec fn is_given_at(
  at: Int,
  lesson: Exercise,
  events: [Event],
  name: Str,
  expected: Expected,
) -> Bool {
  opaque
  events.get(at) is some(:output(line))
    and gives(lesson, under_heading(events[..at], line), name, expected)
}

pub spec fn is_printed(lesson: Exercise, events: [Event], name: Str, expected: Expected) -> Bool {
  opaque
  any at in 0..events.size { is_given_at(at, lesson, events, name, expected) }
}

pub proof fn a_right_statement_is_printed(
  found: Statement,
  lesson: Exercise,
  events: [Event],
  name: Str,
  expected: Expected,
) {
  require is_from_program(found, events), is_borne_out(found, lesson, events)
  require found.label is not :doubtful,
    found.stance is :plain,
    results.agrees(found, name, expected)

  claim is_given_at(found.at, lesson, events, name, expected)
  claim is_printed(lesson, events, name, expected)
}
