// What the grader typed may be printed back beside a result, or be the result itself. It must
// neither pass for the result nor hide it.
import ./exercise { Exercise }
import ./samples
import ./verdict { Outcome, Verdict, judge }

const one_case_json = `
  {
    "title": "One case",
    "run": [{ "file": "*", "command": ["sh", "{file}"] }],
    "values": { <values> },
    "results": { <results> },
    "cases": [{ "name": "only", "skill": "logic", <terms> }]
  }
  `

// Each value is a word and its answer. Each result is a word and the number that's expected.
fn exercise_of(values: [(Text, Text)], results: [(Text, Text)]) -> Exercise {
  asked = values.map(
    ((word, answer)) => "\"{word}\": \{\"words\": [\"{word}\"], \"answer\": \"{answer}\"}"
  )
  labeled = results.map(((word, _)) => "\"{word}\": \{\"words\": [\"{word}\"]}")
  expected = results.map(((word, number)) => "\"{word}\": \"{number}\"")
  samples.parsed(
    one_case_json
      .replace("<values>", asked.join(", "))
      .replace("<results>", labeled.join(", "))
      .replace("<terms>", "\"expect\": \{{expected.join(", ")}}")
  )
}

fn verdict_on(lesson: Exercise, script: Str) -> Verdict {
  judge(lesson, lesson.cases[0], samples.play(lesson, "only", script))
}

// The outcome, having checked that a hold shows the teacher this line.
fn outcome_on(lesson: Exercise, script: Str, line: Str) -> Outcome {
  judged = verdict_on(lesson, script)
  if judged.outcome is :held {
    expect judged.notes.any(note => note.outcome is :held and note.text.contains("\"{line}\""))
  }

  judged.outcome
}

fn larger_of(first: Int, second: Int) -> Exercise {
  exercise_of([("first", "{first}"), ("second", "{second}")], [("larger", "{max(first, second)}")])
}

fn after_4_and_9(line: Str) -> Outcome {
  outcome_on(larger_of(4, 9), "First?|Second?|{line}", line)
}

test after_4_and_9 {
  "The larger is 9 while the smaller is 4" => :earned
  "The larger is 4 while the smaller is 9" => :held
  "The larger is 9 (the other was 4)"      => :earned
  "9 is larger by 5"                       => :earned
  "4 is larger by 5"                       => :lost
  "The larger is 9 or 4"                   => :held
}

fn in_fahrenheit(celsius: Int, line: Str) -> Outcome {
  lesson = exercise_of([("celsius", "{celsius}")], [("fahrenheit", "{celsius * 9 / 5 + 32}")])
  outcome_on(lesson, "Celsius?|{line}", line)
}

test in_fahrenheit {
  -40, "That is -40.0 Fahrenheit or 233.15 Kelvin" => :earned
  -40, "That is -72.0 Fahrenheit or 233.15 Kelvin" => :lost
}
