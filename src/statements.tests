import ./samples { largest, play, tip }

// Writes each statement with its label: ? if it's doubtful, - if it has none, and () for an
// operand.
fn summary(lesson: Exercise, case: Str, script: Str) -> Text {
  statements_in(lesson, play(lesson, case, script).events)
    .map(statement => {
      said = match statement.said {
        :number(written, _) => written
        :choice(_, name) => name
      }

      match statement.label {
        :result(name) => "{said}={name}"
        :unlabeled => "{said}-"
        :operand | :progress => "({said})"
        :doubtful => "{said}?"
      }
    })
    .join(" ")
}

// The grader has typed 80, 15 and 4.
fn stated(reply: Str) -> Text {
  summary(tip(), "round numbers", "Tips 2.0\nBill?|Tip rate?|People?|{reply}")
}

test stated {
  ""                                        => ""
  "Tip: $12.00\nEach pays $23"              => "12.00=tip 23=share"
  "The tip is 12, and each of you owes 23." => "12=tip 23=share"
  "Tip=12 Total=92 Each=23"                 => "12=tip 92=total 23=share"
  "Gratuity...... 12"                       => "12=tip"
  "12 is the tip, so 23 each"               => "12=tip 23=share"
  "12 tip 23 each"                          => "12=tip 23=share"
  "Each pays:\n  $23"                       => "23=share"
  "Total with 15% tip: 92"                  => "(15) 92=total"
  "Each of the 4 people pays 23"            => "(4) 23=share"
  "People: 4 Tip: 12"                       => "4? 12=tip"
  "The tip for 80, 15 and 4 is 12"          => "(80) (15) (4) 12=tip"
  "Finding the tip for 80 and 15..."        => "(80) (15)"
  "You owe 23"                              => "23-"
  "Total gratuity 12"                       => "12?"
  "Tip: NaN"                                => "NaN=tip"
  "Tip is 12. Again?|"                      => "12?"
}

test "an answer that's printed back is never labeled as a result" {
  expect stated(each("15", "You typed 15", "Tip rate? 15", "✔ Tip: 15", "Tip percent: 15")) == "15?"
}

test "a typed answer is a result only under a label that its prompt didn't have" {
  expect summary(largest(), "two", "Number?|Number?|Largest number: 9") == "9=largest"
  expect summary(largest(), "two", "Number?|Largest number?|Largest number: 9") == "9?"
  expect summary(largest(), "greet", "Name?|Hello, Ann!") == "Ann=greeting"
  expect summary(largest(), "greet", "Name?|Ann") == "Ann?"
  expect summary(largest(), "greet", "Hello, name?|Hello, name? Ann") == "Ann?"
}

test "a line states the choice that it fits best" {
  expect summary(largest(), "kind", "Number?|It's not prime") == "other=kind"
  expect summary(largest(), "kind", "Number?|Prime!") == "prime=kind"
  expect summary(largest(), "kind", "Number?|Prime or composite") == "prime? other?"
}

test "any reply can be read" (reply: Text) { _ = stated(reply) }
