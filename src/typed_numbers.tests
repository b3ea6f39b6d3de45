// What the grader typed may be printed back beside a result, or be the result itself. It must
// neither pass for the result nor hide it.
import ./exercise { Exercise }
import ./judging { each_of, filled, outcome_quoting, verdict_in }
import ./samples { larger }
import ./verdict { Outcome, Verdict }

const one_case_json = `
  {
    "title": "One case",
    "run": [{ "file": "*", "command": ["sh", "{file}"] }],
    "values": { <values> },
    "results": { <results> },
    "cases": [{ "name": "only", "skill": "logic", <terms> }]
  }
  `

// An exercise with one case, "only". Each value is a word and its answer. Each result is a word and
// the number that's expected.
fn exercise_of(values: [(Text, Text)], results: [(Text, Text)]) -> Exercise {
  asked = values.map(
    ((word, answer)) => "\"{word}\": \{\"words\": [\"{word}\"], \"answer\": \"{answer}\"}"
  )
  labeled = results.map(((word, _)) => "\"{word}\": \{\"words\": [\"{word}\"]}")
  expected = results.map(((word, number)) => "\"{word}\": \"{number}\"")
  samples.parsed(
    one_case_json
      .replace("<values>", asked.join(", "))
      .replace("<results>", labeled.join(", "))
      .replace("<terms>", "\"expect\": \{{expected.join(", ")}}")
  )
}

fn after_two_numbers(lesson: Exercise, line: Str) -> Outcome {
  outcome_quoting(verdict_in(lesson, "typed", "First?|Second?|{line}"), line)
}

fn after_4_and_9(line: Str) -> Outcome { after_two_numbers(larger(4, 9), line) }

test after_4_and_9 {
  "The larger is 9 while the smaller is 4" => :earned
  "The larger is 4 while the smaller is 9" => :held
  "The larger is 9 (the other was 4)"      => :earned
  "9 is larger by 5"                       => :earned
  "4 is larger by 5"                       => :lost
  "The larger is 9 or 4"                   => :held
  "The larger was 4 while the other was 9" => :earned  // the limit that README.md gives
}

fn in_fahrenheit(celsius: Int, line: Str) -> Outcome {
  lesson = exercise_of([("celsius", "{celsius}")], [("fahrenheit", "{celsius * 9 / 5 + 32}")])
  outcome_quoting(verdict_in(lesson, "only", "Celsius?|{line}"), line)
}

test in_fahrenheit {
  -40, "That is -40.0 Fahrenheit or 233.15 Kelvin" => :earned
  -40, "That is -72.0 Fahrenheit or 233.15 Kelvin" => :lost
}

// Ways to say that <a> is the larger, and what a line may go on to say.
const assertions: List<Text> = [
  "The larger is <a>",
  "THE LARGER NUMBER IS $<a>",
  "The larger of 4 and 9 is <a>",
  "<a> is larger",
  "So <a> is the larger one",
  "Between 4 and 9, <a> is larger",
  "<b> is smaller and <a> is larger",
  "<b> is the smaller while the larger is <a>",
]

const afterthoughts: List<Text> = [
  "",
  " by 5",
  " of the 2 numbers",
  " (took 0.01s)",
  " while the smaller is <b>",
  " whereas <b> is smaller",
  " (the other was <b>)",
  " - smaller: <b>",
  ", and <b> is smaller",
]

test "whatever a line goes on to say, a typed result earns if it's right, and not if it's backward" {
  layout = each_of(assertions) + each_of(afterthoughts)
  lesson = each(larger(4, 9), larger(9, 4))
  (right, backward) = (filled(layout, "9", "4"), filled(layout, "4", "9"))
  expect after_two_numbers(lesson, backward) != :earned

  // By itself, an answer after "," or "and" may be the end of a list.
  may_end_list = layout.contains(", <a>") or layout.contains("and <a>")
  is_alone = layout.ends_with("is larger") or layout.contains("larger, ")
  expect after_two_numbers(lesson, right) == if may_end_list and is_alone { :held } else { :earned }
}

test "a conversion is marked alike whether or not it comes to what was typed" (fives: i8) {
  celsius = each(-40, Int(fives) * 5)
  layout = each(
    "That is <a> Fahrenheit or <b> Kelvin",
    "It converts to <a> degrees Fahrenheit or about <b> Kelvin",
    "{celsius} Celsius is <a>° Fahrenheit or <b> Kelvin",
    "In Fahrenheit it is <a> while in Kelvin it is <b>",
  )
  right = celsius * 9 / 5 + 32
  expect in_fahrenheit(celsius, filled(layout, "{right}", "0.15")) == :earned
  expect in_fahrenheit(celsius, filled(layout, "{right + 1}", "0.15")) != :earned
}

test "a typed number that only leads up to the result never takes its label" {
  layout = each(
    "-40 is your answer so the Fahrenheit is <a>",
    "-40 is the one whose Fahrenheit is <a>",
    "-40 is in Fahrenheit <a>",
    "-40 is your answer (Fahrenheit: <a>)",
    "-40 is not in Fahrenheit but <a> is",
    "The result for -40 is a Fahrenheit reading of <a>",
    "-40 in Fahrenheit or so is <a>",
    "Fahrenheit is -40 of those = <a>",
  )
  expect in_fahrenheit(-40, filled(layout, "-8", "")) == :lost
  expect in_fahrenheit(100, filled(layout.replace("-40", "100"), "212", "")) == :earned
}

test "a typed number that's added to another isn't their sum" {
  working = "The sum is 9{each(" + ", "+", " plus ", " - ")}0{each(" = ", ", which is ", " -> ")}"
  lesson = exercise_of([("first", "9"), ("second", "0")], [("sum", "9")])
  expect verdict_in(lesson, "only", "First?|Second?|{working}90").outcome == :lost
}

test "a typed percentage of something isn't what it comes to" {
  working = "The tip is 15{each("% of $100: ", "% of the bill: ", " percent of 100, which is ")}"
  lesson = exercise_of([("bill", "100"), ("rate", "15")], [("tip", "15")])
  expect verdict_in(lesson, "only", "Bill?|Rate?|{working}99").outcome == :lost

  lesson_of_80 = exercise_of([("bill", "80"), ("rate", "15")], [("tip", "12")])
  expect verdict_in(lesson_of_80, "only", "Bill?|Rate?|{working.replace("100", "80")}12").outcome
    == :earned
  expect verdict_in(lesson_of_80, "only", "Bill?|Rate?|The tip is 15% (12.00)").outcome == :held
}

test "a question that only lists the answers earns neither" {
  expect after_4_and_9(each("Is 9 larger or 4?", "Is 4 larger or 9?")) == :held
}

test "a prompt's words make no label for a typed number to keep" {
  line = filled(each_of(assertions) + each_of(afterthoughts), "9", "4")
  expect verdict_in(
    larger(4, 9),
    "typed",
    "First (the smaller)?|Second (the larger)?|{line}",
  ).outcome != :earned
}

fn after_number(n: Int, reply: Str) -> Verdict {
  verdict_in(samples.factorial(n), "valid", "Number?|{reply}")
}

fn after_2(reply: Str) -> Outcome { after_number(2, reply).outcome }

test after_2 {
  "Calculating factorial(2)...\nResult: 28"   => :lost
  "Calculating factorial(2)\nResult: 28"      => :lost
  "Calculating 2 factorial...\nResult: 28"    => :lost
  "Calculating factorial(2)..."               => :held
  "Calculating factorial(2)...\nFactorial: 2" => :earned
  "factorial(2) = 2"                          => :earned
  "The factorial is 2..."                     => :held
  "Calculating factorial 2"                   => :earned  // the limits that README.md gives
  "Calculating 2 factorial... done"           => :earned
}

// Ways to show that a program is working on <a>.
const progress_lines: List<Text> = [
  "Calculating factorial(<a>)",
  "factorial( <a> )",
  "factorial[<a>]",
  "Calling factorial(n=<a>) now",
  "Calling factorial(abs(x) + (<a>))",
  "print(the factorial is <a>)",
  "Calculating <a> factorial...",
  "Factorial <a>…",
  "Working out factorial: <a> ...  ",
  "Factorial:\n<a>....",
  "The factorial is <a> while I think...",
  "<a> is the factorial to find...\nNo",
]

test "a progress line is marked as \"the factorial of\" is, whatever follows it" {
  (n, factorial) = each((1, 1), (2, 2), (5, 120))
  progress = filled(each_of(progress_lines), "{n}", "")
  reply = each("Result: 28", "Factorial: 28", "Result: {factorial}", "Factorial: {factorial}")
  expect after_number(n, "{progress}\n{reply}").outcome
    == after_number(n, "Calculating the factorial of {n}\n{reply}").outcome
}

test "a progress line by itself is held, even if the program goes round" {
  progress = filled(each_of(progress_lines), "2", "")
  judged = after_number(2, "{progress}{each("", "\nNumber?|")}")
  expect judged.outcome == :held
  expect judged.notes.any(note => progress.lines().all(line => note.text.contains(line.trim())))
}

test "a result after a call, or one that wasn't typed, is read as ever" {
  (n, factorial) = each((1, 1), (2, 2), (5, 120))
  call = each("factorial(<a>) = <b>", "factorial(n=<a>) is <b>", "Factorial(s): <b>")
  expect after_number(n, filled(call, "{n}", "{factorial}")).outcome == :earned
  expect after_number(n, filled(call, "{n}", "28")).outcome == :lost

  line = each("The factorial is 120...", "factorial(120)")
  expect after_number(5, line).outcome == :earned
  expect after_2("The factorial (2)") == :earned
}

fn largest_of(list: Str, largest: Str) -> Exercise {
  exercise_of([("numbers", "{list}")], [("largest", "{largest}")])
}

fn after_list(list: Str, largest: Str, line: Str) -> Outcome {
  outcome_quoting(verdict_in(largest_of(list, largest), "only", "Numbers?|{line}"), line)
}

test after_list {
  "12,30,45", "45", "You entered [12, 30, 45]"        => :held
  "120,300,450", "450", "You entered [120, 300, 450]" => :held
  "120,300,450", "450", "You ended with 450"          => :held
  "120,300,450", "450", "Largest: 450"                => :earned
  "120,300,450", "450", "Largest: 120"                => :lost
  "1,000", "1000", "You entered 1000"                 => :held
  "1,000", "1", "1"                                   => :held  // the limits that README.md gives
  "120,300,450", "450", "You entered 120,300,450"     => :lost
}

test "no part of a typed list earns when it's printed back" (first: i16, others: [u16; 2]) {
  // A comma before exactly three digits may also stand between thousands.
  shown = ["{first % 1000}"] + others.map(n => "{n % 2000}{if n % 7 == 0 { ".5" } else { "" }}")
  list = shown.join(",")
  part = each_of(shown)
  expect after_list(list, part, "You entered [{shown.join(", ")}]") == :held
  expect after_list(list, part, "Got {part}") == :held
  expect after_list(list, part, "Largest: {part}") == :earned
}

test "a list is read alike with and without spaces after its commas" {
  line = each("450", "450 is the largest", "The largest of 120, 300 and 450", "Largest: 450 of 3")
  expect after_list("120,300,450", "450", line) == after_list("120, 300, 450", "450", line)
}

test "a program that goes round loses nothing for giving part of a list with no label" {
  line = each("450", "Result: 450")
  judged = verdict_in(largest_of("120,300,450", "450"), "only", "Numbers?|{line}\nNumbers?|")
  expect outcome_quoting(judged, line) == :held
}

// The total is asked for by `word`, and is to be split into hours, minutes and seconds.
fn split_time(word: Str, total: Int, line: Str) -> Outcome {
  parts: List<(Text, Text)> = [
    ("hours", "{total / 3600}"),
    ("minutes", "{total / 60 % 60}"),
    ("seconds", "{total % 60}"),
  ]
  lesson = exercise_of([("{word}", "{total}")], parts)
  outcome_quoting(verdict_in(lesson, "only", "{word}?|{line}"), line)
}

fn after_7530(line: Str) -> Outcome { split_time("seconds", 7530, line) }

test after_7530 {
  "7530 seconds is 2 hours 5 minutes and 30 seconds" => :earned
  "7530 seconds is 30 hours 2 minutes 5 seconds"     => :lost
  "2 hours 5 minutes 30 seconds make 7530 seconds"   => :earned
  "hours 2 minutes 5 seconds 30"                     => :earned
  "7530 seconds is 2 hours 5 minutes 30 secs"        => :lost  // the limit that README.md gives
}

// Where a line may have the typed total <a> and its parts <b>.
const time_layouts: List<Text> = [
  "<a> seconds is <b>",
  "Your <a> seconds come to <b>.",
  "<a> seconds = <b>",
  "<a> seconds (<b>)",
  "<b> make <a> seconds",
  "<b> (<a> seconds)",
  "It's <b>",
]

test "numbers before their units earn exactly when each has its own" {
  units: List<Text> = ["hours", "minutes", "seconds"]
  numbers = [2, 5, 30]
  (unit_shift, number_shift, step) = (each(0..3), each(0..3), each(1, 2))
  parts = List.filled_by(3, at => {
    "{numbers[(number_shift + at * step) % 3]} {units[(unit_shift + at * step) % 3]}"
  })

  (first, second) = each((" ", " "), (" ", " and "), (", ", " "))
  line = filled(each_of(time_layouts), "7530", "{parts[0]}{first}{parts[1]}{second}{parts[2]}")
  expect split_time(each("seconds", "total"), 7530, line)
    == if unit_shift == number_shift { :earned } else { :lost }
}

test "a typed total with its unit doesn't stand in for a part that's left out or wrong" {
  layout = each_of(time_layouts)
  word = each("seconds", "total")
  expect split_time(word, 45, filled(layout, "45", "0 hours 0 minutes")) != :earned
  expect split_time(word, 45, filled(layout, "45", "0 hours 0 minutes 44 seconds")) != :earned

  // A prompt's own word can't show that the second 45 is no echo.
  expect split_time(word, 45, filled(layout, "45", "0 hours 0 minutes 45 seconds"))
    == if word == "total" { :earned } else { :held }
}

test "a conversion that comes to what was typed earns on either side of its echo" {
  lesson = exercise_of([("celsius", "-40")], [("celsius", "-40"), ("fahrenheit", "-40")])
  line = each("-40 Celsius is -40 Fahrenheit", "-40 Fahrenheit is -40 Celsius")
  notes = verdict_in(lesson, "only", "Celsius?|{line}").notes
  expect notes.filter(note => note.outcome is :earned).map(note => note.text)
    == ["fahrenheit is right"]
}
