// A line with a denying word states no choice, unless one of that choice's phrases has the word.
import ./judging { after_year, denials, each_of, is_quoted, verdict_in }
import ./samples { larger, leap_year }

test after_year {
  "common", "1900 isn't a leap year"                          => :held
  "common", "Not leap year."                                  => :held
  "common", "Leap year: False"                                => :held
  "leap", "2024 isn't a leap year"                            => :held
  "common", "No, 1900 is not a leap year"                     => :earned
  "leap", "No, 2024 is not a leap year"                       => :lost
  "leap", "Leap year or not?\n2024 is a leap year"            => :earned
  "leap", "Leap year or not?\n2024 is not a leap year"        => :lost
  "leap", "A leap year\nNo problem"                           => :earned
  "leap", "A leap year\nOnce more for a leap year (yes/no)?|" => :earned
  "both", "Leap year: False\nLength: 366"                     => :held
  "both", "Leap year: False\nLength: 365"                     => :lost
}

test "a line that's read with its heading is quoted with it" {
  judged = verdict_in(leap_year(), "common", "Year?|Not leap year:\n1900")
  expect judged.notes[0].text == `kind should be common, but what does "Not leap year: 1900" mean?`
}

const near_denials: List<Text> = ["note", "nots", "know", "none", "now", "want", "falsely", "knot"]

// Puts a word somewhere in a line that fits the choice `leap`.
fn beside_choice(word: Str, layout: u8) -> Text {
  layouts: List<Text> = [
    "{word} leap year",
    "It {word} be a leap year.",
    "A {word}-leap year",
    "Leap year: {word}",
    "leap_year={word}",
    "Leap year? '{word}'",
    "Leap year (‘{word}’)",
    "Sorry. {word}, it's 1 leap year!",
  ]
  layouts[Int(layout) % layouts.size]
}

test "a choice beside any denying word is neither earned nor lost" (pick: u8, layout: u8) {
  word = denials[Int(pick) % denials.size]
  line = beside_choice(each(word, word.upper_ascii()), layout)
  earlier = each("", "A leap year\n", "Not a leap year\n")
  later = each("", "\nBye", "\nPress Enter to leave|", "\nOnce more?|")
  judged = verdict_in(leap_year(), each("leap", "common"), "Year?|{earlier}{line}{later}")
  expect judged.outcome == :held and is_quoted(judged, line)
}

test "no other word denies a choice" {
  line = beside_choice(each_of(near_denials), u8(each(0..8)))
  expect after_year("leap", line) == :earned and after_year("common", line) == :lost
}

test "a phrase with the denying word in it settles the line" {
  word = each_of(denials)
  lesson = leap_year(`, "leap year ` + word + `"`)
  expect verdict_in(lesson, "common", "Year?|Leap year: {word}").outcome == :earned
  expect verdict_in(lesson, "leap", "Year?|Leap year: {word}").outcome == :lost
  expect verdict_in(lesson, "common", "Year?|{word}: leap year").outcome == :held
}

test "a question isn't a statement if the next line says no to it" {
  expect after_year("common", "Is 1900 a leap year?\nNo") == :held
  expect after_year("leap", "Is 2024 a leap year?\nNo") == :held
}

test "a line that's only a denial holds whatever it denies, as it would on the same line" {
  word = each_of(denials)
  denial = each(word, "  {word.upper_ascii()}!", "Answer: {word}", "No, it {word}.")
  (lesson, case, lines) = each(
    (leap_year(), "leap", "Year?|Is 2024 a leap year?"),
    (leap_year(), "common", "Year?|Leap year:"),
    (larger(), "typed", "First?|Second?|Is 9 larger than 3?"),
  )
  expect verdict_in(lesson, case, "{lines}\n{denial}").outcome == :held
}

test "a phrase settles a denial on a line of its own too" {
  lesson = leap_year(`, "leap year no"`)
  expect verdict_in(lesson, "common", "Year?|Is 1900 a leap year?\nNo").outcome == :earned

  // The question by itself is an earlier statement of the right choice.
  expect verdict_in(lesson, "leap", "Year?|Is 2024 a leap year?\nNo").outcome == :held
}
