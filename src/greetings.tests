// A greeting or a goodbye may name the exercise, but states none of its choices.
import ./judging { after_year, is_quoted, verdict_in }
import ./samples { leap_year }
import ./verdict { Outcome }

const farewell = "Thanks for using the leap year checker"

test "a goodbye that names a choice doesn't state it" {
  expect after_year("leap", "2024 is not a leap year\n{farewell}") == :lost
  expect after_year("common", "1900 is not a leap year\n{farewell}") == :earned
  expect after_year("ended", farewell) == :earned
}

// A greeting that has the phrase of either choice.
fn each_greeting() -> Text {
  opening = each("Thanks", "THANK YOU", "Welcome", "Goodbye,", "Good-bye", "Ok, bye")
  "{opening} from check.py, the {each("leap year", "not a leap year")} checker"
}

test "a greeting changes no mark, before a choice or after it" {
  greeting = each_greeting()
  (case, outcome) = each(("leap", Outcome.earned), ("common", Outcome.lost))
  plain = greeting.replace("not a ", "")
  for reply in [
    "{greeting}\nA leap year",
    "A leap year\n{greeting}",
    "A leap year\n{greeting}\nYear?|",
    "{plain}! A leap year",
    "{plain}. A leap year",
    "A leap year, {plain}",
  ] {
    expect after_year(case, reply) == outcome
  }

  expect after_year("ended", greeting) == :earned
  expect after_year("bad", "Invalid\n{greeting}") == :earned
}

test "a greeting may be a choice in other words, or a refusal, so the teacher sees it" {
  greeting = each_greeting()
  judged = verdict_in(leap_year(), each("leap", "common", "bad"), "Year?|{greeting}")
  expect judged.outcome == :held and is_quoted(judged, greeting)
}

test "a goodbye doesn't hide a choice in other words from the teacher" {
  judged = verdict_in(leap_year(), "common", "Year?|A normal year\n{each_greeting()}")
  expect judged.outcome == :held and is_quoted(judged, "A normal year")
}

test "a greeting ends with its line, joins no words, and still denies" {
  expect verdict_in(leap_year(`, "no"`), "common", "Year?|Thanks\nNo").outcome == :earned
  expect after_year("leap", "What a leap, thanks. Year over") == :held
  expect after_year("leap", "Leap year? Thanks for asking, but no") == :held
}

test "a word that the choices use begins no greeting, though the others still do" {
  word = each("thanks", "thank you", "welcome", "goodbye")
  lesson = leap_year(`, "` + word + ` commoner"`)
  expect verdict_in(lesson, "common", "Year?|{word}, commoner").outcome == :earned
  expect verdict_in(lesson, "leap", "Year?|{word}, it's a leap year").outcome == :earned
  expect verdict_in(lesson, "leap", "Year?|Bye, leap year fans").outcome == :held
}
