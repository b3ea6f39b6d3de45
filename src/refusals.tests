// A complaint may turn a valid answer down, so a result in its line can't simply earn.
import ./exercise { Case }
import ./judging {
  after_3_and_9, after_questions, after_year, compared, is_quoted, questions, verdict_in,
}
import ./samples { case_named, larger, leap_year, play, tip }
import ./verdict { Outcome, judge }

test "a refusal of a valid answer isn't its result" {
  expect compared("doubled", "Invalid: it must be at least 18\nSecond?|").outcome == :held
  expect after_year("leap", "Invalid leap year\nYear?|") == :held
}

// Words that turn an answer down, and go on to a number or a choice.
fn each_complaint() -> Text {
  each("Invalid", "ERROR:", "Oops,", "It must be", "Sorry, that's a bad", "Try again with")
}

// What a program may do once it has turned an answer down.
fn each_next_step(question: Str) -> Text { each("", "\nBye", "\n{question}|") }

test "no complaint earns the number or the choice in it, and the teacher sees its line" {
  (lesson, case, opening, said, question) = each(
    (larger(), "doubled", "First?|Second?|", "18", "Second?"),
    (larger(), "doubled", "First?|Second?|", "largest 18", "Second?"),
    (larger(), "typed", "First?|Second?|", "largest: 9", "First?"),
    (leap_year(), "leap", "Year?|", "leap year", "Year?"),
  )
  line = each("{each_complaint()} {said}", "{said} (wrong input)")
  judged = verdict_in(lesson, case, opening + line + each_next_step(question))
  expect judged.outcome == :held and is_quoted(judged, line)
}

test "a complaint with a wrong answer in it still loses" {
  expect compared("doubled", "{each_complaint()} 17{each_next_step("Second?")}").outcome == :lost
  expect after_year("common", "{each_complaint()} leap year{each_next_step("Year?")}") == :lost
}

test "a refusal may take two lines, but a labeled result stands by itself" {
  complaint = each("Invalid input.", "Error:")
  expect compared("doubled", "{complaint}\n18{each_next_step("Second?")}").outcome == :held
  expect compared("doubled", "{complaint}\nStart from 18").outcome == :held
  expect compared("doubled", "{complaint}\nLargest: 18").outcome == :earned
  expect after_year("leap", "{complaint}\nA leap year") == :earned
}

test "a complaint of the teacher's counts too" {
  lesson = samples.tip_with(`"complaints": ["too much"]`)
  script = "{questions}Too much, the top tip is 12\nEach 23"
  expect verdict_in(lesson, "round numbers", script).outcome == :held
}

test "refusing a valid answer isn't another round, in a case that expects no result" {
  line = "{each_complaint()} leap year"
  judged = verdict_in(leap_year(), "bad", "Year?|Not a number\nYear?|" + "{line}\nYear?|".repeat(2))
  expect judged.outcome == :held and is_quoted(judged, line)
}

test "a refusal excuses no other fault" {
  expect after_questions("The tip must be under 12\nTip rate?|", :exited(0)) == :lost

  script = "Year?|" + "Invalid leap year\nYear?|".repeat(3)
  lesson = leap_year()
  case = Case { ..case_named(lesson, "bad"), expected: case_named(lesson, "leap").expected }
  expect judge(lesson, case, play(lesson, "bad", script)).outcome == :lost
}

test "\"sorry\" alone spoils only a number that has no label" {
  next_step = each_next_step("First?")
  expect compared("doubled", "Sorry, the largest is 18{next_step}").outcome == :earned
  expect compared("doubled", "Sorry, I start from 18{next_step}").outcome == :held
}

// These are among the phrases for a common year.
fn with_invalid_years(reply: Str) -> Outcome {
  verdict_in(
    leap_year(`, "invalid leap year", "valid common year"`),
    "common",
    "Year?|{reply}",
  ).outcome
}

test with_invalid_years {
  "Invalid leap year"                          => :earned
  "Invalid leap year\nYear?|"                  => :earned
  "Sorry, invalid leap year"                   => :earned
  "That is a valid common year"                => :earned
  "Invalid leap year, as 100 makes it invalid" => :earned
  "Error: invalid leap year"                   => :held
  "Invalid input, so not a leap year"          => :held
  "Not a number, so not a leap year"           => :held
}

test "a number's own label makes no complaint, but another result's does" {
  lesson = samples.parsed(samples.tip_json().replace(`["tip", "gratuity"]`, `["error"]`))
  expect verdict_in(lesson, "round numbers", "{questions}Error: 12\nEach 23").outcome == :earned
  expect verdict_in(lesson, "round numbers", "{questions}Error: 12, each 23").outcome == :held
}

test "a result that reads like a complaint is still a result, before another round" {
  expect after_year("common", "Sorry, 1900 is not a leap year\nYear?|") == :earned
  expect after_questions("Sorry, the tip is 12 and each pays 23\nBill?|", :exited(0)) == :earned
  expect compared("doubled", each("18", "Sorry\n18") + "\nFirst?|").outcome == :earned

  backward = verdict_in(leap_year(), "leap", "Year?|Sorry, 2024 is not a leap year\nYear?|")
  expect backward.outcome == :lost and backward.notes[1].text == "kind should be leap, not common"
}

test "a complaint that may be a result is held" {
  expect after_questions("Sorry, that's 12 extra and 23 from you\nBill?|", :exited(0)) == :held
  expect compared("doubled", "Sorry, 18\nFirst?|").outcome == :held

  line = each("Sorry, it isn't a leap year", "Sorry, its length is 365")
  judged = verdict_in(leap_year(), "bad", "Year?|Invalid\nYear?|" + "{line}\nYear?|".repeat(2))
  expect judged.outcome == :held and is_quoted(judged, line)
}

test "turning down a valid answer still loses, even in words that fit a result" {
  expect after_questions("Sorry, the tip must be under 10\nTip rate?|", :exited(0)) == :lost
  expect after_3_and_9("Sorry, 9 is invalid\nSecond?|") == :lost

  refusal = each("Invalid input for the leap year test", "The length must be under 5")
  expect after_year("bad", "{refusal}\nYear?|".repeat(3)) == :lost
}

test "a least value is a complaint wherever \"must be\" is one" {
  layout = each(
    "Each needs <words> 1",
    "<words> 1 to share\nPeople?|Tip 12\nEach 23",
    "<words> 1, please:|Tip 12\nEach 23",
    "The tip: <words> 12\nEach 23",
  )
  script = questions + layout.replace("<words>", each("at least", "At Least"))
  usual = questions + layout.replace("<words>", "must be")
  for case in tip().cases {
    expect verdict_in(tip(), case.name, script).outcome
      == verdict_in(tip(), case.name, usual).outcome
  }
}
