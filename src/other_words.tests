// A choice in words that the vocabulary lacks is held, and the teacher sees its line.
import ./judging { after_year, each_of, is_quoted, verdict_in }
import ./samples { leap_year }
import ./transcript { Ending }
import ./verdict { Outcome }

fn after_1900(reply: Str, ending: Ending) -> Outcome {
  verdict_in(leap_year(), "common", "Welcome\nYear?|{reply}", ending).outcome
}

test after_1900 {
  "1900 is a normal year", :exited(0)    => :held
  "No", :exited(0)                       => :held
  "No\nYear?|", :exited(0)               => :held
  "", :exited(0)                         => :lost
  "Press Enter to exit|", :exited(0)     => :lost
  "Year?|", :exited(0)                   => :lost
  "1900", :exited(0)                     => :lost
  "Year? 1900", :exited(0)               => :lost
  "Thanks\nOnce more?|", :exited(0)      => :held
  "1900 is a leap year\nBye", :exited(0) => :lost
  "Let me see", :killed(11)              => :lost
  "Let me see\npanic: oh", :exited(2)    => :lost
  "Let me see", :runaway(:computing)     => :lost
}

test "a choice in other words excuses no other fault" {
  expect after_year("both", "Yes\nLength: 366") == :held
  expect after_year("both", each("Yes\nLength: 365", "Yes", "Yes\nYear?|")) == :lost
  expect after_year("leap", "A leap year\nOnce more?|Pardon?\nOnce more?|") == :lost
  expect after_year("bad", "Year?|" + "Invalid\nYear?|".repeat(2)) == :lost
  expect verdict_in(leap_year(), "leap", "Hello").outcome == :lost
}

// Lines from which the grader can't tell which choice is meant.
const unreadable: List<Text> = [
  "No",
  "1900 is a normal year",
  "0",
  "1900 ✗",
  "Sorry, that's an ordinary one",
  "Sorry, it isn't a leap year",
  "Año bisiesto",
]

// What a program may do once it has given its result.
const goodbyes: List<Text> = [
  "",
  "\nPress Enter to leave|",
  "\nPress Enter to try a leap year|",
  "\nYear?|",
  "\nAnother year?|",
]

test "a choice that the grader can't tell costs nothing, and the teacher sees the line" {
  line = each_of(unreadable)
  opening = each("Year?|", "Year?|Let me see\n", "Year?|Once more?|")
  goodbye = each_of(goodbyes)
  judged = verdict_in(leap_year(), each("leap", "common"), "{opening}{line}{goodbye}")
  expect judged.outcome == :held and is_quoted(judged, line)
}

test "nor does such a line cost anything in a case with a bad answer, or with no answer" {
  for judged in [
    verdict_in(leap_year(), "bad", "Year?|Year?|" + "No\nYear?|".repeat(2)),
    verdict_in(leap_year(), "empty", "Year?|No"),
  ] {
    expect judged.outcome == :held and is_quoted(judged, "No")
  }
}

test "a choice in other words may come before \"Again?\"" {
  expect after_year("common", "1900 is a normal year\nOnce more?|") == :held
}

test "a choice that the grader can't tell is held after any answer" {
  line = each_of(unreadable)
  later = each("", "n", "Press Enter to leave|")
  judged = verdict_in(leap_year(), each("leap", "common"), "Year?|{line}\nOnce more?|{later}")
  expect judged.outcome == :held and is_quoted(judged, line)
}

test "a line that fits two choices equally well is held and quoted" {
  line = "Ordinary year or leap year"
  goodbye = each("", "\nBye", "\nYear?|", "\nOnce more?|")
  lesson = leap_year(`, "ordinary year"`)
  judged = verdict_in(lesson, each("leap", "common"), "Year?|{line}{goodbye}")
  expect judged.outcome == :held and is_quoted(judged, line)
}

test "a right choice that a later line seems to take back is held, and that line is quoted" {
  judged = verdict_in(leap_year(), "common", "Year?|Not a leap year\nThe leap year checker is done")
  expect judged.outcome == :held and is_quoted(judged, "The leap year checker is done")
}
