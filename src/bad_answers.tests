// Asking again doesn't show that a program turned a bad answer down, if it also gave a result.
import ./judging { verdict_in }
import ./samples { factorial }
import ./transcript { Ending }
import ./verdict { Outcome }

fn after_minus_3(reply: Str) -> Outcome {
  verdict_in(factorial(), "bad", "Number?|{reply}").outcome
}

test after_minus_3 {
  "-3! = 1\nAnother number? (y/n)|"              => :held
  "Result: 1\nTry again?|"                       => :held
  "Give a number from 0 to 20\nNumber?|5! = 120" => :earned
  "Invalid: the minimum is 0\nNumber?|5! = 120"  => :earned
  "-3 gives 1\nNumber?|5 gives 120"              => :earned  // the limit that README.md gives
}

// Ways to give <n> for the bad answer, with no result's word.
fn each_result() -> Text {
  each(
    "-3! = <n>",
    "-3!=<n>",
    "Result: <n>",
    "You owe: $<n>",
    "THAT IS <n> in all",
    "<n>",
    " [<n>]",
  )
}

// How a program may ask again, and then end.
fn each_sequel() -> (Text, Ending) {
  each(
    ("Another number? (y/n)|", :exited(0)),
    ("Try again?|Bye", :exited(1)),
    ("Invalid numbers aside, another number?|", :exited(0)),
    ("Number?|Factorial: 120", :exited(0)),
    ("Number?|Factorial: 120\n".repeat(3), :exited(0)),
  )
}

test "any result for a bad answer is held and quoted, however the program goes on" (n: u8) {
  line = each_result().replace("<n>", each("{n}", "-{n}.5", "nan"))
  (sequel, ending) = each_sequel()
  judged = verdict_in(
    factorial(),
    "bad",
    "Number?|{line}\n{each("", "Done\n", "Round: 2\n")}{sequel}",
    ending,
  )
  expect judged.outcome == :held
  expect judged.notes.any(note => note.outcome is :held and note.text.contains(line.trim()))
}

test "the same line is no result beside a complaint, in a prompt, or if it was there before" {
  line = each_result().replace("<n>", "1")
  script = each(
    "Number?|{line}\nInvalid\nNumber?|",
    "Number?|Invalid\n{line}\nNumber?|",
    "Number?|{line} Number?|",
    "{line}\nNumber?|{line}\nNumber?|",
  )
  expect verdict_in(factorial(), "bad", "{script}Factorial: 120").outcome == :earned
}

test "nor is the bad answer itself" {
  bad = each("-3", "1000", "nan")
  line = each_result().replace("-3", bad).replace("<n>", bad)
  expect verdict_in(factorial(bad: bad), "bad", "Number?|{line}\nNumber?|Factorial: 120").outcome
    == :earned
}

test "nor is a number that's only mentioned" {
  line = each("Give a number from 0 to 20", "This 1 will do", "0 to 20", "0-20", "2 tries left")
  expect after_minus_3("{line}\nNumber?|Factorial: 120") == :earned
}

test "a result under a progress line is quoted too, if the program then ends" {
  judged = verdict_in(factorial(), "bad", "Number?|Calculating factorial(-3)...\nResult: 1\nBye")
  expect judged.notes.map(note => note.text)
    == [`did it turn this bad answer down? It said "Result: 1"`]
}
