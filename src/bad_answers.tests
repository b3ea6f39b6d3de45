// A program turns a bad answer down by asking again, or by complaining and quitting, with no
// result.
import ./judging { after_year, each_amount, questions, verdict_in }
import ./samples { factorial, tip }
import ./transcript { Ending }
import ./verdict { Outcome }

// The first answer for the number of people is 0.
fn after_nobody(reply: Str) -> Outcome {
  verdict_in(tip(), "nobody to pay", questions + reply).outcome
}

test after_nobody {
  "People?|Tip 12"                       => :earned
  "Each must be 1 or more\nTry again:|Tip 12" => :earned
  "Oops\nBill?|Tip rate?|People?|Tip 12" => :earned
  "Sorry, I can't do that"               => :earned
  "Tip 12\nEach Infinity"                => :lost
  ""                                     => :lost
  "People?|People?|People?|"             => :lost
  "Nope"                                 => :held
  "Invalid, so I'll use 1\nEach 92"      => :held
  "Invalid, so I'll use 1\nYou owe 92"   => :held
  "Each 0\nPeople?|Each 23"              => :held
}

test "\"at least\" turns a bad answer down" {
  expect after_nobody("You need at least 1 person to share with") == :earned
}

test "the teacher may insist on asking again" {
  strict = samples.tip_with(`"must_ask_again": true`)
  expect verdict_in(strict, "nobody to pay", questions + "Invalid").outcome == :lost
  expect verdict_in(strict, "nobody to pay", questions + "Invalid\nPeople?|").outcome == :earned
}

test "a menu that's shown again isn't a result for the bad answer" {
  round = "Bill?|Most people tip 20%\nTip rate?|People?|"
  expect verdict_in(tip(), "nobody to pay", "{round}Start over\n{round}Tip 12").outcome == :earned
}

test "a hint in the next prompt isn't a refusal of the bad answer before it" {
  script = "Bill?|Tip (must be a number):|People?|Tip 0\nEach 0"
  expect verdict_in(tip(), "a word for the bill", script).outcome == :held
}

// The program asks again after every answer, and gives a plain result for each valid one.
fn in_rounds(reply: Str) -> (Outcome, Outcome) {
  years = "{reply}\nYear?|" + "A leap year\nYear?|".repeat(2)
  bills = "Bill?|{reply}\nBill?|" + "Tip 12\nBill?|".repeat(2)
  (after_year("bad", years), verdict_in(tip(), "a word for the bill", bills).outcome)
}

test "going round again isn't a refusal, whatever the result for the bad answer looked like" {
  expect in_rounds(each_amount()) == (:held, :held)
  expect in_rounds(each("No", "A normal year")).0 == :held
}

test "a program that goes round may still refuse, by a complaint or without a word" {
  expect in_rounds(each("", "It must be from 1 to 9999")) == (:earned, :earned)
  expect in_rounds("Nope").1 == :earned
  expect after_year("bad", "Pick from 1 to 9999\nYear?|A leap year") == :earned
}

// Asking again doesn't show that a program turned a bad answer down, if it also gave a result.
fn after_minus_3(reply: Str) -> Outcome {
  verdict_in(factorial(), "bad", "Number?|{reply}").outcome
}

test after_minus_3 {
  "-3! = 1\nAnother number? (y/n)|"              => :held
  "Result: 1\nTry again?|"                       => :held
  "Give a number from 0 to 20\nNumber?|5! = 120" => :earned
  "Invalid: the minimum is 0\nNumber?|5! = 120"  => :earned
  "-3 gives 1\nNumber?|5 gives 120"              => :earned  // the limit that README.md gives
}

// Ways to give <n> for the bad answer, with no result's word.
fn each_result() -> Text {
  each(
    "-3! = <n>",
    "-3!=<n>",
    "Result: <n>",
    "You owe: $<n>",
    "THAT IS <n> in all",
    "<n>",
    " [<n>]",
  )
}

// How a program may ask again, and then end.
fn each_way_to_ask_again() -> (Text, Ending) {
  each(
    ("Another number? (y/n)|", :exited(0)),
    ("Try again?|Bye", :exited(1)),
    ("Invalid numbers aside, another number?|", :exited(0)),
    ("Number?|Factorial: 120", :exited(0)),
    ("Number?|Factorial: 120\n".repeat(3), :exited(0)),
  )
}

test "any result for a bad answer is held and quoted, however the program goes on" (n: u8) {
  line = each_result().replace("<n>", each("{n}", "-{n}.5", "nan"))
  (asking, ending) = each_way_to_ask_again()
  judged = verdict_in(
    factorial(),
    "bad",
    "Number?|{line}\n{each("", "Done\n", "Round: 2\n")}{asking}",
    ending,
  )
  expect judged.outcome == :held
  expect judged.notes.any(note => note.outcome is :held and note.text.contains(line.trim()))
}

test "the same line is no result beside a complaint, in a prompt, or if it was there before" {
  line = each_result().replace("<n>", "1")
  script = each(
    "Number?|{line}\nInvalid\nNumber?|",
    "Number?|Invalid\n{line}\nNumber?|",
    "Number?|{line} Number?|",
    "{line}\nNumber?|{line}\nNumber?|",
  )
  expect verdict_in(factorial(), "bad", "{script}Factorial: 120").outcome == :earned
}

test "nor is the bad answer itself" {
  bad = each("-3", "1000", "nan")
  line = each_result().replace("-3", bad).replace("<n>", bad)
  expect verdict_in(factorial(bad: bad), "bad", "Number?|{line}\nNumber?|Factorial: 120").outcome
    == :earned
}

test "nor is a number that's only mentioned" {
  line = each("Give a number from 0 to 20", "This 1 will do", "0 to 20", "0-20", "2 tries left")
  expect after_minus_3("{line}\nNumber?|Factorial: 120") == :earned
}

test "a result under a progress line is quoted too, if the program then ends" {
  judged = verdict_in(factorial(), "bad", "Number?|Calculating factorial(-3)...\nResult: 1\nBye")
  expect judged.notes.map(note => note.text)
    == [`did it turn this bad answer down? It said "Result: 1"`]
}
