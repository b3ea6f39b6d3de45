import ./judging { after_questions, after_year, questions, verdict_in }
import ./samples { larger, leap_year, play, tip }

test after_questions {
  "Tip 12\nEach 23", :exited(0)            => :earned
  "Tip 12\nEach 23", :exited(1)            => :earned
  "Tip 12\nEach 24", :exited(0)            => :lost
  "Tip 12", :exited(0)                     => :lost
  "Tip 12\nYou owe 23", :exited(0)         => :held
  "Tip 13\nYou owe 23", :exited(0)         => :lost
  "Tip 12\nEach 23", :runaway(:computing)  => :lost
  "Tip 12\nEach 23", :killed(11)           => :lost
  "Tip 12\nEach 23", :exited(139)          => :lost
  "Tip 12\nEach 23\npanic: oh", :exited(2) => :lost
  "Tip 13\nTip on the bill?|", :exited(0)  => :held
  "", :not_graded("no python3")            => :held
}

test "a note points at the line that was wrong" {
  record = play(tip(), "round numbers", questions + "Tip 12\nEach 24")
  note = judge(tip(), tip().cases[0], record).notes[1]
  expect note.text == "share should be 23, not 24"
  expect note.at is some(at) and record.events[at] == :output("Each 24")
}

// The first answer for the number of people is 0.
fn after_nobody(reply: Str) -> Outcome {
  verdict_in(tip(), "nobody to pay", questions + reply).outcome
}

test after_nobody {
  "People?|Tip 12"                       => :earned
  "Each must be 1 or more\nTry again:|Tip 12" => :earned
  "Oops\nBill?|Tip rate?|People?|Tip 12" => :earned
  "Sorry, I can't do that"               => :earned
  "Tip 12\nEach Infinity"                => :lost
  ""                                     => :lost
  "People?|People?|People?|"             => :lost
  "Nope"                                 => :held
  "Invalid, so I'll use 1\nEach 92"      => :held
  "Invalid, so I'll use 1\nYou owe 92"   => :held
  "Each 0\nPeople?|Each 23"              => :held
}

test "the teacher may insist on asking again" {
  strict = samples.tip_with(`"must_ask_again": true`)
  expect verdict_in(strict, "nobody to pay", questions + "Invalid").outcome == :lost
  expect verdict_in(strict, "nobody to pay", questions + "Invalid\nPeople?|").outcome == :earned
}

test "a program that asks nothing and prints nothing passes no case" {
  for case in tip().cases { expect verdict_in(tip(), case.name, "").outcome == :lost }
}

// The input ends in place of the percentage.
fn after_end(reply: Str, ending: Ending) -> Outcome {
  verdict_in(tip(), "input ends early", "Bill?|Tip rate?|{reply}", ending).outcome
}

test after_end {
  "", :exited(0)                                => :earned
  "People?|Goodbye", :exited(1)                 => :earned
  "Traceback (most recent call last):\nEOFError", :exited(1) => :lost
  "People?|Tip 0", :exited(0)                   => :lost
  "No input, so I'll use 10\nTip 8", :exited(0) => :held
  "Tip rate?|".repeat(200), :exited(0)          => :lost
}

test "a program may start another round, but not turn down a valid answer" {
  expect after_questions("Tip 12\nEach 23\nNext bill:|", :exited(0)) == :earned
  expect after_questions("Tip 12\nEach 24\nBill?|", :exited(0)) == :lost
  expect after_questions("People?|", :exited(0)) == :lost
  expect after_questions("Cost of parking?|", :exited(0)) == :held
}

table Question | wordings: [Str; 2] {
  bill         | ["What's the bill?", "Meal cost: $"]
  percent      | ["Tip percentage\n> ", "Gratuity (%):"]
  people       | ["How many of you?", "Size of the party:"]
}

test "every wording, in every order, earns the same" {
  order = [each(Question.all), each(Question.all), each(Question.all)]
  if Set.of(order).size < 3 { return }
  script = order.map(question => "{question.wordings[each(0..2)]}|").join("")
  record = play(tip(), "cents", script + "Each pays 18.68\nTip 8.55")
  typed =
    record.events.filter_map(event => if event is :answer(answer) { answer.value } else { none })
  expect typed.join(" ") == order.map(question => question.name).join(" ")
  expect judge(tip(), tip().cases[1], record).outcome == :earned
}

test "a menu that's shown again isn't a result for the bad answer" {
  round = "Bill?|Most people tip 20%\nTip rate?|People?|"
  expect verdict_in(tip(), "nobody to pay", "{round}Start over\n{round}Tip 12").outcome == :earned
}

const pieces: List<Text> = [
  "Bill?|",
  "Tip rate?|",
  "People?|",
  "Again?|",
  "Press Enter to go on|",
  "|",
  "\n",
  "\r",
  " ",
  "Tip",
  "Each",
  "invalid",
  "of",
  " and ",
  ", ",
  ".",
  ":",
  "-",
  "€",
  "%",
  "=",
  "n_",
  "e",
  "nan",
  "80",
  "15",
  "4",
  "12",
  "000",
  "\u{1b}[",
  "\u{8}",
]

// A panic over one student's output would leave the whole class without marks.
test "any conversation can be judged, and every note has a line to go with" (picks: List<u8>) {
  script = each("", questions) + picks.map(pick => pieces[Int(pick) % pieces.size]).join("")
  lesson = tip()
  for case in lesson.cases {
    record = play(lesson, case.name, script)
    for note in judge(lesson, case, record).notes {
      if note.at is some(at) { expect record.events[at] is not :echo(_) }
    }
  }
}

test "an unclear line is still a result, where there should be none or before another round" {
  expect after_year(each("bad", "ended"), "It isn't a leap year") == :lost
  expect after_year("bad", "Year?|" + "It isn't a leap year\nYear?|".repeat(2)) == :earned
}

test "a hint in the next prompt isn't a refusal of the bad answer before it" {
  script = "Bill?|Tip (must be a number):|People?|Tip 0\nEach 0"
  expect verdict_in(tip(), "a word for the bill", script).outcome == :held
}

test "the shell's own error is a crash, and not a refusal of a bad answer" {
  error = `./ann.sh: line 3: (b+t)/n: division by 0 (error token is "n")`
  expect verdict_in(tip(), "nobody to pay", questions + error, :exited(1)).outcome == :lost
}

// What bash and dash print of a script's mistakes. A name or a line's number may look like a
// result.
fn each_shell_error() -> Text {
  script = each("./leap year.sh", "main.sh", "./run", "/class/./run")
  place = each("line 18", "18")
  problem = each("soon: syntax error", "bad substitution", "calc: command not found")
  "{script}: {place}: {problem}"
}

test "nothing that the shell says of a script earns its case" {
  error = each_shell_error() + each("", "\nBye")
  code = each(0, 1)
  expect verdict_in(leap_year(), "bad", "Year?|{error}", :exited(code)).outcome != :earned
  expect verdict_in(leap_year(), "bad", "Year?|{error}\nWell?|", :exited(code)).outcome != :earned
  expect verdict_in(leap_year(), "leap", "Year?|{error}", :exited(code)).outcome != :earned
  expect verdict_in(larger(), "doubled", "First?|Second?|{error}", :exited(code)).outcome != :earned
}

test "a script has crashed only if the shell's error is its last word, and it fails" {
  error = each_shell_error()
  expect verdict_in(leap_year(), "bad", "Year?|{error}", :exited(1)).outcome == :lost
  expect verdict_in(leap_year(), "bad", "Year?|{error}\nInvalid", :exited(1)).outcome == :earned
  expect after_year("bad", "{error}\nYear?|A leap year") == :earned
}

test "a result with no label, or in other words, isn't overlooked where there should be none" {
  expect after_end("People?|You owe 20.00", :exited(0)) == :held

  rounds = "0 is a normal year\nYear?|" + "A leap year\nYear?|".repeat(2)
  expect after_year("bad", rounds) == :held
}

// Ways to state a number: labeled, unlabeled, under two labels, and equal to what was typed.
fn each_amount() -> Text {
  each("Tip: <n>", "You owe <n>", "<n>", "Each one's total: <n>").replace("<n>", each("20", "80"))
}

test "no number that's printed after the end of input earns that case, however it's labeled" {
  expect after_end(each("", "People?|") + each_amount() + each("", "\nBye"), :exited(0)) != :earned
}

test "a goodbye or a complaint after the end of input does earn it" {
  expect after_end(each("Bye", "Error 1: no input", "People (1-9)?|"), :exited(0)) == :earned
}

// The program asks again after every answer, and gives a plain result for each valid one.
fn in_rounds(reply: Str) -> (Outcome, Outcome) {
  years = "{reply}\nYear?|" + "A leap year\nYear?|".repeat(2)
  bills = "Bill?|{reply}\nBill?|" + "Tip 12\nBill?|".repeat(2)
  (after_year("bad", years), verdict_in(tip(), "a word for the bill", bills).outcome)
}

test "going round again isn't a refusal, whatever the result for the bad answer looked like" {
  expect in_rounds(each_amount()) == (:held, :held)
  expect in_rounds(each("No", "A normal year")).0 == :held
}

test "a program that goes round may still refuse, by a complaint or without a word" {
  expect in_rounds(each("", "It must be from 1 to 9999")) == (:earned, :earned)
  expect in_rounds("Nope").1 == :earned
  expect after_year("bad", "Pick from 1 to 9999\nYear?|A leap year") == :earned
}

test "a number that runs into the word before it isn't read by its decimals alone" {
  script = questions + "Tip is8.55\nEach: R18.68"
  expect verdict_in(tip(), "cents", script).outcome == :earned
}

test "a right number is never lost for what it runs into, and a wrong one never earns" {
  label = each("Tip is", "Tip: R", "Tip:-", "Tip is :-", "Tip-")
  (case, right, wrong, share) = each(
    ("round numbers", "12", "0.12", "23"),
    ("round numbers", "12.00", "112", "23"),
    ("cents", "8.55", "18.55", "18.68"),
  )
  expect verdict_in(tip(), case, "{questions}{label}{right}\nEach {share}").outcome != :lost
  expect verdict_in(tip(), case, "{questions}{label}{wrong}\nEach {share}").outcome == :lost
}

test "\"at least\" turns a bad answer down" {
  expect after_nobody("You need at least 1 person to share with") == :earned
}

test "an earlier line doesn't excuse asking again after a valid answer" {
  expect after_year("common", "A normal year\nOnce more?|Once more?|") == :lost
  expect after_year("bad", "Invalid\nYear?|Year?|Year?|") == :lost
}
