// Stand-in students whose programs react to what's typed. They differ in their wording, the order
// of their questions and their habits, and none of that may change their marks.
import ./conversation { Conversation, Reply }
import ./exercise { Case, Exercise }
import ./judging { is_quoted, verdict_in }
import ./samples
import ./transcript { Ending }
import ./verdict { Outcome, judge }

// A program's terminal, with the grader at its keyboard.
type Terminal {
  lesson: Exercise,
  case: Case,
  talk: Conversation,
  echo: Text = "",
  output: Text = "",
  stopped: Ending? = none,
}

fn Terminal.print(edit self, line: Str) { @output.add("{line}\r\n") }

fn Terminal.reply(edit self) -> Reply {
  Reply {
    echo: replace(edit @echo, "").into_bytes(),
    output: replace(edit @output, "").into_bytes(),
  }
}

// Returns none at the end of input, or if the grader stops the program.
fn Terminal.ask(edit self, prompt: Str) -> Text? {
  @output.add(prompt)
  reply = @reply()
  match @talk.respond(@lesson, @case, reply) {
    :type_line(text) => {
      @echo = "{text}\r\n"
      return text
    }
    :end_input => {}
    :stop(ending) => @stopped = ending
  }

  none
}

table AtBadAnswer   | is_at_once: Bool {
  asks_again        | true
  starts_over       | true
  quits             | true
  starts_over_later | false
  quits_later       | false
}

type Afterward = ends | pauses | offers_more | goes_round

data Student { order: List<Text>, at_bad_answer: AtBadAnswer, afterward: Afterward }

// Returns the answers once they're all valid, or none if the program is to end. "number 1" and
// "number 2" are two questions for one value.
fn Student.ask_all(self, edit terminal: Terminal) -> Map<Text, F64>? {
  var answers = Map<Text, F64>(), at = 0
  loop {
    value = @order[at]
    typed = try terminal.ask("{value}? ")
    at += 1
    if typed.to_float() is some(number) and number > 0.0 { answers[value] = number }
    if answers.size == @order.size { return answers }
    if answers.size == at or (at < @order.size and not @at_bad_answer.is_at_once) { continue }

    terminal.print("That's invalid.")
    match @at_bad_answer {
      :asks_again => at -= 1
      :starts_over | :starts_over_later => {
        answers.clear()
        at = 0
      }
      :quits | :quits_later => return none
    }
  }
}

fn Student.run(self, edit terminal: Terminal, results: fn(Map<Text, F64>) -> Text) {
  loop {
    answers = @ask_all(edit terminal) else return
    terminal.print(results(answers))
    match @afterward {
      :ends => {}
      :pauses => _ = terminal.ask("Press Enter to leave")
      :offers_more => if terminal.ask("Once more? (y/n)") == "y" { continue }
      :goes_round => continue
    }

    return
  }
}

fn Student.outcomes(self, lesson: Exercise, results: fn(Map<Text, F64>) -> Text) -> List<Outcome> {
  lesson.cases.map(case => {
    var terminal = Terminal { lesson, case, talk: Conversation.new("ann") }
    @run(edit terminal, results)
    reply = terminal.reply()
    judge(lesson, case, terminal.talk.finish(reply, terminal.stopped else :exited(0))).outcome
  })
}

fn each_student(take order: List<Text>) -> Student {
  Student { order, at_bad_answer: each(AtBadAnswer.all), afterward: each(Afterward.all) }
}

// Four of the leap-year exercise's cases, with its choice as the only result. A bad year is
// followed by 1900 here, so that a student's next line has a denying word.
fn years(source: Str = samples.leap_year_json) -> Exercise {
  var lesson = samples.parsed(source.replace(`"answer": "2024"`, `"answer": "1900"`))
  lesson.results.retain((name, _) => name == "kind")
  lesson.cases.retain(case => case.name is "leap" | "common" | "bad" | "ended")
  lesson
}

fn Student.with_remark(self, remark: Str, is_right: Bool) -> List<Outcome> {
  @outcomes(years(), answers => {
    is_leap = (answers["year"] == 2024.0) == is_right
    "{remark}{answers["year"]} is {if is_leap { "" } else { "not " }}a leap year"
  })
}

test "\"sorry\" before a choice changes no marks, whether the choice is right or backward" {
  is_right = each(true, false)
  logic: Outcome = if is_right { :earned } else { :lost }
  expect each_student(["year"]).with_remark(each("", "Sorry, "), is_right)
    == [logic, logic, :earned, :earned]
}

test "any other complaint before a choice holds what it would have earned" {
  student = each_student(["year"])
  is_right = each(true, false)
  logic: Outcome = if is_right { :held } else { :lost }

  // Going round after such a line looks like turning down the valid answer.
  goes_round =
    student.afterward is :goes_round and student.at_bad_answer is not :quits | :quits_later
  checks: Outcome = if goes_round { :held } else { :earned }
  expect student.with_remark(each("Bad luck! ", "Oops: "), is_right)
    == [logic, logic, checks, :earned]
}

fn each_order(values: [Text]) -> List<Text> {
  var left = copy values, order = List<Text>()
  while not left.is_empty() { order.push(left.remove(each(0..left.size))) }
  order
}

// The tip exercise, with a case that has two bad answers and expects results after them.
fn tip() -> Exercise {
  both = `{"name": "both", "skill": "bad answers", "bad": {"bill": "lots", "percent": "-1"}, `
    + `"expect": {"tip": "12", "share": "23"}},`
  samples.parsed(samples.tip_json().replace(`"cases": [`, `"cases": [` + both))
}

fn tip_results(answers: Map<Text, F64>, error: F64) -> Text {
  gratuity = answers["bill"] * answers["percent"] / 100.0 + error
  share = (answers["bill"] + gratuity) / answers["people"]
  "Tip: {gratuity.to_fixed(2)}\r\nEach pays {share.to_fixed(2)}"
}

test "a right program earns every case, whatever its order and its habits" {
  student = each_student(each_order(["bill", "percent", "people"]))
  expect student.outcomes(tip(), answers => tip_results(answers, 0.0)) == List.filled(6, :earned)
}

test "wrong arithmetic costs the cases that check it, and no others" {
  student = each_student(each_order(["bill", "percent", "people"]))
  both: Outcome = if student.at_bad_answer is :quits | :quits_later { :earned } else { :lost }
  expect student.outcomes(tip(), answers => tip_results(answers, 1.0))
    == [both, :lost, :lost, :earned, :earned, :earned]
}

test "a choice in other words is held after a bad answer, whatever the order" {
  lesson = years(
    samples.leap_year_json
      .replace(`"again":`, `"era": { "words": ["era"], "answer": "1" }, "again":`)
      .replace(`"soon" }`, `"soon" }, "expect": { "kind": "common" }`)
  )
  student = Student {
    order: each_order(["year", "era"]),
    at_bad_answer: each(:asks_again, :starts_over, :starts_over_later),
    afterward: each(Afterward.all),
  }

  expect student.outcomes(lesson, _ => "It's a normal one") == [:held, :held, :held, :earned]
}

// One value is asked for twice, and the order of its answers matters.
const difference_json = `
  {
    "title": "Difference",
    "run": [{ "file": "*", "command": ["sh", "{file}"] }],
    "values": {
      "number": { "words": ["number"], "answer": "1" },
      "scale": { "words": ["scale"], "answer": "10" },
      "again": { "words": ["once more"], "answer": "n" }
    },
    "results": { "gap": { "words": ["gap"] } },
    "cases": [
      { "name": "number", "skill": "checks", "answers": { "number": ["9", "3"] },
        "bad": { "number": "x" }, "expect": { "gap": "60" } },
      { "name": "scale", "skill": "checks", "answers": { "number": ["9", "3"] },
        "bad": { "scale": "x" }, "expect": { "gap": "60" } }
    ]
  }
  `

test "a program that starts over, or goes round, gets a whole list of answers again" {
  lesson = samples.parsed(difference_json)
  round = "Number?|Number?|Scale?|"
  for (name, script) in [
    ("scale", "{round}Invalid\n{round}Gap: 60"),
    ("number", "Number?|Invalid\n" + "{round}Gap: 60\n".repeat(3)),
  ] {
    expect verdict_in(lesson, name, script).outcome == :earned
  }
}

fn gap_of(answers: Map<Text, F64>, error: F64) -> Text {
  "Gap: {(answers["number 1"] - answers["number 2"]) * answers["scale"] + error}"
}

fn each_subtracter() -> Student {
  var order: List<Text> = ["number 1", "number 2"]
  order.insert(each(0..=2), "scale")
  each_student(order)
}

test "no order or habit costs a right program a case with a list of answers" {
  student = each_subtracter()
  outcomes = student.outcomes(samples.parsed(difference_json), answers => gap_of(answers, 0.0))
  expect not outcomes.has(:lost)

  match student.at_bad_answer {
    :asks_again | :quits => expect outcomes == [:earned, :earned]

    // Its question for the second number looks like a repeat of the first.
    :quits_later => expect outcomes == [:held, :earned]

    // Starting over partway through the list gets it the rest of the list first.
    :starts_over | :starts_over_later => {}
  }
}

test "a wrong program earns no such case, and loses it unless it started over" {
  student = each_subtracter()
  outcomes = student.outcomes(samples.parsed(difference_json), answers => gap_of(answers, 1.0))
  match student.at_bad_answer {
    :asks_again => expect outcomes == [:lost, :lost]
    :starts_over | :starts_over_later => expect not outcomes.has(:earned)
    :quits => expect outcomes == [:earned, :earned]
    :quits_later => expect outcomes == [:held, :earned]
  }
}

test "subtracting backward doesn't earn by starting over partway through the list" {
  lesson = samples.parsed(difference_json)
  judged = verdict_in(lesson, "scale", "Number?|Scale?|Invalid\nNumber?|Scale?|Number?|Gap: 60")
  expect judged.outcome == :held and is_quoted(judged, "Gap: 60")
}

test "no order or habit lets a program that subtracts backward earn its result" {
  student = each_subtracter()
  outcomes = student.outcomes(samples.parsed(difference_json), answers => {
    "Gap: {(answers["number 2"] - answers["number 1"]) * answers["scale"]}"
  })

  // One that quits at the bad answer gives no result.
  expect not outcomes.has(:earned) or student.at_bad_answer is :quits | :quits_later
}

test "a result earns after whole lists, and is held partway through a repeat" {
  lesson = samples.parsed(difference_json.replace(`["9", "3"]`, `["9", "3", "1"]`))
  asked = each(1..=6)
  script = "Scale?|Invalid\nScale?|" + "Number?|".repeat(asked) + "Gap: 60"
  judged = verdict_in(lesson, "scale", script)
  expect judged.outcome == if asked is 4 | 5 { :held } else { :earned }
}
