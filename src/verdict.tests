// Tests of whole conversations. Those on one subject are in a file of its name, such as
// refusals.tests, and their helpers are in judging.tests.
import ./judging { after_questions, questions, verdict_in }
import ./samples { play, tip }

test after_questions {
  "Tip 12\nEach 23", :exited(0)            => :earned
  "Tip 12\nEach 23", :exited(1)            => :earned
  "Tip 12\nEach 24", :exited(0)            => :lost
  "Tip 12", :exited(0)                     => :lost
  "Tip 12\nYou owe 23", :exited(0)         => :held
  "Tip 13\nYou owe 23", :exited(0)         => :lost
  "Tip 12\nEach 23", :runaway(:computing)  => :lost
  "Tip 12\nEach 23", :killed(11)           => :lost
  "Tip 12\nEach 23", :exited(139)          => :lost
  "Tip 12\nEach 23\npanic: oh", :exited(2) => :lost
  "Tip 13\nTip on the bill?|", :exited(0)  => :held
  "", :not_graded("no python3")            => :held
}

test "a program that asks nothing and prints nothing passes no case" {
  for case in tip().cases { expect verdict_in(tip(), case.name, "").outcome == :lost }
}

table Question | wordings: [Str; 2] {
  bill         | ["What's the bill?", "Meal cost: $"]
  percent      | ["Tip percentage\n> ", "Gratuity (%):"]
  people       | ["How many of you?", "Size of the party:"]
}

test "every wording, in every order, earns the same" {
  order = [each(Question.all), each(Question.all), each(Question.all)]
  if Set.of(order).size < 3 { return }
  script = order.map(question => "{question.wordings[each(0..2)]}|").join("")
  record = play(tip(), "cents", script + "Each pays 18.68\nTip 8.55")
  typed =
    record.events.filter_map(event => if event is :answer(answer) { answer.value } else { none })
  expect typed.join(" ") == order.map(question => question.name).join(" ")
  expect judge(tip(), tip().cases[1], record).outcome == :earned
}

const pieces: List<Text> = [
  "Bill?|",
  "Tip rate?|",
  "People?|",
  "Again?|",
  "Press Enter to go on|",
  "|",
  "\n",
  "\r",
  " ",
  "Tip",
  "Each",
  "invalid",
  "of",
  " and ",
  ", ",
  ".",
  ":",
  "-",
  "€",
  "%",
  "=",
  "n_",
  "e",
  "nan",
  "80",
  "15",
  "4",
  "12",
  "000",
  "\u{1b}[",
  "\u{8}",
]

// A panic over one student's output would leave the whole class without marks.
test "any conversation can be judged, and every note has a line to go with" (picks: List<u8>) {
  script = each("", questions) + picks.map(pick => pieces[Int(pick) % pieces.size]).join("")
  lesson = tip()
  for case in lesson.cases {
    record = play(lesson, case.name, script)
    for note in judge(lesson, case, record).notes {
      if note.at is some(at) { expect record.events[at] is not :echo(_) }
    }
  }
}
