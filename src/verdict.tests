import ./samples { case_named, play, tip }

fn verdict_in(lesson: Exercise, case: Str, script: Str, ending: Ending = :exited(0)) -> Verdict {
  judge(lesson, case_named(lesson, case), play(lesson, case, script, ending))
}

const questions = "Bill?|Tip rate?|People?|"

fn after_questions(reply: Str, ending: Ending) -> Outcome {
  verdict_in(tip(), "round numbers", questions + reply, ending).outcome
}

test after_questions {
  "Tip 12\nEach 23", :exited(0)            => :earned
  "Tip 12\nEach 23", :exited(1)            => :earned
  "Tip 12\nEach 24", :exited(0)            => :lost
  "Tip 12", :exited(0)                     => :lost
  "Tip 12\nYou owe 23", :exited(0)         => :held
  "Tip 13\nYou owe 23", :exited(0)         => :lost
  "Tip 12\nEach 23", :runaway(:computing)  => :lost
  "Tip 12\nEach 23", :killed(11)           => :lost
  "Tip 12\nEach 23", :exited(139)          => :lost
  "Tip 12\nEach 23\npanic: oh", :exited(2) => :lost
  "Tip 13\nTip on the bill?|", :exited(0)  => :held
  "", :not_graded("no python3")            => :held
}

test "a note points at the line that was wrong" {
  record = play(tip(), "round numbers", questions + "Tip 12\nEach 24")
  note = judge(tip(), tip().cases[0], record).notes[1]
  expect note.text == "share should be 23, not 24"
  expect note.at is some(at) and record.events[at] == :output("Each 24")
}
