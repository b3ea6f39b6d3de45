// The notes on an expected result, and on a number that only lacks a space.
import ./judging { questions, verdict_in }
import ./samples { play, tip }
import ./verdict { judge }

test "a note points at the line that was wrong" {
  record = play(tip(), "round numbers", questions + "Tip 12\nEach 24")
  note = judge(tip(), tip().cases[0], record).notes[1]
  expect note.text == "share should be 23, not 24"
  expect note.at is some(at) and record.events[at] == :output("Each 24")
}

test "a number that runs into the word before it isn't read by its decimals alone" {
  script = questions + "Tip is8.55\nEach: R18.68"
  expect verdict_in(tip(), "cents", script).outcome == :earned
}

test "a right number is never lost for what it runs into, and a wrong one never earns" {
  label = each("Tip is", "Tip: R", "Tip:-", "Tip is :-", "Tip-")
  (case, right, wrong, share) = each(
    ("round numbers", "12", "0.12", "23"),
    ("round numbers", "12.00", "112", "23"),
    ("cents", "8.55", "18.55", "18.68"),
  )
  expect verdict_in(tip(), case, "{questions}{label}{right}\nEach {share}").outcome != :lost
  expect verdict_in(tip(), case, "{questions}{label}{wrong}\nEach {share}").outcome == :lost
}
