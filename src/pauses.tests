// A prompt that got only Enter may have wanted a value, and then it excuses what came after it.
import ./judging { after_questions, each_of, is_quoted, verdict_in }
import ./samples { tip }
import ./transcript { Ending }
import ./verdict { Outcome }

fn after_tied_pause(reply: Str, ending: Ending) -> Outcome {
  after_questions("Press Enter to get the tip on your bill|{reply}", ending)
}

test after_tied_pause {
  "Tip 12\nEach 23", :exited(0)                    => :earned
  "Tip 0\nEach 20", :exited(0)                     => :held
  "Traceback (most recent call last):", :exited(1) => :held
  "", :runaway(:computing)                         => :held
  "Press Enter to get the tip on your bill|".repeat(200), :exited(0) => :held
}

test "a pause that fits only one value excuses nothing" {
  expect after_questions("Press Enter to get the tip|Tip 0\nEach 20", :exited(0)) == :lost
}

test "a question in unknown words costs nothing, even if it says to press Enter" {
  script = "Type the amount and press Enter: |Traceback (most recent call last):"
  expect verdict_in(tip(), "round numbers", script, :exited(1)).outcome == :held
}

// Prompts that want a value, though they mention Enter.
const questions_with_enter: List<Text> = [
  "Type the amount and press Enter:",
  "Amount, then hit return",
  "Amount (press Enter to quit):",
  "Amount? Press Enter to skip",
  "Type the amount. Press Enter to confirm.",
  "Press Enter after typing the amount",
  "Press Enter to skip, or give an amount",
  "Number of poeple, then press Enter",
]

test "whatever comes of Enter at a prompt that may want a value, the teacher sees that prompt" {
  question = each_of(questions_with_enter)
  rest = each("", "Tip 0\nEach 0", "Traceback (most recent call last):", "{question}|".repeat(101))
  judged = verdict_in(tip(), "round numbers", "{question}|{rest}", :exited(1))
  expect judged.outcome == :held and is_quoted(judged, question)
}

test "a plain pause excuses nothing, and no prompt excuses what was already wrong" {
  pause = each("Press Enter", "Hi! Please hit return to go on", "All done, so hit any key.")
  expect after_questions("{pause}|Tip 0\nEach 20", :exited(0)) == :lost

  question = each_of(questions_with_enter)
  expect after_questions("Tip 0\nEach 20\n{question}|", :exited(0)) == :lost
  expect after_questions("Tip 12\nEach 23\n{question}|", :exited(0)) == :earned
}
