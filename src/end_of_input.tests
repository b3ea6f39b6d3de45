// At the end of input a program has to end, and give no result that the case doesn't expect.
import ./judging { after_year, each_amount, verdict_in }
import ./samples { tip }
import ./transcript { Ending }
import ./verdict { Outcome }

// The input ends in place of the percentage.
fn after_end(reply: Str, ending: Ending) -> Outcome {
  verdict_in(tip(), "input ends early", "Bill?|Tip rate?|{reply}", ending).outcome
}

test after_end {
  "", :exited(0)                                => :earned
  "People?|Goodbye", :exited(1)                 => :earned
  "Traceback (most recent call last):\nEOFError", :exited(1) => :lost
  "People?|Tip 0", :exited(0)                   => :lost
  "No input, so I'll use 10\nTip 8", :exited(0) => :held
  "Tip rate?|".repeat(200), :exited(0)          => :lost
}

test "a result with no label, or in other words, isn't overlooked where there should be none" {
  expect after_end("People?|You owe 20.00", :exited(0)) == :held

  rounds = "0 is a normal year\nYear?|" + "A leap year\nYear?|".repeat(2)
  expect after_year("bad", rounds) == :held
}

test "no number that's printed after the end of input earns that case, however it's labeled" {
  expect after_end(each("", "People?|") + each_amount() + each("", "\nBye"), :exited(0)) != :earned
}

test "a goodbye or a complaint after the end of input does earn it" {
  expect after_end(each("Bye", "Error 1: no input", "People (1-9)?|"), :exited(0)) == :earned
}
