import ./samples { play, tip }

fn typed_in(name: Str, script: Str) -> Text {
  play(tip(), name, script).events
    .filter_map(event => match event {
      :answer(answer) => answer.text
      :enter(..) => "Enter"
      :end_of_input(_) => "^D"
      else => none
    })
    .join(" ")
}

test typed_in {
  "round numbers", "Bill?|Tip %?|People?|"                 => "80 15 4"
  "cents", "Hi!\nGuests:|Cost of the meal\n> |Gratuity?|"  => "3 47.50 18"
  "round numbers", "Press Enter to begin|Bill?|"           => "Enter 80"
  "a word for the bill", "Bill?|Invalid. Try again:|Tip?|" => "lots 80 15"
  "nobody to pay", "Bill?|People?|Oops\nBill?|People?|"    => "80 0 80 4"
  "input ends early", "Bill?|Tip?|People?||"               => "80 ^D ^D ^D"
  "round numbers", "Tip on the bill?|People?|"             => ""
}

fn ending_of(name: Str, script: Str) -> Ending { play(tip(), name, script).ending }

test ending_of {
  "cents", "Bill?|Tip on the bill? |" => :unclear_prompt("Tip on the bill?", ["bill", "percent"])
  "cents", "Tip calculator\nName?|"   => :unclear_prompt("Name?", [])
  "cents", "|"                        => :unclear_prompt("", [])
  "cents", "Bill?|No.\nBill?|"        => :out_of_answers("bill", true)
  "cents", "Bill?|Extra cost?|"       => :out_of_answers("bill", false)
}

test "a program that never stops asking is stopped" {
  expect ending_of("input ends early", "Tip?|".repeat(200)) == :runaway(:asking_past_end)
  expect ending_of("cents", "Press any key|".repeat(200)) == :runaway(:pausing)
  expect ending_of("nobody to pay", "People?|".repeat(200)) == :out_of_answers("people", true)
}

test "the transcript tells output, prompts and echo apart" {
  expect play(tip(), "round numbers", "Hello\n\nBill?\n> |Bye\n").events == [
    :output("Hello"),
    :prompt("Bill?"),
    :prompt(">"),
    :answer(Answer { value: "bill", text: "80", is_bad: false, question: "Bill?" }),
    :echo("80"),
    :output("Bye"),
  ]
}
