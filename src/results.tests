import ./conversation { Conversation, Reply }
import ./exercise { Exercise }
import ./samples { case_named, largest, play, tip }
import ./statements { statements_in }

fn found(lesson: Exercise, case: Str, name: Str, script: Str, is_only: Bool) -> Text {
  stated = statements_in(lesson, play(lesson, case, script).events)
  match find(stated, name, case_named(lesson, case).expected[name], is_only) {
    :right(_) => "right"
    :refused(_) => "refused"
    :wrong(_) => "wrong"
    :unsure(_) => "unsure"
    :unclear(_) => "unclear"
    :missing => "missing"
  }
}

// The tip should be 12, give or take a cent.
fn tip_in(reply: Str) -> Text { found(tip(), "round numbers", "tip", "Bill?|{reply}", false) }

test tip_in {
  "Tip: 12.01"                => "right"
  "Tip: 12.011"               => "wrong"
  "Tip: -12"                  => "wrong"
  "Tip: NaN"                  => "wrong"
  "Tip so far: 0\nTip: 12"    => "right"
  "Tip: 11\nTip: 12\nTip: 13" => "unsure"
  "Tip: 23\nEach: 12"         => "wrong"
  "Each: 12"                  => "unsure"
  "Extra: 12"                 => "unsure"
  "Extra: 13"                 => "missing"
}

test "a comparison in the line leaves a labeled result as it is" {
  expect tip_in(each("Tip: 12 is more than 10", "Tip: 12, no less than 10")) == "right"
  expect tip_in(each("Tip higher than usual: 12", "More than enough. Tip 12")) == "right"
  expect tip_in(each("Tip higher than: 12", "10 is less than the tip: 12")) == "unclear"
}

test "an exercise's only number needs no label" {
  expect found(tip(), "round numbers", "tip", "Bill?|12", true) == "right"
  expect found(tip(), "round numbers", "tip", "Bill?|13", true) == "wrong"
}

// The grader types 3 and then 9, which is also the right answer.
fn largest_in(reply: Str) -> Text {
  found(largest(), "two", "largest", "Number?|Number?|{reply}", true)
}

test "neither the terminal's echo nor the program's earns credit" {
  expect largest_in("") == "missing"
  expect largest_in(each("9", "You entered 9.0", "Number? 9")) == "unsure"
  expect largest_in("Finding the biggest of 3 and 9") == "unsure"
  expect largest_in("The biggest of 3 and 9 is 12") == "wrong"
  expect largest_in("The biggest of 3 and 9 is 9") == "right"
  expect largest_in("The biggest is 9") == "right"
}

test "a result may be one of several choices" {
  expect found(largest(), "kind", "kind", "Number?|1 is not prime", true) == "right"
  expect found(largest(), "kind", "kind", "Number?|1 is prime", true) == "wrong"
  expect found(largest(), "kind", "kind", "Number?|Maybe 5", true) == "missing"
}

test "an echo earns nothing, even if it's redrawn under the result's own label" {
  lesson = largest()
  case = case_named(lesson, "two")
  var talk = Conversation.new("ann")
  for _ in 0..2 {
    _ = talk.respond(lesson, case, Reply { output: concat(["\nNumber? "]) })
  }

  // A line editor's echo comes before Enter, after it, or both.
  shown = "\rLargest: 9"
  cut = each(0..=shown.size)
  reply = Reply.split(concat([shown[..cut]]), concat([shown[cut..], "\r\nBye"]), true)
  events = talk.finish(reply, :exited(0)).events
  expect events.last_items(2) == [:echo("Largest: 9"), :output("Bye")]
  expect find(statements_in(lesson, events), "largest", case.expected["largest"], true) is :missing
}
