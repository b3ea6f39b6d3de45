// In "A is larger than B", only A can be the result, and only if the line doesn't deny it.
import ./judging { after_3_and_9, compared, denials, each_of, filled, is_quoted }

test after_3_and_9 {
  "9 is larger than 3"                         => :earned
  "3 is larger than 9"                         => :lost
  "3 is not larger than 9"                     => :held
  "Largest: 9"                                 => :earned
  "9 is larger"                                => :earned
  "The larger of 3 and 9 is 9"                 => :earned
  "3 is smaller than 9"                        => :held
  "9 is greater than 3"                        => :held
  "Largest: 9 is greater than 3"               => :earned
  "The first is larger than 9"                 => :held
  "Largest: 9\n9 isn't larger than the first"  => :held
  "3 is not larger than 9\nLargest: 9"         => :earned
  "9 is not larger than 3\nLargest: 3"         => :lost
  "3 is not larger than 9, 9 is larger than 3" => :earned
  "3 is smaller than 9 and 9 is larger than 3" => :earned
  "They're not equal. 9 is larger than 3"      => :earned
  "9 is larger than 3 by 6"                    => :earned
}

test "a backward comparison is marked by its first number" {
  expect compared("typed", "3 is larger than 9").notes[0].text == "largest should be 9, not 3"
}

// Ways to say that <a> is larger than <b>.
const comparisons: List<Text> = [
  "<a> is larger than <b>",
  "<a> IS LARGER THAN <b>!",
  "Result: <a> is much larger than <b>.",
  "$<a> is larger than $<b>",
  "<a> is larger than or equal to <b>",
  "<a> is larger than: <b>",
  "<a> is larger than\n<b>",
  "The number <a> is larger than the number <b>",
  "The first (<a>) is larger than the second (<b>)",
  "x = <a> is larger than y = <b>",
  "The value of <a> is larger than the other, <b>",
  "Between 3 and 9, <a> is larger than <b>",
]

// Tries every comparison, with the right answer and a wrong one, each typed or worked out.
fn each_comparison() -> (Text, Text, Text, Text) {
  (case, right) = each(("typed", "9"), ("doubled", "18"))
  (each_of(comparisons), case, right, each("3", "6"))
}

test "a comparison earns the case if it's right, and loses it if it's backward" {
  (layout, case, right, wrong) = each_comparison()
  expect compared(case, filled(layout, right, wrong)).outcome == :earned
  expect compared(case, filled(layout, wrong, right)).outcome == :lost
}

test "the number after \"than\" never earns credit, whatever is compared with it and how" {
  (layout, case, right, wrong) = each_comparison()
  line = filled(layout, each(wrong, "it"), right).replace("larger", each("larger", "less"))
  expect compared(case, line).outcome != :earned
}

test "a comparison that's denied is neither earned nor lost" (pick: u8, is_backward: Bool) {
  (layout, case, right, wrong) = each_comparison()
  word = denials[Int(pick) % denials.size]
  line = if is_backward { filled(layout, wrong, right) } else { filled(layout, right, wrong) }
  denied = each(line.replace(" is ", " {word} ").replace(" IS ", " {word} "), "{line} ({word})")
  judged = compared(case, denied)
  expect judged.outcome == :held and is_quoted(judged, denied.replace("\n", " "))
}

test "a denied comparison is held before another round, even if it reads like a complaint" {
  line = "3 {each_of(denials)} be larger than 9"
  judged = compared("typed", "{line}\nFirst?|")
  expect judged.outcome == :held and is_quoted(judged, line)
}

// What may stand between a word and the number after it.
const marks: List<Text> = [" ", ": ", ", ", "; ", ". ", "... ", " - ", " -> ", "\n", ":\n", ")\n"]
const openers: List<Text> = ["", "$", "€ ", "(", "($", "'", "**"]

test "no punctuation hides \"than\" from the number after it" {
  gap = each(each_of(marks), " the other, ") + each_of(openers)
  expect compared("doubled", "It is {each("less than", "less-than")}{gap}18").outcome == :held
}

test "a label with \"than\" in it is still a label, whatever opens its number" {
  line = "Larger than usual: {each_of(openers)}18"
  expect compared("doubled", line).outcome == :earned
}
