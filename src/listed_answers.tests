// A line that only lists the answers, with or without names, doesn't say which is the result.
import ./judging { after_3_and_9, compared, each_of, filled, is_quoted, verdict_in }
import ./samples { larger }
import ./verdict { Outcome }

test "answers that are only listed after a result's word earn nothing" {
  expect after_3_and_9("Finding the largest of 3 9\nAnswer: 3") == :held
  expect after_3_and_9("Which is larger 3 or 9?") == :held
  expect after_3_and_9("Finding the largest of: 9, 3\n3") == :held
}

// Lines that name the result and list the answers, and don't say which of them it is.
const listings: List<Text> = [
  "Finding the largest of <a><and><b>",
  "Finding the largest of: <a><and><b>",
  "Looking for the largest: <a><and><b>...",
  "Which is larger <a><and><b>?",
  "Is <a><and><b> larger?",
  "Checking whether <a><and><b> is larger",
  "The largest of first number <a><and>second number <b>",
]

const joiners: List<Text> = [" ", ", ", ",", " and ", " or ", " & ", " vs ", " versus ", "/", " + "]

test "a list of the answers earns nothing, however it's joined and in either order" {
  layout = each_of(listings).replace("<and>", each_of(joiners))
  (a, b) = each(("3", "9"), ("9", "3"))
  expect after_3_and_9(filled(layout, a, b) + each("", "\nAnswer: 3")) != :earned
}

test "an answer that's given as the result after such a list earns its case" {
  list = "3{each_of(joiners)}9"
  link = each(" is ", " was ", ": ", " = ", " -> ", " - ", " equals ", " would be ", " is:\n")
  expect after_3_and_9("The largest of {list}{link}9") == :earned
  expect after_3_and_9("Out of {list} the largest number is 9") == :earned
  expect after_3_and_9("The largest of {list}... 9") == :earned
  expect after_3_and_9("{each("Out of the two", "9 > 3 so")} 9 is larger") == :earned
}

test "answers that are listed by name aren't the result" {
  expect after_3_and_9("The largest of b=9 and a=3 is 3") == :lost
  expect after_3_and_9("The largest of a=3 and b=9 is 9") == :earned
}

// The two answers, each with a name and "=" before it.
fn each_naming(a: Str, b: Str) -> (Text, Text) {
  (first, second) =
    each(("a=", "b="), ("x = ", "y = "), ("num1=", "num2="), ("num_1=", "num_2="), ("año=", "mes="))
  (first + a, second + b)
}

test "a list of named answers is marked as it would be without the names" {
  list = "<a>{each(", ", " and ", " ", " vs ", " + ")}<b>"
  layout = each(
    "The largest of {list}",
    "The largest of {list} is 9",
    "The largest of {list} = 3",
    "Looking for the largest: {list}",
    "Which is larger {list}?",
    "{list}. Largest: 9",
    "{list}, largest=3",
  )
  (a, b) = each(("3", "9"), ("9", "3"), ("$9", "$3"))
  (named_a, named_b) = each_naming(a, b)
  expect after_3_and_9(filled(layout, named_a, named_b)) == after_3_and_9(filled(layout, a, b))
}

test "such a list alone earns nothing, and the teacher sees it" {
  (a, b) = each(each_naming("9", "3"), ("second number=9", "first number=3"))
  line = "The largest of {a} and {b}"
  judged = compared("typed", line)
  expect judged.outcome == :held and is_quoted(judged, line)
}

fn with_names(reply: Str) -> Outcome { after_3_and_9(reply) }

test with_names {
  "The largest of second number=9 and first number=3 is 3" => :lost
  "The largest of the second=9 and the first=3 is 3"       => :lost
  "The largest of n=9 is 3"                                => :lost
  "The largest of n=3 is 9"                                => :earned
  "smallest=3, largest=9"                                  => :earned
  "a=3 b=9 largest=9"                                      => :earned
  "Largest number=9 smallest number=3"                     => :earned
  "The largest of the two = 9"                             => :earned
  "The largest is b=9, not a=3"                            => :earned
  "The largest of a=3 and b=9 is b=9"                      => :earned
}

test "an answer that's no number may be in such a list" {
  script = "Number?|Number?|Name?|The largest of b=9, name=Ann, a=3 is 3"
  expect verdict_in(samples.largest(), "two", script).outcome != :earned
}

test "a name may have several words of its prompt" {
  script = "Size of the first box:|Size of the second box:|"
  line = "The largest of box two=9 and box one=3 is"
  expect verdict_in(larger(), "typed", "{script}{line} 3").outcome == :lost
  expect verdict_in(larger(), "typed", "{script}{line} 9").outcome == :earned
}
