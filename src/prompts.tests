import ./samples

fn asking(question: Str) -> Prompt {
  Prompt { student: "ann", question, bad_value: none, has_complained: false }
}

fn meaning_of(question: Str) -> Meaning { interpret(samples.tip(), asking(question)) }

test meaning_of {
  "What was the bill? $"                => :value("bill")
  "COST OF MEAL:"                       => :value("bill")
  "What percent tip on the bill?"       => :value("percent")
  "How many are splitting the check?"   => :value("people")
  "Number of poeple"                    => :value("people")
  "Another tip? (y/n)"                  => :value("again")
  "Bill (press Enter to quit):"         => :value("bill")
  "Press Enter to see your tip"         => :pause([])
  "Press Enter to see the bill and tip" => :pause(["bill", "percent"])
  "Press Enter to skip, or type a tip"  => :value("percent")
  "All done, so hit any key."           => :pause([])
  "How much tip on the bill?"           => :tie(["bill", "percent"])
  "What's your name?"                   => :unknown
  ""                                    => :unknown
}

fn after_bad_bill(question: Str, has_complained: Bool) -> Meaning {
  interpret(samples.tip(), Prompt { ..asking(question), bad_value: "bill", has_complained })
}

test after_bad_bill {
  "Try again:", true   => :value("bill")
  "Once more:", true   => :value("bill")
  "Once more:", false  => :unknown
  "Tip percent:", true => :value("percent")
}

test "the teacher's ruling settles a tie, and a student's own comes first" {
  for_all = `{"prompt": "tip on the bill", "value": "percent"}`
  for_bo = `{"prompt": "Tip on the bill?", "value": "bill", "student": "bo"}`
  lesson = samples.tip_with("\"rulings\": [{for_all}, {for_bo}]")
  prompt = asking("Tip on the bill? ")
  expect interpret(lesson, prompt) == :value("percent")
  expect interpret(lesson, Prompt { ..prompt, student: "bo" }) == :value("bill")
  expect interpret(lesson, asking("Big tip on the bill?")) is :tie(_)
}

test "a word that's spelled right is never taken for a typo of another" {
  lesson = samples.parsed(samples.tip_json().replace("meal", "weight").replace("party", "height"))
  expect interpret(lesson, asking("Weight?")) == :value("bill")
  expect interpret(lesson, asking("Eight?")) == :tie(["bill", "people"])
  expect interpret(lesson, asking("Eight? Then press Enter")) == :pause(["bill", "people"])
}

test "the question is the last line that says something" {
  tip = samples.tip()
  expect find_question(tip, ["Tip calculator", "Name?"]) == 1
  expect find_question(tip, ["Tip calculator", "Bill?", "-----", "Your answer:", "$ "]) == 1
  expect find_question(tip, ["> "]) is none
}

const hints: List<Text> = [
  " (must be a number)",
  " (cannot be negative)",
  ", which has to be a valid one",
  " (sorry to ask; zero is not allowed)",
]

test "a complaint's words never take a prompt away from another value that it fits" {
  wording = each("Tip", "Poeple", "How many", "Tip percent", "Tip on the bill", "Quit? y/n")
  question = wording + hints[each(0..hints.size)]
  expect after_bad_bill(question, true) is :tie(_) | :value("percent" | "people" | "again")
}

test "a complaint that fits no other value as well asks for the same one again" {
  wording = each("Bill", "Amount", "Try again", "Enter the bill again", "Enter another bill")
  expect after_bad_bill(wording + hints[each(0..hints.size)], true) == :value("bill")
}

test "a prompt for two values is a tie" {
  expect meaning_of("Bill and tip percent:") == :tie(["bill", "percent"])
}

test "\"and\" between the words of two values makes a tie, whatever they score" {
  bill = each("bill", "the cost of the meal ($)")
  percent = each("tip", "your tip percent, please")
  joiner = each(" and ", ", AND then ", " and tax and ")
  question = each(bill + joiner + percent, percent + joiner + bill)
  expect meaning_of(question) == :tie(["bill", "percent"])
  expect after_bad_bill("Invalid. {question}", true) == :tie(["bill", "percent"])
  expect meaning_of("Press Enter to see {question}") == :pause(["bill", "percent"])

  ruling = "\"rulings\": [\{\"prompt\": \"{question}\", \"value\": \"bill\"}]"
  expect interpret(samples.tip_with(ruling), asking(question)) == :value("bill")
}

fn meaning_with_and(question: Str) -> Meaning { meaning_of(question) }

test meaning_with_and {
  "Bill for food and drink"              => :value("bill")
  "The meal and its price"               => :value("bill")
  "And what percent tip on the bill?"    => :value("percent")
  "Tip percent on the bill, and be kind" => :value("percent")
  "Bill, tip percent and people"         => :tie(["bill", "percent", "people"])
  "Gratuety precent and poeple"          => :tie(["percent", "people"])
}
