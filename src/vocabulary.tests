test "words are compared without case, accents, punctuation or plurals" {
  expect words_of("What's the BILL?") == ["what", "the", "bill"]
  expect words_of("Café guests (pass):") == ["cafe", "guest", "pass"]
  expect words_of("tip_rate=15%") == ["tip", "rate", "15", "%"]
  expect words_of(" > ").is_empty()
}

test is_typo_of {
  "poeple", "people"        => true
  "percentge", "percentage" => true
  "ammount", "amount"       => true
  "persent", "percent"      => true
  "count", "amount"         => false
  "with", "width"           => false
  "perfect", "percent"      => false
}

fn score_of(phrases: [Text], text: Str) -> Int { Vocabulary.of(phrases).score(words_of(text)) }

test "a phrase scores its length once, and only as whole words in order" {
  expect score_of(["how many", "people"], "How many people?") == 3
  expect score_of(["how many"], "Many, how?") == 0
  expect score_of(["tip"], "multiple") == 0
  expect score_of(["tip", "tips", "Tip"], "tip, tip, tip") == 1
  expect score_of(["how many"], "") == 0
}

test "the leaders are all who share the top score" {
  bill = Candidate { name: "bill", score: 2 }
  expect leaders([Candidate { name: "tip", score: 1 }, bill]) == ["bill"]
  expect leaders([Candidate { name: "tip", score: 2 }, bill]) == ["tip", "bill"]
  expect leaders([Candidate { name: "tip", score: 0 }]).is_empty()
  expect leaders([]).is_empty()
}
