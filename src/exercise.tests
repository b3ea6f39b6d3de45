import codec
import ./samples

test "a case's answers replace the usual ones, and end of input replaces the rest" {
  tip = parse(samples.tip_json())
  expect tip.cases[1].plans["bill"] == Plan { bad: [], valid: ["47.50"], ends_input: false }
  expect tip.cases[2].plans["bill"] == Plan { bad: ["lots"], valid: ["80"], ends_input: false }
  expect tip.cases[4].plans["percent"] == Plan { bad: [], valid: [], ends_input: true }
}

test "a value may have several answers" {
  tip = parse(samples.tip_json().replace(`"lots"`, `["lots", ""]`))
  expect tip.cases[2].plans["bill"].bad == ["lots", ""]
}

// The message for the sample with one part replaced.
fn mistake_with(part: Str, replacement: Str) -> Text {
  _ = parse(samples.tip_json().replace(part, replacement)) catch e { return e.message }
  "accepted"
}

test mistake_with {
  `"bill": "lots"`, `"bil": "lots"` => "case `a word for the bill`: there's no value `bil`"
  `_at": "percent"`, `_at": "tip"`  => "case `input ends early`: there's no value `tip`"
  `"share": "23"`, `"tax": "92"`    => "case `round numbers`: there's no result `tax`"
  `"23"`, `"many"`                  => "case `round numbers`: `many` isn't a number"
  `"0.01"`, `"-1"`                  => "case `round numbers`: the tolerance `-1` is negative"
  `"cents"`, `"round numbers"`      => "two cases are named `round numbers`"
  `["tip", "gratuity"]`, `[]`       => "result `tip` needs `words` or `choices`"
}

test "mistakes that would spoil the marks are refused" {
  expect mistake_with(`"lots"`, `[]`).contains("it checks nothing")
  expect mistake_with(`"lots"`, `"two\nlines"`).contains("must be one line")
  expect mistake_with(`"meal"`, `"?"`).contains("has no words in it")
  expect mistake_with(`"points": 2`, `"points": 0`).contains("points")
  expect mistake_with(`"expect"`, `"expects"`).contains("expects")
  expect mistake_with(`"title"`, `"rulings": [{"prompt": "x", "value": "y"}], "title"`)
    .contains("unknown value `y`")
}

test "a pass mark is a whole percentage, and may be left out" {
  percent = each(1, 70, 100)
  expect samples.tip_with("\"pass_mark\": {percent}").pass_mark == percent
  expect samples.tip().pass_mark is none
}

test "any other pass mark is refused by its name" {
  written = each("0", "101", "-70", "70.5", "0.7", "1e99", "99999999999999999999", `"70"`, "true")
  expect mistake_with(`"title"`, "\"pass_mark\": {written}, \"title\"").contains("pass_mark")
}

test "a list and a bad answer for one value need a result to check" {
  expect mistake_with(`"bad": { "bill"`, `"answers": { "bill": ["10", "4"] }, "bad": { "bill"`)
    == "case `a word for the bill`: `bill` has a list of answers and a bad one, so it needs `expect`"
}

test "such a case is refused just when nothing would show a bad answer that was skipped" {
  (list, is_several) = each((`"10"`, false), (`["10"]`, false), (`["10", "4"]`, true))
  listed_value = each("bill", "people")
  bad = each(`"lots"`, `["lots", ""]`)
  more = each("", `, "end_input_at": "bill"`, `, "expect": {}`, `, "expect": { "tip": "12" }`)
  members = "\"answers\": \{ \"{listed_value}\": {list} }, \"bad\": \{ \"bill\": {bad} }{more}"
  is_refused = mistake_with(`"bad": { "bill": "lots" }`, members) != "accepted"
  expect is_refused == (is_several and listed_value == "bill" and not more.contains("tip"))
}

const decided_json = `
  {
    "title": "Sum",
    "run": [{ "file": "*", "command": ["sh", "{file}"] }],
    "values": { "a": { "words": ["first"], "answer": "7" }, "b": { "words": ["second"], "answer": "8" },
      "c": { "words": ["third"], "answer": "9" } },
    "results": { "sum": { "words": ["sum"] }, "mean": { "words": ["mean"], "tolerance": "0.1" } },
    "cases": [{ "name": "one", "skill": "adding", "answers": { "a": "1", "b": ["2", "3"] },
      "bad": { "a": "x", "b": "y" }, "end_input_at": "b", "expect": { "sum": "6", "mean": "2" } }]
  }
  `

fn keeps_terms(part: Str, replacement: Str) -> Bool {
  require decided_json.contains(part)

  changed = samples.parsed(decided_json.replace(part, replacement))
  changed.cases[0].terms == samples.parsed(decided_json).cases[0].terms
}

test keeps_terms {
  `"a": "1", "b": ["2", "3"]`, `"b": ["2", "3"], "a": "1"` => true
  `"a": "x", "b": "y"`, `"b": "y", "a": "x"`           => true
  `"sum": "6", "mean": "2"`, `"mean": "2", "sum": "6"` => true
  `"a": "1"`, `"a": ["1"], "c": []`                    => true
  `"adding"`, `"sums"`                                 => true
  `"9"`, `"10"`                                        => true
  `"first"`, `"top"`                                   => true
  `"0.1"`, `"0.5"`                                     => true
  `"a": "1"`, `"a": "4"`                               => false
  `"a": "1"`, `"c": "1"`                               => false
  `"a": "1"`, `"a": "1", "c": "9"`                     => false
  `["2", "3"]`, `["3", "2"]`                           => false
  `"x"`, `"z"`                                         => false
  `_at": "b"`, `_at": "a"`                             => false
  `"end_input_at": "b",`, ""                           => false
  `"6"`, `"6.0"`                                       => false
  `, "mean": "2"`, ""                                  => false
}

test "a case's fingerprint is the one that earlier versions saved" {
  expect codec.hex(samples.parsed(decided_json).cases[0].terms)
    == "8896807182291718af352bfaec01dcfdab732a726a13ac55e2dbea801e365bfc"
}
