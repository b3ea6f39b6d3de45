// The teacher's exercise, and how it's read from its file. README.md describes the format.
import json { Json }
import ./fingerprints { Fingerprint, fingerprint }
import ./numbers { Number }
import ./transcript { is_shell_error }
import ./vocabulary { Vocabulary, Words, words_of }

pub data Exercise {
  title: Text,
  run: List<RunRule>,
  values: Map<Text, Vocabulary>,
  results: Map<Text, ResultKind>,
  cases: List<Case>,
  rulings: List<Ruling>,
  complaints: Vocabulary,
  must_ask_again: Bool,
  limits: Limits,
  pass_mark: PassMark?,
}

// Whether just one of the results is a number, which then needs no label.
pub fn Exercise.has_one_number(self) -> Bool {
  @results.count((_, kind) => kind.choices.is_empty()) == 1
}

pub fn Exercise.has_choices(self) -> Bool { @results.any((_, kind) => not kind.choices.is_empty()) }

pub fn Exercise.is_complaint(self, line: Str) -> Bool {
  @complaints.appears_in(line) and not is_shell_error(line)
}

// How to start a submission that has exactly one file whose name matches `file`.
pub data RunRule is Json { file: Name, command: CommandWords }

// Something that a program works out. With no choices, it's a number.
pub data ResultKind { label: Vocabulary, choices: Map<Text, Vocabulary> }

// The teacher's word on which value a prompt asks for, for one student or for all.
pub data Ruling is Json { prompt: Text, value: Text, student: Text? }

// What one case may use before it's taken for an endless loop.
pub data Limits is Json {
  seconds: Limit = 5,
  output_kilobytes: Limit = 100,
  memory_megabytes: Limit = 1000,
  processes: Limit = 100,
}

pub data Case {
  name: Text,
  skill: Text,
  points: Points,
  plans: Map<Text, Plan>,  // one for every value
  expected: Map<Text, Expected>,
  terms: Fingerprint,  // of its own `answers`, `bad`, `end_input_at` and `expect`
}

// What to type each time that a value is asked for: the bad answers, then the valid ones, and then
// perhaps the end of input.
pub data Plan { bad: List<Text>, valid: List<Text>, ends_input: Bool }
  where ends_input or not valid.is_empty()

// Whether this many valid answers go past the end of the list, and stop short of another whole one.
pub fn Plan.is_partway_through_repeat(self, given: Size) -> Bool {
  given > @valid.size > 0 and given % @valid.size != 0
}

pub type Expected = number(written: Text, exact: Number, tolerance: Number) | choice(Text)

pub type Points = Int where 1 <= it <= 1_000_000
pub type PassMark = Int where 1 <= it <= 100  // a percentage of all the points
type Limit = Int where 1 <= it <= 1_000_000
type Name = Text where not it.is_blank(), "can't be blank"
type CommandWords = List<Text> where not it.is_empty(), "can't be empty"
type Phrase = Text where not words_of(it).is_empty(), "has no words in it"
type Phrases = List<Phrase> where not it.is_empty(), "can't be empty"

// A terminal acts on control characters, and Linux drops the end of a longer line.
type Answer = Text
  where it.size < 4096 and it.bytes.all(byte => byte >= ' ' and byte != 127),
    "must be one line of under 4,096 bytes, with no control characters"

type Answers = one(Answer) | several(List<Answer>)
Answers is Json { tag = :untagged }

data ValueEntry is Json { words: Phrases, answer: Answer }

data ResultEntry is Json {
  words: List<Phrase> = [],
  tolerance: Text = "0",
  choices: Map<Text, Phrases> = Map(),
}

data CaseEntry {
  name: Name,
  skill: Name,
  points: Points = 1,
  answers: Map<Text, Answers> = Map(),
  bad: Map<Text, Answers> = Map(),
  end_input_at: Text?,
  expected: Map<Text, Text> = Map(),
}

CaseEntry is Json { expected as "expect" }

data ExerciseFile is Json {
  title: Name,
  run: List<RunRule>,
  values: Map<Text, ValueEntry>,
  results: Map<Text, ResultEntry> = Map(),
  cases: List<CaseEntry>,
  rulings: List<Ruling> = [],
  complaints: List<Phrase> = [],
  must_ask_again: Bool = false,
  limits: Limits = Limits {},
  pass_mark: PassMark?,
}

pub data Mistake { message: Text }

// How programs usually say that an answer won't do. The teacher's `complaints` add to these.
const usual_complaints: List<Text> = [
  "invalid", "not valid", "a valid", "error", "sorry", "oops", "wrong", "bad", "try again",
  "must be", "has to be", "needs to be", "at least", "cannot", "can't", "not allowed",
  "not a number", "isn't a number", "not an integer", "no input",
]

pub fn parse(source: [u8]) -> Exercise {
  file = json.decode_strict<ExerciseFile>(source) catch e { fail Mistake { message: "{e}" } }
  insist(not file.run.is_empty(), "`run` is empty")
  insist(not file.cases.is_empty(), "`cases` is empty")
  for ruling in file.rulings {
    insist(file.values.has(ruling.value), "a ruling names the unknown value `{ruling.value}`")
  }

  var values = Map<Text, Vocabulary>(), results = Map<Text, ResultKind>(), cases = List<Case>()
  for name, entry in file.values { values[name] = Vocabulary.of(entry.words) }
  for name, entry in file.results { results[name] = read_result(name, entry) }
  for entry in file.cases {
    insist(cases.all(case => case.name != entry.name), "two cases are named `{entry.name}`")
    cases.push(read_case(entry, file) catch Mistake(mistake) {
      fail Mistake { message: "case `{entry.name}`: {mistake.message}" }
    })
  }

  Exercise {
    title: file.title,
    run: file.run,
    values,
    results,
    cases,
    rulings: file.rulings,
    complaints: Vocabulary.of(usual_complaints + file.complaints),
    must_ask_again: file.must_ask_again,
    limits: file.limits,
    pass_mark: file.pass_mark,
  }
}

fn insist(holds: Bool, message: Str) {
  if not holds { fail Mistake { message } }
}

fn read_result(name: Str, entry: ResultEntry) -> ResultKind {
  insist(entry.words.size + entry.choices.size > 0, "result `{name}` needs `words` or `choices`")
  var choices = Map<Text, Vocabulary>()
  for choice, phrases in entry.choices { choices[choice] = Vocabulary.of(phrases) }
  ResultKind { label: Vocabulary.of(entry.words), choices }
}

fn read_case(entry: CaseEntry, file: ExerciseFile) -> Case {
  var named = entry.answers.keys() + entry.bad.keys()
  if entry.end_input_at is some(name) { named.push(name) }
  for name in named { insist(file.values.has(name), "there's no value `{name}`") }

  var plans = Map<Text, Plan>(), expected = Map<Text, Expected>()
  for name, value in file.values {
    ends_input = entry.end_input_at is some(last) and last == name
    var valid = listed(entry.answers, name)
    if valid.is_empty() and not ends_input { valid.push(value.answer) }
    plans[name] = Plan { bad: listed(entry.bad, name), valid, ends_input }
  }

  for name, written in entry.expected {
    kind = file.results.get(name) else fail Mistake { message: "there's no result `{name}`" }
    expected[name] = read_expected(written, kind)
  }

  insist(
    not expected.is_empty() or plans.any((_, plan) => plan.ends_input or not plan.bad.is_empty()),
    "it checks nothing, so it needs `expect`, `bad` or `end_input_at`",
  )

  // A program that took the bad answer for one of the list would seem to have asked again.
  for name, plan in plans {
    insist(
      plan.valid.size <= 1 or plan.bad.is_empty() or not expected.is_empty(),
      "`{name}` has a list of answers and a bad one, so it needs `expect`",
    )
  }

  Case {
    name: entry.name,
    skill: entry.skill,
    points: entry.points,
    plans,
    expected,
    terms: terms_of(entry),
  }
}

// The names are sorted, since the file's layout doesn't matter.
fn terms_of(entry: CaseEntry) -> Fingerprint {
  var parts = List<Text>()
  for name in entry.answers.keys().sorted() {
    for answer in listed(entry.answers, name) { parts.append(["answers", name, answer]) }
  }

  for name in entry.bad.keys().sorted() {
    for answer in listed(entry.bad, name) { parts.append(["bad", name, answer]) }
  }

  if entry.end_input_at is some(name) { parts.append(["end_input_at", name, ""]) }
  for name in entry.expected.keys().sorted() {
    parts.append(["expect", name, entry.expected[name]])
  }

  fingerprint(parts)
}

fn listed(answers: Map<Text, Answers>, name: Str) -> List<Text> {
  match answers.get(name) {
    none => []
    some(:one(answer)) => [answer]
    some(:several(several)) => several.map(answer => "{answer}")
  }
}

fn read_expected(written: Str, kind: ResultEntry) -> Expected {
  if not kind.choices.is_empty() {
    insist(kind.choices.has(written), "`{written}` isn't one of the result's choices")
    return :choice(written)
  }

  insist(not kind.tolerance.starts_with("-"), "the tolerance `{kind.tolerance}` is negative")
  :number(written, read_number(written), read_number(kind.tolerance))
}

fn read_number(written: Str) -> Number {
  Number.parse(written) else fail Mistake { message: "`{written}` isn't a number" }
}
