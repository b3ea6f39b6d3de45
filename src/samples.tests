// Exercises and a stand-in student that several modules' tests share.
import ./conversation { Conversation, Reply }
import ./exercise { Case, Exercise, Points }
import ./gradebook { Entry, Gradebook, Sheet }
import ./grading { Basis }
import ./transcript { Ending, Transcript }
import ./verdict { Outcome }

const tip_bytes: [u8] = embed "../examples/tip/exercise.json"

pub fn tip_json() -> Text { tip_bytes.utf8_lossy() }
pub fn tip() -> Exercise { parsed(tip_json()) }

// The tip exercise with more top-level members, such as `"must_ask_again": true`.
pub fn tip_with(members: Str) -> Exercise {
  parsed(tip_json().replace(`"title"`, members + `, "title"`))
}

pub fn parsed(source: Str) -> Exercise {
  exercise.parse(source) catch e { panic("{e.message}") }
}

pub fn case_named(lesson: Exercise, name: Str) -> Case {
  lesson.cases.first_where(case => case.name == name) else panic("the sample has that case")
}

// Plays a case against a program that prints `script`, waits for input at each |, and then ends.
// The terminal echoes each answer.
pub fn play(lesson: Exercise, name: Str, script: Str, ending: Ending = :exited(0)) -> Transcript {
  case = case_named(lesson, name)
  parts = script.split('|').list()
  var talk = Conversation.new("ann"), echo = List<u8>()
  for part in parts[..parts.size - 1] {
    match talk.respond(lesson, case, Reply { echo, output: copy part.bytes }) {
      :type_line(text) => echo = concat([text, "\r\n"])
      :end_input => echo = []
      :stop(early) => return talk.stop(early)
    }
  }

  talk.finish(Reply { echo, output: copy parts[parts.size - 1].bytes }, ending)
}

// An exercise whose results are words, or numbers that were typed.
pub fn largest() -> Exercise { parsed(largest_json) }

const largest_json = `
  {
    "title": "Largest",
    "run": [{ "file": "*", "command": ["sh", "{file}"] }],
    "values": {
      "number": { "words": ["number"], "answer": "1" },
      "name": { "words": ["name"], "answer": "Ann" }
    },
    "results": {
      "largest": { "words": ["largest", "biggest"] },
      "kind": { "choices": { "prime": ["prime"], "other": ["not prime", "composite"] } },
      "greeting": { "words": ["hello"], "choices": { "Ann": ["ann"], "Bo": ["bo"] } }
    },
    "cases": [
      { "name": "two", "skill": "logic", "answers": { "number": ["3", "9"] }, "expect": { "largest": "9" } },
      { "name": "kind", "skill": "logic", "expect": { "kind": "other" } },
      { "name": "greet", "skill": "text", "expect": { "greeting": "Ann" } }
    ]
  }
  `

// An exercise whose result is a choice. `more` has further phrases for a common year, in JSON.
pub fn leap_year(more: Str = "") -> Exercise {
  parsed(leap_year_json.replace(`"not a leap year"`, `"not a leap year"` + more))
}

pub const leap_year_json = `
  {
    "title": "Leap year",
    "run": [{ "file": "*", "command": ["sh", "{file}"] }],
    "values": {
      "year": { "words": ["year"], "answer": "2024" },
      "again": { "words": ["once more"], "answer": "n" }
    },
    "results": {
      "kind": { "choices": { "leap": ["leap year"], "common": ["not a leap year"] } },
      "days": { "words": ["length"] }
    },
    "cases": [
      { "name": "leap", "skill": "logic", "answers": { "year": "2024" }, "expect": { "kind": "leap" } },
      { "name": "common", "skill": "logic", "answers": { "year": "1900" }, "expect": { "kind": "common" } },
      { "name": "both", "skill": "logic", "expect": { "kind": "leap", "days": "366" } },
      { "name": "bad", "skill": "checks", "bad": { "year": "soon" } },
      { "name": "ended", "skill": "checks", "end_input_at": "year" },
      { "name": "empty", "skill": "checks", "end_input_at": "year", "expect": { "kind": "common" } }
    ]
  }
  `

// An exercise whose answers are compared. The case "typed" expects the larger one, and "doubled"
// expects twice that.
pub fn larger(first: Int = 3, second: Int = 9) -> Exercise {
  parsed(
    larger_json
      .replace("<first>", "{first}")
      .replace("<second>", "{second}")
      .replace("<larger>", "{max(first, second)}")
      .replace("<doubled>", "{max(first, second) * 2}")
  )
}

const larger_json = `
  {
    "title": "Larger",
    "run": [{ "file": "*", "command": ["sh", "{file}"] }],
    "values": {
      "first": { "words": ["first"], "answer": "<first>" },
      "second": { "words": ["second"], "answer": "<second>" }
    },
    "results": { "largest": { "words": ["largest", "larger"] } },
    "cases": [
      { "name": "typed", "skill": "logic", "expect": { "largest": "<larger>" } },
      { "name": "doubled", "skill": "logic", "expect": { "largest": "<doubled>" } }
    ]
  }
  `

// An exercise with one number for its value and one for its result. The case "valid" types `n` and
// expects its factorial. The case "bad" types `bad` first, and expects nothing.
pub fn factorial(n: Int = 5, bad: Str = "-3") -> Exercise {
  var product = 1
  for factor in 2..=n { product *= factor }
  parsed(factorial_json.replace("<n>", "{n}").replace("<n!>", "{product}").replace("<bad>", bad))
}

const factorial_json = `
  {
    "title": "Factorial",
    "run": [{ "file": "*", "command": ["sh", "{file}"] }],
    "values": { "number": { "words": ["number"], "answer": "<n>" } },
    "results": { "factorial": { "words": ["factorial"] } },
    "cases": [
      { "name": "valid", "skill": "logic", "expect": { "factorial": "<n!>" } },
      { "name": "bad", "skill": "checks", "bad": { "number": "<bad>" } }
    ]
  }
  `

// A class of two. Ann has earned, lost and held a case, and all of Bo's are held.
pub fn small_class() -> Gradebook {
  Gradebook {
    title: "Tip",
    skills: ["arithmetic", "ending"],
    sheets: [sheet("ann", [:earned, :lost, :held]), sheet("bo", [:held, :held, :held])],
  }
}

fn sheet(student: Str, outcomes: [Outcome; 3]) -> Sheet {
  Sheet {
    student,
    entries: [
      entry("round", "arithmetic", 2, outcomes[0]),
      entry("cents", "arithmetic", 3, outcomes[1]),
      entry("no input", "ending", 1, outcomes[2]),
    ],
  }
}

fn entry(case: Str, skill: Str, points: Points, outcome: Outcome) -> Entry {
  Entry {
    case,
    skill,
    basis: Basis { work: [0; 32], terms: [0; 32], points },
    outcome,
    questions: if outcome is :held { ["which total?"] } else { [] },
    conversation: "  | Total tip: 12\n",
  }
}
