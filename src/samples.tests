// Exercises that several modules' tests share.
import ./exercise { Case, Exercise }

const tip_bytes: [u8] = embed "../examples/tip/exercise.json"

pub fn tip_json() -> Text { tip_bytes.utf8_lossy() }
pub fn tip() -> Exercise { parsed(tip_json()) }

// The tip exercise with more top-level members, such as `"must_ask_again": true`.
pub fn tip_with(members: Str) -> Exercise {
  parsed(tip_json().replace(`"title"`, members + `, "title"`))
}

pub fn parsed(source: Str) -> Exercise { exercise.parse(source) catch e { panic("{e.message}") } }

pub fn case_named(lesson: Exercise, name: Str) -> Case {
  lesson.cases.first_where(case => case.name == name) else panic("the sample has that case")
}
