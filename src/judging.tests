// Helpers for the tests that judge a scripted conversation. `samples.play` explains the scripts.
import ./exercise { Exercise }
import ./samples { case_named, larger, leap_year, play, tip }
import ./transcript { Ending }
import ./verdict { Outcome, Verdict, judge }

pub fn verdict_in(
  lesson: Exercise,
  case: Str,
  script: Str,
  ending: Ending = :exited(0),
) -> Verdict {
  judge(lesson, case_named(lesson, case), play(lesson, case, script, ending))
}

// Whether a note that holds the case shows the teacher this line.
pub fn is_quoted(judged: Verdict, line: Str) -> Bool {
  judged.notes.any(note => note.outcome is :held and note.text.contains("\"{line}\""))
}

// The outcome, having checked that a hold quotes this line.
pub fn outcome_quoting(judged: Verdict, line: Str) -> Outcome {
  if judged.outcome is :held { expect is_quoted(judged, line) }
  judged.outcome
}

pub fn each_of(texts: [Text]) -> Text { texts[each(0..texts.size)] }
pub fn filled(layout: Str, a: Str, b: Str) -> Text { layout.replace("<a>", a).replace("<b>", b) }

// The tip exercise's three prompts.
pub const questions = "Bill?|Tip rate?|People?|"

pub fn after_questions(reply: Str, ending: Ending) -> Outcome {
  verdict_in(tip(), "round numbers", questions + reply, ending).outcome
}

pub fn after_year(case: Str, reply: Str) -> Outcome {
  verdict_in(leap_year(), case, "Year?|{reply}").outcome
}

// The larger exercise, with 3 and 9 typed.
pub fn compared(case: Str, reply: Str) -> Verdict {
  verdict_in(larger(), case, "First?|Second?|{reply}")
}

pub fn after_3_and_9(reply: Str) -> Outcome { compared("typed", reply).outcome }

// Each of the denying words that README.md lists, and some that end in n't.
pub const denials: List<Text> = [
  "not", "no", "non", "never", "false", "cannot", "isnt", "isn't", "isn’t", "can't", "won’t",
  "shouldn't",
]

// Ways to state a number: labeled, unlabeled, under two labels, and equal to what was typed.
pub fn each_amount() -> Text {
  each("Tip: <n>", "You owe <n>", "<n>", "Each one's total: <n>").replace("<n>", each("20", "80"))
}
