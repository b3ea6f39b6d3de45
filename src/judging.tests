// Helpers for the tests that judge a scripted conversation. `samples.play` explains the scripts.
import ./exercise { Exercise }
import ./samples { case_named, play }
import ./transcript { Ending }
import ./verdict { Outcome, Verdict, judge }

pub fn verdict_in(
  lesson: Exercise,
  case: Str,
  script: Str,
  ending: Ending = :exited(0),
) -> Verdict {
  judge(lesson, case_named(lesson, case), play(lesson, case, script, ending))
}

// Whether a note that holds the case shows the teacher this line.
pub fn is_quoted(judged: Verdict, line: Str) -> Bool {
  judged.notes.any(note => note.outcome is :held and note.text.contains("\"{line}\""))
}

// The outcome, having checked that a hold quotes this line.
pub fn outcome_quoting(judged: Verdict, line: Str) -> Outcome {
  if judged.outcome is :held { expect is_quoted(judged, line) }
  judged.outcome
}

pub fn each_of(texts: [Text]) -> Text { texts[each(0..texts.size)] }
pub fn filled(layout: Str, a: Str, b: Str) -> Text { layout.replace("<a>", a).replace("<b>", b) }
