// Tells a line that gives a result from one that may be turning an answer down.
import ./exercise { Exercise, ResultKind }
import ./statements { Label }
import ./transcript { Event }
import ./vocabulary { Vocabulary, Words, words_of }

// The labels under which a statement in this line may be only part of a refusal.
pub fn refused_labels(lesson: Exercise, line: Str, is_after_refusal: Bool) -> List<Label> {
  var labels = List<Label>()
  if is_after_refusal { labels.push(:unlabeled) }

  words = words_of(line)
  for name, kind in lesson.results {
    complaints = complaints_beside(lesson, kind, words)
    if not is_only_sorry(complaints) { labels.push(:result(name)) }
    if not complaints.is_empty() and kind.choices.is_empty() { labels.push(:unlabeled) }
  }

  labels
}

// A refusal may go on in the next line, as in "Invalid input" and then "Start from 1".
pub fn ends_in_refusal(lesson: Exercise, events: [Event]) -> Bool {
  events.last() is some(:output(line))
    and lesson.is_complaint(line)
    and not is_only_sorry(lesson.complaints.phrases_in(words_of(line)))
}

fn is_only_sorry(complaints: [Words]) -> Bool { complaints.all(phrase => phrase == ["sorry"]) }

// Leaves out a complaint that overlaps one of the result's own phrases, as in "a valid password",
// or that repeats part of one that's in the line.
fn complaints_beside(lesson: Exercise, kind: ResultKind, words: [Text]) -> List<Words> {
  var rest = copy words, excused = List<Words>()
  for wording in [kind.label] + kind.choices.values() {
    for place in wording.places_in(words) { rest[place.start..place.end].fill("") }
    for own in wording.phrases_in(words) { excused.append(lesson.complaints.phrases_in(own)) }
  }

  lesson.complaints.phrases_in(rest).filter(phrase => not excused.has(phrase))
}
