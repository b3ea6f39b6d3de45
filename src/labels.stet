// Tells which result each number in a line belongs to. The first of these rules that applies wins:
//
// 1. A typed number in a progress line is only progress (`wary_of_echo`).
// 2. If every number has a unit after it, that's its label (`labels_by_unit`).
// 3. The words of a comparison label its first number (`comparison_label`).
// 4. A typed number keeps its label in "LABEL is N" and the like (`kept_label`).
// 5. A typed number that leads up to the next one is an operand (`passes_label_on`).
// 6. So is one that's only listed or worked on (`is_listed_operand`).
// 7. The label is the words before the number, or else those after it (`nearest_label`).
//
// A typed number that's left with no label is doubtful (`wary_of_echo` again).
part of statements

// What the wording makes of one number, and the words that it leaves to label the next.
data Labeling {
  label: Label,
  rest: Words,
  passes_on: Bool = false,  // whether the words before it are left too, in front of `rest`
}

// What the other numbers in its line mean for a number.
type Neighbors {
  before: [Text],  // the words that the number before it left
  follows_operand: Bool,
  precedes_answer: Bool,  // whether the next number was typed
  next_gap: Str,          // the text after the next number, if there is one
  is_past_list: Bool,     // as the second 9 is in "Between 4 and 9, 9 is larger"
}

// Whatever the wording says, a typed number may be only an echo.
fn wary_of_echo(number: Occurrence, worded: Label) -> Label {
  if not number.was_typed() { return worded }
  if number.is_argument or number.is_dotted { return :progress }
  if worded is :unlabeled { :doubtful } else { worded }
}

// Goes from left to right, since the words between two numbers may label either.
fn labels_by_wording(lesson: Exercise, numbers: [Occurrence]) -> List<Label> {
  first = numbers.first() else return []
  var labels = List<Label>(), before = words_of(last_clause(first.lead)), follows_operand = false
  for at, number in numbers {
    labeling = labeling_of(lesson, number, Neighbors {
      before,
      follows_operand,
      precedes_answer: numbers.get(at + 1) is some(next) and next.was_typed(),
      next_gap: numbers.get(at + 1)?.gap else "",
      is_past_list: number.lead.trim() == "," and numbers.get(at - 2)?.gap.trim() == "and",
    })

    if not labeling.passes_on { before.clear() }
    before.append(take labeling.rest)
    follows_operand = wary_of_echo(number, labeling.label) is :operand | :progress
    labels.push(labeling.label)
  }

  labels
}

// Applies rules 3 to 7.
fn labeling_of(lesson: Exercise, number: Occurrence, around: Neighbors) -> Labeling {
  if comparison_label(lesson, number) is some(label) {
    return Labeling { label, rest: if number.shares_clause { [] } else { number.next_words } }
  }

  if kept_label(lesson, number, around) is some(kept) { return kept }
  if passes_label_on(number) {
    rest = number.after.filter(word => word != "%")
    return Labeling { label: :operand, rest, passes_on: true }
  }

  // An operand still uses up the words that would have labeled it.
  nearest = nearest_label(lesson, number, around.before)
  if is_listed_operand(lesson, number, around) {
    Labeling { ..nearest, label: :operand }
  } else {
    nearest
  }
}

// In "Total with 15% tip: 92", the 15 is only part of the next number's label.
fn passes_label_on(number: Occurrence) -> Bool {
  number.was_typed()
    and number.shares_clause
    and (number.is_argument or not introduces(number.lead))
}

// Whether a typed number is only listed or worked on, as both are in "the largest of 3 9".
fn is_listed_operand(lesson: Exercise, number: Occurrence, around: Neighbors) -> Bool {
  if not number.was_typed() { return false }
  opens_list =
    around.precedes_answer and is_joiner(number.gap) and is_joiner(clauses(around.next_gap)[0])
  if opens_list or leads_to_operand(number.lead) { return true }

  // In "Out of the two 9 is larger", the 9 begins a statement of its own.
  is_subject = number.after.first() == "is"
    and not is_joiner(number.lead)
    and label_of(lesson, number.after, number.repeated) is :result(_)
  if is_subject { return false }
  ends_in_open_of(number.lead)
    or (around.follows_operand and not is_apart_from_list(lesson, number))
}

// Whether the words after a list of answers set this number apart from it.
fn is_apart_from_list(lesson: Exercise, number: Occurrence) -> Bool {
  has_link(number.lead)
    or number.lead.contains("..")
    or clauses(number.lead).size > 1
    or label_of(lesson, words_of(number.lead), number.repeated) is not :unlabeled
}

fn nearest_label(lesson: Exercise, number: Occurrence, before: [Text]) -> Labeling {
  from_left = label_of(lesson, before, number.repeated)

  // The words after it may be a comparison's, or the next number's label, as in "4 Tip: 12".
  is_right_taken = number.side is :first or (number.shares_clause and introduces(number.gap))
  if from_left is not :unlabeled or is_right_taken {
    return Labeling { label: from_left, rest: number.next_words }
  }

  from_right = label_of(lesson, number.after, number.repeated)
  is_used_up = number.shares_clause and from_right is not :unlabeled
  Labeling { label: from_right, rest: if is_used_up { [] } else { number.next_words } }
}

// `repeated` has the answers that the statement repeats. A program or its line editor may just be
// showing those again, so then the words of their prompts don't count toward a label, and it has to
// fit a result better than it fits their values.
fn label_of(lesson: Exercise, words: [Text], repeated: [read Answer]) -> Label {
  claim if result is :result(name) {
    lesson.results.get(name) is some(kind)
      and kind.choices.is_empty()
      and has_one_of(without_prompts(words, repeated), kind.label.phrases)
  }

  own = without_prompts(words, repeated)
  scored = lesson.results
    .filter((_, kind) => kind.choices.is_empty())
    .map((name, kind) => Candidate { name, score: kind.label.score(own) })
  names = leaders(scored)
  [name] = names else return if names.is_empty() { :unlabeled } else { :doubtful }
  if outscores_values(lesson, name, own, repeated) { :result(name) } else { :doubtful }
}

// Where the labels of the results that are numbers stand among these words.
fn label_places(lesson: Exercise, words: [Text]) -> List<Place> {
  var places = List<Place>()
  for _, kind in lesson.results {
    if kind.choices.is_empty() { places.append(kind.label.places_in(words)) }
  }

  places
}

spec fn was_asked(word: Str, answers: [read Answer]) -> Bool {
  any answer in answers { words_of(answer.question).has(word) }
}

fn without_prompts(words: [Text], repeated: [read Answer]) -> Words {
  claim result == words.filter(word => not was_asked(word, repeated))

  asked = repeated.flat_map(answer => words_of(answer.question))
  words.filter(word => not asked.has(word))
}

fn outscores_values(lesson: Exercise, name: Str, words: [Text], repeated: [read Answer]) -> Bool {
  score = lesson.results[name].label.score(words)
  repeated.all(answer => score > lesson.values[answer.value].score(words))
}
