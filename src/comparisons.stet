// Reads "A is … than B", and whether it's denied.
part of statements

// A number's place in such a comparison. A is the first, and B is the second.
type Side = first | second | neither

// Whether the number after `lead` is the B of "than B", "than the number B" or "than the other, B".
fn follows_than(lead: Str, follows_number: Bool, was_typed: Bool) -> Bool {
  if ends_in_than(lead) { return true }
  text = without_openers(lead).trim_suffix(",")
  if not words_of(last_clause(text)).has("than") { return false }

  // "Scores higher than average: 2" compares no numbers. It's only a label.
  has_subject = follows_number and clauses(text).size == 1
  has_subject or was_typed or not text.ends_with(":")
}

// The words between A and "than" label A, if they fit a result.
fn comparison_label(lesson: Exercise, number: Occurrence) -> Label? {
  if number.side is not :first { return none }
  end = try number.after.find("than")
  label = label_of(lesson, number.after[..end + 1], number.repeated)
  if label is :unlabeled { none } else { label }
}

// Only a comparison can be denied. Its denial may come after it, as in "3 is larger than 9? False".
fn stances_of(numbers: [Occurrence]) -> List<Stance> {
  claim result.size == numbers.size
  claim every at, number in numbers { number.side is not :second or result[at] is not :plain }

  if numbers.all(number => number.side is :neither) { return List.filled(numbers.size, :plain) }
  last_denial = numbers.find_last_where(number => has_denying_word(number.gap))
  List.filled_by(
    numbers.size,
    at => stance_of(numbers[at], last_denial is some(last) and at <= last),
  )
}

fn stance_of(number: Occurrence, precedes_denial: Bool) -> Stance {
  if number.side is :neither { return :plain }
  if precedes_denial or has_denying_word(last_clause(number.lead)) { return :denied }
  if number.side is :second { :compared } else { :plain }
}
