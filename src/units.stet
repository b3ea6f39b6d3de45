// Reads a line such as "2 hours 5 minutes", in which each number comes before its label.
part of statements

// A result's word or phrase right after a number. `ends_run` says that the next number begins
// something else, as it does after "7530 seconds is".
data Unit { words: Words, ends_run: Bool }

// Labels each number by its unit, if there are several, each has one, and no result's word comes
// before the first.
fn labels_by_unit(lesson: Exercise, numbers: [Occurrence]) -> List<Label>? {
  [first, .., _] = numbers else return none
  var units = List<Unit>()
  for number in numbers { units.push(try leading_unit(lesson, number.gap)) }
  if not label_places(lesson, words_of(first.lead)).is_empty() { return none }

  var labels =
    List.filled_by(units.size, at => label_of(lesson, units[at].words, numbers[at].repeated))

  // A typed number is an echo if it stands apart at one end, as in "7530 seconds is 2 hours" and
  // "2 hours make 7530 seconds". Only one end is, in "-40 Celsius is -40 Fahrenheit".
  last = units.size - 1
  opens_line = first.was_typed() and units[0].ends_run
  closes_line = numbers[last].was_typed() and units[last - 1].ends_run
  if closes_line and not (opens_line and labels[last] is :result(_)) {
    labels[last] = :operand
  } else if opens_line {
    labels[0] = :operand
  }

  labels
}

fn leading_unit(lesson: Exercise, gap: Str) -> Unit? {
  first = try gap.trim_start().chars.first()
  if not (unicode.is_letter(first) or is_unit_sign(first)) { return none }
  words = words_of(gap)
  places = label_places(lesson, words).filter(place => place.start == 0)
  end = try places.map(place => place.end).max()
  goes_on = words.get(end) == "or" or (is_joiner(words[end..].join(" ")) and not has_link(gap))
  Unit { words: words[..end], ends_run: gap.has('(') or not goes_on }
}
