// Tells when a typed number keeps a label that it would otherwise pass on to the next number.
part of statements

// The label of a typed N in "N LABEL or", "LABEL is N" and "N is … LABEL", if the next number is in
// the same clause.
fn kept_label(lesson: Exercise, number: Occurrence, around: Neighbors) -> Labeling? {
  if not (number.was_typed() and number.shares_clause) { return none }
  if is_part_of_working(number) or is_in_bare_list(number, around) { return none }
  label_before_or(lesson, number, around)
    else label_before_is(lesson, number, around)
    else label_after_is(lesson, number, around)
}

// As the 4 is in "The sum is 4 + 9 = 13".
fn is_part_of_working(number: Occurrence) -> Bool {
  number.is_argument or number.precedes_equals or is_operator(number.gap)
}

// As the 9 is in "The largest is 9 or 4", but not in "The largest is 9 and 4 is the smallest".
fn is_in_bare_list(number: Occurrence, around: Neighbors) -> Bool {
  around.precedes_answer
    and (is_joiner(number.gap) or number.gap.trim() == "-")
    and words_of(around.next_gap) is not ["is", _, ..]
}

// Reads "-40 Fahrenheit or 233.15 Kelvin".
fn label_before_or(lesson: Exercise, number: Occurrence, around: Neighbors) -> Labeling? {
  end = try number.after.find("or")
  if not is_unit(lesson, number.after[..end]) { return none }
  :result(name) = label_of(lesson, number.after[..end], number.repeated) else return none

  // "Is 9 larger or 4?" only lists the answers.
  is_choice = around.precedes_answer and is_joiner(clauses(around.next_gap)[0])
  Labeling { label: if is_choice { :operand } else { :result(name) }, rest: number.after[end..] }
}

// Reads "The largest is 9 while the smallest is 4".
fn label_before_is(lesson: Exercise, number: Occurrence, around: Neighbors) -> Labeling? {
  if not ends_in_is(number.lead) { return none }
  :result(name) = label_of(lesson, around.before, number.repeated) else return none
  Labeling { label: :result(name), rest: words_of(number.gap) }
}

// Reads "9 is larger by 5".
fn label_after_is(lesson: Exercise, number: Occurrence, around: Neighbors) -> Labeling? {
  if number.after.first() != "is" or number.after.has("than") { return none }
  ends_list = around.follows_operand and is_joiner(number.lead) and not around.is_past_list
  if ends_list or leads_to_operand(last_clause(number.lead)) { return none }
  end = predicate_end(lesson, number.gap, around.next_gap)
  :result(name) = label_of(lesson, words_of(number.gap[..end]), number.repeated) else return none
  Labeling { label: :result(name), rest: words_of(number.gap[end..]) }
}

// Whether these words are only a result's label, as "Fahrenheit" and "degrees Fahrenheit" are.
fn is_unit(lesson: Exercise, words: [Text]) -> Bool {
  label_places(lesson, words).any(place => {
    place.end == words.size and words[..place.start].all(word => word is "degree" | "°")
  })
}

// A denial is among these, since "4 is not the largest but 9 is" gives 4 no label.
const turns: List<Text> = [
  " while ", " whereas ", " but ", " so ", " since ", " because ", " though ", " although ",
  " which ", " not ", " no ", " never ", "(", " - ", "|",
]

// Where the text after "N" in "N is …" stops being about N. The rest may label the next number, as
// in "4 is smaller so the largest is 9".
fn predicate_end(lesson: Exercise, gap: Str, next_gap: Str) -> Size {
  text = gap.lower_ascii()
  if turns.filter_map(turn => text.find_bytes(turn)).min() is some(end) { return end }

  words = words_of(gap)
  ends_in_link = without_openers(gap).words().last() is some(word) and has_link(word)
  ends_in_label = label_places(lesson, words).any(place => place.end == words.size)
  if not (ends_in_link or (ends_in_label and not begins_with_is(next_gap))) { return gap.size }
  (predicate, some(_)) = text.cut_last_text(" the ") else return 0
  predicate.size
}

// Whether two numbers are only the terms of a sum, a product or the like, such as "15% of 80".
fn is_operator(gap: Str) -> Bool {
  if words_of(gap) is ["%" | "percent", "of", ..] { return true }
  gap.trim().lower_ascii() is "+" | "*" | "/" | "x" | "×" | "plus" | "minus" | "times"
    | "divided by"
}
