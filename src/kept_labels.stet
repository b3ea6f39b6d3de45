// Tells when a typed number keeps a label that it would otherwise pass on to the next number.
part of statements

// What's around a typed number that shares its clause with the next one.
type Surroundings {
  before: [Text],  // the words that may label it from the left
  lead: Str,       // the text since the number before it
  gap: Str,        // the text up to the next number
  next_gap: Str,
  ends_list: Bool,
  precedes_answer: Bool,
}

// The label of N in "N LABEL or", "LABEL is N" and "N is … LABEL", with the words that are then
// left to label the next number.
fn kept_label(lesson: Exercise, repeated: [read Answer], around: Surroundings) -> (Label, Words)? {
  if is_operator(around.gap) or is_only_listed(around) { return none }
  after = words_of(around.gap)
  if after.find("or") is some(end)
      and is_unit(lesson, after[..end])
      and label_of(lesson, after[..end], repeated) is :result(name) {
    // "Is 9 larger or 4?" only lists the answers.
    is_choice = around.precedes_answer and is_joiner(clauses(around.next_gap)[0])
    return (if is_choice { :operand } else { :result(name) }, copy after[end..])
  }

  if ends_in_is(around.lead) and label_of(lesson, around.before, repeated) is :result(name) {
    return (:result(name), after)
  }

  is_operand = around.ends_list or leads_to_operand(last_clause(around.lead))
  if is_operand or not begins_with_is(around.gap) or after.has("than") { return none }
  end = predicate_end(lesson, around.gap, around.next_gap)
  :result(name) = label_of(lesson, words_of(around.gap[..end]), repeated) else return none
  (:result(name), words_of(around.gap[end..]))
}

// As the 9 is in "The largest is 9 or 4", but not in "The largest is 9 and 4 is the smallest".
fn is_only_listed(around: Surroundings) -> Bool {
  around.precedes_answer
    and (is_joiner(around.gap) or around.gap.trim() == "-")
    and words_of(around.next_gap) is not ["is", _, ..]
}

// Whether these words are only a result's label, as "Fahrenheit" and "degrees Fahrenheit" are.
fn is_unit(lesson: Exercise, words: [Text]) -> Bool {
  label_places(lesson, words).any(place => {
    place.end == words.size and words[..place.start].all(word => word is "degree" | "°")
  })
}

// A denial is among these, since "4 is not the largest but 9 is" gives 4 no label.
const turns: List<Text> = [
  " while ", " whereas ", " but ", " so ", " since ", " because ", " though ", " although ",
  " which ", " not ", " no ", " never ", "(", " - ", "|",
]

// Where the text after "N" in "N is …" stops being about N. The rest may label the next number, as
// in "4 is smaller so the largest is 9".
fn predicate_end(lesson: Exercise, gap: Str, next_gap: Str) -> Size {
  text = gap.lower_ascii()
  if turns.filter_map(turn => text.find_bytes(turn)).min() is some(end) { return end }

  words = words_of(gap)
  ends_in_link = without_openers(gap).words().last() is some(word) and has_link(word)
  ends_in_label = label_places(lesson, words).any(place => place.end == words.size)
  if not (ends_in_link or (ends_in_label and not begins_with_is(next_gap))) { return gap.size }
  (predicate, some(_)) = text.cut_last_text(" the ") else return 0
  predicate.size
}

// Whether two numbers are only the terms of a sum, a product or the like, such as "15% of 80".
fn is_operator(gap: Str) -> Bool {
  if words_of(gap) is ["%" | "percent", "of", ..] { return true }
  gap.trim().lower_ascii() is "+" | "*" | "/" | "x" | "×" | "plus" | "minus" | "times"
    | "divided by"
}
