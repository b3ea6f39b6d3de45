// Finds the names in a list of answers, such as "a=12 and b=9", whose "=" leads to no result.
part of statements

// Where "name=answer" stands in a line.
data NamedAnswer { start: Size, equals: Size, end: Size }

// Puts spaces in place of each such name and its "=", so that all else stays where it was.
fn without_names(lesson: Exercise, line: Str, typed: [Answer]) -> Text {
  named = named_answers(lesson, line, typed)
  var text = ""
  for at, each in named {
    is_listed = (named.get(at - 1) is some(previous) and is_joiner(line[previous.end..each.start]))
      or (named.get(at + 1) is some(next) and is_joiner(line[each.end..next.start]))
    lead = line[named.get(at - 1)?.end else 0..each.start]
    if is_listed or (leads_to_operand(lead) and links_to_number(line[each.end..])) {
      text.add(line[text.size..each.start] + " ".repeat(each.equals + 1 - each.start))
    }
  }

  text + line[text.size..]
}

// As after the only answer of "the factorial of n=5 is 120".
fn links_to_number(text: Str) -> Bool {
  link = text.words().first() else return false
  has_link(link) and text.words().get(1) is some(next) and not numerals_in(next).is_empty()
}

fn named_answers(lesson: Exercise, line: Str, typed: [Answer]) -> List<NamedAnswer> {
  var found = List<NamedAnswer>(), from = 0
  for equals, byte in line.bytes {
    if byte != '=' or equals < from { continue }
    lead_start = replace(edit from, equals + 1)
    (size, answers) = leading_answer(line[from..].cut('=').0, typed) else continue
    from += size
    if name_start(lesson, line[lead_start..equals], answers) is some(start) {
      found.push(NamedAnswer { start: lead_start + start, equals, end: from })
    }
  }

  found
}

// The answers that a text begins by repeating, and where that repeat ends.
fn leading_answer(text: Str, typed: [Answer]) -> (Size, List<read Answer>)? {
  if numerals_in(text).first() is some(numeral)
      and without_openers(text[..numeral.start]).is_empty() {
    repeated = answers_repeated_by(numeral, typed)
    return if repeated.is_empty() { none } else { (numeral.end, repeated) }
  }

  rest = text.trim_start()
  answer = try typed.first_where(each => not each.text.is_empty() and rest.starts_with(each.text))
  (text.size - rest.size + answer.text.size, [answer])
}

const name_openers = Vocabulary.of(["the", "your", "number", "value"])

// A name is the last word of `lead`, with any before it that belong to it, as in "the first
// number". A result's label is no name, so "largest=9" keeps its meaning.
fn name_start(lesson: Exercise, lead: Str, repeated: [read Answer]) -> Size? {
  var start = last_word_start(lead.trim_end())
  loop {
    before = lead[..start].trim_end()
    word = before[last_word_start(before)..]
    if not is_name_word(lesson, word, repeated) { break }
    start = before.size - word.size
  }

  if not lead[start..].chars.any(c => unicode.is_letter(c)) { return none }
  clause = words_of(last_clause(lead))
  first_word = clause.size - words_of(lead[start..]).size
  is_label = label_of(lesson, clause, repeated) is :result(name)
    and lesson.results[name].label.places_in(clause).any(place => place.end > first_word)
  if is_label { none } else { start }
}

fn is_name_word(lesson: Exercise, word: Str, repeated: [read Answer]) -> Bool {
  if is_joiner(word) or has_link(word) or leads_to_operand(word) { return false }
  name_openers.appears_in(word) or repeated.any(answer => {
    lesson.values[answer.value].appears_in(word)
      or Vocabulary.of([word]).appears_in(answer.question)
  })
}

// A line's numerals, but for those in a name, such as the 1 of "num_1". Each comes with whether
// it's right after "than". `text` is the line without its names.
fn numerals_outside_names(line: Str, text: Str) -> List<(Numeral, Bool)> {
  claim every kept in result { kept.1 or asserts_number(line, kept.0.number) }

  numerals = numerals_in(line)
  var kept = List<(Numeral, Bool)>()
  for at, numeral in numerals {
    if text[numeral.start] == ' ' { continue }
    kept.push((numeral, ends_in_than(lead_of(line, numerals, at))))
  }

  kept
}
