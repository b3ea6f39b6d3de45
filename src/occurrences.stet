// Finds each number in a line, and works out once what the rules for reading it need to know.
part of statements

// A number in a line. The text around it has spaces in place of the names of listed answers.
type Occurrence {
  numeral: Numeral,
  lead: Str,                    // the text since the number before it
  gap: Str,                     // the text up to the next number, or to the end of the line
  after: Words,                 // the words of `gap` that are in its own clause
  next_words: Words,            // and those that are in the next number's
  shares_clause: Bool,          // whether those two are the same clause
  repeated: List<read Answer>,  // the answers that have this number
  side: Side,
  is_argument: Bool,      // whether it's in brackets that touch a word, as in "factorial(3)"
  is_dotted: Bool,        // whether its line ends in dots
  precedes_equals: Bool,  // whether "=" comes anywhere after it
}

fn Occurrence.was_typed(self) -> Bool { not @repeated.is_empty() }

// `text` is `line` without its names. Its first `dotted` bytes belong to a line that ends in dots.
fn occurrences_in(line: Str, text: Str, dotted: Size, typed: [Answer]) -> List<Occurrence> {
  claim every number in result {
    number.side is :second or asserts_number(line, number.numeral.number)
  }

  claim every number in result {
    number.was_typed()
      or every answer in typed { not has_number(answer.text, number.numeral.number) }
  }

  kept = numerals_outside_names(line, text)
  if kept.is_empty() { return [] }
  numerals = kept.map(((numeral, _)) => numeral)
  last_equals = text.find_last('=')
  in_call = in_calls(line)
  var found = List<Occurrence>()
  for at, (numeral, is_after_than) in kept {
    lead = lead_of(text, numerals, at)
    gap = text[numeral.end..numerals.get(at + 1)?.start else text.size]
    parts: List<Text> = if is_list_separator(gap) { [""] } else { clauses(gap) }
    after = words_of(parts[0])
    has_next = at + 1 < kept.size
    repeated = answers_repeated_by(numeral, typed)
    is_second = is_after_than or follows_than(lead, at > 0, not repeated.is_empty())
    found.push(Occurrence {
      numeral,
      lead,
      gap,
      side: if is_second { :second } else if after.has("than") { :first } else { :neither },
      next_words: if has_next { words_of(parts[parts.size - 1]) } else { [] },
      after,
      shares_clause: has_next and parts.size == 1,
      repeated,
      is_argument: in_call[numeral.start],
      is_dotted: numeral.start < dotted,
      precedes_equals: last_equals is some(last) and last >= numeral.end,
    })
  }

  found
}

fn answers_repeated_by(numeral: Numeral, typed: [Answer]) -> List<read Answer> {
  from typed
  claim if result.is_empty() {
    every answer in typed { not has_number(answer.text, numeral.number) }
  }

  answers_where(typed, text => has_number(text, numeral.number))
}

// They're borrowed, since a long line may repeat a long answer thousands of times.
fn answers_where(typed: [Answer], is_repeated: fn(Str) -> Bool) -> List<read Answer> {
  from typed

  var repeated = List<read Answer>()
  for answer in typed {
    if is_repeated(answer.text) { repeated.push(answer) }
  }

  repeated
}

// Whether an answer has this number. "120,300" may be one number or a list, so it has all three.
fn has_number(text: Str, number: Number?) -> Bool {
  wanted = number else return false
  readings = if text.has(',') { "{text} {text.replace(",", " ")}" } else { "{text}" }
  numerals_in(readings).any(numeral => numeral.number is some(other) and other.equals(wanted))
}
