// Picks out what a program stated in its replies, and which result each statement is about.
part comparisons, kept_labels, labels, named_answers, occurrences, progress, units

import unicode
import ./exercise { Exercise, ResultKind }
import ./greetings { words_outside_greetings }
import ./numbers { Number, Numeral, lead_of, numerals_in }
import ./phrasing {
  begins_with_is, clauses, ends_in_is, ends_in_open_of, ends_in_than, has_link, introduces,
  is_joiner, is_list_separator, last_clause, last_word_start, leads_to_operand, without_openers,
}
import ./refusals { ends_in_refusal, refused_labels }
import ./transcript { Answer, Event, is_shell_error }
import ./vocabulary {
  Candidate, Place, Vocabulary, Words, has_denying_word, has_one_of, is_bare_denial,
  is_blanked_from, is_unit_sign, leaders, words_of,
}

// `at` is the position of the statement's line among the events. One that `may_be_refusal` comes
// with a complaint, as the 1 of "It must be at least 1" does. One that `looks_like_result` is in a
// line such as "-3! = 1", whatever its label.
pub data Statement {
  at: Size,
  said: Said,
  label: Label,
  stance: Stance,
  may_be_refusal: Bool,
  looks_like_result: Bool,
}

pub type Said = number(written: Text, exact: Number?) | choice(result: Text, name: Text)

pub type Label =
  | result(Text)
  | unlabeled
  | operand   // a typed number that the sentence works on, as in "the sum of 3 and 9"
  | progress  // a typed number in "factorial(3)", or in a line that ends in dots
  | doubtful  // in a prompt, a tie between results, or perhaps just a typed answer shown again

// Whether the line asserts what it says.
pub type Stance =
  | plain
  | denied    // a comparison with a denying word, or a choice with one that its phrases lack
  | compared  // only what something else is compared with, as 3 is in "9 is larger than 3"

type Mention = (Said, Label, Stance)

pub spec fn is_from_program(statement: Statement, events: [Event]) -> Bool {
  match events.get(statement.at) {
    some(:output(_)) => true
    some(:prompt(_)) => statement.label is :doubtful and not statement.looks_like_result
    else => false
  }
}

// Whether a line has a phrase of this choice's, and no denying word unless such a phrase has one.
pub spec fn asserts_choice(lesson: Exercise, line: Str, result_name: Str, choice: Str) -> Bool {
  opaque
  lesson.results.get(result_name) is some(kind)
    and kind.choices.get(choice) is some(wording)
    and has_one_of(words_of(line), wording.phrases)
    and (not has_denying_word(line) or has_one_of(words_of(line), wording.denials))
}

// Whether "than" is the last word before one of a line's numerals.
spec fn is_after_than(line: Str, numerals: [Numeral], at: Int) -> Bool {
  numerals.get(at) is some(numeral)
    and line.slice(numerals.get(at - 1)?.end else 0, numeral.start) is some(lead)
    and ends_in_than(lead)
}

// Whether a line has this number, other than right after "than".
pub spec fn asserts_number(line: Str, number: Number?) -> Bool {
  opaque
  any at, numeral in numerals_in(line) {
    identical(numeral.number, number) and not is_after_than(line, numerals_in(line), at)
  }
}

pub spec fn asserts(lesson: Exercise, line: Str, said: Said) -> Bool {
  opaque
  match said {
    :number(_, exact) => asserts_number(line, exact)
    :choice(result_name, choice) => asserts_choice(lesson, line, result_name, choice)
  }
}

// Whether the line of a plain statement bears it out.
pub spec fn is_borne_out(statement: Statement, lesson: Exercise, events: [Event]) -> Bool {
  if statement.stance is :plain and events.get(statement.at) is some(:output(line)) {
    asserts(lesson, under_heading(events[..statement.at], line), statement.said)
  } else {
    true
  }
}

spec fn is_bare_repeat(statement: Statement, events: [Event]) -> Bool {
  statement.label is :unlabeled
    and statement.said is :number(_, exact)
    and any at, event in events {
      at < statement.at and event is :answer(answer) and has_number(answer.text, exact)
    }
}

spec fn is_labeled_or_new(mention: Mention, typed: [Answer]) -> Bool {
  mention.1 is not :unlabeled
    or (mention.0 is :number(_, exact)
      and every answer in typed { not has_number(answer.text, exact) })
}

// What's printed before the first response can't have been worked out from it, so it's left out.
pub fn statements_in(lesson: Exercise, events: [Event]) -> List<Statement> {
  // Nothing is read from an echo, and nothing in a prompt can count as a result.
  claim every statement in result { is_from_program(statement, events) }
  claim every statement in result { is_borne_out(statement, lesson, events) }

  // A typed number that's printed back has to have a label to count.
  claim every statement in result { not is_bare_repeat(statement, events) }

  // No line after that is skipped, and each is read against the answers so far, sorted.
  claim every at in 0..events.size {
    if events[..at].any(event => event.is_response()) {
      identical(
        stated_at(result, at),
        statements_at(lesson, events, at, answers_in(events[..at]).sorted()),
      )
    }
  }

  var found = List<Statement>(), typed = List<Answer>(), has_responded = false
  for at, event in events {
    invariant identical(typed, answers_in(events[..at]).sorted())
    invariant has_responded == events[..at].any(earlier => earlier.is_response())
    invariant every earlier in events[..at] {
      if earlier is :answer(answer) { typed.has(answer) }
    }

    invariant every statement in found {
      statement.at < at
        and is_from_program(statement, events)
        and is_borne_out(statement, lesson, events)
        and not is_bare_repeat(statement, events)
    }

    invariant every done in 0..at {
      if events[..done].any(earlier => earlier.is_response()) {
        identical(
          stated_at(found, done),
          statements_at(lesson, events, done, answers_in(events[..done]).sorted()),
        )
      }
    }

    if has_responded { found.append(statements_at(lesson, events, at, typed)) }
    if event.is_response() { has_responded = true }

    // They're kept sorted, so that the order of the questions can't affect how a line is read.
    if event is :answer(answer) {
      typed.push(answer)
      typed.sort()
    }
  }

  found
}

spec fn answers_in(events: [Event]) -> List<Answer> {
  events.filter_map(event => if event is :answer(answer) { answer } else { none })
}

spec fn stated_at(stated: [Statement], at: Int) -> List<Statement> {
  stated.filter(statement => statement.at == at)
}

// The same line states the same things in two conversations that had the same answers before it, in
// any order.
pub proof fn the_order_of_questions_is_ignored(
  lesson: Exercise,
  a: [Event],
  b: [Event],
  at: Size,
  line: Text,
) {
  require a.get(at) == :output(line), b.get(at) == :output(line)
  require under_heading(a[..at], line) == under_heading(b[..at], line)
  require ends_in_refusal(lesson, a[..at]) == ends_in_refusal(lesson, b[..at])
  require is_permutation(answers_in(a[..at]), answers_in(b[..at]))
  require a[..at].any(event => event.is_response()), b[..at].any(event => event.is_response())

  claim if statements_in(lesson, a) returns in_a and statements_in(lesson, b) returns in_b {
    identical(stated_at(in_a, at), stated_at(in_b, at))
  }

  prove identical(answers_in(a[..at]).sorted(), answers_in(b[..at]).sorted())

  spec typed = answers_in(a[..at]).sorted()
  prove identical(statements_at(lesson, a, at, typed), statements_at(lesson, b, at, typed))
}

fn statements_at(lesson: Exercise, events: [Event], at: Size, typed: [Answer]) -> List<Statement> {
  claim every statement in result {
    statement.at == at
      and is_from_program(statement, events)
      and is_borne_out(statement, lesson, events)
      and is_labeled_or_new((statement.said, statement.label, statement.stance), typed)
  }

  match events[at] {
    :output(line) if is_shell_error(line) => []
    :output(line) => {
      text = under_heading(events[..at], line)
      mentions = read_line(lesson, text, line, typed)
      if mentions.is_empty() { return [] }
      refused = refused_labels(lesson, text, ends_in_refusal(lesson, events[..at]))
      looks_like_result = sets_off_new_number(line, typed)
      mentions.map(((said, label, stance)) => {
        Statement { at, said, label, stance, may_be_refusal: refused.has(label), looks_like_result }
      })
    }
    :prompt(line) => read_line(lesson, line, line, typed).map(((said, _, _)) => Statement {
      at,
      said,
      label: :doubtful,
      stance: :plain,
      may_be_refusal: false,
      looks_like_result: false,
    })
    :echo(_) | :answer(_) | :enter(..) | :end_of_input(_) => []
  }
}

// Whether a number that wasn't typed comes right after "=", ":" or "is", or is alone in this line.
fn sets_off_new_number(line: Str, typed: [Answer]) -> Bool {
  numerals = numerals_in(line)
  any at, numeral in numerals {
    lead = lead_of(line, numerals, at)
    is_alone =
      numerals.size == 1 and not (lead + line[numeral.end..]).chars.any(c => unicode.is_letter(c))
    (is_alone or ends_in_is(lead) or without_openers(lead).bytes.last() is some('=' | ':'))
      and not typed.any(answer => {
        // "nan" equals no number, not even itself.
        has_number(answer.text, numeral.number)
          or answer.text.equals_no_case_ascii(line[numeral.start..numeral.end])
      })
  }
}

// Joins a line that has no words to the one above it, if that's a label such as "Each pays:". A
// line that ends in "than" goes on in the next one too, and a bare "No" belongs to the one above.
pub fn under_heading(earlier: [Event], line: Str) -> Text {
  // Only another line of the program's own is ever joined to it.
  claim result == line or (earlier.last() is some(:output(above)) and result == "{above} {line}")

  some(:output(above)) = earlier.last() else return line
  is_heading = above.ends_with(":") and not line.chars.any(c => unicode.is_letter(c))
  if is_heading or ends_in_than(above) or is_bare_denial(line) { "{above} {line}" } else { line }
}

// `text` is `line` under its heading, if it has one.
fn read_line(lesson: Exercise, text: Str, line: Str, typed: [Answer]) -> List<Mention> {
  claim every mention in result {
    if mention.2 is :plain { asserts(lesson, text, mention.0) }
  }

  claim every mention in result { is_labeled_or_new(mention, typed) }

  words = words_outside_greetings(lesson, text, line)
  numbers = read_numbers(lesson, text, dotted_size(text, line), typed)
  numbers + read_choices(lesson, text, words, typed)
}

// A typed number is no result in the first `dotted` bytes. labels.stet has the rules for labels.
fn read_numbers(lesson: Exercise, line: Str, dotted: Size, typed: [Answer]) -> List<Mention> {
  claim every mention in result {
    mention.0 is :number(_, exact) and (mention.2 is not :plain or asserts_number(line, exact))
  }

  claim every mention in result { is_labeled_or_new(mention, typed) }

  text = without_names(lesson, line, typed)
  numbers = occurrences_in(line, text, dotted, typed)
  labels = labels_by_unit(lesson, numbers) else labels_by_wording(lesson, numbers)
  stances = stances_of(numbers)
  var found = List<Mention>()
  for at, number in numbers {
    numeral = number.numeral
    said = Said.number(line[numeral.start..numeral.end], numeral.number)
    found.push((said, wary_of_echo(number, labels[at]), stances[at]))
  }

  found
}

// A line states the choice that it fits best, so "not a leap year" outweighs "leap year". Only
// `words` can fit a choice, but a denying word counts anywhere in the line.
fn read_choices(lesson: Exercise, line: Str, words: [Text], typed: [Answer]) -> List<Mention> {
  proved require is_blanked_from(words, words_of(line))

  claim every mention in result { mention.2 is not :plain or asserts(lesson, line, mention.0) }
  claim every mention in result { mention.1 is not :unlabeled }

  var found = List<Mention>()
  for name, _ in lesson.results { found.append(read_choice(lesson, name, line, words, typed)) }
  found
}

fn read_choice(
  lesson: Exercise,
  name: Str,
  line: Str,
  words: [Text],
  typed: [Answer],
) -> List<Mention> {
  proved require is_blanked_from(words, words_of(line))

  claim every mention in result {
    mention.0 is :choice(about, choice)
      and about == name
      and (mention.2 is not :plain or asserts_choice(lesson, line, name, choice))
  }

  claim every mention in result { mention.1 == :result(name) or mention.1 is :doubtful }

  kind = lesson.results[name]
  best = leaders(choices_scored(kind, words))
  var found = List<Mention>()
  for choice in best {
    repeated = answers_where(typed, text => kind.choices[choice].appears_in(text))
    is_clear =
      best.size == 1 and outscores_values(lesson, name, without_prompts(words, repeated), repeated)
    label: Label = if is_clear { :result(name) } else { :doubtful }
    is_denied = has_denying_word(line) and not kind.choices[choice].fits_by_denial(words)
    prove is_denied or asserts_choice(lesson, line, name, choice)
    found.push((:choice(name, choice), label, if is_denied { :denied } else { :plain }))
  }

  found
}

fn choices_scored(kind: ResultKind, words: [Text]) -> List<Candidate> {
  claim every candidate in result {
    kind.choices.get(candidate.name) is some(wording) and candidate.score == wording.score(words)
  }

  kind.choices.map((choice, wording) => Candidate { name: choice, score: wording.score(words) })
}
