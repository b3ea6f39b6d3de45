// Small tests on the wording around a number, which the rules for reading a line share. None of
// them knows of the exercise or the answers.
import unicode
import ./vocabulary { Vocabulary, is_unit_sign, words_of }

const clause_ends: List<Text> = [". ", ", ", "; ", "! ", "? ", " and "]

pub fn clauses(text: Str) -> List<Text> {
  // Dots in a row lead the eye from a label to its number, so they end nothing.
  var marked = text.replace(".. ", "..")
  for end in clause_ends { marked = marked.replace(end, "\n") }
  marked.split('\n').map(clause => "{clause}")
}

pub fn last_clause(text: Str) -> Text { clauses(text).pop() else panic("there's always one") }

// Leaves off the signs, brackets and quotes that belong to the number after `text`.
pub fn without_openers(text: Str) -> Text {
  var kept = copy text
  while kept.pop() is some(c) {
    if not is_unit_sign(c) and c is not ' ' | '(' | '[' | '"' | '\'' | '*' {
      kept.push_char(c)
      break
    }
  }

  kept
}

// Where the word that ends a text begins. Any character outside ASCII counts as a letter.
pub fn last_word_start(text: Str) -> Size {
  gap = text.bytes.find_last_where(c => c < 128 and not (c.is_letter() or c.is_digit() or c == '_'))
  if gap is some(at) { at + 1 } else { 0 }
}

pub fn begins_with_is(text: Str) -> Bool { words_of(text).first() == "is" }

// Whether the number after `text` comes right after the word "is".
pub fn ends_in_is(text: Str) -> Bool {
  rest = without_openers(text)
  rest[last_word_start(rest)..].equals_no_case_ascii("is")
}

pub fn ends_in_than(text: Str) -> Bool {
  words_of(text).last_where(word => not word.chars.all(c => is_unit_sign(c))) is some(word)
    and word == "than"
}

// Whether a ":" or "=" comes after the last word of a text.
pub fn introduces(text: Str) -> Bool {
  last_word = text.chars.filter(c => c is ':' | '=' or unicode.is_letter(c)).last()
  last_word is some(':' | '=')
}

pub fn is_list_separator(gap: Str) -> Bool { gap.trim() is "," | "and" | ", and" }

// Whether a text ends as "the factorial of" and "3 plus" do, in front of something to work on.
pub fn leads_to_operand(text: Str) -> Bool {
  last = text.words().last() else return false
  last.lower_ascii() is "of" | "for" | "on" | "to" | "by" | "and" | "plus" | "," | "+" | "*" | "/"
}

const joiners = Vocabulary.of(["and", "or", "vs", "versus"])
const links = Vocabulary.of(["is", "are", "was", "be", "equals", "gives", "makes"])

// Whether nothing but a joining word or sign stands between two numbers.
pub fn is_joiner(gap: Str) -> Bool {
  not has_link(gap) and words_of(gap).all(word => {
    joiners.appears_in(word) or word.chars.all(c => is_unit_sign(c))
  })
}

// Whether a text leads to a result, as "is" does in "the larger of 3 and 9 is 9".
pub fn has_link(text: Str) -> Bool {
  text.chars.any(c => c is ':' | '=' | '-' | '>' | '→') or links.appears_in(text)
}

// Whether a text ends as "the largest of the numbers" does, with no "is" to lead to a result.
pub fn ends_in_open_of(text: Str) -> Bool {
  last_clause(text).split_text(" of ").list() is [_, .., rest] and not has_link(rest)
}
