// Scores free wording against the teacher's words and phrases.
import text_search
import unicode

pub type Words = List<Text>

// Splits text into the words that are compared. Case, accents, apostrophes and a plural's s make no
// difference. A unit's sign, such as % or $, is a word of its own.
pub fn words_of(text: Str) -> Words {
  claim not result.has("")

  var words = Words(), word = ""
  for c in text_search.fold(text).chars {
    if unicode.is_letter(c) or unicode.is_digit(c) {
      word.push_char(c)
    } else if c is not '\'' | '’' {
      end_word(edit words, edit word)
      if is_unit_sign(c) { words.push("{c}") }
    }
  }

  end_word(edit words, edit word)
  words
}

pub fn is_unit_sign(c: Char) -> Bool { c is '%' | '°' or is_currency_sign(c) }
pub fn is_currency_sign(c: Char) -> Bool { c is '$' | '€' | '£' | '¥' | '₹' }

fn end_word(edit words: Words, edit word: Text) {
  if word.size > 3 and word.ends_with("s") and not word.ends_with("ss") { _ = word.pop() }
  if not word.is_empty() { words.push(replace(edit word, "")) }
}

const denying_words: List<Text> = ["not", "no", "non", "never", "false", "cannot", "isnt"]

pub fn has_denying_word(text: Str) -> Bool {
  claim result == any word in words_as_written(text) { is_denying(word) }

  words_as_written(text).any(word => {
    word.trim_chars("'").ends_with("n't") or denying_words.has(word.replace("'", ""))
  })
}

// Whether a line denies something and doesn't say what, as "No, it isn't" and "Answer: False" do.
pub fn is_bare_denial(line: Str) -> Bool {
  has_denying_word(line) and words_as_written(line).all(word => {
    has_denying_word(word) or word is "it" | "is" | "it's" | "answer" | "result"
  })
}

// The list that README.md gives.
spec fn is_denying(word: Str) -> Bool {
  bare = word.replace("'", "")
  bare == "not"
    or bare == "no"
    or bare == "non"
    or bare == "never"
    or bare == "false"
    or bare == "cannot"
    or bare == "isnt"
    or word.trim_chars("'").ends_with("n't")
}

// This can't use `words_of`, which drops the apostrophe that tells "won't" from "want".
fn words_as_written(text: Str) -> Words {
  var spaced = ""
  for c in text_search.fold(text).replace("’", "'").chars {
    spaced.push_char(if unicode.is_letter(c) or unicode.is_digit(c) or c == '\'' { c } else { ' ' })
  }

  spaced.words().map(word => "{word}")
}

pub type Spelling = exact | one_typo

// Short words are left out, since so many of them are one letter from another.
const min_typo_letters = 5

// Whether one letter is missing, extra or wrong, or two neighbors are swapped.
fn is_typo_of(word: Str, wanted: Str) -> Bool {
  a = word.char_list()
  b = wanted.char_list()
  if min(a.size, b.size) < min_typo_letters { return false }
  var start = 0, end_a = a.size, end_b = b.size
  while start < end_a and start < end_b and a[start] == b[start] { start += 1 }
  while start < end_a and start < end_b and a[end_a - 1] == b[end_b - 1] {
    end_a -= 1
    end_b -= 1
  }

  if end_a - start <= 1 and end_b - start <= 1 { return true }
  end_a - start == 2
    and end_b - start == 2
    and a[start] == b[start + 1]
    and a[start + 1] == b[start]
}

fn has_phrase_at(words: [Text], start: Size, phrase: [Text], spelling: Spelling) -> Bool {
  every offset in 0..phrase.size {
    words[start + offset] == phrase[offset]
      or (spelling is :one_typo and is_typo_of(words[start + offset], phrase[offset]))
  }
}

fn has_phrase(words: [Text], phrase: [Text], spelling: Spelling) -> Bool {
  any start in 0..=words.size - phrase.size { has_phrase_at(words, start, phrase, spelling) }
}

// Whether `words` has one of the phrases, word for word.
pub spec fn has_one_of(words: [Text], phrases: [Words]) -> Bool {
  any phrase in phrases {
    any start in 0..=words.size - phrase.size {
      every offset in 0..phrase.size { words[start + offset] == phrase[offset] }
    }
  }
}

// Whether `words` is `whole` with some words blanked. No phrase can span a blank, as it could a gap
// where words were removed.
pub spec fn is_blanked_from(words: [Text], whole: [Text]) -> Bool {
  words.size == whole.size and every at, word in words { word == "" or word == whole[at] }
}

// The phrases that stand for one thing. `denials` are those of them that have a denying word.
pub type Vocabulary { pub readonly phrases: List<Words>, pub readonly denials: List<Words> }
  claim every phrase in @phrases { not phrase.has("") }
  claim every phrase in @denials { not phrase.has("") }

// A phrase that's listed twice, even as a plural, still scores once.
pub fn Vocabulary.of(phrases: [Text]) -> Vocabulary {
  claim every phrase in phrases { result.phrases.has(words_of(phrase)) }
  claim every words in result.phrases {
    any phrase in phrases { words == words_of(phrase) }
  }

  claim every words in result.denials {
    any phrase in phrases { words == words_of(phrase) and has_denying_word(phrase) }
  }

  var distinct = List<Words>()
  for phrase in phrases { distinct.push_unique(words_of(phrase)) }
  denials = phrases.filter(phrase => has_denying_word(phrase)).map(phrase => words_of(phrase))
  Vocabulary { phrases: distinct, denials }
}

// Each phrase that appears scores a point for each of its words.
pub fn Vocabulary.score(self, words: [Text], spelling: Spelling = :exact) -> Int {
  claim if spelling is :exact and result > 0 { has_one_of(words, @phrases) }

  @phrases.sum(phrase => if has_phrase(words, phrase, spelling) { phrase.size } else { 0 })
}

pub fn Vocabulary.appears_in(self, text: Str) -> Bool { @score(words_of(text)) > 0 }

pub fn Vocabulary.phrases_in(self, words: [Text]) -> List<Words> {
  @phrases.filter(phrase => has_phrase(words, phrase, :exact))
}

// Where a phrase stands among a line's words.
pub data Place { start: Size, end: Size }

pub spec fn stands_at(words: [Text], start: Int, phrase: [Text]) -> Bool {
  0 <= start <= words.size - phrase.size
    and every offset in 0..phrase.size { words[start + offset] == phrase[offset] }
}

pub spec fn has_phrase_place(places: [Place], start: Int, phrase: [Text]) -> Bool {
  any place in places { place.start == start and place.end == start + phrase.size }
}

pub fn Vocabulary.places_in(self, words: [Text], spelling: Spelling = :exact) -> List<Place> {
  claim every phrase in @phrases {
    every start in 0..=words.size {
      if stands_at(words, start, phrase) { has_phrase_place(result, start, phrase) }
    }
  }

  var places = List<Place>()
  for phrase in @phrases { places.append(places_of(words, phrase, spelling)) }

  places
}

fn places_of(words: [Text], phrase: [Text], spelling: Spelling) -> List<Place> {
  claim every start in 0..=words.size {
    if stands_at(words, start, phrase) { has_phrase_place(result, start, phrase) }
  }

  var places = List<Place>()
  for start in 0..words.size - phrase.size + 1 {
    if has_phrase_at(words, start, phrase, spelling) {
      places.push(Place { start, end: start + phrase.size })
    }
  }

  places
}

// Leaves out the words of each phrase that appears.
pub fn Vocabulary.remove_from(self, words: [Text]) -> Words {
  found = @phrases_in(words)
  words.filter(word => not found.any(phrase => phrase.has(word)))
}

pub fn Vocabulary.fits_by_denial(self, words: [Text]) -> Bool {
  claim result == has_one_of(words, @denials)

  @denials.any(phrase => has_phrase(words, phrase, :exact))
}

pub data Candidate { name: Text, score: Int }

pub spec fn leads(candidate: Candidate, candidates: [Candidate]) -> Bool {
  candidate.score > 0 and every other in candidates { other.score <= candidate.score }
}

pub spec fn leads_alone(at: Int, candidates: [Candidate]) -> Bool {
  candidates.get(at) is some(leader)
    and leader.score > 0
    and every other_at, other in candidates { other_at == at or other.score < leader.score }
}

// Returns the names that fit best: none if nothing fits at all, and several in a tie.
pub fn leaders(candidates: [Candidate]) -> List<Text> {
  claim every name in result {
    any candidate in candidates { candidate.name == name and leads(candidate, candidates) }
  }

  claim every candidate in candidates {
    if leads(candidate, candidates) { result.has(candidate.name) }
  }

  claim every at, candidate in candidates {
    if leads_alone(at, candidates) { result == [candidate.name] }
  }

  top = candidates.max_by(candidate => candidate.score) else return []
  if top.score <= 0 { return [] }
  candidates.filter(candidate => candidate.score == top.score).map(candidate => candidate.name)
}
