// Works out which value a freely worded prompt asks for.
import unicode
import ./exercise { Exercise }
import ./vocabulary {
  Candidate, Spelling, Vocabulary, leaders, leads, leads_alone, stands_at, words_of,
}

pub data Prompt {
  student: Text,
  question: Text,
  bad_value: Text?,      // the value that was just given a bad answer, if any
  has_complained: Bool,  // whether the program has complained since that answer
}

pub type Meaning =
  | value(Text)
  // `tied` is empty unless its words also fit several values equally well
  | pause(tied: List<Text>)
  | tie(List<Text>)
  | unknown

const fillers = Vocabulary.of([
  "enter", "type", "input", "it", "here", "please", "your", "answer", "choice", "value",
])

const pauses = Vocabulary.of([
  "press enter", "hit enter", "press return", "hit return", "press any key", "hit any key",
])

const pause_openers = Vocabulary.of(["press enter to", "hit enter to", "press any key"])

// Returns where the question is among the lines before a wait. That's the last line, unless it only
// marks the place to type, as "> " and "Your answer:" do. Looking any further up would take a
// banner's words for the question's.
pub fn find_question(lesson: Exercise, lines: [Text]) -> Size? {
  lines.find_last_where(line => says_something(lesson, line))
}

fn says_something(lesson: Exercise, line: Str) -> Bool {
  words = words_of(line).filter(word => word.chars.any(c => unicode.is_letter(c)))
  words.any(word => fillers.score([word]) == 0)
    or lesson.values.any((_, wording) => wording.score(words) > 0)
}

spec fn is_tied(scored: [Candidate]) -> Bool {
  any a in scored {
    any b in scored { a.name != b.name and leads(a, scored) and leads(b, scored) }
  }
}

spec fn fits_nothing(scored: [Candidate]) -> Bool {
  every candidate in scored { candidate.score <= 0 }
}

// Whether "and" stands between a phrase of one value and a phrase of another.
spec fn joins_two_values(lesson: Exercise, words: [Text]) -> Bool {
  any first, before in lesson.values { joins_another(lesson, words, first, before) }
}

spec fn joins_another(lesson: Exercise, words: [Text], first: Str, before: Vocabulary) -> Bool {
  any second, after in lesson.values { first != second and joins(words, before, after) }
}

spec fn joins(words: [Text], before: Vocabulary, after: Vocabulary) -> Bool {
  opaque
  any at, word in words {
    word == "and"
      and (any phrase in before.phrases {
        any start in 0..=at - phrase.size { stands_at(words, start, phrase) }
      })
      and any phrase in after.phrases {
        any start in at + 1..=words.size { stands_at(words, start, phrase) }
      }
  }
}

pub fn interpret(lesson: Exercise, prompt: Prompt) -> Meaning {
  // Typos count only if nothing fits exactly.
  spec exactly = candidates(lesson, prompt, :exact)
  spec scored = if fits_nothing(exactly) { candidates(lesson, prompt, :one_typo) } else { exactly }

  // Only the teacher breaks a tie, and one that looks like a pause is still reported as a tie.
  claim if is_tied(scored) and ruling_on(lesson, prompt) is none {
    result is :tie(_) or (result is :pause(tied) and not tied.is_empty())
  }

  // So is a prompt that may ask for two values, whatever they score.
  claim if joins_two_values(lesson, words_of(prompt.question))
      and ruling_on(lesson, prompt) is none {
    result is :tie(_) or (result is :pause(tied) and not tied.is_empty())
  }

  // A prompt that fits one value best asks for that one, unless it reads as a pause or joins two.
  spec spelling = if fits_nothing(exactly) { Spelling.one_typo } else { Spelling.exact }
  claim every at, candidate in scored {
    if leads_alone(at, scored)
        and ruling_on(lesson, prompt) is none
        and joined_values(lesson, words_of(prompt.question), spelling).is_empty() {
      result == :value(candidate.name) or (result is :pause(tied) and tied.is_empty())
    }
  }

  claim if result is :pause(_) {
    begins_as_pause(prompt.question)
      or (fits_nothing(exactly) and pauses.appears_in(prompt.question))
  }

  if ruling_on(lesson, prompt) is some(name) { return :value(name) }
  exact = best_fit(candidates(lesson, prompt, :exact))
  joined =
    joined_values(lesson, words_of(prompt.question), if exact is none { :one_typo } else { :exact })
  fit: Meaning? = if joined.is_empty() {
    exact else best_fit(candidates(lesson, prompt, :one_typo))
  } else {
    :tie(joined)
  }

  if begins_as_pause(prompt.question) or (exact is none and pauses.appears_in(prompt.question)) {
    return :pause(if fit is some(:tie(names)) { names } else { [] })
  }

  if fit is some(meaning) { return meaning }
  if prompt.has_complained and prompt.bad_value is some(name) { return :value(name) }
  :unknown
}

// The values that have "and" between their words and another value's.
fn joined_values(lesson: Exercise, words: [Text], spelling: Spelling) -> List<Text> {
  claim if joins_two_values(lesson, words) { not result.is_empty() }
  claim words.has("and") or result.is_empty()

  var joined = List<Text>()
  for name, own in lesson.values {
    is_joined = lesson.values.any((other_name, other) => {
      other_name != name
        and (has_and_between(words, own, other, spelling)
          or has_and_between(words, other, own, spelling))
    })

    if is_joined { joined.push(name) }
  }

  joined
}

fn has_and_between(
  words: [Text],
  before: Vocabulary,
  after: Vocabulary,
  spelling: Spelling,
) -> Bool {
  claim if joins(words, before, after) { result }
  claim words.has("and") or not result

  first = before.places_in(words, spelling).min_by(place => place.end) else return false
  last = after.places_in(words, spelling).max_by(place => place.start) else return false
  first.end < last.start and words[first.end..last.start].has("and")
}

// A ruling for this student comes before one for the whole class.
fn ruling_on(lesson: Exercise, prompt: Prompt) -> Text? {
  words = words_of(prompt.question)
  rulings = lesson.rulings.filter(ruling => words_of(ruling.prompt) == words)
  own = rulings.first_where(ruling => ruling.student is some(name) and name == prompt.student)
  own?.value else rulings.first_where(ruling => ruling.student is none)?.value
}

// "Press Enter to see your tip" names a value, but doesn't ask for it. With an "or", it may.
fn begins_as_pause(question: Str) -> Bool {
  words = words_of(question)
  pause_openers.score(words.first_items(3)) > 0 and not words.has("or")
}

const requests = Vocabulary.of(["type", "enter", "input", "write", "give"])
const sentence_ends = ascii_set(".!")

// Whether a prompt that reads as a pause can only be one. "Type it and press Enter" and "Amount
// (press Enter to quit)" may want a value for which the vocabulary has no word.
pub fn is_plain_pause(question: Str) -> Bool {
  words = words_of(question)
  if words.has("or") or words.has("after") { return false }
  if words.has("any") and words.has("key") { return true }
  for sentence in question.split_in(sentence_ends) {
    if pauses.appears_in(sentence) {
      return pauses.score(words_of(sentence).filter(word => word != "please").first_items(2)) > 0
    }

    if requests.appears_in(sentence) or sentence.contains("?") { return false }
  }

  false
}

fn candidates(lesson: Exercise, prompt: Prompt, spelling: Spelling) -> List<Candidate> {
  // Every value is scored, and by its own words alone unless it was just given a bad answer.
  claim result.size == lesson.values.size
  claim every at, entry in lesson.values.entry_list() {
    result[at].name == entry.key
      and (prompt.bad_value == entry.key
        or result[at].score == entry.value.score(words_of(prompt.question), spelling))
  }

  words = words_of(prompt.question)
  lesson.values.map((name, wording) => {
    own = wording.score(words, spelling)
    is_retry = prompt.bad_value is some(bad) and bad == name
    score = if is_retry { retry_score(lesson, name, own, words, spelling) } else { own }
    Candidate { name, score }
  })
}

const retry_words = Vocabulary.of(["again", "another"])

// After a bad answer, a complaint such as "Try again" scores for that value, on top of its `own`
// words. But "Tip (must be a number)" may be the next question, so there it can only make a tie.
fn retry_score(lesson: Exercise, name: Str, own: Int, words: [Text], spelling: Spelling) -> Int {
  score = own + lesson.complaints.score(words)
  rest = retry_words.remove_from(lesson.complaints.remove_from(words))
  var best_other = 0, has_rival = false
  for other, wording in lesson.values {
    if other == name { continue }
    best_other = max(best_other, wording.score(words, spelling))
    fit = wording.score(rest, if own > 0 { spelling } else { :one_typo })
    if fit >= max(own, 1) { has_rival = true }
  }

  if has_rival { min(score, max(own, best_other)) } else { score }
}

fn best_fit(scored: [Candidate]) -> Meaning? {
  claim if is_tied(scored) { result is some(:tie(tied)) and not tied.is_empty() }
  claim every at, candidate in scored {
    if leads_alone(at, scored) { result is some(:value(name)) and name == candidate.name }
  }

  claim (result is none) == scored.all(candidate => candidate.score <= 0)
  claim if result is some(:value(name)) {
    every candidate in scored {
      if leads(candidate, scored) { candidate.name == name }
    }
  }

  names = leaders(scored)
  match names.size {
    0 => none
    1 => :value(names[0])
    else => :tie(names)
  }
}
