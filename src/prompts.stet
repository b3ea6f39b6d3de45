// Works out which value a freely worded prompt asks for.
import unicode
import ./exercise { Exercise }
import ./vocabulary { Candidate, Spelling, Vocabulary, leaders, leads, words_of }

pub data Prompt {
  student: Text,
  question: Text,
  bad_value: Text?,      // the value that was just given a bad answer, if any
  has_complained: Bool,  // whether the program has complained since that answer
}

pub type Reading =
  | value(Text)
  // `tied` is empty unless its words also fit several values equally well
  | pause(tied: List<Text>)
  | tie(List<Text>)
  | unknown

const fillers = Vocabulary.of([
  "enter", "type", "input", "it", "here", "please", "your", "answer", "choice", "value",
])

const pauses = Vocabulary.of([
  "press enter", "hit enter", "press return", "hit return", "press any key", "hit any key",
])

const pause_openers = Vocabulary.of(["press enter to", "hit enter to", "press any key"])

// Returns where the question is among the lines before a wait. That's the last line, unless it only
// marks the place to type, as "> " and "Your answer:" do. Looking any further up would take a
// banner's words for the question's.
pub fn question_line(lesson: Exercise, lines: [Text]) -> Size? {
  lines.find_last_where(line => says_something(lesson, line))
}

fn says_something(lesson: Exercise, line: Str) -> Bool {
  words = words_of(line).filter(word => word.chars.any(c => unicode.is_letter(c)))
  words.any(word => fillers.score([word]) == 0)
    or lesson.values.any((_, wording) => wording.score(words) > 0)
}

spec fn is_tied(scored: [Candidate]) -> Bool {
  any a in scored {
    any b in scored { a.name != b.name and leads(a, scored) and leads(b, scored) }
  }
}

pub fn interpret(lesson: Exercise, prompt: Prompt) -> Reading {
  // Only the teacher breaks a tie.
  claim if is_tied(candidates(lesson, prompt, :exact)) and ruling_on(lesson, prompt) is none {
    if begins_as_pause(prompt.question) { result is :pause(_) } else { result is :tie(_) }
  }

  if ruling_on(lesson, prompt) is some(name) { return :value(name) }
  exact = best_fit(candidates(lesson, prompt, :exact))
  fit = exact else best_fit(candidates(lesson, prompt, :one_typo))
  if begins_as_pause(prompt.question) or (exact is none and pauses.appears_in(prompt.question)) {
    return :pause(if fit is some(:tie(names)) { names } else { [] })
  }

  if fit is some(reading) { return reading }
  if prompt.has_complained and prompt.bad_value is some(name) { return :value(name) }
  :unknown
}

// A ruling for this student comes before one for the whole class.
fn ruling_on(lesson: Exercise, prompt: Prompt) -> Text? {
  words = words_of(prompt.question)
  rulings = lesson.rulings.filter(ruling => words_of(ruling.prompt) == words)
  own = rulings.first_where(ruling => ruling.student is some(name) and name == prompt.student)
  own?.value else rulings.first_where(ruling => ruling.student is none)?.value
}

// "Press Enter to see your tip" names a value, but doesn't ask for it. With an "or", it may.
fn begins_as_pause(question: Str) -> Bool {
  words = words_of(question)
  pause_openers.score(words.first_items(3)) > 0 and not words.has("or")
}

fn candidates(lesson: Exercise, prompt: Prompt, spelling: Spelling) -> List<Candidate> {
  words = words_of(prompt.question)
  lesson.values.map((name, wording) => {
    // After a bad answer, "Try again" asks for that value, and doesn't offer another round.
    is_retry = prompt.bad_value is some(bad) and bad == name
    complaint = if is_retry { lesson.complaints.score(words) } else { 0 }
    Candidate { name, score: wording.score(words, spelling) + complaint }
  })
}

fn best_fit(scored: [Candidate]) -> Reading? {
  claim if is_tied(scored) { result is some(:tie(_)) }
  claim (result is none) == scored.all(candidate => candidate.score <= 0)
  claim if result is some(:value(name)) {
    every candidate in scored {
      if leads(candidate, scored) { candidate.name == name }
    }
  }

  names = leaders(scored)
  match names.size {
    0 => none
    1 => :value(names[0])
    else => :tie(names)
  }
}
