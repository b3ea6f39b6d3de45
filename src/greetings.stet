// Finds greetings and goodbyes, which often name the exercise but state none of its choices.
import ./exercise { Exercise }
import ./vocabulary { Words, is_blanked_from, words_of }

// These are as `words_of` gives them, so the first is both "thanks" and "thank you".
const greeting_words: List<Text> = ["thank", "welcome", "goodbye", "bye"]

fn begins_greeting(lesson: Exercise, word: Str) -> Bool {
  greeting_words.has(word) and not lesson.results.any((_, kind) => {
    kind.choices.any((_, wording) => wording.phrases.any(phrase => phrase.has(word)))
  })
}

pub fn has_greeting(lesson: Exercise, line: Str) -> Bool {
  words_of(line).any(word => begins_greeting(lesson, word))
}

// The words of `text`, with each greeting blanked to the end of its sentence. `text` ends with
// `line`, and may begin with the line above it, whose greeting stops there.
pub fn words_outside_greetings(lesson: Exercise, text: Str, line: Str) -> Words {
  claim is_blanked_from(result, words_of(text))

  var words = words_of(text), start = 0
  for sentence in sentences(text.trim_suffix(line)) + sentences(line) {
    own = words_of(sentence)
    if own.find_where(word => begins_greeting(lesson, word)) is some(first) {
      for at in start + first..start + own.size { words[at] = "" }
    }

    start += own.size
  }

  words
}

// The dot of "1.0" or "leap.py" ends no sentence.
fn sentences(text: Str) -> List<Text> {
  var found = List<Text>(), start = 0
  for at, byte in text.bytes {
    is_inside_word = text.get(at + 1) is some(next) and (next.is_letter() or next.is_digit())
    if byte is '!' | '?' or (byte == '.' and not is_inside_word) {
      found.push(text[replace(edit start, at + 1)..at])
    }
  }

  found.push(text[start..])
  found
}
