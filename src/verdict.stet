// Judges one case from its transcript, and from nothing else.
import ./exercise { Case, Exercise, Expected }
import ./results
import ./statements { Said, Statement, statements_in }
import ./transcript { Ending, Event, Transcript }

// A held case waits for the teacher. Its points are neither earned nor lost.
pub type Outcome = earned | lost | held

// `at` is the position of the event that the note is about, or none if it's about the ending.
pub data Note { at: Size?, outcome: Outcome, text: Text }

pub data Verdict { outcome: Outcome, notes: List<Note> }

pub fn judge(lesson: Exercise, case: Case, record: Transcript) -> Verdict {
  if decided_by_ending(record) is some(note) {
    return Verdict { outcome: note.outcome, notes: [note] }
  }

  notes = Evidence {
    lesson,
    events: record.events,
    stated: statements_in(lesson, record.events),
  }.notes(case, record.ending)

  Verdict { outcome: worst(notes), notes }
}

fn worst(notes: [Note]) -> Outcome {
  if notes.any(note => note.outcome is :lost) { return :lost }
  if notes.any(note => note.outcome is :held) { :held } else { :earned }
}

fn at_end(outcome: Outcome, text: Str) -> Note { Note { at: none, outcome, text } }

fn decided_by_ending(record: Transcript) -> Note? {
  match record.ending {
    :unclear_prompt(question, tied) => at_end(:held, describe_unclear(question, tied))
    :not_graded(why) => at_end(:held, "it couldn't be graded: {why}")
    :runaway(kind) => at_end(:lost, "it was stopped as an endless loop: {kind.description}")
    :killed(signal) => at_end(:lost, "it was killed by {signal_name(signal)}")
    :exited(code) => crash_in(record.events, code)
    :out_of_answers(..) => none
  }
}

fn describe_unclear(question: Str, tied: [Text]) -> Text {
  if question.is_empty() { return "it waited for input without saying what it wanted" }
  if tied.is_empty() { return "the prompt \"{question}\" fits none of the values" }
  "the prompt \"{question}\" fits {tied.join(" and ")} equally well"
}

table fault_name(signal: Int) -> Str? {
  4    => "an illegal instruction"
  6    => "an abort"
  7    => "a bus error"
  8    => "an arithmetic fault, such as a division by zero"
  11   => "a segmentation fault"
  25   => "the limit on a file's size"
  else => none
}

fn signal_name(signal: Int) -> Text {
  if fault_name(signal) is some(name) { name } else { "signal {signal}" }
}

// What Python, Java, Go, Rust, Node, C# and Ruby print when nothing catches an error.
const crash_marks: List<Text> = [
  "Traceback (most recent call last)",
  "SyntaxError",
  "IndentationError",
  "Exception in thread",
  "panic: ",
  "panicked at",
  "Node.js v",
  "Unhandled exception",
  "<main>'",
]

// A code other than 0 is no crash by itself, since that's a proper way to turn down bad input.
fn crash_in(events: [Event], code: Int) -> Note? {
  if code == 0 { return none }

  // A shell reports its child's signal by adding 128.
  if code > 128 and fault_name(code - 128) is some(name) {
    return at_end(:lost, "it was killed by {name}")
  }

  at = try events.find_where(event => {
    event is :output(line) and crash_marks.any(mark => line.contains(mark))
  })

  Note { at, outcome: :lost, text: "it crashed here" }
}

type Evidence { lesson: read Exercise, events: [Event], stated: List<Statement> }

fn Evidence.notes(self, case: Case, _ending: Ending) -> List<Note> {
  case.expected.map((name, expected) => @result_note(name, expected))
}

fn Evidence.result_note(self, name: Str, expected: Expected) -> Note {
  wanted = match expected {
    :number(written, ..) | :choice(written) => written
  }

  is_only = @lesson.results.count((_, kind) => kind.choices.is_empty()) == 1
  match results.find(@stated, name, expected, is_only) {
    :right(found) => Note { at: found.at, outcome: :earned, text: "{name} is right" }
    :wrong(found) => Note {
      at: found.at,
      outcome: :lost,
      text: "{name} should be {wanted}, not {shown(found.said)}",
    }
    :unsure(found) => Note {
      at: found.at,
      outcome: :held,
      text: "{name} should be {wanted}, but is this {shown(found.said)} meant as {name}?",
    }
    :missing => at_end(:lost, "it never gave {name}, which should be {wanted}")
  }
}

fn shown(said: Said) -> Str {
  match said {
    :number(written, _) | :choice(_, written) => written
  }
}
