// Judges one case from its transcript, and from nothing else.
part answer_lists
part bad_answers
part crashes
part end_of_input
part evidence
part further_rounds
part quoting
part result_notes

import ./acceptance { seems_to_accept_yet_asks_again }
import ./doubts {
  ends_with_own_line, is_last_own_line, is_only_in_doubt, leaves_in_doubt, quotes, quotes_doubts,
  shows_doubts,
}
import ./exercise { Case, Exercise, Expected, Plan }
import ./greetings { has_greeting }
import ./numbers { run_on_numbers }
import ./printed { a_right_statement_is_printed, is_given_at, is_printed }
import ./prompts { is_plain_pause }
import ./results
import ./right_run { has_bad_answer, is_right_run }
import ./statements { Said, Statement, is_borne_out, is_from_program, statements_in, under_heading }
import ./transcript { Ending, Event, Transcript, is_shell_error, valid_answers_in }
import ./vocabulary { is_bare_denial }

// A held case waits for the teacher. Its points are neither earned nor lost.
pub type Outcome = earned | lost | held

// `at` is the position of the event that the note is about, or none if it's about the ending.
pub data Note { at: Size?, outcome: Outcome, text: Text }

// Whether a note is about the ending, or about an event that a report shows.
pub spec fn has_place(note: Note, events: [Event]) -> Bool {
  note.at is none
    or (note.at is some(at) and events.get(at) is some(event) and event is not :echo(_))
}

pub data Verdict { outcome: Outcome, notes: List<Note> }

spec fn has_tied_pause(events: [Event]) -> Bool {
  any event in events { event is :enter(_, tied) and not tied.is_empty() }
}

spec fn has_only_plain_pauses(events: [Event]) -> Bool {
  every event in events {
    if event is :enter(question, tied) { tied.is_empty() and is_plain_pause(question) }
  }
}

// The claims here are the ones that students rely on. Those on its helpers are steps toward them.
pub fn judge(lesson: Exercise, case: Case, record: Transcript) -> Verdict {
  spec stated = statements_in(lesson, record.events)

  claim if record.ending is :unclear_prompt(..) | :not_graded(_) { result.outcome is :held }
  claim if has_tied_pause(record.events) { result.outcome is not :lost }
  claim if record.ending is :runaway(_) {
    result.outcome == if has_only_plain_pauses(record.events) { :lost } else { :held }
  }

  // Every expected result has to be plainly stated in a line of the program's own, and not in an
  // echo. A program may quit at a bad answer, so those cases are left out.
  claim if result.outcome is :earned and not has_bad_answer(record.events) {
    every name, expected in case.expected { is_printed(lesson, record.events, name, expected) }
  }

  // A right program earns its case.
  claim if is_right_run(lesson, case, record.events, stated, record.ending) {
    result.outcome is :earned
  }

  // One that seems to give a result for a bad answer earns nothing by asking again.
  claim if seems_to_accept_yet_asks_again(lesson, record.events, stated) {
    result.outcome is not :earned
  }

  // If all that's amiss is a choice that can't be told, the case is held and the line is quoted.
  claim if is_only_in_doubt(lesson, case, record.events, stated, record.ending) {
    result.outcome is :held and shows_doubts(result.notes, case, record.events, stated)
  }

  // A student is always told where and why.
  claim every note in result.notes { has_place(note, record.events) }
  claim if result.outcome is :lost { result.notes.any(note => note.outcome is :lost) }
  claim if result.outcome is :held { result.notes.any(note => note.outcome is :held) }
  claim if result.outcome is :earned { result.notes.all(note => note.outcome is :earned) }

  notes = notes_on(lesson, case, record)

  // A doubt is quoted by a note that holds the case.
  prove if is_only_in_doubt(lesson, case, record.events, stated, record.ending) {
    notes.any(note => note.outcome is :held)
  }

  // Enter was only a guess at such a prompt, and whatever went wrong may have come of that.
  if worst(notes) is :lost and guessed_enter_in(record.events, notes) is some(doubt) {
    return Verdict { outcome: :held, notes: [doubt] + notes.map(note => excused(note)) }
  }

  Verdict { outcome: worst(notes), notes }
}

// The notes on a case, allowing for how it ended and for lists of answers that got out of step.
//
// Five of `judge`'s claims are repeated here and on `Evidence.notes`, in terms of the notes. Each
// of the three adds or excuses notes, so each could break them, and each one's proof starts from
// the claims of the one that it calls. To add such a claim, add it to all three.
fn notes_on(lesson: Exercise, case: Case, record: Transcript) -> List<Note> {
  spec stated = statements_in(lesson, record.events)

  claim if result.all(note => note.outcome is :earned) and not has_bad_answer(record.events) {
    every name, expected in case.expected { is_printed(lesson, record.events, name, expected) }
  }

  claim if is_right_run(lesson, case, record.events, stated, record.ending) {
    result.all(note => note.outcome is :earned)
  }

  claim if seems_to_accept_yet_asks_again(lesson, record.events, stated) {
    result.any(note => note.outcome is not :earned)
  }

  claim if is_only_in_doubt(lesson, case, record.events, stated, record.ending) {
    shows_doubts(result, case, record.events, stated)
  }

  claim every note in result { has_place(note, record.events) }

  if decided_by_ending(record) is some(note) { return [note] }
  evidence = Evidence {
    lesson,
    events: record.events,
    stated: statements_in(lesson, record.events),
    last_answer: last_answer_in(record),
  }

  notes = evidence.notes(case, record.ending)
  if worst(notes) is :lost and evidence.list_in_doubt(case) is some(doubt) {
    return [doubt] + notes.map(note => excused(note))
  }

  if worst(notes) is :earned and evidence.result_out_of_step(case) is some(doubt) {
    return notes + [doubt]
  }

  notes
}

// A note on the first prompt that got Enter, though it fit several values equally well, or may have
// wanted a value and came before anything went wrong.
fn guessed_enter_in(events: [Event], notes: [Note]) -> Note? {
  for at, event in events {
    :enter(question, tied) = event else continue
    was_lost = notes.any(note => note.outcome is :lost and note.at is some(noted) and noted < at)
    if not tied.is_empty() or not (is_plain_pause(question) or was_lost) {
      return Note {
        at,
        outcome: :held,
        text: "{describe_unclear(question, tied)}, and got only Enter",
      }
    }
  }

  none
}

fn excused(note: Note) -> Note {
  if note.outcome is :lost { Note { ..note, outcome: :held } } else { note }
}

fn worst(notes: [Note]) -> Outcome {
  if notes.any(note => note.outcome is :lost) { return :lost }
  if notes.any(note => note.outcome is :held) { :held } else { :earned }
}

fn at_end(outcome: Outcome, text: Str) -> Note { Note { at: none, outcome, text } }

fn decided_by_ending(record: Transcript) -> Note? {
  match record.ending {
    :unclear_prompt(question, tied) => at_end(:held, describe_unclear(question, tied))
    :not_graded(why) => at_end(:held, "it couldn't be graded: {why}")
    :runaway(kind) => at_end(:lost, "it was stopped as an endless loop: {kind.description}")
    :killed(signal) => at_end(:lost, "it was killed by {signal_name(signal)}")
    :exited(code) => crash_in(record.events, code)
    :out_of_answers(..) => none
  }
}

fn describe_unclear(question: Str, tied: [Text]) -> Text {
  if question.is_empty() { return "it waited for input without saying what it wanted" }
  if tied.is_empty() { return "the prompt \"{question}\" fits none of the values" }
  "the prompt \"{question}\" fits {tied.join(" and ")} equally well"
}

// The notes on each bad answer, an extra question, the end of input and each result, in that order.
// This is where `judge`'s claims are first made true. `notes_on` says why they're repeated.
fn Evidence.notes(self, case: Case, ending: Ending) -> List<Note> {
  claim if result.all(note => note.outcome is :earned) and not has_bad_answer(@events) {
    every name, expected in case.expected { is_printed(@lesson, @events, name, expected) }
  }

  claim if is_right_run(@lesson, case, @events, @stated, ending) {
    result.all(note => note.outcome is :earned)
  }

  claim if seems_to_accept_yet_asks_again(@lesson, @events, @stated) {
    result.any(note => note.outcome is not :earned)
  }

  claim if is_only_in_doubt(@lesson, case, @events, @stated, ending) {
    shows_doubts(result, case, @events, @stated)
  }

  claim every note in result { has_place(note, @events) }

  spec is_in_doubt = is_only_in_doubt(@lesson, case, @events, @stated, ending)
  var notes = List<Note>()
  for at, event in @events {
    invariant not is_in_doubt or notes.all(note => note.outcome is not :lost)
    invariant every done, earlier in @events[..at] {
      if earlier is :answer(answer)
          and answer.is_bad
          and acceptance.seems_accepted(@lesson, done, answer.value, @events, @stated) {
        notes.any(note => note.outcome is :held)
      }
    }

    if event is :answer(answer) and answer.is_bad {
      (handling, note) = @handling_of(at, answer.value, ending)
      notes.push(note)

      // It was within its rights to stop there, so the rest of the case doesn't apply.
      if handling is :quit { return notes }
    }
  }

  if ending is :out_of_answers(value, is_same_question) {
    if @next_round_note(case, value) is some(note) {
      notes.push(note)
    } else {
      note = @extra_question_note(case, value, is_same_question)
      unclear = @unclear_results(case)
      if note.outcome is :held { return notes + [note] + unclear }

      // A line in doubt may have been its result, and the question the start of another round.
      if unclear.is_empty() { return notes + [note] }
    }
  }

  for value, plan in case.plans {
    invariant not is_in_doubt or notes.all(note => note.outcome is not :lost)

    tried = @events.count(event => event is :answer(answer) and answer.value == value)
    if tried == 0 and not plan.bad.is_empty() {
      notes.push(at_end(:lost, "it never asked for {value}"))
    }

    if plan.ends_input {
      notes.push(@end_of_input_note(value, not case.expected.is_empty()))
    }
  }

  for name, expected in case.expected {
    invariant not is_in_doubt or notes.all(note => note.outcome is not :lost)
    invariant every done, wanted in case.expected {
      _rest.has(done) or quotes_doubts(notes, @events, @stated, done, wanted)
    }

    notes.append(@result_notes(name, expected))
  }

  notes
}
