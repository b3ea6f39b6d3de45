// Judges one case from its transcript, and from nothing else.
import ./doubts {
  ends_with_own_line, is_last_own_line, is_only_in_doubt, leaves_in_doubt, quotes, quotes_doubts,
  shows_doubts,
}
import ./exercise { Case, Exercise, Expected, Plan }
import ./greetings { has_greeting }
import ./numbers { run_on_numbers }
import ./printed { a_right_statement_is_printed, is_given_at, is_printed }
import ./prompts { is_plain_pause }
import ./results
import ./right_run { has_bad_answer, is_right_run, only_asks_again }
import ./statements { Said, Statement, is_borne_out, is_from_program, statements_in, under_heading }
import ./transcript { Ending, Event, Transcript, is_shell_error, valid_answers_in }
import ./vocabulary { is_bare_denial }

// A held case waits for the teacher. Its points are neither earned nor lost.
pub type Outcome = earned | lost | held

// `at` is the position of the event that the note is about, or none if it's about the ending.
pub data Note { at: Size?, outcome: Outcome, text: Text }

// Whether a note is about the ending, or about an event that a report shows.
pub spec fn has_place(note: Note, events: [Event]) -> Bool {
  note.at is none
    or (note.at is some(at) and events.get(at) is some(event) and event is not :echo(_))
}

pub data Verdict { outcome: Outcome, notes: List<Note> }

spec fn has_tied_pause(events: [Event]) -> Bool {
  any event in events { event is :enter(_, tied) and not tied.is_empty() }
}

spec fn has_only_plain_pauses(events: [Event]) -> Bool {
  every event in events {
    if event is :enter(question, tied) { tied.is_empty() and is_plain_pause(question) }
  }
}

pub fn judge(lesson: Exercise, case: Case, record: Transcript) -> Verdict {
  spec stated = statements_in(lesson, record.events)

  claim if record.ending is :unclear_prompt(..) | :not_graded(_) { result.outcome is :held }
  claim if has_tied_pause(record.events) { result.outcome is not :lost }
  claim if record.ending is :runaway(_) {
    result.outcome == if has_only_plain_pauses(record.events) { :lost } else { :held }
  }

  // Every expected result has to be plainly stated in a line of the program's own, and not in an
  // echo. A program may quit at a bad answer, so those cases are left out.
  claim if result.outcome is :earned and not has_bad_answer(record.events) {
    every name, expected in case.expected { is_printed(lesson, record.events, name, expected) }
  }

  // A right program earns its case.
  claim if is_right_run(lesson, case, record.events, stated, record.ending) {
    result.outcome is :earned
  }

  // One that seems to give a result for a bad answer earns nothing by asking again.
  claim if only_asks_again(lesson, record.events, stated) { result.outcome is not :earned }

  // If all that's amiss is a choice that can't be told, the case is held and the line is quoted.
  claim if is_only_in_doubt(lesson, case, record.events, stated, record.ending) {
    result.outcome is :held and shows_doubts(result.notes, case, record.events, stated)
  }

  // A student is always told where and why.
  claim every note in result.notes { has_place(note, record.events) }
  claim if result.outcome is :lost { result.notes.any(note => note.outcome is :lost) }
  claim if result.outcome is :held { result.notes.any(note => note.outcome is :held) }
  claim if result.outcome is :earned { result.notes.all(note => note.outcome is :earned) }

  notes = notes_on(lesson, case, record)

  // A doubt is quoted by a note that holds the case.
  prove if is_only_in_doubt(lesson, case, record.events, stated, record.ending) {
    notes.any(note => note.outcome is :held)
  }

  // Enter was only a guess at such a prompt, and whatever went wrong may have come of that.
  if worst(notes) is :lost and guessed_enter_in(record.events, notes) is some(doubt) {
    return Verdict { outcome: :held, notes: [doubt] + notes.map(note => excused(note)) }
  }

  Verdict { outcome: worst(notes), notes }
}

fn notes_on(lesson: Exercise, case: Case, record: Transcript) -> List<Note> {
  spec stated = statements_in(lesson, record.events)

  claim if result.all(note => note.outcome is :earned) and not has_bad_answer(record.events) {
    every name, expected in case.expected { is_printed(lesson, record.events, name, expected) }
  }

  claim if is_right_run(lesson, case, record.events, stated, record.ending) {
    result.all(note => note.outcome is :earned)
  }

  claim if only_asks_again(lesson, record.events, stated) {
    result.any(note => note.outcome is not :earned)
  }

  claim if is_only_in_doubt(lesson, case, record.events, stated, record.ending) {
    shows_doubts(result, case, record.events, stated)
  }

  claim every note in result { has_place(note, record.events) }

  if decided_by_ending(record) is some(note) { return [note] }
  evidence = Evidence {
    lesson,
    events: record.events,
    stated: statements_in(lesson, record.events),
    last_answer: last_answer_in(record),
  }

  notes = evidence.notes(case, record.ending)
  if worst(notes) is :lost and evidence.list_in_doubt(case) is some(doubt) {
    return [doubt] + notes.map(note => excused(note))
  }

  if worst(notes) is :earned and evidence.result_out_of_step(case) is some(doubt) {
    return notes + [doubt]
  }

  notes
}

// A note on the first prompt that got Enter, though it fit several values equally well, or may have
// wanted a value and came before anything went wrong.
fn guessed_enter_in(events: [Event], notes: [Note]) -> Note? {
  for at, event in events {
    :enter(question, tied) = event else continue
    was_lost = notes.any(note => note.outcome is :lost and note.at is some(noted) and noted < at)
    if not tied.is_empty() or not (is_plain_pause(question) or was_lost) {
      return Note {
        at,
        outcome: :held,
        text: "{describe_unclear(question, tied)}, and got only Enter",
      }
    }
  }

  none
}

fn excused(note: Note) -> Note {
  if note.outcome is :lost { Note { ..note, outcome: :held } } else { note }
}

fn worst(notes: [Note]) -> Outcome {
  if notes.any(note => note.outcome is :lost) { return :lost }
  if notes.any(note => note.outcome is :held) { :held } else { :earned }
}

fn at_end(outcome: Outcome, text: Str) -> Note { Note { at: none, outcome, text } }

fn decided_by_ending(record: Transcript) -> Note? {
  match record.ending {
    :unclear_prompt(question, tied) => at_end(:held, describe_unclear(question, tied))
    :not_graded(why) => at_end(:held, "it couldn't be graded: {why}")
    :runaway(kind) => at_end(:lost, "it was stopped as an endless loop: {kind.description}")
    :killed(signal) => at_end(:lost, "it was killed by {signal_name(signal)}")
    :exited(code) => crash_in(record.events, code)
    :out_of_answers(..) => none
  }
}

fn describe_unclear(question: Str, tied: [Text]) -> Text {
  if question.is_empty() { return "it waited for input without saying what it wanted" }
  if tied.is_empty() { return "the prompt \"{question}\" fits none of the values" }
  "the prompt \"{question}\" fits {tied.join(" and ")} equally well"
}

table fault_name(signal: Int) -> Str? {
  4    => "an illegal instruction"
  6    => "an abort"
  7    => "a bus error"
  8    => "an arithmetic fault, such as a division by zero"
  11   => "a segmentation fault"
  25   => "the limit on a file's size"
  else => none
}

fn signal_name(signal: Int) -> Text {
  if fault_name(signal) is some(name) { name } else { "signal {signal}" }
}

// What Python, Java, Go, Rust, Node, C# and Ruby print when nothing catches an error.
const crash_marks: List<Text> = [
  "Traceback (most recent call last)",
  "SyntaxError",
  "IndentationError",
  "Exception in thread",
  "panic: ",
  "panicked at",
  "Node.js v",
  "Unhandled exception",
  "<main>'",
]

// A code other than 0 is no crash by itself, since that's a proper way to turn down bad input.
fn crash_in(events: [Event], code: Int) -> Note? {
  if code == 0 { return none }

  // A shell reports its child's signal by adding 128.
  if code > 128 and fault_name(code - 128) is some(name) {
    return at_end(:lost, "it was killed by {name}")
  }

  report = events.find_where(event => {
    event is :output(line) and crash_marks.any(mark => line.contains(mark))
  })

  at = try (report else final_shell_error(events))
  Note { at, outcome: :lost, text: "it crashed here" }
}

// A shell goes on after most errors, so one is a crash only if nothing came after it.
fn final_shell_error(events: [Event]) -> Size? {
  some(:output(line)) = events.last() else return none
  if is_shell_error(line) { events.size - 1 } else { none }
}

// Where the program got the last answer that it had to work with. The repeats that a bad answer
// allows may run out partway through another round, and then that round's answers are left out.
fn last_answer_in(record: Transcript) -> Size? {
  claim if result is some(at) { record.events.get(at) is some(:answer(_)) }
  claim (result is none) == not record.events.any(event => event is :answer(_))

  for at, event in reverse record.events {
    :answer(answer) = event else continue
    is_next_round = record.ending is :out_of_answers(value, _)
      and answer.value != value
      and record.events[..at].any(
        earlier => earlier is :answer(first)
          and first.value == answer.value
          and first.text == answer.text
      )
    if not is_next_round { return at }
  }

  none
}

type Evidence {
  lesson: read Exercise,
  events: [Event],
  stated: List<Statement>,
  last_answer: Size?,
}
  claim every statement in @stated { is_from_program(statement, @events) }
  claim every statement in @stated { is_borne_out(statement, @lesson, @events) }
  claim if @last_answer is some(at) { @events.get(at) is some(:answer(_)) }
  claim (@last_answer is none) == not @events.any(event => event is :answer(_))

fn Evidence.notes(self, case: Case, ending: Ending) -> List<Note> {
  claim if result.all(note => note.outcome is :earned) and not has_bad_answer(@events) {
    every name, expected in case.expected { is_printed(@lesson, @events, name, expected) }
  }

  claim if is_right_run(@lesson, case, @events, @stated, ending) {
    result.all(note => note.outcome is :earned)
  }

  claim if only_asks_again(@lesson, @events, @stated) {
    result.any(note => note.outcome is not :earned)
  }

  claim if is_only_in_doubt(@lesson, case, @events, @stated, ending) {
    shows_doubts(result, case, @events, @stated)
  }

  claim every note in result { has_place(note, @events) }

  spec is_in_doubt = is_only_in_doubt(@lesson, case, @events, @stated, ending)
  var notes = List<Note>()
  for at, event in @events {
    invariant not is_in_doubt or notes.all(note => note.outcome is not :lost)
    invariant every done, earlier in @events[..at] {
      if earlier is :answer(answer)
          and answer.is_bad
          and right_run.seems_accepted(@lesson, done, answer.value, @events, @stated) {
        notes.any(note => note.outcome is :held)
      }
    }

    if event is :answer(answer) and answer.is_bad {
      handling = @handling_of(at, answer.value, ending)
      outcome = if handling is :quit and @lesson.must_ask_again { :lost } else { handling.outcome }
      reply = if handling is :unsure { @quoted_handling(at, answer.value) } else { "" }
      notes.push(Note { at, outcome, text: "{handling.description}{reply}" })

      // It was within its rights to stop there, so the rest of the case doesn't apply.
      if handling is :quit { return notes }
    }
  }

  if ending is :out_of_answers(value, is_same_question) {
    if @next_round_note(case, value) is some(note) {
      notes.push(note)
    } else {
      note = @extra_question_note(case, value, is_same_question)
      unclear = @unclear_results(case)
      if note.outcome is :held { return notes + [note] + unclear }

      // A line in doubt may have been its result, and the question the start of another round.
      if unclear.is_empty() { return notes + [note] }
    }
  }

  for value, plan in case.plans {
    invariant not is_in_doubt or notes.all(note => note.outcome is not :lost)

    tried = @events.count(event => event is :answer(answer) and answer.value == value)
    if tried == 0 and not plan.bad.is_empty() {
      notes.push(at_end(:lost, "it never asked for {value}"))
    }

    if plan.ends_input {
      notes.push(@end_of_input_note(value, not case.expected.is_empty()))
    }
  }

  for name, expected in case.expected {
    invariant not is_in_doubt or notes.all(note => note.outcome is not :lost)
    invariant every done, wanted in case.expected {
      _rest.has(done) or quotes_doubts(notes, @events, @stated, done, wanted)
    }

    notes.append(@result_notes(name, expected))
  }

  notes
}

// A note on a list of answers that may have gone to the wrong questions, since the grader can't
// tell a repeat of one question from the next.
fn Evidence.list_in_doubt(self, case: Case) -> Note? {
  claim if result is some(note) { note.outcome is :held and has_place(note, @events) }

  for value, plan in case.plans {
    if plan.valid.size > 1 and @is_out_of_step(value, plan) {
      return at_end(:held, "did each of its questions for {value} get the right answer?")
    }
  }

  none
}

// A note on a right result that came partway through a repeat of a list. The program may have had
// the answers in another order, and then a wrong one can be right by chance.
fn Evidence.result_out_of_step(self, case: Case) -> Note? {
  claim if result is some(note) { note.outcome is :held and has_place(note, @events) }
  claim if right_run.has_whole_lists(case, @events, @stated) { result is none }

  for name, expected in case.expected {
    :right(found) = results.find(@stated, name, expected, @lesson.has_one_number()) else continue
    for value, plan in case.plans {
      if plan.is_partway_through_repeat(valid_answers_in(@events[..found.at], value)) {
        text = "\"{@quote(found.at)}\" came partway through a repeat of the answers for {value}"
        return Note { at: found.at, outcome: :held, text: "{text}. Did it have them in order?" }
      }
    }
  }

  none
}

// Whether the program began a list again before any result, perhaps from partway through it, or
// complained and quit partway through, perhaps having taken the bad answer for one of the list.
fn Evidence.is_out_of_step(self, value: Str, plan: Plan) -> Bool {
  var given = List<Size>()
  for at, event in @events {
    if event is :answer(answer) and answer.value == value and not answer.is_bad { given.push(at) }
  }

  first_repeat = given.get(plan.valid.size)
  reaction = @reaction(0, first_repeat else @events.size)
  if reaction.has_result or reaction.has_other_number { return false }
  first_repeat is not none
    or (reaction.has_complaint and not plan.bad.is_empty() and 0 < given.size < plan.valid.size)
}

// What a program printed over a stretch of the conversation. The numbers in a complaint, as in "The
// tip must be under 100", aren't results.
data Reaction {
  has_complaint: Bool,
  has_result: Bool,
  has_other_number: Bool,
  has_statement: Bool,       // any number or choice in a line of its own, however it's labeled
  result_lines: List<Size>,  // those that have a result, or look as if they do
  has_new_line: Bool,
  is_silent: Bool,
}

fn Reaction.seems_to_accept(self) -> Bool { not @result_lines.is_empty() and not @has_complaint }

// Lines that are among `earlier` too aren't results either.
fn Evidence.reaction(self, from: Size, to: Size, earlier: [Event] = []) -> Reaction {
  claim if right_run.has_no_result(@stated, from - 1, to) { not result.has_result }
  claim if right_run.states_nothing(@events, @stated, from - 1) { not result.has_statement }
  claim result.has_result
    or result.seems_to_accept()
      == right_run.seems_to_give_result(@lesson, from, to, earlier, @events, @stated)

  familiar = Set.of(earlier.filter_map(event => event.printed()))
  var complaints = Set<Int>(), repeats = Set<Int>()
  for at in from..to {
    invariant every done in from..at {
      repeats.has(done) == right_run.is_among(done, @events, earlier)
    }

    invariant every repeat in repeats { repeat < at }
    invariant complaints.is_empty() == every done in from..at {
      not (@events.get(done) is some(:output(line)) and @lesson.is_complaint(line))
    }

    :output(line) = @events[at] else continue
    if @lesson.is_complaint(line) { complaints.add(at) }
    if familiar.has(line) { repeats.add(at) }
  }

  stated = @stated.filter(
    each => from <= each.at < to and not complaints.has(each.at) and not repeats.has(each.at)
  )
  var result_lines = stated
    .filter(statement => statement.looks_like_result or statement.label is :result(_))
    .map(statement => statement.at)
  result_lines.dedup()
  Reaction {
    has_complaint: not complaints.is_empty(),
    has_result: stated.any(statement => statement.label is :result(_)),
    has_other_number: stated.any(statement => statement.label is :unlabeled),
    has_statement: stated.any(statement => @events[statement.at] is :output(_)),
    result_lines,
    has_new_line: @events[from..to].any(event => event is :output(line) and not familiar.has(line)),
    is_silent: not @events[from..to].any(event => event is :output(_)),
  }
}

// What a program did about a bad answer.
table Handling | outcome: Outcome | description: Str {
  asked_again  | :earned          | "it turned this bad answer down, and asked again"
  quit         | :earned          | "it turned this bad answer down, and quit without asking again"
  used         | :lost            | "it took this bad answer, and gave a result for it"
  ignored      | :lost            | "it neither asked again nor said what was wrong with this bad answer"
  unsure       | :held            | "did it turn this bad answer down?"
}

fn Evidence.next_response(self, at: Size, value: Str) -> Size? {
  offset = try @events[at + 1..].find_where(event => event.responds_to(value))
  at + 1 + offset
}

// A sentence to end a note with, which quotes the last line of the program's reply to an event.
fn Evidence.quoted_reply(self, at: Size, end: Size?) -> Text {
  reply = @events[at + 1..end else @events.size]
  some(:output(line)) = reply.last_where(event => event is :output(_)) else return ""
  " It said \"{line}\""
}

const max_quoted_results = 5

// The same for a bad answer. If the program seemed to accept it, this quotes what looked like its
// results.
fn Evidence.quoted_handling(self, at: Size, value: Str) -> Text {
  next = @next_response(at, value)
  reaction = @reaction(at + 1, next else @events.size, earlier: @events[..at])
  if not reaction.seems_to_accept() { return @quoted_reply(at, next) }
  quoted = reaction.result_lines.first_items(max_quoted_results).map(line => "\"{@quote(line)}\"")
  " It said {quoted.join(" and ")}"
}

fn Evidence.handling_of(self, at: Size, value: Str, ending: Ending) -> Handling {
  spec is_accepted = right_run.seems_accepted(@lesson, at, value, @events, @stated)

  claim if is_accepted { result is :unsure }
  claim if right_run.asks_again(at, value, @events, @stated) {
    result is :asked_again or (result is :unsure and (is_accepted or ending is :out_of_answers(..)))
  }

  next = @next_response(at, value)

  // A program that starts over shows its banner and its menus again.
  reaction = @reaction(at + 1, next else @events.size, earlier: @events[..at])
  if next is not none {
    // A program that goes round asks again after any answer, so that alone shows nothing.
    may_be_result = reaction.has_statement or (reaction.has_new_line and @lesson.has_choices())
    is_next_round = ending is :out_of_answers(..) and may_be_result and not reaction.has_complaint
    is_unsure = reaction.has_result or reaction.seems_to_accept() or is_next_round
    return if is_unsure { :unsure } else { :asked_again }
  }

  if reaction.has_result {
    return if reaction.has_complaint { :unsure } else { :used }
  }

  if ending is not :exited(_) { return :unsure }
  if reaction.has_complaint and not reaction.has_other_number { return :quit }
  if reaction.is_silent { :ignored } else { :unsure }
}

// The program wanted a value once more than the case has answers for it. Returns none unless it had
// stated a result first.
fn Evidence.next_round_note(self, case: Case, value: Str) -> Note? {
  claim if result is some(note) { has_place(note, @events) and note.outcome is not :lost }
  claim if right_run.ends_with_result(case, @events, @stated) {
    result is some(note) and note.outcome is :earned
  }

  last = @last_answer else panic("answers run out only after one was given")
  sure = @possible_results(last).filter(statement => @is_sure_result(statement, case))
  if @reaction(last + 1, @events.size).has_result or sure.any(each => not each.may_be_refusal) {
    return at_end(:earned, "it began another round, and was stopped")
  }

  refusal = try sure.last()
  @unclear_note(refusal.at, "it seemed to ask for {value} again")
}

// The same, where it hadn't.
fn Evidence.extra_question_note(self, case: Case, value: Str, is_same_question: Bool) -> Note {
  claim has_place(result, @events) and result.outcome is not :earned

  last = @last_answer else panic("answers run out only after one was given")
  reaction = @reaction(last + 1, @events.size)
  possible = @possible_results(last)

  // With nothing to compare it to, "Sorry, the tip is 12" reads like "Sorry, tips stop at 12".
  expects_results = not case.expected.is_empty()
  if reaction.has_complaint and not expects_results and possible.last() is some(statement) {
    return @unclear_note(statement.at, "it seemed to ask for {value} again")
  }

  // With no result expected, no other note would show the teacher a choice in other words.
  if not expects_results
      and not reaction.has_complaint
      and @lesson.has_choices()
      and @last_reply() is some(at) {
    return @unclear_note(at, "it seemed to ask for {value} again")
  }

  has_right_answer = possible.any(statement => {
    statement.stance is :plain
      and case.expected.any((name, expected) => results.agrees(statement, name, expected))
  })

  is_refusal = reaction.has_complaint or (is_same_question and not reaction.has_other_number)
  echo = if reaction.has_complaint { none } else { @possible_echo(last, case) }
  if is_refusal and not has_right_answer and echo is none {
    return at_end(:lost, "it asked for {value} again, after a valid answer")
  }

  said = if (possible.last()?.at else echo) is some(at) { " It said \"{@quote(at)}\"" } else { "" }
  at_end(:held, "it seemed to ask for {value} again, but did it mean something else?{said}")
}

// The last line after an answer with a typed number that may be the result, if the program showed
// its progress there or was given a list with commas.
fn Evidence.possible_echo(self, answer_at: Size, case: Case) -> Size? {
  reply = @stated.filter(each => each.at > answer_at and @events[each.at] is :output(_))
  has_list = @events.any(event => event is :answer(answer) and answer.text.has(','))
  if not (has_list or reply.any(statement => statement.label is :progress)) { return none }
  reply.last_where(statement => {
    case.expected.is_empty()
      or case.expected.any((name, expected) => results.agrees(statement, name, expected))
  })?.at
}

// What was stated after an answer that may be a result, even in a line that reads like a complaint.
// But a complaint that the program also made of a bad answer is only that.
fn Evidence.possible_results(self, answer_at: Size) -> List<Statement> {
  refusals = replies_to_bad_answers(@events)
  @stated.filter(statement => {
    statement.at > answer_at
      and statement.label is :result(_) | :unlabeled
      and not (@events[statement.at] is :output(line) and refusals.has(line))
  })
}

fn replies_to_bad_answers(events: [Event]) -> Set<Text> {
  claim has_bad_answer(events) or result.is_empty()

  var lines = Set<Text>(), was_bad = false
  for event in events {
    if event is :answer(answer) { was_bad = answer.is_bad }
    if was_bad and event is :output(line) { lines.add(line) }
  }

  lines
}

// A plain choice reads as a result whatever else its line says, as in "Sorry, 1900 is not a leap
// year", and so does a number that's right.
fn Evidence.is_sure_result(self, statement: Statement, case: Case) -> Bool {
  if statement.stance is not :plain { return false }
  statement.said is :choice(..) or case.expected.any((name, expected) => {
    is_labeled = statement.label is :result(label) and label == name
    results.agrees(statement, name, expected) and (is_labeled or @lesson.has_one_number())
  })
}

// The notes that hold a choice or a denied comparison, if the program printed anything after its
// last answer.
fn Evidence.unclear_results(self, case: Case) -> List<Note> {
  claim every note in result { note.outcome is :held and has_place(note, @events) }
  claim if ends_with_own_line(@events) { shows_doubts(result, case, @events, @stated) }

  var unclear = List<Note>()
  if @last_reply() is none { return unclear }
  for name, expected in case.expected {
    invariant every done, wanted in case.expected {
      _rest.has(done) or quotes_doubts(unclear, @events, @stated, done, wanted)
    }

    // A refusal is no excuse for asking again.
    if results.find(@stated, name, expected, @lesson.has_one_number()) is :refused(_) { continue }
    unclear.append(@result_notes(name, expected).filter(note => {
      is_denial = @stated.any(statement => note.at == statement.at and statement.stance is :denied)
      note.outcome is :held and (expected is :choice(_) or is_denial)
    }))
  }

  unclear
}

fn Evidence.end_of_input_note(self, value: Str, expects_results: Bool) -> Note {
  claim has_place(result, @events)
  claim if right_run.ends_cleanly(value, expects_results, @events, @stated) {
    result.outcome is :earned
  }

  at = @events.find_where(event => event is :end_of_input(wanted) and wanted == value)
    else return at_end(:lost, "it never asked for the {value} at which the input was to end")
  reaction = @reaction(at + 1, @events.size)
  if expects_results or not (reaction.has_result or reaction.has_statement) {
    return Note { at, outcome: :earned, text: "it ended cleanly when the input did" }
  }

  if not reaction.has_result {
    text = "is what it printed after the input ended a result?{@quoted_reply(at, none)}"
    return Note { at, outcome: :held, text }
  }

  Note {
    at,
    outcome: if reaction.has_complaint { :held } else { :lost },
    text: "it gave a result after the input ended, without ever getting {value}",
  }
}

fn Evidence.result_notes(self, name: Str, expected: Expected) -> List<Note> {
  claim if result.all(note => note.outcome is :earned) {
    is_printed(@lesson, @events, name, expected)
  }

  claim if results.is_last_and_right(@stated, name, expected, @lesson.has_one_number()) {
    result.all(note => note.outcome is :earned)
  }

  claim every at in 0..@events.size {
    if leaves_in_doubt(at, @events, @stated, name, expected) {
      result.all(note => note.outcome is :held) and result.any(note => quotes(note, at, @events))
    }
  }

  claim every note in result { has_place(note, @events) }

  // Whenever a choice is held, a line is quoted.
  claim every note in result {
    if expected is :choice(_) and note.outcome is :held {
      note.at is some(at) and quotes(note, at, @events)
    }
  }

  // Credit for a result always points at a line of the program's own that gives it.
  claim every note in result {
    if note.outcome is :earned {
      note.at is some(at) and is_given_at(at, @lesson, @events, name, expected)
    }
  }

  // A choice is lost only if the program plainly stated another, or printed nothing more.
  claim if expected is :choice(_) and result.any(note => note.outcome is :lost) {
    @last_own_line() is none or @stated.any(statement => {
      statement.label is :result(about)
        and about == name
        and statement.stance is :plain
        and not results.agrees(statement, name, expected)
    })
  }

  wanted = match expected {
    :number(written, ..) | :choice(written) => written
  }

  goal = "{name} should be {wanted}"
  var unclear_lines = List<Size>()
  match results.find(@stated, name, expected, @lesson.has_one_number()) {
    :right(found) => {
      proof a_right_statement_is_printed(found, @lesson, @events, name, expected)
      return [Note { at: found.at, outcome: :earned, text: "{name} is right" }]
    }
    :wrong(found) => {
      if @run_on_line(found.at, expected) is some(at) { return [@unclear_note(at, goal)] }
      return [Note { at: found.at, outcome: :lost, text: "{goal}, not {shown(found.said)}" }]
    }
    :unsure(found) => {
      text =
        "{goal}, but is this {shown(found.said)} meant as {name}? It said \"{@quote(found.at)}\""
      return [Note { at: found.at, outcome: :held, text }]
    }
    :refused(found) | :unclear(found) => unclear_lines.push(found.at)
    :missing => if @run_on_line(0, expected) is some(at) { unclear_lines.push(at) }
  }

  // It may have stated its choice in words that the vocabulary lacks.
  if expected is :choice(_) and not @stated.any(statement => results.is_about(statement, name)) {
    if @last_own_line(skips_greetings: true) is some(at) { unclear_lines.push_unique(at) }
    if @last_own_line() is some(at) { unclear_lines.push_unique(at) }
  }

  if unclear_lines.is_empty() {
    return [at_end(:lost, "it never gave {name}, which should be {wanted}")]
  }

  unclear_lines.map(at => @unclear_note(at, goal))
}

// The last line since `from` that would have the expected number, but for a missing space.
fn Evidence.run_on_line(self, from: Size, expected: Expected) -> Size? {
  :number(_, exact, tolerance) = expected else return none
  first_response = try @events.find_where(event => event.is_response())
  at = try @events.find_last_where(event => {
    event is :output(line)
      and run_on_numbers(line).any(number => number.is_within(tolerance, exact))
  })

  if at >= max(from, first_response) { at } else { none }
}

// The last line that the program printed after any answer, or after the end of input if it got
// no answer. Prompts and echoes are left out, and so is an answer that's only printed back.
fn Evidence.last_own_line(self, skips_greetings: Bool = false) -> Size? {
  claim every at in 0..@events.size {
    if is_last_own_line(at, @events) and not skips_greetings { result == at }
  }

  response = try @events.find_where(event => event.is_response())
  answers = @events.filter_map(event => if event is :answer(answer) { answer } else { none })
  at = try @events.find_last_where(event => {
    event is :output(line)
      and not answers.any(answer => answer.is_printed_back_in(line))
      and not (skips_greetings and has_greeting(@lesson, line))
  })

  if at > response { at } else { none }
}

// That line, if it came after the last answer.
fn Evidence.last_reply(self) -> Size? {
  at = try @last_own_line()
  if @last_answer is some(answer_at) and at < answer_at { none } else { at }
}

// The review list has no conversations, so the note itself quotes the line.
fn Evidence.unclear_note(self, at: Size, context: Str) -> Note {
  claim has_place(result, @events)
  claim quotes(result, at, @events)

  Note { at, outcome: :held, text: "{context}, but what does \"{@quote(at)}\" mean?" }
}

fn Evidence.quote(self, at: Size) -> Text {
  claim @events.get(at) is some(:output(printed) | :prompt(printed)) and result.contains(printed)

  line = @events[at].printed() else panic("only a printed line can be quoted")

  // A bare "No" is quoted by itself, unless there was a statement above it to deny.
  denies_nothing = is_bare_denial(line) and not @stated.any(statement => statement.at == at)
  under_heading(@events[..if denies_nothing { 0 } else { at }], line)
}

fn shown(said: Said) -> Str {
  match said {
    :number(written, _) | :choice(_, written) => written
  }
}
