// Plays the user in one case: hears what the program printed, and decides what to type next.
import ./exercise { Case, Exercise }
import ./prompts { Prompt }
import ./screen
import ./transcript { Answer, Ending, Event, Transcript }
import ./vocabulary { words_of }

// What came back from the terminal since the last move, with the echo of that move set apart.
pub data Reply { echo: List<u8> = [], output: List<u8> }

// `received` came after `echo`. If it `is_echoing`, the rest of the current line is echo too.
pub fn Reply.split(take echo: List<u8>, take received: List<u8>, is_echoing: Bool) -> Reply {
  claim result.echo + result.output == echo + received
  claim result.echo.starts_with(echo)
  claim if is_echoing {
    not result.echo[echo.size..].has('\n')
      and (result.output.is_empty() or result.output[0] == '\n')
  } else {
    result.output == received
  }

  end = if is_echoing { received.find_or_end('\n') } else { 0 }
  Reply { echo: echo + received[..end], output: received[end..] }
}

// When the terminal shows a line that was typed, the output is just what the program printed next.
pub proof fn the_echo_is_split_off(typed: List<u8>, printed: List<u8>, received: List<u8>) {
  require not typed.has('\n'), received == typed + ['\r', '\n'] + printed

  claim Reply.split([], received, true).output == ['\n'] + printed
}

pub type Move = type_line(Text) | end_input | stop(Ending)

// A program may pause, or ask for its remaining values after the end of input, but not forever.
const max_pauses = 100
const max_ends_of_input = 100

pub type Conversation {
  student: Text,
  pub readonly events: List<Event> = [],
  pub readonly answers: List<Answer> = [],
}

pub fn Conversation.new(student: Str) -> Conversation { Conversation { student } }

// Whether each of the program's lines among `events` is a line of `output`.
pub spec fn are_lines_of(events: [Event], output: [u8]) -> Bool {
  every event in events {
    if event is :output(line) | :prompt(line) { screen.lines_of(output).has(line) }
  }
}

spec fn next_planned(case: Case, value: Str, answers: [Answer]) -> Text? {
  plan = case.plans.get(value) else return none
  (plan.bad + plan.valid).get(answers.count(answer => answer.value == value))
}

// Records the last reply of a program that has ended or been stopped.
pub fn Conversation.finish(take self, reply: Reply, take ending: Ending) -> Transcript {
  claim result.ending == ending
  claim @events.is_prefix_of(result.events)
    and are_lines_of(result.events[@events.size..], reply.output)

  @record(reply.echo, printed_lines(reply.output), none)
  Transcript { events: take @events, ending }
}

// Ends the conversation at a prompt that gets no response.
pub fn Conversation.stop(take self, take ending: Ending) -> Transcript {
  Transcript { events: take @events, ending }
}

// Records the reply of a program that's now waiting for input, and returns the response to it.
pub fn Conversation.respond(edit self, lesson: Exercise, case: Case, reply: Reply) -> Move {
  // The echo is never recorded as a line of the program's.
  claim (old @events).is_prefix_of(@events)
    and are_lines_of(@events[(old @events).size..], reply.output)

  // Nothing is typed at a tie, and the case ends in a way that holds its points.
  claim if prompts.interpret returned :tie(_) { result is :stop(:unclear_prompt(..)) }

  // What's typed depends only on the value that's asked for, and on how often that one has been
  // answered. So the order of the questions changes none of the answers.
  claim every prompts.interpret(_, _) returned meaning {
    if meaning is :value(name) and next_planned(case, name, old @answers) is some(text) {
      result == :type_line(text) and @answers.last()?.value == name
    }
  }

  // A tie that reads as a pause gets only Enter, and goes on the record.
  claim every prompts.interpret(_, prompt) returned meaning {
    if meaning is :pause(tied) {
      result is :stop(:runaway(:pausing))
        or (result == :type_line("") and @events.last() == :enter(prompt.question, tied))
    }
  }

  lines = printed_lines(reply.output)
  question_at = prompts.find_question(lesson, lines)
  @record(reply.echo, lines, question_at)

  // A terminal forgets Ctrl-D after one read, but input that has ended has to stay that way.
  if @events.last_where(event => event is :end_of_input(_)) is some(ended) {
    if @events.count(event => event is :end_of_input(_)) >= max_ends_of_input {
      return :stop(:runaway(:asking_past_end))
    }

    @events.push(copy ended)
    return :end_input
  }

  prompt = Prompt {
    student: @student,
    question: if question_at is some(at) { lines[at].trim() } else { "" },
    bad_value: if @answers.last() is some(last) and last.is_bad { last.value } else { none },
    has_complained: lines.any(line => lesson.is_complaint(line)),
  }

  match prompts.interpret(lesson, prompt) {
    :value(name) => @give(name, case, prompt)
    :pause(tied) => @press_enter(prompt.question, tied)
    :tie(names) => :stop(:unclear_prompt(prompt.question, names))
    :unknown => :stop(:unclear_prompt(prompt.question, []))
  }
}

fn printed_lines(output: [u8]) -> List<Text> {
  screen.lines_of(output).filter(line => not line.is_blank())
}

fn Conversation.record(edit self, echo: [u8], lines: [Text], question_at: Size?) {
  for line in printed_lines(echo) { @events.push(:echo(line)) }
  for at, line in lines {
    is_prompt = question_at is some(first) and at >= first
    @events.push(if is_prompt { :prompt(line) } else { :output(line) })
  }
}

fn Conversation.press_enter(edit self, question: Str, tied: [Text]) -> Move {
  if @events.count(event => event is :enter(..)) >= max_pauses { return :stop(:runaway(:pausing)) }
  @events.push(:enter(question, tied))
  :type_line("")
}

fn Conversation.give(edit self, value: Str, case: Case, prompt: Prompt) -> Move {
  plan = case.plans.get(value) else panic("a case has a plan for every value")
  turn = @answers.count(answer => answer.value == value)
  planned = plan.bad + plan.valid
  if turn >= planned.size and plan.ends_input {
    @events.push(:end_of_input(value))
    return :end_input
  }

  // A program may start over after a bad answer, so each one allows a repeat of the valid ones.
  if turn >= planned.size + @answers.count(answer => answer.is_bad) * plan.valid.size {
    words = words_of(prompt.question)
    is_same = @answers.any(answer => answer.value == value and words_of(answer.question) == words)
    return :stop(:out_of_answers(value, is_same))
  }

  text = planned.get(turn) else plan.valid[(turn - planned.size) % plan.valid.size]
  answer = Answer { value, text, is_bad: turn < plan.bad.size, question: prompt.question }
  @answers.push(answer)
  @events.push(:answer(answer))
  :type_line(text)
}
