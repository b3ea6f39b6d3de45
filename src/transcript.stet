// The record of one case: what was printed and typed, and how it ended.

pub data Transcript { events: List<Event>, ending: Ending }

pub type Event =
  | output(Text)  // a line that the program printed
  | prompt(Text)  // a line of the question that it then waited at
  | echo(Text)    // what the terminal or a line editor showed of the grader's typing
  | answer(Answer)
  | enter(question: Text, tied: List<Text>)  // Enter alone, at a pause that may also be a tie
  | end_of_input(value: Text)                // Ctrl-D in place of this value

pub data Answer { value: Text, text: Text, is_bad: Bool, question: Text }
pub Answer is Ordered

// Whether a line is only this answer, perhaps after its prompt.
pub fn Answer.is_printed_back_in(self, line: Str) -> Bool {
  line.trim().trim_prefix(@question).trim() == @text
}

pub type Ending =
  | exited(code: Int)
  | killed(signal: Int)
  | runaway(Runaway)
  | unclear_prompt(question: Text, tied: List<Text>)  // `tied` is empty if no value fits
  | out_of_answers(value: Text, is_same_question: Bool)
  | not_graded(why: Text)  // the grader's trouble, and not the program's

pub table Runaway | description: Str {
  computing       | "it kept computing until its time ran out"
  sleeping        | "it sat idle, without asking for input, until its time ran out"
  printing        | "it kept printing until it reached the limit on output"
  allocating      | "it kept taking memory until it reached the limit"
  forking         | "it kept starting processes until it reached the limit"
  pausing         | "it kept asking for Enter"
  asking_past_end | "it kept asking after the input had ended"
}

pub fn Event.printed(self) -> Str? {
  match self {
    :output(line) | :prompt(line) => line
    :echo(_) | :answer(_) | :enter(..) | :end_of_input(_) => none
  }
}

pub fn Event.is_response(self) -> Bool { self is :answer(_) | :end_of_input(_) }

// Whether the grader was responding to a request for this value.
pub fn Event.responds_to(self, value: Str) -> Bool {
  match self {
    :answer(answer) => answer.value == value
    :end_of_input(wanted) => wanted == value
    :output(_) | :prompt(_) | :echo(_) | :enter(..) => false
  }
}

pub fn valid_answers_in(events: [Event], value: Str) -> Size {
  events.count(event => event is :answer(answer) and answer.value == value and not answer.is_bad)
}

// Whether a line is the shell's report on a script, such as "./tip.sh: line 3: division by 0", and
// so isn't the student's own wording. Dash leaves out the word "line".
pub fn is_shell_error(line: Str) -> Bool {
  (script, some(rest)) = line.cut_text(": ") else return false
  (number, some(_)) = rest.trim_prefix("line ").cut_text(": ") else return false
  is_script = script.trim_prefix(".").starts_with("/") or script.ends_with(".sh")
  is_script and number.to_u64() is not none
}
