// Tells a program that crashed from one that chose to exit with an error.
part of verdict

table fault_name(signal: Int) -> Str? {
  4    => "an illegal instruction"
  6    => "an abort"
  7    => "a bus error"
  8    => "an arithmetic fault, such as a division by zero"
  11   => "a segmentation fault"
  25   => "the limit on a file's size"
  else => none
}

fn signal_name(signal: Int) -> Text {
  if fault_name(signal) is some(name) { name } else { "signal {signal}" }
}

// What Python, Java, Go, Rust, Node, C# and Ruby print when nothing catches an error.
const crash_marks: List<Text> = [
  "Traceback (most recent call last)",
  "SyntaxError",
  "IndentationError",
  "Exception in thread",
  "panic: ",
  "panicked at",
  "Node.js v",
  "Unhandled exception",
  "<main>'",
]

// A code other than 0 is no crash by itself, since that's a proper way to turn down bad input.
fn crash_in(events: [Event], code: Int) -> Note? {
  if code == 0 { return none }

  // A shell reports its child's signal by adding 128.
  if code > 128 and fault_name(code - 128) is some(name) {
    return at_end(:lost, "it was killed by {name}")
  }

  report = events.find_where(event => {
    event is :output(line) and crash_marks.any(mark => line.contains(mark))
  })

  at = try (report else final_shell_error(events))
  Note { at, outcome: :lost, text: "it crashed here" }
}

// A shell goes on after most errors, so one is a crash only if nothing came after it.
fn final_shell_error(events: [Event]) -> Size? {
  some(:output(line)) = events.last() else return none
  if is_shell_error(line) { events.size - 1 } else { none }
}
