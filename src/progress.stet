// Finds the parts of a line that only show what a program is working on.
part of statements

// How much of `text` belongs to a line that ends in dots. It's `line` under its heading, if any.
fn dotted_size(text: Str, line: Str) -> Size {
  dotted = if ends_in_dots(line) { text } else { text.trim_suffix(line) }
  if ends_in_dots(dotted) { dotted.size } else { 0 }
}

fn ends_in_dots(line: Str) -> Bool {
  line.trim_end().ends_with("...") or line.trim_end().ends_with("…")
}

// For each byte of a line, whether it's in brackets that touch the word before them.
fn in_calls(line: Str) -> List<Bool> {
  var found = List<Bool>(), open = List<Bool>()
  for at, byte in line.bytes {
    is_in_call = open.last() else false
    found.push(is_in_call)
    if byte is '(' | '[' | '{' { open.push(is_in_call or ends_in_word(line[..at])) }
    if byte is ')' | ']' | '}' { _ = open.pop() }
  }

  found
}

fn ends_in_word(text: Str) -> Bool {
  text[last_word_start(text)..].chars.any(c => unicode.is_letter(c))
}
