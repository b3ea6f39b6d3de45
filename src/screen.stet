// Turns what a program wrote to its terminal into the lines that a person would have read.
//
// Edits within a line are applied. A move to another row starts a new line and erases nothing, so
// text that the program cleared away can still be marked.

pub const columns = 200
pub const rows = 50

const escape = '\u{1b}'

type Screen {
  lines: List<Text> = [],
  cells: List<Char> = [],
  column: Size = 0,
  rows_down: Int = 0,  // new lines, less the moves back up
}

// The last line is the one that the cursor is on, and may be empty. No line has a control
// character, so each is safe to show.
pub fn lines_of(output: [u8]) -> List<Text> { draw(output).lines }

// Whether the output leaves the cursor below the row where it began, which a redraw doesn't.
pub fn moves_down(output: [u8]) -> Bool { draw(output).rows_down > 0 }

fn draw(output: [u8]) -> Screen {
  chars = output.utf8_lossy().char_list()
  var screen = Screen {}, at = 0
  while at < chars.size {
    c = chars[at]
    at += 1
    match c {
      '\n' => screen.move_down(1)
      '\r' => screen.column = 0
      '\u{8}' => screen.move_to(screen.column - 1)
      '\t' => screen.put(' ')
      '\u{1b}' => at += screen.apply_escape(chars[at..])
      else => if not c.is_unsafe_to_print() { screen.put(c) }
    }
  }

  screen.end_line()
  screen
}

fn Screen.put(edit self, c: Char) {
  @cells.grow_to(@column + 1, ' ')
  @cells[@column] = c
  @column += 1
}

fn Screen.end_line(edit self) {
  var line = ""
  for c in @cells { line.push_char(c) }
  @lines.push(line.trim_end())
  @cells.clear()
  @column = 0
}

fn Screen.move_down(edit self, count: Int) {
  @end_line()
  @rows_down += count
}

// The cursor stops at the edges, as a terminal's does.
fn Screen.move_to(edit self, column: Int) { @column = column.clamp(0, max(columns, @cells.size)) }

// Takes what follows an escape character, and returns how much of it the sequence used.
fn Screen.apply_escape(edit self, rest: [Char]) -> Int {
  match rest.first() {
    none => 0
    some('[') => {
      size = rest[1..].find_where(c => c is '@'..='~') else return rest.size
      @apply_command(rest[size + 1], rest[1..size + 1])
      size + 2
    }
    // A window's title or a link, which a bell or the next sequence ends.
    some(']') => rest.find_where(c => c == '\u{7}' or c == escape) else rest.size
    some('(' | ')') => min(2, rest.size)  // a choice of character set
    some('M') => {
      @move_down(-1)
      1
    }
    some(_) => 1
  }
}

fn Screen.apply_command(edit self, command: Char, parameter: [Char]) {
  var count = 0
  for c in parameter {
    count = min(count * 10 + (c.to_digit(10) else break), columns)
  }

  match command {
    'C' => @move_to(@column + max(count, 1))
    'D' => @move_to(@column - max(count, 1))
    'G' => @move_to(count - 1)
    'K' => @cells.truncate(if count == 0 { @column } else { 0 })
    'J' => if count == 0 { @cells.truncate(@column) } else { @end_line() }
    'A' | 'F' => @move_down(-max(count, 1))
    'B' | 'E' => @move_down(max(count, 1))
    'H' | 'f' | 'd' => @end_line()
    else => {}  // Colors and modes don't change the text.
  }
}
