// Quotes a program's lines in notes, since the teacher's review list has no conversations.
part of verdict

// A note that holds the case, and asks the teacher what the line at `at` means.
fn Evidence.unclear_note(self, at: Size, context: Str) -> Note {
  claim has_place(result, @events)
  claim quotes(result, at, @events)

  Note { at, outcome: :held, text: "{context}, but what does \"{@quote(at)}\" mean?" }
}

fn Evidence.quote(self, at: Size) -> Text {
  claim @events.get(at) is some(:output(printed) | :prompt(printed)) and result.contains(printed)

  line = @events[at].printed() else panic("only a printed line can be quoted")

  // A bare "No" is quoted by itself, unless there was a statement above it to deny.
  denies_nothing = is_bare_denial(line) and not @stated.any(statement => statement.at == at)
  under_heading(@events[..if denies_nothing { 0 } else { at }], line)
}

// A sentence to end a note with, which quotes the last line of the program's reply to an event.
fn Evidence.quoted_reply(self, at: Size, end: Size?) -> Text {
  reply = @events[at + 1..end else @events.size]
  some(:output(line)) = reply.last_where(event => event is :output(_)) else return ""
  " It said \"{line}\""
}
