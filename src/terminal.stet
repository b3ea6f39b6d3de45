// Runs one program on a pseudo-terminal, and types at it.
import exec { EnvVar, ResourceLimit }
import net
import system
import tasks
import ./conversation { Reply }
import ./exercise { Limits }
import ./meter { Meter }
import ./processes { Kernel }
import ./screen
import ./transcript { Ending }

// Keeps an endless loop that writes to a file from filling the disk.
const max_file_bytes = 100_000_000

// Dropping a Session kills the program, and all that it has started.
pub type Session {
  child: exec.Child,
  pid: Int,
  terminal: net.ConnId,
  meter: Meter,
  limits: Limits,
  received: List<u8> = [],   // since the last reply
  echo: List<u8> = [],       // what has been set apart from that
  is_echoing: Bool = false,  // whether the rest of the current line is echo too
  is_waiting: Bool = false,  // already seen to be waiting, by `type_line`
  ending: Ending? = none,
}

// The grader couldn't do its own part.
pub data Trouble { why: Text }

// The grader is shutting down.
pub data Interrupted {}

pub fn Session.start(command: [Text], folder: Path, limits: Limits) -> Session {
  options = exec.Start {
    input: :terminal,
    output: :terminal,
    error: :terminal,
    rows: screen.rows,
    columns: screen.columns,
    group: :tree(0s),
    folder,
    // Only PATH is kept, so that every teacher's run is alike, and no report shows their secrets.
    settings: [
      exec.unset("*"),
      EnvVar { name: "TERM", value: "xterm" },
      EnvVar { name: "LANG", value: "C.UTF-8" },
      exec.any_env("HOME", "{folder.display()}"),
      exec.any_env("TMPDIR", "{folder.display()}"),
    ],
    limits: [
      ResourceLimit { resource: :core, soft: 0, hard: 0 },
      ResourceLimit { resource: :file_size, soft: max_file_bytes, hard: max_file_bytes },
    ],
  }

  child = match exec.start(exec.any_program(command[0], command[1..]), options) {
    :started(started) => started
    :not_runnable => fail Trouble { why: "{command[0]} isn't a program" }
    :failed(cause) => fail Trouble { why: "{command[0]} didn't start: {cause}" }
  }

  terminal = Exec.stream(child, :input) else panic("the input is a terminal")
  pid = Exec.pid(child)
  Session { child, pid, terminal, meter: Meter.new(limits), limits }
}

// Returns what the program printed until it next waited for input, or else how it ended.
pub fn Session.listen(edit self, kernel: Kernel) -> (Reply, Ending?) {
  // What was set apart as echo stays so, and the line that was being echoed is never output.
  claim if succeeds {
    result.0.echo.starts_with(old @echo)
      and (not old @is_echoing or result.0.output.is_empty() or result.0.output[0] == '\n')
      and any Reply.split(_, _, _) returned reply { reply == result.0 }
  }

  // Nothing is left over to be taken for part of the next reply.
  claim if succeeds {
    @received.is_empty() and @echo.is_empty() and not @is_echoing and not @is_waiting
  }

  if not replace(edit @is_waiting, false) { @settle(kernel) }
  reply = Reply.split(
    replace(edit @echo, []),
    replace(edit @received, []),
    replace(edit @is_echoing, false),
  )
  (reply, @ending)
}

fn Session.mark_as_echo(edit self, count: Size) {
  @echo.extend(@received[..count])
  @received.remove_range(0, count)
}

// Types a line, and sets its echo apart from the program's own output.
pub fn Session.type_line(edit self, kernel: Kernel, text: Str) {
  // If the kernel is echoing, the line that comes back next is taken for echo.
  claim if succeeds
      and every Session.modes(_) returned modes { modes.has(:icanon) and modes.has(:echo) } {
    @is_echoing
  }

  // If the program reads key by key and waits for Enter, all that it has printed by then is echo,
  // and so is the rest of that line.
  claim if succeeds and Session.settle called and not @is_waiting {
    @received.is_empty() and @is_echoing == not @echo.is_empty()
  }

  claim if succeeds
      and not text.is_empty()
      and every Session.modes(_) returned modes { not modes.has(:icanon) } {
    Session.settle called
  }

  // If it doesn't wait, the keys are set apart if they came back first.
  claim if succeeds and @is_waiting and not old @is_waiting and @received.starts_with(text) {
    @echo.ends_with(text)
  }

  modes = @modes()
  if modes.has(:icanon) or text.is_empty() {
    // The kernel edits the line, and echoes it before the program can see it.
    @is_echoing = modes.has(:icanon) and modes.has(:echo)
    return @write("{text}\r")
  }

  // The program is reading key by key, as a line editor does. The answer isn't complete until
  // Enter, so whatever it prints before then is echo.
  @write(text)
  @settle(kernel)
  if @ending is not none
      or @modes().has(:icanon)
      or (text.char_count() == 1 and screen.moves_down(@received)) {
    // It didn't wait for Enter after all, as at "Again? (y/n)".
    if @received.starts_with(text) { @mark_as_echo(text.size) }
    @is_waiting = true
    return
  }

  @mark_as_echo(@received.size)
  @is_echoing = not @echo.is_empty()
  @write("\r")
}

pub fn Session.end_input(edit self) { @write([@modes().character(:eof)]) }

// Returns once the program and all that it started are gone.
pub fn Session.stop(take self) { _ = exec.stop(@child, :kill, 0s) }

fn Session.modes(self) -> exec.TerminalModes {
  :ok(modes) = Exec.modes(@terminal) else fail Trouble { why: "its terminal's modes can't be read" }
  modes
}

fn Session.write(self, keys: [u8]) {
  match tasks.limit_waits(10s, () => Net.write(@terminal, keys)) {
    :sent => {}
    :closed => {}  // The program has gone, which the next look will show.
    :canceled => fail Interrupted {}
    :timed_out | :malformed => fail Trouble { why: "its terminal took no input" }
  }
}

// Collects output until the program waits for input, ends or runs away.
fn Session.settle(edit self, kernel: Kernel) {
  var last_look = Clock.monotonic(), interval = 1ms
  while @ending is none {
    if tasks.sleep(interval) is not :woke { fail Interrupted {} }

    // The look comes before the read, so that all that was printed before a wait is collected.
    has_ended = Exec.has_ended(@child)
    seen = kernel.look(@pid, @limits.processes)
    new_bytes = @read_available()
    if has_ended {
      if new_bytes == 0 { @ending = @collect_exit() }
      continue
    }

    now = Clock.monotonic()
    match @meter.record(seen, new_bytes, now - replace(edit last_look, now)) {
      :waiting => return
      :over(ending) => @ending = ending
      :working => {}
    }

    is_active = new_bytes > 0 or seen.readers.any(reader => reader.is_sure)
    interval = if is_active { 2ms } else { min(interval * 2, meter.max_interval) }
  }
}

const max_read_bytes = 1 << 16

fn Session.read_available(edit self) -> Size {
  var count = 0
  while count < max_read_bytes
      and Net.read_some(@terminal, edit @received, max_read_bytes) is :ok(read)
      and read > 0 {
    count += read
  }

  count
}

fn Session.collect_exit(self) -> Ending {
  _ = exec.wait_and_kill_leftovers(@child)
  match exec.wait_for_end(@child) {
    :exited(code) => :exited(code)
    :killed(signal) => :killed(signal)
    :timed_out => fail Interrupted {}
    :gone => panic("only this function waits for the child")
  }
}
