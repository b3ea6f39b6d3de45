// Watches a submission's processes through /proc, to tell waiting for input from thinking. A pause
// in the output can't tell them apart, but the system call that each thread is blocked in can.
import io
import system
import unix
import ./proc_formats { Processor, Status, number_after }

// What has to be known of this machine to make sense of /proc.
pub type Kernel {
  processor: Processor,
  page_bytes: Int,
  terminal_mounts: List<Int>,
  dev_tty_mounts: List<Int>,
  dev_tty_inode: Int,
}

pub data Unsupported { why: Text }

// Fails unless everything that `look` relies on is there, so that no student pays for its absence.
pub fn Kernel.inspect() -> Kernel {
  :ok(machine) = Process.uname(:machine) else fail Unsupported { why: "its processor is unknown" }
  processor = Processor.from_name(machine) else fail Unsupported { why: "it's a {machine}" }
  :ok(memory) = Machine.memory() else fail Unsupported { why: "its page size is unknown" }
  pid = Process.pid()
  for name in ["children", "syscall", "io"] { _ = io.read("/proc/{pid}/task/{pid}/{name}") }
  if number_after(read_proc("/proc/{pid}/fdinfo/2"), "ino:") is none {
    fail Unsupported { why: "its kernel is older than Linux 5.14" }
  }

  mounts = read_proc("/proc/{pid}/mountinfo")
  dev_tty = io.stat("/dev/tty") else fail Unsupported { why: "it has no /dev/tty" }
  Kernel {
    processor,
    page_bytes: memory.page,
    terminal_mounts: proc_formats.mounts_at(mounts, "/dev/pts"),
    dev_tty_mounts: proc_formats.mounts_at(mounts, "/dev")
      + proc_formats.mounts_at(mounts, "/dev/tty"),
    dev_tty_inode: dev_tty.inode,
  }
}

// A thread that's waiting for the terminal. It isn't `sure` if it may be waiting for something else
// instead. `reads` counts its reads so far, which shows whether it has taken what was last typed.
pub data Reader { thread: Int, reads: Int, is_sure: Bool }

pub data Snapshot {
  is_busy: Bool = false,    // a thread is running, or ready to
  is_hidden: Bool = false,  // the system won't say what some thread is waiting for
  readers: List<Reader> = [],
  cpu: Duration = 0s,
  memory_bytes: Int = 0,
  processes: Int = 0,
}

// A file didn't say what it should have, as when its process is half gone.
type Garbled {}

// Looks at a child that was started as a tree, and at all that it has started, up to one process
// past `max_processes`.
pub fn Kernel.look(self, child: Int, max_processes: Int) -> Snapshot {
  var seen = Snapshot {}
  @look_at_tree(edit seen, child, max_processes) catch e {
    seen.note_failure(e is io.Error { reason: :denied, .. })
  }

  seen
}

// Processes and threads come and go during a look, and one that's going is still at work.
fn Snapshot.note_failure(edit self, is_denied: Bool) {
  if is_denied { @is_hidden = true } else { @is_busy = true }
}

fn Kernel.look_at_tree(self, edit seen: Snapshot, child: Int, max_processes: Int) {
  // The child's parent tracks the tree, and adopts its orphans.
  first = status_at("/proc/{child}/stat")
  seen.cpu = status_at("/proc/{first.parent}/stat").reaped_cpu
  var pending = children_of(first.parent, first.parent)
  while seen.processes <= max_processes and pending.pop() is some(pid) {
    seen.processes += 1
    @look_at_process(edit seen, edit pending, pid, first.terminal) catch e {
      seen.note_failure(e is io.Error { reason: :denied, .. })
    }
  }
}

fn Kernel.look_at_process(
  self,
  edit seen: Snapshot,
  edit pending: List<Int>,
  pid: Int,
  terminal: Int,
) {
  status = status_at("/proc/{pid}/stat")
  seen.cpu += status.own_cpu + status.reaped_cpu
  seen.memory_bytes += status.resident_pages * @page_bytes
  for name in io.list_names("/proc/{pid}/task") {
    thread = name.to_int() else fail Garbled {}
    pending.append(children_of(pid, thread))
    match status_at("/proc/{pid}/task/{thread}/stat").state {
      'S' => @look_at_sleeper(edit seen, pid, thread, terminal)
      'R' | 'D' => seen.is_busy = true  // A wait for the disk isn't the program's own choice.
      else => {}                        // It's stopped, or it has exited.
    }
  }
}

fn Kernel.look_at_sleeper(self, edit seen: Snapshot, pid: Int, thread: Int, terminal: Int) {
  call = read_proc("/proc/{pid}/task/{thread}/syscall")
  is_sure = match proc_formats.parse_wait(call, @processor) else fail Garbled {} {
    :running => {
      seen.is_busy = true
      return
    }
    :something_else => return
    :unseen_descriptors => false
    :descriptor(number, has_timeout) => {
      if not @is_terminal(pid, number, terminal) { return }
      not has_timeout
    }
    :epoll(number, has_timeout) => {
      inputs = proc_formats.epoll_inputs(read_proc("/proc/{pid}/fdinfo/{number}"))
      if not inputs.any(input => @is_terminal(pid, input, terminal)) { return }
      not has_timeout
    }
  }

  reads = number_after(read_proc("/proc/{pid}/task/{thread}/io"), "syscr:") else fail Garbled {}
  seen.readers.push(Reader { thread, reads, is_sure })
}

// A password prompt opens the terminal again as /dev/tty, which is a different file.
fn Kernel.is_terminal(self, pid: Int, descriptor: Int, terminal: Int) -> Bool {
  info = read_proc("/proc/{pid}/fdinfo/{descriptor}") catch io.Error { reason: :missing, .. } {
    return false
  }

  mount = number_after(info, "mnt_id:") else fail Garbled {}
  inode = number_after(info, "ino:") else fail Garbled {}
  (@terminal_mounts.has(mount) and inode == proc_formats.terminal_inode(terminal))
    or (@dev_tty_mounts.has(mount) and inode == @dev_tty_inode)
}

fn children_of(pid: Int, thread: Int) -> List<Int> {
  read_proc("/proc/{pid}/task/{thread}/children")
    .words()
    .map(id => id.to_int() else fail Garbled {})
}

fn status_at(path: Path) -> Status {
  proc_formats.parse_status(read_proc(path)) else fail Garbled {}
}

// A program's name, and a mount's, may be any bytes.
fn read_proc(path: Path) -> Text { io.read(path).utf8_lossy() }
