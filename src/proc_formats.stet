// Parses the files in /proc that say what a process is doing. proc(5) describes them.

// What a `stat` file says of a process or a thread.
pub data Status {
  state: u8,
  parent: Int,
  terminal: Int,  // the device number of its controlling terminal
  own_cpu: Duration,
  reaped_cpu: Duration,  // what its children used, once it has waited for them
  resident_pages: Int,
}

// /proc counts CPU time in hundredths of a second, whatever the kernel's own clock does.
const tick = 10ms

pub fn parse_status(text: Str) -> Status? {
  // The program's name comes before these, and may have spaces and brackets in it.
  fields = (try text.cut_last(')').1).words().list()
  if fields.size < 22 { return none }
  Status {
    state: fields[0][0],
    parent: try fields[1].to_int(),
    terminal: try fields[4].to_int(),
    own_cpu: tick * (try fields[11].to_int()) + tick * (try fields[12].to_int()),
    reaped_cpu: tick * (try fields[13].to_int()) + tick * (try fields[14].to_int()),
    resident_pages: try fields[21].to_int(),
  }
}

// A pseudo-terminal's inode is its number, as in /dev/pts/5, plus 3.
pub fn terminal_inode(device: Int) -> Int { ((device & 0xff) | ((device >> 12) & 0xfff00)) + 3 }

// Returns the number after a name such as "ino:", in an `fdinfo` or an `io` file.
pub fn number_after(text: Str, name: Str) -> Int? {
  line = try text.lines().first_where(line => line.starts_with(name))
  line[name.size..].trim().to_int()
}

// Returns the descriptors that an epoll instance is watching for input, from its `fdinfo`.
pub fn epoll_inputs(text: Str) -> List<Int> {
  text.lines().filter_map(line => {
    ["tfd:", descriptor, "events:", events, ..] = line.words().list() else return none
    if (try events.parse_digits(16)) % 2 == 1 { descriptor.to_int() } else { none }
  })
}

// Returns the ids of the mounts at `place`, from a `mountinfo` file.
pub fn mounts_at(text: Str, place: Str) -> List<Int> {
  text.lines().filter_map(line => {
    [id, _, _, _, mount_point, ..] = line.words().list() else return none
    if mount_point == place { id.to_int() } else { none }
  })
}

pub type Processor = x86_64 | aarch64

type Call = read | select | poll | epoll | epoll_by_pointer | other

table call_numbered(processor: Processor, number: Int) -> Call {
  :x86_64  | 0 or 19    => :read    // read, readv
  :x86_64  | 23 or 270  => :select  // select, pselect6
  :x86_64  | 7 or 271   => :poll    // poll, ppoll
  :x86_64  | 232 or 281 => :epoll   // epoll_wait, epoll_pwait
  :aarch64 | 63 or 65   => :read
  :aarch64 | 72         => :select
  :aarch64 | 73         => :poll
  :aarch64 | 22         => :epoll
  _        | 441        => :epoll_by_pointer  // epoll_pwait2
  _        | _          => :other
}

// What a thread is blocked on.
pub type Wait =
  | running
  | descriptor(number: Int, has_timeout: Bool)
  | epoll(number: Int, has_timeout: Bool)
  | unseen_descriptors  // The list is in the thread's memory.
  | something_else

// Parses a `syscall` file, which has the number of the call and then its arguments.
pub fn parse_wait(text: Str, processor: Processor) -> Wait? {
  fields = text.words().list()
  if fields is ["running"] { return :running }
  number = try (try fields.first()).to_int()
  [_, first, second, _, fourth, fifth, ..] = fields else return :something_else
  match call_numbered(processor, number) {
    :read => :descriptor(try c_int(first), false)
    :select if c_int(first) == 0 or second == null => :something_else
    :select if c_int(first) == 1 => :descriptor(0, fifth != null)
    :poll if c_int(second) == 0 => :something_else
    :select | :poll => :unseen_descriptors
    :epoll => :epoll(try c_int(first), (try c_int(fourth)) >= 0)
    :epoll_by_pointer => :epoll(try c_int(first), fourth != null)
    :other => :something_else
  }
}

const null = "0x0"

// A C int is the low half of its register, and the other half may hold anything.
fn c_int(register: Str) -> Int? {
  Int(i32.wrap(try register.trim_prefix("0x").last_bytes(8).parse_digits(16)))
}
