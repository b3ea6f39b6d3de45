// Decides, from a series of looks at a program, when it's waiting for input and when it has run
// away.
//
// A program is charged for the CPU time that it uses and the time that it sleeps. It isn't charged
// while it waits for a CPU or for the grader, so a classmate's endless loop can't use up its time.
import ./exercise { Limits }
import ./processes { Reader, Snapshot }
import ./transcript { Ending }

// The longest time between two looks, unless the grader itself is held up.
pub const max_interval = 20ms

// How long a program has to be quiet before a reader that isn't sure counts as waiting. Until then
// it may be about to wake up by itself, as after "Calculating...".
const patience = 2s

// Time that isn't charged is limited too, to this many times the limit.
const grace_factor = 30

pub type Meter {
  limits: Limits,
  elapsed: Duration = 0s,
  slept: Duration = 0s,
  quiet: Duration = 0s,  // spent with a reader that isn't sure, and charged only if it then wakes
  output_bytes: Int = 0,
  readers: List<Reader> = [],   // at the last look, if all was still
  answered: List<Reader> = [],  // at the last time that the program was waiting
}

pub type Status = working | waiting | over(Ending)

pub fn Meter.new(limits: Limits) -> Meter { Meter { limits } }

spec fn Meter.is_within_limits(self, seen: Snapshot) -> Bool {
  @output_bytes <= @limits.output_kilobytes * 1000
    and seen.processes <= @limits.processes
    and seen.memory_bytes <= @limits.memory_megabytes * 1_000_000
    and seen.cpu + @slept <= Duration.from_seconds(@limits.seconds)
}

// Takes a look, the bytes of output since the last one, and the time between the two.
pub fn Meter.record(edit self, seen: Snapshot, new_bytes: Size, interval: Duration) -> Status {
  // A program goes on only while it's within every limit, and is an endless loop only if it isn't.
  claim if result is not :over(_) { @is_within_limits(seen) }
  claim if result is :over(:runaway(_)) { not @is_within_limits(seen) }
  claim @output_bytes == old @output_bytes + new_bytes

  // It isn't charged for waiting for a CPU, however long its classmates keep it waiting.
  claim if seen.is_busy and new_bytes == 0 { @slept == old @slept and @quiet == old @quiet }

  @elapsed += interval
  @output_bytes += new_bytes

  // Typing takes a moment to arrive, and until then its reader looks just as it did before.
  fresh = seen.readers.filter(reader => not has_same_read(reader, @answered))
  is_reading = not fresh.is_empty()
  if new_bytes > 0 { @slept += replace(edit @quiet, 0s) }
  if not seen.is_busy {
    idle = min(interval, max_interval * 2)
    if is_reading { @quiet += idle } else { @slept += idle + replace(edit @quiet, 0s) }
  }

  if @overrun(seen) is some(ending) { return :over(ending) }

  // A look isn't atomic, so it takes two alike, with no output between them.
  earlier = replace(edit @readers, if seen.is_busy { [] } else { seen.readers })
  is_still = is_reading and new_bytes == 0 and @readers == earlier and not seen.is_busy
  if not is_still or not (@quiet >= patience or fresh.any(reader => reader.is_sure)) {
    return :working
  }

  @answered = replace(edit @readers, [])
  @quiet = 0s
  :waiting
}

fn has_same_read(reader: Reader, readers: [Reader]) -> Bool {
  readers.any(other => other.thread == reader.thread and other.reads == reader.reads)
}

fn Meter.overrun(self, seen: Snapshot) -> Ending? {
  if @output_bytes > @limits.output_kilobytes * 1000 { return :runaway(:printing) }
  if seen.processes > @limits.processes { return :runaway(:forking) }
  if seen.memory_bytes > @limits.memory_megabytes * 1_000_000 { return :runaway(:allocating) }
  allowed = Duration.from_seconds(@limits.seconds)
  if seen.cpu + @slept > allowed {
    if seen.cpu >= @slept { return :runaway(:computing) }
    if seen.is_hidden { return :not_graded("the system hides what it's waiting for") }
    return :runaway(:sleeping)
  }

  if @elapsed > (allowed + patience) * grace_factor {
    return :not_graded("the machine was too busy")
  }

  none
}
