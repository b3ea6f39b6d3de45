fn reading(reads: Int, is_sure: Bool = true) -> Snapshot {
  Snapshot { readers: [Reader { thread: 7, reads, is_sure }] }
}

// Repeats one look until something comes of it, and returns that with the time that it took.
fn watch(edit meter: Meter, seen: Snapshot, interval: Duration = 10ms) -> (Status, Duration) {
  var passed = 0s
  loop {
    passed += interval
    found = meter.record(seen, 0, interval)
    if found is not :working { return (found, passed) }
  }
}

fn first_of(seen: Snapshot) -> (Status, Duration) {
  var meter = Meter.new(Limits {})
  watch(edit meter, seen)
}

test first_of {
  reading(1)                               => (:waiting, 20ms)
  reading(1, false)                        => (:waiting, 2s)
  Snapshot {}                              => (:over(:runaway(:sleeping)), 5010ms)
  Snapshot { is_busy: true, cpu: 6s }      => (:over(:runaway(:computing)), 10ms)
  Snapshot { processes: 101 }              => (:over(:runaway(:forking)), 10ms)
  Snapshot { memory_bytes: 1_000_000_001 } => (:over(:runaway(:allocating)), 10ms)
}

test "a program that's starved or hidden goes to the teacher" {
  expect first_of(Snapshot { ..reading(1), is_busy: true }).0 is :over(:not_graded(_))
  expect first_of(Snapshot { is_hidden: true }).0 is :over(:not_graded(_))
}

test "one wait is answered once" {
  var meter = Meter.new(Limits {})
  expect watch(edit meter, reading(1)).0 == :waiting
  for _ in 0..10 { expect meter.record(reading(1), 0, 10ms) == :working }
  expect watch(edit meter, reading(2)).0 == :waiting
}

test "a program isn't waiting while it prints, and may only print so much" {
  var meter = Meter.new(Limits {})
  for _ in 0..100 { expect meter.record(reading(1), 1000, 1ms) == :working }
  expect meter.record(reading(1), 1, 1ms) == :over(:runaway(:printing))
}

test "neither the grader's patience nor its delays are charged to the program" {
  var meter = Meter.new(Limits {})
  for reads in 0..10 {
    expect watch(edit meter, reading(reads, false)).0 == :waiting
  }

  expect meter.record(Snapshot {}, 0, 10s) == :working
}
