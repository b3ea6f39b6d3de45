test "a status is read from after the program's name" {
  text =
    "26 (a) R (b) S 25 26 26 34821 26 4194304 2817 6676 18 3 6 2 4 1 20 0 1 0 302 1695 3355 1\n"
  expect parse_status(text) == Status {
    state: 'S',
    parent: 25,
    terminal: 34821,
    own_cpu: 80ms,
    reaped_cpu: 50ms,
    resident_pages: 3355,
  }

  expect parse_status(each("", "26 (a) S 25")) is none
}

test terminal_inode {
  34821   => 8
  1083436 => 303
}

test "descriptors and mounts are identified" {
  expect number_after("pos:\t0\nmnt_id:\t34\nino:\t3\n", "ino:") == 3
  expect number_after("pos:\t0\n", "ino:") is none
  expect epoll_inputs("ino:\t9\ntfd:  17 events:  19 data: 1\ntfd:  18 events:  1c data: 2\n")
    == [17]
  mounts = "28 32 0:9 / /dev rw - devtmpfs\n31 28 0:28 / /dev/pts rw\n34 31 0:30 / /dev/pts rw\n"
  expect mounts_at(mounts, "/dev/pts") == [31, 34]
}

test parse_wait {
  "running\n", :x86_64                                => :running
  "0 0x0 0x7f6b 0x1 0x0 0x1 0x0 0x7ffc 0x7f6b\n", :x86_64 => :descriptor(0, false)
  "63 0x3 0x7f6b 0x1 0x0 0x1 0x0 0x7ffc 0x7f6b\n", :aarch64 => :descriptor(3, false)
  "270 0x1 0x7f6b 0x0 0x0 0x0 0x0 0x7f 0x7f", :x86_64 => :descriptor(0, false)
  "270 0x1 0x7f6b 0x0 0x0 0x7f 0x0 0x7f 0x7f", :x86_64 => :descriptor(0, true)
  "270 0x0 0x0 0x0 0x0 0x7f 0x0 0x7f 0x7f", :x86_64   => :something_else
  "7 0x7f6b 0x1 0x64 0x0 0x0 0x0 0x7f 0x7f", :x86_64  => :unseen_descriptors
  "281 0xd 0x7f 0x400 0xffffffffffffffff 0x0 0x8 0x7f 0x7f", :x86_64 => :epoll(13, false)
  "281 0xd 0x7f 0x400 0x1f4 0x0 0x8 0x7f 0x7f", :x86_64 => :epoll(13, true)
  "230 0x1 0x1 0x7f 0x0 0x0 0x0 0x7f 0x7f", :x86_64   => :something_else
  "-1 0x7ffc 0x7f6b", :x86_64                         => :something_else
  "", :x86_64                                         => none
}
