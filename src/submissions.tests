import file_details
import system { FakeDisk }

with Fs, Disk, FileInfo, FileControl = FakeDisk.new()

// Hands in ann's work, and returns its fingerprint.
fn hand_in() -> Fingerprint {
  io.make_folders("class/ann/lib")
  io.save("class/ann/main.sh", "one")
  io.save("class/ann/lib/b.sh", "two")
  fingerprint_in_place("class", "ann")
}

test "a submission's fingerprint is the one that earlier versions saved" {
  expect codec.hex(hand_in()) == "01600b463dc3ad90341549d6131ff89b2f2745c2acde8f5bff587f943b1a51cf"
}

test "a copy has the fingerprint of its original, whatever isn't a file in it" {
  before = hand_in()
  io.make_folders("class/ann/.git")
  io.make_folders("class/ann/empty")
  io.save("class/ann/.git/HEAD", "moved on")
  file_details.make_symlink("main.sh", "class/ann/link")
  io.make_folders("copy")
  rules = [RunRule { file: "*.sh", command: ["sh"] }]
  expect Submission.find("class", "ann", rules).copy_into("copy") == before
  expect fingerprint_in_place("class", "ann") == before
}

test "any file's name or contents changes the fingerprint" {
  before = hand_in()
  match each(0..4) {
    0 => io.save("class/ann/lib/b.sh", "twO")
    1 => io.rename("class/ann/lib/b.sh", "class/ann/b.sh")
    2 => io.save("class/ann/.hidden", "")
    else => io.remove("class/ann/lib/b.sh")
  }

  expect fingerprint_in_place("class", "ann") != before
}

test "work that can't be read is never taken for the same" {
  _ = hand_in()
  Fs.denied = ["class/ann/main.sh"]
  expect fingerprint_in_place("class", "ann") != fingerprint_in_place("class", "ann")
}
