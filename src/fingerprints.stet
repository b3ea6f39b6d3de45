// Tells whether something is as it was in an earlier grading, without keeping a copy of it.
import sha256 { Sha256 }

pub type Fingerprint = [u8; 32]

// Decisions are saved with these, so a change in how they're made would set every decision aside.
pub fn fingerprint(parts: [Text]) -> Fingerprint {
  var hash = Sha256.new()
  for part in parts {
    hash.add(u64(part.size).be_bytes())
    hash.add(part)
  }

  hash.digest()
}

expect fingerprint(["ab", "c"]) != fingerprint(["a", "bc"])
expect fingerprint(["a", ""]) != fingerprint(["a"])
