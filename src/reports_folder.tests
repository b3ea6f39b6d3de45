import system { FakeDisk }
import ./samples { small_class }

with Fs, Disk, FileInfo, FileControl = FakeDisk.new()

// Saves a grading in out/, with a decision on it.
fn decided_class() -> Decisions {
  io.make_folders("out")
  var decided = save_grading("out", small_class())
  decided.decide(small_class(), "bo", "cents", 1, "Say which")
  save_decisions("out", decided)
  decided
}

test "a decision outlasts a grading that sets it aside" {
  decided = decided_class()
  var changed = small_class()
  changed.sheets[1].entries[1].basis.work = [1; 32]
  expect save_grading("out", changed) == decided
  expect not io.read_text("out/students/bo.txt").contains("Say which")
  expect io.read_text("out/review.txt").contains("Say which")

  expect save_grading("out", small_class()) == decided
  expect io.read_text("out/students/bo.txt").contains("Say which")
  expect not io.read_text("out/review.txt").contains("Say which")
}

test "decisions with any byte changed, cut short or missing stop a grading" {
  _ = decided_class()
  whole = io.read("out/decisions.dat")
  for at in 0..whole.size {
    var flipped = copy whole
    flipped[at] ^= 1
    for damaged in [flipped, copy whole[..at]] {
      io.save("out/decisions.dat", damaged)
      expect save_grading("out", small_class()) fails CommandError { .. }
      expect io.read("out/decisions.dat") == damaged
    }
  }

  io.remove("out/decisions.dat")
  expect save_grading("out", small_class()) fails CommandError { .. }
  io.remove("out/grading.dat")
  expect save_grading("out", small_class()) == Decisions.new()
}

test "a student who's gone keeps a report, which no longer mentions the decision" {
  _ = decided_class()
  _ = save_grading("out", small_class())
  io.save("out/students/ann.txt", "edited by hand")
  _ = save_grading("out", Gradebook { ..small_class(), sheets: [] })
  expect io.read_text("out/students/bo.txt")
    == report.feedback(small_class(), Decisions.new(), small_class().sheets[1])
  expect io.read_text("out/students/ann.txt") == "edited by hand"
  expect io.read_text("out/review.txt") == """
    Nothing is held.
    bo: the decision on cents is set aside, since the submission is gone
      1 of 3 points: Say which

    """
}

test "a student who's gone no longer passes by a decision that's set aside" {
  io.make_folders("out")
  _ = save_grading("out", Gradebook { ..small_class(), pass_mark: 60 })
  _ = change_decisions(
    "out",
    (book, edit decided) => decided.decide(book, "ann", "cents", 2, "Close"),
  )
  expect io.read_text("out/students/ann.txt").contains("\nresult      pass\n")

  _ = save_grading("out", Gradebook { ..small_class(), sheets: [], pass_mark: 10 })
  expect io.read_text("out/students/ann.txt").contains("\nresult      fail\n")
}
