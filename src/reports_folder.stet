// Keeps the last grading and the teacher's decisions in REPORTS, with the reports that they make.
// Each change takes the folder's lock and replaces one of the two, so it's made whole or not at
// all.
import bytes
import crc
import io
import ./decisions { Decisions, CommandError }
import ./gradebook { Gradebook }
import ./report
import ./report_names { report_names }

fn gradebook_path(folder: Path) -> Path { "{folder}/grading.dat" }
fn decisions_path(folder: Path) -> Path { "{folder}/decisions.dat" }
fn review_path(folder: Path) -> Path { "{folder}/review.txt" }

// This file is there while the reports may be behind what's saved.
fn unfinished_path(folder: Path) -> Path { "{folder}/.unfinished" }

// Returns the decisions as they are by now, since some may have been made during the grading.
pub fn save_grading(folder: Path, book: Gradebook) -> Decisions {
  // A grading neither drops nor changes a decision, and writes nothing if they can't be read.
  claim before save_decisions(_, saved) {
    last load_decisions returned found and identical(saved, found)
  }

  claim before io.save(_, _, _) { load_decisions returned _ }

  _lock = io.lock("{folder}/")
  decided = load_decisions(folder)
  io.save(unfinished_path(folder), "")

  // There's a file even for no decisions, so that one that goes missing is noticed.
  save_decisions(folder, decided)
  clear_former_reports(folder, book)
  io.save(gradebook_path(folder), sealed(bytes.encode(book)))
  save_reports(folder, book, decided)
  decided
}

// A student who's gone from `book` keeps their last report, but its decisions are now set aside.
fn clear_former_reports(folder: Path, book: Gradebook) {
  earlier = load_gradebook(folder) catch CommandError(_) { return }
  names = report_names(earlier.sheets.map(sheet => sheet.student))
  for at, sheet in earlier.sheets {
    if book.sheet(sheet.student) is not none { continue }
    path: Path = "{folder}/students/{names[at]}"
    shown = io.read(path) catch io.Error { reason: :missing, .. } { continue }
    if report.mentions_decision(shown) {
      io.save(path, report.feedback(earlier, Decisions.new(), sheet))
    }
  }
}

// Changes the decisions on the last grading, and returns the class's table.
pub fn change_decisions(
  folder: Path,
  change: fn(Gradebook, edit Decisions) fails CommandError,
) -> Text {
  _lock = io.lock("{folder}/") catch io.Error { reason: :missing, .. } {
    fail no_grading_in(folder)
  }

  var decided = load_decisions(folder)
  book = load_gradebook(folder)

  // Even a command that's then refused finishes for one that was killed. It may be the same `undo`.
  if io.exists(unfinished_path(folder)) { save_reports(folder, book, decided) }

  change(book, edit decided)
  io.save(unfinished_path(folder), "")
  save_decisions(folder, decided)
  save_reports(folder, book, decided) catch e {
    fail CommandError {
      message: "the decisions are saved, but the reports aren't up to date: {e.unquoted()}",
    }
  }

  report.summary(book, decided)
}

fn load_gradebook(folder: Path) -> Gradebook {
  saved = io.read(gradebook_path(folder)) catch io.Error { reason: :missing, .. } {
    fail no_grading_in(folder)
  }

  contents = unsealed(saved) else fail no_grading_in(folder)
  bytes.try_decode<Gradebook>(contents) else fail no_grading_in(folder)
}

fn no_grading_in(folder: Path) -> CommandError {
  CommandError {
    message: "{folder.display()} has no saved grading that can be read, so grade again first",
  }
}

// This needs no lock, since the decisions are saved before the first gradebook, and read after it.
pub fn load_decisions(folder: Path) -> Decisions {
  was_graded = io.exists(gradebook_path(folder))
  saved = io.read(decisions_path(folder)) catch io.Error { reason: :missing, .. } {
    if was_graded { fail damage_in(folder) }
    return Decisions.new()
  }

  contents = unsealed(saved) else fail damage_in(folder)
  bytes.try_decode<Decisions>(contents) else fail damage_in(folder)
}

fn damage_in(folder: Path) -> CommandError {
  CommandError {
    message: "the saved decisions in {folder.display()} are damaged. Restore decisions.dat from a backup, or "
      + "to give them all up, remove both it and grading.dat and grade again",
  }
}

fn save_decisions(folder: Path, decided: Decisions) {
  save_if_changed(decisions_path(folder), sealed(bytes.encode(decided)))
}

// Damage could otherwise read as other points, or another reason.
fn sealed(take contents: List<u8>) -> List<u8> {
  contents.put_be32(crc.crc32(0, contents))
  contents
}

fn unsealed(saved: [u8]) -> [u8]? {
  end = saved.size - 4
  checksum = try saved.be32(end)
  if checksum == crc.crc32(0, saved[..end]) { saved[..end] } else { none }
}

fn save_reports(folder: Path, book: Gradebook, decided: Decisions) {
  claim if succeeds {
    any save_if_changed(path, saved) returned _ {
      path == review_path(folder) and saved == report.review(book, decided).bytes
    }
  }

  io.make_folders("{folder}/students")
  names = report_names(book.sheets.map(sheet => sheet.student))
  for at, sheet in book.sheets {
    save_if_changed("{folder}/students/{names[at]}", report.feedback(book, decided, sheet))
  }

  save_if_changed(review_path(folder), report.review(book, decided))
  save_if_changed("{folder}/marks.csv", report.spreadsheet(book, decided))

  // A file that looked current may be from a run that was stopped before it could sync the name.
  io.sync("{folder}/students")
  io.sync(folder)
  io.remove(unfinished_path(folder))
}

// Reading a file is far quicker than saving it. One that can't be read is left to the save, which
// replaces it or says what's wrong.
fn save_if_changed(path: Path, contents: [u8]) {
  claim if succeeds {
    any io.save(to, saved, _) returned _ { to == path and saved == contents }
      or any io.read(from, _) returned found { from == path and found == contents }
  }

  is_current = (io.read(path, max_bytes: contents.size) == contents) catch _ { false }
  if not is_current { io.save(path, contents) }
}
