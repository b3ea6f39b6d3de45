// Finds each student's files, and the command that runs them.
import codec
import glob
import io
import sha256 { Sha256 }
import system
import ./exercise { RunRule }
import ./fingerprints { Fingerprint, fingerprint }

// `files` pairs each file's path inside the submission with where it is.
pub data Submission { folders: List<Text>, files: List<(Text, Path)>, command: List<Text> }

pub data Unusable { why: Text }

// Every entry in the class's folder is a student's, unless it's hidden.
pub fn students_in(class: Path) -> List<Text> {
  io.list_names(class).filter(name => not name.starts_with("."))
}

pub fn Submission.find(class: Path, student: Str, rules: [RunRule]) -> Submission {
  (folders, files) = contents_of(class, student)
  command = command_for(files.map(((name, _)) => name), rules)
    else fail Unusable { why: "no rule in `run` matches exactly one of its files" }
  Submission { folders, files, command }
}

// A submission is a folder or a single file. Links are left out, since they could lead anywhere.
fn contents_of(class: Path, student: Str) -> (List<Text>, List<(Text, Path)>) {
  place: Path = "{class}/{student}"
  var folders = List<Text>(), files = List<(Text, Path)>()
  match io.stat(place)?.kind {
    some(:file) => files.push((student, place))
    some(:folder) => for entry in io.walk(place, below => below != ".git") {
      if entry.stat.kind is :folder { folders.push(entry.name) }
      if entry.stat.kind is :file { files.push((entry.name, entry.path)) }
    }
    else => fail Unusable { why: "it's neither a file nor a folder" }
  }

  (folders, files)
}

fn command_for(files: [Text], rules: [RunRule]) -> List<Text>? {
  candidates = files.filter(name => not name.contains("/") and not name.starts_with("."))
  for rule in rules {
    if candidates.filter(name => glob.matches_wildcard(rule.file, name)) is [only] {
      // Only a whole argument is replaced, and with ./ first, so a name can't become an option or
      // part of a shell's script.
      return rule.command.map(word => if word == "\{file}" { "./{only}" } else { word })
    }
  }

  none
}

// Returns the fingerprint of the copy, which is what's run even if the original changes meanwhile.
pub fn Submission.copy_into(self, folder: Path) -> Fingerprint {
  for name in @folders { io.make_folders(inside(folder, name), durable: false) }
  for (name, source) in @files { io.copy_file(source, inside(folder, name), durable: false) }
  fingerprint_files(@files.map(((name, _)) => (name, inside(folder, name))))
}

// The fingerprint that a copy would have, for a submission that couldn't be run. One that can't be
// read gets a random one, since nothing shows that it's the same work another time.
pub fn fingerprint_in_place(class: Path, student: Str) -> Fingerprint {
  fingerprint_files(contents_of(class, student).1) catch e {
    match e {
      Unusable(_) => fingerprint([])
      io.Error(_) => sha256.sha256(Random.bytes(32))
    }
  }
}

fn fingerprint_files(files: [(Text, Path)]) -> Fingerprint {
  var parts = List<Text>()
  for (name, path) in files {
    var contents = Sha256.new()
    io.open(path).read_with(chunk => contents.add(chunk))
    parts.append([name, codec.hex(contents.digest())])
  }

  fingerprint(parts)
}

fn inside(folder: Path, name: Str) -> Path {
  folder.inside(name) else panic("a listed name stays inside its folder")
}

test "the first rule that picks out one file at the top is used" {
  rules = [
    RunRule { file: "main.py", command: ["python3", "\{file}"] },
    RunRule { file: "*.py", command: ["python3", "-u", "\{file}"] },
  ]
  expect command_for(["a.py", "main.py"], rules) == ["python3", "./main.py"]
  expect command_for(["-c.py", "._-c.py", "old/b.py"], rules) == ["python3", "-u", "./-c.py"]
  expect command_for(["a.py", "b.py"], rules) is none
}
