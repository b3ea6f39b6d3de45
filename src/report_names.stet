// Names the file that each student's report is saved in.
import crc
import system

// Linux allows a name 255 bytes, and ".txt" takes four.
const max_stem_bytes = 251

// Leaves room for "~" and eight digits.
const kept_bytes = max_stem_bytes - 9

// Returns each student's file name, in order. One that's shortened ends in a checksum of the whole,
// so that a later run replaces that student's report, whoever else is in the class by then.
pub fn report_names(students: [Text]) -> List<Text> {
  claim result.size == students.size

  var taken = Set.of(students), names = List<Text>()
  for student in students {
    is_long = system.raw_name_bytes(student).size > max_stem_bytes
    stem = if is_long { shortened(student, taken) } else { student }
    taken.add(stem)
    names.push("{stem}.txt")
  }

  names
}

fn shortened(student: Str, taken: Set<Text>) -> Text {
  claim not taken.has(result)

  var checksum = crc.crc32(0, student)
  loop {
    stem = "{student.first_bytes(kept_bytes)}~{checksum.hex(8)}"
    if not taken.has(stem) { return stem }
    checksum = checksum +% 1
  }
}

test "a name that fits is kept, even one whose bytes aren't UTF-8" {
  name = system.decode_file_name(List.filled(251, u8(0xff)))
  expect report_names(["ann", name]) == ["ann.txt", "{name}.txt"]
}
