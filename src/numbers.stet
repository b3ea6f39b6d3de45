// Finds numbers in a program's output, and compares them exactly.
import big { Integer }
import ./vocabulary { is_currency_sign }

// Stands for `digits` divided by ten to the power of `places`.
pub type Number { digits: Integer, places: Size }

fn Number.scaled_to(self, places: Size) -> Integer {
  require places >= @places

  @digits.mul(Integer.from_int(10).pow(places - @places))
}

pub fn Number.is_within(self, tolerance: Number, other: Number) -> Bool {
  places = max(max(@places, other.places), tolerance.places)
  gap = @scaled_to(places).sub(other.scaled_to(places)).abs()
  gap.compare(tolerance.scaled_to(places)) <= 0
}

pub fn Number.equals(self, other: Number) -> Bool {
  @is_within(Number { digits: Integer.from_int(0), places: 0 }, other)
}

// Reads a text that's one number and nothing else.
pub fn Number.parse(text: Str) -> Number? {
  [only] = numerals_in(text) else return none
  if only.start == 0 and only.end == text.size { only.number } else { none }
}

// A number as it's written in a line. `number` is none for NaN, infinity, and one that's too large
// to read: the program did state those, but they're never right.
pub data Numeral { start: Size, end: Size, number: Number? }

pub fn numerals_in(line: Str) -> List<Numeral> {
  var found = List<Numeral>(), at = 0
  while at < line.size {
    if numeral_at(line, at) is some(numeral) {
      at = numeral.end
      if not is_part_of_word(line, numeral) { found.push(numeral) }
    } else {
      at += 1
    }
  }

  found
}

// The text between one of a line's numerals and the one before it, or the start of the line.
pub fn lead_of(line: Str, numerals: [Numeral], at: Size) -> Str {
  from line

  line[if at > 0 { numerals[at - 1].end } else { 0 }..numerals[at].start]
}

// The 2 of "m2" is no number, but the 8.55 of "R8.55" is.
fn is_part_of_word(line: Str, numeral: Numeral) -> Bool {
  follows_letter(line, numeral.start) and not line[numeral.start..numeral.end].has('.')
}

fn follows_letter(line: Str, at: Int) -> Bool { line.get(at - 1) is some(c) and c.is_letter() }

// The numbers that a line would have if it were only missing a space, as in "is12", "is-12" and
// "Tip:-12".
pub fn run_on_numbers(line: Str) -> List<Number> {
  var found = List<Number>()
  for at, byte in line.bytes {
    if byte is not '0'..='9' | '-' { continue }
    if follows_letter(line, at) or line.bytes[..at].ends_with(":-") {
      if numeral_at(line[at..], 0)?.number is some(number) { found.push(number) }
    }
  }

  found
}

const digit_bytes = ascii_set("0123456789")
const letter_bytes = ascii_set_where(c => c.is_letter())
const non_numbers: List<Text> = ["nan", "inf", "infinity"]

// Three digits are enough for any float that a program can print.
const max_exponent_digits = 3

fn numeral_at(line: Str, start: Size) -> Numeral? {
  bytes = line.bytes

  // The dash of "10-20" or "Tip-5" is no minus sign.
  if start > 0 and bytes[start - 1].is_digit() { return none }
  if follows_letter(line, start) and not bytes[start].is_digit() { return none }
  word_end = bytes.skip(start, letter_bytes)
  if word_end > start {
    is_non_number = non_numbers.any(word => bytes[start..word_end].equals_no_case_ascii(word))
    return if is_non_number { Numeral { start, end: word_end, number: none } } else { none }
  }

  var at: Int = start, digits = ""
  if bytes[at] == '-' {
    if start > 0 and bytes[start - 1] == '-' { return none }  // It ends a rule, as in "Tip ---5".
    digits.push('-')
    at += 1
    if bytes.decode_char(at) is some((sign, size)) and is_currency_sign(sign) { at += size }
  }

  // Here a dot is a leader, as in "Tip.....5", and not a decimal point.
  if at > 0 and bytes[at - 1] == '.' and bytes.get(at) == '.' { return none }
  whole = take_digits(line, edit at, edit digits)
  if 1 <= whole <= 3 {
    while bytes.get(at) == ',' and bytes.skip(at + 1, digit_bytes) == at + 4 {
      at += 1
      _ = take_digits(line, edit at, edit digits)
    }
  }

  var places = 0
  if bytes.get(at) == '.' and bytes.skip(at + 1, digit_bytes) > at + 1 {
    at += 1
    places = take_digits(line, edit at, edit digits)
  }

  if whole + places == 0 { return none }
  places -= take_exponent(line, edit at)
  if places < 0 { digits.add("0".repeat(-places)) }
  number =
    Integer.parse_decimal(digits).map(read => Number { digits: read, places: max(places, 0) })
  Numeral { start, end: at, number }
}

// Moves past a run of digits, adds them to `digits`, and returns how many there were.
fn take_digits(line: Str, edit at: Int, edit digits: Text) -> Int {
  start = replace(edit at, line.bytes.skip(at, digit_bytes))
  if at > start { digits.add(line[start..at]) }
  at - start
}

// Moves past an exponent such as e+06 and returns it, or returns 0 if there's none.
fn take_exponent(line: Str, edit at: Int) -> Int {
  if line.get(at) is not some('e' | 'E') { return 0 }
  first_digit = if line.get(at + 1) is some('+' | '-') { at + 2 } else { at + 1 }
  end = line.bytes.skip(first_digit, digit_bytes)
  if not (1 <= end - first_digit <= max_exponent_digits) { return 0 }
  exponent = line[at + 1..end].to_int() else panic("it's a few digits, perhaps with a sign")
  at = end
  exponent
}
