fn number(text: Str) -> Number { Number.parse(text) else panic("the test's number is valid") }

fn written_in(line: Str) -> Text {
  numerals_in(line).map(numeral => line[numeral.start..numeral.end]).join(" | ")
}

test written_in {
  "Tip: $10.50, total: $1,234.50." => "10.50 | 1,234.50"
  "between 10-20, or -5, or -€3"   => "10 | 20 | -5 | -€3"
  "1,2,3 and 1234,567"             => "1 | 2 | 3 | 1234 | 567"
  "Tip.....5 Total---6 Rest .5"    => "5 | 6 | .5"
  "12 m2, 5kg, 3 eggs, 2e"         => "12 | 5 | 3 | 2"
  "1e+06 NaN -inf info"            => "1e+06 | NaN | inf"
  "- , . -$ é"                     => ""
}

test "a number is the same however it's written" {
  expect number("1,000,000").equals(number("1e+06"))
  expect number("-$5").equals(number("-5.000"))
  expect number("2.5E-1").equals(number(".25"))
  expect number("-0.0").equals(number("0"))
  expect not number("-5").equals(number("5"))
  expect not number("2432902008176640000").equals(number("2432902008176640001"))
}

test "only a whole, finite number parses" {
  expect Number.parse(each("", "nan", "5 ", "$5", "1 2", "1e9999", "9".repeat(6000))) is none
}

fn in_cents(cents: Int) -> Number {
  number("{if cents < 0 { "-" } else { "" }}{cents.abs() / 100}.{(cents.abs() % 100).zero_pad(2)}")
}

test "a tolerance includes its ends, as in whole cents" (a: i16, gap: i8, tolerance: u8) {
  is_close = in_cents(a).is_within(in_cents(tolerance), in_cents(Int(a) + gap))
  expect is_close == (Int(gap).abs() <= tolerance)
}

test "numerals are in order, and can be cut out of any line" (line: Text) {
  var done = 0
  for numeral in numerals_in(line) {
    expect done <= numeral.start and not line[numeral.start..numeral.end].is_empty()
    done = numeral.end
  }
}

test "a number is read whole or not at all, whatever letters it follows" (whole: u32, cents: u8) {
  written = each("{whole}", Int(whole).with_commas()) + each("", ".{cents}")
  line = each("is", "R", "USD", "é") + written + each("", ".", "kg")
  expect written_in(line) == written or written_in(line) == ""
}
