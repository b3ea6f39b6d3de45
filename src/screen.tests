// Writes the escape character as ~, and the end of a line as |.
fn shown(output: Str) -> Text { lines_of(output.replace("~", "\u{1b}")).join("|") }

test shown {
  "one\r\ntwo: "              => "one|two:"
  "done\r\n"                  => "done|"
  "~[1;32mTip~[0m\t5~(B"      => "Tip 5"
  "~[1G~[0JBill: ~[7G"        => "Bill:"
  "Working...\r~[KTip 5"      => "Tip 5"
  "Tip 9\u{8}5"               => "Tip 5"
  "5~[1D~[J50"                => "50"
  "Tip~[3C5"                  => "Tip   5"
  "Tip 5~[HBill?"             => "Tip 5|Bill?"
  "~]0;Tip 9\u{7}a~]8;;x~\\b" => "ab"
  "cut short~[3"              => "cut short"
}

test "the cursor can't be sent far away" {
  expect shown("~[99999999999999999999Cx").size == columns + 1
}

test "no output puts a control character in a line" (output: List<u8>) {
  for line in lines_of(output) { expect not line.chars.any(c => c.is_unsafe_to_print()) }
}

test "a redraw ends on the row where it began, and anything more goes below it" {
  height = each(0..4)
  up = each("~[{height}A", "~[{height}F", "~[2K~[A".repeat(height), "~M".repeat(height))
  redraw = "\r{if height == 0 { "" } else { up }}~[J" + "Bill\r\n".repeat(height) + "> 4"
  hint = each("", "\r\nin dollars~[1A~[4G")
  expect not moves_down("{redraw}{hint}".replace("~", "\u{1b}"))
  expect moves_down("{redraw}{hint}{each("\r\n", "\r\n~[2J~[HTip 5")}".replace("~", "\u{1b}"))
}
