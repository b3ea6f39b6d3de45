// A shell's error is no complaint and no result, and may be a crash.
import ./judging { after_year, questions, verdict_in }
import ./samples { larger, leap_year, tip }

test "the shell's own error is a crash, and not a refusal of a bad answer" {
  error = `./ann.sh: line 3: (b+t)/n: division by 0 (error token is "n")`
  expect verdict_in(tip(), "nobody to pay", questions + error, :exited(1)).outcome == :lost
}

// What bash and dash print of a script's mistakes. A name or a line's number may look like a
// result.
fn each_shell_error() -> Text {
  script = each("./leap year.sh", "main.sh", "./run", "/class/./run")
  place = each("line 18", "18")
  problem = each("soon: syntax error", "bad substitution", "calc: command not found")
  "{script}: {place}: {problem}"
}

test "nothing that the shell says of a script earns its case" {
  error = each_shell_error() + each("", "\nBye")
  code = each(0, 1)
  expect verdict_in(leap_year(), "bad", "Year?|{error}", :exited(code)).outcome != :earned
  expect verdict_in(leap_year(), "bad", "Year?|{error}\nWell?|", :exited(code)).outcome != :earned
  expect verdict_in(leap_year(), "leap", "Year?|{error}", :exited(code)).outcome != :earned
  expect verdict_in(larger(), "doubled", "First?|Second?|{error}", :exited(code)).outcome != :earned
}

test "a script has crashed only if the shell's error is its last word, and it fails" {
  error = each_shell_error()
  expect verdict_in(leap_year(), "bad", "Year?|{error}", :exited(1)).outcome == :lost
  expect verdict_in(leap_year(), "bad", "Year?|{error}\nInvalid", :exited(1)).outcome == :earned
  expect after_year("bad", "{error}\nYear?|A leap year") == :earned
}
