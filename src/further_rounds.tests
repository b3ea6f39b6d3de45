// A program may ask for more once it has given its results, but not in place of them.
import ./judging { after_questions, after_year }

test "a program may start another round, but not turn down a valid answer" {
  expect after_questions("Tip 12\nEach 23\nNext bill:|", :exited(0)) == :earned
  expect after_questions("Tip 12\nEach 24\nBill?|", :exited(0)) == :lost
  expect after_questions("People?|", :exited(0)) == :lost
  expect after_questions("Cost of parking?|", :exited(0)) == :held
}

test "an unclear line is still a result, where there should be none or before another round" {
  expect after_year(each("bad", "ended"), "It isn't a leap year") == :lost
  expect after_year("bad", "Year?|" + "It isn't a leap year\nYear?|".repeat(2)) == :earned
}

test "an earlier line doesn't excuse asking again after a valid answer" {
  expect after_year("common", "A normal year\nOnce more?|Once more?|") == :lost
  expect after_year("bad", "Invalid\nYear?|Year?|Year?|") == :lost
}
