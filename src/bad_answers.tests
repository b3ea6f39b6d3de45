// Asking again doesn't show that a program turned a bad answer down, if it also gave a result.
import ./samples
import ./transcript { Ending }
import ./verdict { Outcome, Verdict, judge }

const factorial_json = `
  {
    "title": "Factorial",
    "run": [{ "file": "*", "command": ["sh", "{file}"] }],
    "values": { "number": { "words": ["number"], "answer": "5" } },
    "results": { "factorial": { "words": ["factorial"] } },
    "cases": [{ "name": "bad", "skill": "checks", "bad": { "number": "<bad>" } }]
  }
  `

fn verdict_on(script: Str, ending: Ending = :exited(0), bad: Str = "-3") -> Verdict {
  lesson = samples.parsed(factorial_json.replace("<bad>", bad))
  judge(lesson, lesson.cases[0], samples.play(lesson, "bad", script, ending))
}

fn after_minus_3(reply: Str) -> Outcome { verdict_on("Number?|{reply}").outcome }

test after_minus_3 {
  "-3! = 1\nAnother number? (y/n)|"              => :held
  "Result: 1\nTry again?|"                       => :held
  "Give a number from 0 to 20\nNumber?|5! = 120" => :earned
  "Invalid: the minimum is 0\nNumber?|5! = 120"  => :earned
}
