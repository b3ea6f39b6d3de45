import ./samples

type Skill = loops | input

test "the skills' tallies add up to the whole, and held points aren't lost" (
  drawn: List<(Skill, Points, Outcome)>,
) {
  marks = drawn.map(((skill, points, outcome)) => Mark { skill: skill.name, points, outcome })
  loops = tally_skill(marks, "loops")
  input = tally_skill(marks, "input")
  expect tally(marks) == Tally {
    earned: loops.earned + input.earned,
    lost: loops.lost + input.lost,
    held: loops.held + input.held,
  }

  expect tally(marks).possible() == drawn.sum(((_, points, _)) => points)
  expect tally(marks).lost == tally(marks.filter(mark => mark.outcome is not :held)).lost
}

test "each outcome has its own count" {
  marks = [
    Mark { skill: "a", points: 1, outcome: :earned },
    Mark { skill: "a", points: 2, outcome: :lost },
    Mark { skill: "a", points: 4, outcome: :held },
  ]
  expect tally_skill(marks, "a") == Tally { earned: 1, lost: 2, held: 4 }
}

test "what the teacher awards is earned and the rest is lost, whatever the grader found" {
  awarded = each(0..=3)
  mark = Mark { skill: "a", points: 3, outcome: each(Outcome.all), awarded }
  expect tally_skill([mark], "a") == Tally { earned: awarded, lost: 3 - awarded, held: 0 }
}

fn word_for(earned: Int, lost: Int, held: Int, pass_mark: PassMark) -> Text {
  standing(Tally { earned, lost, held }, pass_mark).word
}

test word_for {
  3, 3, 0, 50        => "pass"
  3, 3, 0, 51        => "fail"
  2, 1, 0, 66        => "pass"
  2, 1, 0, 67        => "fail"
  29, 71, 0, 29      => "pass"
  0, 1, 0, 1         => "fail"
  6, 0, 0, 100       => "pass"
  999_999, 1, 0, 100 => "fail"
  3, 0, 3, 50        => "pass"
  2, 3, 1, 50        => "held"
  2, 3, 1, 51        => "fail"
  0, 0, 6, 1         => "held"
  5, 0, 1, 100       => "held"
}

expect skills_of(samples.tip().cases) == ["arithmetic", "bad answers", "end of input"]
