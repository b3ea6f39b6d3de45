// Adds up a student's points by skill, and tells whether they've passed.
import ./exercise { PassMark, Points }
import ./verdict { Outcome }

// How one case went. If the teacher has `awarded` some of its points, the grader's `outcome` counts
// for nothing, and the rest are lost.
pub data Mark { skill: Text, points: Points, outcome: Outcome, awarded: Int? = none }
  where if awarded is some(some_points) { 0 <= some_points <= points }

pub data Tally { earned: Int, lost: Int, held: Int }

pub fn Tally.possible(self) -> Int { @earned + @lost + @held }

spec fn share_of(outcome: Outcome, mark: Mark) -> Int {
  awarded = mark.awarded else return if mark.outcome == outcome { mark.points } else { 0 }
  match outcome {
    :earned => awarded
    :lost => mark.points - awarded
    :held => 0
  }
}

spec fn points_with(outcome: Outcome, marks: [Mark]) -> Int {
  marks.sum(mark => share_of(outcome, mark))
}

pub fn tally(marks: [Mark]) -> Tally {
  claim result.earned == points_with(:earned, marks)
  claim result.lost == points_with(:lost, marks)
  claim result.held == points_with(:held, marks)
  claim result.earned + result.lost + result.held == marks.sum(mark => mark.points)

  var total = Tally { earned: 0, lost: 0, held: 0 }
  for mark in marks {
    if mark.awarded is some(awarded) {
      total.earned += awarded
      total.lost += mark.points - awarded
      continue
    }

    match mark.outcome {
      :earned => total.earned += mark.points
      :lost => total.lost += mark.points
      :held => total.held += mark.points
    }
  }

  total
}

pub fn tally_skill(marks: [Mark], skill: Str) -> Tally {
  claim result.earned
    == marks.sum(mark => if mark.skill == skill { share_of(:earned, mark) } else { 0 })
  claim result.lost
    == marks.sum(mark => if mark.skill == skill { share_of(:lost, mark) } else { 0 })
  claim result.held
    == marks.sum(mark => if mark.skill == skill { share_of(:held, mark) } else { 0 })

  tally(marks.filter(mark => mark.skill == skill))
}

// Whatever becomes of one case, the student's other points stay as they were. And if it's held,
// no points are lost on its account.
pub proof fn a_case_costs_only_itself(before: [Mark], mark: Mark, after: [Mark]) {
  claim every outcome: Outcome {
    points_with(outcome, before + [mark] + after) - points_with(outcome, before + after)
      == share_of(outcome, mark)
  }
}

pub table Standing | word: Str {
  passed           | "pass"
  failed           | "fail"
  held             | "held"
}

spec fn reaches(points: Int, possible: Int, percent: Int) -> Bool {
  points * 100 >= possible * percent
}

// Held points are neither earned nor lost, so while the result turns on them, it's held too.
pub fn standing(total: Tally, pass_mark: PassMark) -> Standing {
  claim (result is :passed) == reaches(total.earned, total.possible(), pass_mark)
  claim (result is :failed)
    == (result is not :passed
      and not reaches(total.possible() - total.lost, total.possible(), pass_mark))

  needed = pass_mark * total.possible()
  if 100 * total.earned >= needed { return :passed }
  if 100 * (total.earned + total.held) >= needed { :held } else { :failed }
}

// However the teacher settles what's held, a pass stays a pass, and a fail couldn't have been one.
// So nobody passes on held points, and nobody does the exercise again for them.
pub proof fn held_points_decide_nothing(total: Tally, awarded: Int, pass_mark: PassMark) {
  require 0 <= awarded <= total.held
  require total.earned >= 0 and total.lost >= 0 and 100 * total.possible() <= Int.max_value()

  spec settled = Tally {
    earned: total.earned + awarded,
    lost: total.lost + total.held - awarded,
    held: 0,
  }

  claim standing(settled, pass_mark) is not :held
  claim standing(total, pass_mark) is :held
    or standing(total, pass_mark) == standing(settled, pass_mark)
}

// The skills, in the order that the cases first name them.
pub fn skills_of(cases: [exercise.Case]) -> List<Text> {
  Set.of(cases.map(case => case.skill)).keys()
}
