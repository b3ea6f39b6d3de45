// Adds up a student's points by skill.
import ./exercise { Points }
import ./verdict { Outcome }

// How one case went.
pub data Mark { skill: Text, points: Points, outcome: Outcome }

pub data Tally { earned: Int, lost: Int, held: Int }

pub fn Tally.possible(self) -> Int { @earned + @lost + @held }

pub fn tally(marks: [Mark]) -> Tally {
  var total = Tally { earned: 0, lost: 0, held: 0 }
  for mark in marks {
    match mark.outcome {
      :earned => total.earned += mark.points
      :lost => total.lost += mark.points
      :held => total.held += mark.points
    }
  }

  total
}

pub fn tally_skill(marks: [Mark], skill: Str) -> Tally {
  tally(marks.filter(mark => mark.skill == skill))
}

// The skills, in the order that the cases first name them.
pub fn skills_of(cases: [exercise.Case]) -> List<Text> {
  Set.of(cases.map(case => case.skill)).keys()
}
