// Decides whether a program stated the result that a case expects.
import ./exercise { Expected }
import ./statements { Statement }

// Each case but the last holds the statement that decided it.
pub type Finding =
  | right(Statement)
  | refused(Statement)  // it would be right, but for a complaint
  | wrong(Statement)
  | unsure(Statement)   // the right answer, which may not be meant as this result
  | unclear(Statement)  // a line whose meaning the grader can't tell
  | missing

// Whether the program's last word on a result is plain and right, and no refusal. That's the last
// statement about it, or if there's none and it's the exercise's only number, the last number with
// no label.
pub spec fn is_last_and_right(
  stated: [Statement],
  name: Str,
  expected: Expected,
  is_only: Bool,
) -> Bool {
  any at, statement in stated {
    statement.stance is :plain
      and not statement.may_be_refusal
      and agrees(statement, name, expected)
      and if statement.label is :result(label) {
        label == name and not stated[at + 1..].any(later => is_about(later, name))
      } else {
        statement.label is :unlabeled
          and is_only
          and expected is :number(..)
          and not stated.any(other => is_about(other, name))
          and not stated[at + 1..].any(later => later.label is :unlabeled)
      }
  }
}

pub spec fn is_last_and_denied(stated: [Statement], at: Int, name: Str) -> Bool {
  stated.get(at) is some(statement)
    and statement.stance is :denied
    and is_about(statement, name)
    and not stated[at + 1..].any(later => is_about(later, name))
}

// The last statement of a result is the one that counts, so printing many guesses earns nothing.
// `is_only` says that the exercise has no other result that's a number, so that one needs no label.
pub fn find(stated: [Statement], name: Str, expected: Expected, is_only: Bool) -> Finding {
  claim if result is :right(statement) {
    stated.has(statement)
      and agrees(statement, name, expected)
      and (statement.label == :result(name) or (statement.label is :unlabeled and is_only))
      and statement.stance is :plain
      and not statement.may_be_refusal
  }

  claim if is_last_and_right(stated, name, expected, is_only) { result is :right(_) }

  claim if result is :refused(statement)
      | :wrong(statement)
      | :unsure(statement)
      | :unclear(statement) {
    stated.has(statement)
  }

  // A right answer that's plainly stated under the right label is never marked wrong or missing.
  claim if stated.any(statement => {
    is_labeled(statement, name) and statement.stance is :plain and agrees(statement, name, expected)
  }) {
    result is :right(_) | :refused(_) | :unsure(_) | :unclear(_)
  }

  // A denial that's the last word on a result is held, whatever was expected.
  claim every at, statement in stated {
    if is_last_and_denied(stated, at, name) {
      result is :unclear(found) and found.at == statement.at
    }
  }

  // If nothing was stated about a choice, it's neither right nor wrong.
  claim if expected is :choice(_) {
    result is not :unsure(_)
      and (stated.any(statement => is_about(statement, name)) or result is :unclear(_) | :missing)
  }

  labeled = stated.last_where(statement => is_about(statement, name))
  unlabeled = stated.last_where(
    statement => statement.label is :unlabeled and statement.stance is not :compared
  )
  last: read Statement? = labeled
    else if is_only and expected is :number(..) { unlabeled } else { none }
  if last is some(statement) {
    if statement.stance is :denied { return :unclear(statement) }
    if agrees(statement, name, expected) {
      return if statement.may_be_refusal { :refused(statement) } else { :right(statement) }
    }
  }

  // The right answer is there, and the vocabulary may be at fault. That's no excuse if the program
  // gave this result as one thing, and plainly called the right answer something else.
  near_miss = stated.last_where(statement => {
    is_possible = match statement.label {
      :result(other) => other == name or labeled is none
      :operand | :progress => last is none
      :unlabeled | :doubtful => true
    }

    is_possible
      and (statement.stance is :plain or labeled is none)
      and agrees(statement, name, expected)
  })

  if near_miss is some(statement) {
    // A plain choice is in doubt only because of what came after it.
    if expected is :choice(_) and statement.label is not :doubtful and last is some(later) {
      return :unclear(later)
    }

    if expected is :choice(_) or statement.stance is not :plain { return :unclear(statement) }
    return :unsure(statement)
  }

  if last is some(statement) { :wrong(statement) } else { :missing }
}

// A denied choice counts under any label, or an earlier line could earn what it takes back.
pub fn is_about(statement: Statement, name: Str) -> Bool {
  is_labeled(statement, name)
    or (statement.stance is :denied and statement.said is :choice(about, _) and about == name)
}

fn is_labeled(statement: Statement, name: Str) -> Bool {
  statement.label is :result(label) and label == name and statement.stance is not :compared
}

pub fn agrees(statement: Statement, name: Str, expected: Expected) -> Bool {
  match expected {
    :number(_, exact, tolerance) =>
      statement.said is :number(_, some(said)) and said.is_within(tolerance, exact)
    :choice(wanted) => statement.said is :choice(about, said) and about == name and said == wanted
  }
}
