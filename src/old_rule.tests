// These call the real Python function, and record the faults that the authors found in it.
import ./samples { at }

test "it sees along an open row, and not through a wall" {
  expect OldRule.judge(["..#."], at("A1"), [at("B1"), at("D1")]) == [
    OldPair { first_sees: true, second_sees: true },
    OldPair { first_sees: false, second_sees: false },
  ]
}

test "it slips between diagonal walls" {
  expect OldRule.judge([".#", "#."], at("A1"), [at("B2")])
    == [OldPair { first_sees: true, second_sees: true }]
}

test "it can depend on which piece is looking" {
  expect OldRule.steps(at("A1"), at("C2")) == [at("A1"), at("B1"), at("C2")]
  expect OldRule.steps(at("C2"), at("A1")) == [at("C2"), at("B2"), at("A1")]
  expect OldRule.judge([".#.", "..."], at("A1"), [at("C2")])
    == [OldPair { first_sees: false, second_sees: true }]
}

test "its steps show the wall that stopped it, or the gap that it slipped through" {
  steps = OldRule.steps(at("A1"), at("C3"))
  expect obstacle_on(steps, Board.parse(".#.\n...\n...")) is none
  expect obstacle_on(steps, Board.parse("...\n..#\n.#.")) == :gap(at("C2"), at("B3"))
  expect obstacle_on(steps, Board.parse(".#.\n##.\n...")) == :wall(at("B2"))
}
