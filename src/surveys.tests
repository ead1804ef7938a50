import ./model
import ./samples { SmallMap }

fn names(pairs: [Pair]) -> List<Text> { pairs.map(pair => "{pair.first()} {pair.second()}") }

test "a survey finds what the model finds, pair by pair" (map: SmallMap) {
  board = map.board()
  var old_one_ways = List<Text>(), others = List<Text>()
  var pair_count = 0, corrections = 0, new_one_ways = 0
  for a in board.open_squares() {
    for b in board.open_squares() {
      if (a.y, a.x) >= (b.y, b.x) { continue }
      before = (model.old_sees(board, a, b), model.old_sees(board, b, a))
      after = (model.sees(board, a, b), model.sees(board, b, a))
      pair_count += 1
      if before != after { corrections += 1 }
      if after.0 != after.1 { new_one_ways += 1 }
      if before.0 != before.1 { old_one_ways.push("{a} {b}") }
      if before.0 == before.1 and before != after { others.push("{a} {b}") }
    }
  }

  survey = Survey("map", board)
  expect survey.pair_count == pair_count
  expect survey.correction_count() == corrections
  expect survey.new_one_way_count() == new_one_ways
  expect names(survey.old_one_ways) == old_one_ways
  expect names(survey.other_corrections) == others
}

test "a map with fewer than two open squares has no pairs" {
  board = Board.parse(each("#", ".", "#.#"))
  expect Survey("map", board) == Survey { name: "map", board }
}
