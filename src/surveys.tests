import ./board { Square }
import ./model
import ./samples { AnyMap }

fn model_sees(board: Board, viewer: Square, target: Square) -> Bool {
  [(0, 0), (1, 0), (0, 1), (1, 1)].any(((right, down)) => {
    model.stopping_walls(board, viewer, target, target.x + right, target.y + down).is_empty()
  })
}

fn old_sees(board: Board, viewer: Square, target: Square) -> Bool {
  OldRule.steps(viewer, target).all(step => not board.is_wall(step.x, step.y))
}

fn names(pairs: [Pair]) -> List<Text> { pairs.map(pair => "{pair.first()} {pair.second()}") }

type SmallMap = AnyMap where it.width <= 6 and it.height <= 4

test "a survey finds what the model finds, pair by pair" (map: SmallMap) {
  board = map.board()
  var old_one_ways = List<Text>(), others = List<Text>()
  var pair_count = 0, corrections = 0, new_one_ways = 0
  for a in board.open_squares() {
    for b in board.open_squares() {
      if (a.y, a.x) >= (b.y, b.x) { continue }
      before = (old_sees(board, a, b), old_sees(board, b, a))
      after = (model_sees(board, a, b), model_sees(board, b, a))
      pair_count += 1
      if before != after { corrections += 1 }
      if after.0 != after.1 { new_one_ways += 1 }
      if before.0 != before.1 { old_one_ways.push("{a} {b}") }
      if before.0 == before.1 and before != after { others.push("{a} {b}") }
    }
  }

  survey = Survey("map", board)
  expect survey.pair_count == pair_count
  expect survey.correction_count() == corrections
  expect survey.new_one_way_count() == new_one_ways
  expect names(survey.old_one_ways) == old_one_ways
  expect names(survey.other_corrections) == others
}

test "a map with fewer than two open squares has no pairs" {
  board = Board.parse(each("#", ".", "#.#"))
  expect Survey("map", board) == Survey { name: "map", board }
}
