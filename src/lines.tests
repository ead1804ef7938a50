import ./model
import ./samples { AnyMap, at, patterned }

fn obstacle(map: Str, viewer: Str, target: Str, corner: Corner) -> Obstacle? {
  Line { viewer: at(viewer), target: at(target), corner }.first_obstacle(Board.parse(map))
}

test "the nearest wall stops a line" {
  expect obstacle(".##.", "A1", "D1", each(Corner.all)) == :wall(at("B1"))
  expect obstacle(".##.", "D1", "A1", each(Corner.all)) == :wall(at("C1"))
}

test "a line may graze one wall's corner" {
  expect obstacle(".#\n..", "A1", "B2", :bottom_right) is none
}

test "a line can't pass between diagonal walls, or end in their gap" {
  corner = each(Corner.top_left, Corner.bottom_right)
  expect obstacle(".#\n#.", "A1", "B2", corner) == :gap(at("B1"), at("A2"))
}

test "diagonal walls behind the target don't block a line" {
  expect obstacle("...\n..#\n.#.", "A1", "B2", :bottom_right) is none
}

test "every line along a corridor is clear" {
  expect obstacle("######\n#....#\n######", "B2", "E2", each(Corner.all)) is none
}

fn check_against_model(board: Board) {
  squares = board.open_squares()
  for viewer in squares {
    for target in squares {
      for corner in Corner.all {
        walls: List<Square> = match (Line { viewer, target, corner }).first_obstacle(board) {
          none => []
          some(:wall(wall)) => [wall]
          some(:gap(one, other)) => [one, other].sorted_by(wall => wall.y)
        }

        end_x = target.x + corner.right
        end_y = target.y + corner.down
        expect walls == model.stopping_walls(board, viewer, target, end_x, end_y)
      }
    }
  }
}

test "lines match the model on every 4 by 3 map" {
  for pattern in 0..4096 { check_against_model(patterned(4, 3, u64(pattern))) }
}

test "lines match the model on larger maps" (map: AnyMap) { check_against_model(map.board()) }
