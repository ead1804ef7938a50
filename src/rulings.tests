import ./samples { AnyMap, at }

fn verdict(map: Str, viewer: Str, target: Str) -> Verdict {
  Ruling(Board.parse(map), at(viewer), at(target)).verdict()
}

expect verdict("...\n...", "A1", "C2") == :visible
expect verdict(".#.\n...", "A1", "C2") == :partly_hidden
expect verdict(".#.\n...", "A1", "C1") == :hidden
expect verdict(".#\n#.", "A1", "B2") == :hidden

test "a ruling says which lines are blocked, and by what" {
  ruling = Ruling(Board.parse(".#.\n..."), at("A1"), at("C2"))
  wall = Obstacle.wall(at("B1"))
  expect Corner.all.map(corner => ruling.obstacle(corner)) == [wall, wall, none, wall]
}

// The squares that a piece could walk to without a diagonal step.
fn room_around(board: Board, start: Square) -> List<Square> {
  var room: List<Square> = [start], done = 0
  while done < room.size {
    here = room[done]
    for next in board.open_squares() {
      if (next.x - here.x).abs() + (next.y - here.y).abs() == 1 { room.push_unique(next) }
    }

    done += 1
  }

  room
}

test "nobody sees into a sealed room" (map: AnyMap) {
  board = map.board()
  for viewer in board.open_squares() {
    room = room_around(board, viewer)
    for target in board.open_squares() {
      if not room.has(target) { expect Ruling(board, viewer, target).verdict() == :hidden }
    }
  }
}

test "a piece is visible if no wall is in the rectangle that it spans with the viewer" (
  map: AnyMap,
) {
  board = map.board()
  for a in board.open_squares() {
    for b in board.open_squares() {
      var has_wall = false
      for y in min(a.y, b.y)..=max(a.y, b.y) {
        for x in min(a.x, b.x)..=max(a.x, b.x) { has_wall = has_wall or board.is_wall(x, y) }
      }

      if not has_wall { expect Ruling(board, a, b).verdict() == :visible }
    }
  }
}

fn mirrored(board: Board) -> Board {
  Board.parse(board.rows().map(row => row.bytes.reversed().utf8_lossy()).join("\n"))
}

// A quarter turn clockwise.
fn rotated(board: Board) -> Board {
  rows = board.rows().reversed()
  Board.parse(
    List.filled_by(board.width(), x => rows.map(row => row[x..x + 1]).join("")).join("\n")
  )
}

// These two moves make all eight.
test "rotating or mirroring a map changes no verdict" (map: AnyMap) {
  board = map.board()
  mirror = mirrored(board)
  turned = rotated(board)
  for a in board.open_squares() {
    for b in board.open_squares() {
      expected = Ruling(board, a, b).verdict()
      mirror_a = Square { x: board.width() - 1 - a.x, y: a.y }
      mirror_b = Square { x: board.width() - 1 - b.x, y: b.y }
      expect Ruling(mirror, mirror_a, mirror_b).verdict() == expected

      turned_a = Square { x: board.height() - 1 - a.y, y: a.x }
      turned_b = Square { x: board.height() - 1 - b.y, y: b.x }
      expect Ruling(turned, turned_a, turned_b).verdict() == expected
    }
  }
}
