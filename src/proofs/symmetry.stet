// Rotating or mirroring a map never changes a new ruling.
import ../board { Board, Square }
import ../geometry {
  crosses, drop, end_x, end_y, enters, has_wall, hits_gap, hits_wall, is_clear, meets, run, touches,
}
import ../lines { Corner, Line }
import ../rulings { Ruling }

// Any of the eight ways to rotate or mirror a map: swap its rows and columns or don't, and then
// reverse either or both. `last_x` and `last_y` are the last column and row of the resulting map.
pub data Turn { swaps: Bool, flips_x: Bool, flips_y: Bool, last_x: Size, last_y: Size }

pub proof fn turning_changes_no_ruling(
  turn: Turn,
  board: Board,
  viewer: Square,
  target: Square,
  turned: Board,
  turned_viewer: Square,
  turned_target: Square,
) {
  require turn.moves_walls(board, turned)
  require turn.moves(viewer, turned_viewer) and turn.moves(target, turned_target)

  spec before = Ruling.new(board, viewer, target)
  spec after = Ruling.new(turned, turned_viewer, turned_target)

  claim before.verdict() == after.verdict()
  claim every corner: Corner {
    (before.obstacle(corner) is none) == (after.obstacle(turn.corner(corner)) is none)
  }

  prove every corner: Corner {
    is_clear(board, Line { viewer, target, corner })
      == is_clear(turned, turn.line(turned_viewer, turned_target, corner))
  } by {
    spec moved = turn.line(turned_viewer, turned_target, corner)
    keeps_clear(turn, board, Line { viewer, target, corner }, turned, moved)
  }
}

// These check `Turn` against a map's rows, so that a slip in it would show. The two moves make all
// eight.
pub proof fn mirroring_is_a_turn(board: Board, mirrored: Board, last_x: Size, last_y: Size) {
  require has_size(board, last_x + 1, last_y + 1) and has_size(mirrored, last_x + 1, last_y + 1)
  require every y in 0..=last_y, x in 0..=last_x {
    mirrored.walls[y][last_x - x] == board.walls[y][x]
  }

  spec turn = Turn { swaps: false, flips_x: true, flips_y: false, last_x, last_y }
  claim turn.moves_walls(board, mirrored)
  claim every x in 0..=last_x, y in 0..=last_y {
    turn.moves(Square { x, y }, Square { x: last_x - x, y })
  }
}

// A quarter turn clockwise.
pub proof fn rotating_is_a_turn(board: Board, rotated: Board, last_x: Size, last_y: Size) {
  require has_size(board, last_y + 1, last_x + 1) and has_size(rotated, last_x + 1, last_y + 1)
  require every y in 0..=last_x, x in 0..=last_y {
    rotated.walls[x][last_x - y] == board.walls[y][x]
  }

  spec turn = Turn { swaps: true, flips_x: true, flips_y: false, last_x, last_y }
  claim turn.moves_walls(board, rotated)
  claim every x in 0..=last_y, y in 0..=last_x {
    turn.moves(Square { x, y }, Square { x: last_x - y, y: x })
  }
}

spec fn has_size(board: Board, width: Int, height: Int) -> Bool {
  board.walls.size == height and every row in board.walls { row.size == width }
}

// Where an offset points after the turn.
spec fn Turn.right(self, right: Int, down: Int) -> Int {
  along = if @swaps { down } else { right }
  if @flips_x { -along } else { along }
}

spec fn Turn.down(self, right: Int, down: Int) -> Int {
  along = if @swaps { right } else { down }
  if @flips_y { -along } else { along }
}

// Where a square goes.
spec fn Turn.x(self, x: Int, y: Int) -> Int {
  @right(x, y) + if @flips_x { @last_x } else { 0 }
}

spec fn Turn.y(self, x: Int, y: Int) -> Int {
  @down(x, y) + if @flips_y { @last_y } else { 0 }
}

// Where a grid point goes. A flip makes a square's first corner its last.
spec fn Turn.point_x(self, x: Int, y: Int) -> Int {
  @x(x, y) + if @flips_x { 1 } else { 0 }
}

spec fn Turn.point_y(self, x: Int, y: Int) -> Int {
  @y(x, y) + if @flips_y { 1 } else { 0 }
}

spec fn Turn.corner(self, corner: Corner) -> Corner {
  right = 2 * corner.right - 1
  down = 2 * corner.down - 1
  if @down(right, down) > 0 {
    if @right(right, down) > 0 { :bottom_right } else { :bottom_left }
  } else {
    if @right(right, down) > 0 { :top_right } else { :top_left }
  }
}

spec fn Turn.line(self, turned_viewer: Square, turned_target: Square, corner: Corner) -> Line {
  Line { viewer: turned_viewer, target: turned_target, corner: @corner(corner) }
}

spec fn Turn.inverse(self) -> Turn {
  if not @swaps { return self }
  Turn { swaps: true, flips_x: @flips_y, flips_y: @flips_x, last_x: @last_y, last_y: @last_x }
}

spec fn Turn.moves(self, square: Square, moved: Square) -> Bool {
  moved.x == @x(square.x, square.y) and moved.y == @y(square.x, square.y)
}

spec fn Turn.moves_walls(self, board: Board, turned: Board) -> Bool {
  every x: Int, y: Int {
    has_wall(board, x, y) == has_wall(turned, @x(x, y), @y(x, y))
  }
}

spec fn Turn.moves_line(self, line: Line, moved: Line) -> Bool {
  @moves(line.viewer, moved.viewer)
    and @moves(line.target, moved.target)
    and moved.corner == @corner(line.corner)
}

proof fn keeps_clear(turn: Turn, board: Board, line: Line, turned: Board, moved: Line) {
  require turn.moves_walls(board, turned) and turn.moves_line(line, moved)
  claim is_clear(board, line) == is_clear(turned, moved)

  keeps_blocked(turn, board, line, turned, moved)
  keeps_blocked(turn.inverse(), turned, moved, board, line)
}

proof fn keeps_blocked(turn: Turn, board: Board, line: Line, turned: Board, moved: Line) {
  require every x: Int, y: Int {
    if has_wall(board, x, y) { has_wall(turned, turn.x(x, y), turn.y(x, y)) }
  }

  require turn.moves_line(line, moved)
  claim if is_clear(turned, moved) { is_clear(board, line) }

  prove every x: Int, y: Int {
    if hits_wall(board, line, x, y) { hits_wall(turned, moved, turn.x(x, y), turn.y(x, y)) }
  } by {
    keeps_shape(turn, line, moved, x, y)
  }

  prove every x: Int, y: Int {
    if hits_gap(board, line, x, y) {
      hits_gap(turned, moved, turn.point_x(x, y), turn.point_y(x, y))
    }
  } by {
    keeps_shape(turn, line, moved, line.target.x, line.target.y)
  }
}

proof fn keeps_shape(turn: Turn, line: Line, moved: Line, x: Int, y: Int) {
  require turn.moves_line(line, moved)
  claim end_x(moved) == turn.point_x(end_x(line), end_y(line))
  claim end_y(moved) == turn.point_y(end_x(line), end_y(line))
  claim enters(line, x, y) == enters(moved, turn.x(x, y), turn.y(x, y))
  claim touches(line, x, y) == touches(moved, turn.point_x(x, y), turn.point_y(x, y))

  spec right = 2 * (x - line.viewer.x)
  spec down = 2 * (y - line.viewer.y)
  prove run(moved) == turn.right(run(line), drop(line))
  prove drop(moved) == turn.down(run(line), drop(line))
  keeps_offsets(turn, run(line), drop(line), right, down)
  keeps_offsets(turn, run(line), drop(line), right - 1, down - 1)
}

proof fn keeps_offsets(turn: Turn, run: Int, drop: Int, right: Int, down: Int) {
  spec new_run = turn.right(run, drop)
  spec new_drop = turn.down(run, drop)
  spec new_right = turn.right(right, down)
  spec new_down = turn.down(right, down)
  claim crosses(run, drop, right, down) == crosses(new_run, new_drop, new_right, new_down)
  claim meets(run, drop, right, down) == meets(new_run, new_drop, new_right, new_down)
}
