// What it means for a line to be clear, as plain geometry. Only claims use this module.
//
// Offsets are in half squares from the viewer's center, so a square's center has even ones and a
// grid point has odd ones. The grid point (x, y) is the top left corner of the square (x, y).
import ./board { Board }
import ./lines { Line, Obstacle }

pub spec fn is_clear(board: Board, line: Line) -> Bool {
  every x: Int, y: Int {
    not hits_wall(board, line, x, y) and not hits_gap(board, line, x, y)
  }
}

// The line goes into this wall, or through the corner at which these two touch.
pub spec fn blocks(board: Board, line: Line, obstacle: Obstacle) -> Bool {
  match obstacle {
    :wall(wall) => hits_wall(board, line, wall.x, wall.y)
    :gap(one, other) => has_wall(board, one.x, one.y)
      and has_wall(board, other.x, other.y)
      and (one.x - other.x).abs() == 1
      and (one.y - other.y).abs() == 1
      and hits_gap(board, line, max(one.x, other.x), max(one.y, other.y))
  }
}

// Whatever else blocks the line is at least as far from the viewer, both across and down.
pub spec fn is_nearest(board: Board, line: Line, obstacle: Obstacle) -> Bool {
  (right, down) = match obstacle {
    :wall(wall) => (2 * (wall.x - line.viewer.x), 2 * (wall.y - line.viewer.y))
    :gap(one, other) => (one.x + other.x - 2 * line.viewer.x, one.y + other.y - 2 * line.viewer.y)
  }

  every x: Int, y: Int {
    wall_right = 2 * (x - line.viewer.x)
    wall_down = 2 * (y - line.viewer.y)
    (if hits_wall(board, line, x, y) {
      is_within(right, wall_right) and is_within(down, wall_down)
    })
      and (if hits_gap(board, line, x, y) {
        is_within(right, wall_right - 1) and is_within(down, wall_down - 1)
      })
  }
}

pub spec fn hits_wall(board: Board, line: Line, x: Int, y: Int) -> Bool {
  has_wall(board, x, y) and enters(line, x, y)
}

// A line that has crossed its target to end at the far corner doesn't pass between what's behind.
pub spec fn hits_gap(board: Board, line: Line, x: Int, y: Int) -> Bool {
  has_gap(board, x, y)
    and touches(line, x, y)
    and not (x == end_x(line) and y == end_y(line) and enters(line, line.target.x, line.target.y))
}

pub spec fn has_wall(board: Board, x: Int, y: Int) -> Bool {
  0 <= y < board.walls.size and 0 <= x < board.walls[y].size and board.walls[y][x]
}

// Two diagonal walls touch at this grid point.
pub spec fn has_gap(board: Board, x: Int, y: Int) -> Bool {
  (has_wall(board, x - 1, y - 1) and has_wall(board, x, y))
    or (has_wall(board, x, y - 1) and has_wall(board, x - 1, y))
}

pub spec fn end_x(line: Line) -> Int {
  line.target.x + if line.corner is :top_right | :bottom_right { 1 } else { 0 }
}

pub spec fn end_y(line: Line) -> Int {
  line.target.y + if line.corner is :bottom_left | :bottom_right { 1 } else { 0 }
}

pub spec fn run(line: Line) -> Int { 2 * (end_x(line) - line.viewer.x) - 1 }
pub spec fn drop(line: Line) -> Int { 2 * (end_y(line) - line.viewer.y) - 1 }

// The line goes inside this square, and doesn't just graze it.
pub spec fn enters(line: Line, x: Int, y: Int) -> Bool {
  crosses(run(line), drop(line), 2 * (x - line.viewer.x), 2 * (y - line.viewer.y))
}

// This grid point is on the line.
pub spec fn touches(line: Line, x: Int, y: Int) -> Bool {
  meets(run(line), drop(line), 2 * (x - line.viewer.x) - 1, 2 * (y - line.viewer.y) - 1)
}

// The line is level with the square in both directions, and has corners of it on both sides.
pub spec fn crosses(run: Int, drop: Int, right: Int, down: Int) -> Bool {
  is_within(right, run)
    and is_within(down, drop)
    and (run * down - drop * right).abs() < run.abs() + drop.abs()
}

pub spec fn meets(run: Int, drop: Int, right: Int, down: Int) -> Bool {
  is_within(right, run) and is_within(down, drop) and run * down == drop * right
}

pub spec fn is_within(offset: Int, end: Int) -> Bool { 0 <= offset <= end or end <= offset <= 0 }
