// Checks geometry.stet's formulas against the points of a line, so that a slip in one would show.
import ../board { Board }
import ../geometry { drop, end_x, end_y, enters, has_wall, run, touches }
import ../lines { Line }

// The point that's `part / whole` of the way along the line is strictly inside the square (x, y).
spec fn is_inside(line: Line, part: Int, whole: Int, x: Int, y: Int) -> Bool {
  0 <= part <= whole
    and (run(line) * part - 2 * (x - line.viewer.x) * whole).abs() < whole
    and (drop(line) * part - 2 * (y - line.viewer.y) * whole).abs() < whole
}

pub proof fn no_clear_line_goes_through_a_wall(
  board: Board,
  line: Line,
  part: Int,
  whole: Int,
  x: Int,
  y: Int,
) {
  require has_wall(board, x, y) and is_inside(line, part, whole, x, y)
  claim line.first_obstacle(board) is not none

  stays_within(run(line), 2 * (x - line.viewer.x), part, whole)
  stays_within(drop(line), 2 * (y - line.viewer.y), part, whole)
  passes_near(run(line), drop(line), 2 * (x - line.viewer.x), 2 * (y - line.viewer.y), part, whole)
}

// The walls are at (x, y) and (other_x, other_y), and the line reaches their shared corner before
// its end.
pub proof fn no_clear_line_passes_between_diagonal_walls(
  board: Board,
  line: Line,
  part: Int,
  whole: Int,
  x: Int,
  y: Int,
  other_x: Int,
  other_y: Int,
) {
  require has_wall(board, x, y) and has_wall(board, other_x, other_y)
  require (x - other_x).abs() == 1 and (y - other_y).abs() == 1
  require 0 <= part < whole
  require run(line) * part == (x + other_x - 2 * line.viewer.x) * whole
  require drop(line) * part == (y + other_y - 2 * line.viewer.y) * whole
  claim line.first_obstacle(board) is not none

  spec right = x + other_x - 2 * line.viewer.x
  spec down = y + other_y - 2 * line.viewer.y
  stays_within(run(line), right, part, whole)
  stays_within(drop(line), down, part, whole)
  prove max(x, other_x) != end_x(line)
}

// A line that's said to enter a square really has a point inside it, just before it leaves.
pub proof fn entering_is_more_than_grazing(line: Line, x: Int, y: Int) {
  require enters(line, x, y)

  spec width = run(line).abs()
  spec height = drop(line).abs()
  spec right = 2 * (x - line.viewer.x).abs()
  spec down = 2 * (y - line.viewer.y).abs()
  spec part = 2 * min((right + 1) * height, (down + 1) * width) - 1
  claim is_inside(line, part, 2 * width * height, x, y)

  prove (down - 1) * width < (right + 1) * height
  is_between(width, height, right, part)
  is_between(height, width, down, part)
}

proof fn stays_within(length: Int, offset: Int, part: Int, whole: Int) {
  require 0 <= part <= whole and (length * part - offset * whole).abs() < whole
  claim min(length, 0) <= offset <= max(length, 0)
}

proof fn passes_near(run: Int, drop: Int, right: Int, down: Int, part: Int, whole: Int) {
  require run != 0
  require (run * part - right * whole).abs() < whole and (drop * part - down * whole).abs() < whole
  claim (run * down - drop * right).abs() < run.abs() + drop.abs()

  spec miss_x = run * part - right * whole
  spec miss_y = drop * part - down * whole

  // The line's distance from the square's center is made up of the point's two small misses.
  prove (run * down - drop * right) * whole == drop * miss_x - run * miss_y
  prove (drop * miss_x).abs() <= drop.abs() * whole
}

proof fn is_between(length: Int, other: Int, offset: Int, part: Int) {
  require 0 <= offset < length and other > 0
  require 2 * (offset - 1) * other < part < 2 * (offset + 1) * other
  claim (length * part - offset * (2 * length * other)).abs() < 2 * length * other
  claim part <= 2 * length * other
}
