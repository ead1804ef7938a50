// Exact sight lines, from the center of one square to a corner of another.
import ./board { Board, Square }
import ./geometry
import ./proofs/walk

// `right` and `down` lead to a corner from its square's top left.
pub table Corner | right: Int | down: Int | title: Str {
  top_left       | 0          | 0         | "top left"
  top_right      | 1          | 0         | "top right"
  bottom_left    | 0          | 1         | "bottom left"
  bottom_right   | 1          | 1         | "bottom right"
}

pub data Line { viewer: Square, target: Square, corner: Corner }

// A gap is the point at which two diagonal walls touch.
pub type Obstacle = wall(Square) | gap(Square, Square)

// How far the line goes to the right and down, in half squares. Both are odd, so a line never runs
// along the side of a square.
pub fn Line.run(self) -> Int { 2 * (@target.x + @corner.right - @viewer.x) - 1 }
pub fn Line.drop(self) -> Int { 2 * (@target.y + @corner.down - @viewer.y) - 1 }

// Follows the line from the viewer through each square that it enters. Returns none if it's clear.
pub fn Line.first_obstacle(self, board: Board) -> Obstacle? {
  claim (result is none) == geometry.is_clear(board, self)
  claim if result is some(obstacle) { geometry.blocks(board, self, obstacle) }
  claim if result is some(obstacle) { geometry.is_nearest(board, self, obstacle) }
  claim terminates

  run = @run()
  drop = @drop()
  step_x = run.sign()
  step_y = drop.sign()
  var x: Int = @viewer.x, y: Int = @viewer.y

  // How far it is from the viewer to this square's far sides, in half squares.
  var reach_x = 1, reach_y = 1
  loop {
    decreases run.abs() - reach_x + drop.abs() - reach_y
    invariant reach_x == 2 * (x - @viewer.x) * step_x + 1 and 1 <= reach_x <= run.abs()
    invariant reach_y == 2 * (y - @viewer.y) * step_y + 1 and 1 <= reach_y <= drop.abs()

    // The walk stays on the line, and has missed nothing.
    invariant geometry.enters(self, x, y)
    invariant walk.is_clear_before(board, self, x, y)

    proof walk.leave_square(self, x, y, reach_x, reach_y)
    if board.is_wall(x, y) { return :wall(Square { x, y }) }

    // The rest of the line is inside the target, so walls behind the target can't block it.
    if x == @target.x and y == @target.y { return none }

    // The line meets the nearer side first. If they tie, it leaves through the corner.
    time_x = reach_x * drop.abs()
    time_y = reach_y * run.abs()
    if time_x == time_y {
      if board.is_wall(x + step_x, y) and board.is_wall(x, y + step_y) {
        return :gap(Square { x: x + step_x, y }, Square { x, y: y + step_y })
      }

      if reach_x == run.abs() { return none }
    }

    if time_x <= time_y {
      x += step_x
      reach_x += 2
    }

    if time_y <= time_x {
      y += step_y
      reach_y += 2
    }
  }
}
