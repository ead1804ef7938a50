// A slow model of a sight line, written from the rules. It shares no geometry with lines.stet.
import ./board { Board, Square }
import ./old_rule { OldRule }

// Tries points along the line from the center of `viewer` to the grid point (end_x, end_y). They're
// close enough to land on each grid line that it crosses, and between any two of them. Returns the
// walls that stop it first: one, two that touch at a corner, or none.
pub fn stopping_walls(
  board: Board,
  viewer: Square,
  target: Square,
  end_x: Int,
  end_y: Int,
) -> List<Square> {
  across = 2 * end_x - (2 * viewer.x + 1)
  down = 2 * end_y - (2 * viewer.y + 1)
  points = 2 * (across * down).abs()
  side = 2 * points
  var has_entered_target = false
  for point in 0..=points {
    left = (2 * viewer.x + 1) * points + across * point
    top = (2 * viewer.y + 1) * points + down * point
    x = left / side
    y = top / side
    if left % side != 0 and top % side != 0 {
      if board.is_wall(x, y) { return [Square { x, y }] }
      if (Square { x, y }) == target { has_entered_target = true }
    } else if left % side == 0 and top % side == 0 and not has_entered_target {
      if board.is_wall(x - 1, y - 1) and board.is_wall(x, y) {
        return [Square { x: x - 1, y: y - 1 }, Square { x, y }]
      }

      if board.is_wall(x, y - 1) and board.is_wall(x - 1, y) {
        return [Square { x, y: y - 1 }, Square { x: x - 1, y }]
      }
    }
  }

  []
}

// Each corner's name, and the way to it from its square's top left.
pub const corners: List<(Text, Int, Int)> = [
  ("top left", 0, 0),
  ("top right", 1, 0),
  ("bottom left", 0, 1),
  ("bottom right", 1, 1),
]

pub fn clear_line_count(board: Board, viewer: Square, target: Square) -> Int {
  corners.count(((_, right, down)) => {
    stopping_walls(board, viewer, target, target.x + right, target.y + down).is_empty()
  })
}

pub fn sees(board: Board, viewer: Square, target: Square) -> Bool {
  clear_line_count(board, viewer, target) > 0
}

// This goes by the old function's steps, so it doesn't rely on `OldRule.judge`.
pub fn old_sees(board: Board, viewer: Square, target: Square) -> Bool {
  OldRule.steps(viewer, target).all(step => not board.is_wall(step.x, step.y))
}
