// Why following a line square by square finds whatever blocks it.
import ../board { Board }
import ../geometry { drop, enters, hits_gap, hits_wall, run, touches }
import ../lines { Line }

// Nothing blocks the line before it comes into the square (x, y).
pub spec fn is_clear_before(board: Board, line: Line, x: Int, y: Int) -> Bool {
  (every a: Int, b: Int {
    if hits_wall(board, line, a, b) { is_ahead(a - x, run(line)) and is_ahead(b - y, drop(line)) }
  })
    and (every a: Int, b: Int {
      if hits_gap(board, line, a, b) {
        is_ahead(2 * (a - x) - 1, run(line)) and is_ahead(2 * (b - y) - 1, drop(line))
      }
    })
}

pub spec fn is_ahead(offset: Int, direction: Int) -> Bool { forward(offset, direction) >= 0 }

pub spec fn forward(offset: Int, direction: Int) -> Int {
  if direction > 0 { offset } else { -offset }
}

// Which way the line leaves a square decides all that it can meet next.
pub proof fn leave_square(line: Line, x: Int, y: Int, reach_x: Int, reach_y: Int) {
  require reach_x == forward(2 * (x - line.viewer.x), run(line)) + 1
  require reach_y == forward(2 * (y - line.viewer.y), drop(line)) + 1
  require enters(line, x, y)

  spec time_x = reach_x * drop(line).abs()
  spec time_y = reach_y * run(line).abs()
  spec next_x = x + forward(1, run(line))
  spec next_y = y + forward(1, drop(line))
  spec corner_x = max(x, next_x)
  spec corner_y = max(y, next_y)

  // It goes on to the next square, unless it ends at this one's far corner.
  claim if time_x < time_y { enters(line, next_x, y) }
  claim if time_y < time_x { enters(line, x, next_y) }
  claim if time_x == time_y {
    touches(line, corner_x, corner_y)
      and (reach_x == run(line).abs()) == (reach_y == drop(line).abs())
      and (reach_x == run(line).abs() or enters(line, next_x, next_y))
  }

  // It enters no later square in a column or a row that it has left.
  claim every b: Int {
    if time_x <= time_y and enters(line, x, b) { is_ahead(y - b, drop(line)) }
  } by {
    square_times(line, x, b, reach_x, reach_y)
  }

  claim every a: Int {
    if time_y <= time_x and enters(line, a, y) { is_ahead(x - a, run(line)) }
  } by {
    square_times(line, a, y, reach_x, reach_y)
  }

  // A grid point on a grid line that it has crossed is that far corner, or came earlier.
  claim every b: Int {
    if time_x <= time_y and touches(line, corner_x, b) {
      if time_x == time_y { b == corner_y } else { not is_ahead(2 * (b - y) - 1, drop(line)) }
    }
  }

  claim every a: Int {
    if time_y <= time_x and touches(line, a, corner_y) {
      if time_x == time_y { a == corner_x } else { not is_ahead(2 * (a - x) - 1, run(line)) }
    }
  } by {
    // As for a square, this comes down to which grid line it crosses first.
    point_times(line, a, corner_y, reach_x, reach_y)
  }
}

// The line comes into a square's row before it leaves its column, and the other way round.
proof fn square_times(line: Line, x: Int, y: Int, reach_x: Int, reach_y: Int) {
  require enters(line, x, y)

  spec right = forward(2 * (x - line.viewer.x), run(line))
  spec down = forward(2 * (y - line.viewer.y), drop(line))

  claim if down > reach_y { reach_y * run(line).abs() < (right + 1) * drop(line).abs() }
  claim if right > reach_x { reach_x * drop(line).abs() < (down + 1) * run(line).abs() }

  prove (down - 1) * run(line).abs() < (right + 1) * drop(line).abs()
  prove (right - 1) * drop(line).abs() < (down + 1) * run(line).abs()
}

// The line crosses both grid lines of a point on it at once, and farther grid lines later.
proof fn point_times(line: Line, x: Int, y: Int, reach_x: Int, reach_y: Int) {
  require touches(line, x, y)

  spec right = forward(2 * (x - line.viewer.x) - 1, run(line))
  spec down = forward(2 * (y - line.viewer.y) - 1, drop(line))

  claim right * drop(line).abs() == down * run(line).abs()
  claim (right < reach_x) == (right * drop(line).abs() < reach_x * drop(line).abs())
  claim (right > reach_x) == (right * drop(line).abs() > reach_x * drop(line).abs())
  claim (down < reach_y) == (down * run(line).abs() < reach_y * run(line).abs())
  claim (down > reach_y) == (down * run(line).abs() > reach_y * run(line).abs())
}
