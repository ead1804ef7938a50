// The new rule: how much of one square can be seen from another.
import ./board { Board, Square }
import ./geometry { blocks, is_clear, is_nearest }
import ./lines { Corner, Line, Obstacle }

pub table Verdict | title: Str      | is_seen: Bool {
  visible         | "visible"       | true
  partly_hidden   | "partly hidden" | true
  hidden          | "hidden"        | false
}

// Only `Ruling.new` makes one, so its lines are always the ones that it followed.
pub type Ruling {
  pub readonly viewer: Square,
  pub readonly target: Square,
  obstacles: [Obstacle?; 4],
}

pub fn Ruling.new(board: Board, viewer: Square, target: Square) -> Ruling {
  claim result.viewer == viewer and result.target == target
  claim result.is_true_of(board)

  Ruling {
    viewer,
    target,
    obstacles: [
      Line { viewer, target, corner: :top_left }.first_obstacle(board),
      Line { viewer, target, corner: :top_right }.first_obstacle(board),
      Line { viewer, target, corner: :bottom_left }.first_obstacle(board),
      Line { viewer, target, corner: :bottom_right }.first_obstacle(board),
    ],
  }
}

// Each line is clear on this board if the ruling says so, and is otherwise blocked first by what
// it names.
pub spec fn Ruling.is_true_of(self, board: Board) -> Bool {
  every corner: Corner {
    line = Line { viewer: @viewer, target: @target, corner }
    match @obstacle(corner) {
      none => is_clear(board, line)
      some(obstacle) => blocks(board, line, obstacle)
        and is_nearest(board, line, obstacle)
        and not is_clear(board, line)
    }
  }
}

// What blocks the line to this corner, or none if it's clear.
pub fn Ruling.obstacle(self, corner: Corner) -> Obstacle? { @obstacles[Int(corner)] }

pub fn Ruling.verdict(self) -> Verdict {
  claim (result == :visible) == every corner: Corner { @obstacle(corner) is none }
  claim (result == :hidden) == every corner: Corner { @obstacle(corner) is not none }
  claim result.is_seen == any corner: Corner { @obstacle(corner) is none }

  if Corner.all.all(corner => @obstacle(corner) is none) { return :visible }
  if Corner.all.any(corner => @obstacle(corner) is none) { :partly_hidden } else { :hidden }
}
