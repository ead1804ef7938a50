// Reads the maps and squares that a command is given, and says what's wrong with any that are bad.
import io
import ./board { Board, Square }

// A file, a square or a line of a list that can't be used.
pub data BadInput { message: Text }

// A file that's being read, and what a message calls it.
pub data Input { path: Path, title: Text }

pub fn map_input(path: Path, name: Str) -> Input { Input { path, title: "the map {name}" } }

pub fn read_input(path: Path) -> Text {
  io.read_text(path) catch e { fail BadInput { message: e.unquoted() } }
}

pub fn read_map(path: Path, name: Str) -> Board {
  text = read_input(path)
  Board.parse(text) catch e { fail BadInput { message: "{name}: {e}" } }
}

fn find_square(board: Board, name: Str) -> Square {
  square = Square.from_name(name)
    else fail BadInput { message: "'{name}' isn't the name of a square, such as C4" }

  if not board.has(square) {
    last = Square { x: board.width() - 1, y: board.height() - 1 }
    fail BadInput { message: "{square} is off the map, which ends at {last}" }
  }

  if board.is_wall(square.x, square.y) { fail BadInput { message: "{square} is a wall" } }
  square
}

pub fn find_squares(board: Board, first_name: Str, second_name: Str) -> (Square, Square) {
  claim if succeeds {
    Square.from_name(first_name) == result.0 and Square.from_name(second_name) == result.1
  }

  first = find_square(board, first_name)
  second = find_square(board, second_name)
  if first == second { fail BadInput { message: "both pieces are on {first}" } }
  (first, second)
}
