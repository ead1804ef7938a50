// A map of walls and open squares, and the names of its squares.

// x counts columns from the left, and y counts rows from the top. Both start at 0.
pub data Square { x: Size, y: Size }

// A rectangle of squares. `walls[y][x]` is true for a wall.
pub type Board { pub readonly walls: List<List<Bool>> }
  claim @walls.size > 0 and every row in @walls { row.size == @walls[0].size }

pub type BadMap =
  | empty
  | unknown_mark(line: Int, mark: Char)
  | uneven_row(line: Int, width: Int, expected: Int)

pub BadMap is Shown {
  fn text(self) -> Text {
    match self {
      :empty => "the map has no squares"
      :unknown_mark(line, mark) => "line {line} has '{mark}', but a square is '#' or '.'"
      :uneven_row(line, width, expected) =>
        "line {line} has {width.with_noun("square", "squares")}, but line 1 has {expected}"
    }
  }
}

// Reads a line for each row, with `#` for a wall and `.` for an open square. A byte-order mark,
// spaces at the end of a line and blank lines at the end of the text are ignored.
pub fn Board.parse(text: Str) -> Board {
  spec lines = text.trim_prefix("\u{feff}").trim_end().lines()
  claim succeeds == is_map(lines)
  claim if succeeds {
    result.walls.size == lines.size
      and every y, row in result.walls { spells(lines[y].trim_end(), row) }
  }

  var walls = List<List<Bool>>()
  for y, line in text.trim_prefix("\u{feff}").trim_end().lines() {
    row = parse_row(line.trim_end(), y + 1)
    if walls.first() is some(first) and row.size != first.size {
      fail BadMap.uneven_row(y + 1, row.size, first.size)
    }

    walls.push(row)
  }

  if walls.is_empty() { fail BadMap.empty }
  Board { walls }
}

// There's a line, and all of them are as long as each other and hold only squares.
spec fn is_map(lines: [Str]) -> Bool {
  lines.size > 0 and every line in lines {
    is_row(line.trim_end()) and line.trim_end().size == lines[0].trim_end().size
  }
}

spec fn is_row(marks: [u8]) -> Bool {
  every mark in marks { mark == '#' or mark == '.' }
}

fn parse_row(marks: Str, line: Int) -> List<Bool> {
  claim succeeds == is_row(marks)
  claim if succeeds { spells(marks, result) }

  var row = List<Bool>()
  for mark in marks.chars {
    invariant row.size <= marks.size and _rest.bytes == marks.bytes[row.size..]

    if mark is not '#' | '.' { fail BadMap.unknown_mark(line, mark) }
    row.push(mark == '#')
  }

  row
}

pub fn Board.width(self) -> Size { @walls[0].size }
pub fn Board.height(self) -> Size { @walls.size }
pub fn Board.has(self, square: Square) -> Bool { square.x < @width() and square.y < @height() }

// There are no walls beyond the map's edge.
pub fn Board.is_wall(self, x: Int, y: Int) -> Bool {
  0 <= y < @walls.size and 0 <= x < @walls[y].size and @walls[y][x]
}

// The squares that a piece can stand on, in reading order.
pub fn Board.open_squares(self) -> List<Square> {
  claim every square: Square { result.has(square) == @is_open(square) }
  claim is_in_reading_order(result)

  var squares = List<Square>()
  for y, row in @walls {
    invariant every square: Square { squares.has(square) == (@is_open(square) and square.y < y) }
    invariant is_in_reading_order(squares)

    for x, is_wall in row {
      invariant every square: Square {
        squares.has(square)
          == (@is_open(square) and (square.y < y or (square.y == y and square.x < x)))
      }

      invariant is_in_reading_order(squares)

      if not is_wall { squares.push(Square { x, y }) }
    }
  }

  squares
}

pub spec fn Board.is_open(self, square: Square) -> Bool {
  square.y < @walls.size and square.x < @walls[square.y].size and not @walls[square.y][square.x]
}

// No square comes twice, either.
spec fn is_in_reading_order(squares: [Square]) -> Bool {
  every i in 0..squares.size, j in i + 1..squares.size {
    squares[i].y < squares[j].y or (squares[i].y == squares[j].y and squares[i].x < squares[j].x)
  }
}

// The map's rows, as they're written in a file.
pub fn Board.rows(self) -> List<Text> {
  claim result.size == @walls.size
  claim every y, row in @walls { spells(result[y], row) }

  @walls.map(row => row_text(row))
}

fn row_text(row: [Bool]) -> Text {
  claim spells(result, row)

  var text = ""
  for is_wall in row {
    text.push(if is_wall { '#' } else { '.' })
  }

  text
}

spec fn spells(marks: [u8], row: [Bool]) -> Bool {
  marks.size == row.size and every x, is_wall in row {
    marks[x] == if is_wall { '#' } else { '.' }
  }
}

// Columns are lettered as in a spreadsheet: A to Z, and then AA, AB and so on.
pub fn column_name(x: Size) -> Text {
  letter = Char(u8('A') + u8(x % 26))
  if x < 26 { "{letter}" } else { "{column_name(x / 26 - 1)}{letter}" }
}

// The top left square is A1.
pub Square is Shown {
  fn text(self) -> Text { "{column_name(@x)}{@y + 1}" }
}

// Reads a name such as C4 or c4.
pub fn Square.from_name(name: Str) -> Square? {
  digits_start = try name.bytes.find_where(byte => not byte.is_letter())
  var column = 0
  for letter in name.bytes[..digits_start] {
    column = try column.checked_mul(26)
    column = try column.checked_add(Int(letter.lower_ascii() - 'a') + 1)
  }

  row = try Size.of(try name.bytes[digits_start..].parse_digits(10))
  Square { x: try Size.of(column - 1), y: try Size.of(row - 1) }
}
