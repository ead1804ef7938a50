test "a map is read row by row" {
  board = Board.parse(".#.\n..#\n")
  expect board.width() == 3 and board.height() == 2
  expect board.rows() == [".#.", "..#"]
  expect board.is_wall(1, 0) and not board.is_wall(0, 1)
  expect not board.is_wall(-1, 1) and not board.is_wall(3, 0)
  expect board.open_squares().map(square => "{square}") == ["A1", "C1", "A2", "B2"]
}

test "what an editor adds to a map is ignored" {
  expect Board.parse("\u{feff}.# \r\n#.\r\n\r\n").rows() == [".#", "#."]
}

expect Board.parse("") fails BadMap.empty
expect Board.parse(" \n\n") fails BadMap.empty
expect Board.parse("..\n.é") fails BadMap.unknown_mark(2, 'é')
expect Board.parse(" .") fails BadMap.unknown_mark(1, ' ')
expect Board.parse("..\n...") fails BadMap.uneven_row(2, 3, 2)
expect Board.parse("..\n\n..") fails BadMap.uneven_row(2, 0, 2)
expect Board.parse("\n..") fails BadMap.uneven_row(2, 2, 0)

expect [0, 25, 26, 701, 702].map(x => column_name(x)) == ["A", "Z", "AA", "ZZ", "AAA"]
expect Square.from_name("c4") == Square { x: 2, y: 3 }

test "a square's name reads back" (x: u32, y: u32) {
  square = Square { x, y }
  expect Square.from_name("{square}") == square
}

test "other names are refused" {
  name = each("", "A", "4", "A0", "A-1", "A1B", "é1", "ZZZZZZZZZZZZZZZ1", "A99999999999999999999")
  expect Square.from_name(name) is none
}
