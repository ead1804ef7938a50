import ./samples { at }

fn drawn(map: Str, first: Str, second: Str) -> Text {
  board = Board.parse(map)
  figure(board, Pair.judge(board, at(first), at(second))).xml()
}

test "a figure has both views' lines, and says what the report does" {
  svg = drawn(".#.\n...", "A1", "C2")
  expect svg.count("#13795b") == 3 and svg.count("stroke-dasharray") == 5
  expect svg.contains("One-way under the old rule: C2 sees A1")
  expect svg.contains("From A1, C2 is partly hidden.")
    and svg.contains("From C2, A1 is partly hidden.")

  // The one clear line from A1, whose center is at (44, 44), to C2's bottom left corner.
  expect svg.contains("M44 44l60 60")
}

test "a cross marks where a line is stopped" {
  svg = drawn(".#\n#.", "A1", "B2")

  // Every line from either end is stopped on the way into a wall, or at the gap in the middle.
  expect svg.count("M64.0 64.0m") == 4
  expect ["M64.0 50.7m", "M50.7 64.0m", "M77.3 64.0m", "M64.0 77.3m"].all(
    cross => svg.contains(cross)
  )
}

test "a figure shows only the pieces' surroundings" {
  board = Board.parse(".......\n".repeat(7))
  expect Window.around(board, at("D5"), at("C3")) == Window { left: 1, top: 1, right: 5, bottom: 6 }
  expect Window.around(board, at("A1"), at("G7")) == Window { left: 0, top: 0, right: 7, bottom: 7 }
}
