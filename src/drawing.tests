import ./figure_reader { Area, Figure, Panel, Point, center, read_figure }
import ./model
import ./model_report
import ./samples { AnyMap, at, courtyard }

fn drawn(map: Str, first: Str, second: Str) -> Text {
  board = Board.parse(map)
  figure(board, Pair.judge(board, at(first), at(second)), :both).xml()
}

test "a figure has both views' lines, and says what the report does" {
  svg = drawn(".#.\n...", "A1", "C2")
  expect svg.count("#13795b") == 3 and svg.count("stroke-dasharray") == 5
  expect svg.contains("One-way under the old rule: C2 sees A1")
  expect svg.contains("From A1, C2 is partly hidden.")
    and svg.contains("From C2, A1 is partly hidden.")

  // The one clear line from A1, whose center is at (44, 44), to C2's bottom left corner.
  expect svg.contains("M44 44l60 60")
}

test "a cross marks where a line is stopped" {
  svg = drawn(".#\n#.", "A1", "B2")

  // Every line from either end is stopped on the way into a wall, or at the gap in the middle.
  expect svg.count("M64.0 64.0m") == 4
  expect ["M64.0 50.7m", "M50.7 64.0m", "M77.3 64.0m", "M64.0 77.3m"].all(
    cross => svg.contains(cross)
  )
}

test "a figure shows only the pieces' surroundings" {
  board = Board.parse(".......\n".repeat(7))
  expect Window.around(board, at("D5"), at("C3")) == Window { left: 1, top: 1, right: 5, bottom: 6 }
  expect Window.around(board, at("A1"), at("G7")) == Window { left: 0, top: 0, right: 7, bottom: 7 }
}

// The first point of a line that's on the edge of all these walls, found by trying points.
fn first_contact(start: Point, end: Point, walls: [Square]) -> Point {
  steps = 4.0 * ((end.x - start.x) * (end.y - start.y)).abs()
  var step = 0.0
  while step <= steps {
    point = Point {
      x: start.x + (end.x - start.x) * step / steps,
      y: start.y + (end.y - start.y) * step / steps,
    }

    if walls.all(wall => distance(point, center(wall)) <= 0.5) { return point }
    step += 1.0
  }

  panic("the line misses its walls")
}

fn distance(a: Point, b: Point) -> F64 { max((a.x - b.x).abs(), (a.y - b.y).abs()) }

fn check_panel(panel: Panel, board: Board, viewer: Square, target: Square) {
  var surroundings = List<Square>()
  for y in 0..board.height() {
    for x in 0..board.width() {
      is_level_x = min(viewer.x, target.x) - 1 <= x <= max(viewer.x, target.x) + 1
      is_level_y = min(viewer.y, target.y) - 1 <= y <= max(viewer.y, target.y) + 1
      if is_level_x and is_level_y { surroundings.push(Square { x, y }) }
    }
  }

  expect panel.squares == surroundings
  expect panel.walls == surroundings.filter(square => board.is_wall(square.x, square.y))
  expect panel.dots == [center(viewer)] and panel.rings == [center(target)]
  expect panel.outlined == OldRule.steps(viewer, target)
  expect panel.caption == model_report.view(board, viewer, target)
  expect panel.lines.size == 4
  for index, (_, right, down) in model.corners {
    line = panel.lines[index]
    expect line.start == center(viewer)
    expect line.end == Point { x: F64(target.x + right), y: F64(target.y + down) }

    walls = model.stopping_walls(board, viewer, target, target.x + right, target.y + down)
    expect panel.walls.filter(wall => walls.has(wall)) == walls
    expect line.is_dashed == not walls.is_empty() and (line.cross is none) == walls.is_empty()

    // A cross is placed to the nearest tenth of a pixel, and a square is 40 pixels wide.
    if line.cross is some(cross) {
      expect distance(cross, first_contact(line.start, line.end, walls)) < 0.051 / 40.0
    }
  }
}

fn holds(outer: Area, inner: Area) -> Bool {
  outer.left <= inner.left
    and outer.top <= inner.top
    and inner.right <= outer.right
    and inner.bottom <= outer.bottom
}

fn are_apart(a: Area, b: Area) -> Bool {
  a.right <= b.left or b.right <= a.left or a.bottom <= b.top or b.bottom <= a.top
}

fn check_figure(board: Board, a: Square, b: Square) {
  pair = Pair.judge(board, a, b)
  shown = read_figure(figure(board, pair, :both).xml())
  [first, second] = shown.panels else panic("not two panels")
  expect shown.heading == model_report.heading(board, a, b)
  check_panel(first, board, a, b)
  check_panel(second, board, b, a)

  // This is what `check_panel` takes the marks to mean.
  expect shown.legend == [
    "The dot is looking at the ring. The old rule stepped on the outlined squares.",
    "Solid lines are clear, and dashed ones are blocked at the cross.",
  ]

  // Neither panel is cut off, or covered by the other.
  expect holds(shown.area, first.area) and holds(shown.area, second.area)
  expect first.area.right <= second.area.left or first.area.bottom <= second.area.top
  check_lettering(shown)
  check_first_view(board, pair, shown)
}

// No line of text is cut off, or runs into another or into a panel's squares.
fn check_lettering(shown: Figure) {
  expect shown.lettering.size
    == shown.heading.size + shown.panels.sum(panel => panel.caption.size) + shown.legend.size
  for index, line in shown.lettering {
    expect holds(shown.area, line)
    expect shown.panels.all(panel => are_apart(line, panel.plan))
    expect shown.lettering[..index].all(other => are_apart(line, other))
  }
}

// `both` is the pair's figure with both views.
fn check_first_view(board: Board, pair: Pair, both: Figure) {
  shown = read_figure(figure(board, pair, :first_only).xml())
  expect shown.heading == model_report.first_heading(board, pair.first(), pair.second())
  expect shown.panels == [both.panels[0]] and shown.legend == both.legend
  expect holds(shown.area, shown.panels[0].area)
  check_lettering(shown)

  // The key is as near to the panel, and to the bottom edge, as it was to the second panel.
  expect key_gaps(shown) == key_gaps(both)

  // The width is that of the widest thing in it, with a margin and a tenth to spare at most.
  widest = shown.lettering.map(line => line.right).max() else panic("no text")
  expect shown.area.right <= max(1.1 * widest, shown.panels[0].area.right) + 16.0
}

fn key_gaps(shown: Figure) -> (F64, F64) {
  key = shown.lettering.last_items(2)
  (key[0].top - shown.panels[shown.panels.size - 1].area.bottom, shown.area.bottom - key[1].bottom)
}

test "every figure of the courtyard shows the position that it rules on" {
  board = Board.parse(courtyard)
  squares = board.open_squares()
  for index, a in squares {
    for b in squares[index + 1..] { check_figure(board, a, b) }
  }
}

test "a figure on any map shows the position that it rules on" (map: AnyMap, pick: u8) {
  board = map.board()
  squares = board.open_squares()
  if squares.is_empty() { return }
  a = squares[pick % squares.size]
  for b in squares {
    if a != b { check_figure(board, a, b) }
  }
}

test "so does a figure whose panels are stacked, with labels of two characters" {
  board = Board.parse("..#....#...#......#..#.....#..\n.#...#....#....#........#...#.\n".repeat(6))
  check_figure(board, at("AB12"), at(each("D9", "M1", "AD11")))
}

// The panels are as narrow as they get, and the captions name squares of four characters.
test "so does a small figure from far out on a large map" {
  open_row = ".".repeat(30) + "\n"
  board = Board.parse(open_row.repeat(10) + ".".repeat(27) + "#..\n" + ".".repeat(26) + "#...\n")
  check_figure(board, at("AA11"), at("AB12"))
}

// The first pair has a one-way note, and the second a long reason for its old ruling.
test "a first view's text fits when long names push it past the key" {
  (ending, across) = each((".#.\n...", 2), (".#.\n#..", 1))
  indent = ".".repeat(600)
  rows = List.filled(10_000, "{indent}...") + ending.lines().map(row => "{indent}{row}")
  board = Board.parse(rows.join("\n"))
  pair = Pair.judge(board, at("WC10001"), Square { x: 600 + across, y: 10_001 })
  check_first_view(board, pair, read_figure(figure(board, pair, :both).xml()))
  expect read_figure(figure(board, pair, :first_only).xml()).lettering.max_by(line => line.right)
      is some(widest)
    and widest.right > 440.0
}

// The figure reader has widths for these.
type Letter = u8 where ' ' <= it <= 'z'

test "a figure holds its whole title, and is otherwise the same" (letters: List<Letter>, run: u8) {
  board = Board.parse(".#..............\n................")
  pair = Pair.judge(board, at("A1"), at(each("C2", "P2")))
  name = letters.map(letter => "{Char(letter)}").join("").repeat(1 + run % 8)
  title = "Page {name} (maps/hall.txt, A1 and C2): printed \"hidden\", should be \"visible\""
  plain = read_figure(figure(board, pair, :both).xml())
  shown = read_figure(figure(board, pair, :both, title).xml())
  expect shown.heading[0] == title and shown.heading[1..] == plain.heading[1..]
  expect shown.panels == plain.panels and shown.legend == plain.legend
  expect shown.lettering.all(line => holds(shown.area, line))
}

test "a title has room for a long run of any one character" {
  board = Board.parse("..")
  title = "a {"{Char(u8(each(32..=122)))}".repeat(300)}."
  shown = read_figure(figure(board, Pair.judge(board, at("A1"), at("B1")), :both, title).xml())
  expect shown.heading == [title] and holds(shown.area, shown.lettering[0])
}

test "an ordinary title doesn't make a figure wider" {
  board = Board.parse(courtyard)
  pair = Pair.judge(board, at("C4"), at("G5"))
  title =
    "Page 14 (maps/hall.txt, C4 and G5): printed \"only first sees\", should be \"neither sees\""
  expect read_figure(figure(board, pair, :both, title).xml()).area
    == read_figure(figure(board, pair, :both).xml()).area
}
