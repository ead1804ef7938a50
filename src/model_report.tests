// What the report should say, worked out from the model. It shares no code with report.stet.
import ./board { Board, Square }
import ./model { old_sees, sees }
import ./old_rule { OldRule }

// The title, and then any one-way sightings.
pub fn heading(board: Board, a: Square, b: Square) -> List<Text> {
  before = (old_sees(board, a, b), old_sees(board, b, a))
  after = (sees(board, a, b), sees(board, b, a))
  var lines: List<Text> = [
    "{a} and {b}: {if before == after { "the old rulings stand" } else { "needs correcting" }}",
  ]
  for (rule, (a_sees, b_sees)) in [("old", before), ("new", after)] {
    if a_sees == b_sees { continue }
    (seer, seen) = if a_sees { (a, b) } else { (b, a) }
    lines.push("One-way under the {rule} rule: {seer} sees {seen}, but isn't seen back.")
  }

  lines
}

// The same for `a`'s view alone.
pub fn first_heading(board: Board, a: Square, b: Square) -> List<Text> {
  is_wrong = old_sees(board, a, b) != sees(board, a, b)
  var lines = heading(board, a, b)
  lines[0] =
    "{a} looking at {b}: {if is_wrong { "needs correcting" } else { "the old ruling stands" }}"
  lines
}

// The verdict, its four lines and the old ruling.
pub fn view(board: Board, viewer: Square, target: Square) -> List<Text> {
  verdict = match model.clear_line_count(board, viewer, target) {
    0 => "hidden"
    4 => "visible"
    else => "partly hidden"
  }

  var lines: List<Text> = ["From {viewer}, {target} is {verdict}."]
  for (name, right, down) in model.corners {
    walls = model.stopping_walls(board, viewer, target, target.x + right, target.y + down)
    lines.push(match walls.sorted_by(wall => (wall.y - viewer.y).abs()) {
      [] => "{name}: clear"
      [wall] => "{name}: blocked by {wall}"
      [near, far, ..] => "{name}: blocked where {near} and {far} touch"
    })
  }

  is_right = old_sees(board, viewer, target) == sees(board, viewer, target)
  lines.push(
    "old rule: {old_answer(board, viewer, target)} ({if is_right { "agrees" } else { "wrong" }})"
  )
  lines
}

fn old_answer(board: Board, viewer: Square, target: Square) -> Text {
  steps = OldRule.steps(viewer, target)
  for step in steps {
    if board.is_wall(step.x, step.y) { return "can't see, stepping on {step}" }
  }

  var here = viewer
  for next in steps {
    if board.is_wall(next.x, here.y) and board.is_wall(here.x, next.y) {
      return "sees, slipping between {Square { ..here, x: next.x }} and {Square { ..here, y: next.y }}"
    }

    here = next
  }

  "sees"
}

// All that `sight pair` prints.
pub fn pair(board: Board, a: Square, b: Square) -> Text {
  views = [view(board, a, b), view(board, b, a)].map(lines => lines.join("\n    "))
  (heading(board, a, b) + views).join("\n  ") + "\n"
}

// All that `sight pair --first-only` prints.
pub fn first_only(board: Board, a: Square, b: Square) -> Text {
  "{first_heading(board, a, b).join("\n  ")}\n  {view(board, a, b).join("\n    ")}\n"
}

// What `sight compare` should find on one map. The pairs are in reading order.
pub data Findings {
  totals: List<Text>,
  old_one_ways: List<(Square, Square)>,
  other_corrections: List<(Square, Square)>,
}

pub fn needs_correcting(board: Board, a: Square, b: Square) -> Bool {
  old_sees(board, a, b) != sees(board, a, b) or old_sees(board, b, a) != sees(board, b, a)
}

pub fn findings(board: Board) -> Findings {
  var squares = List<Square>(), pairs = List<(Square, Square)>()
  for y in 0..board.height() {
    for x in 0..board.width() {
      if not board.is_wall(x, y) { squares.push(Square { x, y }) }
    }
  }

  for a in squares {
    for b in squares {
      if (a.y, a.x) < (b.y, b.x) { pairs.push((a, b)) }
    }
  }

  corrections = pairs.filter(((a, b)) => needs_correcting(board, a, b))
  old_one_ways = pairs.filter(((a, b)) => old_sees(board, a, b) != old_sees(board, b, a))
  new_one_ways = pairs.filter(((a, b)) => sees(board, a, b) != sees(board, b, a))
  Findings {
    totals: [
      "Pairs of open squares: {pairs.size}",
      "Need correcting: {corrections.size}",
      "One-way under the old rule: {old_one_ways.size}",
      "One-way under the new rule: {new_one_ways.size}",
    ],
    old_one_ways,
    other_corrections: corrections.filter(each_pair => not old_one_ways.has(each_pair)),
  }
}

// Each heading, with the pairs that go under it.
pub fn Findings.sections(self) -> List<(Text, List<(Square, Square)>)> {
  [
    ("Where the old ruling depended on which piece was looking", @old_one_ways),
    ("Other pairs that need correcting", @other_corrections),
  ]
}

// All that `sight compare` prints about one map.
pub fn comparison(name: Str, board: Board) -> Text {
  found = findings(board)
  var blocks: List<Text> = ["# {name}\n{found.totals.join("\n")}\n"]
  for (title, pairs) in found.sections() {
    if not pairs.is_empty() { blocks.push("## {title}\n") }
    for (a, b) in pairs { blocks.push(pair(board, a, b)) }
  }

  blocks.join("\n")
}
