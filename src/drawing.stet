// Draws a pair as an SVG figure, with a panel for each piece's view, or for just the first's.
//
// A figure's markup before its title has to match signatures.stet's copy, down to its spaces and
// quotation marks, or --draw will refuse to replace the figure. Only digits may differ.
import markup
import ./board { Board, Square, column_name }
import ./fonts { Font }
import ./lines { Corner, Line, Obstacle }
import ./old_rule { OldRule }
import ./pairs { Pair, View, Views }
import ./report

// Sizes, in pixels.
const cell = 40
const margin = 16
const label_room = 24
const text_line = 18
const least_panel_width = 400  // Room for a caption, unless its squares have very long names.
const widest_side_by_side = 520

// A caption has a title, a line for each corner and one for the old ruling.
const caption_lines = 6

const marks_key = "The dot is looking at the ring. The old rule stepped on the outlined squares."
const lines_key = "Solid lines are clear, and dashed ones are blocked at the cross."

// The part of the map that's drawn: columns left..right of rows top..bottom.
data Window { left: Size, top: Size, right: Size, bottom: Size }

// Both pieces with a square to spare all round, which holds every wall that can block a line.
fn Window.around(board: Board, a: Square, b: Square) -> Window {
  Window {
    left: max(min(a.x, b.x) - 1, 0),
    top: max(min(a.y, b.y) - 1, 0),
    right: min(max(a.x, b.x) + 2, board.width()),
    bottom: min(max(a.y, b.y) + 2, board.height()),
  }
}

// The pixel at which a column or a row begins.
fn Window.x(self, column: Int) -> Int { label_room + (column - @left) * cell }
fn Window.y(self, row: Int) -> Int { label_room + (row - @top) * cell }

// The pixel at a square's center.
fn Window.center(self, square: Square) -> (Int, Int) {
  (@x(square.x) + cell / 2, @y(square.y) + cell / 2)
}

// The figure has a panel for each view that's shown. Its title is the report's for those views,
// unless it's given another.
pub fn figure(board: Board, pair: Pair, shown: Views, other_title: Str? = none) -> Html {
  proved require pair.is_true_of(board)

  title: Text = other_title else report.pair_title(pair, shown)
  views = pair.views(shown)
  window = Window.around(board, pair.first(), pair.second())
  notes = report.one_way_notes(pair)

  // The heading is the title and the notes. A blank line follows it, and each caption.
  heading_lines = 1 + notes.size
  top = margin + (heading_lines + 1) * text_line
  panel_width = max(window.x(window.right), least_panel_width) + margin
  panel_height = window.y(window.bottom) + (caption_lines + 1) * text_line + margin

  // The second panel goes beside the first, or below it if they're wide.
  across = if panel_width <= widest_side_by_side { panel_width } else { 0 }
  down = if across == 0 { panel_height } else { 0 }
  var panels = List<Html>()
  for at, view in views {
    place = "{margin + at * across} {top + at * down}"
    panels.push("<g transform=\"translate({place})\">{panel(board, window, view)}</g>\n")
  }

  last = views.size - 1
  key_top = top + last * down + panel_height
  width = margin + max(last * across + panel_width, text_width(board, pair, shown, title) + margin)
  height = key_top + 2 * text_line  // The key has two lines.

  // signatures.stet has a copy of this, as far as the title.
  """
    <svg xmlns="http://www.w3.org/2000/svg" width="{width}" height="{height}"
      viewBox="0 0 {width} {height}" font-family="sans-serif" font-size="{Font.detail.size}">
    <rect width="{width}" height="{height}" fill="#ffffff"/>
    {caption(title, notes, margin, margin + text_line)}
    {panels}<g transform="translate({margin} {key_top})" font-size="{Font.key.size}" fill="#666666">
    <text>{marks_key}</text>
    <text y="{text_line}">{lines_key}</text>
    </g>
    </svg>
    """
}

// The pixels that a figure's text needs between the margins.
fn text_width(board: Board, pair: Pair, shown: Views, title: Str) -> Int {
  proved require pair.is_true_of(board)

  var width = Font.title.width(title)

  // Two panels are wider than the key and the notes. They aren't widened for their captions, which
  // can overrun `least_panel_width` by a few pixels some 600 columns out.
  if shown == :both { return width }

  for line in [marks_key, lines_key] { width = max(width, Font.key.width(line)) }
  for note in report.one_way_notes(pair) { width = max(width, Font.detail.width(note)) }
  max(width, label_room + caption_width(board, pair.forward))
}

fn caption_width(board: Board, view: View) -> Int {
  proved require view.ruling.is_true_of(board)

  var width = Font.title.width(report.view_title(view.ruling))
  for detail in report.view_details(board, view) { width = max(width, Font.detail.width(detail)) }
  width
}

fn panel(board: Board, window: Window, view: View) -> Html {
  proved require view.ruling.is_true_of(board)

  viewer = view.ruling.viewer
  target = view.ruling.target
  (viewer_x, viewer_y) = window.center(viewer)
  (target_x, target_y) = window.center(target)
  sight_lines = Corner.all.map(corner => {
    sight_line(window, Line { viewer, target, corner }, view.ruling.obstacle(corner))
  })

  details = report.view_details(board, view)
  caption_y = window.y(window.bottom) + text_line + 4
  """
    {squares(board, window)}
    {labels(window)}
    {old_steps(window, OldRule.steps(viewer, target))}
    <circle cx="{target_x}" cy="{target_y}" r="10" fill="#ffffff" stroke="#1d4f91" stroke-width="3"/>
    {sight_lines}
    <circle cx="{viewer_x}" cy="{viewer_y}" r="8" fill="#1d4f91"/>
    {caption(report.view_title(view.ruling), details, label_room, caption_y)}
    """
}

// The title's tag ends the markup that signatures.stet knows a figure by.
fn caption(title: Str, details: [Text], x: Int, y: Int) -> Html {
  var parts: List<Html> = ["<text x='{x}' y='{y}' font-weight='bold'>{title}</text>"]
  for at, detail in details {
    parts.push("<text x='{x}' y='{y + (at + 1) * text_line}'>{detail}</text>")
  }

  "{parts}"
}

// The floor, its grid and the walls.
fn squares(board: Board, window: Window) -> Html {
  left = window.x(window.left)
  top = window.y(window.top)
  right = window.x(window.right)
  bottom = window.y(window.bottom)
  var grid = "", walls = ""
  for x in window.left..=window.right { grid.add("M{window.x(x)} {top}V{bottom}") }
  for y in window.top..=window.bottom { grid.add("M{left} {window.y(y)}H{right}") }
  for y in window.top..window.bottom {
    for x in window.left..window.right {
      if board.is_wall(x, y) { walls.add(box(window, Square { x, y }, 0)) }
    }
  }

  """
    <rect x="{left}" y="{top}" width="{right - left}" height="{bottom - top}" fill="#faf7f0"/>
    <path d="{grid}" fill="none" stroke="#d0cabb"/>
    <path d="{walls}" fill="#9aa0a8"/>
    """
}

// A path around a square, `inset` pixels inside its sides.
fn box(window: Window, square: Square, inset: Int) -> Text {
  side = cell - 2 * inset
  "M{window.x(square.x) + inset} {window.y(square.y) + inset}h{side}v{side}h{-side}z"
}

fn labels(window: Window) -> Html {
  var parts = List<Html>()
  for x in window.left..window.right {
    parts.push("<text x='{window.x(x) + cell / 2}' y='{label_room - 6}'>{column_name(x)}</text>")
  }

  for y in window.top..window.bottom {
    parts.push("<text x='{label_room / 2}' y='{window.y(y) + cell / 2 + 4}'>{y + 1}</text>")
  }

  "<g text-anchor='middle' font-size='11' fill='#666666'>{parts}</g>"
}

fn old_steps(window: Window, steps: [Square]) -> Html {
  boxes = steps.map(step => box(window, step, 5)).join("")
  "<path d='{boxes}' fill='none' stroke='#e9b949' stroke-width='2'/>"
}

fn sight_line(window: Window, line: Line, obstacle: Obstacle?) -> Html {
  (start_x, start_y) = window.center(line.viewer)
  across = line.run() * cell / 2
  down = line.drop() * cell / 2
  path = "M{start_x} {start_y}l{across} {down}"
  stop = obstacle else return "<path d='{path}' stroke='#13795b' stroke-width='2'/>"

  fraction = fraction_before(line, stop)
  x = (F64(start_x) + fraction * F64(across)).to_fixed(1)
  y = (F64(start_y) + fraction * F64(down)).to_fixed(1)
  """
    <path d="{path}" stroke="#b3261e" stroke-width="1.2" stroke-dasharray="4 3"/>
    <path d="M{x} {y}m-4 -4l8 8m0 -8l-8 8" stroke="#b3261e" stroke-width="2"/>
    """
}

// How much of the line is behind it when it meets the obstacle, from 0 to 1.
fn fraction_before(line: Line, obstacle: Obstacle) -> F64 {
  match obstacle {
    :wall(wall) => max(
      F64(2 * (wall.x - line.viewer.x).abs() - 1) / F64(line.run().abs()),
      F64(2 * (wall.y - line.viewer.y).abs() - 1) / F64(line.drop().abs()),
    )
    :gap(one, other) => F64(one.x + other.x - 2 * line.viewer.x) / F64(line.run())
  }
}
