// Reads an SVG figure back as a person would, who has its labels and its legend to go by. It takes
// no size or position from drawing.stet.
import html
import ./board { Square }
import ./samples { at }

// In squares, from the top left corner of A1.
pub data Point { x: F64, y: F64 }

pub data SightLine { start: Point, end: Point, is_dashed: Bool, cross: Point? = none }

// In pixels, from the figure's top left corner.
pub data Area { left: F64, top: F64, right: F64, bottom: F64 }

// `plan` is the floor with its labels, and `area` takes in the caption too.
pub data Panel {
  area: Area,
  plan: Area,
  squares: List<Square>,
  walls: List<Square> = [],
  outlined: List<Square> = [],
  dots: List<Point> = [],
  rings: List<Point> = [],
  lines: List<SightLine> = [],
  caption: List<Text> = [],
}

pub data Figure {
  area: Area,
  heading: List<Text>,
  panels: List<Panel>,
  legend: List<Text>,
  lettering: List<Area>,  // The room for each line of the heading, the captions and the legend.
}

// A tag, with the text that follows it.
data Element { tag: html.Tag, text: Text = "" }

fn Element.number(self, name: Str) -> F64 { numbers(@tag.get(name) else panic("no {name}"))[0] }

fn Element.number_or(self, name: Str, otherwise: F64) -> F64 {
  if @tag.get(name) is none { otherwise } else { @number(name) }
}

// The numbers in an attribute such as "M24 24h40v-40".
fn numbers(text: Str) -> List<F64> {
  spaced = text.bytes.map(byte => if byte is '0'..='9' | '-' | '.' { byte } else { ' ' })
  spaced.words().map(word => word.to_float() else panic("not a number"))
}

// The figure's own elements, and then those of each group that's moved into place.
fn groups(svg: Str) -> List<List<Element>> {
  var found = List<List<Element>>()
  for token in html.tokens(svg) {
    if token is :start(tag) {
      if tag.name == "svg" or tag.get("transform") is not none { found.push([]) }
      found[found.size - 1].push(Element { tag })
    } else if token is :text(text) {
      edit group = found[found.size - 1]
      group[group.size - 1].text.add(text.trim())
    }
  }

  found
}

pub fn read_figure(svg: Str) -> Figure {
  found = groups(svg)
  expect found.size is 3 | 4  // The heading, one or two panels, and the legend.
  top = found[0]
  [left, upper, width, height] = numbers(top[0].tag.get("viewbox") else "") else panic("no viewBox")
  expect top[1].tag.name == "rect"  // The background would cover whatever came before it.
  font_size = top[0].number("font-size")
  Figure {
    area: Area { left, top: upper, right: left + width, bottom: upper + height },
    heading: words_in(top),
    panels: found[1..found.size - 1].map(group => read_panel(group)),
    legend: words_in(found[found.size - 1]),
    lettering: found.flat_map(group => lettering_in(group, font_size)),
  }
}

// The widths of ' ' to 'z' in DejaVu Sans, a wide font, as percentages of its size, rounded up. The
// figures' bold lines are less than a fifth wider.
const letter_widths: List<Int> = [
  32, 41, 46, 84, 64, 96, 78, 28, 40, 40, 50, 84, 32, 37, 32, 34, 64, 64, 64, 64, 64, 64, 64, 64,
  64, 64, 34, 34, 84, 84, 84, 54, 100, 69, 69, 70, 78, 64, 58, 78, 76, 30, 30, 66, 56, 87, 75, 79,
  61, 79, 70, 64, 62, 74, 69, 99, 69, 62, 69, 40, 34, 40, 84, 50, 50, 62, 64, 55, 64, 62, 36, 64,
  64, 28, 28, 58, 28, 98, 64, 62, 64, 64, 42, 53, 40, 64, 60, 82, 60, 60, 53,
]

// A label has no space in it, and is left out.
fn lettering_in(group: [Element], figure_font_size: F64) -> List<Area> {
  [x, y] = numbers(group[0].tag.get("transform") else "0 0") else panic("not moved into place")
  size = group[0].number_or("font-size", figure_font_size)
  group.filter(element => element.tag.name == "text" and element.text.has(' ')).map(line => {
    left = x + line.number_or("x", 0.0)
    baseline = y + line.number_or("y", 0.0)
    percent = line.text.bytes.sum(letter => letter_widths[letter - ' '])
    weight = if line.tag.get("font-weight") == "bold" { 1.2 } else { 1.0 }
    Area {
      left,
      top: baseline - size,
      right: left + size * weight * F64(percent) / 100.0,
      bottom: baseline + size / 4.0,
    }
  })
}

fn words_in(elements: [Element]) -> List<Text> {
  elements.filter(element => element.tag.name == "text").map(element => element.text)
}

// A panel's floor in pixels, with the labels above it and to its left.
data Grid { left: F64, top: F64, side: F64, columns: List<Element>, rows: List<Element> }

fn Grid.point(self, x: F64, y: F64) -> Point {
  first = at("{@columns[0].text}{@rows[0].text}")
  Point { x: F64(first.x) + (x - @left) / @side, y: F64(first.y) + (y - @top) / @side }
}

// The square at a pixel, by the labels that are level with it.
fn Grid.square(self, x: F64, y: F64) -> Square {
  [column] = @columns.filter(label => (label.number("x") - x).abs() < @side / 2.0)
    else panic("not under one label")
  [row] = @rows.filter(label => (label.number("y") - y).abs() < @side / 2.0)
    else panic("not beside one label")
  at("{column.text}{row.text}")
}

// The squares that a path has a box on, which has to fit around the square's center.
fn Grid.boxed_squares(self, path: [F64]) -> List<Square> {
  path.chunks(5).map(box => {
    [x, y, width, height, back] = box else panic("not a box")
    expect @side / 2.0 < width <= @side and height == width and back == -width
    square = @square(x + width / 2.0, y + height / 2.0)
    expect @point(x + width / 2.0, y + height / 2.0) == center(square)
    square
  })
}

pub fn center(square: Square) -> Point { Point { x: F64(square.x) + 0.5, y: F64(square.y) + 0.5 } }

fn read_panel(elements: [Element]) -> Panel {
  floor = elements[1]
  expect floor.tag.name == "rect"  // It would cover whatever came before it.
  (left, top) = (floor.number("x"), floor.number("y"))
  (right, bottom) = (left + floor.number("width"), top + floor.number("height"))
  texts = elements.filter(element => element.tag.name == "text")
  columns = texts.filter(text => text.number("y") < top)
  rows = texts.filter(text => text.number("x") < left)
  grid = Grid { left, top, side: (right - left) / F64(columns.size), columns, rows }
  expect bottom - top == F64(rows.size) * grid.side

  caption = texts.filter(text => text.number("y") > bottom)
  for line in 1..caption.size {
    expect caption[line - 1].number("y") < caption[line].number("y")
  }

  [x, y] = numbers(elements[0].tag.get("transform") else "") else panic("not moved into place")
  var panel = Panel {
    area: Area {
      left: x,
      top: y,
      right: x + right,
      bottom: y + caption[caption.size - 1].number("y"),
    },
    plan: Area { left: x, top: y, right: x + right, bottom: y + bottom },
    squares: [],
    caption: caption.map(text => text.text),
  }

  for row in 0..rows.size {
    for column in 0..columns.size {
      panel.squares.push(
        grid.square(left + (F64(column) + 0.5) * grid.side, top + (F64(row) + 0.5) * grid.side)
      )
    }
  }

  for mark in elements.filter(element => element.tag.name is "circle" | "path") {
    // It has to show against the floor.
    ink = mark.tag.get("stroke") else mark.tag.get("fill")
    expect ink != "none" and ink != floor.tag.get("fill")
    panel.read_mark(grid, mark)
  }

  panel
}

fn Panel.read_mark(edit self, grid: Grid, element: Element) {
  tag = element.tag
  if tag.name == "circle" {
    point = grid.point(element.number("cx"), element.number("cy"))
    if tag.get("stroke") is none { @dots.push(point) } else { @rings.push(point) }
  }

  shape = tag.get("d") else return
  path = numbers(shape)
  if shape.has('H') {
    check_grid_lines(grid, path)
  } else if tag.get("stroke") is none {
    expect @outlined.is_empty() and @lines.is_empty()  // Walls would cover those.
    @walls.append(grid.boxed_squares(path))
  } else if shape.has('z') {
    @outlined.append(grid.boxed_squares(path))
  } else if shape.has('m') {
    @lines[@lines.size - 1].cross = grid.point(path[0], path[1])
  } else {
    [x, y, across, down] = path else panic("not a line")
    is_dashed = tag.get("stroke-dasharray") is not none
    @lines.push(SightLine {
      start: grid.point(x, y),
      end: grid.point(x + across, y + down),
      is_dashed,
    })
  }
}

// A line runs the whole way along each side of every column and row.
fn check_grid_lines(grid: Grid, path: [F64]) {
  right = grid.left + F64(grid.columns.size) * grid.side
  bottom = grid.top + F64(grid.rows.size) * grid.side
  var expected = List<F64>()
  for x in 0..=grid.columns.size {
    expected.extend([grid.left + F64(x) * grid.side, grid.top, bottom])
  }

  for y in 0..=grid.rows.size {
    expected.extend([grid.left, grid.top + F64(y) * grid.side, right])
  }

  expect path == expected
}
