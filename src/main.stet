// sight compare MAP... [--summary] [--draw FILE]
// sight pair MAP FIRST SECOND [--draw FILE]
import cli
import io
import system
import ./board { Board, Square }
import ./drawing
import ./pairs { Pair }
import ./report
import ./sheet
import ./surveys { Survey }

// Rules on who can see whom, and checks the rulebook's old rulings. A map is a text file with #
// for a wall and . for an open square. Its top left square is A1.
data Options { command: Command }

type Command =
  | compare(maps: Maps, CompareOptions)  // compare the old and new rules on every pair of squares
  // rule on two squares, such as A1 C2
  | pair(map: cli.File, first: Text, second: Text, PairOptions)

type Maps = List<cli.File> where it.size > 0

data CompareOptions {
  summary: Bool,    // print only each map's totals
  draw: cli.File?,  // save drawings of the pairs that need correcting, as an HTML page
}

data PairOptions {
  draw: cli.File?,  // save a drawing of both views, as SVG
}

Options is cli.Cli { command as "COMMAND" }
CompareOptions is cli.Cli { draw as "--draw FILE" }
PairOptions is cli.Cli { draw as "--draw FILE" }

// A map or a square that can't be used.
type BadInput { message: Text }

fn read_map(file: cli.File) -> Board {
  text = io.read_text(file.path()) catch e { fail BadInput { message: e.unquoted() } }
  Board.parse(text) catch e { fail BadInput { message: "{file}: {e}" } }
}

fn find_square(board: Board, name: Str) -> Square {
  square = Square.from_name(name)
    else fail BadInput { message: "'{name}' isn't the name of a square, such as C4" }

  if not board.has(square) {
    last = Square { x: board.width() - 1, y: board.height() - 1 }
    fail BadInput { message: "{square} is off the map, which ends at {last}" }
  }

  if board.is_wall(square.x, square.y) { fail BadInput { message: "{square} is a wall" } }
  square
}

// A drawing may only replace another drawing or an empty file.
fn check_output(output: cli.File?, maps: [cli.File]) {
  file = output else return
  for map in maps {
    if io.is_same_file(map.path(), file.path()) {
      fail BadInput { message: "the drawing would overwrite the map {map}" }
    }
  }

  // These are added to and not replaced, even if they lead to a file.
  if "{file}" is "/dev/stdout" | "/dev/stderr" { return }
  stat = io.stat(file.path()) else return

  // SVG and HTML both begin with a tag, and no map does.
  if stat.kind == :file
      and io.open(file.path()).read_exact(0, 1) is some([first])
      and first != '<' {
    fail BadInput { message: "the drawing would overwrite {file}, which isn't a drawing" }
  }
}

fn rule_on_pair(map: cli.File, first_name: Str, second_name: Str, options: PairOptions) {
  board = read_map(map)
  check_output(options.draw, [map])
  first = find_square(board, first_name)
  second = find_square(board, second_name)
  if first == second { fail BadInput { message: "both pieces are on {first}" } }

  pair = Pair.judge(board, first, second)
  if options.draw is some(file) {
    io.save_or_print(file.path(), add => add(drawing.figure(board, pair).xml()))
  }

  io.with_stdout(add => add(report.pair_text(board, pair)))
}

fn compare(maps: [cli.File], options: CompareOptions) {
  // A mistake in the last map is found before any time is spent on the first.
  boards = maps.map(map => read_map(map))
  check_output(options.draw, maps)
  surveys = List.filled_by(maps.size, at => Survey("{maps[at]}", boards[at]))

  // The drawing comes first, so that it's saved even if the report's reader stops early.
  if options.draw is some(file) {
    io.save_or_print(file.path(), add => sheet.write(surveys, add))
  }

  io.with_stdout(add => report.write(surveys, options.summary, add))
}

fn run(command: Command) {
  match command {
    :compare(maps, options) => compare(maps, options)
    :pair(map, first, second, options) => rule_on_pair(map, first, second, options)
  }
}

fn main() -> u8 {
  options = cli.read<Options>("sight") catch e { return cli.report(e) }
  run(options.command) catch e {
    return match e {
      BadInput(bad) => io.report(2, "sight: {system.unquoted_line(bad.message)}")
      io.Error(lost) => io.report(1, "sight: couldn't write {lost}")
    }
  }

  0
}
