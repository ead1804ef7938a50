// sight compare MAP... [--summary] [--draw FILE]
// sight pair MAP FIRST SECOND [--first-only] [--draw FILE]
// sight check LIST [--summary] [--corrected] [--draw FILE]
import cli
import file_details
import io
import system
import ./drawing
import ./examples
import ./inputs { BadInput, Input, find_squares, map_input, read_input, read_map }
import ./list_reader { BadLines }
import ./listing
import ./pairs { Pair }
import ./report
import ./sheet
import ./signatures
import ./surveys { Survey }

// Rules on who can see whom, and checks the rulebook's old rulings. A map is a text file with #
// for a wall and . for an open square. Its top left square is A1.
data Options { command: Command }

type Command =
  | compare(maps: Maps, CompareOptions)  // compare the old and new rules on every pair of squares
  // rule on two squares, such as A1 C2
  | pair(map: cli.File, first: Text, second: Text, PairOptions)
  // check a list of printed examples, with lines such as: Page 4 | hall.txt | C4 | G5 | visible
  | check(list: cli.File, CheckOptions)

type Maps = List<cli.File> where it.size > 0

data CompareOptions {
  summary: Bool,    // print only each map's totals
  draw: cli.File?,  // save drawings of the pairs that need correcting, as an HTML page
}

data PairOptions {
  first_only: Bool,  // print and draw only the first piece's view of the second
  draw: cli.File?,   // save a drawing of each view that's printed, as SVG
}

data CheckOptions {
  summary: Bool,    // print only the totals
  corrected: Bool,  // print the list with its wrong rulings put right, in place of the report
  draw: cli.File?,  // save drawings of the examples that need correcting, as an HTML page
}

Options is cli.Cli { command as "COMMAND" }
CompareOptions is cli.Cli { draw as "--draw FILE" }
PairOptions is cli.Cli { draw as "--draw FILE" }
CheckOptions is cli.Cli { draw as "--draw FILE" }

// A drawing may only replace another drawing or an empty file.
fn check_output(output: cli.File?, inputs: [Input]) {
  file = output else return
  for input in inputs {
    if io.is_same_file(input.path, file.path()) {
      fail BadInput { message: "the drawing would overwrite {input.title}" }
    }
  }

  if not is_replaceable(file.path()) and not is_standard_stream(file.path()) {
    fail BadInput { message: "the drawing would overwrite {file}, which isn't a drawing" }
  }
}

type Abandoned {}

// Fails as the save would if the name is a folder, or is in one that's missing. Call it once the
// input is known to be good, since bad input is reported first.
fn check_folder(output: cli.File?) {
  file = output else return

  // Anything else that's there has a folder. Opening a named pipe would end its reader's input.
  if io.stat(file.path()) is some(stat) and stat.kind != :folder { return }

  // A save that's abandoned leaves nothing behind.
  io.save_or_print(file.path(), _ => fail Abandoned {}) catch Abandoned(_) {}
}

// Somebody may have saved a file of this name since the work began.
fn save_drawing(file: cli.File, inputs: [Input], draw: fn(fn([u8]) fails io.Error) fails io.Error) {
  check_output(file, inputs)
  io.save_or_print(file.path(), add => {
    draw(add)

    // A long page takes seconds to draw. Failing here still discards it.
    check_output(file, inputs)
  })
}

// A pipe or a device has no contents to lose.
fn is_replaceable(path: Path) -> Bool {
  if io.stat(path)?.kind != :file { return true }

  // The file may be changing. A Reader would fail if it had shrunk.
  file = io.open(path) catch io.Error { reason: :missing, .. } { return true }
  var head = List.filled(signatures.head_size, u8(0))
  size = file.read_at(0, edit head)
  size == 0 or signatures.is_drawing(head[..size])
}

// These are added to and not replaced, even if they lead to a file.
fn is_standard_stream(path: Path) -> Bool {
  if is_stream_name(path.display()) { return true }
  if io.stat_no_follow(path)?.kind != :link { return false }

  // Another descriptor's link, such as /dev/fd/3, can't be read.
  target = file_details.link_target(path) catch io.Error { reason: :denied, .. } { return false }
  is_stream_name(target.utf8_lossy())
}

table is_stream_name(name: Str) -> Bool {
  "/dev/stdout" or "/dev/fd/1" or "/proc/self/fd/1" => true
  "/dev/stderr" or "/dev/fd/2" or "/proc/self/fd/2" => true
  else => false
}

fn rule_on_pair(map: cli.File, first_name: Str, second_name: Str, options: PairOptions) {
  board = read_map(map.path(), "{map}")
  inputs = [map_input(map.path(), "{map}")]
  check_output(options.draw, inputs)
  (first, second) = find_squares(board, first_name, second_name)
  check_folder(options.draw)

  pair = Pair.judge(board, first, second)
  if options.draw is some(file) {
    figure = if options.first_only {
      drawing.first_view_figure(board, pair)
    } else {
      drawing.figure(board, pair)
    }

    save_drawing(file, inputs, add => add(figure.xml()))
  }

  text = if options.first_only {
    report.first_view_text(board, pair)
  } else {
    report.pair_text(board, pair)
  }

  io.with_stdout(add => add(text))
}

fn compare(maps: [cli.File], options: CompareOptions) {
  // A mistake in the last map is found before any time is spent on the first.
  boards = maps.map(map => read_map(map.path(), "{map}"))
  inputs = maps.map(map => map_input(map.path(), "{map}"))
  check_output(options.draw, inputs)
  check_folder(options.draw)
  surveys = List.filled_by(maps.size, at => Survey("{maps[at]}", boards[at]))

  // The drawing comes first, so that it's saved even if the report's reader stops early.
  if options.draw is some(file) { save_drawing(file, inputs, add => sheet.write(surveys, add)) }

  io.with_stdout(add => report.write(surveys, options.summary, add))
}

// Returns true if every example is right.
fn check(list: cli.File, options: CheckOptions) -> Bool {
  if options.summary and options.corrected {
    fail BadInput { message: "--summary can't be used with --corrected" }
  }

  text = read_input(list.path())
  lines = listing.lines(text)
  found = list_reader.read_examples(list, lines)
  inputs = list_reader.files_read(list, found)
  check_output(options.draw, inputs)
  check_folder(options.draw)

  judgments = examples.judge_all(found)

  // Printing by `write_stdout` lets a closed pipe end in 1, as other lost output does, and not 141.
  if options.draw is some(file) {
    if "{file}" is "/dev/stdout" | "/dev/fd/1" {
      sheet.write_examples("{list}", judgments, part => io.write_stdout(part))
    } else {
      save_drawing(file, inputs, add => sheet.write_examples("{list}", judgments, add))
    }
  }

  if options.corrected {
    io.write_stdout(examples.corrected_lines(lines, judgments).join("\n"))
  } else {
    report.write_examples("{list}", judgments, options.summary, part => io.write_stdout(part))
  }

  not judgments.any(judgment => judgment.is_wrong())
}

// Returns the exit code.
fn run(command: Command) -> u8 {
  match command {
    :compare(maps, options) => compare(maps, options)
    :pair(map, first, second, options) => rule_on_pair(map, first, second, options)
    :check(list, options) => if not check(list, options) { return 3 }
  }

  0
}

fn refuse(messages: [Text]) -> u8 {
  for message in messages { Log.line("sight: {system.unquoted_line(message)}") }
  2
}

fn main() -> u8 {
  options = cli.read<Options>("sight") catch e { return cli.report(e) }
  run(options.command) catch e {
    match e {
      BadInput(bad) => refuse([bad.message])
      BadLines(bad) => refuse(bad.messages)
      io.Error(lost) => io.report(1, "sight: couldn't write {lost}")
    }
  }
}
