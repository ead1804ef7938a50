// sight compare MAP... [--summary] [--draw FILE]
// sight pair MAP FIRST SECOND [--first-only] [--draw FILE]
// sight check LIST [--summary] [--corrected] [--draw FILE]
import cli
import io
import system
import ./drawing
import ./examples
import ./inputs { BadInput, find_squares, map_input, read_input, read_map }
import ./list_reader { BadLines }
import ./listing
import ./pairs { Pair, Views }
import ./printing { Printer }
import ./report
import ./saving
import ./sheet
import ./surveys { Survey }

// Rules on who can see whom, and checks the rulebook's old rulings. A map is a text file with #
// for a wall and . for an open square. Its top left square is A1.
data Options { command: Command }

type Command =
  | compare(maps: Maps, CompareOptions)  // compare the old and new rules on every pair of squares
  // rule on two squares, such as A1 C2
  | pair(map: cli.File, first: Text, second: Text, PairOptions)
  // check a list of printed examples, with lines such as: Page 4 | hall.txt | C4 | G5 | visible
  | check(list: cli.File, CheckOptions)

type Maps = List<cli.File> where it.size > 0

data CompareOptions {
  summary: Bool,    // print only each map's totals
  draw: cli.File?,  // save drawings of the pairs that need correcting, as an HTML page
}

data PairOptions {
  first_only: Bool,  // print and draw only the first piece's view of the second
  draw: cli.File?,   // save a drawing of each view that's printed, as SVG
}

data CheckOptions {
  summary: Bool,    // print only the totals
  corrected: Bool,  // print the list with its wrong rulings put right, in place of the report
  draw: cli.File?,  // save drawings of the examples that need correcting, as an HTML page
}

Options is cli.Cli { command as "COMMAND" }
CompareOptions is cli.Cli { draw as "--draw FILE" }
PairOptions is cli.Cli { draw as "--draw FILE" }
CheckOptions is cli.Cli { draw as "--draw FILE" }

fn rule_on_pair(map: cli.File, first_name: Str, second_name: Str, options: PairOptions) {
  board = read_map(map.path(), "{map}")
  approval = saving.approve(options.draw, [map_input(map.path(), "{map}")])
  (first, second) = find_squares(board, first_name, second_name)
  destination = approval.prepare()

  pair = Pair.judge(board, first, second)
  shown: Views = if options.first_only { :first_only } else { :both }

  printer = Printer.dies_on_closed_pipe
  if destination is some(file) {
    figure = drawing.figure(board, pair, shown)
    file.save(printer, add => add(figure.xml()))
  }

  printer.print(add => add(report.pair_text(board, pair, shown)))
}

fn compare(maps: [cli.File], options: CompareOptions) {
  // A mistake in the last map is found before any time is spent on the first.
  boards = maps.map(map => read_map(map.path(), "{map}"))
  inputs = maps.map(map => map_input(map.path(), "{map}"))
  destination = saving.approve(options.draw, inputs).prepare()

  surveys = List.filled_by(maps.size, at => Survey("{maps[at]}", boards[at]))

  printer = Printer.dies_on_closed_pipe

  // The drawing comes first, so that it's saved even if the report's reader stops early.
  if destination is some(file) { file.save(printer, add => sheet.write_surveys(surveys, add)) }

  printer.print(add => report.write_surveys(surveys, options.summary, add))
}

// Returns true if every example is right.
fn check(list: cli.File, options: CheckOptions) -> Bool {
  if options.summary and options.corrected {
    fail BadInput { message: "--summary can't be used with --corrected" }
  }

  text = read_input(list.path())
  lines = listing.lines(text)
  found = list_reader.read_examples(list, lines)
  destination = saving.approve(options.draw, list_reader.files_read(list, found)).prepare()

  judgments = examples.judge_all(found)

  // This command answers by its exit code, so a closed pipe ends in 1, as other lost output does.
  printer = Printer.fails_on_closed_pipe
  if destination is some(file) {
    file.save(printer, add => sheet.write_examples("{list}", judgments, add))
  }

  if options.corrected {
    corrected = examples.corrected_lines(lines, judgments).join("\n")
    printer.print(add => add(corrected))
  } else {
    printer.print(add => report.write_examples("{list}", judgments, options.summary, add))
  }

  not judgments.any(judgment => judgment.is_wrong())
}

// Returns the exit code.
fn run(command: Command) -> u8 {
  match command {
    :compare(maps, options) => compare(maps, options)
    :pair(map, first, second, options) => rule_on_pair(map, first, second, options)
    :check(list, options) => if not check(list, options) { return 3 }
  }

  0
}

fn refuse(messages: [Text]) -> u8 {
  for message in messages { Log.line("sight: {system.unquoted_line(message)}") }
  2
}

fn main() -> u8 {
  options = cli.read<Options>("sight") catch e { return cli.report(e) }
  run(options.command) catch e {
    match e {
      BadInput(bad) => refuse([bad.message])
      BadLines(bad) => refuse(bad.messages)
      io.Error(lost) => io.report(1, "sight: couldn't write {lost}")
    }
  }
}
