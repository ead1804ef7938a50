// What `sight check` should say of an example, worked out from the model and README.md's table of
// printed rulings. It shares no code with wordings.stet, examples.stet or report.stet.
import ./board { Board, Square }
import ./model { old_sees, sees }
import ./model_report

pub const rulings: List<Text> = [
  "visible", "partly hidden", "hidden", "sees",
  "both see", "only first sees", "only second sees", "neither sees",
]

pub data ModelExample { name: Text, map: Text, board: Board, a: Square, b: Square, printed: Text }

fn on_both_views(first_sees: Bool, second_sees: Bool) -> Str {
  if first_sees and second_sees { return "both see" }
  if first_sees { return "only first sees" }
  if second_sees { "only second sees" } else { "neither sees" }
}

fn ModelExample.covers_both(self) -> Bool { rulings[4..].has(@printed) }

// This is the printed ruling, if that's right.
pub fn ModelExample.true_ruling(self) -> Text {
  if @covers_both() {
    return on_both_views(sees(@board, @a, @b), sees(@board, @b, @a))
  }

  clear_lines = model.clear_line_count(@board, @a, @b)
  if clear_lines == 0 { return "hidden" }
  if @printed == "sees" { return "sees" }
  if clear_lines == 4 { "visible" } else { "partly hidden" }
}

pub fn ModelExample.is_wrong(self) -> Bool { @true_ruling() != @printed }

pub fn ModelExample.title(self) -> Text {
  ending: Text = if @is_wrong() { "should be \"{@true_ruling()}\"" } else { "which is right" }
  "{@name} ({@map}, {@a} and {@b}): printed \"{@printed}\", {ending}"
}

fn ModelExample.old_rule_agrees(self) -> Bool {
  first_sees = old_sees(@board, @a, @b)
  if @covers_both() {
    return @printed == on_both_views(first_sees, old_sees(@board, @b, @a))
  }

  first_sees == (@printed != "hidden")
}

fn ModelExample.block(self) -> Text {
  var lines = model_report.pair(@board, @a, @b).lines().map(line => "{line}\n")
  lines[0] = "{@title()}\n"
  if @is_wrong() {
    ending = if @old_rule_agrees() {
      "agrees with the book"
    } else {
      "doesn't agree with the book either"
    }

    lines.insert(1, "  The old rule {ending}.\n")
  }

  lines.join("")
}

pub fn totals(examples: [ModelExample]) -> List<Text> {
  one_ways = examples.count(one => sees(one.board, one.a, one.b) != sees(one.board, one.b, one.a))
  [
    "Examples: {examples.size}",
    "Need correcting: {examples.count(one => one.is_wrong())}",
    "One-way under the new rule: {one_ways}",
  ]
}

// All that `sight check` prints.
pub fn report(list: Str, examples: [ModelExample]) -> Text {
  var blocks: List<Text> = ["# {list}\n{totals(examples).join("\n")}\n"]
  for (title, is_wrong) in [
    ("Examples that need correcting", true),
    ("Examples that are right", false),
  ] {
    section = examples.filter(one => one.is_wrong() == is_wrong)
    if not section.is_empty() { blocks.push("## {title}\n") }
    for one in section { blocks.push(one.block()) }
  }

  blocks.join("\n")
}
