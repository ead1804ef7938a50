// Puts rulings into words.
import io
import printf
import ./board { Board }
import ./examples { Judgment }
import ./lines { Corner, Obstacle }
import ./old_rule { OldRule }
import ./pairs { OneWay, Pair, View, Views, has_clear_line }
import ./rulings { Ruling }
import ./surveys { Survey }

pub const old_one_ways_heading = "Where the old ruling depended on which piece was looking"
pub const other_corrections_heading = "Other pairs that need correcting"

pub fn survey_totals(survey: Survey) -> List<Text> {
  [
    "Pairs of open squares: {survey.pair_count.with_commas()}",
    "Need correcting: {survey.correction_count().with_commas()}",
    "One-way under the old rule: {survey.old_one_ways.size.with_commas()}",
    "One-way under the new rule: {survey.new_one_way_count().with_commas()}",
  ]
}

pub fn write_surveys(surveys: [Survey], is_summary: Bool, add: fn([u8]) fails io.Error) {
  for at, survey in surveys {
    if at > 0 { add("\n") }
    add("# {printf.replace_control_chars(survey.name)}\n")
    for line in survey_totals(survey) { add("{line}\n") }
    if is_summary { continue }
    write_section(old_one_ways_heading, survey.board, survey.old_one_ways, add)
    write_section(other_corrections_heading, survey.board, survey.other_corrections, add)
  }
}

fn write_section(heading: Str, board: Board, pairs: [Pair], add: fn([u8]) fails io.Error) {
  proved require every pair in pairs { pair.is_true_of(board) }

  if pairs.is_empty() { return }
  add("\n## {heading}\n")
  for pair in pairs { add("\n{pair_text(board, pair, :both)}") }
}

pub fn example_totals(judgments: [Judgment]) -> List<Text> {
  wrong = judgments.count(judgment => judgment.is_wrong())
  one_ways = judgments.count(judgment => judgment.pair.new_one_way() is not none)
  [
    "Examples: {judgments.size.with_commas()}",
    "Need correcting: {wrong.with_commas()}",
    "One-way under the new rule: {one_ways.with_commas()}",
  ]
}

pub fn write_examples(
  name: Str,
  judgments: [Judgment],
  is_summary: Bool,
  add: fn([u8]) fails io.Error,
) {
  add("# {printf.replace_control_chars(name)}\n")
  for line in example_totals(judgments) { add("{line}\n") }
  if is_summary { return }
  wrong = judgments.filter(judgment => judgment.is_wrong())
  right = judgments.filter(judgment => not judgment.is_wrong())
  write_example_section("Examples that need correcting", wrong, add)
  write_example_section("Examples that are right", right, add)
}

fn write_example_section(heading: Str, judgments: [Judgment], add: fn([u8]) fails io.Error) {
  if judgments.is_empty() { return }
  add("\n## {heading}\n")
  for judgment in judgments { add("\n{example_text(judgment)}") }
}

fn example_text(judgment: Judgment) -> Text {
  var text = "{example_title(judgment)}\n"
  if judgment.is_wrong() { text.add("  {old_rule_note(judgment)}\n") }
  text + pair_details(judgment.example.board, judgment.pair, :both)
}

pub fn example_title(judgment: Judgment) -> Text {
  claim result.ends_with(", which is right") == judgment.example.is_right()

  example = judgment.example
  name = printf.replace_control_chars(example.name)
  map = printf.replace_control_chars(example.map)
  outcome: Text = match judgment.correction() {
    none => "which is right"
    some(wording) => "should be \"{wording.words}\""
  }

  "{name} ({map}, {example.first} and {example.second}): printed \"{example.printed.words}\", {outcome}"
}

fn old_rule_note(judgment: Judgment) -> Str {
  if judgment.example.printed.agrees_with_old(judgment.pair) {
    "The old rule agrees with the book."
  } else {
    "The old rule doesn't agree with the book either."
  }
}

pub fn pair_text(board: Board, pair: Pair, shown: Views) -> Text {
  proved require pair.is_true_of(board)

  "{pair_title(pair, shown)}\n{pair_details(board, pair, shown)}"
}

// All that's said about a pair below its title. A one-way sighting is always named, whichever of
// the pair's views are shown.
fn pair_details(board: Board, pair: Pair, shown: Views) -> Text {
  proved require pair.is_true_of(board)

  var text = ""
  for note in one_way_notes(pair) { text.add("  {note}\n") }
  for view in pair.views(shown) {
    text.add("  {view_title(view.ruling)}\n")
    for detail in view_details(board, view) { text.add("    {detail}\n") }
  }

  text
}

// The title goes by just the views that are shown.
pub fn pair_title(pair: Pair, shown: Views) -> Text {
  claim result.ends_with(match (shown, is_old_right(pair.forward), is_old_right(pair.back)) {
    (:both, true, true) => ": the old rulings stand"
    (:first_only, true, _) => ": the old ruling stands"
    else => ": needs correcting"
  })

  (link, standing) = match shown {
    :both => ("and", "the old rulings stand")
    :first_only => ("looking at", "the old ruling stands")
  }

  is_wrong = pair.views(shown).any(view => view.is_old_wrong())
  "{pair.first()} {link} {pair.second()}: {if is_wrong { "needs correcting" } else { standing }}"
}

pub fn one_way_notes(pair: Pair) -> List<Text> {
  claim result
    == notes_on("old", pair, pair.forward.old_sees, pair.back.old_sees)
      + notes_on("new", pair, has_clear_line(pair.forward.ruling), has_clear_line(pair.back.ruling))

  var notes = List<Text>()
  if pair.old_one_way() is some(sighting) { notes.push(one_way_note("old", sighting)) }
  if pair.new_one_way() is some(sighting) { notes.push(one_way_note("new", sighting)) }
  notes
}

spec fn notes_on(rule: Str, pair: Pair, first_sees: Bool, second_sees: Bool) -> [Text] {
  match (first_sees, second_sees) {
    (true, false) => [one_way_note(rule, OneWay { seer: pair.first(), seen: pair.second() })]
    (false, true) => [one_way_note(rule, OneWay { seer: pair.second(), seen: pair.first() })]
    else => []
  }
}

fn one_way_note(rule: Str, sighting: OneWay) -> Text {
  "One-way under the {rule} rule: {sighting.seer} sees {sighting.seen}, but isn't seen back."
}

pub fn view_title(ruling: Ruling) -> Text {
  claim result.ends_with(match (has_clear_line(ruling), has_blocked_line(ruling)) {
    (true, false) => " is visible."
    (true, true) => " is partly hidden."
    (false, _) => " is hidden."
  })

  "From {ruling.viewer}, {ruling.target} is {ruling.verdict().title}."
}

// A line of text for each of the four sight lines, and then one for the old ruling.
pub fn view_details(board: Board, view: View) -> List<Text> {
  proved require view.ruling.is_true_of(board)
  claim result.size == 5
  claim every corner: Corner {
    result[Int(corner)].starts_with(
      if view.ruling.obstacle(corner) is none {
        "{corner.title}: clear"
      } else {
        "{corner.title}: blocked"
      }
    )
  }

  claim result[4].starts_with(if view.old_sees { "old rule: sees" } else { "old rule: can't see" })
  claim result[4].ends_with(if is_old_right(view) { "(agrees)" } else { "(wrong)" })

  var details =
    Corner.all.map(corner => "{corner.title}: {line_outcome(view.ruling.obstacle(corner))}")
  details.push("old rule: {old_outcome(board, view)}")
  details
}

fn line_outcome(obstacle: Obstacle?) -> Text {
  match obstacle {
    none => "clear"
    some(:wall(wall)) => "blocked by {wall}"
    some(:gap(one, other)) => "blocked where {one} and {other} touch"
  }
}

fn old_outcome(board: Board, view: View) -> Text {
  steps = OldRule.steps(view.ruling.viewer, view.ruling.target)
  answer = if view.old_sees { "sees" } else { "can't see" }
  reason: Text = match old_rule.obstacle_on(steps, board) {
    none => ""
    some(:wall(wall)) => ", stepping on {wall}"
    some(:gap(one, other)) => ", slipping between {one} and {other}"
  }

  "{answer}{reason} ({if view.is_old_wrong() { "wrong" } else { "agrees" }})"
}

spec fn is_old_right(view: View) -> Bool { view.old_sees == has_clear_line(view.ruling) }

spec fn has_blocked_line(ruling: Ruling) -> Bool {
  any corner: Corner { ruling.obstacle(corner) is not none }
}
