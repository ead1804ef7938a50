// A printable page with a figure for each pair or example that needs correcting.
//
// A page's markup before its first heading's text has to match signatures.stet's copy, down to its
// spaces and quotation marks, or --draw will refuse to replace the page. Only digits may differ.
import io
import markup
import ./board { Board }
import ./drawing
import ./examples { Judgment }
import ./pairs { Pair }
import ./report
import ./surveys { Survey }

// The page has no wrapping element, so that it can be written a figure at a time.
const opening: Html = """
  <!doctype html><meta charset="utf-8"><title>Examples that need correcting</title>
  <style>
    body \{ font-family: sans-serif; margin: 2em; }
    h1, h2 \{ break-after: avoid; }
    svg \{ max-width: 100%; height: auto; margin: 0 1em 1em 0; border: 1px solid #d0cabb; }
    svg \{ vertical-align: top; break-inside: avoid; }
  </style>
  """

pub fn write_surveys(surveys: [Survey], add: fn([u8]) fails io.Error) {
  add(opening.text())
  for survey in surveys {
    add(heading_with_totals(survey.name, report.survey_totals(survey)).text())
    write_section(report.old_one_ways_heading, survey.board, survey.old_one_ways, add)
    write_section(report.other_corrections_heading, survey.board, survey.other_corrections, add)
  }
}

pub fn write_examples(name: Str, judgments: [Judgment], add: fn([u8]) fails io.Error) {
  add(opening.text())
  add(heading_with_totals(name, report.example_totals(judgments)).text())
  for judgment in judgments {
    if not judgment.is_wrong() { continue }
    title = report.example_title(judgment)
    add(drawing.figure(judgment.example.board, judgment.pair, :both, title).text())
  }
}

// Its opening tag ends the markup that signatures.stet knows a page by.
fn heading_with_totals(name: Str, totals: [Text]) -> Html {
  "\n<h1>{name}</h1><ul>{totals.map(line => list_item(line))}</ul>\n"
}

fn list_item(text: Str) -> Html { "<li>{text}</li>" }

fn write_section(title: Str, board: Board, pairs: [Pair], add: fn([u8]) fails io.Error) {
  proved require every pair in pairs { pair.is_true_of(board) }

  if not pairs.any(pair => pair.needs_correcting()) { return }
  heading: Html = "<h2>{title}</h2>\n"
  add(heading.text())
  for pair in pairs {
    if pair.needs_correcting() { add(drawing.figure(board, pair, :both).text()) }
  }
}
