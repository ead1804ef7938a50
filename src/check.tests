// These run `sight check` on a simulated machine.
import server/scenarios { CommandResult, read_file, run_command, write_file }
import ./figure_reader { read_figure }
import ./model_book { ModelExample }
import ./samples { AnyMap }
import ./scenes { nook, post, refusal, with_rulebook }

const golden_page: Str = embed "../test/golden/long_title.html"

fn totals(list: Str, count: Int, wrong: Int, one_ways: Int) -> Text {
  "# {list}\nExamples: {count}\nNeed correcting: {wrong}\nOne-way under the new rule: {one_ways}\n"
}

test "the totals count every example, whichever way its sighting goes" with scenarios {
  book = """
    a | post.txt | A1 | D3 | hidden
    b | post.txt | D3 | A1 | partly hidden
    c | post.txt | B1 | D2 | partly hidden
    d | nook.txt | B1 | C2 | both see
    e | post.txt | B1 | C2 | both see
    """
  with_rulebook(book, () => {
    expect run_command("check book.txt --summary")
      == CommandResult { exit_code: 3, stdout: totals("book.txt", 5, 2, 2) }
  })
}

// B1 sees C2 past the post, and not in the nook.
test "a map's path starts from the list's folder, and may lead anywhere" with scenarios {
  with_rulebook(() => {
    write_file("rules/post.txt", nook)
    write_file("rules/maps/post.txt", post)
    write_file("/atlas/post.txt", post)
    write_file(
      "rules/book.txt",
      """
        beside | post.txt | B1 | C2 | hidden
        below | ./maps/post.txt | B1 | C2 | sees
        above | ../post.txt | B1 | C2 | sees
        absolute | /atlas/post.txt | B1 | C2 | sees
        beside again | post.txt | C2 | B1 | hidden
        """,
    )
    expect run_command("check rules/book.txt --summary")
      == CommandResult { stdout: totals("rules/book.txt", 5, 0, 0) }
  })
}

test "every bad line is reported by its number, with its reason" with scenarios {
  book = """
    // Chapter 1
    One | post.txt | A1 | B1 | visible
    Two | post.txt | A1 | B2 | hidden

    Three | post.txt | A1 | C1 | seen
    One | post.txt | A1 | D1 | visible
    one | post.txt | A1 | D1 | hidden
    Three | post.txt | A1 | C1 | sees
    Four | post.txt | A1 | C1
    Five | post.txt | A1 | C1 | sees |
    | post.txt | A1 | C1 | sees
    Six | | A1 | C1 | sees
    Seven | lost.txt | A1 | C1 | sees
    Eight | ragged.txt | A1 | C1 | sees
    Nine | ragged.txt | A1 | B1 | sees
    Ten | post.txt | 1A | C1 | sees
    Eleven | post.txt | A1 | E1 | sees
    Twelve | post.txt | A1 | a1 | sees
    """
  five_fields = "expected five fields: name | map | first square | second square | ruling"
  with_rulebook(book.replace("\n", each("\n", "\r\n")), () => {
    messages: List<Text> = [
      "book.txt: line 3: B2 is a wall",
      "book.txt: line 5: unknown ruling 'seen', expected one of: visible, partly hidden, hidden, "
        + "sees, both see, only first sees, only second sees, neither sees",
      "book.txt: line 6: the name 'One' is repeated",
      "book.txt: line 8: the name 'Three' is repeated",
      "book.txt: line 9: {five_fields}",
      "book.txt: line 10: {five_fields}",
      "book.txt: line 11: the example has no name",
      "book.txt: line 12: the example has no map",
      "book.txt: line 13: ./lost.txt: no such file or folder",
      "book.txt: line 14: ragged.txt: line 2 has 2 squares, but line 1 has 3",
      "book.txt: line 15: ragged.txt: line 2 has 2 squares, but line 1 has 3",
      "book.txt: line 16: '1A' isn't the name of a square, such as C4",
      "book.txt: line 17: E1 is off the map, which ends at D3",
      "book.txt: line 18: both pieces are on A1",
    ]
    expect run_command("check book.txt {each("", "--summary", "--corrected")}")
      == refusal(messages.join("\n"))
  })
}

const carriage_return: Str =
  "the comment has a carriage return with text after it, which may hide an example"

test "a comment can't swallow the example after a carriage return" with scenarios {
  with_rulebook(
    "a | yard.txt | A1 | B1 | visible\n// note\rb | yard.txt | C4 | G5 | visible\n",
    () => {
      expect run_command("check book.txt --summary")
        == refusal("book.txt: line 2: {carriage_return}")
    },
  )
}

test "a comment may have blank space after a carriage return" with scenarios {
  with_rulebook("// note\r\r\nb | yard.txt | C4 | G5 | visible\r\n// last \r ", () => {
    expect run_command("check book.txt --summary")
      == CommandResult { exit_code: 3, stdout: totals("book.txt", 1, 1, 0) }
  })
}

test "a list with no examples is refused" with scenarios {
  with_rulebook(each("", "\u{feff}", "// Nothing yet\n\n"), () => {
    expect run_command("check book.txt") == refusal("book.txt: the list has no examples")
  })
}

test "an unreadable list is refused" with scenarios {
  with_rulebook(() => {
    write_file("latin.txt", concat(["Caf", [0xe9], " | post.txt | A1 | B1 | sees"]))
    expect run_command("check lost.txt") == refusal("lost.txt: no such file or folder")
    expect run_command("check maps") == refusal("maps: it's a folder")
    expect run_command("check latin.txt") == refusal("latin.txt: it isn't UTF-8 text")
  })
}

test "the report has the wrong examples and then the right ones, each in list order"
    with scenarios {
  book = """
    Page 3 | yard.txt | A1 | F1 | visible
    Page 4 | yard.txt | G5 | C4 | sees
    Page 5 | yard.txt | B1 | A3 | visible
    Page 6 | yard.txt | A1 | D2 | hidden
    Page 7 | yard.txt | A1 | B1 | hidden

    """
  with_rulebook(book, () => {
    expect run_command("check book.txt") == CommandResult {
      exit_code: 3,
      stdout: """
        # book.txt
        Examples: 5
        Need correcting: 4
        One-way under the new rule: 1

        ## Examples that need correcting

        Page 4 (yard.txt, G5 and C4): printed "sees", should be "hidden"
          The old rule agrees with the book.
          One-way under the old rule: G5 sees C4, but isn't seen back.
          From G5, C4 is hidden.
            top left: blocked by E4
            top right: blocked by E4
            bottom left: blocked by D5
            bottom right: blocked by D5
            old rule: sees, slipping between D5 and E4 (wrong)
          From C4, G5 is hidden.
            top left: blocked by E4
            top right: blocked by E4
            bottom left: blocked by D5
            bottom right: blocked where E4 and D5 touch
            old rule: can't see, stepping on E4 (agrees)

        Page 5 (yard.txt, B1 and A3): printed "visible", should be "partly hidden"
          The old rule agrees with the book.
          From B1, A3 is partly hidden.
            top left: clear
            top right: clear
            bottom left: clear
            bottom right: blocked by B3
            old rule: sees (agrees)
          From A3, B1 is visible.
            top left: clear
            top right: clear
            bottom left: clear
            bottom right: clear
            old rule: sees (agrees)

        Page 6 (yard.txt, A1 and D2): printed "hidden", should be "partly hidden"
          The old rule agrees with the book.
          One-way under the new rule: A1 sees D2, but isn't seen back.
          From A1, D2 is partly hidden.
            top left: clear
            top right: clear
            bottom left: blocked by C2
            bottom right: blocked by C2
            old rule: can't see, stepping on C2 (wrong)
          From D2, A1 is hidden.
            top left: blocked by C2
            top right: blocked by C2
            bottom left: blocked by C2
            bottom right: blocked by C2
            old rule: can't see, stepping on C2 (agrees)

        Page 7 (yard.txt, A1 and B1): printed "hidden", should be "visible"
          The old rule doesn't agree with the book either.
          From A1, B1 is visible.
            top left: clear
            top right: clear
            bottom left: clear
            bottom right: clear
            old rule: sees (agrees)
          From B1, A1 is visible.
            top left: clear
            top right: clear
            bottom left: clear
            bottom right: clear
            old rule: sees (agrees)

        ## Examples that are right

        Page 3 (yard.txt, A1 and F1): printed "visible", which is right
          From A1, F1 is visible.
            top left: clear
            top right: clear
            bottom left: clear
            bottom right: clear
            old rule: sees (agrees)
          From F1, A1 is visible.
            top left: clear
            top right: clear
            bottom left: clear
            bottom right: clear
            old rule: sees (agrees)

        """,
    }
  })
}

test "a ruling on both views is corrected to another on both" with scenarios {
  book = """
    Ambush | post.txt | A1 | D3 | only first sees
    Stand-off | post.txt | A1 | C2 | only first sees
    Peeking | post.txt | D3 | A1 | only first sees

    """
  with_rulebook(book, () => {
    expect run_command("check book.txt") == CommandResult {
      exit_code: 3,
      stdout: """
        # book.txt
        Examples: 3
        Need correcting: 2
        One-way under the new rule: 2

        ## Examples that need correcting

        Ambush (post.txt, A1 and D3): printed "only first sees", should be "only second sees"
          The old rule doesn't agree with the book either.
          One-way under the new rule: D3 sees A1, but isn't seen back.
          From A1, D3 is hidden.
            top left: blocked by B2
            top right: blocked by B2
            bottom left: blocked by B2
            bottom right: blocked by B2
            old rule: can't see, stepping on B2 (agrees)
          From D3, A1 is partly hidden.
            top left: blocked by B2
            top right: clear
            bottom left: blocked by B2
            bottom right: blocked by B2
            old rule: can't see, stepping on B2 (wrong)

        Stand-off (post.txt, A1 and C2): printed "only first sees", should be "both see"
          The old rule agrees with the book.
          One-way under the old rule: A1 sees C2, but isn't seen back.
          From A1, C2 is partly hidden.
            top left: clear
            top right: clear
            bottom left: blocked by B2
            bottom right: blocked by B2
            old rule: sees (agrees)
          From C2, A1 is partly hidden.
            top left: blocked by B2
            top right: clear
            bottom left: blocked by B2
            bottom right: blocked by B2
            old rule: can't see, stepping on B2 (wrong)

        ## Examples that are right

        Peeking (post.txt, D3 and A1): printed "only first sees", which is right
          One-way under the new rule: D3 sees A1, but isn't seen back.
          From D3, A1 is partly hidden.
            top left: blocked by B2
            top right: clear
            bottom left: blocked by B2
            bottom right: blocked by B2
            old rule: can't see, stepping on B2 (wrong)
          From A1, D3 is hidden.
            top left: blocked by B2
            top right: blocked by B2
            bottom left: blocked by B2
            bottom right: blocked by B2
            old rule: can't see, stepping on B2 (agrees)

        """,
    }
  })
}

test "spacing, case, comments, CR LF and a byte-order mark don't show in the report"
    with scenarios {
  with_rulebook(() => {
    write_file("rules/maps/the nook.txt", nook)
    write_file("rules/maps/post.txt", post)
    write_file(
      "rules/book.txt",
      "\u{feff}// Chapter 2\r\n\r\n#1|maps/the nook.txt|b1|c2|Neither Sees\r\n"
        + "  #2  |  maps/post.txt  |  b1  |  c2  |  SEES  \r\n",
    )
    expect run_command("check rules/book.txt") == CommandResult {
      stdout: """
        # rules/book.txt
        Examples: 2
        Need correcting: 0
        One-way under the new rule: 0

        ## Examples that are right

        #1 (maps/the nook.txt, B1 and C2): printed "neither sees", which is right
          From B1, C2 is hidden.
            top left: blocked where C1 and B2 touch
            top right: blocked by C1
            bottom left: blocked by B2
            bottom right: blocked where C1 and B2 touch
            old rule: sees, slipping between C1 and B2 (wrong)
          From C2, B1 is hidden.
            top left: blocked where B2 and C1 touch
            top right: blocked by C1
            bottom left: blocked by B2
            bottom right: blocked where B2 and C1 touch
            old rule: sees, slipping between B2 and C1 (wrong)

        #2 (maps/post.txt, B1 and C2): printed "sees", which is right
          From B1, C2 is partly hidden.
            top left: clear
            top right: clear
            bottom left: blocked by B2
            bottom right: clear
            old rule: sees (agrees)
          From C2, B1 is partly hidden.
            top left: clear
            top right: clear
            bottom left: blocked by B2
            bottom right: clear
            old rule: sees (agrees)

        """,
    }
  })
}

test "an example's name can't hide a line of the report on a terminal" with scenarios {
  with_rulebook("a\r\u{1b}[2Kb | post.txt | A1 | B1 | sees", () => {
    expect run_command("check book.txt").stdout.lines()[7]
      == "a\u{fffd}\u{fffd}[2Kb (post.txt, A1 and B1): printed \"sees\", which is right"
  })
}

test "the corrected list changes only the wrong rulings, and needs no correcting" with scenarios {
  mark = each("", "\u{feff}")
  book = "{mark}// visible | hidden\r\nvisible | post.txt | d2 | b1 |  Visible  \r\n\r\n"
    + "Two|post.txt|B1|D2|Visible\r\nThree | nook.txt | B1 | C2 | sees\r\n"
    + "Four | post.txt | A1 | D3 | neither sees"
  corrected = "{mark}// visible | hidden\r\nvisible | post.txt | d2 | b1 |  partly hidden  \r\n\r\n"
    + "Two|post.txt|B1|D2|Visible\r\nThree | nook.txt | B1 | C2 | hidden\r\n"
    + "Four | post.txt | A1 | D3 | only second sees"
  with_rulebook(book, () => {
    expect run_command("check book.txt --corrected")
      == CommandResult { exit_code: 3, stdout: corrected }
    write_file("book.txt", corrected)
    expect run_command("check book.txt --corrected") == CommandResult { stdout: corrected }
  })
}

test "--summary and --corrected don't go together" with scenarios {
  with_rulebook("a | post.txt | A1 | B1 | sees", () => {
    expect run_command("check book.txt --summary --corrected")
      == refusal("--summary can't be used with --corrected")
  })
}

const mixed_book: Str = """
  <Cover> & back | post.txt | A1 | C3 | visible
  Right | post.txt | A1 | B1 | visible
  Nook | nook.txt | B1 | C2 | sees
  """

test "the page has the totals and the wrong examples, whatever is printed" with scenarios {
  with_rulebook(mixed_book, () => {
    command = "check book.txt {each("", "--summary", "--corrected")}"
    expect run_command("{command} --draw page.html") == run_command(command)
    page = read_file("page.html") else panic("no page")
    expect page.contains("<h1>book.txt</h1><ul><li>Examples: 3</li><li>Need correcting: 2</li>")
    expect page.count("<svg") == 2 and not page.contains("Right")
    expect page.contains(">&lt;Cover&gt; &amp; back (post.txt, A1 and C3): printed ")
  })
}

test "a page on standard output is exact, and comes before the report" with scenarios {
  book = """
    Chapter 3, "Creeping past the well & the woodpile", the second picture | gap.txt | A1 | B2 | both see
    Page 9 | gap.txt | B2 | A1 | hidden

    """
  with_rulebook(book, () => {
    expect run_command("check book.txt --summary --draw /dev/stdout")
      == CommandResult { exit_code: 3, stdout: golden_page + totals("book.txt", 2, 1, 0) }
  })
}

test "there's a page even if every example is right" with scenarios {
  with_rulebook("a | post.txt | A1 | B1 | sees", () => {
    expect run_command("check book.txt --draw page.html").exit_code == 0
    expect read_file("page.html") is some(page)
      and page.contains("Need correcting: 0")
      and not page.contains("<svg")
  })
}

table Space | text: Str {
  nothing   | ""
  one       | " "
  several   | " \t "
}

table Filler | text: Str {
  nothing    | ""
  blank      | " \r\n"
  comment    | "// a | map0 | A1 | B1 | hidden\n"
}

// The choices that make one line of a generated list.
data Pick {
  is_second_map: Bool,
  first: u8,
  second: u8,
  ruling: u8,
  is_upper_case: Bool,
  before: Space,
  after: Space,
  has_cr: Bool,
  above: Filler,
}

type Picks = List<Pick> where it.size <= 12

// Returns none if the map has no room for two pieces.
fn Pick.example(self, name: Str, maps: [AnyMap]) -> ModelExample? {
  map = if @is_second_map { 1 } else { 0 }
  board = maps[map].board()
  var squares = board.open_squares()
  if squares.size < 2 { return none }
  a = squares.remove(@first % squares.size)
  b = squares[@second % squares.size]
  ModelExample { name, map: "map{map}", board, a, b, printed: model_book.rulings[@ruling % 8] }
}

fn Pick.in_case(self, text: Str) -> Text {
  if @is_upper_case { text.upper_ascii() } else { text.lower_ascii() }
}

fn Pick.line(self, example: ModelExample, ruling: Str) -> Text {
  fields: List<Text> = [
    example.name,
    example.map,
    @in_case("{example.a}"),
    @in_case("{example.b}"),
    ruling,
  ]
  spaced = fields.map(field => "{@before.text}{field}{@after.text}")
  "{@above.text}{spaced.join("|")}{if @has_cr { "\r" } else { "" }}"
}

// Each figure is the one that `pair` draws, but for its title and the room for that.
fn check_page(page: Str, examples: [ModelExample]) {
  parts = page.split_text("<svg").list()
  items = model_book.totals(examples).join("</li><li>")
  expect parts[0].ends_with("</style>\n<h1>book.txt</h1><ul><li>{items}</li></ul>\n")
  wrong = examples.filter(example => example.is_wrong())
  expect parts.size == 1 + wrong.size
  for at, example in wrong {
    expect run_command("pair {example.map} {example.a} {example.b} --draw pair.svg").exit_code == 0
    plain = read_figure(read_file("pair.svg") else panic("no figure"))
    shown = read_figure("<svg{parts[at + 1]}")
    expect shown.heading[0] == example.title() and shown.heading[1..] == plain.heading[1..]
    expect shown.panels == plain.panels and shown.legend == plain.legend
  }
}

test "any list is reported, drawn and corrected as the model says" (
  maps: [AnyMap; 2],
  picks: Picks,
  has_mark: Bool,
  has_last_line_end: Bool,
) with scenarios {
  var examples = List<ModelExample>(), lines = List<Text>(), true_lines = List<Text>()
  for at, pick in picks {
    example = pick.example("Page {at}", maps) else continue
    printed = pick.in_case(example.printed)
    lines.push(pick.line(example, printed))
    true_lines.push(
      pick.line(example, if example.is_wrong() { example.true_ruling() } else { printed })
    )
    examples.push(example)
  }

  if examples.is_empty() { return }
  start = if has_mark { "\u{feff}" } else { "" }
  end = if has_last_line_end { "\n" } else { "" }
  corrected = "{start}{true_lines.join("\n")}{end}"
  exit_code: u8 = if examples.any(example => example.is_wrong()) { 3 } else { 0 }
  with_rulebook("{start}{lines.join("\n")}{end}", () => {
    for at, map in maps { write_file("map{at}", map.board().rows().join("\n")) }
    expect run_command("check book.txt --draw page.html")
      == CommandResult { exit_code, stdout: model_book.report("book.txt", examples) }
    check_page(read_file("page.html") else panic("no page"), examples)
    expect run_command("check book.txt --corrected")
      == CommandResult { exit_code, stdout: corrected }
    write_file("book.txt", corrected)
    expect run_command("check book.txt --corrected") == CommandResult { stdout: corrected }
  })
}

// What an editor shows on one line, if it breaks lines at a carriage return too.
table Row  | text: Str {
  empty    | ""
  blank    | " \t"
  comment  | "// note"
  indented | "  // a | post.txt | A1 | B1 | hidden"
  example  | " | post.txt | A1 | B1 | hidden"
}

type Rows = List<Row> where it.size <= 4
type EditorLines = List<Rows> where it.size <= 4

// Each of `lines` is the rows between two line feeds.
test "every example that an editor shows is judged, or its line is refused" (
  lines: EditorLines,
  has_mark: Bool,
) with scenarios {
  var book = "{if has_mark { "\u{feff}" } else { "" }}", count = 0, messages = List<Text>()
  for at, rows in lines {
    book.add(
      rows.map(row => if row == :example { "{at}{row.text}" } else { "{row.text}" }).join("\r")
    )
    book.add("\n")
    number = "book.txt: line {at + 1}"
    match rows.filter(row => row is not :empty | :blank)[..] {
      [] | [:comment] | [:indented] => {}
      [:example] => count += 1
      [:comment, ..] | [:indented, ..] => messages.push("{number}: {carriage_return}")
      else => messages.push(number)
    }
  }

  with_rulebook("{book}last | post.txt | A1 | B1 | hidden", () => {
    result = run_command("check book.txt --summary")
    if messages.is_empty() {
      expect result
        == CommandResult { exit_code: 3, stdout: totals("book.txt", count + 1, count + 1, 0) }
    } else {
      expect result.exit_code == 2 and result.stdout == ""
      expect result.stderr.lines().size == messages.size
      for at, line in result.stderr.lines() { expect line.starts_with("sight: {messages[at]}") }
    }
  })
}
