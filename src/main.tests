// These run `sight pair` and `sight compare` on a simulated machine.
import server/scenarios { CommandResult, read_file, run_command, write_file }
import ./board { Board }
import ./figure_reader { read_figure }
import ./model_report
import ./samples { SmallMap }
import ./scenes { printed_by, refusal, with_rulebook }

const golden_figure: Str = embed "../test/golden/first_view.svg"

test "a pair's rulings list each line, and what the old rule said" with scenarios {
  with_rulebook(() => {
    expect run_command("pair gap.txt a1 B2") == CommandResult {
      stdout: """
        A1 and B2: needs correcting
          From A1, B2 is hidden.
            top left: blocked where B1 and A2 touch
            top right: blocked by B1
            bottom left: blocked by A2
            bottom right: blocked where B1 and A2 touch
            old rule: sees, slipping between B1 and A2 (wrong)
          From B2, A1 is hidden.
            top left: blocked where A2 and B1 touch
            top right: blocked by B1
            bottom left: blocked by A2
            bottom right: blocked where A2 and B1 touch
            old rule: sees, slipping between A2 and B1 (wrong)

        """,
    }
  })
}

test "a one-way sighting is named, with the rule that it's under" with scenarios {
  with_rulebook(() => {
    expect run_command("pair pillar.txt A1 C2").stdout.lines()[..3] == [
      "A1 and C2: needs correcting",
      "  One-way under the old rule: C2 sees A1, but isn't seen back.",
      "  From A1, C2 is partly hidden.",
    ]
    expect run_command("pair pillar.txt A1 E2").stdout.lines()[..3] == [
      "A1 and E2: needs correcting",
      "  One-way under the new rule: E2 sees A1, but isn't seen back.",
      "  From A1, E2 is hidden.",
    ]
    expect run_command("pair pillar.txt A2 E2").stdout.lines()[..2]
      == ["A2 and E2: the old rulings stand", "  From A2, E2 is visible."]
  })
}

test "a sighting that's one-way under both rules is printed and drawn with both notes"
    with scenarios {
  with_rulebook(() => {
    text = printed_by("pair ledge.txt A1 E3 --draw both.svg")
    expect text == """
      A1 and E3: the old rulings stand
        One-way under the old rule: A1 sees E3, but isn't seen back.
        One-way under the new rule: A1 sees E3, but isn't seen back.
        From A1, E3 is partly hidden.
          top left: clear
          top right: clear
          bottom left: blocked by D3
          bottom right: blocked by D3
          old rule: sees (agrees)
        From E3, A1 is hidden.
          top left: blocked by D3
          top right: blocked by D3
          bottom left: blocked by D3
          bottom right: blocked by D3
          old rule: can't see, stepping on D3 (agrees)

      """
    shown = read_figure(read_file("both.svg") else panic("no figure"))
    expect shown.heading + shown.panels.flat_map(panel => panel.caption)
      == text.lines().map(line => "{line.trim()}")
  })
}

test "a column after Z has two letters, in either case" with scenarios {
  with_rulebook(() => {
    open = ".".repeat(26)
    write_file("wide.txt", "{open}#.\n{open}..\n{open}#.\n")
    expect printed_by("pair wide.txt z1 ab3") == """
      Z1 and AB3: the old rulings stand
        From Z1, AB3 is partly hidden.
          top left: clear
          top right: blocked by AA1
          bottom left: blocked by AA3
          bottom right: clear
          old rule: sees (agrees)
        From AB3, Z1 is partly hidden.
          top left: clear
          top right: blocked by AA1
          bottom left: blocked by AA3
          bottom right: clear
          old rule: sees (agrees)

      """
  })
}

test "--first-only prints a title and the first piece's view" with scenarios {
  with_rulebook(() => {
    expect printed_by("pair yard.txt A1 B1 --first-only") == """
      A1 looking at B1: the old ruling stands
        From A1, B1 is visible.
          top left: clear
          top right: clear
          bottom left: clear
          bottom right: clear
          old rule: sees (agrees)

      """
    expect printed_by("pair yard.txt B2 C3 --first-only") == """
      B2 looking at C3: needs correcting
        From B2, C3 is hidden.
          top left: blocked where C2 and B3 touch
          top right: blocked by C2
          bottom left: blocked by B3
          bottom right: blocked where C2 and B3 touch
          old rule: sees, slipping between C2 and B3 (wrong)

      """
    expect printed_by("pair yard.txt C1 A2 --first-only --draw one.svg") == """
      C1 looking at A2: the old ruling stands
        From C1, A2 is visible.
          top left: clear
          top right: clear
          bottom left: clear
          bottom right: clear
          old rule: sees (agrees)

      """
    expect printed_by("pair yard.txt a2 c1 --draw one.svg --first-only") == """
      A2 looking at C1: the old ruling stands
        From A2, C1 is partly hidden.
          top left: clear
          top right: clear
          bottom left: clear
          bottom right: blocked by C2
          old rule: sees (agrees)

      """
    expect printed_by("pair yard.txt B1 A6 --first-only") == """
      B1 looking at A6: needs correcting
        From B1, A6 is partly hidden.
          top left: clear
          top right: blocked by B3
          bottom left: blocked by B3
          bottom right: blocked by B3
          old rule: can't see, stepping on B3 (wrong)

      """
    expect printed_by("pair yard.txt D3 A3 --first-only") == """
      D3 looking at A3: the old ruling stands
        From D3, A3 is hidden.
          top left: blocked by B3
          top right: blocked by B3
          bottom left: blocked by B3
          bottom right: blocked by B3
          old rule: can't see, stepping on B3 (agrees)

      """
  })
}

test "--first-only still names a one-way sighting, and its title goes by one view" with scenarios {
  with_rulebook(() => {
    expect printed_by("pair yard.txt C4 G5 --first-only").lines()[..3] == [
      "C4 looking at G5: the old ruling stands",
      "  One-way under the old rule: G5 sees C4, but isn't seen back.",
      "  From C4, G5 is hidden.",
    ]
    expect printed_by("pair pillar.txt A1 E2 --first-only").lines()[1]
      == "  One-way under the new rule: E2 sees A1, but isn't seen back."
    expect printed_by("pair yard.txt G5 C4 --first-only").lines()[0]
      == "G5 looking at C4: needs correcting"
  })
}

test "a pair's figure is saved, and changes nothing that's printed" with scenarios {
  with_rulebook(() => {
    expect run_command("pair gap.txt A1 B2 --draw gap.svg") == run_command("pair gap.txt A1 B2")
    expect read_file("gap.svg") is some(svg) and svg.contains("From B2, A1 is hidden.")
  })
}

test "--first-only draws what it prints, with the panel that's drawn without it" with scenarios {
  with_rulebook(() => {
    pair = "pair yard.txt {each("a2 c1", "C4 G5", "G1 A4")}"
    options = each("--first-only --draw one.svg", "--draw one.svg --first-only")
    text = printed_by("{pair} {options}")
    expect text == printed_by("{pair} --first-only")
    _ = printed_by("{pair} --draw both.svg")
    one = read_figure(read_file("one.svg") else panic("no figure"))
    both = read_figure(read_file("both.svg") else panic("no figure"))
    expect one.panels == [both.panels[0]]
    expect (one.heading + one.panels[0].caption).join("\n")
      == text.lines().map(line => line.trim()).join("\n")
  })
}

test "a figure on standard output is exact, and comes before the text" with scenarios {
  with_rulebook(() => {
    expect printed_by("pair pillar.txt A1 C2 --first-only --draw /dev/stdout")
      == golden_figure + """
        A1 looking at C2: needs correcting
          One-way under the old rule: C2 sees A1, but isn't seen back.
          From A1, C2 is partly hidden.
            top left: blocked by B1
            top right: blocked by B1
            bottom left: clear
            bottom right: blocked by B1
            old rule: can't see, stepping on B1 (wrong)

        """
  })
}

test "--first-only changes no refusal" with scenarios {
  with_rulebook(() => {
    expect run_command("pair yard.txt A1 C2 --first-only") == refusal("C2 is a wall")
    for mistake in [
      "lost A1 B1",
      "ragged.txt A1 B1",
      "gap.txt A1 2B",
      "gap.txt A1 C1",
      "gap.txt A1 a1",
      "gap.txt A1 B2 --draw gap.txt",
      "gap.txt A1 B2 --draw lost/gap.svg",
    ] {
      result = run_command("pair {mistake} --first-only")
      expect result.exit_code != 0 and result == run_command("pair {mistake}")
    }
  })
}

test "pair's help for --draw is true with --first-only too" with scenarios {
  with_rulebook(() => {
    expect printed_by("pair --help").contains("save a drawing of each view that's printed, as SVG")
  })
}

test "only pair takes --first-only" with scenarios {
  with_rulebook(() => {
    expect printed_by("pair --help").contains("--first-only")
    expect run_command("{each("compare", "check")} yard.txt --first-only")
      == refusal("unknown option --first-only (see --help)")
  })
}

test "a bad map or square is refused" with scenarios {
  with_rulebook(() => {
    expect run_command("pair lost A1 B1") == refusal("lost: no such file or folder")
    expect run_command("pair empty.txt A1 B1") == refusal("empty.txt: the map has no squares")
    expect run_command("pair ragged.txt A1 B1")
      == refusal("ragged.txt: line 2 has 2 squares, but line 1 has 3")
    expect run_command("pair lettered.txt A1 B1")
      == refusal("lettered.txt: line 1 has 'x', but a square is '#' or '.'")
    expect run_command("pair gap.txt A1 2B")
      == refusal("'2B' isn't the name of a square, such as C4")
    expect run_command("pair gap.txt A1 C1") == refusal("C1 is off the map, which ends at B2")
    expect run_command("pair gap.txt A3 A1") == refusal("A3 is off the map, which ends at B2")
    expect run_command("pair gap.txt A1 B1") == refusal("B1 is a wall")
    expect run_command("pair gap.txt A1 a1") == refusal("both pieces are on A1")
  })
}

test "each map gets its own totals" with scenarios {
  with_rulebook(() => {
    expect run_command("compare gap.txt pillar.txt --summary") == CommandResult {
      stdout: """
        # gap.txt
        Pairs of open squares: 1
        Need correcting: 1
        One-way under the old rule: 0
        One-way under the new rule: 0

        # pillar.txt
        Pairs of open squares: 36
        Need correcting: 4
        One-way under the old rule: 2
        One-way under the new rule: 2

        """,
    }
  })
}

test "a map may have blank space around it, or no pairs" with scenarios {
  with_rulebook(() => {
    write_file("gap.txt", "\u{feff}.# \r\n#.\r\n\r\n")
    write_file("cell.txt", "#.#")
    expect printed_by("compare ledge.txt gap.txt cell.txt --summary") == """
      # ledge.txt
      Pairs of open squares: 55
      Need correcting: 3
      One-way under the old rule: 3
      One-way under the new rule: 2

      # gap.txt
      Pairs of open squares: 1
      Need correcting: 1
      One-way under the old rule: 0
      One-way under the new rule: 0

      # cell.txt
      Pairs of open squares: 0
      Need correcting: 0
      One-way under the old rule: 0
      One-way under the new rule: 0

      """
  })
}

test "a comparison lists the old one-way sightings, and then the other corrections" with scenarios {
  with_rulebook(() => {
    expect printed_by("compare pillar.txt") == """
      # pillar.txt
      Pairs of open squares: 36
      Need correcting: 4
      One-way under the old rule: 2
      One-way under the new rule: 2

      ## Where the old ruling depended on which piece was looking

      A1 and C2: needs correcting
        One-way under the old rule: C2 sees A1, but isn't seen back.
        From A1, C2 is partly hidden.
          top left: blocked by B1
          top right: blocked by B1
          bottom left: clear
          bottom right: blocked by B1
          old rule: can't see, stepping on B1 (wrong)
        From C2, A1 is partly hidden.
          top left: blocked by B1
          top right: blocked by B1
          bottom left: clear
          bottom right: clear
          old rule: sees (agrees)

      C1 and A2: needs correcting
        One-way under the old rule: A2 sees C1, but isn't seen back.
        From C1, A2 is partly hidden.
          top left: blocked by B1
          top right: blocked by B1
          bottom left: blocked by B1
          bottom right: clear
          old rule: can't see, stepping on B1 (wrong)
        From A2, C1 is partly hidden.
          top left: blocked by B1
          top right: blocked by B1
          bottom left: clear
          bottom right: clear
          old rule: sees (agrees)

      ## Other pairs that need correcting

      A1 and D2: needs correcting
        One-way under the new rule: D2 sees A1, but isn't seen back.
        From A1, D2 is hidden.
          top left: blocked by B1
          top right: blocked by B1
          bottom left: blocked by B1
          bottom right: blocked by B1
          old rule: can't see, stepping on B1 (agrees)
        From D2, A1 is partly hidden.
          top left: blocked by B1
          top right: blocked by B1
          bottom left: clear
          bottom right: clear
          old rule: can't see, stepping on B1 (wrong)

      A1 and E2: needs correcting
        One-way under the new rule: E2 sees A1, but isn't seen back.
        From A1, E2 is hidden.
          top left: blocked by B1
          top right: blocked by B1
          bottom left: blocked by B1
          bottom right: blocked by B1
          old rule: can't see, stepping on B1 (agrees)
        From E2, A1 is partly hidden.
          top left: blocked by B1
          top right: blocked by B1
          bottom left: clear
          bottom right: clear
          old rule: can't see, stepping on B1 (wrong)

      """
  })
}

test "a comparison gives the whole ruling on each pair that it found" with scenarios {
  with_rulebook(() => {
    expect run_command("compare pillar.txt").stdout
      == [
        run_command("compare pillar.txt --summary").stdout,
        "## Where the old ruling depended on which piece was looking\n",
        run_command("pair pillar.txt A1 C2").stdout,
        run_command("pair pillar.txt C1 A2").stdout,
        "## Other pairs that need correcting\n",
        run_command("pair pillar.txt A1 D2").stdout,
        run_command("pair pillar.txt A1 E2").stdout,
      ].join("\n")
  })
}

test "one bad map stops the comparison before it prints anything" with scenarios {
  with_rulebook(() => {
    expect run_command("compare gap.txt empty.txt") == refusal("empty.txt: the map has no squares")
    expect run_command("compare").exit_code == 2
  })
}

test "the page draws each pair that needs correcting" with scenarios {
  with_rulebook(() => {
    expect run_command("compare gap.txt pillar.txt --draw page.html")
      == run_command("compare gap.txt pillar.txt")
    page = read_file("page.html") else panic("no page")
    expect page.count("<svg") == 5 and page.count("<h1>") == 2 and page.count("<h2>") == 3
    for pair in ["A1 and B2", "A1 and C2", "C1 and A2", "A1 and D2", "A1 and E2"] {
      expect page.count("{pair}: needs correcting") == 1
    }
  })
}

test "--summary shortens the report, and not the page" with scenarios {
  with_rulebook(() => {
    expect run_command("compare gap.txt pillar.txt --draw whole.html").exit_code == 0
    expect run_command("compare gap.txt pillar.txt --summary --draw page.html")
      == run_command("compare gap.txt pillar.txt --summary")
    expect read_file("page.html") is some(page) and read_file("whole.html") == page
  })
}

test "an old one-way sighting that still stands is reported, and isn't drawn" with scenarios {
  with_rulebook(() => {
    expect run_command("compare ledge.txt --draw page.html").stdout.contains("""
      A1 and E3: the old rulings stand
        One-way under the old rule: A1 sees E3, but isn't seen back.
        One-way under the new rule: A1 sees E3, but isn't seen back.
      """)
    page = read_file("page.html") else panic("no page")
    expect page.count("<svg") == 3 and not page.contains("A1 and E3")
  })
}

// What the page should have for the map in the file `name`. Its figures are the ones that `pair`
// draws when it's given that map alone.
fn page_part(name: Str, board: Board) -> Text {
  found = model_report.findings(board)
  var part = "\n<h1>{name}</h1><ul><li>{found.totals.join("</li><li>")}</li></ul>\n"
  for (title, pairs) in found.sections() {
    corrections = pairs.filter(((a, b)) => model_report.needs_correcting(board, a, b))
    if not corrections.is_empty() { part.add("<h2>{title}</h2>\n") }
    for (a, b) in corrections {
      expect run_command("pair {name} {a} {b} --draw pair.svg")
        == CommandResult { stdout: model_report.pair(board, a, b) }
      part.add(read_file("pair.svg") else panic("no figure"))
    }
  }

  part
}

fn check_comparison(boards: [Board]) {
  with_rulebook(() => {
    var names = List<Text>(), reports = List<Text>(), parts = ""
    for at, board in boards {
      name = "map{at}"
      write_file(name, board.rows().join("\n"))
      names.push(name)
      reports.push(model_report.comparison(name, board))
      parts.add(page_part(name, board))
    }

    expect run_command("compare {names.join(" ")} --draw page.html")
      == CommandResult { stdout: reports.join("\n") }
    page = read_file("page.html") else panic("no page")
    expect page.cut_text("</style>").1 == parts
  })
}

// The last two have pairs under both headings, and the same size, but no wall in common.
test "each map's pairs are explained and drawn on its own walls" with scenarios {
  maps = ["..\n..", ".#...\n.....\n.....", ".....\n#....\n##.#."]
  check_comparison(maps.map(map => Board.parse(map)))
}

test "a comparison prints and draws just what the model finds" (first: SmallMap, second: SmallMap)
    with scenarios {
  check_comparison([first.board(), second.board()])
}
