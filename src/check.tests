// These run `sight check` by the real main, and the real Python function, on a simulated machine.
import server/scenarios { CommandResult, run_command, write_file }
import ./main

const post: Str = "....\n.#..\n....\n"
const nook: Str = "..#.\n.#..\n....\n"

fn with_book(book: Str, scene: fn()) {
  scenarios.run(
    main.main,
    autostart: false,
    files: [
      ("book.txt", book),
      ("post.txt", post),
      ("nook.txt", nook),
      ("ragged.txt", "...\n..\n"),
      ("rules/post.txt", nook),
      ("rules/maps/the nook.txt", nook),
      ("rules/maps/post.txt", post),
      ("/atlas/post.txt", post),
    ],
    scene,
  )
}

fn refusal(messages: [Text]) -> CommandResult {
  CommandResult { exit_code: 2, stderr: messages.map(message => "sight: {message}\n").join("") }
}

fn totals(list: Str, count: Int, wrong: Int, one_ways: Int) -> Text {
  "# {list}\nExamples: {count}\nNeed correcting: {wrong}\nOne-way under the new rule: {one_ways}\n"
}

test "the totals count every example, whichever way its sighting goes" with scenarios {
  book = """
    a | post.txt | A1 | D3 | hidden
    b | post.txt | D3 | A1 | partly hidden
    c | post.txt | B1 | D2 | partly hidden
    d | nook.txt | B1 | C2 | both see
    e | post.txt | B1 | C2 | both see
    """
  with_book(book, () => {
    expect run_command("check book.txt")
      == CommandResult { exit_code: 3, stdout: totals("book.txt", 5, 2, 2) }
  })
}

// B1 sees C2 past the post, and not in the nook.
test "a map's path starts from the list's folder, and may lead anywhere" with scenarios {
  with_book("", () => {
    write_file(
      "rules/book.txt",
      """
        beside | post.txt | B1 | C2 | hidden
        below | ./maps/post.txt | B1 | C2 | sees
        above | ../post.txt | B1 | C2 | sees
        absolute | /atlas/post.txt | B1 | C2 | sees
        beside again | post.txt | C2 | B1 | hidden
        """,
    )
    expect run_command("check rules/book.txt")
      == CommandResult { stdout: totals("rules/book.txt", 5, 0, 0) }
  })
}

test "every bad line is reported by its number, with its reason" with scenarios {
  book = """
    // Chapter 1
    One | post.txt | A1 | B1 | visible
    Two | post.txt | A1 | B2 | hidden

    Three | post.txt | A1 | C1 | seen
    One | post.txt | A1 | D1 | visible
    one | post.txt | A1 | D1 | hidden
    Three | post.txt | A1 | C1 | sees
    Four | post.txt | A1 | C1
    Five | post.txt | A1 | C1 | sees |
    | post.txt | A1 | C1 | sees
    Six | | A1 | C1 | sees
    Seven | lost.txt | A1 | C1 | sees
    Eight | ragged.txt | A1 | C1 | sees
    Nine | ragged.txt | A1 | B1 | sees
    Ten | post.txt | 1A | C1 | sees
    Eleven | post.txt | A1 | E1 | sees
    Twelve | post.txt | A1 | a1 | sees
    """
  five_fields = "expected five fields: name | map | first square | second square | ruling"
  with_book(book.replace("\n", each("\n", "\r\n")), () => {
    expect run_command("check book.txt") == refusal([
      "book.txt: line 3: B2 is a wall",
      "book.txt: line 5: unknown ruling 'seen', expected one of: visible, partly hidden, hidden, "
        + "sees, both see, only first sees, only second sees, neither sees",
      "book.txt: line 6: the name 'One' is repeated",
      "book.txt: line 8: the name 'Three' is repeated",
      "book.txt: line 9: {five_fields}",
      "book.txt: line 10: {five_fields}",
      "book.txt: line 11: the example has no name",
      "book.txt: line 12: the example has no map",
      "book.txt: line 13: ./lost.txt: no such file or folder",
      "book.txt: line 14: ragged.txt: line 2 has 2 squares, but line 1 has 3",
      "book.txt: line 15: ragged.txt: line 2 has 2 squares, but line 1 has 3",
      "book.txt: line 16: '1A' isn't the name of a square, such as C4",
      "book.txt: line 17: E1 is off the map, which ends at D3",
      "book.txt: line 18: both pieces are on A1",
    ])
  })
}

test "a list with no examples is refused" with scenarios {
  with_book(each("", "\u{feff}", "// Nothing yet\n\n"), () => {
    expect run_command("check book.txt") == refusal(["book.txt: the list has no examples"])
  })
}

test "an unreadable list is refused" with scenarios {
  with_book("", () => {
    write_file("latin.txt", concat(["Caf", [0xe9], " | post.txt | A1 | B1 | sees"]))
    expect run_command("check lost.txt") == refusal(["lost.txt: no such file or folder"])
    expect run_command("check rules") == refusal(["rules: it's a folder"])
    expect run_command("check latin.txt") == refusal(["latin.txt: it isn't UTF-8 text"])
  })
}
