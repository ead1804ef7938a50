// These test what becomes of --draw's file, in every command. What a drawing shows is tested with
// its command, and the scripts in test/ try real links, pipes and streams.
import sim
import server/scenarios {
  CommandResult, main_host, read_file, read_file_bytes, run_command, write_file,
}
import ./old_rule { OldRule }
import ./samples { AnyMap, earlier_figure, earlier_page }
import ./scenes { refusal, with_rulebook }

const commands: List<Text> = [
  "pair yard.txt C4 G5",
  "pair yard.txt C4 G5 --first-only",
  "compare gap.txt",
  "check book.txt",
]

fn not_a_drawing(name: Str) -> CommandResult {
  refusal("the drawing would overwrite {name}, which isn't a drawing")
}

fn file_names() -> List<Text> { main_host().edit_disk(disk => disk.files.keys()).sorted() }

test "every command replaces any drawing, old or new, and an empty file" with scenarios {
  // The second list needs no correcting, so its page has no figures.
  with_rulebook("Page 4 | yard.txt | C4 | G5 | {each("visible", "hidden")}", () => {
    var replaceable: List<Text> = ["", earlier_figure, earlier_page]
    for at, command in commands {
      expect run_command("{command} --draw drawing{at}") == run_command(command)
      replaceable.push(read_file("drawing{at}") else panic("no drawing"))
    }

    for at, command in commands {
      for contents in replaceable {
        write_file("out", contents)
        expect run_command("{command} --draw out") == run_command(command)
        expect read_file("out") == read_file("drawing{at}")
      }
    }
  })
}

test "no command replaces a map or a list that it reads, under any name" with scenarios {
  (command, name, title) = each(
    ("pair gap.txt A1 B2", "./gap.txt", "the map gap.txt"),
    ("compare gap.txt pillar.txt ledge.txt", "gap.txt", "the map gap.txt"),
    ("compare gap.txt pillar.txt ledge.txt", "pillar.txt", "the map pillar.txt"),
    ("compare gap.txt pillar.txt ledge.txt", "ledge.txt", "the map ledge.txt"),
    ("check book.txt", "book.txt", "the list book.txt"),
    ("check book.txt", "maps/../book.txt", "the list book.txt"),
    ("check book.txt", "nook.txt", "the map nook.txt"),
  )
  with_rulebook("<Cover> | post.txt | A1 | C3 | visible\nNook | nook.txt | B1 | C2 | sees", () => {
    before = read_file(name)
    expect run_command("{command} --draw {name}") == refusal("the drawing would overwrite {title}")
    expect read_file(name) == before
  })
}

// The first is what the shell makes of `compare --draw maps/*`, with the page's name left out.
test "a map that isn't being read isn't replaced either" with scenarios {
  command = each("compare --draw gap.txt ledge.txt pillar.txt", "check book.txt --draw gap.txt")
  with_rulebook(() => {
    expect run_command(command) == not_a_drawing("gap.txt")
    expect read_file("gap.txt") == ".#\n#.\n"
  })
}

// `slip` may be nothing, or may spoil the map, which is still somebody's work.
test "no drawing replaces any map, even one with a mistake in it" (
  map: AnyMap,
  slip: List<u8>,
  place: u8,
) with scenarios {
  rows = map.board().rows().join("\n")
  at = 1 + place % rows.size
  contents = concat([each("", "\u{feff}", "\n", " "), rows.bytes[..at], slip, rows.bytes[at..]])
  with_rulebook(() => {
    write_file("other", contents)
    for command in commands {
      result = run_command("{command} --draw other")
      expect read_file_bytes("other") == contents
      expect result == not_a_drawing("other")
    }
  })
}

const hand_written_page: Str = """
  <!doctype html><meta charset="utf-8"><title>Hide and Seek</title>
  <h1>The rules</h1>

  """

const hand_made_logo: Str = """
  <svg xmlns="http://www.w3.org/2000/svg" width="40" height="40"><circle cx="20" cy="20" r="9"/></svg>

  """

test "the authors' own page, logo and other list aren't replaced" with scenarios {
  (command, name, contents) = each(
    ("check book.txt", "book.html", hand_written_page),
    ("pair yard.txt C4 G5", "logo.svg", hand_made_logo),
    ("check book.txt", "other.txt", "<b>Cover</b> | yard.txt | A1 | B1 | visible\n"),
  )
  with_rulebook(() => {
    write_file(name, contents)
    result = run_command("{command} --draw {name}")
    expect read_file(name) == contents
    expect result == not_a_drawing(name)
  })
}

table Handiwork | text: Str {
  page          | hand_written_page
  logo          | hand_made_logo
  list          | "<b>Cover</b> | yard.txt | A1 | B1 | visible\n"
  map           | "..#\n"
  prolog        | "<?xml version='1.0'?>"
  comment       | "<!-- ours -->"
  attribute     | " id='ours'"
  blank_line    | "\n"
  mark          | "\u{feff}"
}

// The authors' work may start out as a drawing does, and may have one pasted into it.
test "no command replaces a file that somebody else began" (
  is_like_page: Bool,
  place: u16,
  work: Handiwork,
  more: List<u8>,
  has_rest: Bool,
) with scenarios {
  drawing = if is_like_page { earlier_page } else { earlier_figure }
  (head, _) = drawing.cut_text(if is_like_page { "</style>" } else { "<text" })
  at = each(0, place % head.size)
  rest = if has_rest { drawing[at..] } else { "" }
  contents = concat([drawing[..at], work.text, rest, more])
  with_rulebook(() => {
    write_file("ours", contents)
    for command in commands {
      expect run_command("{command} --draw ours") == not_a_drawing("ours")
      expect read_file_bytes("ours") == contents
    }
  })
}

type Outcome = refused | lost | saved_after

// The authors save their work just before each of the command's file operations in turn. The
// courtyard's page is long enough to be written in several pieces.
test "work that's saved during a run is only lost in the moment that the README gives"
    with scenarios {
  command = each(commands + ["compare yard.txt --summary"])
  earlier: Str? = each(none, "", earlier_figure)
  with_rulebook(() => {
    usual = run_command(command)
    var outcomes = List<Outcome>()
    for operation in 1..100 {
      name = "out{operation}"
      expected_names = (file_names() + [name]).sorted()
      if earlier is some(contents) { write_file(name, contents) }
      (result, saved) = sim.pause_at_file_operation(
        operation,
        1m,
        () => run_command("{command} --draw {name}"),
        _ => write_file(name, hand_written_page),
      )

      expect file_names() == expected_names
      if saved is none { break }
      is_kept = read_file(name) == hand_written_page
      expect result == usual or (result == not_a_drawing(name) and is_kept)
      outcomes.push(if result != usual { :refused } else if is_kept { :saved_after } else { :lost })
    }

    // That moment is the last write, the sync and the rename. If the last look found a file,
    // closing that comes first.
    expect outcomes.count(outcome => outcome == :lost) <= if earlier is none { 3 } else { 4 }
    outcomes.dedup()
    expect outcomes == [:refused, :lost, :saved_after]
  })
}

test "a full disk is reported, and leaves the earlier drawing" with scenarios {
  with_rulebook(() => {
    write_file("drawing", earlier_figure)
    main_host().edit_disk(disk => { disk.free_bytes = 1000 })
    expect run_command("{each(commands)} --draw drawing") == CommandResult {
      exit_code: 1,
      stderr: "sight: couldn't write \"drawing\": the disk is full\n",
    }

    expect read_file("drawing") == earlier_figure
  })
}

test "a mistyped folder is reported before the work starts" with scenarios {
  with_rulebook(() => {
    expect run_command("compare yard.txt --summary --draw nodir/x.html") == CommandResult {
      exit_code: 1,
      stderr: "sight: couldn't write \"nodir/x.html\": no such file or folder\n",
    }

    expect OldRule.judge.calls.size == 0
  })
}

const invalid: Str = "the path or the operation is invalid"

// Names that no drawing can be saved under, and why.
table Unusable      | path: Str         | reason: Str {
  in_missing_folder | "nodir/x.html"    | "no such file or folder"
  far_down          | "maps/a/b/x.html" | "no such file or folder"
  back_out          | "nodir/../x.html" | "no such file or folder"
  in_file           | "gap.txt/x.html"  | "it isn't a folder"
  folder            | "maps"            | "it's a folder"
  folder_with_slash | "maps/"           | invalid
  missing_folder    | "nodir/"          | invalid
  this_folder       | "."               | invalid
}

test "no command starts work that it has nowhere to draw, or creates anything" with scenarios {
  with_rulebook(() => {
    names = file_names()
    for command in commands {
      for name in Unusable.all {
        expect run_command("{command} --draw {name.path}") == CommandResult {
          exit_code: 1,
          stderr: "sight: couldn't write \"{name.path}\": {name.reason}\n",
        }
      }
    }

    expect OldRule.judge.calls.size == 0
    expect file_names() == names and not main_host().edit_disk(disk => disk.is_folder("nodir"))
  })
}

// The list's first line is good, and so is the first map that's compared.
const bad_book: Str = "Page 4 | yard.txt | C4 | G5 | visible\nLast | post.txt | A1 | B2 | sees"

const five_fields: Str = "expected five fields: name | map | first square | second square | ruling"

const mistakes: List<(Text, Text)> = [
  ("pair lost.txt C4 G5", "lost.txt: no such file or folder"),
  ("pair yard.txt C4 C2", "C2 is a wall"),
  ("pair yard.txt C4 C4 --first-only", "both pieces are on C4"),
  ("compare gap.txt empty.txt", "empty.txt: the map has no squares"),
  ("compare gap.txt ragged.txt", "ragged.txt: line 2 has 2 squares, but line 1 has 3"),
  ("compare yard.txt book.txt", "book.txt: line 1 has 'P', but a square is '#' or '.'"),
  ("check book.txt", "book.txt: line 2: B2 is a wall"),
  ("check gap.txt", "gap.txt: line 1: {five_fields}\ngap.txt: line 2: {five_fields}"),
  ("check book.txt --summary --corrected", "--summary can't be used with --corrected"),
]

test "bad input creates no drawing, and leaves an earlier one" with scenarios {
  with_rulebook(bad_book, () => {
    write_file("earlier", earlier_page)
    names = file_names()
    for (command, message) in mistakes {
      expect run_command("{command} --draw new") == refusal(message)
      expect run_command("{command} --draw earlier") == refusal(message)
      expect file_names() == names and read_file("earlier") == earlier_page
    }
  })
}

test "bad input is refused as usual, even if there's nowhere to draw" with scenarios {
  with_rulebook(bad_book, () => {
    for (command, message) in mistakes {
      expect run_command(command) == refusal(message)
      for name in Unusable.all {
        expect run_command("{command} --draw {name.path}") == refusal(message)
      }
    }
  })
}

test "pair names a file that it mustn't replace ahead of a bad square" with scenarios {
  with_rulebook(() => {
    expect run_command("pair yard.txt C4 C2 --draw gap.txt") == not_a_drawing("gap.txt")
  })
}
