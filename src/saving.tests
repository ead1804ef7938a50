// These test what --draw may replace, in every command, by the real main on a simulated machine.
import sim
import server/scenarios {
  CommandResult, main_host, read_file, read_file_bytes, run_command, write_file,
}
import ./old_rule { OldRule }
import ./samples { earlier_figure, earlier_page }
import ./scenes { refusal, with_rulebook }

const commands: List<Text> = [
  "pair yard.txt C4 G5",
  "pair yard.txt C4 G5 --first-only",
  "compare gap.txt",
  "check book.txt",
]

fn not_a_drawing(name: Str) -> CommandResult {
  refusal("the drawing would overwrite {name}, which isn't a drawing")
}

const hand_written_page: Str = """
  <!doctype html><meta charset="utf-8"><title>Hide and Seek</title>
  <h1>The rules</h1>

  """

const hand_made_logo: Str = """
  <svg xmlns="http://www.w3.org/2000/svg" width="40" height="40"><circle cx="20" cy="20" r="9"/></svg>

  """

test "the authors' own page, logo and other list aren't replaced" with scenarios {
  (command, name, contents) = each(
    ("check book.txt", "book.html", hand_written_page),
    ("pair yard.txt C4 G5", "logo.svg", hand_made_logo),
    ("check book.txt", "other.txt", "<b>Cover</b> | yard.txt | A1 | B1 | visible\n"),
  )
  with_rulebook(() => {
    write_file(name, contents)
    result = run_command("{command} --draw {name}")
    expect read_file(name) == contents
    expect result == not_a_drawing(name)
  })
}

table Handiwork | text: Str {
  page          | hand_written_page
  logo          | hand_made_logo
  list          | "<b>Cover</b> | yard.txt | A1 | B1 | visible\n"
  map           | "..#\n"
  prolog        | "<?xml version='1.0'?>"
  comment       | "<!-- ours -->"
  attribute     | " id='ours'"
  blank_line    | "\n"
  mark          | "\u{feff}"
}

// The authors' work may start out as a drawing does, and may have one pasted into it.
test "no command replaces a file that somebody else began" (
  is_like_page: Bool,
  place: u16,
  work: Handiwork,
  more: List<u8>,
  has_rest: Bool,
) with scenarios {
  drawing = if is_like_page { earlier_page } else { earlier_figure }
  (head, _) = drawing.cut_text(if is_like_page { "</style>" } else { "<text" })
  at = each(0, place % head.size)
  rest = if has_rest { drawing[at..] } else { "" }
  contents = concat([drawing[..at], work.text, rest, more])
  with_rulebook(() => {
    write_file("ours", contents)
    for command in commands {
      expect run_command("{command} --draw ours") == not_a_drawing("ours")
      expect read_file_bytes("ours") == contents
    }
  })
}

test "every command replaces any drawing, old or new, and an empty file" with scenarios {
  with_rulebook(() => {
    var replaceable: List<Text> = ["", earlier_figure, earlier_page]
    for at, command in commands {
      _ = run_command("{command} --draw drawing{at}")
      replaceable.push(read_file("drawing{at}") else panic("no drawing"))
    }

    for at, command in commands {
      for contents in replaceable {
        write_file("out", contents)
        expect run_command("{command} --draw out") == run_command(command)
        expect read_file("out") == read_file("drawing{at}")
      }
    }
  })
}

fn file_names() -> List<Text> { main_host().edit_disk(disk => disk.files.keys()).sorted() }

type Outcome = refused | lost | saved_after

// The authors save their work just before each of the command's file operations in turn. The
// courtyard's page is long enough to be written in several pieces.
test "work that's saved during a run is only lost in the moment that the README gives"
    with scenarios {
  command = each(commands + ["compare yard.txt --summary"])
  earlier: Str? = each(none, "", earlier_figure)
  with_rulebook(() => {
    usual = run_command(command)
    var outcomes = List<Outcome>()
    for operation in 1..100 {
      name = "out{operation}"
      expected_names = (file_names() + [name]).sorted()
      if earlier is some(contents) { write_file(name, contents) }
      (result, saved) = sim.pause_at_file_operation(
        operation,
        1m,
        () => run_command("{command} --draw {name}"),
        _ => write_file(name, hand_written_page),
      )

      expect file_names() == expected_names
      if saved is none { break }
      is_kept = read_file(name) == hand_written_page
      expect result == usual or (result == not_a_drawing(name) and is_kept)
      outcomes.push(if result != usual { :refused } else if is_kept { :saved_after } else { :lost })
    }

    // That moment is the last write, the sync and the rename. If the last look found a file,
    // closing that comes first.
    expect outcomes.count(outcome => outcome == :lost) <= if earlier is none { 3 } else { 4 }
    outcomes.dedup()
    expect outcomes == [:refused, :lost, :saved_after]
  })
}

test "a mistyped folder is reported before the work starts" with scenarios {
  with_rulebook(() => {
    expect run_command("compare yard.txt --summary --draw nodir/x.html") == CommandResult {
      exit_code: 1,
      stderr: "sight: couldn't write \"nodir/x.html\": no such file or folder\n",
    }

    expect OldRule.judge.calls.size == 0
  })
}

const invalid: Str = "the path or the operation is invalid"

// Names that no drawing can be saved under, and why.
table Unusable      | path: Str         | reason: Str {
  in_missing_folder | "nodir/x.html"    | "no such file or folder"
  far_down          | "maps/a/b/x.html" | "no such file or folder"
  back_out          | "nodir/../x.html" | "no such file or folder"
  in_file           | "gap.txt/x.html"  | "it isn't a folder"
  folder            | "maps"            | "it's a folder"
  folder_with_slash | "maps/"           | invalid
  missing_folder    | "nodir/"          | invalid
  this_folder       | "."               | invalid
}

test "no command starts work that it has nowhere to draw, or creates anything" with scenarios {
  with_rulebook(() => {
    names = file_names()
    for command in commands {
      for name in Unusable.all {
        expect run_command("{command} --draw {name.path}") == CommandResult {
          exit_code: 1,
          stderr: "sight: couldn't write \"{name.path}\": {name.reason}\n",
        }
      }
    }

    expect OldRule.judge.calls.size == 0
    expect file_names() == names and not main_host().edit_disk(disk => disk.is_folder("nodir"))
  })
}

test "bad input is refused as usual, even if there's nowhere to draw" with scenarios {
  with_rulebook(() => {
    for mistake in [
      "pair lost.txt C4 G5",
      "pair yard.txt C4 C2",
      "pair yard.txt C4 C4 --first-only",
      "compare yard.txt book.txt",
      "check gap.txt",
      "check book.txt --summary --corrected",
    ] {
      usual = run_command(mistake)
      expect usual.exit_code == 2
      for name in Unusable.all { expect run_command("{mistake} --draw {name.path}") == usual }
    }
  })
}
