// These test what --draw may replace, in every command, by the real main on a simulated machine.
import server/scenarios { CommandResult, read_file, run_command, write_file }
import ./main
import ./samples { courtyard }

fn with_rulebook(scene: fn()) {
  scenarios.run(
    main.main,
    autostart: false,
    files: [
      ("yard.txt", courtyard),
      ("gap.txt", ".#\n#.\n"),
      ("book.txt", "Page 4 | yard.txt | C4 | G5 | visible\n"),
    ],
    scene,
  )
}

fn not_a_drawing(name: Str) -> CommandResult {
  CommandResult {
    exit_code: 2,
    stderr: "sight: the drawing would overwrite {name}, which isn't a drawing\n",
  }
}

const hand_written_page: Str = """
  <!doctype html><meta charset="utf-8"><title>Hide and Seek</title>
  <h1>The rules</h1>

  """

const hand_made_logo: Str = """
  <svg xmlns="http://www.w3.org/2000/svg" width="40" height="40"><circle cx="20" cy="20" r="9"/></svg>

  """

test "the authors' own page, logo and other list aren't replaced" with scenarios {
  (command, name, contents) = each(
    ("check book.txt", "book.html", hand_written_page),
    ("pair yard.txt C4 G5", "logo.svg", hand_made_logo),
    ("check book.txt", "other.txt", "<b>Cover</b> | yard.txt | A1 | B1 | visible\n"),
  )
  with_rulebook(() => {
    write_file(name, contents)
    result = run_command("{command} --draw {name}")
    expect read_file(name) == contents
    expect result == not_a_drawing(name)
  })
}
