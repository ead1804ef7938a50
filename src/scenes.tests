// Runs the real main, and the real Python function, on a simulated machine, for the other tests.
import server/scenarios { CommandResult, run_command }
import ./main
import ./samples { courtyard }

pub const post: Str = "....\n.#..\n....\n"
pub const nook: Str = "..#.\n.#..\n....\n"

// The machine has these maps, and `book` as its list of examples.
pub fn with_rulebook(book: Str = "Page 4 | yard.txt | C4 | G5 | visible\n", scene: fn()) {
  scenarios.run(
    main.main,
    autostart: false,
    files: [
      ("book.txt", book),
      ("yard.txt", courtyard),
      ("gap.txt", ".#\n#.\n"),
      ("pillar.txt", ".#...\n.....\n"),
      ("ledge.txt", ".....\n#....\n##.#.\n"),
      ("post.txt", post),
      ("nook.txt", nook),
      ("maps/courtyard.txt", courtyard),
      ("ragged.txt", "...\n..\n"),
      ("lettered.txt", ".x\n"),
      ("empty.txt", ""),
    ],
    scene,
  )
}

// How a command ends when it refuses its input, with a line of `messages` for each mistake.
pub fn refusal(messages: Str) -> CommandResult {
  CommandResult { exit_code: 2, stderr: messages.lines().map(line => "sight: {line}\n").join("") }
}

// What a command prints, which has to succeed.
pub fn printed_by(command: Str) -> Text {
  result = run_command(command)
  expect result.exit_code == 0 and result.stderr == ""
  result.stdout
}
