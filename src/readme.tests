// These run README.md's examples as a reader would.
import server/scenarios { CommandResult, run_command, write_file }
import ./scenes { with_rulebook }

const readme: Str = embed "../README.md"

// Each fenced block, from its kind, such as `sh`, to its last line feed.
fn blocks() -> List<Str> {
  parts = readme.split_text("```").list()
  List.filled_by(parts.size / 2, at => parts[2 * at + 1])
}

fn make_the_list() {
  script = blocks().first_where(block => block.starts_with("sh\ncat ")) else panic("no list")
  (name, some(rest)) = script.trim_prefix("sh\ncat > ").cut_text(" <<'END'\n") else panic("no text")
  write_file(name, rest.strip_suffix("END\n") else panic("no end"))
}

test "each of the README's commands prints what's shown below it" with scenarios {
  with_rulebook(() => {
    make_the_list()
    all = blocks()
    var commands = List<Text>()
    for at, block in all {
      command = block.strip_prefix("sh\ntmp/main ") else continue
      stdout = all[at + 1].strip_prefix("text\n") else panic("no output")
      exit_code: u8 = if command.starts_with("check") { 3 } else { 0 }
      expect run_command(command.trim()) == CommandResult { exit_code, stdout }
      commands.push(command.cut(' ').0)
    }

    expect commands == ["compare", "pair", "pair", "check", "check"]
  })
}

test "the README's list gives the first line that it shows" with scenarios {
  sample = blocks().first_where(block => block.starts_with("text\nPage 4")) else panic("no line")
  with_rulebook(() => {
    make_the_list()
    expect run_command("check tmp/book.txt").stdout.lines().has(sample.trim_prefix("text").trim())
  })
}
