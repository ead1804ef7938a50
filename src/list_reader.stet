// Reads a list's examples, with the maps that they name.
import cli
import system
import ./board { Board }
import ./examples { Example }
import ./inputs { BadInput, Input, find_squares, map_input, read_map }
import ./listing { Entry }
import ./wordings { Wording }

// A message for each bad line of a list.
pub data BadLines { messages: List<Text> }

// A list may name a map anywhere, as the command line may.
fn listed_path(list: cli.File, map: Str) -> Path {
  if map.starts_with("/") { return system.any_path(map) }
  system.any_path("{list.setting().parent_folder()}/{map}")
}

fn read_listed_map(list: cli.File, map: Str) -> Frozen<Board> {
  if map.is_empty() { fail BadInput { message: "the example has no map" } }
  Frozen.of(read_map(listed_path(list, map), map))
}

// `names` are those of the lines so far, and `boards` are the maps that they've read.
fn read_example(
  list: cli.File,
  line: Str,
  line_index: Size,
  edit names: Set<Text>,
  edit boards: Map<Text, Frozen<Board>>,
) -> Example {
  claim if succeeds {
    result.line_index == line_index
      and result.is_read_from(line)
      and boards.get(result.map) == result.board
  }

  // A board is only ever kept under the path that it was read by.
  claim every map, board in boards {
    (old boards).get(map) == board
      or any read_listed_map(_, path) returned loaded { path == map and loaded == board }
  }

  entry = Entry.parse(line) else fail BadInput {
    message: "expected five fields: name | map | first square | second square | ruling",
  }

  if entry.name.is_empty() { fail BadInput { message: "the example has no name" } }
  if names.has(entry.name) {
    fail BadInput { message: "the name '{entry.name}' is repeated" }
  }

  names.add(entry.name)

  printed = Wording.from_words(entry.ruling) else {
    known = Wording.all.map(wording => wording.words).join(", ")
    fail BadInput { message: "unknown ruling '{entry.ruling}', expected one of: {known}" }
  }

  if not boards.has(entry.map) { boards[entry.map] = read_listed_map(list, entry.map) }
  board = boards[entry.map]
  (first, second) = find_squares(board, entry.first, entry.second)
  Example { line_index, name: entry.name, map: entry.map, board, first, second, printed }
}

pub fn read_examples(list: cli.File, lines: [Str]) -> List<Example> {
  claim if succeeds { examples.is_in_list_order(result, lines.size) }

  // Each line that isn't ignored gives one example, in order, on the map that the line names.
  claim if succeeds {
    result.map(example => Int(example.line_index))
      == range_list(0, lines.size).filter(at => not listing.is_ignored(lines[at]))
  }

  claim if succeeds {
    every example in result {
      example.line_index < lines.size and example.is_read_from(lines[example.line_index])
    }
  }

  claim if succeeds {
    every example in result {
      any read_listed_map(_, map) returned board { map == example.map and board == example.board }
    }
  }

  var found = List<Example>(), messages = List<Text>()
  var names = Set<Text>(), boards = Map<Text, Frozen<Board>>()
  for at, line in lines {
    invariant examples.is_in_list_order(found, at)
    invariant every map, board in boards {
      any read_listed_map(_, path) returned loaded { path == map and loaded == board }
    }

    invariant every example in found {
      any read_listed_map(_, path) returned loaded {
        path == example.map and loaded == example.board
      }
    }

    invariant if messages.is_empty() {
      found.map(example => Int(example.line_index))
        == range_list(0, at).filter(index => not listing.is_ignored(lines[index]))
    }

    if listing.is_ignored(line) {
      if listing.has_inner_carriage_return(line) {
        messages.push(
          "{list}: line {at + 1}: the comment has a carriage return with text after it, "
            + "which may hide an example"
        )
      }

      continue
    }

    found.push(read_example(list, line, at, edit names, edit boards)) catch bad {
      messages.push("{list}: line {at + 1}: {bad.message}")
    }
  }

  if not messages.is_empty() { fail BadLines { messages } }
  if found.is_empty() {
    fail BadInput { message: "{list}: the list has no examples" }
  }

  found
}

// Each map that these examples were read with, and the list itself.
pub fn files_read(list: cli.File, found: [Example]) -> List<Input> {
  maps = Set.of(found.map(example => example.map))
  var files = maps.map(map => map_input(listed_path(list, map), map))
  files.push(Input { path: list.path(), title: "the list {list}" })
  files
}
