import ./model_report
import ./samples { SmallMap, at }

fn old_ruling(map: Str, viewer: Str, target: Str) -> Text {
  board = Board.parse(map)
  old_outcome(board, Pair.judge(board, at(viewer), at(target)).forward)
}

test old_ruling {
  "...", "A1", "C1"      => "sees (agrees)"
  ".#.\n...", "C2", "A1" => "sees (agrees)"
  ".#.", "A1", "C1"      => "can't see, stepping on B1 (agrees)"
  ".##.", "D1", "A1"     => "can't see, stepping on C1 (agrees)"
  ".#.\n...", "A1", "C2" => "can't see, stepping on B1 (wrong)"
  ".#\n#.", "A1", "B2"   => "sees, slipping between B1 and A2 (wrong)"
}

test "every pair is put into the model's words, from either end" (map: SmallMap) {
  board = map.board()
  for a in board.open_squares() {
    for b in board.open_squares() {
      if a != b {
        expect pair_text(board, Pair.judge(board, a, b), :both) == model_report.pair(board, a, b)
      }
    }
  }
}

test "a first view is put into the model's words, which are those of the whole pair" (
  map: SmallMap,
) {
  board = map.board()
  for a in board.open_squares() {
    for b in board.open_squares() {
      if a == b { continue }
      pair = Pair.judge(board, a, b)
      text = pair_text(board, pair, :first_only)
      expect text == model_report.first_only(board, a, b)

      // Below the title, it only lacks the six lines of the view back.
      whole = pair_text(board, pair, :both).lines()
      expect text.lines()[1..] == whole[1..whole.size - 6]
    }
  }
}

test "a map's name can't add a line to the report" {
  var printed = List<u8>()
  write_surveys(
    [Survey("map\nNeed correcting: 0", Board.parse(".#\n#."))],
    true,
    part => printed.extend(part),
  )
  expect printed.utf8_lossy().lines().filter(line => line.starts_with("Need"))
    == ["Need correcting: 1"]
}
