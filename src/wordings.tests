import ./board { Board }
import ./samples { at }

fn read_wording(words: Str) -> Wording? { Wording.from_words(words) }

test read_wording {
  "visible"        => :visible
  "Partly HIDDEN"  => :partly_hidden
  "Neither Sees"   => :neither_sees
  "partly_hidden"  => none
  "partly  hidden" => none
  "seen"           => none
  ""               => none
}

fn past_post(first: Str, second: Str) -> Pair {
  Pair.judge(Board.parse("....\n.#..\n...."), at(first), at(second))
}

// What each wording should be changed to, in the table's order.
fn corrections(first: Str, second: Str) -> Text {
  pair = past_post(first, second)
  Wording.all.map(wording => wording.correction(pair)?.words else "-").join(", ")
}

test "a wrong wording is replaced by the true one that covers the same views" {
  expect corrections("A1", "B1") == "-, visible, visible, -, -, both see, both see, both see"
  expect corrections("A1", "C2")
    == "partly hidden, -, partly hidden, -, -, both see, both see, both see"
  expect corrections("D3", "A1")
    == "partly hidden, -, partly hidden, -, only first sees, -, only first sees, only first sees"
  expect corrections("A1", "D3")
    == "hidden, hidden, -, hidden, only second sees, only second sees, -, only second sees"
  expect corrections("A2", "C2")
    == "hidden, hidden, -, hidden, neither sees, neither sees, neither sees, -"
}

fn old_wordings(first: Str, second: Str) -> Text {
  pair = past_post(first, second)
  Wording.all
    .filter(wording => wording.agrees_with_old(pair))
    .map(wording => wording.words)
    .join(", ")
}

test old_wordings {
  "A1", "B1" => "visible, partly hidden, sees, both see"
  "A1", "C2" => "visible, partly hidden, sees, only first sees"
  "C2", "A1" => "hidden, only second sees"
  "A1", "D3" => "hidden, neither sees"
}
