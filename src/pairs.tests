import ./samples { at }

fn judged(map: Str, first: Str, second: Str) -> Pair {
  Pair.judge(Board.parse(map), at(first), at(second))
}

test "a pair that both rules agree on needs nothing" {
  pair = judged(each("...", ".#."), "A1", "C1")
  expect not pair.needs_correcting()
  expect pair.old_one_way() is none and pair.new_one_way() is none
}

test "a slip between diagonal walls is wrong from both ends" {
  pair = judged(".#\n#.", "A1", "B2")
  expect pair.forward.is_old_wrong() and pair.back.is_old_wrong()
  expect pair.old_one_way() is none and pair.new_one_way() is none
}

test "an old one-way sighting can become mutual" {
  pair = judged(".#.\n...", "A1", "C2")
  expect pair.old_one_way() == OneWay { seer: at("C2"), seen: at("A1") }
  expect pair.new_one_way() is none
  expect pair.forward.is_old_wrong() and not pair.back.is_old_wrong()
}

// A piece that's right behind a wall can't look around it, but its corner shows from far enough
// off.
test "the new rule has one-way sightings too" {
  pair = judged(".#...\n.....", "A1", "E2")
  expect pair.new_one_way() == OneWay { seer: at("E2"), seen: at("A1") }
  expect pair.needs_correcting()
}
