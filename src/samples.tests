// Squares, maps and drawings for the other tests.
import random
import ./board { Board, Square }

pub const courtyard: Str = embed "../maps/courtyard.txt"

// An earlier version saved these. Don't make them again, since the authors still have such files.
pub const earlier_figure: Str = embed "../testdata/earlier.svg"
pub const earlier_page: Str = embed "../testdata/earlier.html"

pub fn at(name: Str) -> Square { Square.from_name(name) else panic("not a square's name") }

// The map whose walls are the bits of `pattern`, in reading order.
pub fn patterned(width: Int, height: Int, pattern: u64) -> Board {
  rows = List.filled_by(height, y => {
    List.filled_by(width, x => if ((pattern >> (y * width + x)) & 1) == 1 { "#" } else { "." })
  })

  Board.parse(rows.map(row => row.join("")).join("\n")) catch _ { panic("not a map") }
}

type Side = Int where 1 <= it <= 8

// A test takes one of these to be given a map. Its walls are scattered by a seed, since generated
// numbers lean toward patterns with few bits.
pub data AnyMap { width: Side, height: Side, seed: u32, is_crowded: Bool }

// For a test that asks the old function about every pair.
pub type SmallMap = AnyMap where it.width <= 6 and it.height <= 4

pub fn AnyMap.board(self) -> Board {
  var rng = random.new(@seed), pattern: u64 = 0
  for bit in 0..64 {
    if rng.below(if @is_crowded { 5 } else { 12 }) < 2 { pattern |= u64(1) << bit }
  }

  patterned(@width, @height, pattern)
}
