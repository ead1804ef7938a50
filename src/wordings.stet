// The rulings that a rulebook can print under an example, and when each is right.
import ./board { Board, Square }
import ./findings { sees }
import ./geometry { is_clear }
import ./lines { Corner, Line }
import ./pairs { Pair }

// The last two columns say whether each piece sees the other. A wording that only covers the first
// piece's view has none for the second's.
pub table Wording  | words: Str         | first_sees: Bool | second_sees: Bool? {
  visible          | "visible"          | true             | none
  partly_hidden    | "partly hidden"    | true             | none
  hidden           | "hidden"           | false            | none
  sees             | "sees"             | true             | none
  both_see         | "both see"         | true             | true
  only_first_sees  | "only first sees"  | true             | false
  only_second_sees | "only second sees" | false            | true
  neither_sees     | "neither sees"     | false            | false
}

// What each wording means, from geometry alone.
pub spec fn Wording.is_true(self, board: Board, first: Square, second: Square) -> Bool {
  sees_all = every corner: Corner {
    is_clear(board, Line { viewer: first, target: second, corner })
  }

  forward = sees(board, first, second)
  back = sees(board, second, first)
  match self {
    :visible => sees_all
    :partly_hidden => forward and not sees_all
    :hidden => not forward
    :sees => forward
    :both_see => forward and back
    :only_first_sees => forward and not back
    :only_second_sees => back and not forward
    :neither_sees => not forward and not back
  }
}

spec fn Wording.covers_both(self) -> Bool {
  self is :both_see | :only_first_sees | :only_second_sees | :neither_sees
}

// The words may be in either case.
pub fn Wording.from_words(words: Str) -> Wording? {
  claim every wording: Wording {
    (result == wording) == (words.lower_ascii() == wording.words)
  }

  lower = words.lower_ascii()
  Wording.all.first_where(wording => wording.words == lower)
}

// A correction is read back as the wording that it was written for.
pub proof fn words_read_back(wording: Wording) {
  claim Wording.from_words(wording.words) == wording
}

// What the book should print in place of this wording, or none if it's right.
pub fn Wording.correction(self, pair: Pair) -> Wording? {
  claim every board: Board {
    if pair.is_true_of(board) {
      match result {
        none => @is_true(board, pair.first(), pair.second())
        some(truth) => truth.is_true(board, pair.first(), pair.second())
          and not @is_true(board, pair.first(), pair.second())
      }
    }
  }

  claim if result is some(truth) { truth != :sees and truth.covers_both() == @covers_both() }

  if self == :sees and pair.forward.ruling.verdict().is_seen { return none }
  truth = if @second_sees is none { on_first_view(pair) } else { on_both_views(pair) }
  if truth == self { none } else { truth }
}

fn on_first_view(pair: Pair) -> Wording {
  match pair.forward.ruling.verdict() {
    :visible => :visible
    :partly_hidden => :partly_hidden
    :hidden => :hidden
  }
}

fn on_both_views(pair: Pair) -> Wording {
  match (pair.forward.ruling.verdict().is_seen, pair.back.ruling.verdict().is_seen) {
    (true, true) => :both_see
    (true, false) => :only_first_sees
    (false, true) => :only_second_sees
    (false, false) => :neither_sees
  }
}

// The old function's yes or no matches this wording, in each view that the wording covers.
pub fn Wording.agrees_with_old(self, pair: Pair) -> Bool {
  claim result == match (pair.forward.old_sees, pair.back.old_sees) {
    (true, true) => self is :visible | :partly_hidden | :sees | :both_see
    (true, false) => self is :visible | :partly_hidden | :sees | :only_first_sees
    (false, true) => self is :hidden | :only_second_sees
    (false, false) => self is :hidden | :neither_sees
  }

  @first_sees == pair.forward.old_sees
    and (@second_sees is none or @second_sees == pair.back.old_sees)
}
