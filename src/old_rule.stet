// Asks the authors' old Python function, in legacy/old_sight.py. old_rule.py answers the port.
import ./board { Square }

// What the old function says about two squares, from each end.
pub data OldPair { first_sees: Bool, second_sees: Bool }

pub port OldRule {
  // Rules on `first` paired with each of `seconds`, since a call for each pair would be slow.
  judge(rows: [Text], first: Square, seconds: [Square]) readonly -> List<OldPair>
    guarded claim result.size == seconds.size

  // The squares that it steps on, including both ends.
  steps(viewer: Square, target: Square) readonly -> List<Square>
}
