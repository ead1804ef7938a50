// Squares and maps for the other tests.
import ./board { Square }

pub fn at(name: Str) -> Square { Square.from_name(name) else panic("not a square's name") }
