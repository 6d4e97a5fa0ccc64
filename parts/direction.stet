// Which way keys are stored or read. A range is always given with its lower end first.

// It's a mask and not a variant, so that `orient` is one instruction in the innermost loops.
pub type Direction { mask: Int where -1 <= it <= 0 }

pub const ascending = Direction { mask: 0 }
pub const descending = Direction { mask: -1 }

pub inline fn Direction.opposite(self) -> Direction {
  if self == ascending { descending } else { ascending }
}

// Renumbers a key or a block so that the numbers rise in this direction, or undoes that. Inverting
// the bits reverses the order of all Ints, and maps whole blocks to whole blocks.
pub inline fn Direction.orient(self, number: Int) -> Int {
  claim result == if self == ascending { number } else { -1 - number }

  number ^ @mask
}

// Returns the end of a range that's read first.
pub inline fn Direction.start_of(self, first: Int, last: Int) -> Int {
  if self == ascending { first } else { last }
}

// Whether one key is read before another. The claims use this, and the code doesn't.
pub spec fn Direction.precedes(self, key: Int, later: Int) -> Bool {
  if self == ascending { key < later } else { key > later }
}
