// Which way keys are read. A range is always given with its lower end first, in either direction.

pub type Direction = ascending | descending

// Returns the end of a range that's read first.
pub inline fn Direction.start_of(self, first: Int, last: Int) -> Int {
  if self == :ascending { first } else { last }
}

// Whether one key is read before another. The claims use this, and the code doesn't.
pub spec fn Direction.precedes(self, key: Int, later: Int) -> Bool {
  if self == :ascending { key < later } else { key > later }
}
