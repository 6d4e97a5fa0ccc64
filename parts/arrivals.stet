// The new keys that have gone to the hash table since the map last counted its keys.
//
// Removals can keep the table under its limit for good, but they don't undo an arrival. So enough
// arrivals make the map count its keys again, in case they belong in the array.

// Even a tiny map takes a while to count its keys, so it waits for this many.
const least_patience = 256

pub type Arrivals {
  count: Int = 0,
  // How many it takes to pay for counting the keys again.
  patience: Int,
}

// Counting takes time for each key, and for each of the array's blocks, even if it's empty. A map
// that only grows reaches its limit on strays before it has had this many arrivals.
pub fn Arrivals.new(keys: Size, blocks: Int) -> Arrivals {
  Arrivals { patience: 2 * keys + blocks + least_patience }
}

pub inline fn Arrivals.are_enough(self) -> Bool { @count >= @patience }

pub inline fn Arrivals.add(edit self) { @count += 1 }
