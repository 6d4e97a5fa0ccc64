// The new keys that have gone to the hash table since the map last counted its keys.
//
// Removals can keep the table under its limit for good, but they don't undo an arrival. So enough
// arrivals make the map count its keys again, in case they belong in the array. The latest ones
// show which way a run is growing.
import ./blocks { Span, block_of, block_size }
import ./ranges { Sides }
import ./tallies { Tally, is_ascending, keys_in }

// Even a tiny map takes a while to count its keys, so it waits for this many.
const least_patience = 256

// This many are remembered, so that a run is still seen when strays or other runs come in between.
const remembered = 8

pub type Arrivals {
  count: Int where it >= 0 = 0,
  // How many it takes to pay for counting the keys again.
  patience: Int,
  // Each overwrites the oldest.
  latest: [Int; remembered] = [0; remembered],
}

// Counting takes time for each key, and for each of the array's blocks, even if it's empty. A map
// that only grows reaches its limit on strays before it has had this many arrivals.
pub fn Arrivals.new(keys: Size, blocks: Int) -> Arrivals {
  Arrivals { patience: 2 * keys + blocks + least_patience }
}

pub inline fn Arrivals.are_enough(self) -> Bool { @count >= @patience }

internal inline fn Arrivals.add(edit self, key: Int) {
  proved require not @are_enough()

  @latest[@count & (remembered - 1)] = key
  @count += 1
}

// Returns the ways in which the latest arrivals in or beside a stretch are heading. A run's newest
// keys have more neighbors behind them than ahead, even as it closes in on another run.
internal fn Arrivals.headings(self, tallies: [Tally], stretch: Span) -> Sides {
  proved require is_ascending(tallies)

  if stretch.is_empty() { return ranges.neither }

  // Looking this far sees past keys that came out of order, but not past a new run's start.
  reach = @count / (4 * block_size) + 1
  var headings = ranges.neither, previous: Int? = none
  for n in max(@count - remembered, 0)..@count {
    key = @latest[n & (remembered - 1)]
    block = block_of(key)
    if not (stretch.first - 1 <= block <= stretch.end) { continue }
    below = keys_in(tallies, stretch.clipped(block - reach, block))
    above = keys_in(tallies, stretch.clipped(block + 1, block + 1 + reach))

    // The sides are level if the last of a gap is within this block, and then the order decides.
    before = previous else key
    if (below, key) < (above, before) { headings.down = true }
    if (below, key) > (above, before) { headings.up = true }
    previous = key
  }

  headings
}
