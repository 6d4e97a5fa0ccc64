// A plain version of the rules in NOTES.md for which range is direct. It shares no code with the
// package, and recounts every key whenever it needs a number.

// The blocks of 64 keys from `first` up to, but not including, `end`.
data Blocks { first: Int = 0, end: Int = 0 }

fn Blocks.has_block(self, block: Int) -> Bool { @first <= block < @end }

fn Blocks.has(self, key: Int) -> Bool { @has_block(key.floor_div(64)) }

fn Blocks.covers(self, other: Blocks) -> Bool {
  other.first == other.end or (@first <= other.first and other.end <= @end)
}

pub type PlainChooser {
  direct: Blocks = Blocks {},
  densest: Blocks = Blocks {},
  // This is 1 or -1 if the densest range last grew by a rising or a falling run that joined it.
  merged_by: Int = 0,
  stray_limit: Int = 6,
  // The new keys that have been hashed since the keys were counted, and how many may be.
  hashed: List<Int> = [],
  patience: Int = 256,
}

pub fn PlainChooser.new() -> PlainChooser { PlainChooser {} }

pub fn PlainChooser.direct_range(self) -> (Int, Int)? {
  if @direct.first == @direct.end { return none }
  (@direct.first * 64, (@direct.end - 1) * 64 + 63)
}

// Call this before `key` is stored in `keys`.
pub fn PlainChooser.prepare_for<V>(edit self, key: Int, keys: Map<Int, V>) {
  if keys.has(key) or @direct.has(key) { return }
  is_full = keys.size - keys_in(keys, @direct) >= @stray_limit
  if is_full or @hashed.size >= @patience {
    dense = densest(keys)
    if is_full or not @direct.covers(dense) { @make_room(dense, keys) }
    @allow_strays(keys, keys.size / 32 + 1)
  }

  if not @direct.has(key) { @hashed.push(key) }
}

fn PlainChooser.make_room<V>(edit self, dense: Blocks, keys: Map<Int, V>) {
  is_over_half = 2 * keys_in(keys, @direct) > 64 * (@direct.end - @direct.first)
  sides = @sides_of(dense, keys)
  if dense.first == dense.end {
    @direct = dense
  } else if not (@direct.covers(dense) and is_over_half) {
    @direct = with_room(dense, keys_in(keys, dense), sides)
  }

  @densest = dense
}

pub fn PlainChooser.compact<V>(edit self, keys: Map<Int, V>) {
  @densest = densest(keys)
  @direct = @densest
  @allow_strays(keys, 0)
}

// Call this with the keys as they were before a shift, and as they are after it.
pub fn PlainChooser.shift<V>(edit self, amount: Int, before: Map<Int, V>, after: Map<Int, V>) {
  if amount == 0 { return }
  kept = runs_in(before, @direct)
  landed = Blocks {
    first: Int((64 * i128(kept.first) + amount) >> 6),
    end: Int((64 * i128(kept.end) - 1 + amount) >> 6) + 1,
  }

  @direct = if kept.first == kept.end { kept } else { fullest(after, landed) }
  @densest = densest(after)
  if @direct.first == @direct.end {
    @direct = @densest
  } else if @direct.first < @densest.end and @densest.first < @direct.end {
    @direct = Blocks {
      first: min(@direct.first, @densest.first),
      end: max(@direct.end, @densest.end),
    }
  }

  @allow_strays(after, 0)
}

// Returns those of these blocks that are over half full, in ascending order.
fn crowded_in<V>(keys: Map<Int, V>, blocks: Blocks) -> List<Int> {
  var counts = Map<Int, Int>()
  for key, _ in keys { counts.increment(key.floor_div(64)) }
  counts.keys().filter(block => blocks.has_block(block) and counts[block] > 32).sorted()
}

fn runs_in<V>(keys: Map<Int, V>, blocks: Blocks) -> Blocks {
  crowded = crowded_in(keys, blocks)
  if crowded.is_empty() { return Blocks {} }
  Blocks { first: crowded[0], end: crowded[crowded.size - 1] + 1 }
}

// Tries every pair of blocks that are over half full, and prefers the lowest.
fn fullest<V>(keys: Map<Int, V>, blocks: Blocks) -> Blocks {
  crowded = crowded_in(keys, blocks)
  var best = Blocks {}, most = 0
  for at, first in crowded {
    for last in crowded[at..] {
      stretch = Blocks { first, end: last + 1 }
      present = keys_in(keys, stretch)
      if 2 * present > 64 * (last + 1 - first) and present > most {
        (best, most) = (stretch, present)
      }
    }
  }

  best
}

fn PlainChooser.allow_strays<V>(edit self, keys: Map<Int, V>, spare: Int) {
  needed = keys.size - keys_in(keys, @direct) + spare
  @stray_limit = 6
  while @stray_limit < needed { @stray_limit *= 2 }
  @hashed = []
  @patience = 2 * keys.size + (@direct.end - @direct.first) + 256
}

fn keys_in<V>(keys: Map<Int, V>, blocks: Blocks) -> Int { keys.count((key, _) => blocks.has(key)) }

// Tries every pair of blocks that have keys, and prefers the lowest end and then the shortest.
fn densest<V>(keys: Map<Int, V>) -> Blocks {
  var counts = Map<Int, Int>(), best = Blocks {}, best_margin: i128 = 0
  for key, _ in keys { counts.increment(key.floor_div(64)) }
  blocks = counts.map((block, count) => (block, count)).sorted()
  for at, (last, _) in blocks {
    var present = 0
    for (first, count) in reverse blocks[..at + 1] {
      present += count
      margin = 2 * i128(present) - 64 * i128(last + 1 - first)
      if margin > best_margin {
        (best, best_margin) = (Blocks { first, end: last + 1 }, margin)
      }
    }
  }

  best
}

// Returns whether a range is growing down, and whether it's growing up.
fn PlainChooser.sides_of<V>(edit self, dense: Blocks, keys: Map<Int, V>) -> (Bool, Bool) {
  is_new = max(dense.first, @densest.first) >= min(dense.end, @densest.end)
  (down, up) = (is_new or dense.first < @densest.first, is_new or dense.end > @densest.end)
  if is_new { @merged_by = 0 }
  if not (down or up) { return (false, false) }

  var signs = Set<Int>()
  if not is_new and down and @direct.has_block(dense.first - 1) { signs.add(-1) }
  if not is_new and up and @direct.has_block(dense.end) { signs.add(1) }
  reach = @hashed.size / 256 + 1
  near = @hashed.last_items(8).filter(key => dense.first - 1 <= key.floor_div(64) <= dense.end)
  for at, key in near {
    block = key.floor_div(64)
    below = keys_in(keys, Blocks { first: max(block - reach, dense.first), end: block })
    above = keys_in(keys, Blocks { first: block + 1, end: min(block + 1 + reach, dense.end) })
    signs.add((if below == above and at > 0 { key - near[at - 1] } else { below - above }).sign())
  }

  if signs.has(-1) == signs.has(1) { return (down, up) }
  merged_by = if signs.has(1) { Int(not up) } else { -Int(not down) }
  is_again = merged_by != 0 and merged_by == @merged_by
  @merged_by = merged_by
  if is_again { (down, up) } else { (signs.has(-1), signs.has(1)) }
}

fn with_room(dense: Blocks, keys: Int, sides: (Bool, Bool)) -> Blocks {
  var spare = 0
  while 2 * keys > 64 * (dense.end - dense.first + spare + 1) { spare += 1 }
  (below, above) = match sides {
    (true, true) => (spare / 2, spare / 2)
    (true, false) => (spare, 0)
    (false, true) => (0, spare)
    (false, false) => (0, 0)
  }

  Blocks { first: max(dense.first - below, -(1 << 57)), end: min(dense.end + above, 1 << 57) }
}
