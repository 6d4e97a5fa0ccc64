// An integer-keyed map that stores its densest range of keys in a plain array, and the scattered
// remainder in a hash table.
//
// Here and in parts/, `simd` also marks the rare paths of inlined functions. Ordinary code doesn't
// inline such a function, so a caller's loop keeps its registers for the common case.

pub module

import ./parts/blocks { Span, no_blocks }
import ./parts/census
import ./parts/direct { Direct }
import ./parts/gap { Gap, no_gap }
import ./parts/ranges { Tally }
import ./parts/strays { Strays }
import ./parts/walk

// Choosing a range again takes time in proportion to the map's size. So the hash table is then
// allowed one more stray for every this many keys, and those inserts pay for the next time.
const keys_per_spare_slot = 32

// The limit on strays is this times a power of two, which makes a hash table three quarters full.
const least_stray_limit = 6

// A map from any Int to a V. A key is in the array if it's in the direct range, and otherwise in
// the hash table.
pub type HalfMap<V: Owned + Copy> {
  direct: Direct<V>,
  strays: Strays<V>,
  blank: V,
  // A range that's known to have no keys, in either part.
  gap: Gap = no_gap,
  // Where the densest stretch was when the keys were last counted, to tell which way it's growing.
  densest: Span = no_blocks,
  // The map needs more room when a key would take the hash table past this many.
  stray_limit: Int = least_stray_limit,
  // The number of keys.
  pub readonly size: Size = 0,
}

// An iterator over keys and their values, in ascending order. It borrows the map.
pub type Iter<V: Owned + Copy> = walk.Iter<V>

// Makes an empty map. Unused places hold copies of `blank`, so choose a value that's cheap to copy,
// such as 0 or "". It's never returned for a missing key, and you can store it like any other
// value.
//
// If an adversary chooses the keys, pass a secret random `seed`, so that they can't work out which
// keys collide. The seed changes no result.
pub fn HalfMap.new(take blank: V, seed: u64 = 0) -> HalfMap<V> {
  HalfMap { direct: Direct.new(), strays: Strays.new(0, blank, seed), blank }
}

pub fn HalfMap.is_empty(self) -> Bool { @size == 0 }

pub inline fn HalfMap.has(self, key: Int) -> Bool { @get(key) is not none }

// Returns the value itself and not a copy, so `if edit map.get(key) is some(value)` can change it.
pub inline fn HalfMap.get(self, key: Int) -> edit V? {
  if @direct.offset_of(key) is some(offset) {
    if @direct.is_present(offset) { @direct.value_at(offset) } else { none }
  } else {
    @strays.value_at(try @strays.find(key))
  }
}

// Sets a key's value. Returns the value that it replaces, or none if the key is new.
pub inline fn HalfMap.put(edit self, key: Int, take value: V) -> ignorable V? {
  // This is inlined in callers' loops, so it only has the common cases.
  if @direct.offset_of(key) is some(offset) {
    @direct.prefetch(offset)
    if @direct.is_present(offset) { return replace(edit @direct.value_at(offset), value) }
    if not @gap.has(key) {
      @direct.add_at(offset, value)
      @size += 1
      return none
    }
  } else if @strays.size < @stray_limit and not @direct.covers(key) and not @gap.has(key) {
    if @strays.vacancy_for(key) is some(vacancy) {
      @strays.add_at(vacancy, key, value)
      @size += 1
      return none
    }
  }

  @put_slowly(key, value)
}

// Does the work of `put` for any key that isn't present in the array.
simd fn HalfMap.put_slowly(edit self, key: Int, take value: V) -> V? {
  if @strays.find(key) is some(at) { return replace(edit @strays.value_at(at), value) }
  if @needs_room_for(key) { @make_room() }
  @store(key, value)
  @gap.exclude(key)
  @size += 1
  none
}

// Returns a key's value to read or change, after storing `value` if the key is new.
pub fn HalfMap.get_or_insert(edit self, key: Int, take value: V) -> edit V {
  if not @has(key) { @put(key, value) }
  @get(key) else panic("a key that was just added is present")
}

// Removes a key and returns its value, or returns none if it wasn't there.
pub inline fn HalfMap.remove(edit self, key: Int) -> ignorable V? {
  removed = if @direct.offset_of(key) is some(offset) {
    @direct.remove(offset, @blank)
  } else {
    @strays.remove(key, @blank)
  }

  if removed is not none { @size -= 1 }
  removed
}

// Removes the keys from `first` to `last`, inclusive, and returns how many there were. There are
// none if `first > last`. Unless the array covers the whole range, this may scan the hash table.
pub fn HalfMap.remove_between(edit self, first: Int, last: Int) -> ignorable Size {
  (low, high) = @gap.trim(first, last) else return 0
  var removed = @direct.remove_between(low, high, @blank)
  if not (@direct.covers(low) and @direct.covers(high)) {
    removed += @strays.remove_between(low, high, @blank, edit @direct)
  }

  @gap.include(first, last, @size)
  @size -= removed
  removed
}

// Returns every key and its value, in ascending order, as in `for (key, value) in map.iter()`. Keys
// in the hash table are sorted when the iterator reaches them.
pub fn HalfMap.iter(self) -> Iter<V> { @between(Int.min_value(), Int.max_value()) }

// Like `iter`, for the keys from `first` to `last`, inclusive. There are none if `first > last`.
pub fn HalfMap.between(self, first: Int, last: Int) -> Iter<V> {
  (low, high) = @gap.trim(first, last) else (1, 0)
  walk.between(@direct, @strays, low, high)
}

// Removes every key, and releases the memory that they took.
pub fn HalfMap.clear(edit self) { self = HalfMap.new(@blank, @strays.seed) }

// Chooses the direct range again, and releases the room that was kept for more keys. The map never
// does this on a removal, so call it after removing many keys, or when you've finished adding them.
pub fn HalfMap.compact(edit self) {
  tallies = census.tally_blocks(@direct, @strays)
  @densest = ranges.densest(tallies).span
  @move_keys(tallies, @densest, 0)
  @direct.shrink_to_fit()
}

// Returns the first and last keys that the array has places for, or none if there's no array.
pub fn HalfMap.direct_range(self) -> (Int, Int)? { @direct.span.keys() }

fn HalfMap.needs_room_for(self, key: Int) -> Bool {
  not @direct.covers(key) and @strays.size >= @stray_limit
}

// Puts an absent key in the part where it belongs.
simd fn HalfMap.store(edit self, key: Int, take value: V) {
  if @direct.covers(key) {
    @direct.add(key, value, @blank)
  } else {
    @strays.add(key, value, @blank)
  }
}

simd fn HalfMap.make_room(edit self) {
  tallies = census.tally_blocks(@direct, @strays)
  dense = ranges.densest(tallies)
  span = ranges.with_room(tallies, dense, @densest, @direct.span)
  @densest = dense.span
  @move_keys(tallies, span, @size / keys_per_spare_slot + 1)
}

// Makes a span direct, and lets the hash table take at least `spare` more keys than it's left with.
fn HalfMap.move_keys(edit self, tallies: [Tally], span: Span, spare: Int) {
  proved require ranges.is_empty_or_over_half(span, ranges.occupied(tallies, span))

  if span != @direct.span {
    for block in @direct.span.first..@direct.span.end {
      if span.has(block) { continue }
      while @direct.pop_from(block, @blank) is some((key, value)) {
        @strays.add(key, value, @blank)
      }
    }

    @direct.move_to(span, @blank)
    @absorb_strays(@size - ranges.keys_in(tallies, span))
  }

  @strays.shrink_to_fit(@blank)
  @stray_limit = least_stray_limit
  while @stray_limit < @strays.size + spare { @stray_limit *= 2 }
}

// Moves the strays that the array covers into it, which leaves no more than `left`. If most of them
// go, it's quicker to put the rest in a new table.
simd fn HalfMap.absorb_strays(edit self, left: Int) {
  (first, last) = @direct.span.keys() else return
  if 2 * left > @strays.size {
    @strays.remove_between(first, last, @blank, edit @direct)
  } else {
    var larger = replace(edit @strays, Strays.new(left, @blank, @strays.seed)).drain()
    while larger.pop() is some((key, value)) {
      if @direct.offset_of(key) is some(offset) {
        @direct.add_at(offset, value)
      } else {
        @store(key, value)
      }
    }
  }
}
