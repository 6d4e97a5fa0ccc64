// Puts a hash table's keys in ascending order.
//
// Plain numbers sort much faster than pairs do, in half the memory. So each key becomes a number
// that has as much of the key as fits in its high bits, and the slot's position in its low bits.
import sorted/numbers
import ./counting { end_of_keys, is_int }
import ./layout { Layout }
import ./strays { Scan, Strays }

part proofs/order

type Shift = Int where 0 <= it < 64

// Packs each key as its distance from `low`, and leaves out the low bits that don't fit.
type Packing { low: Int, position_bits: Shift, dropped_bits: Shift }

// The distances have up to `key_bits` bits.
fn Packing.new(low: Int, key_bits: Int, position_bits: Shift) -> Packing {
  require 0 <= key_bits <= 64

  Packing { low, position_bits, dropped_bits: max(key_bits + position_bits - 64, 0) }
}

// Two keys can be further apart than the largest Int.
pub fn distance(low: Int, high: Int) -> u64 {
  claim result == if low <= high { high - low } else { high - low + (1 << 64) }

  u64.wrap(high -% low)
}

inline fn Packing.pack(self, key: Int, at: Int) -> u64 {
  ((distance(@low, key) >> @dropped_bits) <<% @position_bits) | u64.wrap(at)
}

// Returns the position of the slot that an item of `sorted_between`'s list stands for.
internal inline fn position_of<V: Owned + Copy>(strays: Strays<V>, item: u64) -> Int {
  proved require strays.is_valid()
  claim result == slot_of(strays.layout(), item)

  Int.wrap(item) & (strays.slot_count() - 1)
}

// Returns an item for each key from `low` to `high`, inclusive, in ascending order of the keys.
internal fn sorted_between<V: Owned + Copy>(strays: Strays<V>, low: Int, high: Int) -> List<u64> {
  spec table = strays.layout()
  require low <= high
  proved require strays.is_valid()
  claim lists_keys(result, table, low, high)

  width = distance(low, high)
  packing = Packing.new(low, width.bit_width(), strays.slot_count().trailing_zeros())
  proof has_position_bits(table, strays.slot_count())

  // Every key is written and only some are kept, which saves a branch that's hard to predict.
  var items = List.filled(strays.size + 1, u64(0)), count = 0, scan = Scan.new()
  spec var done = 0
  proof table.counts_all()
  while strays.next_slot(edit scan) is some(at) {
    invariant scan.is_in(table) and done == scan.done and items.size == strays.size + 1
    invariant 0 <= count <= table.count_before(done, Int.min_value(), end_of_keys()) <= strays.size
    invariant packing.has_packed(items[..count], table, high, done)
    decreases table.tags.size - scan.done

    key = strays.key_at(at)
    proof table.visits(done, at, Int.min_value(), end_of_keys())
    spec before = items[..count]
    items[count] = packing.pack(key, at)
    count += Int(distance(low, key) <= width)
    proof packing.packs_one_more(before, items[..count], table, high, done, at)
    spec done = at + 1
  }

  items.truncate(count)
  spec unsorted = items
  proof packing.has_packed_all(unsorted, table, high, done)
  sort(edit items, strays, packing)
  proof lists_sorted_keys(unsorted, items, table, low, high)
  items
}

// Fills an empty list as `sorted_between` would, by looking up each key of a short range.
internal inline fn look_up_between<V: Owned + Copy>(
  edit items: List<u64>,
  strays: Strays<V>,
  low: Int,
  high: Int,
) {
  spec table = strays.layout()
  proved require strays.is_valid() and items.is_empty() and 0 <= high - low < 64
  claim lists_keys(items, table, low, high) and items.size <= 64

  for step in 0..high - low + 1 {
    invariant lists_keys(items, table, low, low + step - 1) and items.size <= step

    if strays.find(low + step) is some(at) {
      proof is_an_item(table, at)
      items.push(u64(at))
    }
  }
}

fn sort<V: Owned + Copy>(edit items: [u64], strays: Strays<V>, packing: Packing) {
  spec table = strays.layout()
  decreases packing.dropped_bits
  proved require strays.is_valid()
    and packing.suits(table)
    and items.all(item => packing.is_packed(item, table))
  claim has_same_slots(items, old items, table) and is_in_order(items, table)

  numbers.sort_u64s(edit items)
  spec sorted = items
  proof packing.sorts_by_prefix(old items, sorted, table)
  if packing.dropped_bits == 0 { return }

  // Keys that only differ in the bits that were left out are packed again, and sorted by those.
  var start = 0
  while start < items.size {
    invariant packing.is_refined_to(items, sorted, table, start)
    decreases items.size - start

    end = packing.end_of_run(items, start)
    spec before = items
    if end - start > 1 {
      finer = packing.repack(edit items[start..end], strays)
      sort(edit items[start..end], strays, finer)
    }

    proof packing.refines_a_run(before, items, sorted, table, start, end)
    start = end
  }
}

// Returns the end of the run of items that have the same part of a key as the one at `start`.
inline fn Packing.end_of_run(self, items: [u64], start: Int) -> Int {
  proved require 0 <= start < items.size
  claim start < result <= items.size
    and every at in start..result { @prefix(items[at]) == @prefix(items[start]) }
  claim result == items.size or @prefix(items[result]) != @prefix(items[start])

  prefix = items[start] >> @position_bits
  var end = start + 1
  while end < items.size and (items[end] >> @position_bits) == prefix { end += 1 }
  end
}

// Packs a run of items again, with the bits that they differ in, and returns that finer packing.
inline fn Packing.repack<V: Owned + Copy>(self, edit run: [u64], strays: Strays<V>) -> Packing {
  spec table = strays.layout()
  proved require strays.is_valid() and @suits(table) and @dropped_bits > 0 and run.size > 0
  proved require every item in run { @is_packed(item, table) and @prefix(item) == @prefix(run[0]) }
  claim result.suits(table) and result.dropped_bits < @dropped_bits
  claim every at, item in run {
    result.is_packed(item, table) and slot_of(table, item) == slot_of(table, (old run)[at])
  }

  low = @low +% Int.wrap((run[0] >> @position_bits) <<% @dropped_bits)
  finer = Packing.new(low, @dropped_bits, @position_bits)
  for edit item in run {
    at = position_of(strays, item)
    proof @narrows_to(finer, table, item, (old run)[0])
    item = finer.pack(strays.key_at(at), at)
  }

  finer
}

// The claims above are written in terms of these, which are never compiled.

pub spec fn slot_of(table: Layout, item: u64) -> Int {
  opaque
  if 0 < table.keys.size <= 1 << 56 { Int.wrap(item) & (table.keys.size - 1) } else { 0 }
}

pub spec fn key_of(table: Layout, item: u64) -> Int { table.keys.get(slot_of(table, item)) else 0 }

// There's one item for each of the table's keys from `low` to `high`, in ascending order.
pub spec fn lists_keys(items: [u64], table: Layout, low: Int, high: Int) -> Bool {
  (every item in items {
    table.is_occupied(slot_of(table, item)) and low <= key_of(table, item) <= high
  })
    and (every j in 0..items.size {
      every i in 0..j { key_of(table, items[i]) < key_of(table, items[j]) }
    })
    and every key in low..=high {
      if table.has(key) {
        any item in items { key_of(table, item) == key }
      }
    }
}
