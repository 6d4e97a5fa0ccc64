// Puts a hash table's keys in ascending order.
//
// Plain numbers sort much faster than pairs do, in half the memory. So each key becomes a number
// that has as much of the key as fits in its high bits, and the slot's position in its low bits.
import sorted/numbers
import ./strays { Scan, Strays }

type Shift = Int where 0 <= it < 64

// Packs each key as its distance from `low`, and leaves out the low bits that don't fit.
type Packing { low: Int, position_bits: Shift, dropped_bits: Shift }

// The distances have up to `key_bits` bits.
fn Packing.new(low: Int, key_bits: Int, position_bits: Shift) -> Packing {
  require 0 <= key_bits <= 64

  Packing { low, position_bits, dropped_bits: max(key_bits + position_bits - 64, 0) }
}

// Two keys can be further apart than the largest Int.
pub fn distance(low: Int, high: Int) -> u64 { u64.wrap(high -% low) }

inline fn Packing.pack(self, key: Int, at: Int) -> u64 {
  ((distance(@low, key) >> @dropped_bits) <<% @position_bits) | u64.wrap(at)
}

// Returns the position of the slot that an item of `sorted_between`'s list stands for.
pub inline fn position_of<V: Owned + Copy>(strays: Strays<V>, item: u64) -> Int {
  Int.wrap(item) & (strays.slot_count() - 1)
}

// Returns an item for each key from `low` to `high`, inclusive, in ascending order of the keys.
pub fn sorted_between<V: Owned + Copy>(strays: Strays<V>, low: Int, high: Int) -> List<u64> {
  require low <= high

  width = distance(low, high)
  packing = Packing.new(low, width.bit_width(), strays.slot_count().trailing_zeros())

  // Every key is written and only some are kept, which saves a branch that's hard to predict.
  var items = List.filled(strays.size + 1, u64(0)), count = 0
  var scan = Scan.new()
  while strays.next_slot(edit scan) is some(at) {
    key = strays.key_at(at)
    items[count] = packing.pack(key, at)
    count += Int(distance(low, key) <= width)
  }

  items.truncate(count)
  sort(edit items, strays, packing)
  items
}

fn sort<V: Owned + Copy>(edit items: [u64], strays: Strays<V>, packing: Packing) {
  decreases packing.dropped_bits

  numbers.sort_u64s(edit items)
  if packing.dropped_bits == 0 { return }

  // Keys that only differ in the bits that were left out are packed again, and sorted by those.
  var start = 0
  while start < items.size {
    prefix = items[start] >> packing.position_bits
    var end = start + 1
    while end < items.size and (items[end] >> packing.position_bits) == prefix { end += 1 }
    if end - start > 1 {
      low = packing.low +% Int.wrap(prefix << packing.dropped_bits)
      finer = Packing.new(low, packing.dropped_bits, packing.position_bits)
      for edit item in items[start..end] {
        at = position_of(strays, item)
        item = finer.pack(strays.key_at(at), at)
      }

      sort(edit items[start..end], strays, finer)
    }

    start = end
  }
}
