part of order

import ../probes

spec fn Packing.suits(self, table: Layout) -> Bool {
  @position_bits <= 56 and table.keys.size == 1 << @position_bits
}

// The part of a key that an item has.
spec fn Packing.prefix(self, item: u64) -> u64 { item >> @position_bits }

spec fn Packing.prefix_for(self, key: Int) -> u64 {
  opaque
  u64.wrap(key - @low) >> @dropped_bits
}

spec fn Packing.is_above_low(self, key: Int) -> Bool { @low <= key <= Int.max_value() }

spec fn Packing.is_packed(self, item: u64, table: Layout) -> Bool {
  0 <= slot_of(table, item) < table.keys.size
    and @is_above_low(key_of(table, item))
    and @prefix(item) == @prefix_for(key_of(table, item))
}

spec fn slots_of(items: [u64], table: Layout) -> [Int] { items.map(item => slot_of(table, item)) }

spec fn has_same_slots(a: [u64], b: [u64], table: Layout) -> Bool {
  is_permutation(slots_of(a, table), slots_of(b, table))
}

spec fn is_in_order(items: [u64], table: Layout) -> Bool {
  every j in 0..items.size {
    every i in 0..j { key_of(table, items[i]) <= key_of(table, items[j]) }
  }
}

proof fn has_position_bits(table: Layout, slots: Int) {
  require table.is_sound(), slots == table.keys.size <= 1 << 56
  claim 0 <= slots.trailing_zeros() <= 56 and slots == 1 << slots.trailing_zeros()

  is_a_shift(table.scheme.groups)
}

proof fn is_a_shift(groups: Int) {
  require 1 <= groups <= 1 << 52, groups & (groups - 1) == 0
  claim (16 * groups).trailing_zeros() <= 56
    and 16 * groups == 1 << (16 * groups).trailing_zeros() by bits
}

// A slot's position is an item too.
proof fn is_an_item(table: Layout, at: Int) {
  require table.is_sound(), table.keys.size <= 1 << 56, 0 <= at < table.keys.size
  claim slot_of(table, u64(at)) == at
}

// An item gives back both of the numbers that went into it, if they fit.
proof fn unpacks(high: u64, at: u64, bits: Int) {
  require 0 < bits <= 56, high >> (64 - bits) == 0, at >> bits == 0
  claim ((high <<% bits) | at) >> bits == high by bits
  claim ((high <<% bits) | at) & ((u64(1) << bits) - 1) == at by bits
}

proof fn drops_enough(distance: u64, key_bits: Int, bits: Int) {
  require 0 < bits <= 56, 0 <= key_bits <= 64, key_bits == 64 or distance >> key_bits == 0
  claim (distance >> max(key_bits + bits - 64, 0)) >> (64 - bits) == 0 by bits
}

proof fn Packing.packs(self, table: Layout, at: Int, key_bits: Int) {
  spec key = table.keys[at]

  require @suits(table), table.is_shaped(), 0 <= at < table.keys.size, @is_above_low(key)
  require 0 <= key_bits <= 64, @dropped_bits == max(key_bits + @position_bits - 64, 0)
  require key_bits == 64 or distance(@low, key) >> key_bits == 0

  claim slot_of(table, @pack(key, at)) == at and @is_packed(@pack(key, at), table)

  drops_enough(distance(@low, key), key_bits, @position_bits)
  unpacks(distance(@low, key) >> @dropped_bits, u64(at), @position_bits)
}

// The items are for the keys up to `high` in the slots before `end`, one for each.
spec fn Packing.has_packed(self, items: [u64], table: Layout, high: Int, end: Int) -> Bool {
  opaque
  (every item in items {
    @is_packed(item, table)
      and slot_of(table, item) < end
      and table.is_between(slot_of(table, item), @low, high + 1)
  })
    and items.all_distinct(item => slot_of(table, item))
    and every at in 0..end {
      if table.is_between(at, @low, high + 1) {
        any item in items { slot_of(table, item) == at }
      }
    }
}

proof fn Packing.packs_one_more(
  self,
  before: [u64],
  items: [u64],
  table: Layout,
  high: Int,
  from: Int,
  at: Int,
) {
  require table.is_sound(),
    @suits(table),
    @low <= high,
    is_int(high),
    @has_packed(before, table, high, from)
  require @dropped_bits == max(distance(@low, high).bit_width() + @position_bits - 64, 0)
  require from <= at,
    table.is_occupied(at),
    is_int(table.keys[at]),
    every skipped in from..at { not table.is_occupied(skipped) }
  require items
    == if @low <= table.keys[at] <= high { before + [@pack(table.keys[at], at)] } else { before }
  claim @has_packed(items, table, high, at + 1)

  if @low <= table.keys[at] <= high { @packs(table, at, distance(@low, high).bit_width()) }
}

// The same for the whole table, in terms that sorting the items doesn't change.
spec fn lists_slots(slots: [Int], table: Layout, low: Int, high: Int) -> Bool {
  slots.all(at => table.is_between(at, low, high + 1))
    and slots.all_distinct(at => at)
    and every at in 0..table.tags.size {
      if table.is_between(at, low, high + 1) { slots.has(at) }
    }
}

proof fn Packing.has_packed_all(self, items: [u64], table: Layout, high: Int, end: Int) {
  require @has_packed(items, table, high, end),
    every at in end..table.tags.size { not table.is_occupied(at) }
  claim items.all(item => @is_packed(item, table))
    and lists_slots(slots_of(items, table), table, @low, high)
}

proof fn lists_sorted_keys(unsorted: [u64], items: [u64], table: Layout, low: Int, high: Int) {
  require table.is_sound(), lists_slots(slots_of(unsorted, table), table, low, high)
  require has_same_slots(items, unsorted, table), is_in_order(items, table)
  claim lists_keys(items, table, low, high)

  slots = slots_of(items, table)
  permutation_has_same_items(slots, slots_of(unsorted, table))
  prove lists_slots(slots, table, low, high)
  prove every n, item in items { slots[n] == slot_of(table, item) }
  table.positions_are_unique()
}

proof fn Packing.keeps_order(self, a: Int, b: Int) {
  require @is_above_low(a), @is_above_low(b)
  claim if @prefix_for(a) < @prefix_for(b) { a < b }
  claim if @dropped_bits == 0 and @prefix_for(a) == @prefix_for(b) { a == b }
}

// The items before `end` are in their final order, and the rest are still as `sorted` has them,
// which is in the order of their prefixes.
spec fn Packing.is_refined_to(self, items: [u64], sorted: [u64], table: Layout, end: Int) -> Bool {
  items.size == sorted.size
    and 0 <= end <= items.size
    and has_same_slots(items, sorted, table)
    and (every at in end..items.size { items[at] == sorted[at] and @is_packed(items[at], table) })
    and (end == 0 or end == items.size or @prefix(sorted[end - 1]) < @prefix(sorted[end]))
    and (every j in 0..end {
      every i in 0..j { key_of(table, items[i]) <= key_of(table, items[j]) }
    })
    and every at in 0..end {
      @is_above_low(key_of(table, items[at]))
        and @prefix_for(key_of(table, items[at])) == @prefix(sorted[at])
    }
}

spec fn Packing.has_ordered_prefixes(self, items: [u64]) -> Bool {
  opaque
  every j in 0..items.size {
    every i in 0..j { @prefix(items[i]) <= @prefix(items[j]) }
  }
}

proof fn Packing.sorts_by_prefix(self, unsorted: [u64], sorted: [u64], table: Layout) {
  require unsorted.all(item => @is_packed(item, table)), is_permutation(sorted, unsorted)
  require every j in 0..sorted.size {
    every i in 0..j { sorted[i] <= sorted[j] }
  }

  claim has_same_slots(sorted, unsorted, table)
    and @is_refined_to(sorted, sorted, table, 0)
    and @has_ordered_prefixes(sorted)
  claim if @dropped_bits == 0 { is_in_order(sorted, table) }

  prove every j in 0..sorted.size {
    every i in 0..j {
      @prefix(sorted[i]) <= @prefix(sorted[j])
        and (@dropped_bits != 0 or key_of(table, sorted[i]) <= key_of(table, sorted[j]))
    }
  }
}

proof fn Packing.refines_a_run(
  self,
  before: [u64],
  items: [u64],
  sorted: [u64],
  table: Layout,
  start: Int,
  end: Int,
) {
  require @is_refined_to(before, sorted, table, start),
    @has_ordered_prefixes(sorted),
    start < end <= before.size
  require every at in start..end { @prefix(before[at]) == @prefix(before[start]) }
  require end == before.size or @prefix(before[end]) != @prefix(before[start])
  require items.size == before.size,
    every at in 0..items.size { start <= at < end or items[at] == before[at] }
  require has_same_slots(items[start..end], before[start..end], table),
    is_in_order(items[start..end], table)
  claim @is_refined_to(items, sorted, table, end)

  keeps_other_slots(before, items, table, start, end)
  prove every at in start..end {
    @is_above_low(key_of(table, items[at]))
      and @prefix_for(key_of(table, items[at])) == @prefix(sorted[start])
  } by {
    comes_from(items[start..end], before[start..end], table, at - start)
  }

  prove every j in 0..end {
    every i in 0..j { key_of(table, items[i]) <= key_of(table, items[j]) }
  } by {
    @keeps_order(key_of(table, items[i]), key_of(table, items[j]))
  }
}

proof fn comes_from(items: [u64], before: [u64], table: Layout, at: Int) {
  require has_same_slots(items, before, table), 0 <= at < items.size
  claim any item in before { slot_of(table, item) == slot_of(table, items[at]) }
}

proof fn keeps_other_slots(before: [u64], items: [u64], table: Layout, start: Int, end: Int) {
  require 0 <= start <= end <= items.size == before.size
  require every at in 0..items.size { start <= at < end or items[at] == before[at] }
  require has_same_slots(items[start..end], before[start..end], table)
  claim has_same_slots(items, before, table)

  (front, back) = (slots_of(before[..start], table), slots_of(before[end..], table))
  prove slots_of(items, table) == front + slots_of(items[start..end], table) + back
  prove slots_of(before, table) == front + slots_of(before[start..end], table) + back
}

// A key that has the same prefix as `first` fits in the finer packing.
proof fn Packing.narrows_to(self, finer: Packing, table: Layout, item: u64, first: u64) {
  spec (at, key) = (slot_of(table, item), key_of(table, item))

  require @suits(table), table.is_shaped(), @is_packed(item, table), @prefix(item) == @prefix(first)
  require finer == Packing.new(
    @low +% Int.wrap(@prefix(first) <<% @dropped_bits),
    @dropped_bits,
    @position_bits,
  )

  claim slot_of(table, finer.pack(key, at)) == at and finer.is_packed(finer.pack(key, at), table)

  unfold @prefix_for(key)
  splits_a_distance(distance(@low, key), @dropped_bits)
  finer.packs(table, at, @dropped_bits)
}

proof fn splits_a_distance(distance: u64, bits: Int) {
  require 0 <= bits < 64
  claim (distance >> bits) <<% bits <= distance by bits
  claim (distance -% ((distance >> bits) <<% bits)) >> bits == 0 by bits
}
