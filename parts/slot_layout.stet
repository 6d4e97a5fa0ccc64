// What makes a hash table's keys findable, in terms of plain lists. None of this is compiled.
//
// It leaves out the values, so nothing that a caller writes to one can make a table unsound.
import ./counting { count_in, end_of_keys, is_int }
import ./hash_table { home_for, stride_for }
import ./probes { Probe, is_power_of_two }

// What decides a key's tag and its probe.
pub spec data Scheme { groups: Int, stretch: u64, seed: u64 }

// There's a tag and a key for each slot. A tag of 0 is vacant, and 1 is a tombstone.
pub spec data Layout { scheme: Scheme, tags: List<u8>, keys: List<Int> }

pub spec fn tag_for(stretch: u64, key: Int) -> u8 {
  opaque

  claim result > 1

  if is_int(key) { home_for(key, stretch).tag } else { 2 }
}

pub spec fn Scheme.probe(self, key: Int) -> Probe {
  opaque

  claim result.groups == @groups
  claim if is_power_of_two(@groups) { result.is_valid() }

  if not (is_int(key) and is_power_of_two(@groups)) {
    return Probe { groups: @groups, first: 0, stride: Int(@groups > 1) }
  }

  proof probes.masks_a_stride(@groups, stride_for(key, @seed))
  Probe {
    groups: @groups,
    first: (home_for(key, @stretch).slot >> 4) & (@groups - 1),
    stride: stride_for(key, @seed) & (@groups - 1),
  }
}

pub spec fn Layout.is_occupied(self, at: Int) -> Bool {
  0 <= at < @tags.size and at < @keys.size and @tags[at] > 1
}

// Whether a probe goes on past this group.
pub spec fn Layout.is_full(self, group: Int) -> Bool {
  opaque
  every at in 0..@tags.size { not (16 * group <= at < 16 * group + 16) or @tags[at] != 0 }
}

// Whether a probe for this key gets as far as this group.
pub spec fn Layout.reaches(self, key: Int, group: Int) -> Bool {
  opaque
  probe = @scheme.probe(key)
  every earlier in 0..@scheme.groups {
    probe.steps_to(earlier) >= probe.steps_to(group) or @is_full(earlier)
  }
}

pub spec fn Layout.is_shaped(self) -> Bool {
  is_power_of_two(@scheme.groups) and @tags.size == 16 * @scheme.groups and @keys.size == @tags.size
}

// No key is in two slots, and each has its own tag and is where its probe gets to.
pub spec fn Layout.is_sound(self) -> Bool {
  opaque

  claim if result { @is_shaped() }

  @is_shaped() and every at in 0..@tags.size {
    if @is_occupied(at) {
      is_int(@keys[at])
        and @position(@keys[at]) == at
        and @tags[at] == tag_for(@scheme.stretch, @keys[at])
        and @reaches(@keys[at], at / 16)
    }
  }
}

// The slot that has a key, found by trying them all.
pub spec fn Layout.position(self, key: Int) -> Int? {
  opaque

  claim if result is some(at) { @is_occupied(at) and @keys[at] == key }
  claim if result is none {
    every at in 0..@keys.size { not @is_occupied(at) or @keys[at] != key }
  }

  range_list(0, @keys.size).find_where(at => @is_occupied(at) and @keys[at] == key)
}

pub spec fn Layout.has(self, key: Int) -> Bool { @position(key) is not none }

pub spec fn Layout.occupied(self) -> Int { @tags.count(tag => tag > 1) }

pub spec fn Layout.tombstones(self) -> Int { @tags.count(tag => tag == 1) }

// Whether a key may be stored in this slot.
pub spec fn Layout.can_take(self, key: Int, at: Int) -> Bool {
  not @has(key) and 0 <= at < @tags.size and @tags[at] <= 1 and @reaches(key, at / 16)
}

// Storing a key leaves every full group full, so other keys' probes get as far as they did.
pub proof fn adding(before: Layout, after: Layout, key: Int, at: Int) {
  require before.is_sound(), is_int(key), before.can_take(key, at), after.scheme == before.scheme
  require after.tags == before.tags.with_item_at(at, tag_for(before.scheme.stretch, key))
  require after.keys == before.keys.with_item_at(at, key)
  claim after.is_sound()
  claim every other: Int {
    after.position(other) == if other == key { some(at) } else { before.position(other) }
  }

  claim after.occupied() == before.occupied() + 1 and after.tombstones() <= before.tombstones()

  prove every group in 0..before.scheme.groups {
    if before.is_full(group) { after.is_full(group) }
  }

  prove every i in 0..after.tags.size {
    if after.is_occupied(i) {
      after.position(after.keys[i]) == i and after.reaches(after.keys[i], i / 16)
    }
  }
}

// So does removing one, since it leaves a tombstone in a full group.
pub proof fn removing(before: Layout, after: Layout, at: Int) {
  require before.is_sound(), before.is_occupied(at), after.scheme == before.scheme
  require after.tags == before.tags.with_item_at(at, u8(before.is_full(at / 16)))
  require after.keys == before.keys
  claim after.is_sound()
  claim every key: Int {
    after.position(key) == if key == before.keys[at] { none } else { before.position(key) }
  }

  claim every group in 0..before.scheme.groups { after.is_full(group) == before.is_full(group) }
  claim after.occupied() == before.occupied() - 1
  claim after.tombstones() == before.tombstones() + Int(before.is_full(at / 16))

  prove every group in 0..before.scheme.groups { after.is_full(group) == before.is_full(group) }
  prove every i in 0..after.tags.size {
    if after.is_occupied(i) {
      after.position(after.keys[i]) == i and after.reaches(after.keys[i], i / 16)
    }
  }
}

// Where a slot's key starts its probe in a table of this many groups, or -1 if there's no key.
pub spec fn Layout.home(self, at: Int, groups: Int) -> Int {
  opaque

  claim @is_occupied(at) or result == -1
  claim if is_power_of_two(groups) { result < groups }

  if @is_occupied(at) { Scheme { ..@scheme, groups }.probe(@keys[at]).first } else { -1 }
}

// A rehash leaves a key in its slot, moves it to that slot's twin in the new half, or displaces it.
pub spec fn Layout.stays(self, at: Int, groups: Int) -> Bool {
  at >= 0 and @home(at, groups) == at / 16
}

pub spec fn Layout.moves(self, at: Int, groups: Int) -> Bool {
  at >= 0 and @home(at, groups) == at / 16 + @scheme.groups
}

pub spec fn Layout.is_displaced(self, at: Int, groups: Int) -> Bool {
  @is_occupied(at) and not @stays(at, groups) and not @moves(at, groups)
}

// A table that only has keys in their first groups is sound, whichever groups are full.
pub proof fn splitting(before: Layout, after: Layout) {
  spec (groups, half) = (after.scheme.groups, before.tags.size)

  require before.is_sound(), after.is_shaped(), after.scheme == Scheme { ..before.scheme, groups }
  require groups == before.scheme.groups or groups == 2 * before.scheme.groups
  require every at in 0..half {
    if before.stays(at, groups) {
      after.tags[at] == before.tags[at] and after.keys[at] == before.keys[at]
    } else {
      after.tags[at] == 0
    }
  }

  require every at in half..after.tags.size {
    if before.moves(at - half, groups) {
      after.tags[at] == before.tags[at - half] and after.keys[at] == before.keys[at - half]
    } else {
      after.tags[at] == 0
    }
  }

  claim after.is_sound() and after.tombstones() == 0
  claim every key: Int {
    after.position(key)
      == if before.position(key) is some(at) and not before.is_displaced(at, groups) {
        some(if before.stays(at, groups) { at } else { at + half })
      } else {
        none
      }
  }
}

// A table has fewer keys than one that has all of its keys, and another.
pub proof fn has_fewer(part: Layout, whole: Layout, missing: Int) {
  require part.is_sound(),
    whole.is_sound(),
    is_int(missing),
    whole.has(missing),
    not part.has(missing)
  require every key: Int {
    if part.has(key) { whole.has(key) }
  }

  claim part.occupied() < whole.occupied()

  part.counts_all()
  whole.counts_all()
  counting.differs_at(
    Int.min_value(),
    end_of_keys(),
    missing,
    key => whole.has(key),
    key => whole.has(key) and key != missing,
  )
  counting.is_at_most(
    Int.min_value(),
    end_of_keys(),
    key => part.has(key),
    key => whole.has(key) and key != missing,
  )
}

pub proof fn has_as_many(a: Layout, b: Layout) {
  require a.is_sound(), b.is_sound(), every key: Int { a.has(key) == b.has(key) }
  claim a.occupied() == b.occupied()

  a.counts_all()
  b.counts_all()
}

pub proof fn Layout.positions_are_unique(self) {
  require @is_sound()
  claim every at in 0..@keys.size {
    if @is_occupied(at) { @position(@keys[at]) == at }
  }
}

pub proof fn Layout.is_placed(self, at: Int) {
  require @is_sound()
  claim if @is_occupied(at) {
    is_int(@keys[at])
      and @position(@keys[at]) == at
      and @tags[at] == tag_for(@scheme.stretch, @keys[at])
      and @reaches(@keys[at], at / 16)
  }
}

// What a probe knows when it's at a group: it got there, and hasn't passed its key.
pub spec fn Layout.is_probing(self, key: Int, group: Int) -> Bool {
  opaque

  claim if result { 0 <= group < @scheme.groups and @reaches(key, group) }

  0 <= group < @scheme.groups
    and @reaches(key, group)
    and if @position(key) is some(at) {
      @scheme.probe(key).steps_to(at / 16) >= @scheme.probe(key).steps_to(group)
    }
}

pub proof fn Layout.starts_probing(self, key: Int) {
  require is_power_of_two(@scheme.groups)
  claim @is_probing(key, @scheme.probe(key).first)
}

// A probe can only end at a group that isn't full, if its key isn't there.
pub proof fn Layout.ends_probing(self, key: Int, group: Int) {
  require @is_sound(), @is_probing(key, group)
  claim if @position(key) is some(at) {
    @tags[at] == tag_for(@scheme.stretch, key) and (at / 16 == group or @is_full(group))
  }

  if @position(key) is some(at) { @scheme.probe(key).skips_nothing(group) }
}

// Some group has a vacant slot, so a probe never runs out of groups.
pub proof fn Layout.keeps_probing(self, key: Int, group: Int) {
  spec probe = @scheme.probe(key)

  require @is_sound(), @occupied() + @tombstones() < @tags.size
  require @is_probing(key, group), @is_full(group)
  require if @position(key) is some(at) { at / 16 != group }

  claim @is_probing(key, probe.after(group))
  claim probe.steps_to(probe.after(group)) == probe.steps_to(group) + 1

  prove @tags.count(tag => tag == 0) + @occupied() + @tombstones() == @tags.size
  probe.skips_nothing(group)
  if @tags.find_where(tag => tag == 0) is some(vacant) {
    prove not @is_full(vacant / 16)

    // All the groups so far were full, so that one is still ahead.
    prove probe.steps_to(vacant / 16) > probe.steps_to(group)
  }
}

// The number of keys from `first` up to, but not including, `end`.
pub spec fn Layout.count(self, first: Int, end: Int) -> Int {
  count_in(first, end, key => @has(key))
}

pub spec fn Layout.count_below(self, end: Int) -> Int { @count(Int.min_value(), end) }

pub spec fn Layout.is_between(self, at: Int, first: Int, end: Int) -> Bool {
  @is_occupied(at) and @keys.get(at) is some(key) and first <= key < end
}

// The number of those keys that are in the first `slots` slots.
pub spec fn Layout.count_before(self, slots: Int, first: Int, end: Int) -> Int {
  count_in(0, slots, at => @is_between(at, first, end))
}

// Keys can be counted by their slots.
pub proof fn Layout.counts_by_slot(self, first: Int, end: Int) {
  require @is_sound()
  claim @count(first, end) == @count_before(@tags.size, first, end)

  @counts_by_first_slots(@tags.size, first, end)
  counting.matches(first, end, key => @has(key), key => @is_before(key, @tags.size))
}

// A scan has gone on from the slot `from` to the next key, which is at `at`.
pub proof fn Layout.visits(self, from: Int, at: Int, first: Int, end: Int) {
  require @is_sound(), 0 <= from <= at, @is_occupied(at)
  require every skipped in from..at { not @is_occupied(skipped) }
  claim @count_before(at + 1, first, end)
    == @count_before(from, first, end) + Int(first <= @keys[at] < end)
  claim @count_before(at + 1, first, end) <= @count(first, end)

  counting.narrows(0, 0, from, at, slot => @is_between(slot, first, end))
  @counts_by_slot(first, end)
}

// A scan has found no more keys from the slot `from` on.
pub proof fn Layout.has_visited_all(self, from: Int, first: Int, end: Int) {
  require @is_sound(), 0 <= from <= @tags.size
  require every skipped in from..@tags.size { not @is_occupied(skipped) }
  claim @count_before(from, first, end) == @count(first, end)

  @counts_by_slot(first, end)
}

pub proof fn Layout.counts_all(self) {
  require @is_sound()
  claim @count(Int.min_value(), end_of_keys()) == @occupied()

  @counts_by_slot(Int.min_value(), end_of_keys())
}

// The count below a key tells whether either side of it is empty.
pub proof fn Layout.counts_each_side(self, middle: Int) {
  require @is_sound(), is_int(middle)
  claim @count_below(middle) + @count(middle, end_of_keys()) == @occupied()
  claim if @count_below(middle) == 0 {
    every key in Int.min_value()..middle { not @has(key) }
  }

  claim if @count_below(middle) == @occupied() {
    every key in middle..end_of_keys() { not @has(key) }
  }

  @counts_all()
  counting.is_zero_just_if_none(middle, end_of_keys(), key => @has(key))
}

// At most one key has come or gone, and the count below `middle` follows it.
pub proof fn Layout.differs_below(self, before: Layout, at: Int, middle: Int) {
  require @is_sound(), is_int(middle)
  require every key: Int { key == at or @has(key) == before.has(key) }

  claim 0 <= @count_below(middle) <= @occupied()
  claim @count_below(middle) - before.count_below(middle)
    == if is_int(at) and at < middle { Int(@has(at)) - Int(before.has(at)) } else { 0 }

  @counts_each_side(middle)
  counting.differs_at(Int.min_value(), middle, at, key => before.has(key), key => @has(key))
}

// A table has only changed below `middle`, or only from there up.
pub proof fn Layout.changes_one_side(self, before: Layout, middle: Int, is_below: Bool) {
  require @is_sound(), before.is_sound(), is_int(middle)
  require every key: Int { (key < middle) == is_below or @has(key) == before.has(key) }
  claim @count_below(middle) - before.count_below(middle)
    == if is_below { @occupied() - before.occupied() } else { 0 }

  @counts_each_side(middle)
  before.counts_each_side(middle)
}

pub spec fn Layout.is_before(self, key: Int, slot: Int) -> Bool {
  @position(key) is some(at) and at < slot
}

proof fn Layout.counts_by_first_slots(self, slots: Int, first: Int, end: Int) {
  require @is_sound(), 0 <= slots <= @tags.size
  decreases slots
  claim count_in(first, end, key => @is_before(key, slots)) == @count_before(slots, first, end)

  if slots == 0 {
    counting.is_zero(first, end, key => @is_before(key, slots))
  } else {
    @counts_by_first_slots(slots - 1, first, end)
    counting.differs_at(
      first,
      end,
      @keys[slots - 1],
      key => @is_before(key, slots),
      key => @is_before(key, slots - 1),
    )
  }
}
