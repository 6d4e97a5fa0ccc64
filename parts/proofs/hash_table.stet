part of hash_table

spec fn has_lane(lanes: u32, lane: Int) -> Bool { has_bit32(lanes, lane) }

spec fn flattened(groups: [Tags]) -> [u8] {
  opaque

  claim result.size == 16 * groups.size
  claim every at in 0..result.size { result[at] == groups[at / 16][at % 16] }

  range_list(0, 16 * groups.size).map(at => groups[at / 16][at % 16])
}

spec fn HashTable.has_room(self) -> Bool { @size < @limit }

spec fn HashTable.fits(self, vacancy: Vacancy, key: Int) -> Bool {
  vacancy.tag == tag_for(@stretch, key)
    and @layout().can_take(key, 16 * vacancy.group + vacancy.lane)
}

// Some slot is vacant, so a probe can end.
spec fn HashTable.can_probe(self) -> Bool {
  @layout().is_sound() and @layout().occupied() + @layout().tombstones() < @slots.size
}

spec fn HashTable.steps_left(self, key: Int, group: Int) -> Int {
  @groups.size - @layout().scheme.probe(key).steps_to(group)
}

// These tie the code's probes to the layout's.

proof fn HashTable.starts_probing(self, key: Int) {
  require @layout().is_sound(), is_int(key)
  claim @layout().is_probing(key, @first_group(@home_of(key)))
  claim @home_of(key).tag == tag_for(@stretch, key)

  @layout().starts_probing(key)
  masks_a_home(@home_of(key).slot, @groups.size)
}

proof fn masks_a_home(home: Int, groups: Int) {
  require is_int(home), 1 <= groups <= 1 << 56
  claim (home & (16 * groups - 1)) >> 4 == (home >> 4) & (groups - 1)
}

proof fn HashTable.reads_group(self, key: Int, group: Int) {
  require @layout().is_sound(), @layout().is_probing(key, group)
  claim @layout().is_full(group) == every lane in 0..16 { @groups[group][lane] != 0 }
  claim if @layout().position(key) is some(at) {
    if at / 16 == group {
      @groups[group][at % 16] == tag_for(@stretch, key)
    } else {
      @layout().is_full(group)
    }
  }

  @reads_fullness(group)
  @layout().ends_probing(key, group)
}

proof fn HashTable.reads_fullness(self, group: Int) {
  require 0 <= group < @groups.size
  claim @layout().is_full(group) == every lane in 0..16 { @groups[group][lane] != 0 }

  prove every lane in 0..16 { @groups[group][lane] == @layout().tags[16 * group + lane] }
}

proof fn HashTable.keeps_probing(self, key: Int, group: Int) {
  require @can_probe(), is_int(key), @layout().is_probing(key, group), @layout().is_full(group)
  require if @layout().position(key) is some(at) { at / 16 != group }
  claim @layout().is_probing(key, @next_group(group, key))
  claim 0 <= @steps_left(key, @next_group(group, key)) < @steps_left(key, group)

  @layout().keeps_probing(key, group)
  probes.masks_a_step(@groups.size, group, stride_for(key, @seed))
}

// The rest is about a rehash.

// The table has all of `before`'s entries, apart from the slots from `done` on.
spec fn HashTable.lacks_just(self, before: HashTable<V>, slots: [Slot<V>], done: Int) -> Bool {
  opaque
  slots.all_distinct(slot => slot.key)
    and (every n, slot in slots {
      identical(before.lookup(slot.key), some(slot.value)) and (n < done or not @has(slot.key))
    })
    and every key: Int {
      identical(@lookup(key), before.lookup(key))
        or (not @has(key) and any n in max(done, 0)..slots.size { slots[n].key == key })
    }
}

proof fn HashTable.lacks_the_next(self, before: HashTable<V>, slots: [Slot<V>], done: Int) {
  require @lacks_just(before, slots, done), 0 <= done < slots.size
  require @layout().is_sound(), before.layout().is_sound()
  claim not @has(slots[done].key) and @layout().occupied() < before.layout().occupied()

  slot_layout.has_fewer(@layout(), before.layout(), slots[done].key)
}

proof fn HashTable.lacks_one_less(
  self,
  without: HashTable<V>,
  before: HashTable<V>,
  slots: [Slot<V>],
  done: Int,
) {
  require without.lacks_just(before, slots, done), 0 <= done < slots.size
  require every key: Int {
    identical(
      @lookup(key),
      if key == slots[done].key { some(slots[done].value) } else { without.lookup(key) },
    )
  }

  claim @lacks_just(before, slots, done + 1)
}

proof fn HashTable.lacks_nothing(self, before: HashTable<V>, slots: [Slot<V>]) {
  require @lacks_just(before, slots, slots.size), @layout().is_sound(), before.layout().is_sound()
  claim every key: Int { identical(@lookup(key), before.lookup(key)) }
  claim @layout().occupied() == before.layout().occupied()

  slot_layout.has_as_many(@layout(), before.layout())
}

// The groups below `group` have only the keys that stay, their twins have those that move, and the
// other groups are as they were.
spec fn HashTable.is_split_below(self, before: HashTable<V>, group: Int) -> Bool {
  (was, half) = (before.layout(), before.slots.size)
  half == was.tags.size and half <= @slots.size <= 16 * @groups.size and every at, slot in @slots {
    from = if at < half { at } else { at - half }
    is_here = if at < half { was.stays(at, @groups.size) } else { was.moves(from, @groups.size) }
    from < half
      and if 16 * group <= at < half or is_here {
        @layout().tags[at] == was.tags[from] and identical(slot, before.slots[from])
      } else {
        @layout().tags[at] == 0
      }
  }
}

proof fn HashTable.splits_a_group(self, unsplit: HashTable<V>, before: HashTable<V>, group: Int) {
  spec (was, count, half, start) = (before.layout(), @groups.size, before.slots.size, 16 * group)
  spec is_doubling = count != before.groups.size

  require unsplit.is_split_below(before, group),
    0 <= group < before.groups.size,
    unsplit.groups.size == count
  require if is_doubling {
    count == 2 * before.groups.size
      and unsplit.slots.size == half + start
      and @slots.size == half + start + 16
  } else {
    unsplit.slots.size == half and @slots.size == half
  }

  require every other in 0..count {
    other == group or other == before.groups.size + group or @groups[other] == unsplit.groups[other]
  }

  require every at, slot in unsplit.slots {
    (start <= at < start + 16 and not was.stays(at, count)) or identical(@slots[at], slot)
  }

  require every lane in 0..16 {
    @groups[group][lane] == if was.stays(start + lane, count) { was.tags[start + lane] } else { 0 }
  }

  require if is_doubling {
    every lane in 0..16 {
      if was.moves(start + lane, count) {
        @groups[before.groups.size + group][lane] == was.tags[start + lane]
          and identical(@slots[half + start + lane], before.slots[start + lane])
      } else {
        @groups[before.groups.size + group][lane] == 0
      }
    }
  }

  claim @is_split_below(before, group + 1)
}

// `slots` are the ones that are displaced before `end`, and `sources` are their positions.
spec fn HashTable.has_displaced(
  self,
  slots: [Slot<V>],
  sources: [Int],
  groups: Int,
  end: Int,
) -> Bool {
  opaque
  slots.size == sources.size
    and sources.all_distinct(at => at)
    and (every n, at in sources {
      at < end and @layout().is_displaced(at, groups) and identical(slots[n], @slots[at])
    })
    and every at in 0..end {
      if @layout().is_displaced(at, groups) { sources.has(at) }
    }
}

proof fn HashTable.is_split(self, before: HashTable<V>, displaced: [Slot<V>], sources: [Int]) {
  require before.layout().is_sound(),
    @layout().is_shaped(),
    @stretch == before.stretch,
    @seed == before.seed
  require @groups.size == before.groups.size or @groups.size == 2 * before.groups.size
  require @is_split_below(before, before.groups.size)
  require before.has_displaced(displaced, sources, @groups.size, before.slots.size)
  claim @layout().is_sound() and @layout().tombstones() == 0 and @lacks_just(before, displaced, 0)

  slot_layout.splitting(before.layout(), @layout())
  before.layout().positions_are_unique()
  prove every n, slot in displaced { before.layout().position(slot.key) == sources[n] }
}

// A key's first group in a table of twice this many.
spec fn doubled_home(key: Int, stretch: u64, groups: Int) -> Int {
  opaque
  if is_int(key) { (home_for(key, stretch).slot >> 4) & (2 * groups - 1) } else { 0 }
}

spec fn HashTable.has_homes(self, group: Int, groups: Int, here: u32, twin: u32) -> Bool {
  0 <= group < @groups.size
    and 16 * group + 16 <= @slots.size
    and here < 1 << 16
    and twin < 1 << 16
    and every lane in 0..16 {
      home = if @groups[group][lane] > 1 {
        doubled_home(@slots[16 * group + lane].key, @stretch, groups)
      } else {
        -1
      }

      has_lane(here, lane) == (home == group) and has_lane(twin, lane) == (home == groups + group)
    }
}

// Without doubling, a key that would move to the twin is in its first group already.
proof fn HashTable.reads_homes(
  self,
  now: HashTable<V>,
  group: Int,
  count: Int,
  here: u32,
  twin: u32,
) {
  require @layout().is_sound(),
    is_power_of_two(2 * @groups.size),
    count == @groups.size or count == 2 * @groups.size
  require now.stretch == @stretch,
    0 <= group < @groups.size,
    now.has_homes(group, @groups.size, here, twin)
  require every lane in 0..16 {
    now.groups[group][lane] == @layout().tags[16 * group + lane]
      and identical(now.slots[16 * group + lane], @slots[16 * group + lane])
  }

  claim every lane in 0..16 {
    at = 16 * group + lane
    @layout().stays(at, count)
        == (has_lane(here, lane) or (count == @groups.size and has_lane(twin, lane)))
      and @layout().moves(at, count) == (count != @groups.size and has_lane(twin, lane))
  } by {
    @reads_a_home(16 * group + lane, count)
  }
}

proof fn HashTable.reads_a_home(self, at: Int, count: Int) {
  require @layout().is_sound(),
    is_power_of_two(2 * @groups.size),
    count == @groups.size or count == 2 * @groups.size
  claim if @layout().is_occupied(at) {
    doubled = doubled_home(@slots[at].key, @stretch, @groups.size)
    0 <= doubled < 2 * @groups.size
      and @layout().home(at, count) == if doubled < count { doubled } else { doubled - count }
  }

  if @layout().is_occupied(at) {
    key = @slots[at].key
    unfold @layout().home(at, count)
    probes.masks_one_more_bit(@groups.size, @home_of(key).slot >> 4)
  }
}
