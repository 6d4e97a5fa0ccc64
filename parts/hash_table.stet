// The hash table for keys that lie outside the direct range.
//
// It uses open addressing, in groups of 16 slots. Each slot has a one-byte tag, so that a probe can
// test a whole group at once.
//
// Many strays are neighbors: they're waiting to become direct, or belong to a second series. So a
// key's first group is chosen by a hash that keeps neighbors together, and they're stored, counted
// and moved in one sweep through memory. A key that finds that group full goes on to groups that a
// scrambling hash chooses, so that no pattern of keys makes probes long.
import masks
import ./counting { end_of_keys, is_int }
import ./direct { Direct }
import ./probes { is_power_of_two }
import ./slot_layout { Layout, Scheme, tag_for }

part proofs/hash_table

pub const group_size = 16

// How far ahead, in a list of keys to look up, `prefetch_key` should be.
pub const keys_ahead = 16

// How far ahead of a scan the slots are fetched.
const groups_ahead = 16

type Tags = [u8; group_size]

// A probe stops at a group that has a vacant slot. So a key that's removed from a full group leaves
// a tombstone, which another key may take. Any other tag comes from the key's hash.
const vacant: u8 = 0
const tombstone: u8 = 1

// A slot that isn't occupied holds the map's blank value, and its key means nothing.
data Slot<V: Owned + Copy> { key: Int, value: V }

pub type HashTable<V: Owned + Copy> {
  // The number of groups is a power of two.
  groups: List<Tags>,
  slots: List<Slot<V>>,
  // The fraction, out of 2^64, by which `home_of` stretches keys.
  stretch: u64,
  pub readonly seed: u64,
  pub readonly size: Size = 0,
  // The table is rehashed before it takes more keys than this. It's 0 if there are many tombstones.
  limit: Int,
  // This is a bound, and there may be fewer.
  tombstones: Int = 0,
}

// Scrambles a key. Keys with a regular stride still cluster after one multiplication, so there are
// two.
pub fn hash(key: Int, seed: u64) -> u64 {
  mixed = u64.wrap(key) ^ seed
  folded = mixed.mul_high(0x9e37_79b9_7f4a_7c15) ^ (mixed *% 0x9e37_79b9_7f4a_7c15)
  folded *% 0xbf58_476d_1ce4_e5b9
}

// The low bits of `slot` are the one that a key prefers, in a table of any size.
pub data Home { slot: Int, tag: u8 }

type Lane = Int where 0 <= it < group_size

// A free slot, and the tag of the key that it was found for.
pub type Vacancy { group: Int, lane: Lane, tag: u8 }

// Multiplies a key by about 1.01. The whole part keeps neighbors together, yet spreads out keys
// with a large stride. The fraction differs among neighbors, and so makes a good tag.
pub inline fn home_for(key: Int, stretch: u64) -> Home {
  bits = u64.wrap(key)
  Home {
    slot: Int.wrap(bits +% bits.mul_high(stretch)),
    tag: max(u8.wrap((bits *% stretch) >> 56), tombstone + 1),
  }
}

inline fn HashTable.home_of(self, key: Int) -> Home { home_for(key, @stretch) }

// The stride is odd, so a probe reaches every group.
pub inline fn stride_for(key: Int, seed: u64) -> Int {
  Int.wrap(hash(key, seed).rotate_left(32) | 1)
}

inline fn lanes_with(tags: Tags, tag: u8) -> u32 {
  claim result < 1 << 16 and every lane in 0..16 { has_lane(result, lane) == (tags[lane] == tag) }
  claim (result == 0) == every lane in 0..16 { tags[lane] != tag }

  masks.bitmask_x16(lane => tags[lane] == tag)
}

inline fn free_lanes(tags: Tags) -> u32 {
  claim result < 1 << 16 and every lane in 0..16 { has_lane(result, lane) == (tags[lane] <= 1) }
  claim (result == 0) == every lane in 0..16 { tags[lane] > 1 }

  masks.bitmask_x16(lane => tags[lane] <= tombstone)
}

// Removes the lowest of some lanes, and returns it.
inline fn pop_lane(edit lanes: u32) -> Lane {
  proved require 0 < lanes < 1 << 16
  claim lanes < old lanes and has_lane(old lanes, result)
  claim every lane in 0..result { not has_lane(old lanes, lane) }
  claim every lane in 0..16 {
    has_lane(lanes, lane) == (has_lane(old lanes, lane) and lane != result)
  }

  lane = lanes.trailing_zeros() & 15
  lanes &= lanes - 1
  lane
}

inline fn pop_last_lane(edit lanes: u32) -> Lane {
  proved require 0 < lanes < 1 << 16
  claim lanes < old lanes and has_lane(old lanes, result)
  claim every lane in result + 1..32 { not has_lane(old lanes, lane) }
  claim every lane in 0..32 {
    has_lane(lanes, lane) == (has_lane(old lanes, lane) and lane != result)
  }

  lane = (lanes.bit_width() - 1) & 15
  lanes ^= u32(1) << lane
  lane
}

inline fn prefetch_group<V: Owned + Copy>(slots: [Slot<V>], group: Int) {
  for lane in 0..group_size by 4 { slots.prefetch(group * group_size + lane) }
}

inline fn only_lanes(tags: Tags, lanes: u32) -> Tags {
  claim every lane in 0..16 {
    result[lane] == if has_lane(lanes, lane) { tags[lane] } else { 0 }
  }

  var kept = tags
  for lane in 0..group_size {
    kept[lane] = if ((lanes >> lane) & 1) != 0 { tags[lane] } else { vacant }
  }

  kept
}

inline fn occupied_lanes(tags: Tags) -> u32 {
  claim result < 1 << 16 and every lane in 0..16 { has_lane(result, lane) == (tags[lane] > 1) }

  free_lanes(tags) ^ 0xffff
}

// The most keys that a table may hold. Probes get much longer when it's over three quarters full.
fn key_limit(slot_count: Int) -> Int { slot_count - (slot_count >> 2) }

internal fn HashTable.new(room: Int, blank: V, seed: u64) -> HashTable<V> {
  proved require room <= 1 << 56
  claim result.is_valid() and result.size == 0 and every key: Int { not result.has(key) }

  var slot_count = group_size
  while key_limit(slot_count) < room {
    invariant slot_count % 16 == 0 and slot_count <= 1 << 58 and is_power_of_two(slot_count / 16)
    decreases (1 << 58) - slot_count

    proof probes.doubles(slot_count / 16)
    slot_count *= 2
  }

  HashTable {
    groups: List.filled(slot_count / group_size, [vacant; group_size]),
    slots: List.filled(slot_count, Slot { key: 0, value: blank }),
    stretch: (0x9e37_79b9_7f4a_7c15 ^ (hash(0, seed) >> 4)) >> 6,
    seed,
    limit: key_limit(slot_count),
  }
}

pub fn HashTable.slot_count(self) -> Int { @slots.size }

fn HashTable.prefetch(self, at: Int) { @slots.prefetch(at) }

internal fn HashTable.is_occupied(self, at: Int) -> Bool {
  proved require @is_valid() and 0 <= at < @slot_count()

  @groups[at >> 4][at & 15] > tombstone
}

internal fn HashTable.key_at(self, at: Int) -> Int {
  proved require 0 <= at < @slot_count()

  @slots[at].key
}

pub fn HashTable.value_at(self, at: Int) -> edit V { @slots[at].value }

inline fn HashTable.preferred_slot(self, home: Home) -> Int { home.slot & (@slots.size - 1) }

inline fn HashTable.first_group(self, home: Home) -> Int { @preferred_slot(home) >> 4 }

inline fn HashTable.next_group(self, group: Int, key: Int) -> Int {
  (group +% stride_for(key, @seed)) & (@groups.size - 1)
}

// Starts to fetch what `find` is likely to read for a key.
pub inline fn HashTable.prefetch_key(self, key: Int) {
  group = @first_group(@home_of(key))
  @groups.prefetch(group)
  prefetch_group(@slots, group)
}

// Returns the position of the slot that holds a key.
internal inline fn HashTable.find(self, key: Int) -> Int? {
  proved require @is_valid()
  claim result == @layout().position(key)

  home = @home_of(key)
  @prefetch(@preferred_slot(home))
  group = @first_group(home)
  proof @starts_probing(key)
  proof @reads_group(key, group)
  matches = lanes_with(@groups[group], home.tag)
  if matches != 0 {
    at = group * group_size + matches.trailing_zeros()
    prove has_lane(matches, matches.trailing_zeros())
    proof @layout().is_placed(at)
    if @slots[at].key == key { return at }
  } else if lanes_with(@groups[group], vacant) != 0 {
    return none
  }

  @find_by_probing(key)
}

simd fn HashTable.find_by_probing(self, key: Int) -> Int? {
  proved require @is_valid()
  claim if result is some(at) { 0 <= at < @slots.size }
  claim result == @layout().position(key)

  home = @home_of(key)
  var group = @first_group(home)
  proof @starts_probing(key)
  loop {
    decreases @steps_left(key, group)

    proof @reads_group(key, group)
    var matches = lanes_with(@groups[group], home.tag)
    while matches != 0 {
      invariant every lane in 0..16 {
        if has_lane(matches, lane) { @groups[group][lane] == home.tag }
      }

      invariant if @layout().position(key) is some(at) and at / 16 == group {
        has_lane(matches, at % 16)
      }

      decreases matches

      at = group * group_size + pop_lane(edit matches)
      proof @layout().is_placed(at)
      if @slots[at].key == key { return at }
    }

    if lanes_with(@groups[group], vacant) != 0 { return none }
    proof @keeps_probing(key, group)
    group = @next_group(group, key)
  }
}

// Returns the slot for a new key, if its first group shows that it's new and has room for it, as it
// usually does. This is a shortcut for `find` and then `add`.
internal inline fn HashTable.vacancy_for(self, key: Int) -> Vacancy? {
  proved require @is_valid()
  claim if result is some(vacancy) { @can_add(vacancy, key) and not @has(key) }

  home = @home_of(key)
  @prefetch(@preferred_slot(home))
  group = @first_group(home)
  proof @starts_probing(key)
  proof @reads_group(key, group)
  vacancies = lanes_with(@groups[group], vacant)
  if vacancies == 0 or lanes_with(@groups[group], home.tag) != 0 or @size >= @limit { return none }
  Vacancy { group, lane: nearest_lane(vacancies, home), tag: home.tag }
}

// Stores a key in the slot that `vacancy_for` or `make_vacancy` has just returned for it.
internal inline fn HashTable.add_at(edit self, vacancy: Vacancy, key: Int, take value: V) {
  proved require @is_valid() and @can_add(vacancy, key)
  claim @is_valid() and @size == old @size + 1
  claim every other: Int {
    identical(@lookup(other), if other == key { some(value) } else { (old self).lookup(other) })
  }

  @size += 1
  @occupy(vacancy, key, value)
}

// Stores a key that isn't in the table yet.
internal inline fn HashTable.add(edit self, key: Int, take value: V, blank: V) {
  proved require @is_valid() and not @has(key)
  claim @is_valid() and @size == old @size + 1
  claim every other: Int {
    identical(@lookup(other), if other == key { some(value) } else { (old self).lookup(other) })
  }

  vacancy = @make_vacancy(key, blank)
  @add_at(vacancy, key, value)
}

// Returns the slot for a key that isn't in the table yet, after rehashing if there's no room.
internal inline fn HashTable.make_vacancy(edit self, key: Int, blank: V) -> Vacancy {
  proved require @is_valid() and not @has(key)
  claim @is_valid() and @size == old @size and @can_add(result, key)
  claim every other: Int { identical(@lookup(other), (old self).lookup(other)) }

  if @size >= @limit { @rehash(blank) }
  @free_slot_for(key)
}

// Finds the first group of a key's probe that has a free slot.
inline fn HashTable.free_slot_for(self, key: Int) -> Vacancy {
  proved require @can_probe() and not @has(key)
  claim @fits(result, key)

  home = @home_of(key)
  var group = @first_group(home), free = free_lanes(@groups[group])
  proof @starts_probing(key)
  while free == 0 {
    invariant @layout().is_probing(key, group) and free == free_lanes(@groups[group])
    decreases @steps_left(key, group)

    proof @keeps_probing(key, group)
    group = @next_group(group, key)
    free = free_lanes(@groups[group])
  }

  Vacancy { group, lane: nearest_lane(free, home), tag: home.tag }
}

// Returns the first of these lanes, going round the group from the one that a key prefers.
inline fn nearest_lane(lanes: u32, home: Home) -> Lane {
  proved require 0 < lanes < 1 << 16
  claim has_lane(lanes, result)

  preferred = home.slot & 15
  (preferred + ((lanes | (lanes <<% 16)) >> preferred).trailing_zeros()) & 15
}

inline fn HashTable.occupy(edit self, vacancy: Vacancy, key: Int, take value: V) {
  proved require @layout().is_sound() and @fits(vacancy, key)
  claim @layout().is_sound()
  claim identical(self, HashTable { ..old self, groups: @groups, slots: @slots })
    and @slots.size == old @slots.size
  claim @layout().occupied() == (old self).layout().occupied() + 1
  claim @layout().tombstones() <= (old self).layout().tombstones()
  claim every other: Int {
    identical(@lookup(other), if other == key { some(value) } else { (old self).lookup(other) })
  }

  spec before = @layout()
  at = vacancy.group * group_size + vacancy.lane
  @groups[vacancy.group][vacancy.lane] = vacancy.tag
  @slots[at] = Slot { key, value }
  proof slot_layout.adding(before, @layout(), key, at)
}

// Drops the tombstones, and doubles the table if it's full.
//
// A key that's in its first group keeps its lane, in that group or in its twin in the new half. The
// few others are taken out, and settled again.
simd fn HashTable.rehash(edit self, blank: V) {
  proved require @is_valid()
  claim @is_valid() and @size == old @size and @has_room()
  claim every key: Int { identical(@lookup(key), (old self).lookup(key)) }

  spec before = self
  displaced = @send_home(@size >= key_limit(@slots.size), blank)
  spec (all, slot_count) = (displaced, @slots.size)
  for done, Slot { key, value } in take displaced {
    invariant @layout().is_sound() and @layout().tombstones() == 0 and @slots.size == slot_count

    proof @lacks_the_next(before, all, done)
    spec without = self
    @occupy(@free_slot_for(key), key, value)
    proof @lacks_one_less(without, before, all, done)
  }

  proof @lacks_nothing(before, all)
  @tombstones = 0
  @limit = key_limit(@slots.size)
}

// Leaves only the keys that are in their first group, and returns the others.
inline fn HashTable.send_home(edit self, is_doubling: Bool, blank: V) -> List<Slot<V>> {
  proved require @layout().is_sound()
  claim @layout().is_sound() and @layout().tombstones() == 0 and @lacks_just(old self, result, 0)
  claim identical(self, HashTable { ..old self, groups: @groups, slots: @slots })
  claim @slots.size == if is_doubling { 2 * old @slots.size } else { old @slots.size }

  var displaced = List<Slot<V>>()
  old_count = @groups.size
  spec (before, count) = (self, if is_doubling { 2 * old_count } else { old_count })
  spec var sources = List<Int>()
  proof probes.doubles(old_count)
  if is_doubling {
    @groups.grow_by(old_count, [vacant; group_size])
    @slots.reserve_exact(@slots.size)
  }

  for group in 0..old_count {
    invariant @groups.size == count
      and @slots.size == 16 * (old_count + if is_doubling { group } else { 0 })
    invariant @is_split_below(before, group)

    prefetch_group(@slots, group + groups_ahead)
    (start, tags) = (group * group_size, @groups[group])
    spec unsplit = self
    HomeLanes { here, twin } = @homes_in(group, old_count)
    proof before.reads_homes(self, group, count, here, twin)
    var rest = occupied_lanes(tags) & ~(here | twin)
    spec var next = 0
    while rest != 0 {
      invariant rest < 1 << 16 and 0 <= next <= 16 and @slots.size == unsplit.slots.size
      invariant every lane in 0..16 {
        has_lane(rest, lane) == (lane >= next and before.layout().is_displaced(start + lane, count))
      }

      invariant every at, slot in @slots {
        (start <= at < start + next and before.layout().is_displaced(at, count))
          or identical(slot, unsplit.slots[at])
      }

      invariant before.has_displaced(displaced, sources, count, start + next)
      decreases rest

      at = start + pop_lane(edit rest)
      displaced.push(replace(edit @slots[at], Slot { key: 0, value: blank }))
      spec sources = sources + [at]
      spec next = at - start + 1
    }

    if is_doubling {
      @groups[group] = only_lanes(tags, here)
      @groups[old_count + group] = only_lanes(tags, twin)

      // The new half is added a group at a time, so that it's only brought into the cache once.
      add_twin_group(edit @slots, start, twin, blank)
    } else {
      @groups[group] = only_lanes(tags, here | twin)
    }

    proof @splits_a_group(unsplit, before, group)
  }

  proof @is_split(before, displaced, sources)
  displaced
}

// Adds a group of slots, and moves these lanes there from the group at `start`.
inline fn add_twin_group<V: Owned + Copy>(
  edit slots: List<Slot<V>>,
  start: Int,
  lanes: u32,
  blank: V,
) {
  proved require 0 <= start <= slots.size - 16 and lanes < 1 << 16
  claim slots.size == old slots.size + 16
  claim every at, slot in old slots {
    has_lane(lanes, at - start) and at < start + 16 or identical(slots[at], slot)
  }

  claim every lane in 0..16 {
    if has_lane(lanes, lane) {
      identical(slots[old slots.size + lane], (old slots)[start + lane])
    }
  }

  twin_start = slots.size
  slots.grow_by(group_size, Slot { key: 0, value: blank })
  var rest = lanes
  while rest != 0 {
    invariant every at in 0..twin_start {
      (start <= at < start + 16 and has_lane(lanes, at - start) and not has_lane(rest, at - start))
        or identical(slots[at], (old slots)[at])
    }

    invariant every lane in 0..16 {
      if has_lane(rest, lane) {
        has_lane(lanes, lane)
      } else {
        not has_lane(lanes, lane) or identical(slots[twin_start + lane], (old slots)[start + lane])
      }
    }

    decreases rest

    lane = pop_lane(edit rest)
    slots.swap(start + lane, twin_start + lane)
  }
}

// The lanes of a group whose keys would start their probes there, or in its twin, if the table's
// `count` groups were doubled.
data HomeLanes { here: u32, twin: u32 }

inline fn HashTable.homes_in(self, group: Int, count: Int) -> HomeLanes {
  proved require 0 <= group < count <= @groups.size and 16 * count <= @slots.size
  claim @has_homes(group, count, result.here, result.twin)

  slots = @slots[group * group_size..(group + 1) * group_size]
  var here: u32 = 0, twin: u32 = 0
  for lane in 0..group_size {
    invariant every k in 0..32 {
      has_lane(here, k) == (k < lane and doubled_home(slots[k].key, @stretch, count) == group)
    }

    invariant every k in 0..32 {
      has_lane(twin, k)
        == (k < lane and doubled_home(slots[k].key, @stretch, count) == count + group)
    }

    first_group = (@home_of(slots[lane].key).slot >> 4) & (2 * count - 1)
    prove first_group == doubled_home(slots[lane].key, @stretch, count)

    here |= u32(first_group == group) << lane
    twin |= u32(first_group == count + group) << lane
  }

  occupied = occupied_lanes(@groups[group])
  HomeLanes { here: here & occupied, twin: twin & occupied }
}

// At least an eighth of the slots always stay vacant, so that probes end soon.
inline fn HashTable.count_tombstones(edit self, count: Int) {
  @tombstones += count
  if @tombstones > @slots.size >> 3 { @limit = 0 }
}

// Moves the keys to the smallest table that holds them, if that's smaller than this one.
internal fn HashTable.shrink_to_fit(edit self, blank: V) {
  proved require @is_valid()
  claim @is_valid() and every key: Int { identical(@lookup(key), (old self).lookup(key)) }

  if @groups.size == 1 or @size > key_limit(@slots.size / 2) { return }
  var larger = replace(edit self, HashTable.new(@size, blank, @seed)).drain()
  while larger.pop() is some((key, value)) {
    invariant every other: Int {
      identical(larger.lookup(other) else @lookup(other), (old self).lookup(other))
        and not (larger.has(other) and @has(other))
    }

    decreases larger.slots_left()

    @add(key, value, blank)
  }

  larger.finish()
}

// A table that's being taken apart. Slots are popped from the end, since that moves a value without
// writing anything in its place.
pub type Drain<V: Owned + Copy> {
  groups: List<Tags>,
  slots: List<Slot<V>>,
  // The last group that was started, and its lanes that still have keys.
  group: Int,
  lanes: u32 = 0,
  layout: ProofOnly<Layout>,
}
  claim @layout.is_sound() and @layout.tags == flattened(@groups)
  claim 0 <= @group <= @groups.size
    and 16 * @group <= @slots.size <= min(16 * @group + 16, @layout.tags.size)
  claim every at, slot in @slots { slot.key == @layout.keys[at] }
  claim @lanes < 1 << 16 and every lane in 0..16 {
    has_lane(@lanes, lane)
      == (16 * @group + lane < @slots.size and @layout.is_occupied(16 * @group + lane))
  }

internal inline fn HashTable.drain(take self) -> Drain<V> {
  proved require @is_valid()
  claim every key: Int { identical(result.lookup(key), @lookup(key)) }

  spec whole = @layout()
  HashTable { groups, slots, .. } = take self
  Drain { group: groups.size, groups, slots, layout: proof_only(whole) }
}

// Frees the lists. Dropping the whole Drain would keep it out of registers in the caller's loop.
pub inline fn Drain.finish(take self) {
  Drain { groups, slots, .. } = take self
  _ = groups
  _ = slots
}

// Removes any one key, and returns it with its value.
pub inline fn Drain.pop(edit self) -> (Int, V)? {
  claim if result is some((key, value)) {
    identical(some(value), (old self).lookup(key))
      and not @has(key)
      and 0 <= @slots_left() < (old self).slots_left()
      and every other: Int {
        other == key or identical(@lookup(other), (old self).lookup(other))
      }
  } else {
    every key: Int { not (old self).has(key) }
  }

  var group = @group, lanes = @lanes
  while lanes == 0 {
    invariant every at in 16 * group + 16..@slots.size { not @layout.is_occupied(at) }
    invariant every lane in 0..16 {
      has_lane(lanes, lane)
        == (16 * group + lane < @slots.size and @layout.is_occupied(16 * group + lane))
    }

    decreases group

    if group == 0 { return none }
    group -= 1
    prefetch_group(@slots, group - groups_ahead)
    lanes = occupied_lanes(@groups[group])
  }

  lane = pop_last_lane(edit lanes)

  (@group, @lanes) = (group, lanes)
  @slots.truncate(group * group_size + lane + 1)
  Slot { key, value } = @slots.pop() else never
  (key, value)
}

internal fn HashTable.remove(edit self, key: Int, blank: V) -> V? {
  proved require @is_valid()
  claim @is_valid() and identical(result, (old self).lookup(key))
  claim @size == old @size - Int(result is not none)
  claim every other: Int {
    if other == key { not @has(other) } else { identical(@lookup(other), (old self).lookup(other)) }
  }

  at = try @find(key)
  proof @reads_fullness(at / 16)
  @vacate(at, lanes_with(@groups[at >> 4], vacant) == 0, blank)
}

// Removes the key in a slot, and returns its value. `is_full` says whether its group is full.
inline fn HashTable.vacate(edit self, at: Int, is_full: Bool, blank: V) -> V {
  spec before = (old self).layout()
  proved require @is_valid() and @layout().is_occupied(at) and is_full == @layout().is_full(at / 16)
  claim @is_valid()
    and @size == old @size - 1
    and identical(some(result), (old self).lookup(before.keys[at]))
  claim @layout().keys == before.keys
    and @layout().tags == before.tags.with_item_at(at, u8(is_full))
  claim @layout().is_full(at / 16) == is_full
  claim every other: Int {
    if other == before.keys[at] {
      not @has(other)
    } else {
      identical(@lookup(other), (old self).lookup(other))
    }
  }

  @groups[at >> 4][at & 15] = if is_full { tombstone } else { vacant }
  @count_tombstones(Int(is_full))
  @size -= 1
  value = replace(edit @slots[at].value, blank)
  proof slot_layout.removing(before, @layout(), at)
  value
}

// A pass over the slots that have keys, in order. It's for one table, and the only change that it
// allows there is to remove the key that it's at.
pub type Scan {
  // The last group that was started, and its occupied lanes that are yet to be visited.
  group: Int = -1,
  lanes: u32 = 0,
  is_full: Bool = false,
  // The number of slots that it has passed.
  pub readonly done: ProofOnly<Int> = proof_only(0),
}

pub inline fn Scan.new() -> Scan { Scan {} }

// Returns the position of the next slot that has a key.
internal inline fn HashTable.next_slot(self, edit scan: Scan) -> Int? {
  proved require @layout().is_sound() and scan.is_in(@layout())
  claim if result is some(at) {
    scan.is_in(@layout())
      and old scan.done <= at
      and scan.done == at + 1
      and @layout().is_occupied(at)
      and scan.is_full_at(@layout(), at)
  }

  claim every at in old scan.done..(result else @layout().tags.size) {
    not @layout().is_occupied(at)
  }

  while scan.lanes == 0 {
    invariant scan.is_in(@layout()) and old scan.done <= scan.done
    invariant every at in old scan.done..scan.done { not @layout().is_occupied(at) }
    decreases @groups.size - scan.group

    if scan.group + 1 == @groups.size { return none }
    scan.group += 1
    prefetch_group(@slots, scan.group + groups_ahead)
    scan.lanes = occupied_lanes(@groups[scan.group])
    scan.is_full = lanes_with(@groups[scan.group], vacant) == 0
    scan.done = proof_only(16 * scan.group)
    proof @reads_fullness(scan.group)
  }

  at = scan.group * group_size + pop_lane(edit scan.lanes)
  scan.done = proof_only(at + 1)
  at
}

// Returns the number of keys that are less than `end`, by a scan.
internal fn HashTable.count_below(self, end: Int) -> Size {
  spec table = @layout()
  proved require @is_valid()
  claim result == table.count_below(end)

  var count = 0, scan = Scan.new()
  spec var done = 0
  while @next_slot(edit scan) is some(at) {
    invariant scan.is_in(table) and done == scan.done

    // It has counted the keys in the slots so far.
    invariant count == table.count_before(done, Int.min_value(), end)
    decreases table.tags.size - scan.done

    count += Int(@key_at(at) < end)
    proof table.visits(done, at, Int.min_value(), end)
    spec done = at + 1
  }

  proof table.has_visited_all(done, Int.min_value(), end)
  count
}

// The number of keys that can be looked up in about the time that a scan takes.
pub fn HashTable.scan_cost(self) -> Int { @groups.size + @size / 4 }

// Removes the keys from `first` to `last`, inclusive, by a scan.
internal fn HashTable.remove_between(edit self, first: Int, last: Int, blank: V) {
  proved require @is_valid()
  claim @is_valid() and every key: Int {
    identical(@lookup(key), if first <= key <= last { none } else { (old self).lookup(key) })
  }

  spec before = @layout()
  var scan = Scan.new()
  while @next_slot(edit scan) is some(at) {
    invariant scan.is_in(@layout()) and @has_swept(old self, first, last, scan.done)
    decreases before.tags.size - scan.done

    proof before.is_placed(at)
    if first <= @slots[at].key <= last { _ = @vacate(at, scan.is_full, blank) }
  }
}

// Moves the keys that an array covers into it. `left` is a guess at how many that leaves. If most
// of them go, it's quicker to put the rest in a new table.
internal simd fn HashTable.hand_over(edit self, edit direct: Direct<V>, left: Size, blank: V) {
  proved require @is_valid()
  claim @has_handed_over(direct, old self, old direct)

  (first, last) = direct.span.keys() else return
  if 2 * left <= @size { return @rebuild_beside(edit direct, left, blank) }
  spec before = @layout()
  var scan = Scan.new()
  while @next_slot(edit scan) is some(at) {
    invariant scan.is_in(@layout()) and @has_swept(old self, first, last, scan.done)
    invariant direct.span == old direct.span and every key: Int {
      has_left = (old self).has(key) and not @has(key)
      identical(
        direct.lookup(key),
        if has_left { (old self).lookup(key) } else { (old direct).lookup(key) },
      )
    }

    decreases before.tags.size - scan.done

    key = @slots[at].key
    proof before.is_placed(at)
    if first <= key <= last { direct.add(key, @vacate(at, scan.is_full, blank), blank) }
  }
}

inline fn HashTable.rebuild_beside(edit self, edit direct: Direct<V>, room: Size, blank: V) {
  proved require @is_valid()
  claim @has_handed_over(direct, old self, old direct)

  var larger = replace(edit self, HashTable.new(room, blank, @seed)).drain()
  while larger.pop() is some((key, value)) {
    invariant every other: Int {
      (was, is_covered) = ((old self).lookup(other), direct.span.has_key(other))
      popped = if larger.has(other) { none } else { was }
      (not larger.has(other) or identical(larger.lookup(other), was))
        and identical(@lookup(other), if is_covered { none } else { popped })
        and identical(
          direct.lookup(other),
          (if is_covered { popped } else { none }) else (old direct).lookup(other),
        )
    }

    decreases larger.slots_left()

    if direct.offer(key, value, blank) is some(stray) { @add(key, stray, blank) }
  }

  larger.finish()
}

// The claims above are written in terms of these, which are never compiled.

pub spec fn HashTable.layout(self) -> Layout {
  Layout {
    scheme: Scheme { groups: @groups.size, stretch: @stretch, seed: @seed },
    tags: flattened(@groups),
    keys: @slots.map(slot => slot.key),
  }
}

pub spec fn HashTable.has(self, key: Int) -> Bool { @layout().has(key) }

// A key's value, found by trying every slot.
pub spec fn HashTable.lookup(self, key: Int) -> V? {
  if @layout().position(key) is some(at) { @slots[at].value } else { none }
}

pub spec fn HashTable.is_valid(self) -> Bool {
  @layout().is_sound()
    and @size == @layout().occupied()
    and 4 * @size <= 3 * @slots.size
    and @layout().tombstones() <= @tombstones
    and 8 * (@size + @tombstones) <= 7 * @slots.size
    and (@limit == 0 or (4 * @limit == 3 * @slots.size and 8 * @tombstones <= @slots.size))
}

pub spec fn HashTable.can_add(self, vacancy: Vacancy, key: Int) -> Bool {
  @has_room() and @fits(vacancy, key)
}

// The keys from `first` to `last` have gone from the first `done` slots, and nothing else has
// changed.
spec fn HashTable.has_swept(self, before: HashTable<V>, first: Int, last: Int, done: Int) -> Bool {
  (now, was) = (@layout(), before.layout())
  @is_valid()
    and now.keys == was.keys
    and now.tags.size == was.tags.size
    and (every later in max(done, 0)..was.tags.size { now.tags[later] == was.tags[later] })
    and every key: Int {
      is_gone = first <= key <= last and was.is_before(key, done)
      identical(@lookup(key), if is_gone { none } else { before.lookup(key) })
    }
}

// The keys that the array covers have moved there from the table, and nothing else has changed.
pub spec fn HashTable.has_handed_over(
  self,
  direct: Direct<V>,
  before: HashTable<V>,
  direct_before: Direct<V>,
) -> Bool {
  @is_valid() and direct.span == direct_before.span and every key: Int {
    has_moved = direct.span.has_key(key) and before.has(key)
    identical(@lookup(key), if has_moved { none } else { before.lookup(key) })
      and identical(
        direct.lookup(key),
        if has_moved { before.lookup(key) } else { direct_before.lookup(key) },
      )
  }
}

pub spec fn Drain.slots_left(self) -> Int { @slots.size }

pub spec fn Drain.has(self, key: Int) -> Bool { @layout.is_before(key, @slots.size) }

pub spec fn Drain.lookup(self, key: Int) -> V? {
  if @layout.position(key) is some(at) and at < @slots.size { @slots[at].value } else { none }
}

pub spec fn Scan.is_in(self, layout: Layout) -> Bool {
  -1 <= @group < layout.scheme.groups
    and max(16 * @group, 0) <= @done <= 16 * @group + 16
    and (@group < 0 or @is_full == layout.is_full(@group))
    and @lanes < 1 << 16
    and every lane in 0..16 {
      has_lane(@lanes, lane)
        == (16 * @group + lane >= @done and layout.is_occupied(16 * @group + lane))
    }
}

pub spec fn Scan.is_full_at(self, layout: Layout, at: Int) -> Bool {
  @group == at / 16 and @is_full == layout.is_full(at / 16)
}
