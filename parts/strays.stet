// The hash table for keys that lie outside the direct range.
//
// It uses open addressing, in groups of 16 slots. Each slot has a one-byte tag, so that a probe can
// test a whole group at once.
//
// Many strays are neighbors: they're waiting to become direct, or belong to a second series. So a
// key's first group is chosen by a hash that keeps neighbors together, and they're stored, counted
// and moved in one sweep through memory. A key that finds that group full goes on to groups that a
// scrambling hash chooses, so that no pattern of keys makes probes long.
import masks

pub const group_size = 16

// How far ahead of a scan the slots are fetched.
const groups_ahead = 16

type Tags = [u8; group_size]

// A probe stops at a group that has a vacant slot. So a key that's removed from a full group leaves
// a tombstone, which another key may take. Any other tag comes from the key's hash.
const vacant: u8 = 0
const tombstone: u8 = 1

// A slot that isn't occupied holds the map's blank value, and its key means nothing.
data Slot<V: Owned + Copy> { key: Int, value: V }

pub type Strays<V: Owned + Copy> {
  // The number of groups is a power of two.
  groups: List<Tags>,
  slots: List<Slot<V>>,
  // The fraction, out of 2^64, by which `place_of` stretches keys.
  stretch: u64,
  pub readonly seed: u64,
  pub readonly size: Size = 0,
  // The table is rehashed before it takes more keys than this. It's 0 if there are many tombstones.
  limit: Int,
  // These are bounds: there may be fewer tombstones, and a removal may leave the keys closer.
  tombstones: Int = 0,
  pub readonly lowest: Int = Int.max_value(),
  pub readonly highest: Int = Int.min_value(),
}

// Scrambles a key. Keys with a regular stride still cluster after one multiplication, so there are
// two.
pub fn hash(key: Int, seed: u64) -> u64 {
  mixed = u64.wrap(key) ^ seed
  folded = mixed.mul_high(0x9e37_79b9_7f4a_7c15) ^ (mixed *% 0x9e37_79b9_7f4a_7c15)
  folded *% 0xbf58_476d_1ce4_e5b9
}

// The low bits of `home` are the slot that a key prefers, in a table of any size.
data Place { home: Int, tag: u8 }

type Lane = Int where 0 <= it < group_size

// A free slot, and the tag of the key that it was found for.
pub type Vacancy { group: Int, lane: Lane, tag: u8 }

// Multiplies a key by about 1.01. The whole part keeps neighbors together, yet spreads out keys
// with a large stride. The fraction differs among neighbors, and so makes a good tag.
inline fn Strays.place_of(self, key: Int) -> Place {
  bits = u64.wrap(key)
  Place {
    home: Int.wrap(bits +% bits.mul_high(@stretch)),
    tag: max(u8.wrap((bits *% @stretch) >> 56), tombstone + 1),
  }
}

inline fn lanes_with(tags: Tags, tag: u8) -> u32 { masks.bitmask_x16(lane => tags[lane] == tag) }

inline fn free_lanes(tags: Tags) -> u32 { masks.bitmask_x16(lane => tags[lane] <= tombstone) }

inline fn each_lane(lanes: u32, visit: fn(Lane)) {
  var rest = lanes
  while rest != 0 {
    visit(rest.trailing_zeros() & 15)
    rest &= rest - 1
  }
}

inline fn prefetch_group<V: Owned + Copy>(slots: [Slot<V>], group: Int) {
  for lane in 0..group_size by 4 { slots.prefetch(group * group_size + lane) }
}

inline fn only_lanes(tags: Tags, lanes: u32) -> Tags {
  var kept = tags
  for lane in 0..group_size {
    kept[lane] = if ((lanes >> lane) & 1) != 0 { tags[lane] } else { vacant }
  }

  kept
}

inline fn occupied_lanes(tags: Tags) -> u32 { free_lanes(tags) ^ 0xffff }

// The most keys that a table may hold. Probes get much longer when it's over three quarters full.
fn key_limit(slot_count: Int) -> Int { slot_count - (slot_count >> 2) }

pub fn Strays.new(room: Int, blank: V, seed: u64) -> Strays<V> {
  var slot_count = group_size
  while key_limit(slot_count) < room { slot_count *= 2 }

  Strays {
    groups: List.filled(slot_count / group_size, [vacant; group_size]),
    slots: List.filled(slot_count, Slot { key: 0, value: blank }),
    stretch: (0x9e37_79b9_7f4a_7c15 ^ (hash(0, seed) >> 4)) >> 6,
    seed,
    limit: key_limit(slot_count),
  }
}

pub fn Strays.slot_count(self) -> Int { @slots.size }

pub fn Strays.prefetch(self, at: Int) { @slots.prefetch(at) }

pub fn Strays.is_occupied(self, at: Int) -> Bool { @groups[at >> 4][at & 15] > tombstone }

pub fn Strays.key_at(self, at: Int) -> Int { @slots[at].key }

pub fn Strays.value_at(self, at: Int) -> edit V { @slots[at].value }

inline fn Strays.preferred_slot(self, place: Place) -> Int { place.home & (@slots.size - 1) }

inline fn Strays.first_group(self, place: Place) -> Int { @preferred_slot(place) >> 4 }

// The step is odd, so a probe reaches every group.
inline fn Strays.next_group(self, group: Int, key: Int) -> Int {
  (group +% Int.wrap(hash(key, @seed).rotate_left(32) | 1)) & (@groups.size - 1)
}

// Returns the position of the slot that holds a key.
pub inline fn Strays.find(self, key: Int) -> Int? {
  place = @place_of(key)
  @prefetch(@preferred_slot(place))
  group = @first_group(place)
  matches = lanes_with(@groups[group], place.tag)
  if matches != 0 {
    at = group * group_size + matches.trailing_zeros()
    if @slots[at].key == key { return at }
  } else if lanes_with(@groups[group], vacant) != 0 {
    return none
  }

  @find_by_probing(key)
}

simd fn Strays.find_by_probing(self, key: Int) -> Int? {
  place = @place_of(key)
  var group = @first_group(place)
  loop {
    var matches = lanes_with(@groups[group], place.tag)
    while matches != 0 {
      at = group * group_size + matches.trailing_zeros()
      if @slots[at].key == key { return at }
      matches &= matches - 1
    }

    if lanes_with(@groups[group], vacant) != 0 { return none }
    group = @next_group(group, key)
  }
}

// Returns the slot for a new key, if its first group shows that it's new and has room for it, as it
// usually does. This is a shortcut for `find` and then `add`.
pub inline fn Strays.vacancy_for(self, key: Int) -> Vacancy? {
  place = @place_of(key)
  @prefetch(@preferred_slot(place))
  group = @first_group(place)
  vacancies = lanes_with(@groups[group], vacant)
  if vacancies == 0 or lanes_with(@groups[group], place.tag) != 0 or @size >= @limit { return none }
  Vacancy { group, lane: nearest_lane(vacancies, place), tag: place.tag }
}

// Stores a key in the slot that `vacancy_for` has just returned for it.
pub inline fn Strays.add_at(edit self, vacancy: Vacancy, key: Int, take value: V) {
  @count_new(key)
  @occupy(vacancy, key, value)
}

// Stores a key that isn't in the table yet, and returns the position of its slot.
pub inline fn Strays.add(edit self, key: Int, take value: V, blank: V) -> ignorable Int {
  if @size >= @limit { @rehash(blank) }
  @count_new(key)
  @occupy(@free_slot_for(key), key, value)
}

inline fn Strays.count_new(edit self, key: Int) {
  @size += 1
  if key < @lowest { @lowest = key }
  if key > @highest { @highest = key }
}

// Finds the first group of a key's probe that has a free slot.
inline fn Strays.free_slot_for(self, key: Int) -> Vacancy {
  place = @place_of(key)
  var group = @first_group(place), free = free_lanes(@groups[group])
  while free == 0 {
    group = @next_group(group, key)
    free = free_lanes(@groups[group])
  }

  Vacancy { group, lane: nearest_lane(free, place), tag: place.tag }
}

// Returns the first of these lanes, going round the group from the one that a key prefers.
inline fn nearest_lane(lanes: u32, place: Place) -> Lane {
  preferred = place.home & 15
  (preferred + ((lanes | (lanes <<% 16)) >> preferred).trailing_zeros()) & 15
}

inline fn Strays.occupy(edit self, vacancy: Vacancy, key: Int, take value: V) -> ignorable Int {
  at = vacancy.group * group_size + vacancy.lane
  @groups[vacancy.group][vacancy.lane] = vacancy.tag
  @slots[at] = Slot { key, value }
  at
}

// Drops the tombstones, and doubles the table if it's full.
//
// A key that's in its first group keeps its lane, in that group or in its twin in the new half. The
// few others are taken out, and settled again.
simd fn Strays.rehash(edit self, blank: V) {
  var displaced = List<Slot<V>>()
  old_count = @groups.size
  is_doubling = @size >= key_limit(@slots.size)
  if is_doubling {
    @groups.grow_by(old_count, [vacant; group_size])
    @slots.reserve_exact(@slots.size)
  }

  for group in 0..old_count {
    prefetch_group(@slots, group + groups_ahead)
    (start, tags) = (group * group_size, @groups[group])
    Homes { here, twin } = @homes_in(group, old_count)
    each_lane(occupied_lanes(tags) & ~(here | twin), lane => {
      displaced.push(replace(edit @slots[start + lane], Slot { key: 0, value: blank }))
    })

    if is_doubling {
      @groups[group] = only_lanes(tags, here)
      @groups[old_count + group] = only_lanes(tags, twin)

      // The new half is added a group at a time, so that it's only brought into the cache once.
      twin_start = @slots.size
      @slots.grow_by(group_size, Slot { key: 0, value: blank })
      each_lane(twin, lane => @slots.swap(start + lane, twin_start + lane))
    } else {
      @groups[group] = only_lanes(tags, here | twin)
    }
  }

  for Slot { key, value } in take displaced { @occupy(@free_slot_for(key), key, value) }
  @tombstones = 0
  @limit = key_limit(@slots.size)
}

// The lanes of a group whose keys would start their probes there, or in its twin, if the table's
// `count` groups were doubled.
data Homes { here: u32, twin: u32 }

inline fn Strays.homes_in(self, group: Int, count: Int) -> Homes {
  slots = @slots[group * group_size..(group + 1) * group_size]
  var here: u32 = 0, twin: u32 = 0
  for lane in 0..group_size {
    first_group = (@place_of(slots[lane].key).home >> 4) & (2 * count - 1)
    here |= u32(first_group == group) << lane
    twin |= u32(first_group == count + group) << lane
  }

  occupied = occupied_lanes(@groups[group])
  Homes { here: here & occupied, twin: twin & occupied }
}

// At least an eighth of the slots always stay vacant, so that probes end soon.
inline fn Strays.count_tombstones(edit self, count: Int) {
  @tombstones += count
  if @tombstones > @slots.size >> 3 { @limit = 0 }
}

// Moves the keys to the smallest table that holds them, if that's smaller than this one.
pub fn Strays.shrink_to_fit(edit self, blank: V) {
  if @groups.size == 1 or @size > key_limit(@slots.size / 2) { return }
  larger = replace(edit self, Strays.new(@size, blank, @seed))
  larger.drain((key, take value) => { @add(key, value, blank) })
}

// Takes the table apart, and hands over each key and its value in no particular order.
pub inline fn Strays.drain(take self, receive: fn(Int, take V)) {
  Strays { groups, slots, .. } = take self

  // Slots are popped from the end, since that moves a value without writing anything in its place.
  var rest = take slots
  for group, tags in reverse groups {
    prefetch_group(rest, group - groups_ahead)
    var lanes = occupied_lanes(tags)
    while lanes != 0 {
      lane = lanes.bit_width() - 1
      lanes ^= u32(1) << lane
      rest.truncate(group * group_size + lane + 1)
      Slot { key, value } = rest.pop() else panic("an occupied lane has a slot")
      receive(key, value)
    }
  }
}

pub fn Strays.remove(edit self, key: Int, blank: V) -> V? {
  at = try @find(key)
  is_full = lanes_with(@groups[at >> 4], vacant) == 0
  @groups[at >> 4][at & 15] = if is_full { tombstone } else { vacant }
  @count_tombstones(Int(is_full))
  @size -= 1
  replace(edit @slots[at].value, blank)
}

// Visits each key and the position of its slot, in no particular order.
pub inline fn Strays.each_key(self, visit: fn(Int, Int)) {
  for group, tags in @groups {
    prefetch_group(@slots, group + groups_ahead)
    start = group * group_size
    slots = @slots[start..start + group_size]
    each_lane(occupied_lanes(tags), lane => visit(slots[lane].key, start + lane))
  }
}

// The number of keys that can be looked up in about the time that a scan takes.
pub fn Strays.scan_cost(self) -> Int { @groups.size + @size / 4 }

// Removes the keys from `first` to `last`, inclusive, and hands each to `receive` with its value.
pub fn Strays.remove_between(edit self, first: Int, last: Int, blank: V, receive: fn(Int, take V)) {
  (low, high) = (max(first, @lowest), min(last, @highest))
  if @size == 0 or low > high { return }
  if i128(high) - low < @scan_cost() {
    for key in low..=high {
      if @remove(key, blank) is some(value) { receive(key, value) }
    }

    return
  }

  var lowest = Int.max_value(), highest = Int.min_value(), removed = 0, tombstones = 0
  for group, edit tags in @groups {
    is_full = lanes_with(tags, vacant) == 0
    each_lane(occupied_lanes(tags), lane => {
      edit slot = @slots[group * group_size + lane]
      if low <= slot.key <= high {
        tags[lane] = if is_full { tombstone } else { vacant }
        tombstones += Int(is_full)
        removed += 1
        receive(slot.key, replace(edit slot.value, blank))
      } else {
        (lowest, highest) = (min(lowest, slot.key), max(highest, slot.key))
      }
    })
  }

  (@lowest, @highest) = (lowest, highest)
  @count_tombstones(tombstones)
  @size -= removed
}
