// The hash table for keys that lie outside the direct range.
//
// It uses open addressing with linear probing. Each slot has a one-byte tag, so that a probe can
// test eight slots at once. Removing a key shifts the later ones back, so there are no tombstones.

const group_size = 8
const low_bits: u64 = 0x0101_0101_0101_0101
const high_bits: u64 = 0x8080_8080_8080_8080

// The tag of a vacant slot. Any other tag has its high bit set, above seven bits of the key's hash.
const vacant: u8 = 0

// A vacant slot holds the map's blank value, and its key means nothing.
pub data Slot<V: Owned + Copy> { key: Int, value: V }

pub type Strays<V: Owned + Copy> {
  // The first group's tags are repeated at the end, so that a group can be read at any slot.
  tags: List<u8>,
  slots: List<Slot<V>>,
  // A hash that's shifted right by this is the slot where its probe starts.
  shift: Int where 0 <= it < 64,
  pub readonly seed: u64,
  pub readonly size: Size,
}

// Scrambles a key. Keys with a regular stride still cluster after one multiplication, so there are
// two.
pub fn hash(key: Int, seed: u64) -> u64 {
  mixed = u64.wrap(key) ^ seed
  folded = mixed.mul_high(0x9e37_79b9_7f4a_7c15) ^ (mixed *% 0x9e37_79b9_7f4a_7c15)
  folded *% 0xbf58_476d_1ce4_e5b9
}

fn tag_of(hashed: u64) -> u8 { u8.wrap(hashed >> 24) | 0x80 }

// The most keys that a table may hold. Probes get much longer when it's over three quarters full.
fn key_limit(slot_count: Int) -> Int { slot_count - slot_count / 4 }

// The number of keys that the smallest table with room for this many can hold.
pub fn capacity_for(room: Int) -> Int {
  var capacity = key_limit(group_size)
  while capacity < room { capacity *= 2 }
  capacity
}

// Makes the smallest table that has room for this many keys.
pub fn Strays.new(room: Int, blank: V, seed: u64) -> Strays<V> {
  var slot_count = group_size
  while key_limit(slot_count) < room { slot_count *= 2 }

  Strays {
    tags: List.filled(slot_count + group_size, vacant),
    slots: List.filled(slot_count, Slot { key: 0, value: blank }),
    shift: 64 - slot_count.trailing_zeros(),
    seed,
    size: 0,
  }
}

pub fn Strays.is_full(self) -> Bool { @size >= key_limit(@slots.size) }

fn Strays.home(self, hashed: u64) -> Int { Int.wrap(hashed >> @shift) }

fn Strays.wrapped(self, at: Int) -> Int { at & (@slots.size - 1) }

fn Strays.set_tag(edit self, at: Int, tag: u8) {
  @tags[at] = tag
  if at < group_size { @tags[@slots.size + at] = tag }
}

// Returns the position of the slot that holds a key.
pub inline fn Strays.find(self, key: Int) -> Int? {
  hashed = hash(key, @seed)
  wanted = low_bits *% u64(tag_of(hashed))
  var start = @home(hashed)
  loop {
    group = @tags.load_le64(start)

    // This marks each byte that equals the tag. It may mark another occupied slot too, which the
    // key's comparison rules out, but never a vacant one.
    difference = group ^ wanted
    var matches = (difference -% low_bits) & ~difference & high_bits
    while matches != 0 {
      at = @wrapped(start + matches.trailing_zeros() / 8)
      if @slots[at].key == key { return at }
      matches &= matches - 1
    }

    if (~group & high_bits) != 0 { return none }
    start = @wrapped(start + group_size)
  }
}

pub fn Strays.value_at(self, at: Int) -> edit V { @slots[at].value }

// Stores a key that isn't in the table yet, and returns the position of its slot.
pub fn Strays.add(edit self, key: Int, take value: V) -> ignorable Int {
  require not @is_full()

  hashed = hash(key, @seed)
  at = @first_vacancy(@home(hashed))
  @set_tag(at, tag_of(hashed))
  @slots[at] = Slot { key, value }
  @size += 1
  at
}

fn Strays.first_vacancy(self, home: Int) -> Int {
  var start = home
  loop {
    vacancies = ~@tags.load_le64(start) & high_bits
    if vacancies != 0 { return @wrapped(start + vacancies.trailing_zeros() / 8) }
    start = @wrapped(start + group_size)
  }
}

pub fn Strays.remove(edit self, key: Int, blank: V) -> V? {
  var hole = try @find(key)
  value = replace(edit @slots[hole].value, blank)

  // A probe stops at a vacancy, so each later key whose probe crosses the hole moves back into it.
  var at = @wrapped(hole + 1)
  while @tags[at] != vacant {
    home = @home(hash(@slots[at].key, @seed))
    if @wrapped(at - home) >= @wrapped(at - hole) {
      @slots.swap(hole, at)
      @set_tag(hole, @tags[at])
      hole = at
    }

    at = @wrapped(at + 1)
  }

  @set_tag(hole, vacant)
  @size -= 1
  value
}

// Visits each key and the position of its slot, in no particular order.
pub fn Strays.each_key(self, visit: fn(Int, Int)) {
  each_occupied(@tags[..@slots.size], at => visit(@slots[at].key, at))
}

// A key, and the position of its slot until the table next changes.
pub data Found { key: Int, at: Int }

// Returns the keys from `first` to `last`, inclusive, in no particular order.
pub fn Strays.find_between(self, first: Int, last: Int) -> List<Found> {
  var found = List<Found>()
  if @size == 0 { return found }

  // Looking a key up costs about as much as scanning a group of slots.
  if i128(last) - first < @slots.size / group_size {
    for key in first..=last {
      if @find(key) is some(at) { found.push(Found { key, at }) }
    }
  } else {
    @each_key((key, at) => if first <= key <= last { found.push(Found { key, at }) })
  }

  found
}

// Removes the keys from `first` to `last`, inclusive, and returns how many there were.
pub fn Strays.remove_between(edit self, first: Int, last: Int, blank: V) -> Int {
  doomed = @find_between(first, last)

  // Each key is looked up again, since a removal can move the others. Going backward through the
  // table means that few keys are shifted only to be removed.
  for found in reverse doomed { _ = @remove(found.key, blank) }
  doomed.size
}

// Takes the table apart, and hands over each key and its value in no particular order.
pub fn Strays.drain(take self, blank: V, receive: fn(Int, take V)) {
  Strays { tags, slots, .. } = take self
  var rest = take slots
  each_occupied(tags[..rest.size], at => receive(rest[at].key, replace(edit rest[at].value, blank)))
}

fn each_occupied(tags: [u8], visit: fn(Int)) {
  for start in 0..tags.size by group_size {
    var occupied = tags.load_le64(start) & high_bits
    while occupied != 0 {
      visit(start + occupied.trailing_zeros() / 8)
      occupied &= occupied - 1
    }
  }
}
