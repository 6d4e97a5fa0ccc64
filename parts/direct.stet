// The array for the keys of one span of blocks, and the bitmap that says which of them are present.
//
// A list can only grow cheaply at its end. So the array is stored in descending order while its
// span is growing downward, and the end of it isn't stored until a key arrives there.
import ./blocks { Block, Span, block_of, block_size, first_key, no_blocks }
import ./counting { count_in }
import ./direction { Direction, ascending, descending }
import ./marks { Marks, bit, is_set }

part proofs/direct

// The lists are lengthened by this many blocks at a time, which stay in the cache until they're
// used.
const blocks_per_step = 32

// How far ahead of a cursor the values are fetched.
const blocks_ahead = 8

// No map has the keys to fill half of this many blocks.
pub const widest_span = 1 << 52

pub type Direct<V: Owned + Copy> {
  pub readonly span: Span = no_blocks,
  // The order of the keys in `values`.
  order: Direction = ascending,
  // The key at offset 0, as `order` orients it.
  origin: Int = 0,
  // An absent key has the map's blank value.
  values: List<V> = [],
  // There's a word for each block of `values`, with the first offset in its lowest bit.
  present: List<u64> = [],
  // The blocks that have keys, numbered from the span's lowest, whichever way round the array is.
  occupied: Marks = Marks.new(0),
  // The number of blocks that `values` has memory for.
  reserved: Int = 0,
} where values.size == present.size * block_size
  claim @origin == if @order == ascending { 64 * @span.first } else { -64 * @span.end }
  claim @present.size <= @span.end - @span.first <= widest_span
  claim @occupied.room() >= @span.end - @span.first
  claim every word, bits in @present { bits == 0 or @occupied.has(rank_of(word, @span, @order)) }

pub fn Direct.new() -> Direct<V> {
  claim result.span == no_blocks and every key: Int { not result.has(key) }

  Direct {}
}

// The span doesn't pass either end of Int, so a difference that wraps never lands inside it.
inline fn Direct.distance_to(self, key: Int) -> Int { @order.orient(key) -% @origin }

// Returns a key's position in the array, if that part is stored. The key needn't be present.
pub inline fn Direct.offset_of(self, key: Int) -> Int? {
  claim if result is some(offset) { offset == @offset(key) }
  claim (result is not none) == @is_stored(key)

  offset = @distance_to(key)
  if 0 <= offset < @values.size { offset } else { none }
}

internal inline fn Direct.is_present(self, offset: Int) -> Bool {
  proved require @is_offset(offset)
  claim result == is_set(@present, offset)

  (@present[offset >> 6] & bit(offset)) != 0
}

pub inline fn Direct.prefetch(self, offset: Int) { @values.prefetch(offset) }

pub inline fn Direct.value_at(self, offset: Int) -> edit V { @values[offset] }

// Whether a key belongs in the array.
pub inline fn Direct.covers(self, key: Int) -> Bool { @span.has(block_of(key)) }

// The position of a block's word in the bitmap, which may be outside it.
inline fn Direct.word_of(self, block: Block) -> Int { @order.orient(block) - (@origin >> 6) }

// The number that `occupied` has for the block of a word of the bitmap.
inline fn rank_of(word: Int, span: Span, order: Direction) -> Int {
  if order == ascending { word } else { span.width() - 1 - word }
}

// Returns the lowest block that has keys from this one up, or the span's end if there's none.
internal fn Direct.next_block(self, from: Int) -> Int {
  proved require @span.first <= from <= @span.end
  claim from <= result and every key in 64 * from..64 * result { not @has(key) }

  if @occupied.next(from - @span.first) is some(rank) { @span.first + rank } else { @span.end }
}

// Returns the end of the highest block that has keys below `end`, or the span's start if there's
// none.
internal fn Direct.previous_end(self, end: Int) -> Int {
  proved require @span.first <= end <= @span.end
  claim result <= end and every key in 64 * result..64 * end { not @has(key) }

  rank = @occupied.previous(end - 1 - @span.first) else return @span.first
  @span.first + rank + 1
}

// The number of keys that are present in a block.
pub fn Direct.keys_in(self, block: Block) -> Int {
  claim result == @bitmap().count(64 * block, 64 * block + 64)

  proof @bitmap().counts_by_offset(64 * block, 64 * block + 63)
  proof counts_a_word(
    @present.get(@word_of(block)) else 0,
    64 * @word_of(block),
    at => is_set(@present, at),
  )
  if @present.get(@word_of(block)) is some(bits) { bits.count_ones() } else { 0 }
}

// Stores the value of a key that's absent.
internal inline fn Direct.add_at(edit self, offset: Int, take value: V) {
  proved require @is_offset(offset)
  claim @span == old @span
  claim every key: Int {
    identical(
      @lookup(key),
      if (old self).offset(key) == offset { some(value) } else { (old self).lookup(key) },
    )
  }

  @values[offset] = value
  word = offset >> 6
  if @present[word] == 0 { @occupied.add(rank_of(word, @span, @order)) }
  @present[word] |= bit(offset)
}

// Stores the value of a key that's absent, and that may be in the part of the span that isn't
// stored.
internal inline fn Direct.add(edit self, key: Int, take value: V, blank: V) {
  proved require @span.has_key(key)
  claim @span == old @span
  claim every other: Int {
    identical(@lookup(other), if other == key { some(value) } else { (old self).lookup(other) })
  }

  offset = @distance_to(key)
  if offset >= @values.size {
    @lengthen(min((offset >> 6) + blocks_per_step, @span.width()), blank)
  }

  @add_at(offset, value)
}

// Stores the value of an absent key if it belongs in the array, and otherwise gives the value back.
internal inline fn Direct.offer(edit self, key: Int, take value: V, blank: V) -> V? {
  claim @span == old @span
  claim identical(result, if @span.has_key(key) { none } else { some(value) })
  claim every other: Int {
    is_new = other == key and @span.has_key(key)
    identical(@lookup(other), if is_new { some(value) } else { (old self).lookup(other) })
  }

  if @offset_of(key) is some(offset) {
    @add_at(offset, value)
  } else if @covers(key) {
    @add(key, value, blank)
  } else {
    return some(value)
  }

  none
}

simd fn Direct.lengthen(edit self, blocks: Int, blank: V) {
  proved require @present.size <= blocks <= @span.end - @span.first
  claim @span == old @span and @order == old @order and @present.size == blocks
  claim every key: Int { identical(@lookup(key), (old self).lookup(key)) }

  @values.grow_to(blocks * block_size, blank)
  @present.grow_to(blocks, 0)
}

internal inline fn Direct.remove(edit self, offset: Int, blank: V) -> V? {
  proved require @is_offset(offset)
  claim @span == old @span
  claim every key: Int {
    if (old self).offset(key) == offset {
      identical(result, (old self).lookup(key)) and not @has(key)
    } else {
      identical(@lookup(key), (old self).lookup(key))
    }
  }

  claim @order == old @order and @present.size == old @present.size
  claim if result is not none { @present[offset / 64] < (old @present)[offset / 64] }

  if not @is_present(offset) { return none }
  @clear_bits(offset >> 6, bit(offset))
  replace(edit @values[offset], blank)
}

inline fn Direct.clear_bits(edit self, word: Int, bits: u64) {
  proved require 0 <= word < @present.size

  @present[word] &= ~bits
  if @present[word] == 0 { @occupied.remove(rank_of(word, @span, @order)) }
}

// Removes one of a block's keys and returns it with its value, unless there are none left.
pub inline fn Direct.pop_from(edit self, block: Block, blank: V) -> (Int, V)? {
  claim @span == old @span
  claim if result is some((key, value)) {
    64 * block <= key < 64 * block + 64
      and identical(some(value), (old self).lookup(key))
      and not @has(key)
      and every other: Int {
        other == key or identical(@lookup(other), (old self).lookup(other))
      }
  } else {
    identical(self, old self) and every key in 64 * block..64 * block + 64 { not @has(key) }
  }

  claim if result is not none { 0 <= @bits_for(block) < (old self).bits_for(block) }

  word = @word_of(block)
  bits = try @present.get(word)
  if bits == 0 { return none }
  offset = word * block_size + bits.trailing_zeros()
  key = @order.orient(@origin + offset)
  prove @offset(key) == offset and 64 * block <= key < 64 * block + 64
  (key, try @remove(offset, blank))
}

// Returns the first and last of the keys from `first` to `last` that have an offset, if any do.
pub fn Direct.stored_between(self, first: Int, last: Int) -> (Int, Int)? {
  claim if result is some((low, high)) {
    first <= low <= high <= last and @is_stored(low) and @is_stored(high)
  }

  claim every key in first..=last {
    if @is_stored(key) { result is some((low, high)) and low <= key <= high }
  }

  if @values.is_empty() { return none }
  (front, back) = (@order.orient(@origin), @order.orient(@origin + (@values.size - 1)))
  (low, high) = (max(first, min(front, back)), min(last, max(front, back)))
  if low <= high { (low, high) } else { none }
}

// Clears the bits of a block's word that stand for numbers outside `low` to `high`.
inline fn clip(bits: u64, block: Int, low: Int, high: Int) -> u64 {
  claim if low >> 6 <= block <= high >> 6 {
    every k in 0..64 {
      has_bit(result, k) == (has_bit(bits, k) and low <= 64 * block + k <= high)
    }
  }

  var kept = bits
  if block == block_of(low) { kept &= u64.max_value() <<% (low & 63) }
  if block == block_of(high) { kept &= u64.max_value() >> (63 - (high & 63)) }
  kept
}

// Removes the keys from `first` to `last`, inclusive, and returns how many there were.
pub fn Direct.remove_between(edit self, first: Int, last: Int, blank: V) -> Int {
  claim @span == old @span and result == (old self).bitmap().count(first, last + 1)
  claim every key: Int {
    if first <= key <= last {
      not @has(key)
    } else {
      identical(@lookup(key), (old self).lookup(key))
    }
  }

  spec before = @bitmap()
  (low, high) = @stored_between(first, last) else {
    proof counting.is_zero(first, last + 1, key => before.has(key))
    return 0
  }

  proof counting.narrows(first, low, high + 1, last + 1, key => before.has(key))
  var removed = 0, block: Int = block_of(low)
  while block <= block_of(high) {
    spec done = max(low, min(64 * block, high + 1))

    invariant block >= low >> 6 and removed == before.count(low, done)
    invariant every key: Int {
      if low <= key < done {
        not @has(key)
      } else {
        identical(@lookup(key), (old self).lookup(key))
      }
    }

    decreases (high >> 6) + 1 - block

    (from, to) = (max(low, first_key(block)), min(high, first_key(block) + (block_size - 1)))
    proof counting.matches(from, to + 1, key => before.has(key), key => @bitmap().has(key))
    removed += @remove_in_block(from, to, blank)
    block = if to < high { @next_block(block + 1) } else { block + 1 }
    proof before.counts_up_to_a_gap(low, from, to + 1, min(64 * block, high + 1))
  }

  removed
}

// Does the work of `remove_between` for a range that's within one stored block.
inline fn Direct.remove_in_block(edit self, low: Int, high: Int, blank: V) -> Int {
  proved require low <= high and low >> 6 == high >> 6 and @is_stored(low)
  claim @span == old @span and @order == old @order and @present.size == old @present.size
  claim result == (old self).bitmap().count(low, high + 1)
  claim every key: Int {
    if low <= key <= high { not @has(key) } else { identical(@lookup(key), (old self).lookup(key)) }
  }

  proof @bitmap().counts_by_offset(low, high)
  (from, to) = (@distance_to(low), @distance_to(high))
  prove from == @offset(low) and to == @offset(high)

  @remove_offsets(min(from, to), max(from, to), blank)
}

inline fn Direct.remove_offsets(edit self, low: Int, high: Int, blank: V) -> Int {
  spec before = old @present
  proved require 0 <= low <= high < @values.size and low >> 6 == high >> 6
  claim @span == old @span and @order == old @order and @present.size == before.size
  claim result == count_in(low, high + 1, at => is_set(before, at))
  claim every at in 0..@values.size {
    if low <= at <= high {
      not is_set(@present, at)
    } else {
      is_set(@present, at) == is_set(before, at) and identical(@values[at], (old @values)[at])
    }
  }

  word = low >> 6
  bits = clip(@present[word], word, low, high)
  proof counts_part_of_a_word(before, low, high, bits)
  if bits == 0 { return 0 }
  @clear_bits(word, bits)

  // This frees whatever the values own. Those of the absent keys in between are blank already.
  start = word * block_size
  prove has_bit(bits, bits.trailing_zeros()) and has_bit(bits, bits.bit_width() - 1)
  @values[start + bits.trailing_zeros()..start + bits.bit_width()].fill(blank)
  bits.count_ones()
}

// The keys of one block that are yet to be visited.
pub type Cursor<V: Owned + Copy> {
  pub readonly direction: ProofOnly<Direction>,
  // The key at the end of the block that's read first, and the position of its value in `values`.
  start_key: Int,
  start_at: Int where 0 <= it < block_size,
  // There's a bit for each key, with the lowest for `start_key`.
  bits: u64,
  values: [V],
} where bits == 0 or values.size == block_size
  claim @start_key.floor_mod(64) == if @direction == ascending { 0 } else { 63 }
  claim @start_at == 0 or @start_at == 63

pub inline fn Direct.empty_cursor(self) -> Cursor<V> {
  claim result.is_empty() and every key: Int { not result.has(key) }

  Cursor {
    direction: proof_only(ascending),
    start_key: 0,
    start_at: 0,
    bits: 0,
    values: @values[..0],
  }
}

// Makes a cursor over the keys of a stored block that are from `low` to `high`, if there are any.
internal inline fn Direct.cursor(
  self,
  block: Block,
  low: Int,
  high: Int,
  direction: Direction,
) -> Cursor<V>? {
  proved require low >> 6 <= block <= high >> 6 and @is_stored(low) and @is_stored(high)
  claim if result is some(cursor) { not cursor.is_empty() and cursor.direction == direction }
  claim every key: Int {
    identical(
      if result is some(cursor) { cursor.lookup(key) } else { none },
      if key >> 6 == block and low <= key <= high { @lookup(key) } else { none },
    )
  }

  word = @word_of(block)
  stored = @present[word]
  if stored == 0 { return none }
  bits = clip(@in_key_order(stored), block, low, high)
  prove every key in 64 * block..64 * block + 64 {
    has_bit(bits, key - 64 * block) == (@has(key) and low <= key <= high)
  }

  if bits == 0 { return none }

  later = if direction == ascending { block + blocks_ahead } else { block - blocks_ahead }
  if block_of(low) <= later <= block_of(high) {
    ahead = @word_of(later) * block_size
    for offset in 0..block_size by 8 { @values.prefetch(ahead + offset) }
  }

  upward = Cursor {
    direction: proof_only(ascending),
    start_key: first_key(block),
    start_at: @order.orient(0) & 63,
    bits,
    values: @values[word * block_size..(word + 1) * block_size],
  }

  if direction == ascending { upward } else { upward.reversed() }
}

inline fn Cursor.reversed(self) -> Cursor<V> {
  claim result.direction != @direction and result.is_empty() == @is_empty()
  claim every key: Int { identical(result.lookup(key), @lookup(key)) }

  prove (@start_key ^ 63) == @start_key + if @direction == ascending { 63 } else { -63 }
  prove is_mirror(@bits.reverse_bits(), @bits)
  Cursor {
    direction: proof_only(@direction.opposite()),
    start_key: @start_key ^ 63,
    start_at: @start_at ^ 63,
    bits: @bits.reverse_bits(),
    values: @values,
  }
}

inline fn Direct.in_key_order(self, bits: u64) -> u64 {
  claim if @order == ascending { result == bits } else { is_mirror(result, bits) }

  if @order == ascending { bits } else { bits.reverse_bits() }
}

pub inline fn Cursor.is_empty(self) -> Bool { @bits == 0 }

pub inline fn Cursor.pop(edit self) -> (Int, read V) {
  require not @is_empty()
  claim identical(some(result.1), (old self).lookup(result.0))
  claim @direction == (old self).direction and every key: Int {
    if (old self).has(key) { not @direction.precedes(key, result.0) }
  }

  claim every key: Int {
    identical(@lookup(key), if key == result.0 { none } else { (old self).lookup(key) })
  }

  // From either end of a block, an exclusive or steps toward the other.
  lane = @bits.trailing_zeros()
  prove @lane_of(@start_key ^ lane) == lane
  @bits &= @bits - 1
  (@start_key ^ lane, @values[@start_at ^ lane])
}

// Makes the array cover another span. Any keys that are outside it are dropped. If the spans don't
// overlap, the new one is stored in `order`.
internal fn Direct.move_to(edit self, span: Span, blank: V, order: Direction = ascending) {
  proved require can_store(span, order)
  claim @span == span
  claim every key: Int {
    if span.has_key(key) { identical(@lookup(key), (old self).lookup(key)) } else { not @has(key) }
  }

  if span == @span { return }
  if span.overlaps(@span) {
    if @should_turn_for(span) { @turn_around(blank) }
    @reframe(span, blank)
  } else {
    self = Direct.covering(span, order)
  }

  @fit_memory()
}

// Makes an array that has no keys, and no memory for them yet.
fn Direct.covering(span: Span, order: Direction) -> Direct<V> {
  proved require can_store(span, order)

  Direct { span, order, origin: origin_of(span, order), occupied: Marks.new(span.width()) }
}

fn origin_of(span: Span, order: Direction) -> Int {
  proved require can_store(span, order)

  first_key(order.orient(order.start_of(span.first, span.end - 1)))
}

// Growth at the lists' front is filled at once, and copies them. Growth at their end is free, but
// turning around fills and rewrites the whole span. So it's only for growth that's mostly at the
// front, or else a span that grows about evenly at both ends would keep turning to and fro.
fn Direct.should_turn_for(self, span: Span) -> Bool {
  (below, above) = (@span.first - span.first, span.end - @span.end)
  (at_front, at_end) = if @order == ascending { (below, above) } else { (above, below) }
  at_front > max(2 * at_end, 0)
}

// Reserves memory for the whole span. Spare memory is kept while the span stays about the same
// size, so that a sliding one isn't copied.
fn Direct.fit_memory(edit self) {
  if @reserved > 2 * @span.width() { @shrink_to_fit() }
  @values.reserve_exact(@span.width() * block_size - @values.size)
  @reserved = max(@reserved, @span.width())
}

fn Direct.turn_around(edit self, blank: V) {
  proved require @span.first < @span.end
  claim @span == old @span
  claim every key: Int { identical(@lookup(key), (old self).lookup(key)) }

  @lengthen(@span.width(), blank)
  @order = @order.opposite()
  @origin = origin_of(@span, @order)
  @values.reverse()
  reverse_bitmap(edit @present)
}

fn reverse_bitmap(edit words: [u64]) {
  claim every at in 0..64 * words.size {
    is_set(words, at) == is_set(old words, 64 * words.size - 1 - at)
  }

  words.reverse()
  spec before = words
  for word, edit bits in words {
    invariant every at in word..words.size { words[at] == before[at] }
    invariant every at in 0..word { is_mirror(words[at], before[at]) }

    bits = bits.reverse_bits()
  }
}

// Moves to a span that overlaps the present one. The blocks that they share keep their keys.
fn Direct.reframe(edit self, span: Span, blank: V) {
  proved require span.overlaps(@span) and span.end - span.first <= widest_span
  claim @span == span
  claim every key: Int {
    if span.has_key(key) { identical(@lookup(key), (old self).lookup(key)) }
  }

  origin = origin_of(span, @order)
  shift = block_of(origin) - block_of(@origin)
  shift_items(edit @values, shift * block_size, span.width() * block_size, blank)
  shift_items(edit @present, shift, span.width(), 0)
  @span = span
  @origin = origin
  @occupied = occupied_blocks(@present, span, @order)
}

fn occupied_blocks(present: [u64], span: Span, order: Direction) -> Marks {
  proved require present.size <= span.end - span.first <= widest_span
  claim result.room() >= span.end - span.first
  claim every word, bits in present { bits == 0 or result.has(rank_of(word, span, order)) }

  var occupied = Marks.new(span.width())
  for word, bits in present {
    if bits != 0 { occupied.add(rank_of(word, span, order)) }
  }

  occupied
}

// Drops `shift` items from the front of a list, or adds fillers there if it's negative. The list is
// left with no more than `limit` items.
fn shift_items<T: Owned + Copy>(edit items: List<T>, shift: Int, limit: Int, filler: T) {
  proved require 0 < shift + limit <= 1 << 60, 0 < limit <= 1 << 60
  claim items.size == max(min(old items.size - shift, limit), 0)
  claim every at, item in items {
    identical(item, if at + shift < 0 { filler } else { (old items)[at + shift] })
  }

  items.truncate(shift + limit)
  if shift >= 0 {
    items.remove_range(0, min(shift, items.size))
  } else {
    var longer = List.filled(-shift, filler)
    longer.reserve_exact(limit + shift)
    longer.append(items.take())
    items = longer
  }
}

pub fn Direct.shrink_to_fit(edit self) {
  claim @span == old @span
  claim every key: Int { identical(@lookup(key), (old self).lookup(key)) }

  @values.shrink_to_fit()
  @present.shrink_to_fit()
  @reserved = @present.size
}

// The claims above are written in terms of these, which share nothing with the code.

// Whether an array can have this span and order. An empty span has no highest key to start from.
pub spec fn can_store(span: Span, order: Direction) -> Bool {
  span.end - span.first <= widest_span and (order == ascending or span.first < span.end)
}

// Which keys are present, without their values.
pub spec data Bitmap { span: Span, order: Direction, words: List<u64> }

pub spec fn Bitmap.is_valid(self) -> Bool { @words.size <= @span.end - @span.first }

// A key's distance from the end of the span that's stored first.
pub spec fn Bitmap.offset(self, key: Int) -> Int {
  if @order == descending { 64 * @span.end - 1 - key } else { key - 64 * @span.first }
}

pub spec fn Bitmap.has(self, key: Int) -> Bool { is_set(@words, @offset(key)) }

// The number of keys from `first` up to, but not including, `end`.
pub spec fn Bitmap.count(self, first: Int, end: Int) -> Int {
  count_in(first, end, key => @has(key))
}

pub spec fn Direct.bitmap(self) -> Bitmap { Bitmap { span: @span, order: @order, words: @present } }

pub spec fn Direct.offset(self, key: Int) -> Int { @bitmap().offset(key) }

pub spec fn Direct.is_offset(self, offset: Int) -> Bool { 0 <= offset < @values.size }

pub spec fn Direct.is_stored(self, key: Int) -> Bool { @is_offset(@offset(key)) }

pub spec fn Direct.has(self, key: Int) -> Bool { @bitmap().has(key) }

pub spec fn Direct.lookup(self, key: Int) -> V? {
  if @has(key) { @values[@offset(key)] } else { none }
}

spec fn Cursor.lane_of(self, key: Int) -> Int {
  if @direction == ascending { key - @start_key } else { @start_key - key }
}

pub spec fn Cursor.has(self, key: Int) -> Bool { has_bit(@bits, @lane_of(key)) }

pub spec fn Cursor.lookup(self, key: Int) -> V? {
  lane = @lane_of(key)
  if @has(key) {
    @values[if @start_at == 0 { lane } else { 63 - lane }]
  } else {
    none
  }
}

// A block's word of the bitmap, which gets smaller as its keys are removed.
pub spec fn Direct.bits_for(self, block: Int) -> Int {
  @present.get(@offset(64 * block).floor_div(64)) else 0
}
