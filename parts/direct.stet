// The array for the keys of one span of blocks, and the bitmap that says which of them are present.
import ./blocks { Span, block_size, first_key, no_blocks }

pub type Direct<V: Owned + Copy> {
  pub readonly span: Span = no_blocks,
  // The key at offset 0.
  pub readonly base: Int = 0,
  // There's a value for each key of the span. An absent key has the map's blank value.
  values: List<V> = [],
  // There's a word for each block, with the block's first key in its lowest bit.
  present: List<u64> = [],
}

pub fn Direct.new() -> Direct<V> { Direct {} }

fn bit(offset: Int) -> u64 { u64(1) << (offset & 63) }

// Returns a key's position in the array, if it's in the span. It needn't be present.
pub fn Direct.offset_of(self, key: Int) -> Int? {
  // The span doesn't pass either end of Int, so a difference that wraps never lands inside it.
  offset = key -% @base
  if 0 <= offset < @values.size { offset } else { none }
}

pub fn Direct.is_present(self, offset: Int) -> Bool { (@present[offset >> 6] & bit(offset)) != 0 }

pub fn Direct.value_at(self, offset: Int) -> edit V { @values[offset] }

// The number of keys that are present in one of the span's blocks.
pub fn Direct.keys_in(self, block: Int) -> Int { @present[block - @span.first].count_ones() }

// Stores the value of a key that's absent.
pub fn Direct.add(edit self, offset: Int, take value: V) {
  @values[offset] = value
  @present[offset >> 6] |= bit(offset)
}

pub fn Direct.remove(edit self, offset: Int, blank: V) -> V? {
  if not @is_present(offset) { return none }
  @present[offset >> 6] &= ~bit(offset)
  replace(edit @values[offset], blank)
}

// Whether the span has both of these keys, and so every key between them.
pub fn Direct.covers(self, first: Int, last: Int) -> Bool {
  @offset_of(first) is not none and @offset_of(last) is not none
}

// Returns the first and last offsets of the keys from `first` to `last`, if the span has any.
fn Direct.offsets_between(self, first: Int, last: Int) -> (Int, Int)? {
  if @values.is_empty() { return none }
  low = max(first, @base)
  high = min(last, @base + (@values.size - 1))
  if low <= high { (low - @base, high - @base) } else { none }
}

// Returns the bits of one word of the bitmap that stand for offsets from `low` to `high`.
fn Direct.present_between(self, word: Int, low: Int, high: Int) -> u64 {
  var bits = @present[word]
  if word == low >> 6 { bits &= u64.max_value() <<% (low & 63) }
  if word == high >> 6 { bits &= u64.max_value() >> (63 - (high & 63)) }
  bits
}

// Removes the keys from `first` to `last`, inclusive, and returns how many there were.
pub fn Direct.remove_between(edit self, first: Int, last: Int, blank: V) -> Int {
  (low, high) = @offsets_between(first, last) else return 0
  var removed = 0
  for word in (low >> 6)..=(high >> 6) {
    bits = @present_between(word, low, high)
    if bits == 0 { continue }
    @present[word] &= ~bits
    removed += bits.count_ones()

    // This frees whatever the values own. Those of the absent keys in between are blank already.
    start = word * block_size
    @values[start + bits.trailing_zeros()..start + bits.bit_width()].fill(blank)
  }

  removed
}

// A position among the present keys up to the offset `high`. `bits` has those that are left in the
// bitmap's word number `word`.
pub type Cursor { word: Int, bits: u64, high: Int }

pub fn Cursor.empty() -> Cursor { Cursor { word: 0, bits: 0, high: 0 } }

// Makes a cursor over the present keys from `first` to `last`, inclusive.
pub fn Direct.cursor(self, first: Int, last: Int) -> Cursor {
  (low, high) = @offsets_between(first, last) else return Cursor.empty()
  Cursor { word: low >> 6, bits: @present_between(low >> 6, low, high), high }
}

// Returns the offset of the next key.
pub inline fn Cursor.next<V: Owned + Copy>(edit self, direct: Direct<V>) -> Int? {
  while @bits == 0 {
    if @word == @high >> 6 { return none }
    @word += 1
    @bits = direct.present_between(@word, 0, @high)
  }

  offset = @word * block_size + @bits.trailing_zeros()
  @bits &= @bits - 1
  offset
}

// Makes the array cover another span. Each key that's outside it is handed to `evict`.
pub fn Direct.move_to(edit self, span: Span, blank: V, evict: fn(Int, take V)) {
  if span == @span { return }
  for index in 0..@present.size {
    if span.has(@span.first + index) { continue }
    var bits = @present[index]
    while bits != 0 {
      offset = index * block_size + bits.trailing_zeros()
      evict(@base + offset, replace(edit @values[offset], blank))
      bits &= bits - 1
    }
  }

  reframe(edit @values, @span, span, block_size, blank)
  reframe(edit @present, @span, span, 1, 0)
  @span = span
  @base = first_key(span.first)
}

pub fn Direct.shrink_to_fit(edit self) {
  @values.shrink_to_fit()
  @present.shrink_to_fit()
}

// Turns a list with `per_block` items for each block of one span into such a list for another.
// The blocks that they share keep their items, and the new blocks get `filler`.
fn reframe<T: Owned + Copy>(edit items: List<T>, from: Span, to: Span, per_block: Int, filler: T) {
  size = to.width() * per_block
  if not from.overlaps(to) {
    items = List.filled(size, filler)
    return
  }

  // A list that grows keeps its spare capacity, so that one that grows a little at a time isn't
  // copied each time.
  is_shrinking = size < items.size
  items.truncate((to.end - from.first) * per_block)
  if to.first > from.first { items.remove_range(0, (to.first - from.first) * per_block) }
  items.reserve(size - items.size)
  if to.first < from.first {
    items.replace_range(0, 0, List.filled((from.first - to.first) * per_block, filler))
  }

  items.grow_to(size, filler)
  if is_shrinking { items.shrink_to_fit() }
}
