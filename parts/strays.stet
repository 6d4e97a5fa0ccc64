// The keys that lie outside the direct range: their hash table, and what's kept in step with it.
import ./blocks { Span, block_of, first_key }
import ./direct { Direct }
import ./gap { Gap }
import ./hash_table { Drain, HashTable, Vacancy, keys_ahead }
import ./index { Index }

pub type Strays<V: Owned + Copy> {
  pub readonly table: HashTable<V>,
  // The table's keys, in order.
  pub readonly index: Index = Index.new(),
  // The span of the array that they lie around.
  pub readonly array: Span,
  // How many are below the array. The rest are above it, and a range needn't search a side that has
  // none.
  below: Size = 0,
  // Nor need it search the part of a side that's in this gap.
  gap: Gap,
}
  claim @table.is_valid() and every key: Int { @index.has(key) == @table.has(key) }
  claim @below == @table.layout().count_below(64 * @array.first)
  claim @gap.holds(@table.layout(), @array)

internal fn Strays.new(array: Span, room: Size, blank: V, seed: u64) -> Strays<V> {
  claim result.array == array and every key: Int { not result.has(key) }

  table = HashTable.new(room, blank, seed)
  proof table.layout().counts_each_side(64 * array.first)
  Strays { table, array, gap: Gap.around(array) }
}

pub inline fn Strays.size(self) -> Size { @table.size }

inline fn is_below(key: Int, array: Span) -> Bool { block_of(key) < array.first }

internal inline fn Strays.get(self, key: Int) -> edit V? { @table.value_at(try @table.find(key)) }

// Stores a new key, in the slot that the table has just found for it.
internal inline fn Strays.add_at(edit self, vacancy: Vacancy, key: Int, take value: V) {
  proved require @table.can_add(vacancy, key)
  claim @is_update_of(old self, key, value)

  @table.add_at(vacancy, key, value)
  @index.toggle(key)
  proof @table.layout().differs_below((old @table).layout(), key, 64 * @array.first)
  @below += Int(is_below(key, @array))
  @gap.exclude(key, is_below(key, @array))
}

internal simd fn Strays.add(edit self, key: Int, take value: V, blank: V) {
  proved require not @has(key)
  claim @is_update_of(old self, key, value)

  vacancy = @table.make_vacancy(key, blank)
  proof @table.layout().differs_below((old @table).layout(), key, 64 * @array.first)
  @add_at(vacancy, key, value)
}

internal inline fn Strays.remove(edit self, key: Int, blank: V) -> V? {
  claim identical(result, (old self).lookup(key)) and @is_update_of(old self, key, none)

  removed = @table.remove(key, blank)
  proof @table.layout().differs_below((old @table).layout(), key, 64 * @array.first)
  if removed is not none {
    @index.toggle(key)
    @below -= Int(is_below(key, @array))
  }

  removed
}

// Clears a removed key out of the index's logs, or else each read near it has to sort them to see
// that it has gone.
internal inline fn Strays.forget(edit self, key: Int) {
  proved require not @has(key)
  claim @array == old @array and identical(@table, old @table)

  _ = @index.remove_between(key, key)
}

// Removes the keys from `first` to `last`, inclusive, and returns how many there were. They leave
// the index all at once.
internal simd fn Strays.remove_between(edit self, first: Int, last: Int, blank: V) -> Int {
  claim @array == old @array and result == old @table.size - @table.size
  claim every key: Int {
    identical(@lookup(key), if first <= key <= last { none } else { (old self).lookup(key) })
  }

  size_before = @table.size
  keys = @index.remove_between(first, last)
  if keys.size >= @table.scan_cost() {
    @table.remove_between(first, last, blank)
    @below = @table.count_below(first_key(@array.first))
  } else {
    for at, key in keys {
      invariant @table.is_valid() and @below == @table.layout().count_below(64 * @array.first)
      invariant every other: Int {
        identical(
          @table.lookup(other),
          if keys[..at].has(other) { none } else { (old @table).lookup(other) },
        )
      }

      if keys.get(at + keys_ahead) is some(later) { @table.prefetch_key(later) }
      spec before = @table.layout()
      removed = @table.remove(key, blank)
      proof @table.layout().differs_below(before, key, 64 * @array.first)
      if removed is not none { @below -= Int(is_below(key, @array)) }
    }
  }

  size_before - @table.size
}

// Records that a range has been emptied, so that `trim` can leave it out from now on.
internal inline fn Strays.mark_empty(edit self, first: Int, last: Int) {
  proved require every key in first..=last { not @has(key) }
  claim @array == old @array and identical(@table, old @table)

  @gap.include(first, last)
}

// Returns the ends of a range, after taking off what's outside the array and is known to have no
// strays. Returns none if nothing is left.
internal fn Strays.trim(self, first: Int, last: Int) -> (Int, Int)? {
  claim if result is some((low, high)) { first <= low <= high <= last }
  claim every key in first..=last {
    if @has(key) or @array.has_key(key) { result is some((low, high)) and low <= key <= high }
  }

  var (low, high) = (first, last)
  proof @table.layout().counts_each_side(64 * @array.first)
  if @below == 0 or low > @gap.floor { low = max(low, first_key(@array.first)) }
  if (@below == @size() or high < @gap.ceiling) and block_of(high) >= @array.end {
    if block_of(low) >= @array.end { return none }
    high = first_key(@array.end) - 1
  }

  if low <= high { (low, high) } else { none }
}

// Follows the array to its new span, and moves the keys that it now covers into it. `left` is a
// guess at how many that leaves.
internal fn Strays.hand_over(edit self, edit direct: Direct<V>, left: Size, blank: V) {
  claim @array == direct.span and @table.has_handed_over(direct, old @table, old direct)

  @table.hand_over(edit direct, left, blank)
  @array = direct.span
  if @array.keys() is some((first, last)) { _ = @index.remove_between(first, last) }
  @below = @table.count_below(first_key(@array.first))
  @gap = Gap.around(@array)
}

internal inline fn Strays.drain(take self) -> Drain<V> {
  claim every key: Int { identical(result.lookup(key), @lookup(key)) }

  Strays { table, .. } = take self
  table.drain()
}

internal fn Strays.shrink_table(edit self, blank: V) {
  claim @array == old @array and every key: Int { identical(@lookup(key), (old self).lookup(key)) }

  @table.shrink_to_fit(blank)
  proof @table.layout().changes_one_side((old @table).layout(), 64 * @array.first, false)
}

internal fn Strays.compact_index(edit self) {
  claim @array == old @array and identical(@table, old @table)

  @index.compact()
}

// The claims above are written in terms of these, which are never compiled.

pub spec fn Strays.has(self, key: Int) -> Bool { @table.has(key) }

pub spec fn Strays.lookup(self, key: Int) -> V? { @table.lookup(key) }

// One key now has this value, or none, and all else is as it was.
pub spec fn Strays.is_update_of(self, before: Strays<V>, key: Int, value: V?) -> Bool {
  @array == before.array and every other: Int {
    identical(@lookup(other), if other == key { value } else { before.lookup(other) })
  }
}
