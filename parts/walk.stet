// Iteration over both parts of a map, in either direction.
//
// Nothing is done ahead of time, so a caller that stops early only pays for the part that it read.
import ./blocks { block_of }
import ./direct { Cursor, Direct }
import ./direction { Direction, ascending, descending }
import ./hash_table { keys_ahead }
import ./moves
import ./strays { Strays }

// An iterator over keys and their values, in ascending or descending order. It borrows the map, so
// the map can't be changed while it's in use.
pub type Iter<V: Owned + Copy> {
  // The next keys come from the cursor, and after those, from `rest`. That's boxed so that the
  // cursor can stay in registers in the caller's loop.
  cursor: Cursor<V>,
  rest: Box<Rest<V>>,
}
  claim @rest.is_valid() and @rest.is_after(@cursor)

type Rest<V: Owned + Copy> {
  direct: read Direct<V>,
  strays: read Strays<V>,
  direction: Direction,
  // The array's blocks that are yet to be visited, and the range of keys that's wanted from them.
  block: Int = 0,
  end_block: Int = 0,
  low: Int = 0,
  high: Int = 0,
  // The strays that were found last, in the order that they're visited.
  batch: List<Int> = [],
  visited: Size = 0,
  // The ends of the range that hasn't been searched, unless all of it has been.
  unsearched: (Int, Int)?,
}

// Makes an iterator over the keys from `first` to `last`, inclusive.
internal inline fn between<V: Owned + Copy>(
  direct: Direct<V>,
  strays: Strays<V>,
  first: Int,
  last: Int,
  direction: Direction,
) -> Iter<V> {
  proved require moves.are_apart(direct, strays.table)
  claim result.is_descending() == (direction == descending)
  claim every key: Int {
    identical(
      result.lookup(key),
      if first <= key <= last { moves.lookup(direct, strays, key) } else { none },
    )
  }

  rest = Rest {
    direct,
    strays,
    direction,
    unsearched: if first <= last { (first, last) } else { none },
  }

  Iter { cursor: direct.empty_cursor(), rest: Box.of(rest) }
}

pub Iter<V> is Iterator {
  inline fn next(edit self) -> (Int, read V)? {
    // It gives the lowest of the entries that are left, or the highest if it's descending, and
    // keeps the others for later.
    claim @is_descending() == (old self).is_descending()
    claim if result is some((key, value)) {
      identical(some(value), (old self).lookup(key)) and every other: Int {
        ((old self).lookup(other) is none
            or if @is_descending() { other <= key } else { other >= key })
          and identical(@lookup(other), if other == key { none } else { (old self).lookup(other) })
      }
    } else {
      every key: Int { (old self).lookup(key) is none and @lookup(key) is none }
    }

    if @cursor.is_empty() {
      if not @rest.has_stray() { @cursor = @rest.advance() }
      if @cursor.is_empty() { return @rest.next_stray() }
    }

    @cursor.pop()
  }
}

inline fn Rest.has_stray(self) -> Bool { @visited < @batch.size }

inline fn Rest.next_stray(edit self) -> (Int, read V)? {
  proved require @is_valid() and (@has_stray() or @is_finished())
  claim @is_valid() and (result is none) == (old self).is_finished()
  claim if result is some((key, value)) {
    identical(some(value), (old self).lookup(key)) and every other: Int {
      (not @direction.precedes(other, key) or not (old self).has(other))
        and identical(@lookup(other), if other == key { none } else { (old self).lookup(other) })
    }
  } else {
    identical(self, old self)
  }

  key = try @batch.get(@visited)
  if @batch.get(@visited + keys_ahead) is some(later) { @strays.table.prefetch_key(later) }
  @visited += 1
  (key, @strays.table.value_at(@strays.table.find(key) else panic("a key in the index is a stray")))
}

// Returns a cursor over the next keys. If it's empty, they're in the batch, or there are no more.
simd fn Rest.advance(edit self) -> Cursor<V> {
  proved require @is_valid()
  claim @is_valid()
    and @is_after(result)
    and (not result.is_empty() or @has_stray() or @is_finished())
  claim every key: Int {
    identical(result.lookup(key) else @lookup(key), (old self).lookup(key))
  }

  loop {
    invariant @is_valid() and @has_same_entries(old self)
    decreases @keys_to_search()

    while @block < @end_block {
      decreases @end_block - @block

      block = @direction.start_of(@block, @end_block - 1)
      if @direction == ascending { @block += 1 } else { @end_block -= 1 }
      if @direct.cursor(block, @low, @high, @direction) is some(cursor) { return cursor }
      if @block < @end_block { @skip_empty_blocks() }
    }

    if @has_stray() { break }
    (first, last) = @unsearched else break
    @search(first, last)
  }

  @direct.empty_cursor()
}

inline fn Rest.skip_empty_blocks(edit self) {
  proved require @is_valid() and @block < @end_block

  if @direction == ascending {
    @block = @direct.next_block(@block)
  } else {
    @end_block = @direct.previous_end(@end_block)
  }
}

// Looks for the next keys of the range that hasn't been searched, and may find none.
simd fn Rest.search(edit self, first: Int, last: Int) {
  proved require @is_valid() and @is_searching() and @unsearched == (first, last)
  claim @is_valid()
    and @has_same_entries(old self)
    and 0 <= @keys_to_search() < (old self).keys_to_search()

  (first_direct, last_direct) = @direct.span.keys() else return @search_strays(first, last)
  start = @direction.start_of(first, last)
  if start < first_direct {
    @search_strays(first, min(last, first_direct - 1))
  } else if start <= last_direct {
    if @direct.stored_between(first, last) is some((low, high)) {
      (@low, @high, @block, @end_block) = (low, high, block_of(low), block_of(high) + 1)
    }

    @pass(first_direct, last_direct)
  } else {
    @search_strays(max(first, last_direct + 1), last)
  }
}

fn Rest.search_strays(edit self, first: Int, last: Int) {
  proved require @is_valid() and @is_searching() and @is_next_to_search(first, last)
  proved require every key in first..=last { not @direct.has(key) }
  claim @is_valid()
    and @has_same_entries(old self)
    and 0 <= @keys_to_search() < (old self).keys_to_search()

  (low, high) = @strays.index.read(first, last, @direction.start_of(first, last), edit @batch)
  if @direction == descending { @batch.reverse() }
  @visited = 0
  @pass(low, high)
  for key in @batch.first_items(keys_ahead) { @strays.table.prefetch_key(key) }
}

// Records that the search has got to the far end of the stretch from `low` to `high`.
fn Rest.pass(edit self, low: Int, high: Int) {
  (first, last) = @unsearched else return
  @unsearched = if @direction == ascending {
    if high < last { (high + 1, last) } else { none }
  } else {
    if low > first { (first, low - 1) } else { none }
  }
}

// The claims above are written in terms of these, which are never compiled.

// The value of a key that the iterator has yet to give.
pub spec fn Iter.lookup(self, key: Int) -> V? { @cursor.lookup(key) else @rest.lookup(key) }

pub spec fn Iter.is_descending(self) -> Bool { @rest.direction == descending }

spec fn Rest.lookup(self, key: Int) -> V? {
  if @has(key) { moves.lookup(@direct, @strays, key) } else { none }
}

spec fn Rest.has(self, key: Int) -> Bool {
  @is_in_blocks(key)
    or @is_in_batch(key)
    or (@unsearched is some((first, last))
      and first <= key <= last
      and (@direct.has(key) or @strays.has(key)))
}

spec fn Rest.is_in_blocks(self, key: Int) -> Bool {
  @direct.has(key) and @low <= key <= @high and @block <= key >> 6 < @end_block
}

spec fn Rest.is_in_batch(self, key: Int) -> Bool {
  any at in @visited..@batch.size { @batch[at] == key }
}

// It has either blocks or a batch to visit, and those come before any key that it has yet to search
// for.
spec fn Rest.is_valid(self) -> Bool {
  moves.are_apart(@direct, @strays.table)
    and (if @unsearched is some((first, last)) { first <= last })
    and (@block >= @end_block
      or (@visited >= @batch.size
        and @has_passed(@low)
        and @has_passed(@high)
        and @low >> 6 <= @block
        and @end_block <= (@high >> 6) + 1
        and @direct.is_stored(@low)
        and @direct.is_stored(@high)))
    and (every at in @visited..@batch.size { @strays.has(@batch[at]) and @has_passed(@batch[at]) })
    and every j in @visited..@batch.size {
      every i in @visited..j { @direction.precedes(@batch[i], @batch[j]) }
    }
}

// Whether a key comes before all that it has yet to search for.
spec fn Rest.has_passed(self, key: Int) -> Bool {
  (first, last) = @unsearched else return true
  if @direction == ascending { key < first } else { key > last }
}

spec fn Rest.is_after(self, cursor: Cursor<V>) -> Bool {
  (cursor.is_empty() or cursor.direction == @direction) and every key: Int {
    every later: Int {
      if cursor.has(key) and @has(later) { @direction.precedes(key, later) }
    }
  }
}

// It has visited all that it has found.
spec fn Rest.is_searching(self) -> Bool { @block >= @end_block and @visited >= @batch.size }

spec fn Rest.is_finished(self) -> Bool { @is_searching() and @unsearched is none }

// Whether a stretch is at the near end of the range that hasn't been searched.
spec fn Rest.is_next_to_search(self, low: Int, high: Int) -> Bool {
  @unsearched is some((first, last))
    and first <= low <= high <= last
    and if @direction == ascending { low == first } else { high == last }
}

spec fn Rest.has_same_entries(self, before: Rest<V>) -> Bool {
  @direction == before.direction and every key: Int { identical(@lookup(key), before.lookup(key)) }
}

spec fn Rest.keys_to_search(self) -> Int {
  if @unsearched is some((first, last)) { last - first + 1 } else { 0 }
}
