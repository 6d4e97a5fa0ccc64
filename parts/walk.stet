// Ascending iteration over both parts of a map.
//
// Nothing is done ahead of time, so a caller that stops early only pays for the part that it read.
import ./blocks { block_of }
import ./direct { Cursor, Direct }
import ./index { Index }
import ./moves
import ./strays { Strays, keys_ahead }

// An iterator over keys and their values, in ascending order. It borrows the map, so the map can't
// be changed while it's in use.
pub type Iter<V: Owned + Copy> {
  // The next keys come from the cursor, and after those, from `rest`. That's boxed so that the
  // cursor can stay in registers in the caller's loop.
  cursor: Cursor<V>,
  rest: Box<Rest<V>>,
}
  claim @rest.is_valid() and @rest.is_after(@cursor)

type Rest<V: Owned + Copy> {
  direct: read Direct<V>,
  strays: read Strays<V>,
  index: read Index,
  // The array's blocks that are yet to be visited, and the range of keys that's wanted from them.
  block: Int = 0,
  end_block: Int = 0,
  low: Int = 0,
  high: Int = 0,
  // The strays that were found last, in ascending order.
  batch: List<Int> = [],
  visited: Size = 0,
  // The first key that hasn't been searched for, unless all have been.
  first: Int?,
  last: Int,
}

// Makes an iterator over the keys from `first` to `last`, inclusive.
internal inline fn between<V: Owned + Copy>(
  direct: Direct<V>,
  strays: Strays<V>,
  index: Index,
  first: Int,
  last: Int,
) -> Iter<V> {
  proved require moves.are_apart(direct, strays) and moves.is_indexed(strays, index)
  claim every key: Int {
    identical(
      result.lookup(key),
      if first <= key <= last { moves.lookup(direct, strays, key) } else { none },
    )
  }

  rest = Rest { direct, strays, index, first: if first <= last { first } else { none }, last }
  Iter { cursor: direct.empty_cursor(), rest: Box.of(rest) }
}

pub Iter<V> is Iterator {
  inline fn next(edit self) -> (Int, read V)? {
    // It gives the lowest of the entries that are left, and keeps the others for later.
    claim if result is some((key, value)) {
      identical(some(value), (old self).lookup(key)) and every other: Int {
        (other >= key or (old self).lookup(other) is none)
          and identical(@lookup(other), if other == key { none } else { (old self).lookup(other) })
      }
    } else {
      every key: Int { (old self).lookup(key) is none and @lookup(key) is none }
    }

    if @cursor.is_empty() {
      if not @rest.has_stray() { @cursor = @rest.advance() }
      if @cursor.is_empty() { return @rest.next_stray() }
    }

    @cursor.pop()
  }
}

inline fn Rest.has_stray(self) -> Bool { @visited < @batch.size }

inline fn Rest.next_stray(edit self) -> (Int, read V)? {
  proved require @is_valid() and (@has_stray() or @is_finished())
  claim @is_valid() and (result is none) == (old self).is_finished()
  claim if result is some((key, value)) {
    identical(some(value), (old self).lookup(key)) and every other: Int {
      (other >= key or not (old self).has(other))
        and identical(@lookup(other), if other == key { none } else { (old self).lookup(other) })
    }
  } else {
    identical(self, old self)
  }

  key = try @batch.get(@visited)
  if @batch.get(@visited + keys_ahead) is some(later) { @strays.prefetch_key(later) }
  @visited += 1
  (key, @strays.value_at(@strays.find(key) else panic("a key in the index is a stray")))
}

// Returns a cursor over the next keys. If it's empty, they're in the batch, or there are no more.
simd fn Rest.advance(edit self) -> Cursor<V> {
  proved require @is_valid()
  claim @is_valid()
    and @is_after(result)
    and (not result.is_empty() or @has_stray() or @is_finished())
  claim every key: Int {
    identical(result.lookup(key) else @lookup(key), (old self).lookup(key))
  }

  loop {
    invariant @is_valid() and @has_same_entries(old self)
    decreases @keys_to_search()

    while @block < @end_block {
      decreases @end_block - @block

      block = @block
      @block += 1
      if @direct.cursor(block, @low, @high) is some(cursor) { return cursor }
      if @block < @end_block { @block = @direct.next_block(@block) }
    }

    if @has_stray() { break }
    @search(@first else break)
  }

  @direct.empty_cursor()
}

// Looks for the next keys from `first` up, and may find none.
simd fn Rest.search(edit self, first: Int) {
  proved require @is_valid() and @is_searching_from(first)
  claim @is_valid()
    and @has_same_entries(old self)
    and 0 <= @keys_to_search() < (old self).keys_to_search()

  (first_direct, last_direct) = @direct.span.keys() else return @search_strays(first, @last)
  if first < first_direct {
    @search_strays(first, min(@last, first_direct - 1))
  } else if first <= last_direct {
    if @direct.stored_between(first, @last) is some((low, high)) {
      (@low, @high, @block, @end_block) = (low, high, block_of(low), block_of(high) + 1)
    }

    @pass(last_direct)
  } else {
    @search_strays(first, @last)
  }
}

fn Rest.search_strays(edit self, first: Int, last: Int) {
  proved require @is_valid() and @is_searching_from(first) and first <= last <= @last
  proved require every key in first..=last { not @direct.has(key) }
  claim @is_valid()
    and @has_same_entries(old self)
    and 0 <= @keys_to_search() < (old self).keys_to_search()

  @visited = 0
  @pass(@index.read(first, last, first, edit @batch).1)
  for key in @batch.first_items(keys_ahead) { @strays.prefetch_key(key) }
}

// Records that the keys up to this one have been searched for.
fn Rest.pass(edit self, key: Int) {
  @first = if key < @last { key + 1 } else { none }
}

// The claims above are written in terms of these, which are never compiled.

// The value of a key that the iterator has yet to give.
pub spec fn Iter.lookup(self, key: Int) -> V? { @cursor.lookup(key) else @rest.lookup(key) }

spec fn Rest.lookup(self, key: Int) -> V? {
  if @has(key) { moves.lookup(@direct, @strays, key) } else { none }
}

spec fn Rest.has(self, key: Int) -> Bool {
  @is_in_blocks(key)
    or @is_in_batch(key)
    or (@first is some(first) and first <= key <= @last and (@direct.has(key) or @strays.has(key)))
}

spec fn Rest.is_in_blocks(self, key: Int) -> Bool {
  @direct.has(key) and @low <= key <= @high and @block <= key >> 6 < @end_block
}

spec fn Rest.is_in_batch(self, key: Int) -> Bool {
  any at in @visited..@batch.size { @batch[at] == key }
}

// It has either blocks or a batch to visit, and those come before any key that it has yet to search
// for.
spec fn Rest.is_valid(self) -> Bool {
  end = @first else Int.max_value() + 1
  moves.are_apart(@direct, @strays)
    and moves.is_indexed(@strays, @index)
    and (@first is none or end <= @last)
    and (@block >= @end_block
      or (@visited >= @batch.size
        and @high < end
        and @low >> 6 <= @block
        and @end_block == (@high >> 6) + 1
        and @direct.is_stored(@low)
        and @direct.is_stored(@high)))
    and (every at in @visited..@batch.size { @strays.has(@batch[at]) and @batch[at] < end })
    and every j in @visited..@batch.size {
      every i in @visited..j { @batch[i] < @batch[j] }
    }
}

spec fn Rest.is_after(self, cursor: Cursor<V>) -> Bool {
  every key: Int {
    every later: Int {
      if cursor.has(key) and @has(later) { key < later }
    }
  }
}

spec fn Rest.is_searching_from(self, first: Int) -> Bool {
  @block >= @end_block and @visited >= @batch.size and @first == first
}

spec fn Rest.is_finished(self) -> Bool {
  @block >= @end_block and @visited >= @batch.size and @first is none
}

spec fn Rest.has_same_entries(self, before: Rest<V>) -> Bool {
  every key: Int { identical(@lookup(key), before.lookup(key)) }
}

spec fn Rest.keys_to_search(self) -> Int {
  if @first is some(first) { @last - first + 1 } else { 0 }
}
