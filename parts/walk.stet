// Ascending iteration over both parts of a map.
//
// Nothing is done ahead of time, so a caller that stops early only pays for the part that it read.
import ./blocks { block_of, block_size }
import ./direct { Cursor, Direct }
import ./order
import ./strays { Strays }

// How far ahead the slot of a sorted stray is fetched.
const strays_ahead = 16

// An iterator over keys and their values, in ascending order. It borrows the map, so the map can't
// be changed while it's in use.
pub type Iter<V: Owned + Copy> {
  // The next keys come from the cursor, and after those, from `rest`. That's boxed so that the
  // cursor can stay in registers in the caller's loop.
  cursor: Cursor<V>,
  rest: Box<Rest<V>>,
}

type Rest<V: Owned + Copy> {
  direct: read Direct<V>,
  strays: read Strays<V>,
  // The array's blocks that are yet to be visited, and the range of keys that's wanted from them.
  block: Int = 0,
  end_block: Int = 0,
  low: Int = 0,
  high: Int = 0,
  // The strays that were found last, as `order.sorted_between` gives them.
  batch: List<u64> = [],
  visited: Size = 0,
  // The first key that hasn't been searched for, unless all have been.
  first: Int?,
  last: Int,
  // How many more absent keys may be looked up, before it's better to scan the hash table.
  patience: Int,
}

// Makes an iterator over the keys from `first` to `last`, inclusive.
pub inline fn between<V: Owned + Copy>(
  direct: Direct<V>,
  strays: Strays<V>,
  first: Int,
  last: Int,
) -> Iter<V> {
  rest = Rest {
    direct,
    strays,
    first: if first <= last { first } else { none },
    last,
    patience: full_patience(strays),
  }

  Iter { cursor: direct.empty_cursor(), rest: Box.of(rest) }
}

// Lookups that find nothing may add a sixteenth to the time that a scan takes.
fn full_patience<V: Owned + Copy>(strays: Strays<V>) -> Int { strays.scan_cost() / 16 }

pub Iter<V> is Iterator {
  inline fn next(edit self) -> (Int, read V)? {
    if @cursor.is_empty() {
      if not @rest.has_stray() { @cursor = @rest.advance() }
      if @cursor.is_empty() { return @rest.next_stray() }
    }

    @cursor.pop()
  }
}

inline fn Rest.has_stray(self) -> Bool { @visited < @batch.size }

inline fn Rest.next_stray(edit self) -> (Int, read V)? {
  at = order.position_of(@strays, try @batch.get(@visited))
  if @batch.get(@visited + strays_ahead) is some(later) {
    @strays.prefetch(order.position_of(@strays, later))
  }

  @visited += 1
  (@strays.key_at(at), @strays.value_at(at))
}

// Returns a cursor over the next keys. If it's empty, they're in the batch, or there are no more.
simd fn Rest.advance(edit self) -> Cursor<V> {
  loop {
    while @block < @end_block {
      block = @block
      @block += 1
      if @direct.cursor(block, @low, @high) is some(cursor) { return cursor }
    }

    if @has_stray() { break }
    @search(@first else break)
  }

  @direct.empty_cursor()
}

// Looks for the next keys from `first` up, and may find none.
simd fn Rest.search(edit self, first: Int) {
  (first_direct, last_direct) = @direct.span.keys() else return @search_strays(first, @last)
  if first < first_direct {
    @search_strays(first, min(@last, first_direct - 1))
  } else if first <= last_direct {
    if @direct.stored_between(first, @last) is some((low, high)) {
      (@low, @high, @block, @end_block) = (low, high, block_of(low), block_of(high) + 1)
    }

    @pass(last_direct)
  } else {
    @search_strays(first, @last)
  }
}

// Consecutive strays are quicker to look up one by one than to sort, so that's tried first.
fn Rest.search_strays(edit self, first: Int, last: Int) {
  @batch.clear()
  @visited = 0
  (low, high) = (max(first, @strays.lowest), min(last, @strays.highest))
  if low > high {
    @pass(last)
  } else if @patience > 0 or order.distance(low, high) < u64(@strays.scan_cost()) {
    end = low + Int(min(order.distance(low, high), block_size - 1))
    for key in low..=end {
      if @strays.find(key) is some(at) { @batch.push(u64(at)) }
    }

    @patience = min(@patience + 4 * @batch.size - block_size, full_patience(@strays))
    @pass(end)
  } else {
    @batch = order.sorted_between(@strays, low, high)
    @pass(last)
  }
}

// Records that the keys up to this one have been searched for.
fn Rest.pass(edit self, key: Int) {
  @first = if key < @last { key + 1 } else { none }
}
