// Ascending iteration over both parts of a map.
//
// Nothing is done ahead of time, so a caller that stops early only pays for the part that it read.
import ./blocks { block_of, block_size, first_key }
import ./direct { Direct }
import ./order
import ./strays { Strays }

// How far ahead the slot of a sorted stray is fetched.
const strays_ahead = 16

// An iterator over keys and their values, in ascending order. It borrows the map, so the map can't
// be changed while it's in use.
pub type Iter<V: Owned + Copy> {
  direct: read Direct<V>,
  strays: read Strays<V>,
  // The next keys come from the cursor or from `batch`, and after those, from `rest`.
  cursor: Cursor = no_cursor,
  visited: Size = 0,
  rest: Box<Rest>,
}

// A block of the array, with a bit for each key that's yet to be visited.
type Cursor { first_key: Int, bits: u64 }

const no_cursor = Cursor { first_key: 0, bits: 0 }

type Rest {
  // The strays that were found last, as `order.sorted_between` gives them.
  batch: List<u64> = [],
  // The first key that hasn't been searched for, unless all have been.
  first: Int?,
  last: Int,
  // How many more absent keys may be looked up, before it's better to scan the hash table.
  patience: Int,
}

// Makes an iterator over the keys from `first` to `last`, inclusive.
pub inline fn between<V: Owned + Copy>(
  direct: Direct<V>,
  strays: Strays<V>,
  first: Int,
  last: Int,
) -> Iter<V> {
  rest = Rest {
    first: if first <= last { first } else { none },
    last,
    patience: strays.scan_cost() / 16,
  }

  Iter { direct, strays, rest: Box.of(rest) }
}

pub Iter<V> is Iterator {
  inline fn next(edit self) -> (Int, read V)? {
    loop {
      if @cursor.bits != 0 {
        key = @cursor.first_key | @cursor.bits.trailing_zeros()
        @cursor.bits &= @cursor.bits - 1
        return (key, @direct.value_of(key))
      }

      if @rest.batch.get(@visited) is some(item) {
        if @rest.batch.get(@visited + strays_ahead) is some(later) {
          @strays.prefetch(order.position_of(@strays, later))
        }

        @visited += 1
        at = order.position_of(@strays, item)
        return (@strays.key_at(at), @strays.value_at(at))
      }

      @cursor = try @rest.search(@direct, @strays)
      @visited = 0
    }
  }
}

// Finds the next keys, as a cursor or a batch, of which either may be empty. Returns none at the
// end.
fn Rest.search<V: Owned + Copy>(edit self, direct: Direct<V>, strays: Strays<V>) -> Cursor? {
  first = try @first
  @batch.clear()
  var last = @last
  if direct.span.keys() is some((first_direct, last_direct)) {
    if first < first_direct {
      last = min(last, first_direct - 1)
    } else if first <= last_direct {
      return @search_array(direct, first, min(last, last_direct))
    }
  }

  @search_strays(strays, first, last)
  no_cursor
}

fn Rest.search_array<V: Owned + Copy>(
  edit self,
  direct: Direct<V>,
  first: Int,
  last: Int,
) -> Cursor {
  if direct.stored_between(first, last) is some((low, high)) {
    for block in block_of(low)..=block_of(high) {
      bits = direct.present_in(block, low, high)
      if bits != 0 {
        @pass(first_key(block) + (block_size - 1))
        return Cursor { first_key: first_key(block), bits }
      }
    }
  }

  @pass(last)
  no_cursor
}

// Consecutive strays are quicker to look up one by one than to sort, so that's tried first.
fn Rest.search_strays<V: Owned + Copy>(edit self, strays: Strays<V>, first: Int, last: Int) {
  (low, high) = (max(first, strays.lowest), min(last, strays.highest))
  if low > high {
    @pass(last)
  } else if @patience > 0 or order.distance(low, high) < u64(strays.scan_cost()) {
    end = low + Int(min(order.distance(low, high), block_size - 1))
    for key in low..=end {
      if strays.find(key) is some(at) { @batch.push(u64(at)) }
    }

    @patience += 4 * @batch.size - block_size
    @pass(end)
  } else {
    @batch = order.sorted_between(strays, low, high)
    @pass(last)
  }
}

// Records that the keys up to this one have been searched for.
fn Rest.pass(edit self, key: Int) {
  @first = if key < @last { key + 1 } else { none }
}
