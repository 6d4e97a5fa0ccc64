// Ascending iteration over both parts of a map.
import ./direct { Cursor, Direct }
import ./strays { Found, Strays }

// An iterator over keys and their values, in ascending order. It borrows the map, so the map can't
// be changed while it's in use.
pub type Iter<V: Owned + Copy> {
  direct: read Direct<V>,
  strays: read Strays<V>,
  cursor: Cursor,
  // The strays to visit, in order. The first `below` of them come before the direct keys.
  sorted: List<Found>,
  below: Size,
  visited: Size = 0,
}

// Makes an iterator over the keys from `first` to `last`, inclusive.
pub fn between<V: Owned + Copy>(
  direct: Direct<V>,
  strays: Strays<V>,
  first: Int,
  last: Int,
) -> Iter<V> {
  var sorted = if direct.covers(first, last) {
    List<Found>()
  } else {
    strays.find_between(first, last)
  }

  sorted.sort_by_int(found => found.key)
  below = sorted.partition_point(found => found.key < direct.base)
  Iter { direct, strays, cursor: direct.cursor(first, last), sorted, below }
}

pub Iter<V> is Iterator {
  fn next(edit self) -> (Int, read V)? {
    if @visited >= @below and @cursor.next(@direct) is some(offset) {
      return (@direct.base + offset, @direct.value_at(offset))
    }

    found = try @sorted.get(@visited)
    @visited += 1
    (found.key, @strays.value_at(found.at))
  }
}
