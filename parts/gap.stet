// Remembers one range that has no keys, because it was removed.
//
// Callers often expire everything up to a cutoff that keeps rising. Each removal then only has to
// look at the range past the last cutoff. That spares it a scan of the hash table, if the new part
// is short.

// The keys from `first` to `last`, inclusive. There are none if `first > last`.
pub type Gap {
  first: Int,
  last: Int,
  // How many numbers have been emptied elsewhere, and not remembered, since the gap last changed.
  passed_over: Size = 0,
}

pub const no_gap = Gap { first: Int.max_value(), last: Int.min_value() }

// Records that a key is being stored. The wider side of the gap is kept.
pub inline fn Gap.exclude(edit self, key: Int) {
  claim not @contains(key)
  claim every other: Int {
    if @contains(other) { (old self).contains(other) }
  }

  if @has(key) { self = @without(key) }
}

fn Gap.without(self, key: Int) -> Gap {
  if @first == @last {
    no_gap
  } else if i128(key) - @first >= i128(@last) - key {
    Gap { first: @first, last: key - 1 }
  } else {
    Gap { first: key + 1, last: @last }
  }
}

// Records that a range has been emptied, in a map that has `map_size` keys. It replaces a gap that
// it doesn't touch if it's wider, or wide enough to be slow to search again. The ranges that were
// passed over count toward its width, so that a gap that's no longer of use soon gives way.
pub fn Gap.include(edit self, first: Int, last: Int, map_size: Size) {
  claim every key: Int {
    if @contains(key) { (old self).contains(key) or first <= key <= last }
  }

  if first > last { return }
  if first <= i128(@last) + 1 and @first <= i128(last) + 1 {
    self = Gap { first: min(@first, first), last: max(@last, last) }
  } else if i128(last) - first + @passed_over >= min(i128(@last) - @first, map_size) {
    self = Gap { first, last }
  } else {
    @passed_over += last - first + 1
  }
}

// Returns the ends of a range, after taking off any end of it that's in the gap. Returns none if
// nothing is left.
pub fn Gap.trim(self, first: Int, last: Int) -> (Int, Int)? {
  claim if result is some((low, high)) { first <= low <= high <= last }
  claim every key in first..=last {
    @contains(key) or (result is some((low, high)) and low <= key <= high)
  }

  if first > last { return none }
  match (@has(first), @has(last)) {
    (true, true) => none
    (true, false) => (@last + 1, last)
    (false, true) => (first, @first - 1)
    (false, false) => (first, last)
  }
}

pub inline fn Gap.has(self, key: Int) -> Bool { key <= @last and key >= @first }

// The claims use this, and not the code's `has`.
pub spec fn Gap.contains(self, key: Int) -> Bool { @first <= key <= @last }
