// Lemmas about how many numbers in a range pass a test. None of this is compiled.

pub spec fn end_of_keys() -> Int { Int.max_value() + 1 }

pub spec fn is_int(n: Int) -> Bool { Int.min_value() <= n <= Int.max_value() }

// The range is from `first` up to, but not including, `end`.
pub spec fn count_in(first: Int, end: Int, test: fn(Int) -> Bool) -> Int {
  claim 0 <= result <= max(end - first, 0)

  range_list(first, end).count(test)
}

pub proof fn splits(first: Int, middle: Int, end: Int, test: fn(Int) -> Bool) {
  require first <= middle <= end
  claim count_in(first, end, test) == count_in(first, middle, test) + count_in(middle, end, test)
}

pub proof fn grows(first: Int, low: Int, high: Int, end: Int, test: fn(Int) -> Bool) {
  require first <= low <= high <= end
  claim count_in(low, high, test) <= count_in(first, end, test)

  splits(low, high, end, test)
}

pub proof fn is_zero(first: Int, end: Int, test: fn(Int) -> Bool) {
  require every n in first..end { not test(n) }
  claim count_in(first, end, test) == 0
}

pub proof fn is_zero_just_if_none(first: Int, end: Int, test: fn(Int) -> Bool) {
  claim (count_in(first, end, test) == 0) == every n in first..end { not test(n) }

  prove every n in first..end { not test(n) or count_in(first, end, test) > 0 } by {
    grows(first, n, n + 1, end, test)
  }
}

// Nothing passes outside the range from `low` to `high`.
pub proof fn narrows(first: Int, low: Int, high: Int, end: Int, test: fn(Int) -> Bool) {
  require first <= low <= high <= end, every n in first..end { low <= n < high or not test(n) }
  claim count_in(first, end, test) == count_in(low, high, test)

  splits(low, high, end, test)
  is_zero(first, low, test)
}

// Nothing passes outside the range from `low` to `high`, which may be anywhere.
pub proof fn is_bounded(first: Int, end: Int, low: Int, high: Int, test: fn(Int) -> Bool) {
  require low <= high, every n in first..end { low <= n < high or not test(n) }
  claim count_in(first, end, test) <= high - low

  if max(first, low) <= min(end, high) {
    narrows(first, max(first, low), min(end, high), end, test)
  }
}

pub proof fn adds(
  first: Int,
  end: Int,
  both: fn(Int) -> Bool,
  f: fn(Int) -> Bool,
  g: fn(Int) -> Bool,
) {
  require every n in first..end { both(n) == (f(n) or g(n)) and not (f(n) and g(n)) }
  claim count_in(first, end, both) == count_in(first, end, f) + count_in(first, end, g)
}

pub proof fn matches(first: Int, end: Int, f: fn(Int) -> Bool, g: fn(Int) -> Bool) {
  require every n in first..end { f(n) == g(n) }
  claim count_in(first, end, f) == count_in(first, end, g)
}

pub proof fn is_at_most(first: Int, end: Int, f: fn(Int) -> Bool, g: fn(Int) -> Bool) {
  require every n in first..end { not f(n) or g(n) }
  claim count_in(first, end, f) <= count_in(first, end, g)
}

pub proof fn differs_at(first: Int, end: Int, at: Int, f: fn(Int) -> Bool, g: fn(Int) -> Bool) {
  require every n in first..end { n == at or f(n) == g(n) }
  claim count_in(first, end, f) - Int(first <= at < end and f(at))
    == count_in(first, end, g) - Int(first <= at < end and g(at))

  if first <= at < end { count_differs_at(range_list(first, end), at - first, f, g) }
}

// `after` is `before`, without the range from `low` to `high`.
pub proof fn removes(
  first: Int,
  low: Int,
  high: Int,
  end: Int,
  before: fn(Int) -> Bool,
  after: fn(Int) -> Bool,
) {
  require first <= low,
    high <= end,
    every n in first..end { after(n) == (before(n) and not (low <= n < high)) }
  claim count_in(first, end, before) == count_in(first, end, after) + count_in(low, high, before)

  if low < high {
    splits(first, low, end, before)
    splits(low, high, end, before)
    splits(first, low, end, after)
    splits(low, high, end, after)
  }
}

pub proof fn shifts(first: Int, end: Int, shift: Int, f: fn(Int) -> Bool, g: fn(Int) -> Bool) {
  require every n in first..end { f(n) == g(n + shift) }
  decreases end - first
  claim count_in(first, end, f) == count_in(first + shift, end + shift, g)

  if first < end { shifts(first, end - 1, shift, f, g) }
}

pub proof fn mirrors(first: Int, end: Int, top: Int, f: fn(Int) -> Bool, g: fn(Int) -> Bool) {
  require every n in first..end { f(n) == g(top - 1 - n) }
  decreases end - first
  claim count_in(first, end, f) == count_in(top - end, top - first, g)

  if first < end { mirrors(first, end - 1, top, f, g) }
}
