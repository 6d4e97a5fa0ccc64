// A log is a list of keys that have been added or removed, with nothing to say which. A key that's
// there twice has come and gone, or gone and come back, so pairs cancel in any order.
import sorted/numbers

// Appends the keys that are from `first` to `last`, and returns how many there are. Often that's
// none or all, and counting is much quicker than picking them out.
pub inline fn copy_between(log: [Int], first: Int, last: Int, edit keys: List<Int>) -> Size {
  claim keys == old keys + log.filter(key => first <= key <= last)
  claim result == log.count(key => first <= key <= last)

  count = log.count(key => first <= key <= last)
  if count == log.size {
    keys.extend(log)
  } else if count > 0 {
    keys.reserve(count)
    for key in log {
      if first <= key <= last { keys.push(key) }
    }
  }

  count
}

// Moves the keys that are from `first` to `last` to `removed`. The log starts with `sorted` keys in
// ascending order, and that count is kept true.
internal inline fn cut_between(
  edit log: List<Int>,
  edit sorted: Size,
  first: Int,
  last: Int,
  edit removed: List<Int>,
) {
  proved require sorted <= log.size and is_ascending(log[..sorted])
  claim sorted <= log.size
    and is_ascending(log[..sorted])
    and every key in log { (old log).has(key) }
  claim every key: Int {
    is_odd(log, key) == (is_odd(old log, key) and not (first <= key <= last))
  }

  claim has_gained(removed, old removed, first, last)
  claim every key in first..=last { not is_odd(old log, key) or removed.has(key) }

  count = copy_between(log, first, last, edit removed)
  if count == log.size {
    (log, sorted) = ([], 0)
  } else if count > 0 {
    proof filters_a_prefix(log, sorted, key => key < first or key > last)
    sorted = log[..sorted].count(key => key < first or key > last)
    log.retain(key => key < first or key > last)
  }
}

// Sorts a log, and leaves one of each key that it has an odd number of times.
pub simd fn cancel_pairs(edit log: List<Int>) {
  claim is_ascending(log)
  claim every key: Int {
    log.has(key) == is_odd(old log, key) and is_odd(log, key) == log.has(key)
  }

  if not ascends(log) {
    numbers.sort_ints(edit log)
    if not ascends(log) { drop_pairs(edit log) }
  }

  proof has_no_pairs(log)
}

inline fn drop_pairs(edit log: List<Int>) {
  spec all = old log
  proved require every j in 0..log.size {
    every i in 0..j { log[i] <= log[j] }
  }

  claim is_ascending(log) and every key: Int { log.has(key) == is_odd(all, key) }

  // This has no branch, since pairs are hard to predict. `is_kept` is 1 if `previous` was kept.
  var kept = 0, previous = 0, is_kept = 0
  for at in 0..log.size {
    invariant log.size == all.size and 0 <= is_kept <= 1 and is_kept <= kept <= at
    invariant every later in at..all.size { log[later] == all[later] }
    invariant at == 0 or previous == all[at - 1]
    invariant is_ascending(log[..kept]) and every n in 0..kept { log[n] <= previous }
    invariant (is_kept == 1) == (kept > 0 and log[kept - 1] == previous)
    invariant every key: Int { log[..kept].has(key) == is_odd(all[..at], key) }

    key = log[at]
    log[kept] = key
    is_kept = 1 - (is_kept & Int(key == previous))
    kept += 2 * is_kept - 1
    previous = key
  }

  log.truncate(kept)
}

// It doesn't stop early, so that it's vectorized.
inline fn ascends(keys: [Int]) -> Bool {
  claim result == is_ascending(keys)

  var falls = 0
  for at in 1..keys.size { falls += Int(keys[at - 1] >= keys[at]) }

  falls == 0
}

// The claims are written in terms of these, which are never compiled.

pub spec fn is_odd(log: [Int], key: Int) -> Bool { log.count_of(key) % 2 == 1 }

pub spec fn is_ascending(keys: [Int]) -> Bool {
  every j in 0..keys.size {
    every i in 0..j { keys[i] < keys[j] }
  }
}

// The list has all that it had, and anything new is from `first` to `last`.
pub spec fn has_gained(keys: [Int], before: [Int], first: Int, last: Int) -> Bool {
  every key: Int {
    keys.has(key) == before.has(key) or (keys.has(key) and first <= key <= last)
  }
}

proof fn has_no_pairs(keys: [Int]) {
  require is_ascending(keys)
  claim every key: Int { is_odd(keys, key) == keys.has(key) }
}

// These positions have all of a log's keys from `first` to `last`, and no others.
pub proof fn slices_a_range(log: [Int], start: Int, end: Int, first: Int, last: Int) {
  require 0 <= start <= end <= log.size
  require every at, key in log { (start <= at < end) == (first <= key <= last) }
  claim every key: Int {
    is_odd(log[start..end], key) == (first <= key <= last and is_odd(log, key))
  }
}

proof fn filters_a_prefix(log: [Int], sorted: Int, test: fn(Int) -> Bool) {
  require 0 <= sorted <= log.size, is_ascending(log[..sorted])
  claim log[..sorted].count(test) <= log.filter(test).size
  claim is_ascending(log.filter(test)[..log[..sorted].count(test)])
}
