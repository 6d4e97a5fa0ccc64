// A log is a list of keys that have been added or removed, with nothing to say which. A key that's
// there twice has come and gone, or gone and come back, so pairs cancel in any order.
import sorted/numbers

// Appends the keys that are from `first` to `last`, and returns how many there are. Often that's
// none or all, and counting is much quicker than picking them out.
pub inline fn copy_between(log: [Int], first: Int, last: Int, edit keys: List<Int>) -> Size {
  count = log.count(key => first <= key <= last)
  if count == log.size {
    keys.extend(log)
  } else if count > 0 {
    keys.reserve(count)
    for key in log {
      if first <= key <= last { keys.push(key) }
    }
  }

  count
}

// Sorts a log, and leaves one of each key that it has an odd number of times.
pub simd fn cancel_pairs(edit log: List<Int>) {
  if ascends(log) { return }
  numbers.sort_ints(edit log)
  if ascends(log) { return }

  // This has no branch, since pairs are hard to predict. `is_kept` is 1 if `previous` was kept.
  var kept = 0, previous = 0, is_kept = 0
  for at in 0..log.size {
    key = log[at]
    log[kept] = key
    is_kept = 1 - (is_kept & Int(key == previous))
    kept += 2 * is_kept - 1
    previous = key
  }

  log.truncate(kept)
}

// It doesn't stop early, so that it's vectorized.
inline fn ascends(keys: [Int]) -> Bool {
  var falls = 0
  for at in 1..keys.size { falls += Int(keys[at - 1] >= keys[at]) }
  falls == 0
}

// The claims are written in terms of this, which is never compiled.

pub spec fn is_odd(log: [Int], key: Int) -> Bool { log.count_of(key) % 2 == 1 }
