// Takes large maps through many searches for the nearest key, and removals from an end. Each job
// would need minutes or hours if a call paid for the whole map.
import halfmap { HalfMap }
import ./jobs { insist, million, time, timestamps, two_series }

fn take_the_lowest() {
  var map = timestamps()
  for round in 0..million {
    var entries = map.iter()
    key = (entries.next() else panic("expected a lowest key")).0
    insist(map.remove(key) == round, "each round removes the oldest value")
    map.put((million + round) * million, million + round)
  }

  insist(map.size == million, "the size is as it was")
}

fn value_of(entry: (Int, read Int)?) -> Int? { (try entry).1 }

fn find_the_nearest() {
  map = timestamps()
  for i in 0..million {
    key = i * million
    insist(value_of(map.at_or_below(key + 999_999)) == i, "the one in force is found")
    insist(value_of(map.below(key)) == if i > 0 { i - 1 } else { none }, "so is the one before")
    insist(value_of(map.above(key)) == if i < 999_999 { i + 1 } else { none }, "and the one after")
  }
}

fn take_from_both_ends() {
  var map = two_series()
  for round in 0..500_000 {
    high = 9_000_499_999 - round
    insist(map.take_lowest() == (round, round), "the lowest is of the first series")
    insist(map.take_highest() == (high, high), "the highest is of the second")
  }

  insist(map.is_empty(), "all have been taken")
}

fn take_the_highest() {
  var map = timestamps()
  for i in reverse 10..million {
    insist(map.take_highest() == (i * million, i), "each round takes the newest")
  }

  for _ in 0..million {
    insist(map.highest() is some((9_000_000, 9)), "the tenth is the highest that's left")
  }
}

fn cross_an_emptied_array(is_descending: Bool) {
  last = 9_999_999
  var map = HalfMap<Int>.new(0)
  for n in 0..=last {
    key = if is_descending { last - n } else { n }
    map.put(key, key)
  }

  map.compact()
  for key in 1..=last { map.remove(key) }
  for _ in 0..million {
    map.put(last, 1)
    insist(map.take_highest() == (last, 1), "the new key is taken")
    insist(map.highest() is some((0, 0)), "the highest is then at the other end")
  }
}

fn main() {
  time("take the lowest", () => take_the_lowest())
  time("find the nearest", () => find_the_nearest())
  time("take from both ends", () => take_from_both_ends())
  time("take the highest", () => take_the_highest())
  time("cross an emptied array", () => cross_an_emptied_array(false))
  time("cross one that was filled downward", () => cross_an_emptied_array(true))
}
