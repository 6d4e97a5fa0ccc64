// Takes large maps through many small ranges, searches for the nearest key, and removals from an
// end. Each job has ten seconds, and would need minutes or hours if a call paid for the whole map.
// The last few jobs shift large maps.
import halfmap { HalfMap }
import ../tests/helpers { entries_of, values_of }
import ./jobs { insist, million, shift, time }

// The key i × 1,000,000 has the value i. They're put in steps of `stride`, going round.
fn timestamps(stride: Int = 1) -> HalfMap<Int> {
  var map = HalfMap<Int>.new(0)
  for n in 0..million {
    i = stride * n % million
    map.put(i * million, i)
  }

  map
}

fn take_the_lowest() {
  var map = timestamps()
  for round in 0..million {
    var entries = map.iter()
    key = (entries.next() else panic("expected a lowest key")).0
    insist(map.remove(key) == round, "each round removes the oldest value")
    map.put((million + round) * million, million + round)
  }

  insist(map.size == million, "the size is as it was")
}

fn read_pages() {
  map = timestamps(7919)
  var from = Int.min_value(), expected = 0
  for page in 0..=20_000 {
    var count = 0
    for (key, value) in map.between(from, Int.max_value()) {
      insist(value == expected, "the values come in order")
      (from, expected, count) = (key + 1, expected + 1, count + 1)
      if count == 50 { break }
    }

    insist(count == if page < 20_000 { 50 } else { 0 }, "only the last page is empty")
  }
}

fn expire_timestamps() {
  var map = timestamps()
  for round in 1..=10_000 {
    insist(map.remove_between(Int.min_value(), round * 100 * million - 1) == 100, "100 expire")
  }

  insist(map.is_empty(), "all have expired")
}

// Each key has itself as its value.
fn two_series() -> HalfMap<Int> {
  var map = HalfMap<Int>.new(0)
  for n in 0..500_000 {
    map.put(n, n)
    map.put(9_000_000_000 + n, 9_000_000_000 + n)
  }

  map
}

fn expire_two_series() {
  var map = two_series()
  for round in 0..500_000 {
    insist(map.remove_between(Int.min_value(), round) == 1, "one of the first series expires")
    insist(
      map.remove_between(8_000_000_000, 9_000_000_000 + round) == 1,
      "so does one of the second",
    )
  }

  insist(map.is_empty(), "all have expired")
}

fn read_the_last_ten() {
  var map = timestamps()
  for i in 0..million {
    if i % 100_000 != 0 { map.remove(i * million) }
  }

  kept = List.filled_by(10, n => n * 100_000)
  for _ in 0..100_000 {
    insist(values_of(map.iter()) == kept, "just the ten are left")
  }
}

fn value_of(entry: (Int, read Int)?) -> Int? { (try entry).1 }

fn find_the_nearest() {
  map = timestamps()
  for i in 0..million {
    key = i * million
    insist(value_of(map.at_or_below(key + 999_999)) == i, "the one in force is found")
    insist(value_of(map.below(key)) == if i > 0 { i - 1 } else { none }, "so is the one before")
    insist(value_of(map.above(key)) == if i < 999_999 { i + 1 } else { none }, "and the one after")
  }
}

fn read_pages_downward() {
  map = timestamps(7919)
  var to = Int.max_value(), expected = 999_999
  for page in 0..=20_000 {
    var count = 0
    for (key, value) in map.descending_between(Int.min_value(), to) {
      insist(value == expected, "the values come in reverse order")
      (to, expected, count) = (key - 1, expected - 1, count + 1)
      if count == 50 { break }
    }

    insist(count == if page < 20_000 { 50 } else { 0 }, "only the last page is empty")
  }
}

fn take_from_both_ends() {
  var map = two_series()
  for round in 0..500_000 {
    high = 9_000_499_999 - round
    insist(map.take_lowest() == (round, round), "the lowest is of the first series")
    insist(map.take_highest() == (high, high), "the highest is of the second")
  }

  insist(map.is_empty(), "all have been taken")
}

fn take_the_highest() {
  var map = timestamps()
  for i in reverse 10..million {
    insist(map.take_highest() == (i * million, i), "each round takes the newest")
  }

  for _ in 0..million {
    insist(map.highest() is some((9_000_000, 9)), "the tenth is the highest that's left")
  }
}

fn cross_an_emptied_array(is_descending: Bool) {
  last = 9_999_999
  var map = HalfMap<Int>.new(0)
  for n in 0..=last {
    key = if is_descending { last - n } else { n }
    map.put(key, key)
  }

  map.compact()
  for key in 1..=last { map.remove(key) }
  for _ in 0..million {
    map.put(last, 1)
    insist(map.take_highest() == (last, 1), "the new key is taken")
    insist(map.highest() is some((0, 0)), "the highest is then at the other end")
  }
}

fn renumber_records() {
  var map = HalfMap<Int>.new(0)
  for key in 0..10 * million { map.put(key, key) }
  shift(edit map, 5_000_001)
  for key in 5_000_001..=15_000_000 { insist(map.get(key) == key - 5_000_001, "each has moved") }
  insist(map.size == 10 * million and not map.has(5_000_000), "there are no others")
  (first, last) = map.direct_range() else panic("expected an array")
  insist(first <= 5_000_064 and last >= 14_999_999, "the records are still in the array")
}

fn correct_a_clock() {
  var map = timestamps(), expected = million
  shift(edit map, -3_600_000)
  insist(map.at_or_below(0) is some((-600_000, 3)), "the fourth is the last before 0")
  insist(map.above(0) is some((400_000, 4)), "the fifth is the first after it")
  for (key, value) in map.descending() {
    expected -= 1
    insist(value == expected and key == expected * million - 3_600_000, "each has moved")
  }

  insist(expected == 0, "every timestamp is visited")
}

fn shift_again_and_again() {
  var map = HalfMap<Int>.new(0)
  for key in 0..10_000 { map.put(key, key) }
  for _ in 0..1000 { shift(edit map, 1) }
  entries = entries_of(map.iter())
  insist(entries == List.filled_by(10_000, n => (1000 + n, n)), "the shifts add up")
}

fn main() {
  time("take the lowest", () => take_the_lowest())
  time("read pages", () => read_pages())
  time("expire timestamps", () => expire_timestamps())
  time("expire two series", () => expire_two_series())
  time("read the last ten", () => read_the_last_ten())
  time("find the nearest", () => find_the_nearest())
  time("read pages downward", () => read_pages_downward())
  time("take from both ends", () => take_from_both_ends())
  time("take the highest", () => take_the_highest())
  time("cross an emptied array", () => cross_an_emptied_array(false))
  time("cross one that was filled downward", () => cross_an_emptied_array(true))
  time("renumber records", () => renumber_records())
  time("correct a clock", () => correct_a_clock())
  time("shift again and again", () => shift_again_and_again())
}
