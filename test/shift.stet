// Shifts large maps.
import halfmap { HalfMap }
import ../tests/helpers { covers, entries_of }
import ./jobs { emptied_of_timestamps, insist, million, put_run, time, timestamps }

pub fn shift(edit map: HalfMap<Int>, amount: Int) {
  map.shift(amount) catch e { panic("{e}") }
}

fn renumber_records() {
  var map = HalfMap<Int>.new(0)
  for key in 0..10 * million { map.put(key, key) }
  shift(edit map, 5_000_001)
  for key in 5_000_001..=15_000_000 { insist(map.get(key) == key - 5_000_001, "each has moved") }
  insist(map.size == 10 * million and not map.has(5_000_000), "there are no others")
  (first, last) = map.direct_range() else panic("expected an array")
  insist(first <= 5_000_064 and last >= 14_999_999, "the records are still in the array")
}

fn correct_a_clock() {
  var map = timestamps(), expected = million
  shift(edit map, -3_600_000)
  insist(map.at_or_below(0) is some((-600_000, 3)), "the fourth is the last before 0")
  insist(map.above(0) is some((400_000, 4)), "the fifth is the first after it")
  for (key, value) in map.descending() {
    expected -= 1
    insist(value == expected and key == expected * million - 3_600_000, "each has moved")
  }

  insist(expected == 0, "every timestamp is visited")
}

fn shift_again_and_again() {
  var map = HalfMap<Int>.new(0)
  for key in 0..10_000 { map.put(key, key) }
  for _ in 0..1000 { shift(edit map, 1) }
  entries = entries_of(map.iter())
  insist(entries == List.filled_by(10_000, n => (1000 + n, n)), "the shifts add up")
}

fn shift_two_runs_and_some_old_keys() {
  var map = HalfMap<Int>.new(0)
  put_run(edit map, 0, 999_999)
  map.remove_between(64, 499_999)
  map.remove_between(650_000, 849_999)
  shift(edit map, 64)
  insist(map.size == 300_064, "the size is as it was")
  insist(covers(map, 500_096, 1_000_063), "both runs stay in the array")
  insist(not covers(map, 127, 127), "the old keys leave it")
  insist(map.get(127) == 63 and map.get(500_064) == 500_000, "each has moved")
}

fn shift_emptied_maps() {
  var map = HalfMap<Int>.new(0)
  put_run(edit map, 0, 999_999)
  range = map.direct_range()
  map.remove_between(0, 999_999)
  shift(edit map, 0)
  insist(map.direct_range() == range, "a shift by zero does nothing")
  shift(edit map, 5 * million)
  insist(map.direct_range() is none, "any other shift drops the array")

  map = emptied_of_timestamps()
  shift(edit map, 5 * million)
  put_run(edit map, 0, 999_999)
  insist(covers(map, 0, 899_999), "a new run gets the array")
}

fn main() {
  time("renumber records", () => renumber_records())
  time("correct a clock", () => correct_a_clock())
  time("shift again and again", () => shift_again_and_again())
  time("shift two runs and some old keys", () => shift_two_runs_and_some_old_keys())
  time("shift emptied maps", () => shift_emptied_maps())
}
