// Checks which keys have the array in large maps, even after a backlog or an earlier run.
// Every key is stored as its own value.
import halfmap { HalfMap }
import ../tests/helpers { covers }
import ./jobs { emptied_of_timestamps, insist, million, put_run, time }

// The map has the 10,000 keys from `lowest` up.
fn run_a_queue(edit map: HalfMap<Int>, lowest: Int) {
  var direct = 0
  for round in 0..10 * million {
    key = lowest + 10_000 + round
    map.put(key, key)
    direct += Int(round >= 5 * million and covers(map, key, key))
    insist(map.take_lowest() == (lowest + round, lowest + round), "the oldest key is taken")
  }

  insist(direct >= 4_500_000, "the queue gets the array back, but only {direct} puts went there")
}

fn recover_from_a_backlog() {
  var map = HalfMap<Int>.new(0)
  put_run(edit map, 0, 999_999)
  map.remove_between(0, 989_999)
  run_a_queue(edit map, 990_000)
}

fn recover_from_timestamps() {
  var map = emptied_of_timestamps()
  put_run(edit map, 0, 9999)
  run_a_queue(edit map, 0)
}

fn pass_strays_by_a_large_run() {
  var map = HalfMap<Int>.new(0)
  put_run(edit map, 0, 9_999_999)
  for round in 1..=10 * million {
    map.put(-round * million, -round * million)
    map.remove(-round * million)
    insist(covers(map, 0, 8_999_999) and map.size == 10 * million, "the run stays in the array")
  }
}

fn overtake_a_short_run() {
  var rising = HalfMap<Int>.new(0), falling = HalfMap<Int>.new(0)
  put_run(edit rising, million, 1_000_999)
  put_run(edit falling, -million, -999_001)
  for n in 0..3000 {
    rising.put(n, n)
    falling.put(-1 - n, -1 - n)
    insist(rising.direct_range() is some((low, _)) and low >= 0, "there's no room below 0")
    insist(falling.direct_range() is some((_, high)) and high < 0, "there's no room above -1")
  }

  insist(covers(rising, 0, 2047) and covers(falling, -2048, -1), "the new runs have the arrays")
}

fn overtake_a_long_run() {
  var map = HalfMap<Int>.new(0)
  put_run(edit map, 9_000_000_000, 9_004_999_999)
  put_run(edit map, 0, 7_499_999)
  insist(map.size == 12_500_000, "every key is new")
  insist(covers(map, 0, 7_499_999) and not covers(map, -1, -1), "the room is above the run")
}

fn prefer_a_full_run() {
  var map = HalfMap<Int>.new(0)
  put_run(edit map, 0, 199_999)
  for n in 0..million {
    if n % 20 < 11 { map.put(1000 * million + n, 1000 * million + n) }
  }

  map.compact()
  insist(map.size == 750_000, "every key is new")
  insist(map.direct_range() == (0, 199_999), "a full run beats more keys that fill 55% of a range")
}

fn main() {
  time("prefer a full run", () => prefer_a_full_run())
  time("pass strays by a large run", () => pass_strays_by_a_large_run())
  time("recover from a backlog", () => recover_from_a_backlog())
  time("recover from timestamps", () => recover_from_timestamps())
  time("overtake a short run", () => overtake_a_short_run())
  time("overtake a long run", () => overtake_a_long_run())
}
