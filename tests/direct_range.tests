// Which keys have the array, and where its room goes. These tests only ask what a user would
// notice, so they don't share the rules that tests/plain_chooser.tests has in common with the code.
import halfmap { HalfMap }
import random
import ./helpers { compacted, covers, run }
import ./pasts { Past, emptied_after }
import ./time_limit { expect_quick }

test "only a new key makes the map choose a range" {
  var map = HalfMap<Int>.new(0)
  for key in 0..=47 { map.put(key, key) }
  map.put(5, 5)
  expect map.get_or_insert(6, 6) == 6
  expect map.size == 48 and map.direct_range() is none
  expect map.get_or_insert(48, 48) == 48
  expect map.size == 49 and map.direct_range() == (0, 63)
}

test "the lower of two runs that tie gets the array, until it loses a key" {
  var map = compacted(run(0, 128))
  for key in -6400..=-6273 { map.put(key, key) }
  map.compact()
  expect map.direct_range() == (-6400, -6273)
  map.remove(-6300)
  map.compact()
  expect map.direct_range() == (0, 127) and map.size == 255
}

test "an emptied array stays until the hash table is full" {
  var map = compacted(run(0, 640))
  map.remove_between(0, 639)
  for key in run(1_000_000, 6, 1_000_000) { map.put(key, key) }
  expect map.direct_range() == (0, 639)
  map.put(7_000_000, 7_000_000)
  expect map.direct_range() is none and map.size == 7
}

// The keys go from `start` in steps of 1 or -1. After each `batch` of puts, the oldest keys are
// removed until `length` are left.
data Queue { start: Int, step: Int, length: Int, batch: Int }

// Returns how many of the puts from `from` up to `end` left their key in the direct range.
fn Queue.run(self, edit map: HalfMap<Int>, from: Int, end: Int) -> Int {
  var direct = 0
  for n in from..end {
    map.put(@start + n * @step, 0)
    direct += Int(covers(map, @start + n * @step))
    if (n + 1) % @batch != 0 { continue }
    for done in n + 1 - @batch..=n { map.remove(@start + (done - @length) * @step) }
  }

  direct
}

test "a queue soon uses the array as it would in a new map, whatever the map held before" (
  seed: u64,
  past: [Past; 3],
  is_falling: Bool,
) {
  set_time_limit(120s)
  var rng = random.new(seed)
  var (map, most) = emptied_after(past, edit rng)
  queue = Queue {
    start: [0, 7000, -(1 << 50)][rng.below(3)],
    step: if is_falling { -1 } else { 1 },
    length: 200 + rng.below([300, 3000][rng.below(2)]),
    batch: [1, 10, 64][rng.below(3)],
  }

  (settled, measured) = (4 * max(most, queue.length), 20_000)
  var fresh = HalfMap<Int>.new(0)
  for (key, _) in map.iter() { fresh.put(key, 0) }
  _ = queue.run(edit map, 0, settled) + queue.run(edit fresh, 0, settled)
  expected = queue.run(edit fresh, settled, settled + measured)
  expect expected > measured / 2

  // Even in a new map, where in a block the keys are counted can cost a block for each turnover.
  ragged = 64 * measured / queue.length
  expect queue.run(edit map, settled, settled + measured) >= expected * 19 / 20 - ragged
}

// Where the earlier run lies, as the new one sees it. The new one catches up with one just ahead.
type Position = far_behind | just_behind | just_ahead | far_ahead

// What else is put along with the new run.
type Company = nothing | strays | slower_run

test "a run gets its room on the side where it grows, whichever run had the array before" (
  seed: u64,
  position: Position,
  company: Company,
  is_falling: Bool,
  was_falling: Bool,
  is_emptied: Bool,
) {
  var rng = random.new(seed), map = HalfMap<Int>.new(0, seed)
  (start, step) = (rng.below(2000) - 1000, if is_falling { -1 } else { 1 })
  (count, gap) = (200 + rng.below(3000), 200 + rng.below(3000))
  distance = match position {
    :far_behind => -1_000_000
    :just_behind => -2 * count - 2 * gap
    :just_ahead => count + gap
    :far_ahead => 1_000_000
  }

  earlier = List.filled_by(count, n => start + (distance + n) * step)
  for key in if was_falling == is_falling { earlier } else { earlier.reversed() } {
    map.put(key, 0)
  }

  for key in if is_emptied { earlier } else { [] } { map.remove(key) }

  for n in 0..20_000 {
    before = map.direct_range()
    map.put(start + n * step, 0)
    match company {
      :nothing => {}
      :strays => map.put(rng.below(1 << 60), 0)
      :slower_run => map.put((1 << 40) - n / 2 * step, 0)
    }

    if map.direct_range() == before or not covers(map, start + n / 2 * step) { continue }

    // The map can't tell which way a run grows while it's inside the array of one that it's
    // joining.
    is_inside = before is some((low, high)) and low <= start + n * step <= high
    if position == :just_ahead and is_inside { continue }

    // A range has just been chosen for the run. It has no room behind its keys, and some ahead.
    rearmost = if position == :just_behind and not is_emptied { earlier[0] } else { start }
    expect not covers(map, rearmost - 64 * step)
    expect n < 300 or covers(map, start + (n + 64) * step)
  }

  expect covers(map, start + 5000 * step)
}

// Each page of keys comes in the opposite order to the pages.
test "keys that come a little out of order don't move a long run's room to the wrong side" {
  (step, page) = (each(1, -1), each(10, 100, 300))
  var map = HalfMap<Int>.new(0)
  for n in 0..600_000 {
    before = map.direct_range()
    map.put((n / page * page + page - 1 - n % page) * step, 0)
    if n > 256 * page and map.direct_range() != before { expect not covers(map, -64 * step) }
  }
}

// Each page looks like a new run that's joining the earlier ones, and is heading the other way.
test "a run that grows by large pages, each in the opposite order, mostly goes straight to the array" {
  (step, page) = (each(1, -1), each(300, 1000, 4096))
  var map = HalfMap<Int>.new(0), hashed = 0
  for n in 0..100 * page {
    key = (n / page * page + page - 1 - n % page) * step
    map.put(key, 0)
    hashed += Int(not covers(map, key))
  }

  expect hashed < map.size / 8
}

// Looking for a run again mustn't cost the maps that have none to find.

type Resident = nothing | run | thinned_run | emptied_run | timestamps | two_runs

fn map_with(resident: Resident) -> HalfMap<Int> {
  var map = HalfMap<Int>.new(0)
  for n in 0..50_000 {
    match resident {
      :nothing => {}
      :run | :thinned_run | :emptied_run => map.put(n, 0)
      :timestamps => map.put(n * 1_000_000, 0)
      :two_runs => map.put(n / 2 + n % 2 * (1 << 40), 0)
    }
  }

  // This makes the map count its keys as they are now, and leaves room for a few strays.
  map.compact()
  for n in 1..=20 { map.put(-n << 50, 0) }
  for n in 1..=20 { map.remove(-n << 50) }
  if resident == :emptied_run { map.remove_between(0, 50_000) }
  if resident == :thinned_run {
    for n in 0..50_000 {
      if n % 5 < 3 { map.remove(n) }
    }
  }

  map
}

const rounds = 300_000

fn pass_through(edit map: HalfMap<Int>, stride: Int, alive: Int) {
  for n in 1..=rounds {
    map.put(-(1 << 40) - n * stride, 0)
    if n > alive { map.remove(-(1 << 40) - (n - alive) * stride) }
  }
}

test "keys that come and go take little time each, whatever else the map has" {
  set_time_limit(120s)
  map = map_with(each(Resident.all))
  (stride, alive) = each((1_000_000, 1), (1, 40), (1, 1500))
  expect_quick(map, 3us * rounds, (edit changed) => pass_through(edit changed, stride, alive))
}

test "strays that come and go don't take the array from a run, even a thinned one" {
  var map = map_with(each(Resident.run, :thinned_run))
  range = map.direct_range()
  pass_through(edit map, 1_000_000, 5)
  expect map.direct_range() == range and covers(map, 25_000)
}
