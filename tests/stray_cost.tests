// Limits the time of ranges among the strays, as tests/cost.tests does for the array.
import halfmap { HalfMap }
import random
import ./time_limit { expect_quick }

const key_count = 32_768

// What a call may cost for finding its place, and then for each key. A test counts every item of a
// vector loop as a step, so these are far above the real times. A scan would cost over 1 ms.
const time_per_call = 100us
const time_per_key = 3us

fn time_for(calls: Int, keys: Int) -> Duration { time_per_call * calls + time_per_key * keys }

// This many calls outweigh the copying of the map.
const repeats = 50

type Shape = timestamps | scattered | clustered | several_series
type Order = ascending | descending | shuffled

// Returns the keys in ascending order.
fn keys_for(shape: Shape, edit rng: random.Rng) -> List<Int> {
  var keys = List<Int>(), key = [Int.min_value(), -(1 << 40), 0][rng.below(3)]
  for n in 0..key_count {
    keys.push(key)
    key += match shape {
      :timestamps => 1_000_000
      :scattered => 1 + rng.below(1 << 47)
      :clustered => 1 + rng.below(1 << rng.below(47))
      :several_series => if n % 8192 == 8191 { 1 << 50 } else { 1 }
    }
  }

  keys
}

type Change = remove_each | remove_range | thin_out | thin_out_by_ranges | put_back | compact

// A map of some of `keys`, each with its position as its value.
type Subject { map: HalfMap<Int>, keys: List<Int> }

fn Subject.new(shape: Shape, order: Order, edit rng: random.Rng) -> Subject {
  keys = keys_for(shape, edit rng)
  var map = HalfMap<Int>.new(0, rng.next()), arrivals = List.filled_by(key_count, at => at)
  if order == :descending { arrivals.reverse() }
  if order == :shuffled { rng.shuffle(edit arrivals) }
  for at in arrivals { map.put(keys[at], at) }
  Subject { map, keys }
}

// Changes the keys at the positions from `from` up to `end`.
fn Subject.apply(edit self, change: Change, from: Int, end: Int) {
  match change {
    :remove_each => for at in from..end { @map.remove(@keys[at]) }
    :remove_range => @map.remove_between(@keys[from], @keys[end - 1])
    :thin_out => for at in from..end {
      if at % 100 != 0 { @map.remove(@keys[at]) }
    }
    :thin_out_by_ranges => for at in from..end - 100 by 100 {
      @map.remove_between(@keys[at], @keys[at + 98])
    }
    :put_back => for at in from..end { @map.put(@keys[at], at) }
    :compact => @map.compact()
  }
}

// Reads `count` keys from a position up again and again, and then expires that many at a time.
fn Subject.expect_quick_ranges(self, from: Int, count: Int) {
  first = if from == 0 { Int.min_value() } else { @keys[from - 1] + 1 }
  present = @keys[from..].filter(key => @map.has(key))
  page = present.first_items(count)
  expect_quick(@map, time_for(repeats, repeats * page.size), (edit map) => {
    for _ in 0..repeats {
      var entries = map.between(first, Int.max_value())
      for key in page { expect (try entries.next()).0 == key }
      expect page.size == count or entries.next() is none
    }
  })

  expect_quick(@map, time_for(repeats, min(repeats * count, present.size)), (edit map) => {
    for n in 0..repeats {
      last = present.get((n + 1) * count - 1) else Int.max_value()
      expect map.remove_between(first, last) == (present.size - n * count).clamp(0, count)
    }
  })
}

// Reads `count` keys from below a position down again and again, and then takes from both ends.
fn Subject.expect_quick_descents(self, end: Int, count: Int) {
  last = if end == key_count { Int.max_value() } else { @keys[end - 1] }
  page = @keys[..end].filter(key => @map.has(key)).last_items(count).reversed()
  expect_quick(@map, time_for(2 * repeats, repeats * page.size), (edit map) => {
    for _ in 0..repeats {
      var entries = map.descending_between(Int.min_value(), last)
      for key in page { expect (try entries.next()).0 == key }
      expect page.size == count or entries.next() is none
      expect map.at_or_below(last)?.0 == page.first()
    }
  })

  present = @keys.filter(key => @map.has(key))
  expect_quick(@map, time_for(2 * repeats, 0), (edit map) => {
    for n in 0..min(repeats, present.size / 2) {
      expect map.take_lowest()?.0 == present[n]
      expect map.take_highest()?.0 == present[present.size - 1 - n]
    }
  })
}

test "a range costs time for its own keys, wherever they lie and whatever came before" (
  seed: u64,
  shape: Shape,
  order: Order,
  history: [Change; 3],
) {
  set_time_limit(120s)
  var rng = random.new(seed)
  var subject = Subject.new(shape, order, edit rng)
  for change in history {
    from = rng.below(2) * rng.below(key_count)
    end = key_count - rng.below(2) * rng.below(key_count - from)
    subject.apply(change, from, end)
    for start in [0, from, rng.below(key_count)] {
      subject.expect_quick_ranges(start, [1, 50, 400][rng.below(3)])
    }

    for top in [key_count, end] {
      subject.expect_quick_descents(top, [1, 50, 400][rng.below(3)])
    }
  }
}

test "ranges stay quick with puts and removals in between" (seed: u64, shape: Shape, order: Order) {
  set_time_limit(120s)
  var rng = random.new(seed)
  subject = Subject.new(shape, order, edit rng)

  // A put may make room, so there are enough rounds to pay for that.
  rounds = 1000
  expect_quick(subject.map, time_for(2 * rounds, 10 * rounds), (edit map) => {
    var picks = random.new(seed)
    for _ in 0..rounds {
      at = picks.below(key_count - 5)
      keys = subject.keys[at..at + 5]
      expect map.remove(keys[0]) == at and map.remove_between(keys[0], keys[3]) == 3
      var entries = map.between(keys[0], Int.max_value())
      expect (try entries.next()).0 == keys[4]
      for n, key in keys { map.put(key, at + n) }
    }
  })
}
