// Laws about the calls that a user makes. This file has no `pub module` line, so it's only here for
// its proofs. They tie `lookup`, which the claims in parts/map.stet use, to `get` and to a `for`
// loop.
import ./halfmap { HalfMap }
import ./parts/counting

pub fn value_of(map: HalfMap<Int>, key: Int) -> Int? {
  claim result == map.lookup(key)

  map.get(key)
}

// The counts in the claims, and so the size, are the numbers of keys that a lookup finds.
pub proof fn counts_what_is_found(map: HalfMap<Int>, first: Int, last: Int) {
  claim map.count(first, last)
    == range_list(first, last + 1).count(key => map.lookup(key) is not none)
}

pub proof fn is_empty_if_nothing_is_found(map: HalfMap<Int>) {
  claim map.is_empty() == every key: Int { map.lookup(key) is none }

  counts_what_is_found(map, Int.min_value(), Int.max_value())
  counting.is_zero_just_if_none(
    Int.min_value(),
    Int.max_value() + 1,
    key => map.lookup(key) is not none,
  )
}

// "More than half" is about the very range that a user is told of.
pub proof fn is_over_half_of_direct_range(map: HalfMap<Int>) {
  claim map.is_over_half()
    == if map.direct_range() is some((first, last)) {
      2 * map.count(first, last) > last - first + 1
    } else {
      true
    }
}

// Writing through `get` changes that key's value if it has one, and nothing else.
pub fn overwrite(edit map: HalfMap<Int>, key: Int, value: Int) {
  claim map.is_update_of(old map, key, if (old map).has(key) { value } else { none })
  claim map.size == old map.size and map.direct_range() == (old map).direct_range()

  if edit map.get(key) is some(stored) { stored = value }
}

// `get_or_insert` lends the value that the key had, or else the new one.
pub fn exchange(edit map: HalfMap<Int>, key: Int, initial: Int, value: Int) -> Int {
  claim result == ((old map).lookup(key) else initial) and map.is_update_of(old map, key, value)
  claim map.direct_range() == (old map).direct_range() or map.is_over_half()

  replace(edit map.get_or_insert(key, initial), value)
}

// A loop over a range ends, and visits every entry in it once, in ascending order.
pub fn entries_between(map: HalfMap<Int>, first: Int, last: Int) -> List<(Int, Int)> {
  claim every (key, value) in result { first <= key <= last and map.lookup(key) == value }
  claim every at in 1..result.size { result[at - 1].0 < result[at].0 }
  claim every key in first..=last {
    if map.has(key) {
      any entry in result { entry.0 == key }
    }
  }

  claim terminates

  var entries = List<(Int, Int)>()
  spec var from = first
  for (key, value) in map.between(first, last) {
    invariant from >= first and every other: Int {
      _rest.lookup(other) == if from <= other <= last { map.lookup(other) } else { none }
    }

    invariant every entry in entries {
      first <= entry.0 < from and entry.0 <= last and map.lookup(entry.0) == entry.1
    }

    invariant every other in first..min(from, last + 1) {
      if map.lookup(other) is not none {
        any entry in entries { entry.0 == other }
      }
    }

    decreases last + 1 - from

    entries.push((key, value))
    spec from = key + 1
  }

  entries
}

// A descending loop does the same, in descending order.
pub fn entries_downward(map: HalfMap<Int>, first: Int, last: Int) -> List<(Int, Int)> {
  claim every (key, value) in result { first <= key <= last and map.lookup(key) == value }
  claim every at in 1..result.size { result[at - 1].0 > result[at].0 }
  claim every key in first..=last {
    if map.has(key) {
      any entry in result { entry.0 == key }
    }
  }

  claim terminates

  var entries = List<(Int, Int)>()
  spec var to = last
  for (key, value) in map.descending_between(first, last) {
    invariant _rest.is_descending() and to <= last and every other: Int {
      _rest.lookup(other) == if first <= other <= to { map.lookup(other) } else { none }
    }

    invariant every entry in entries {
      to < entry.0 <= last and entry.0 >= first and map.lookup(entry.0) == entry.1
    }

    invariant every other in max(to + 1, first)..=last {
      if map.lookup(other) is not none {
        any entry in entries { entry.0 == other }
      }
    }

    decreases to + 1 - first

    entries.push((key, value))
    spec to = key - 1
  }

  entries
}

// Reading downward gives exactly the entries that reading upward gives, in reverse order.
pub proof fn reads_the_same_both_ways(map: HalfMap<Int>, first: Int, last: Int) {
  require counting.is_int(first), counting.is_int(last)
  claim entries_downward(map, first, last).reversed() == entries_between(map, first, last)

  (upward, downward) = (entries_between(map, first, last), entries_downward(map, first, last))
  same_members_sorted(upward, downward.reversed(), (a, b) => a.0 < b.0)
}

// A shift neither loses nor adds an entry, and each keeps its value and its place in the order.
// `shift` claims this law's requirements of every call that succeeds.
pub proof fn shifts_every_entry(before: HalfMap<Int>, after: HalfMap<Int>, amount: Int) {
  require before.can_shift(amount), after.is_shift_of(before, amount)
  claim entries_between(after, Int.min_value(), Int.max_value())
    == entries_between(before, Int.min_value(), Int.max_value())
      .map(entry => (entry.0 + amount, entry.1))

  entries = entries_between(before, Int.min_value(), Int.max_value())
  found = entries_between(after, Int.min_value(), Int.max_value())
  expected = entries.map(entry => (entry.0 + amount, entry.1))
  prove every at in 1..expected.size { expected[at - 1].0 < expected[at].0 }
  prove every at in 0..entries.size { after.lookup(entries[at].0 + amount) == entries[at].1 }
  prove every entry in found { entries.has((entry.0 - amount, entry.1)) }
  same_members_sorted(found, expected, (a, b) => a.0 < b.0)
}

pub type Call =
  | has(Int)
  | get(Int)
  | put(Int, Int)
  | get_or_insert(Int, Int)
  | remove(Int)
  | remove_between(Int, Int)
  | between(Int, Int)
  | iter
  | descending_between(Int, Int)
  | descending
  | lowest
  | highest
  | at_or_below(Int)
  | below(Int)
  | at_or_above(Int)
  | above(Int)
  | take_lowest
  | take_highest
  | shift(Int)
  | compact
  | clear
  | direct_range
  | is_empty
  | renew(u64)

// No call on any map panics or runs forever. A new method needs a case here.
//
// This isn't a `must not panic` line in halfmap.stet, since each importer's release would then have
// to prove the same of its own values, and fails to. The only recursions are down the levels of the
// index and of the array's marks.
pub fn make_any_call(edit map: HalfMap<Int>, call: Call) {
  claim never panics except ["deep recursion"]
  claim terminates

  match call {
    :has(key) => _ = map.has(key)
    :get(key) => _ = value_of(map, key)
    :put(key, value) => map.put(key, value)
    :get_or_insert(key, value) => _ = exchange(edit map, key, value, value)
    :remove(key) => map.remove(key)
    :remove_between(first, last) => map.remove_between(first, last)
    :between(first, last) => _ = entries_between(map, first, last)
    :iter => _ = map.iter()
    :descending_between(first, last) => _ = entries_downward(map, first, last)
    :descending => _ = map.descending()
    :lowest => _ = map.lowest()
    :highest => _ = map.highest()
    :at_or_below(number) => _ = map.at_or_below(number)
    :below(number) => _ = map.below(number)
    :at_or_above(number) => _ = map.at_or_above(number)
    :above(number) => _ = map.above(number)
    :take_lowest => map.take_lowest()
    :take_highest => map.take_highest()
    :shift(amount) => map.shift(amount) catch _ {}
    :compact => map.compact()
    :clear => map.clear()
    :direct_range => _ = map.direct_range()
    :is_empty => _ = map.is_empty()
    :renew(seed) => map = HalfMap.new(0, seed)
  }
}
