// Changes that involve both of a map's parts, such as moving keys between them.
import ./blocks { Span, first_key }
import ./counting { is_int }
import ./direct { Direct, can_store, widest_span }
import ./direction { Direction }
import ./hash_table { HashTable, keys_ahead }
import ./index { Index }
import ./keys { Keys }

// Puts an absent key in the part where it belongs.
internal simd fn store<V: Owned + Copy>(
  edit direct: Direct<V>,
  edit strays: HashTable<V>,
  key: Int,
  take value: V,
  blank: V,
) {
  proved require strays.is_valid() and not strays.has(key)
  claim strays.is_valid() and direct.span == old direct.span
  claim every other: Int {
    identical(
      direct.lookup(other),
      if other == key and direct.span.has_key(key) {
        some(value)
      } else {
        (old direct).lookup(other)
      },
    )
      and identical(
        strays.lookup(other),
        if other == key and not direct.span.has_key(key) {
          some(value)
        } else {
          (old strays).lookup(other)
        },
      )
  }

  if direct.covers(key) { direct.add(key, value, blank) } else { strays.add(key, value, blank) }
}

// Removes the strays from `low` to `high`, and returns how many there were. `below` is kept as the
// number of strays below the array.
internal simd fn remove_strays<V: Owned + Copy>(
  direct: Direct<V>,
  edit strays: HashTable<V>,
  edit index: Index,
  edit below: Size,
  low: Int,
  high: Int,
  blank: V,
) -> Int {
  spec middle = 64 * direct.span.first
  proved require are_apart(direct, strays) and is_indexed(strays, index)
  proved require below == strays.layout().count_below(middle)
  claim are_apart(direct, strays) and is_indexed(strays, index)
  claim below == strays.layout().count_below(middle)
  claim result == old strays.size - strays.size
  claim every key: Int {
    identical(strays.lookup(key), if low <= key <= high { none } else { (old strays).lookup(key) })
  }

  size_before = strays.size
  keys = index.remove_between(low, high)
  if keys.size >= strays.scan_cost() {
    strays.remove_between(low, high, blank)
    below = strays.count_below(first_key(direct.span.first))
  } else {
    for at, key in keys {
      invariant strays.is_valid() and below == strays.layout().count_below(middle)
      invariant every other: Int {
        identical(
          strays.lookup(other),
          if keys[..at].has(other) { none } else { (old strays).lookup(other) },
        )
      }

      if keys.get(at + keys_ahead) is some(later) { strays.prefetch_key(later) }
      spec before = Keys.of(direct, strays)
      removed = strays.remove(key, blank)
      proof Keys.of(direct, strays).differs_below(before, key)
      if removed is not none { below -= Int(direct.is_above(key)) }
    }
  }

  size_before - strays.size
}

// Makes a span direct. `left` is a guess at how many strays that leaves, and `order` is how to
// store a new array. Those only affect the speed and the memory.
internal fn make_direct<V: Owned + Copy>(
  edit direct: Direct<V>,
  edit strays: HashTable<V>,
  edit index: Index,
  span: Span,
  left: Size,
  order: Direction,
  blank: V,
) {
  proved require are_apart(direct, strays) and is_indexed(strays, index)
  proved require can_store(span, order)
  claim are_apart(direct, strays) and is_indexed(strays, index) and direct.span == span
  claim every key: Int {
    identical(lookup(direct, strays, key), lookup(old direct, old strays, key))
  }

  evict(edit direct, edit strays, edit index, span, blank)
  direct.move_to(span, blank, order)
  strays.hand_over(edit direct, left, blank)
  if span.keys() is some((first, last)) { _ = index.remove_between(first, last) }
}

// Moves the keys that are outside a span from the array to the hash table.
fn evict<V: Owned + Copy>(
  edit direct: Direct<V>,
  edit strays: HashTable<V>,
  edit index: Index,
  span: Span,
  blank: V,
) {
  proved require are_apart(direct, strays) and is_indexed(strays, index)
  claim keeps_keys(direct, strays, old direct, old strays) and is_indexed(strays, index)
  claim every key: Int {
    if direct.has(key) { span.has_key(key) }
  }

  for block in direct.span.first..direct.span.end {
    if span.has(block) { continue }
    while direct.pop_from(block, blank) is some((key, value)) {
      invariant keeps_keys(direct, strays, old direct, old strays) and is_indexed(strays, index)
      invariant every other: Int {
        if direct.has(other) { other >= 64 * block or span.has_key(other) }
      }

      decreases direct.bits_for(block)

      strays.add(key, value, blank)
      index.toggle(key)
    }
  }
}

// Moves every entry to new parts, under its key plus `amount`. The new array covers `span`.
internal fn shift<V: Owned + Copy>(
  edit direct: Direct<V>,
  edit strays: HashTable<V>,
  edit index: Index,
  amount: Int,
  span: Span,
  blank: V,
) {
  proved require are_apart(direct, strays) and span.end - span.first <= widest_span
  proved require every key: Int { lookup(direct, strays, key) is none or is_int(key + amount) }
  claim are_apart(direct, strays) and is_indexed(strays, index) and direct.span == span
  claim every key: Int {
    identical(
      lookup(direct, strays, key),
      if is_int(key - amount) { lookup(old direct, old strays, key - amount) } else { none },
    )
  }

  var array = replace(edit direct, Direct.new())
  var hashed = replace(edit strays, HashTable.new(strays.size, blank, strays.seed)).drain()
  index = Index.new()
  direct.move_to(span, blank)
  for block in array.span.first..array.span.end {
    while array.pop_from(block, blank) is some((key, value)) {
      invariant are_apart(direct, strays) and is_indexed(strays, index) and direct.span == span
      invariant every other: Int {
        not array.has(other)
          or (other >= 64 * block and identical(array.lookup(other), (old direct).lookup(other)))
      }

      invariant every other: Int {
        was = other - amount
        identical(
          lookup(direct, strays, other),
          if is_int(was) and not array.has(was) { (old direct).lookup(was) } else { none },
        )
      }

      decreases array.bits_for(block)

      place(edit direct, edit strays, edit index, key + amount, value, blank)
    }
  }

  while hashed.pop() is some((key, value)) {
    invariant are_apart(direct, strays) and is_indexed(strays, index) and direct.span == span
    invariant every other: Int {
      not hashed.has(other) or identical(hashed.lookup(other), (old strays).lookup(other))
    }

    invariant every other: Int {
      was = other - amount
      identical(
        lookup(direct, strays, other),
        if is_int(was) and not hashed.has(was) {
          lookup(old direct, old strays, was)
        } else {
          none
        },
      )
    }

    decreases hashed.slots_left()

    place(edit direct, edit strays, edit index, key + amount, value, blank)
  }

  hashed.finish()
}

// Like `store`, but it keeps the index up to date, and is quick for a key of the array.
inline fn place<V: Owned + Copy>(
  edit direct: Direct<V>,
  edit strays: HashTable<V>,
  edit index: Index,
  key: Int,
  take value: V,
  blank: V,
) {
  proved require are_apart(direct, strays) and is_indexed(strays, index) and not strays.has(key)
  claim are_apart(direct, strays) and is_indexed(strays, index) and direct.span == old direct.span
  claim every other: Int {
    identical(
      lookup(direct, strays, other),
      if other == key { some(value) } else { lookup(old direct, old strays, other) },
    )
  }

  if direct.offset_of(key) is some(offset) { return direct.add_at(offset, value) }
  store(edit direct, edit strays, key, value, blank)
  if not direct.covers(key) { index.toggle(key) }
}

// The claims above are written in terms of these, which are never compiled.

// A key's value, whichever part it's in.
pub spec fn lookup<V: Owned + Copy>(direct: Direct<V>, strays: HashTable<V>, key: Int) -> V? {
  if direct.has(key) { direct.lookup(key) } else { strays.lookup(key) }
}

// The hash table is valid, and has no key that belongs in the array.
pub spec fn are_apart<V: Owned + Copy>(direct: Direct<V>, strays: HashTable<V>) -> Bool {
  strays.is_valid() and every key: Int { not (strays.has(key) and direct.span.has_key(key)) }
}

// The index has the hash table's keys, and no others.
pub spec fn is_indexed<V: Owned + Copy>(strays: HashTable<V>, index: Index) -> Bool {
  every key: Int { index.has(key) == strays.has(key) }
}

// Each key that was in one of the parts is still in just one, with the same value.
spec fn keeps_keys<V: Owned + Copy>(
  direct: Direct<V>,
  strays: HashTable<V>,
  direct_before: Direct<V>,
  strays_before: HashTable<V>,
) -> Bool {
  strays.is_valid() and direct.span == direct_before.span and every key: Int {
    identical(lookup(direct, strays, key), lookup(direct_before, strays_before, key))
      and not (direct.has(key) and strays.has(key))
  }
}
