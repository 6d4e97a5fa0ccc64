// Changes that involve both of a map's parts, such as moving keys between them.
import ./blocks { Span }
import ./counting { is_int }
import ./direct { Direct, can_store, widest_span }
import ./direction { Direction }
import ./hash_table { HashTable }
import ./strays { Strays }

// Puts an absent key in the part where it belongs.
internal inline fn store<V: Owned + Copy>(
  edit direct: Direct<V>,
  edit strays: Strays<V>,
  key: Int,
  take value: V,
  blank: V,
) {
  proved require are_paired(direct, strays) and not strays.has(key)
  claim are_paired(direct, strays) and direct.span == old direct.span
  claim every other: Int {
    identical(
      lookup(direct, strays, other),
      if other == key { some(value) } else { lookup(old direct, old strays, other) },
    )
  }

  if direct.offer(key, value, blank) is some(stray) { strays.add(key, stray, blank) }
}

// Makes a span direct. `left` is a guess at how many strays that leaves, and `order` is how to
// store a new array. Those only affect the speed and the memory.
internal fn make_direct<V: Owned + Copy>(
  edit direct: Direct<V>,
  edit strays: Strays<V>,
  span: Span,
  left: Size,
  order: Direction,
  blank: V,
) {
  proved require are_paired(direct, strays)
  proved require can_store(span, order)
  claim are_paired(direct, strays) and direct.span == span
  claim every key: Int {
    identical(lookup(direct, strays, key), lookup(old direct, old strays, key))
  }

  evict(edit direct, edit strays, span, blank)
  direct.move_to(span, blank, order)
  strays.hand_over(edit direct, left, blank)
}

// Moves the keys that are outside a span from the array to the hash table.
fn evict<V: Owned + Copy>(edit direct: Direct<V>, edit strays: Strays<V>, span: Span, blank: V) {
  proved require are_paired(direct, strays)
  claim keeps_keys(direct, strays, old direct, old strays)
  claim every key: Int {
    if direct.has(key) { span.has_key(key) }
  }

  for block in direct.span.first..direct.span.end {
    if span.has(block) { continue }
    while direct.pop_from(block, blank) is some((key, value)) {
      invariant keeps_keys(direct, strays, old direct, old strays)
      invariant every other: Int {
        if direct.has(other) { other >= 64 * block or span.has_key(other) }
      }

      decreases direct.bits_for(block)

      strays.add(key, value, blank)
    }
  }
}

// Moves every entry to new parts, under its key plus `amount`. The new array covers `span`.
internal fn shift<V: Owned + Copy>(
  edit direct: Direct<V>,
  edit strays: Strays<V>,
  amount: Int,
  span: Span,
  blank: V,
) {
  proved require are_paired(direct, strays) and span.end - span.first <= widest_span
  proved require every key: Int { lookup(direct, strays, key) is none or is_int(key + amount) }
  claim are_paired(direct, strays) and direct.span == span
  claim every key: Int {
    identical(
      lookup(direct, strays, key),
      if is_int(key - amount) { lookup(old direct, old strays, key - amount) } else { none },
    )
  }

  var array = replace(edit direct, Direct.new())
  var hashed =
    replace(edit strays, Strays.new(span, strays.size(), blank, strays.table.seed)).drain()
  direct.move_to(span, blank)
  for block in array.span.first..array.span.end {
    while array.pop_from(block, blank) is some((key, value)) {
      invariant are_paired(direct, strays) and direct.span == span
      invariant every other: Int {
        not array.has(other)
          or (other >= 64 * block and identical(array.lookup(other), (old direct).lookup(other)))
      }

      invariant every other: Int {
        was = other - amount
        identical(
          lookup(direct, strays, other),
          if is_int(was) and not array.has(was) { (old direct).lookup(was) } else { none },
        )
      }

      decreases array.bits_for(block)

      store(edit direct, edit strays, key + amount, value, blank)
    }
  }

  while hashed.pop() is some((key, value)) {
    invariant are_paired(direct, strays) and direct.span == span
    invariant every other: Int {
      not hashed.has(other) or identical(hashed.lookup(other), (old strays).lookup(other))
    }

    invariant every other: Int {
      was = other - amount
      identical(
        lookup(direct, strays, other),
        if is_int(was) and not hashed.has(was) {
          lookup(old direct, old strays, was)
        } else {
          none
        },
      )
    }

    decreases hashed.slots_left()

    store(edit direct, edit strays, key + amount, value, blank)
  }

  hashed.finish()
}

// The claims above are written in terms of these, which are never compiled.

// A key's value, whichever part it's in.
pub spec fn lookup<V: Owned + Copy>(direct: Direct<V>, strays: Strays<V>, key: Int) -> V? {
  if direct.has(key) { direct.lookup(key) } else { strays.lookup(key) }
}

// The hash table is valid, and has no key that belongs in the array.
pub spec fn are_apart<V: Owned + Copy>(direct: Direct<V>, table: HashTable<V>) -> Bool {
  table.is_valid() and every key: Int { not (table.has(key) and direct.span.has_key(key)) }
}

// These are the strays that lie around this array.
pub spec fn are_paired<V: Owned + Copy>(direct: Direct<V>, strays: Strays<V>) -> Bool {
  strays.array == direct.span and are_apart(direct, strays.table)
}

// Each key that was in one of the parts is still in just one, with the same value.
spec fn keeps_keys<V: Owned + Copy>(
  direct: Direct<V>,
  strays: Strays<V>,
  direct_before: Direct<V>,
  strays_before: Strays<V>,
) -> Bool {
  direct.span == direct_before.span and every key: Int {
    identical(lookup(direct, strays, key), lookup(direct_before, strays_before, key))
      and not (direct.has(key) and strays.has(key))
  }
}
