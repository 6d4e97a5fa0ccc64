part of direct

// Keys can be counted by their offsets, whichever way round the array is.
proof fn Direct.counts_by_offset(self, low: Int, high: Int) {
  require low <= high
  claim @count(low, high + 1) == count_in(
    min(@place(low), @place(high)),
    max(@place(low), @place(high)) + 1,
    at => is_set(@present, at),
  )

  if @flip == 0 {
    counting.shifts(low, high + 1, -64 * @span.first, key => @has(key), at => is_set(@present, at))
  } else {
    counting.mirrors(low, high + 1, 64 * @span.end, key => @has(key), at => is_set(@present, at))
  }
}

proof fn counts_a_word(bits: u64, start: Int, test: fn(Int) -> Bool) {
  require every k in 0..64 { has_bit(bits, k) == test(k + start) }
  claim bits.count_ones() == count_in(start, start + 64, test)

  prove bits.count_ones() == range_list(0, 64).count(k => has_bit(bits, k))

  counting.shifts(0, 64, start, k => has_bit(bits, k), test)
}

spec fn is_mirror(a: u64, b: u64) -> Bool {
  opaque
  every k in 0..64 { has_bit(a, k) == has_bit(b, 63 - k) }
}

proof fn mirrors_a_word(bits: u64) { claim is_mirror(bits.reverse_bits(), bits) }
