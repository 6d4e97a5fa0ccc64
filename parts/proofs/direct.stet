part of direct

// Keys can be counted by their offsets, whichever way round the array is.
proof fn Bitmap.counts_by_offset(self, low: Int, high: Int) {
  require low <= high
  claim @count(low, high + 1) == count_in(
    min(@offset(low), @offset(high)),
    max(@offset(low), @offset(high)) + 1,
    at => is_set(@words, at),
  )

  if @order == ascending {
    counting.shifts(low, high + 1, -64 * @span.first, key => @has(key), at => is_set(@words, at))
  } else {
    counting.mirrors(low, high + 1, 64 * @span.end, key => @has(key), at => is_set(@words, at))
  }
}

proof fn counts_a_word(bits: u64, start: Int, test: fn(Int) -> Bool) {
  require every k in 0..64 { has_bit(bits, k) == test(k + start) }
  claim bits.count_ones() == count_in(start, start + 64, test)

  prove bits.count_ones() == range_list(0, 64).count(k => has_bit(bits, k))

  counting.shifts(0, 64, start, k => has_bit(bits, k), test)
}

proof fn counts_part_of_a_word(words: [u64], low: Int, high: Int, bits: u64) {
  spec start = 64 * (low >> 6)

  require low <= high < start + 64
  require every k in 0..64 {
    has_bit(bits, k) == (low <= start + k <= high and is_set(words, start + k))
  }

  claim bits.count_ones() == count_in(low, high + 1, at => is_set(words, at))

  counts_a_word(bits, start, at => low <= at <= high and is_set(words, at))
  counting.narrows(start, low, high + 1, start + 64, at => low <= at <= high and is_set(words, at))
}

// There are no keys from `gap` up to `end`, so a count can skip those.
proof fn Bitmap.counts_up_to_a_gap(self, first: Int, middle: Int, gap: Int, end: Int) {
  require first <= middle <= gap <= end, every key in gap..end { not @has(key) }
  claim @count(first, end) == @count(first, middle) + @count(middle, gap)

  counting.narrows(middle, middle, gap, end, key => @has(key))
}

spec fn is_mirror(a: u64, b: u64) -> Bool {
  opaque
  every k in 0..64 { has_bit(a, k) == has_bit(b, 63 - k) }
}

pub proof fn Bitmap.has_few_keys(self, first: Int, end: Int) {
  claim @count(first, end) <= 64 * @words.size

  low = if @order == ascending { 64 * @span.first } else { 64 * @span.end - 64 * @words.size }
  counting.is_bounded(first, end, low, low + 64 * @words.size, key => @has(key))
}
