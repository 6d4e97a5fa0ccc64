part of direct

// Keys can be counted by their offsets, whichever way round the array is.
proof fn Bitmap.counts_by_offset(self, low: Int, high: Int) {
  require low <= high
  claim @count(low, high + 1) == count_in(
    min(@place(low), @place(high)),
    max(@place(low), @place(high)) + 1,
    at => is_set(@words, at),
  )

  if not @is_backward {
    counting.shifts(low, high + 1, -64 * @span.first, key => @has(key), at => is_set(@words, at))
  } else {
    counting.mirrors(low, high + 1, 64 * @span.end, key => @has(key), at => is_set(@words, at))
  }
}

proof fn counts_a_word(bits: u64, start: Int, test: fn(Int) -> Bool) {
  require every k in 0..64 { has_bit(bits, k) == test(k + start) }
  claim bits.count_ones() == count_in(start, start + 64, test)

  prove bits.count_ones() == range_list(0, 64).count(k => has_bit(bits, k))

  counting.shifts(0, 64, start, k => has_bit(bits, k), test)
}

// The number of bits from `low` to `high` that are set, in the words before `end`.
spec fn set_between(words: [u64], low: Int, high: Int, end: Int) -> Int {
  count_in(64 * (low >> 6), 64 * end, at => low <= at <= high and is_set(words, at))
}

proof fn counts_one_more_word(words: [u64], low: Int, high: Int, word: Int, bits: u64) {
  require low >> 6 <= word
  require every k in 0..64 {
    has_bit(bits, k) == (low <= 64 * word + k <= high and is_set(words, 64 * word + k))
  }

  claim set_between(words, low, high, word + 1)
    == set_between(words, low, high, word) + bits.count_ones()

  counts_a_word(bits, 64 * word, at => low <= at <= high and is_set(words, at))
}

proof fn counts_every_word(words: [u64], low: Int, high: Int) {
  require low <= high
  claim set_between(words, low, high, (high >> 6) + 1)
    == count_in(low, high + 1, at => is_set(words, at))

  counting.narrows(
    64 * (low >> 6),
    low,
    high + 1,
    64 * (high >> 6) + 64,
    at => low <= at <= high and is_set(words, at),
  )
}

spec fn is_mirror(a: u64, b: u64) -> Bool {
  opaque
  every k in 0..64 { has_bit(a, k) == has_bit(b, 63 - k) }
}

pub proof fn Bitmap.has_few_keys(self, first: Int, end: Int) {
  claim @count(first, end) <= 64 * @words.size

  low = if not @is_backward { 64 * @span.first } else { 64 * @span.end - 64 * @words.size }
  counting.is_bounded(first, end, low, low + 64 * @words.size, key => @has(key))
}

proof fn Direct.reads_a_word(self, block: Int, word: Int) {
  require 0 <= word < @present.size,
    word == if @flip == 0 { block - @span.first } else { @span.end - 1 - block }
  claim every key in 64 * block..64 * block + 64 {
    lane = if @flip == 0 { key - 64 * block } else { 63 - (key - 64 * block) }
    @place(key) == 64 * word + lane and @has(key) == has_bit(@present[word], lane)
  }
}
