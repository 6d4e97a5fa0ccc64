// A set of small numbers, which finds its next or previous member quickly however far off that is.

pub type Marks {
  // There's a bit for each number.
  fine: List<u64> = [],
  // The positions of the words of `fine` that have any bit set, unless there's only one word.
  coarse: Box<Marks>? = none,
}
  claim if @coarse is some(coarse) {
    @fine.size <= coarse.room()
      and every at: Int { coarse.has(at) == (0 <= at < @fine.size and @fine[at] != 0) }
  } else {
    @fine.size <= 1
  }

// Makes an empty set, with room for the numbers from 0 up to, but not including, `room`.
pub fn Marks.new(room: Size) -> Marks {
  decreases room
  claim result.room() >= room and every n: Int { not result.has(n) }

  words = room.ceil_div(64)
  Marks {
    fine: List.filled(words, u64(0)),
    coarse: if words > 1 { Box.of(Marks.new(words)) } else { none },
  }
}

pub inline fn bit(n: Int) -> u64 { u64(1) << (n & 63) }

internal fn Marks.add(edit self, n: Int) {
  proved require 0 <= n < @room()
  claim @room() == (old self).room()
  claim every other: Int { @has(other) == (other == n or (old self).has(other)) }

  if @fine[n >> 6] == 0 and edit @coarse is some(coarse) { coarse.add(n >> 6) }
  @fine[n >> 6] |= bit(n)
}

internal fn Marks.remove(edit self, n: Int) {
  proved require 0 <= n < @room()
  claim @room() == (old self).room()
  claim every other: Int { @has(other) == (other != n and (old self).has(other)) }

  @fine[n >> 6] &= ~bit(n)
  if @fine[n >> 6] == 0 and edit @coarse is some(coarse) { coarse.remove(n >> 6) }
}

// Returns the lowest member that's at least `from`.
internal fn Marks.next(self, from: Int) -> Int? {
  proved require from >= 0
  claim is_first_set(@fine, from, result)

  if next_in_word(@fine, from) is some(n) { return n }
  word = try (try @coarse).next((from >> 6) + 1)
  next_in_word(@fine, 64 * word)
}

// Returns the first bit that's set, from this one to the end of its word.
inline fn next_in_word(words: [u64], from: Int) -> Int? {
  spec end = 64 * (from / 64 + 1)
  proved require from >= 0
  claim if result is some(at) { from <= at < end and is_set(words, at) }
  claim every at in from..(result else end) { not is_set(words, at) }

  bits = (try words.get(from >> 6)) >> (from & 63)
  if bits == 0 { none } else { from + bits.trailing_zeros() }
}

// Returns the highest member that's at most `from`.
internal fn Marks.previous(self, from: Int) -> Int? {
  proved require from < @room()
  claim is_last_set(@fine, from, result)

  if from < 0 { return none }
  if previous_in_word(@fine, from) is some(n) { return n }
  word = try (try @coarse).previous((from >> 6) - 1)
  previous_in_word(@fine, 64 * word + 63)
}

// Returns the last bit that's set, from the start of this one's word up to it.
inline fn previous_in_word(words: [u64], from: Int) -> Int? {
  spec start = 64 * (from / 64)
  proved require 0 <= from < 64 * words.size
  claim if result is some(at) { start <= at <= from and is_set(words, at) }
  claim every at in (result else (start - 1)) + 1..=from { not is_set(words, at) }

  from - from % 64 + (try last_bit_up_to(words[from / 64], from % 64))
}

inline fn last_bit_up_to(bits: u64, lane: Int) -> Int? {
  proved require 0 <= lane < 64
  claim if result is some(at) { 0 <= at <= lane and has_bit(bits, at) }
  claim every at in 0..64 {
    if (result else -1) < at <= lane { not has_bit(bits, at) }
  }

  kept = bits & (u64.max_value() >> (63 - lane))
  if kept == 0 { none } else { kept.bit_width() - 1 }
}

// The claims above are written in terms of these, which are never compiled.

pub spec fn Marks.room(self) -> Int { 64 * @fine.size }

pub spec fn Marks.has(self, n: Int) -> Bool { is_set(@fine, n) }

pub spec fn is_set(words: [u64], at: Int) -> Bool {
  0 <= at < 64 * words.size and has_bit(words[at / 64], at % 64)
}

pub spec fn is_first_set(words: [u64], from: Int, found: Int?) -> Bool {
  (if found is some(at) { from <= at and is_set(words, at) })
    and every at in from..(found else (64 * words.size)) { not is_set(words, at) }
}

pub spec fn is_last_set(words: [u64], from: Int, found: Int?) -> Bool {
  (if found is some(at) { at <= from and is_set(words, at) })
    and every at in (found else -1) + 1..=from { not is_set(words, at) }
}
