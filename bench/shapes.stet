// The shapes of keys that the benchmarks use. None is negative, for up to a billion keys.
import random

pub type Shape =
  | ascending
  | descending
  | shuffled
  | with_strays
  | just_over_half
  | two_series
  | scattered
  | timestamps
  | mixed_timestamps

const start = 1_000_000_000

// Returns the keys in the order that they're put.
pub fn Shape.keys(self, count: Int, edit rng: random.Rng) -> List<Int> {
  var keys = List.filled_by(count, n => match self {
    :ascending | :shuffled => start + n
    :descending => start - n
    :with_strays => if n % 100 == 99 { rng.below(1 << 62) } else { start + n }
    :just_over_half => n / 33 * 64 + n % 33
    :two_series => if n < count / 2 { n } else { 9 * start + n }
    :scattered => rng.below(1 << 62)
    :timestamps => n * 1_000_000
    :mixed_timestamps => 7919 * n % count * 1_000_000
  })

  if self == :shuffled { rng.shuffle(edit keys) }
  keys
}
