import random
import ./blocks { end_of_blocks, lowest_block }

// Splits keys between the two parts, with `span` as the array.
fn parts_of(keys: [Int], span: Span, seed: u64) -> (Direct<Int>, Strays<Int>) {
  var direct = Direct<Int>.new(), strays = Strays<Int>.new(keys.size, 0, seed)
  direct.move_to(span, 0, (_, take _value) => {})
  for key in keys {
    if direct.offset_of(key) is some(offset) {
      direct.add(offset, 0)
    } else {
      strays.add(key, 0, 0)
    }
  }

  (direct, strays)
}

// The plain version counts every key.
fn plain_tallies(keys: [Int]) -> List<Tally> {
  var counts = Map<Int, Int>()
  for key in keys { counts.increment(key.floor_div(64)) }
  counts.map((block, count) => Tally { block, keys: count }).sorted_by(tally => tally.block)
}

const places: List<Int> = [lowest_block, -1000, -3, -2, -1, 0, 1, 2, 4, 5, 1000, end_of_blocks - 1]

test "no count is wrong, and what's left out doesn't change the densest span" (seed: u64) {
  var rng = random.new(Int.wrap(seed)), keys = List<Int>()
  for block in places {
    keys.extend(List.filled_by([0, 0, 1, 20, 32, 33, 64][rng.below(7)], n => block * 64 + n))
  }

  first = rng.below(8) - 4
  (direct, strays) = parts_of(keys, Span { first, end: first + rng.below(4) }, seed)
  tallies = tally_blocks(direct, strays)
  plain = plain_tallies(keys)
  expect tallies.is_sorted_by(tally => tally.block) and tallies.all(tally => plain.has(tally))
  expect ranges.densest(tallies).span == ranges.densest(plain).span

  everything = Span { first: lowest_block, end: end_of_blocks }
  expect tally_by_sorting(direct, strays, everything) == plain
  middle = plain.filter(tally => -1000 <= tally.block < 1000)
  expect tally_in_array(direct, strays, Span { first: -1000, end: 1000 }) == middle
}

test "scattered keys aren't tallied" {
  var rng = random.new(1)
  (direct, strays) = parts_of(List.filled_by(8191, _ => rng.below(1 << 60)), no_blocks, 0)
  expect tally_blocks(direct, strays).is_empty()
}
