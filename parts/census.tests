import random

// Splits keys between the two parts, with `span` as the array.
fn parts_of(keys: [Int], span: Span, seed: u64) -> (Direct<Int>, HashTable<Int>) {
  var direct = Direct<Int>.new(), strays = HashTable<Int>.new(keys.size, 0, seed)
  direct.move_to(span, 0)
  for key in keys {
    if direct.covers(key) { direct.add(key, 0, 0) } else { strays.add(key, 0, 0) }
  }

  (direct, strays)
}

// The plain version counts every key.
fn plain_tallies(keys: [Int]) -> List<Tally> {
  var counts = Map<Int, Int>()
  for key in keys { counts.increment(key.floor_div(64)) }
  counts.map((block, count) => Tally { block, keys: count }).sorted_by(tally => tally.block)
}

const sites: List<Int> = [lowest_block, -1000, -3, -2, -1, 0, 1, 2, 4, 5, 1000, end_of_blocks - 1]

test "no count is wrong, and what's left out doesn't change the densest span" (seed: u64) {
  var rng = random.new(Int.wrap(seed)), keys = List<Int>()
  for block in sites {
    keys.extend(List.filled_by([0, 0, 1, 20, 32, 33, 64][rng.below(7)], n => block * 64 + n))
  }

  first = rng.below(8) - 4
  (direct, strays) = parts_of(keys, Span { first, end: first + rng.below(4) }, seed)
  plain = plain_tallies(keys)
  zones = [no_blocks, Span { first: -1000, end: 1000 }, Span { first: rng.below(6) - 3, end: 3 }]
  for tallies in zones.map(zone => tally_with_zone(direct, strays, zone))
      + [tally_blocks(direct, strays)] {
    expect ranges.densest(tallies).span == ranges.densest(plain).span

    // Nothing is left out between the first and last blocks that matter.
    needed = plain.filter(tally => tally.keys > 32 or direct.span.has(tally.block))
    expect needed.all(tally => tallies.has(tally))
    if tallies.first() is some(low) and tallies.last() is some(high) {
      expect tallies == plain.filter(tally => low.block <= tally.block <= high.block)
    }
  }
}

test "a cluster among scattered keys is counted without sorting" {
  var rng = random.new(1)
  cluster = List.filled_by(5000, n => (1 << 40) + 3 * n)
  (_, strays) = parts_of(List.filled_by(5000, _ => rng.below(1 << 60)) + cluster, no_blocks, 0)
  zone = busiest_zone(strays)
  expect cluster.all(key => zone.has(block_of(key))) and zone.width() < 400
}

test "scattered keys aren't tallied" {
  var rng = random.new(1)
  (direct, strays) = parts_of(List.filled_by(8191, _ => rng.below(1 << 60)), no_blocks, 0)
  expect tally_blocks(direct, strays).is_empty()
}
