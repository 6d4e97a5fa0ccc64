// Counts a map's keys by block.
import sorted/numbers
import ./blocks { Span, block_of, end_of_blocks, lowest_block, no_blocks }
import ./direct { Direct }
import ./ranges { Tally, half_block }
import ./strays { Scan, Strays, group_size, hash }

const sample_size = 256

// Returns the number of keys in each block that has any, in ascending order. It may leave out the
// strays below and above all of the blocks that are over half full, since the densest span starts
// and ends with such a block. That saves sorting keys that are merely scattered.
pub fn tally_blocks<V: Owned + Copy>(direct: Direct<V>, strays: Strays<V>) -> List<Tally> {
  tally_with_zone(direct, strays, busiest_zone(strays))
}

// The strays in `zone` are counted in an array, with a byte for each block, and the others by
// sorting. So the zone only affects the speed.
fn tally_with_zone<V: Owned + Copy>(
  direct: Direct<V>,
  strays: Strays<V>,
  zone: Span,
) -> List<Tally> {
  var counts = List.filled(zone.width(), u8(0))
  outside = count_blocks(strays, zone, edit counts)
  span = direct.span.joined(crowded_part(zone, counts)).joined(outside.crowded)

  var others = List<Int>()
  if outside.keys > 0 and not span.is_empty() and not is_covered(span, direct.span, zone) {
    var scan = Scan.new()
    while strays.next_slot(edit scan) is some(at) {
      block = block_of(strays.key_at(at))
      if span.has(block) and not zone.has(block) { others.push(block) }
    }

    numbers.sort_ints(edit others)
  }

  var tallies = List<Tally>()
  below_zone = others.partition_point(block => block < zone.first)
  tally_runs(edit tallies, others[..below_zone])
  for block in max(zone.first, span.first)..min(zone.end, span.end) {
    keys = counts[block - zone.first]
    if keys > 0 { tallies.push(Tally { block, keys }) }
  }

  tally_runs(edit tallies, others[below_zone..])

  // No block has both direct keys and strays, so the strays are all below the array or above it.
  above = tallies.split_off(tallies.partition_point(tally => tally.block < direct.span.first))
  tallies.reserve(direct.span.width() + above.size)
  for block in direct.span.first..direct.span.end {
    keys = direct.keys_in(block)
    if keys > 0 { tallies.push(Tally { block, keys }) }
  }

  tallies.extend(above)
  tallies
}

// Guesses from a sample where most strays are. The span has about as many blocks as there are
// strays at most, so that counting in it takes no longer than reading them.
fn busiest_zone<V: Owned + Copy>(strays: Strays<V>) -> Span {
  var sample = List<Int>()
  for at in 0..strays.slot_count() by max(strays.slot_count() / sample_size, group_size) + 1 {
    if strays.is_occupied(at) { sample.push(block_of(strays.key_at(at))) }
  }

  if sample.is_empty() { return no_blocks }
  sample.sort()
  var best = (0, 0), start = 0
  for at, block in sample {
    while block - sample[start] > strays.size { start += 1 }
    if at - start > best.1 - best.0 { best = (start, at) }
  }

  // The sample misses the ends of a cluster.
  (first, last) = (sample[best.0], sample[best.1])
  margin = (last - first) / 8 + 4
  Span { first: max(first - margin, lowest_block), end: min(last + margin, end_of_blocks) }
}

// Returns the smallest span that has every block of a zone that's over half full.
fn crowded_part(zone: Span, counts: [u8]) -> Span {
  first = counts.find_where(count => count > half_block) else return no_blocks
  last = counts.find_last_where(count => count > half_block) else first
  Span { first: zone.first + first, end: zone.first + last + 1 }
}

// What's known of the strays outside the zone: their number, and a span that has every block that's
// over half full of them.
data Outside { keys: Int, crowded: Span }

// Outside the zone, blocks share counters by their hash. That can only make a count too high, and
// so the span too wide.
simd fn count_blocks<V: Owned + Copy>(strays: Strays<V>, zone: Span, edit counts: [u8]) -> Outside {
  // There are at most 8 keys for each counter, so scattered keys hardly ever fill one.
  bits = max((strays.size / 8).bit_width(), 1)
  var shared = List.filled(1 << bits, u8(0)), crowded = no_blocks
  var scan = Scan.new()
  while strays.next_slot(edit scan) is some(at) {
    block = block_of(strays.key_at(at))
    if edit counts.get(block - zone.first) is some(count) {
      count += 1
    } else {
      edit count = shared[Int(hash(block, strays.seed) >> (64 - bits))]
      if count < half_block {
        count += 1
      } else {
        crowded = crowded.joined(Span { first: block, end: block + 1 })
      }
    }
  }

  Outside { keys: strays.size - counts.sum(count => Int(count)), crowded }
}

// Whether every block of a span is in one of two others.
fn is_covered(span: Span, a: Span, b: Span) -> Bool {
  a.covers(span) or b.covers(span) or (a.overlaps(b) and a.joined(b).covers(span))
}

// Adds a tally for each run of equal numbers.
fn tally_runs(edit tallies: List<Tally>, sorted: [Int]) {
  var start = 0
  for at, block in sorted {
    if at + 1 == sorted.size or sorted[at + 1] != block {
      tallies.push(Tally { block, keys: at + 1 - start })
      start = at + 1
    }
  }
}
