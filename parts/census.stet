// Counts a map's keys by block.
import sorted/numbers
import ./blocks { Block, Span, block_of, end_of_blocks, lowest_block, no_blocks }
import ./counting { end_of_keys }
import ./direct { Direct }
import ./hash_table { Scan, HashTable, group_size, hash }
import ./keys { Keys }
import ./moves
import ./ranges { Stretch, half_block }
import ./slot_layout { Layout }
import ./tallies { Tally, is_ascending, occupied }

part proofs/census

const sample_size = 256

// A map's tallies, and the densest stretch that they show.
pub type Census { pub readonly tallies: List<Tally>, pub readonly densest: Stretch }
  claim is_ascending(@tallies) and @densest.is_densest_of(@tallies)

internal fn Census.of<V: Owned + Copy>(direct: Direct<V>, strays: HashTable<V>) -> Census {
  proved require moves.are_apart(direct, strays)
  claim is_census(result.tallies, Keys.of(direct, strays))

  tallies = tally_blocks(direct, strays)
  densest = ranges.densest(tallies)
  Census { tallies, densest }
}

// Returns the number of keys in each block that has any, in ascending order. It may leave out the
// strays below and above all of the blocks that are over half full, since the densest span starts
// and ends with such a block. That saves sorting keys that are merely scattered.
internal fn tally_blocks<V: Owned + Copy>(direct: Direct<V>, strays: HashTable<V>) -> List<Tally> {
  proved require moves.are_apart(direct, strays)
  claim is_census(result, Keys.of(direct, strays))

  tally_with_zone(direct, strays, busiest_zone(strays))
}

// The strays in `zone` are counted in an array, with a byte for each block, and the others by
// sorting. So the zone only affects the speed.
fn tally_with_zone<V: Owned + Copy>(
  direct: Direct<V>,
  strays: HashTable<V>,
  zone: Span,
) -> List<Tally> {
  proved require moves.are_apart(direct, strays)
  claim is_census(result, Keys.of(direct, strays))

  var tallies = tally_strays(strays, zone, direct.span)
  spec (all, of_strays) = (Keys.of(direct, strays), tallies)
  proof has_no_direct_blocks(of_strays, all)

  // No block has both direct keys and strays, so the strays are all below the array or above it.
  above = tallies.split_off(tallies.partition_point(tally => tally.block < direct.span.first))
  tallies.reserve(direct.span.width() + above.size)
  spec below = tallies
  for block in direct.span.first..direct.span.end {
    invariant every tally in tallies {
      tally.block < block and tally.keys == all.in_block(tally.block)
    }

    invariant every tally in tallies[below.size..] { direct.span.has(tally.block) }
    invariant every done in direct.span.first..block {
      all.in_block(done) == 0 or has_block(tallies, done)
    }

    keys = direct.keys_in(block)
    proof counts_one_part(all, block)
    if keys > 0 { tallies.push(Tally { block, keys }) }
  }

  spec middle = tallies
  tallies.extend(above)
  proof joins(middle, above, tallies)
  proof joins(below, above, of_strays)

  tallies
}

// Tallies the strays, none of which are in `direct`.
fn tally_strays<V: Owned + Copy>(strays: HashTable<V>, zone: Span, direct: Span) -> List<Tally> {
  spec table = strays.layout()
  proved require strays.is_valid()
    and every key: Int { not (strays.has(key) and direct.has_key(key)) }
  claim is_ascending(result)
    and every tally in result { tally.keys == strays_in(table, tally.block) > 0 }
  claim every block in lowest_block..end_of_blocks {
    strays_in(table, block) <= 32 or has_block(result, block)
  }

  claim every block in lowest_block..end_of_blocks {
    strays_in(table, block) == 0 or has_block(result, block) or is_beyond(result, direct, block)
  }

  var counts = List.filled(zone.width(), u8(0))
  outside = count_blocks(strays, zone, edit counts)
  span = direct.joined(crowded_part(zone, counts)).joined(outside.crowded)
  is_sorting = outside.keys > 0 and not span.is_empty() and not is_covered(span, direct, zone)
  others = if is_sorting { sorted_blocks(strays, span, zone) } else { List<Int>() }

  // Whether or not they were sorted, `others` has every stray of the span that the zone leaves out.
  prove every block in lowest_block..end_of_blocks {
    others.count(other => other == block)
      == if span.has(block) and not zone.has(block) { strays_in(table, block) } else { 0 }
  }

  var tallies = List<Tally>()
  below_zone = others.partition_point(block => block < zone.first)
  tally_runs(edit tallies, others[..below_zone], proof_only(table))
  for block in max(zone.first, span.first)..min(zone.end, span.end) {
    invariant every tally in tallies {
      tally.block < min(block, zone.end) and tally.keys == strays_in(table, tally.block) > 0
    }

    invariant every tally in tallies { span.has(tally.block) }
    invariant every done in max(zone.first, span.first)..block {
      strays_in(table, done) == 0 or has_block(tallies, done)
    }

    keys = counts[block - zone.first]
    if keys > 0 { tallies.push(Tally { block, keys }) }
  }

  tally_runs(edit tallies, others[below_zone..], proof_only(table))

  prove every block in span.first..span.end {
    strays_in(table, block) == 0 or has_block(tallies, block)
  }

  tallies
}

// Returns the block of each stray that's in `span` and not in `zone`, in ascending order.
fn sorted_blocks<V: Owned + Copy>(strays: HashTable<V>, span: Span, zone: Span) -> List<Int> {
  spec table = strays.layout()
  proved require strays.is_valid()
  claim is_in_order(result) and every block in result { span.has(block) and not zone.has(block) }
  claim every block in span.first..span.end {
    zone.has(block) or result.count(other => other == block) == strays_in(table, block)
  }

  var found = List<Int>(), scan = Scan.new()
  spec var done = 0
  while strays.next_slot(edit scan) is some(at) {
    invariant scan.is_in(table) and done == scan.done
    invariant every block in found { span.has(block) and not zone.has(block) }
    invariant every block in span.first..span.end {
      zone.has(block) or found.count(other => other == block) == strays_before(table, done, block)
    }

    decreases table.tags.size - scan.done

    block = block_of(strays.key_at(at))
    if span.has(block) and not zone.has(block) { found.push(block) }
    proof visits(table, done, at)
    spec done = at + 1
  }

  proof has_visited_all(table, done)
  numbers.sort_ints(edit found)
  found
}

// Guesses from a sample where most strays are. The span has about as many blocks as there are
// strays at most, so that counting in it takes no longer than reading them.
fn busiest_zone<V: Owned + Copy>(strays: HashTable<V>) -> Span {
  proved require strays.is_valid()

  var sample = List<Block>()
  for at in 0..strays.slot_count() by max(strays.slot_count() / sample_size, group_size) + 1 {
    if strays.is_occupied(at) { sample.push(block_of(strays.key_at(at))) }
  }

  if sample.is_empty() { return no_blocks }
  sample.sort()
  var best = (0, 0), start = 0
  for at, block in sample {
    while block - sample[start] > strays.size { start += 1 }
    if at - start > best.1 - best.0 { best = (start, at) }
  }

  // The sample misses the ends of a cluster.
  (first, last) = (sample[best.0], sample[best.1])
  margin = (last - first) / 8 + 4
  Span { first: max(first - margin, lowest_block), end: min(last + margin, end_of_blocks) }
}

// Returns the smallest span that has every block of a zone that's over half full.
fn crowded_part(zone: Span, counts: [u8]) -> Span {
  proved require counts.size == zone.end - zone.first
  claim every at, count in counts { count <= 32 or result.has(zone.first + at) }

  first = counts.find_where(count => count > half_block) else return no_blocks
  last = counts.find_last_where(count => count > half_block) else first
  Span { first: zone.first + first, end: zone.first + last + 1 }
}

// What's known of the strays outside the zone: their number, and a span that has every block that's
// over half full of them.
data Outside { keys: Int, crowded: Span }

// Outside the zone, blocks share counters by their hash. That can only make a count too high, and
// so the span too wide.
simd fn count_blocks<V: Owned + Copy>(
  strays: HashTable<V>,
  zone: Span,
  edit counts: [u8],
) -> Outside {
  spec table = strays.layout()
  proved require strays.is_valid()
    and counts.size == zone.end - zone.first
    and counts.all(count => count == 0)
  claim every at, count in counts { count == strays_in(table, zone.first + at) }
  claim every block in lowest_block..end_of_blocks {
    zone.has(block)
      or ((result.keys > 0 or strays_in(table, block) == 0)
        and (strays_in(table, block) <= 32 or result.crowded.has(block)))
  }

  // There are at most 8 keys for each counter, so scattered keys hardly ever fill one.
  bits = max((strays.size / 8).bit_width(), 1)
  var shared = List.filled(1 << bits, u8(0)), crowded = no_blocks, scan = Scan.new()
  spec var done = 0
  while strays.next_slot(edit scan) is some(at) {
    invariant scan.is_in(table) and done == scan.done and shared.size == 1 << bits
    invariant every n, count in counts { count == strays_before(table, done, zone.first + n) }
    invariant counts.sum(count => Int(count))
      == table.count_before(done, 64 * zone.first, 64 * zone.end)
    invariant every block in lowest_block..end_of_blocks {
      seen = strays_before(table, done, block)
      zone.has(block)
        or (min(seen, 32) <= (shared.get(counter_for(block, strays.seed, bits)) else 0)
          and (seen <= 32 or crowded.has(block)))
    }

    decreases table.tags.size - scan.done

    proof visits(table, done, at)
    proof table.visits(done, at, 64 * zone.first, 64 * zone.end)
    spec done = at + 1
    block = block_of(strays.key_at(at))
    if edit counts.get(block - zone.first) is some(count) {
      count += 1
    } else {
      counter = Int(hash(block, strays.seed) >> (64 - bits))
      prove counter == counter_for(block, strays.seed, bits) by {
        unfold counter_for(block, strays.seed, bits)
      }

      edit count = shared[counter]
      if count < half_block {
        count += 1
      } else {
        crowded = crowded.joined(Span { first: block, end: block + 1 })
      }
    }
  }

  proof has_visited_all(table, done)
  proof table.has_visited_all(done, 64 * zone.first, 64 * zone.end)
  proof leaves_none_outside(table, zone)
  Outside { keys: strays.size - counts.sum(count => Int(count)), crowded }
}

// Whether every block of a span is in one of two others.
fn is_covered(span: Span, a: Span, b: Span) -> Bool {
  a.covers(span) or b.covers(span) or (a.overlaps(b) and a.joined(b).covers(span))
}

// Adds a tally for each run of equal numbers. There's one number for each of `table`'s keys in
// those blocks.
fn tally_runs(edit tallies: List<Tally>, sorted: [Int], table: ProofOnly<Layout>) {
  proved require lists_whole_blocks(sorted, table) and is_ascending(tallies)
  proved require every tally in tallies { sorted.is_empty() or tally.block < sorted[0] }
  claim is_ascending(tallies) and (old tallies).is_prefix_of(tallies)
  claim every tally in tallies[old tallies.size..] {
    sorted.has(tally.block) and tally.keys == strays_in(table, tally.block) > 0
  }

  claim every block in sorted { has_block(tallies, block) }

  var start = 0
  for at, block in sorted {
    invariant every tally in tallies { start == sorted.size or tally.block < sorted[start] }

    invariant every n in 0..start { has_block(tallies, sorted[n]) }

    if at + 1 == sorted.size or sorted[at + 1] != block {
      proof counts_a_run(sorted, start, at + 1)
      tallies.push(Tally { block, keys: at + 1 - start })
      start = at + 1
    }
  }
}

// The claims above are written in terms of these, which are never compiled.

// The tallies ascend, and each has the right count. Every block that's over half full has one, and
// so does every block between two tallies, unless it's empty.
pub spec fn is_census(tallies: [Tally], all: Keys) -> Bool {
  is_ascending(tallies)
    and (every tally in tallies { tally.keys == all.in_block(tally.block) })
    and every block in lowest_block..end_of_blocks {
      has_block(tallies, block)
        or all.in_block(block) <= if is_beyond(tallies, no_blocks, block) { 32 } else { 0 }
    }
}

// A span really has the keys that its tallies add up to, and may have more.
pub proof fn never_overcounts(tallies: [Tally], all: Keys, span: Span) {
  require is_census(tallies, all)
  claim 0 <= occupied(tallies, span) <= all.in_span(span)

  never_overcounts_below(tallies, tallies.size, all, span, span.end)
}

// A span that no other beats by the tallies isn't beaten by the real counts either.
pub proof fn finds_the_densest(tallies: [Tally], all: Keys, best: Span) {
  spec best_margin = ranges.margin(best, occupied(tallies, best))

  require is_census(tallies, all)
  require every span: Span { ranges.margin(span, occupied(tallies, span)) <= best_margin }

  claim every span: Span {
    ranges.margin(span, all.in_span(span)) <= ranges.margin(best, all.in_span(best))
  } by {
    is_no_denser(tallies, all, best_margin, span)
    never_overcounts(tallies, all, best)
  }
}
