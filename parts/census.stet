// Counts a map's keys by block.
import ./blocks { Span, block_of, no_blocks }
import ./direct { Direct }
import ./ranges { Tally, half_block }
import ./strays { Strays, hash }

// Returns the number of keys in each block that has any, in ascending order. It may leave out the
// blocks below and above all of those that are over half full, since the densest span starts and
// ends with such a block. That saves sorting keys that are merely scattered.
pub fn tally_blocks<V: Owned + Copy>(direct: Direct<V>, strays: Strays<V>) -> List<Tally> {
  span = direct.span.joined(crowded_span(strays))
  if span.width() <= direct.span.width() + strays.size {
    tally_in_array(direct, strays, span)
  } else {
    tally_by_sorting(direct, strays, span)
  }
}

// Returns a span that has every block that's over half full of strays.
//
// Blocks share counters by their hash. That can only make a count too high, and so the span too
// wide.
fn crowded_span<V: Owned + Copy>(strays: Strays<V>) -> Span {
  // There are 4 to 8 keys for each counter, so scattered keys hardly ever fill one.
  bits = max((strays.size / 8).bit_width(), 1)
  var counters = List.filled(1 << bits, u8(0)), crowded = no_blocks
  strays.each_key((key, _) => {
    block = block_of(key)
    edit counter = counters[Int(hash(block, strays.seed) >> (64 - bits))]
    if counter < half_block {
      counter += 1
    } else {
      crowded = crowded.joined(Span { first: block, end: block + 1 })
    }
  })

  crowded
}

// This takes a byte for each block of the span, so it's for one that's narrow.
fn tally_in_array<V: Owned + Copy>(
  direct: Direct<V>,
  strays: Strays<V>,
  span: Span,
) -> List<Tally> {
  var counts = List.filled(span.width(), u8(0))
  for block in direct.span.first..direct.span.end {
    counts[block - span.first] = u8(direct.keys_in(block))
  }

  if span != direct.span {
    strays.each_key((key, _) => if span.has(block_of(key)) {
      counts[block_of(key) - span.first] += 1
    })
  }

  var tallies = List<Tally>()
  for at, keys in counts {
    if keys > 0 { tallies.push(Tally { block: span.first + at, keys }) }
  }

  tallies
}

fn tally_by_sorting<V: Owned + Copy>(
  direct: Direct<V>,
  strays: Strays<V>,
  span: Span,
) -> List<Tally> {
  var sorted = List<Int>()
  strays.each_key((key, _) => if span.has(block_of(key)) { sorted.push(block_of(key)) })
  sorted.sort_by_int(block => block)

  // No block has both direct keys and strays, so the strays are all below the array or above it.
  below = sorted.partition_point(block => block < direct.span.first)
  var tallies = List<Tally>()
  tally_runs(edit tallies, sorted[..below])
  for block in direct.span.first..direct.span.end {
    keys = direct.keys_in(block)
    if keys > 0 { tallies.push(Tally { block, keys }) }
  }

  tally_runs(edit tallies, sorted[below..])
  tallies
}

// Adds a tally for each run of equal numbers.
fn tally_runs(edit tallies: List<Tally>, sorted: [Int]) {
  var start = 0
  for at, block in sorted {
    if at + 1 == sorted.size or sorted[at + 1] != block {
      tallies.push(Tally { block, keys: at + 1 - start })
      start = at + 1
    }
  }
}
