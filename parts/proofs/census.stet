part of census

spec fn is_in_order(blocks: [Int]) -> Bool {
  every j in 0..blocks.size {
    every i in 0..j { blocks[i] <= blocks[j] }
  }
}

spec fn has_block(tallies: [Tally], block: Int) -> Bool {
  any tally in tallies { tally.block == block }
}

// Whether a block is above all of these tallies and a span, or below them all.
spec fn is_beyond(tallies: [Tally], span: Span, block: Int) -> Bool {
  is_empty = span.first == span.end
  ((is_empty or span.end <= block) and every tally in tallies { tally.block < block })
    or ((is_empty or block < span.first) and every tally in tallies { block < tally.block })
}

spec fn strays_in(table: Layout, block: Int) -> Int {
  claim 0 <= result <= 64

  table.count(64 * block, 64 * block + 64)
}

spec fn strays_before(table: Layout, slots: Int, block: Int) -> Int {
  table.count_before(slots, 64 * block, 64 * block + 64)
}

spec fn counter_for(block: Int, seed: u64, bits: Int) -> Int {
  opaque
  if lowest_block <= block < end_of_blocks and 1 <= bits <= 64 {
    Int(hash(block, seed) >> (64 - bits))
  } else {
    0
  }
}

spec fn lists_whole_blocks(sorted: [Int], table: Layout) -> Bool {
  is_in_order(sorted) and every block in sorted {
    lowest_block <= block < end_of_blocks
      and sorted.count(other => other == block) == strays_in(table, block)
  }
}

proof fn visits(table: Layout, from: Int, at: Int) {
  require table.is_sound(), 0 <= from <= at, table.is_occupied(at)
  require every skipped in from..at { not table.is_occupied(skipped) }
  claim every block in lowest_block..end_of_blocks {
    strays_before(table, at + 1, block)
      == strays_before(table, from, block) + Int(table.keys[at] >> 6 == block)
      <= 64
  } by {
    table.visits(from, at, 64 * block, 64 * block + 64)
  }
}

proof fn has_visited_all(table: Layout, from: Int) {
  require table.is_sound(), 0 <= from <= table.tags.size
  require every skipped in from..table.tags.size { not table.is_occupied(skipped) }
  claim every block in lowest_block..end_of_blocks {
    strays_before(table, from, block) == strays_in(table, block)
  } by {
    table.has_visited_all(from, 64 * block, 64 * block + 64)
  }
}

proof fn leaves_none_outside(table: Layout, zone: Span) {
  require table.is_sound()
  claim every block in lowest_block..end_of_blocks {
    zone.has(block)
      or table.count(64 * zone.first, 64 * zone.end) + strays_in(table, block) <= table.occupied()
  } by {
    table.counts_all()
    counting.splits(64 * zone.first, 64 * zone.end, end_of_keys(), key => table.has(key))
    if block < zone.first {
      counting.grows(
        Int.min_value(),
        64 * block,
        64 * block + 64,
        64 * zone.first,
        key => table.has(key),
      )
    } else {
      counting.grows(
        64 * zone.end,
        64 * block,
        64 * block + 64,
        end_of_keys(),
        key => table.has(key),
      )
    }
  }
}

proof fn joins(front: [Tally], back: [Tally], whole: [Tally]) {
  require whole == front + back
  claim every block: Int {
    has_block(whole, block) == (has_block(front, block) or has_block(back, block))
  }
}

proof fn counts_a_run(sorted: [Int], start: Int, end: Int) {
  require is_in_order(sorted), 0 <= start < end <= sorted.size, sorted[start] == sorted[end - 1]
  require start == 0 or sorted[start - 1] < sorted[start],
    end == sorted.size or sorted[end] > sorted[start]
  claim sorted.count(other => other == sorted[end - 1]) == end - start
}

proof fn counts_one_part(all: Keys, block: Int) {
  require all.are_apart(), lowest_block <= block < end_of_blocks
  claim if all.bitmap.span.has(block) {
    all.in_block(block) == all.bitmap.count(64 * block, 64 * block + 64)
      and strays_in(all.table, block) == 0
  } else {
    all.in_block(block) == strays_in(all.table, block)
  }

  if all.bitmap.span.has(block) {
    counting.is_zero(64 * block, 64 * block + 64, key => all.table.has(key))
  }
}

proof fn has_no_direct_blocks(tallies: [Tally], all: Keys) {
  require all.are_apart(),
    every tally in tallies { tally.keys == strays_in(all.table, tally.block) > 0 }
  claim every tally in tallies {
    not all.bitmap.span.has(tally.block) and tally.keys == all.in_block(tally.block)
  } by {
    counts_one_part(all, tally.block)
  }
}

proof fn never_overcounts_below(tallies: [Tally], size: Int, all: Keys, span: Span, end: Int) {
  require is_census(tallies, all), 0 <= size <= tallies.size, span.first <= end <= span.end
  require every at in 0..size { not span.has(tallies[at].block) or tallies[at].block < end }
  decreases size
  claim 0 <= occupied(tallies[..size], span) <= all.count(64 * span.first, 64 * end)

  if size > 0 {
    block = tallies[size - 1].block
    if span.has(block) {
      never_overcounts_below(tallies, size - 1, all, span, block)
    } else {
      never_overcounts_below(tallies, size - 1, all, span, end)
    }
  }
}

// A span loses nothing by dropping an end that's at most half full. Once it has none, all of its
// keys are tallied.
proof fn is_no_denser(tallies: [Tally], all: Keys, best: Int, span: Span) {
  require is_census(tallies, all)
  require every other: Span { ranges.margin(other, occupied(tallies, other)) <= best }

  decreases span.end - span.first
  claim ranges.margin(span, all.in_span(span)) <= best

  if span.first < span.end and all.in_block(span.end - 1) <= 32 {
    is_no_denser(tallies, all, best, Span { ..span, end: span.end - 1 })
  } else if span.first < span.end and all.in_block(span.first) <= 32 {
    is_no_denser(tallies, all, best, Span { ..span, first: span.first + 1 })
  } else {
    never_undercounts(tallies, all, span)
  }
}

proof fn never_undercounts(tallies: [Tally], all: Keys, span: Span) {
  require every tally in tallies { tally.keys == all.in_block(tally.block) }
  require every block in span.first..span.end {
    all.in_block(block) == 0 or has_block(tallies, block)
  }

  decreases span.end - span.first
  claim all.in_span(span) <= occupied(tallies, span)

  if span.first < span.end {
    (rest, last) = (Span { ..span, end: span.end - 1 }, Span { ..span, first: span.end - 1 })
    never_undercounts(tallies, all, rest)
    prove all.in_block(span.end - 1) <= occupied(tallies, last)
  }
}
