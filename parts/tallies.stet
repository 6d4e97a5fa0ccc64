// How many keys each block has. parts/census.stet counts them, and parts/ranges.stet compares them.
import ./blocks { Block, Span, block_size }

// The number of keys in one block. A list of these is in ascending order, and may skip empty
// blocks.
pub data Tally { block: Block, keys: Int where 0 <= it <= block_size }

// Returns the number of keys in a span.
internal fn keys_in(tallies: [Tally], span: Span) -> Int {
  proved require is_ascending(tallies)
  claim result == occupied(tallies, span)

  rest = tallies[tallies.partition_point(tally => tally.block < span.first)..]
  rest[..rest.partition_point(tally => tally.block < span.end)].sum(tally => Int(tally.keys))
}

// The claims are written in terms of these, which share nothing with the code.

pub spec fn is_ascending(tallies: [Tally]) -> Bool {
  every j in 0..tallies.size {
    every i in 0..j { tallies[i].block < tallies[j].block }
  }
}

pub spec fn occupied(tallies: [Tally], span: Span) -> Int {
  tallies.sum(tally => if span.first <= tally.block < span.end { tally.keys } else { 0 })
}
