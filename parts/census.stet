// Counts a map's keys by block.
import ./blocks { block_of }
import ./direct { Direct }
import ./ranges { Tally }
import ./strays { Strays }

// Returns the number of keys in each block that has any, in ascending order.
pub fn tally_blocks<V: Owned + Copy>(direct: Direct<V>, strays: Strays<V>) -> List<Tally> {
  var blocks = List<Int>()
  blocks.reserve(strays.size)
  strays.each_key((key, _) => blocks.push(block_of(key)))
  blocks.sort_by_int(block => block)

  // No block has both direct keys and strays, so the strays are all below the span or above it.
  below = blocks.partition_point(block => block < direct.span.first)
  var tallies = List<Tally>()
  tally_runs(edit tallies, blocks[..below])
  for block in direct.span.first..direct.span.end {
    keys = direct.keys_in(block)
    if keys > 0 { tallies.push(Tally { block, keys }) }
  }

  tally_runs(edit tallies, blocks[below..])
  tallies
}

// Adds a tally for each run of equal numbers.
fn tally_runs(edit tallies: List<Tally>, blocks: [Int]) {
  var start = 0
  for at, block in blocks {
    if at + 1 == blocks.size or blocks[at + 1] != block {
      tallies.push(Tally { block, keys: at + 1 - start })
      start = at + 1
    }
  }
}
