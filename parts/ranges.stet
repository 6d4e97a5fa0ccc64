// Decides which range of keys to make direct, from how many keys each block has.
import ./blocks { Block, Span, block_size, end_of_blocks, lowest_block, no_blocks }
import ./tallies { Tally, is_ascending, keys_in, occupied }

pub const half_block = block_size / 2

// A span that deserves to be direct, and the number of keys that are in it.
pub type Stretch { pub readonly span: Span, keys: Size }
  claim is_empty_or_over_half(@span, @keys)

// Returns the span in which the keys that are present outnumber the absent ones by the most, or an
// empty span if none is more than half occupied. Of those that tie, it's the one that ends first,
// and then the shortest.
internal fn densest(tallies: [Tally]) -> Stretch {
  proved require is_ascending(tallies)
  claim result.is_densest_of(tallies)
  claim (result.span.first < result.span.end) == tallies.any(tally => 2 * tally.keys > 64)

  // This is Kadane's maximum subarray. A span's lead is how many keys it has beyond half.
  var best = Stretch { span: no_blocks, keys: 0 }, best_lead = 0
  var first: Block = lowest_block, keys = 0
  for at, tally in tallies {
    invariant keys <= occupied(tallies[..at], Span { first, end: end_of_blocks })
    invariant best_lead >= 0 and best.span.is_empty() == (best_lead == 0)
    invariant if best_lead == 0 {
      keys <= (if at > 0 { tallies[at - 1].block + 1 - first } else { 0 }) * half_block
    }

    invariant if at > 0 { first <= tallies[at - 1].block } else { first == lowest_block }
    invariant margin(best.span, best.keys) == 2 * best_lead

    // No span has done better so far, or could by going on from here.
    invariant every other: Span {
      (seen, end) = (
        occupied(tallies[..at], other),
        if at > 0 { tallies[at - 1].block + 1 } else { lowest_block },
      )
      margin(other, seen) <= 2 * best_lead
        and seen
          <= if other.first >= end {
            0
          } else {
            max(keys - 32 * (end - first), 0) + 32 * (end - other.first)
          }
    }

    var lead = keys - (tally.block - first) * half_block
    if lead <= 0 { (first, keys, lead) = (tally.block, 0, 0) }
    keys += tally.keys
    lead += tally.keys - half_block
    if lead > best_lead {
      best = Stretch { span: Span { first, end: tally.block + 1 }, keys }
      best_lead = lead
    }
  }

  best
}

pub data Sides { down: Bool, up: Bool }

pub const neither = Sides { down: false, up: false }
const both = Sides { down: true, up: true }

fn Sides.mirrored(self) -> Sides { Sides { down: @up, up: @down } }

// How the densest stretch has grown since a range was last chosen.
pub type Growth =
  // Its own keys are heading for these sides.
  | heading(Sides)
  // It has gained blocks at this end, where the keys head the other way. So they're another run's.
  | merging(Sides)
  // There's no telling, but it has gained blocks at these ends.
  | unclear(Sides)

// `dense` is the densest stretch, `previous` is where that was last time, `current` is the direct
// span, and `hashed` is where the stretch's latest hashed keys are heading.
pub fn growth_of(dense: Span, previous: Span, current: Span, hashed: Sides) -> Growth {
  // Where another run was says nothing about this one.
  if not dense.overlaps(previous) {
    return :heading(if hashed == neither { both } else { hashed })
  }

  // An end that's growing inside the array has no keys that were hashed.
  gained = Sides { down: dense.first < previous.first, up: dense.end > previous.end }
  down = hashed.down or (gained.down and current.has(dense.first - 1))
  up = hashed.up or (gained.up and current.has(dense.end))
  if down == up or gained == neither { return :unclear(gained) }
  heading = Sides { down, up }
  if gained == heading.mirrored() { :merging(gained) } else { :heading(heading) }
}

// Returns the sides that need room. `last_merge` is the end at which a run merged last time, if one
// did.
//
// A merging run gets the room where it's heading. But if runs keep merging at one end, they're
// pages of a longer one that's growing there.
pub fn Growth.sides(self, last_merge: Sides) -> Sides {
  match self {
    :heading(sides) | :unclear(sides) => sides
    :merging(end) => if end == last_merge { end } else { end.mirrored() }
  }
}

// Returns the `last_merge` for next time.
pub fn Growth.merged_at(self, last_merge: Sides) -> Sides {
  match self {
    :heading(_) => neither
    :merging(end) => end
    :unclear(_) => last_merge
  }
}

// Returns the span to make direct in a map that's growing. `dense` is the densest stretch, and
// `current` is the span that's direct.
internal fn with_room(tallies: [Tally], dense: Stretch, growing: Sides, current: Span) -> Span {
  proved require is_ascending(tallies) and dense.keys <= occupied(tallies, dense.span)
  claim is_empty_or_over_half(result, occupied(tallies, result))
  claim if dense.span.first < dense.span.end {
    result.first <= dense.span.first and dense.span.end <= result.end
  }

  span = dense.span
  if span.is_empty() { return span }

  // The array isn't moved while it still serves.
  if current.covers(span) and is_over_half(tallies, current) { return current }

  // The stretch can take on this many empty blocks, and still be more than half occupied. They go
  // where it has been growing, so that the next keys can be stored directly.
  spare = (dense.keys - 1) / half_block - span.width()
  share = if growing.down and growing.up { spare / 2 } else { spare }
  Span {
    first: if growing.down { max(span.first - share, lowest_block) } else { span.first },
    end: if growing.up { min(span.end + share, end_of_blocks) } else { span.end },
  }
}

// Returns the part of `window` from its first block that's over half full to its last.
internal fn runs_in(tallies: [Tally], window: Span) -> Span {
  proved require is_ascending(tallies)

  lowest = tallies.first_where(tally => is_run(tally, window)) else return no_blocks
  highest = tallies.last_where(tally => is_run(tally, window)) else lowest
  Span { first: lowest.block, end: highest.block + 1 }
}

fn is_run(tally: Tally, window: Span) -> Bool {
  window.has(tally.block) and tally.keys > half_block
}

// A block where a span may start, and the number of keys before it.
data Start { block: Block, keys: Size }

// Whether the span from a start up to `end` is over half occupied, with `keys` keys before `end`.
fn Start.reaches(self, end: Int, keys: Size) -> Bool {
  keys - @keys > i128(end - @block) * half_block
}

// Returns the span in `window` that has the most keys, of those that are over half occupied and
// whose end blocks are too. Of those that tie, it's the lowest. It's empty if there are none.
internal fn fullest(tallies: [Tally], window: Span) -> Span {
  proved require is_ascending(tallies)
  claim is_empty_or_over_half(result, occupied(tallies, result))

  // A start is left out if an earlier one reaches it, since that reaches all that it would. So each
  // of these reaches all that the one before does, and they can be searched by halves.
  var starts = List<Start>(), best = no_blocks, most = 0, keys = 0
  for at, tally in tallies {
    // The keys that have been counted since a start really lie at or above it.
    invariant every start in starts {
      at > 0
        and start.block <= tallies[at - 1].block
        and 0 <= start.keys <= keys
        and keys - start.keys
          <= occupied(tallies[..at], Span { first: start.block, end: end_of_blocks })
    }

    here = Start { block: tally.block, keys }
    keys += tally.keys
    if not is_run(tally, window) { continue }
    if not (starts.last() is some(last) and last.reaches(here.block, here.keys)) {
      starts.push(here)
    }

    end = tally.block + 1
    start = starts[starts.partition_point(earlier => not earlier.reaches(end, keys))]
    if keys - start.keys > most {
      (best, most) = (Span { first: start.block, end }, keys - start.keys)
      proof prefix_is_inside(tallies, at, best)
    }
  }

  best
}

// Returns the span to make direct after a shift, which has taken the array's runs to `window`. As
// many as can keep the array, even if `dense`, the densest stretch, is somewhere else.
internal fn after_shift(tallies: [Tally], dense: Stretch, window: Span) -> Span {
  proved require is_ascending(tallies)
  proved require is_empty_or_over_half(dense.span, occupied(tallies, dense.span))
  proved require every other: Span {
    margin(other, occupied(tallies, other)) <= margin(dense.span, occupied(tallies, dense.span))
  }

  claim is_empty_or_over_half(result, occupied(tallies, result))
  claim result.first < result.end or dense.span.first == dense.span.end

  runs = fullest(tallies, window)
  proof counts_overlaps_once(tallies, runs, dense.span)
  if runs.is_empty() or runs.overlaps(dense.span) { runs.joined(dense.span) } else { runs }
}

fn is_over_half(tallies: [Tally], span: Span) -> Bool {
  proved require is_ascending(tallies)

  keys_in(tallies, span) > i128(span.width()) * half_block
}

// The claims above are written in terms of these, which share nothing with the code.

// The stretch has the keys that it says, is over half occupied unless it's empty, and no span beats
// it.
pub spec fn Stretch.is_densest_of(self, tallies: [Tally]) -> Bool {
  @keys <= occupied(tallies, @span)
    and is_empty_or_over_half(@span, occupied(tallies, @span))
    and every other: Span {
      margin(other, occupied(tallies, other)) <= margin(@span, @keys)
    }
}

// By how many the keys that are present in a span outnumber those that are absent.
pub spec fn margin(span: Span, keys: Int) -> Int { keys - (64 * (span.end - span.first) - keys) }

pub spec fn is_empty_or_over_half(span: Span, keys: Int) -> Bool {
  span.first == span.end or 2 * keys > 64 * (span.end - span.first)
}

// A span that ends with the tally at `at` has every key from its start up to there.
proof fn prefix_is_inside(tallies: [Tally], at: Int, span: Span) {
  require 0 <= at < tallies.size, span.end == tallies[at].block + 1
  require every i in 0..=at { tallies[i].block <= tallies[at].block }
  claim occupied(tallies[..at + 1], Span { ..span, end: end_of_blocks }) <= occupied(tallies, span)
}

// What two spans share is no denser than the densest, so joining that to a span never thins it.
proof fn counts_overlaps_once(tallies: [Tally], a: Span, b: Span) {
  claim if a.overlaps(b) {
    shared = Span { first: max(a.first, b.first), end: min(a.end, b.end) }
    occupied(tallies, a.joined(b)) + occupied(tallies, shared)
      == occupied(tallies, a) + occupied(tallies, b)
  }
}
