fn tallied(counts: [(Int, Int)]) -> List<Tally> {
  counts.map(((block, keys)) => Tally { block, keys })
}

fn span(first: Int, end: Int) -> Span { Span { first, end } }

test "exactly half isn't enough" {
  expect densest([]).span.is_empty()
  expect densest(tallied([(0, 32), (1, 32)])).span.is_empty()
  expect densest(tallied([(0, 32), (1, 33)])) == Stretch { span: span(1, 2), keys: 33 }
}

test "a gap is bridged only if both sides make up for it" {
  expect densest(tallied([(0, 64), (1, 64), (3, 64), (4, 64)])).span == span(0, 5)
  expect densest(tallied([(0, 64), (1, 64), (4, 64), (5, 64)])).span == span(0, 2)
}

test "full blocks at both ends of Int aren't joined" {
  tallies = tallied([(lowest_block, 63), (end_of_blocks - 1, 64)])
  expect densest(tallies).span == span(end_of_blocks - 1, end_of_blocks)
}

type Count = Int where 0 <= it <= 64

// The plain version tries every span, and prefers the one that ends first and then the shortest.
fn plain_densest(counts: [Count]) -> (Int, Int) {
  var best = (0, 0), best_margin = 0
  for end in 1..=counts.size {
    for first in reverse 0..end {
      present = counts[first..end].sum(count => Int(count))
      absent = (end - first) * 64 - present
      if present - absent > best_margin { (best, best_margin) = ((first, end), present - absent) }
    }
  }

  best
}

test "the densest span is the one that trying every span finds" (drawn: [Count; 12], flip: Bool) {
  counts = drawn.map(count => Count(if flip { 64 - count } else { count }))
  tallies = List.filled_by(12, block => Tally { block, keys: counts[block] })
  found = densest(tallies.filter(tally => tally.keys > 0))
  expect (found.span.first, found.span.end) == plain_densest(counts)
  expect found.keys == counts[found.span.first..found.span.end].sum(count => Int(count))
}

// The plain version tries every span whose end blocks are over half full, and prefers the lowest.
fn plain_fullest(counts: [Count], window: Span) -> Span {
  var best = no_blocks, most = 0
  for first in window.first..window.end {
    for end in first + 1..=window.end {
      present = counts[first..end].sum(count => Int(count))
      is_allowed = counts[first] > 32 and counts[end - 1] > 32 and 2 * present > 64 * (end - first)
      if is_allowed and present > most { (best, most) = (span(first, end), present) }
    }
  }

  best
}

test "the fullest span is the one that trying every span finds" (drawn: [u8; 16], is_whole: Bool) {
  counts = drawn.map(pick => Count([0, 64, 0, 33, 32, 31, 0, 48][pick % 8]))
  tallies = List.filled_by(16, block => Tally { block, keys: counts[block] })
  window = if is_whole { span(0, 16) } else { span(3, 14) }
  expect fullest(tallies.filter(tally => tally.keys > 0), window) == plain_fullest(counts, window)
}

const down = Sides { down: true, up: false }
const up = Sides { down: false, up: true }

// No other run has merged with the stretch before.
fn sides_for(dense: Span, previous: Span, current: Span, hashed: Sides) -> Sides {
  growth_of(dense, previous, current, hashed).sides(neither)
}

// Ten full blocks may be spread over 19.
fn room_for_ten_blocks(first: Int, previous: Span, current: Span = no_blocks) -> Span {
  tallies = List.filled_by(10, n => Tally { block: first + n, keys: 64 })
  dense = densest(tallies)
  with_room(tallies, dense, sides_for(dense.span, previous, current, neither), current)
}

test "room is left on the side where the keys have been arriving" {
  expect room_for_ten_blocks(100, span(100, 105)) == span(100, 119)
  expect room_for_ten_blocks(100, span(105, 110)) == span(91, 110)
  expect room_for_ten_blocks(100, span(102, 108)) == span(96, 114)
  expect room_for_ten_blocks(100, no_blocks) == span(96, 114)
  expect room_for_ten_blocks(100, span(100, 110)) == span(100, 110)
}

test "a run that overtakes another grows where its own keys are heading, or else both ways" {
  previous = each(no_blocks, span(0, 100), span(200, 5000))
  for hashed in [down, up, both] {
    expect sides_for(span(100, 200), previous, previous, hashed) == hashed
  }

  expect sides_for(span(100, 200), previous, previous, neither) == both
}

test "the latest keys outweigh the end that has gained blocks, unless they disagree" {
  previous = span(110, 200)
  expect sides_for(span(100, 200), previous, previous, up) == up
  expect sides_for(span(100, 200), previous, previous, both) == down
}

test "an end at which runs keep joining is growing, until the keys head that way themselves" {
  var last_merge = neither, previous = span(100, 200)
  for (hashed, expected) in [
    (up, up),
    (neither, down),
    (up, down),
    (up, down),
    (down, down),
    (up, up),
  ] {
    dense = span(previous.first - 10, 200)
    growth = growth_of(dense, previous, previous, hashed)
    expect growth.sides(last_merge) == expected
    (last_merge, previous) = (growth.merged_at(last_merge), dense)
  }
}

test "an end that has gained blocks inside the array may still be growing" {
  expect sides_for(span(100, 200), span(120, 180), span(60, 180), up) == both
  expect sides_for(span(100, 200), span(120, 180), span(120, 180), up) == up
}

test "room stops at the ends of Int" {
  top = end_of_blocks
  expect room_for_ten_blocks(lowest_block, no_blocks) == span(lowest_block, lowest_block + 14)
  expect room_for_ten_blocks(top - 10, no_blocks) == span(top - 14, top)
}

test "the current span is kept only while it's more than half occupied" {
  expect room_for_ten_blocks(100, span(100, 110), span(95, 114)) == span(95, 114)
  expect room_for_ten_blocks(100, span(100, 110), span(95, 115)) == span(100, 110)
}
