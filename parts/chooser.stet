// Decides when a map counts its keys, and which range is then direct. It keeps what those decisions
// need of the map's past. parts/ranges.stet has the calculations.
import ./arrivals { Arrivals }
import ./blocks { Span, no_blocks }
import ./census { Census }
import ./direction { Direction, ascending, descending }
import ./ranges { Sides, neither }
import ./tallies { occupied }

// Choosing a range again takes time in proportion to the map's size. So the hash table is then
// allowed one more stray for every this many keys, and those inserts pay for the next time.
const keys_per_spare_slot = 32

// The limit on strays is this times a power of two, which makes a hash table three quarters full.
const least_stray_limit = 6

pub type Chooser {
  // Where the densest stretch was when a range was last chosen, to tell which way it's growing.
  pub readonly densest: Span = no_blocks,
  // The end at which another run merged with that stretch, if that's how it last grew.
  merged_at: Sides = neither,
  // The map needs more room when a key would take the hash table past this many.
  stray_limit: Int = least_stray_limit,
  // It may also need room when the hash table has had enough of these.
  arrivals: Arrivals = Arrivals.new(0, 0),
}

// A span to make direct, and the order to store it in if that takes a new array.
pub type Choice { pub readonly span: Span, pub readonly order: Direction }
  claim @order == ascending or @span.first < @span.end

pub fn Chooser.new() -> Chooser { Chooser {} }

// Whether the keys have to be counted before a table that has this many strays takes another.
pub inline fn Chooser.is_count_due(self, strays: Size) -> Bool {
  strays >= @stray_limit or @arrivals.are_enough()
}

// Records that a new key has gone to the hash table.
internal inline fn Chooser.record_arrival(edit self, key: Int) {
  proved require @has_patience()

  @arrivals.add(key)
}

// Whether a count that was due calls for a new range.
//
// A hash table that's under its limit is only a reason to move the array if it has some of the
// densest stretch. Otherwise a few strays that came and went would cost a thinned range its array.
pub fn Chooser.should_choose(self, counted: Census, current: Span, strays: Size) -> Bool {
  dense = counted.densest.span
  strays >= @stray_limit or not (dense.is_empty() or current.covers(dense))
}

// Chooses the densest stretch, with room where it's growing. `current` is the span that's direct.
internal fn Chooser.choose_with_room(edit self, counted: Census, current: Span) -> Choice {
  claim @has_chosen(result, counted)
  claim @densest.first == @densest.end
    or (result.span.first <= @densest.first and @densest.end <= result.span.end)

  dense = counted.densest
  headings = @arrivals.headings(counted.tallies, dense.span)
  growth = ranges.growth_of(dense.span, @densest, current, headings)
  sides = growth.sides(@merged_at)
  @merged_at = growth.merged_at(@merged_at)
  @settle_on(ranges.with_room(counted.tallies, dense, sides, current), dense.span)
}

// Chooses just the densest stretch.
internal fn Chooser.choose_densest(edit self, counted: Census) -> Choice {
  claim @has_chosen(result, counted) and result.span == @densest

  @settle_on(counted.densest.span, counted.densest.span)
}

// Chooses as many as it can of the array's runs, which a shift has taken to `window`.
internal fn Chooser.choose_after_shift(edit self, counted: Census, window: Span) -> Choice {
  claim @has_chosen(result, counted)

  @settle_on(ranges.after_shift(counted.tallies, counted.densest, window), counted.densest.span)
}

// An array whose room is all below its keys is stored in descending order, so that the room needn't
// be filled.
fn Chooser.settle_on(edit self, span: Span, densest: Span) -> Choice {
  @densest = densest
  is_falling = span.first < densest.first and span.end == densest.end
  Choice { span, order: if is_falling { descending } else { ascending } }
}

// Sets when the next count is due, for a map that has these keys and strays around this array. The
// hash table may take at least `spare` more.
pub fn Chooser.schedule_count(edit self, keys: Size, strays: Size, array: Span, spare: Size) {
  claim @has_patience() and @densest == old @densest

  @stray_limit = limit_for(strays + spare)
  @arrivals = Arrivals.new(keys, array.width())
}

// The spare slots that a growing map gets.
pub fn spare_slots(keys: Size) -> Size { keys / keys_per_spare_slot + 1 }

fn limit_for(strays: Int) -> Int {
  proved require strays <= 1 << 57
  claim result >= strays

  var limit = least_stray_limit
  while limit < strays {
    decreases strays - limit

    limit *= 2
  }

  limit
}

// The claims above are written in terms of these, which are never compiled.

pub spec fn Chooser.has_patience(self) -> Bool { not @arrivals.are_enough() }

// The span is over half occupied, or is empty because no span is. The densest one has been noted.
pub spec fn Chooser.has_chosen(self, choice: Choice, counted: Census) -> Bool {
  span = choice.span
  @densest == counted.densest.span
    and ranges.is_empty_or_over_half(span, occupied(counted.tallies, span))
    and (span.first < span.end or @densest.first == @densest.end)
}
