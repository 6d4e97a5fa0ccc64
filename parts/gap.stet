// The numbers on each side of the array that are known to have no strays.
//
// Callers often expire the array's keys with a range that starts well outside it. This spares each
// such call a search of the index, which would take five times as long as the rest of it.
import ./blocks { Span, first_key }
import ./slot_layout { Layout }

// No stray that's below the array is above `floor`, and none that's above it is below `ceiling`.
pub data Gap { floor: Int, ceiling: Int }

// Returns the gap around an array that has just moved, when nothing more is known.
pub fn Gap.around(span: Span) -> Gap {
  (floor, ceiling) = span.keys() else (first_key(span.first), first_key(span.first))
  Gap { floor, ceiling }
}

// Records that a stray is being stored.
pub inline fn Gap.exclude(edit self, key: Int, is_below: Bool) {
  if key > @floor and is_below { @floor = key }
  if key < @ceiling and not is_below { @ceiling = key }
}

// Records that a range has been emptied. The ends of Int will do as bounds, with nothing past them.
pub fn Gap.include(edit self, first: Int, last: Int) {
  if first <= @floor <= last { @floor = first.saturating_sub(1) }
  if first <= @ceiling <= last { @ceiling = last.saturating_add(1) }
}

// Whether it's true of a hash table, beside an array for this span. This is never compiled.
pub spec fn Gap.holds(self, table: Layout, span: Span) -> Bool {
  every key: Int {
    not table.has(key) or if key < 64 * span.first { key <= @floor } else { key >= @ceiling }
  }
}
