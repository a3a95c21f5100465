// Remembers which of its neighbors' roll calls and parcels a worker has passed on in one round. If
// it passed on the network's repeats too, they would multiply at each member of the group.

import ./checkpoint { Slice }
import ./parity { Span }

pub type Relay {
  roll_calls: Set<Size> = Set(),
  // The key is an asker's position and a stripe.
  parcels: Map<(Size, Size), Coverage> = Map(),
}

pub fn Relay.new() -> Relay { Relay {} }

// Notes a roll call, and returns false if it's a repeat.
pub fn Relay.add_roll_call(edit self, asker: Size) -> Bool { @roll_calls.add(asker) }

// Notes a parcel, and returns false if it's a repeat.
pub fn Relay.add_parcel(edit self, asker: Size, slice: Slice) -> Bool {
  require slice.span.size() > 0

  @parcels.get_or_insert_by((asker, slice.stripe), () => Coverage.new()).add(slice.span)
}

// Which bytes of a stripe have gone by. It keeps the gaps between them and not each slice, so that
// it doesn't grow with the states: every gap but the last has one of the asker's buffers on its
// way.
type Coverage { gaps: List<Span> }
  claim every j, gap in @gaps {
    every i, other in @gaps { i == j or gap.end < other.start or other.end < gap.start }
  }

fn Coverage.new() -> Coverage {
  claim every at in 0..Size.largest() { not result.has(at) }

  Coverage { gaps: [Span { start: 0, end: Size.largest() }] }
}

spec fn Coverage.has(self, at: Int) -> Bool {
  every gap in @gaps { not gap.start <= at < gap.end }
}

// Adds a span, or returns false and changes nothing if any of it has gone by already.
fn Coverage.add(edit self, span: Span) -> Bool {
  require span.size() > 0
  claim result == every at in span.start..span.end { not (old self).has(at) }
  claim every at: Size {
    @has(at) == ((old self).has(at) or (result and span.start <= at < span.end))
  }

  // Gaps never touch, so a span that has none of its bytes covered lies inside just one.
  prove every gap in @gaps { @has(gap.end) }
  index = @gaps.find_where(gap => gap.start <= span.start and span.end <= gap.end) else return false
  gap = @gaps.swap_remove(index)
  if gap.start < span.start { @gaps.push(Span { start: gap.start, end: span.start }) }
  if span.end < gap.end { @gaps.push(Span { start: span.end, end: gap.end }) }
  true
}
