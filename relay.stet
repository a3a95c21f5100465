// Remembers which of its neighbors' roll calls and parcels a worker has passed on in one round. If
// it passed on the network's repeats too, they would multiply at each member of the group.
//
// A try's copy has to go by once more, since the last one may have been lost further on. Only an
// asker's newest try is remembered, which is enough because a try asks for all that's awaited.

import sorted { SortedMap }
import ./checkpoint { Slice }
import ./message { Attempt }
import ./parity { Span }

pub type Relay {
  // For the asker at each position, the oldest attempt whose roll call may still go by.
  roll_calls: Map<Size, Int> = Map(),
  // The key is an asker's position and a stripe.
  parcels: Map<(Size, Size), Coverage> = Map(),
  // The key is an asker's position.
  tries: Map<Size, Try> = Map(),
}

// The slices of one try that have gone by. There's at most one for each of the asker's buffers.
type Try { attempt: Attempt, slices: Set<Slice> = Set() }

pub fn Relay.new() -> Relay { Relay {} }

// Notes a roll call, and returns false if it's a repeat, or a newer one has gone by.
pub fn Relay.add_roll_call(edit self, asker: Size, attempt: Attempt = 0) -> Bool {
  edit oldest = @roll_calls.get_or_insert(asker, 0)
  if attempt < oldest { return false }
  oldest = attempt + 1
  true
}

// Notes that a roll call came before the round began, so that only it, or a newer one, goes by.
pub fn Relay.expect_roll_call(edit self, asker: Size, attempt: Attempt) {
  @roll_calls[asker] = attempt
}

// Notes a parcel, and returns true if it's the first of its slice, or the first of its slice in the
// asker's newest try.
pub fn Relay.add_parcel(edit self, asker: Size, slice: Slice, attempt: Attempt = 0) -> Bool {
  require slice.span.size() > 0

  is_first = @parcels.get_or_insert_by((asker, slice.stripe), () => Coverage.new()).add(slice.span)
  if attempt == 0 { return is_first }

  edit newest = @tries.get_or_insert_by(asker, () => Try { attempt })
  if attempt < newest.attempt { return is_first }
  if attempt > newest.attempt { newest = Try { attempt } }
  newest.slices.add(slice)
}

// Which bytes of a stripe have gone by. It keeps the gaps between them and not each slice, so that
// it doesn't grow with the states: every gap has one of the asker's buffers on its way.
type Coverage {
  // The end of the furthest slice so far.
  reached: Size,
  // The start of each gap before that, by its end. There can be one for every other buffer.
  gaps: SortedMap<Int, Int>,
}
  claim @gaps.is_valid()
  claim every gap in @gaps.entries() { 0 <= gap.value < gap.key < @reached }
  claim every gap in @gaps.entries() {
    every later in @gaps.entries() {
      if gap.key < later.key { gap.key < later.value }
    }
  }

fn Coverage.new() -> Coverage {
  claim every at: Size { not result.has(at) }

  Coverage { reached: 0, gaps: SortedMap.new() }
}

spec fn Coverage.has(self, at: Int) -> Bool {
  at < @reached and every gap in @gaps.entries() { not gap.value <= at < gap.key }
}

// Adds a span, or returns false and changes nothing if any of it has gone by already.
fn Coverage.add(edit self, span: Span) -> Bool {
  require span.size() > 0
  claim result == every at in span.start..span.end { not (old self).has(at) }
  claim every at: Size {
    @has(at) == ((old self).has(at) or (result and span.start <= at < span.end))
  }

  if span.start >= @reached {
    if span.start > @reached { _ = @gaps.put(span.start, @reached) }
    @reached = span.end
    return true
  }

  // Gaps never touch, so a span that has none of its bytes covered lies inside just one.
  prove @has(@reached - 1) and every gap in @gaps.entries() { @has(gap.key) }
  prove @has(span.start) or any gap in @gaps.entries() { gap.value <= span.start < gap.key }
  gap = @gaps.iter().at_least(span.end).first() else return false
  (start, end) = (gap.value, gap.key)
  if start > span.start { return false }

  _ = @gaps.remove(end)
  if start < span.start { _ = @gaps.put(span.start, start) }
  if span.end < end { _ = @gaps.put(end, span.end) }
  true
}
