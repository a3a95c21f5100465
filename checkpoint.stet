// One worker's share of a checkpoint, which is its own state and some parity for its neighbors.
//
// A share starts with parts missing: just the parity if the worker saved it, or everything on a
// spare. Either way it's filled in a slice at a time, with the XOR of what every other member of
// the group has in that slice.

import ./parity { Place, Span, accumulate }

// The simulation's own count of how far it has got.
pub type Step = Int

pub type SliceSize = Size where it >= 1

// A run of bytes in one stripe, counted from the start of the stripe.
pub data Slice { stripe: Size, span: Span }

pub type Checkpoint {
  pub readonly step: Step,
  pub readonly state: List<u8>,
  place: Place,
  is_on_spare: Bool,
  parity: List<u8> = [],
  // The size of every member's state, once it's known. A spare learns its own size from this.
  state_sizes: List<Size>? = none,
  unrequested: List<Slice> = [],
  requested: List<Slice> = [],
}

pub fn Checkpoint.of_state(place: Place, step: Step, take state: List<u8>) -> Checkpoint {
  Checkpoint { step, state, place, is_on_spare: false }
}

pub fn Checkpoint.to_rebuild(place: Place, step: Step) -> Checkpoint {
  Checkpoint { step, state: [], place, is_on_spare: true }
}

pub fn Checkpoint.is_complete(self) -> Bool {
  @state_sizes is not none and @unrequested.is_empty() and @requested.is_empty()
}

pub fn Checkpoint.bytes_held(self) -> Int { @state.size + @parity.size }

// Writes the sizes that this member knows into a list with an entry for each member.
pub fn Checkpoint.tell_sizes(self, edit sizes: [Size]) {
  require sizes.size == @place.members

  if @state_sizes is some(known) {
    sizes.copy_from(known)
  } else {
    sizes[@place.position] = @state.size
  }
}

// Makes room for the missing parts, given the sizes that all the other members have told. It
// returns false, and changes nothing, if they were known already.
pub fn Checkpoint.learn_sizes(edit self, take sizes: List<Size>) -> Bool {
  require sizes.size == @place.members

  if @state_sizes is not none { return false }
  if @is_on_spare {
    @state = List.filled(sizes[@place.position], u8(0))
  } else {
    sizes[@place.position] = @state.size
  }

  @parity = List.filled(@place.parity_size(sizes), u8(0))
  @state_sizes = sizes

  for stripe in 0..@place.members {
    size = @part(stripe).size
    if size > 0 and (@is_on_spare or stripe == @place.position) {
      @unrequested.push(Slice { stripe, span: Span { start: 0, end: size } })
    }
  }

  true
}

// Picks the next slice to ask the group for, or returns none if all of them have been asked for.
pub fn Checkpoint.request_slice(edit self, max_size: SliceSize) -> Slice? {
  claim if result is some(slice) { slice.span.size() <= max_size }

  Slice { stripe, span } = try @unrequested.pop()
  cut = span.start + min(span.size(), max_size)
  if cut < span.end {
    @unrequested.push(Slice { stripe, span: Span { start: cut, end: span.end } })
  }

  slice = Slice { stripe, span: Span { start: span.start, end: cut } }
  @requested.push(slice)
  slice
}

// XORs what this member has in a slice into the sum that's going around the group.
pub fn Checkpoint.contribute(self, slice: Slice, edit sum: List<u8>) {
  require slice.stripe < @place.members
  claim sum.size <= max(old sum.size, slice.span.size())

  part = @part(slice.stripe)
  accumulate(edit sum, part[min(slice.span.start, part.size)..min(slice.span.end, part.size)])
}

// Stores the sum that came back for a slice. It returns false, and changes nothing, if that slice
// isn't awaited, as when the network has delivered it twice.
pub fn Checkpoint.store_slice(edit self, slice: Slice, sum: [u8]) -> Bool {
  require sum.size == slice.span.size()

  index = @requested.find(slice) else return false
  _ = @requested.swap_remove(index)
  if slice.stripe == @place.position {
    @parity[slice.span.start..slice.span.end].copy_from(sum)
  } else {
    start = @place.piece(slice.stripe, @state.size).start + slice.span.start
    @state[start..start + sum.size].copy_from(sum)
  }

  true
}

// Returns this member's part of a stripe.
fn Checkpoint.part(self, stripe: Size) -> [u8] {
  if stripe == @place.position { return @parity }
  piece = @place.piece(stripe, @state.size)
  @state[piece.start..piece.end]
}
