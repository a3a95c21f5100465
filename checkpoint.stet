// One worker's share of a checkpoint, which is its own state and some parity for its neighbors.
//
// A share starts with parts missing: just the parity if the worker saved it, or everything if a
// spare is rebuilding it. Either way it's filled in a slice at a time, with the XOR of what every
// other member of the group has in that slice.

part exchange

import xxh
import ./parity { Place, Span, accumulate, cut_before, cuts_span_the_state, piece_size }
import ./stripes { Stripes, parity_ends_with_the_pieces }

// The simulation's own count of how far it has got.
pub type Step = Int

pub type SliceSize = Size where it >= 1

// A run of bytes in one stripe, counted from the start of the stripe.
pub data Slice { stripe: Size, span: Span }

pub type Checkpoint {
  pub readonly step: Step,
  pub readonly state: List<u8>,
  pub readonly place: Place,
  // Whether the state is rebuilt from the rest of the group, and wasn't saved by this process.
  pub readonly is_from_parity: Bool,
  // Which states this share is of. It has heard of every member's once it knows their sizes.
  digests: Digests,
  parity: List<u8> = [],
  // The size of every member's state, once it's known. A spare learns its own size from this.
  pub readonly state_sizes: List<Size>? = none,
  unrequested: List<Slice> = [],
  pub readonly requested: Set<Slice> = Set(),
  // The bytes in all those slices. A caller may ask after each message, so they aren't added up
  // then.
  lacking: Int = 0,
}
  claim if @state_sizes is none { @unrequested.is_empty() and @requested.is_empty() }
  claim every slice in @unrequested {
    is_missing_part(slice, @place, @is_from_parity, @state.size, @parity.size)
  }
  claim every slice in @requested {
    is_missing_part(slice, @place, @is_from_parity, @state.size, @parity.size)
  }

// Whether a slice lies inside a part that starts out missing.
spec fn is_missing_part(
  slice: Slice,
  place: Place,
  is_from_parity: Bool,
  state_size: Int,
  parity_size: Int,
) -> Bool {
  if slice.stripe == place.position { return slice.span.end <= parity_size }
  is_from_parity
    and slice.span.end <= piece_size(slice.stripe, place.position, place.members, state_size)
}

// Whether all that this share has so far is right, if its group saved these states.
pub spec fn Checkpoint.agrees_with(self, stripes: Stripes) -> Bool {
  opaque

  stripes.states.size == @place.members
    and (@is_from_parity or @state == stripes.states[@place.position])
    and if @state_sizes is some(sizes) {
      stripes.has_sizes(sizes)
        and @has_room_for(stripes)
        and @has_state_of(stripes)
        and @has_parity_of(stripes)
    }
}

spec fn Checkpoint.has_room_for(self, stripes: Stripes) -> Bool {
  every member, state in stripes.states {
    if member == @place.position {
      @state.size == state.size
    } else {
      piece_size(@place.position, member, @place.members, state.size) <= @parity.size
    }
  }
}

spec fn Checkpoint.has_state_of(self, stripes: Stripes) -> Bool {
  saved = stripes.states.get(@place.position) else return false
  every at in 0..@state.size {
    saved.get(at) == @state[at]
      or covers_state(@unrequested, @place, @state.size, at)
      or covers_state(@requested.keys(), @place, @state.size, at)
  }
}

spec fn Checkpoint.has_parity_of(self, stripes: Stripes) -> Bool {
  every at in 0..@parity.size {
    @parity[at] == stripes.byte(@place.position, @place.position, at)
      or covers_parity(@unrequested, @place, at)
      or covers_parity(@requested.keys(), @place, at)
  }
}

spec fn covers_state(slices: [Slice], place: Place, state_size: Int, at: Int) -> Bool {
  any slice in slices {
    start = cut_before(slice.stripe, place.position, place.members, state_size)
    slice.stripe != place.position and start + slice.span.start <= at < start + slice.span.end
  }
}

spec fn covers_parity(slices: [Slice], place: Place, at: Int) -> Bool {
  any slice in slices {
    slice.stripe == place.position and slice.span.start <= at < slice.span.end
  }
}

// A complete share has exactly the state that its member saved, even if it was rebuilt on a spare.
pub proof fn a_complete_share_has_the_saved_state(share: Checkpoint, stripes: Stripes) {
  require share.agrees_with(stripes) and share.is_complete()
  claim stripes.states.get(share.place.position) is some(saved) and share.state == saved
}

pub fn Checkpoint.of_state(place: Place, step: Step, take state: List<u8>) -> Checkpoint {
  claim every stripes: Stripes {
    if stripes.states.size == place.members and stripes.states[place.position] == old state {
      result.agrees_with(stripes)
    }
  }

  digests = first_digests(place, state)
  Checkpoint { step, state, place, is_from_parity: false, digests }
}

pub fn Checkpoint.to_rebuild(place: Place, step: Step) -> Checkpoint {
  claim every stripes: Stripes {
    if stripes.states.size == place.members { result.agrees_with(stripes) }
  }

  Checkpoint { step, state: [], place, is_from_parity: true, digests: first_digests(place, none) }
}

pub fn Checkpoint.is_complete(self) -> Bool {
  @state_sizes is not none and @unrequested.is_empty() and @requested.is_empty()
}

pub fn Checkpoint.bytes_held(self) -> Int { @state.size + @parity.size }

// Returns how many bytes are still missing, or none until the group's sizes are known.
pub fn Checkpoint.bytes_lacking(self) -> Int? {
  if @state_sizes is none { return none }
  @lacking
}

// Writes the sizes that this member knows into a list with an entry for each member.
fn Checkpoint.tell_sizes(self, edit sizes: [Size]) {
  require sizes.size == @place.members
  claim @has_told(old sizes, sizes)

  if @state_sizes is some(known) {
    sizes.copy_from(known)
  } else {
    sizes[@place.position] = @state.size
  }
}

pub spec fn Checkpoint.has_told(self, before: [Size], after: [Size]) -> Bool {
  before.size == @place.members
    and after == (@state_sizes else before.with_item_at(@place.position, @state.size))
}

// Whether a roll call has brought back every size that this member doesn't know by itself.
pub spec fn Checkpoint.is_told_right(self, sizes: [Size], stripes: Stripes) -> Bool {
  every member, state in stripes.states {
    (member == @place.position and not @is_from_parity) or sizes.get(member) == state.size
  }
}

// Makes room for the missing parts, given the sizes that all the other members have told. It
// returns false, and changes nothing, if they were known already.
fn Checkpoint.learn_sizes(edit self, take sizes: List<Size>) -> Bool {
  require sizes.size == @place.members
  claim result == (old @state_sizes is none) and @state_sizes is not none
  claim if result { @requested.is_empty() }
  claim result or identical(self, old self)
  claim every stripes: Stripes {
    if (old self).agrees_with(stripes) and @is_told_right(old sizes, stripes) {
      @agrees_with(stripes)
    }
  }

  if @state_sizes is not none { return false }
  if @is_from_parity {
    @state = List.filled(sizes[@place.position], u8(0))
  } else {
    sizes[@place.position] = @state.size
  }

  @parity = List.filled(@place.parity_size(sizes), u8(0))
  @state_sizes = sizes

  // The pieces run from one end of the state to the other, so every missing byte gets a slice.
  proof cuts_span_the_state(@place.position, @place.members, @state.size)
  for stripe in 0..@place.members {
    invariant if @is_from_parity {
      every at in 0..cut_before(stripe, @place.position, @place.members, @state.size) {
        covers_state(@unrequested, @place, @state.size, at)
      }
    }

    invariant if stripe > @place.position {
      every at in 0..@parity.size { covers_parity(@unrequested, @place, at) }
    }

    size = @part(stripe).size
    if size > 0 and (@is_from_parity or stripe == @place.position) {
      @unrequested.push(Slice { stripe, span: Span { start: 0, end: size } })
      @lacking += size
    }
  }

  true
}

// Picks the next slice to ask the group for, or returns none if all of them have been asked for.
pub fn Checkpoint.request_slice(edit self, max_size: SliceSize) -> Slice? {
  claim if result is some(slice) { slice.span.size() <= max_size }
  claim if result is some(slice) {
    @requested.size <= old @requested.size + 1 and every other: Slice {
      @requested.has(other) == (other == slice or (old @requested).has(other))
    }
  }

  claim (result is none) == (old @unrequested).is_empty()
  claim if result is none { identical(self, old self) } else { not @is_complete() }
  claim if result is some(slice) { @is_from_parity or slice.stripe == @place.position }
  claim every stripes: Stripes {
    if (old self).agrees_with(stripes) { @agrees_with(stripes) }
  }

  Slice { stripe, span } = try @unrequested.pop()
  cut = span.start + min(span.size(), max_size)
  if cut < span.end {
    @unrequested.push(Slice { stripe, span: Span { start: cut, end: span.end } })
  }

  slice = Slice { stripe, span: Span { start: span.start, end: cut } }
  @requested.add(slice)
  slice
}

// XORs what this member has in a slice into the sum that's going around the group.
fn Checkpoint.contribute(self, slice: Slice, edit sum: List<u8>) {
  require slice.stripe < @place.members
  claim sum.size <= max(old sum.size, slice.span.size())
  claim @has_contributed(slice, old sum, sum)

  part = @part(slice.stripe)
  accumulate(edit sum, part[min(slice.span.start, part.size)..min(slice.span.end, part.size)])
}

// Whether a sum has had just what this member ought to hold in a slice XORed into it.
pub spec fn Checkpoint.has_contributed(self, slice: Slice, before: [u8], after: [u8]) -> Bool {
  every stripes: Stripes {
    if @agrees_with(stripes) and @has_all_of(slice.stripe) {
      every at in 0..slice.span.size() {
        own = stripes.byte(@place.position, slice.stripe, slice.span.start + at)
        (after.get(at) else 0) == (before.get(at) else 0) ^ own
      }
    }
  }
}

// Whether this member's part of a stripe has nothing missing.
pub spec fn Checkpoint.has_all_of(self, stripe: Int) -> Bool {
  @is_complete() or (not @is_from_parity and stripe != @place.position)
}

// Stores the sum that came back for a slice. It returns false, and changes nothing, if that slice
// isn't awaited, as when the network has delivered it twice.
pub fn Checkpoint.store_slice(edit self, slice: Slice, sum: [u8]) -> Bool {
  require sum.size == slice.span.size()
  claim result == (old @requested).has(slice)
  claim if result { @requested.size == old @requested.size - 1 }
  claim every awaited in @requested { (old @requested).has(awaited) }
  claim result or identical(self, old self)
  claim every stripes: Stripes {
    is_right = every at, byte in sum {
      byte == stripes.byte(@place.position, slice.stripe, slice.span.start + at)
    }

    if (old self).agrees_with(stripes) and is_right { @agrees_with(stripes) }
  }

  if not @requested.swap_remove(slice) { return false }
  @lacking -= sum.size
  if slice.stripe == @place.position {
    @parity[slice.span.start..slice.span.end].copy_from(sum)
  } else {
    start = @place.piece(slice.stripe, @state.size).start + slice.span.start
    @state[start..start + sum.size].copy_from(sum)
  }

  true
}

// Returns this member's part of a stripe.
fn Checkpoint.part(self, stripe: Size) -> [u8] {
  claim result.size
    == if stripe == @place.position {
      @parity.size
    } else {
      piece_size(stripe, @place.position, @place.members, @state.size)
    }

  claim every stripes: Stripes {
    if @agrees_with(stripes) and @has_all_of(stripe) {
      every at: Size {
        (result.get(at) else 0) == stripes.byte(@place.position, stripe, at)
      }
    }
  }

  prove every stripes: Stripes {
    every at: Size {
      if @agrees_with(stripes) and @is_complete() and at >= @parity.size {
        stripes.xor_of_pieces(@place.members, @place.position, at) == 0
      }
    }
  } by {
    parity_ends_with_the_pieces(stripes, @place.members, @place.position, at)
  }

  if stripe == @place.position { return @parity }
  piece = @place.piece(stripe, @state.size)
  @state[piece.start..piece.end]
}
