// The arithmetic of XOR parity over states of unequal sizes.
//
// A group of n members has n stripes. Each member cuts its state into n - 1 pieces, one for every
// stripe but its own, and keeps the XOR of the others' pieces as its part of its own stripe. A
// short part counts as if it ended in zeros. So the parts of a stripe XOR to zero, and any one of
// them is the XOR of the rest.
//
//                stripe 0   stripe 1   stripe 2
//     member 0   parity     piece 0    piece 1
//     member 1   piece 0    parity     piece 1
//     member 2   piece 0    piece 1    parity

pub data Span { start: Size, end: Size } where start <= end

pub fn Span.size(self) -> Size { @end - @start }

// A member's position among the members of its group.
pub data Place { position: Size, members: Size } where members >= 2 and position < members

// Returns the piece of this member's state that goes into another member's stripe.
pub fn Place.piece(self, stripe: Size, state_size: Size) -> Span {
  require stripe < @members, stripe != @position
  claim result.end <= state_size

  index = if stripe < @position { stripe } else { stripe - 1 }
  stride = state_size.ceil_div(@members - 1)
  Span { start: min(index * stride, state_size), end: min((index + 1) * stride, state_size) }
}

// Returns the size of this member's parity, which is that of the longest piece in its stripe.
pub fn Place.parity_size(self, state_sizes: [Size]) -> Size {
  require state_sizes.size == @members

  var longest = 0
  for position, state_size in state_sizes {
    if position == @position { continue }
    longest = max(longest, Place { ..self, position }.piece(@position, state_size).size())
  }

  longest
}

// XORs bytes into a running sum, which grows if it's the shorter of the two.
pub fn accumulate(edit sum: List<u8>, bytes: [u8]) {
  claim sum.size == max(old sum.size, bytes.size)
  claim every i in 0..sum.size { sum[i] == ((old sum).get(i) else 0) ^ (bytes.get(i) else 0) }

  overlap = min(sum.size, bytes.size)
  xor_into(edit sum[..overlap], bytes[..overlap])
  sum.extend(bytes[overlap..])
}

simd fn xor_into(edit sum: [u8], bytes: [u8]) {
  require sum.size == bytes.size

  for i in 0..sum.size { sum[i] ^= bytes[i] }
}

// No byte of a state is left out of the parity, and none goes into it twice: the pieces follow one
// another from the start of the state to its end.
pub proof fn pieces_tile_the_state(place: Place, stripe: Size, state_size: Size) {
  require stripe < place.members, stripe != place.position

  spec piece = place.piece(stripe, state_size)
  spec first = if place.position == 0 { 1 } else { 0 }
  spec next = if stripe + 1 == place.position { stripe + 2 } else { stripe + 1 }

  claim if stripe == first { piece.start == 0 }
  claim piece.end
    == if next < place.members { place.piece(next, state_size).start } else { state_size }
}
