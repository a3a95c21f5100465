// The arithmetic of XOR parity over states of unequal sizes.
//
// A group of n members has n stripes. Each member cuts its state into n - 1 pieces, one for every
// stripe but its own, and keeps the XOR of the others' pieces as its part of its own stripe. A
// short part counts as if it ended in zeros. So the parts of a stripe XOR to zero, and any one of
// them is the XOR of the rest.
//
//                stripe 0   stripe 1   stripe 2
//     member 0   parity     piece 0    piece 1
//     member 1   piece 0    parity     piece 1
//     member 2   piece 0    piece 1    parity

pub data Span { start: Size, end: Size } where start <= end

pub fn Span.size(self) -> Size { @end - @start }

// A member's position among the members of its group.
pub data Place { position: Size, members: Size } where members >= 2 and position < members

// Returns the piece of this member's state that goes into another member's stripe.
pub fn Place.piece(self, stripe: Size, state_size: Size) -> Span {
  require stripe < @members, stripe != @position
  claim result.start == cut_before(stripe, @position, @members, state_size)
  claim result.end == cut_before(stripe + 1, @position, @members, state_size)

  index = if stripe < @position { stripe } else { stripe - 1 }
  stride = state_size.ceil_div(@members - 1)
  Span { start: min(index * stride, state_size), end: min((index + 1) * stride, state_size) }
}

// Returns how much of a member's state goes into the stripes before this one.
pub spec fn cut_before(stripe: Int, position: Int, members: Int, state_size: Int) -> Int {
  opaque

  claim if state_size >= 0 { 0 <= result <= state_size }

  pieces = if stripe <= position { stripe } else { stripe - 1 }
  if pieces <= 0 or members < 2 { return 0 }
  min(pieces * ((state_size + members - 2) / (members - 1)), state_size)
}

pub spec fn piece_size(stripe: Int, position: Int, members: Int, state_size: Int) -> Int {
  cut_before(stripe + 1, position, members, state_size)
    - cut_before(stripe, position, members, state_size)
}

// Returns the size of this member's parity, which is that of the longest piece in its stripe.
pub fn Place.parity_size(self, state_sizes: [Size]) -> Size {
  require state_sizes.size == @members
  claim every position in 0..@members {
    if position != @position {
      piece_size(@position, position, @members, state_sizes[position]) <= result
    }
  }

  claim result == 0 or any position in 0..@members {
    position != @position
      and piece_size(@position, position, @members, state_sizes[position]) == result
  }

  var longest = 0
  for position, state_size in state_sizes {
    if position == @position { continue }
    longest = max(longest, Place { ..self, position }.piece(@position, state_size).size())
  }

  longest
}

// XORs bytes into a running sum, which grows if it's the shorter of the two.
pub fn accumulate(edit sum: List<u8>, bytes: [u8]) {
  claim sum.size == max(old sum.size, bytes.size)
  claim every i in 0..sum.size { sum[i] == ((old sum).get(i) else 0) ^ (bytes.get(i) else 0) }

  overlap = min(sum.size, bytes.size)
  xor_into(edit sum[..overlap], bytes[..overlap])
  sum.extend(bytes[overlap..])
}

simd fn xor_into(edit sum: [u8], bytes: [u8]) {
  require sum.size == bytes.size

  for i in 0..sum.size { sum[i] ^= bytes[i] }
}

// No byte of a state is left out of the parity, and none goes into it twice. `Place.piece` claims
// that each piece runs from one cut to the next, and this adds that the cuts run from the start of
// the state to its end, with nothing in the member's own stripe.
pub proof fn cuts_span_the_state(position: Int, members: Int, state_size: Int) {
  require 0 <= position < members and members >= 2 and state_size >= 0
  claim cut_before(0, position, members, state_size) == 0
  claim cut_before(members, position, members, state_size) == state_size
  claim piece_size(position, position, members, state_size) == 0
}
