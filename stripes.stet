// Says what every member of a group ought to hold, given the states that they saved. It's only used
// by claims, which compare the real shares and parcels with it.

import ./parity { cut_before, piece_size }

// The states that a group's members saved for one checkpoint, in the order of their positions.
pub spec data Stripes { states: List<List<u8>> }

pub spec fn Stripes.has_sizes(self, sizes: [Size]) -> Bool {
  sizes.size == @states.size and every member, state in @states { sizes[member] == state.size }
}

// Returns a byte of the piece that a member puts into a stripe, or 0 beyond that piece.
pub spec fn Stripes.piece_byte(self, member: Int, stripe: Int, at: Int) -> u8 {
  opaque

  state = @states.get(member) else return 0
  if member == stripe or not 0 <= at < piece_size(stripe, member, @states.size, state.size) {
    return 0
  }

  state.get(cut_before(stripe, member, @states.size, state.size) + at) else 0
}

// Returns a byte of a member's part of a stripe. In its own stripe, that's the parity.
pub spec fn Stripes.byte(self, member: Int, stripe: Int, at: Int) -> u8 {
  if member == stripe {
    @xor_of_pieces(@states.size, stripe, at)
  } else {
    @piece_byte(member, stripe, at)
  }
}

pub spec fn Stripes.xor_of_pieces(self, members: Int, stripe: Int, at: Int) -> u8 {
  if members <= 0 { return 0 }
  @xor_of_pieces(members - 1, stripe, at) ^ @piece_byte(members - 1, stripe, at)
}

spec fn Stripes.xor_of_parts(self, members: Int, stripe: Int, at: Int) -> u8 {
  if members <= 0 { return 0 }
  @xor_of_parts(members - 1, stripe, at) ^ @byte(members - 1, stripe, at)
}

// Returns the XOR of the parts that come after the asker's and before the holder's, going around
// the group. That's what a parcel has gathered when it reaches the holder.
pub spec fn Stripes.gathered(self, asker: Int, holder: Int, stripe: Int, at: Int) -> u8 {
  opaque

  between = @xor_of_parts(holder, stripe, at) ^ @xor_of_parts(asker + 1, stripe, at)
  if holder > asker { between } else { between ^ @xor_of_parts(@states.size, stripe, at) }
}

pub spec fn next_position(position: Int, members: Int) -> Int {
  if position + 1 == members { 0 } else { position + 1 }
}

// A parcel sets out empty, and each member that it passes XORs its own part in.
pub proof fn gathering_goes_around(
  stripes: Stripes,
  asker: Int,
  holder: Int,
  stripe: Int,
  at: Int,
) {
  spec members = stripes.states.size
  spec next = next_position(holder, members)

  require 0 <= asker < members and 0 <= holder < members

  claim stripes.gathered(asker, next, stripe, at)
    == if holder == asker {
      0
    } else {
      stripes.gathered(asker, holder, stripe, at) ^ stripes.byte(holder, stripe, at)
    }

  xor_rules(
    stripes.xor_of_parts(holder, stripe, at),
    stripes.byte(holder, stripe, at),
    stripes.xor_of_parts(asker + 1, stripe, at),
    stripes.xor_of_parts(members, stripe, at),
  )
}

proof fn xor_rules(a: u8, b: u8, c: u8, d: u8) {
  claim (a ^ b) ^ c == (a ^ c) ^ b
  claim ((a ^ b) ^ c) ^ d == ((a ^ c) ^ d) ^ b
  claim (0 ^ c) ^ d == d ^ c
  claim c ^ c == 0
}

// Any member's part of a stripe is the XOR of all the other members' parts.
pub proof fn the_rest_give_a_lost_part(stripes: Stripes, lost: Int, stripe: Int, at: Int) {
  require 0 <= lost < stripes.states.size and 0 <= stripe < stripes.states.size
  claim stripes.gathered(lost, lost, stripe, at) == stripes.byte(lost, stripe, at)

  parts_are_pieces_and_parity(stripes, stripes.states.size, stripe, at)
}

// Beyond the longest piece in a stripe, there's no parity to keep.
pub proof fn parity_ends_with_the_pieces(stripes: Stripes, members: Int, stripe: Int, at: Int) {
  require every member, state in stripes.states {
    member == stripe or piece_size(stripe, member, stripes.states.size, state.size) <= at
  }

  claim stripes.xor_of_pieces(members, stripe, at) == 0

  if members > 0 {
    parity_ends_with_the_pieces(stripes, members - 1, stripe, at)
  }
}

proof fn parts_are_pieces_and_parity(stripes: Stripes, members: Int, stripe: Int, at: Int) {
  spec parity = if members > stripe { stripes.byte(stripe, stripe, at) } else { 0 }

  require stripe >= 0

  claim stripes.xor_of_parts(members, stripe, at)
    == stripes.xor_of_pieces(members, stripe, at) ^ parity

  if members > 0 {
    parts_are_pieces_and_parity(stripes, members - 1, stripe, at)
  }
}
