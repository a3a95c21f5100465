// Tells apart the states that were saved for one checkpoint. A process that starts again as a new
// worker knows nothing of what it saved before, and parity that's made from both states would
// rebuild its neighbors with wrong bytes.

import xxh

pub type Digest = u64

// The digest of each member's state, by its position in the group, or none where that isn't known.
pub type Digests = List<Digest?>

// The position is hashed too, so that two members' digests don't cancel out when they're XORed. A
// CRC would be faster, but is the same for all states that end with their own CRC.
pub fn digest_of(state: [u8], position: Size) -> Digest { xxh.xxh64(state, u64(position)) }

// Returns true if the two give some member different states.
pub fn clash(ours: [Digest?], theirs: [Digest?]) -> Bool {
  require ours.size == theirs.size
  claim result == any at in 0..ours.size {
    ours[at] is not none and theirs[at] is not none and ours[at] != theirs[at]
  }

  for at, digest in ours {
    if digest is some(known) and theirs[at] is some(told) and known != told { return true }
  }

  false
}

// Adds what's told to what's known. The first digest that's heard of a member is kept.
pub fn add_unknown(edit known: [Digest?], told: [Digest?]) {
  require known.size == told.size
  claim every at, digest in known { digest == ((old known)[at] else told[at]) }

  for at, edit digest in known {
    if digest is none { digest = told[at] }
  }
}

// Returns the XOR of every member's digest but one.
pub fn xor_without(digests: [Digest?], position: Size) -> Digest {
  var sum = u64(0)
  for at, digest in digests {
    if at != position and digest is some(known) { sum ^= known }
  }

  sum
}
