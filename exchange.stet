// What a share puts into the roll calls and parcels that go around its group, and takes from them.
//
// This is also why a restarted process can't spoil the parity. Such a process knows nothing of what
// it saved before, and parity that's made from both of its states would rebuild its neighbors with
// wrong bytes. So each state has a digest, and no other file looks at those.
//
// 1. A share keeps the first digest that it hears of each member, starting with its own.
// 2. A roll call collects the digests along with the sizes, and tells them to each share that it
//    passes. A share refuses one that gives any member another digest.
// 3. A parcel collects the XOR of the digests of the states that went into it. Its asker refuses it
//    unless those are the digests that its own roll call brought back.
//
// So a share is made from just the states that its digests name. A spare's roll call has to pass
// every survivor of its group, so it's only rebuilt from shares that all name the same states.

part of checkpoint

pub type Digest = u64

// The digest of each member's state, by its position in the group, or none where that isn't known.
pub type Digests = List<Digest?>

// Collects the size and the digest of each member's state.
pub data RollCall { asker: Size, sizes: List<Size>, digests: Digests }

// Collects the XOR of what the members have in one slice, and of their states' digests.
pub data Parcel { asker: Size, slice: Slice, sum: List<u8>, digest_sum: Digest }

// Returns the digests that a new share knows, which is none on a spare.
fn first_digests(place: Place, state: [u8]?) -> Digests {
  var digests: Digests = List.filled(place.members, none)

  // The position is hashed too, so that two members' digests don't cancel out when they're XORed. A
  // CRC would be faster, but is the same for all states that end with their own CRC.
  if state is some(saved) {
    digests[place.position] = xxh.xxh64(saved, u64(place.position))
  }

  digests
}

// Returns this member's own roll call, as it sets out.
pub fn Checkpoint.roll_call(self) -> RollCall {
  sizes = List.filled(@place.members, Size(0))
  RollCall { asker: @place.position, sizes, digests: @digests }
}

pub fn RollCall.fits(self, place: Place) -> Bool {
  @asker < place.members and @sizes.size == place.members and @digests.size == place.members
}

// Returns true if a roll call gives some member another state than this share is of.
pub fn Checkpoint.clashes_with_call(self, call: RollCall) -> Bool {
  require call.digests.size == @digests.size
  claim result == any at in 0..@digests.size {
    @digests[at] is not none and call.digests[at] is not none and @digests[at] != call.digests[at]
  }

  for at, digest in @digests {
    if digest is some(known) and call.digests[at] is some(told) and known != told { return true }
  }

  false
}

// Notes which states a roll call has been through so far.
pub fn Checkpoint.note_states(edit self, call: RollCall) {
  require call.digests.size == @digests.size
  claim @differs_only_in_digests(old self)
  claim every at, digest in @digests { digest == ((old @digests)[at] else call.digests[at]) }

  add_unknown(edit @digests, call.digests)
}

pub spec fn Checkpoint.differs_only_in_digests(self, before: Checkpoint) -> Bool {
  identical(self, Checkpoint { ..before, digests: @digests })
    and every stripes: Stripes { @agrees_with(stripes) == before.agrees_with(stripes) }
}

// Adds the sizes and the digests that this member knows to a neighbor's roll call.
pub fn Checkpoint.answer(self, edit call: RollCall) {
  @tell_sizes(edit call.sizes)
  add_unknown(edit call.digests, @digests)
}

// Learns the group's sizes and digests from this member's own roll call, once that has come back.
// It returns false, and changes nothing, if they were known already.
pub fn Checkpoint.learn_from(edit self, take call: RollCall) -> Bool {
  if @state_sizes is none { @note_states(call) }
  @learn_sizes(take call.sizes)
}

// Adds what's told to what's known. The first digest that's heard of a member is kept.
fn add_unknown(edit known: [Digest?], told: [Digest?]) {
  require known.size == told.size
  claim every at, digest in known { digest == ((old known)[at] else told[at]) }

  for at, edit digest in known {
    if digest is none { digest = told[at] }
  }
}

// Returns a parcel as it sets out, which uses `buffer` for its sum.
pub inline fn Parcel.new(asker: Size, slice: Slice, take buffer: List<u8>) -> Parcel {
  buffer.clear()
  buffer.reserve(slice.span.size())
  Parcel { asker, slice, sum: buffer, digest_sum: 0 }
}

pub fn Parcel.fits(self, place: Place) -> Bool {
  @asker < place.members and @slice.stripe < place.members and @slice.span.size() > 0
}

// Adds this member's bytes and its digest to a neighbor's parcel. It returns false on a spare that
// hasn't yet heard which state it had.
pub inline fn Checkpoint.add_to(self, edit parcel: Parcel) -> Bool {
  parcel.digest_sum ^= @digests[@place.position] else return false
  @contribute(parcel.slice, edit parcel.sum)
  true
}

// Returns true if this member's own parcel has come back from other states than this share is of.
pub fn Checkpoint.clashes_with_parcel(self, parcel: Parcel) -> Bool {
  var expected = u64(0)
  for at, digest in @digests {
    if at != @place.position and digest is some(known) { expected ^= known }
  }

  parcel.digest_sum != expected
}
