import ./parity { Place, Span }

// Fills in one member's missing parts from the others, as the workers' messages would.
fn fill_in(edit group: List<Checkpoint>, asker: Size, slice_size: SliceSize) {
  var sizes = List.filled(group.size, Size(0))
  for position, share in group {
    if position != asker { share.tell_sizes(edit sizes) }
  }

  expect group[asker].learn_sizes(sizes)
  while group[asker].request_slice(slice_size) is some(slice) {
    var sum = List<u8>()
    for position, share in group {
      if position != asker { share.contribute(slice, edit sum) }
    }

    expect not group[asker].is_complete()
    expect group[asker].store_slice(slice, sum)
    expect not group[asker].store_slice(slice, sum)
  }

  expect group[asker].is_complete()
}

fn saved_group(states: [List<u8>], slice_size: SliceSize) -> List<Checkpoint> {
  var group = List.filled_by(states.size, position => {
    Checkpoint.of_state(Place { position, members: states.size }, 1, states[position])
  })

  for position in 0..group.size { fill_in(edit group, position, slice_size) }
  group
}

// The plain version deals out each state's bytes one at a time, with no slices and no vectors.
fn plain_parities(states: [List<u8>]) -> List<List<u8>> {
  var parities = List.filled(states.size, List<u8>())
  for owner, state in states {
    holders = List.filled_by(states.size, n => Int(n)).filter(holder => holder != owner)
    per_holder = (state.size + holders.size - 1) / holders.size
    for at, byte in state {
      edit held = parities[holders[at / per_holder]]
      if held.size == at % per_holder { held.push(0) }
      held[at % per_holder] ^= byte
    }
  }

  parities
}

test "each member keeps the XOR of one piece from each neighbor" {
  group = saved_group([[1, 2, 3, 4], [16, 32], [64]], 1)
  expect group[0].parity == [16 ^ 64]
  expect group[1].parity == [1, 2]
  expect group[2].parity == [3 ^ 32, 4]
}

type States = List<List<u8>> where 2 <= it.size <= 6
type SmallSlice = Int where 1 <= it <= 40

test "the parity is the plain version's" (states: States, slice_size: SmallSlice) {
  expect saved_group(states, slice_size).map(share => copy share.parity) == plain_parities(states)
}

test "each member in turn is rebuilt from the rest" (states: States, slice_size: SmallSlice) {
  var group = saved_group(states, slice_size)
  parities = plain_parities(states)
  for position, state in states {
    group[position] = Checkpoint.to_rebuild(Place { position, members: states.size }, 1)
    fill_in(edit group, position, slice_size)
    expect group[position].state == state and group[position].parity == parities[position]
  }
}
