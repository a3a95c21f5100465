fn slice_at(stripe: Size, start: Size) -> Slice {
  Slice { stripe, span: Span { start, end: start + 4 } }
}

test "a repeat has the same asker, stripe and bytes" {
  var relay = Relay.new()
  expect relay.add_roll_call(1) and relay.add_roll_call(2) and not relay.add_roll_call(1)
  expect relay.add_parcel(1, slice_at(1, 4)) and relay.add_parcel(1, slice_at(1, 0))
  expect relay.add_parcel(2, slice_at(1, 4)) and relay.add_parcel(1, slice_at(2, 4))
  expect not relay.add_parcel(1, slice_at(1, each(0, 4)))
}

test "what's remembered doesn't grow with the state, even while one buffer is held up" {
  var relay = Relay.new()
  for n in 1..1000 { expect relay.add_parcel(1, slice_at(1, 4 * n)) }
  expect relay.parcels.get((1, 1))?.gaps.size == 1

  expect relay.add_parcel(1, slice_at(1, 0))
  expect relay.parcels.get((1, 1))?.gaps.size == 0
}

test "each try's roll call goes by once, unless a newer one has" {
  var relay = Relay.new()
  expect relay.add_roll_call(1) and relay.add_roll_call(1, 1) and relay.add_roll_call(1, 3)
  expect not relay.add_roll_call(1, each(0..4))
  expect relay.add_roll_call(2, 1)
}

test "each try's parcel goes by once, unless a newer try has" {
  var relay = Relay.new()
  expect relay.add_parcel(1, slice_at(1, 0))
  expect relay.add_parcel(1, slice_at(1, 0), 1) and relay.add_parcel(1, slice_at(1, 0), 3)
  expect not relay.add_parcel(1, slice_at(1, 0), each(0..4))
  expect relay.add_parcel(2, slice_at(1, 0)) and relay.add_parcel(2, slice_at(1, 0), 1)
}

test "the first copy of a slice goes by, however old it is" {
  var relay = Relay.new()
  attempt = each(0..4)
  expect relay.add_parcel(1, slice_at(1, 0), 3)
  expect relay.add_parcel(1, slice_at(1, 4), attempt)
  expect not relay.add_parcel(1, slice_at(1, 4), attempt)
}

test "what's remembered doesn't grow with the tries, even if every first copy is lost" {
  var relay = Relay.new()
  for n in 0..1000 { expect relay.add_parcel(1, slice_at(1, 4 * n), n + 1) }
  expect relay.parcels.get((1, 1))?.gaps.size == 0 and relay.tries.get(1)?.slices.size == 1
}
