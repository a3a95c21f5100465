test "a state is cut into even pieces, which skip the member's own stripe" {
  place = Place { position: 1, members: 4 }
  expect place.piece(0, 10) == Span { start: 0, end: 4 }
  expect place.piece(2, 10) == Span { start: 4, end: 8 }
  expect place.piece(3, 10) == Span { start: 8, end: 10 }
}

test "a tiny state leaves some pieces empty" {
  place = Place { position: 0, members: 4 }
  expect [1, 2, 3].map(stripe => Int(place.piece(stripe, 1).size())) == [1, 0, 0]
}

test "a member's own state doesn't add to the parity that it keeps" {
  sizes: List<Size> = [900, 10, 20]
  expect Place { position: 0, members: 3 }.parity_size(sizes) == 10
  expect Place { position: 1, members: 3 }.parity_size(sizes) == 450
}

test "a short part counts as if it ended in zeros" {
  var sum: List<u8> = [1, 2]
  accumulate(edit sum, [3, 3, 3])
  accumulate(edit sum, [1])
  expect sum == [3, 1, 3]
}

test "long parts are summed byte by byte" {
  size = each(31, 32, 33, 127, 128, 129, 1000)
  var sum = List.filled_by(size, i => u8.wrap(i))
  accumulate(edit sum, List.filled_by(size, i => u8.wrap(i * 7)))
  expect sum == List.filled_by(size, i => u8.wrap(i) ^ u8.wrap(i * 7))
}
