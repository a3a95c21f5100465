test "a repeat isn't counted, before the last worker or after it" {
  var tally = Tally.new(3)
  expect not tally.add(2) and not tally.add(2) and not tally.add(0)
  expect tally.add(1)
  expect not tally.add(1)
}
