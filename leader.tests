import ./message { Timing }

test "a repeat isn't counted, before the last worker or after it" {
  var leader = Leader.new(3)
  for sender in [2, 2, 0] { expect leader.hear(sender, 0, :current) == :nobody }
  expect leader.hear(1, 0, :current) == :everyone
  expect leader.hear(1, 0, :current) == :nobody
}

test "once a round is committed, each new try is answered once" {
  var leader = Leader.new(2)
  expect leader.hear(1, 1, :current) == :nobody and leader.hear(1, 2, :current) == :nobody
  expect leader.hear(0, 0, :current) == :everyone

  timing = each(Timing.current, Timing.over)
  if timing == :over { leader.begin_round() }
  expect leader.hear(1, 4, timing) == :sender
  for attempt in 0..=4 { expect leader.hear(1, attempt, timing) == :nobody }
}

test "a word that's early, or of another step, is neither counted nor answered" {
  var leader = Leader.new(1)
  expect leader.hear(0, 1, each(Timing.early, Timing.other_step)) == :nobody
  expect leader.unfinished() == [0]

  // Its try has been heard, so a repeat of it is never answered.
  expect leader.hear(0, 1, :over) == :nobody
}
