// Each worker, and each spare, may have buffers of its own size and count.
import neighbors { Buffers }
import ./job { Job }

// No two stretches of a state are alike, so that a slice in the wrong place would show.
fn state_of(id: Int, size: Int) -> Text {
  numbers = List.filled_by(size, n => "{id * 1000 + n} ")
  numbers.join("").first_bytes(size)
}

test "workers with buffers of 1, 7 and 64 bytes rebuild a spare that has the default ones" {
  var job = Job.new(buffers: [Buffers { size: 1 }, Buffers { size: 7 }, Buffers { size: 64 }])
  states = List.filled_by(3, id => state_of(id, 200))
  job.complete(100, states)

  job.expect_to_outlive_birch(100, states)
}

test "whatever buffers each one has, checkpoints and recoveries finish" (
  buffers: [Buffers; 3],
  spares_buffers: Buffers,
  sizes: [u8; 3],
) {
  var job = Job.new(buffers: buffers)
  states = List.filled_by(3, id => state_of(id, sizes[id]))
  job.complete(100, states)

  job.replace_birch(spares_buffers)
  job.begin_recovery()
  job.expect_to_resume(100, states)
  job.complete(200, states.reversed())
}
