// A program can ask any worker what it's waiting for.
import neighbors { Buffers }
import ./job { Job, first_states }

test "a spare lacks its state and its parity, once it has learned the sizes" {
  var job = Job.new()
  job.complete(100, first_states)
  job.replace_birch()
  job.begin_recovery()
  expect job.awaited() == [:everyone_else, :group(none), :everyone_else]
  expect job.workers[0].unheard_from() == [0, 1, 2]

  while job.workers[1].awaited() == :group(none) { job.deliver() }
  expect job.workers[1].awaited() == :group(6)
  expect job.workers[0].unheard_from() == [1]
}

test "a worker that's idle, halted or resumable awaits nothing, and lists nobody" {
  var job = Job.new()
  expect_nothing_awaited(job)

  job.complete(100, first_states)
  expect_nothing_awaited(job)

  job.save(200, first_states)
  job.replace_birch()
  reports = job.halt(1)
  expect_nothing_awaited(job)

  job.recover(job.plan(reports))
  job.run()
  expect_nothing_awaited(job)
}

fn expect_nothing_awaited(job: Job) {
  for worker in job.workers {
    expect worker.awaited() == :nothing and worker.unheard_from().is_empty()
  }
}

// Delivers every message, and returns each new number of bytes that a worker lacked on the way.
fn Job.watch(edit self, id: Int) -> List<Int> {
  var lacking = List<Int>()
  while not @network.is_empty() {
    @deliver()
    if @workers[id].awaited() is :group(some(count)) { lacking.push(count) }
    expect @workers[1..].all(worker => worker.unheard_from().is_empty())
  }

  lacking.dedup()
  lacking
}

test "the bytes that are lacking fall with each slice that arrives" {
  var job = Job.new(buffers: [Buffers { size: 4 }])
  job.save(100, ["a".repeat(20), "b".repeat(6), ""])
  expect job.watch(1) == [10, 6, 2]

  job.replace_birch(Buffers { size: 100, count: 1 })
  job.begin_recovery()
  expect job.watch(1) == [16, 13, 3]
}
