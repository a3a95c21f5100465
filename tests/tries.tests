// A worker that's told to try again asks for what it still awaits.
import neighbors { Buffers }
import ./job { Job, first_states }

fn Job.expect_completed(self, step: Int) {
  expect @workers.all(worker => worker.status == :idle and worker.completed_step() == step)
}

fn Job.expect_to_outlive_birch(edit self, step: Int, states: [Text]) {
  @lose_birch()
  @begin_recovery()
  @expect_to_resume(step, states)
}

// Delivers messages until the oldest is one that would bring this worker some of what it lacks.
fn Job.deliver_up_to_parity_of(edit self, id: Int) {
  loop {
    var next = copy self
    next.deliver()
    lacks_bytes = @workers[id].awaited() is :group(some(_))
    if lacks_bytes and next.workers[id].awaited() != @workers[id].awaited() { return }
    self = next
  }
}

test "one lost parcel of a large state is all that's asked for again" {
  states = List.filled_by(3, id => "{id}".repeat(1024 * 1024))
  var job = Job.new()
  job.save(100, states)
  var undisturbed = copy job
  expect undisturbed.run() == 87

  job.deliver_up_to_parity_of(1)
  job.lose()
  job.run()
  expect job.awaited() == [:everyone_else, :group(65_536), :everyone_else]
  expect job.workers[0].unheard_from() == [1]

  job.try_again([1])
  expect job.run() == 3 + 1 + 3  // The trip around the group, the word to worker 0, and its own.
  job.expect_completed(100)
  job.expect_to_outlive_birch(100, states)
}

test "whichever copy comes first counts, and the other changes nothing" {
  var job = Job.new()
  job.save(100, first_states)
  job.deliver_up_to_parity_of(1)
  first = job.network.pop_front() else panic("a parcel is in flight")
  job.try_again([1])
  while job.network.size > 1 { job.deliver() }
  job.deliver_up_to_parity_of(1)
  second = job.network.pop_front() else panic("a parcel is in flight")

  (sooner, later) = each((first, second), (second, first))
  job.network.push_front(sooner)
  job.deliver()
  expect job.workers[1].awaited() == :everyone_else

  before = copy job
  job.network.push_front(later)
  job.deliver()
  expect job == before

  job.run()
  job.expect_to_outlive_birch(100, first_states)
}

// Has everyone try, and then delivers twice each message that's in flight, until nobody is waiting.
fn Job.pester(edit self) {
  for _ in 0..1000 {
    if @awaited().all(awaited => awaited == :nothing) { return }
    @try_again()
    for _ in 0..@network.size {
      @network.push_front(copy @network[0])
      @deliver()
      sent = @network.size - 1
      @deliver()
      expect @network.size == sent
    }
  }

  panic("the job is stuck")
}

test "tries that come faster than their answers, all delivered twice, don't hold anything up" {
  states = List.filled_by(3, id => List.filled_by(50, n => "{id}{n.zero_pad(2)} ").join(""))
  buffers = Buffers { size: 7, count: 2 }
  var job = Job.new([buffers; 3])
  job.save(100, states)
  job.pester()
  job.expect_completed(100)

  job.lose_birch(buffers)
  job.begin_recovery()
  job.pester()
  job.expect_to_resume(100, states)
}

fn Job.expect_tries_to_do_nothing(edit self) {
  before = copy self
  @try_again()
  expect self == before
}

test "a try by a worker that's idle, halted or resumable sends nothing and changes nothing" {
  var job = Job.new()
  job.expect_tries_to_do_nothing()

  job.complete(100, first_states)
  job.expect_tries_to_do_nothing()

  job.save(200, first_states)
  job.lose_birch()
  reports = job.halt(1)
  job.expect_tries_to_do_nothing()

  job.recover(job.plan(reports))
  job.run()
  job.expect_tries_to_do_nothing()
}
