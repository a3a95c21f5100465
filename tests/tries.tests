// A worker that's told to try again asks for what it still awaits.
import neighbors { Buffers, Message, Saved }
import ./job { Job, first_states, second_states }

// Delivers messages until the oldest is one that would bring this worker some of what it lacks.
fn Job.deliver_up_to_parity_of(edit self, id: Int) {
  loop {
    var next = copy self
    next.deliver()
    lacks_bytes = @workers[id].awaited() is :group(some(_))
    if lacks_bytes and next.workers[id].awaited() != @workers[id].awaited() { return }
    self = next
  }
}

test "one lost parcel of a large state is all that's asked for again" {
  states = List.filled_by(3, id => "{id}".repeat(1024 * 1024))
  var job = Job.new()
  job.save(100, states)
  var undisturbed = copy job
  expect undisturbed.run() == 87

  job.deliver_up_to_parity_of(1)
  job.lose()
  job.run()
  expect job.awaited() == [:everyone_else, :group(65_536), :everyone_else]
  expect job.workers[0].unheard_from() == [1]

  job.try_one(1)
  expect job.run() == 3 + 1 + 3  // The trip around the group, the word to worker 0, and its own.
  job.expect_completed(100)
  job.expect_to_outlive_birch(100, states)
}

test "whichever copy comes first counts, and the other changes nothing" {
  var job = Job.new()
  job.save(100, first_states)
  job.deliver_up_to_parity_of(1)
  first = job.network.pop_front() else panic("a parcel is in flight")
  job.try_one(1)
  while job.network.size > 1 { job.deliver() }
  job.deliver_up_to_parity_of(1)
  second = job.network.pop_front() else panic("a parcel is in flight")

  (sooner, later) = each((first, second), (second, first))
  job.receive(sooner)
  expect job.workers[1].awaited() == :everyone_else

  before = copy job
  job.receive(later)
  expect job == before

  job.run()
  job.expect_to_outlive_birch(100, first_states)
}

// Has everyone try, and then delivers twice each message that's in flight, until nobody is waiting.
fn Job.pester(edit self) {
  for _ in 0..1000 {
    if @awaited().all(awaited => awaited == :nothing) { return }
    @try_again()
    for _ in 0..@network.size {
      @receive(copy @network[0])
      sent = @network.size - 1
      @deliver()
      expect @network.size == sent
    }
  }

  panic("the job is stuck")
}

test "tries that come faster than their answers, all delivered twice, don't hold anything up" {
  states = List.filled_by(3, id => List.filled_by(50, n => "{id}{n.zero_pad(2)} ").join(""))
  buffers = Buffers { size: 7, count: 2 }
  var job = Job.new(buffers: [buffers])
  job.save(100, states)
  job.pester()
  job.expect_completed(100)

  job.replace_birch(buffers)
  job.begin_recovery()
  job.pester()
  job.expect_to_resume(100, states)
}

fn Job.expect_tries_to_do_nothing(edit self) {
  before = copy self
  @try_again()
  expect self == before
}

test "a try by a worker that's idle, halted or resumable sends nothing and changes nothing" {
  var job = Job.new()
  job.expect_tries_to_do_nothing()

  job.complete(100, first_states)
  job.expect_tries_to_do_nothing()

  job.save(200, first_states)
  job.replace_birch()
  reports = job.halt(1)
  job.expect_tries_to_do_nothing()

  job.recover(job.plan(reports))
  job.run()
  job.expect_tries_to_do_nothing()
}

// Loses the oldest message, and either settles the rest or loses them too. Then everyone tries.
fn Job.lose_and_try(edit self, loses_the_rest: Bool) {
  @lose()
  if loses_the_rest { @network.clear() }
  @run()
  expect @awaited().any(awaited => awaited != :nothing)

  @try_again()
  @run()
}

test "one try each makes up for any message of a checkpoint, or for it and all after it" {
  var job = Job.new()
  job.save(100, first_states)
  var undisturbed = copy job
  expect undisturbed.run() == 24

  for _ in 0..each(0..24) { job.deliver() }
  job.lose_and_try(each(false, true))
  job.expect_completed(100)
  job.expect_to_outlive_birch(100, first_states)
}

test "one try each makes up for any message of a rebuild, or for it and all after it" {
  var job = Job.new()
  job.complete(100, first_states)
  job.replace_birch()
  job.begin_recovery()
  var undisturbed = copy job
  expect undisturbed.run() == 18

  for _ in 0..each(0..18) { job.deliver() }
  job.lose_and_try(each(false, true))
  job.expect_to_resume(100, first_states)
}

// Settles, but loses the word to this worker that everyone has finished.
fn Job.run_without_telling(edit self, id: Int) {
  while not @network.is_empty() {
    var next = copy self
    next.deliver()
    if next.workers[id].awaited() == :nothing { @lose() } else { self = next }
  }
}

test "a worker that missed the end of a checkpoint catches up, though the rest have begun the next" {
  late = each(0, 1, 2)
  var job = Job.new()
  job.save(100, first_states)
  job.run_without_telling(late)
  for id, state in second_states {
    if id != late { job.save_one(id, 200, state) }
  }

  job.run()
  expect job.workers[late].awaited() == :everyone_else
  expect late != 0 or job.workers[0].unheard_from().is_empty()

  job.try_one(late)
  expect job.run() == 2
  expect job.workers[late].status == :idle and job.workers[late].completed_step() == 100

  job.save_one(late, 200, second_states[late])
  job.run()
  job.expect_completed(200)
  job.expect_to_outlive_birch(200, second_states)
}

test "a spare that missed the end of a recovery catches up, though the rest have saved since" {
  var job = Job.new()
  job.save(100, first_states)

  // The leader hears more tries from the worker that dies than its spare will make.
  job.pester()
  job.replace_birch()
  job.begin_recovery()
  job.run_without_telling(1)
  for id in [0, 2] {
    _ = job.workers[id].resume()
    job.save_one(id, 200, second_states[id])
  }

  job.run()
  job.try_one(1)
  job.run()
  expect job.workers[1].resume() == Saved { step: 100, state: copy "BBBB".bytes }
}

// Settles, and returns every message that was sent. Worker 0's parity is lost on its way back.
fn Job.run_without_leaders_parity(edit self) -> List<Message> {
  var kept = List<Message>()
  while @network.first() is some(message) {
    kept.push(message)
    var next = copy self
    next.deliver()
    is_parity =
      @workers[0].awaited() is :group(some(_)) and next.workers[0].awaited() == :everyone_else
    if is_parity { @lose() } else { self = next }
  }

  kept
}

test "tries from before a halt change nothing, even when the same step is saved again" {
  var job = Job.new()
  job.complete(100, first_states)
  job.save(200, second_states)
  var kept = job.run_without_leaders_parity()
  job.try_again()
  kept += job.run_without_leaders_parity()
  expect job.awaited() == [:group(2), :everyone_else, :everyone_else]

  job.expect_to_outlive_birch(100, first_states)
  states: List<Text> = ["xxxx", "yyyy", "zzzz"]
  job.save(200, states)
  before = copy job
  for message in kept { job.receive(message) }
  expect job == before
  job.run()
  job.expect_completed(200)

  job.replace("cedar", "elm")
  job.begin_recovery(2)
  job.expect_to_resume(200, states)
}

test "tries while one worker hasn't saved change no answer, and add nothing to what's left to do" {
  var job = Job.on(["ash", "ash", "birch", "birch", "cedar", "cedar"])
  for id in [0, 1, 2, 4, 5] { job.save_one(id, 100, "state {id}") }
  job.run()

  var costs = List<Int>()
  for tries in 0..=1000 {
    expect job.workers[0].unheard_from() == [1, 3, 5]
    expect job.awaited()
      == [:everyone_else, :group(none), :everyone_else, :nothing, :everyone_else, :group(none)]

    if tries is 0 | 1 | 1000 {
      var finished = copy job
      finished.save_one(3, 100, "state 3")
      costs.push(finished.run())
      finished.expect_completed(100)
    }

    job.try_again()
    job.run()
  }

  expect costs == [costs[0]; 3]
}

test "repeats of the tries that a slow worker has already had add nothing, even once it saves" {
  slow = each(0, 3)
  var job = Job.on(["ash", "ash", "birch", "birch", "cedar", "cedar"])
  for id in 0..6 {
    if id != slow { job.save_one(id, 100, "state {id}") }
  }

  var repeats = List<Message>()
  for _ in 0..10 {
    job.try_again()
    while job.network.first() is some(message) {
      if message.to == slow { repeats.push(message) }
      job.deliver()
    }
  }

  before = copy job
  job.network = Deque.of(repeats.reversed())
  job.run()
  expect job == before

  job.save_one(slow, 100, "state {slow}")
  var undisturbed = copy job
  job.network = Deque.of(repeats + job.network.into_list())
  expect job.run() == repeats.size + undisturbed.run()
  job.expect_completed(100)
}
