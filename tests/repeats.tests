// A network may repeat any message. Each of a group's members handles every parcel, so if they
// passed the repeats on, the traffic would double at each one.
import neighbors { Buffers }
import random
import ./job { Job }
import ./machines { one_each }

test "if every message arrives twice, a worker still has only its two buffers going around" {
  var job = Job.on(one_each(8), buffers: [Buffers { size: 4, count: 2 }]), most_in_flight = 0
  job.save(10, List.filled(8, "7".repeat(100)))
  while not job.network.is_empty() {
    most_in_flight = max(most_in_flight, job.network.size)
    job.deliver(copies: 2)
  }

  job.expect_completed(10)
  expect most_in_flight == 8 * 2
}

// One group, whose messages arrive in any order and are counted. None is lost, and nobody tries.
type CountedRun {
  job: Job,
  rng: random.Rng,
  repeats: Bool,
  // How many messages each worker has sent to the others.
  sent: List<Int>,
}

// Has a worker do something, and counts what it sends.
fn CountedRun.count(edit self, id: Int, act: fn(edit Job)) {
  before = @job.network.size
  act(edit @job)
  for at in before..@job.network.size { @sent[id] += Int(@job.network[at].to != id) }
}

// Delivers every message. A repeat goes back on the network, so it may arrive much later.
fn CountedRun.settle(edit self) {
  while not @job.network.is_empty() {
    message = @job.network.remove(@rng.below(@job.network.size))
    if @repeats and @rng.below(3) == 0 { @job.network.push_back(message) }
    @count(message.to, (edit job) => job.receive(message))
  }
}

fn CountedRun.complete(edit self, step: Int, states: States) {
  for id, state in states { @count(id, (edit job) => job.save_one(id, step, state)) }
  @settle()
  @job.expect_completed(step)
}

// Makes a checkpoint, rebuilds one worker and makes another, and returns how much each one sent.
fn messages_sent(
  states: States,
  victim: Int,
  buffers: Buffers,
  seed: u64,
  repeats: Bool,
) -> List<Int> {
  var run = CountedRun {
    job: Job.on(one_each(states.size), buffers: [buffers]),
    rng: random.new(seed),
    repeats,
    sent: List.filled(states.size, 0),
  }

  run.complete(10, states)

  run.job.start_spare(victim, buffers)
  reports = run.job.halt(1)
  plan = run.job.plan(reports)
  for id in 0..states.size { run.count(id, (edit job) => job.recover_one(id, plan)) }
  run.settle()
  for id, state in states { expect run.job.workers[id].resume()?.state == state }

  run.complete(20, states)
  run.sent
}

type States = List<List<u8>> where 2 <= it.size <= 7
type Small = Int where 1 <= it <= 5

test "repeats never make a worker send more to the others" (
  states: States,
  victim: u8,
  size: Small,
  count: Small,
  seed: u64,
) {
  id = Int(victim) % states.size
  buffers = Buffers { size, count }
  expect messages_sent(states, id, buffers, seed, repeats: true)
    == messages_sent(states, id, buffers, seed, repeats: false)
}
