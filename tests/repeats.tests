// A network may repeat any message. Each of a group's members handles every parcel, so if they
// passed the repeats on, the traffic would double at each one.
import neighbors { Buffers, Layout, Message, Plan, Worker }
import random

fn machines(count: Int) -> List<Text> { List.filled_by(count, n => "m{n}") }

test "if every message arrives twice, a worker still has only its two buffers going around" {
  layout = Layout.new(machines(8))
  var workers = List.filled_by(8, id => Worker.new(layout, id, Buffers { size: 4, count: 2 }))
  for edit worker in workers { worker.save(10, List.filled(100, u8(7))) }

  var network = Deque<Message>(), most_in_flight = 0
  loop {
    for edit worker in workers {
      while worker.next_message() is some(message) { network.push_back(message) }
    }

    most_in_flight = max(most_in_flight, network.size)
    message = network.pop_front() else break
    for _ in 0..2 { workers[message.to].receive(message) }
  }

  expect workers.all(worker => worker.completed_step() == 10)
  expect most_in_flight == 8 * 2
}

// One group, on a network that delivers its messages in any order.
type Job {
  workers: List<Worker>,
  rng: random.Rng,
  repeats: Bool,
  network: List<Message> = [],
  // How many messages each worker has sent to the others.
  sent: List<Int>,
}

// Delivers every message. A repeat goes back on the network, so it may arrive much later.
fn Job.settle(edit self) {
  loop {
    for id, edit worker in @workers {
      while worker.next_message() is some(message) {
        @sent[id] += Int(message.to != id)
        @network.push(message)
      }
    }

    if @network.is_empty() { return }
    message = @network.swap_remove(@rng.below(@network.size))
    if @repeats and @rng.below(3) == 0 { @network.push(message) }
    @workers[message.to].receive(message)
  }
}

// Makes a checkpoint, rebuilds one worker and makes another, and returns how much each one sent.
fn messages_sent(
  states: States,
  victim: Int,
  buffers: Buffers,
  seed: u64,
  repeats: Bool,
) -> List<Int> {
  layout = Layout.new(machines(states.size))
  var job = Job {
    workers: List.filled_by(states.size, id => Worker.new(layout, id, buffers)),
    rng: random.new(seed),
    repeats,
    sent: List.filled(states.size, 0),
  }

  for id, state in states { job.workers[id].save(10, state) }
  job.settle()

  job.workers[victim] = Worker.spare(layout, victim, 1, buffers)
  plan = Plan.new(layout, List.filled_by(states.size, id => job.workers[id].halt(1)))
  for edit worker in job.workers { worker.recover(plan) }
  job.settle()

  for id, state in states {
    expect job.workers[id].resume()?.state == state
    job.workers[id].save(20, state)
  }

  job.settle()
  expect job.workers.all(worker => worker.completed_step() == 20)
  job.sent
}

type States = List<List<u8>> where 2 <= it.size <= 7
type Small = Int where 1 <= it <= 5

test "repeats never make a worker send more to the others" (
  states: States,
  victim: u8,
  size: Small,
  count: Small,
  seed: u64,
) {
  id = Int(victim) % states.size
  buffers = Buffers { size, count }
  expect messages_sent(states, id, buffers, seed, repeats: true)
    == messages_sent(states, id, buffers, seed, repeats: false)
}
