// Does what main.stet does, but loses one message in a thousand. Whenever the network goes quiet,
// every worker tries again.
//
//     lossy MACHINES WORKERS_PER_MACHINE MEAN_KIB_PER_WORKER
import neighbors { Cluster }
import random
import ./states { print_time, state_of }

// Delivers messages until no worker is waiting.
fn finish(edit cluster: Cluster, edit rng: random.Rng) {
  var lost = 0, tries = 0
  loop {
    while cluster.messages_in_flight() > 0 {
      if rng.below(1000) == 0 {
        cluster.lose()
        lost += 1
      } else {
        cluster.deliver()
      }
    }

    for id in 0..cluster.layout.worker_count() { cluster.try_again(id) }
    if cluster.messages_in_flight() == 0 { break }
    tries += 1
  }

  Console.print("messages lost: {lost}, and times that the workers tried again: {tries}")
}

fn main() -> u8 {
  numbers = Env.args().map(arg => arg.to_int())
  [some(machine_count), some(per_machine), some(mean_kib)] = numbers else {
    Log.line("usage: lossy MACHINES WORKERS_PER_MACHINE MEAN_KIB_PER_WORKER")
    return 2
  }

  machines = List.filled_by(machine_count * per_machine, id => "node{id / per_machine}")
  mean_size = mean_kib * 1024
  var cluster = Cluster.new(machines), rng = random.new(1)
  for step in 1..=3 {
    var total = 0
    for id in 0..machines.size {
      state = state_of(id, step, mean_size)
      total += state.size
      cluster.save(id, step, state)
    }

    start = Clock.monotonic()
    finish(edit cluster, edit rng)
    print_time("checkpoint {step}", total, Clock.monotonic() - start)
  }

  var lost = 0
  for id in 0..per_machine { lost += cluster.worker(id).bytes_held() }
  cluster.add_spare("spare")
  cluster.kill("node0")
  start = Clock.monotonic()
  _ = cluster.recover()
  finish(edit cluster, edit rng)
  print_time("rebuild", lost, Clock.monotonic() - start)

  for id in 0..machines.size {
    if not (cluster.resume(id) is some(saved) and saved.state == state_of(id, 3, mean_size)) {
      Log.line("worker {id} got the wrong state back")
      return 1
    }
  }

  Console.print("all {machines.size} workers got their bytes back")
  0
}
