// Times three checkpoints and a recovery, and checks every byte that comes back.
//
//     bench MACHINES WORKERS_PER_MACHINE MEAN_KIB_PER_WORKER
import neighbors { Cluster }
import ./states { print_time, state_of }

fn main() -> u8 {
  numbers = Env.args().map(arg => arg.to_int())
  [some(machine_count), some(per_machine), some(mean_kib)] = numbers else {
    Log.line("usage: bench MACHINES WORKERS_PER_MACHINE MEAN_KIB_PER_WORKER")
    return 2
  }

  machines = List.filled_by(machine_count * per_machine, id => "node{id / per_machine}")
  mean_size = mean_kib * 1024
  var cluster = Cluster.new(machines)
  for step in 1..=3 {
    var total = 0, saving = 0s
    for id in 0..machines.size {
      state = state_of(id, step, mean_size)
      total += state.size
      start = Clock.monotonic()
      cluster.save(id, step, state)
      saving += Clock.monotonic() - start
    }

    print_time("saving {step}", total, saving)
    start = Clock.monotonic()
    cluster.run()
    print_time("checkpoint {step}", total, Clock.monotonic() - start)
  }

  var lost = 0
  for id in 0..per_machine { lost += cluster.worker(id).bytes_held() }
  cluster.add_spare("spare")
  cluster.kill("node0")
  start = Clock.monotonic()
  _ = cluster.recover()
  cluster.run()
  print_time("rebuild", lost, Clock.monotonic() - start)

  for id in 0..machines.size {
    if not (cluster.resume(id) is some(saved) and saved.state == state_of(id, 3, mean_size)) {
      Log.line("worker {id} got the wrong state back")
      return 1
    }
  }

  Console.print("all {machines.size} workers got their bytes back")
  0
}
