// Kills a machine and shares it out, again and again, and checks every byte that comes back.
//
//     bench MACHINES WORKERS_PER_MACHINE MEAN_KIB_PER_WORKER
import neighbors { Cluster }
import ./states { print_time, state_of }

fn main() -> u8 {
  numbers = Env.args().map(arg => arg.to_int())
  [some(machine_count), some(per_machine), some(mean_kib)] = numbers else {
    Log.line("usage: bench MACHINES WORKERS_PER_MACHINE MEAN_KIB_PER_WORKER")
    return 2
  }

  machines = List.filled_by(machine_count * per_machine, id => "node{id / per_machine}")
  mean_size = mean_kib * 1024

  // The groups are small enough to leave room on a job of 8 machines.
  var cluster = Cluster.new(machines, group_size: 4)
  for id in 0..machines.size { cluster.save(id, 1, state_of(id, 1, mean_size)) }
  cluster.run()

  // Each death is that of the machine that worker 0 has moved to.
  for death in 1..=3 {
    dead = copy cluster.layout.machine_of(0)
    var lost = 0
    for id in 0..machines.size {
      if cluster.layout.machine_of(id) == dead { lost += cluster.worker(id).bytes_held() }
    }

    cluster.kill(dead)
    start = Clock.monotonic()
    _ = cluster.recover(share_out: true)
    cluster.run()
    print_time("rebuild {death}", lost, Clock.monotonic() - start)

    for id in 0..machines.size {
      if not (cluster.resume(id) is some(saved) and saved.state == state_of(id, 1, mean_size)) {
        Log.line("worker {id} got the wrong state back")
        return 1
      }
    }
  }

  Console.print("all {machines.size} workers got their bytes back")
  0
}
