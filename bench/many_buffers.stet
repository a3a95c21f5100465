// Times a checkpoint and a rebuild of two workers that have a million buffers each.
//
//     many_buffers MIB_PER_WORKER BYTES_PER_BUFFER oldest|newest|shuffled|lossy
import neighbors { Buffers, Cluster }
import random
import ./states { print_time, state_of_size }

// Which message arrives next. A lossy network shuffles them too, and loses one in ten.
type Order = oldest | newest | shuffled | lossy

// Delivers messages until no worker is waiting. Like a caller that times its tries, it asks the
// workers what they await after each one.
fn finish(edit cluster: Cluster, order: Order) {
  var rng = random.new(1)
  while [0, 1].any(id => cluster.worker(id).awaited() != :nothing) {
    if cluster.messages_in_flight() == 0 {
      for id in 0..2 { cluster.try_again(id) }
    }

    index = match order {
      :oldest => 0
      :newest => cluster.messages_in_flight() - 1
      :shuffled | :lossy => rng.below(cluster.messages_in_flight())
    }

    if order == :lossy and rng.below(10) == 0 {
      cluster.lose(index)
    } else {
      cluster.deliver(index)
    }
  }
}

fn usage() -> u8 {
  Log.line("usage: many_buffers MIB_PER_WORKER BYTES_PER_BUFFER oldest|newest|shuffled|lossy")
  2
}

fn main() -> u8 {
  args = Env.args()
  [some(mib), some(buffer_size), none] = args.map(arg => arg.to_int()) else return usage()
  order = Order.from_name(args[2]) else return usage()

  size = mib << 20
  var cluster = Cluster.new(["n0", "n1"], 2, Buffers { size: buffer_size, count: 1_000_000 })
  for id in 0..2 { cluster.save(id, 1, state_of_size(id, 1, size)) }
  var start = Clock.monotonic()
  finish(edit cluster, order)
  print_time("checkpoint", 2 * size, Clock.monotonic() - start)

  cluster.add_spare("spare")
  cluster.kill("n0")
  start = Clock.monotonic()
  _ = cluster.recover()
  finish(edit cluster, order)
  print_time("rebuild", 2 * size, Clock.monotonic() - start)

  for id in 0..2 {
    if not (cluster.resume(id) is some(saved) and saved.state == state_of_size(id, 1, size)) {
      Log.line("worker {id} got the wrong state back")
      return 1
    }
  }

  Console.print("both workers got their bytes back")
  0
}
