// Times a checkpoint and a rebuild of two workers that have a million buffers each.
//
//     many_buffers MIB_PER_WORKER BYTES_PER_BUFFER
import neighbors { Buffers, Cluster, SliceSize }
import ./states { print_time, state_of_size }

fn main() -> u8 {
  numbers = Env.args().map(arg => arg.to_int())
  [some(mib), some(buffer_size)] = numbers else {
    Log.line("usage: many_buffers MIB_PER_WORKER BYTES_PER_BUFFER")
    return 2
  }

  size = mib << 20
  var cluster = Cluster.new(["n0", "n1"], 2, Buffers { size: buffer_size, count: 1_000_000 })
  for id in 0..2 { cluster.save(id, 1, state_of_size(id, 1, size)) }
  var start = Clock.monotonic()
  cluster.run()
  print_time("checkpoint", 2 * size, Clock.monotonic() - start)

  cluster.add_spare("spare")
  cluster.kill("n0")
  start = Clock.monotonic()
  _ = cluster.recover()
  cluster.run()
  print_time("rebuild", 2 * size, Clock.monotonic() - start)

  for id in 0..2 {
    if not (cluster.resume(id) is some(saved) and saved.state == state_of_size(id, 1, size)) {
      Log.line("worker {id} got the wrong state back")
      return 1
    }
  }

  Console.print("both workers got their bytes back")
  0
}
