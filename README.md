# neighbors
Keeps a running simulation's checkpoints in its workers' memory, so that none has to go to disk.

Workers from different machines form groups, and each keeps XOR parity for the rest of its group.
The previous checkpoint stays until every group has finished the new one. If a machine dies, even
halfway through a checkpoint, its workers are rebuilt on a spare and everyone resumes from one step.

Add the package with `stet add PATH/TO/THIS/FOLDER local/neighbors`.

```stet
import local/neighbors { Cluster }

fn main() {
  // Each entry is a worker, and names the machine that it runs on.
  var cluster = Cluster.new(["ash", "ash", "birch", "birch", "cedar", "cedar"])
  cluster.add_spare("dogwood")

  for id in 0..6 { cluster.save(id, 100, concat(["worker {id} at step 100"])) }
  cluster.run()  // Delivers the messages, which completes the checkpoint.

  for id in 0..6 { cluster.save(id, 200, concat(["worker {id} at step 200"])) }
  cluster.deliver()  // Delivers only one of them.
  cluster.kill("birch")

  _ = cluster.recover()
  cluster.run()
  for id in 0..6 {
    match cluster.resume(id) {
      some(saved) => Console.print("{saved.step}: {saved.state.utf8_lossy()}")  // All are at 100.
      none => Console.print("no checkpoint was completed, so start from the beginning")
    }
  }
}
```

demo/main.stet is a small flow simulation that loses a machine. To see it, run
`stet build demo/main.stet -o tmp/demo && tmp/demo`.

## On your own network
A `Cluster` simulates the workers, the network and the launcher in one process. For real machines,
give each process a `Worker`, which does no input or output of its own.

1. Every process makes the same `Layout.new(machines)`, and its own `Worker.new(layout, id)`.
2. To make a checkpoint, every worker calls `save(step, state)` with the same step, and can go on
   computing. It can save again once its `status` is back to `:idle`.
3. After each call, send all that `next_message()` returns to the worker `message.to`, even if that's
   the sender. Pass each message that arrives to `receive`.
4. When a machine dies, call `layout.replace(dead, spare)` wherever messages are routed, and start a
   `Worker.spare(layout, id)` for each worker that it had.
5. Call `halt(epoch)` on every worker, spares included, with a higher epoch than the last time. Make
   `Plan.new(layout, reports)` from what they return, and pass it to each one's `recover`.
6. When a worker's `status` is `:resumable`, `resume()` returns the step and state to go on from.

If another machine dies meanwhile, go back to 4. `bytes.encode` and `bytes.try_decode` carry messages,
reports and plans. Messages between live workers may be reordered or repeated, but have to arrive,
and intact: there's no checksum, and workers trust each other. Noticing a death is your launcher's
job. tests/own_network.tests goes through all of this.

## Memory and speed
In a group of n, a worker's parity is 1/(n - 1) of the largest state among its neighbors. Groups
have at least `group_size` members (8 by default) where the machines allow it. While a checkpoint is
being made, a worker holds the old one too. Its parity travels in the `Buffers` that you choose, by
default two of 64 KiB.

bench/main.stet times a cluster on one core, with no real network. With 1,600 workers and 1.6 GiB
of state, a checkpoint took 170 ms, and rebuilding a machine's 16 workers took 6 ms. With 64 workers
and 4 GiB, a checkpoint took 0.3 to 0.8 s.

## What's proved
- No group has two workers from the same machine, or only one member, even after spares take over.
- A worker replaces its completed checkpoint only on a commit message, and only with one that has
  no slice outstanding. The leader sends that message only after hearing that every worker has
  finished.
- A plan picks the newest checkpoint that every survivor reports holding, and a survivor still holds
  it after taking the plan. Given one report from each worker, a plan is made if there's such a
  checkpoint and no group has lost two members. No checkpoint is picked if a group has lost two.
- A state's pieces cover it with no gap or overlap, and the routine that adds up slices gives their
  XOR.

## What's only tested
- That these parts add up to the whole promise: after a failure, everyone resumes from the same
  checkpoint, with exactly the bytes that they saved, and never from one older than any worker was
  told was complete. Tests kill each machine at every point of a job, kill spares in mid-rebuild,
  and reorder and repeat messages.
- That the parity is right, by comparing it with a plain version, and stays within its buffers.
- That every worker is in exactly one group, under the machine that you named, and that a layout is
  refused only if it has no workers or one machine has over half of them.

Indexes and sums that aren't proved are checked at run time. A worker number or a message index
that's out of range panics.
