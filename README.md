# neighbors
This package keeps a running simulation's checkpoints in its workers' memory, so that none has to go
to disk. If a machine dies, even halfway through a checkpoint, its workers are rebuilt elsewhere,
and everyone resumes from the same step with exactly the bytes that they saved.

Add it with `stet add PATH/TO/THIS/FOLDER local/neighbors`.

## How it works
A *job* is one run of a simulation, and its *workers* are its processes, numbered from 0. The job's
`Layout` says which machine each is on, and sorts them into *groups* whose members are all on
different machines.

A worker's *share* of a checkpoint is its own state, and some XOR parity for the rest of its group.
Any one member's share can be rebuilt from the others. The workers make their shares by passing
messages around the group, and keep the previous checkpoint until every share of the new one is
complete.

The *launcher* is the program of yours that starts the workers and notices when a machine dies. It
then moves that machine's workers, usually to an idle *spare* machine, and starts each one again as
a *spare worker*, which has no share yet. It halts everyone, makes a *plan* from their *reports* of
what they hold, and sends them that plan.

An *epoch* is the number that the launcher gives a recovery, so that a late order from an earlier
one can be told apart. A job begins at epoch 0.

## Running a job on your own network
Each process has one `Worker`, which does no input or output of its own. This example keeps all
three in one list, so that you can run it.

```stet
import bytes
import local/neighbors { Layout, Message, Plan, Worker }

// Stands in for your network, and carries each message to the worker that it's for.
fn carry_messages(edit workers: List<Worker>) {
  var network = Deque<List<u8>>()
  loop {
    for edit worker in workers {
      while worker.next_message() is some(message) { network.push_back(bytes.encode(message)) }
    }

    arrived = network.pop_front() else return
    message = bytes.try_decode<Message>(arrived) else continue  // It was damaged, so drop it.
    workers[message.to].receive(message)
  }
}

fn main() {
  job_id = 7  // Pick a new one each time that the job starts.
  var layout = Layout.new(["ash", "birch", "cedar"])  // Each entry is one worker's machine.
  var workers = List.filled_by(3, id => Worker.new(layout, id, job: job_id))

  // Every worker saves the same step.
  for id, edit worker in workers { worker.save(100, concat(["state of worker {id}"])) }
  carry_messages(edit workers)

  // Birch dies, so the launcher raises the epoch and starts worker 1 again on dogwood.
  epoch = 1
  layout.replace("birch", "dogwood")
  workers[1] = Worker.spare(layout, 1, epoch, job: job_id)

  // It halts everyone, and sends them a plan.
  reports = List.filled_by(3, id => workers[id].halt(epoch))
  plan = Plan.new(layout, reports, job: job_id)
  for edit worker in workers { worker.recover(plan) }
  carry_messages(edit workers)

  for edit worker in workers {
    match worker.resume() {
      some(saved) => Console.print("{saved.step}: {saved.state.utf8_lossy()}")  // All are at 100.
      none => Console.print("no checkpoint was completed, so start from the beginning")
    }
  }
}
```

Reports and plans travel by `bytes.encode` and `bytes.try_decode` too. Messages may be reordered,
repeated, damaged or lost on the way.

### What each worker's process has to do
- After each call, send all that `next_message()` returns to the worker `message.to`, even if that's
  the sender. Pass each message that arrives to `receive`.
- It can go on computing after `save`, and save again once its `status` is back to `:idle`. After a
  recovery, it calls `resume()` once its `status` is `:resumable`.
- A worker is *waiting* while it's `:saving` or `:recovering`. If it has waited for longer than a
  message takes to go around its group, and `awaited()` hasn't changed in that time, call
  `try_again()` and start that wait over. The clock is yours.

### What the launcher has to do
- **Give each start of a job a new id,** even on the same machines. The id is optional, but programs
  that give none all count as one job. `halt` takes no id, so your own order to halt has to say
  which job it's for.
- **Give every process the same layout.** Repeat each move wherever messages are routed. A process
  that starts later makes its layout from the machines and group size that the job *began* with. It
  then repeats every `replace` and `share_out` that succeeded, in the same order and with the same
  lists. Nothing tells you if it leaves one out.
- **Recover from each death as the example does,** with a spare worker on `layout.machine_of(id)`
  for each worker that moved. Send a report or a plan again if it's lost, and begin another recovery
  if a machine dies meanwhile.
- **Raise the epoch for every recovery,** even one that starts no spare, and each time that you
  start a worker as a spare, even if its last spare never halted. Spares for different workers may
  have the same epoch, but two processes of one worker can't be told apart if they do.
- **Start any process that restarts as a spare,** and recover. A machine that has rebooted can do
  that under its own name, with no move.
- **Use each worker's newest process** for its messages and its report, since a machine may only be
  thought dead. A report's `first_epoch` is the epoch that its spare was started with, or 0 if its
  process began with the job.
- **Keep the last epoch and every move,** even if the launcher is restarted itself.

## Simulating a job in one process
A `Cluster` plays the workers, the network and the launcher, so that you can try out failures.

```stet
import local/neighbors { Cluster }

fn main() {
  var cluster = Cluster.new(["ash", "ash", "birch", "birch", "cedar", "cedar"])
  cluster.add_spare("dogwood")

  for id in 0..6 { cluster.save(id, 100, concat(["worker {id} at step 100"])) }
  cluster.run()  // Delivers the messages, which completes the checkpoint.

  for id in 0..6 { cluster.save(id, 200, concat(["worker {id} at step 200"])) }
  cluster.deliver()  // Delivers only one of them.
  cluster.kill("birch")

  _ = cluster.recover()
  cluster.run()
  for id in 0..6 {
    if cluster.resume(id) is some(saved) {
      Console.print("{saved.step}: {saved.state.utf8_lossy()}")  // All are at 100.
    }
  }
}
```

`cluster.lose(index)` loses a message, and then you have to call `cluster.try_again(id)` for each
waiting worker. With too few spares, `recover()` fails with `:no_spare` and changes nothing.
`recover(share_out: true)` uses the spares that there are and shares out the other dead machines,
and only fails in that way if a worker can't be placed.

To watch a small flow simulation lose a machine, run
`stet build demo/main.stet -o tmp/demo && tmp/demo`.

## Sharing out a dead machine
With no spare machine, call `layout.share_out(dead, among)` in place of `replace`. It moves the dead
machine's workers to the listed machines, and returns their numbers. They go in rising order, each
to the machine that has the fewest workers by then, or on a tie to the name that sorts first. A
layout doesn't know which machines have died, so list only running ones.

A worker never moves to a machine that has a member of its group, so a job whose groups span every
machine needs a spare. With the default `group_size`, that's any job on 8 equally loaded machines or
fewer, and it can be 15 machines with one worker each. Smaller groups leave more room, but cost more
parity.

It fails with `:unknown_machine` if the dead machine has no workers, or else with `:dead_in_list` if
that's in the list, or else with `:no_place` if a worker has nowhere to go. Then nobody has moved.

## Memory and speed
In a group of n, a worker's parity is 1/(n - 1) of the largest state among its neighbors. Groups
have at least `group_size` members (8 by default) where the machines allow it. Parity travels in the
`Buffers` that you choose, by default two of 64 KiB. Each worker may have its own size and count,
and passes on its neighbors' messages whatever their size.

On one core, with no real network, a checkpoint of 1,600 workers and 1.6 GiB took about 280 ms.
bench/README.md has the other measurements.

## When something goes wrong
### A worker keeps waiting
Once everyone has saved the same step or taken the plan, one try by each waiting worker finishes the
checkpoint or recovery, unless more is lost. Trying too soon only costs messages. No try helps if a
machine has died, or if `receive` says that the steps, states or layouts differ.

Worker 0 counts the workers whose shares are complete, itself included. While it's waiting, its
`unheard_from()` lists those that it hasn't counted. Ask each of them what it awaits, and ask worker
0 too. If they're all waiting and no answer changes, a message was lost.

| `awaited()` | What it means |
|-|-|
| `:nothing` | The worker isn't waiting, so if others are, it hasn't saved or taken the plan. But worker 0 may instead have already ended what another still waits for, which that one's own try mends. |
| `:group(none)` | Its share is incomplete, and it hasn't learned its group's sizes, perhaps because a member hasn't saved. |
| `:group(some(count))` | Its share lacks that many bytes. If the number is falling, the worker is slow and not stuck. |
| `:everyone_else` | Its share is complete, and it hasn't heard that all the others are. |

### A call fails
| The call | Fails with | What to do |
|-|-|-|
| `halt`, `recover` | `:wrong_epoch`, `:not_now` | The order is late, and has changed nothing. Drop it. |
| `receive`, `recover` | `:wrong_job` | Drop it and go on. Drop a message whose `to` this job doesn't have, too. |
| `receive` | `:steps_differ` | The workers saved different steps, so that checkpoint never completes. Recover, with no spare, to go back to the last good one. |
| `receive` | `:layouts_differ` | The sender's groups have other members, or have them in another order, so no checkpoint completes. Recover, and planning names the worker. |
| `receive` | `:states_differ` | A process restarted by `Worker.new`, and saved other bytes. Start it as a spare. |
| `recover` | `:bad_plan` | The plan is for another process of this worker. A replaced process can be stopped. If it's the spare that refuses, the others may resume without it, so recover again at once. |
| `Plan.new` | `:bad_reports` | It needs just one report from each worker, all of one epoch. |
| `Plan.new` | `:wrong_job(worker)` | Drop that worker's reports, and halt it again with the same epoch to get its own. Never restart a survivor for this, which would lose its share. Only a spare that has the wrong id has to be started again. |
| `Plan.new` | `:wrong_layout(worker)` | If the launcher's layout is right, start that worker as a spare with it. |
| `Plan.new` | `:lost` | More was lost than parity can rebuild, unless a process restarted by `Worker.new`. In that case, start it as a spare and plan again. |

A process that restarts by `Worker.new` has lost its share, and planning doesn't know that. During
the first checkpoint, its report may have everyone start from the beginning. After several such
restarts in one group, a rebuild may fail with `:states_differ`, and the job has to be started
again.

### What can slip by
A CRC-32C always catches one flipped bit or a missing end, and misses other damage about once in
4 billion times. Layouts and states are compared by 64-bit hashes, which miss a difference about
once in 2^64 times. Nothing defends against a forged message, or damage in a worker's own memory.

## What's proved
The proofs are about calls that return. Indexes and sums that aren't proved are checked as they run,
and a worker number or a message index that's out of range panics.

### A whole job
proved.stet runs the real `Worker` and `Plan` code, for any layout, states and buffers. Messages may
be reordered, repeated or lost, and at any point any worker may try again, any workers may die and
any machine may be shared out.
- Every worker that resumes does so from the plan's step, with exactly the bytes that it last saved
  for that step. That step is never older than one that any worker was told is complete.
- A worker gives up its completed checkpoint only once every worker holds a complete share of the
  next.
- If one machine dies while no recovery is under way, a plan is made, and no worker refuses it. The
  same goes for any deaths that leave no group with two members to rebuild.
- Another job's message or plan, a message with another layout's hash, and an earlier recovery's
  orders change nothing. Nor does the plan change a process that has been replaced.

That proof doesn't run a `Cluster`, or show that a checkpoint or a recovery ever finishes. It
assumes four things.
1. Every worker has the same layout, and a process only starts again as a spare.
2. The launcher gives each recovery and spare a new epoch, and plans with the newest processes'
   reports.
3. Everyone halts at one moment, though each takes the plan and resumes in its own time.
4. Messages, reports and plans arrive as they were sent, or not at all.

### The parts
- Every worker is in exactly one group, under the machine that you named. No group has two workers
  from the same machine, or only one member, even after moves.
- `share_out` moves just the dead machine's workers, to the machines that its section says, and
  fails exactly when that says. No move changes the groups or the layout's hash.
- A plan picks the newest checkpoint that every survivor reports holding, and picks none if a group
  has lost two members. No plan is made if a report shows another layout than the planner's.
- The checksum gives back the bytes that it has guarded, and refuses them if any one byte changes.
- A message, a plan or a report gives `:wrong_job` exactly when it has another job's id, whatever
  else is wrong with it. Otherwise a message gives `:layouts_differ` exactly when it has another
  layout's hash.
- A worker never awaits more slices of its share than it has buffers, or one that's larger than a
  buffer. A try sends at most one message for each buffer, asks for no slice that isn't awaited, and
  changes no share. It changes nothing at all on a worker that isn't waiting.
- `awaited()` gives the right case of its table. `unheard_from()` lists, in rising order, exactly
  the workers that a waiting worker 0 hasn't counted, and is otherwise empty.
- A `Cluster` has the groups that you asked for, and every worker has your buffers, even on a spare.
  Its `save` and `resume` succeed exactly when that worker is alive and ready, and pass on the right
  bytes. Its `try_again` fails exactly when that worker is dead.
- A `Cluster`'s `kill` wipes exactly that machine's workers. Neither `kill` nor `recover` takes a
  message off the network, and `deliver` and `lose` take just one and keep the rest in order.
- Going by its lists of dead machines and spares, a `Cluster`'s `recover` fails with `:no_spare`
  only if it has too few, and then always unless it's told to share. Otherwise it moves just the
  dead machines' workers, and only returns a step if every worker has begun to recover that one.

## What's only tested
- Checkpoints and recoveries finish, with no message refused and no panic, and one try by each
  waiting worker makes up for any loss. Tests kill each machine and lose each message of a small job
  in turn, and draw jobs that lose, repeat and reorder messages.
- What's proved of a whole job still holds when workers halt one by one, and when everything travels
  as bytes. Messages, reports and plans go through the checksum, and damaged ones change nothing.
- Nobody gets wrong bytes when some processes have another layout, or restart by `Worker.new`. A
  checkpoint completes exactly when the workers' groups are the same.
- Recoveries finish just as they would have when orders come late, or replaced workers run on.
- A try costs at most a trip around the group for each buffer, or two messages if the worker's share
  is complete. Repeats never make a worker send more, and tries don't pile up at a slow worker.
- With no loss and no try, one message is in flight for each slice that's awaited. A worker holds as
  much memory as this page says, and the number of bytes that it lacks is right and only falls.
- Time doesn't grow with the square of the buffers' count, in four orders of arrival.
- A layout is refused only if it has no workers or one machine has over half of them, and its groups
  reach `group_size`. `share_out` names the right worker or machine when it fails, and returns its
  numbers in rising order.
- A `Cluster` passes the right messages and reports between its workers, and keeps its lists of dead
  machines and spares right. It uses the right spare for each machine, and shares out whenever it
  can, in the order that the machines died and among all the running ones.
