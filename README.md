# neighbors
Keeps a running simulation's checkpoints in its workers' memory, so that none has to go to disk.

Workers from different machines form groups, and each keeps XOR parity for the rest of its group.
The previous checkpoint stays until every group has finished the new one. If a machine dies, even
halfway through a checkpoint, its workers are rebuilt on a spare, or on the other machines, and
everyone resumes from one step.

Add the package with `stet add PATH/TO/THIS/FOLDER local/neighbors`.

```stet
import local/neighbors { Cluster }

fn main() {
  // Each entry is a worker, and names the machine that it runs on.
  var cluster = Cluster.new(["ash", "ash", "birch", "birch", "cedar", "cedar"])
  cluster.add_spare("dogwood")

  for id in 0..6 { cluster.save(id, 100, concat(["worker {id} at step 100"])) }
  cluster.run()  // Delivers the messages, which completes the checkpoint.

  for id in 0..6 { cluster.save(id, 200, concat(["worker {id} at step 200"])) }
  cluster.deliver()  // Delivers only one of them.
  cluster.kill("birch")

  _ = cluster.recover()
  cluster.run()
  for id in 0..6 {
    match cluster.resume(id) {
      some(saved) => Console.print("{saved.step}: {saved.state.utf8_lossy()}")  // All are at 100.
      none => Console.print("no checkpoint was completed, so start from the beginning")
    }
  }
}
```

demo/main.stet is a small flow simulation that loses a machine. To see it, run
`stet build demo/main.stet -o tmp/demo && tmp/demo`.

`cluster.lose(index)` loses one message in flight. A cluster never tries again by itself, so `run`
may then return with workers still waiting. Call `cluster.try_again(id)` for each, and `run` again.

With too few spares, `cluster.recover()` fails with `:no_spare`. `cluster.recover(share_out: true)`
uses the spares that there are, and then shares out each dead machine that's left among all the
running ones. If a worker can't be placed, it fails with `:no_spare` too, and changes nothing. See
"Sharing out a dead machine".

## On your own network
A `Cluster` simulates the workers, the network and the launcher in one process. For real machines,
give each process a `Worker`, which does no input or output of its own.

1. Your launcher picks a whole number, `job_id`. **Each start of a job needs a new one,** even of
   the same job on the same machines. Every process makes the same `Layout.new(machines)`, and its
   own `Worker.new(layout, id, job: job_id)`.
2. To make a checkpoint, every worker calls `save(step, state)` with the same step, and can go on
   computing. It can save again once its `status` is back to `:idle`.
3. After each call, send all that `next_message()` returns to the worker `message.to`, even if that's
   the sender. Pass each message that arrives to `receive`.
4. A worker is *waiting* while it's `:saving` or `:recovering`. If it has been waiting for longer
   than a message takes to go around its group, and `awaited()` hasn't changed in that time, call
   `try_again()`, send its messages as in 3, and start that wait over. The clock is yours. To tell
   a lost message from a worker that hasn't saved, see "When a worker keeps waiting".
5. When a machine dies, call `layout.replace(dead, spare)`, or else `layout.share_out(dead, among)`,
   where `among` lists running machines and no dead one. Make the same call wherever messages are
   routed. **Raise `epoch`,** which begins at 0. For each worker that moved, start a
   `Worker.spare(layout, id, epoch, job: job_id)` on `layout.machine_of(id)`.

   **A process that starts later** makes its layout from the machines and group size that the job
   *began* with, since the groups depend on the names. It then repeats every `replace` and
   `share_out` that has succeeded, in the same order and with the same lists. A plan doesn't compare
   machines, so nothing tells you if a process left one out.
6. Call `halt(epoch)` on every worker, spares included. Each recovery needs a higher epoch than the
   last, even if it starts no spare. Make `Plan.new(layout, reports, job: job_id)` from what they
   return, and pass it to each one's `recover`. Then 3 and 4 apply, as they do to a checkpoint.
7. When a worker's `status` is `:resumable`, `resume()` returns the step and state to go on from.

If another machine dies meanwhile, go back to 5. Noticing a death is your launcher's job, and so is
sending a report or a plan again. **The launcher has to keep the last epoch and every move,** even
if it's restarted itself, since nothing here does. tests/own_network.tests and
tests/lossy_network.tests go through all of this.

`bytes.encode` and `bytes.try_decode` carry messages, reports and plans, each with a CRC-32C.
`try_decode` returns none for one that was damaged, so drop it. Messages between live workers may be
reordered, repeated, damaged or lost, and a try makes up for any that don't arrive intact.

One flipped bit, or a missing end, is always caught. Other accidental damage slips by about once in
4 billion times. Workers still trust each other, so this is no defense against someone who forges a
message, or against damage in a worker's own memory. Builds whose `Worker.spare` takes no epoch
can't share a job with this one, which refuses their messages, reports and plans.

## When something doesn't belong
**Late orders.** Once a worker is in a later recovery, an earlier one's halt or plan changes
nothing, and fails with `:wrong_epoch` or `:not_now`, so drop it. A new spare only knows that by the
epoch that you gave it. So **raise the epoch each time that you start a worker as a spare,** even if
the last spare never halted. Spares for different workers may share one. Two processes of one worker
that were given the same epoch can't be told apart.

**A machine that was only thought dead.** Its old workers may still get the halt, but they refuse
that plan and every later one with `:bad_plan`, and can be stopped. Send a worker's messages to its
newest process, and **plan with that one's report.** A report's `first_epoch` is the epoch that its
spare was started with, or 0 for a worker that began with the job. `Plan.new` fails with
`:bad_reports` if it's given both reports, but can't tell if it's given just the old one. Then it's
the spare that refuses the plan, and the others may resume without it, so go back to 6 at once.

**A process that starts again should start as a spare,** by 5 and 6. A machine that has rebooted can
do that under its own name, with no move, though it still needs a new epoch. A `Cluster` has no
such call. If a process starts again by `Worker.new` instead, nobody gets wrong bytes, but its share
is gone and planning doesn't know that.
- If it saves other bytes for a checkpoint that's under way, `receive` fails with `:states_differ`.
  No try helps, so start it as a spare.
- A plan that's made with its report may have everyone start from the beginning, if no other
  survivor has heard that the first checkpoint is complete. Otherwise it may fail with `:lost`, and
  then you can start that process as a spare, and plan again.
- After several such restarts in one group, a checkpoint can complete whose shares disagree. Its
  rebuild then fails with `:states_differ`, and the job has to be started again.

**Another layout.** `receive` fails with `:layouts_differ` if the sender's layout has other groups,
or has a group's members in another order, and then no checkpoint completes. What a layout calls the
machines only matters if it changes those. Go to 6, where `Plan.new` fails with
`:wrong_layout(worker)`. If the launcher's own layout is right, start that worker as a spare with
it.

Layouts and states are compared by 64-bit hashes, so a difference slips by about once in 2^64 times.

**Another job.** `receive` and `recover` fail with `:wrong_job` for another job's message or plan,
and change nothing, so drop it and go on. A message from another job, or another layout, may have a
`to` that this job doesn't have. A job's id is optional, but programs that give none all count as
one job, so nothing keeps their messages apart. `halt` takes no id, so your own order to halt has to
say which job it's for.

`Plan.new` fails with `:wrong_job(worker)` for another job's report. Drop that report and plan
again. If you have two for that worker, drop both, since halting it again with the same epoch gives
its own once more. **Never restart a survivor for a stray report,** which would throw away its
share. Only a spare that you gave the wrong id has to be started again.

## Sharing out a dead machine
`layout.share_out(dead, among)` moves a dead machine's workers to the listed machines, and returns
their numbers. They go in rising order, each to the machine that has the fewest workers by then, or
on a tie to the name that sorts first. A listed machine may have no workers yet, and the list's
order and repeats don't matter. Nobody else moves, and the groups stay as they were. A layout
doesn't know which machines have died, so if several have, leave them all out of the list.

**A worker never moves to a machine that has a member of its group,** since that machine's death
would then lose the checkpoint. So a job whose groups span every machine needs a spare. With the
default `group_size`, that's any job on 8 equally loaded machines or fewer, and it can be 15
machines with one worker each. To share out such a job, start it with a smaller `group_size`, which
costs more parity.

| It fails with | When |
|-|-|
| `:unknown_machine(dead)` | The dead machine has no workers. |
| `:dead_in_list(dead)` | It's in the list. |
| `:no_place(worker)` | The list is empty, or every listed machine has a member of that worker's group. |

The error is the first of those that applies, and nobody has moved. tests/sharing_out.tests goes
through a recovery in a `Cluster`, and one on a program's own network.

## When a worker keeps waiting
Once everyone has saved the same step or taken the plan, one try by each waiting worker finishes the
checkpoint or recovery, unless more is lost. A try asks only for what hasn't arrived, and does
nothing on a worker that isn't waiting. Trying too soon only costs messages: at most one trip around
the group for each of the worker's buffers, or two messages if its share is complete.

| `awaited()` | What it means |
|-|-|
| `:nothing` | The worker isn't waiting. |
| `:group(none)` | Its share is incomplete, and it hasn't learned its group's sizes. |
| `:group(some(count))` | It lacks that many bytes: parity, and on a spare its state too. The number only falls, so if it's falling, the worker is slow and not stuck. |
| `:everyone_else` | Its share is complete, and it hasn't heard that all the others are. |

While worker 0 is waiting, its `unheard_from()` lists the workers that it hasn't heard to have
finished, itself included, in rising order. Ask each of those what it awaits, and ask worker 0 too.
- **One that awaits `:nothing` hasn't saved,** or hasn't taken the plan. No try helps until it does,
  and meanwhile the rest of its group may await `:group(none)`. The exception is a worker 0 that has
  already ended the checkpoint or recovery that another still waits for. That one missed the word,
  and its own try mends that.
- **If they're all waiting and no answer changes, a message was lost,** so have them try again.
- **No try helps if a machine has died,** or if `receive` is failing with `:steps_differ`,
  `:states_differ` or `:layouts_differ`. They all take a recovery.

## Memory and speed
In a group of n, a worker's parity is 1/(n - 1) of the largest state among its neighbors. Groups
have at least `group_size` members (8 by default) where the machines allow it. While a checkpoint is
being made, a worker holds the old one too. Its parity travels in the `Buffers` that you choose, by
default two of 64 KiB. Each worker and each spare may have its own size and count, and it passes on
its neighbors' parcels whatever their size.

`save` hashes the state before it returns, which takes about 55 ms for each GiB. The hashes add
about 22 bytes to a parcel, and a plan grows by a few bytes for each worker that's on a spare.

bench/main.stet times a cluster on one core, with no real network, and bench/as_bytes.stet does the
same with every message encoded and decoded. The checksum is only worked out then, and adds about
50 ms for each GiB that's sent, in all.

| Milliseconds | All the saves | Then the messages | Or those as bytes |
|-|-|-|-|
| A checkpoint of 1,600 workers and 1.6 GiB | 90 | 190 | 400 |
| Rebuilding 16 of those workers | | 7 | 19 |
| A checkpoint of 64 workers and 4 GiB | 200 | 250 to 600 | 620 to 1,100 |
| A checkpoint of 16,000 workers and 62 MiB | 10 | 80 | 170 |

No message costs a search through all the buffers, so their count may be as large as you like.
bench/many_buffers.stet gives two workers a million buffers of 1,400 bytes each. With states of
256 MiB, a checkpoint took 0.3 s and a rebuild 0.5 s, and twice the bytes took twice as long. In a
shuffled order they took 1.5 and 1.9 s, and eight times the bytes took about 11 times as long.

bench/lossy.stet loses one message in a thousand, and has every worker try again whenever the
network goes quiet. With 64 workers and 4 GiB, a checkpoint lost about 100 messages, and took two or
three rounds of tries.

bench/share_out.stet times a recovery that shares out a machine's 16 workers, in groups of 4. That
took about 20 ms with 1,600 workers and 1.6 GiB, and 15 ms with 16,000 small ones. Each worker that
moves looks at every listed machine, so placing 8,000 workers among 8,000 machines took 1.7 s.

## What's proved
**A whole job.** proved.stet runs the real `Worker` and `Plan` code, for any layout and states, and
any buffers on each worker. Messages may be reordered, repeated or lost, any worker may try again at
any moment, and any workers may die at any point, any number of times, even during a recovery. Any
machine may be shared out at any point too. These hold, within the limits that follow them:
- Every worker that resumes does so from the plan's step, with exactly the bytes that it saved for
  that step, however much was lost. Bytes that were rolled back never come back.
- That step is never older than one that any worker, even a dead one, was told is complete.
- A worker gives up its completed checkpoint only once every worker, in every group, holds a
  complete share of the next.
- If one machine dies while no recovery is under way, a plan is made, and no worker refuses it. The
  same goes for any deaths that leave no group with two members to rebuild.
- A message or a plan with another job's id may reach any worker at any point, and changes nothing.
  The same goes for a message with another layout's hash.
- An earlier recovery's halt and plan may reach any worker at any point, even a spare that has just
  started, and change nothing.
- A process that has been replaced refuses the plan, whatever it has done since, and is unchanged.

That proof doesn't show that a checkpoint or a recovery ever finishes, and it doesn't run a
`Cluster`. It also assumes four things.
- Every worker has the same layout, and a process only starts again as a spare. That nobody gets
  wrong bytes otherwise is only tested.
- The launcher gives each spare a new epoch, and plans with the newest processes' reports.
- Everyone halts at one moment, though each takes the plan and resumes in its own time.
- Messages, reports and plans arrive as they were sent, or not at all, which is the checksum's job.

**The parts.**
- Every worker is in exactly one group, under the machine that you named. No group has two workers
  from the same machine, or only one member, even after spares take over or workers are shared out.
- `share_out` moves all the dead machine's workers and no others, each to the listed machine that it
  prefers, and returns just those. Everyone keeps their group and their place in it. It fails
  exactly when the table in "Sharing out a dead machine" says, with that error, and then changes
  nothing. Which worker or machine the error names, and the order of the numbers that it returns,
  are only tested.
- A plan picks the newest checkpoint that every survivor reports holding. No checkpoint is picked if
  a group has lost two members. No plan is made if a worker reports a place in its group, a next
  neighbor, a number of workers or a layout's hash that differs from the planner's.
- The checksum accepts bytes that it has guarded, and gives them back as they were. It refuses them
  if any one byte has changed. That messages, reports and plans go through it is only tested.
- A worker fails with `:wrong_job` exactly when a message or a plan has another id than it was
  started with, and all its own messages and reports have its id. Planning fails with `:wrong_job`
  exactly when a report has another id than the planner's, and names such a report's worker.
- `receive` fails with `:layouts_differ` exactly when a message of its job has another layout's
  hash than the worker's. No move changes that hash.
- A worker never awaits more slices than it has buffers, or a slice that's larger than a buffer.
- A try changes no share, and nothing at all on a worker that isn't waiting. It sends at most one
  message for each buffer, and asks for no slice but those that the worker awaits.
- A worker awaits `:nothing` exactly when it isn't waiting, and otherwise `:group` exactly while its
  share is incomplete. On a waiting worker 0, `unheard_from()` lists exactly the workers that it
  hasn't counted as finished, in rising order. Otherwise it's empty.
- A `Cluster` has the groups that you asked for, and every worker has your buffers, even on a spare.
  `kill` wipes exactly that machine's workers. Neither `kill` nor `recover` takes a message off the
  network, and `deliver` and `lose` take just the one that you name and keep the rest in order.
- A `Cluster`'s `recover` never fails with `:no_spare` if there are enough spares. With too few it
  always does, unless it's told to share. That failure changes nothing. Otherwise each worker of a
  dead machine moves to a spare or a running machine, and no other worker moves. All this goes by
  the cluster's lists of dead machines and spares. That `kill` and `add_spare` keep those lists
  right is only tested.
- A `Cluster`'s `recover` only returns a step if every worker has begun to recover that one.
- A `Cluster`'s `save` succeeds exactly when that worker is alive and idle and the step is new, and
  hands it your bytes. Its `resume` succeeds exactly when that worker is `:resumable`, and returns
  that worker's checkpoint. Its `try_again` fails exactly when that worker is dead.

## What's only tested
- That checkpoints and recoveries finish once their messages arrive, with none refused and no panic.
  Tests kill each machine at every point of a job, kill spares in mid-rebuild, reorder and repeat
  messages, and give the workers unequal buffers.
- That one try by each waiting worker finishes a checkpoint or a recovery, whatever was lost. Tests
  lose each message of a small job in turn, and draw jobs that lose, repeat and reorder messages.
- What a try costs in all, that its repeats aren't passed on or answered, and that what a worker
  keeps doesn't grow with the tries.
- The number of bytes that a worker lacks, and that it only falls.
- That what's proved of a whole job still holds when workers halt one by one, and when messages,
  reports and plans travel as bytes.
- That a damaged message, report or plan is refused, and the job goes on as it would without it.
  Tests flip every bit and cut at every length in a small job, and draw other kinds of damage.
- That nobody gets wrong bytes when some workers, the spares or the launcher have another layout,
  and that a checkpoint completes exactly when the workers' groups are the same.
- That nobody gets wrong bytes when processes start again by `Worker.new`. Tests restart up to four
  at any points, while messages are lost, repeated and reordered.
- That recoveries finish just as they would have, when orders come late or replaced workers run on.
- That time doesn't grow with the square of the buffers' count, in four orders of arrival.
- That a `Cluster` passes the right messages and reports between its workers, and which spare takes
  over which machine.
- That a `Cluster` that's short of spares shares out whenever it can, in the order that the machines
  died, and among all the running ones.
- That with no loss and no try, there's one parcel in flight for each slice that's awaited, and
  repeats never make a worker send more to the others. How much memory a worker holds.
- That a layout is refused only if it has no workers or one machine has over half of them, and that
  its groups reach `group_size`.

## What's checked at run time
Indexes and sums that aren't proved are checked as they run, and the proofs are about calls that
return. A worker number or a message index that's out of range panics.
