# Reviews

## 2027-01-09, at a45d73f
Two bugs, each of which resumes a worker with wrong bytes and no error. Both are on a program's own
network. I found none in `Cluster`, or in `share_out` itself.

### Bugs
In both, the job's id is 7, the group size is the default, and the messages travel as bytes.

**1. A new spare that gets a late repeat of the last recovery's halt and plan gives wrong bytes.**
1. Workers 0, 1 and 2, on ash, birch and cedar, complete step 100 with "AAAA", "BBBB" and "CCCC".
2. Birch dies, and worker 1's spare starts on dogwood. All three `halt(1)` and take the plan.
3. Before any message is delivered, cedar dies, and worker 2's spare starts on elm.
4. The launcher's earlier orders to worker 2 arrive again, and reach that spare: `halt(1)`, and
   then `recover` with the same plan. All the messages are delivered.
5. All three `halt(2)`, and the launcher makes the next plan.

- *Right answer:* that plan fails with `:lost`, as it does if step 4's orders don't arrive. The
  group lost a second member before the first was rebuilt, and rule 6 of NOTES.md says "I'm told so,
  and never given wrong bytes". The launcher followed README.md, which has it send a plan again, and
  a survivor is safe from such repeats.
- *What happened:* nothing failed. The plan gave step 100, and workers 1 and 2 both resumed with the
  bytes 01 01 41 41, in hex.

The same repeats can also make one death lose a checkpoint. Birch dies before any is complete, so
the plan of epoch 1 is to start from the beginning. Step 100 then completes, cedar dies, and its
spare gets that halt and plan late. The next plan should give step 100, but failed with `:lost`.

**2. A worker that was started with another layout completes checkpoints that give wrong bytes.**
1. The job's layout is `Layout.new(["ash", "birch"])`. Worker 0's process knows its own machine by
   another name, and so makes `Layout.new(["localhost", "birch"])`.
2. The workers save "AAAA" and "BBBB" at step 100. No message is refused, and both give 100 as
   their `completed_step()`.
3. Ash dies. Its spare starts with the job's layout, and the recovery goes as README.md says.

- *Right answer:* an error, or else "AAAA". The caller has broken README.md's step 1, but NOTES.md
  says that a worker with another layout makes planning fail with `:wrong_layout`, and that nothing
  is lost. Rule 3 says that every worker gets back exactly the bytes that it saved.
- *What happened:* nothing failed, and worker 0 resumed from step 100 with an empty state.

If birch dies instead, planning fails with `:wrong_layout(0)`. Starting that worker again, as
NOTES.md advises, then gives `:lost`. Larger jobs are hit too: with the last ticket's eight workers
in groups of 2, and ash calling itself localhost, workers 0 and 1 both resumed with empty states.
I renamed one machine in one machine's layout in 13,632 ways, and 210 of them gave wrong bytes.

### For the owner to decide
- **Is a warning enough for a process that leaves out a `share_out`?** It can cost the checkpoint.
  With the last ticket's eight workers, birch is shared out among ash and cedar. A launcher that
  starts later leaves that out, and shares out dogwood among the same two. Both recoveries work, but
  workers 2 and 6, who are one group, are now both on ash. Ash's death then gives `:lost`.
- **Should a layout refuse a machine that it has already shared out?** After that same birch, sharing
  out dogwood among ash, birch and cedar puts both workers on the dead birch, since it's the
  emptiest. README.md warns of this, and the ticket lets a listed machine have no workers.
- **Should a job id be required?** With none, an earlier start's messages still reach the new one,
  and worker 1 resumed with the earlier start's state. You chose this, and README.md warns of it.
- **More jobs can't be shared out than README.md and NOTES.md suggest.** They name 8 equally loaded
  machines or fewer. With the default group size, `recover(share_out: true)` also fails with
  `:no_spare` on up to 15 machines with one worker each, up to 11 with two, and 9 with four or
  seven. This bears on NOTES.md's open question.

### What else I tried, and found right
- About 22,000 drawn jobs on a program's own network, with up to ten deaths each, shared out where
  that was possible. They had odd machine names, empty states, unequal buffers, the lowest and
  nearly the highest steps, workers that halt one by one, and lost, repeated and reordered messages.
  None gave wrong bytes or a wrong step, got stuck, or was lost to one death.
- A state of 4.4 GB, a parcel of 300 MB, the buffers' size and count at 2^50, and groups of 300.
  With 128,000 workers, sharing out 40 machines at once took under a second.
- Decoding a message, a report and a plan as each of the others. All were refused.
- Two deaths and one spare, in both orders, on small layouts. The order never decided whether the
  checkpoint was recovered.

## 2027-01-09, a second review, at ae73e8c
One new bug, which costs time and no data. I found no new way to get wrong bytes while following
README.md. The code hasn't changed since the review above, so its two bugs still stand, and are worse.

### Bug
**With many small buffers, a checkpoint or a rebuild takes minutes where a second would do.**
1. Make `Cluster.new(["n0", "n1"], 2, Buffers { size: 1400, count: 1_000_000 })`. That's a caller who
   wants each parcel to fit a packet, and no limit on how many are on their way.
2. Each worker saves 512 MiB at step 1. Call `run`.
3. Add a spare, kill n0, and call `recover` and `run`.

- *Right answer:* a second or two for each `run`, as with `count: 2`, since the messages are the same
  in number and size. SPEC.md has few buffers in mind, but README.md lets each worker choose any
  count, and cluster.tests has "the largest buffers cost no more than the states need".
- *What happened:* the bytes were right, but the rebuild took about two minutes, in each of two runs.
  Half the state took under a quarter of the time.

| `count` | Checkpoint | Rebuild |
|-|-|-|
| 2 | 0.4 to 1.5 s | 0.3 s |
| 4,096 | 2 s | 2 s |
| 65,536 | 19 s | 16 s |
| 1,000,000 | 65 s | 115 to 142 s |

### For the owner to decide
README.md's steps don't allow the first three, but a real launcher could do them. The job's id is 7.
Unless it says otherwise, workers 0, 1 and 2 are on ash, birch and cedar, and save "AAAA", "BBBB" and
"CCCC" at step 100.
- **Should a worker that restarts by itself be noticed? It can give its neighbors wrong bytes.** All
  three save, and the oldest 15 messages are delivered. Worker 1's process is started again as it was
  the first time, by `Worker.new`, with no recovery, and now saves "bbbb" at step 100. With tries, the
  checkpoint completes, and nothing is refused. If ash then dies, worker 0 is rebuilt as "AAaa", and
  if cedar does, worker 2 as "ccCC". README.md asks for a new id for each start of a job, but says
  nothing of one process that starts again. After step 100 is complete, the same restart makes a plan
  fail with `:lost`, though starting it as a spare then recovers everything.
- **What if a machine was only thought to be dead?** Step 100 completes, and dogwood replaces birch.
  The old worker 1 is still running, and also gets `halt(1)` and the plan, as it would from a
  broadcast. Workers 0 and 2 become `:resumable` before the spare is rebuilt. The spare fails with
  `:bad_message`, and stays `:recovering` however often it tries. Another recovery mends that, but if
  cedar dies first, the plan fails with `:lost`.
- **Should a launcher be able to learn the last epoch?** No worker, report or plan shows it, so one
  that starts again may use it twice. With the last ticket's eight workers, worker 2 is replaced, and
  all `halt(1)`. Only worker 7, which saved 300,000 bytes, takes the plan, and then it dies. Its spare
  starts, and all `halt(1)` again. Nobody refuses that, and the spare is left stuck as above.
- **Should `:wrong_job(worker)` advise starting that worker again?** A late report from job 6's worker
  2, among the right ones after birch's death, gives "worker 2 was started for another job". This
  job's worker 2 is a healthy survivor, and starting it as a spare gives `:lost`. README.md says
  "Nothing is lost: start that spare again", and doesn't mention a stray report. A report doesn't show
  its job, so it's only refused by `Plan.new`, and not "when it arrives" as rule 8 of NOTES.md has it.
- **Should a machine that has rebooted be allowed as its own spare?** After birch dies,
  `add_spare("birch")` fails with `:already_added`, and `replace("birch", "birch")` with
  `:spare_in_use`. These three can't be shared out either, so birch has to come back by another name.

### What else I tried, and found right
- Every order of events in eight tiny jobs, 9.5 million states in all, with workers that halt one by
  one, which the proof leaves out. They had two to four workers, and up to two checkpoints, three
  deaths and two tries. Any message could be lost or repeated, except to a spare from before it
  started, and the last recovery's orders could reach a survivor late. Nothing gave wrong bytes, an old
  step or a needless `:lost`, and from every state one try each finished the round. When late orders
  could reach a spare too, the search found the needless `:lost` of bug 1 above. Two larger searches
  ran out of time, with nothing found.
- 70,000 drawn `Cluster`s against a model of its dead machines, spares and placements, with 34,000
  recoveries that shared out. They had uneven machines, spares that die, names that come back, workers
  that save different steps, and recoveries with nobody dead.
- Real builds from before the checksum and from before `try_again`, each reading the others' bytes.
  They accept and refuse just what README.md says.
- Messages sent in batches, inside a caller's own type, with each byte changed in every way and cut at
  every length. None was read as something else.
- One parcel of 2.2 GB as bytes, a group of 1,000, and the memory that a checkpoint and a rebuild take.
- `stet release` of the package, and of README.md's example in a project that adds it.
