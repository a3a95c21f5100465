# Reviews

## 2027-01-09, at a45d73f
Two bugs, each of which resumes a worker with wrong bytes and no error. Both are on a program's own
network. I found none in `Cluster`, or in `share_out` itself.

### Bugs
In both, the job's id is 7, the group size is the default, and the messages travel as bytes.

**1. A new spare that gets a late repeat of the last recovery's halt and plan gives wrong bytes.**
1. Workers 0, 1 and 2, on ash, birch and cedar, complete step 100 with "AAAA", "BBBB" and "CCCC".
2. Birch dies, and worker 1's spare starts on dogwood. All three `halt(1)` and take the plan.
3. Before any message is delivered, cedar dies, and worker 2's spare starts on elm.
4. The launcher's earlier orders to worker 2 arrive again, and reach that spare: `halt(1)`, and
   then `recover` with the same plan. All the messages are delivered.
5. All three `halt(2)`, and the launcher makes the next plan.

- *Right answer:* that plan fails with `:lost`, as it does if step 4's orders don't arrive. The
  group lost a second member before the first was rebuilt, and rule 6 of NOTES.md says "I'm told so,
  and never given wrong bytes". The launcher followed README.md, which has it send a plan again, and
  a survivor is safe from such repeats.
- *What happened:* nothing failed. The plan gave step 100, and workers 1 and 2 both resumed with the
  bytes 01 01 41 41, in hex.

The same repeats can also make one death lose a checkpoint. Birch dies before any is complete, so
the plan of epoch 1 is to start from the beginning. Step 100 then completes, cedar dies, and its
spare gets that halt and plan late. The next plan should give step 100, but failed with `:lost`.

**2. A worker that was started with another layout completes checkpoints that give wrong bytes.**
1. The job's layout is `Layout.new(["ash", "birch"])`. Worker 0's process knows its own machine by
   another name, and so makes `Layout.new(["localhost", "birch"])`.
2. The workers save "AAAA" and "BBBB" at step 100. No message is refused, and both give 100 as
   their `completed_step()`.
3. Ash dies. Its spare starts with the job's layout, and the recovery goes as README.md says.

- *Right answer:* an error, or else "AAAA". The caller has broken README.md's step 1, but NOTES.md
  says that a worker with another layout makes planning fail with `:wrong_layout`, and that nothing
  is lost. Rule 3 says that every worker gets back exactly the bytes that it saved.
- *What happened:* nothing failed, and worker 0 resumed from step 100 with an empty state.

If birch dies instead, planning fails with `:wrong_layout(0)`. Starting that worker again, as
NOTES.md advises, then gives `:lost`. Larger jobs are hit too: with the last ticket's eight workers
in groups of 2, and ash calling itself localhost, workers 0 and 1 both resumed with empty states.
I renamed one machine in one machine's layout in 13,632 ways, and 210 of them gave wrong bytes.

### For the owner to decide
- **Is a warning enough for a process that leaves out a `share_out`?** It can cost the checkpoint.
  With the last ticket's eight workers, birch is shared out among ash and cedar. A launcher that
  starts later leaves that out, and shares out dogwood among the same two. Both recoveries work, but
  workers 2 and 6, who are one group, are now both on ash. Ash's death then gives `:lost`.
- **Should a layout refuse a machine that it has already shared out?** After that same birch, sharing
  out dogwood among ash, birch and cedar puts both workers on the dead birch, since it's the
  emptiest. README.md warns of this, and the ticket lets a listed machine have no workers.
- **Should a job id be required?** With none, an earlier start's messages still reach the new one,
  and worker 1 resumed with the earlier start's state. You chose this, and README.md warns of it.
- **More jobs can't be shared out than README.md and NOTES.md suggest.** They name 8 equally loaded
  machines or fewer. With the default group size, `recover(share_out: true)` also fails with
  `:no_spare` on up to 15 machines with one worker each, up to 11 with two, and 9 with four or
  seven. This bears on NOTES.md's open question.

### What else I tried, and found right
- About 22,000 drawn jobs on a program's own network, with up to ten deaths each, shared out where
  that was possible. They had odd machine names, empty states, unequal buffers, the lowest and
  nearly the highest steps, workers that halt one by one, and lost, repeated and reordered messages.
  None gave wrong bytes or a wrong step, got stuck, or was lost to one death.
- A state of 4.4 GB, a parcel of 300 MB, the buffers' size and count at 2^50, and groups of 300.
  With 128,000 workers, sharing out 40 machines at once took under a second.
- Decoding a message, a report and a plan as each of the others. All were refused.
- Two deaths and one spare, in both orders, on small layouts. The order never decided whether the
  checkpoint was recovered.
