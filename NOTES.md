# Notes

## Open questions
None.

## Rules that must always hold
1. No group ever contains two workers from the same machine, even after spares have taken over or workers have been shared out.
2. After one machine fails, at any point, every worker resumes from the same completed checkpoint.
3. Every worker gets back exactly the bytes that it saved, even one that has moved, and even if orders come late, a worker has another layout or a process restarts.
4. Nothing is discarded before its replacement is complete, in every group.
5. Once any worker has been told that a checkpoint is complete, nobody resumes from an older one.
6. If more is lost than parity can rebuild, I'm told so, and never given wrong bytes.
7. Parity travels in a few small buffers, however large the states are. The network's repeats are never multiplied, and nor are repeats of a try.
8. A damaged message, report or plan, or one from another job, is refused when it arrives (another job's report, when a plan is made from it), and never changes what a worker holds, sends or resumes with.
9. So long as every message also arrives intact, checkpoints and recoveries finish just as they would without the bad ones.
10. If no machine dies, and everyone has saved the same step or taken the plan, then whatever was lost, one try by each waiting worker finishes the checkpoint or recovery, so long as nothing more is lost.
11. No loss or try, at any moment, gives anyone wrong bytes, or lets a checkpoint go before its replacement is complete.
12. A try never starts over, and never asks for bytes that have arrived. It costs at most one trip around the group for each of that worker's buffers, and a message or two more.
13. What a worker keeps doesn't grow with the number of tries, even if it's slow to save or to take the plan.
14. Sharing out that fails moves nobody, and uses up no spare.
15. One death never loses a completed checkpoint, even if the machine was only thought dead, and an earlier recovery's orders never change a later one's outcome.
16. Nobody resumes until every spare is rebuilt.
17. Time grows about in proportion to the bytes, whatever the count of buffers or the order of arrival.

## Other rules
- If a machine dies before any checkpoint was completed, every worker is told to start from the beginning.
- A spare is a whole idle machine, which takes over all the workers of one dead machine. The groups stay as they were.
- When a dead machine is shared out, names sort by their bytes, so "node10" comes before "node2", and "Z" before "a".
- If several workers can't be placed, `:no_place` names the lowest.
- A checkpoint that every survivor has finished counts as completed, even if the dead machine may not have finished it.
- Each worker, and each spare, may have buffers of its own size and count. They only limit what it asks for, and it passes on a neighbor's parcel of any size.
- Machine names are compared exactly, so "Node1" and "node1" are two machines.
- A state may be empty, and may change size from one checkpoint to the next.
- A saved step has to be later than the last completed one. After a recovery, the steps that were rolled back can be saved again.
- If workers save different steps for one checkpoint, it never completes, however often they try, and `receive` fails with `:steps_differ`. A recovery with no dead machine goes back to the last good one.
- If a group loses a second member before the first is rebuilt, planning fails with `:lost` and the workers stay halted, unless a survivor never finished the first checkpoint, in which case everyone starts from the beginning. Several deaths that cost each group at most one member are survived.
- Two layouts are the same if each group has the same workers in the same order, whichever group comes first. If a worker's isn't the planner's, planning fails with `:wrong_layout` and names that worker. Nothing is lost: start it again as a spare with the right layout, and halt everyone with a higher epoch.
- If a process restarts with other bytes after its first share was complete, the others may still complete that checkpoint. It then has the bytes that the first process saved.
- A spare's epoch has to be at least 1, and `Worker.spare` panics on 0.
- Of two copies of a message, the one that reaches a worker first counts. If a try's copy overtakes an older one and is then lost, it takes another try.
- Worker 0 has heard from a worker once it has counted that worker's word that it finished. A word that came before worker 0 saved, or took the plan, is counted when worker 0 has sent it on to itself.
- A job's id may be any Int. A job that's given none is a different job from every one that has an id, even 0. A cluster has none, since nothing else can reach its network.
- The job is checked first: another job's message, plan or report gives `:wrong_job`, whatever else is wrong with it. A message's layout is checked next. If several reports are from another job, planning names the first one's worker.
- A cluster uses its spares in the order that they were added, and the machine that died first gets the first. A spare's workers have the cluster's buffers. With too few, `recover` fails with `:no_spare` and changes nothing, so it can be called again after `add_spare`.
- A cluster that's told to share uses its spares in that same order, even if another order would let the rest be shared out. It then shares out each dead machine that's left, in the order that they died, among all the running machines, those spares included.
- A recovery that fails with `:lost` has already moved the workers, whether to spares or by sharing them out.
- A cluster's messages in flight are numbered from the oldest, and delivering or losing one keeps the rest in order. A death or a recovery removes none of them, and one that's delivered to a dead worker is lost.
