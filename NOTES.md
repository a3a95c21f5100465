# Notes

## Open questions
None.

## Rules that must always hold
1. No group ever contains two workers from the same machine, even after spares have taken over or workers have been shared out.
2. After one machine fails, at any point, every worker resumes from the same completed checkpoint. That's never older than one that any worker has been told is complete.
3. Nobody is ever given wrong bytes. Every worker gets back exactly the bytes that it saved, even one that has moved, whatever is lost or tried again, and even if orders come late, a worker has another layout or a process restarts. If more is lost than parity can rebuild, I'm told so.
4. Nothing is discarded before its replacement is complete, in every group, whatever is lost or tried again.
5. Parity travels in a few small buffers, however large the states are. The network's repeats are never multiplied, and nor are repeats of a try.
6. A damaged message, report or plan, or one from another job, is refused when it arrives (another job's report, when a plan is made from it), and never changes what a worker holds, sends or resumes with. So long as every message also arrives intact, checkpoints and recoveries finish just as they would without the bad ones.
7. If no machine dies, and everyone has saved the same step or taken the plan, then whatever was lost, one try by each waiting worker finishes the checkpoint or recovery, so long as nothing more is lost.
8. A try never starts over, and never asks for bytes that have arrived. It costs at most one trip around the group for each of that worker's buffers, and a message or two more. What a worker keeps doesn't grow with the number of tries, even if it's slow to save or to take the plan.
9. Sharing out that fails moves nobody, and uses up no spare.
10. One death never loses a completed checkpoint, even if the machine was only thought dead, and an earlier recovery's orders never change a later one's outcome. This relies on the launcher to give each recovery and each spare a new epoch, and to plan with the reports of the newest processes.
11. Nobody resumes until every spare is rebuilt. This too relies on the launcher's new epochs and newest reports.
12. Time grows about in proportion to the bytes, whatever the count of buffers or the order of arrival.

## Other rules
- A spare machine can't have workers already, and takes over all those of one dead machine.
- Machine names are compared exactly, so "Node1" and "node1" are two machines.
- When a dead machine is shared out, names sort by their bytes, so "node10" comes before "node2", and "Z" before "a".
- A machine that's listed for sharing out may have no workers yet, and the list's order and repeats don't matter.
- If several workers can't be placed, `:no_place` names the lowest.
- A checkpoint that every survivor has finished counts as completed, even if the dead machine may not have finished it.
- A state may be empty, and may change size from one checkpoint to the next.
- A step may be any Int, but has to be later than the last completed one. After a recovery, the steps that were rolled back can be saved again.
- If a group loses a second member before the first is rebuilt, planning fails with `:lost` and the workers stay halted, unless a survivor never finished the first checkpoint, in which case everyone starts from the beginning.
- Which group comes first makes no difference to whether two layouts are the same, and the machines' names only matter if they change the groups. A plan that fails with `:wrong_layout` loses nothing.
- If a process restarts with other bytes after its first share was complete, the others may still complete that checkpoint. It then has the bytes that the first process saved.
- `Plan.new` can't tell if it's given a replaced process's report in place of its spare's. The spare then refuses the plan.
- Builds whose `Worker.spare` takes no epoch can't share a job with this one, which refuses their messages, reports and plans.
- A spare's epoch has to be at least 1, and `Worker.spare` panics on 0.
- Of two copies of a message, the one that reaches a worker first counts. If a try's copy overtakes an older one and is then lost, it takes another try.
- Worker 0 has heard from a worker once it has counted that worker's word that it finished. A word that came before worker 0 saved, or took the plan, is counted when worker 0 has sent it on to itself.
- A job's id may be any Int. A job that's given none is a different job from every one that has an id, even 0. A cluster has none, since nothing else can reach its network.
- If several reports are from another job, planning names the first one's worker.
- A cluster uses its spares in the order that they were added, and the machine that died first gets the first. It keeps to that order when it's told to share, even if another would let the rest be shared out. It then shares out the dead machines that are left in the order that they died, and the spares that it has just used count as running machines.
- A cluster can't restart a machine under its own name until that machine's workers have moved.
- A cluster's recovery that fails with `:lost` has already moved the workers, whether to spares or by sharing them out.
- A cluster's messages in flight are numbered from the oldest, and one that's delivered to a dead worker is lost.
