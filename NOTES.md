# Notes

## Open questions
- **What if a machine dies before the first checkpoint is complete?** There's nothing to resume from, so every worker is told to start from the beginning.
- **Is a spare a machine or a worker?** It's taken to be an idle machine, which takes over all the workers of one dead machine. The groups then stay as they were.
- **Does a checkpoint count as completed if only the dead machine may not have finished it?** It does. The survivors hold all that's needed to rebuild it, and the dead machine may already have told its users that it was safe.

## Rules that must always hold
1. No group ever contains two workers from the same machine, even after spares have taken over.
2. After one machine fails, at any point, every worker resumes from the same completed checkpoint.
3. Every worker gets back exactly the bytes that it saved.
4. Nothing is discarded before its replacement is complete, in every group.
5. Once any worker has been told that a checkpoint is complete, nobody resumes from an older one.
6. If more is lost than parity can rebuild, I'm told so, and never given wrong bytes.
7. Parity travels in a few small buffers, however large the states are.
