# Notes

## Open questions
- **Does a free lock go to a waiting group that is cooling off?** SPEC.md asks for a cooling-off
  period, and also says that a free lock goes to the waiting group furthest behind. Here a group
  that is ahead of its share sits out even if the lock then stays free, as long as some other group
  is active and not in line. Otherwise a long holder would take the lock back whenever a brief user
  paused. The group furthest behind is always the first to finish cooling off, so the order holds.
- **Who pays for a class of readers?** Here the class pays once for each tick, and the groups in it
  split that by weight. The other reading is one account for all readers, but then a long export
  that only reads would make every brief reader sit out with it.

## Rules that must always hold
1. A writer never overlaps anyone.
2. Each tick for which the lock is held is charged exactly once, however many readers overlap, and
   only to groups that were holding it.
3. Once the current slice ends, a free lock goes to the waiting group that is furthest behind its
   weighted share.
4. A heavy user sits out in proportion to how long it held the lock, so brief users get their
   portion.
5. A group can't save up more than a fixed credit by being idle.
6. Nobody is left waiting forever. A caller that fails, panics or gives up doesn't keep the lock or
   its place in line.
