# Notes

## Open questions
- **Does a free lock go to a waiting group that is cooling off?** SPEC.md asks for a cooling-off
  period, and also says that a free lock goes to the waiting group furthest behind. Here a group
  that is ahead of its share sits out even if the lock then stays free, as long as some other group
  is active and not in line. Otherwise a long holder would take the lock back whenever a brief user
  paused. The group furthest behind is always the first to finish cooling off, so the order holds.
  It can cost a lot: beside a group of weight 100 that makes one empty call every 90 ms, a hold of
  30 ms at weight 1 is followed by 3 s on a free lock.
- **Should a slice end early if its owner has gone?** SPEC.md hands the lock on "once the current
  slice ends", so here it doesn't. But then 100 groups that each want one brief write every 10 ms
  get about 500 calls a second between them, and each waits 200 ms on a lock that's nearly always
  free. The alternative is to end a slice once the lock has been free for a short while.
- **Should a reader sit out when no writer is active?** Here it does, if its group is still ahead
  from earlier, though the other readers gain nothing by that. After a write of 20 ms at weight 1,
  beside a reader of weight 100, that takes about 2 s. The alternative is to let it read, and keep
  its debt for when a writer comes back.
- **Who pays for a class of readers?** Here the class pays once for each tick, and the groups in it
  split that by weight. The other reading is one account for all readers, but then a long export
  that only reads would make every brief reader sit out with it.

## Rules that must always hold
1. A writer never overlaps anyone.
2. Each tick for which the lock is held is charged exactly once, however many readers overlap, and
   only to groups that were holding it.
3. Once the current slice ends, a free lock goes to the waiting group that is furthest behind its
   weighted share.
4. A heavy user sits out in proportion to how long it held the lock, so brief users get their
   portion.
5. A group can't save up more than a fixed credit by being idle.
6. Nobody is left waiting forever, or asleep once the lock is due to it. A caller that fails, panics
   or gives up doesn't keep the lock or its place in line.
7. Nobody naps while a caller waits for that lock with a timeout or a deadline, however long it is.
   Such a caller ends a nap that has begun.
8. A group that hasn't used the lock waits only for what the others are owed and a turn each,
   whatever its weight, and however little they use their slices.

## Other rules that a user would notice
- The blocking lock's tick is a microsecond. A hold is charged from its grant, so that includes the
  time that a waiter takes to wake.
- The part of a slice in which the lock is free isn't charged to anyone. But while another group
  waits, it uses up the credit that the owner had on winning the slice. It never makes a debt.
- Credit counts for more in line the lighter its group is. So a weighty group can wait until the
  light ones have used up theirs.
- Groups that are equally far behind go in the order that their oldest waiters asked.
- A group's waiters are served in order. But during its slice, a new caller of that group may take
  a free lock before a waiter has woken. Each new slice starts with the oldest waiter.
- A waiter is slower to wake while another core of its group is making calls of under about 250 ns
  each. It naps for 125 µs and then for twice as long, at most until the slice ends. A group's
  waiters divide 20 ms of naps between them.
- Outside a slice, a reader doesn't join other readers if a writer is ahead of it in line, or if its
  own group is cooling off.
- A group that was kept waiting can be owed more than `max_credit`. It loses a tick of the excess
  for each tick that it stays away, and all of the excess once it's idle.
- A new group starts level with its share, and then earns credit as an idle one does.
- A debt outlasts a group's turning idle, and wears off with time even if nobody uses the lock.
- A timeout of 0s fails on a free lock too, if the group is cooling off or the slice is another's.
- The longest wait counts waits that were given up, and those that are still going on.
- When groups' readers overlap, each one's part is rounded up or down to whole ticks at each call,
  so that the parts add up exactly. The rounding favors no group, so after n calls a reported time
  is typically off by under √n ticks. The order in line doesn't depend on it.
- Groups can't be removed or given a new weight. An idle one costs only its memory.
