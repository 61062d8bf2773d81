# Notes

## Rules that must always hold
1. A writer never overlaps anyone.
2. Each tick for which the lock is held is charged exactly once, however many readers overlap, and
   only to groups that were holding it.
3. Once the current slice ends, a free lock goes to the waiting group that is furthest behind its
   weighted share.
4. A heavy user sits out in proportion to how long it held the lock, so brief users get their
   portion. Only a loan, before it's recalled, adds nothing to that, and only spared reads add less.
5. A group can't save up more than a fixed credit by being idle.
6. Nobody is left waiting forever, or sleeps past the moment that the lock is due to it, beyond a
   timer's lateness, or a lookout's rest if the waiter before it can't run. A caller that fails,
   panics or gives up doesn't keep the lock or its place in line.
7. Any timeout or deadline turns naps off. Nobody naps while a caller waits for that lock with one,
   however long it is, and such a caller ends a nap that has begun.
8. A group that hasn't used the lock waits only for what the others are owed and a turn each,
   whatever its weight, and however little they use their slices.
9. A slice ends at its full length, or once its owner has neither held nor waited for the lock for
   `linger`, whichever is sooner. A group loses its slice early in no other way, and never keeps it
   after that.
10. A reader never sits out while no writer is active, and being spared that way clears no debt and
    starts no slice.
11. The lock is lent only when it would have stayed free, and never past a group that's further
    behind.
12. Borrowing takes nobody's portion and earns no credit. Time after a recall counts in full, so a
    borrower that never gives way can't keep the others from their shares.
13. A holder is told to give way exactly when only holders keep out the next waiter, and that waiter
    is another group's.
14. A new weight counts from the moment that it's given, and never changes what was charged for
    earlier time.
15. A new weight leaves a group that's ahead of its share ahead by the same ticks of holding, and
    any other group in its place in line. It makes no group active, and itself starts or ends no
    hold or slice.
16. A group never gets to use more credit than `max_credit` plus the time for which other groups
    kept it waiting.
17. A reader's debt doesn't grow with the number of times that it has been spared. After any number
    of spared reads, its group owes no more than it did before them, or than the costliest one adds.
18. Once no group is ahead, a newcomer's wait has a limit that doesn't depend on how long anyone
    once held the lock, or on how long the lock has been running.
19. A group that always has a caller in line gets its weight's share, however little the others use
    their slices, within the three limits that README.md gives for shares.
20. An empty slice makes no debt, and what's owed for empty slices stays within a limit.

## Other rules that a user would notice
- Apart from rule 10 and loans, a group that's cooling off sits out even if the lock stays free, as
  long as some other active group isn't in line. Beside a group of weight 100 that makes one empty
  call every 90 ms, a write of 30 ms at weight 1 is followed by 3 s on a free lock.
- A loan is one hold. The borrower's other callers wait meanwhile, even to read. One of them that
  stops sitting out recalls the loan, as any waiter would, though nobody is told to give way for it.
- A call looks for a reason to recall a loan after it has added or withdrawn its own request. So a
  waiter that gives up before any call has found it due recalls nothing.
- The debt that a group adds after a recall is the first to wear off, so it may borrow again once
  it holds nothing and is back to its debt at the recall. Debt that's waived counts as worn off, but
  not against what the group adds afterward. Debt from a later turn doesn't stop it borrowing.
- Asking whether to give way doesn't let the core's other tasks run.
- Overlapping readers pay once for each tick, and their groups split that by weight.
- `linger` is timed from the end of the owner's last request, even one that was given up, and
  whether or not anyone is waiting or reading. An owner that's back after exactly `linger` is too
  late. A slice that ended early is like any other that has ended.
- A writer is active while any write holds or waits for the lock, and for `idle_after` more.
- A read that's spared sitting out still waits for the end of a slice that another group's write
  won. It also goes on sitting out if a new write asks before its timer has fired.
- A spared read's cost is set against the rest of its group's debt as it ends, and counts in full
  until then. So does time in which the group also has a hold that wasn't spared. If a group's
  spared reads overlap, what's added from the start of one to the start of the next is one read's
  cost.
- While no writer is active and nobody is waiting, the level that shares are measured from keeps up
  with whoever is reading. So a group's debt stays as it is while it reads, and other groups' debts
  wear off faster.
- The blocking lock's tick is a microsecond. A hold is charged from its grant, so that includes the
  time that a waiter takes to wake.
- The part of a slice in which the lock is free isn't charged to anyone. But while another group
  waits, it uses up the credit that the owner had on winning the slice, and while anyone waits, the
  owner's credit beyond `max_credit`. It never makes a debt.
- Outside a slice, a waiter that's slow to wake for a free lock earns credit only up to
  `max_credit`. From then until the next call, nobody's share grows and no debt wears off.
- If a slice of the blocking lock ends early and the next waiter's timer is late, that delay uses up
  the owner's credit too, at most to the slice's full length. Rule 8 needs this. `fairlock/arbiter`
  doesn't do it, so its users should keep `linger` well above their timers' lateness. A loan that's
  late uses up nobody's credit.
- Credit counts for more in line the lighter its group is. So a weighty group can wait until the
  light ones have used up theirs.
- Groups that are equally far behind go in the order that their oldest waiters asked.
- A group's waiters are served in order. But during its slice, a new caller of that group may take
  a free lock before a waiter has woken. Each new slice starts with the oldest waiter.
- A waiter is slower to wake while another core of its group is making calls of under about 250 ns
  each. It naps for 125 µs and then for twice as long, at most until the slice ends. A group's
  waiters divide 20 ms of naps between them.
- If the next waiter's core is busy, a waiter on another core keeps time for those who could be let
  in beside it or before it. Such *lookouts* rest for 1 ms after looking, and 20 µs more for each
  unit of work that's waiting: a core, a pool's task or an isolated call. A lookout may grant the
  lock to the waiter on the busy core, as any call may.
- Outside a slice, a reader doesn't join other readers if a writer is ahead of it in line, or if its
  own group is cooling off while a writer is active.
- A group that was kept waiting can be owed more than `max_credit`. It loses a tick of that surplus
  for each tick that it stays away, and all of it once it's idle.
- Credit beyond `max_credit` is reviewed just before a request begins or ends, if a holder has any
  and no group is ahead. An idle group that's still in debt counts as ahead. After a review, the
  next waits for a turn to begin for each group that only waits, and for each with empty slices on
  record.
- A review takes as much from each waiter, by place in line, as from the holder. So a light waiter
  can be left with less than `max_credit`, but never with a debt. Groups that are away lose nothing.
- A *newcomer* is a group that hasn't held the lock since it was added or was last idle. A review
  takes nothing from it, and lets a holder stay as far behind as it is, and the limit further.
- Overlapping readers are each cut by their own amount. A review cuts nothing while one of them is
  also in line beside another group.
- A group's *arrears* are how far ahead it would be if the empty time that others waited through in
  its slices had counted in full, and it had had no saved credit. The limit is `max_credit` and all
  groups' arrears, rounded up to a tick. A holder's own count only while another group waits.
- What an empty slice is let off adds to arrears only as far as a slice, and what the active groups
  would be owed if each were as far behind as its winner was. A cut in credit adds as much to them,
  up to `max_credit` and a slice. A new weight clears that group's arrears.
- A group that gives way during a spared read can be first in line again, since its debt may fall as
  the read ends.
- A new group starts level with its share, and then earns credit as an idle one does.
- A debt outlasts a group's turning idle, and wears off with time even if nobody uses the lock.
- A timeout of 0s fails on a free lock too, if the slice is another's, or if the group is cooling
  off and isn't lent the lock.
- The longest wait counts waits that were given up, and those that are still going on.
- When groups' readers overlap, each one's part is rounded up or down to whole ticks at each call,
  so that the parts add up exactly. The rounding favors no group, so after n calls a reported time
  is typically off by under √n ticks. The order in line doesn't depend on it.
- A call that gives a new weight looks for who's due, and for a recall, after the change. Groups
  that are ahead can change places in line by it.
- A new weight keeps both parts of a recalled group's debt in ticks: what it had at the recall, and
  what it has added since.
- A higher weight makes a group's credit worth more ticks, but only up to `max_credit`, or what it
  was worth before if that's more. The rest only keeps the group's place in line. It's taken off as
  soon as any time passes while the group holds the lock or owns the slice, or when it leaves.
- A lower weight makes a group's credit worth fewer ticks, since the group moves no further forward.
- Groups can't be removed or made borrowers later. An idle one costs only its memory.
