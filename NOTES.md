# Notes
The top of core/ledger.stet explains the words for debt and credit.

## Rules that must always hold
1. A writer never overlaps anyone.
2. Each tick for which the lock is held is charged exactly once, however many readers overlap, and
   only to groups that were holding it.
3. Once the current slice ends, a free lock goes to the waiting group that is furthest behind its
   weighted share.
4. A slice ends at its full length, or once its owner has neither held nor waited for the lock for
   `linger`, whichever is sooner, and in no other way.
5. A heavy user sits out in proportion to how long it held the lock, so brief users get their
   portion. Only a loan, before it's recalled, adds nothing to that, and only spared reads add less.
6. A group that always has a caller in line gets its weight's share, however little the others use
   their slices, within the three limits that README.md gives for shares. An empty slice makes no
   debt, and what's owed for empty slices stays within a limit.
7. A group never gets to use more credit than `max_credit` plus the time for which other groups kept
   it waiting, however long it's idle.
8. A group that hasn't used the lock waits only for what the others are owed and a turn each,
   whatever its weight, and however little they use their slices. Once no group is ahead, that wait
   has a limit that doesn't depend on how long anyone once held the lock, or on how long the lock
   has been running.
9. Nobody is left waiting forever, or sleeps past the moment that the lock is due to it, beyond a
   timer's lateness, or a lookout's rest if the waiter before it can't run. A caller that fails,
   panics or gives up doesn't keep the lock or its place in line.
10. Nobody naps while a caller waits for that lock with a timeout or a deadline, however long it is,
    and such a caller ends a nap that has begun.
11. A reader never sits out while no writer is active. Being spared that way clears no debt and
    starts no slice. After any number of spared reads, a group owes no more than it did before them,
    or than the costliest one adds.
12. The lock is lent only when it would have stayed free, and never past a group that's further
    behind. A loan starts no slice, takes nobody's portion and earns no credit. Time after a recall
    counts in full, so a borrower that never gives way can't keep the others from their shares.
13. A holder is told to give way exactly when only holders keep out the next waiter, and that waiter
    is another group's.
14. A new weight counts from the moment that it's given, even partway through a hold or a loan, and
    never changes what was charged for earlier time. It leaves a group that's ahead of its share
    ahead by the same ticks of holding, and any other group in its place in line. It makes no group
    active, and itself starts or ends no hold or slice.

## Other rules that a user would notice
### Groups and order
- A new group starts level with its share, and then earns credit as an idle one does. Groups can't
  be removed or made borrowers later. An idle one costs only its memory.
- A debt outlasts a group's turning idle, and wears off with time even if nobody uses the lock.
- Groups that are equally far behind go in the order that their oldest waiters asked.
- A group's waiters are served in order, and each new slice or loan starts with the oldest. But
  during its slice, a new caller of that group may take a free lock before a waiter has woken.
- `linger` is timed from the end of the owner's last request, even one that was given up, and
  whether or not anyone is waiting or reading. An owner that's back after exactly `linger` is too
  late.
- A timeout of 0s fails on a free lock too, if the slice is another's, or if the group is sitting
  out and isn't lent the lock.

### Readers
- Outside a slice, a reader doesn't join other readers if a writer is ahead of it in line, or if its
  own group is sitting out.
- While no writer is active and nobody is waiting, par keeps up with whoever is reading. So a
  group's debt stays as it is while it reads, and other groups' debts wear off faster.
- A read that's spared still waits for the end of a slice that another group's write won, or behind
  a waiter of the slice's owner. It also goes on sitting out if a new write asks before its timer
  has fired.
- A spared read's cost counts in full until the read ends, and is then set against the rest of its
  group's debt. So a group that gives way during one can be first in line again. Time in which the
  group also has a hold that wasn't spared always counts in full. If a group's spared reads overlap,
  what's added from the start of one to the start of the next is one read's cost.

### Credit on a free lock
- The part of a slice in which the lock is free isn't charged to anyone. It uses up the owner's
  surplus while anyone waits, and while another group waits, the credit that the owner had on
  winning the slice too.
- If a slice of the blocking lock ends early and the next waiter's timer is late, that delay also
  uses up the owner's credit, at most to the slice's full length. Rule 8 needs this.
  `fairlock/arbiter` doesn't do it, and a loan that's late uses up nobody's credit.
- Outside a slice, a waiter that's slow to wake for a free lock earns credit only up to
  `max_credit`. From then until the next call, nobody's share grows and no debt wears off.
- An empty slice counts toward its owner's empty cost only for the time that others waited through.
  What it's let off adds to that cost only as far as a slice, and what the active groups would be
  owed if each were as far behind as its winner was. A review's cut adds as much to the cost, up to
  `max_credit` and a slice. A new weight clears that group's empty cost.

### Losing a surplus
- A group loses a tick of its surplus for each tick that it stays away, and all of it once it's
  idle.
- A *review* is held just before a request begins or ends, if a holder has a surplus and no group is
  ahead, not even an idle one. After a review, the next waits for a turn to begin for each group
  that only waits, and for each with an empty cost on record.
- A review cuts a holder's credit to a limit of `max_credit` and all groups' arrears, rounded up to
  a tick. The holder's own arrears count only while another group waits.
- It takes as much from each waiter, by place in line, as from the holder. So a light waiter can be
  left with less than `max_credit`, but never with a debt. It takes nothing from a group that's
  away.
- A *newcomer* is a group that hasn't held the lock since it was added or was last idle. A review
  takes nothing from it, and lets a holder stay as far behind as it is, and the limit further.
- Overlapping readers are each cut by their own amount. A review cuts nothing while one of them is
  also in line beside another group.

### Loans
- A loan is one hold, so the borrower's other callers wait meanwhile. One of them that stops sitting
  out recalls the loan, as any waiter would, though nobody is told to give way for it.
- A call looks for who's due, and for a reason to recall a loan, after it has added or withdrawn its
  request or given its new weight. So a waiter that gives up before any call has found it due
  recalls nothing.
- The debt that a group adds after a recall is the first to wear off, so it may borrow again once it
  holds nothing and is back to its debt at the recall. Debt that's waived counts as worn off, but
  not against what the group adds afterward. Debt from a later turn doesn't stop it borrowing, and a
  recall doesn't put off its ordinary turn.

### New weights
- Groups that are ahead can change places in line by a new weight. It keeps both parts of a recalled
  group's debt in ticks: what it had at the recall, and what it has added since.
- The padding that a higher weight leaves is dropped as soon as any time passes while the group
  holds the lock or owns the slice, or when it leaves.
- In the arbiter, `set_weight` lets time pass as `advance` does, and does no more than that if the
  group already has that weight.

### Waking and reports
- A waiter is slower to wake while another core of its group is making calls of under about 250 ns
  each. It *naps* for 125 µs and then for twice as long, at most until the slice ends. A group's
  waiters divide 20 ms of naps between them.
- If the next waiter's core is busy, a waiter on another core keeps time for those who could be let
  in beside it or before it. Such *lookouts* rest for 1 ms after looking, and 20 µs more for each
  unit of work that's waiting: a core, a pool's task or an isolated call. A lookout may grant the
  lock to the waiter on the busy core, as any call may.
- The blocking lock's tick is a microsecond. A hold is charged from its grant, so that includes the
  time that a waiter takes to wake.
- The longest wait counts waits that were given up, and those that are still going on.
- When groups' readers overlap, each one's part is rounded up or down to whole ticks at each call,
  so that the parts add up exactly. The rounding favors no group, so after n calls a reported time
  is typically off by under √n ticks. The order in line doesn't depend on it.
