# Reviews

Bugs 1, 2, 4 and 5 below have been fixed, and so has the debt that spared reads piled up. The owner
chose to keep bug 3, and README.md warns of it.

## 2027-01-09, of 4914e18
Three bugs were found, and each is in how much a group is owed. No writer was seen to overlap
anyone, and no tick was lost or charged twice.

### Bugs, worst first

**1. A group that has the lock to itself saves up credit without limit, and then shuts out a
newcomer for seconds.** This needs only the default options, on real threads.
- Input: two cores each run 16 tasks, which call `lock.write(busy, () => {})` in a loop. `busy` has
  weight 1, and is the only group. After a while a third core adds a group `desk`, and makes one
  empty write while the others carry on.
- Right answer: the desk waits about 12 ms at most, which is `max_credit` and a slice. By rule 8 it
  waits only for what the others are owed and a turn each. No other group ever kept `busy` waiting,
  and SPEC.md rules out saving unlimited credit from time in which a group doesn't use the lock.
- What happened: the wait grows with how long `busy` has been running.

  | `busy` has run alone for | The desk waits |
  |-|-|
  | 10 ms | 8 ms |
  | 1 s | 0.63 s |
  | 3 s | 1.9 s |
  | 10 s | 6.3 s, at weight 1 or 100 |

  After 10 s, a desk of weight 3 with a timeout of 1 s fails with `:timed_out`. Three cores with one
  task each, and 5 µs of work in each call, kept it waiting for 270 ms after 3 s.

**2. If `idle_after` is shorter than `slice`, a brief wait earns credit that's multiplied by the
waiter's weight.** README.md suggests a lower `idle_after`, and gives no limit.
- Input: an arbiter with slice 100, max_credit 50, idle_after 50 and no linger. A has weight 1 and B
  has weight 100. A makes an empty write at 0, and then reads from 0 to 100. B asks to read at 0,
  and is granted at 100. C is then added with weight 100, and asks to write. B releases at 110, and
  goes on with writes of 10 ticks, asking for each before it releases the last.
- Right answer: C is granted at 200, as it is if `idle_after` is 100, or if A writes in place of
  reading. B waited for 100 ticks, so it can't be owed more than those and `max_credit` (rule 8).
- What happened: C is granted at 5,200, or at 500,200 if B and C have weight 10,000. In the blocking
  lock, with `idle_after: 1ms` and weights of 1, 1,000 and 1,000, B waited for about 2 ms and then
  kept C out for 1.01 s. With the default `idle_after`, C waited for 4 ms.

**3. Raising a waiting group's weight and putting it back wipes out what it's owed,** even if no
time passes in between.
- Input: an arbiter with slice 10, max_credit 50, idle_after 1,000 and linger 0. A and B have weight
  1, and are added at 0. B writes from 1,000 to 2,000, and A asks to write at 1,000. At 2,000, just
  before B releases, A is given weight 100 and then weight 1. C is then added with weight 1, and
  asks to write. A goes on with writes of 10 ticks, asking for each before it releases the last.
- Right answer: C is granted at 2,550, as it is without the two changes. A has kept its place, and
  that's worth the 550 ticks that it was owed before. README.md says that credit is cut only "to
  `max_credit`, or to the holding time that it was owed before if that's more".
- What happened: C is granted at 2,010, so A got one slice, which is less than even `max_credit`.
  With 10 in place of 100, it's 2,060. NOTES.md's lines on a higher and a lower weight, taken one
  after the other, do allow this, so the owner may prefer to change README.md.

### For the owner to decide
README.md or NOTES.md names each of these, but they could hurt a user. All use the default options.
- **A weighty group that hardly uses the lock keeps a light one off it.** Beside an admin of weight
  100 that made an empty write every 90 ms, a write of 30 ms at weight 1 was followed by 3 s on a
  free lock. Only a borrower escapes that.
- **Weight doesn't shorten a wait for light groups' credit.** Behind 50 rested groups of weight 1
  that had all turned busy, a group of weight 1,000 waited for 561 ms.
- **A group that's kept waiting can be owed any amount.** A busy group of weight 100 ran for 10 s
  beside a light poller, and then kept a newcomer of weight 100 out for 138 ms.
- **A waiter whose core is busy holds the lock without using it.** While another task on its core
  computed for 500 ms, an empty write was charged 480 ms, and a caller on another core waited 495 ms.
- **The arbiter can't tell another arbiter's group or ticket from its own.** Releasing another's
  ticket ended a write here, and let in the next writer. `set_weight` took another's group too.

### Also tried, with no bug found
- 100,000 random runs of the arbiter, with borrowers, new weights and `idle_after` at least `slice`.
  One copy followed its alarms, and another was advanced at every tick. They agreed on grants, loans
  and giving way, a free lock's waiters always had an alarm, and no debt or credit was larger than
  the time that could explain it.
- On real threads: 600 callers stopped by a CPU limit while using the lock, a wait of 9 s through
  constant changes of weight, groups from locks that had been dropped on other cores, options of
  `0s` and `forever`, and README.md's borrowing example.
- 50,000 groups reading and 50,000 waiting to write. Serving them all took 0.6 s, or 11 s if every
  waiter's weight had just been raised. That's slow, but few users would have such a load.

## 2027-01-09, a second look, of 861dce7
The code is as it was for the review above, so its three bugs are still open. This one looked at
runs of minutes to hours, groups with many readers, and waiters whose cores are busy. It found two
more bugs, and two cases where the rules as written do harm. All four use the default options, and
the arbiter was given those in microseconds.

### Bugs, worst first

**4. A busy group that was once kept waiting stays owed for it, however long it then has the lock
to itself.** So a rested export waits longer each time that it runs, and a newcomer waits too.
- Input: a desk of weight 100 has two callers, which read for 1 ms at a time with no pause, 0.5 ms
  apart. An export of weight 1 writes for 1 s, rests for 5 minutes, and does so again.
- Right answer: each of the export's writes waits about 12 ms at most, which is `max_credit` and a
  slice. A hold of 1 s costs it 100 s of cooling off, and NOTES.md says that a debt wears off with
  time. The desk holds the lock for 99.6% of the run, which is more than the 99% that its weight
  gives it beside the export, so it isn't behind its share.
- What happened: the export's waits were 2 ms, 2 ms, 0.98 s, 1.96 s and so on, up to 19.6 s for its
  24th write, and still growing. It's the same if the desk writes. On real threads, with a desk of
  weight 10 and 8 reading tasks, and writes of 200 ms with rests of 4 s, they grew from 1 ms to
  1.4 s in 16 writes.
- One long hold is enough. With a desk of weight 3, an export wrote once, for 5 s. After the desk
  had then had the lock to itself for an hour, a new group's first write waited 3.7 s. On real
  threads it waited 3.7 s too, after 30 s and at weight 100.
- This isn't bug 1, since in the arbiter's runs the lock is never free. NOTES.md does let a group
  that was kept waiting be owed more than `max_credit`, but doesn't say that it's still owed after
  it has had the time back.

**5. A reader sleeps on a free lock if the reader before it in line is on a busy core.**
- Input: three groups of weight 1, on three cores. W writes from 0 to 1 ms. A asks to read at
  0.2 ms, and another task on A's core then computes for 500 ms, without using the lock. B asks to
  read at 0.6 ms, and its core has nothing else to do.
- Right answer: B is let in at about 1.05 ms, when W's slice ends. The lock is due to both readers
  then, and by rule 6 nobody sleeps past that moment.
- What happened: B waited for 500 ms in 10 runs of 10, and the lock was held for only 1.2 ms of the
  run. If B asks before A, it waits about 1 ms. Cooling off ends late in the same way: of two
  readers in one group that were due at 60 ms, the one on the idle core got in at 531 ms.
- This isn't the known gap above, in which a waiter on a busy core holds the lock. Here nobody holds
  it, and the two readers could have overlapped.

### For the owner to decide
Each of these follows from rules in NOTES.md, so a cure would change a rule. README.md warns of
neither outcome.
- **Making a group a borrower can cut its reads by 5 to 70 times.** A loan is one hold, and a debt
  doesn't wear off on loan. So a borrower's readers go in one at a time, and it seldom gets the
  ordinary turn in which they'd overlap, though README.md says that it "comes as usual". These are
  from real threads. The export has weight 1, and its tasks read for 10 ms with no pause. A desk of
  weight 3 makes empty writes.

  | Export's tasks | The desk's pause | Not a borrower | A borrower |
  |-|-|-|-|
  | 16 | 50 ms | 390 reads a second, longest wait 40 ms | 76, and 0.29 s |
  | 200 | 50 ms | 4,780, and 45 ms | 109, and 3.0 s |
  | 200 | 5 ms | 4,780, and 40 ms | 70, and 5.4 s |

- **A reader that's spared sitting out piles up debt without limit, and is later shut out for all
  of it at once.** An export of weight 1 reads for 200 ms with no pause. A desk of weight 3 makes a
  brief write and pauses for 500 ms, and a third group makes a brief read every 50 ms. In the
  arbiter, the export never waited over 100 ms in an hour of that. Then the desk began to write
  every 50 ms, and the export's next read waited for **an hour**, on a lock that was almost always
  free. Without the third group it waits 0.6 s, and if it writes in place of reading, 0.8 s. On real
  threads, with a pause of 550 ms, one minute led to a wait of 43 s. It depends on how much of a
  read the desk has to wait out: there a pause of 500 ms led to only 0.8 s.

### Also tried, with no bug found
- 300,000 random runs of the arbiter, with each option from 0 to its largest, weights up to
  1,000,000, times since 1970 in nanoseconds, late alarms, withdrawals and tickets released twice.
  None panicked, overlapped a writer, or lost a tick.
- On real threads: 60,000 waiting tasks in one group or in 20,000, both served and timing out
  together, a million locks made and dropped on four cores, one lock taken inside another, and
  timeouts that are negative or under a microsecond.
- README.md's first example, the demo and slow/importer.sh, which all do as README.md says.
