# Reviews

## 2027-01-09, of 4914e18
Three bugs were found, and each is in how much a group is owed. No writer was seen to overlap
anyone, and no tick was lost or charged twice.

### Bugs, worst first

**1. A group that has the lock to itself saves up credit without limit, and then shuts out a
newcomer for seconds.** This needs only the default options, on real threads.
- Input: two cores each run 16 tasks, which call `lock.write(busy, () => {})` in a loop. `busy` has
  weight 1, and is the only group. After a while a third core adds a group `desk`, and makes one
  empty write while the others carry on.
- Right answer: the desk waits about 12 ms at most, which is `max_credit` and a slice. By rule 8 it
  waits only for what the others are owed and a turn each. No other group ever kept `busy` waiting,
  and SPEC.md rules out saving unlimited credit from time in which a group doesn't use the lock.
- What happened: the wait grows with how long `busy` has been running.

  | `busy` has run alone for | The desk waits |
  |-|-|
  | 10 ms | 8 ms |
  | 1 s | 0.63 s |
  | 3 s | 1.9 s |
  | 10 s | 6.3 s, at weight 1 or 100 |

  After 10 s, a desk of weight 3 with a timeout of 1 s fails with `:timed_out`. Three cores with one
  task each, and 5 µs of work in each call, kept it waiting for 270 ms after 3 s.

**2. If `idle_after` is shorter than `slice`, a brief wait earns credit that's multiplied by the
waiter's weight.** README.md suggests a lower `idle_after`, and gives no limit.
- Input: an arbiter with slice 100, max_credit 50, idle_after 50 and no linger. A has weight 1 and B
  has weight 100. A makes an empty write at 0, and then reads from 0 to 100. B asks to read at 0,
  and is granted at 100. C is then added with weight 100, and asks to write. B releases at 110, and
  goes on with writes of 10 ticks, asking for each before it releases the last.
- Right answer: C is granted at 200, as it is if `idle_after` is 100, or if A writes in place of
  reading. B waited for 100 ticks, so it can't be owed more than those and `max_credit` (rule 8).
- What happened: C is granted at 5,200, or at 500,200 if B and C have weight 10,000. In the blocking
  lock, with `idle_after: 1ms` and weights of 1, 1,000 and 1,000, B waited for about 2 ms and then
  kept C out for 1.01 s. With the default `idle_after`, C waited for 4 ms.

**3. Raising a waiting group's weight and putting it back wipes out what it's owed,** even if no
time passes in between.
- Input: an arbiter with slice 10, max_credit 50, idle_after 1,000 and linger 0. A and B have weight
  1, and are added at 0. B writes from 1,000 to 2,000, and A asks to write at 1,000. At 2,000, just
  before B releases, A is given weight 100 and then weight 1. C is then added with weight 1, and
  asks to write. A goes on with writes of 10 ticks, asking for each before it releases the last.
- Right answer: C is granted at 2,550, as it is without the two changes. A has kept its place, and
  that's worth the 550 ticks that it was owed before. README.md says that credit is cut only "to
  `max_credit`, or to the holding time that it was owed before if that's more".
- What happened: C is granted at 2,010, so A got one slice, which is less than even `max_credit`.
  With 10 in place of 100, it's 2,060. NOTES.md's lines on a higher and a lower weight, taken one
  after the other, do allow this, so the owner may prefer to change README.md.

### For the owner to decide
README.md or NOTES.md names each of these, but they could hurt a user. All use the default options.
- **A weighty group that hardly uses the lock keeps a light one off it.** Beside an admin of weight
  100 that made an empty write every 90 ms, a write of 30 ms at weight 1 was followed by 3 s on a
  free lock. Only a borrower escapes that.
- **Weight doesn't shorten a wait for light groups' credit.** Behind 50 rested groups of weight 1
  that had all turned busy, a group of weight 1,000 waited for 561 ms.
- **A group that's kept waiting can be owed any amount.** A busy group of weight 100 ran for 10 s
  beside a light poller, and then kept a newcomer of weight 100 out for 138 ms.
- **A waiter whose core is busy holds the lock without using it.** While another task on its core
  computed for 500 ms, an empty write was charged 480 ms, and a caller on another core waited 495 ms.
- **The arbiter can't tell another arbiter's group or ticket from its own.** Releasing another's
  ticket ended a write here, and let in the next writer. `set_weight` took another's group too.

### Also tried, with no bug found
- 100,000 random runs of the arbiter, with borrowers, new weights and `idle_after` at least `slice`.
  One copy followed its alarms, and another was advanced at every tick. They agreed on grants, loans
  and giving way, a free lock's waiters always had an alarm, and no debt or credit was larger than
  the time that could explain it.
- On real threads: 600 callers stopped by a CPU limit while using the lock, a wait of 9 s through
  constant changes of weight, groups from locks that had been dropped on other cores, options of
  `0s` and `forever`, and README.md's borrowing example.
- 50,000 groups reading and 50,000 waiting to write. Serving them all took 0.6 s, or 11 s if every
  waiter's weight had just been raised. That's slow, but few users would have such a load.
