// A lock that shares holding time between groups of callers, by weight. A group that has held it
// for long has to sit out, so that brief users get their portion. It works between tasks and
// between cores, and may be held across waits.
//
//     with fairlock.Locks = fairlock.provider() {
//       tickets = fairlock.Lock.new()
//       desk = tickets.add_group("desk", weight: 3)
//       tickets.write(desk, () => close_ticket(17))
//     }

pub module

part lookouts, naps, stripe

import tasks { CancelReason, Notify }
import ./arbiter { Alarm, Arbiter, Mode, Ticket, sooner }
import ./core/roster { Roster }

// Locks take turns at this many mutexes, so that unrelated ones seldom slow each other down.
const stripe_count = 64

pub type Weight = arbiter.Weight
pub type Period = Duration where it >= 0s

pub data Options {
  // How long a group that wins the lock can come back without waiting in line.
  slice: Period = 2ms,
  // The most holding time that a group can be owed for having stayed away.
  max_credit: Period = 10ms,
  // How long after its last use a group keeps its share, so that heavy users sit out for it.
  idle_after: Period = 100ms,
  // How long a slice's owner can stay away before its slice ends early.
  linger: Period = 50us,
}

pub data GroupReport {
  name: Text,
  weight: Weight,
  // The time that the group has been charged, which includes its part of any overlap of readers.
  held: Duration,
  // This counts a wait that was given up, or that's still going on.
  longest_wait: Duration,
  // The part of `held` that was on loan, and not yet recalled.
  borrowed: Duration = 0s,
}

// `held` is how long anyone has held the lock, which is exactly the sum of the groups' times.
pub data Report { held: Duration, groups: List<GroupReport> }

// Keeps the state of every lock. Provide it once, around the call that starts tasks or cores.
pub locked port Locks = Stripe

pub fn provider() -> List<Stripe> { List.filled_by(stripe_count, _ => Stripe {}) }

// Tasks share a lock by borrowing it.
pub unique type Lock { stripe: Int, address: Address } cleanup Locks.close(stripe, address)

// Callers that are charged together. It belongs to the lock that it was added to.
pub type Group { lock_key: Notify, number: Size }

// A place in line, and then the lock itself. Being a cleanup, it's given back even after a panic.
unique type Hold { stripe: Int, address: Address, ticket: Ticket }
  cleanup Locks.release(stripe, address, ticket)

pub fn Lock.new(options: Options = Options {}) -> Lock uses Locks, tasks {
  in_micros = arbiter.Options {
    slice: options.slice.micros(),
    max_credit: options.max_credit.micros(),
    idle_after: options.idle_after.micros(),
    linger: options.linger.micros(),
  }

  stripe = Locks.next_number(0)
  Lock { stripe, address: Locks.open(stripe, Notify.new(), in_micros) }
}

// Adds a group, even while the lock is in use. The name is only for reports.
//
// A borrower is lent the lock while it's sitting out, if the lock would otherwise stay free. Its
// long holds should ask `should_give_way`, or other groups will have to wait for them.
pub fn Lock.add_group(self, name: Str, weight: Weight = 1, is_borrower: Bool = false) -> Group
    uses Locks {
  number = Locks.add_group(@stripe, @address, name, weight, is_borrower)
  Group { lock_key: @address.key, number }
}

// Gives a group a new weight from this moment on. A group that's ahead of its share stays so by the
// same holding time, and any other keeps its place in line. This never waits for the lock, so
// `work` may call it too.
pub fn Lock.set_weight(self, group: Group, weight: Weight) uses Locks {
  @check_group(group)
  Locks.set_weight(@stripe, @address, group.number, weight)
}

// Calls `work` while holding the lock alone, and charges the time to `group`. The lock is released
// however `work` ends.
//
// It fails without calling `work` if the task is canceled, or with `:timed_out` if `timeout` or the
// task's deadline passes first. `timeout` limits only the wait, and with 0s there is none.
//
// Careful: `work` mustn't ask for the same lock, or it can wait forever for itself.
pub fn Lock.write<R: Any, E>(
  self,
  group: Group,
  timeout: Duration = forever,
  work: fn() -> R fails E | CancelReason,
) -> R fails E | CancelReason uses Locks, tasks, Clock {
  claim before Locks.request(_, _, number, mode) {
    number == group.number and mode == :write
  } except [work]

  @hold_while(group, :write, timeout, work)
}

// Like `write`, but other readers may hold the lock too. Time in which they overlap is charged
// once, and split between their groups by weight.
pub fn Lock.read<R: Any, E>(
  self,
  group: Group,
  timeout: Duration = forever,
  work: fn() -> R fails E | CancelReason,
) -> R fails E | CancelReason uses Locks, tasks, Clock {
  claim before Locks.request(_, _, number, mode) {
    number == group.number and mode == :read
  } except [work]

  @hold_while(group, :read, timeout, work)
}

// Whether `group` holds the lock, and only holders keep out the next waiter, which is another
// group's. Long `work` can ask between rows, and return early if so. This never waits for the lock
// or releases it.
pub fn Lock.should_give_way(self, group: Group) -> Bool uses Locks {
  @check_group(group)
  Locks.should_give_way(@stripe, @address, group.number)
}

// Reports on all the groups, in the order that they were added, up to this moment.
pub fn Lock.report(self) -> Report uses Locks { Locks.report(@stripe, @address) }

fn Lock.hold_while<R: Any, E>(
  self,
  group: Group,
  mode: Mode,
  timeout: Duration,
  work: fn() -> R fails E | CancelReason,
) -> R fails E | CancelReason {
  // The work is done only once this caller's own request holds the lock, and before it's released.
  claim before do_work(_) {
    Locks.request.calls.size == 1
      and Locks.release never called
      and last Locks.request(stripe, address, number, asked) returned (ticket, wake)
      and stripe == @stripe
      and address == @address
      and number == group.number
      and asked == mode
      and (wake is none or last Locks.time_to_sleep(stripe, address, ticket, _) returned none)
  } except [work]

  @check_group(group)

  // This also lets the core's other tasks run now and then, so that they can get in line.
  if not tasks.may_wait() {
    fail tasks.cancel_reason() else panic("a task that may not wait has been canceled")
  }

  (ticket, wake) = Locks.request(@stripe, @address, group.number, mode)
  hold = Hold { stripe: @stripe, address: @address, ticket }
  if wake is some(key) { hold.wait(key, timeout) }
  result = do_work(work)

  // This is quicker than letting the cleanup do it.
  Locks.release(@stripe, @address, ticket)
  hold.cancel_cleanup()
  result
}

inline fn Lock.check_group(self, group: Group) {
  if group.lock_key != @address.key { panic("this group belongs to another lock") }
}

inline fn do_work<R: Any, E>(work: fn() -> R fails E) -> R fails E { work() }

// Returns once this holds the lock.
fn Hold.wait(self, wake: Notify, timeout: Duration) fails CancelReason {
  started = Clock.monotonic()
  is_hurried = min(timeout, tasks.deadline_left()) < forever
  var napped = 0s
  loop {
    // This also catches a wake that comes between looking and going to sleep.
    is_held = tasks.cancel_on_wake(wake, () => {
      sleep = Locks.time_to_sleep(@stripe, @address, @ticket, is_hurried) else return true
      time_left = timeout - (Clock.monotonic() - started)
      if time_left <= 0s { fail CancelReason.timed_out }
      _ = sleep_precisely(min(sleep, time_left))
      false
    })

    if is_held { return }
    while @nap(wake, napped) is some(length) { napped += length }
    if tasks.cancel_reason() is some(reason) { fail reason }
  }
}

// Returns false if it was interrupted. Use this for every timed wait: one on a Notify is rounded up
// to whole milliseconds, and a `tasks.sleep` of 1 ms or more may last 1 ms too long. (`Timer.sleep`
// is precise, but every program that uses this package would have to grant it.)
fn sleep_precisely(time: Duration) -> Bool {
  started = Clock.monotonic()
  var left = time
  while left > 0s {
    step = if left < 1ms { left } else { max(left - 1ms, 500us) }
    if tasks.sleep(step) != :woke { return false }
    left = time - (Clock.monotonic() - started)
  }

  true
}
