// The state of some locks, behind one mutex. It tells their arbiters the time, and wakes waiters.
//
// No thread runs in the background. Instead, the waiter that the arbiter's alarm names sleeps only
// until that alarm, and then advances the arbiter itself. lookouts.stet has those who back it up.

part of fairlock

// A waiting task. It will look again at `wakes_at` or sooner, and if that's none, only when woken.
// `passes_seen` is the lock's `passes` when it last went to sleep.
data Sleeper { wake: Notify, wakes_at: Int?, passes_seen: Int }

// `sleepers` is indexed by tickets' slots. An entry means something only while its ticket waits.
type LockState {
  key: Notify,
  arbiter: Arbiter,
  names: List<Text> = [],
  sleepers: List<Sleeper?> = [],
  passes: Int = 0,  // This counts the holds that were taken by the arbiter's shortcut.
  roster: Roster = Roster.new(),
  round: Round = Round {},

  // The serial numbers of the open requests that have had to wait with a timeout or a deadline.
  hurried: Set<Int> = Set(),
}

// Where a lock is in its stripe. A later lock may get the same `index`, but never the same `key`.
internal data Address { index: Size, key: Notify }

// Each method's first argument is the number by which the port picked this stripe.
pub port type Stripe {
  locks: List<LockState?> = [],
  vacant: List<Size> = [],
  locks_placed: Size = 0,
}

// Returns 0, 1, 2 and so on. One stripe does this for all, to spread the locks over them.
internal fn Stripe.next_number(edit self, _stripe: Int) -> Int {
  @locks_placed += 1
  @locks_placed - 1
}

internal fn Stripe.open(edit self, _stripe: Int, key: Notify, options: arbiter.Options) -> Address {
  index = @vacant.pop() else @locks.size
  @locks.grow_to(index + 1, none)
  var lock = LockState { key, arbiter: Arbiter.new(options) }
  lock.arbiter.expect_late_alarms()
  @locks[index] = lock
  Address { index, key }
}

internal fn Stripe.close(edit self, _stripe: Int, address: Address) {
  if @find(address) is none { return }

  @locks[address.index] = none
  @vacant.push(address.index)
}

internal fn Stripe.add_group(
  edit self,
  _stripe: Int,
  address: Address,
  name: Str,
  weight: Weight,
  is_borrower: Bool,
) -> Size uses Clock, tasks {
  edit lock = @lock(address)
  lock.catch_up()
  lock.names.push(name)
  lock.arbiter.add_group(weight, is_borrower)
}

internal fn Stripe.set_weight(
  edit self,
  _stripe: Int,
  address: Address,
  group: Size,
  weight: Weight,
) uses Clock, tasks {
  edit lock = @lock(address)
  lock.arbiter.set_weight(group, weight, Clock.monotonic_micros())
  lock.wake_waiters()
}

// Asks for a lock. If the caller has to wait, this also returns the key that will wake it.
internal fn Stripe.request(
  edit self,
  _stripe: Int,
  address: Address,
  group: Size,
  mode: Mode,
) -> (Ticket, Notify?) uses Clock, tasks {
  claim result is (ticket, wake)
    and @state(address) is some(lock)
    and (if wake is none { lock.arbiter.holder(ticket) } else { lock.arbiter.waiter(ticket) })
      is some(asked)
    and asked.group == group
    and asked.mode == mode

  edit lock = @lock(address)
  now = Clock.monotonic_micros()
  if lock.arbiter.try_reenter(group, mode, now) is some(holder) {
    lock.passes += 1
    return (holder, none)
  }

  ticket = lock.arbiter.request(group, mode, now)
  wake = if lock.arbiter.status(ticket) == :waiting { some(lock.add_sleeper(ticket)) } else { none }
  lock.wake_waiters()
  (ticket, wake)
}

// Returns how long a waiter may sleep unless it's woken, or none if it now holds the lock.
internal fn Stripe.time_to_sleep(
  edit self,
  _stripe: Int,
  address: Address,
  ticket: Ticket,
  is_hurried: Bool,
) -> Duration? uses Clock, tasks {
  claim @state(address) is some(lock)
    and (result is none) == (lock.arbiter.holder(ticket) is not none)
  claim if is_hurried and result is not none {
    @state(address) is some(lock) and lock.hurried.has(ticket.serial)
  }

  edit lock = @lock(address)
  now = Clock.monotonic_micros()

  // A lookout leaves the arbiter alone until the round ends, or it would cut a waiter's nap short.
  is_early = not is_hurried
    and lock.watch_until(ticket, now) is not none
    and lock.arbiter.status(ticket) == :waiting
    and lock.alarm_for(ticket) is none
  if not is_early {
    lock.arbiter.advance(now)
    lock.sleeper(ticket).wakes_at = now
    lock.wake_waiters()
  }

  if lock.arbiter.status(ticket) == :holding {
    lock.relieve(ticket)
    return none
  }

  if not lock.roster.has(ticket) { lock.roster.add(ticket, tasks.current_unit()) }
  wakes_at = sooner(lock.alarm_for(ticket), lock.watch_until(ticket, now))
  lock.sleeper(ticket).wakes_at = wakes_at
  lock.sleeper(ticket).passes_seen = lock.passes
  if is_hurried { lock.hurry(ticket) }
  if wakes_at is some(at) { (at - now) * 1us } else { forever }
}

// Returns none unless a waiter is next in its group's slice, has been passed by brief callers since
// it went to sleep, and would hold up nobody who's hurried.
internal fn Stripe.passing(self, _stripe: Int, address: Address, ticket: Ticket) -> Passing? {
  claim result is none or (@state(address) is some(lock) and lock.hurried.is_empty())

  lock = @lock(address)
  if not lock.hurried.is_empty() { return none }
  if lock.passes - lock.sleeper(ticket).passes_seen < busy_passes { return none }

  (slice_left, callers) = try lock.arbiter.turn_in_slice(ticket)
  Passing { passes: lock.passes, slice_left: slice_left * 1us, callers }
}

// Releases a lock, or gives up waiting for it. As a cleanup, it may be repeated or come late.
internal fn Stripe.release(edit self, _stripe: Int, address: Address, ticket: Ticket)
    uses Clock, tasks {
  edit lock = @find(address) else return
  now = Clock.monotonic_micros()
  if lock.arbiter.try_leave(ticket, now) { return }

  if not lock.hurried.is_empty() { _ = lock.hurried.swap_remove(ticket.serial) }
  lock.arbiter.release(ticket, now)
  lock.relieve(ticket)
  lock.wake_waiters()
}

internal fn Stripe.should_give_way(edit self, _stripe: Int, address: Address, group: Size) -> Bool
    uses Clock, tasks {
  edit lock = @lock(address)
  lock.catch_up()
  lock.arbiter.should_give_way(group)
}

internal fn Stripe.report(edit self, _stripe: Int, address: Address) -> Report uses Clock, tasks {
  // The times add up, unless they are too long for a Duration.
  claim if result.held < forever and every group in result.groups { group.held < forever } {
    result.groups.sum(group => group.held.micros()) == result.held.micros()
  }

  edit lock = @lock(address)
  lock.catch_up()
  groups = List.filled_by(lock.arbiter.group_count(), group => {
    arbiter.GroupReport { weight, held, longest_wait, borrowed } = lock.arbiter.report(group)
    GroupReport {
      name: lock.names[group],
      weight,
      held: held * 1us,
      longest_wait: longest_wait * 1us,
      borrowed: borrowed * 1us,
    }
  })

  prove every number, group in groups {
    group.held >= forever or group.held.micros() == lock.arbiter.charge(number)
  }

  Report { held: lock.arbiter.total_held() * 1us, groups }
}

spec fn Stripe.state(self, address: Address) -> LockState? { try @locks.get(address.index) }

inline fn Stripe.find(self, address: Address) -> edit LockState? {
  if address.index >= @locks.size { return none }
  edit lock = try @locks[address.index]
  if lock.key == address.key { lock } else { none }
}

inline fn Stripe.lock(self, address: Address) -> edit LockState {
  @find(address) else panic("a lock has to be used under the `with` in which it was made")
}

fn LockState.catch_up(edit self) {
  @arbiter.advance(Clock.monotonic_micros())
  @wake_waiters()
}

fn LockState.add_sleeper(edit self, ticket: Ticket) -> Notify {
  wake = Notify.new()
  @sleepers.grow_to(ticket.slot + 1, none)

  // It's about to call `time_to_sleep`, so no alarm has to wake it.
  @sleepers[ticket.slot] = Sleeper { wake, wakes_at: @arbiter.now(), passes_seen: @passes }
  wake
}

fn LockState.sleeper(self, ticket: Ticket) -> edit Sleeper {
  @sleepers[ticket.slot] else panic("every waiter has a sleeper")
}

// Stops all naps until a ticket is released, including one that has begun.
fn LockState.hurry(edit self, ticket: Ticket) {
  if @hurried.is_empty() and @arbiter.first_in_slice() is some(napper) and napper != ticket {
    @sleeper(napper).wake.wake_all()
  }

  @hurried.add(ticket.serial)
}

// Wakes those who were just granted the lock, and any who would oversleep. This has to follow every
// call that tells the arbiter the time, except by the shortcut.
fn LockState.wake_waiters(edit self) {
  for ticket in @arbiter.granted { @sleeper(ticket).wake.wake_all() }

  alarm = @arbiter.next_alarm() else return
  @wake_by(alarm.ticket, alarm.at)
  @call_lookouts(alarm)
}

// Makes sure that a waiter looks again by some time.
inline fn LockState.wake_by(edit self, ticket: Ticket, time: Int) {
  edit sleeper = @sleeper(ticket)
  if sleeper.wakes_at is some(at) and at <= time { return }
  sleeper.wakes_at = time
  sleeper.wake.wake_all()
}

// The time of the arbiter's alarm, if that names this waiter.
fn LockState.alarm_for(self, ticket: Ticket) -> Int? {
  alarm = try @arbiter.next_alarm()
  if alarm.ticket == ticket { alarm.at } else { none }
}
