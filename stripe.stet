// The state of some locks, behind one mutex. It tells their arbiters the time, and wakes waiters.
//
// No thread runs in the background. Instead, the waiter that the arbiter's alarm names sleeps only
// until that alarm, and then advances the arbiter itself.

part of fairlock

// A waiting task. It will look again at `wakes_at` or sooner, and if that's none, only when woken.
data Sleeper { wake: Notify, wakes_at: Int? }

// `sleepers` is indexed by tickets' slots. An entry means something only while its ticket waits.
type LockState { arbiter: Arbiter, names: List<Text> = [], sleepers: List<Sleeper?> = [] }

// Each method's first argument is the number by which the port picked this stripe.
pub port type Stripe { locks: Map<Notify, LockState> = Map(), locks_placed: Size = 0 }

// Returns 0, 1, 2 and so on. One stripe does this for all, to spread the locks over them.
internal fn Stripe.next_number(edit self, _stripe: Int) -> Int {
  @locks_placed += 1
  @locks_placed - 1
}

internal fn Stripe.open(edit self, _stripe: Int, key: Notify, options: arbiter.Options) {
  @locks[key] = LockState { arbiter: Arbiter.new(options) }
}

internal fn Stripe.close(edit self, _stripe: Int, key: Notify) { _ = @locks.swap_remove(key) }

internal fn Stripe.add_group(
  edit self,
  _stripe: Int,
  key: Notify,
  name: Str,
  weight: Weight,
) -> Size {
  edit lock = @lock(key)
  lock.names.push(name)
  lock.arbiter.add_group(weight)
}

// Asks for a lock. If the caller has to wait, this also returns the key that will wake it.
internal fn Stripe.request(
  edit self,
  _stripe: Int,
  key: Notify,
  group: Size,
  mode: Mode,
) -> (Ticket, Notify?) uses Clock, tasks {
  edit lock = @lock(key)
  now = Clock.monotonic_micros()
  if lock.arbiter.try_reenter(group, mode, now) is some(holder) { return (holder, none) }

  ticket = lock.arbiter.request(group, mode, now)
  wake = if lock.arbiter.status(ticket) == :waiting { some(lock.add_sleeper(ticket)) } else { none }
  lock.wake_waiters()
  (ticket, wake)
}

// Returns how long a waiter may sleep unless it's woken, or none if it now holds the lock.
internal fn Stripe.time_to_sleep(edit self, _stripe: Int, key: Notify, ticket: Ticket) -> Duration?
    uses Clock, tasks {
  edit lock = @lock(key)
  now = Clock.monotonic_micros()
  lock.arbiter.advance(now)
  wakes_at = if lock.arbiter.next_alarm() is some(alarm) and alarm.ticket == ticket {
    some(alarm.at)
  } else {
    none
  }

  lock.sleeper(ticket).wakes_at = wakes_at
  lock.wake_waiters()
  if lock.arbiter.status(ticket) == :holding { return none }
  if wakes_at is some(at) { (at - now) * 1us } else { forever }
}

// Releases a lock, or gives up waiting for it. As a cleanup, it may be repeated or come late.
internal fn Stripe.release(edit self, _stripe: Int, key: Notify, ticket: Ticket) uses Clock, tasks {
  edit lock = @locks.get(key) else return
  now = Clock.monotonic_micros()
  if lock.arbiter.try_leave(ticket, now) { return }

  lock.arbiter.release(ticket, now)
  lock.wake_waiters()
}

internal fn Stripe.report(edit self, _stripe: Int, key: Notify) -> Report uses Clock, tasks {
  edit lock = @lock(key)
  lock.arbiter.advance(Clock.monotonic_micros())
  lock.wake_waiters()
  groups = List.filled_by(lock.names.size, group => {
    arbiter.GroupReport { weight, held, longest_wait } = lock.arbiter.report(group)
    GroupReport {
      name: lock.names[group],
      weight,
      held: held * 1us,
      longest_wait: longest_wait * 1us,
    }
  })

  Report { held: lock.arbiter.total_held() * 1us, groups }
}

fn Stripe.lock(self, key: Notify) -> edit LockState {
  @locks.get(key) else panic("a lock has to be used under the `with` in which it was made")
}

fn LockState.add_sleeper(edit self, ticket: Ticket) -> Notify {
  wake = Notify.new()
  @sleepers.grow_to(ticket.slot + 1, none)

  // It's about to call `time_to_sleep`, so no alarm has to wake it.
  @sleepers[ticket.slot] = Sleeper { wake, wakes_at: @arbiter.now() }
  wake
}

fn LockState.sleeper(self, ticket: Ticket) -> edit Sleeper {
  @sleepers[ticket.slot] else panic("every waiter has a sleeper")
}

// Wakes those who were just granted the lock, and the alarm's waiter if it would oversleep. This
// has to follow every call that tells the arbiter the time, except by the shortcut.
fn LockState.wake_waiters(edit self) {
  for ticket in @arbiter.granted { @sleeper(ticket).wake.wake_all() }

  alarm = @arbiter.next_alarm() else return
  edit sleeper = @sleeper(alarm.ticket)
  if sleeper.wakes_at is some(at) and at <= alarm.at { return }
  sleeper.wakes_at = alarm.at
  sleeper.wake.wake_all()
}
