// Lets a woken waiter sleep on while another core of its own group is making very brief calls.
//
// Such a core uses the lock as fast as it can be used. If the waiter joined in, the two would only
// pass its memory back and forth until one of them had to sleep again, which halves the calls that
// are made. To the arbiter, a napping waiter is just one that's slow to wake.
//
// A nap holds up the whole line, and a timer can be late by more than a short timeout lasts. So
// nobody naps while any waiter is *hurried*, which means that it has a timeout or a deadline.

part of fairlock

// Naps double from this length, so a lock that its busy caller has left isn't idle for long.
const first_nap = 125us

// Timers aren't precise enough for less.
const shortest_nap = 50us

// A group's callers divide this between them, so that a long queue still moves.
const nap_budget = 20ms

// A core counts as busy if it takes the lock this often while the waiter reads the clock that
// often. A call with no work in it takes about as long as five readings.
const busy_passes = 3
const clock_readings = 32

// `passes` counts all the lock's brief holds, and `callers` the group's open requests.
internal data Passing { passes: Int, slice_left: Duration, callers: Size }

// Returns how long a waiter may nap next, if it has napped for `napped` so far.
fn Passing.next_nap(self, napped: Duration) -> Duration? {
  limit = min(@slice_left, nap_budget / @callers - napped)
  if limit < shortest_nap { none } else { min(limit, max(napped, first_nap)) }
}

// Takes a nap if that helps, and returns how long it took. It returns none if it's time to look at
// the lock, as it is when the nap was cut short by a grant, a cancel or a hurried waiter.
fn Hold.nap(self, wake: Notify, napped: Duration) -> Duration? {
  before = try Locks.passing(@stripe, @address, @ticket)
  length = try before.next_nap(napped)

  // This doesn't wait, so any passes meanwhile come from a core that's running right now.
  for _ in 0..clock_readings { _ = Clock.monotonic() }
  tasks.cancel_on_wake(wake, () => {
    after = try Locks.passing(@stripe, @address, @ticket)
    if after.passes - before.passes < busy_passes { return none }

    started = Clock.monotonic()
    if sleep_precisely(length) { some(Clock.monotonic() - started) } else { none }
  })
}
