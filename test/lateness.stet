// Checks on the real clock that a waiter wakes about as promptly as a plain sleep would end. No
// simulated test can, since there every timer is rounded up to a millisecond.
//
// A busy machine only ever adds delay, so each wait is judged by the best of many tries.

import fairlock { Lock, Locks, Options }
import tasks { CancelReason }

const tries = 200

// How much later than a plain sleep a wait may end.
const margin = 150us

fn time_of<E>(work: fn() fails E) -> Duration fails E {
  start = Clock.monotonic()
  work()
  Clock.monotonic() - start
}

// `measure` returns how long it took for something that was due after `length`.
fn check(name: Str, length: Duration, measure: fn() -> Duration fails CancelReason) {
  var best = forever, best_sleep = forever
  for _ in 0..tries {
    best_sleep = min(best_sleep, time_of(() => { _ = Timer.sleep(length) }))
    best = min(best, measure())
    if best <= best_sleep + margin and best_sleep <= length + margin { return }
  }

  if best > best_sleep + margin {
    panic("{name} of {length} took {best}, and a sleep {best_sleep}")
  }
}

fn wait_out_slice(slice: Duration) -> Duration {
  lock = Lock.new(Options { slice })
  (desk, audit) = (lock.add_group("desk"), lock.add_group("audit"))
  time_of(() => {
    lock.write(desk, () => {})
    lock.write(audit, () => {})
  })
}

fn main() {
  with Locks = fairlock.provider() {
    for slice in [50us, 200us] { check("a slice", slice, () => wait_out_slice(slice)) }
  }
}
