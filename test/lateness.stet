// Checks on the real clock that a waiter wakes about as promptly as a plain sleep would end. No
// simulated test can, since there every timer is rounded up to a millisecond.
//
// A busy machine only ever adds delay, so each wait is judged by the best of many tries.

import fairlock { Lock, Locks, Options }
import random
import tasks { CancelReason }
import ../support/timing { time_of }

const tries = 200

// How much later than a plain sleep a wait may end.
const margin = 150us

// `measure` returns how long it took for something that was due after `length`.
fn check(name: Str, length: Duration, measure: fn() -> Duration fails CancelReason) {
  var best = forever, best_sleep = forever
  for _ in 0..tries {
    best_sleep = min(best_sleep, time_of(() => { _ = Timer.sleep(length) }))
    taken = measure()
    if taken < length { panic("{name} of {length} took only {taken}") }
    best = min(best, taken)
    if best <= best_sleep + margin and best_sleep <= length + margin { return }
  }

  if best > best_sleep + margin {
    panic("{name} of {length} took {best}, and a sleep {best_sleep}")
  }
}

fn wait_out_slice(slice: Duration, linger: Duration) -> Duration {
  lock = Lock.new(Options { slice, linger })
  (desk, audit) = (lock.add_group("desk"), lock.add_group("audit"))
  time_of(() => {
    lock.write(desk, () => {})
    lock.write(audit, () => {})
  })
}

// Beside so weighty a desk, the export sits out until the desk turns idle.
fn cool_off(idle_after: Duration) -> Duration {
  lock = Lock.new(Options { slice: 0s, max_credit: 0s, idle_after })
  (desk, export_job) = (lock.add_group("desk", weight: 1_000_000), lock.add_group("export"))
  time_of(() => {
    lock.write(desk, () => {})
    lock.write(export_job, () => { _ = Timer.sleep(1us) })
    lock.write(export_job, () => {})
  })
}

fn time_out(timeout: Duration) -> Duration {
  lock = Lock.new(Options { slice: forever, linger: forever })
  (desk, audit) = (lock.add_group("desk"), lock.add_group("audit"))
  lock.write(desk, () => {})
  time_of(() => lock.write(audit, timeout, () => {}) catch :timed_out {})
}

fn main() {
  var rng = random.new(1)
  var lengths: List<Duration> = [50us, 200us, 1ms]
  for _ in 0..30 { lengths.push((1 + rng.below(1 << (6 + rng.below(8)))) * 1us) }

  with Locks = fairlock.provider() {
    for length in lengths {
      check("a timeout", length, () => time_out(length))
      check("a cooling-off period", length, () => cool_off(length))
      check("a slice", length, () => wait_out_slice(slice: length, linger: forever))
      check("a linger", length, () => wait_out_slice(slice: forever, linger: length))
    }
  }
}
