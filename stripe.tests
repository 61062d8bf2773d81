// That waiters wake when they're due, and that the locks of one stripe are kept apart.

import sim
import ./support/room { Occupants, Room }
import ./support/timing { time_of }
import ./tests/visits { after, visit }

with Locks = provider(), Room = Occupants {}

test "a waiter wakes by itself when a slice ends on a free lock" {
  sim.set_max_delay(0ms)
  lock = Lock.new(Options { slice: 20ms, linger: forever })
  visit(lock, lock.add_group("desk"), :write, 1ms)
  expect time_of(() => visit(lock, lock.add_group("audit"), :write, 0s)) == 19ms
}

// The desk holds the lock for `hold` at a time, with the given pauses before each hold. This
// returns when the audit, which asks at 1 ms, got the lock.
fn handover_at(linger: Duration, hold: Duration, pauses: [Duration]) -> Duration {
  sim.set_max_delay(0ms)
  lock = Lock.new(Options { slice: 20ms, linger })
  (desk, audit) = (lock.add_group("desk"), lock.add_group("audit"))
  (_, waited) = tasks.all(
    () => for pause in pauses { after(pause, () => visit(lock, desk, :write, hold)) },
    () => time_of(() => after(1ms, () => visit(lock, audit, :write, 0s))),
  )

  waited
}

test handover_at {
  3ms, 4ms, [0s]                => 7ms
  0s, 4ms, [0s]                 => 4ms
  forever, 4ms, [0s]            => 20ms
  3ms, 4ms, [0s, 2ms]           => 13ms
  3ms, 4ms, [0s, 3ms]           => 7ms
  3ms, 1ms, [0s, 1ms, 1ms]      => 8ms
  3ms, 5ms, [0s, 2ms, 2ms]      => 20ms
  3ms, 4ms, [0s, 2ms, 2ms, 2ms] => 22ms
}

test "by default a slice ends 50 µs after its owner has gone" {
  sim.set_max_delay(0ms)
  lock = Lock.new()
  visit(lock, lock.add_group("desk"), :write, 0s)
  audit = lock.add_group("audit")
  expect Options {}.linger == 50us
  expect visit(lock, audit, :write, 0s, timeout: 0s) fails CancelReason.timed_out

  // In tests, a timer is rounded up to 1 ms.
  expect time_of(() => visit(lock, audit, :write, 0s)) == 1ms
}

test "a waiter isn't woken over and over by a long hold or by brief ones" {
  (hold, count) = each((19ms, 1), (0s, 1000))
  sim.set_max_delay(0ms)
  lock = Lock.new(Options { slice: 20ms, linger: 2ms })
  (desk, audit) = (lock.add_group("desk"), lock.add_group("audit"))
  _ = tasks.all(
    () => {
      visit(lock, desk, :write, 2ms)
      for _ in 0..count { visit(lock, desk, :write, hold) }
    },
    () => after(1ms, () => visit(lock, audit, :write, 0s)),
  )

  expect Locks.time_to_sleep.calls.size <= 5
}

test "a heavy user wakes by itself when it has cooled off" {
  sim.set_max_delay(0ms)
  lock = Lock.new(Options { slice: 0s, max_credit: 0s, idle_after: 1s })
  export_job = lock.add_group("export")
  visit(lock, lock.add_group("desk", weight: 3), :write, 0s)
  visit(lock, export_job, :write, 50ms)
  expect time_of(() => visit(lock, export_job, :write, 0s)) == 150ms
}

test "a reader wakes by itself when the last writer turns idle, and its next write sits out" {
  sim.set_max_delay(0ms)
  lock = Lock.new(Options { max_credit: 0s })
  (export_job, desk) = (lock.add_group("export"), lock.add_group("desk", weight: 100))
  visit(lock, desk, :read, 0s)
  (waits, _) = tasks.all(
    () => {
      visit(lock, export_job, :write, 20ms)
      [Mode.read, :read, :write].map(mode => time_of(() => visit(lock, export_job, mode, 0s)))
    },
    () => for _ in 0..50 { after(50ms, () => visit(lock, desk, :read, 0s)) },
  )

  expect waits == [100ms, 0s, 1900ms]
}

test "a group that's added after a quiet spell starts with no credit" {
  sim.set_max_delay(0ms)
  lock = Lock.new()
  visit(lock, lock.add_group("desk", weight: 3), :write, 0s)
  export_job = after(50ms, () => lock.add_group("export"))
  visit(lock, export_job, :write, 10ms)
  expect time_of(() => visit(lock, export_job, :write, 0s)) == 30ms
}

test "a reader joins a long read once the reading group's writer has fallen behind it in line" {
  sim.set_max_delay(0ms)
  lock = Lock.new(Options { max_credit: 0s })
  (export_job, desk) = (lock.add_group("export"), lock.add_group("desk"))
  _ = tasks.all(
    () => visit(lock, desk, :write, 20ms),
    () => after(1ms, () => visit(lock, export_job, :read, 1s)),
    () => after(2ms, () => visit(lock, export_job, :write, 0s)),
    () => after(21ms, () => visit(lock, desk, :read, 0s)),
  )

  // The export draws level with the desk at 39 ms. In tests, a timer is rounded up to 1 ms.
  expect 18ms < lock.report().groups[1].longest_wait <= 19ms
}

test "when the waiter that was keeping time gives up, the next one takes over" {
  sim.set_max_delay(0ms)
  lock = Lock.new(Options { slice: 20ms, linger: forever })
  visit(lock, lock.add_group("desk"), :write, 0s)
  audit = lock.add_group("audit")
  (_, waited) = tasks.all(
    () => {
      expect visit(lock, audit, :write, 0s, timeout: 5ms) fails CancelReason.timed_out
    },
    () => time_of(() => visit(lock, audit, :write, 0s)),
  )

  expect waited == 20ms
}

test "if a report is the first to see a slice end, it wakes all who were waiting" {
  sim.set_max_delay(0ms)
  lock = Lock.new(Options { slice: 20ms, linger: forever })
  visit(lock, lock.add_group("desk"), :write, 0s)
  audit = lock.add_group("audit")
  _ = tasks.all(
    () => tasks.each_index(2, _ => visit(lock, audit, :read, 10ms)),
    () => {
      _ = tasks.sleep(1ms)
      sim.block_core(25ms)
      lock.report()
    },
  )

  expect Room.most_inside() == 2
}

test "locks are independent, even on the same stripe" {
  locks = List.filled_by(stripe_count + 1, _ => Lock.new())
  groups = locks.map(lock => lock.add_group("desk"))
  inner = locks[0].write(groups[0], () => {
    locks[stripe_count].write(groups[stripe_count], 0s, () => "free")
  })

  expect inner == "free"
}

test "a late cleanup leaves alone the lock that took its own lock's place" {
  var stripe = Stripe {}
  options = arbiter.Options { slice: 0, max_credit: 0, idle_after: 0 }
  closed = stripe.open(0, Notify.new(), options)
  (stale, _) = stripe.request(0, closed, stripe.add_group(0, closed, "desk", 1, false), :write)
  stripe.close(0, closed)

  current = stripe.open(0, Notify.new(), options)
  (ticket, _) = stripe.request(0, current, stripe.add_group(0, current, "desk", 1, false), :write)
  expect current.index == closed.index and ticket == stale

  stripe.release(0, closed, stale)
  stripe.close(0, closed)
  expect stripe.lock(current).arbiter.status(ticket) == :holding
}
