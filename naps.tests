// When a woken waiter naps beside a busy core of its own group, and when it mustn't.

import sim
import ./support/room { Occupants, Room }
import ./support/timing { time_of }
import ./tests/visits { visit }

with Locks = provider(), Room = Occupants {}

// Stands for a core that makes brief calls whenever the clock is read, from 2 ms until `stops_at`.
data BusyCore { stripe: Int, address: Address, started: MonotonicTime, stops_at: Duration }

BusyCore is Clock {
  forward now, monotonic_micros

  fn monotonic(self) -> MonotonicTime {
    @make_calls()
    Clock.monotonic()
  }
}

fn BusyCore.make_calls(self) {
  if not (2ms <= Clock.monotonic() - @started < @stops_at) { return }

  for _ in 0..=busy_passes {
    (ticket, _) = Locks.request(@stripe, @address, 0, :write)
    Locks.release(@stripe, @address, ticket)
  }
}

// A writer asks at 1 ms, behind a hold of 2 ms that begins a slice. This returns when it got the
// lock. `other` starts at 0 ms, and is given the lock and the slice's owner.
fn wait_among<E>(
  slice: Duration,
  stops_at: Duration,
  timeout: Duration,
  other: fn(Lock, Group) fails E | CancelReason,
) -> Duration fails E | CancelReason {
  sim.set_max_delay(0ms)
  lock = Lock.new(Options { slice })
  desk = lock.add_group("desk")
  started = Clock.monotonic()
  busy_core = BusyCore { stripe: lock.stripe, address: lock.address, started, stops_at }
  (_, entered_at, _) = tasks.all(
    () => {
      visit(lock, desk, :write, 2ms)
      busy_core.make_calls()
    },
    () => with Clock = busy_core {
      _ = tasks.sleep(1ms)
      lock.write(desk, timeout, () => Clock.monotonic())
    },
    () => other(lock, desk),
  )

  entered_at - started
}

fn wait_beside_busy_core(stops_at: Duration, timeout: Duration) -> Duration {
  wait_among(8ms, stops_at, timeout, (_, _) => {})
}

// In tests, each nap is rounded up to 1 ms.
test wait_beside_busy_core {
  0ms, forever => 2ms
  3ms, forever => 3ms
  1h, forever  => 8ms
  1h, 5ms      => 2ms
  1h, 1h       => 2ms
}

test "a waiter whose task has a deadline doesn't nap" {
  expect tasks.limit_waits(each(6ms, 1h), () => wait_beside_busy_core(1h, forever)) == 2ms
}

test "nobody naps while another group's caller waits with a timeout" {
  expect wait_among(8ms, 1h, forever, (lock, _) => {
    _ = tasks.sleep(1ms)
    lock.write(lock.add_group("audit"), 1h, () => {})
  }) == 2ms
}

// The fifth nap would last from 10 ms to 16 ms, and the lock is held from 11 ms to 13 ms.
test "a caller that gets in line behind a napper doesn't lose its timeout" {
  expect wait_among(16ms, 1h, forever, (lock, desk) => {
    _ = tasks.sleep(11ms)
    _ = tasks.all(
      () => visit(lock, desk, :write, 2ms),
      () => {
        _ = tasks.sleep(1ms)
        lock.write(desk, 2ms, () => {})
      },
    )
  }) == 13ms
}

test "naps begin again once a caller with a timeout has gone" {
  expect wait_among(8ms, 1h, forever, (lock, desk) => {
    _ = tasks.sleep(1ms)
    expect lock.write(desk, 0s, () => {}) fails CancelReason.timed_out
  }) == 8ms
}

test "a cancel ends a nap" {
  expect tasks.cancel_when(
    () => wait_beside_busy_core(1h, forever),
    () => { _ = tasks.sleep(3ms) },
  ) fails CancelReason.by_sibling
}

test "a waiter doesn't nap for brief calls that its own core has finished" {
  sim.set_max_delay(0ms)
  lock = Lock.new(Options { slice: 8ms })
  desk = lock.add_group("desk")
  (_, waited) = tasks.all(
    () => {
      visit(lock, desk, :write, 2ms)
      for _ in 0..100 {
        lock.write(desk, () => {})
      }
    },
    () => {
      _ = tasks.sleep(1ms)
      time_of(() => visit(lock, desk, :write, 0s))
    },
  )

  expect waited == 1ms
}

fn next_nap(callers: Size, napped: Duration) -> Duration? {
  Passing { passes: 0, slice_left: 1s, callers }.next_nap(napped)
}

test next_nap {
  2, 0s    => 125us
  2, 500us => 500us
  2, 8ms   => 2ms
  2, 10ms  => none
  200, 0s  => 100us
  1000, 0s => none
}
