import cores
import sim
import ./support/room { Occupants, Room }
import ./support/timing { time_of }
import ./tests/inputs { WeightUpTo3 }

with Locks = provider(), Room = Occupants {}

fn Lock.visit(self, group: Group, mode: Mode, length: Duration, timeout: Duration = forever) {
  match mode {
    :write => @write(group, timeout, () => stay(mode, length))
    :read => @read(group, timeout, () => stay(mode, length))
  }
}

fn stay(mode: Mode, length: Duration) {
  Room.enter(mode)
  _ = tasks.sleep(length)
  Room.leave(mode)
}

fn after<R: Any, E>(delay: Duration, work: fn() -> R fails E) -> R fails E {
  _ = tasks.sleep(delay)
  work()
}

data Broken {}

test "work's result or failure is passed on, and the lock is released" {
  lock = Lock.new()
  desk = lock.add_group("desk")
  expect lock.write(desk, () => 7) == 7
  expect lock.read(desk, () => if true { fail Broken {} }) fails Broken {}
  expect lock.write(desk, 0s, () => "free") == "free"
}

test "readers of different groups overlap" {
  sim.set_max_delay(0ms)
  lock = Lock.new()
  groups = [lock.add_group("desk"), lock.add_group("audit")]
  taken = time_of(() => tasks.each_index(4, n => lock.visit(groups[n % 2], :read, 10ms)))
  expect taken == 10ms and Room.most_inside() == 4
}

test "a waiter wakes by itself when a slice ends on a free lock" {
  sim.set_max_delay(0ms)
  lock = Lock.new(Options { slice: 20ms, linger: forever })
  lock.visit(lock.add_group("desk"), :write, 1ms)
  expect time_of(() => lock.visit(lock.add_group("audit"), :write, 0s)) == 19ms
}

// The desk holds the lock for `hold` at a time, with the given pauses before each hold. This
// returns when the audit, which asks at 1 ms, got the lock.
fn handover_at(linger: Duration, hold: Duration, pauses: [Duration]) -> Duration {
  sim.set_max_delay(0ms)
  lock = Lock.new(Options { slice: 20ms, linger })
  (desk, audit) = (lock.add_group("desk"), lock.add_group("audit"))
  (_, waited) = tasks.all(
    () => for pause in pauses { after(pause, () => lock.visit(desk, :write, hold)) },
    () => time_of(() => after(1ms, () => lock.visit(audit, :write, 0s))),
  )

  waited
}

test handover_at {
  3ms, 4ms, [0s]                => 7ms
  0s, 4ms, [0s]                 => 4ms
  forever, 4ms, [0s]            => 20ms
  3ms, 4ms, [0s, 2ms]           => 13ms
  3ms, 4ms, [0s, 3ms]           => 7ms
  3ms, 1ms, [0s, 1ms, 1ms]      => 8ms
  3ms, 5ms, [0s, 2ms, 2ms]      => 20ms
  3ms, 4ms, [0s, 2ms, 2ms, 2ms] => 22ms
}

test "by default a slice ends 50 µs after its owner has gone" {
  sim.set_max_delay(0ms)
  lock = Lock.new()
  lock.visit(lock.add_group("desk"), :write, 0s)
  audit = lock.add_group("audit")
  expect Options {}.linger == 50us
  expect lock.visit(audit, :write, 0s, timeout: 0s) fails CancelReason.timed_out

  // In tests, a timer is rounded up to 1 ms.
  expect time_of(() => lock.visit(audit, :write, 0s)) == 1ms
}

fn lock_with(linger: Duration) { _ = Lock.new(Options { linger }) }

test "a negative linger is refused" {
  sim.allow_panics(1)
  expect tasks.isolated(() => lock_with(linger: -1us)) fails tasks.StopReport { .. }
}

test "a waiter isn't woken over and over by a long hold or by brief ones" {
  (hold, count) = each((19ms, 1), (0s, 1000))
  sim.set_max_delay(0ms)
  lock = Lock.new(Options { slice: 20ms, linger: 2ms })
  (desk, audit) = (lock.add_group("desk"), lock.add_group("audit"))
  _ = tasks.all(
    () => {
      lock.visit(desk, :write, 2ms)
      for _ in 0..count { lock.visit(desk, :write, hold) }
    },
    () => after(1ms, () => lock.visit(audit, :write, 0s)),
  )

  expect Locks.time_to_sleep.calls.size <= 5
}

test "a heavy user wakes by itself when it has cooled off" {
  sim.set_max_delay(0ms)
  lock = Lock.new(Options { slice: 0s, max_credit: 0s, idle_after: 1s })
  export_job = lock.add_group("export")
  lock.visit(lock.add_group("desk", weight: 3), :write, 0s)
  lock.visit(export_job, :write, 50ms)
  expect time_of(() => lock.visit(export_job, :write, 0s)) == 150ms
}

test "a reader wakes by itself when the last writer turns idle, and its next write sits out" {
  sim.set_max_delay(0ms)
  lock = Lock.new(Options { max_credit: 0s })
  (export_job, desk) = (lock.add_group("export"), lock.add_group("desk", weight: 100))
  lock.visit(desk, :read, 0s)
  (waits, _) = tasks.all(
    () => {
      lock.visit(export_job, :write, 20ms)
      [Mode.read, :read, :write].map(mode => time_of(() => lock.visit(export_job, mode, 0s)))
    },
    () => for _ in 0..50 { after(50ms, () => lock.visit(desk, :read, 0s)) },
  )

  expect waits == [100ms, 0s, 1900ms]
}

test "a group that's added after a quiet spell starts with no credit" {
  sim.set_max_delay(0ms)
  lock = Lock.new()
  lock.visit(lock.add_group("desk", weight: 3), :write, 0s)
  export_job = after(50ms, () => lock.add_group("export"))
  lock.visit(export_job, :write, 10ms)
  expect time_of(() => lock.visit(export_job, :write, 0s)) == 30ms
}

test "a reader joins a long read once the reading group's writer has fallen behind it in line" {
  sim.set_max_delay(0ms)
  lock = Lock.new(Options { max_credit: 0s })
  (export_job, desk) = (lock.add_group("export"), lock.add_group("desk"))
  _ = tasks.all(
    () => lock.visit(desk, :write, 20ms),
    () => after(1ms, () => lock.visit(export_job, :read, 1s)),
    () => after(2ms, () => lock.visit(export_job, :write, 0s)),
    () => after(21ms, () => lock.visit(desk, :read, 0s)),
  )

  // The export draws level with the desk at 39 ms. In tests, a timer is rounded up to 1 ms.
  expect 18ms < lock.report().groups[1].longest_wait <= 19ms
}

test "when the waiter that was keeping time gives up, the next one takes over" {
  sim.set_max_delay(0ms)
  lock = Lock.new(Options { slice: 20ms, linger: forever })
  lock.visit(lock.add_group("desk"), :write, 0s)
  audit = lock.add_group("audit")
  (_, waited) = tasks.all(
    () => {
      expect lock.visit(audit, :write, 0s, timeout: 5ms) fails CancelReason.timed_out
    },
    () => time_of(() => lock.visit(audit, :write, 0s)),
  )

  expect waited == 20ms
}

test "a caller that's past its deadline or canceled doesn't get the lock" {
  lock = Lock.new()
  desk = lock.add_group("desk")
  lock.write(desk, () => {
    expect lock.visit(desk, :read, 0s, timeout: 0s) fails CancelReason.timed_out
    expect tasks.limit_waits(5ms, () => lock.visit(desk, :read, 0s)) fails CancelReason.timed_out
    expect tasks.cancel_when(
      () => lock.visit(desk, :read, 0s),
      () => { _ = tasks.sleep(5ms) },
    ) fails CancelReason.by_sibling
  })

  tasks.limit_waits(1ms, () => {
    _ = tasks.sleep(1s)
    expect lock.visit(desk, :write, 0s) fails CancelReason.timed_out
  })

  expect Room.visits() == 0
  expect lock.visit(desk, :write, 0s, timeout: 0s) succeeds
}

test "being woken doesn't count as a cancel, and a canceled task's cleanup can still wait" {
  lock = Lock.new()
  (desk, audit) = (lock.add_group("desk"), lock.add_group("audit"))
  _ = tasks.all(
    () => lock.visit(desk, :write, 20ms),
    () => after(5ms, () => {
      expect tasks.within(1s, () => lock.visit(audit, :write, 20ms)) is :whole(_)
    }),
    () => tasks.limit_waits(
      5ms,
      () => after(1s, () => as_cleanup(() => lock.visit(audit, :write, 0s))),
    ),
  )

  expect Room.visits() == 3
}

test "a holder that panics releases the lock" {
  sim.allow_panics(1)
  lock = Lock.new()
  desk = lock.add_group("desk")
  expect tasks.isolated(() => lock.write(desk, () => if true {
    panic("a bug")
  })) fails tasks.StopReport { .. }

  expect lock.visit(desk, :write, 0s, timeout: 1s) succeeds
}

test "a group can't be used with another lock" {
  sim.allow_panics(3)
  (first, second) = (Lock.new(), Lock.new())
  _ = second.add_group("audit")
  desk = first.add_group("desk")
  expect tasks.isolated(() => second.visit(desk, :write, 0s)) fails tasks.StopReport { .. }
  expect tasks.isolated(() => second.should_give_way(desk)) fails tasks.StopReport { .. }
  expect tasks.isolated(() => second.set_weight(desk, 2)) fails tasks.StopReport { .. }
}

fn Lock.set_any_weight(self, group: Group, weight: Int) { @set_weight(group, weight) }

test "a new weight that's out of range is refused, and the lock carries on" {
  sim.allow_panics(1)
  lock = Lock.new()
  desk = lock.add_group("desk", weight: 3)
  weight = each(-1, 0, 1_000_001)
  expect tasks.isolated(() => lock.set_any_weight(desk, weight)) fails tasks.StopReport { .. }
  expect lock.write(desk, 0s, () => lock.report().groups[0].weight) == 3
}

test "locks are independent, even on the same stripe" {
  locks = List.filled_by(stripe_count + 1, _ => Lock.new())
  groups = locks.map(lock => lock.add_group("desk"))
  inner = locks[0].write(groups[0], () => {
    locks[stripe_count].write(groups[stripe_count], 0s, () => "free")
  })

  expect inner == "free"
}

test "a late cleanup leaves alone the lock that took its own lock's place" {
  var stripe = Stripe {}
  options = arbiter.Options { slice: 0, max_credit: 0, idle_after: 0 }
  closed = stripe.open(0, Notify.new(), options)
  (stale, _) = stripe.request(0, closed, stripe.add_group(0, closed, "desk", 1, false), :write)
  stripe.close(0, closed)

  current = stripe.open(0, Notify.new(), options)
  (ticket, _) = stripe.request(0, current, stripe.add_group(0, current, "desk", 1, false), :write)
  expect current.index == closed.index and ticket == stale

  stripe.release(0, closed, stale)
  stripe.close(0, closed)
  expect stripe.lock(current).arbiter.status(ticket) == :holding
}

test "a report has each group's time and longest wait, up to now" {
  sim.set_max_delay(0ms)
  lock = Lock.new()
  (export_job, desk) = (lock.add_group("export"), lock.add_group("desk", weight: 3))
  (_, _, midway) = tasks.all(
    () => lock.visit(export_job, :write, 50ms),
    () => {
      _ = tasks.sleep(10ms)
      lock.visit(desk, :read, 4ms)
    },
    () => {
      _ = tasks.sleep(30ms)
      lock.report()
    },
  )

  expect midway.held == 30ms and midway.groups[1].longest_wait == 20ms
  expect lock.report() == Report {
    held: 54ms,
    groups: [
      GroupReport { name: "export", weight: 1, held: 50ms, longest_wait: 0s },
      GroupReport { name: "desk", weight: 3, held: 4ms, longest_wait: 40ms },
    ],
  }
}

test "if a report is the first to see a slice end, it wakes all who were waiting" {
  sim.set_max_delay(0ms)
  lock = Lock.new(Options { slice: 20ms, linger: forever })
  lock.visit(lock.add_group("desk"), :write, 0s)
  audit = lock.add_group("audit")
  _ = tasks.all(
    () => tasks.each_index(2, _ => lock.visit(audit, :read, 10ms)),
    () => {
      _ = tasks.sleep(1ms)
      sim.block_core(25ms)
      lock.report()
    },
  )

  expect Room.most_inside() == 2
}

// Holds the lock for rows of 1 ms until it's told to give way, and returns how many it did.
fn Lock.do_rows(self, group: Group, mode: Mode, most: Int) -> Int {
  match mode {
    :write => @write(group, () => @stay_for_rows(group, mode, most))
    :read => @read(group, () => @stay_for_rows(group, mode, most))
  }
}

fn Lock.stay_for_rows(self, group: Group, mode: Mode, most: Int) -> Int {
  for done in 1..most {
    stay(mode, 1ms)
    if @should_give_way(group) { return done }
  }

  stay(mode, 1ms)
  most
}

// The desk asks at 3 ms, and the export's slice ends at 10 ms.
fn rows_before_giving_way(export_mode: Mode, desk_mode: Mode) -> Int {
  sim.set_max_delay(0ms)
  lock = Lock.new(Options { slice: 10ms })
  (export_job, desk) = (lock.add_group("export"), lock.add_group("desk"))
  (rows, _) = tasks.all(
    () => lock.do_rows(export_job, export_mode, most: 50),
    () => after(3ms, () => lock.visit(desk, desk_mode, 0s)),
  )

  expect not lock.should_give_way(export_job)
  rows
}

test rows_before_giving_way {
  :write, :write => 10
  :write, :read  => 10
  :read, :write  => 10
  :read, :read   => 50
}

test "a holder is told to give way though the waiter's timer is late, and keeps the lock" {
  sim.set_max_delay(0ms)
  lock = Lock.new(Options { slice: 10ms })
  (export_job, desk) = (lock.add_group("export"), lock.add_group("desk"))
  _ = tasks.all(
    () => lock.write(export_job, () => {
      _ = tasks.sleep(2ms)
      expect not lock.should_give_way(export_job)
      sim.block_core(8ms)
      expect lock.should_give_way(export_job) and not lock.should_give_way(desk)
      stay(:write, 5ms)
    }),
    () => after(1ms, () => lock.visit(desk, :write, 0s)),
  )

  expect lock.report().groups[1].longest_wait == 14ms
}

// Beside a desk of weight 3, a borrowing export writes for 20 ms, and so has 60 ms to sit out.
fn Lock.with_export_in_debt(self) -> (Group, Group) {
  sim.set_max_delay(0ms)
  (export_job, desk) = (@add_group("export", is_borrower: true), @add_group("desk", weight: 3))
  @visit(desk, :write, 0s)
  @visit(export_job, :write, 20ms)
  (export_job, desk)
}

test "a borrower gets an idle lock without waiting, and the report says for how long" {
  lock = Lock.new(Options { linger: 0s })
  (export_job, _) = lock.with_export_in_debt()
  lock.visit(export_job, each(Mode.all), 30ms, timeout: 0s)
  expect lock.report().groups[0]
    == GroupReport { name: "export", weight: 1, held: 50ms, longest_wait: 0s, borrowed: 30ms }
}

test "a borrower gives way, and wakes by itself when it may borrow again" {
  lock = Lock.new(Options { linger: 0s })
  (export_job, desk) = lock.with_export_in_debt()
  (waited, _) = tasks.all(
    () => {
      lock.write(export_job, () => while not lock.should_give_way(export_job) { stay(:write, 7ms) })
      time_of(() => lock.visit(export_job, :write, 0s))
    },
    () => after(10ms, () => lock.visit(desk, :write, 1ms)),
  )

  report = lock.report()
  expect waited == 12ms and report.groups[0].borrowed == 10ms
  expect report.groups[1].longest_wait == 4ms
}

test "a borrower wakes by itself when another's slice ends" {
  lock = Lock.new(Options { slice: 10ms, linger: 3ms })
  (export_job, desk) = lock.with_export_in_debt()
  lock.visit(desk, each(Mode.all), 1ms)
  expect time_of(() => lock.visit(export_job, each(Mode.all), 0s)) == 3ms
}

test "a waiter wakes by itself to recall a loan from a borrower that never asks" {
  lock = Lock.new(Options { linger: 0s, max_credit: 0s, idle_after: 1s })
  (export_job, desk) = lock.with_export_in_debt()
  audit = lock.add_group("audit")

  // This takes the audit further ahead than the export, and leaves it 80 ms to sit out.
  lock.visit(audit, :write, 20ms)
  _ = tasks.all(
    () => lock.visit(export_job, :write, 200ms),
    () => after(1ms, () => lock.visit(audit, :write, 0s)),
  )

  expect lock.report().groups[0].borrowed == 80ms
  expect lock.visit(desk, :write, 0s, timeout: 0s) succeeds
}

test "a borrower that panics gives back its loan" {
  sim.allow_panics(1)
  lock = Lock.new(Options { linger: 0s })
  (export_job, desk) = lock.with_export_in_debt()
  expect tasks.isolated(() => lock.write(export_job, 0s, () => if true {
    panic("a bug")
  })) fails tasks.StopReport { .. }

  after(5ms, () => lock.visit(desk, :write, 5ms, timeout: 0s))
  expect lock.report().groups[0].borrowed == 0s
}

// An export of weight 1 writes for 30 ms beside an admin of weight 100, and asks again. The admin
// gets a new weight 10 ms later. This returns how long the export waits in all.
fn wait_with_new_weight(admin_weight: Weight) -> Duration {
  sim.set_max_delay(0ms)
  lock = Lock.new(Options { idle_after: 10s, linger: 0s })
  (admin, export_job) = (lock.add_group("admin", weight: 100), lock.add_group("export"))
  lock.visit(admin, :write, 0s)
  lock.visit(export_job, :write, 30ms)
  (waited, _) = tasks.all(
    () => time_of(() => lock.visit(export_job, :write, 0s)),
    () => after(10ms, () => lock.set_weight(admin, admin_weight)),
  )

  waited
}

// Large weights round a cooling-off period up by 1 µs, and in tests a timer is rounded up to 1 ms.
test wait_with_new_weight {
  100 => 3001ms
  1   => 70ms
  201 => 5991ms
}

test "work can give its own group a new weight, and the report carries on" {
  sim.set_max_delay(0ms)
  lock = Lock.new(Options { linger: 0s })
  (export_job, desk) = (lock.add_group("export"), lock.add_group("desk", weight: 3))
  lock.visit(desk, :write, 0s)
  lock.write(export_job, () => {
    stay(:write, 8ms)
    lock.set_weight(export_job, 3)
    stay(:write, 12ms)
  })

  lock.visit(export_job, :write, 5ms)
  expect lock.report().groups[0]
    == GroupReport { name: "export", weight: 3, held: 25ms, longest_wait: 24ms }
}

test "if a new weight is the first to see a slice end, it wakes all who were waiting" {
  sim.set_max_delay(0ms)
  lock = Lock.new(Options { slice: 20ms, linger: forever })
  lock.visit(lock.add_group("desk"), :write, 0s)
  audit = lock.add_group("audit")
  _ = tasks.all(
    () => tasks.each_index(2, _ => lock.visit(audit, :read, 10ms)),
    () => {
      _ = tasks.sleep(1ms)
      sim.block_core(25ms)
      lock.set_weight(audit, each(1, 2))
    },
  )

  expect Room.most_inside() == 2
}

test "a brief user gets its weight's share beside a long export" {
  sim.set_max_delay(0ms)
  lock = Lock.new()
  users = [(lock.add_group("export"), 50ms), (lock.add_group("desk", weight: 3), 1ms)]
  end = Clock.monotonic() + 2s
  _ = tasks.map(users, ((group, length)) => {
    while Clock.monotonic() < end { lock.visit(group, :write, length) }
  })

  [export_job, desk] = lock.report().groups else panic("there are two groups")
  expect (export_job.held - 500ms).abs() <= 50ms and (desk.held - 1500ms).abs() <= 50ms
  expect desk.longest_wait == 50ms
}

test "two groups that barely use their slices can't keep out a far weightier one" {
  sim.set_max_delay(0ms)
  lock = Lock.new(Options { linger: each(0s, 1us, 50us, 1ms, forever) })
  pollers = [lock.add_group("metrics"), lock.add_group("audit")]
  desk = lock.add_group("desk", weight: 1000)
  end = Clock.monotonic() + 1s
  _ = tasks.all(
    () => tasks.map(
      pollers,
      poller => while Clock.monotonic() < end { after(1ms, () => lock.visit(poller, :write, 0s)) },
    ),
    () => after(200ms, () => lock.visit(desk, :write, 0s)),
  )

  // Each of them may have 10 ms of credit, and then a slice of 2 ms.
  expect lock.report().groups[2].longest_wait <= 24ms
}

// Stands for a core that makes brief calls whenever the clock is read, from 2 ms until `stops_at`.
data BusyCore { stripe: Int, address: Address, started: MonotonicTime, stops_at: Duration }

BusyCore is Clock {
  forward now, monotonic_micros

  fn monotonic(self) -> MonotonicTime {
    @make_calls()
    Clock.monotonic()
  }
}

fn BusyCore.make_calls(self) {
  if not (2ms <= Clock.monotonic() - @started < @stops_at) { return }

  for _ in 0..=busy_passes {
    (ticket, _) = Locks.request(@stripe, @address, 0, :write)
    Locks.release(@stripe, @address, ticket)
  }
}

// A writer asks at 1 ms, behind a hold of 2 ms that begins a slice. This returns when it got the
// lock. `other` starts at 0 ms, and is given the lock and the slice's owner.
fn wait_among<E>(
  slice: Duration,
  stops_at: Duration,
  timeout: Duration,
  other: fn(Lock, Group) fails E | CancelReason,
) -> Duration fails E | CancelReason {
  sim.set_max_delay(0ms)
  lock = Lock.new(Options { slice })
  desk = lock.add_group("desk")
  started = Clock.monotonic()
  busy_core = BusyCore { stripe: lock.stripe, address: lock.address, started, stops_at }
  (_, entered_at, _) = tasks.all(
    () => {
      lock.visit(desk, :write, 2ms)
      busy_core.make_calls()
    },
    () => with Clock = busy_core {
      _ = tasks.sleep(1ms)
      lock.write(desk, timeout, () => Clock.monotonic())
    },
    () => other(lock, desk),
  )

  entered_at - started
}

fn wait_beside_busy_core(stops_at: Duration, timeout: Duration) -> Duration {
  wait_among(8ms, stops_at, timeout, (_, _) => {})
}

// In tests, each nap is rounded up to 1 ms.
test wait_beside_busy_core {
  0ms, forever => 2ms
  3ms, forever => 3ms
  1h, forever  => 8ms
  1h, 5ms      => 2ms
  1h, 1h       => 2ms
}

test "a waiter whose task has a deadline doesn't nap" {
  expect tasks.limit_waits(each(6ms, 1h), () => wait_beside_busy_core(1h, forever)) == 2ms
}

test "nobody naps while another group's caller waits with a timeout" {
  expect wait_among(8ms, 1h, forever, (lock, _) => {
    _ = tasks.sleep(1ms)
    lock.write(lock.add_group("audit"), 1h, () => {})
  }) == 2ms
}

// The fifth nap would last from 10 ms to 16 ms, and the lock is held from 11 ms to 13 ms.
test "a caller that gets in line behind a napper doesn't lose its timeout" {
  expect wait_among(16ms, 1h, forever, (lock, desk) => {
    _ = tasks.sleep(11ms)
    _ = tasks.all(
      () => lock.visit(desk, :write, 2ms),
      () => {
        _ = tasks.sleep(1ms)
        lock.write(desk, 2ms, () => {})
      },
    )
  }) == 13ms
}

test "naps begin again once a caller with a timeout has gone" {
  expect wait_among(8ms, 1h, forever, (lock, desk) => {
    _ = tasks.sleep(1ms)
    expect lock.write(desk, 0s, () => {}) fails CancelReason.timed_out
  }) == 8ms
}

test "a cancel ends a nap" {
  expect tasks.cancel_when(
    () => wait_beside_busy_core(1h, forever),
    () => { _ = tasks.sleep(3ms) },
  ) fails CancelReason.by_sibling
}

test "a waiter doesn't nap for brief calls that its own core has finished" {
  sim.set_max_delay(0ms)
  lock = Lock.new(Options { slice: 8ms })
  desk = lock.add_group("desk")
  (_, waited) = tasks.all(
    () => {
      lock.visit(desk, :write, 2ms)
      for _ in 0..100 {
        lock.write(desk, () => {})
      }
    },
    () => {
      _ = tasks.sleep(1ms)
      time_of(() => lock.visit(desk, :write, 0s))
    },
  )

  expect waited == 1ms
}

fn next_nap(callers: Size, napped: Duration) -> Duration? {
  Passing { passes: 0, slice_left: 1s, callers }.next_nap(napped)
}

test next_nap {
  2, 0s    => 125us
  2, 500us => 500us
  2, 8ms   => 2ms
  2, 10ms  => none
  200, 0s  => 100us
  1000, 0s => none
}

type Millis = Int where 0 <= it <= 5

data Visit { is_desk: Bool, mode: Mode, length: Millis, patience: Millis?, new_weight: Weight? }

test "on several cores, a writer overlaps nobody and every patient caller is served" (
  plans: [[Visit; 2]; 3],
  slice: Millis,
  linger: Millis,
  borrowers: (Bool, Bool),
) {
  lock = Lock.new(Options { slice: slice * 1ms, idle_after: 20ms, linger: linger * 1ms })
  desk = lock.add_group("desk", weight: 2, is_borrower: borrowers.0)
  audit = lock.add_group("audit", is_borrower: borrowers.1)
  served = simulate(only: [], () => cores.map(plans, plan => plan.count(visit => {
    timeout = visit.patience.map(millis => millis * 1ms) else forever
    group = if visit.is_desk { desk } else { audit }
    if visit.new_weight is some(weight) { lock.set_weight(group, weight) }
    lock.visit(group, visit.mode, visit.length * 1ms, timeout) catch :timed_out {
      expect visit.patience is not none
      return false
    }

    true
  })))

  report = lock.report()
  expect report.groups[0].held + report.groups[1].held == report.held
  expect report.groups.all(group => group.borrowed <= group.held)
  expect Room.visits() == served.sum()
  expect lock.visit(desk, :write, 0s, timeout: 1s) succeeds
}

type Errand =
  | pause(Millis)
  | add_group(WeightUpTo3, Bool)
  | visit(u8, Mode, Millis)
  | set_weight(u8, WeightUpTo3)

// Runs errands one after another, and returns how long each took.
fn run_errands(errands: [Errand], options: Options, is_watched: Bool) -> List<Duration> {
  lock = Lock.new(options)
  var groups = List.filled(1, lock.add_group("first")), times = List<Duration>()
  lock.visit(groups[0], :write, 0s)
  for errand in errands {
    if is_watched { _ = lock.report() }
    started = Clock.monotonic()
    match errand {
      :pause(length) => _ = tasks.sleep(length * 1ms)
      :add_group(weight, is_borrower) => groups.push(lock.add_group("later", weight, is_borrower))
      :visit(pick, mode, length) => lock.visit(groups[Int(pick) % groups.size], mode, length * 1ms)
      :set_weight(pick, weight) => lock.set_weight(groups[Int(pick) % groups.size], weight)
    }

    times.push(Clock.monotonic() - started)
  }

  times
}

// A report tells the arbiter the time, so this fails if any other call works from an old one.
test "asking for reports changes nobody's wait" (
  errands: List<Errand>,
  slice: Millis,
  linger: Millis,
) {
  sim.set_max_delay(0ms)
  options = Options { slice: slice * 1ms, idle_after: 20ms, linger: linger * 1ms }
  expect run_errands(errands, options, is_watched: false)
    == run_errands(errands, options, is_watched: true)
}

type GroupNumber = Int where 0 <= it < 3

// One that's impatient gives up after 2 ms.
data Reader { group: GroupNumber, asks_at: Millis, is_on_busy_core: Bool, is_impatient: Bool }

// Group 0 writes first, beside group 1, which is weightier and has just used the lock. Each reader
// that gets in stays for long. This returns when each patient one stopped waiting, if its core is
// idle.
//
// A unit of work that goes to sleep and never looks again stands for one whose core is busy.
fn entry_times(
  readers: [Reader],
  options: Options,
  write: Duration,
  report_at: Duration,
) -> List<Duration?> {
  lock = Lock.new(options)
  groups = [1, 3, 1].map(weight => lock.add_group("group", weight))
  lock.visit(groups[1], :read, 0s)
  _ = tasks.sleep(options.slice)
  started = Clock.monotonic()
  (_, _, times) = tasks.all(
    () => lock.visit(groups[0], :write, write),
    () => after(report_at, () => lock.report()),
    () => tasks.map(readers, reader => after(reader.asks_at * 1ms, () => {
      if reader.is_on_busy_core {
        _ = tasks.isolated(() => {
          (ticket, wake) = Locks.request(lock.stripe, lock.address, reader.group, :read)
          if wake is not none {
            _ = Locks.time_to_sleep(lock.stripe, lock.address, ticket, false)
          }
        })

        return none
      }

      timeout = if reader.is_impatient { 2ms } else { 1s }
      entered_at = lock.read(groups[reader.group], timeout, () => {
        now = Clock.monotonic()
        _ = tasks.sleep(2s)
        now
      }) catch :timed_out {
        Clock.monotonic()
      }

      if reader.is_impatient { none } else { some(entered_at - started) }
    })),
  )

  times
}

test "a reader gets in when the write before it ends, though the first reader's core is busy" {
  sim.set_max_delay(0ms)
  (first, second) = each((0, 0), (2, 2), (1, 2))
  readers = [
    Reader { group: first, asks_at: 1, is_on_busy_core: true, is_impatient: false },
    Reader { group: second, asks_at: 2, is_on_busy_core: false, is_impatient: false },
  ]

  options = Options { slice: 10ms, linger: 1ms }
  expect entry_times(readers, options, write: 3ms, report_at: 1h)[1] is some(at) and at <= 4ms
}

// A report lets in whoever is due, so one that's asked for 3 ms sooner shows who overslept.
test "a reader oversleeps by about 1 ms at most, whichever others are on busy cores" (
  readers: [Reader; 5],
  slice: Millis,
  linger: Millis,
  write: Millis,
) {
  sim.set_max_delay(0ms)
  options = Options { slice: slice * 2ms, max_credit: 0s, idle_after: 30ms, linger: linger * 1ms }
  for index, time in entry_times(readers, options, write * 2ms, report_at: 1h) {
    report_at = (time else continue) - 3ms
    if report_at < 0s { continue }
    expect entry_times(readers, options, write * 2ms, report_at)[index] is some(at)
      and at > report_at
  }
}
