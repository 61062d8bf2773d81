// The blocking lock's calls, failures and reports. Its parts have tests of their own, and its loans
// and weights are tested in tests/lock_loans.tests and tests/lock_weights.tests.

import cores
import sim
import ./support/room { Occupants, Room }
import ./support/timing { time_of }
import ./tests/inputs { WeightUpTo3 }
import ./tests/visits { after, visit }

with Locks = provider(), Room = Occupants {}

data Broken {}

test "work's result or failure is passed on, and the lock is released" {
  lock = Lock.new()
  desk = lock.add_group("desk")
  expect lock.write(desk, () => 7) == 7
  expect lock.read(desk, () => if true { fail Broken {} }) fails Broken {}
  expect lock.write(desk, 0s, () => "free") == "free"
}

test "readers of different groups overlap" {
  sim.set_max_delay(0ms)
  lock = Lock.new()
  groups = [lock.add_group("desk"), lock.add_group("audit")]
  taken = time_of(() => tasks.each_index(4, n => visit(lock, groups[n % 2], :read, 10ms)))
  expect taken == 10ms and Room.most_inside() == 4
}

fn lock_with(linger: Duration) { _ = Lock.new(Options { linger }) }

test "a negative linger is refused" {
  sim.allow_panics(1)
  expect tasks.isolated(() => lock_with(linger: -1us)) fails tasks.StopReport { .. }
}

test "a caller that's past its deadline or canceled doesn't get the lock" {
  lock = Lock.new()
  desk = lock.add_group("desk")
  lock.write(desk, () => {
    expect visit(lock, desk, :read, 0s, timeout: 0s) fails CancelReason.timed_out
    expect tasks.limit_waits(5ms, () => visit(lock, desk, :read, 0s)) fails CancelReason.timed_out
    expect tasks.cancel_when(
      () => visit(lock, desk, :read, 0s),
      () => { _ = tasks.sleep(5ms) },
    ) fails CancelReason.by_sibling
  })

  tasks.limit_waits(1ms, () => {
    _ = tasks.sleep(1s)
    expect visit(lock, desk, :write, 0s) fails CancelReason.timed_out
  })

  expect Room.visits() == 0
  expect visit(lock, desk, :write, 0s, timeout: 0s) succeeds
}

test "being woken doesn't count as a cancel, and a canceled task's cleanup can still wait" {
  lock = Lock.new()
  (desk, audit) = (lock.add_group("desk"), lock.add_group("audit"))
  _ = tasks.all(
    () => visit(lock, desk, :write, 20ms),
    () => after(5ms, () => {
      expect tasks.within(1s, () => visit(lock, audit, :write, 20ms)) is :whole(_)
    }),
    () => tasks.limit_waits(
      5ms,
      () => after(1s, () => as_cleanup(() => visit(lock, audit, :write, 0s))),
    ),
  )

  expect Room.visits() == 3
}

test "a holder that panics releases the lock" {
  sim.allow_panics(1)
  lock = Lock.new()
  desk = lock.add_group("desk")
  expect tasks.isolated(() => lock.write(desk, () => if true {
    panic("a bug")
  })) fails tasks.StopReport { .. }

  expect visit(lock, desk, :write, 0s, timeout: 1s) succeeds
}

test "a group can't be used with another lock" {
  sim.allow_panics(3)
  (first, second) = (Lock.new(), Lock.new())
  _ = second.add_group("audit")
  desk = first.add_group("desk")
  expect tasks.isolated(() => visit(second, desk, :write, 0s)) fails tasks.StopReport { .. }
  expect tasks.isolated(() => second.should_give_way(desk)) fails tasks.StopReport { .. }
  expect tasks.isolated(() => second.set_weight(desk, 2)) fails tasks.StopReport { .. }
}

test "a report has each group's time and longest wait, up to now" {
  sim.set_max_delay(0ms)
  lock = Lock.new()
  (export_job, desk) = (lock.add_group("export"), lock.add_group("desk", weight: 3))
  (_, _, midway) = tasks.all(
    () => visit(lock, export_job, :write, 50ms),
    () => {
      _ = tasks.sleep(10ms)
      visit(lock, desk, :read, 4ms)
    },
    () => {
      _ = tasks.sleep(30ms)
      lock.report()
    },
  )

  expect midway.held == 30ms and midway.groups[1].longest_wait == 20ms
  expect lock.report() == Report {
    held: 54ms,
    groups: [
      GroupReport { name: "export", weight: 1, held: 50ms, longest_wait: 0s },
      GroupReport { name: "desk", weight: 3, held: 4ms, longest_wait: 40ms },
    ],
  }
}

type Millis = Int where 0 <= it <= 5

data Visit { is_desk: Bool, mode: Mode, length: Millis, patience: Millis?, new_weight: Weight? }

test "on several cores, a writer overlaps nobody and every patient caller is served" (
  plans: [[Visit; 2]; 3],
  slice: Millis,
  linger: Millis,
  borrowers: (Bool, Bool),
) {
  lock = Lock.new(Options { slice: slice * 1ms, idle_after: 20ms, linger: linger * 1ms })
  desk = lock.add_group("desk", weight: 2, is_borrower: borrowers.0)
  audit = lock.add_group("audit", is_borrower: borrowers.1)
  served = simulate(only: [], () => cores.map(plans, plan => plan.count(planned => {
    timeout = planned.patience.map(millis => millis * 1ms) else forever
    group = if planned.is_desk { desk } else { audit }
    if planned.new_weight is some(weight) { lock.set_weight(group, weight) }
    visit(lock, group, planned.mode, planned.length * 1ms, timeout) catch :timed_out {
      expect planned.patience is not none
      return false
    }

    true
  })))

  report = lock.report()
  expect report.groups[0].held + report.groups[1].held == report.held
  expect report.groups.all(group => group.borrowed <= group.held)
  expect Room.visits() == served.sum()
  expect visit(lock, desk, :write, 0s, timeout: 1s) succeeds
}

type Errand =
  | pause(Millis)
  | add_group(WeightUpTo3, Bool)
  | visit(u8, Mode, Millis)
  | set_weight(u8, WeightUpTo3)

// Runs errands one after another, and returns how long each took.
fn run_errands(errands: [Errand], options: Options, is_watched: Bool) -> List<Duration> {
  lock = Lock.new(options)
  var groups = List.filled(1, lock.add_group("first")), times = List<Duration>()
  visit(lock, groups[0], :write, 0s)
  for errand in errands {
    if is_watched { _ = lock.report() }
    started = Clock.monotonic()
    match errand {
      :pause(length) => _ = tasks.sleep(length * 1ms)
      :add_group(weight, is_borrower) => groups.push(lock.add_group("later", weight, is_borrower))
      :visit(pick, mode, length) => visit(lock, groups[Int(pick) % groups.size], mode, length * 1ms)
      :set_weight(pick, weight) => lock.set_weight(groups[Int(pick) % groups.size], weight)
    }

    times.push(Clock.monotonic() - started)
  }

  times
}

// A report tells the arbiter the time, so this fails if any other call works from an old one.
test "asking for reports changes nobody's wait" (
  errands: List<Errand>,
  slice: Millis,
  linger: Millis,
) {
  sim.set_max_delay(0ms)
  options = Options { slice: slice * 1ms, idle_after: 20ms, linger: linger * 1ms }
  expect run_errands(errands, options, is_watched: false)
    == run_errands(errands, options, is_watched: true)
}
