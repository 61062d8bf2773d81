import cores
import sim
import ./support/room { Occupants, Room }
import ./support/timing { time_of }
import ./tests/inputs { WeightUpTo3 }

with Locks = provider(), Room = Occupants {}

fn Lock.visit(self, group: Group, mode: Mode, length: Duration, timeout: Duration = forever) {
  match mode {
    :write => @write(group, timeout, () => stay(mode, length))
    :read => @read(group, timeout, () => stay(mode, length))
  }
}

fn stay(mode: Mode, length: Duration) {
  Room.enter(mode)
  _ = tasks.sleep(length)
  Room.leave(mode)
}

fn after<R: Any, E>(delay: Duration, work: fn() -> R fails E) -> R fails E {
  _ = tasks.sleep(delay)
  work()
}

data Broken {}

test "work's result or failure is passed on, and the lock is released" {
  lock = Lock.new()
  desk = lock.add_group("desk")
  expect lock.write(desk, () => 7) == 7
  expect lock.read(desk, () => if true { fail Broken {} }) fails Broken {}
  expect lock.write(desk, 0s, () => "free") == "free"
}

test "readers of different groups overlap" {
  sim.set_max_delay(0ms)
  lock = Lock.new()
  groups = [lock.add_group("desk"), lock.add_group("audit")]
  taken = time_of(() => tasks.each_index(4, n => lock.visit(groups[n % 2], :read, 10ms)))
  expect taken == 10ms and Room.most_inside() == 4
}

fn lock_with(linger: Duration) { _ = Lock.new(Options { linger }) }

test "a negative linger is refused" {
  sim.allow_panics(1)
  expect tasks.isolated(() => lock_with(linger: -1us)) fails tasks.StopReport { .. }
}

test "a caller that's past its deadline or canceled doesn't get the lock" {
  lock = Lock.new()
  desk = lock.add_group("desk")
  lock.write(desk, () => {
    expect lock.visit(desk, :read, 0s, timeout: 0s) fails CancelReason.timed_out
    expect tasks.limit_waits(5ms, () => lock.visit(desk, :read, 0s)) fails CancelReason.timed_out
    expect tasks.cancel_when(
      () => lock.visit(desk, :read, 0s),
      () => { _ = tasks.sleep(5ms) },
    ) fails CancelReason.by_sibling
  })

  tasks.limit_waits(1ms, () => {
    _ = tasks.sleep(1s)
    expect lock.visit(desk, :write, 0s) fails CancelReason.timed_out
  })

  expect Room.visits() == 0
  expect lock.visit(desk, :write, 0s, timeout: 0s) succeeds
}

test "being woken doesn't count as a cancel, and a canceled task's cleanup can still wait" {
  lock = Lock.new()
  (desk, audit) = (lock.add_group("desk"), lock.add_group("audit"))
  _ = tasks.all(
    () => lock.visit(desk, :write, 20ms),
    () => after(5ms, () => {
      expect tasks.within(1s, () => lock.visit(audit, :write, 20ms)) is :whole(_)
    }),
    () => tasks.limit_waits(
      5ms,
      () => after(1s, () => as_cleanup(() => lock.visit(audit, :write, 0s))),
    ),
  )

  expect Room.visits() == 3
}

test "a holder that panics releases the lock" {
  sim.allow_panics(1)
  lock = Lock.new()
  desk = lock.add_group("desk")
  expect tasks.isolated(() => lock.write(desk, () => if true {
    panic("a bug")
  })) fails tasks.StopReport { .. }

  expect lock.visit(desk, :write, 0s, timeout: 1s) succeeds
}

test "a group can't be used with another lock" {
  sim.allow_panics(3)
  (first, second) = (Lock.new(), Lock.new())
  _ = second.add_group("audit")
  desk = first.add_group("desk")
  expect tasks.isolated(() => second.visit(desk, :write, 0s)) fails tasks.StopReport { .. }
  expect tasks.isolated(() => second.should_give_way(desk)) fails tasks.StopReport { .. }
  expect tasks.isolated(() => second.set_weight(desk, 2)) fails tasks.StopReport { .. }
}

fn Lock.set_any_weight(self, group: Group, weight: Int) { @set_weight(group, weight) }

test "a new weight that's out of range is refused, and the lock carries on" {
  sim.allow_panics(1)
  lock = Lock.new()
  desk = lock.add_group("desk", weight: 3)
  weight = each(-1, 0, 1_000_001)
  expect tasks.isolated(() => lock.set_any_weight(desk, weight)) fails tasks.StopReport { .. }
  expect lock.write(desk, 0s, () => lock.report().groups[0].weight) == 3
}

test "a report has each group's time and longest wait, up to now" {
  sim.set_max_delay(0ms)
  lock = Lock.new()
  (export_job, desk) = (lock.add_group("export"), lock.add_group("desk", weight: 3))
  (_, _, midway) = tasks.all(
    () => lock.visit(export_job, :write, 50ms),
    () => {
      _ = tasks.sleep(10ms)
      lock.visit(desk, :read, 4ms)
    },
    () => {
      _ = tasks.sleep(30ms)
      lock.report()
    },
  )

  expect midway.held == 30ms and midway.groups[1].longest_wait == 20ms
  expect lock.report() == Report {
    held: 54ms,
    groups: [
      GroupReport { name: "export", weight: 1, held: 50ms, longest_wait: 0s },
      GroupReport { name: "desk", weight: 3, held: 4ms, longest_wait: 40ms },
    ],
  }
}

// Holds the lock for rows of 1 ms until it's told to give way, and returns how many it did.
fn Lock.do_rows(self, group: Group, mode: Mode, most: Int) -> Int {
  match mode {
    :write => @write(group, () => @stay_for_rows(group, mode, most))
    :read => @read(group, () => @stay_for_rows(group, mode, most))
  }
}

fn Lock.stay_for_rows(self, group: Group, mode: Mode, most: Int) -> Int {
  for done in 1..most {
    stay(mode, 1ms)
    if @should_give_way(group) { return done }
  }

  stay(mode, 1ms)
  most
}

// The desk asks at 3 ms, and the export's slice ends at 10 ms.
fn rows_before_giving_way(export_mode: Mode, desk_mode: Mode) -> Int {
  sim.set_max_delay(0ms)
  lock = Lock.new(Options { slice: 10ms })
  (export_job, desk) = (lock.add_group("export"), lock.add_group("desk"))
  (rows, _) = tasks.all(
    () => lock.do_rows(export_job, export_mode, most: 50),
    () => after(3ms, () => lock.visit(desk, desk_mode, 0s)),
  )

  expect not lock.should_give_way(export_job)
  rows
}

test rows_before_giving_way {
  :write, :write => 10
  :write, :read  => 10
  :read, :write  => 10
  :read, :read   => 50
}

test "a holder is told to give way though the waiter's timer is late, and keeps the lock" {
  sim.set_max_delay(0ms)
  lock = Lock.new(Options { slice: 10ms })
  (export_job, desk) = (lock.add_group("export"), lock.add_group("desk"))
  _ = tasks.all(
    () => lock.write(export_job, () => {
      _ = tasks.sleep(2ms)
      expect not lock.should_give_way(export_job)
      sim.block_core(8ms)
      expect lock.should_give_way(export_job) and not lock.should_give_way(desk)
      stay(:write, 5ms)
    }),
    () => after(1ms, () => lock.visit(desk, :write, 0s)),
  )

  expect lock.report().groups[1].longest_wait == 14ms
}

// Beside a desk of weight 3, a borrowing export writes for 20 ms, and so has 60 ms to sit out.
fn Lock.with_export_in_debt(self) -> (Group, Group) {
  sim.set_max_delay(0ms)
  (export_job, desk) = (@add_group("export", is_borrower: true), @add_group("desk", weight: 3))
  @visit(desk, :write, 0s)
  @visit(export_job, :write, 20ms)
  (export_job, desk)
}

test "a borrower gets an idle lock without waiting, and the report says for how long" {
  lock = Lock.new(Options { linger: 0s })
  (export_job, _) = lock.with_export_in_debt()
  lock.visit(export_job, each(Mode.all), 30ms, timeout: 0s)
  expect lock.report().groups[0]
    == GroupReport { name: "export", weight: 1, held: 50ms, longest_wait: 0s, borrowed: 30ms }
}

test "a borrower gives way, and wakes by itself when it may borrow again" {
  lock = Lock.new(Options { linger: 0s })
  (export_job, desk) = lock.with_export_in_debt()
  (waited, _) = tasks.all(
    () => {
      lock.write(export_job, () => while not lock.should_give_way(export_job) { stay(:write, 7ms) })
      time_of(() => lock.visit(export_job, :write, 0s))
    },
    () => after(10ms, () => lock.visit(desk, :write, 1ms)),
  )

  report = lock.report()
  expect waited == 12ms and report.groups[0].borrowed == 10ms
  expect report.groups[1].longest_wait == 4ms
}

test "a borrower wakes by itself when another's slice ends" {
  lock = Lock.new(Options { slice: 10ms, linger: 3ms })
  (export_job, desk) = lock.with_export_in_debt()
  lock.visit(desk, each(Mode.all), 1ms)
  expect time_of(() => lock.visit(export_job, each(Mode.all), 0s)) == 3ms
}

test "a waiter wakes by itself to recall a loan from a borrower that never asks" {
  lock = Lock.new(Options { linger: 0s, max_credit: 0s, idle_after: 1s })
  (export_job, desk) = lock.with_export_in_debt()
  audit = lock.add_group("audit")

  // This takes the audit further ahead than the export, and leaves it 80 ms to sit out.
  lock.visit(audit, :write, 20ms)
  _ = tasks.all(
    () => lock.visit(export_job, :write, 200ms),
    () => after(1ms, () => lock.visit(audit, :write, 0s)),
  )

  expect lock.report().groups[0].borrowed == 80ms
  expect lock.visit(desk, :write, 0s, timeout: 0s) succeeds
}

test "a borrower that panics gives back its loan" {
  sim.allow_panics(1)
  lock = Lock.new(Options { linger: 0s })
  (export_job, desk) = lock.with_export_in_debt()
  expect tasks.isolated(() => lock.write(export_job, 0s, () => if true {
    panic("a bug")
  })) fails tasks.StopReport { .. }

  after(5ms, () => lock.visit(desk, :write, 5ms, timeout: 0s))
  expect lock.report().groups[0].borrowed == 0s
}

// An export of weight 1 writes for 30 ms beside an admin of weight 100, and asks again. The admin
// gets a new weight 10 ms later. This returns how long the export waits in all.
fn wait_with_new_weight(admin_weight: Weight) -> Duration {
  sim.set_max_delay(0ms)
  lock = Lock.new(Options { idle_after: 10s, linger: 0s })
  (admin, export_job) = (lock.add_group("admin", weight: 100), lock.add_group("export"))
  lock.visit(admin, :write, 0s)
  lock.visit(export_job, :write, 30ms)
  (waited, _) = tasks.all(
    () => time_of(() => lock.visit(export_job, :write, 0s)),
    () => after(10ms, () => lock.set_weight(admin, admin_weight)),
  )

  waited
}

// Large weights round a cooling-off period up by 1 µs, and in tests a timer is rounded up to 1 ms.
test wait_with_new_weight {
  100 => 3001ms
  1   => 70ms
  201 => 5991ms
}

test "work can give its own group a new weight, and the report carries on" {
  sim.set_max_delay(0ms)
  lock = Lock.new(Options { linger: 0s })
  (export_job, desk) = (lock.add_group("export"), lock.add_group("desk", weight: 3))
  lock.visit(desk, :write, 0s)
  lock.write(export_job, () => {
    stay(:write, 8ms)
    lock.set_weight(export_job, 3)
    stay(:write, 12ms)
  })

  lock.visit(export_job, :write, 5ms)
  expect lock.report().groups[0]
    == GroupReport { name: "export", weight: 3, held: 25ms, longest_wait: 24ms }
}

test "if a new weight is the first to see a slice end, it wakes all who were waiting" {
  sim.set_max_delay(0ms)
  lock = Lock.new(Options { slice: 20ms, linger: forever })
  lock.visit(lock.add_group("desk"), :write, 0s)
  audit = lock.add_group("audit")
  _ = tasks.all(
    () => tasks.each_index(2, _ => lock.visit(audit, :read, 10ms)),
    () => {
      _ = tasks.sleep(1ms)
      sim.block_core(25ms)
      lock.set_weight(audit, each(1, 2))
    },
  )

  expect Room.most_inside() == 2
}

test "a brief user gets its weight's share beside a long export" {
  sim.set_max_delay(0ms)
  lock = Lock.new()
  users = [(lock.add_group("export"), 50ms), (lock.add_group("desk", weight: 3), 1ms)]
  end = Clock.monotonic() + 2s
  _ = tasks.map(users, ((group, length)) => {
    while Clock.monotonic() < end { lock.visit(group, :write, length) }
  })

  [export_job, desk] = lock.report().groups else panic("there are two groups")
  expect (export_job.held - 500ms).abs() <= 50ms and (desk.held - 1500ms).abs() <= 50ms
  expect desk.longest_wait == 50ms
}

test "two groups that barely use their slices can't keep out a far weightier one" {
  sim.set_max_delay(0ms)
  lock = Lock.new(Options { linger: each(0s, 1us, 50us, 1ms, forever) })
  pollers = [lock.add_group("metrics"), lock.add_group("audit")]
  desk = lock.add_group("desk", weight: 1000)
  end = Clock.monotonic() + 1s
  _ = tasks.all(
    () => tasks.map(
      pollers,
      poller => while Clock.monotonic() < end { after(1ms, () => lock.visit(poller, :write, 0s)) },
    ),
    () => after(200ms, () => lock.visit(desk, :write, 0s)),
  )

  // Each of them may have 10 ms of credit, and then a slice of 2 ms.
  expect lock.report().groups[2].longest_wait <= 24ms
}

type Millis = Int where 0 <= it <= 5

data Visit { is_desk: Bool, mode: Mode, length: Millis, patience: Millis?, new_weight: Weight? }

test "on several cores, a writer overlaps nobody and every patient caller is served" (
  plans: [[Visit; 2]; 3],
  slice: Millis,
  linger: Millis,
  borrowers: (Bool, Bool),
) {
  lock = Lock.new(Options { slice: slice * 1ms, idle_after: 20ms, linger: linger * 1ms })
  desk = lock.add_group("desk", weight: 2, is_borrower: borrowers.0)
  audit = lock.add_group("audit", is_borrower: borrowers.1)
  served = simulate(only: [], () => cores.map(plans, plan => plan.count(visit => {
    timeout = visit.patience.map(millis => millis * 1ms) else forever
    group = if visit.is_desk { desk } else { audit }
    if visit.new_weight is some(weight) { lock.set_weight(group, weight) }
    lock.visit(group, visit.mode, visit.length * 1ms, timeout) catch :timed_out {
      expect visit.patience is not none
      return false
    }

    true
  })))

  report = lock.report()
  expect report.groups[0].held + report.groups[1].held == report.held
  expect report.groups.all(group => group.borrowed <= group.held)
  expect Room.visits() == served.sum()
  expect lock.visit(desk, :write, 0s, timeout: 1s) succeeds
}

type Errand =
  | pause(Millis)
  | add_group(WeightUpTo3, Bool)
  | visit(u8, Mode, Millis)
  | set_weight(u8, WeightUpTo3)

// Runs errands one after another, and returns how long each took.
fn run_errands(errands: [Errand], options: Options, is_watched: Bool) -> List<Duration> {
  lock = Lock.new(options)
  var groups = List.filled(1, lock.add_group("first")), times = List<Duration>()
  lock.visit(groups[0], :write, 0s)
  for errand in errands {
    if is_watched { _ = lock.report() }
    started = Clock.monotonic()
    match errand {
      :pause(length) => _ = tasks.sleep(length * 1ms)
      :add_group(weight, is_borrower) => groups.push(lock.add_group("later", weight, is_borrower))
      :visit(pick, mode, length) => lock.visit(groups[Int(pick) % groups.size], mode, length * 1ms)
      :set_weight(pick, weight) => lock.set_weight(groups[Int(pick) % groups.size], weight)
    }

    times.push(Clock.monotonic() - started)
  }

  times
}

// A report tells the arbiter the time, so this fails if any other call works from an old one.
test "asking for reports changes nobody's wait" (
  errands: List<Errand>,
  slice: Millis,
  linger: Millis,
) {
  sim.set_max_delay(0ms)
  options = Options { slice: slice * 1ms, idle_after: 20ms, linger: linger * 1ms }
  expect run_errands(errands, options, is_watched: false)
    == run_errands(errands, options, is_watched: true)
}
