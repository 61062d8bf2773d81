// Giving way and borrowing, through the blocking lock.

import sim
import tasks
import ../arbiter { Mode }
import ../fairlock { Group, GroupReport, Lock, Locks, Options, provider }
import ../support/room { Occupants, Room }
import ../support/timing { time_of }
import ./visits { after, stay, visit }

with Locks = provider(), Room = Occupants {}

// Holds the lock for rows of 1 ms until it's told to give way, and returns how many it did.
fn Lock.do_rows(self, group: Group, mode: Mode, most: Int) -> Int {
  match mode {
    :write => @write(group, () => @stay_for_rows(group, mode, most))
    :read => @read(group, () => @stay_for_rows(group, mode, most))
  }
}

fn Lock.stay_for_rows(self, group: Group, mode: Mode, most: Int) -> Int {
  for done in 1..most {
    stay(mode, 1ms)
    if @should_give_way(group) { return done }
  }

  stay(mode, 1ms)
  most
}

// The desk asks at 3 ms, and the export's slice ends at 10 ms.
fn rows_before_giving_way(export_mode: Mode, desk_mode: Mode) -> Int {
  sim.set_max_delay(0ms)
  lock = Lock.new(Options { slice: 10ms })
  (export_job, desk) = (lock.add_group("export"), lock.add_group("desk"))
  (rows, _) = tasks.all(
    () => lock.do_rows(export_job, export_mode, most: 50),
    () => after(3ms, () => visit(lock, desk, desk_mode, 0s)),
  )

  expect not lock.should_give_way(export_job)
  rows
}

test rows_before_giving_way {
  :write, :write => 10
  :write, :read  => 10
  :read, :write  => 10
  :read, :read   => 50
}

test "a holder is told to give way though the waiter's timer is late, and keeps the lock" {
  sim.set_max_delay(0ms)
  lock = Lock.new(Options { slice: 10ms })
  (export_job, desk) = (lock.add_group("export"), lock.add_group("desk"))
  _ = tasks.all(
    () => lock.write(export_job, () => {
      _ = tasks.sleep(2ms)
      expect not lock.should_give_way(export_job)
      sim.block_core(8ms)
      expect lock.should_give_way(export_job) and not lock.should_give_way(desk)
      stay(:write, 5ms)
    }),
    () => after(1ms, () => visit(lock, desk, :write, 0s)),
  )

  expect lock.report().groups[1].longest_wait == 14ms
}

// Beside a desk of weight 3, a borrowing export writes for 20 ms, and so has 60 ms to sit out.
fn Lock.with_export_in_debt(self) -> (Group, Group) {
  sim.set_max_delay(0ms)
  (export_job, desk) = (@add_group("export", is_borrower: true), @add_group("desk", weight: 3))
  visit(self, desk, :write, 0s)
  visit(self, export_job, :write, 20ms)
  (export_job, desk)
}

test "a borrower gets an idle lock without waiting, and the report says for how long" {
  lock = Lock.new(Options { linger: 0s })
  (export_job, _) = lock.with_export_in_debt()
  visit(lock, export_job, each(Mode.all), 30ms, timeout: 0s)
  expect lock.report().groups[0]
    == GroupReport { name: "export", weight: 1, held: 50ms, longest_wait: 0s, borrowed: 30ms }
}

test "a borrower gives way, and wakes by itself when it may borrow again" {
  lock = Lock.new(Options { linger: 0s })
  (export_job, desk) = lock.with_export_in_debt()
  (waited, _) = tasks.all(
    () => {
      lock.write(export_job, () => while not lock.should_give_way(export_job) { stay(:write, 7ms) })
      time_of(() => visit(lock, export_job, :write, 0s))
    },
    () => after(10ms, () => visit(lock, desk, :write, 1ms)),
  )

  report = lock.report()
  expect waited == 12ms and report.groups[0].borrowed == 10ms
  expect report.groups[1].longest_wait == 4ms
}

test "a borrower wakes by itself when another's slice ends" {
  lock = Lock.new(Options { slice: 10ms, linger: 3ms })
  (export_job, desk) = lock.with_export_in_debt()
  visit(lock, desk, each(Mode.all), 1ms)
  expect time_of(() => visit(lock, export_job, each(Mode.all), 0s)) == 3ms
}

test "a waiter wakes by itself to recall a loan from a borrower that never asks" {
  lock = Lock.new(Options { linger: 0s, max_credit: 0s, idle_after: 1s })
  (export_job, desk) = lock.with_export_in_debt()
  audit = lock.add_group("audit")

  // This takes the audit further ahead than the export, and leaves it 80 ms to sit out.
  visit(lock, audit, :write, 20ms)
  _ = tasks.all(
    () => visit(lock, export_job, :write, 200ms),
    () => after(1ms, () => visit(lock, audit, :write, 0s)),
  )

  expect lock.report().groups[0].borrowed == 80ms
  expect visit(lock, desk, :write, 0s, timeout: 0s) succeeds
}

test "a borrower that panics gives back its loan" {
  sim.allow_panics(1)
  lock = Lock.new(Options { linger: 0s })
  (export_job, desk) = lock.with_export_in_debt()
  expect tasks.isolated(() => lock.write(export_job, 0s, () => if true {
    panic("a bug")
  })) fails tasks.StopReport { .. }

  after(5ms, () => visit(lock, desk, :write, 5ms, timeout: 0s))
  expect lock.report().groups[0].borrowed == 0s
}
