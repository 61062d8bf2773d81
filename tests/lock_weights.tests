// Shares and new weights, through the blocking lock.

import sim
import tasks
import ../fairlock { Group, GroupReport, Lock, Locks, Options, Weight, provider }
import ../support/room { Occupants, Room }
import ../support/timing { time_of }
import ./visits { after, stay, visit }

with Locks = provider(), Room = Occupants {}

test "a brief user gets its weight's share beside a long export" {
  sim.set_max_delay(0ms)
  lock = Lock.new()
  users = [(lock.add_group("export"), 50ms), (lock.add_group("desk", weight: 3), 1ms)]
  end = Clock.monotonic() + 2s
  _ = tasks.map(users, ((group, length)) => {
    while Clock.monotonic() < end { visit(lock, group, :write, length) }
  })

  [export_job, desk] = lock.report().groups else panic("there are two groups")
  expect (export_job.held - 500ms).abs() <= 50ms and (desk.held - 1500ms).abs() <= 50ms
  expect desk.longest_wait == 50ms
}

test "two groups that barely use their slices can't keep out a far weightier one" {
  sim.set_max_delay(0ms)
  lock = Lock.new(Options { linger: each(0s, 1us, 50us, 1ms, forever) })
  pollers = [lock.add_group("metrics"), lock.add_group("audit")]
  desk = lock.add_group("desk", weight: 1000)
  end = Clock.monotonic() + 1s
  _ = tasks.all(
    () => tasks.map(
      pollers,
      poller => while Clock.monotonic() < end { after(1ms, () => visit(lock, poller, :write, 0s)) },
    ),
    () => after(200ms, () => visit(lock, desk, :write, 0s)),
  )

  // Each of them may have 10 ms of credit, and then a slice of 2 ms.
  expect lock.report().groups[2].longest_wait <= 24ms
}

fn Lock.set_any_weight(self, group: Group, weight: Int) { @set_weight(group, weight) }

test "a new weight that's out of range is refused, and the lock carries on" {
  sim.allow_panics(1)
  lock = Lock.new()
  desk = lock.add_group("desk", weight: 3)
  weight = each(-1, 0, 1_000_001)
  expect tasks.isolated(() => lock.set_any_weight(desk, weight)) fails tasks.StopReport { .. }
  expect lock.write(desk, 0s, () => lock.report().groups[0].weight) == 3
}

// An export of weight 1 writes for 30 ms beside an admin of weight 100, and asks again. The admin
// gets a new weight 10 ms later. This returns how long the export waits in all.
fn wait_with_new_weight(admin_weight: Weight) -> Duration {
  sim.set_max_delay(0ms)
  lock = Lock.new(Options { idle_after: 10s, linger: 0s })
  (admin, export_job) = (lock.add_group("admin", weight: 100), lock.add_group("export"))
  visit(lock, admin, :write, 0s)
  visit(lock, export_job, :write, 30ms)
  (waited, _) = tasks.all(
    () => time_of(() => visit(lock, export_job, :write, 0s)),
    () => after(10ms, () => lock.set_weight(admin, admin_weight)),
  )

  waited
}

// Large weights round a cooling-off period up by 1 µs, and in tests a timer is rounded up to 1 ms.
test wait_with_new_weight {
  100 => 3001ms
  1   => 70ms
  201 => 5991ms
}

test "work can give its own group a new weight, and the report carries on" {
  sim.set_max_delay(0ms)
  lock = Lock.new(Options { linger: 0s })
  (export_job, desk) = (lock.add_group("export"), lock.add_group("desk", weight: 3))
  visit(lock, desk, :write, 0s)
  lock.write(export_job, () => {
    stay(:write, 8ms)
    lock.set_weight(export_job, 3)
    stay(:write, 12ms)
  })

  visit(lock, export_job, :write, 5ms)
  expect lock.report().groups[0]
    == GroupReport { name: "export", weight: 3, held: 25ms, longest_wait: 24ms }
}

test "if a new weight is the first to see a slice end, it wakes all who were waiting" {
  sim.set_max_delay(0ms)
  lock = Lock.new(Options { slice: 20ms, linger: forever })
  visit(lock, lock.add_group("desk"), :write, 0s)
  audit = lock.add_group("audit")
  _ = tasks.all(
    () => tasks.each_index(2, _ => visit(lock, audit, :read, 10ms)),
    () => {
      _ = tasks.sleep(1ms)
      sim.block_core(25ms)
      lock.set_weight(audit, each(1, 2))
    },
  )

  expect Room.most_inside() == 2
}
