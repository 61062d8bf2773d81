// Measures what borrowers gain and what they cost the others, on real threads and with the default
// options. It has to be an optimized build, on a quiet machine.

import cores
import fairlock { Group, Lock, Locks }
import ../support/timing { compute_for }

const run_length = 3s
const row_length = 100us

data User {
  name: Str,
  weight: Int,
  hold: Duration,
  pause: Duration = 0s,
  is_borrower: Bool = false,
  gives_way: Bool = false,
}

fn User.work(self, lock: Lock, group: Group) {
  if not @gives_way { return compute_for(@hold) }

  for _ in 0..@hold.micros() / row_length.micros() {
    compute_for(row_length)
    if lock.should_give_way(group) { return }
  }
}

// Writes over and over, and returns each wait in microseconds.
fn User.run(self, lock: Lock, group: Group) -> List<Int> {
  end = Clock.monotonic() + run_length
  var waits = List<Int>()
  while Clock.monotonic() < end {
    asked_at = Clock.monotonic()
    lock.write(group, () => {
      waits.push((Clock.monotonic() - asked_at).micros())
      @work(lock, group)
    })

    if @pause > 0s { _ = Timer.sleep(@pause) }
  }

  waits
}

fn measure(title: Str, users: [User]) {
  lock = Lock.new()
  groups = users.map(user => lock.add_group(user.name, user.weight, user.is_borrower))
  start = Clock.monotonic()
  numbers = List.filled_by(users.size, number => number)
  waits = cores.map(numbers, number => users[number].run(lock, groups[number]))
  elapsed = Clock.monotonic() - start

  Console.print(title)
  for number, group in lock.report().groups {
    percent = 100.0 * group.held.float_seconds() / elapsed.float_seconds()
    median = waits[number].sorted()[waits[number].size / 2] * 1us
    Console.print(
      "  {group.name.pad_end(8)}{percent.to_fixed(1).pad_start(5)}%, median wait {median}"
    )
  }
}

fn time_asking() {
  count = 5_000_000
  lock = Lock.new()
  group = lock.add_group("export")
  start = Clock.monotonic()
  lock.write(group, () => for _ in 0..count { _ = lock.should_give_way(group) })
  Console.print("Asking takes {(Clock.monotonic() - start).micros() * 1000 / count} ns")
}

fn main() {
  admin = User { name: "admin", weight: 100, hold: 10us, pause: 50ms }
  light_desk = User { name: "desk", weight: 1, hold: 50us }
  busy_desk = User { name: "desk", weight: 3, hold: 50us }
  quiet_desk = User { ..busy_desk, pause: 50ms }
  plain_export = User { name: "export", weight: 1, hold: 20ms }
  exports = [
    ("doesn't borrow", plain_export),
    ("borrows", User { ..plain_export, is_borrower: true }),
    ("borrows and gives way", User { ..plain_export, is_borrower: true, gives_way: true }),
  ]

  with Locks = fairlock.provider() {
    measure("A desk that doesn't borrow", [light_desk, admin])
    measure("A desk that borrows", [User { ..light_desk, is_borrower: true }, admin])
    for (habit, export_job) in exports {
      measure("An export that {habit}, beside a quiet desk", [export_job, quiet_desk])
      measure("An export that {habit}, beside a busy desk", [export_job, busy_desk])
    }

    time_asking()
  }
}
