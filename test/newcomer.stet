// Checks on real threads, with the default options, that busy groups don't shut out a newcomer.

import cores
import fairlock { Group, Lock, Locks }
import tasks { CancelReason }

const patience = 200ms

// A busy machine can keep the newcomer from running, so one good run is enough.
const tries = 3

// Two cores each run `callers` tasks, which write for their core's group with no pause. A third
// calls `prelude`, which takes about `comes_at`, and then writes as a newcomer. This returns how
// long that waited, or none if it lost patience.
fn wait_of_newcomer(
  lock: Lock,
  groups: [Group; 2],
  callers: Size,
  hold: Duration,
  comes_at: Duration,
  prelude: concurrent fn() fails CancelReason,
) -> Duration? {
  end = Clock.monotonic() + comes_at + 2 * patience
  cores.each(3, core => if core < 2 {
    tasks.each_index(
      callers,
      _ => while Clock.monotonic() < end {
        lock.write(groups[core], () => if hold > 0s { _ = tasks.sleep(hold) })
      },
    )
  } else {
    prelude()
    lock.write(lock.add_group("newcomer", weight: 3), patience, () => {})
  }) catch :timed_out {
    return none
  }

  lock.report().groups.last()?.longest_wait
}

// One group's brief calls have had the lock to themselves. Only on real threads is the lock mostly
// free between such calls.
fn after_time_alone() -> Duration? {
  time_alone = 3s
  lock = Lock.new()
  busy = lock.add_group("busy")
  wait_of_newcomer(lock, [busy, busy], callers: 16, hold: 0s, comes_at: time_alone, () => {
    _ = tasks.sleep(time_alone)
  })
}

// Two desks that always have callers in line mustn't stay owed for an export's old hold.
fn after_old_hold() -> Duration? {
  (export_at, export_length, rest) = (100ms, 500ms, 5s)
  lock = Lock.new()
  desks = [lock.add_group("front desk", weight: 3), lock.add_group("back desk", weight: 3)]
  export_job = lock.add_group("export")
  comes_at = export_at + export_length + rest
  wait_of_newcomer(lock, desks, callers: 4, hold: 100us, comes_at, () => {
    _ = tasks.sleep(export_at)
    lock.write(export_job, () => { _ = tasks.sleep(export_length) })
    _ = tasks.sleep(rest)
  })
}

fn check(name: Str, run: fn() -> Duration? fails CancelReason) {
  for _ in 0..tries {
    if run() is some(waited) {
      return Console.print("{name}, the newcomer waited for {waited}")
    }
  }

  panic("{name}, the newcomer was shut out")
}

fn main() {
  with Locks = fairlock.provider() {
    check("after one group's time alone", after_time_alone)
    check("after an old hold", after_old_hold)
  }
}
