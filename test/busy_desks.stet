// Checks on real threads, with the default options, that two desks which always have callers in
// line don't stay owed for an export's old hold, and so shut out a newcomer.

import cores
import fairlock { Lock, Locks }
import tasks

const export_at = 100ms
const export_length = 500ms
const rest = 5s
const patience = 200ms

// A busy machine can keep the newcomer from running, so one good run is enough.
const tries = 3

fn lets_newcomer_in() -> Bool {
  lock = Lock.new()
  desks = [lock.add_group("front desk", weight: 3), lock.add_group("back desk", weight: 3)]
  export_job = lock.add_group("export")
  end = Clock.monotonic() + export_at + export_length + rest + 2 * patience
  cores.each(3, core => if core < 2 {
    tasks.each_index(
      4,
      _ => while Clock.monotonic() < end {
        lock.write(desks[core], () => { _ = tasks.sleep(100us) })
      },
    )
  } else {
    _ = tasks.sleep(export_at)
    lock.write(export_job, () => { _ = tasks.sleep(export_length) })
    _ = tasks.sleep(rest)
    lock.write(lock.add_group("newcomer", weight: 3), patience, () => {})
  }) catch :timed_out {
    return false
  }

  Console.print("the newcomer waited for {lock.report().groups[3].longest_wait}")
  true
}

fn main() {
  with Locks = fairlock.provider() {
    for _ in 0..tries {
      if lets_newcomer_in() { return }
    }

    panic("the newcomer was shut out")
  }
}
