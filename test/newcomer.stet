// Checks on real threads, with the default options, that a group whose brief calls have had the
// lock to themselves doesn't shut out a newcomer. Only here is the lock mostly free between such
// calls.

import cores
import fairlock { Lock, Locks }
import tasks

const time_alone = 3s
const patience = 200ms

// A busy machine can keep the newcomer from running, so one good run is enough.
const tries = 3

fn lets_newcomer_in() -> Bool {
  lock = Lock.new()
  busy = lock.add_group("busy")
  end = Clock.monotonic() + time_alone + 2 * patience
  cores.each(3, core => if core < 2 {
    tasks.each_index(
      16,
      _ => while Clock.monotonic() < end {
        lock.write(busy, () => {})
      },
    )
  } else {
    _ = tasks.sleep(time_alone)
    lock.write(lock.add_group("desk", weight: 3), patience, () => {})
  }) catch :timed_out {
    return false
  }

  Console.print("the newcomer waited for {lock.report().groups[1].longest_wait}")
  true
}

fn main() {
  with Locks = fairlock.provider() {
    for _ in 0..tries {
      if lets_newcomer_in() { return }
    }

    panic("the newcomer was shut out")
  }
}
