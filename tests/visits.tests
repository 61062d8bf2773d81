// Helpers for the tests of the blocking lock.

import tasks
import ../arbiter { Mode }
import ../fairlock { Group, Lock }
import ../support/room { Room }

// Holds the lock for `length`, and stays in the room meanwhile.
pub fn visit(lock: Lock, group: Group, mode: Mode, length: Duration, timeout: Duration = forever) {
  match mode {
    :write => lock.write(group, timeout, () => stay(mode, length))
    :read => lock.read(group, timeout, () => stay(mode, length))
  }
}

pub fn stay(mode: Mode, length: Duration) {
  Room.enter(mode)
  _ = tasks.sleep(length)
  Room.leave(mode)
}

pub fn after<R: Any, E>(delay: Duration, work: fn() -> R fails E) -> R fails E {
  _ = tasks.sleep(delay)
  work()
}
