// Checks on real threads, with the default options, that a desk of weight 3 gets about three
// quarters of the time beside an export of weight 1. Its slices are ended by a real timer, so only
// this shows that it keeps them by coming straight back.

import cores
import fairlock { Lock, Locks }
import ../support/timing { compute_for }

const run_length = 1s

// A busy machine can keep the desk from asking, so one good run is enough.
const tries = 10

// Returns the part of the run for which the desk held the lock.
fn desk_percent() -> Int {
  lock = Lock.new()
  users = [(lock.add_group("export"), 20ms), (lock.add_group("desk", weight: 3), 50us)]
  start = Clock.monotonic()
  cores.each(users.size, user => {
    (group, length) = users[user]
    while Clock.monotonic() - start < run_length { lock.write(group, () => compute_for(length)) }
  })

  lock.report().groups[1].held * 100 / run_length
}

fn main() {
  with Locks = fairlock.provider() {
    for _ in 0..tries {
      percent = desk_percent()
      Console.print("the desk held the lock for {percent}% of the time")
      if 70 <= percent <= 78 { return }
    }

    panic("the desk didn't get its share")
  }
}
