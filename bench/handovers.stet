// Times 100 groups that each make an empty write and then sleep for 10 ms, so that nearly every
// call is a handover. They can't make over 10,000 calls a second. It has to be an optimized build.

import fairlock { Lock, Locks, Options }
import tasks

const group_count = 100
const seconds = 3

fn count_calls(name: Str, options: Options) {
  lock = Lock.new(options)
  groups = List.filled_by(group_count, number => lock.add_group("group {number}"))
  start = Clock.monotonic()
  counts = tasks.map(groups, group => {
    var count = 0
    while Clock.monotonic() - start < seconds * 1s {
      lock.write(group, () => {})
      count += 1
      _ = tasks.sleep(10ms)
    }

    count
  })

  rate = counts.sum() * 1000 / (Clock.monotonic() - start).ms()
  longest_wait = lock.report().groups.map(group => group.longest_wait.micros()).max() else 0
  Console.print("{name.pad_end(20)}{rate} calls a second, longest wait {longest_wait * 1us}")
}

fn main() {
  with Locks = fairlock.provider() {
    count_calls("default options", Options {})
    for slice in [0s, 50us, 200us] { count_calls("a slice of {slice}", Options { slice }) }
    count_calls("no early ends", Options { linger: forever })
  }
}
