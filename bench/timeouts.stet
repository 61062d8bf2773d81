// Counts the writes that time out beside a thread of their own group which makes empty writes
// without a pause. It has to be an optimized build, and a busy machine adds some timeouts.

import cores
import fairlock { Lock, Locks }
import tasks

const run_length = 5s

// `patient` is how many more threads write now and then with no timeout, and so may nap.
fn count_timeouts(timeout: Duration, patient: Int) {
  lock = Lock.new()
  desk = lock.add_group("desk")
  end = Clock.monotonic() + run_length
  cores.each(2 + patient, thread => {
    var writes = 0, timeouts = 0
    while Clock.monotonic() < end {
      if thread == 0 {
        for _ in 0..1000 {
          lock.write(desk, () => {})
        }
      } else {
        _ = tasks.sleep(300us)
        writes += 1
        lock.write(desk, if thread == 1 { timeout } else { forever }, () => {}) catch :timed_out {
          timeouts += 1
        }
      }
    }

    if thread == 1 {
      Console.print("{timeout}, beside {patient} patient: {timeouts} of {writes} timed out")
    }
  })
}

fn main() {
  with Locks = fairlock.provider() {
    for patient in 0..2 {
      for timeout in [500us, 1ms] { count_timeouts(timeout, patient) }
    }
  }
}
