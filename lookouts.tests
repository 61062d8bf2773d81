// Readers that are due beside a waiter whose core is busy.

import sim
import ./support/room { Occupants, Room }
import ./tests/visits { after, visit }

with Locks = provider(), Room = Occupants {}

type GroupNumber = Int where 0 <= it < 3

// One that's impatient gives up after 2 ms.
data Reader { group: GroupNumber, asks_at: Millis, is_on_busy_core: Bool, is_impatient: Bool }

// Group 0 writes first, beside group 1, which is weightier and has just used the lock. Each reader
// that gets in stays for long. This returns when each patient one stopped waiting, if its core is
// idle.
//
// A unit of work that goes to sleep and never looks again stands for one whose core is busy.
fn entry_times(
  readers: [Reader],
  options: Options,
  write: Duration,
  report_at: Duration,
) -> List<Duration?> {
  lock = Lock.new(options)
  groups = [1, 3, 1].map(weight => lock.add_group("group", weight))
  visit(lock, groups[1], :read, 0s)
  _ = tasks.sleep(options.slice)
  started = Clock.monotonic()
  (_, _, times) = tasks.all(
    () => visit(lock, groups[0], :write, write),
    () => after(report_at, () => lock.report()),
    () => tasks.map(readers, reader => after(reader.asks_at * 1ms, () => {
      if reader.is_on_busy_core {
        _ = tasks.isolated(() => {
          (ticket, wake) = Locks.request(lock.stripe, lock.address, reader.group, :read)
          if wake is not none {
            _ = Locks.time_to_sleep(lock.stripe, lock.address, ticket, false)
          }
        })

        return none
      }

      timeout = if reader.is_impatient { 2ms } else { 1s }
      entered_at = lock.read(groups[reader.group], timeout, () => {
        now = Clock.monotonic()
        _ = tasks.sleep(2s)
        now
      }) catch :timed_out {
        Clock.monotonic()
      }

      if reader.is_impatient { none } else { some(entered_at - started) }
    })),
  )

  times
}

test "a reader gets in when the write before it ends, though the first reader's core is busy" {
  sim.set_max_delay(0ms)
  (first, second) = each((0, 0), (2, 2), (1, 2))
  readers = [
    Reader { group: first, asks_at: 1, is_on_busy_core: true, is_impatient: false },
    Reader { group: second, asks_at: 2, is_on_busy_core: false, is_impatient: false },
  ]

  options = Options { slice: 10ms, linger: 1ms }
  expect entry_times(readers, options, write: 3ms, report_at: 1h)[1] is some(at) and at <= 4ms
}

// A report lets in whoever is due, so one that's asked for 3 ms sooner shows who overslept.
test "a reader oversleeps by about 1 ms at most, whichever others are on busy cores" (
  readers: [Reader; 5],
  slice: Millis,
  linger: Millis,
  write: Millis,
) {
  sim.set_max_delay(0ms)
  options = Options { slice: slice * 2ms, max_credit: 0s, idle_after: 30ms, linger: linger * 1ms }
  for index, time in entry_times(readers, options, write * 2ms, report_at: 1h) {
    report_at = (time else continue) - 3ms
    if report_at < 0s { continue }
    expect entry_times(readers, options, write * 2ms, report_at)[index] is some(at)
      and at > report_at
  }
}
