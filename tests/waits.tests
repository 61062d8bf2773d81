// Long workloads in which nobody may be kept waiting for more than the others are rightly owed.

import ../arbiter { Mode, Options, Weight }
import ./workload { Run, Worker, never_again }

const options = Options { slice: 10, max_credit: 50, idle_after: 1000, linger: 0 }

fn poller(group: Size) -> Worker { Worker { group, hold: 0, pause: 500 } }

test "a group that had the lock to itself, and was slow to wake, doesn't shut out a newcomer" {
  (weight, has_poller, comes_at) = each((1, false, 10_000), (1, false, 50_000), (100, true, 10_000))
  var workers: List<Worker> = [Worker { group: 0, hold: 1, is_busy: true }]
  if has_poller { workers.push(poller(1)) }
  var run = Run { ..Run.new([weight, 1], workers, chosen: options), lateness: 3 }
  run.until(comes_at)
  expect run.wait_of_newcomer(weight) <= 100
}
