// Long workloads in which nobody may be kept waiting for more than the others are rightly owed.

import ../arbiter { Mode, Options, Weight }
import ./workload { Run, Worker, never_again }

const options = Options { slice: 10, max_credit: 50, idle_after: 1000, linger: 0 }

fn poller(group: Size) -> Worker { Worker { group, hold: 0, pause: 500 } }

test "a group that had the lock to itself, and was slow to wake, doesn't shut out a newcomer" {
  (weight, has_poller, comes_at) = each((1, false, 10_000), (1, false, 50_000), (100, true, 10_000))
  var workers: List<Worker> = [Worker { group: 0, hold: 1, is_busy: true }]
  if has_poller { workers.push(poller(1)) }
  var run = Run { ..Run.new([weight, 1], workers, chosen: options), lateness: 3 }
  run.until(comes_at)
  expect run.wait_of_newcomer(weight) <= 100
}

type SmallWeight = Int where 1 <= it <= 4
type Weights = List<SmallWeight> where 1 <= it.size <= 3
type Brief = Int where 1 <= it <= options.slice

// Each group is busy with writes of the same length.
fn slow_to_wake(weights: Weights, hold: Brief, lateness: Brief) -> Run {
  workers = List.filled_by(weights.size, group => Worker { group, hold, is_busy: true })
  Run { ..Run.new(weights.map(weight => Weight(weight)), workers, chosen: options), lateness }
}

test "busy groups that are slow to wake don't come to be owed more and more" (
  weights: Weights,
  hold: Brief,
  lateness: Brief,
) {
  set_time_limit(120s)
  var run = slow_to_wake(weights, hold, lateness)
  run.until(30_000)

  // A group can be as far behind in line as the lightest one's credit and a turn would put it. Each
  // of its turns lasts for up to `turn`, and counts for a slice at least.
  turn = options.slice + hold + lateness
  turns = weights.sum() * (options.max_credit + turn) / options.slice + weights.size
  expect run.wait_of_newcomer(1) <= turns * turn
}

test "busy groups that are slow to wake still get their weights' shares" (
  weights: Weights,
  hold: Brief,
  lateness: Brief,
) {
  set_time_limit(120s)
  var run = slow_to_wake(weights, hold, lateness)
  run.until(30_000)
  for group, weight in weights {
    expect (run.held(group) * 1000 / run.busy_ticks - 1000 * weight / weights.sum()).abs() <= 10
  }
}
