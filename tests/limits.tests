// Exact answers for the long waits and the short shares that README.md warns of. The wait after a
// long hold is in waits.tests.

import ../arbiter { Weight }
import ./inputs { case_options }
import ./workload { Run, Worker, busy_workers, never_again }

// The weights alone would give the desk 77%.
test "a busy group doesn't stay owed for holds that others paid for from saved credit" {
  desk = Worker { group: 0, hold: 10, is_busy: true }
  others = [1, 2, 3].map(group => Worker { group, hold: 50, period: 1000, starts_at: 1000 })
  var run = Run.new([10, 1, 1, 1], [desk] + others, chosen: case_options)
  run.until(100_000)
  expect (run.held(0) + 500) / 1000 == 71
}

// Group 0 waits from 1,000 to 2,000 for group 1's write, and is given these weights just before
// that ends. It's busy from then on.
fn newcomer_granted_after_new_weights(weights: [Weight]) -> Int {
  workers = [
    Worker { group: 1, hold: 1000, pause: never_again, starts_at: 1000 },
    Worker { group: 0, hold: 10, is_busy: true, starts_at: 1000 },
  ]

  var run = Run.new([1, 1], workers, chosen: case_options)
  run.until(2000)
  for weight in weights { run.set_weight(0, weight) }
  2000 + run.wait_of_newcomer(1)
}

test newcomer_granted_after_new_weights {
  []       => 2550
  [100, 1] => 2010  // Raising a waiter's weight and putting it back loses what it was owed.
}

test "a weighty group that hardly uses the lock keeps a light one off it" {
  (admin, desk) = (0, 1)
  workers = [Worker { group: admin, hold: 0, period: 900 }, Worker { group: desk, hold: 30 }]
  var run = Run.new([40, 1], workers, chosen: case_options)
  run.until(1230)
  expect run.busy_ticks == 30
  run.until(1231)
  expect run.held(desk) == 31 and run.longest_wait(desk) == 1230 - 30
}

test "a weighty group waits until light ones have used up their credit" {
  light = busy_workers(5, hold: 10, starts_at: 1000)
  weighty = Worker { group: 5, hold: 0, pause: never_again, starts_at: 1000 }
  var run = Run.new([1, 1, 1, 1, 1, 100], light + [weighty], chosen: case_options)
  run.until(2000)
  expect run.longest_wait(5) == 1250 - 1000
}
