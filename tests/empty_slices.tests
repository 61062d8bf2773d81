// Workloads in which light groups win slices and leave them empty, with no `linger` to end those.

import ../arbiter { Options, Weight }
import ./workload { Run, Worker }

const desk = 0

// The desk has weight 10 and is busy, and each poller has weight 1.
fn beside_pollers(slice: Int, max_credit: Int, pollers: Int, pause: Int) -> Run {
  var weights: List<Weight> = [10]
  var workers: List<Worker> = [Worker { group: desk, hold: 10, is_busy: true }]
  for group in 1..=pollers {
    weights.push(1)
    workers.push(Worker { group, hold: 0, pause })
  }

  Run.new(weights, workers, chosen: Options { slice, max_credit, idle_after: 1000 })
}

test "a busy desk keeps its share beside pollers" {
  (slice, max_credit, pollers, pause, percent) =
    each((10, 50, 1, 30, 89), (100, 50, 1, 150, 89), (20, 100, 3, 150, 75))
  var run = beside_pollers(slice, max_credit, pollers, pause)
  run.until(100_000)
  expect run.held(desk) >= 1000 * percent
}

test "what the desk is owed for a poller's slices doesn't shut out a newcomer" {
  var run = beside_pollers(slice: 10, max_credit: 50, pollers: 1, pause: 30)
  run.until(100_000)
  expect run.wait_of_newcomer(10) <= 200
}
