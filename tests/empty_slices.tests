// Workloads in which light groups win slices and leave them empty, with no `linger` to end those.

import ../arbiter { Options, Weight }
import ./workload { Run, Worker, busy_workers, never_again }

const desk = 0

// The desk has weight 10 and is busy, and each poller has weight 1.
fn beside_pollers(slice: Int, max_credit: Int, pollers: Int, pause: Int) -> Run {
  var weights: List<Weight> = [10]
  var workers: List<Worker> = [Worker { group: desk, hold: 10, is_busy: true }]
  for group in 1..=pollers {
    weights.push(1)
    workers.push(Worker { group, hold: 0, pause })
  }

  Run.new(weights, workers, chosen: Options { slice, max_credit, idle_after: 1000 })
}

test "a busy desk keeps its share beside pollers" {
  (slice, max_credit, pollers, pause, percent) =
    each((10, 50, 1, 30, 89), (100, 50, 1, 150, 89), (20, 100, 3, 150, 75))
  var run = beside_pollers(slice, max_credit, pollers, pause)
  run.until(100_000)
  expect run.held(desk) >= 1000 * percent
}

// Each poller has rested for long enough to pay for its slice from its own credit.
test "a desk is owed for a burst of empty slices, even if none was let off" {
  var run = beside_pollers(slice: 10, max_credit: 10, pollers: 20, pause: 800)
  run.until(100_000)
  expect run.held(desk) >= 33_000
}

test "what the desk is owed for a poller's slices doesn't shut out a newcomer" {
  var run = beside_pollers(slice: 10, max_credit: 50, pollers: 1, pause: 30)
  run.until(100_000)
  expect run.wait_of_newcomer(10) <= 200
}

test "a desk gets its turn's worth for an empty slice whose owner has turned idle" {
  (weight, slice, max_credit, idle_after, pause) = each((1, 100, 10, 10, 150), (2, 10, 0, 0, 10))
  workers = [Worker { group: desk, hold: 10, is_busy: true }, Worker { group: 1, hold: 0, pause }]
  var run = Run.new([3, weight], workers, chosen: Options { slice, max_credit, idle_after })
  run.until(100_000)
  expect run.held(desk) >= 100_000 * 3 / (3 + weight) - 1000
}

test "it does even if the owner is back in line when its credit is cut" {
  pollers = [1, 2].map(group => Worker { group, hold: 0, pause: 10 })
  workers = [Worker { group: desk, hold: 10, is_busy: true }] + pollers
  var run = Run.new([3, 1, 1], workers, chosen: Options { slice: 14, max_credit: 1, idle_after: 0 })
  run.until(30_000)
  expect run.held(desk) >= 17_880
}

type SliceLength = Int where 10 <= it <= 100
type Credit = Int where 0 <= it <= 100
type IdleAfter = Int where 0 <= it <= 1000
type DeskWeight = Int where 1 <= it <= 12
type DeskWeights = List<DeskWeight> where 1 <= it.size <= 2

// A poller holds the lock for `percent` of a slice.
data Poller {
  weight: Int where 1 <= it <= 2,
  percent: Int where 0 <= it < 100,
  pause: Int where 10 <= it <= 1200,
}

type Pollers = List<Poller> where 1 <= it.size <= 4

// The desks come first, and are busy. The pollers stop asking at `stops_at`.
fn mixed(options: Options, desks: DeskWeights, pollers: Pollers, stops_at: Int) -> Run {
  var workers = busy_workers(desks.size, hold: 10)
  for Poller { percent, pause, .. } in pollers {
    hold = options.slice * percent / 100
    workers.push(Worker { group: workers.size, hold, pause, stops_at })
  }

  weights = desks.map(weight => Weight(weight)) + pollers.map(poller => Weight(poller.weight))
  Run.new(weights, workers, chosen: options)
}

// The most that a group of weight 1 can be behind: its credit, a slice that's left empty, and a
// turn of the others'.
fn most_behind(options: Options) -> Int { options.max_credit + 2 * options.slice + 10 }

test "busy groups get their shares, however little the others use their slices" (
  slice: SliceLength,
  max_credit: Credit,
  idle_after: IdleAfter,
  desks: DeskWeights,
  pollers: Pollers,
) {
  set_time_limit(120s)
  options = Options { slice, max_credit, idle_after }
  var run = mixed(options, desks, pollers, stops_at: never_again)
  run.until(30_000)
  whole = desks.sum() + pollers.sum(poller => poller.weight)
  for group, weight in desks {
    // Sitting out ends at a whole tick. With no credit at all, a write can lose the part that's
    // over.
    rounding = if max_credit == 0 { run.held(group) / 10 } else { 0 }

    // A poller that's idle even in its own slice has no share then, so the desks gain too much, and
    // are cut all the time. That's made up to them only afterward, and not quite in full.
    shortfall = if idle_after < slice { 30_000 / 50 } else { 0 }
    expect run.held(group) + rounding + shortfall
      >= weight * (30_000 / whole - most_behind(options))
  }
}

test "what's owed for empty slices has a limit, and is gone once it has been made up for" (
  slice: SliceLength,
  max_credit: Credit,
  idle_after: IdleAfter,
  weight: DeskWeight,
  pollers: Pollers,
) {
  set_time_limit(120s)
  options = Options { slice, max_credit, idle_after }
  var run = mixed(options, [weight], pollers, stops_at: 20_000)
  run.until(20_000)
  limit = (weight + pollers.sum(poller => poller.weight)) * most_behind(options)
  var trial = copy run
  expect trial.wait_of_newcomer(1) <= limit

  // The desk's turn's worth for all that is at most its weight times as long.
  run.until(20_000 + 2 * options.idle_after + (weight + 1) * limit)
  expect run.wait_of_newcomer(1) <= max_credit + 2 * (slice + 10)
}
