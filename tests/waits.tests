// Long workloads in which nobody may be kept waiting for more than the others are rightly owed.

import ../arbiter { Mode, Options, Weight, is_ahead }
import ./inputs { WeightUpTo4, case_options }
import ./workload { Run, Worker, busy_workers, never_again }

fn poller(group: Size) -> Worker { Worker { group, hold: 0, pause: 500 } }

test "a group that had the lock to itself, and was slow to wake, doesn't shut out a newcomer" {
  (weight, has_poller, comes_at) = each((1, false, 10_000), (1, false, 50_000), (100, true, 10_000))
  var workers: List<Worker> = [Worker { group: 0, hold: 1, is_busy: true }]
  if has_poller { workers.push(poller(1)) }
  var run = Run { ..Run.new([weight, 1], workers, chosen: case_options), lateness: 3 }
  run.until(comes_at)
  expect run.wait_of_newcomer(weight) <= 100
}

type Weights = List<WeightUpTo4> where 1 <= it.size <= 3
type Brief = Int where 1 <= it <= case_options.slice

// Each group is busy with writes of the same length.
fn slow_to_wake(weights: Weights, hold: Brief, lateness: Brief) -> Run {
  workers = busy_workers(weights.size, hold)
  Run { ..Run.new(weights.map(weight => Weight(weight)), workers, chosen: case_options), lateness }
}

test "busy groups that are slow to wake don't come to be owed more and more" (
  weights: Weights,
  hold: Brief,
  lateness: Brief,
) {
  set_time_limit(120s)
  var run = slow_to_wake(weights, hold, lateness)
  run.until(30_000)

  // A group can be as far behind in line as the lightest one's credit and a turn would put it. Each
  // of its turns lasts for up to `turn`, and counts for a slice at least.
  turn = case_options.slice + hold + lateness
  turns = weights.sum() * (case_options.max_credit + turn) / case_options.slice + weights.size
  expect run.wait_of_newcomer(1) <= turns * turn
}

test "busy groups that are slow to wake still get their weights' shares" (
  weights: Weights,
  hold: Brief,
  lateness: Brief,
) {
  set_time_limit(120s)
  var run = slow_to_wake(weights, hold, lateness)
  run.until(30_000)
  for group, weight in weights {
    expect (run.held(group) * 1000 / run.busy_ticks - 1000 * weight / weights.sum()).abs() <= 10
  }
}

// The desks are busy. The export is the next group, and asks at 5, writes for 2,000, and rests
// before it asks again. Any poller is the last group, and has weight 1.
fn desks_and_export(
  desks: [Weight],
  rest: Int,
  export_weight: Weight = 1,
  has_poller: Bool = false,
) -> Run {
  var weights = desks + [export_weight], workers = busy_workers(desks.size, hold: 10)
  workers.push(Worker { group: desks.size, hold: 2000, pause: rest, starts_at: 5 })
  if has_poller {
    workers.push(poller(weights.size))
    weights.push(1)
  }

  Run.new(weights, workers, chosen: case_options)
}

// The newcomer has the last desk's weight.
fn wait_after_old_hold(
  desks: [Weight],
  comes_at: Int,
  export_weight: Weight = 1,
  has_poller: Bool = false,
) -> Int {
  var run = desks_and_export(desks, rest: never_again, export_weight, has_poller)
  run.until(comes_at)
  run.wait_of_newcomer(desks[desks.size - 1])
}

test "busy groups that were once kept waiting don't stay owed for it" {
  expect wait_after_old_hold([3], comes_at: 20_000) <= 60
  expect wait_after_old_hold([100], comes_at: 20_000, export_weight: 100, has_poller: true) <= 60
  expect wait_after_old_hold([3, 3], comes_at: each(20_000, 50_000)) <= 150
  expect wait_after_old_hold([1, 2, 5], comes_at: 30_000) <= 150
}

test "busy groups stay owed for a long hold while the group that made it is ahead" {
  (comes_at, granted_at) = each((6000, 7580), (20_000, 20_100))
  expect comes_at + wait_after_old_hold([3, 3], comes_at) == granted_at
}

// The export's debt wears off at about 12,700. The desks haven't yet let the latecomer in by then.
test "a group that joined the line late doesn't keep the desks owed" {
  var run = desks_and_export([3, 3], rest: never_again)
  run.until(12_000)
  run.workers.push(Worker { group: run.arbiter.add_group(3), hold: 10, is_busy: true })
  run.activities.push(:pausing_until(12_000))
  run.until(12_750)

  // Each of the three has its credit and a slice, and one more turn before the next review.
  expect run.wait_of_newcomer(3) <= 3 * (case_options.max_credit + 2 * case_options.slice)
}

test "a well-rested export doesn't wait longer each time that it runs" {
  (desks, longest_wait) = each((1, 60), (2, 150))
  var run = desks_and_export(List.filled(desks, Weight(3)), rest: 20_000)
  run.until(8 * 22_000)
  export_job = desks
  expect run.held(export_job) == 8 * 2000 and run.longest_wait(export_job) <= longest_wait
}

test "an export that doesn't rest waits until every desk has had its share" {
  (desks, first_at, second_at) = each((1, 10, 8000), (2, 20, 14_000))
  var run = desks_and_export(List.filled(desks, Weight(3)), rest: 0)
  export_job = desks
  for (time, held) in [(first_at, 0), (first_at + 1, 1), (second_at, 2000), (second_at + 1, 2001)] {
    run.until(time)
    expect run.held(export_job) == held
  }

  expect run.longest_wait(export_job) == second_at - (first_at + 2000)
}

test "an export that pauses gets no more than its share" {
  (desks, least, most) = each((1, 49_000, 51_000), (2, 32_000, 35_000))
  export_job = desks
  workers = busy_workers(desks, hold: 10) + [Worker { group: export_job, hold: 500, pause: 250 }]
  var run = Run.new(List.filled(desks + 1, Weight(1)), workers, chosen: case_options)
  run.until(100_000)
  expect least <= run.held(export_job) <= most
}

type TicksUpTo3000 = Int where 1 <= it <= 3000

// The desk's two threads overlap if they read, and so does a third group's reader. The export may
// get a new weight while it's in debt.
test "once a long hold has been made up for, nobody is still owed for it" (
  weights: [WeightUpTo4; 3],
  long: TicksUpTo3000,
  hold: TicksUpTo3000,
  mode: Mode,
  new_weight: Weight,
) {
  set_time_limit(120s)
  (desk, export_job) = (0, 1)
  var workers: List<Worker> = [
    Worker { group: export_job, hold: long, pause: never_again },
    Worker { group: desk, hold, mode, is_busy: true, starts_at: 1 },
    Worker { group: desk, hold, mode, is_busy: true, starts_at: 1 + hold / 2 },
  ]

  if mode == :read {
    workers.push(Worker { group: 2, hold: 70, mode, starts_at: 1 })
  }

  var run = Run.new(weights.map(weight => Weight(weight)), workers, chosen: case_options)
  run.until(long + case_options.idle_after + 1)
  run.set_weight(export_job, new_weight)

  // No debt takes longer than this to wear off, even at weight 1.
  run.until(9 * long + 2 * case_options.idle_after)
  expect run.wait_of_newcomer(1)
    <= 2 * (case_options.max_credit + case_options.slice) + 2 * max(hold, 70)
}

type LongHold = Int where 1 <= it <= 10_000
type Pause = Int where 1 <= it <= 500

// A desk asks first at `percent` of the long hold. If it has no pause, it's always in line.
data Desk {
  weight: Int where 1 <= it <= 5,
  hold: Int where 1 <= it <= 10,
  mode: Mode,
  pause: Pause?,
  percent: Int where 0 <= it <= 600,
}

type Desks = List<Desk> where 1 <= it.size <= 4

fn Run.is_anyone_ahead(self) -> Bool {
  any group in 0..@arbiter.group_count() { is_ahead(@arbiter, group) }
}

// The newcomer comes as soon as no group is ahead, when a desk may have only just joined the line.
test "once no group is ahead, no old hold keeps a newcomer waiting" (
  long: LongHold,
  desks: Desks,
  weight: Weight,
) {
  set_time_limit(120s)
  export_job = 0
  var workers: List<Worker> = [Worker { group: export_job, hold: long, pause: never_again }]
  for Desk { hold, mode, pause, percent, .. } in desks {
    workers.push(Worker {
      group: workers.size,
      hold,
      mode,
      pause: pause else 0,
      is_busy: pause is none,
      starts_at: 1 + long * percent / 100,
    })
  }

  var run =
    Run.new([Weight(1)] + desks.map(each => Weight(each.weight)), workers, chosen: case_options)
  run.until(long)
  while is_ahead(run.arbiter, export_job) { run.until(run.arbiter.now() + 50) }
  for _ in 0..50 {
    if run.is_anyone_ahead() { run.until(run.arbiter.now() + 1) }
  }

  // Each desk has its credit and a few turns, and may again after each that had only just joined.
  most = desks.size * desks.size * (case_options.max_credit + 3 * case_options.slice)
  expect run.is_anyone_ahead() or run.wait_of_newcomer(weight) <= most
}

// The second desk's holds may be as long as the export's, so it often owes the first a long turn as
// their credit is cut.
test "what busy groups owe one another outlasts what they're owed for an old hold" (
  weights: [WeightUpTo4; 2],
  hold: TicksUpTo3000,
  long: TicksUpTo3000,
) {
  set_time_limit(120s)
  rest = 10 * (long + hold + case_options.idle_after)
  workers = [
    Worker { group: 0, hold: 10, is_busy: true },
    Worker { group: 1, hold, is_busy: true },
    Worker { group: 2, hold: long, pause: rest, starts_at: 5 },
  ]

  var run = Run.new([weights[0], weights[1], 1], workers, chosen: case_options)
  run.until(4 * rest)

  // Each time that the export comes, the first desk's turn can be cut short to let it in.
  lead = run.held(1) * weights[0] / weights[1] - run.held(0)
  turn = (hold + case_options.slice) * weights[0] / weights[1]
  expect lead.abs() <= turn + 4 * weights.sum() * (case_options.max_credit + case_options.slice)
}

test "a reader that was often spared isn't shut out for all of it once writes are frequent" {
  (desk, export_job) = (0, 1)
  var run = Run.new(
    [3, 1, 1],
    [
      Worker { group: export_job, hold: 200, mode: :read },
      Worker { group: desk, hold: 0, pause: 500, stops_at: 60_000 },
      Worker { group: 2, hold: 0, pause: 50, mode: :read },
      Worker { group: desk, hold: 0, pause: 50, starts_at: 60_500 },
    ],
    chosen: Options { slice: 2, max_credit: 10, idle_after: 100, linger: 0 },
  )

  run.until(125_000)
  expect run.longest_wait(export_job) <= 1000
}
