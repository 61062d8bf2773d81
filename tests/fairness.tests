// Runs whole workloads through the arbiter, and judges only what a user would see. Unlike the plain
// version, these tests know nothing of how the arbiter decides.

import ../arbiter { Mode, Weight }
import ./inputs { WeightUpTo3, WeightUpTo9 }
import ./workload { Run, Worker, options }

type TicksUpTo500 = Int where 5 <= it <= 500

test "busy groups get their weights' shares, however long their holds are" (
  groups: [(WeightUpTo9, TicksUpTo500); 3],
) {
  weights = groups.map(((weight, _)) => Weight(weight))
  var run = Run.new(weights, List.filled_by(3, group => Worker { group, hold: groups[group].1 }))
  run.until(50_000)

  // Nobody can be ahead by more than one turn, so nobody can be behind by more than two.
  turn = 500 + options.slice
  expect run.busy_ticks == 50_000
  for group, weight in weights {
    expect -2 * turn <= run.held(group) - 50_000 * weight / weights.sum() <= turn
  }
}

test "a desk that pauses between brief holds gets its portion beside a long export" {
  export_job = Worker { group: 0, hold: 1000, mode: each(Mode.all) }
  var run = Run.new([1, 1], [export_job, Worker { group: 1, hold: 9, pause: 1 }])
  run.until(100_000)

  // The desk pauses for a tenth of its half. If they took turns, it would get under 1%.
  expect 49_000 <= run.held(0) <= 51_000
  expect 44_000 <= run.held(1) <= 46_000
  expect run.longest_wait(1) <= 1000
}

test "more threads don't buy a larger share" {
  crowd = List.filled(20, Worker { group: 0, hold: 30 })
  var run = Run.new([1, 1], crowd + [Worker { group: 1, hold: 30 }])
  run.until(60_000)
  expect (run.held(0) - run.held(1)).abs() <= 30
}

test "groups that leave their slices empty can't crowd out a busy one" {
  idlers = [1, 2].map(group => Worker { group, hold: 1, pause: options.slice })
  var run = Run.new([8, 1, 1], idlers + List.filled(2, Worker { group: 0, hold: 10 }))
  run.until(100_000)
  expect run.held(0) >= 79_000
}

test "a group that's back from a long rest can't shut the others out" {
  sleeper = Worker { group: 1, hold: 10, starts_at: 100_000 }
  var run = Run.new([1, 1], [Worker { group: 0, hold: 10 }, sleeper])
  run.until(110_000)
  expect run.held(1) <= 5000 + options.max_credit + options.slice
  expect run.longest_wait(0) <= 2 * (options.max_credit + options.slice)
}

test "a group that has the lock to itself never waits" (hold: TicksUpTo500, pause: u8, mode: Mode) {
  var run = Run.new([1, 9], [Worker { group: 0, hold, pause, mode }])
  run.until(20_000)
  expect run.longest_wait(0) == 0
}

test "readers never wait if nobody writes" (groups: [(WeightUpTo9, TicksUpTo500, u8); 3]) {
  readers = List.filled_by(3, group => {
    Worker { group, hold: groups[group].1, pause: groups[group].2, mode: :read }
  })

  var run = Run.new(groups.map(((weight, _, _)) => Weight(weight)), readers)
  run.until(20_000)
  for group in 0..3 { expect run.longest_wait(group) == 0 }
}

test "readers that always overlap don't starve a writer, even one who comes late" {
  readers =
    List.filled_by(6, n => Worker { group: n % 2, hold: 100, mode: :read, starts_at: 17 * n })
  var run = Run.new([1, 5, 2], readers + [Worker { group: 2, hold: 10, starts_at: 50_000 }])
  run.until(150_000)
  expect 24_000 <= run.held(2) <= 26_000
  for group in 0..3 { expect run.longest_wait(group) <= 1000 }
}

data Habit { group: Int where 0 <= it < 3, hold: TicksUpTo500, pause: u16, mode: Mode }

test "no mix of workers starves a group" (weights: [WeightUpTo9; 3], habits: [Habit; 5]) {
  workers = habits.map(Habit { group, hold, pause, mode } => Worker { group, hold, pause, mode })
  var run = Run.new(weights.map(weight => Weight(weight)), workers, borrowers: each(0, 2))
  run.until(200_000)

  // At worst a worker waits behind its group's four others, and each sits out for 18 times its
  // turn. That's under a third of the run.
  for group in 0..3 {
    expect run.longest_wait(group) <= 6 * 19 * (500 + options.slice)
  }
}

type BriefLength = Int where 1 <= it <= 2 * options.slice

data Regular { weight: WeightUpTo3, hold: BriefLength, pause: BriefLength, mode: Mode }

test "a newcomer of any weight waits only for what the others can be owed" (
  regulars: [Regular; 3],
  weight: Weight,
  mode: Mode,
) {
  workers = List.filled_by(3, group => {
    Regular { hold, pause, mode: own_mode, .. } = regulars[group]
    Worker { group, hold, pause, mode: own_mode }
  })

  // It asks once, since its pause outlasts the run.
  newcomer = Worker { group: 3, hold: 1, pause: 10_000, mode, starts_at: 5000 }
  weights = regulars.map(each => Weight(each.weight)) + [weight]
  var run = Run.new(weights, workers + [newcomer], borrowers: each(0, 3))
  run.until(10_000)

  // A group can be owed its credit, or its weight's worth of turns, and may overshoot by one more.
  turn = 3 * options.slice
  expect run.longest_wait(3)
    <= regulars.sum(each => max(options.max_credit, each.weight * turn) + turn)
}

test "once the writers have gone no reader waits, however far ahead its group is" (
  groups: [(WeightUpTo9, TicksUpTo500, u8); 3],
  debt: u16,
) {
  readers = List.filled_by(3, group => {
    Worker { group, hold: groups[group].1, pause: groups[group].2, mode: :read }
  })

  writer = Worker { group: 0, hold: debt, pause: 1_000_000 }
  var run = Run.new(groups.map(((weight, _, _)) => Weight(weight)), [writer] + readers)
  run.until(Int(debt) + options.idle_after + 1)
  for _ in 0..200 {
    expect not run.activities.any(activity => activity is :waiting(_))
    run.until(run.arbiter.now() + 7)
  }
}

// No worker here ever gives way.
test "borrowers can't keep a busy group from its share" (
  groups: [(WeightUpTo9, TicksUpTo500, Mode); 3],
) {
  set_time_limit(120s)
  weights = groups.map(((weight, _, _)) => Weight(weight))
  workers = List.filled_by(3, group => {
    Worker { group, hold: groups[group].1, mode: if group == 2 { :write } else { groups[group].2 } }
  })

  var run = Run.new(weights, workers, borrowers: 2)
  run.until(100_000)

  // Each borrower can be ahead by a turn and a loan.
  turn = 500 + options.slice
  expect run.held(2) >= 100_000 * weights[2] / weights.sum() - 4 * turn
}

type ThreadCount = Int where 1 <= it <= 3

test "a borrower's time after recalls stays within its share, however the desk pauses" (
  weights: [WeightUpTo9; 2],
  long: TicksUpTo500,
  brief: BriefLength,
  pause: TicksUpTo500,
  mode: Mode,
  threads: ThreadCount,
) {
  set_time_limit(120s)
  desk = Worker { group: 1, hold: brief, pause }
  workers = [desk] + List.filled(threads, Worker { group: 0, hold: long, mode })
  var run = Run.new(weights.map(weight => Weight(weight)), workers, borrowers: 1)
  run.until(100_000)

  // The shares are of the time that wasn't on loan.
  shared_time = 100_000 - run.borrowed(0)
  turn = long + options.slice
  expect run.held(0) - run.borrowed(0)
    <= shared_time * weights[0] / (weights[0] + weights[1]) + 2 * turn
}

test "a busy borrower uses the time that a far weightier group leaves idle" {
  workers = [Worker { group: 1, hold: 1, pause: 900 }, Worker { group: 0, hold: 1 }]
  var (alone, borrowing) = (Run.new([1, 100], workers), Run.new([1, 100], workers, borrowers: 1))
  alone.until(100_000)
  borrowing.until(100_000)
  expect alone.held(0) <= 1100 and borrowing.held(0) >= 85_000
  expect borrowing.held(1) >= alone.held(1)
}

test "busy groups get the shares of their new weights, from the moment of the change" (
  groups: [(WeightUpTo9, WeightUpTo9, TicksUpTo500); 3],
) {
  set_time_limit(120s)
  workers = List.filled_by(3, group => Worker { group, hold: groups[group].2 })
  var run = Run.new(groups.map(((weight, _, _)) => Weight(weight)), workers)
  run.until(20_000)
  before = List.filled_by(3, group => run.held(group))
  weights = groups.map(((_, weight, _)) => Weight(weight))
  for group, weight in weights { run.set_weight(group, weight) }
  run.until(70_000)

  // Nobody is over a turn ahead, or two behind, either at the change or at the end.
  turn = 500 + options.slice
  for group, weight in weights {
    expect (run.held(group) - before[group] - 50_000 * weight / weights.sum()).abs() <= 3 * turn
  }
}

type NearLongHold = Int where 4900 <= it <= 5600

// Group 0 saves credit at weight 1, by being idle and then by waiting for a hold of 500.
test "raising a group's weight doesn't let it shut out one that's just as weighty" (
  weight: Weight,
  raised_at: NearLongHold,
) {
  workers = [
    Worker { group: 2, hold: 500, pause: 100_000, starts_at: 4999 },
    Worker { group: 0, hold: 10, starts_at: 5000 },
    Worker { group: 1, hold: 10, starts_at: 5600 },
  ]

  var run = Run.new([1, weight, 1], workers)
  run.until(raised_at)
  run.set_weight(0, weight)
  run.until(10_000)
  expect run.longest_wait(1) <= options.max_credit + 500 + 2 * options.slice
}
