// Runs the lock on real threads and the real clock, where a lost wake would hang it. It checks only
// what has to hold on a machine of any speed.

import cores
import fairlock { Group, Lock, Locks, Options }
import random
import tasks
import fairlock/arbiter { Mode }
import ../support/room { Occupants, Room }

const threads = 4

fn stay(lock: Lock, group: Group, mode: Mode, length: Duration) {
  Room.enter(mode)
  if length > 0s {
    _ = Timer.sleep(length / 2)
    if not lock.should_give_way(group) { _ = Timer.sleep(length / 2) }
  }

  Room.leave(mode)
}

// Makes one visit of a random kind, and returns false if it chose to give up waiting.
fn visit(lock: Lock, groups: [Group], may_sleep: Bool, edit rng: random.Rng) -> Bool {
  group = groups[rng.below(groups.size)]
  length = if may_sleep and rng.below(200) == 0 { 200us } else { 0s }
  is_patient = rng.below(10) > 0
  timeout = if is_patient { forever } else { rng.below(300) * 1us }
  {
    if rng.below(3) == 0 {
      lock.write(group, timeout, () => stay(lock, group, :write, length))
    } else {
      lock.read(group, timeout, () => stay(lock, group, :read, length))
    }
  } catch reason {
    if is_patient or reason != :timed_out { panic("a caller was turned away: {reason}") }
    return false
  }

  true
}

fn run_crowd(
  options: Options,
  group_count: Int,
  tasks_per_thread: Int,
  visits_per_task: Int,
  may_sleep: Bool = true,
  borrowers: Int = 0,
  changes_weights: Bool = false,
) {
  with Room = Occupants {} {
    start = Clock.monotonic()
    lock = Lock.new(options)
    groups = List.filled_by(
      group_count,
      n => lock.add_group("group {n}", weight: 1 + n % 5, is_borrower: n < borrowers),
    )
    served = cores
      .map(List.filled_by(threads, thread => thread), thread => {
        tasks
          .map_index(tasks_per_thread, task => {
            var rng = random.new(thread * tasks_per_thread + task), count = 0
            for _ in 0..visits_per_task {
              if changes_weights {
                lock.set_weight(groups[rng.below(group_count)], 1 + rng.below(9))
              }

              count += Int(visit(lock, groups, may_sleep, edit rng))
            }

            count
          })
          .sum()
      })
      .sum()

    report = lock.report()
    elapsed = Clock.monotonic() - start
    charged = report.groups.sum(group => group.held.micros()) * 1us
    if served != Room.visits() { panic("{served} calls succeeded, but {Room.visits()} ran") }
    if charged != report.held or charged > elapsed { panic("{charged} was charged in {elapsed}") }
    if report.groups.any(group => group.borrowed > group.held) { panic("a loan wasn't charged") }
    borrowed = report.groups.sum(group => group.borrowed.micros()) * 1us
    Console.print("{group_count} groups: {served} visits held it for {charged} of {elapsed}")
    if borrowers > 0 { Console.print("  and {borrowed} of that was borrowed") }
  }
}

fn main() {
  with Locks = fairlock.provider() {
    run_crowd(Options { slice: 0s, idle_after: 0s }, 3, tasks_per_thread: 2, visits_per_task: 3000)
    run_crowd(Options { slice: 50us }, 3, tasks_per_thread: 2, visits_per_task: 3000)
    for linger in [0s, 1us, forever] {
      run_crowd(Options { linger }, 3, tasks_per_thread: 2, visits_per_task: 1000)
    }

    run_crowd(Options {}, 1, tasks_per_thread: 2, visits_per_task: 20_000)
    run_crowd(Options {}, 8, tasks_per_thread: 2500, visits_per_task: 4)
    run_crowd(Options { slice: 0s }, 10_000, tasks_per_thread: 2500, visits_per_task: 4)

    for slice in [0s, 50us] {
      run_crowd(Options { slice }, 8, tasks_per_thread: 1, visits_per_task: 3000, borrowers: 6)
    }

    run_crowd(
      Options { slice: 0s },
      10_000,
      tasks_per_thread: 2500,
      visits_per_task: 4,
      borrowers: 10_000,
    )

    // Here each visit follows a new weight for some group, which may be holding or waiting.
    run_crowd(
      Options { slice: 50us },
      8,
      tasks_per_thread: 2,
      visits_per_task: 3000,
      borrowers: 4,
      changes_weights: true,
    )
    run_crowd(
      Options { slice: 0s },
      10_000,
      tasks_per_thread: 2500,
      visits_per_task: 4,
      changes_weights: true,
    )

    // Here every hold is brief, so callers take the shortcut, and waiters nap.
    run_crowd(Options {}, 1, tasks_per_thread: 2, visits_per_task: 200_000, may_sleep: false)
  }
}
