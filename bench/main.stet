// Times the lock and the arbiter. It has to be an optimized build.

import cores
import fairlock { Lock, Locks }
import semaphore
import tasks
import fairlock/arbiter { Arbiter, Mode, Options }

locked port Turns = semaphore.Semaphore

fn print_cost(name: Str, operations: Int, work: fn() fails tasks.CancelReason) {
  start = Clock.monotonic()
  work()
  nanos = (Clock.monotonic() - start).micros() * 1000 / operations
  Console.print("{name.pad_end(48)}{"{nanos}".pad_start(7)} ns")
}

// Each thread locks and unlocks `count` times, with no work in between.
fn time_threads(
  name: Str,
  threads: Int,
  count: Int,
  visit: concurrent fn(Int) fails tasks.CancelReason,
) {
  print_cost(name, threads * count, () => cores.each(threads, thread => {
    for _ in 0..count { visit(thread) }
  }))
}

fn time_lock(name: Str, threads: Int, group_count: Int, mode: Mode, count: Int) {
  lock = Lock.new()
  groups = List.filled_by(group_count, number => lock.add_group("group {number}"))
  time_threads(name, threads, count, thread => match mode {
    :write => lock.write(groups[thread % group_count], () => {})
    :read => lock.read(groups[thread % group_count], () => {})
  })
}

// Every group is in line, and with no slices, each release has to choose among them.
fn time_handovers(groups: Size) {
  count = 5_000_000
  var arbiter = Arbiter.new(Options { slice: 0, max_credit: 100, idle_after: 1000 })
  var owners = List.filled(groups + 1, 0)  // This is indexed by tickets' slots.
  var tickets = List.filled_by(groups, number => {
    group = arbiter.add_group(1 + number % 7)
    ticket = arbiter.request(group, :write, 0)
    owners[ticket.slot] = group
    ticket
  })

  var holder = tickets[0]
  print_cost("arbiter: a handover among {groups} groups", count, () => {
    for now in 1..=count {
      group = owners[holder.slot]
      owners[arbiter.request(group, :write, now).slot] = group
      arbiter.release(holder, now)
      holder = arbiter.granted.first() else panic("nobody sits out when all are in line")
    }
  })
}

fn main() {
  with Turns = semaphore.Semaphore.new(1) {
    time_threads("semaphore: 1 thread", 1, 5_000_000, _ => semaphore.with_permit(Turns, () => {}))
    time_threads("semaphore: 4 threads", 4, 50_000, _ => semaphore.with_permit(Turns, () => {}))
  }

  with Locks = fairlock.provider() {
    time_lock("lock: 1 writer", threads: 1, group_count: 1, :write, count: 5_000_000)
    time_lock(
      "lock: 4 writers, each in its own group",
      threads: 4,
      group_count: 4,
      :write,
      count: 1_000_000,
    )
    time_lock("lock: 4 writers in one group", threads: 4, group_count: 1, :write, count: 50_000)
    time_lock(
      "lock: 4 readers, each in its own group",
      threads: 4,
      group_count: 4,
      :read,
      count: 500_000,
    )
  }

  for groups in [4, 1000, 100_000] { time_handovers(groups) }
}
