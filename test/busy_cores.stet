// Checks on real threads that a reader on an idle core is let in when it's due, though the readers
// before it are on cores that are busy with other work.

import cores
import fairlock { Group, Lock, Locks }
import tasks { CancelReason }
import ../support/timing { compute_until }

const busy_for = 500ms

// A busy machine only ever adds delay, so one good run is enough.
const tries = 5

// Notes when the reader on the idle core was let in.
locked port Entry = Stamp { note, noted }

type Stamp { time: Duration = forever }

fn Stamp.note(edit self, time: Duration) { @time = time }

fn Stamp.noted(self) -> Duration { @time }

// Times are from a start that leaves the cores long enough to get going.
fn new_start() -> MonotonicTime { Clock.monotonic() + 20ms }

// Some readers get in line, and then another task on their core computes.
fn read_on_busy_core(lock: Lock, group: Group, readers: Int, start: MonotonicTime) {
  _ = tasks.all(
    () => tasks.each_index(readers, _ => lock.read(group, () => {})),
    () => {
      _ = tasks.sleep(50us)
      compute_until(start + busy_for)
    },
  )
}

fn read_on_idle_core(lock: Lock, group: Group, start: MonotonicTime, asks_at: Duration) {
  compute_until(start + asks_at)
  lock.read(group, () => Entry.note(Clock.monotonic() - start))
}

// Both readers are due at about 1 ms.
fn after_write() {
  lock = Lock.new()
  groups = ["W", "A", "B"].map(name => lock.add_group(name))
  start = new_start()
  cores.each(3, core => match core {
    0 => {
      compute_until(start)
      lock.write(groups[0], () => compute_until(start + 1ms))
    }
    1 => {
      compute_until(start + 200us)
      read_on_busy_core(lock, groups[1], readers: 1, start)
    }
    else => read_on_idle_core(lock, groups[2], start, asks_at: 600us)
  })
}

// Both readers are due at 80 ms at the latest.
fn after_cooling_off() {
  lock = Lock.new()
  (desk, export_job) = (lock.add_group("desk", weight: 3), lock.add_group("export"))
  start = new_start()
  cores.each(2, core => if core == 0 {
    compute_until(start)
    lock.write(desk, () => {})
    lock.write(export_job, () => compute_until(start + 20ms))
    read_on_busy_core(lock, export_job, readers: 1, start)
  } else {
    read_on_idle_core(lock, export_job, start, asks_at: 30ms)
  })
}

// Two busy cores have a crowd each. On the idle one, the readers that asked first give up before
// the write ends at 50 ms.
fn behind_crowds() {
  lock = Lock.new()
  groups = ["W", "A", "B", "C"].map(name => lock.add_group(name))
  start = new_start()
  cores.each(3, core => if core < 2 {
    compute_until(start + 1ms)
    read_on_busy_core(lock, groups[1 + core], readers: 1000, start)
  } else {
    _ = tasks.all(
      () => lock.write(groups[0], () => { _ = tasks.sleep(start + 50ms - Clock.monotonic()) }),
      () => tasks.each_index(11, task => {
        _ = tasks.sleep(start + 20ms + task * 1ms - Clock.monotonic())
        timeout = if task < 10 { 15ms } else { forever }
        lock.read(
          groups[3],
          timeout,
          () => Entry.note(Clock.monotonic() - start),
        ) catch :timed_out {}
      }),
    )
  })
}

fn check(name: Str, limit: Duration, run: fn() fails CancelReason) {
  for _ in 0..tries {
    run()
    Console.print("{name}, the reader got in at {Entry.noted()}")
    if Entry.noted() < limit { return }
  }

  panic("{name}, the reader slept on a free lock")
}

fn main() {
  with Locks = fairlock.provider(), Entry = Stamp {} {
    check("after a write", 100ms, after_write)
    check("after cooling off", 200ms, after_cooling_off)
    check("behind crowds", 200ms, behind_crowds)
  }
}
