// A busy service's table lock, with the default options. Each call touches one row. It has to be an
// optimized build, and an argument runs just one part: `threads`, `alone` or `tenants`.

import cores
import fairlock { Group, Lock, Locks }
import random
import tasks
import fairlock/arbiter { Arbiter, Mode, Options, Ticket }

const calls = 20_000_000
const threads = 4
const tasks_per_thread = 16
const row_count = 1000

const tenant_requests = 5_000_000
const tenant_count = 200

// Cores can share data only through a port, so each row has a mutex of its own too.
locked port Table = Row { get, add }

type Row { value: Int = 0 }

fn Row.get(self, _row: Int) -> Int { @value }

fn Row.add(edit self, _row: Int, amount: Int) { @value += amount }

// Four calls in five are reads.
fn use_table(lock: Lock, group: Group, seed: Int, count: Int) {
  var rng = random.new(seed)
  for _ in 0..count {
    row = rng.below(row_count)
    if rng.below(5) == 0 {
      lock.write(group, () => Table.add(row, 1))
    } else {
      _ = lock.read(group, () => Table.get(row))
    }
  }
}

fn count_writes() -> Int { List.filled_by(row_count, row => Table.get(row)).sum() }

fn run_threads() -> Text {
  lock = Lock.new()
  groups = List.filled_by(8, number => lock.add_group("group {number}", weight: 1 + number % 5))
  cores.each(
    threads,
    thread => tasks.cancel_when(
      () => tasks.each_index(tasks_per_thread, task => {
        seed = thread * tasks_per_thread + task
        use_table(lock, groups[task % groups.size], seed, calls / (threads * tasks_per_thread))
      }),
      () => while tasks.sleep(if thread == 0 { 100ms } else { forever }) is :woke {
        _ = lock.report()
      },
    ),
  )

  longest_wait = lock.report().groups.map(group => group.longest_wait.micros()).max() else 0
  "{count_writes()} writes, held for {lock.report().held}, longest wait {longest_wait * 1us}"
}

fn run_alone() -> Text {
  lock = Lock.new()
  use_table(lock, lock.add_group("only"), 0, calls)
  "{count_writes()} writes, held for {lock.report().held}"
}

data Finish { at: Int, ticket: Ticket }

// Each tenant sends its next request when the last has ended. Time is simulated, in microseconds.
fn run_tenants() -> Text {
  var arbiter = Arbiter.new(Options { slice: 2000, max_credit: 10_000, idle_after: 100_000 })
  var ready = Deque<Size>()
  for number in 0..tenant_count { ready.push_back(arbiter.add_group(1 + number % 5)) }

  var senders = List.filled(tenant_count, 0)  // This is indexed by tickets' slots.
  var rng = random.new(1), finishes = Heap<Finish>(), sent = 0, ended = 0
  while ended < tenant_requests {
    if sent < tenant_requests and ready.pop_front() is some(tenant) {
      mode: Mode = if rng.below(100) == 0 { :write } else { :read }
      ticket = arbiter.request(tenant, mode, arbiter.now() + 1)
      senders[ticket.slot] = tenant
      sent += 1
      if arbiter.status(ticket) == :holding {
        start_work(edit finishes, ticket, arbiter.now(), edit rng)
      }
    } else {
      alarm_at = arbiter.next_alarm()?.at else Int.max_value()
      if finishes.peek() is some(Finish { at, ticket }) and at <= alarm_at {
        finishes.pop(is_sooner)
        arbiter.release(ticket, max(at, arbiter.now()))
        ready.push_back(senders[ticket.slot])
        ended += 1
      } else {
        arbiter.advance(alarm_at)
      }
    }

    for ticket in arbiter.granted { start_work(edit finishes, ticket, arbiter.now(), edit rng) }
  }

  checksum = List.filled_by(tenant_count, tenant => {
    report = arbiter.report(tenant)
    (tenant + 1) * (report.held + report.longest_wait)
  })

  "held for {arbiter.total_held()} of {arbiter.now()} ticks, checksum {checksum.sum()}"
}

// With holds of this length, about 50 groups are reading at a time.
fn start_work(edit finishes: Heap<Finish>, ticket: Ticket, now: Int, edit rng: random.Rng) {
  finishes.push(Finish { at: now + 350 + rng.below(701), ticket }, is_sooner)
}

fn is_sooner(a: Finish, b: Finish) -> Bool { a.at < b.at }

fn time_part(name: Str, run: fn() -> Text fails tasks.CancelReason) {
  if Env.args() is [only] and only != name { return }

  start = Clock.monotonic()
  outcome = run()
  millis = "{(Clock.monotonic() - start).ms()}"
  Console.print("{name.pad_end(8)}{millis.pad_start(6)} ms  {outcome}")
}

fn main() {
  with Locks = fairlock.provider(), Table = List.filled_by(row_count, _ => Row {}) {
    time_part("threads", run_threads)
    time_part("alone", run_alone)
    time_part("tenants", run_tenants)
  }
}
