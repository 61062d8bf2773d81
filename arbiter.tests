import random
import ./core/ledger { full_tick }

const export_job = 0
const desk = 1
const audit = 2

// With an `idle_after` of 0, a group counts only while it has a request open.
fn arbiter_for(weights: [Weight], slice: Ticks = 0, idle_after: Ticks = 0) -> Arbiter {
  var arbiter = Arbiter.new(Options { slice, max_credit: 1000, idle_after })
  for weight in weights { _ = arbiter.add_group(weight) }
  arbiter
}

test "a writer waits for every reader, and later readers wait for the writer" {
  var arbiter = arbiter_for([1, 1, 1])
  first = arbiter.request(export_job, :read, 0)
  second = arbiter.request(audit, :read, 0)
  writer = arbiter.request(desk, :write, 0)
  late = arbiter.request(audit, :read, 10)
  expect [first, second].all(reader => arbiter.status(reader) == :holding)

  arbiter.release(first, 20)
  expect arbiter.granted == []
  arbiter.release(second, 30)
  expect arbiter.granted == [writer]
  arbiter.release(writer, 31)
  expect arbiter.granted == [late]
}

test "a free lock goes to the group that's furthest behind for its weight" {
  var arbiter = arbiter_for([1, 10, 1])
  arbiter.release(arbiter.request(export_job, :write, 0), 10)
  arbiter.release(arbiter.request(desk, :write, 10), 60)
  holder = arbiter.request(audit, :write, 60)

  // The desk has held the lock five times as long and asks later, but has ten times the weight.
  _ = arbiter.request(export_job, :write, 61)
  from_desk = arbiter.request(desk, :write, 62)
  arbiter.release(holder, 63)
  expect arbiter.granted == [from_desk]
}

test "a group's own requests are served in order" {
  var arbiter = arbiter_for([1], slice: 100)
  tickets = [Mode.read, :write, :read, :read].map(mode => arbiter.request(0, mode, 0))
  arbiter.release(tickets[0], 1)
  expect arbiter.next_alarm() == Alarm { at: 1, ticket: tickets[1] }
  arbiter.advance(1)
  expect arbiter.granted == [tickets[1]]
  arbiter.release(tickets[1], 2)
  arbiter.advance(2)
  expect arbiter.granted == [tickets[2], tickets[3]]
}

test "a thread may pass its own group's sleeping waiter, but only until the slice ends" {
  var arbiter = arbiter_for([1], slice: 10)
  var holder = arbiter.request(0, :write, 0)
  sleeper = arbiter.request(0, :write, 0)
  for now in 1..10 {
    arbiter.release(holder, now)
    holder = arbiter.request(0, :write, now)
    expect arbiter.status(holder) == :holding
  }

  arbiter.release(holder, 10)
  expect arbiter.granted == [sleeper]
}

test "a slice's owner comes back ahead of the line until the slice ends" {
  var arbiter = arbiter_for([1, 1], slice: 10)
  first = arbiter.request(desk, :write, 0)
  waiter = arbiter.request(export_job, :write, 0)
  arbiter.release(first, 1)

  again = arbiter.request(desk, each(Mode.all), 9)
  expect arbiter.status(again) == :holding
  arbiter.release(again, 9)
  expect arbiter.status(waiter) == :waiting

  too_late = arbiter.request(desk, :write, 10)
  expect arbiter.granted == [waiter] and arbiter.status(too_late) == :waiting
}

fn enters_others_slice(won_by: Mode, wanted: Mode) -> Bool {
  var arbiter = arbiter_for([1, 1, 1], slice: 10)
  arbiter.release(arbiter.request(desk, won_by, 0), 1)
  ticket = arbiter.request(audit, wanted, 2)
  arbiter.status(ticket) == :holding
}

test enters_others_slice {
  :read, :read   => true
  :read, :write  => false
  :write, :read  => false
  :write, :write => false
}

test "a writer that gives up lets in the readers behind it" {
  var arbiter = arbiter_for([1])
  _ = arbiter.request(0, :read, 0)
  writer = arbiter.request(0, :write, 0)
  reader = arbiter.request(0, :read, 0)
  arbiter.release(writer, 5)
  expect arbiter.granted == [reader] and arbiter.status(writer) == :finished
}

test "releasing a ticket again doesn't release the one that took its slot" {
  var arbiter = arbiter_for([1])
  first = arbiter.request(0, :write, 0)
  arbiter.release(first, 1)
  second = arbiter.request(0, :write, 1)
  arbiter.release(first, 2)
  expect second.slot == first.slot and arbiter.status(second) == :holding
}

// The desk uses the lock for an instant, and then the export holds it for 100 ticks and asks again.
fn after_long_export(weights: [Weight], idle_after: Ticks) -> (Arbiter, Ticket) {
  var arbiter = arbiter_for(weights, slice: 0, idle_after)
  arbiter.release(arbiter.request(desk, :write, 0), 0)
  arbiter.release(arbiter.request(export_job, :write, 0), 100)
  again = arbiter.request(export_job, :write, 100)
  (arbiter, again)
}

// Advances from alarm to alarm, and returns the time at which the ticket holds the lock.
fn Arbiter.follow_alarms(edit self, ticket: Ticket) -> Ticks? {
  while @status(ticket) == :waiting { @advance((try @next_alarm()).at) }
  @now()
}

fn export_resumes_at(desk_weight: Weight, idle_after: Ticks) -> Ticks? {
  var (arbiter, again) = after_long_export([1, desk_weight], idle_after)
  arbiter.follow_alarms(again)
}

test export_resumes_at {
  1, 1000 => 200
  3, 1000 => 400
  3, 250  => 250  // Nobody sits out for a group that has turned idle.
  3, 0    => 100
}

test "a brief user finds the lock free while a heavy one cools off" {
  var (arbiter, again) = after_long_export([1, 1], 1000)
  brief = arbiter.request(desk, :write, 150)
  expect arbiter.status(brief) == :holding
  arbiter.release(brief, 151)
  expect arbiter.next_alarm() == Alarm { at: 200, ticket: again }
}

test "the alarm stays put while a slice's owner comes and goes" {
  var arbiter = arbiter_for([1, 1], slice: 10)
  var holder = arbiter.request(desk, :write, 0)
  ticket = arbiter.request(export_job, :write, 0)
  for now in 1..10 {
    expect arbiter.next_alarm() == Alarm { at: 10, ticket }
    arbiter.release(holder, now)
    expect arbiter.next_alarm() == Alarm { at: 10, ticket }
    holder = arbiter.request(desk, :write, now)
  }
}

test "a reader that's held up by the owner's waiting writer has an alarm at the slice's end" {
  var arbiter = arbiter_for([1, 1], slice: 10)
  _ = arbiter.request(export_job, :read, 0)
  _ = arbiter.request(export_job, :write, 1)
  reader = arbiter.request(desk, :read, 2)
  expect arbiter.follow_alarms(reader) == 10
}

test "a group that's still reading isn't woken to find that it's still ahead" {
  var arbiter = arbiter_for([1, 1], idle_after: 1000)
  arbiter.release(arbiter.request(desk, :write, 0), 0)
  _ = arbiter.request(export_job, :read, 0)
  ticket = arbiter.request(export_job, :read, 2)
  expect arbiter.next_alarm() == Alarm { at: 1000, ticket }
  expect arbiter.follow_alarms(ticket) == 1000
}

test "the largest options, weights and times don't overflow" {
  last = (1 << 62) - 1
  var arbiter = Arbiter.new(Options {
    slice: each(0, last),
    max_credit: last,
    idle_after: last,
    linger: each(0, 1, last),
  })

  for weight in [1, 1_000_000] { _ = arbiter.add_group(weight) }
  arbiter.release(arbiter.request(desk, :read, 1), 1)
  arbiter.release(arbiter.request(export_job, each(Mode.all), 1), last - 1)
  waiter = arbiter.request(export_job, :write, last - 1)
  _ = arbiter.follow_alarms(waiter)
  arbiter.release(waiter, last)
  expect arbiter.status(waiter) == :finished
}

test "a report counts the hold and the wait that are going on" {
  var arbiter = arbiter_for([1, 3])
  holder = arbiter.request(export_job, :write, 10)
  _ = arbiter.request(desk, :write, 20)
  arbiter.advance(50)
  expect arbiter.report(export_job) == GroupReport { weight: 1, held: 40, longest_wait: 0 }
  expect arbiter.report(desk) == GroupReport { weight: 3, held: 0, longest_wait: 30 }

  arbiter.release(holder, 60)
  arbiter.advance(65)
  expect arbiter.report(desk) == GroupReport { weight: 3, held: 5, longest_wait: 40 }
  expect arbiter.total_held() == 55
}

test "a wait that was given up can be the longest" {
  var arbiter = arbiter_for([1, 1])
  _ = arbiter.request(export_job, :write, 0)
  arbiter.release(arbiter.request(desk, :read, 0), 70)
  arbiter.release(arbiter.request(desk, :read, 70), 75)
  expect arbiter.report(desk).longest_wait == 70
}

test "readers of two groups pay once between them for their overlap" {
  var arbiter = arbiter_for([1, 3])
  long = arbiter.request(export_job, :read, 0)
  arbiter.release(arbiter.request(desk, :read, 20), 60)
  arbiter.release(long, 100)
  expect arbiter.report(export_job).held == 70 and arbiter.report(desk).held == 30
}

test "equal readers pay alike, though the arbiter is called at every tick" {
  var arbiter = arbiter_for([1_000_000, 1_000_000])
  for group in 0..2 { _ = arbiter.request(group, :read, 0) }
  for now in 1..=10_000 { arbiter.advance(now) }
  expect 4990 <= arbiter.report(0).held <= 5010 and arbiter.total_held() == 10_000
}

test "a hold that's taken by the shortcut is charged if it outlasts the tick" {
  var arbiter = arbiter_for([1], slice: 10, idle_after: 100)
  arbiter.release(arbiter.request(0, :write, 0), 1)
  brief = arbiter.try_reenter(0, :read, 1) else panic("the shortcut is closed")
  expect arbiter.try_leave(brief, 1) and arbiter.status(brief) == :finished

  long = arbiter.try_reenter(0, :write, 1) else panic("the shortcut is closed")
  expect arbiter.status(long) == :holding and not arbiter.try_leave(brief, 1)
  expect not arbiter.try_leave(long, 5)
  arbiter.release(long, 5)
  expect arbiter.total_held() == 5
}

test "a group that turns idle as it leaves counts as active again during its next hold" {
  var arbiter = arbiter_for([1, 1, 1], slice: 10, idle_after: 0)
  first = arbiter.request(export_job, :write, 0)
  other = arbiter.request(audit, :write, 0)
  arbiter.release(first, 100)
  arbiter.release(other, 100)
  waiter = arbiter.request(export_job, :write, 100)
  arbiter.release(arbiter.request(audit, :write, 100), 100)
  expect arbiter.next_alarm() == Alarm { at: 110, ticket: waiter }

  _ = arbiter.request(audit, :write, 100)
  expect arbiter.next_alarm() == Alarm { at: 200, ticket: waiter }
}

// The desk wins a slice at 100 and leaves at once, while the export waits, and the alarm is kept at
// `woken_at`. This returns how much of the desk's credit that used.
fn credit_used(expects_lateness: Bool, is_export_ahead: Bool, woken_at: Ticks) -> Int {
  var arbiter = Arbiter.new(Options { slice: 10, max_credit: 50, idle_after: 1000, linger: 2 })
  if expects_lateness { arbiter.expect_late_alarms() }
  for _ in 0..2 { _ = arbiter.add_group(1) }
  arbiter.release(arbiter.request(desk, :write, 0), 0)
  arbiter.release(arbiter.request(export_job, :write, 2), if is_export_ahead { 100 } else { 2 })
  arbiter.release(arbiter.request(desk, :write, 100), 100)
  _ = arbiter.request(export_job, :write, 100)

  before = arbiter.books.ledger.usage(desk)
  arbiter.advance(woken_at)
  Int((arbiter.books.ledger.usage(desk) - before) / full_tick)
}

test credit_used {
  false, false, 107 => 2
  true, false, 102  => 2
  true, false, 107  => 7
  true, false, 130  => 10
  true, true, 107   => 2  // The export is cooling off, so no alarm was missed.
}

test "a new weight keeps a hold that was taken by the shortcut" {
  var arbiter = arbiter_for([1], slice: 10, idle_after: 100)
  arbiter.release(arbiter.request(0, :write, 0), 1)
  holder = arbiter.try_reenter(0, :write, 1) else panic("the shortcut is closed")
  arbiter.set_weight(0, 5, now: each(1, 3))
  expect arbiter.status(holder) == :holding
  arbiter.release(holder, 5)
  expect arbiter.report(0) == GroupReport { weight: 5, held: 5, longest_wait: 0 }
}

test "the largest debt can go between the lightest and the heaviest weights" {
  last = (1 << 62) - 1
  (first, second) = each((1, 1_000_000), (1_000_000, 1))
  var arbiter = arbiter_for([first, 1_000_000], slice: 0, idle_after: last)
  arbiter.release(arbiter.request(desk, :write, 0), 0)
  arbiter.release(arbiter.request(export_job, :write, 0), last - 1)
  again = arbiter.request(export_job, :write, last - 1)
  for weight in [second, first, second] { arbiter.set_weight(export_job, weight, last - 1) }
  expect arbiter.follow_alarms(again) == last and arbiter.total_held() == last - 1
}

// No weight changes here, so a group's lag is all credit.
fn Books.credit_in_ticks(self, group: Size) -> Int {
  Int(-@ledger.debt(group) / (full_tick / @ledger.weight(group)))
}

// Whether another group is what keeps a waiting group out: it holds the lock, owns the slice, or is
// first in line.
fn Books.is_kept_waiting(self, group: Size) -> Bool {
  @requests.has_waiter(group)
    and (@ledger.meter.holders.any(holder => holder != group)
      or (@slice?.owner else @first_in_line()) != group)
}

// Lets one tick pass without granting anything, as it does before a late alarm. Only being kept
// waiting may take a group's credit past the limit, and only by that tick.
fn Books.tick_and_check_credit(edit self) {
  before = copy self
  @move_clock(@now() + 1)
  for group in 0..@ledger.group_count() {
    if @ledger.open_requests(group) == 0 { continue }

    limit = max(before.credit_in_ticks(group), @ledger.max_credit)
    expect @credit_in_ticks(group) <= limit + Int(before.is_kept_waiting(group))
  }
}

test "credit beyond the limit comes only from being kept waiting, a tick for a tick" (seed: u32) {
  set_time_limit(120s)
  var rng = random.new(seed)
  var books = Books.new(Options {
    slice: rng.below(30),
    max_credit: rng.below(10),
    idle_after: rng.below(40),
    linger: rng.below(30),
  })

  for _ in 0..3 {
    books.add_group([1, 1, 3, 100, 10_000][rng.below(5)], rng.below(4) == 0)
  }

  has_late_alarms = each(false, true)
  books.has_late_alarms = rng.below(2) == 0
  var open = List<Ticket>(), granted = List<Ticket>()
  for _ in 0..200 {
    if rng.below(5) >= open.size {
      open.push(books.request(rng.below(3), Mode.all[rng.below(2)], books.now(), edit granted))
    } else {
      _ = books.release(open.remove(rng.below(open.size)), books.now(), edit granted)
    }

    is_late = has_late_alarms and rng.below(2) == 0
    for _ in 0..rng.below(1 << rng.below(6)) {
      if not is_late { books.advance(books.now(), edit granted) }
      books.tick_and_check_credit()
    }
  }
}

// `added` is what the time for which it has been held has added to its group's debt.
data Reading { ticket: Ticket, is_spared: Bool, added: i128 = 0 }

// The export reads whenever it needn't wait, and its reads may overlap. Writers come and go, or
// give up. The audit reads at every step, so that there's always a group to cool off for.
test "spared reads leave a debt as it was, or else at what the costliest one adds" (seed: u32) {
  set_time_limit(120s)
  var rng = random.new(seed)
  var arbiter = arbiter_for([1 + rng.below(3), 1 + rng.below(9), 1], rng.below(4), idle_after: 20)
  arbiter.release(arbiter.request(desk, :write, 0), 0)
  arbiter.release(arbiter.request(export_job, :write, 0), rng.below(100))

  most_reads = each(1, 3)
  var reads = List<Reading>(), most = arbiter.books.ledger.debt(export_job), least = most
  for _ in 0..300 {
    now = arbiter.now()
    arbiter.release(arbiter.request(audit, :read, now), now)
    debt = arbiter.books.ledger.debt(export_job)
    if rng.below(12) == 0 {
      arbiter.release(arbiter.request(desk, :write, now), now)
    } else if rng.below(most_reads + 1) < reads.size {
      read = reads.remove(rng.below(reads.size))
      arbiter.release(read.ticket, now)
      owed = arbiter.books.ledger.debt(export_job)
      if not read.is_spared or reads.any(other => not other.is_spared) {
        expect owed == debt
        (least, most) = (owed, owed)
      } else {
        expect least <= owed <= most
        if most_reads == 1 { expect owed == max(least, read.added) }
      }
    } else if reads.size < most_reads {
      is_spared = arbiter.books.is_cooling_off(export_job, in_line: 1)
      ticket = arbiter.request(export_job, :read, now)
      if reads.is_empty() { least = arbiter.books.ledger.debt(export_job) }
      if arbiter.status(ticket) == :holding {
        reads.push(Reading { ticket, is_spared })
      } else {
        arbiter.release(ticket, now)
      }
    }

    earlier = arbiter.books.ledger.debt(export_job)
    arbiter.advance(now + rng.below(10))
    for edit read in reads {
      read.added += arbiter.books.ledger.debt(export_job) - earlier
      if read.is_spared { most = max(most, read.added) }
    }
  }
}

// This lets the tests in tests/ see what the arbiter's callers can't.
pub fn is_ahead(arbiter: Arbiter, group: Size) -> Bool { arbiter.books.ledger.is_ahead(group) }
