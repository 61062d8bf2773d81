// Runs the arbiter beside the version in exact.tests, and compares every answer after every call.

import random
import ../arbiter { Arbiter, GroupReport, Mode, Options, Ticket }
import ./exact { Exact }

const last_tick = (1 << 62) - 1

// `open` has the tickets that haven't been released.
type Twins { arbiter: Arbiter, exact: Exact, open: List<Ticket> = [] }

fn Twins.new(slice: Int, max_credit: Int, idle_after: Int, linger: Int) -> Twins {
  Twins {
    arbiter: Arbiter.new(Options { slice, max_credit, idle_after, linger }),
    exact: Exact { slice_length: slice, max_credit, idle_after, linger },
  }
}

fn Twins.add_group(edit self, weight: Int, is_borrower: Bool) {
  expect @arbiter.add_group(weight, is_borrower) == @exact.groups.size
  @exact.add_group(weight, is_borrower)
}

fn Twins.after(self, ticks: Int) -> Int { min(@exact.now + ticks, last_tick) }

fn Twins.request(edit self, group: Int, is_write: Bool, ticks: Int) -> Ticket {
  now = @after(ticks)
  mode: Mode = if is_write { :write } else { :read }
  @check_shortcut(group, mode, now)
  ticket = @arbiter.request(group, mode, now)
  expected = @exact.request(group, is_write, now)
  expect ticket.slot == expected.slot and ticket.serial == expected.serial
  @open.push(ticket)
  @compare()
  ticket
}

fn Twins.release(edit self, ticket: Ticket, ticks: Int) {
  now = @after(ticks)
  @arbiter.release(ticket, now)
  @exact.release(ticket.serial, now)
  @open.retain(other => other != ticket)
  expect @arbiter.status(ticket) == :finished
  @compare()
}

fn Twins.advance(edit self, ticks: Int) {
  now = @after(ticks)
  @arbiter.advance(now)
  @exact.advance(now)
  @compare()
}

fn Twins.set_weight(edit self, group: Int, weight: Int, ticks: Int) {
  now = @after(ticks)
  @arbiter.set_weight(group, weight, now)
  @exact.set_weight(group, weight, now)
  @compare()
}

// The blocking lock wakes nobody after a call by the shortcut, so no alarm may come forward.
fn Twins.check_shortcut(self, group: Int, mode: Mode, now: Int) {
  var trial = copy @arbiter
  ticket = trial.try_reenter(group, mode, now) else return
  before = @arbiter.next_alarm()?.at else Int.max_value()
  expect trial.granted == [] and (trial.next_alarm()?.at else before) >= before
  expect trial.try_leave(ticket, now)
  expect trial.granted == [] and (trial.next_alarm()?.at else before) >= before
}

fn Twins.holders(self) -> List<Ticket> { @open.filter(open => @arbiter.status(open) == :holding) }

fn Twins.compare(self) {
  expect @arbiter.now() == @exact.now
  expect @arbiter.granted.map(ticket => ticket.serial) == @exact.granted
  expect @arbiter.next_alarm().map(alarm => (alarm.at, alarm.ticket.serial)) == @exact.next_alarm()
  for index, request in @exact.open {
    expect @arbiter.status(@open[index]) == if request.is_holding { :holding } else { :waiting }
  }

  expect @arbiter.total_held() == @exact.groups.sum(group => group.held)
  for number, group in @exact.groups {
    expect @arbiter.should_give_way(number) == @exact.should_give_way(number)
    longest_wait = @exact.longest_wait(number)
    expect @arbiter.report(number) == GroupReport {
      weight: group.weight,
      held: group.held,
      longest_wait,
      borrowed: group.borrowed,
    }
  }
}

// Returns a number below 2^bits, and is as likely to choose one size as another.
fn any_size(edit rng: random.Rng, bits: Int) -> Int { rng.below(1 << rng.below(bits + 1)) }

fn any_weight(edit rng: random.Rng, bits: Int) -> Int {
  min(1 + any_size(edit rng, bits), 1_000_000)
}

// Each run has its own scale of weights and of times, and its own mix of calls. It's made without
// borrowers, then with them, and then with new weights too.
fn run_at_random(seed: Int, most_groups: Int, most_open: Int, write_percent: Int, calls: Int) {
  var rng = random.new(seed)
  weight_bits = [2, 2, 6, 12, 20][rng.below(5)]
  tick_bits = [1, 4, 4, 12, 24, 40, 58][rng.below(7)]
  var twins = Twins.new(
    slice: any_size(edit rng, tick_bits + 3),
    max_credit: any_size(edit rng, tick_bits + 3),
    idle_after: any_size(edit rng, min(tick_bits + 6, 62)),
    linger: if rng.below(3) == 0 { last_tick } else { any_size(edit rng, tick_bits + 1) },
  )

  (has_borrowers, has_new_weights) = each((false, false), (true, false), (true, true))
  var group = 0, released: Ticket? = none
  for call in 0..calls {
    while twins.exact.groups.size <= min(most_groups - 1, call * most_groups / 20) {
      weight = any_weight(edit rng, weight_bits)
      twins.add_group(weight, is_borrower: has_borrowers and rng.below(3) > 0)
    }

    ticks = if rng.below(2) == 0 { 0 } else { any_size(edit rng, tick_bits) }
    if has_new_weights and rng.below(6) == 0 {
      twins.set_weight(rng.below(twins.exact.groups.size), any_weight(edit rng, weight_bits), ticks)
    } else if rng.below(8) == 0 {
      alarm_at = twins.arbiter.next_alarm()?.at else twins.after(ticks)
      twins.advance(if rng.below(2) == 0 { ticks } else { alarm_at - twins.exact.now })
    } else if rng.below(30) == 0 and released is some(again) {
      twins.release(again, ticks)
    } else if rng.below(most_open) >= twins.open.size {
      if rng.below(3) > 0 { group = rng.below(twins.exact.groups.size) }
      _ = twins.request(group, rng.below(100) < write_percent, ticks)
    } else {
      holders = twins.holders()
      choices = if holders.is_empty() or rng.below(8) == 0 { twins.open } else { holders }
      ticket = choices[rng.below(choices.size)]
      released = ticket
      twins.release(ticket, ticks)
    }
  }
}

test "a few groups get exact answers, at any scale of weights and times" (seed: u32) {
  set_time_limit(120s)
  run_at_random(seed, 1 + seed % 4, most_open: 1 + seed / 4 % 6, [0, 20, 60][seed % 3], calls: 150)
}

test "a crowd of readers gets exact answers" {
  set_time_limit(120s)
  seed = each(0..12)
  run_at_random(seed, most_groups: 70, most_open: 120, write_percent: seed % 3, calls: 400)
}

// This is the last part of bench/service.stet, with fewer tenants and shorter times.
test "an event loop's tenants get exact answers" {
  set_time_limit(120s)
  var twins =
    Twins.new(slice: 200, max_credit: 1000, idle_after: 10_000, linger: each(5, last_tick))
  for number in 0..40 { twins.add_group(1 + number % 5, is_borrower: false) }

  var rng = random.new(1), senders = List.filled(40, 0), ready = List.filled_by(40, n => n)
  for _ in 0..3000 {
    holders = twins.holders()
    if ready.pop() is some(tenant) {
      senders[twins.request(tenant, rng.below(100) == 0, 1).slot] = tenant
    } else if rng.choice(holders) is some(ticket) {
      twins.release(ticket, rng.below(20))
      ready.push(senders[ticket.slot])
    } else {
      alarm = twins.arbiter.next_alarm() else panic("the waiters would sleep forever")
      twins.advance(alarm.at - twins.exact.now)
    }
  }
}

// This is what the arbiter sees of the first two parts, where a microsecond holds many calls.
test "brief calls beside sleeping waiters get exact answers" (seed: u32) {
  set_time_limit(120s)
  var rng = random.new(seed)
  var twins = Twins.new(
    slice: 8,
    max_credit: rng.below(6),
    idle_after: rng.below(12),
    linger: [0, 1, 2, last_tick][rng.below(4)],
  )
  borrowers = each(0, 2)
  for number in 0..3 { twins.add_group(1 + number, is_borrower: number < borrowers) }

  var group = 0
  write_percent = [0, 5, 20][rng.below(3)]
  for _ in 0..80 {
    if rng.below(12) == 0 { group = rng.below(3) }
    ticket = twins.request(group, rng.below(100) < write_percent, Int(rng.below(4) == 0))
    if twins.arbiter.status(ticket) == :waiting { group = rng.below(3) }
    if rng.below(6) == 0 { continue }
    for holder in twins.holders() { twins.release(holder, Int(rng.below(4) == 0)) }
  }
}

// The runs above seldom keep several groups in debt at once. Here group 0 is weighty and mostly
// away, so the others borrow, queue behind their own loans and have debts waived while they read.
test "borrowers that stay in debt get exact answers" (seed: u32) {
  set_time_limit(120s)
  var rng = random.new(seed)
  var twins = Twins.new(rng.below(4), rng.below(4), idle_after: 20 + rng.below(200), linger: 0)
  twins.add_group(1 + rng.below(8), is_borrower: false)
  for _ in 0..2 { twins.add_group(1 + rng.below(2), is_borrower: true) }

  write_percent = 10 + rng.below(50)
  has_new_weights = each(false, true)
  for _ in 0..300 {
    ticks = any_size(edit rng, 4)
    if has_new_weights and rng.below(10) == 0 {
      twins.set_weight(1 + rng.below(2), 1 + rng.below(4), ticks)
    } else if rng.below(5) >= twins.open.size {
      group = if rng.below(10) == 0 { 0 } else { 1 + rng.below(2) }
      _ = twins.request(group, rng.below(100) < write_percent, ticks)
    } else if rng.choice(if rng.below(6) == 0 { twins.open } else { twins.holders() })
        is some(ticket) {
      twins.release(ticket, ticks)
    } else {
      twins.advance(ticks)
    }
  }
}
