// Runs the arbiter beside the plain version in plain.tests, and compares them after every call.

import random
import ../arbiter { Arbiter, Mode, Options, Ticket }
import ./inputs { WeightUpTo3 }
import ./plain { Plain, parts }

type Few = Int where 0 <= it <= 12

// A u8 picks a group, or one of the open requests.
type Call =
  | request(u8, Mode)
  | release(u8)
  | release_again(u8)
  | advance
  | add_group
  | set_weight(u8, WeightUpTo3)

// The call is made after `ticks` have passed.
data Step { ticks: Few, call: Call }

const weights = [1, 3, 1, 2, 3]

// `tickets` lines up with the plain version's requests. `overlaps` counts the charges that were
// split, each of which may round by under a tick. `borrowers` has a bit for each group.
type Pair {
  arbiter: Arbiter,
  plain: Plain,
  borrowers: u8,
  tickets: List<Ticket> = [],
  overlaps: Int = 0,
}

fn Pair.new(slice: Few, max_credit: Few, idle_after: Int, linger: Few, borrowers: u8) -> Pair {
  var pair = Pair {
    arbiter: Arbiter.new(Options { slice, max_credit, idle_after, linger }),
    plain: Plain { slice, max_credit, idle_after, linger },
    borrowers,
  }

  for _ in 0..3 { pair.add_group() }
  pair
}

fn Pair.add_group(edit self) {
  weight = weights.get(@plain.groups.size) else return
  is_borrower = ((@borrowers >> @plain.groups.size) & 1) == 1
  _ = @arbiter.add_group(weight, is_borrower)
  @plain.add_group(weight, is_borrower)
}

fn Pair.take_step(edit self, step: Step) {
  if step.call == :add_group { @add_group() }
  holding = @plain.requests.filter(request => request.is_holding())
  if holding.any(request => request.group != holding[0].group) { @overlaps += 1 }
  for _ in 0..step.ticks { @plain.tick() }

  now = @plain.now
  older_requests = @tickets.size
  var is_release = false
  match step.call {
    :request(pick, mode) => {
      group = Int(pick) % @plain.groups.size
      @plain.request(group, mode == :write)
      @tickets.push(@arbiter.request(group, mode, now))
    }
    :release(pick) => is_release = @release_one(pick, is_open: true)
    :release_again(pick) => is_release = @release_one(pick, is_open: false)
    :set_weight(pick, weight) => {
      group = Int(pick) % @plain.groups.size

      // Where the plain version would have to round, this gives the weight that the group has.
      @plain.set_weight(group, weight)
      @arbiter.set_weight(group, @plain.groups[group].weight, now)
    }
    :advance | :add_group => @arbiter.advance(now)
  }

  is_put_off = is_release and @plain.is_on_offer()
  granted = if is_put_off { [] } else { @plain.grant().filter(index => index < older_requests) }
  expect @arbiter.granted == granted.map(index => @tickets[index])
  @compare()
  @check_alarm()
  @check_giving_way()
}

// If there's no such request, this only advances the arbiter, and returns false.
fn Pair.release_one(edit self, pick: u8, is_open: Bool) -> Bool {
  all = List.filled_by(@tickets.size, index => index)
  choices = all.filter(index => @plain.requests[index].is_open() == is_open)
  if choices.is_empty() {
    @arbiter.advance(@plain.now)
    return false
  }

  index = choices[Int(pick) % choices.size]
  @plain.release(index)
  @arbiter.release(@tickets[index], @plain.now)
  true
}

fn Pair.compare(self) {
  for index, request in @plain.requests {
    status = @arbiter.status(@tickets[index])
    expect (status == :holding) == request.is_holding()
    expect (status == :waiting) == request.is_waiting()
  }

  expect @arbiter.total_held() * parts == @plain.groups.sum(group => group.held_parts)
  for number, group in @plain.groups {
    report = @arbiter.report(number)
    expect @arbiter.should_give_way(number) == @plain.should_give_way(number)
    expect report.weight == group.weight
    expect report.longest_wait == @plain.longest_wait(number) and report.borrowed == group.borrowed
    expect (report.held * parts - group.held_parts).abs() <= @overlaps * (parts - 1)
  }
}

// No grant, loan or recall is due before the alarm, whether the lock is free or held. If it's free,
// there has to be an alarm. Otherwise there may be none, so this looks only a little way ahead.
fn Pair.check_alarm(self) {
  if not @plain.requests.any(request => request.is_waiting()) { return }

  var until = @plain.now + 20
  if @arbiter.next_alarm() is some(alarm) {
    expect @arbiter.status(alarm.ticket) == :waiting
    expect if @plain.is_on_offer() { alarm.at == @plain.now } else { alarm.at > @plain.now }
    until = if @plain.is_free() { alarm.at } else { min(until, alarm.at) }
  } else if @plain.is_free() {
    panic("a waiter would sleep forever")
  }

  is_lent = @plain.is_lent()
  has_writer = @plain.requests.any(request => request.is_holding() and request.is_write)
  if has_writer and not is_lent { return }

  var future = copy @plain
  while future.now + 1 < until {
    future.tick()
    expect future.grant() == [] and future.is_lent() == is_lent
  }
}

// Giving way isn't in vain: if the holders let go now, another group gets the lock at once. The
// group that gave way may get it back only if the end of a spared read has put it first in line.
fn Pair.check_giving_way(self) {
  for group in 0..@plain.groups.size {
    if not @arbiter.should_give_way(group) { continue }

    var trial = copy @arbiter
    for index, request in @plain.requests {
      if request.is_holding() { trial.release(@tickets[index], @plain.now) }
    }

    trial.advance(@plain.now)
    is_excused = @plain.would_fall_to_front(group)
    expect any index, request in @plain.requests {
      (request.group != group or is_excused) and trial.status(@tickets[index]) == :holding
    }
  }
}

test "the arbiter agrees with its plain version" (
  slice: Few,
  max_credit: Few,
  idle_after: Few,
  linger: Few,
  borrowers: u8,
  steps: List<Step>,
) {
  var pair = Pair.new(slice, max_credit, 4 * idle_after, linger, borrowers)
  for step in steps { pair.take_step(step) }
}

// Groups 0 and 1 both read and wait to write, and each has more than `max_credit`.
test "a cut in credit doesn't take the turn of a group that another has given way for" {
  var pair = Pair.new(slice: 0, max_credit: 1, idle_after: 0, linger: 0, borrowers: 0)
  pair.take_step(Step { ticks: 1, call: :request(0, :read) })
  calls: [Call] = [:request(2, :read), :request(0, :write), :request(1, :read), :request(1, :write)]
  for call in calls { pair.take_step(Step { ticks: 0, call }) }
  pair.take_step(Step { ticks: 2, call: :advance })
}

// Groups 2 and 0 get ahead, by writing for 10 and 5 ticks while group 1 waits. Group 0 then makes a
// spared read, and both ask to write. After `ticks` more, that read has put group 0 behind group 2,
// so it's told to give way. This returns the group that's granted the lock when it does.
fn granted_after_spared_read(ticks: Few) -> Int {
  var pair = Pair.new(slice: 0, max_credit: 0, idle_after: 0, linger: 0, borrowers: 0)
  steps: [(Few, Call)] = [
    (0, :request(2, :write)),
    (0, :request(0, :write)),
    (0, :request(1, :read)),
    (10, :release(0)),
    (5, :release(0)),
    (0, :request(0, :read)),
    (0, :release(0)),
    (0, :request(2, :write)),
    (0, :request(0, :write)),
    (ticks, :advance),
  ]

  for (pause, call) in steps { pair.take_step(Step { ticks: pause, call }) }
  expect pair.arbiter.should_give_way(0) and pair.plain.groups[0].kept_debt is not none

  is_excused = pair.plain.would_fall_to_front(0)
  pair.take_step(Step { ticks: 0, call: :release(0) })
  holder = pair.plain.requests.first_where(request => request.is_holding()) else panic("it's free")
  expect is_excused == (holder.group == 0)
  holder.group
}

// Its debt falls in both cases, but only in the first is that enough.
test granted_after_spared_read {
  6 => 0
  9 => 2
}

// Generated lists are short, and pile up requests. Here the lock is often free, as it has to be for
// cooling off and credit to matter.
test "they agree over a long run with few requests open" (seed: u32) {
  set_time_limit(120s)
  var rng = random.new(seed)
  some_borrowers = u8(1 + rng.below(31))
  (borrowers, has_new_weights) =
    each((u8(0), false), (some_borrowers, false), (some_borrowers, true))
  var pair = Pair.new(rng.below(6), rng.below(6), rng.below(40), linger: rng.below(7), borrowers)
  write_percent = rng.below(101)
  for _ in 0..120 {
    open = pair.plain.requests.count(request => request.is_open())
    pick = u8(rng.below(240))
    call: Call = if has_new_weights and rng.below(6) == 0 {
      :set_weight(pick, 1 + rng.below(3))
    } else if rng.below(4) == 0 {
      if rng.below(20) == 0 { :add_group } else { :advance }
    } else if rng.below(5) >= open {
      :request(pick, if rng.below(100) < write_percent { :write } else { :read })
    } else {
      :release(pick)
    }

    pair.take_step(Step { ticks: rng.below(if rng.below(4) == 0 { 13 } else { 3 }), call })
  }
}
