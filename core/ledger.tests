const export_job = 0
const desk = 1
const max_credit = 10

fn ledger_for(weights: [Weight], idle_after: Ticks = 1_000_000) -> Ledger {
  var ledger = Ledger.new(max_credit, idle_after)
  for weight in weights { ledger.add_group(weight) }
  ledger
}

fn Ledger.hold(edit self, group: Size, mode: Mode, ticks: Ticks) {
  @open_request(group, mode)
  @start_hold(group)
  @advance(@now + ticks)
  @end_hold(group)
  @close_request(group, mode)
}

// Lets time pass until a group is no longer ahead, and returns how long that took.
fn Ledger.cool_off(edit self, group: Size) -> Int {
  start = @now
  while @is_ahead(group) { @advance(@now + 1) }
  @now - start
}

fn cooling_off_after(ticks: Ticks, own_weight: Weight, other_weight: Weight) -> Int {
  var ledger = ledger_for([own_weight, other_weight])
  ledger.hold(desk, :write, 0)
  ledger.hold(export_job, :write, ticks)
  ledger.cool_off(export_job)
}

test cooling_off_after {
  100, 1, 1               => 100
  200, 1, 1               => 200
  100, 1, 9               => 900
  90, 9, 1                => 10
  0, 1, 1                 => 0
  100, 500_000, 1_000_000 => 200
}

test "a group that's alone never gets ahead" (weight: Weight, ticks: u32) {
  var ledger = ledger_for([weight, 5])
  ledger.hold(export_job, :write, ticks)
  expect not ledger.is_ahead(export_job)
}

test "a group stops counting once it has been away for idle_after" {
  var ledger = ledger_for([1, 1], idle_after: 40)
  ledger.hold(desk, :write, 0)
  ledger.advance(20)
  ledger.hold(desk, :write, 0)
  ledger.advance(59)
  expect ledger.active_groups() == 1
  ledger.advance(60)
  expect ledger.active_groups() == 0
}

test "a reader gets ahead only while a writer is around" {
  var ledger = ledger_for([1, 1])
  ledger.hold(desk, :read, 0)
  ledger.hold(export_job, :read, 100)
  expect not ledger.is_ahead(export_job)

  ledger.hold(desk, :write, 0)
  ledger.hold(export_job, :read, 100)
  expect ledger.cool_off(export_job) == 100
}

test "a quiet lock forgets a debt" {
  var ledger = ledger_for([1, 9], idle_after: 0)
  ledger.open_request(desk, :write)
  ledger.hold(export_job, :write, 100)
  ledger.close_request(desk, :write)
  expect ledger.cool_off(export_job) == 90
}

// How many ticks of holding the desk is short of when it next asks.
fn Ledger.credit_of_desk(edit self) -> i128 {
  @open_request(desk, :write)
  (@par - @usage(desk)) * @accounts[desk].weight / full_tick
}

test "an idle group saves up credit as far as the limit" {
  var ledger = ledger_for([1, 2])
  ticks = each(0, 3, 5, 6, 1 << 60)
  ledger.hold(export_job, :write, ticks)
  expect ledger.credit_of_desk() == min(2 * ticks, max_credit)
}

test "a group that stays active by brief visits can't save up more" {
  var ledger = ledger_for([1, 1])
  for _ in 0..100 {
    ledger.hold(desk, :write, 0)
    ledger.hold(export_job, :write, 50)
  }

  expect ledger.credit_of_desk() == max_credit
}

fn credit_after_long_wait(ticks_away: Ticks, idle_after: Ticks) -> i128 {
  var ledger = ledger_for([1, 1], idle_after)
  ledger.open_request(desk, :write)
  ledger.hold(export_job, :write, 200)
  ledger.close_request(desk, :write)
  ledger.advance(200 + ticks_away)
  ledger.credit_of_desk()
}

test credit_after_long_wait {
  0, 1000   => 100
  30, 1000  => 70
  500, 1000 => 10
  29, 30    => 71
  30, 30    => 10
}

// The desk is owed 100 ticks for its wait, and gets a new weight after some of its break of 30.
fn credit_after_new_weight(from: Weight, to: Weight, ticks_before: Ticks) -> i128 {
  var ledger = ledger_for([from, from])
  ledger.open_request(desk, :write)
  ledger.hold(export_job, :write, 200)
  ledger.close_request(desk, :write)
  ledger.advance(200 + ticks_before)
  ledger.set_weight(desk, to)
  ledger.advance(230)
  ledger.credit_of_desk()
}

test credit_after_new_weight {
  1, 4, 0  => 70
  1, 4, 20 => 70
  2, 1, 0  => 20
  2, 1, 20 => 30
}
