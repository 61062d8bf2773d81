// Works out how far each group is ahead of its weighted share, or behind it. The package's words
// for that are all explained here.
//
// A group's *usage* is the time that it has held the lock, over its weight. *Par* is the usage that
// every active group would have if each got exactly its share, so it rises with the time that
// passes, over their total weight. A group is *active* while it has a request open, and for
// `idle_after` ticks more.
//
// These are amounts of usage, not of ticks. A tick is worth less usage the weightier its group is.
// - *Debt* is how far a group is above par. It has to cool off until par catches up with it, and
//   for a hold of t ticks, that takes t * (the others' weight) / (its own weight).
// - *Lag* is how far a group is below par, and so the negative of its debt. It decides the order in
//   line, and is made up of credit and padding.
// - *Credit* is the lag that the group can use. `full_credit` is what `max_credit` ticks are worth.
// - *Padding* is the lag that it can't use. A higher weight makes the same lag worth more ticks,
//   and what that adds past the limit turns into padding. It keeps the group's place in line, and
//   is dropped once time passes in the group's turn, or when it leaves.
// - *Surplus* is the credit beyond `full_credit`. It comes only from being kept waiting, and lasts
//   until a review cuts it (see books/reviews.stet) or the group stays away.
// - *Empty cost* is what a group's empty slices would have added to its usage, had it had no saved
//   credit and been let off nothing.
//
// A *mark* divides a debt into an older part and a newer one, for loans.stet and spares.stet. When
// some debt is waived, the newer part goes first, so a mark falls no further than to the new debt.
// A new weight rescales a mark, so that both parts stay the same in ticks of holding.
//
// A group's *arrears* are how far ahead its empty cost would put it, and so what it owes those who
// waited through its empty slices. They're multiplied by its weight, so that different groups'
// arrears can be added up, and a tick of them is always `full_tick`.

part arrears

import ./meter { Meter }
import ./units { Mode, Ticks, Weight }

// What one tick adds to the usage of a group of weight 1. Every number up to 42 divides it, so
// small weights need no rounding, and the largest weight loses under one part in 10^11.
const full_tick = 219_060_189_739_591_200

type Account {
  weight: Weight,

  // While the group holds the lock, `class_usage` has to be added to this.
  usage: i128,
  open_requests: Size = 0,
  is_active: Bool = false,
  has_reminder: Bool = false,
  is_newcomer: Bool = false,

  // When its last request ended, and its credit then. It had no padding left.
  left_at: Ticks,
  credit_on_leaving: i128 = 0,
}
  claim @is_active or (@open_requests == 0 and not @has_reminder)
  claim if @is_active and @open_requests == 0 { @has_reminder }

// A time at which a group may turn idle. A group has at most one, which isn't moved when the group
// comes back, so that brief holds don't touch the heap.
data Reminder { at: Int, group: Size }

// The totals of the active groups. `pace` is `tick_cost(weight)`. If that weight is 0, it's the
// fastest pace, so that a quiet lock forgets every debt.
type Active { groups: Size = 0, weight: Int = 0, pace: Int = full_tick }

// The highest usage that has been noted, and whose it was.
data Peak { group: Size = 0, usage: i128 = 0 }

pub type Ledger {
  pub readonly max_credit: Ticks,
  pub readonly idle_after: Ticks,
  pub readonly now: Ticks = 0,
  pub readonly meter: Meter,
  accounts: List<Account> = [],
  paddings: Map<Size, i128> = Map(),  // This has just the groups that have any.
  empty_costs: Map<Size, i128> = Map(),
  pub readonly par: i128 = 0,

  // All holders' usage rises alike. This is how much it has risen since the start.
  pub readonly class_usage: i128 = 0,
  active: Active = Active {},
  reminders: Heap<Reminder> = Heap(),
  pub readonly open_writes: Size = 0,
  pub readonly writers_idle_at: Int = 0,

  // These two save most calls from searching. Only a holder can be above both par and the peak, and
  // no holder has a surplus unless the flag is set.
  peak: Peak = Peak {},
  pub readonly may_hold_surplus: Bool = false,
}
  claim @class_usage >= 0 and @active.pace >= 0 and @accounts.size == @meter.group_count()
  claim @active.pace == full_tick / max(@active.weight, 1)
  claim @active.groups == @accounts.count(account => account.is_active)
  claim @active.weight
    == @accounts.sum(account => if account.is_active { account.weight } else { 0 })
  claim every group, padding in @paddings { group < @accounts.size and padding > 0 }

  // A hold belongs to an open request, and shares in a charge by its group's weight.
  claim every group, account in @accounts {
    @meter.holds_of(group) <= account.open_requests
      and @meter.weight_of(group) == if @meter.holds_of(group) > 0 { account.weight } else { 0 }
  }

  // No reminder is lost or overdue, and none is later than its group could turn idle.
  claim is_heap(@reminders.items(), is_sooner)
  claim every group, account in @accounts {
    account.left_at <= @now
      and @reminders.items().count(reminder => reminder.group == group) == Int(account.has_reminder)
  }
  claim every reminder in @reminders.items() {
    @accounts.get(reminder.group) is some(account)
      and @now < reminder.at <= account.left_at + @idle_after
  }

pub fn Ledger.new(max_credit: Ticks, idle_after: Ticks) -> Ledger {
  claim result.group_count() == 0 and result.now == 0 and result.meter.total == 0
  claim result.max_credit == max_credit and result.idle_after == idle_after
  claim not result.has_writers()

  Ledger { max_credit, idle_after, meter: Meter.new() }
}

// Opens an account at par. Groups are numbered from 0.
pub fn Ledger.add_group(edit self, weight: Weight) {
  spec group = (old self).group_count()
  claim @group_count() == group + 1 and @differs_in(old self, group) and @par == old @par
  claim @standing(group) == Standing { weight, usage: @par, left_at: @now }
  claim @active_groups() == (old self).active_groups()

  @meter.add_group()
  @accounts.push(Account { weight, usage: @par, left_at: @now })
}

pub fn Ledger.group_count(self) -> Size { @accounts.size }

pub fn Ledger.weight(self, group: Size) -> Weight { @accounts[group].weight }

pub fn Ledger.usage(self, group: Size) -> i128 {
  claim result == @standing(group).usage

  @accounts[group].usage + if @meter.is_holding(group) { @class_usage } else { 0 }
}

pub fn Ledger.is_active(self, group: Size) -> Bool {
  claim result == @standing(group).is_active

  @accounts[group].is_active
}

// Whether a group hasn't held the lock since it was added, or last turned idle.
pub fn Ledger.is_newcomer(self, group: Size) -> Bool { @accounts[group].is_newcomer }

pub fn Ledger.active_groups(self) -> Size { @active.groups }

pub fn Ledger.open_requests(self, group: Size) -> Size {
  claim result == @standing(group).open_requests

  @accounts[group].open_requests
}

// When a group last came to have no request open.
pub fn Ledger.left_at(self, group: Size) -> Ticks {
  claim result == @standing(group).left_at

  @accounts[group].left_at
}

pub fn Ledger.is_ahead(self, group: Size) -> Bool { @usage(group) > @par }

pub fn Ledger.debt(self, group: Size) -> i128 { @usage(group) - @par }

// Whether any group is ahead, even an idle one.
pub fn Ledger.is_anyone_ahead(edit self) -> Bool {
  claim identical(self, Ledger { ..old self, peak: @peak })

  if @is_ahead(@peak.group) { return true }

  // The peak is too high if its group's debt has been made smaller, as by a higher weight.
  if @peak.usage > @par {
    @peak = Peak {}
    for group in 0..@accounts.size { @raise_peak(group) }
  } else {
    for place in 0..@meter.holders.size { @raise_peak(@meter.holders[place]) }
  }

  @peak.usage > @par
}

inline fn Ledger.raise_peak(edit self, group: Size) {
  usage = @usage(group)
  if usage > @peak.usage { @peak = Peak { group, usage } }
}

// This is negative if the group is ahead.
pub fn Ledger.credit(self, group: Size) -> i128 {
  claim result == @lag(group) - @standing(group).padding

  -@debt(group) - @padding(group)
}

// This is negative if the group has less than its full credit.
fn Ledger.surplus(self, group: Size) -> i128 { @credit(group) - @full_credit(group) }

// Whether any holder has a surplus.
pub fn Ledger.is_surplus_held(edit self) -> Bool {
  claim identical(self, Ledger { ..old self, may_hold_surplus: result })

  @may_hold_surplus = @meter.holders.any(holder => @surplus(holder) > 0)
  @may_hold_surplus
}

pub fn Ledger.cut_credit(edit self, group: Size, cut: i128) {
  spec before = (old self).standing(group)
  claim @standing(group) == Standing { ..before, usage: before.usage + cut }
  claim @differs_in(old self, group) and @has_totals_of(old self)

  @accounts[group].usage += cut
  @pay_off(group, cut)
}

pub fn Ledger.full_credit(self, group: Size) -> i128 {
  claim result == @standing(group).worth(@max_credit) and result >= 0

  @max_credit * i128(tick_cost(@accounts[group].weight))
}

// Returns a time, later than now, up to which a waiting group stays ahead by more than `margin` and
// neither a group nor the writers turn idle, unless a request begins or ends first. It's none if
// that lasts for all time.
pub fn Ledger.stays_ahead_until(self, group: Size, margin: i128 = 0) -> Ticks? {
  require @debt(group) > margin

  // Par never gains on a group that's holding the lock.
  if @meter.is_holding(group) { return Ticks.of(@pace_lasts_until()) }

  pace = @active.pace
  caught_up_at = @now + (@debt(group) - margin + pace - 1) / pace
  Ticks.of(Int(min(caught_up_at, i128(@pace_lasts_until()))))
}

// Returns a time, later than now, before which a waiting holder's usage stays below `usage`, unless
// a hold begins or ends first. It's none if that lasts for all time.
pub fn Ledger.stays_behind_until(self, holder: Size, usage: i128, is_lent: Bool) -> Ticks? {
  require @meter.is_holding(holder)

  cost = if is_lent { @active.pace } else { tick_cost(@meter.class_weight()) }
  passed_at = @now + max((usage - @usage(holder) + cost - 1) / cost, 1)
  Ticks.of(if is_lent { min(passed_at, i128(@pace_lasts_until())) } else { passed_at })
}

// Raises par to a group's usage, if it's ahead, and so ends its cooling-off period.
pub fn Ledger.waive_cooling_off(edit self, group: Size) {
  claim @par == max(old @par, @standing(group).usage) and @differs_in(old self, group: -1)
  claim @group_count() == (old self).group_count()
    and @active_groups() == (old self).active_groups()

  @par = max(@par, @usage(group))
}

pub fn Ledger.lower_debt(edit self, group: Size, debt: i128) {
  require debt <= @debt(group)
  claim @standing(group) == Standing { ..(old self).standing(group), usage: @par + debt }
  claim @differs_in(old self, group) and @has_totals_of(old self)

  @accounts[group].usage += debt - @debt(group)
}

// Raises a group's usage as holding the lock for `ticks` would, but not past an earlier par. So it
// never makes a debt.
pub fn Ledger.spend_credit(edit self, group: Size, ticks: Ticks, up_to: i128) {
  require up_to <= @par
  spec before = (old self).standing(group)
  claim @standing(group) == Standing {
    ..before,
    usage: max(before.usage, min(before.usage + before.worth(ticks), up_to)),
  }

  claim @differs_in(old self, group) and @par == old @par
  claim @group_count() == (old self).group_count()
    and @active_groups() == (old self).active_groups()

  credit = up_to - @usage(group)
  edit account = @accounts[group]
  if credit > 0 {
    account.usage += min(credit, i128(ticks) * tick_cost(account.weight))
  }
}

// Gives a group a new weight. If it's ahead, it stays so by the same ticks of holding. Otherwise it
// keeps its usage, and so its place in line.
pub fn Ledger.set_weight(edit self, group: Size, weight: Weight) {
  spec before = (old self).standing(group)
  claim @standing(group) == Standing {
    ..before,
    weight,
    usage: @standing(group).usage,
    padding: @standing(group).padding,
    credit_on_leaving: @standing(group).credit_on_leaving,
  }

  claim @standing(group).keeps_lead_or_place(before, @par)
  claim @differs_in(old self, group) and @par == old @par
  claim @group_count() == (old self).group_count()
    and @active_groups() == (old self).active_groups()
  claim @meter.is_free() == (old @meter).is_free()
  claim @standing(group).padding == before.padding
    or (before.open_requests > 0 and @standing(group).padding <= @lag(group))

  // Its credit is worth at most `max_credit`, or else no more than it was.
  claim if before.open_requests > 0 and @lag(group) >= 0 {
    (credit, earlier) = (@lag(group) - @standing(group).padding, @lag(group) - before.padding)
    credit <= @standing(group).worth(@max_credit)
      or is_worth_no_more(credit, weight, earlier, before.weight)
  }

  // If it's away, what it still has of the credit that it left with is worth no more than it was.
  claim if before.open_requests == 0 {
    (kept, earlier) = (@standing(group).kept_at(@now), before.kept_at(@now))
    kept <= 0 or is_worth_no_more(kept, weight, earlier, before.weight)
  }

  _ = @empty_costs.swap_remove(group)
  (debt, padding) = (@debt(group), @padding(group))
  edit account = @accounts[group]
  if debt > 0 {
    account.usage += rescale(debt, from: account.weight, to: weight) - debt
  } else if account.open_requests > 0 {
    credit = -debt - padding
    kept = carry_credit(credit, from: account.weight, to: weight)
    allowed = max(kept, @max_credit * i128(tick_cost(weight)))
    if credit > allowed { @paddings[group] = -debt - allowed }
  }

  if account.open_requests == 0 { account.restate_break(weight, @now) }
  if account.is_active {
    @active.leave(account.weight)
    @active.join(weight)
  }

  account.weight = weight
  @meter.set_weight(group, weight)
  @raise_peak(group)
}

fn Ledger.padding(self, group: Size) -> i128 { @paddings.get(group) else 0 }

pub fn Ledger.has_any_padding(self) -> Bool {
  claim result or every group: Int { @standing(group).padding == 0 }

  not @paddings.is_empty()
}

pub fn Ledger.has_padding(self, group: Size) -> Bool {
  claim result == (@standing(group).padding > 0)

  @paddings.has(group)
}

pub fn Ledger.holders_with_padding(self) -> List<Size> {
  claim every group: Size {
    @standing(group).holds == 0 or @standing(group).padding == 0 or result.has(group)
  }

  // Every call asks this while some waiter has padding, so it searches whichever are fewer.
  proof @meter.lists_holders()
  if @paddings.size < @meter.holders.size {
    @paddings.keys().filter(group => @meter.is_holding(group))
  } else {
    @meter.holders.filter(group => @has_padding(group))
  }
}

// Moves a group back in line by its padding, so that its lag is all credit.
pub fn Ledger.drop_padding(edit self, group: Size) {
  spec before = (old self).standing(group)
  claim @standing(group) == Standing { ..before, usage: before.usage + before.padding, padding: 0 }
  claim @differs_in(old self, group) and @par == old @par
  claim @group_count() == (old self).group_count()
    and @active_groups() == (old self).active_groups()

  @accounts[group].usage += @paddings.swap_remove(group) else 0
}

// Records that a group has asked for the lock.
pub fn Ledger.open_request(edit self, group: Size, mode: Mode) {
  spec before = (old self).standing(group)

  // A group that has been away comes back with no more credit than its break allows.
  claim if before.open_requests == 0 { @lag(group) <= @credit_limit(before) }
  claim if not before.is_active { @lag(group) <= before.worth(@max_credit) }

  // It loses no more than that, and no group gains credit or loses a debt by asking.
  claim @par == old @par and @lag(group) <= (old self).lag(group)
  claim if @lag(group) < (old self).lag(group) {
    before.open_requests == 0
      and @lag(group)
        == if before.is_active { @credit_limit(before) } else { before.worth(@max_credit) }
  }

  claim @standing(group) == Standing {
    ..before,
    usage: @standing(group).usage,
    open_requests: before.open_requests + 1,
    is_active: true,
  }

  claim @group_count() == (old self).group_count() and @differs_in(old self, group)

  claim @open_writes == old @open_writes + Int(mode == :write)

  proof @turns_idle_in_time(group)
  if @accounts[group].open_requests == 0 {
    lost = @par - @accounts[group].usage - @accounts[group].allowed_credit(@now, @max_credit)
    if lost > 0 { @cut_credit(group, lost) }
  }

  edit account = @accounts[group]
  account.open_requests += 1
  if not account.is_active {
    account.is_active = true
    account.is_newcomer = true
    @active.join(account.weight)
  }

  if mode == :write { @open_writes += 1 }
}

// Records that a request has been released or withdrawn.
pub fn Ledger.close_request(edit self, group: Size, mode: Mode) {
  proved require @standing(group).holds < @standing(group).open_requests
  spec before = (old self).standing(group)
  claim @standing(group)
    == if before.open_requests > 1 {
      Standing { ..before, open_requests: before.open_requests - 1 }
    } else {
      Standing {
        ..before,
        open_requests: 0,
        is_active: @idle_after > 0,
        left_at: @now,
        credit_on_leaving: @par - before.usage,
      }
    }

  claim @group_count() == (old self).group_count()
    and @differs_in(old self, group)
    and @par == old @par
  claim @active_groups() == (old self).active_groups() - Int(not @standing(group).is_active)
  claim @open_writes == old @open_writes - Int(mode == :write)
  claim @writers_idle_at == if mode == :write { @now + @idle_after } else { old @writers_idle_at }

  if mode == :write {
    @open_writes -= 1
    @note_writer()
  }

  edit account = @accounts[group]
  account.open_requests -= 1
  if account.open_requests > 0 { return }

  account.left_at = @now
  account.credit_on_leaving = @par - account.usage
  if @idle_after == 0 {
    account.is_active = false
    @active.leave(account.weight)
  } else if not account.has_reminder {
    account.has_reminder = true
    @reminders.push(Reminder { at: @now + @idle_after, group }, is_sooner)
  }
}

// Records that a write has just ended.
pub fn Ledger.note_writer(edit self) {
  claim @differs_in(old self, group: -1) and @par == old @par
  claim @group_count() == (old self).group_count()
    and @active_groups() == (old self).active_groups()
  claim @writers_idle_at == @now + @idle_after

  @writers_idle_at = @now + @idle_after
}

pub fn Ledger.start_hold(edit self, group: Size) {
  proved require @standing(group).holds < @standing(group).open_requests
  claim @has_changed_holds(old self, group, 1)

  edit account = @accounts[group]
  account.is_newcomer = false
  if not @meter.start_hold(group, account.weight) { return }

  // A group's credit doesn't grow while it holds the lock.
  lag = @par - account.usage
  account.usage -= @class_usage
  if lag > @full_credit(group) { @may_hold_surplus = true }
}

pub fn Ledger.end_hold(edit self, group: Size) {
  claim @has_changed_holds(old self, group, -1)

  if not @meter.end_hold(group) { return }

  @accounts[group].usage += @class_usage
  @raise_peak(group)
  if @meter.is_free() { @may_hold_surplus = false }
}

// Charges the holders for the time up to `now`, and moves par on.
pub inline fn Ledger.advance(edit self, now: Ticks, has_waiters: Bool = false) {
  require now >= @now
  spec span = now - old @now
  claim @now == now and @par >= old @par and @has_charged_since(old self)

  // Only holders' usage rises, by the time that passed over their total weight.
  claim @class_usage == old @class_usage + (old self).cost_to_holders(span)
  claim every group: Int { @has_aged_since(old self, group) } by {
    (old self).turns_idle_in_time(group)
    @turns_idle_in_time(group)
  }

  // A group that's waiting gains at most a tick of credit for each tick.
  claim if has_waiters or @meter.is_free() {
    every group: Int { @has_gained_at_most(old self, group, span) }
  }

  @meter.charge(now - @now)
  if not @meter.is_free() {
    @class_usage += i128(now - @now) * tick_cost(@meter.class_weight())
  }

  spec charged = self
  while @now < now {
    invariant @now <= now and @par >= charged.par and @has_retired_since(charged, @now)
    invariant if has_waiters or @meter.is_free() {
      every account in charged.accounts {
        account.open_requests == 0
          or @par - charged.par <= (@now - charged.now) * (full_tick / account.weight)
      }
    }

    prove every account in @accounts {
      not account.is_active or @active.pace <= full_tick / account.weight
    }

    until = min(now, @pace_lasts_until())
    @par += i128(until - @now) * @pace(has_waiters)
    if @reminders.peek()?.at == until { @retire_idle_groups(until) }
    proof heap_root_is_minimum(@reminders.items(), is_sooner)
    @now = until
  }
}

// The same, while the lock is on loan. The holder is charged as usual, but its debt stays as it is.
pub fn Ledger.advance_on_loan(edit self, now: Ticks, has_waiters: Bool) {
  require now >= @now
  claim @now == now and @has_charged_since(old self)
  claim @class_usage - old @class_usage == @par - old @par
  claim every group: Int { @has_aged_since(old self, group) }
  claim if has_waiters {
    every group: Int { @has_gained_at_most(old self, group, now - old @now) }
  }

  lead = @class_usage - @par
  @advance(now, has_waiters)
  @class_usage = @par + lead
}

// The same, while the lock is free. Par stops once `waiter` has `max_credit`. Cutting the waiter's
// credit instead would move it back in line, and leave those behind it to pile theirs up.
pub fn Ledger.advance_up_to_limit(edit self, now: Ticks, waiter: Size) {
  require now >= @now
  claim @now == now and @par >= old @par and @has_charged_since(old self)
  claim @class_usage == old @class_usage + (old self).cost_to_holders(now - old @now)
  claim every group: Int { @has_aged_since(old self, group) }
  claim if @meter.is_free() {
    every group: Int { @has_gained_at_most(old self, group, now - old @now) }
  }

  claim @has_gained_no_surplus(old self, waiter)

  limit = @par + max(-@surplus(waiter), 0)
  @advance(now)
  @par = min(@par, limit)
}

// The most credit that a group may have when it comes back after having no request open.
fn Account.allowed_credit(self, now: Ticks, max_credit: Ticks) -> i128 {
  cost = i128(tick_cost(@weight))
  if not @is_active { return max_credit * cost }

  // A group can be owed more than the limit if it was kept waiting. Cutting that at once would rob
  // a brief user at its first pause, so it loses a tick for each tick that it stays away.
  max(max_credit * cost, @credit_on_leaving - (now - @left_at) * cost)
}

// Restates what a group left with, so that only the rest of its break counts at a new weight.
fn Account.restate_break(edit self, weight: Weight, now: Ticks) {
  away = i128(now - @left_at)
  kept = @credit_on_leaving - away * tick_cost(@weight)
  @credit_on_leaving = carry_credit(kept, from: @weight, to: weight) + away * tick_cost(weight)
}

// How much par rises in a tick.
fn Ledger.pace(self, has_waiters: Bool) -> Int {
  if has_waiters or @has_writers() or @meter.is_free() { return @active.pace }

  // Par keeps up with readers that keep nobody out. That can be far faster than another group's
  // share grows, so a waiter would be owed many ticks for each one that it waited.
  tick_cost(@meter.class_weight())
}

pub fn Ledger.has_writers(self) -> Bool { @open_writes > 0 or @now < @writers_idle_at }

// Returns a time before which the pace won't change by itself.
fn Ledger.pace_lasts_until(self) -> Int {
  next_reminder = @reminders.peek()?.at else Int.max_value()
  if @now < @writers_idle_at { min(next_reminder, @writers_idle_at) } else { next_reminder }
}

// Deals with the reminders that are due at `now`, which is about to be the ledger's time.
fn Ledger.retire_idle_groups(edit self, now: Ticks) {
  proved require @now <= now
  claim @has_retired_since(old self, now) and @now == old @now
  claim @reminders.peek() is not some(next) or next.at > now

  while @reminders.peek() is some(reminder) and reminder.at <= now { @take_reminder(now) }
}

fn Ledger.take_reminder(edit self, now: Ticks) {
  proved require @now <= now
  claim @has_retired_since(old self, now) and @now == old @now

  Reminder { group, .. } = @reminders.pop(is_sooner) else return
  edit account = @accounts[group]
  prove account.has_reminder
  idle_at = account.left_at + @idle_after
  if account.open_requests > 0 {
    account.has_reminder = false
  } else if idle_at > now {
    @reminders.push(Reminder { at: idle_at, group }, is_sooner)
  } else {
    account.has_reminder = false
    account.is_active = false
    @active.leave(account.weight)
  }
}

fn Active.join(edit self, weight: Weight) {
  @groups += 1
  @weight += weight
  @pace = tick_cost(@weight)
}

fn Active.leave(edit self, weight: Weight) {
  @groups -= 1
  @weight -= weight
  @pace = tick_cost(max(@weight, 1))
}

// What one tick adds to the usage of each of some groups, if they share it and have this weight.
fn tick_cost(weight: Int) -> Int { full_tick / weight }

// The usage that stands for as many ticks of holding at another weight. It's rounded up, so that no
// debt vanishes.
pub fn rescale(usage: i128, from: Weight, to: Weight) -> i128 {
  claim is_worth_as_much(result, to, usage, from) and (result > 0 or usage <= 0)

  usage.mul_div(tick_cost(to), tick_cost(from), :ceiling) else panic("no debt outlasts all time")
}

// The same credit, unless a higher weight would make that worth more ticks.
fn carry_credit(credit: i128, from: Weight, to: Weight) -> i128 {
  claim if credit >= 0 {
    0 <= result <= credit and is_worth_no_more(result, to, credit, from)
  }

  if credit > 0 and to > from { rescale(credit, from, to) } else { credit }
}

fn is_sooner(a: Reminder, b: Reminder) -> Bool { a.at < b.at }

// All that the ledger knows of a group.
pub spec data Standing {
  weight: Int = 1,
  usage: Int = 0,
  padding: Int = 0,
  holds: Int = 0,
  open_requests: Int = 0,
  is_active: Bool = false,
  left_at: Int = 0,
  credit_on_leaving: Int = 0,
}

pub spec fn Ledger.standing(self, group: Int) -> Standing {
  opaque

  claim result.weight >= 1 and result.padding >= 0

  account = @accounts.get(group) else return Standing {}
  holds = @meter.holds_of(group)
  Standing {
    weight: account.weight,
    usage: account.usage + if holds > 0 { @class_usage } else { 0 },
    padding: @paddings.get(group) else 0,
    holds,
    open_requests: account.open_requests,
    is_active: account.is_active,
    left_at: account.left_at,
    credit_on_leaving: account.credit_on_leaving,
  }
}

pub spec fn Ledger.lag(self, group: Int) -> Int { @par - @standing(group).usage }

// What holding the lock alone for some ticks adds to the group's usage.
pub spec fn Standing.worth(self, ticks: Int) -> Int { ticks * (full_tick / max(@weight, 1)) }

// The least credit that a cut may leave.
pub spec fn Standing.least_after_cut(self, max_credit: Int) -> Int {
  if @holds > 0 { @worth(max_credit) } else { 0 }
}

// The credit that a group left with, less a tick for each tick of its break.
pub spec fn Standing.kept_at(self, now: Int) -> Int { @credit_on_leaving - @worth(now - @left_at) }

// Whether `usage` at `weight` is no more ticks of holding than `earlier` is at the weight `was`, if
// it's rounded up to a unit of usage.
pub spec fn is_worth_no_more(usage: Int, weight: Int, earlier: Int, was: Int) -> Bool {
  opaque
  (usage - 1) * (full_tick / max(was, 1)) < earlier * (full_tick / max(weight, 1))
}

// The same, for just as many ticks.
pub spec fn is_worth_as_much(usage: Int, weight: Int, earlier: Int, was: Int) -> Bool {
  is_worth_no_more(usage, weight, earlier, was)
    and not is_worth_no_more(usage + 1, weight, earlier, was)
}

// Whether a group that was ahead of `par` is so by as many ticks, and any other has the same usage.
pub spec fn Standing.keeps_lead_or_place(self, before: Standing, par: Int) -> Bool {
  if before.usage <= par { return @usage == before.usage }
  @usage > par and is_worth_as_much(@usage - par, @weight, before.usage - par, before.weight)
}

// What some ticks add to the usage of each group that holds the lock, unless it's on loan.
pub spec fn Ledger.cost_to_holders(self, ticks: Int) -> Int {
  if @meter.is_free() { 0 } else { ticks * (full_tick / @meter.class_weight()) }
}

// The most credit that a group may have if it comes back now. That's `max_credit` after a break of
// `idle_after`. Before then it may keep what it left with, less a tick for each tick of the break.
pub spec fn Ledger.credit_limit(self, standing: Standing) -> Int {
  away = @now - standing.left_at
  kept = if away < @idle_after { standing.kept_at(@now) } else { 0 }
  max(standing.worth(@max_credit), kept)
}

// Whether all that has happened since `earlier` is that some credit was cut, which has made no
// debt, and has left a holder at least `max_credit`.
pub spec fn Ledger.has_only_lost_credit_since(self, earlier: Ledger) -> Bool {
  @has_totals_of(earlier)
    and @now == earlier.now
    and @class_usage == earlier.class_usage
    and @has_options_of(earlier)
    and every group: Int {
      (standing, before) = (@standing(group), earlier.standing(group))
      standing == Standing { ..before, usage: standing.usage }
        and (standing.usage == before.usage
          or before.usage
            < standing.usage
            <= @par - before.padding - before.least_after_cut(@max_credit))
    }
}

// Whether par has risen since `earlier` by no more than some ticks are worth to a group, if that
// has a request open.
pub spec fn Ledger.has_gained_at_most(self, earlier: Ledger, group: Int, ticks: Int) -> Bool {
  before = earlier.standing(group)
  before.open_requests == 0 or @par - earlier.par <= before.worth(ticks)
}

// Whether a group has no surplus, or else no more lag than in `earlier`.
pub spec fn Ledger.has_gained_no_surplus(self, earlier: Ledger, group: Int) -> Bool {
  standing = @standing(group)
  @lag(group) <= max(earlier.lag(group), standing.padding + standing.worth(@max_credit))
}

pub spec fn Ledger.has_totals_of(self, earlier: Ledger) -> Bool {
  @par == earlier.par
    and identical(@meter, earlier.meter)
    and @group_count() == earlier.group_count()
    and @active_groups() == earlier.active_groups()
}

pub spec fn Ledger.has_options_of(self, earlier: Ledger) -> Bool {
  @max_credit == earlier.max_credit and @idle_after == earlier.idle_after
}

// Whether no time has passed since `earlier`, and no other group's standing has changed.
pub spec fn Ledger.differs_in(self, earlier: Ledger, group: Int) -> Bool {
  @now == earlier.now
    and @class_usage == earlier.class_usage
    and @has_options_of(earlier)
    and @meter.has_charges_of(earlier.meter)
    and every other: Int {
      other == group or @standing(other) == earlier.standing(other)
    }
}

// Whether the time since `earlier` has been charged once if the lock was held, and only to holders.
pub spec fn Ledger.has_charged_since(self, earlier: Ledger) -> Bool {
  @has_options_of(earlier)
    and @group_count() == earlier.group_count()
    and @meter.total
      == earlier.meter.total + if earlier.meter.is_free() { 0 } else { @now - earlier.now }
    and every group: Int {
      if earlier.standing(group).holds > 0 {
        @meter.charge_of(group) >= earlier.meter.charge_of(group)
      } else {
        @meter.charge_of(group) == earlier.meter.charge_of(group)
      }
    }
}

// Whether only time has changed a group's standing since `earlier`. A holder's usage has risen with
// the class's, and a group has turned idle just if it has been away for `idle_after`.
pub spec fn Ledger.has_aged_since(self, earlier: Ledger, group: Int) -> Bool {
  before = earlier.standing(group)
  @standing(group) == Standing {
    ..before,
    usage: before.usage + if before.holds > 0 { @class_usage - earlier.class_usage } else { 0 },
    is_active: before.is_active
      and (before.open_requests > 0 or @now < before.left_at + @idle_after),
  }
}

pub spec fn Ledger.has_changed_holds(self, earlier: Ledger, group: Int, change: Int) -> Bool {
  before = earlier.standing(group)
  @standing(group) == Standing { ..before, holds: before.holds + change }
    and @differs_in(earlier, group)
    and @par == earlier.par
    and @group_count() == earlier.group_count()
    and @active_groups() == earlier.active_groups()
}

// Whether accounts have only turned idle since `earlier`, each of which was due to by `now`.
spec fn Ledger.has_retired_since(self, earlier: Ledger, now: Int) -> Bool {
  identical(@meter, earlier.meter)
    and identical(@paddings, earlier.paddings)
    and @class_usage == earlier.class_usage
    and @has_options_of(earlier)
    and @accounts.size == earlier.accounts.size
    and every group, before in earlier.accounts {
      after = @accounts[group]
      after.weight == before.weight
        and after.usage == before.usage
        and after.open_requests == before.open_requests
        and after.left_at == before.left_at
        and after.credit_on_leaving == before.credit_on_leaving
        and (after.is_active == before.is_active
          or (before.is_active and now >= before.left_at + @idle_after))
    }
}

// A group that has been away for `idle_after` is marked idle.
pub proof fn Ledger.turns_idle_in_time(self, group: Int) {
  standing = @standing(group)
  claim if standing.open_requests == 0 and @now >= standing.left_at + @idle_after {
    not standing.is_active
  }

  claim if standing.open_requests > 0 { standing.is_active }
}

pub proof fn Ledger.is_free_without_holds(self) {
  claim if @meter.is_free() {
    every group: Int { @standing(group).holds == 0 }
  }

  claim @meter.is_free()
    or (0 <= @meter.some_holder() < @group_count() and @standing(@meter.some_holder()).holds > 0)

  @meter.is_free_without_holds()
}
