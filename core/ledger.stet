// Works out how far each group is ahead of its weighted share, or behind it.
//
// A group's *usage* is the time that it has held the lock, over its weight. *Par* is the usage that
// every active group would have if each got exactly its share, so it rises with the time that
// passes, over their total weight. A group above par has to cool off until par catches up with it.
// For a hold of t ticks, that takes t * (the others' weight) / (its own weight).
//
// A group below par has *credit*, which is measured in the ticks of holding that it's short of.
//
// A group is *active* while it has a request open, and for `idle_after` ticks more.

import ./meter { Meter }
import ./units { Mode, Ticks, Weight }

// What one tick adds to the usage of a group of weight 1. Every number up to 42 divides it, so
// small weights need no rounding, and the largest weight loses under one part in 10^11.
const full_tick = 219_060_189_739_591_200

type Account {
  weight: Weight,

  // While the group holds the lock, `class_usage` has to be added to this.
  usage: i128,
  open_requests: Size = 0,
  is_active: Bool = false,
  has_reminder: Bool = false,

  // When its last request ended, and how far below par it was then.
  left_at: Ticks,
  lag_on_leaving: i128 = 0,
}
  claim @is_active or @open_requests == 0

// A time at which a group may turn idle. A group has at most one, which isn't moved when the group
// comes back, so that brief holds don't touch the heap.
data Reminder { at: Int, group: Size }

pub type Ledger {
  max_credit: Ticks,
  idle_after: Ticks,
  pub readonly now: Ticks = 0,
  pub readonly meter: Meter,
  accounts: List<Account> = [],
  par: i128 = 0,

  // All holders' usage rises alike. This is how much it has risen since the start.
  pub readonly class_usage: i128 = 0,
  pub readonly active_groups: Size = 0,
  active_weight: Int = 0,

  // This is `tick_cost(active_weight)`. If that weight is 0, it's the fastest pace, so that a quiet
  // lock forgets every debt.
  active_pace: Int = full_tick,
  reminders: Heap<Reminder> = Heap(),
  open_writes: Size = 0,
  writers_idle_at: Int = 0,
}
  claim @class_usage >= 0 and @accounts.size == @meter.group_count()

pub fn Ledger.new(max_credit: Ticks, idle_after: Ticks) -> Ledger {
  Ledger { max_credit, idle_after, meter: Meter.new() }
}

// Opens an account at par. Groups are numbered from 0.
pub fn Ledger.add_group(edit self, weight: Weight) {
  @meter.add_group()
  @accounts.push(Account { weight, usage: @par, left_at: @now })
}

pub fn Ledger.group_count(self) -> Size { @accounts.size }

pub fn Ledger.weight(self, group: Size) -> Weight { @accounts[group].weight }

pub fn Ledger.usage(self, group: Size) -> i128 {
  @accounts[group].usage + if @meter.is_holding(group) { @class_usage } else { 0 }
}

pub fn Ledger.is_active(self, group: Size) -> Bool { @accounts[group].is_active }

pub fn Ledger.open_requests(self, group: Size) -> Size { @accounts[group].open_requests }

pub fn Ledger.is_ahead(self, group: Size) -> Bool { @usage(group) > @par }

// Returns a time, later than now, up to which a group that's ahead stays ahead and no group turns
// idle, unless a request begins or ends first. It's none if that lasts for all time.
pub fn Ledger.stays_ahead_until(self, group: Size) -> Ticks? {
  require @is_ahead(group)

  // Par never gains on a group that's holding the lock.
  if @meter.is_holding(group) { return Ticks.of(@pace_lasts_until()) }

  pace = @pace()
  caught_up_at = @now + (@usage(group) - @par + pace - 1) / pace
  Ticks.of(Int(min(caught_up_at, i128(@pace_lasts_until()))))
}

// Raises par to a group's usage, if it's ahead, and so ends its cooling-off period.
pub fn Ledger.waive_cooling_off(edit self, group: Size) { @par = max(@par, @usage(group)) }

// Records that a group has asked for the lock.
pub fn Ledger.open_request(edit self, group: Size, mode: Mode) {
  // An idle group comes back with at most `max_credit`.
  claim if not (old @accounts)[group].is_active {
    @par - @usage(group) <= @max_credit * (full_tick / @accounts[group].weight)
  }

  // No group gains credit or loses a debt by asking.
  claim @par == old @par and @usage(group) >= (old self).usage(group)

  edit account = @accounts[group]
  if account.open_requests == 0 {
    account.usage = max(account.usage, @par - account.allowed_lag(@now, @max_credit))
  }

  if not account.is_active {
    account.is_active = true
    @active_groups += 1
    @active_weight += account.weight
    @active_pace = tick_cost(@active_weight)
  }

  account.open_requests += 1
  if mode == :write { @open_writes += 1 }
}

// Records that a request has been released or withdrawn.
pub fn Ledger.close_request(edit self, group: Size, mode: Mode) {
  if mode == :write {
    @open_writes -= 1
    @note_writer()
  }

  edit account = @accounts[group]
  account.open_requests -= 1
  if account.open_requests > 0 { return }

  account.left_at = @now
  account.lag_on_leaving = @par - account.usage
  if not account.has_reminder {
    account.has_reminder = true
    @reminders.push(Reminder { at: @now + @idle_after, group }, is_sooner)
    @retire_idle_groups()  // If `idle_after` is 0, this one is idle already.
  }
}

// Records that a write has just ended.
pub fn Ledger.note_writer(edit self) { @writers_idle_at = @now + @idle_after }

pub fn Ledger.start_hold(edit self, group: Size) {
  edit account = @accounts[group]
  if @meter.start_hold(group, account.weight) { account.usage -= @class_usage }
}

pub fn Ledger.end_hold(edit self, group: Size) {
  if @meter.end_hold(group) { @accounts[group].usage += @class_usage }
}

// Charges the holders for the time up to `now`, and moves par on.
pub fn Ledger.advance(edit self, now: Ticks) {
  require now >= @now

  @meter.charge(@now, now)
  if not @meter.is_free() {
    @class_usage += i128(now - @now) * tick_cost(@meter.class_weight())
  }

  while @now < now {
    until = min(now, @pace_lasts_until())
    @par += i128(until - @now) * @pace()
    @now = until
    if @reminders.peek()?.at == until { @retire_idle_groups() }
  }
}

// How far below par a group may be when it comes back after having no request open.
fn Account.allowed_lag(self, now: Ticks, max_credit: Ticks) -> i128 {
  cost = i128(tick_cost(@weight))
  if not @is_active { return max_credit * cost }

  // A group can be owed more than the limit if it was kept waiting. Cutting that at once would rob
  // a brief user at its first pause, so it loses a tick for each tick that it stays away.
  max(max_credit * cost, @lag_on_leaving - (now - @left_at) * cost)
}

// How much par rises in a tick.
fn Ledger.pace(self) -> Int {
  // Readers with no writer around keep nobody out, so par keeps up with them.
  if @has_writers() or @meter.is_free() { @active_pace } else { tick_cost(@meter.class_weight()) }
}

pub fn Ledger.has_writers(self) -> Bool { @open_writes > 0 or @now < @writers_idle_at }

// Returns a time before which the pace won't change by itself.
fn Ledger.pace_lasts_until(self) -> Int {
  next_reminder = @reminders.peek()?.at else Int.max_value()
  if @now < @writers_idle_at { min(next_reminder, @writers_idle_at) } else { next_reminder }
}

fn Ledger.retire_idle_groups(edit self) {
  while @reminders.peek() is some(Reminder { at, group }) and at <= @now {
    @reminders.pop(is_sooner)
    edit account = @accounts[group]
    idle_at = account.left_at + @idle_after
    if account.open_requests > 0 {
      account.has_reminder = false
    } else if idle_at > @now {
      @reminders.push(Reminder { at: idle_at, group }, is_sooner)
    } else {
      account.has_reminder = false
      account.is_active = false
      @active_groups -= 1
      @active_weight -= account.weight
      @active_pace = tick_cost(max(@active_weight, 1))
    }
  }
}

// What one tick adds to the usage of each of some groups, if they share it and have this weight.
fn tick_cost(weight: Int) -> Int { full_tick / weight }

fn is_sooner(a: Reminder, b: Reminder) -> Bool { a.at < b.at }
