// Works out how far each group is ahead of its weighted share, or behind it. The package's words
// for that are all explained here.
//
// A group's *usage* is the time that it has held the lock, over its weight. *Par* is the usage that
// every active group would have if each got exactly its share, so it rises with the time that
// passes, over their total weight. A group is *active* while it has a request open, and for
// `idle_after` ticks more.
//
// These are amounts of usage, not of ticks. A tick is worth less usage the weightier its group is.
// - *Debt* is how far a group is above par. It has to cool off until par catches up with it, and
//   for a hold of t ticks, that takes t * (the others' weight) / (its own weight).
// - *Lag* is how far a group is below par, and so the negative of its debt. It decides the order in
//   line, and is made up of credit and padding.
// - *Credit* is the lag that the group can use. `full_credit` is what `max_credit` ticks are worth.
// - *Padding* is the lag that it can't use. A higher weight makes the same lag worth more ticks,
//   and what that adds past the limit turns into padding. It keeps the group's place in line, and
//   is dropped once time passes in the group's turn, or when it leaves.
// - *Surplus* is the credit beyond `full_credit`. It comes only from being kept waiting, and lasts
//   until a review cuts it (see books/reviews.stet) or the group stays away.
// - *Empty cost* is what a group's empty slices would have added to its usage, had it had no saved
//   credit and been let off nothing.
//
// A *mark* divides a debt into an older part and a newer one, for loans.stet and spares.stet. When
// some debt is waived, the newer part goes first, so a mark falls no further than to the new debt.
// A new weight rescales a mark, so that both parts stay the same in ticks of holding.
//
// A group's *arrears* are how far ahead its empty cost would put it, and so what it owes those who
// waited through its empty slices. They're multiplied by its weight, so that different groups'
// arrears can be added up, and a tick of them is always `full_tick`.

part ledger/activity, ledger/arrears, ledger/balances, ledger/time, ledger/weights, proofs/ledger

import ./meter { Meter }
import ./units { Mode, Ticks, Weight }

// What one tick adds to the usage of a group of weight 1. Every number up to 42 divides it, so
// small weights need no rounding, and the largest weight loses under one part in 10^11.
pub const full_tick = 219_060_189_739_591_200

type Account {
  weight: Weight,

  // While the group holds the lock, `class_usage` has to be added to this.
  usage: i128,
  open_requests: Size = 0,
  is_active: Bool = false,
  has_reminder: Bool = false,
  is_newcomer: Bool = false,

  // When its last request ended, and its credit then. It had no padding left.
  left_at: Ticks,
  credit_on_leaving: i128 = 0,
}
  claim @is_active or (@open_requests == 0 and not @has_reminder)
  claim if @is_active and @open_requests == 0 { @has_reminder }

// The highest usage that has been noted, and whose it was.
data Peak { group: Size = 0, usage: i128 = 0 }

pub type Ledger {
  pub readonly max_credit: Ticks,
  pub readonly idle_after: Ticks,
  pub readonly now: Ticks = 0,
  pub readonly meter: Meter,
  accounts: List<Account> = [],
  paddings: Map<Size, i128> = Map(),  // This has just the groups that have any.
  empty_costs: Map<Size, i128> = Map(),
  pub readonly par: i128 = 0,

  // All holders' usage rises alike. This is how much it has risen since the start.
  pub readonly class_usage: i128 = 0,
  active: Active = Active {},
  reminders: Heap<Reminder> = Heap(),
  pub readonly open_writes: Size = 0,
  pub readonly writers_idle_at: Int = 0,

  // These two save most calls from searching. Only a holder can be above both par and the peak, and
  // no holder has a surplus unless the flag is set.
  peak: Peak = Peak {},
  pub readonly may_hold_surplus: Bool = false,
}
  claim @class_usage >= 0 and @active.pace >= 0 and @accounts.size == @meter.group_count()
  claim @active.pace == full_tick / max(@active.weight, 1)
  claim @active.groups == @accounts.count(account => account.is_active)
  claim @active.weight
    == @accounts.sum(account => if account.is_active { account.weight } else { 0 })
  claim every group, padding in @paddings { group < @accounts.size and padding > 0 }

  // A hold belongs to an open request, and shares in a charge by its group's weight.
  claim every group, account in @accounts {
    @meter.holds_of(group) <= account.open_requests
      and @meter.weight_of(group) == if @meter.holds_of(group) > 0 { account.weight } else { 0 }
  }

  // No reminder is lost or overdue, and none is later than its group could turn idle.
  claim is_heap(@reminders.items(), is_sooner)
  claim every group, account in @accounts {
    account.left_at <= @now
      and @reminders.items().count(reminder => reminder.group == group) == Int(account.has_reminder)
  }
  claim every reminder in @reminders.items() {
    @accounts.get(reminder.group) is some(account)
      and @now < reminder.at <= account.left_at + @idle_after
  }

pub fn Ledger.new(max_credit: Ticks, idle_after: Ticks) -> Ledger {
  claim result.group_count() == 0 and result.now == 0 and result.meter.total == 0
  claim result.max_credit == max_credit and result.idle_after == idle_after
  claim not result.has_writers()

  Ledger { max_credit, idle_after, meter: Meter.new() }
}

// Opens an account at par. Groups are numbered from 0.
pub fn Ledger.add_group(edit self, weight: Weight) {
  spec group = (old self).group_count()
  claim @group_count() == group + 1 and @differs_in(old self, group) and @par == old @par
  claim @standing(group) == Standing { weight, usage: @par, left_at: @now }
  claim @active_groups() == (old self).active_groups()

  @meter.add_group()
  @accounts.push(Account { weight, usage: @par, left_at: @now })
}

pub fn Ledger.group_count(self) -> Size { @accounts.size }

pub fn Ledger.weight(self, group: Size) -> Weight { @accounts[group].weight }

pub fn Ledger.usage(self, group: Size) -> i128 {
  claim result == @standing(group).usage

  @accounts[group].usage + if @meter.is_holding(group) { @class_usage } else { 0 }
}

pub fn Ledger.is_active(self, group: Size) -> Bool {
  claim result == @standing(group).is_active

  @accounts[group].is_active
}

// Whether a group hasn't held the lock since it was added, or last turned idle.
pub fn Ledger.is_newcomer(self, group: Size) -> Bool { @accounts[group].is_newcomer }

pub fn Ledger.active_groups(self) -> Size { @active.groups }

pub fn Ledger.open_requests(self, group: Size) -> Size {
  claim result == @standing(group).open_requests

  @accounts[group].open_requests
}

// When a group last came to have no request open.
pub fn Ledger.left_at(self, group: Size) -> Ticks {
  claim result == @standing(group).left_at

  @accounts[group].left_at
}

// Records that a group has asked for the lock.
pub fn Ledger.open_request(edit self, group: Size, mode: Mode) {
  spec before = (old self).standing(group)

  // A group that has been away comes back with no more credit than its break allows.
  claim if before.open_requests == 0 { @lag(group) <= @credit_limit(before) }
  claim if not before.is_active { @lag(group) <= before.worth(@max_credit) }

  // It loses no more than that, and no group gains credit or loses a debt by asking.
  claim @par == old @par and @lag(group) <= (old self).lag(group)
  claim if @lag(group) < (old self).lag(group) {
    before.open_requests == 0
      and @lag(group)
        == if before.is_active { @credit_limit(before) } else { before.worth(@max_credit) }
  }

  claim @standing(group) == Standing {
    ..before,
    usage: @standing(group).usage,
    open_requests: before.open_requests + 1,
    is_active: true,
  }

  claim @group_count() == (old self).group_count() and @differs_in(old self, group)

  claim @open_writes == old @open_writes + Int(mode == :write)

  proof @turns_idle_in_time(group)
  if @accounts[group].open_requests == 0 {
    lost = @par - @accounts[group].usage - @accounts[group].allowed_credit(@now, @max_credit)
    if lost > 0 { @cut_credit(group, lost) }
  }

  edit account = @accounts[group]
  account.open_requests += 1
  if not account.is_active {
    account.is_active = true
    account.is_newcomer = true
    @active.join(account.weight)
  }

  if mode == :write { @open_writes += 1 }
}

// Records that a request has been released or withdrawn.
pub fn Ledger.close_request(edit self, group: Size, mode: Mode) {
  proved require @standing(group).holds < @standing(group).open_requests
  spec before = (old self).standing(group)
  claim @standing(group)
    == if before.open_requests > 1 {
      Standing { ..before, open_requests: before.open_requests - 1 }
    } else {
      Standing {
        ..before,
        open_requests: 0,
        is_active: @idle_after > 0,
        left_at: @now,
        credit_on_leaving: @par - before.usage,
      }
    }

  claim @group_count() == (old self).group_count()
    and @differs_in(old self, group)
    and @par == old @par
  claim @active_groups() == (old self).active_groups() - Int(not @standing(group).is_active)
  claim @open_writes == old @open_writes - Int(mode == :write)
  claim @writers_idle_at == if mode == :write { @now + @idle_after } else { old @writers_idle_at }

  if mode == :write {
    @open_writes -= 1
    @note_writer()
  }

  edit account = @accounts[group]
  account.open_requests -= 1
  if account.open_requests > 0 { return }

  account.left_at = @now
  account.credit_on_leaving = @par - account.usage
  if @idle_after == 0 {
    account.is_active = false
    @active.leave(account.weight)
  } else if not account.has_reminder {
    account.has_reminder = true
    @reminders.push(Reminder { at: @now + @idle_after, group }, is_sooner)
  }
}

pub fn Ledger.start_hold(edit self, group: Size) {
  proved require @standing(group).holds < @standing(group).open_requests
  claim @has_changed_holds(old self, group, 1)

  edit account = @accounts[group]
  account.is_newcomer = false
  if not @meter.start_hold(group, account.weight) { return }

  // A group's credit doesn't grow while it holds the lock.
  lag = @par - account.usage
  account.usage -= @class_usage
  if lag > @full_credit(group) { @may_hold_surplus = true }
}

pub fn Ledger.end_hold(edit self, group: Size) {
  claim @has_changed_holds(old self, group, -1)

  if not @meter.end_hold(group) { return }

  @accounts[group].usage += @class_usage
  @raise_peak(group)
  if @meter.is_free() { @may_hold_surplus = false }
}

// What one tick adds to the usage of each of some groups, if they share it and have this weight.
fn tick_cost(weight: Int) -> Int { full_tick / weight }
