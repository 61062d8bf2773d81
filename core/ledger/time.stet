// Lets time pass, and says how long things will stay as they are.

part of ledger

// Charges the holders for the time up to `now`, and moves par on.
pub inline fn Ledger.advance(edit self, now: Ticks, has_waiters: Bool = false) {
  require now >= @now
  spec span = now - old @now
  claim @now == now and @par >= old @par and @has_charged_since(old self)

  // Only holders' usage rises, by the time that passed over their total weight.
  claim @class_usage == old @class_usage + (old self).cost_to_holders(span)
  claim every group: Int { @has_aged_since(old self, group) } by {
    (old self).turns_idle_in_time(group)
    @turns_idle_in_time(group)
  }

  // A group that's waiting gains at most a tick of credit for each tick.
  claim if has_waiters or @meter.is_free() {
    every group: Int { @has_gained_at_most(old self, group, span) }
  }

  @meter.charge(now - @now)
  if not @meter.is_free() {
    @class_usage += i128(now - @now) * tick_cost(@meter.class_weight())
  }

  spec charged = self
  while @now < now {
    invariant @now <= now and @par >= charged.par and @has_retired_since(charged, @now)
    invariant if has_waiters or @meter.is_free() {
      every account in charged.accounts {
        account.open_requests == 0
          or @par - charged.par <= (@now - charged.now) * (full_tick / account.weight)
      }
    }

    prove every account in @accounts {
      not account.is_active or @active.pace <= full_tick / account.weight
    }

    until = min(now, @pace_lasts_until())
    @par += i128(until - @now) * @pace(has_waiters)
    if @reminders.peek()?.at == until { @retire_idle_groups(until) }
    proof heap_root_is_minimum(@reminders.items(), is_sooner)
    @now = until
  }
}

// The same, while the lock is on loan. The holder is charged as usual, but its debt stays as it is.
pub fn Ledger.advance_on_loan(edit self, now: Ticks, has_waiters: Bool) {
  require now >= @now
  claim @now == now and @has_charged_since(old self)
  claim @class_usage - old @class_usage == @par - old @par
  claim every group: Int { @has_aged_since(old self, group) }
  claim if has_waiters {
    every group: Int { @has_gained_at_most(old self, group, now - old @now) }
  }

  lead = @class_usage - @par
  @advance(now, has_waiters)
  @class_usage = @par + lead
}

// The same, while the lock is free. Par stops once `waiter` has `max_credit`. Cutting the waiter's
// credit instead would move it back in line, and leave those behind it to pile theirs up.
pub fn Ledger.advance_up_to_limit(edit self, now: Ticks, waiter: Size) {
  require now >= @now
  claim @now == now and @par >= old @par and @has_charged_since(old self)
  claim @class_usage == old @class_usage + (old self).cost_to_holders(now - old @now)
  claim every group: Int { @has_aged_since(old self, group) }
  claim if @meter.is_free() {
    every group: Int { @has_gained_at_most(old self, group, now - old @now) }
  }

  claim @has_gained_no_surplus(old self, waiter)

  limit = @par + max(-@surplus(waiter), 0)
  @advance(now)
  @par = min(@par, limit)
}

// How much par rises in a tick.
fn Ledger.pace(self, has_waiters: Bool) -> Int {
  if has_waiters or @has_writers() or @meter.is_free() { return @active.pace }

  // Par keeps up with readers that keep nobody out. That can be far faster than another group's
  // share grows, so a waiter would be owed many ticks for each one that it waited.
  tick_cost(@meter.class_weight())
}

// Returns a time before which the pace won't change by itself.
fn Ledger.pace_lasts_until(self) -> Int {
  next_reminder = @reminders.peek()?.at else Int.max_value()
  if @now < @writers_idle_at { min(next_reminder, @writers_idle_at) } else { next_reminder }
}

// Returns a time, later than now, up to which a waiting group stays ahead by more than `margin` and
// neither a group nor the writers turn idle, unless a request begins or ends first. It's none if
// that lasts for all time.
pub fn Ledger.stays_ahead_until(self, group: Size, margin: i128 = 0) -> Ticks? {
  require @debt(group) > margin

  // Par never gains on a group that's holding the lock.
  if @meter.is_holding(group) { return Ticks.of(@pace_lasts_until()) }

  pace = @active.pace
  caught_up_at = @now + (@debt(group) - margin + pace - 1) / pace
  Ticks.of(Int(min(caught_up_at, i128(@pace_lasts_until()))))
}

// Returns a time, later than now, before which a waiting holder's usage stays below `usage`, unless
// a hold begins or ends first. It's none if that lasts for all time.
pub fn Ledger.stays_behind_until(self, holder: Size, usage: i128, is_lent: Bool) -> Ticks? {
  require @meter.is_holding(holder)

  cost = if is_lent { @active.pace } else { tick_cost(@meter.class_weight()) }
  passed_at = @now + max((usage - @usage(holder) + cost - 1) / cost, 1)
  Ticks.of(if is_lent { min(passed_at, i128(@pace_lasts_until())) } else { passed_at })
}
