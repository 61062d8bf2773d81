// Knows which groups are active, and whether any writer is. Reminders say when groups turn idle.

part of ledger

// The totals of the active groups. `pace` is `tick_cost(weight)`. If that weight is 0, it's the
// fastest pace, so that a quiet lock forgets every debt.
type Active { groups: Size = 0, weight: Int = 0, pace: Int = full_tick }

fn Active.join(edit self, weight: Weight) {
  @groups += 1
  @weight += weight
  @pace = tick_cost(@weight)
}

fn Active.leave(edit self, weight: Weight) {
  @groups -= 1
  @weight -= weight
  @pace = tick_cost(max(@weight, 1))
}

// A time at which a group may turn idle. A group has at most one, which isn't moved when the group
// comes back, so that brief holds don't touch the heap.
data Reminder { at: Int, group: Size }

fn is_sooner(a: Reminder, b: Reminder) -> Bool { a.at < b.at }

// Deals with the reminders that are due at `now`, which is about to be the ledger's time.
fn Ledger.retire_idle_groups(edit self, now: Ticks) {
  proved require @now <= now
  claim @has_retired_since(old self, now) and @now == old @now
  claim @reminders.peek() is not some(next) or next.at > now

  while @reminders.peek() is some(reminder) and reminder.at <= now { @take_reminder(now) }
}

fn Ledger.take_reminder(edit self, now: Ticks) {
  proved require @now <= now
  claim @has_retired_since(old self, now) and @now == old @now

  Reminder { group, .. } = @reminders.pop(is_sooner) else return
  edit account = @accounts[group]
  prove account.has_reminder
  idle_at = account.left_at + @idle_after
  if account.open_requests > 0 {
    account.has_reminder = false
  } else if idle_at > now {
    @reminders.push(Reminder { at: idle_at, group }, is_sooner)
  } else {
    account.has_reminder = false
    account.is_active = false
    @active.leave(account.weight)
  }
}

pub fn Ledger.has_writers(self) -> Bool { @open_writes > 0 or @now < @writers_idle_at }

// Records that a write has just ended.
pub fn Ledger.note_writer(edit self) {
  claim @differs_in(old self, group: -1) and @has_totals_of(old self)
  claim @writers_idle_at == @now + @idle_after

  @writers_idle_at = @now + @idle_after
}
