// Reads a group's debt or credit, and lowers it.

part of ledger

pub fn Ledger.is_ahead(self, group: Size) -> Bool { @usage(group) > @par }

pub fn Ledger.debt(self, group: Size) -> i128 { @usage(group) - @par }

// Whether any group is ahead, even an idle one.
pub fn Ledger.is_anyone_ahead(edit self) -> Bool {
  claim identical(self, Ledger { ..old self, peak: @peak })

  if @is_ahead(@peak.group) { return true }

  // The peak is too high if its group's debt has been made smaller, as by a higher weight.
  if @peak.usage > @par {
    @peak = Peak {}
    for group in 0..@accounts.size { @raise_peak(group) }
  } else {
    for place in 0..@meter.holders.size { @raise_peak(@meter.holders[place]) }
  }

  @peak.usage > @par
}

inline fn Ledger.raise_peak(edit self, group: Size) {
  usage = @usage(group)
  if usage > @peak.usage { @peak = Peak { group, usage } }
}

// Raises par to a group's usage, if it's ahead, and so ends its cooling-off period.
pub fn Ledger.waive_cooling_off(edit self, group: Size) {
  claim @par == max(old @par, @standing(group).usage) and @differs_in(old self, group: -1)
  claim @has_counts_of(old self)

  @par = max(@par, @usage(group))
}

pub fn Ledger.lower_debt(edit self, group: Size, debt: i128) {
  require debt <= @debt(group)
  claim @standing(group) == Standing { ..(old self).standing(group), usage: @par + debt }
  claim @differs_in(old self, group) and @has_totals_of(old self)

  @accounts[group].usage += debt - @debt(group)
}

// This is negative if the group is ahead.
pub fn Ledger.credit(self, group: Size) -> i128 {
  claim result == @lag(group) - @standing(group).padding

  -@debt(group) - @padding(group)
}

pub fn Ledger.full_credit(self, group: Size) -> i128 {
  claim result == @standing(group).worth(@max_credit) and result >= 0

  @max_credit * i128(tick_cost(@accounts[group].weight))
}

// This is negative if the group has less than its full credit.
fn Ledger.surplus(self, group: Size) -> i128 { @credit(group) - @full_credit(group) }

// Whether any holder has a surplus.
pub fn Ledger.is_surplus_held(edit self) -> Bool {
  claim identical(self, Ledger { ..old self, may_hold_surplus: result })

  @may_hold_surplus = @meter.holders.any(holder => @surplus(holder) > 0)
  @may_hold_surplus
}

// The most credit that a group may have when it comes back after having no request open.
fn Account.allowed_credit(self, now: Ticks, max_credit: Ticks) -> i128 {
  cost = i128(tick_cost(@weight))
  if not @is_active { return max_credit * cost }

  // A group can be owed more than the limit if it was kept waiting. Cutting that at once would rob
  // a brief user at its first pause, so it loses a tick for each tick that it stays away.
  max(max_credit * cost, @credit_on_leaving - (now - @left_at) * cost)
}

pub fn Ledger.cut_credit(edit self, group: Size, cut: i128) {
  spec before = (old self).standing(group)
  claim @standing(group) == Standing { ..before, usage: before.usage + cut }
  claim @differs_in(old self, group) and @has_totals_of(old self)

  @accounts[group].usage += cut
  @pay_off(group, cut)
}

// Raises a group's usage as holding the lock for `ticks` would, but not past an earlier par. So it
// never makes a debt.
pub fn Ledger.spend_credit(edit self, group: Size, ticks: Ticks, up_to: i128) {
  require up_to <= @par
  spec before = (old self).standing(group)
  claim @standing(group) == Standing {
    ..before,
    usage: max(before.usage, min(before.usage + before.worth(ticks), up_to)),
  }

  claim @differs_in(old self, group) and @has_totals_of(old self)

  credit = up_to - @usage(group)
  edit account = @accounts[group]
  if credit > 0 {
    account.usage += min(credit, i128(ticks) * tick_cost(account.weight))
  }
}
