// Gives a group a new weight, and keeps the padding that a higher one leaves.

part of ledger

// Gives a group a new weight. If it's ahead, it stays so by the same ticks of holding. Otherwise it
// keeps its usage, and so its place in line.
pub fn Ledger.set_weight(edit self, group: Size, weight: Weight) {
  spec before = (old self).standing(group)
  claim @standing(group) == Standing {
    ..before,
    weight,
    usage: @standing(group).usage,
    padding: @standing(group).padding,
    credit_on_leaving: @standing(group).credit_on_leaving,
  }

  claim @standing(group).keeps_lead_or_place(before, @par)
  claim @differs_in(old self, group) and @par == old @par and @has_counts_of(old self)
  claim @meter.is_free() == (old @meter).is_free()
  claim @standing(group).padding == before.padding
    or (before.open_requests > 0 and @standing(group).padding <= @lag(group))

  // Its credit is worth at most `max_credit`, or else no more than it was.
  claim if before.open_requests > 0 and @lag(group) >= 0 {
    (credit, earlier) = (@lag(group) - @standing(group).padding, @lag(group) - before.padding)
    credit <= @standing(group).worth(@max_credit)
      or is_worth_no_more(credit, weight, earlier, before.weight)
  }

  // If it's away, what it still has of the credit that it left with is worth no more than it was.
  claim if before.open_requests == 0 {
    (kept, earlier) = (@standing(group).kept_at(@now), before.kept_at(@now))
    kept <= 0 or is_worth_no_more(kept, weight, earlier, before.weight)
  }

  _ = @empty_costs.swap_remove(group)
  (debt, padding) = (@debt(group), @padding(group))
  edit account = @accounts[group]
  if debt > 0 {
    account.usage += rescale(debt, from: account.weight, to: weight) - debt
  } else if account.open_requests > 0 {
    credit = -debt - padding
    kept = carry_credit(credit, from: account.weight, to: weight)
    allowed = max(kept, @max_credit * i128(tick_cost(weight)))
    if credit > allowed { @paddings[group] = -debt - allowed }
  }

  if account.open_requests == 0 { account.restate_break(weight, @now) }
  if account.is_active {
    @active.leave(account.weight)
    @active.join(weight)
  }

  account.weight = weight
  @meter.set_weight(group, weight)
  @raise_peak(group)
}

// Restates what a group left with, so that only the rest of its break counts at a new weight.
fn Account.restate_break(edit self, weight: Weight, now: Ticks) {
  away = i128(now - @left_at)
  kept = @credit_on_leaving - away * tick_cost(@weight)
  @credit_on_leaving = carry_credit(kept, from: @weight, to: weight) + away * tick_cost(weight)
}

// The usage that stands for as many ticks of holding at another weight. It's rounded up, so that no
// debt vanishes.
pub fn rescale(usage: i128, from: Weight, to: Weight) -> i128 {
  claim is_worth_as_much(result, to, usage, from) and (result > 0 or usage <= 0)

  usage.mul_div(tick_cost(to), tick_cost(from), :ceiling) else panic("no debt outlasts all time")
}

// The same credit, unless a higher weight would make that worth more ticks.
fn carry_credit(credit: i128, from: Weight, to: Weight) -> i128 {
  claim if credit >= 0 {
    0 <= result <= credit and is_worth_no_more(result, to, credit, from)
  }

  if credit > 0 and to > from { rescale(credit, from, to) } else { credit }
}

fn Ledger.padding(self, group: Size) -> i128 { @paddings.get(group) else 0 }

pub fn Ledger.has_any_padding(self) -> Bool {
  claim result or every group: Int { @standing(group).padding == 0 }

  not @paddings.is_empty()
}

pub fn Ledger.has_padding(self, group: Size) -> Bool {
  claim result == (@standing(group).padding > 0)

  @paddings.has(group)
}

pub fn Ledger.holders_with_padding(self) -> List<Size> {
  claim every group: Size {
    @standing(group).holds == 0 or @standing(group).padding == 0 or result.has(group)
  }

  // Every call asks this while some waiter has padding, so it searches whichever are fewer.
  proof @meter.lists_holders()
  if @paddings.size < @meter.holders.size {
    @paddings.keys().filter(group => @meter.is_holding(group))
  } else {
    @meter.holders.filter(group => @has_padding(group))
  }
}

// Moves a group back in line by its padding, so that its lag is all credit.
pub fn Ledger.drop_padding(edit self, group: Size) {
  spec before = (old self).standing(group)
  claim @standing(group) == Standing { ..before, usage: before.usage + before.padding, padding: 0 }
  claim @differs_in(old self, group) and @has_totals_of(old self)

  @accounts[group].usage += @paddings.swap_remove(group) else 0
}
