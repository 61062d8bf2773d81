// The terms of the ledger's claims, and what follows from those claims.

part of ledger

// All that the ledger knows of a group.
pub spec data Standing {
  weight: Int = 1,
  usage: Int = 0,
  padding: Int = 0,
  holds: Int = 0,
  open_requests: Int = 0,
  is_active: Bool = false,
  left_at: Int = 0,
  credit_on_leaving: Int = 0,
}

pub spec fn Ledger.standing(self, group: Int) -> Standing {
  opaque

  claim result.weight >= 1 and result.padding >= 0

  account = @accounts.get(group) else return Standing {}
  holds = @meter.holds_of(group)
  Standing {
    weight: account.weight,
    usage: account.usage + if holds > 0 { @class_usage } else { 0 },
    padding: @paddings.get(group) else 0,
    holds,
    open_requests: account.open_requests,
    is_active: account.is_active,
    left_at: account.left_at,
    credit_on_leaving: account.credit_on_leaving,
  }
}

pub spec fn Ledger.lag(self, group: Int) -> Int { @par - @standing(group).usage }

// What holding the lock alone for some ticks adds to the group's usage.
pub spec fn Standing.worth(self, ticks: Int) -> Int { ticks * (full_tick / max(@weight, 1)) }

// The least credit that a cut may leave.
pub spec fn Standing.least_after_cut(self, max_credit: Int) -> Int {
  if @holds > 0 { @worth(max_credit) } else { 0 }
}

// The credit that a group left with, less a tick for each tick of its break.
pub spec fn Standing.kept_at(self, now: Int) -> Int { @credit_on_leaving - @worth(now - @left_at) }

// Whether `usage` at `weight` is no more ticks of holding than `earlier` is at the weight `was`, if
// it's rounded up to a unit of usage.
pub spec fn is_worth_no_more(usage: Int, weight: Int, earlier: Int, was: Int) -> Bool {
  opaque
  (usage - 1) * (full_tick / max(was, 1)) < earlier * (full_tick / max(weight, 1))
}

// The same, for just as many ticks.
pub spec fn is_worth_as_much(usage: Int, weight: Int, earlier: Int, was: Int) -> Bool {
  is_worth_no_more(usage, weight, earlier, was)
    and not is_worth_no_more(usage + 1, weight, earlier, was)
}

// Whether a group that was ahead of `par` is so by as many ticks, and any other has the same usage.
pub spec fn Standing.keeps_lead_or_place(self, before: Standing, par: Int) -> Bool {
  if before.usage <= par { return @usage == before.usage }
  @usage > par and is_worth_as_much(@usage - par, @weight, before.usage - par, before.weight)
}

// What some ticks add to the usage of each group that holds the lock, unless it's on loan.
pub spec fn Ledger.cost_to_holders(self, ticks: Int) -> Int {
  if @meter.is_free() { 0 } else { ticks * (full_tick / @meter.class_weight()) }
}

// The most credit that a group may have if it comes back now. That's `max_credit` after a break of
// `idle_after`. Before then it may keep what it left with, less a tick for each tick of the break.
pub spec fn Ledger.credit_limit(self, standing: Standing) -> Int {
  away = @now - standing.left_at
  kept = if away < @idle_after { standing.kept_at(@now) } else { 0 }
  max(standing.worth(@max_credit), kept)
}

// Whether all that has happened since `earlier` is that some credit was cut, which has made no
// debt, and has left a holder at least `max_credit`.
pub spec fn Ledger.has_only_lost_credit_since(self, earlier: Ledger) -> Bool {
  @has_totals_of(earlier)
    and @now == earlier.now
    and @class_usage == earlier.class_usage
    and @has_options_of(earlier)
    and every group: Int {
      (standing, before) = (@standing(group), earlier.standing(group))
      standing == Standing { ..before, usage: standing.usage }
        and (standing.usage == before.usage
          or before.usage
            < standing.usage
            <= @par - before.padding - before.least_after_cut(@max_credit))
    }
}

// Whether par has risen since `earlier` by no more than some ticks are worth to a group, if that
// has a request open.
pub spec fn Ledger.has_gained_at_most(self, earlier: Ledger, group: Int, ticks: Int) -> Bool {
  before = earlier.standing(group)
  before.open_requests == 0 or @par - earlier.par <= before.worth(ticks)
}

// Whether a group has no surplus, or else no more lag than in `earlier`.
pub spec fn Ledger.has_gained_no_surplus(self, earlier: Ledger, group: Int) -> Bool {
  standing = @standing(group)
  @lag(group) <= max(earlier.lag(group), standing.padding + standing.worth(@max_credit))
}

// Whether there are as many groups as in `earlier`, and as many active ones.
pub spec fn Ledger.has_counts_of(self, earlier: Ledger) -> Bool {
  @group_count() == earlier.group_count() and @active_groups() == earlier.active_groups()
}

// The same, and with the same par, holds and charges too.
pub spec fn Ledger.has_totals_of(self, earlier: Ledger) -> Bool {
  @has_counts_of(earlier) and @par == earlier.par and identical(@meter, earlier.meter)
}

pub spec fn Ledger.has_options_of(self, earlier: Ledger) -> Bool {
  @max_credit == earlier.max_credit and @idle_after == earlier.idle_after
}

// Whether no time has passed since `earlier`, and no other group's standing has changed.
pub spec fn Ledger.differs_in(self, earlier: Ledger, group: Int) -> Bool {
  @now == earlier.now
    and @class_usage == earlier.class_usage
    and @has_options_of(earlier)
    and @meter.has_charges_of(earlier.meter)
    and every other: Int {
      other == group or @standing(other) == earlier.standing(other)
    }
}

// Whether the time since `earlier` has been charged once if the lock was held, and only to holders.
pub spec fn Ledger.has_charged_since(self, earlier: Ledger) -> Bool {
  @has_options_of(earlier)
    and @group_count() == earlier.group_count()
    and @meter.total
      == earlier.meter.total + if earlier.meter.is_free() { 0 } else { @now - earlier.now }
    and every group: Int {
      if earlier.standing(group).holds > 0 {
        @meter.charge_of(group) >= earlier.meter.charge_of(group)
      } else {
        @meter.charge_of(group) == earlier.meter.charge_of(group)
      }
    }
}

// Whether only time has changed a group's standing since `earlier`. A holder's usage has risen with
// the class's, and a group has turned idle just if it has been away for `idle_after`.
pub spec fn Ledger.has_aged_since(self, earlier: Ledger, group: Int) -> Bool {
  before = earlier.standing(group)
  @standing(group) == Standing {
    ..before,
    usage: before.usage + if before.holds > 0 { @class_usage - earlier.class_usage } else { 0 },
    is_active: before.is_active
      and (before.open_requests > 0 or @now < before.left_at + @idle_after),
  }
}

pub spec fn Ledger.has_changed_holds(self, earlier: Ledger, group: Int, change: Int) -> Bool {
  before = earlier.standing(group)
  @standing(group) == Standing { ..before, holds: before.holds + change }
    and @differs_in(earlier, group)
    and @par == earlier.par
    and @has_counts_of(earlier)
}

// Whether accounts have only turned idle since `earlier`, each of which was due to by `now`.
spec fn Ledger.has_retired_since(self, earlier: Ledger, now: Int) -> Bool {
  identical(@meter, earlier.meter)
    and identical(@paddings, earlier.paddings)
    and @class_usage == earlier.class_usage
    and @has_options_of(earlier)
    and @accounts.size == earlier.accounts.size
    and every group, before in earlier.accounts {
      after = @accounts[group]
      after.weight == before.weight
        and after.usage == before.usage
        and after.open_requests == before.open_requests
        and after.left_at == before.left_at
        and after.credit_on_leaving == before.credit_on_leaving
        and (after.is_active == before.is_active
          or (before.is_active and now >= before.left_at + @idle_after))
    }
}

// A group that has been away for `idle_after` is marked idle.
pub proof fn Ledger.turns_idle_in_time(self, group: Int) {
  standing = @standing(group)
  claim if standing.open_requests == 0 and @now >= standing.left_at + @idle_after {
    not standing.is_active
  }

  claim if standing.open_requests > 0 { standing.is_active }
}

pub proof fn Ledger.is_free_without_holds(self) {
  claim if @meter.is_free() {
    every group: Int { @standing(group).holds == 0 }
  }

  claim @meter.is_free()
    or (0 <= @meter.some_holder() < @group_count() and @standing(@meter.some_holder()).holds > 0)

  @meter.is_free_without_holds()
}
