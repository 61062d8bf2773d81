// Knows which groups hold the lock, and charges each held tick to exactly one of them.

import ./units { Ticks, Weight }

// A group that holds the lock. It has several holds if several of its readers overlap.
pub data Holder { group: Size, weight: Weight, holds: Size }

pub type Meter {
  pub readonly holders: List<Holder> = [],
  pub readonly charges: List<Int> = [],
  pub readonly total: Int = 0,
}
  // The groups' charges add up to the time for which the lock was held.
  claim @charges.sum() == @total

pub fn Meter.new() -> Meter { Meter {} }

// Opens an account for one more group. Groups are numbered from 0.
pub fn Meter.add_group(edit self) { @charges.push(0) }

pub fn Meter.is_holding(self, group: Size) -> Bool { @holders.any(holder => holder.group == group) }

// The total weight of the groups that hold the lock.
pub fn Meter.class_weight(self) -> Int { @holders.sum(holder => holder.weight) }

pub fn Meter.start_hold(edit self, group: Size, weight: Weight) {
  if edit @holders.first_where(holder => holder.group == group) is some(holder) {
    holder.holds += 1
  } else {
    @holders.push(Holder { group, weight, holds: 1 })
  }
}

pub fn Meter.end_hold(edit self, group: Size) {
  at = @holders.find_where(holder => holder.group == group) else panic("the group has no hold")
  @holders[at].holds -= 1
  if @holders[at].holds == 0 { _ = @holders.swap_remove(at) }
}

// Charges the time from `from` to `to` to the groups that hold the lock, split by their weights.
// Each pays its exact part, rounded up or down to a whole tick.
pub fn Meter.charge(edit self, from: Ticks, to: Ticks) {
  require from <= to
  claim @total == old @total + if @holders.is_empty() { 0 } else { to - from }
  claim every group, charge in old @charges {
    if @is_holding(group) { @charges[group] >= charge } else { @charges[group] == charge }
  }

  ticks = to - from
  match @holders {
    [] => return
    [only] => @charges[only.group] += ticks
    else => split(edit @charges, @holders, @class_weight(), ticks, offset: from)
  }

  @total += ticks
}

// Each holder carries its fraction of a tick over to the next, so the parts add up exactly. The
// first carry comes from `offset`, or else a run of one-tick charges would all go to the last one.
fn split(edit charges: [Int], holders: [Holder], whole: Int, ticks: Ticks, offset: Ticks) {
  proved require whole == holders.sum(holder => holder.weight) and whole > 0
  claim charges.sum() == (old charges).sum() + ticks

  // Whole rounds are taken out first, since `ticks * weight` could overflow.
  rounds = ticks / whole
  rest = ticks % whole
  var carry = offset % whole
  for at, holder in holders {
    invariant 0 <= carry < whole
    invariant (charges.sum() - (old charges).sum()) * whole + carry
      == ticks * holders[..at].sum(done => done.weight) + offset % whole

    due = rest * holder.weight + carry
    charges[holder.group] += rounds * holder.weight + due / whole
    carry = due % whole
  }
}
