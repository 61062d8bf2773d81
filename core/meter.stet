// Knows which groups hold the lock, and charges each held tick to exactly one of them.

import ./edges { Edges }
import ./units { Ticks, Weight }

// A group has several holds if several of its readers overlap. While it has any, it's at `place`
// among the holders, and its part there has to be added to `settled`.
type Tab { settled: Int = 0, holds: Size = 0, place: Size = 0 }

pub type Meter {
  tabs: List<Tab> = [],
  holders: List<Size> = [],
  edges: Edges,
  pub readonly total: Int = 0,
}
  // The holders are the groups that have holds, and each is where its tab and the edges say.
  claim @holders.size == @tabs.count(tab => tab.holds > 0) and @holders.size == @edges.size
  claim every place, group in @holders {
    @tabs.get(group) is some(tab) and tab.holds > 0 and tab.place == place
  }
  claim every group, tab in @tabs { tab.holds == 0 or @holders.get(tab.place) == group }

  // Each held tick is either on one group's tab, or among the holders' parts.
  claim @tabs.sum(tab => tab.settled) + @edges.total_ticks == @total

pub fn Meter.new() -> Meter { Meter { edges: Edges.new() } }

// Opens an account for one more group. Groups are numbered from 0.
pub fn Meter.add_group(edit self) { @tabs.push(Tab {}) }

pub fn Meter.group_count(self) -> Size { @tabs.size }

pub fn Meter.is_free(self) -> Bool { @holders.is_empty() }

pub fn Meter.is_holding(self, group: Size) -> Bool { @tabs[group].holds > 0 }

// The total weight of the groups that hold the lock.
pub fn Meter.class_weight(self) -> Int { @edges.total_weight }

pub fn Meter.charged(self, group: Size) -> Int {
  claim result == @charge_of(group)

  tab = @tabs[group]
  tab.settled + if tab.holds > 0 { @edges.part(tab.place).ticks } else { 0 }
}

// What a group has been charged.
pub spec fn Meter.charge_of(self, group: Int) -> Int { @charge_within(group, @edges.size) }

// The same, but leaving out the parts of the holders from place `end` on.
spec fn Meter.charge_within(self, group: Int, end: Int) -> Int {
  tab = @tabs.get(group) else return 0
  tab.settled + if tab.holds > 0 and tab.place < end { @edges.ticks_of(tab.place) } else { 0 }
}

pub spec fn Meter.holds_of(self, group: Int) -> Int { @tabs.get(group)?.holds else 0 }

// Whether nobody has been charged since `earlier`, and nobody has been let off.
pub spec fn Meter.has_charges_of(self, earlier: Meter) -> Bool {
  @total == earlier.total
    and @tabs.size == earlier.tabs.size
    and every group in 0..@tabs.size { @charge_of(group) == earlier.charge_of(group) }
}

// The groups' charges add up to the time for which the lock was held.
pub proof fn Meter.charges_add_up(self) {
  claim range_list(0, @group_count()).sum(group => @charge_of(group)) == @total

  @charges_add_up_within(@edges.size)
}

proof fn Meter.charges_add_up_within(self, end: Int) {
  require 0 <= end <= @edges.size
  claim range_list(0, @tabs.size).sum(group => @charge_within(group, end))
    == @tabs.sum(tab => tab.settled) + @edges.ticks_before(end)

  if end > 0 {
    @charges_add_up_within(end - 1)
    prove every group in 0..@tabs.size {
      @charge_within(group, end)
        == @charge_within(group, end - 1)
          + if group == @holders[end - 1] { @edges.ticks_of(end - 1) } else { 0 }
    }
  }
}

// Returns whether this is the group's only hold.
pub fn Meter.start_hold(edit self, group: Size, weight: Weight) -> Bool {
  claim result == ((old self).holds_of(group) == 0) and @has_charges_of(old self)
  claim every other in 0..@group_count() {
    @holds_of(other) == (old self).holds_of(other) + if other == group { 1 } else { 0 }
  }

  edit tab = @tabs[group]
  tab.holds += 1
  if tab.holds > 1 { return false }

  tab.place = @holders.size
  @holders.push(group)
  @edges.push(weight)
  true
}

// Returns whether that was the group's last hold.
pub fn Meter.end_hold(edit self, group: Size) -> Bool {
  require @is_holding(group)
  claim result == (@holds_of(group) == 0) and @has_charges_of(old self)
  claim every other in 0..@group_count() {
    @holds_of(other) == (old self).holds_of(other) - if other == group { 1 } else { 0 }
  }

  edit tab = @tabs[group]
  tab.holds -= 1
  if tab.holds > 0 { return false }

  place = tab.place
  tab.settled += @edges.swap_remove(place)
  @tabs[@holders[@holders.size - 1]].place = place
  _ = @holders.swap_remove(place)
  true
}

// Charges the time from `from` to `to` to the groups that hold the lock, split by their weights.
// Each pays its exact part, rounded up or down to a whole tick.
pub fn Meter.charge(edit self, from: Ticks, to: Ticks) {
  require from <= to
  claim @total == old @total + if @is_free() { 0 } else { to - from }

  // Only holders pay, and no charge goes down.
  claim every group in 0..@group_count() {
    before = (old self).charge_of(group)
    if @holds_of(group) > 0 { @charge_of(group) >= before } else { @charge_of(group) == before }
  }

  claim @group_count() == (old self).group_count() and @class_weight() == (old self).class_weight()
  claim every group in 0..@group_count() { @holds_of(group) == (old self).holds_of(group) }

  ticks = to - from
  match @holders {
    [] => return
    [only] => @tabs[only].settled += ticks
    else => {
      // Without this, a run of one-tick charges would all go to the last holder.
      offset = from % @edges.total_weight
      if not @edges.try_split(ticks, offset) { split(edit @tabs, @holders, @edges, ticks, offset) }
    }
  }

  @total += ticks
}

// Gives the same parts as `Edges.try_split`, for numbers of any size. Each holder carries its
// fraction of a tick over to the next, so the parts add up exactly.
fn split(edit tabs: [Tab], holders: [Size], edges: Edges, ticks: Ticks, offset: Int) {
  proved require holders.size == edges.size > 0 and 0 <= offset < edges.total_weight
  claim tabs.sum(tab => tab.settled) == (old tabs).sum(tab => tab.settled) + ticks
  claim every group, tab in old tabs {
    tabs[group].holds == tab.holds
      and tabs[group].place == tab.place
      and if holders.has(group) {
        tabs[group].settled >= tab.settled
      } else {
        tabs[group].settled == tab.settled
      }
  }

  // Whole rounds are taken out first, since `ticks * weight` could overflow.
  whole = edges.total_weight
  rounds = ticks / whole
  rest = ticks % whole
  var carry = offset
  for place, group in holders {
    invariant 0 <= carry < whole
    invariant (tabs.sum(tab => tab.settled) - (old tabs).sum(tab => tab.settled)) * whole + carry
      == ticks * edges.weight_before(place) + offset

    weight = Weight(edges.part(place).weight)
    due = rest * weight + carry
    tabs[group].settled += rounds * weight + due / whole
    carry = due % whole
  }
}
