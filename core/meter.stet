// Knows which groups hold the lock, and charges each held tick to exactly one of them.

part proofs/meter

import ./edges { Edges }
import ./units { Ticks, Weight }

// This is 2^64 over the golden ratio, whose multiples spread evenly as they wrap around a u64.
const phase_step: u64 = 0x9e37_79b9_7f4a_7c15

// A group has several holds if several of its readers overlap. While it has any, it's at `place`
// among the holders, and its part there has to be added to `settled`.
type Tab { settled: Int = 0, holds: Size = 0, place: Size = 0 }

pub type Meter {
  tabs: List<Tab> = [],
  pub readonly holders: List<Size> = [],
  edges: Edges,
  pub readonly total: Int = 0,

  // The fraction of a tick, in parts of 2^64, at which the latest split was rounded.
  phase: u64 = 0,
}
  // The holders are the groups that have holds, and each is where its tab and the edges say.
  claim @holders.size == @tabs.count(tab => tab.holds > 0) and @holders.size == @edges.size
  claim every place, group in @holders {
    @tabs.get(group) is some(tab) and tab.holds > 0 and tab.place == place
  }
  claim every group, tab in @tabs { tab.holds == 0 or @holders.get(tab.place) == group }

  // Each held tick is either on one group's tab, or among the holders' parts.
  claim @tabs.sum(tab => tab.settled) + @edges.total_ticks == @total

pub fn Meter.new() -> Meter {
  claim result.group_count() == 0 and result.total == 0

  Meter { edges: Edges.new() }
}

// Opens an account for one more group. Groups are numbered from 0.
pub fn Meter.add_group(edit self) {
  claim @group_count() == (old self).group_count() + 1
  claim @has_charges_of(old self) and @has_holds_of(old self, but: -1)
  claim @holds_of(@group_count() - 1) == 0 and @weight_of(@group_count() - 1) == 0

  @tabs.push(Tab {})
}

pub fn Meter.group_count(self) -> Size { @tabs.size }

pub fn Meter.is_free(self) -> Bool { @holders.is_empty() }

pub fn Meter.is_holding(self, group: Size) -> Bool {
  claim result == (@holds_of(group) > 0)

  @tabs[group].holds > 0
}

pub fn Meter.hold_count(self, group: Size) -> Size { @tabs[group].holds }

// The total weight of the groups that hold the lock.
pub fn Meter.class_weight(self) -> Int { @edges.total_weight }

pub fn Meter.charged(self, group: Size) -> Int {
  claim result == @charge_of(group)

  tab = @tabs[group]
  tab.settled + if tab.holds > 0 { @edges.part(tab.place).ticks } else { 0 }
}

// Returns whether this is the group's only hold.
pub fn Meter.start_hold(edit self, group: Size, weight: Weight) -> Bool {
  claim @holds_of(group) == (old self).holds_of(group) + 1 and result == (@holds_of(group) == 1)
  claim @weight_of(group) == if result { weight } else { (old self).weight_of(group) }
  claim @has_charges_of(old self) and @has_holds_of(old self, but: group)
  claim @group_count() == (old self).group_count()

  edit tab = @tabs[group]
  tab.holds += 1
  if tab.holds > 1 { return false }

  tab.place = @holders.size
  @holders.push(group)
  @edges.push(weight)
  true
}

// Returns whether that was the group's last hold.
pub fn Meter.end_hold(edit self, group: Size) -> Bool {
  require @is_holding(group)
  claim @holds_of(group) == (old self).holds_of(group) - 1 and result == (@holds_of(group) == 0)
  claim @weight_of(group) == if result { 0 } else { (old self).weight_of(group) }
  claim @has_charges_of(old self) and @has_holds_of(old self, but: group)
  claim @group_count() == (old self).group_count()

  edit tab = @tabs[group]
  tab.holds -= 1
  if tab.holds > 0 { return false }

  place = tab.place
  tab.settled += @edges.swap_remove(place)
  @tabs[@holders[@holders.size - 1]].place = place
  _ = @holders.swap_remove(place)
  true
}

// Changes the weight by which a group shares in later charges, if it holds the lock.
pub fn Meter.set_weight(edit self, group: Size, weight: Weight) {
  claim @holds_of(group) == (old self).holds_of(group)
  claim @weight_of(group) == if @holds_of(group) > 0 { weight } else { 0 }
  claim @has_charges_of(old self) and @has_holds_of(old self, but: group)
  claim @group_count() == (old self).group_count() and @is_free() == (old self).is_free()

  holds = @tabs[group].holds
  if holds == 0 { return }

  // It leaves the holders, which settles its part so far, and joins them again.
  @tabs[group].holds = 1
  _ = @end_hold(group)
  _ = @start_hold(group, weight)
  @tabs[group].holds = holds
}

// Charges some ticks to the groups that hold the lock, split by their weights. Each pays its exact
// part, rounded up or down to a whole tick.
pub fn Meter.charge(edit self, ticks: Ticks) {
  claim @total == old @total + if @is_free() { 0 } else { ticks }

  // Only holders pay, and no charge goes down.
  claim every group: Int {
    before = (old self).charge_of(group)
    if @holds_of(group) > 0 { @charge_of(group) >= before } else { @charge_of(group) == before }
  }

  claim @group_count() == (old self).group_count() and @class_weight() == (old self).class_weight()
  claim @has_holds_of(old self, but: -1) and @is_free() == (old self).is_free()

  match @holders {
    [] => return
    [only] => @tabs[only].settled += ticks
    else => {
      // Each split is rounded at a new place, so that the errors cancel out. That mustn't depend on
      // the time or the weights, or some rhythm of calls would keep favoring one holder.
      @phase = @phase +% phase_step
      offset = Int((i128(@phase) * @edges.total_weight) >> 64)
      if not @edges.try_split(ticks, offset) { split(edit @tabs, @holders, @edges, ticks, offset) }
    }
  }

  @total += ticks
}

// Gives the same parts as `Edges.try_split`, for numbers of any size. Each holder carries its
// fraction of a tick over to the next, so the parts add up exactly.
fn split(edit tabs: [Tab], holders: [Size], edges: Edges, ticks: Ticks, offset: Int) {
  proved require holders.size == edges.size > 0 and 0 <= offset < edges.total_weight
  claim tabs.sum(tab => tab.settled) == (old tabs).sum(tab => tab.settled) + ticks
  claim every group, tab in old tabs {
    tabs[group].holds == tab.holds
      and tabs[group].place == tab.place
      and if holders.has(group) {
        tabs[group].settled >= tab.settled
      } else {
        tabs[group].settled == tab.settled
      }
  }

  // Whole rounds are taken out first, since `ticks * weight` could overflow.
  whole = edges.total_weight
  rounds = ticks / whole
  rest = ticks % whole
  var carry = offset
  for place, group in holders {
    invariant 0 <= carry < whole
    invariant (tabs.sum(tab => tab.settled) - (old tabs).sum(tab => tab.settled)) * whole + carry
      == ticks * edges.weight_before(place) + offset

    weight = Weight(edges.part(place).weight)
    due = rest * weight + carry
    tabs[group].settled += rounds * weight + due / whole
    carry = due % whole
  }
}

// What a group has been charged.
pub spec fn Meter.charge_of(self, group: Int) -> Int {
  opaque
  @charge_within(group, @edges.size)
}

pub spec fn Meter.holds_of(self, group: Int) -> Int {
  opaque

  claim result >= 0

  @tabs.get(group)?.holds else 0
}

// The weight by which a group shares in a charge, which is 0 unless it holds the lock.
pub spec fn Meter.weight_of(self, group: Int) -> Int {
  opaque
  @weight_within(group, @edges.size)
}

// Whether nobody has been charged since `earlier`, and nobody has been let off.
pub spec fn Meter.has_charges_of(self, earlier: Meter) -> Bool {
  @total == earlier.total and every group: Int { @charge_of(group) == earlier.charge_of(group) }
}

// Whether the same groups hold the lock as in `earlier`, leaving one aside.
pub spec fn Meter.has_holds_of(self, earlier: Meter, but: Int) -> Bool {
  every group: Int { group == but or @holds_of(group) == earlier.holds_of(group) }
    and every group: Int {
      group == but or @weight_of(group) == earlier.weight_of(group)
    }
}

// The groups' charges add up to the time for which the lock was held, and the holders' weights to
// the class's.
pub proof fn Meter.adds_up(self) {
  claim range_list(0, @group_count()).sum(group => @charge_of(group)) == @total
  claim range_list(0, @group_count()).sum(group => @weight_of(group)) == @class_weight()

  @adds_up_within(@edges.size)
}

pub proof fn Meter.is_free_without_holds(self) {
  claim if @is_free() {
    every group: Int { @holds_of(group) == 0 }
  }

  claim @is_free() or (0 <= @some_holder() < @group_count() and @holds_of(@some_holder()) > 0)
}

pub proof fn Meter.lists_holders(self) {
  claim every group: Int { @holds_of(group) == 0 or @holders.has(group) }
}

pub spec fn Meter.some_holder(self) -> Int { @holders.first() else 0 }
