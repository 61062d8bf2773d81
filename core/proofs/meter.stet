// Why a sum over the groups is the same as one over the holders' places.

part of meter

// A group's charge, leaving out its part among the holders if it's at place `end` or later.
spec fn Meter.charge_within(self, group: Int, end: Int) -> Int {
  tab = @tabs.get(group) else return 0
  tab.settled + if tab.holds > 0 and tab.place < end { @edges.ticks_of(tab.place) } else { 0 }
}

spec fn Meter.weight_within(self, group: Int, end: Int) -> Int {
  tab = @tabs.get(group) else return 0
  if tab.holds > 0 and tab.place < end { @edges.weight_of(tab.place) } else { 0 }
}

proof fn Meter.adds_up_within(self, end: Int) {
  require 0 <= end <= @edges.size
  claim range_list(0, @tabs.size).sum(group => @charge_within(group, end))
    == @tabs.sum(tab => tab.settled) + @edges.ticks_before(end)
  claim range_list(0, @tabs.size).sum(group => @weight_within(group, end))
    == @edges.weight_before(end)

  if end > 0 {
    @adds_up_within(end - 1)
    prove every group in 0..@tabs.size {
      @charge_within(group, end)
        == @charge_within(group, end - 1)
          + if group == @holders[end - 1] { @edges.ticks_of(end - 1) } else { 0 }
    }

    prove every group in 0..@tabs.size {
      @weight_within(group, end)
        == @weight_within(group, end - 1)
          + if group == @holders[end - 1] { @edges.weight_of(end - 1) } else { 0 }
    }
  }
}
