// Why a Ranking's first entry is its least.

part of line

spec fn Ranking.position(self, group: Int) -> Size? { try @positions.get(group) }

spec fn Ranking.entry(self, group: Int) -> Entry? {
  opaque
  @heap.get(try @position(group))
}

spec fn Ranking.is_valid(self) -> Bool { @is_linked(hole: -1, moving: -1) and @is_ordered(but: 0) }

// Whether the heap and the positions agree, apart from a hole and the group that's to fill one.
spec fn Ranking.is_linked(self, hole: Int, moving: Int) -> Bool {
  every at, entry in @heap {
    at == hole or (entry.group != moving and @position(entry.group) == at)
  }
    and every group in 0..@positions.size {
      if group != moving and @position(group) is some(at) {
        at != hole and at < @heap.size and @heap[at].group == group
      }
    }
}

spec fn Ranking.is_ordered(self, but: Int) -> Bool {
  every at in 1..@heap.size { at == but or not goes_before(@heap[at], @heap[(at - 1) / 2]) }
}

spec fn Ranking.keeps_others(self, earlier: Ranking, moving: Int) -> Bool {
  every group: Int { group == moving or @entry(group) == earlier.entry(group) }
}

proof fn Ranking.root_is_least(self) {
  require @is_valid()
  claim every group: Int {
    if @entry(group) is some(entry) {
      entry.group == group and @heap.first() is some(root) and not goes_before(entry, root)
    }
  }

  claim if @heap.first() is some(root) { @entry(root.group) == root }

  prove every at in 0..@heap.size { not goes_before(@heap[at], @heap[0]) }
}
