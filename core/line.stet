// The groups that are waiting for the lock, with the one that is furthest behind in front.
//
// A group can be waiting while it also holds the lock. Such groups' usage keeps rising, but all at
// one rate, so they have a heap of their own, and the passing of time moves nobody in either heap.

part proofs/line

// A group's claim to the lock. The lowest usage goes first, and then the earliest arrival.
pub data Entry { group: Size, usage: i128, arrival: Int }

// In `holding`, the usage is counted from the class's (see ledger.stet).
pub type Line { resting: Ranking = Ranking {}, holding: Ranking = Ranking {} }
  claim @resting.is_valid() and @holding.is_valid()
  claim every group: Int {
    @resting.entry(group) is none or @holding.entry(group) is none
  }

// A binary heap that knows where each group is, since a group can move or leave while it's in the
// middle of the line. `positions` reaches only as far as the groups that have been in it.
type Ranking { heap: List<Entry> = [], positions: List<Size?> = [] }

// A group's entry, with its usage counted from the class's if `is_holding`.
pub spec data Place { usage: Int, arrival: Int, is_holding: Bool }

pub spec fn Place.usage_at(self, class_usage: Int) -> Int {
  @usage + if @is_holding { class_usage } else { 0 }
}

// Returns none if a group isn't in line.
pub spec fn Line.place(self, group: Int) -> Place? {
  opaque
  entry = @holding.entry(group) else (try @resting.entry(group))
  Place {
    usage: entry.usage,
    arrival: entry.arrival,
    is_holding: @holding.entry(group) is not none,
  }
}

pub fn Line.new() -> Line {
  claim result.size() == 0 and every group: Int { result.place(group) is none }

  Line {}
}

pub fn Line.size(self) -> Size { @resting.heap.size + @holding.heap.size }

pub inline fn Line.first(self, class_usage: i128) -> Entry? {
  claim if result is some(first) {
    @place(first.group) is some(place)
      and first.usage == place.usage_at(class_usage)
      and first.arrival == place.arrival
  }

  claim every group: Int {
    if @place(group) is some(place) {
      result is some(first)
        and (first.usage < place.usage_at(class_usage)
          or (first.usage == place.usage_at(class_usage) and first.arrival <= place.arrival))
    }
  }

  proof @resting.root_is_least()
  proof @holding.root_is_least()
  other = @resting.heap.first()
  stored = @holding.heap.first() else return other
  holder = Entry { ..stored, usage: stored.usage + class_usage }
  if other is some(entry) and goes_before(entry, holder) { entry } else { holder }
}

// How many of the groups don't hold the lock.
pub fn Line.resting_size(self) -> Size { @resting.heap.size }

// Those groups, in no order.
pub fn Line.resting_entries(self) -> [Entry] {
  claim every entry in result { @place(entry.group) is some(place) and not place.is_holding }

  @resting.heap
}

// The first of the groups that don't hold the lock.
pub fn Line.first_resting(self) -> Entry? { @resting.heap.first() }

// Adds a group to the line, or moves it if it's there already. If it holds the lock, its usage goes
// on rising with `class_usage`.
pub fn Line.put(edit self, entry: Entry, is_holding: Bool, class_usage: i128) {
  claim @place(entry.group) is some(place)
    and place.usage_at(class_usage) == entry.usage
    and place.arrival == entry.arrival
    and place.is_holding == is_holding
  claim every other: Int {
    other == entry.group or @place(other) == (old self).place(other)
  }

  claim @size() == (old self).size() + Int((old self).place(entry.group) is none)

  if is_holding {
    @resting.remove(entry.group)
    @holding.put(Entry { ..entry, usage: entry.usage - class_usage })
  } else {
    @holding.remove(entry.group)
    @resting.put(entry)
  }
}

// Takes a group out of the line, if it's there.
pub fn Line.remove(edit self, group: Size) {
  claim @place(group) is none
  claim every other: Int { other == group or @place(other) == (old self).place(other) }
  claim @size() == (old self).size() - Int((old self).place(group) is not none)

  @resting.remove(group)
  @holding.remove(group)
}

fn Ranking.put(edit self, entry: Entry) {
  proved require @is_valid()
  claim @is_valid() and @entry(entry.group) == entry and @keeps_others(old self, entry.group)
  claim @heap.size == old @heap.size + Int((old self).entry(entry.group) is none)

  if entry.group >= @positions.size { @positions.grow_to(entry.group + 1, none) }
  if @positions[entry.group] is some(position) {
    @rise(entry, @sink_hole(position, proof_only(entry.group)))
  } else {
    @heap.push(entry)
    @rise(entry, @heap.size - 1)
  }
}

inline fn Ranking.remove(edit self, group: Size) {
  proved require @is_valid()
  claim @is_valid() and @entry(group) is none and @keeps_others(old self, group)
  claim @heap.size == old @heap.size - Int((old self).entry(group) is not none)

  if group < @positions.size and @positions[group] is some(position) { @remove_at(position) }
}

fn Ranking.remove_at(edit self, position: Size) {
  proved require @is_valid() and position < @heap.size
  claim @is_valid() and @heap.size == old @heap.size - 1
  claim @entry((old @heap)[position].group) is none
  claim @keeps_others(old self, (old @heap)[position].group)

  @positions[@heap[position].group] = none
  last = @heap.pop() else panic("a group that has a position is in the heap")
  if position < @heap.size { @rise(last, @sink_hole(position, proof_only(last.group))) }
}

// Moves an empty place down to a leaf, and returns that. Whatever fills it mostly belongs near the
// bottom, so this needs fewer guesses from the processor than stopping on the way would.
inline fn Ranking.sink_hole(edit self, start: Size, moving: ProofOnly<Size>) -> Size {
  proved require start < @heap.size and @is_linked(start, moving) and @is_ordered(but: 0)
  claim @heap.size == old @heap.size and result < @heap.size <= 2 * result + 1
  claim @is_linked(result, moving) and @is_ordered(but: 0) and @keeps_others(old self, moving)

  var hole = start
  while 2 * hole + 2 < @heap.size {
    // The hole keeps a stale copy of an entry, so the whole list stays in order.
    invariant @is_linked(hole, moving) and @is_ordered(but: 0) and @keeps_others(old self, moving)

    left = 2 * hole + 1
    child = left + Int(goes_before(@heap[left + 1], @heap[left]))
    @store(@heap[child], hole)
    hole = child
  }

  if 2 * hole + 1 >= @heap.size { return hole }
  @store(@heap[2 * hole + 1], hole)
  2 * hole + 1
}

// Stores an entry in an empty leaf, or as far above it as it belongs.
inline fn Ranking.rise(edit self, entry: Entry, start: Size) {
  proved require start < @heap.size <= 2 * start + 1
  proved require @is_linked(start, entry.group) and @is_ordered(but: start)
  claim @is_valid() and @heap.size == old @heap.size
  claim @entry(entry.group) == entry and @keeps_others(old self, entry.group)

  var hole = start
  while hole > 0 {
    invariant @is_linked(hole, entry.group) and @keeps_others(old self, entry.group)
    invariant @is_ordered(but: if hole == start { start } else { 0 })

    parent = (hole - 1) / 2
    if not goes_before(entry, @heap[parent]) { break }
    @store(@heap[parent], hole)
    hole = parent
  }

  @store(entry, hole)
}

inline fn Ranking.store(edit self, entry: Entry, position: Size) {
  @heap[position] = entry
  @positions[entry.group] = position
}

inline fn goes_before(a: Entry, b: Entry) -> Bool {
  if a.usage == b.usage { a.arrival < b.arrival } else { a.usage < b.usage }
}
