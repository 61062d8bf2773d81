// The groups that are waiting for the lock, with the one that is furthest behind in front.
//
// A group can be waiting while it also holds the lock. Such groups' usage keeps rising, but all at
// one rate, so they have a heap of their own, and the passing of time moves nobody in either heap.

// A group's claim to the lock. The lowest usage goes first, and then the earliest arrival.
pub data Entry { group: Size, usage: i128, arrival: Int }

// In `holding`, the usage is counted from the class's (see ledger.stet).
pub type Line { resting: Ranking = Ranking {}, holding: Ranking = Ranking {} }

// A binary heap that knows where each group is, since a group can move or leave while it's in the
// middle of the line. `positions` reaches only as far as the groups that have been in it.
type Ranking { heap: List<Entry> = [], positions: List<Size?> = [] }

pub fn Line.new() -> Line { Line {} }

pub fn Line.size(self) -> Size { @resting.heap.size + @holding.heap.size }

pub inline fn Line.first(self, class_usage: i128) -> Entry? {
  other = @resting.heap.first()
  stored = @holding.heap.first() else return other
  holder = Entry { ..stored, usage: stored.usage + class_usage }
  if other is some(entry) and goes_before(entry, holder) { entry } else { holder }
}

// Adds a group to the line, or moves it if it's there already. If it holds the lock, its usage goes
// on rising with `class_usage`.
pub fn Line.put(edit self, entry: Entry, is_holding: Bool, class_usage: i128) {
  if is_holding {
    @resting.remove(entry.group)
    @holding.put(Entry { ..entry, usage: entry.usage - class_usage })
  } else {
    @holding.remove(entry.group)
    @resting.put(entry)
  }
}

// Takes a group out of the line, if it's there.
pub fn Line.remove(edit self, group: Size) {
  @resting.remove(group)
  @holding.remove(group)
}

fn Ranking.put(edit self, entry: Entry) {
  if entry.group >= @positions.size { @positions.grow_to(entry.group + 1, none) }
  if @positions[entry.group] is some(position) {
    @rise(entry, @sink_hole(position))
  } else {
    @heap.push(entry)
    @rise(entry, @heap.size - 1)
  }
}

inline fn Ranking.remove(edit self, group: Size) {
  if group < @positions.size and @positions[group] is some(position) { @remove_at(position) }
}

fn Ranking.remove_at(edit self, position: Size) {
  @positions[@heap[position].group] = none
  last = @heap.pop() else panic("a group that has a position is in the heap")
  if position < @heap.size { @rise(last, @sink_hole(position)) }
}

// Moves an empty place down to a leaf, and returns that. Whatever fills it mostly belongs near the
// bottom, so this needs fewer guesses from the processor than stopping on the way would.
inline fn Ranking.sink_hole(edit self, start: Size) -> Size {
  var hole = start
  while 2 * hole + 2 < @heap.size {
    left = 2 * hole + 1
    child = left + Int(goes_before(@heap[left + 1], @heap[left]))
    @store(@heap[child], hole)
    hole = child
  }

  if 2 * hole + 1 >= @heap.size { return hole }
  @store(@heap[2 * hole + 1], hole)
  2 * hole + 1
}

// Stores an entry in an empty leaf, or as far above it as it belongs.
inline fn Ranking.rise(edit self, entry: Entry, start: Size) {
  var hole = start
  while hole > 0 {
    parent = (hole - 1) / 2
    if not goes_before(entry, @heap[parent]) { break }
    @store(@heap[parent], hole)
    hole = parent
  }

  @store(entry, hole)
}

inline fn Ranking.store(edit self, entry: Entry, position: Size) {
  @heap[position] = entry
  @positions[entry.group] = position
}

inline fn goes_before(a: Entry, b: Entry) -> Bool {
  if a.usage == b.usage { a.arrival < b.arrival } else { a.usage < b.usage }
}
