// The groups that are waiting for the lock, with the one that is furthest behind in front.
//
// This is a binary heap that knows where each group is, since a group can move or leave while it's
// in the middle of the line.

// A group's claim to the lock. The lowest usage goes first, and then the earliest arrival.
pub data Entry { group: Size, usage: i128, arrival: Int }

pub type Line { heap: List<Entry> = [], positions: List<Size?> = [] }

pub fn Line.new() -> Line { Line {} }

// Makes room for one more group. Groups are numbered from 0.
pub fn Line.add_group(edit self) { @positions.push(none) }

pub fn Line.size(self) -> Size { @heap.size }

pub fn Line.first(self) -> Size? { @heap.first()?.group }

// Adds a group to the line, or moves it if it's there already.
pub fn Line.put(edit self, entry: Entry) {
  if @positions[entry.group] is some(position) {
    @settle(entry, position)
  } else {
    @heap.push(entry)
    @settle(entry, @heap.size - 1)
  }
}

// Takes a group out of the line, if it's there.
pub fn Line.remove(edit self, group: Size) {
  position = @positions[group].take() else return
  last = @heap.pop() else panic("a group that has a position is in the heap")
  if position < @heap.size { @settle(last, position) }
}

// Stores an entry in place of the one at `start`, and moves it up or down to where it belongs.
fn Line.settle(edit self, entry: Entry, start: Size) {
  var hole = start
  while hole > 0 {
    parent = (hole - 1) / 2
    if not goes_before(entry, @heap[parent]) { break }
    @store(@heap[parent], hole)
    hole = parent
  }

  while 2 * hole + 1 < @heap.size {
    var child = 2 * hole + 1
    if child + 1 < @heap.size and goes_before(@heap[child + 1], @heap[child]) { child += 1 }
    if not goes_before(@heap[child], entry) { break }
    @store(@heap[child], hole)
    hole = child
  }

  @store(entry, hole)
}

fn Line.store(edit self, entry: Entry, position: Size) {
  @heap[position] = entry
  @positions[entry.group] = position
}

fn goes_before(a: Entry, b: Entry) -> Bool {
  a.usage < b.usage or (a.usage == b.usage and a.arrival < b.arrival)
}
