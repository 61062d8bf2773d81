// For tests and scripts. The room stands for the data that a lock protects, and panics if a writer
// overlaps anyone.

import ../arbiter { Mode }

pub locked port Room = Occupants { enter, leave, visits, most_inside }

pub data Occupants { inside: Int = 0, writers: Int = 0, entered: Int = 0, peak: Int = 0 }

pub fn Occupants.enter(edit self, mode: Mode) {
  @inside += 1
  @entered += 1
  if mode == :write { @writers += 1 }
  @peak = max(@peak, @inside)
  if @writers > 0 and @inside > 1 { panic("a writer overlapped someone") }
}

pub fn Occupants.leave(edit self, mode: Mode) {
  @inside -= 1
  if mode == :write { @writers -= 1 }
}

pub fn Occupants.visits(self) -> Int { @entered }

pub fn Occupants.most_inside(self) -> Int { @peak }
