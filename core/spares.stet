// Knows which holds are reads that were spared sitting out, and keeps their costs from piling up.
//
// Such a read adds to its group's debt like any hold. But as it ends, the group keeps only the
// larger of what was added and what it owed before. If a group's reads overlap, what's added from
// the start of one to the start of the next counts as one read's cost. ledger.stet explains debts
// and marks.

import ./ledger { rescale }
import ./requests { Ticket }
import ./units { Weight }

// `kept` and `start` are marks. The group's debt above `start` is the latest read's cost, and it
// owes `kept` whatever that is. Both are 0 unless all its holds are spared reads, so that any other
// hold counts in full.
type Reader { spared_reads: Size = 0, kept: i128 = 0, start: i128 = 0 }

// These reach only as far as they've been needed. `serials` is indexed by tickets' slots.
pub type Spares { readers: List<Reader> = [], serials: List<Int> = [] }

pub fn Spares.new() -> Spares { Spares {} }

// Whether a group is holding any read that was spared.
pub fn Spares.has_read(self, group: Size) -> Bool {
  @readers.get(group) is some(reader) and reader.spared_reads > 0
}

// Records a spared read. `holds` is how many its group has, counting that one.
pub fn Spares.start_read(edit self, ticket: Ticket, group: Size, holds: Size, debt: i128) {
  @serials.grow_to(ticket.slot + 1, 0)
  @serials[ticket.slot] = ticket.serial
  @readers.grow_to(group + 1, Reader {})
  edit reader = @readers[group]
  reader.spared_reads += 1
  if reader.spared_reads == holds { (reader.kept, reader.start) = (reader.owed(debt), debt) }
}

// Records the end of any hold of a group that has a spared read, and returns the debt that it's
// left with. `holds` is how many it has, counting that one.
pub fn Spares.end_hold(edit self, ticket: Ticket, group: Size, holds: Size, debt: i128) -> i128 {
  is_spared = @serials.get(ticket.slot) == ticket.serial
  edit reader = @readers[group]
  owed = reader.owed(debt)
  cost = if is_spared { debt - reader.start } else { 0 }
  reader.spared_reads -= Int(is_spared)
  has_only_spared = holds > 1 and reader.spared_reads == holds - 1
  (reader.kept, reader.start) = if has_only_spared { (owed, owed - cost) } else { (0, 0) }
  owed
}

// Lowers a holder's marks to its debt, once some has been waived.
pub fn Spares.note_waiver(edit self, group: Size, debt: i128) {
  if not @has_read(group) { return }

  edit reader = @readers[group]
  (reader.kept, reader.start) = (min(reader.kept, debt), min(reader.start, debt))
}

// Rescales a group's marks for its new weight.
pub fn Spares.set_weight(edit self, group: Size, from: Weight, to: Weight) {
  if not @has_read(group) { return }

  edit reader = @readers[group]
  (reader.kept, reader.start) = (rescale(reader.kept, from, to), rescale(reader.start, from, to))
}

fn Reader.owed(self, debt: i128) -> i128 { max(@kept, debt - @start) }
