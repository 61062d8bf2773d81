// The waiters that have gone to sleep, by the unit of work that each belongs to. One of each unit's
// is its *lookout*.

import tasks { UnitId }
import ./requests { Ticket }

data Post { ticket: Ticket, unit: UnitId, place: Size }

// A unit's first waiter is its lookout. `posts` is indexed by tickets' slots.
pub type Roster { units: Map<UnitId, List<Ticket>> = Map(), posts: List<Post?> = [] }

pub fn Roster.new() -> Roster { Roster {} }

pub fn Roster.lookouts(self) -> List<Ticket> { @units.map((_, waiters) => waiters[0]) }

pub fn Roster.has(self, ticket: Ticket) -> Bool { @post(ticket) is not none }

pub fn Roster.is_lookout(self, ticket: Ticket) -> Bool { @post(ticket)?.place == 0 }

pub fn Roster.add(edit self, ticket: Ticket, unit: UnitId) {
  require not @has(ticket)

  edit waiters = @units.get_or_insert(unit, [])
  @posts.grow_to(ticket.slot + 1, none)
  @posts[ticket.slot] = Post { ticket, unit, place: waiters.size }
  waiters.push(ticket)
}

// Removes a waiter, if it's there. If it was a lookout, this returns the one that takes over.
pub fn Roster.remove(edit self, ticket: Ticket) -> Ticket? {
  Post { unit, place, .. } = try @post(ticket)
  @posts[ticket.slot] = none
  edit waiters = @units.get(unit) else panic("a waiter's unit is on the roster")
  _ = waiters.swap_remove(place)
  if waiters.get(place) is some(moved) {
    @posts[moved.slot] = Post { ticket: moved, unit, place }
    return if place == 0 { moved } else { none }
  }

  if place == 0 { _ = @units.swap_remove(unit) }
  none
}

inline fn Roster.post(self, ticket: Ticket) -> Post? {
  post = try (try @posts.get(ticket.slot))
  if post.ticket == ticket { post } else { none }
}
