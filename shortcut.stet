// A quick way for a slice's owner to come and go within one tick, as brief callers do many times.
//
// Once the owner has released the lock in some tick, another hold that begins and ends in that tick
// changes almost nothing. So such a hold is only noted here. It's entered in the books if the clock
// moves or any other call comes before it ends. The answers are the same either way.

part of arbiter

// The number is the owner's.
type Shortcut = closed | open(Size) | taken(Size, Mode)

// Does what `request` would if the shortcut is open, and otherwise nothing. If it succeeds, nobody
// else is granted the lock, and an alarm that was set before is still early enough.
internal inline fn Arbiter.try_reenter(edit self, group: Size, mode: Mode, now: Ticks) -> Ticket? {
  claim if result is some(ticket) {
    @now() == now
      and not (old self).is_open(ticket)
      and @holder(ticket) == Request { group, mode, asked_at: now }
      and @granted.is_empty()
      and @differs_in(old self, ticket)
      and @writers_idle_at() == (old self).writers_idle_at()
  } else {
    identical(self, old self)
  }

  if now != @now() or @shortcut != :open(group) { return none }

  @shortcut = :taken(group, mode)
  @books.requests.next_ticket()
}

// The same, for `release`.
internal inline fn Arbiter.try_leave(edit self, ticket: Ticket, now: Ticks) -> Bool {
  claim if result {
    @now() == now
      and not @is_open(ticket)
      and @granted.is_empty()
      and @differs_in(old self, ticket)
      and @times_writers_since(old self, ticket)
  } else {
    identical(self, old self)
  }

  :taken(group, mode) = @shortcut else return false
  if now != @now() or ticket != @books.requests.next_ticket() { return false }

  if mode == :write { @books.ledger.note_writer() }
  @books.requests.skip_ticket()
  @shortcut = :open(group)
  proof @matches_books()
  true
}

// Returns the first waiter of the running slice's owner.
internal fn Arbiter.first_in_slice(self) -> Ticket? { @books.first_in_slice() }

// If a ticket is the first waiter of the slice's owner, this returns the ticks that are left of the
// slice, and how many requests the owner has open.
internal fn Arbiter.turn_in_slice(self, ticket: Ticket) -> (Ticks, Size)? {
  slice = try @books.slice
  if @books.requests.first_waiting(slice.owner) != ticket { return none }
  (slice.ends_at - @now(), @books.ledger.open_requests(slice.owner))
}

fn Arbiter.is_shortcut_holder(self, ticket: Ticket) -> Bool {
  @shortcut is :taken(_, _) and ticket == @books.requests.next_ticket()
}

// Whether the shortcut may open, now that `group` has released the lock.
fn Books.allows_shortcut(self, group: Size) -> Bool {
  // An idle group's credit is cut when it comes back.
  if not @is_free() or not @owns_slice(group) or not @ledger.is_active(group) { return false }

  // A read would let in the group's waiting reader.
  @requests.first_waiting(group) is not some(waiter) or @requests.get(waiter).mode == :write
}

// Every call that's told the time begins here, unless it takes the shortcut.
inline fn Arbiter.close_shortcut(edit self) {
  claim @shortcut == :closed
    and @books.is_as_old_as(old @books)
    and @books.slice == (old @books).slice
  claim every ticket: Ticket {
    @holder(ticket) == (old self).holder(ticket) and @waiter(ticket) == (old self).waiter(ticket)
  }

  claim @is_held() == (old self).is_held()
  claim every group: Int {
    @is_held_by(group) == (old self).is_held_by(group)
      and @is_away(group) == (old self).is_away(group)
      and @books.has_left_as(old @books, group)
  }

  claim every group: Int {
    @standing(group).open_requests
      == (old self).standing(group).open_requests
        + Int(old @shortcut is :taken(owner, _) and owner == group)
  }

  proof @books.reflects_tickets()
  if @shortcut is :taken(group, mode) {
    request = Request { group, mode, asked_at: @now() }
    @books.open_request(request)
    _ = @books.reenter(request)
  }

  @shortcut = :closed
}
