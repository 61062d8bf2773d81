// A quick way for a slice's owner to come and go within one tick, as brief callers do many times.
//
// Once the owner has released the lock in some tick, another hold that begins and ends in that tick
// changes almost nothing. So such a hold is only noted here. It's entered in the books if the clock
// moves or any other call comes before it ends. The answers are the same either way.

part of arbiter

// The number is the owner's.
type Shortcut = closed | open(Size) | taken(Size, Mode)

// Does what `request` would if the shortcut is open, and otherwise nothing. If it succeeds, nobody
// else is granted the lock, and an alarm that was set before is still early enough.
internal inline fn Arbiter.try_reenter(edit self, group: Size, mode: Mode, now: Ticks) -> Ticket? {
  if now != @now() or @shortcut != :open(group) { return none }

  @shortcut = :taken(group, mode)
  @requests.next_ticket()
}

// The same, for `release`.
internal inline fn Arbiter.try_leave(edit self, ticket: Ticket, now: Ticks) -> Bool {
  :taken(group, mode) = @shortcut else return false
  if now != @now() or ticket != @requests.next_ticket() { return false }

  if mode == :write { @ledger.note_writer() }
  @requests.skip_ticket()
  @shortcut = :open(group)
  true
}

// Returns the first waiter of the running slice's owner.
internal fn Arbiter.first_in_slice(self) -> Ticket? { @requests.first_waiting(try @slice?.owner) }

// If a ticket is the first waiter of the slice's owner, this returns the ticks that are left of the
// slice, and how many requests the owner has open.
internal fn Arbiter.turn_in_slice(self, ticket: Ticket) -> (Ticks, Size)? {
  slice = try @slice
  if @requests.first_waiting(slice.owner) != ticket { return none }
  (slice.ends_at - @now(), @ledger.open_requests(slice.owner))
}

fn Arbiter.is_shortcut_holder(self, ticket: Ticket) -> Bool {
  @shortcut is :taken(_, _) and ticket == @requests.next_ticket()
}

// Follows a release by `group` that has left the lock free.
fn Arbiter.open_shortcut(edit self, group: Size) {
  // An idle group's credit is cut when it comes back.
  if not @owns_slice(group) or not @ledger.is_active(group) { return }

  // A read would let in the group's waiting reader.
  if @requests.first_waiting(group) is some(waiter) and @requests.get(waiter).mode == :read {
    return
  }

  // With no writer around, a read would speed up par, and so bring a waiter's alarm forward.
  if @line.size() > 0 and not @ledger.has_writers() { return }

  @shortcut = :open(group)
}

inline fn Arbiter.close_shortcut(edit self) {
  if @shortcut is :taken(group, mode) {
    @ledger.open_request(group, mode)
    _ = @reenter(Request { group, mode, asked_at: @now() })
  }

  @shortcut = :closed
}
