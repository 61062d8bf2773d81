// The terms of the arbiter's claims. They speak of tickets, as a caller sees them, so a hold counts
// the same whether it's in the books or was taken by the shortcut.

part of arbiter

// What a ticket asked for, if it holds the lock.
internal spec fn Arbiter.holder(self, ticket: Ticket) -> Request? {
  if @shortcut is :taken(group, mode) and @books.requests.is_next(ticket) {
    return Request { group, mode, asked_at: @now() }
  }

  @books.requests.holder(ticket)
}

// The same, if it's waiting.
internal spec fn Arbiter.waiter(self, ticket: Ticket) -> Request? { @books.requests.waiter(ticket) }

spec fn Arbiter.is_open(self, ticket: Ticket) -> Bool {
  @holder(ticket) is not none or @waiter(ticket) is not none
}

spec fn Arbiter.is_held(self) -> Bool {
  opaque
  any ticket: Ticket { @holder(ticket) is not none }
}

spec fn Arbiter.is_held_by(self, group: Int) -> Bool {
  opaque
  any ticket: Ticket { @holder(ticket) is some(held) and held.group == group }
}

// Whether a group neither holds the lock nor waits for it.
spec fn Arbiter.is_away(self, group: Int) -> Bool {
  opaque
  not @is_held_by(group)
    and every ticket: Ticket { @waiter(ticket) is not some(asked) or asked.group != group }
}

// Whether a group will have been away for `linger` at `time`, if it doesn't ask before then.
// `ends_deserted_slices` says so in terms of tickets.
spec fn Arbiter.is_gone(self, group: Int, time: Int) -> Bool {
  @books.is_gone(group, time) and not (@shortcut is :taken(owner, _) and owner == group)
}

// The slice that was running before a call, unless it has run its length or its owner has gone. The
// owner may have gone before the call, or else in it, if `linger` is 0.
spec fn Arbiter.surviving_slice(self, earlier: Arbiter) -> Slice? {
  slice = try earlier.books.slice
  has_owner_gone = earlier.is_gone(slice.owner, @now()) or @is_gone(slice.owner, @now())
  if @now() >= slice.ends_at or has_owner_gone { none } else { slice }
}

spec fn Arbiter.is_write(self, ticket: Ticket) -> Bool {
  @holder(ticket)?.mode == :write or @waiter(ticket)?.mode == :write
}

spec fn Arbiter.is_writer_active(self) -> Bool {
  @now() < @writers_idle_at() or any ticket: Ticket { @is_write(ticket) }
}

// What the only waiter that may be granted next asked for.
spec fn Arbiter.next_waiter(self) -> Request? { @waiter(try @books.next_in_line()) }

spec fn Arbiter.sits_out(self, asked: Request) -> Bool {
  @lag(asked.group) < 0
    and @books.slice?.owner != asked.group
    and @books.requests.waiting_groups() < @books.ledger.active_groups()
    and @is_writer_active()
}

// Whether the next waiter has to wait for another group's slice to end.
spec fn Arbiter.waits_for_slice(self, asked: Request) -> Bool {
  @books.slice is some(slice)
    and slice.owner != asked.group
    and not (slice.mode == :read and asked.mode == :read)
}

spec fn Arbiter.writers_idle_at(self) -> Int { @books.ledger.writers_idle_at }

// Whether releasing a ticket has kept the writers active for `idle_after`, just if it was a write.
spec fn Arbiter.times_writers_since(self, earlier: Arbiter, ticket: Ticket) -> Bool {
  @writers_idle_at()
    == if earlier.is_write(ticket) {
      @now() + @books.ledger.idle_after
    } else {
      earlier.writers_idle_at()
    }
}

// The time that a group has been charged.
internal spec fn Arbiter.charge(self, group: Int) -> Int { @books.ledger.meter.charge_of(group) }

spec fn Arbiter.standing(self, group: Int) -> Standing { @books.ledger.standing(group) }

// How far a group is behind its weighted share. It's negative if the group is ahead.
spec fn Arbiter.lag(self, group: Int) -> Int { @books.ledger.lag(group) }

spec fn Arbiter.no_waiter_is_behind(self, group: Int) -> Bool {
  every ticket: Ticket {
    if @waiter(ticket) is some(asked) { @lag(asked.group) <= @lag(group) }
  }
}

// Whether a ticket is as it was in `earlier`, or else now holds the lock that it was waiting for.
spec fn Arbiter.keeps(self, earlier: Arbiter, ticket: Ticket) -> Bool {
  (@holder(ticket) == earlier.holder(ticket) and @waiter(ticket) == earlier.waiter(ticket))
    or (@was_granted(earlier, ticket)
      and @holder(ticket) == earlier.waiter(ticket)
      and @waiter(ticket) is none)
}

// Whether every ticket but one is as it was in `earlier`.
spec fn Arbiter.differs_in(self, earlier: Arbiter, ticket: Ticket) -> Bool {
  every other: Ticket {
    other == ticket
      or (@holder(other) == earlier.holder(other) and @waiter(other) == earlier.waiter(other))
  }
}

spec fn Arbiter.was_granted(self, earlier: Arbiter, ticket: Ticket) -> Bool {
  earlier.waiter(ticket) is not none and @holder(ticket) is not none
}

spec fn Arbiter.lists_grants_since(self, earlier: Arbiter) -> Bool {
  every ticket: Ticket { @granted.has(ticket) == @was_granted(earlier, ticket) }
}

// While the shortcut is in use, the books have a free lock in the owner's slice, and would have
// nothing to note if the owner came and went.
spec fn Arbiter.has_sound_shortcut(self) -> Bool {
  owner = match @shortcut {
    :closed => return true
    :open(group) => group
    :taken(group, _) => group
  }

  standing = @standing(owner)
  @books.is_free()
    and @books.owns_slice(owner)
    and @granted.is_empty()
    and standing.is_active
    and (@shortcut is :open(_) or @books.requests.last_serial < Int.max_value())
    and (standing.open_requests > 0
      or (standing.left_at == @now() and standing.credit_on_leaving == @lag(owner)))
}
