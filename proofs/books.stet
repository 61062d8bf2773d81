// How the parts of the books agree, and how a call may change them.

part of arbiter

spec fn Books.group_count(self) -> Int { @ledger.group_count() }

spec fn Books.usage(self, group: Int) -> Int { @ledger.standing(group).usage }

spec fn Books.is_sound(self) -> Bool { @is_sound_but(asking: none) }

// `asking` is a request that's in the ledger, but has no ticket yet.
spec fn Books.is_sound_but(self, asking: Request?) -> Bool {
  @counts_tickets(asking)
    and @lines_up_waiters()
    and @keeps_writers_alone()
    and @has_timely_slice()
    and @has_lone_loan()
    and @covers_paddings()
    and 0 <= @ledger.meter.total <= @now()
}

// The ledger has the real numbers of holds, of open requests and of writes.
spec fn Books.counts_tickets(self, asking: Request?) -> Bool {
  @ledger.open_writes == @requests.write_count() + Int(asking?.mode == :write)
    and @requests.group_count() == @group_count()
    and every group in 0..@group_count() {
      standing = @ledger.standing(group)
      standing.holds == @requests.holder_count(group)
        and standing.open_requests
          == standing.holds + @requests.waiter_count(group) + Int(asking?.group == group)
    }
}

// The line has just the groups that are waiting, each with its real usage.
spec fn Books.lines_up_waiters(self) -> Bool {
  @line.size() == @requests.waiting_groups() and every group: Int { @is_in_place(group) }
}

spec fn Books.is_in_place(self, group: Int) -> Bool {
  first = @requests.front(group) else return @line.place(group) is none
  @line.place(group) is some(place)
    and place.usage_at(@ledger.class_usage) == @usage(group)
    and place.is_holding == (@ledger.standing(group).holds > 0)
    and place.arrival == first.serial
}

// Whether only one group has joined, left or moved in the line since `earlier`.
spec fn Books.keeps_others_in_line(self, earlier: Books, group: Int) -> Bool {
  @line.size() - earlier.line.size()
      == Int(@line.place(group) is not none) - Int(earlier.line.place(group) is not none)
    and every other: Int {
      other == group or @line.place(other) == earlier.line.place(other)
    }
}

spec fn Books.keeps_writers_alone(self) -> Bool {
  every ticket: Ticket {
    if @requests.holder(ticket) is some(held) { (held.mode == :write) == @has_writer }
  } and (not @has_writer or (not @is_free() and @has_one_holder()))
}

spec fn Books.has_one_holder(self) -> Bool {
  every a: Ticket {
    every b: Ticket {
      @requests.holder(a) is none or @requests.holder(b) is none or a == b
    }
  }
}

spec fn Books.has_timely_slice(self) -> Bool {
  @slice is not some(slice)
    or (slice.owner < @group_count()
      and @now() < slice.ends_at <= @now() + @slice_length
      and not @is_gone(slice.owner, @now()))
}

spec fn Books.has_lone_loan(self) -> Bool {
  borrower = @loans.lent_to else return true
  @slice is none
    and @ledger.lag(borrower) < 0
    and not @is_free()
    and @ledger.standing(borrower).holds == 1
    and every group: Int { group == borrower or @ledger.standing(group).holds == 0 }
}

// Padding is part of the lag of a group that has a request open, so dropping it makes no debt.
spec fn Books.covers_paddings(self) -> Bool {
  every group: Int {
    standing = @ledger.standing(group)
    standing.padding == 0 or (standing.open_requests > 0 and standing.padding <= @ledger.lag(group))
  }
}

// Whether no group that holds the lock or owns the slice has padding.
spec fn Books.has_no_padding_in_use(self) -> Bool {
  (@slice is not some(slice) or @ledger.standing(slice.owner).padding == 0) and every group: Int {
    @ledger.standing(group).holds == 0 or @ledger.standing(group).padding == 0
  }
}

// Whether all that has happened since `earlier` is that some groups' padding was dropped.
spec fn Books.has_only_lost_padding_since(self, earlier: Books) -> Bool {
  @is_sound() and @is_as_old_as(earlier) and @is_free() == earlier.is_free() and every group: Int {
    before = earlier.ledger.standing(group)
    @ledger.standing(group) == before
      or @ledger.standing(group)
        == Standing { ..before, usage: before.usage + before.padding, padding: 0 }
  }
}

// Whether all that has happened since `earlier` is that some groups' credit was cut.
spec fn Books.has_only_lost_credit_since(self, earlier: Books) -> Bool {
  @is_sound() and @is_as_old_as(earlier) and @ledger.has_only_lost_credit_since(earlier.ledger)
}

// Whether time has passed on a free lock since `earlier`, and nothing else but that some credit was
// used up.
spec fn Books.has_idled_since(self, earlier: Books) -> Bool {
  @lines_up_waiters()
    and @covers_paddings()
    and @is_free()
    and @has_charged_since(earlier)
    and @now() >= earlier.now()
    and every group: Int {
      (standing, before) = (@ledger.standing(group), earlier.ledger.standing(group))
      standing == Standing { ..before, usage: standing.usage, is_active: standing.is_active }
        and standing.usage >= before.usage
        and @ledger.has_gained_at_most(earlier.ledger, group, @now() - earlier.now())
    }
}

spec fn Books.is_gone(self, group: Int, time: Int) -> Bool {
  standing = @ledger.standing(group)
  standing.open_requests == 0 and time >= standing.left_at + @linger
}

spec fn Books.is_furthest_behind(self, group: Int) -> Bool {
  every other: Int {
    @requests.front(other) is none or @usage(group) <= @usage(other)
  }
}

// Whether a request may begin a hold, if `running` is the slice that it finds.
spec fn Books.is_entitled(self, request: Request, running: Slice?) -> Bool {
  slice = running else return @is_furthest_behind(request.group)
  slice.owner == request.group
    or (slice.mode == :read and request.mode == :read and @is_furthest_behind(request.group))
}

// Whether the slice is still `running`, or else one that has just been won fairly.
spec fn Books.has_slice_after(self, running: Slice?) -> Bool {
  @slice == running
    or (running is none
      and @slice is some(slice)
      and @is_furthest_behind(slice.owner)
      and slice.ends_at == @now() + @slice_length)
}

// Whether the lock is free outside a slice only because every waiter has to sit out.
spec fn Books.is_settled(self) -> Bool {
  if @slice is none and @is_free() {
    every group: Int {
      @requests.front(group) is none
        or (@ledger.lag(group) < 0 and @requests.waiting_groups() < @ledger.active_groups())
    }
  }
}

// Whether all who wait while no writer is active are held up by a slice.
spec fn Books.spares_readers(self) -> Bool {
  @ledger.has_writers()
    or (@slice is some(slice)
      and (slice.mode == :write or @requests.front(slice.owner) is not none))
    or every group: Int { @requests.front(group) is none }
}

// Whether the lock is on loan only while every waiter has to sit out.
spec fn Books.recalls_loans(self) -> Bool { @loans.lent_to is none or @all_sit_out() }

spec fn Books.all_sit_out(self) -> Bool {
  every group: Int {
    @requests.front(group) is none
      or (@ledger.lag(group) < 0
        and @requests.waiting_groups() < @ledger.active_groups()
        and @ledger.has_writers())
  }
}

// Whether a group was ahead in `earlier`, with some active group not in line, and yet has had a
// debt waived or won a slice. `in_line` counts the group itself.
spec fn Books.has_let_off(self, earlier: Books, group: Int, in_line: Int) -> Bool {
  earlier.ledger.lag(group) < 0
    and in_line < earlier.ledger.active_groups()
    and (@slice != earlier.slice
      or any other: Int { @ledger.lag(other) != earlier.ledger.lag(other) })
}

spec fn Books.has_options_of(self, earlier: Books) -> Bool {
  @slice_length == earlier.slice_length
    and @linger == earlier.linger
    and @ledger.has_options_of(earlier.ledger)
}

// Whether no time has passed since `earlier`, and no group has been added.
spec fn Books.is_as_old_as(self, earlier: Books) -> Bool {
  @now() == earlier.now()
    and @has_options_of(earlier)
    and @group_count() == earlier.group_count()
    and @ledger.meter.has_charges_of(earlier.ledger.meter)
}

// Whether the ledger has noted nothing but holds since `earlier`.
spec fn Books.has_accounts_of(self, earlier: Books) -> Bool {
  @is_as_old_as(earlier) and every group: Int {
    @ledger.standing(group)
      == Standing { ..earlier.ledger.standing(group), holds: @ledger.standing(group).holds }
  }
}

// Whether a ticket is as it was in `earlier`, or else has been granted what it was waiting for.
spec fn Books.keeps(self, earlier: Books, ticket: Ticket) -> Bool {
  if @was_granted(earlier, ticket) {
    @requests.holder(ticket) == earlier.requests.waiter(ticket) and @requests.waiter(ticket) is none
  } else {
    @requests.holder(ticket) == earlier.requests.holder(ticket)
      and @requests.waiter(ticket) == earlier.requests.waiter(ticket)
  }
}

spec fn Books.was_granted(self, earlier: Books, ticket: Ticket) -> Bool {
  earlier.requests.waiter(ticket) is not none and @requests.holder(ticket) is not none
}

// Whether every ticket but one is as it was in `earlier`.
spec fn Books.differs_in(self, earlier: Books, ticket: Ticket) -> Bool {
  every other: Ticket {
    other == ticket or @requests.holder(other) == earlier.requests.holder(other)
  }
    and every other: Ticket {
      other == ticket or @requests.waiter(other) == earlier.requests.waiter(other)
    }
}

// Whether `ticket` is new since `earlier`, and is all that's new.
spec fn Books.has_issued(self, earlier: Books, ticket: Ticket) -> Bool {
  @is_sound()
    and @has_accounts_of(earlier)
    and @differs_in(earlier, ticket)
    and earlier.requests.holder(ticket) is none
    and earlier.requests.waiter(ticket) is none
}

// Whether every hold that has begun since `earlier` was entitled to, if the slice was `running`.
spec fn Books.is_fair_since(self, earlier: Books, running: Slice?) -> Bool {
  @has_slice_after(running) and every ticket: Ticket {
    if @requests.holder(ticket) is some(held) and earlier.requests.holder(ticket) is none {
      @is_entitled(held, running)
    }
  }
}

// Whether all that has happened since `earlier` is that waiters were granted the lock fairly.
spec fn Books.has_granted_since(self, earlier: Books, granted: [Ticket]) -> Bool {
  @has_accounts_of(earlier)
    and @is_fair_since(earlier, earlier.slice)
    and @requests.last_serial == earlier.requests.last_serial
    and every ticket: Ticket { @keeps(earlier, ticket) }
    and every ticket: Ticket { granted.has(ticket) == @was_granted(earlier, ticket) }
    and every group: Int {
      @requests.front(group) is none or earlier.requests.front(group) is not none
    }
    and (@ledger.par == earlier.ledger.par or any ticket in granted {
      @requests.holder(ticket) is some(held) and @ledger.par == @usage(held.group)
    })
}

// Whether the time since `earlier` has been charged to those who held the lock then.
spec fn Books.has_charged_since(self, earlier: Books) -> Bool {
  @has_options_of(earlier) and @ledger.has_charged_since(earlier.ledger)
}

spec fn Books.surviving_slice(self, earlier: Books) -> Slice? {
  slice = try earlier.slice
  has_owner_gone = earlier.is_gone(slice.owner, @now()) or @is_gone(slice.owner, @now())
  if @now() >= slice.ends_at or has_owner_gone { none } else { slice }
}

// Whether a group's last leaving is on record as it was in `earlier`.
spec fn Books.has_left_as(self, earlier: Books, group: Int) -> Bool {
  (standing, before) = (@ledger.standing(group), earlier.ledger.standing(group))
  standing.weight == before.weight
    and standing.left_at == before.left_at
    and standing.credit_on_leaving == before.credit_on_leaving
}

// Whether a call that was told the time has kept the rules since `earlier`.
spec fn Books.follows(self, earlier: Books, granted: [Ticket]) -> Bool {
  @is_sound()
    and @is_settled()
    and @spares_readers()
    and @recalls_loans()
    and @has_charged_since(earlier)
    and @is_fair_since(earlier, @surviving_slice(earlier))
    and every ticket: Ticket { granted.has(ticket) == @was_granted(earlier, ticket) }
}

// What the counts and the line mean for the tickets.
proof fn Books.reflects_tickets(self) {
  require @requests.group_count() == @group_count()
  require every group in 0..@group_count() {
    @ledger.standing(group).holds == @requests.holder_count(group)
  }

  claim every ticket: Ticket {
    if @requests.holder(ticket) is some(held) {
      held.group < @group_count()
        and @ledger.standing(held.group).holds > 0
        and not @is_free()
        and @requests.waiter(ticket) is none
        and ticket.serial <= @requests.last_serial
    }
  }

  claim every ticket: Ticket {
    if @requests.waiter(ticket) is some(asked) {
      asked.group < @group_count()
        and @requests.front(asked.group) is not none
        and @requests.waiter_count(asked.group) > 0
        and ticket.serial <= @requests.last_serial
    }
  }

  claim every group: Int {
    if @requests.front(group) is some(first) {
      0 <= group < @group_count()
        and @requests.waiter_count(group) > 0
        and @requests.waiter(first) is some(asked)
        and asked.group == group
    }
  }

  claim every group: Int {
    @requests.holder_count(group) >= 0 and @requests.waiter_count(group) >= 0
  }

  claim @is_free()
    or (@requests.some_holder(@ledger.meter.some_holder()) is some(ticket)
      and @requests.holder(ticket) is not none)

  @requests.is_truthful()
}

// While no writer is active, every request is a read.
proof fn Books.has_only_readers(self) {
  require @is_sound()
  claim @ledger.has_writers() or not @has_writer
  claim every ticket: Ticket {
    if @requests.waiter(ticket) is some(asked) { asked.mode == :read or @ledger.has_writers() }
  }

  @reflects_tickets()
  @requests.counts_writes()
  if @has_writer and @requests.some_holder(@ledger.meter.some_holder()) is some(ticket) {
    prove @requests.is_write(ticket)
  }
}

proof fn Books.is_taken_by_grants(self, granted: [Ticket]) {
  require @is_sound()
  require every ticket: Ticket {
    not granted.has(ticket) or @requests.holder(ticket) is not none
  }

  claim granted.is_empty() or not @is_free()

  @reflects_tickets()
  if granted.first() is some(ticket) { prove granted.has(ticket) }
}

// What the terms of the arbiter's claims come to in the books.
proof fn Arbiter.matches_books(self) {
  claim @is_held() == (@shortcut is :taken(_, _) or not @books.is_free())
  claim every group: Int {
    is_taken = @shortcut is :taken(owner, _) and owner == group
    @is_held_by(group) == (is_taken or @standing(group).holds > 0)
      and @is_away(group) == (not is_taken and @standing(group).open_requests == 0)
  } by {
    @matches_books_for(group)
  }

  @books.reflects_tickets()
  if @shortcut is :taken(_, _) { prove @holder(@books.requests.next_ticket()) is not none }
}

proof fn Arbiter.matches_books_for(self, group: Int) {
  is_taken = @shortcut is :taken(owner, _) and owner == group
  claim @is_held_by(group) == (is_taken or @standing(group).holds > 0)
  claim @is_away(group) == (not is_taken and @standing(group).open_requests == 0)

  @books.requests.has_front_if_waiting(group)
  if is_taken {
    prove @holder(@books.requests.next_ticket()) is some(held) and held.group == group
  }

  if @standing(group).holds > 0 {
    prove @books.requests.some_holder(group) is some(ticket)
      and @holder(ticket) is some(held)
      and held.group == group
  }
}
