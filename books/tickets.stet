// Begins and ends requests, with their waits and their holds.

part of arbiter

// Enters a request in the ledger. One of the next three functions has to follow.
inline fn Books.open_request(edit self, request: Request) {
  proved require @is_sound()
  spec before = (old @ledger).standing(request.group)
  claim @is_sound_but(request) and @is_as_old_as(old self) and @is_free() == (old self).is_free()
  claim @slice == old @slice
    and @has_writer == old @has_writer
    and identical(@requests, old @requests)
  claim every group: Int { @has_left_as(old self, group) }
  claim if before.open_requests == 0 { @ledger.lag(request.group) <= @ledger.credit_limit(before) }

  proof @reflects_tickets()
  @ledger.open_request(request.group, request.mode)
}

// Starts a hold for the slice's owner.
fn Books.reenter(edit self, request: Request) -> Ticket {
  proved require @is_sound_but(request)
    and @owns_slice(request.group)
    and request.group < @group_count()
    and @has_room_for(request.mode)
  claim @has_issued(old self, result) and @requests.holder(result) == request
  claim (old @requests).is_next(result)
    and @slice == old @slice
    and @ledger.par == (old @ledger).par

  proof @reflects_tickets()
  @start_hold(request)
  if @requests.has_waiter(request.group) { @update_line(request.group) }
  proof @ledger.is_free_without_holds()
  @requests.add_holder(request)
}

// Starts a turn for a group that has no waiter.
inline fn Books.pass_line(edit self, request: Request) -> Ticket {
  proved require @is_sound_but(request)
    and request.group < @group_count()
    and @has_room_for(request.mode)
  proved require @requests.front(request.group) is none and @is_entitled(request, @slice)
  claim @has_issued(old self, result) and @requests.holder(result) == request
  claim @is_fair_since(old self, old @slice)
  claim @ledger.par == (old @ledger).par or @ledger.par == @usage(request.group)
  claim not @has_let_off(old self, request.group, (old @requests).waiting_groups() + 1)

  proof @reflects_tickets()
  @recall_loan()
  is_spared = @is_cooling_off(request.group, @line.size() + 1)
  @start_turn(request, is_spared)
  proof @ledger.is_free_without_holds()
  ticket = @requests.add_holder(request)
  if is_spared { @note_spared(ticket, request.group) }
  ticket
}

inline fn Books.join_line(edit self, request: Request) -> Ticket {
  proved require @is_sound_but(request) and request.group < @group_count()
  claim @has_issued(old self, result)
    and @requests.waiter(result) == request
    and @requests.holder(result) is none
  claim @slice == old @slice and @ledger.par == (old @ledger).par

  is_first_of_group = not @requests.has_waiter(request.group)
  ticket = @requests.add_waiter(request)
  if is_first_of_group { @update_line(request.group) }
  ticket
}

// Ends a hold or a wait.
inline fn Books.finish(edit self, ticket: Ticket, request: Request, status: Status) {
  proved require @is_sound()
  proved require if status == :holding {
    @requests.holder(ticket) == request
  } else {
    @requests.waiter(ticket) == request
  }

  claim @is_sound() and @is_as_old_as(old self) and @differs_in(old self, ticket)
  claim @slice == @surviving_slice(old self)
  claim @ledger.writers_idle_at
    == if request.mode == :write {
      @now() + @ledger.idle_after
    } else {
      (old @ledger).writers_idle_at
    }

  claim @requests.holder(ticket) is none and @requests.waiter(ticket) is none
  claim every group: Int {
    @ledger.standing(group).open_requests
      == (old @ledger).standing(group).open_requests - Int(request.group == group)
  }

  claim every group: Int {
    standing = @ledger.standing(group)
    if group == request.group and standing.open_requests == 0 {
      standing.left_at == @now() and standing.credit_on_leaving == @ledger.lag(group)
    } else {
      @has_left_as(old self, group)
    }
  }

  proof @reflects_tickets()
  @requests.finish(ticket)
  proof @requests.is_truthful()
  if @ledger.has_any_padding() and @ledger.open_requests(request.group) == 1 {
    @ledger.drop_padding(request.group)
  }

  if status == :holding { @end_hold(ticket, request.group) } else { @end_wait(request) }
  @ledger.close_request(request.group, request.mode)
  @end_slice_if_over()
}

// Follows a request's leaving its queue, whether it was granted or withdrawn.
fn Books.end_wait(edit self, request: Request) {
  claim @is_in_place(request.group) and @keeps_others_in_line(old self, request.group)

  waited = @now() - request.asked_at
  if waited > @longest_ended_waits[request.group] { @longest_ended_waits[request.group] = waited }
  @update_line(request.group)
}

fn Books.longest_wait(self, group: Size) -> Ticks {
  ended = @longest_ended_waits[group]
  oldest = @requests.first_waiting(group) else return ended
  max(ended, @now() - @requests.get(oldest).asked_at)
}

inline fn Books.start_hold(edit self, request: Request) {
  proved require @ledger.standing(request.group).holds
    < @ledger.standing(request.group).open_requests

  if @loans.is_borrower(request.group) { @lift_limit_if_met(request.group) }
  @has_writer = request.mode == :write
  @ledger.start_hold(request.group)
}

fn Books.end_hold(edit self, ticket: Ticket, group: Size) {
  @has_writer = false
  @loans.end()  // A loan is the only hold.
  if @spares.has_read(group) {
    debt = @spares.end_hold(ticket, group, @ledger.meter.hold_count(group), @ledger.debt(group))
    @ledger.lower_debt(group, debt)
  }

  @ledger.end_hold(group)
  if @requests.has_waiter(group) { @update_line(group) }
}

// This has to follow a change to a group's first waiter, or to whether it holds the lock.
fn Books.update_line(edit self, group: Size) {
  claim @is_in_place(group) and identical(self, Books { ..old self, line: @line })
  claim @keeps_others_in_line(old self, group)

  if @requests.first_waiting(group) is some(ticket) {
    entry = Entry { group, usage: @ledger.usage(group), arrival: ticket.serial }
    @line.put(entry, @ledger.meter.is_holding(group), @ledger.class_usage)
  } else {
    @line.remove(group)
  }
}
