// Decides which waiter is next and whether it may go in, and starts its turn.

part of arbiter

inline fn Books.grant_waiters(edit self, edit granted: List<Ticket>) {
  proved require @is_sound() and granted.is_empty()
  claim @is_sound()
    and @is_settled()
    and @spares_readers()
    and @recalls_loans()
    and @has_granted_since(old self, granted)

  if @is_lent() { @recall_if_wanted() }
  while not @has_writer and @next_in_line() is some(ticket) {
    invariant @is_sound() and @recalls_loans() and @has_granted_since(old self, granted)

    proof @reflects_tickets()
    proof @has_only_readers()
    request = @requests.get(ticket)
    if @may_enter(request, @line.size()) {
      @grant(ticket)
    } else if @may_lend_to(request.group) {
      @lend(ticket)
    } else {
      return
    }

    granted.push(ticket)
  }

  proof @has_only_readers()
}

// Lets in a waiter that isn't sitting out. So if its group is cooling off, it's a spared read.
fn Books.grant(edit self, ticket: Ticket) {
  proved require @is_sound() and not @is_lent()
  proved require @requests.waiter(ticket) is some(asked)
    and @has_room_for(asked.mode)
    and @is_entitled(asked, @slice)
  claim @is_sound() and not @is_lent() and @has_granted_since(old self, [ticket])
  claim (old @requests).waiter(ticket) is some(asked)
    and not @has_let_off(old self, asked.group, (old @requests).waiting_groups())

  proof @reflects_tickets()
  request = @requests.get(ticket)
  is_spared = @is_cooling_off(request.group, @line.size())
  @requests.promote(ticket)
  @start_turn(request, is_spared)
  if is_spared { @note_spared(ticket, request.group) }
  @end_wait(request)
  proof @ledger.is_free_without_holds()
}

// Starts the hold of the request that's next in line, and a slice if none is running. A read that
// was spared sitting out gets only the hold, so its group goes on cooling off.
fn Books.start_turn(edit self, request: Request, is_spared: Bool) {
  proved require @ledger.standing(request.group).holds
    < @ledger.standing(request.group).open_requests
  spec before = (old @ledger).standing(request.group)
  claim @ledger.standing(request.group) == Standing { ..before, holds: before.holds + 1 }
  claim @ledger.differs_in(old @ledger, request.group) and @has_writer == (request.mode == :write)
  claim @loans.lent_to == (old @loans).lent_to
  claim @ledger.has_counts_of(old @ledger)
  claim @ledger.par
    == if is_spared or (old self).owns_slice(request.group) {
      (old @ledger).par
    } else {
      max((old @ledger).par, before.usage)
    }

  claim if is_spared or old @slice is not none or @slice_length == 0 {
    @slice == old @slice
  } else {
    @slice is some(slice)
      and slice.owner == request.group
      and slice.ends_at == @now() + @slice_length
  }

  if is_spared { return @start_bare_hold(request) }

  if not @owns_slice(request.group) { @turns_since_review += 1 }
  if not @owns_slice(request.group) and @ledger.is_ahead(request.group) {
    @waive_cooling_off(request.group)
  }

  if @slice is none and @slice_length > 0 {
    ends_at = @now() + @slice_length
    start = @ledger.slice_start(request.group)
    @slice = Slice { owner: request.group, mode: request.mode, ends_at, start }
  }

  @start_hold(request)
}

// Starts a hold for a group that goes on cooling off. That counts as a turn, but wins no slice.
fn Books.start_bare_hold(edit self, request: Request) {
  proved require @ledger.standing(request.group).holds
    < @ledger.standing(request.group).open_requests
  claim @ledger.has_changed_holds(old @ledger, request.group, 1)
  claim @has_writer == (request.mode == :write) and @loans.lent_to == (old @loans).lent_to

  @turns_since_review += 1
  @start_hold(request)
}

// Follows the start of a read that was spared sitting out.
fn Books.note_spared(edit self, ticket: Ticket, group: Size) {
  @spares.start_read(ticket, group, @ledger.meter.hold_count(group), @ledger.debt(group))
}

// This takes as much off every other group's debt.
fn Books.waive_cooling_off(edit self, group: Size) {
  @ledger.waive_cooling_off(group)
  for holder in @ledger.meter.holders {
    @loans.note_waiver(holder, @ledger.debt(holder))
    @spares.note_waiver(holder, @ledger.debt(holder))
  }
}

// Returns the only waiter that may be granted next. Nobody passes it, even if it can't enter yet,
// so a stream of readers can't starve a writer.
fn Books.next_in_line(self) -> Ticket? {
  proved require @is_sound()
  claim if result is some(ticket) {
    @requests.waiter(ticket) is some(asked)
      and (@owns_slice(asked.group) or @is_furthest_behind(asked.group))
  } else {
    every group: Int { @requests.front(group) is none }
  }

  claim if @slice is some(slice) and @requests.front(slice.owner) is some(own) { result == own }

  if @first_in_slice() is some(ticket) { return ticket }
  @requests.first_waiting(try @first_in_line())
}

// Returns the first waiter of the running slice's owner.
fn Books.first_in_slice(self) -> Ticket? { @requests.first_waiting(try @slice?.owner) }

// The same, if the lock is free for it.
fn Books.waiter_on_offer(self) -> Ticket? {
  if @is_free() { @first_in_slice() } else { none }
}

fn Books.first_in_line(self) -> Size? { @line.first(@ledger.class_usage)?.group }

// Whether a group that has no waiter would be served next, if it asked now.
fn Books.would_lead_line(self, group: Size) -> Bool {
  claim if result and @lines_up_waiters() { @is_furthest_behind(group) }

  if @slice is some(slice) and @requests.has_waiter(slice.owner) { return false }
  first = @line.first(@ledger.class_usage) else return true
  @ledger.usage(group) < first.usage
}

fn Books.has_ready_waiter(self) -> Bool {
  @first_in_line() is some(group) and not @sits_out(group, @line.size())
}

// A slice's owner may take a free lock ahead of its own waiters, but can't keep it from them by
// adding readers.
fn Books.may_reenter(self, request: Request) -> Bool {
  @is_free() or (@has_room_for(request.mode) and not @requests.has_waiter(request.group))
}

// `in_line` is how many groups are waiting, which includes the request's own.
fn Books.may_enter(self, request: Request, in_line: Size) -> Bool {
  @has_room_for(request.mode) and @is_due(request, in_line)
}

fn Books.has_room_for(self, mode: Mode) -> Bool {
  match mode {
    :write => @is_free()
    :read => not @has_writer
  }
}

// Whether nothing but holders can keep a request out, if it's next in line.
fn Books.is_due(self, request: Request, in_line: Size) -> Bool {
  if @slice is some(slice) and @is_held_up_by(slice, request) { return false }
  not @sits_out(request.group, in_line)
}

// Whether the next waiter is due, and isn't one of this group's.
fn Books.is_due_to_other(self, group: Size) -> Bool {
  proved require @is_sound()

  request = @requests.get(@next_in_line() else return false)
  request.group != group and @is_due(request, @line.size())
}

// A slice is for its owner alone, except that one which a reader won is open to other readers while
// its owner isn't waiting.
fn Books.is_held_up_by(self, slice: Slice, request: Request) -> Bool {
  if slice.owner == request.group { return false }
  slice.mode == :write or request.mode == :write or @requests.has_waiter(slice.owner)
}

// With no writer active, every request is a read, and nobody would gain by its waiting.
fn Books.sits_out(self, group: Size, in_line: Size) -> Bool {
  @is_cooling_off(group, in_line) and @ledger.has_writers()
}

// A group that's ahead of its share cools off, once its own slice is over. That's to leave the lock
// to active groups that aren't in line, so if there are none, the first in line needn't.
fn Books.is_cooling_off(self, group: Size, in_line: Size) -> Bool {
  @ledger.is_ahead(group) and in_line < @ledger.active_groups() and not @owns_slice(group)
}
