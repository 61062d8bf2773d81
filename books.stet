// The arbiter's records, and the rules by which it grants the lock.
//
// A call that's told the time lists the waiters that it lets in, in `granted`.

part of arbiter

// The turn of the group that last won the lock. `mode` is that of the request that won it, and
// `start` is how the ledger stood at that moment. It ends before `ends_at` if its owner stays away.
data Slice { owner: Size, mode: Mode, ends_at: Int, start: SliceStart }

type Books {
  slice_length: Ticks,
  linger: Ticks,
  has_late_alarms: Bool = false,
  ledger: Ledger,
  requests: Requests,
  line: Line,
  loans: Loans,
  spares: Spares,
  slice: Slice? = none,  // This is none once the slice has ended.
  has_writer: Bool = false,
  longest_ended_waits: List<Ticks> = [],

  // The turns that have begun since the last review, and how many empty costs that left on record.
  turns_since_review: Size = 0,
  empty_costs_at_review: Size = 0,
}

fn Books.new(options: Options) -> Books {
  claim result.is_sound()
    and result.is_settled()
    and result.spares_readers()
    and result.recalls_loans()

  Books {
    slice_length: options.slice,
    linger: options.linger,
    ledger: Ledger.new(options.max_credit, options.idle_after),
    requests: Requests.new(),
    line: Line.new(),
    loans: Loans.new(),
    spares: Spares.new(),
  }
}

fn Books.add_group(edit self, weight: Weight, is_borrower: Bool) {
  proved require @is_sound() and @is_settled() and @spares_readers() and @recalls_loans()
  claim @is_sound() and @is_settled() and @spares_readers() and @recalls_loans()
  claim @requests.is_like(old @requests)

  if is_borrower { @loans.add_borrower(@ledger.group_count()) }
  @ledger.add_group(weight)
  @requests.add_group()
  @longest_ended_waits.push(0)
}

fn Books.now(self) -> Ticks { @ledger.now }

inline fn Books.request(
  edit self,
  group: Size,
  mode: Mode,
  now: Ticks,
  edit granted: List<Ticket>,
) -> Ticket {
  proved require @is_sound() and group < @group_count()
  spec asked = Request { group, mode, asked_at: now }
  spec before = (old @ledger).standing(group)
  claim @now() == now and @follows(old self, granted)
  claim (old @requests).holder(result) is none and (old @requests).waiter(result) is none
  claim @requests.holder(result) == asked or @requests.waiter(result) == asked
  claim every other: Ticket { other == result or @keeps(old self, other) }
  claim every other: Int { @has_left_as(old self, other) }
  claim if before.open_requests == 0 and granted.is_empty() {
    @ledger.lag(group) <= @ledger.credit_limit(before)
  }

  granted.clear()
  @move_clock(now)
  @review_credit_if_due()
  request = Request { group, mode, asked_at: now }
  @open_request(request)

  // Coming back within a slice takes no look at the other groups.
  if @owns_slice(group) and @may_reenter(request) {
    holder = @reenter(request)

    // Another reader may have just finished cooling off.
    if mode == :read { @grant_waiters(edit granted) }
    return holder
  }

  // A request that would go to the front of the line and be granted there needn't join it.
  is_first_of_group = not @requests.has_waiter(group)
  if is_first_of_group and @would_lead_line(group) and @may_enter(request, @line.size() + 1) {
    holder = @pass_line(request)
    @grant_waiters(edit granted)
    return holder
  }

  ticket = @join_line(request)
  @grant_waiters(edit granted)
  granted.retain(other => other != ticket)
  ticket
}

// If the ticket was holding the lock, this returns its group.
inline fn Books.release(
  edit self,
  ticket: Ticket,
  now: Ticks,
  edit granted: List<Ticket>,
) -> Size? {
  proved require @is_sound()
  spec ended = (old @requests).holder(ticket) else (old @requests).waiter(ticket)
  claim @now() == now and @follows(old self, granted)
  claim result == (old @requests).holder(ticket)?.group
  claim @ledger.writers_idle_at
    == if ended?.mode == :write { now + @ledger.idle_after } else { (old @ledger).writers_idle_at }
  claim @requests.holder(ticket) is none and @requests.waiter(ticket) is none
  claim every other: Ticket { other == ticket or @keeps(old self, other) }
  claim every group: Int {
    @ledger.standing(group).open_requests
      == (old @ledger).standing(group).open_requests - Int(ended?.group == group)
  }

  claim every group: Int {
    standing = @ledger.standing(group)
    if ended is some(request) and request.group == group and standing.open_requests == 0 {
      standing.left_at == now
        and (standing.credit_on_leaving == @ledger.lag(group) or not granted.is_empty())
    } else {
      @has_left_as(old self, group)
    }
  }

  granted.clear()
  @move_clock(now)
  status = @requests.status(ticket)
  request = @requests.get(ticket)
  if status != :finished {
    @review_credit_if_due()
    @finish(ticket, request, status)
  }

  // A sleeping thread takes far longer to wake than a brief hold lasts. So inside a slice, the lock
  // stays free until the next call, and a thread of the owner's that's awake may take it first.
  if @waiter_on_offer() is none { @grant_waiters(edit granted) }
  if status == :holding { request.group } else { none }
}

fn Books.advance(edit self, now: Ticks, edit granted: List<Ticket>) {
  proved require @is_sound()
  claim @now() == now and @follows(old self, granted)
  claim every ticket: Ticket { @keeps(old self, ticket) }
  claim every group: Int { @has_left_as(old self, group) }

  granted.clear()
  @move_clock(now)
  @grant_waiters(edit granted)
}

fn Books.set_weight(
  edit self,
  group: Size,
  weight: Weight,
  now: Ticks,
  edit granted: List<Ticket>,
) {
  proved require @is_sound() and group < @group_count()
  spec before = (old @ledger).standing(group)
  claim @now() == now and @follows(old self, granted)
  claim every ticket: Ticket { @keeps(old self, ticket) }
  claim every other: Int { other == group or @has_left_as(old self, other) }
  claim @ledger.standing(group).weight == weight
    and @ledger.standing(group).left_at == before.left_at
  claim every other: Int {
    @ledger.standing(other).open_requests == (old @ledger).standing(other).open_requests
  }

  granted.clear()
  @move_clock(now)
  if weight != @ledger.weight(group) { @change_weight(group, weight) }
  @grant_waiters(edit granted)
}

fn Books.change_weight(edit self, group: Size, weight: Weight) {
  proved require @is_sound() and group < @group_count()
  spec before = (old @ledger).standing(group)
  claim @is_sound() and @ledger.standing(group).weight == weight

  // It changes no charge, no other group's standing and nobody's being active.
  claim @is_as_old_as(old self) and @ledger.differs_in(old @ledger, group)
  claim @ledger.par == (old @ledger).par and @ledger.standing(group).is_active == before.is_active
  claim @ledger.standing(group).keeps_lead_or_place(before, @ledger.par)

  // It starts or ends no hold, slice or loan.
  claim identical(@requests, old @requests) and @slice == old @slice
  claim @loans.lent_to == (old @loans).lent_to and @ledger.standing(group).left_at == before.left_at

  @loans.set_weight(group, from: @ledger.weight(group), to: weight)
  @spares.set_weight(group, from: @ledger.weight(group), to: weight)
  @ledger.set_weight(group, weight)
  @update_line(group)
}

// Says when the first in line may next be let in, recall a loan or get one, or else lose its place
// to one who may.
fn Books.line_alarm(self) -> Alarm? {
  group = try @first_in_line()
  ticket = try @requests.first_waiting(group)
  var at = sooner(@held_up_until(@requests.get(ticket)), @stays_first_until(group))
  if @loans.is_borrower(group) { at = sooner(at, @loan_held_up_until(group)) }
  Alarm { at: try at, ticket }
}

// When the first in line may be let in, if time is all that holds it up. This ignores whether the
// lock is held, so that it stays put while a slice's owner comes and goes.
fn Books.held_up_until(self, request: Request) -> Ticks? {
  var at = @now()
  if @sits_out(request.group, @line.size()) { at = try @ledger.stays_ahead_until(request.group) }

  if @slice is some(slice) and @is_held_up_by(slice, request) {
    at = max(at, try Ticks.of(@alarm_for(slice)))
  }

  if at > @now() { at } else { none }
}

// The same, for a borrower's loan. That waits for the end of any slice, even one that's open to
// readers.
fn Books.loan_held_up_until(self, group: Size) -> Ticks? {
  if not @sits_out(group, @line.size()) { return none }

  var at = @now()
  if @exceeded_limit(group) is some(limit) { at = try @ledger.stays_ahead_until(group, limit) }
  if @slice is some(slice) { at = max(at, try Ticks.of(@alarm_for(slice))) }
  if at > @now() { at } else { none }
}

// When to look whether a slice has ended. If its owner has come back, this stays where the owner's
// leaving put it until that time has passed. Otherwise each brief hold would put the alarm off and
// then bring it forward, and a waiter would have to be woken to hear of that.
fn Books.alarm_for(self, slice: Slice) -> Int {
  gone_at = @gone_at(slice.owner)
  if gone_at > @now() { min(slice.ends_at, gone_at) } else { slice.ends_at }
}

// Returns a time before which nobody passes the first in line, or none if time alone can't do that.
// A group's own readers can put it behind another, whose reader may then join them.
fn Books.stays_first_until(self, group: Size) -> Ticks? {
  if @line.size() == 1 { return none }
  if @slice is some(slice) and slice.owner == group { return Ticks.of(slice.ends_at) }
  if not @ledger.meter.is_holding(group) { return none }
  if @ledger.has_padding(group) { return Ticks.of(@now() + 1) }
  @ledger.stays_behind_until(group, (try @line.first_resting()).usage, @is_lent())
}

internal fn sooner(a: Ticks?, b: Ticks?) -> Ticks? {
  if a is some(first) and b is some(second) { min(first, second) } else { a else b }
}

fn Books.longest_wait(self, group: Size) -> Ticks {
  ended = @longest_ended_waits[group]
  oldest = @requests.first_waiting(group) else return ended
  max(ended, @now() - @requests.get(oldest).asked_at)
}

fn Books.move_clock(edit self, now: Ticks) {
  proved require @is_sound()
  claim @is_sound() and @now() == now and @has_charged_since(old self)
  claim @slice == @surviving_slice(old self) and identical(@requests, old @requests)
  claim every group: Int { @has_left_as(old self, group) }
  claim every group: Int {
    @ledger.standing(group).open_requests == (old @ledger).standing(group).open_requests
  }

  // A waiter gains at most a tick of credit for each tick, whatever its weight.
  claim every group: Int {
    @requests.front(group) is none
      or @ledger.lag(group)
        <= (old @ledger).lag(group) + (old @ledger).standing(group).worth(now - (old self).now())
  }

  if now == @now() { return }

  if @ledger.has_any_padding() { @drop_paddings() }
  proof @reflects_tickets()
  spec taken = self
  if @is_free() and @line.size() > 0 { @leave_lock_free(now) } else { @charge_holders(now) }
  prove every group: Int {
    @requests.front(group) is none
      or (taken.line.size() > 0 and taken.ledger.standing(group).open_requests > 0)
  }

  prove every group: Int {
    @requests.front(group) is none or @usage(group) >= taken.usage(group) >= (old self).usage(group)
  }

  prove every group: Int {
    @requests.front(group) is none
      or @ledger.par - (old @ledger).par
        <= (old @ledger).standing(group).worth(now - (old self).now())
  }

  @end_slice_if_over()
}

// Drops the padding of the groups whose turn it is, before any time passes in that turn.
fn Books.drop_paddings(edit self) {
  proved require @is_sound()
  claim @has_only_lost_padding_since(old self) and @has_no_padding_in_use()

  if @slice is some(slice) { @drop_padding(slice.owner) }
  holders = @ledger.holders_with_padding()
  for done, holder in holders {
    invariant @has_only_lost_padding_since(old self)
    invariant @slice is not some(slice) or @ledger.standing(slice.owner).padding == 0
    invariant every at in 0..done { @ledger.standing(holders[at]).padding == 0 }

    @drop_padding(holder)
  }
}

fn Books.drop_padding(edit self, group: Size) {
  proved require @is_sound()
  claim @has_only_lost_padding_since(old self) and @ledger.standing(group).padding == 0

  if not @ledger.has_padding(group) { return }

  @ledger.drop_padding(group)
  @update_line(group)
}

inline fn Books.charge_holders(edit self, now: Ticks) {
  proved require @has_lone_loan() and @has_no_padding_in_use()
  spec span = now - (old self).now()

  // On loan, a holder's debt neither grows nor wears off. Any other hold counts in full.
  claim every group: Int {
    if (old @loans).lent_to == group {
      @ledger.lag(group) == (old @ledger).lag(group)
    } else if (old @ledger).standing(group).holds > 0 {
      @usage(group) == (old self).usage(group) + (old @ledger).cost_to_holders(span)
    } else {
      @usage(group) == (old self).usage(group)
    }
  }

  claim @line.size() == 0
    or every group: Int { @ledger.has_gained_at_most(old @ledger, group, span) }

  // Just the time on loan counts as borrowed.
  claim every group: Size {
    @loans.borrowed(group)
      == (old @loans).borrowed(group) + if (old @loans).lent_to == group { span } else { 0 }
  }

  has_waiters = @line.size() > 0
  if @loans.lent_to is some(group) {
    @loans.charge(group, now - @now())
    @ledger.advance_on_loan(now, has_waiters)
  } else {
    @ledger.advance(now, has_waiters)
  }
}

inline fn Books.end_slice_if_over(edit self) {
  if @slice is some(slice) and @end_of(slice) <= @now() { @slice = none }
}

// When a slice ends, unless its owner comes or goes first.
fn Books.end_of(self, slice: Slice) -> Int {
  if @ledger.open_requests(slice.owner) > 0 { return slice.ends_at }
  min(slice.ends_at, @gone_at(slice.owner))
}

fn Books.gone_at(self, group: Size) -> Int { @ledger.left_at(group) + @linger }

// Lets time pass on a free lock that someone is waiting for. Nobody is keeping the next waiter out,
// so however slow that one is to wake, it gains no surplus.
fn Books.leave_lock_free(edit self, now: Ticks) {
  proved require @is_sound() and @is_free() and @has_no_padding_in_use()
  claim @now() == now and @has_idled_since(old self)
  claim if @slice is none and (old self).first_in_line() is some(first) {
    @ledger.has_gained_no_surplus(old @ledger, first)
  }

  if @slice is some(slice) { @waste_slice(slice, now) }
  if now == @now() { return }

  @ledger.advance_up_to_limit(now, @first_in_line() else panic("someone is waiting"))
}

// Moves the clock to `now` or the slice's end. That time uses up its owner's surplus, and if it
// keeps others from the lock, all the credit that the owner had on winning it.
// Otherwise groups that barely use their slices would stay at the front of the line.
fn Books.waste_slice(edit self, slice: Slice, now: Ticks) {
  proved require @is_sound() and @is_free() and @has_no_padding_in_use() and @slice == slice
  claim @has_idled_since(old self)
  claim @requests.front(slice.owner) is none
    or @ledger.has_gained_no_surplus(old @ledger, slice.owner)

  end = min(now, @end_of(slice))
  is_late = end < now and @has_late_alarms and @has_ready_waiter()
  wasted = (if is_late { min(now, slice.ends_at) } else { end }) - @now()
  proof @reflects_tickets()
  spec before = @ledger.standing(slice.owner)
  @ledger.advance(end)

  is_in_line = @requests.has_waiter(slice.owner)
  prove if is_in_line {
    before.open_requests > 0 and wasted == end - (old self).now()
  }

  prove @ledger.standing(slice.owner).worth(wasted) == before.worth(wasted)
    and @usage(slice.owner) == before.usage
  var up_to = @ledger.par - @ledger.full_credit(slice.owner)
  if @line.size() > Int(is_in_line) {
    up_to = max(up_to, slice.start.par)
    @ledger.note_empty_ticks(slice.owner, wasted, up_to, slice.start, @slice_length)
  }

  @ledger.spend_credit(slice.owner, wasted, up_to)
  if is_in_line { @update_line(slice.owner) }
}

fn Books.has_ready_waiter(self) -> Bool {
  @first_in_line() is some(group) and not @sits_out(group, @line.size())
}

fn Books.first_in_line(self) -> Size? { @line.first(@ledger.class_usage)?.group }

// Whether a group that has no waiter would be served next, if it asked now.
fn Books.would_lead_line(self, group: Size) -> Bool {
  claim if result and @lines_up_waiters() { @is_furthest_behind(group) }

  if @slice is some(slice) and @requests.has_waiter(slice.owner) { return false }
  first = @line.first(@ledger.class_usage) else return true
  @ledger.usage(group) < first.usage
}

// This has to follow a change to a group's first waiter, or to whether it holds the lock.
fn Books.update_line(edit self, group: Size) {
  claim @is_in_place(group) and identical(self, Books { ..old self, line: @line })
  claim @keeps_others_in_line(old self, group)

  if @requests.first_waiting(group) is some(ticket) {
    entry = Entry { group, usage: @ledger.usage(group), arrival: ticket.serial }
    @line.put(entry, @ledger.meter.is_holding(group), @ledger.class_usage)
  } else {
    @line.remove(group)
  }
}

inline fn Books.grant_waiters(edit self, edit granted: List<Ticket>) {
  proved require @is_sound() and granted.is_empty()
  claim @is_sound()
    and @is_settled()
    and @spares_readers()
    and @recalls_loans()
    and @has_granted_since(old self, granted)

  if @is_lent() { @recall_if_wanted() }
  while not @has_writer and @next_in_line() is some(ticket) {
    invariant @is_sound() and @recalls_loans() and @has_granted_since(old self, granted)

    proof @reflects_tickets()
    proof @has_only_readers()
    request = @requests.get(ticket)
    if @may_enter(request, @line.size()) {
      @grant(ticket)
    } else if @may_lend_to(request.group) {
      @lend(ticket)
    } else {
      return
    }

    granted.push(ticket)
  }

  proof @has_only_readers()
}

// Lets in a waiter that isn't sitting out. So if its group is cooling off, it's a spared read.
fn Books.grant(edit self, ticket: Ticket) {
  proved require @is_sound() and not @is_lent()
  proved require @requests.waiter(ticket) is some(asked)
    and @has_room_for(asked.mode)
    and @is_entitled(asked, @slice)
  claim @is_sound() and not @is_lent() and @has_granted_since(old self, [ticket])
  claim (old @requests).waiter(ticket) is some(asked)
    and not @has_let_off(old self, asked.group, (old @requests).waiting_groups())

  proof @reflects_tickets()
  request = @requests.get(ticket)
  is_spared = @is_cooling_off(request.group, @line.size())
  @requests.promote(ticket)
  @start_turn(request, is_spared)
  if is_spared { @note_spared(ticket, request.group) }
  @end_wait(request)
  proof @ledger.is_free_without_holds()
}

// Every loan begins here.
fn Books.lend(edit self, ticket: Ticket) {
  // The lock would have stayed free, and no waiting group is further behind than the borrower.
  proved require @is_sound() and @is_free() and @slice is none and @all_sit_out()
  proved require @requests.waiter(ticket) is some(asked)
    and @loans.is_borrower(asked.group)
    and @is_furthest_behind(asked.group)
  claim @is_sound() and @recalls_loans() and @has_granted_since(old self, [ticket])

  // It starts no slice, and changes nobody's debt or credit.
  claim @slice is none and every group: Int { @ledger.lag(group) == (old @ledger).lag(group) }

  proof @reflects_tickets()
  proof @ledger.is_free_without_holds()
  request = @requests.get(ticket)
  @requests.promote(ticket)
  @turns_since_review += 1
  @start_hold(request)
  @end_wait(request)
  @loans.lend(request.group)
  proof @ledger.is_free_without_holds()
}

// Enters a request in the ledger. One of the next three functions has to follow.
inline fn Books.open_request(edit self, request: Request) {
  proved require @is_sound()
  spec before = (old @ledger).standing(request.group)
  claim @is_sound_but(request) and @is_as_old_as(old self) and @is_free() == (old self).is_free()
  claim @slice == old @slice
    and @has_writer == old @has_writer
    and identical(@requests, old @requests)
  claim every group: Int { @has_left_as(old self, group) }
  claim if before.open_requests == 0 { @ledger.lag(request.group) <= @ledger.credit_limit(before) }

  proof @reflects_tickets()
  @ledger.open_request(request.group, request.mode)
}

// Starts a hold for the slice's owner.
fn Books.reenter(edit self, request: Request) -> Ticket {
  proved require @is_sound_but(request)
    and @owns_slice(request.group)
    and request.group < @group_count()
    and @has_room_for(request.mode)
  claim @has_issued(old self, result) and @requests.holder(result) == request
  claim (old @requests).is_next(result)
    and @slice == old @slice
    and @ledger.par == (old @ledger).par

  proof @reflects_tickets()
  @start_hold(request)
  if @requests.has_waiter(request.group) { @update_line(request.group) }
  proof @ledger.is_free_without_holds()
  @requests.add_holder(request)
}

// Starts a turn for a group that has no waiter.
inline fn Books.pass_line(edit self, request: Request) -> Ticket {
  proved require @is_sound_but(request)
    and request.group < @group_count()
    and @has_room_for(request.mode)
  proved require @requests.front(request.group) is none and @is_entitled(request, @slice)
  claim @has_issued(old self, result) and @requests.holder(result) == request
  claim @is_fair_since(old self, old @slice)
  claim @ledger.par == (old @ledger).par or @ledger.par == @usage(request.group)
  claim not @has_let_off(old self, request.group, (old @requests).waiting_groups() + 1)

  proof @reflects_tickets()
  @recall_loan()
  is_spared = @is_cooling_off(request.group, @line.size() + 1)
  @start_turn(request, is_spared)
  proof @ledger.is_free_without_holds()
  ticket = @requests.add_holder(request)
  if is_spared { @note_spared(ticket, request.group) }
  ticket
}

inline fn Books.join_line(edit self, request: Request) -> Ticket {
  proved require @is_sound_but(request) and request.group < @group_count()
  claim @has_issued(old self, result)
    and @requests.waiter(result) == request
    and @requests.holder(result) is none
  claim @slice == old @slice and @ledger.par == (old @ledger).par

  is_first_of_group = not @requests.has_waiter(request.group)
  ticket = @requests.add_waiter(request)
  if is_first_of_group { @update_line(request.group) }
  ticket
}

// Ends a hold or a wait.
inline fn Books.finish(edit self, ticket: Ticket, request: Request, status: Status) {
  proved require @is_sound()
  proved require if status == :holding {
    @requests.holder(ticket) == request
  } else {
    @requests.waiter(ticket) == request
  }

  claim @is_sound() and @is_as_old_as(old self) and @differs_in(old self, ticket)
  claim @slice == @surviving_slice(old self)
  claim @ledger.writers_idle_at
    == if request.mode == :write {
      @now() + @ledger.idle_after
    } else {
      (old @ledger).writers_idle_at
    }

  claim @requests.holder(ticket) is none and @requests.waiter(ticket) is none
  claim every group: Int {
    @ledger.standing(group).open_requests
      == (old @ledger).standing(group).open_requests - Int(request.group == group)
  }

  claim every group: Int {
    standing = @ledger.standing(group)
    if group == request.group and standing.open_requests == 0 {
      standing.left_at == @now() and standing.credit_on_leaving == @ledger.lag(group)
    } else {
      @has_left_as(old self, group)
    }
  }

  proof @reflects_tickets()
  @requests.finish(ticket)
  proof @requests.is_truthful()
  if @ledger.has_any_padding() and @ledger.open_requests(request.group) == 1 {
    @ledger.drop_padding(request.group)
  }

  if status == :holding { @end_hold(ticket, request.group) } else { @end_wait(request) }
  @ledger.close_request(request.group, request.mode)
  @end_slice_if_over()
}

// Starts the hold of the request that's next in line, and a slice if none is running. A read that
// was spared sitting out gets only the hold, so its group goes on cooling off.
fn Books.start_turn(edit self, request: Request, is_spared: Bool) {
  proved require @ledger.standing(request.group).holds
    < @ledger.standing(request.group).open_requests
  spec before = (old @ledger).standing(request.group)
  claim @ledger.standing(request.group) == Standing { ..before, holds: before.holds + 1 }
  claim @ledger.differs_in(old @ledger, request.group) and @has_writer == (request.mode == :write)
  claim @loans.lent_to == (old @loans).lent_to
  claim @group_count() == (old self).group_count()
    and @ledger.active_groups() == (old @ledger).active_groups()
  claim @ledger.par
    == if is_spared or (old self).owns_slice(request.group) {
      (old @ledger).par
    } else {
      max((old @ledger).par, before.usage)
    }

  claim if is_spared or old @slice is not none or @slice_length == 0 {
    @slice == old @slice
  } else {
    @slice is some(slice)
      and slice.owner == request.group
      and slice.ends_at == @now() + @slice_length
  }

  if not @owns_slice(request.group) { @turns_since_review += 1 }
  if is_spared { return @start_hold(request) }

  if not @owns_slice(request.group) and @ledger.is_ahead(request.group) {
    @waive_cooling_off(request.group)
  }

  if @slice is none and @slice_length > 0 {
    ends_at = @now() + @slice_length
    start = @ledger.slice_start(request.group)
    @slice = Slice { owner: request.group, mode: request.mode, ends_at, start }
  }

  @start_hold(request)
}

// Follows the start of a read that was spared sitting out.
fn Books.note_spared(edit self, ticket: Ticket, group: Size) {
  @spares.start_read(ticket, group, @ledger.meter.hold_count(group), @ledger.debt(group))
}

// This takes as much off every other group's debt.
fn Books.waive_cooling_off(edit self, group: Size) {
  @ledger.waive_cooling_off(group)
  for holder in @ledger.meter.holders {
    @loans.note_waiver(holder, @ledger.debt(holder))
    @spares.note_waiver(holder, @ledger.debt(holder))
  }
}

// Returns the only waiter that may be granted next. Nobody passes it, even if it can't enter yet,
// so a stream of readers can't starve a writer.
fn Books.next_in_line(self) -> Ticket? {
  proved require @is_sound()
  claim if result is some(ticket) {
    @requests.waiter(ticket) is some(asked)
      and (@owns_slice(asked.group) or @is_furthest_behind(asked.group))
  } else {
    every group: Int { @requests.front(group) is none }
  }

  claim if @slice is some(slice) and @requests.front(slice.owner) is some(own) { result == own }

  if @first_in_slice() is some(ticket) { return ticket }
  @requests.first_waiting(try @first_in_line())
}

// Returns the first waiter of the running slice's owner.
fn Books.first_in_slice(self) -> Ticket? { @requests.first_waiting(try @slice?.owner) }

// The same, if the lock is free for it.
fn Books.waiter_on_offer(self) -> Ticket? {
  if @is_free() { @first_in_slice() } else { none }
}

// A slice's owner may take a free lock ahead of its own waiters, but can't keep it from them by
// adding readers.
fn Books.may_reenter(self, request: Request) -> Bool {
  @is_free() or (@has_room_for(request.mode) and not @requests.has_waiter(request.group))
}

// `in_line` is how many groups are waiting, which includes the request's own.
fn Books.may_enter(self, request: Request, in_line: Size) -> Bool {
  @has_room_for(request.mode) and @is_due(request, in_line)
}

// Whether nothing but holders can keep a request out, if it's next in line.
fn Books.is_due(self, request: Request, in_line: Size) -> Bool {
  if @slice is some(slice) and @is_held_up_by(slice, request) { return false }
  not @sits_out(request.group, in_line)
}

// Whether the next waiter is due, and isn't one of this group's.
fn Books.is_due_to_other(self, group: Size) -> Bool {
  proved require @is_sound()

  request = @requests.get(@next_in_line() else return false)
  request.group != group and @is_due(request, @line.size())
}

// With no writer active, every request is a read, and nobody would gain by its waiting.
fn Books.sits_out(self, group: Size, in_line: Size) -> Bool {
  @is_cooling_off(group, in_line) and @ledger.has_writers()
}

// A group that's ahead of its share cools off, once its own slice is over. That's to leave the lock
// to active groups that aren't in line, so if there are none, the first in line needn't.
fn Books.is_cooling_off(self, group: Size, in_line: Size) -> Bool {
  @ledger.is_ahead(group) and in_line < @ledger.active_groups() and not @owns_slice(group)
}

// Whether the first in line gets a loan, if it can't have its turn.
fn Books.may_lend_to(self, group: Size) -> Bool {
  @loans.is_borrower(group) and @is_free() and @slice is none and @exceeded_limit(group) is none
}

// If debt that a group has added since a recall is still there, this returns the debt that it has
// to get down to.
fn Books.exceeded_limit(self, group: Size) -> i128? {
  limit = try @loans.debt_limit(group)
  if @ledger.debt(group) > limit { limit } else { none }
}

fn Books.is_lent(self) -> Bool { @loans.lent_to is not none }

// If the first in line is sitting out, so is every waiter.
fn Books.recall_if_wanted(edit self) {
  proved require @is_sound()
  claim @is_sound() and @recalls_loans()

  if @has_ready_waiter() { @recall_loan() }
}

// If the lock is on loan, this makes that an ordinary hold.
fn Books.recall_loan(edit self) {
  if @loans.lent_to is some(group) { @loans.recall(group, @ledger.debt(group)) }
}

fn Books.is_free(self) -> Bool { @ledger.meter.is_free() }

fn Books.has_room_for(self, mode: Mode) -> Bool {
  match mode {
    :write => @is_free()
    :read => not @has_writer
  }
}

// A slice is for its owner alone, except that one which a reader won is open to other readers while
// its owner isn't waiting.
fn Books.is_held_up_by(self, slice: Slice, request: Request) -> Bool {
  if slice.owner == request.group { return false }
  slice.mode == :write or request.mode == :write or @requests.has_waiter(slice.owner)
}

fn Books.owns_slice(self, group: Size) -> Bool { @slice?.owner == group }

// Follows a request's leaving its queue, whether it was granted or withdrawn.
fn Books.end_wait(edit self, request: Request) {
  claim @is_in_place(request.group) and @keeps_others_in_line(old self, request.group)

  waited = @now() - request.asked_at
  if waited > @longest_ended_waits[request.group] { @longest_ended_waits[request.group] = waited }
  @update_line(request.group)
}

inline fn Books.start_hold(edit self, request: Request) {
  proved require @ledger.standing(request.group).holds
    < @ledger.standing(request.group).open_requests

  if @loans.is_borrower(request.group) { @lift_limit_if_met(request.group) }
  @has_writer = request.mode == :write
  @ledger.start_hold(request.group)
}

// Only a hold adds to a debt, so it's enough to do this before each one begins.
fn Books.lift_limit_if_met(edit self, group: Size) {
  if @exceeded_limit(group) is none and not @ledger.meter.is_holding(group) {
    @loans.lift_limit(group)
  }
}

fn Books.end_hold(edit self, ticket: Ticket, group: Size) {
  @has_writer = false
  @loans.end()  // A loan is the only hold.
  if @spares.has_read(group) {
    debt = @spares.end_hold(ticket, group, @ledger.meter.hold_count(group), @ledger.debt(group))
    @ledger.lower_debt(group, debt)
  }

  @ledger.end_hold(group)
  if @requests.has_waiter(group) { @update_line(group) }
}
