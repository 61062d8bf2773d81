// Lets time pass: charges the holders, uses up credit on a free lock, and ends slices.

part of arbiter

fn Books.move_clock(edit self, now: Ticks) {
  proved require @is_sound()
  claim @is_sound() and @now() == now and @has_charged_since(old self)
  claim @slice == @surviving_slice(old self) and identical(@requests, old @requests)
  claim every group: Int { @has_left_as(old self, group) }
  claim every group: Int {
    @ledger.standing(group).open_requests == (old @ledger).standing(group).open_requests
  }

  // A waiter gains at most a tick of credit for each tick, whatever its weight.
  claim every group: Int {
    @requests.front(group) is none
      or @ledger.lag(group)
        <= (old @ledger).lag(group) + (old @ledger).standing(group).worth(now - (old self).now())
  }

  if now == @now() { return }

  if @ledger.has_any_padding() { @drop_paddings() }
  proof @reflects_tickets()
  spec taken = self
  if @is_free() and @line.size() > 0 { @leave_lock_free(now) } else { @charge_holders(now) }
  prove every group: Int {
    @requests.front(group) is none
      or (taken.line.size() > 0 and taken.ledger.standing(group).open_requests > 0)
  }

  prove every group: Int {
    @requests.front(group) is none or @usage(group) >= taken.usage(group) >= (old self).usage(group)
  }

  prove every group: Int {
    @requests.front(group) is none
      or @ledger.par - (old @ledger).par
        <= (old @ledger).standing(group).worth(now - (old self).now())
  }

  @end_slice_if_over()
}

inline fn Books.charge_holders(edit self, now: Ticks) {
  proved require @has_lone_loan() and @has_no_padding_in_use()
  spec span = now - (old self).now()

  // On loan, a holder's debt neither grows nor wears off. Any other hold counts in full.
  claim every group: Int {
    if (old @loans).lent_to == group {
      @ledger.lag(group) == (old @ledger).lag(group)
    } else if (old @ledger).standing(group).holds > 0 {
      @usage(group) == (old self).usage(group) + (old @ledger).cost_to_holders(span)
    } else {
      @usage(group) == (old self).usage(group)
    }
  }

  claim @line.size() == 0
    or every group: Int { @ledger.has_gained_at_most(old @ledger, group, span) }

  // Just the time on loan counts as borrowed.
  claim every group: Size {
    @loans.borrowed(group)
      == (old @loans).borrowed(group) + if (old @loans).lent_to == group { span } else { 0 }
  }

  has_waiters = @line.size() > 0
  if @loans.lent_to is some(group) {
    @loans.charge(group, now - @now())
    @ledger.advance_on_loan(now, has_waiters)
  } else {
    @ledger.advance(now, has_waiters)
  }
}

// Lets time pass on a free lock that someone is waiting for. Nobody is keeping the next waiter out,
// so however slow that one is to wake, it gains no surplus.
fn Books.leave_lock_free(edit self, now: Ticks) {
  proved require @is_sound() and @is_free() and @has_no_padding_in_use()
  claim @now() == now and @has_idled_since(old self)
  claim if @slice is none and (old self).first_in_line() is some(first) {
    @ledger.has_gained_no_surplus(old @ledger, first)
  }

  if @slice is some(slice) { @waste_slice(slice, now) }
  if now == @now() { return }

  @ledger.advance_up_to_limit(now, @first_in_line() else panic("someone is waiting"))
}

// Moves the clock to `now` or the slice's end. That time uses up its owner's surplus, and if it
// keeps others from the lock, all the credit that the owner had on winning it.
// Otherwise groups that barely use their slices would stay at the front of the line.
fn Books.waste_slice(edit self, slice: Slice, now: Ticks) {
  proved require @is_sound() and @is_free() and @has_no_padding_in_use() and @slice == slice
  claim @has_idled_since(old self)
  claim @requests.front(slice.owner) is none
    or @ledger.has_gained_no_surplus(old @ledger, slice.owner)

  end = min(now, @end_of(slice))
  is_late = end < now and @has_late_alarms and @has_ready_waiter()
  wasted = (if is_late { min(now, slice.ends_at) } else { end }) - @now()
  proof @reflects_tickets()
  spec before = @ledger.standing(slice.owner)
  @ledger.advance(end)

  is_in_line = @requests.has_waiter(slice.owner)
  prove if is_in_line {
    before.open_requests > 0 and wasted == end - (old self).now()
  }

  prove @ledger.standing(slice.owner).worth(wasted) == before.worth(wasted)
    and @usage(slice.owner) == before.usage
  var up_to = @ledger.par - @ledger.full_credit(slice.owner)
  if @line.size() > Int(is_in_line) {
    up_to = max(up_to, slice.start.par)
    @ledger.note_empty_ticks(slice.owner, wasted, up_to, slice.start, @slice_length)
  }

  @ledger.spend_credit(slice.owner, wasted, up_to)
  if is_in_line { @update_line(slice.owner) }
}

inline fn Books.end_slice_if_over(edit self) {
  if @slice is some(slice) and @end_of(slice) <= @now() { @slice = none }
}

// When a slice ends, unless its owner comes or goes first.
fn Books.end_of(self, slice: Slice) -> Int {
  if @ledger.open_requests(slice.owner) > 0 { return slice.ends_at }
  min(slice.ends_at, @gone_at(slice.owner))
}

fn Books.gone_at(self, group: Size) -> Int { @ledger.left_at(group) + @linger }
