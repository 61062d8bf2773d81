// Works out when `advance` is next needed.

part of arbiter

// Says when the first in line may next be let in, recall a loan or get one, or else lose its place
// to one who may.
fn Books.line_alarm(self) -> Alarm? {
  group = try @first_in_line()
  ticket = try @requests.first_waiting(group)
  var at = sooner(@held_up_until(@requests.get(ticket)), @stays_first_until(group))
  if @loans.is_borrower(group) { at = sooner(at, @loan_held_up_until(group)) }
  Alarm { at: try at, ticket }
}

// When the first in line may be let in, if time is all that holds it up. This ignores whether the
// lock is held, so that it stays put while a slice's owner comes and goes.
fn Books.held_up_until(self, request: Request) -> Ticks? {
  var at = @now()
  if @sits_out(request.group, @line.size()) { at = try @ledger.stays_ahead_until(request.group) }

  if @slice is some(slice) and @is_held_up_by(slice, request) {
    at = max(at, try Ticks.of(@alarm_for(slice)))
  }

  if at > @now() { at } else { none }
}

// The same, for a borrower's loan. That waits for the end of any slice, even one that's open to
// readers.
fn Books.loan_held_up_until(self, group: Size) -> Ticks? {
  if not @sits_out(group, @line.size()) { return none }

  var at = @now()
  if @exceeded_limit(group) is some(limit) { at = try @ledger.stays_ahead_until(group, limit) }
  if @slice is some(slice) { at = max(at, try Ticks.of(@alarm_for(slice))) }
  if at > @now() { at } else { none }
}

// When to look whether a slice has ended. If its owner has come back, this stays where the owner's
// leaving put it until that time has passed. Otherwise each brief hold would put the alarm off and
// then bring it forward, and a waiter would have to be woken to hear of that.
fn Books.alarm_for(self, slice: Slice) -> Int {
  gone_at = @gone_at(slice.owner)
  if gone_at > @now() { min(slice.ends_at, gone_at) } else { slice.ends_at }
}

// Returns a time before which nobody passes the first in line, or none if time alone can't do that.
// A group's own readers can put it behind another, whose reader may then join them.
fn Books.stays_first_until(self, group: Size) -> Ticks? {
  if @line.size() == 1 { return none }
  if @slice is some(slice) and slice.owner == group { return Ticks.of(slice.ends_at) }
  if not @ledger.meter.is_holding(group) { return none }
  if @ledger.has_padding(group) { return Ticks.of(@now() + 1) }
  @ledger.stays_behind_until(group, (try @line.first_resting()).usage, @is_lent())
}

internal fn sooner(a: Ticks?, b: Ticks?) -> Ticks? {
  if a is some(first) and b is some(second) { min(first, second) } else { a else b }
}
