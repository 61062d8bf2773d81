// Lends the lock to borrowers that are sitting out, and recalls it.

part of arbiter

// Whether the first in line gets a loan, if it can't have its turn.
fn Books.may_lend_to(self, group: Size) -> Bool {
  @loans.is_borrower(group) and @is_free() and @slice is none and @exceeded_limit(group) is none
}

// Every loan begins here.
fn Books.lend(edit self, ticket: Ticket) {
  // The lock would have stayed free, and no waiting group is further behind than the borrower.
  proved require @is_sound() and @is_free() and @slice is none and @all_sit_out()
  proved require @requests.waiter(ticket) is some(asked)
    and @loans.is_borrower(asked.group)
    and @is_furthest_behind(asked.group)
  claim @is_sound() and @recalls_loans() and @has_granted_since(old self, [ticket])

  // It starts no slice, and changes nobody's debt or credit.
  claim @slice is none and every group: Int { @ledger.lag(group) == (old @ledger).lag(group) }

  proof @reflects_tickets()
  proof @ledger.is_free_without_holds()
  request = @requests.get(ticket)
  @requests.promote(ticket)
  @start_bare_hold(request)
  @end_wait(request)
  proof @ledger.is_free_without_holds()
  prove @is_sound() and @has_granted_since(old self, [ticket])
  @loans.lend(request.group)
}

fn Books.is_lent(self) -> Bool { @loans.lent_to is not none }

// If the first in line is sitting out, so is every waiter.
fn Books.recall_if_wanted(edit self) {
  proved require @is_sound()
  claim @is_sound() and @recalls_loans()

  if @has_ready_waiter() { @recall_loan() }
}

// If the lock is on loan, this makes that an ordinary hold.
fn Books.recall_loan(edit self) {
  if @loans.lent_to is some(group) { @loans.recall(group, @ledger.debt(group)) }
}

// If debt that a group has added since a recall is still there, this returns the debt that it has
// to get down to.
fn Books.exceeded_limit(self, group: Size) -> i128? {
  limit = try @loans.debt_limit(group)
  if @ledger.debt(group) > limit { limit } else { none }
}

// Only a hold adds to a debt, so it's enough to do this before each one begins.
fn Books.lift_limit_if_met(edit self, group: Size) {
  if @exceeded_limit(group) is none and not @ledger.meter.is_holding(group) {
    @loans.lift_limit(group)
  }
}
