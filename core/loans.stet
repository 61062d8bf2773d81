// Knows which groups are borrowers, which of them has the lock on loan, and which may borrow.
//
// After a recall, a group can't borrow until the debt that it adds from then on has worn off. That
// part of a debt wears off first, so it's enough to mark how much the rest is. ledger.stet explains
// debts and marks.

import ./ledger { rescale }
import ./units { Ticks, Weight }

// The mark `debt_limit` is set from a recall until the group next begins to hold the lock with no
// more debt.
type Borrower { borrowed: Int = 0, debt_limit: i128? = none }

pub type Loans {
  // This reaches only as far as the last borrower, so a lock without any pays nothing for it.
  borrowers: List<Borrower?> = [],

  // This is none once the loan has been recalled, since it's then an ordinary hold.
  pub readonly lent_to: Size? = none,
}

pub fn Loans.new() -> Loans {
  claim result.lent_to is none

  Loans {}
}

pub fn Loans.add_borrower(edit self, group: Size) {
  @borrowers.grow_to(group + 1, none)
  @borrowers[group] = Borrower {}
}

// How long a group has had the lock on loan.
pub fn Loans.borrowed(self, group: Size) -> Int { @find(group)?.borrowed else 0 }

pub fn Loans.is_borrower(self, group: Size) -> Bool { @find(group) is not none }

// The most debt with which a borrower may borrow, or none if there's no limit.
pub fn Loans.debt_limit(self, group: Size) -> i128? { try @find(group)?.debt_limit }

pub fn Loans.lend(edit self, group: Size) { @lent_to = group }

pub fn Loans.charge(edit self, group: Size, ticks: Ticks) { @borrower(group).borrowed += ticks }

// Ends the loan, if there is one.
pub fn Loans.end(edit self) { @lent_to = none }

// Makes the loan an ordinary hold, given the debt that its group has now.
pub fn Loans.recall(edit self, group: Size, debt: i128) {
  @lent_to = none
  @borrower(group).debt_limit = debt
}

// Lowers a holder's mark to its debt, once some has been waived. Otherwise the waiver would excuse
// what it adds later.
pub fn Loans.note_waiver(edit self, group: Size, debt: i128) {
  limit = @debt_limit(group) else return
  @borrower(group).debt_limit = min(limit, debt)
}

// Rescales a group's mark for its new weight.
pub fn Loans.set_weight(edit self, group: Size, from: Weight, to: Weight) {
  limit = @debt_limit(group) else return
  @borrower(group).debt_limit = rescale(limit, from, to)
}

// Lifts a group's limit, so that debt from its later turns doesn't stop it borrowing.
pub fn Loans.lift_limit(edit self, group: Size) { @borrower(group).debt_limit = none }

inline fn Loans.find(self, group: Size) -> edit Borrower? {
  if group >= @borrowers.size { return none }
  try @borrowers[group]
}

fn Loans.borrower(self, group: Size) -> edit Borrower {
  @find(group) else panic("only a borrower has loans")
}
