// Knows which groups are borrowers, and which of them has the lock on loan.

import ./units { Ticks }

type Borrower { borrowed: Int = 0 }

pub type Loans {
  // This reaches only as far as the last borrower, so a lock without any pays nothing for it.
  borrowers: List<Borrower?> = [],

  // This is none once the loan has been recalled, since it's then an ordinary hold.
  pub readonly lent_to: Size? = none,
}

pub fn Loans.new() -> Loans { Loans {} }

pub fn Loans.add_borrower(edit self, group: Size) {
  @borrowers.grow_to(group + 1, none)
  @borrowers[group] = Borrower {}
}

// How long a group has had the lock on loan.
pub fn Loans.borrowed(self, group: Size) -> Int { @find(group)?.borrowed else 0 }

pub fn Loans.may_borrow(self, group: Size) -> Bool { @find(group) is not none }

pub fn Loans.lend(edit self, group: Size) { @lent_to = group }

// Counts time that has passed as borrowed, if the lock is on loan.
pub fn Loans.charge(edit self, ticks: Ticks) {
  if @lent_to is some(group) { @borrower(group).borrowed += ticks }
}

// Ends the loan, if there is one.
pub fn Loans.end(edit self) { @lent_to = none }

inline fn Loans.find(self, group: Size) -> edit Borrower? {
  if group >= @borrowers.size { return none }
  try @borrowers[group]
}

fn Loans.borrower(self, group: Size) -> edit Borrower {
  @find(group) else panic("the lock is lent only to borrowers")
}
