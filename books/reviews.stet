// When surplus credit goes.
//
// Once no group is ahead, a *review* cuts the credit of all who hold or wait for the lock by the
// same usage, until a holder has just `max_credit` and the arrears for empty slices. It stops short
// of that if a waiter would be left with less, since the difference is what that one owes the
// holder.

part of arbiter

// Credit matters only once a request begins or ends, so it's enough to do this before each of
// those. A review looks at many groups, so it waits for a turn to begin for each of them. That
// keeps calls as fast however many there are.
inline fn Books.review_credit_if_due(edit self) {
  proved require @is_sound()
  claim @has_only_lost_credit_since(old self)

  if not @ledger.may_hold_surplus { return }
  if @turns_since_review < @line.resting_size() + @empty_costs_at_review { return }
  if @ledger.is_anyone_ahead() or not @ledger.is_surplus_held() { return }

  @turns_since_review = 0
  if not @could_cuts_swap_places() { @review_credit() }
}

// Overlapping readers are each cut by their own amount. If one is also in line, that could take the
// turn of a group that it's giving way for.
fn Books.could_cuts_swap_places(self) -> Bool {
  @ledger.meter.holders.size > 1 and @line.size() > max(@line.resting_size(), 1)
}

fn Books.review_credit(edit self) {
  proved require @is_sound()
  claim @has_only_lost_credit_since(old self)

  arrears = @ledger.total_arrears()
  waiters = @credit_of_waiters()
  var most: i128 = 0
  for place in 0..@ledger.meter.holders.size {
    invariant @has_only_lost_credit_since(old self)

    holder = @ledger.meter.holders[place]
    cut = @cut_for(holder, arrears, waiters)
    @cut_credit(holder, cut)
    most = max(most, cut)
  }

  if most > 0 { @cut_waiters_credit(most) }
  @ledger.review_empty_costs(most, @slice_length)
  @empty_costs_at_review = @ledger.empty_cost_count()
}

// The least credit of any group that only waits, and the most of any that's a newcomer.
data WaitersCredit { least: i128, newcomer: i128? }

fn Books.credit_of_waiters(self) -> WaitersCredit? {
  claim result is not some(waiters) or (waiters.newcomer else 0) >= 0

  if @line.resting_size() == 0 { return none }

  var least = i128.max_value(), newcomer: i128? = none
  for Entry { group, .. } in @line.resting_entries() {
    credit = @ledger.credit(group)
    least = min(least, credit)
    if @ledger.is_newcomer(group) { newcomer = max(newcomer else 0, credit) }
  }

  WaitersCredit { least, newcomer }
}

// How much credit a holder loses, which is none if this is negative. Its own arrears count only
// while others wait, since they're the ones who are owed.
fn Books.cut_for(self, holder: Size, arrears: i128, waiters: WaitersCredit?) -> i128 {
  proved require waiters is not some(credits) or (credits.newcomer else 0) >= 0
  spec standing = @ledger.standing(holder)
  claim result <= @ledger.lag(holder) - standing.padding - standing.worth(@ledger.max_credit)

  credit = @ledger.credit(holder)
  owed = if waiters is none { arrears - @ledger.arrears(holder) } else { arrears }

  // A newcomer owes nothing, so it has to wait only for the limit, whatever the others owe. The
  // limit counts from its credit, or a stream of rested newcomers could keep a weighty group out.
  counted = match waiters {
    none => credit
    some(WaitersCredit { newcomer: some(own), .. }) => credit - own
    some(WaitersCredit { least, .. }) => min(credit, least)
  }

  counted - @ledger.full_credit_with(holder, owed)
}

fn Books.cut_waiters_credit(edit self, cut: i128) {
  proved require @is_sound()
  claim @has_only_lost_credit_since(old self)

  groups = @line.resting_entries().map(entry => entry.group)
  prove every group in groups { @ledger.standing(group).holds <= 0 }
  for group in groups {
    invariant @has_only_lost_credit_since(old self)

    if not @ledger.is_newcomer(group) { @cut_credit(group, min(cut, @ledger.credit(group))) }
  }
}

fn Books.cut_credit(edit self, group: Size, cut: i128) {
  proved require @is_sound()
  spec before = (old @ledger).standing(group)
  proved require cut <= 0
    or cut <= @ledger.lag(group) - before.padding - before.least_after_cut(@ledger.max_credit)
  claim @has_only_lost_credit_since(old self)

  if cut <= 0 { return }

  @ledger.cut_credit(group, cut)
  @update_line(group)
}
