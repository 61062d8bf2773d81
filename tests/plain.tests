// A plain version of the arbiter, for the rules in README.md and NOTES.md. It steps one tick at a
// time, keeps every request in one list, and works everything else out by searching. It calls none
// of the package's code.

// Usage is counted in these parts of a tick. That's exact while the weights add up to 16 or less.
pub const parts = 2520 * 11 * 13 * 60

pub data PlainRequest {
  group: Int,
  is_write: Bool,
  asked_at: Int,
  granted_at: Int? = none,
  ended_at: Int? = none,
  is_on_loan: Bool = false,  // This lasts until it's recalled or ends.
  is_spared: Bool = false,
}

pub fn PlainRequest.is_open(self) -> Bool { @ended_at is none }

pub fn PlainRequest.is_holding(self) -> Bool { @is_open() and @granted_at is not none }

pub fn PlainRequest.is_waiting(self) -> Bool { @is_open() and @granted_at is none }

pub data PlainGroup {
  weight: Int,
  is_borrower: Bool,
  usage: Int,
  padding: Int = 0,           // This much of its lag only keeps its place in line.
  empty_cost: Int? = none,    // This is what its empty slices would have added to its usage.
  is_newcomer: Bool = false,  // It hasn't held the lock since it was last idle.
  credit_on_leaving: Int = 0,
  held_parts: Int = 0,
  borrowed: Int = 0,
  debt_since_recall: Int? = none,  // While this is set, the group can't borrow.

  // While spared reads are all that it holds, these are the cost since the latest began, and the
  // most that it owed before them or that an earlier one cost.
  spared_cost: Int = 0,
  kept_debt: Int? = none,
}

pub data Plain {
  slice: Int,
  max_credit: Int,
  idle_after: Int,
  linger: Int,
  now: Int = 0,
  par: Int = 0,
  groups: List<PlainGroup> = [],
  requests: List<PlainRequest> = [],
  slice_winner: Int? = none,  // This is the request that won the latest slice.
  par_at_win: Int = 0,
  credit_at_win: Int = 0,
  weight_at_win: Int = 0,  // This is the active groups' total.
  turns_since_review: Int = 0,
  empty_costs_at_review: Int = 0,
}

pub fn Plain.add_group(edit self, weight: Int, is_borrower: Bool) {
  @groups.push(PlainGroup { weight, is_borrower, usage: @par })
}

pub fn Plain.tick(edit self) {
  for number in 0..@groups.size {
    if @is_holding(number) or @running_slice()?.group == number { @drop_padding(number) }
  }

  debts = @debts()
  holding = @weight_where(request => request.is_holding())
  active = @weight_where(request => @is_recent(request))
  keeps_nobody_out = holding > 0 and not @is_writer_active() and @waiting().is_empty()
  rise = parts / if keeps_nobody_out { holding } else { max(active, 1) }
  is_lent = @is_lent()
  for number, edit group in @groups {
    if @requests.any(request => request.group == number and request.is_holding()) {
      group.usage += if is_lent { rise } else { parts / holding }
      group.borrowed += Int(is_lent)
      group.held_parts += parts / holding * group.weight
    }
  }

  owner = @running_slice()?.group
  @par += rise
  if @is_free() and @first_in_line() is some(first) {
    if owner is some(number) {
      others_wait = @requests.any(request => request.is_waiting() and number != request.group)
      surplus = @surplus(number)
      edit group = @groups[number]
      credit = if others_wait { max(surplus, @par_at_win - group.usage) } else { surplus }
      spent = credit.clamp(0, parts / group.weight)
      group.usage += spent
      if others_wait {
        @add_empty_cost(number, let_off: parts / group.weight - spent)
      }
    } else {
      @par -= @surplus(@requests[first].group).clamp(0, rise)
    }
  }

  @now += 1
  @end_slice_if_owner_has_gone()
  @follow_debts(debts)
}

// Saved credit doesn't pay for an empty slice. What's let off adds up, as far as a slice and what
// all the active groups would be owed if they were as far behind as its winner.
fn Plain.add_empty_cost(edit self, number: Int, let_off: Int) {
  edit group = @groups[number]
  empty_cost = max(group.empty_cost else 0, min(@credit_at_win, @max_credit * parts / group.weight))
  limit = @credit_at_win * @weight_at_win.ceil_div(group.weight) + @slice * parts / group.weight
  group.empty_cost = empty_cost + (limit - empty_cost).clamp(0, let_off)
}

// How far ahead a group's empty cost would put it, in parts of a tick of holding.
fn Plain.arrears(self, number: Int) -> Int {
  group = @groups[number]
  max(0, group.usage + (group.empty_cost else 0) - @par) * group.weight
}

fn Plain.credit(self, number: Int) -> Int { @par - @groups[number].usage - @groups[number].padding }

// How far past `max_credit` a group's credit is.
fn Plain.surplus(self, number: Int) -> Int {
  group = @groups[number]
  @par - group.usage - group.padding - @max_credit * parts / group.weight
}

fn Plain.drop_padding(edit self, number: Int) {
  @groups[number].usage += @groups[number].padding
  @groups[number].padding = 0
}

fn Plain.debts(self) -> List<Int> { @groups.map(group => group.usage - @par) }

// Counts what each recalled or spared group's debt has gained or lost since it was as in `before`.
fn Plain.follow_debts(edit self, before: [Int]) {
  for number, debt in @debts() {
    if @groups[number].kept_debt is some(kept) {
      @groups[number].spared_cost = max(0, @groups[number].spared_cost + debt - before[number])
      @groups[number].kept_debt = min(kept, debt)
    }

    earlier = @groups[number].debt_since_recall else continue
    added = max(0, earlier + debt - before[number])
    has_worn_off = added == 0 and not @is_holding(number)
    @groups[number].debt_since_recall = if has_worn_off { none } else { added }
  }
}

fn Plain.is_holding(self, group: Int) -> Bool {
  @requests.any(request => request.group == group and request.is_holding())
}

fn Plain.end_slice_if_owner_has_gone(edit self) {
  owner = @running_slice()?.group else return
  own = @requests.filter(request => request.group == owner)
  if own.all(request => request.ended_at is some(at) and @now - at >= @linger) {
    @slice_winner = none
  }
}

// Once no group is ahead, a holder keeps only `max_credit`, the arrears, and either a waiting
// newcomer's credit or else what a waiter owes it. The other waiters lose as much as it does.
fn Plain.review_credit_if_due(edit self) {
  numbers = List.filled_by(@groups.size, number => number)
  holders = numbers.filter(number => @is_holding(number))
  in_line = numbers.filter(number => @waiting().any(index => @requests[index].group == number))
  waiters = in_line.filter(number => not @is_holding(number))
  if @debts().any(debt => debt > 0) or holders.all(number => @surplus(number) <= 0) { return }
  if @turns_since_review < waiters.size + @empty_costs_at_review { return }

  @turns_since_review = 0
  if holders.size > 1 and in_line.size > 1 and in_line.any(number => holders.has(number)) { return }

  newcomer = waiters.filter(number => @groups[number].is_newcomer).map(n => @credit(n)).max()
  cuts = holders.map(number => {
    arrears = numbers.filter(n => n != number or not waiters.is_empty()).sum(n => @arrears(n))
    owed_by_waiter = waiters.map(other => max(0, @credit(number) - @credit(other))).max() else 0
    kept = arrears.ceil_div(parts) * parts / @groups[number].weight + (newcomer else owed_by_waiter)
    max(0, @surplus(number) - kept)
  })

  most = cuts.max() else 0
  for place, number in holders { @cut_credit(number, cuts[place]) }
  for number in waiters {
    if not @groups[number].is_newcomer { @cut_credit(number, min(most, @credit(number))) }
  }

  @review_empty_costs(most)
}

// A cut doesn't count toward a group's empty slices, up to `max_credit` and a slice of it. A group
// that's away is let off those that have been made up for.
fn Plain.review_empty_costs(edit self, cut: Int) {
  for number in 0..@groups.size {
    more = min(cut, (@max_credit + @slice) * parts / @groups[number].weight)
    @groups[number].empty_cost = @groups[number].empty_cost.map(empty_cost => empty_cost + more)
    if @arrears(number) == 0 and not @has_request(number) { @groups[number].empty_cost = none }
  }

  @empty_costs_at_review = @groups.count(group => group.empty_cost is not none)
}

fn Plain.cut_credit(edit self, number: Int, cut: Int) {
  if cut <= 0 { return }

  edit group = @groups[number]
  group.usage += cut
  group.empty_cost = group.empty_cost.map(empty_cost => max(0, empty_cost - cut))
}

fn Plain.has_request(self, group: Int) -> Bool {
  @requests.any(request => request.group == group and request.is_open())
}

pub fn Plain.request(edit self, number: Int, is_write: Bool) {
  @review_credit_if_due()
  own = @requests.filter(request => request.group == number)
  if not own.any(request => request.is_open()) {
    group = @groups[number]
    var allowed = @max_credit * parts
    if own.filter_map(request => request.ended_at).max() is some(left_at) {
      away = @now - left_at
      if away < @idle_after {
        allowed = max(allowed, group.credit_on_leaving - away * parts)
      }
    }

    @cut_credit(number, @par - allowed / group.weight - group.usage)
  }

  reenters = @is_free() and @running_slice()?.group == number
  is_idle = not own.any(request => @is_recent(request))
  @groups[number].is_newcomer = not reenters and (is_idle or @groups[number].is_newcomer)
  granted_at = if reenters { some(@now) } else { none }
  @requests.push(PlainRequest { group: number, is_write, asked_at: @now, granted_at })
}

pub fn Plain.release(edit self, index: Int) {
  if not @requests[index].is_open() { return }

  @review_credit_if_due()
  number = @requests[index].group
  if @requests[index].is_holding() { @settle_spared_debt(number) }
  @requests[index].ended_at = @now
  @follow_spared_reads(number)
  @requests[index].is_on_loan = false
  if not @has_request(number) { @drop_padding(number) }
  edit group = @groups[number]
  group.credit_on_leaving = (@par - group.usage) * group.weight
  @end_slice_if_owner_has_gone()
  @follow_debts(@debts())
}

fn Plain.settle_spared_debt(edit self, number: Int) {
  (debts, cost) = (@debts(), @groups[number].spared_cost)
  @groups[number].usage = @par + max(@groups[number].kept_debt else return, cost)
  @follow_debts(debts)
  (@groups[number].kept_debt, @groups[number].spared_cost) = (@debts()[number], cost)
}

// Starts or stops the count of what a group's spared reads cost.
fn Plain.follow_spared_reads(edit self, number: Int) {
  holds = @requests.filter(request => request.group == number and request.is_holding())
  debt = @debts()[number]
  edit group = @groups[number]
  if holds.is_empty() or holds.any(request => not request.is_spared) {
    (group.kept_debt, group.spared_cost) = (none, 0)
  } else {
    group.kept_debt = group.kept_debt else debt
  }
}

// This changes nothing if the answer would have a fraction of a part.
pub fn Plain.set_weight(edit self, number: Int, weight: Int) {
  if weight == @groups[number].weight { return }

  own = @requests.filter(request => request.group == number)
  edit group = @groups[number]

  // These are all in parts of a tick of holding.
  ahead = (group.usage + group.padding - @par) * group.weight
  added = (group.debt_since_recall else 0) * group.weight
  away = (@now - (own.filter_map(request => request.ended_at).max() else @now)) * parts
  kept = group.credit_on_leaving - away
  (cost, kept_debt) = (group.spared_cost * group.weight, (group.kept_debt else 0) * group.weight)
  if [ahead, added, kept, cost, kept_debt].any(amount => amount % weight != 0) { return }

  if ahead > 0 {
    group.usage = @par + ahead / weight
  } else if own.any(request => request.is_open()) {
    allowed = max(@max_credit * parts, -ahead) / weight
    group.padding = max(group.padding, @par - group.usage - allowed)
  }

  if weight < group.weight {
    group.credit_on_leaving = kept / group.weight * weight + away
  }

  if group.debt_since_recall is not none { group.debt_since_recall = added / weight }
  if group.kept_debt is not none { group.kept_debt = kept_debt / weight }
  group.spared_cost = cost / weight
  group.empty_cost = none
  group.weight = weight
}

// Whether the lock is free while the running slice's owner has a waiter. If a release leaves it so,
// nothing is granted until the next call.
pub fn Plain.is_on_offer(self) -> Bool {
  owner = @running_slice()?.group
  @is_free() and @requests.any(request => request.is_waiting() and owner == request.group)
}

pub fn Plain.is_free(self) -> Bool { not @requests.any(request => request.is_holding()) }

pub fn Plain.is_lent(self) -> Bool { @requests.any(request => request.is_on_loan) }

// Grants or lends all that can be now, and returns those requests in order.
pub fn Plain.grant(edit self) -> List<Int> {
  if @requests.any(request => request.is_waiting() and not @sits_out(request)) {
    for edit request in @requests {
      if request.is_on_loan { @groups[request.group].debt_since_recall = 0 }
      request.is_on_loan = false
    }
  }

  var granted = List<Int>()
  while @choose() is some(index) {
    group = @requests[index].group
    is_owner = @running_slice()?.group == group
    @turns_since_review += Int(not is_owner)
    @requests[index].is_spared = not is_owner and @would_sit_out(group)
    if not is_owner and not @would_sit_out(group) {
      debts = @debts()
      @par = max(@par, @groups[group].usage)
      @follow_debts(debts)
      if @running_slice() is none {
        (@slice_winner, @par_at_win, @credit_at_win) = (index, @par, @credit(group))
        @weight_at_win = @weight_where(request => @is_recent(request))
      }
    }

    @requests[index].granted_at = @now
    @groups[group].is_newcomer = false
    granted.push(index)
    @groups[group].kept_debt =
      @groups[group].kept_debt.map(kept => max(kept, @groups[group].spared_cost))
    @groups[group].spared_cost = 0
    @follow_spared_reads(group)
  }

  if @choose_borrower() is some(index) {
    @requests[index].granted_at = @now
    @requests[index].is_on_loan = true
    @groups[@requests[index].group].is_newcomer = false
    @turns_since_review += 1
    granted.push(index)
  }

  granted
}

pub fn Plain.longest_wait(self, group: Int) -> Int {
  own = @requests.filter(request => request.group == group)
  own.map(request => (request.granted_at else request.ended_at else @now) - request.asked_at).max()
    else 0
}

pub fn Plain.should_give_way(self, group: Int) -> Bool {
  @is_holding(group) and @next_if_due() is some(index) and @requests[index].group != group
}

// Whether a group's debt would fall as its spared reads end, so far that its own waiter is next.
pub fn Plain.would_fall_to_front(self, group: Int) -> Bool {
  if @groups[group].kept_debt is none { return false }

  var future = copy self
  for index, request in @requests {
    if request.is_holding() { future.release(index) }
  }

  future.debts()[group] < @debts()[group]
    and future.next_if_due() is some(next)
    and @requests[next].group == group
}

fn Plain.choose(self) -> Int? {
  index = try @next_if_due()
  if @fits(@requests[index]) { index } else { none }
}

fn Plain.choose_borrower(self) -> Int? {
  if not @is_free() or @running_slice() is not none { return none }

  index = try @first_in_line()
  request = @requests[index]
  group = @groups[request.group]
  may_borrow = group.is_borrower and group.debt_since_recall is none
  if may_borrow and @sits_out(request) { index } else { none }
}

// The next waiter, unless it's sitting out or waiting for a slice to end.
fn Plain.next_if_due(self) -> Int? {
  slice = @running_slice()
  if @waiting().first_where(i => slice?.group == @requests[i].group) is some(own) { return own }

  index = try @first_in_line()
  request = @requests[index]
  is_reserved = slice is some(winner) and (winner.is_write or request.is_write)
  if is_reserved or @sits_out(request) { none } else { index }
}

fn Plain.waiting(self) -> List<Int> {
  List.filled_by(@requests.size, index => index).filter(i => @requests[i].is_waiting())
}

fn Plain.first_in_line(self) -> Int? {
  @waiting().min_by(i => (@groups[@requests[i].group].usage, i))
}

fn Plain.sits_out(self, request: PlainRequest) -> Bool {
  @would_sit_out(request.group) and (request.is_write or @is_writer_active())
}

fn Plain.would_sit_out(self, group: Int) -> Bool {
  all_in_line = @weight_where(each => each.is_waiting()) == @weight_where(each => @is_recent(each))
  @groups[group].usage > @par and not all_in_line
}

fn Plain.is_writer_active(self) -> Bool {
  @requests.any(request => request.is_write and @is_recent(request))
}

fn Plain.fits(self, request: PlainRequest) -> Bool {
  not @requests.any(other => other.is_holding() and (other.is_write or request.is_write))
}

fn Plain.running_slice(self) -> PlainRequest? {
  winner = @requests[try @slice_winner]
  if @now < (try winner.granted_at) + @slice { winner } else { none }
}

fn Plain.is_recent(self, request: PlainRequest) -> Bool {
  ended_at = request.ended_at else return true
  @now < ended_at + @idle_after
}

// The total weight of the groups that have such a request.
fn Plain.weight_where(self, matches: fn(PlainRequest) -> Bool) -> Int {
  var total = 0
  for number, group in @groups {
    if @requests.any(request => request.group == number and matches(request)) {
      total += group.weight
    }
  }

  total
}
