// A plain version of the arbiter that gives its exact answers, for any weights and times: each
// ticket's slot, each alarm, and how each reader's part is rounded. plain.tests has the rules
// alone. This one charges every holder in every call, and finds everything by searching. It calls
// none of the package's code.

const full_tick = 219_060_189_739_591_200
const phase_step: i128 = 11_400_714_819_323_198_485

// A request is known by its serial number.
pub data ExactRequest {
  serial: Int,
  slot: Int,
  group: Int,
  is_write: Bool,
  asked_at: Int,
  is_holding: Bool = false,
  is_spared: Bool = false,
}

// The debt above `start` is the latest spared read's cost, and `kept` is owed in any case.
pub data ExactSpared { kept: i128, start: i128 }

pub data ExactGroup {
  weight: Int,
  is_borrower: Bool,
  usage: i128,
  left_at: Int,
  padding: i128 = 0,         // This much of its lag only keeps its place in line.
  empty_cost: i128? = none,  // This is what its empty slices would have added to its usage.
  credit_on_leaving: i128 = 0,
  is_active: Bool = false,
  is_newcomer: Bool = false,  // This is set from its turning active until it holds the lock.
  reminder: Int? = none,  // This is when to see whether it has turned idle. Alarms stop there too.
  held: Int = 0,
  borrowed: Int = 0,
  debt_limit: i128? = none,     // It can't borrow until its debt is down to this.
  spared: ExactSpared? = none,  // This is set while spared reads are all that it holds.
  longest_ended_wait: Int = 0,
}

// `par`, `credit` and `active_weight` are as it began. `gone_at` is set while the owner is away.
pub data ExactSlice {
  owner: Int,
  is_write: Bool,
  ends_at: Int,
  par: i128,
  credit: i128,
  active_weight: Int,
  gone_at: Int? = none,
}

pub data Exact {
  slice_length: Int,
  max_credit: Int,
  idle_after: Int,
  linger: Int,
  now: Int = 0,
  par: i128 = 0,
  writers_idle_at: Int = 0,
  groups: List<ExactGroup> = [],
  open: List<ExactRequest> = [],  // These are in the order that they were made.
  holders: List<Int> = [],        // These groups' order decides the rounding.
  splits: Int = 0,                // So does this count of the charges that had several holders.
  vacant_slots: List<Int> = [],
  last_serial: Int = 0,
  slice: ExactSlice? = none,
  loan: ExactRequest? = none,  // This is none once it's recalled.
  granted: List<Int> = [],
  turns_since_review: Int = 0,
  empty_costs_at_review: Int = 0,
}

pub fn Exact.add_group(edit self, weight: Int, is_borrower: Bool) {
  @groups.push(ExactGroup { weight, is_borrower, usage: @par, left_at: @now })
}

pub fn Exact.request(edit self, number: Int, is_write: Bool, now: Int) -> ExactRequest {
  @move_clock(now)
  @review_credit_if_due()
  if not @has_request(number) {
    edit group = @groups[number]
    cost = i128(full_tick / group.weight)
    var allowed = @max_credit * cost
    if group.is_active {
      allowed = max(allowed, group.credit_on_leaving - (now - group.left_at) * cost)
    }

    if not group.is_active { (group.is_active, group.is_newcomer) = (true, true) }
    @cut_credit(number, @par - allowed - group.usage)
  }

  @slice = @running_slice()
  if edit @slice is some(slice) and slice.owner == number { slice.gone_at = none }
  @last_serial += 1
  slot = @vacant_slots.pop() else @open.size
  request = ExactRequest { serial: @last_serial, slot, group: number, is_write, asked_at: now }
  reenters = @owner() == number
    and (@holders.is_empty() or (@fits(request) and @first_waiting(number) is none))
  @open.push(request)
  if reenters { @start_hold(request) }
  if not (reenters and is_write) { @grant() }
  @granted.retain(serial => serial != request.serial)
  request
}

pub fn Exact.release(edit self, serial: Int, now: Int) {
  @move_clock(now)
  if @open.find_where(request => request.serial == serial) is some(index) {
    @review_credit_if_due()
    @finish(@open.remove(index))
  }

  if @on_offer() is none { @grant() }
}

pub fn Exact.advance(edit self, now: Int) {
  @move_clock(now)
  @grant()
}

pub fn Exact.set_weight(edit self, number: Int, weight: Int, now: Int) {
  @move_clock(now)
  if weight != @groups[number].weight { @change_weight(number, weight) }
  @grant()
}

fn Exact.change_weight(edit self, number: Int, weight: Int) {
  is_away = not @has_request(number)
  edit group = @groups[number]
  (was, cost) = (i128(full_tick / group.weight), i128(full_tick / weight))
  credit = @par - group.usage - group.padding
  if credit < 0 {
    group.usage = @par + same_ticks(-credit, was, cost)
  } else if not is_away and cost < was {
    group.padding += max(0, credit - max(@max_credit * cost, same_ticks(credit, was, cost)))
  }

  if is_away {
    var kept = group.credit_on_leaving - (@now - group.left_at) * was
    if kept > 0 and cost < was { kept = same_ticks(kept, was, cost) }
    group.credit_on_leaving = kept + (@now - group.left_at) * cost
  }

  group.debt_limit = group.debt_limit.map(limit => same_ticks(limit, was, cost))
  group.spared = group.spared.map(ExactSpared { kept, start } => ExactSpared {
    kept: same_ticks(kept, was, cost),
    start: same_ticks(start, was, cost),
  })

  group.empty_cost = none
  group.weight = weight
  if @holders.find(number) is some(index) {
    _ = @holders.swap_remove(index)
    @holders.push(number)
  }
}

// What some usage comes to, rounded up, if a tick used to cost `was`.
fn same_ticks(usage: i128, was: i128, cost: i128) -> i128 {
  usage / was * cost + (usage % was * cost + was - 1) / was
}

// Returns the alarm's time, and its waiter's serial number.
pub fn Exact.next_alarm(self) -> (Int, Int)? {
  if @on_offer() is some(request) { return (@now, request.serial) }

  first = try @first_in_line()
  var at = i128(@now)
  if @sits_out(first) { at = @debt_lasts_until(first.group, down_to: 0) }

  if @running_slice() is some(slice) and @is_held_up(first) { at = max(at, @alarm_for(slice)) }

  if at == @now { at = 1 << 62 }
  if @groups[first.group].is_borrower and @sits_out(first) {
    var lent_at = i128(@running_slice().map(slice => @alarm_for(slice)) else @now)
    if @groups[first.group].debt_limit is some(limit) and @debt(first.group) > limit {
      lent_at = max(lent_at, @debt_lasts_until(first.group, down_to: limit))
    }

    if lent_at > @now { at = min(at, lent_at) }
  }

  for other in @open {
    if other.is_holding or other.group == first.group { continue }

    if @running_slice() is some(slice) and slice.owner == first.group {
      at = min(at, slice.ends_at)
    } else if @holders.has(first.group) and @groups[first.group].padding > 0 {
      at = min(at, @now + 1)
    } else if @holders.has(first.group) and not @holders.has(other.group) {
      gap = @groups[other.group].usage - @groups[first.group].usage
      cost = if @loan is none { full_tick / @class_weight() } else { @pace() }
      at = min(at, @now + max((gap + cost - 1) / cost, 1))
    }
  }

  if at < 1 << 62 { (Int(at), first.serial) } else { none }
}

pub fn Exact.longest_wait(self, group: Int) -> Int {
  max(@groups[group].longest_ended_wait, @now - (@first_waiting(group)?.asked_at else @now))
}

pub fn Exact.should_give_way(self, group: Int) -> Bool {
  if not @holders.has(group) { return false }
  next = @owners_waiter() else @first_in_line() else return false
  next.group != group and not @sits_out(next) and not @is_held_up(next)
}

fn Exact.debt(self, group: Int) -> i128 { @groups[group].usage - @par }

fn Exact.debt_lasts_until(self, group: Int, down_to: i128) -> i128 {
  until = i128(@pace_lasts_until())
  if @holders.has(group) { return until }
  min(until, @now + (@debt(group) - down_to + @pace() - 1) / @pace())
}

// A limit follows its group's debt down, and is gone once the group holds nothing and is within it.
fn Exact.update_limits(edit self) {
  for number in 0..@groups.size {
    debt = @debt(number)
    if debt > (@groups[number].debt_limit else continue) { continue }
    @groups[number].debt_limit = if @holders.has(number) { debt } else { none }
  }
}

fn Exact.alarm_for(self, slice: ExactSlice) -> Int {
  gone_at = @groups[slice.owner].left_at + @linger
  if @now < gone_at < slice.ends_at { gone_at } else { slice.ends_at }
}

fn Exact.finish(edit self, request: ExactRequest) {
  if @loan?.serial == request.serial { @loan = none }
  @vacant_slots.push(request.slot)
  if request.is_holding { @settle_spared_debt(request.group) } else { @end_wait(request) }
  if not @open.any(other => other.group == request.group and other.is_holding) {
    if @holders.find(request.group) is some(index) { _ = @holders.swap_remove(index) }
  }

  if request.is_write { @writers_idle_at = @now + @idle_after }
  if @has_request(request.group) { return }

  @drop_padding(request.group)
  edit group = @groups[request.group]
  group.left_at = @now
  group.credit_on_leaving = @par - group.usage
  group.reminder = group.reminder else @now + @idle_after
  if edit @slice is some(slice) and slice.owner == request.group { slice.gone_at = @now + @linger }

  @retire_idle_groups()
}

// As a hold ends, a group is left with whichever is more: the latest spared read's cost, or the
// rest.
fn Exact.settle_spared_debt(edit self, number: Int) {
  if @groups[number].spared is some(spared) {
    cost = @debt(number) - spared.start
    owed = max(spared.kept, cost)
    @groups[number].usage = @par + owed
    @groups[number].spared = ExactSpared { kept: owed, start: owed - cost }
  }

  @update_spared_debts()
}

fn Exact.update_spared_debts(edit self) {
  for number in 0..@groups.size {
    holds = @open.filter(request => request.group == number and request.is_holding)
    debt = @debt(number)
    was = @groups[number].spared else ExactSpared { kept: debt, start: debt }
    @groups[number].spared = if holds.is_empty() or holds.any(request => not request.is_spared) {
      none
    } else {
      ExactSpared { kept: min(was.kept, debt), start: min(was.start, debt) }
    }
  }
}

fn Exact.drop_padding(edit self, number: Int) {
  @groups[number].usage += @groups[number].padding
  @groups[number].padding = 0
}

fn Exact.move_clock(edit self, now: Int) {
  @granted.clear()
  for number in 0..@groups.size {
    if now > @now and (@holders.has(number) or @owner() == number) { @drop_padding(number) }
  }

  if @holders.is_empty() and not @open.is_empty() and now > @now { @leave_free(now) }

  whole = @class_weight()
  if @holders.size > 1 and now > @now { @splits += 1 }
  var carry = i128(@splits) * phase_step % (1 << 64) * whole / (1 << 64)
  for number in @holders {
    edit group = @groups[number]
    due = i128(now - @now) * group.weight + carry
    group.held += Int(due / whole)
    carry = due % whole
    if @loan is none {
      group.usage += i128(now - @now) * (full_tick / whole)
    } else {
      group.borrowed += now - @now
    }
  }

  @raise_par(now)
  @update_limits()
}

fn Exact.leave_free(edit self, now: Int) {
  if @running_slice() is some(slice) {
    end = min(min(now, slice.ends_at), slice.gone_at else now)
    wasted = i128(end - @now) * (full_tick / @groups[slice.owner].weight)
    @raise_par(end)
    others_wait = @open.any(request => request.group != slice.owner)
    var credit = @surplus(slice.owner)
    if others_wait { credit = max(credit, slice.par - @groups[slice.owner].usage) }
    spent = max(0, min(credit, wasted))
    @groups[slice.owner].usage += spent
    if others_wait { @add_empty_cost(slice, let_off: wasted - spent) }
  }

  first = @first_in_line() else panic("someone is waiting")
  par = @par
  @raise_par(now)
  @par = max(par, @par - max(0, @surplus(first.group)))
}

fn Exact.add_empty_cost(edit self, slice: ExactSlice, let_off: i128) {
  edit group = @groups[slice.owner]
  cost = i128(full_tick / group.weight)
  empty_cost = max(group.empty_cost else 0, min(slice.credit, @max_credit * cost))
  groups = (slice.active_weight + group.weight - 1) / group.weight
  limit = slice.credit.checked_mul(groups)?.checked_add(@slice_length * cost) else i128.max_value()
  group.empty_cost = if empty_cost >= limit { empty_cost } else { min(empty_cost + let_off, limit) }
}

fn Exact.credit(self, number: Int) -> i128 { -@debt(number) - @groups[number].padding }

// How far past `max_credit` a group's credit is.
fn Exact.surplus(self, number: Int) -> i128 {
  group = @groups[number]
  @par - group.usage - group.padding - @max_credit * i128(full_tick / group.weight)
}

fn Exact.review_credit_if_due(edit self) {
  if @groups.any(group => group.usage > @par) { return }
  if @holders.all(number => @surplus(number) <= 0) { return }
  in_line = Set.of(@open.filter(request => not request.is_holding).map(request => request.group))
  waiters = in_line.filter(number => not @holders.has(number)).keys()
  if @turns_since_review < waiters.size + @empty_costs_at_review { return }

  @turns_since_review = 0
  if @holders.size > 1 and in_line.size > 1 and in_line.size > waiters.size { return }

  arrears =
    @groups.map(group => max(0, group.usage + (group.empty_cost else 0) - @par) * group.weight)
  least = waiters.map(number => @credit(number)).min()
  newcomer = waiters.filter(number => @groups[number].is_newcomer).map(n => @credit(n)).max()
  var most: i128 = 0
  for number in copy @holders {
    owed = arrears.sum() - if waiters.is_empty() { arrears[number] } else { 0 }
    ticks = (owed + full_tick - 1) / full_tick
    lead = newcomer else max(0, @credit(number) - (least else @credit(number)))
    cut = @surplus(number) - lead - ticks * (full_tick / @groups[number].weight)
    @cut_credit(number, cut)
    most = max(most, cut)
  }

  for number in waiters {
    if not @groups[number].is_newcomer { @cut_credit(number, min(most, @credit(number))) }
  }

  @review_empty_costs(most)
}

fn Exact.review_empty_costs(edit self, cut: i128) {
  for number in 0..@groups.size {
    is_away = not @has_request(number)
    edit group = @groups[number]
    most = (@max_credit + @slice_length) * i128(full_tick / group.weight)
    empty_cost = (group.empty_cost else continue) + min(cut, most)
    group.empty_cost = if is_away and group.usage + empty_cost <= @par { none } else { empty_cost }
  }

  @empty_costs_at_review = @groups.count(group => group.empty_cost is not none)
}

fn Exact.cut_credit(edit self, number: Int, cut: i128) {
  if cut <= 0 { return }

  edit group = @groups[number]
  group.usage += cut
  group.empty_cost = group.empty_cost.map(empty_cost => max(0, empty_cost - cut))
}

fn Exact.raise_par(edit self, now: Int) {
  while @now < now {
    until = min(now, @pace_lasts_until())
    rise = i128(until - @now) * @pace()
    @par += rise
    if @loan is some(loan) { @groups[loan.group].usage += rise }
    @now = until
    @retire_idle_groups()
  }
}

fn Exact.retire_idle_groups(edit self) {
  for number in 0..@groups.size {
    if (@groups[number].reminder else continue) > @now { continue }

    is_busy = @has_request(number)
    edit group = @groups[number]
    idle_at = group.left_at + @idle_after
    group.is_active = is_busy or idle_at > @now
    group.reminder = if group.is_active and not is_busy { idle_at } else { none }
  }
}

fn Exact.pace(self) -> Int {
  is_shared = not @has_writers() and @open.all(request => request.is_holding)
  if is_shared and not @holders.is_empty() { return full_tick / @class_weight() }
  full_tick / max(1, @active_weight())
}

fn Exact.active_weight(self) -> Int {
  @groups.sum(group => if group.is_active { group.weight } else { 0 })
}

fn Exact.has_writers(self) -> Bool {
  @open.any(request => request.is_write) or @now < @writers_idle_at
}

fn Exact.pace_lasts_until(self) -> Int {
  until = @groups.filter_map(group => group.reminder).min() else Int.max_value()
  if @now < @writers_idle_at { min(until, @writers_idle_at) } else { until }
}

fn Exact.grant(edit self) {
  if @loan is some(loan) and @open.any(each => not each.is_holding and not @sits_out(each)) {
    @groups[loan.group].debt_limit = @debt(loan.group)
    @loan = none
  }

  @update_limits()

  while (@owners_waiter() else @first_in_line()) is some(request) {
    if not @fits(request) or @is_held_up(request) or @sits_out(request) { return @lend() }

    @turns_since_review += Int(@owner() != request.group)
    is_spared = @is_cooling_off(request.group)
    if @owner() != request.group and not is_spared {
      @par = max(@par, @groups[request.group].usage)
      @update_limits()
    }

    if @owner() is none and not is_spared {
      ends_at = @now + @slice_length
      @slice = ExactSlice {
        owner: request.group,
        is_write: request.is_write,
        ends_at,
        par: @par,
        credit: @credit(request.group),
        active_weight: @active_weight(),
      }
    }

    @end_wait(request)
    @start_hold(request, is_spared)
    @granted.push(request.serial)
  }
}

fn Exact.lend(edit self) {
  first = @first_in_line() else return
  if not @holders.is_empty() or @owner() is not none or not @sits_out(first) { return }
  if not @groups[first.group].is_borrower or @groups[first.group].debt_limit is not none { return }

  @loan = first
  @turns_since_review += 1
  @end_wait(first)
  @start_hold(first)
  @granted.push(first.serial)
}

fn Exact.start_hold(edit self, request: ExactRequest, is_spared: Bool = false) {
  for edit other in @open {
    if other.serial == request.serial { (other.is_holding, other.is_spared) = (true, is_spared) }
  }

  @holders.push_unique(request.group)
  @groups[request.group].is_newcomer = false
  debt = @debt(request.group)
  if edit @groups[request.group].spared is some(spared) {
    spared = ExactSpared { kept: max(spared.kept, debt - spared.start), start: debt }
  }

  @update_spared_debts()
}

fn Exact.end_wait(edit self, request: ExactRequest) {
  edit group = @groups[request.group]
  group.longest_ended_wait = max(group.longest_ended_wait, @now - request.asked_at)
}

fn Exact.first_in_line(self) -> ExactRequest? {
  var first: ExactRequest? = none
  for request in @open {
    if request.is_holding { continue }
    if first is some(best) and @groups[best.group].usage <= @groups[request.group].usage {
      continue
    }

    first = request
  }

  first
}

fn Exact.is_cooling_off(self, number: Int) -> Bool {
  if @groups[number].usage <= @par or @owner() == number { return false }
  any other in 0..@groups.size { @groups[other].is_active and @first_waiting(other) is none }
}

fn Exact.sits_out(self, request: ExactRequest) -> Bool {
  @is_cooling_off(request.group) and (request.is_write or @has_writers())
}

fn Exact.is_held_up(self, request: ExactRequest) -> Bool {
  slice = @running_slice() else return false
  slice.owner != request.group
    and (slice.is_write or request.is_write or @owners_waiter() is not none)
}

fn Exact.fits(self, request: ExactRequest) -> Bool {
  not @open.any(other => other.is_holding and (other.is_write or request.is_write))
}

fn Exact.on_offer(self) -> ExactRequest? {
  if @holders.is_empty() { @owners_waiter() } else { none }
}

fn Exact.owners_waiter(self) -> ExactRequest? { @first_waiting(try @owner()) }

fn Exact.first_waiting(self, group: Int) -> ExactRequest? {
  @open.first_where(request => request.group == group and not request.is_holding)
}

fn Exact.has_request(self, group: Int) -> Bool { @open.any(request => request.group == group) }

fn Exact.class_weight(self) -> Int { @holders.sum(group => @groups[group].weight) }

fn Exact.owner(self) -> Int? { @running_slice()?.owner }

fn Exact.running_slice(self) -> ExactSlice? {
  slice = try @slice
  if @now < slice.ends_at and @now < (slice.gone_at else slice.ends_at) { slice } else { none }
}
