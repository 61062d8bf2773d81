// Works out what's still owed for empty slices.
//
// An empty slice makes no debt, but those who waited through it are owed for it. So it adds to its
// owner's empty cost, and makes arrears. Those wear off as a debt does, but nobody sits out for
// them, and they move nobody in line.

part of ledger

// Par as a slice begins, its owner's credit, and the active groups' total weight.
pub data SliceStart { par: i128, credit: i128, active_weight: Int }

pub fn Ledger.slice_start(self, owner: Size) -> SliceStart {
  SliceStart { par: @par, credit: @credit(owner), active_weight: @active.weight }
}

// Records that others have waited through some empty ticks of a slice. This comes before
// `spend_credit`, which pays for them as far as `up_to`.
pub fn Ledger.note_empty_ticks(
  edit self,
  owner: Size,
  ticks: Ticks,
  up_to: i128,
  start: SliceStart,
  slice_length: Ticks,
) {
  claim identical(self, Ledger { ..old self, empty_costs: @empty_costs })

  weight = @weight(owner)
  cost = i128(tick_cost(weight))
  let_off = ticks * cost - max(up_to - @usage(owner), 0)
  edit empty_cost = @empty_costs.get_or_insert(owner, 0)
  empty_cost = max(empty_cost, min(start.credit, @max_credit * cost))
  if let_off <= 0 { return }

  // No waiter had more credit than the winner, so this and the slice is all that they can be owed.
  // Without that limit, time that nobody else wanted would pile up.
  owed = start.credit.checked_mul(start.active_weight.ceil_div(weight)) else i128.max_value()
  turn = slice_length * cost
  empty_cost = max(empty_cost, min(empty_cost + let_off - turn, owed) + turn)
}

// Credit that a group loses comes off its empty cost.
inline fn Ledger.pay_off(edit self, group: Size, lost: i128) {
  claim identical(self, Ledger { ..old self, empty_costs: @empty_costs })

  if edit @empty_costs.get(group) is some(empty_cost) { empty_cost = max(empty_cost - lost, 0) }
}

pub fn Ledger.arrears(self, group: Size) -> i128 {
  @arrears_for(group, @empty_costs.get(group) else return 0)
}

pub fn Ledger.total_arrears(self) -> i128 {
  var total: i128 = 0
  for group, empty_cost in @empty_costs { total += @arrears_for(group, empty_cost) }
  total
}

inline fn Ledger.arrears_for(self, group: Size, empty_cost: i128) -> i128 {
  max(@debt(group) + empty_cost, 0) * @weight(group)
}

// How many groups have an empty cost on record. `total_arrears` has to look at each.
pub fn Ledger.empty_cost_count(self) -> Size { @empty_costs.size }

// A group's full credit, plus what some arrears are worth to it if rounded up to whole ticks.
pub fn Ledger.full_credit_with(self, group: Size, arrears: i128) -> i128 {
  require arrears >= 0
  claim result >= @standing(group).worth(@max_credit) and result >= 0

  @full_credit(group) + (arrears + full_tick - 1) / full_tick * tick_cost(@weight(group))
}

// Follows a cut in the busy groups' credit, and forgets the empty slices that have been made up
// for.
//
// Par rises faster while a group is idle, and gives the others credit that's then cut. That makes
// up for nothing, so each empty cost rises by as much. A cut for an old hold can be of any size,
// so only `max_credit` and a slice of it count.
pub fn Ledger.review_empty_costs(edit self, cut: i128, slice_length: Ticks) {
  claim identical(self, Ledger { ..old self, empty_costs: @empty_costs })

  if cut > 0 {
    for group, edit empty_cost in @empty_costs {
      empty_cost += min(cut, i128(@max_credit + slice_length) * tick_cost(@accounts[group].weight))
    }
  }

  @empty_costs.retain((group, empty_cost) => {
    @accounts[group].open_requests > 0 or @accounts[group].usage + empty_cost > @par
  })
}
