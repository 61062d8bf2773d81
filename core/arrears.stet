// Works out what's still owed for empty slices.
//
// An empty slice makes no debt, but those who waited through it are owed for it. A group's *unpaid*
// usage is what its empty slices would have added, had it had no saved credit and been let off
// nothing. Its *arrears* are how far ahead that would put it. So they wear off as a debt does, but
// nobody sits out for them, and they move nobody in line.
//
// Arrears are counted in ticks of holding, each of which is `full_tick`.

part of ledger

// Par as a slice begins, its owner's credit, and the active groups' total weight.
pub data SliceStart { par: i128, credit: i128, active_weight: Int }

pub fn Ledger.slice_start(self, owner: Size) -> SliceStart {
  SliceStart { par: @par, credit: @credit(owner), active_weight: @active.weight }
}

// Records that others have waited through some empty ticks of a slice. This comes before
// `spend_credit`, which pays for them as far as `up_to`.
pub fn Ledger.note_empty_ticks(
  edit self,
  owner: Size,
  ticks: Ticks,
  up_to: i128,
  start: SliceStart,
  slice_length: Ticks,
) {
  claim identical(self, Ledger { ..old self, unpaid: @unpaid })

  weight = @weight(owner)
  cost = i128(tick_cost(weight))
  let_off = ticks * cost - max(up_to - @usage(owner), 0)
  edit unpaid = @unpaid.get_or_insert(owner, 0)
  unpaid = max(unpaid, min(start.credit, @max_credit * cost))
  if let_off <= 0 { return }

  // No waiter had more credit than the winner, so this and the slice is all that they can be owed.
  // Without that limit, time that nobody else wanted would pile up.
  owed = start.credit.checked_mul(start.active_weight.ceil_div(weight)) else i128.max_value()
  turn = slice_length * cost
  unpaid = max(unpaid, min(unpaid + let_off - turn, owed) + turn)
}

// Credit that a group loses goes toward what it has left unpaid.
inline fn Ledger.pay_off(edit self, group: Size, lost: i128) {
  claim identical(self, Ledger { ..old self, unpaid: @unpaid })

  if edit @unpaid.get(group) is some(unpaid) { unpaid = max(unpaid - lost, 0) }
}

pub fn Ledger.arrears(self, group: Size) -> i128 {
  @arrears_for(group, @unpaid.get(group) else return 0)
}

pub fn Ledger.total_arrears(self) -> i128 {
  var total: i128 = 0
  for group, unpaid in @unpaid { total += @arrears_for(group, unpaid) }
  total
}

inline fn Ledger.arrears_for(self, group: Size, unpaid: i128) -> i128 {
  max(@debt(group) + unpaid, 0) * @weight(group)
}

// How many groups `total_arrears` has to look at.
pub fn Ledger.unpaid_groups(self) -> Size { @unpaid.size }

// How far below par a group is if it has `max_credit` and some arrears, rounded up to whole ticks.
pub fn Ledger.full_credit_with(self, group: Size, arrears: i128) -> i128 {
  require arrears >= 0
  claim result >= @standing(group).worth(@max_credit) and result >= 0

  @full_credit(group) + (arrears + full_tick - 1) / full_tick * tick_cost(@weight(group))
}

// Follows a cut in the busy groups' credit, and forgets the empty slices that have been made up
// for.
//
// Par rises faster while a group is idle, and gives the others credit that's then cut. That makes
// up for nothing, so each group has as much more unpaid. A cut for an old hold can be of any size,
// so only `max_credit` and a slice of it count.
pub fn Ledger.review_unpaid(edit self, cut: i128, slice_length: Ticks) {
  claim identical(self, Ledger { ..old self, unpaid: @unpaid })

  if cut > 0 {
    for group, edit unpaid in @unpaid {
      unpaid += min(cut, i128(@max_credit + slice_length) * tick_cost(@accounts[group].weight))
    }
  }

  @unpaid.retain((group, unpaid) => {
    @accounts[group].open_requests > 0 or @accounts[group].usage + unpaid > @par
  })
}
