// Gives a group a new weight, and drops the padding that a higher one leaves.

part of arbiter

fn Books.change_weight(edit self, group: Size, weight: Weight) {
  proved require @is_sound() and group < @group_count()
  spec before = (old @ledger).standing(group)
  claim @is_sound() and @ledger.standing(group).weight == weight

  // It changes no charge, no other group's standing and nobody's being active.
  claim @is_as_old_as(old self) and @ledger.differs_in(old @ledger, group)
  claim @ledger.par == (old @ledger).par and @ledger.standing(group).is_active == before.is_active
  claim @ledger.standing(group).keeps_lead_or_place(before, @ledger.par)

  // It starts or ends no hold, slice or loan.
  claim identical(@requests, old @requests) and @slice == old @slice
  claim @loans.lent_to == (old @loans).lent_to and @ledger.standing(group).left_at == before.left_at

  @loans.set_weight(group, from: @ledger.weight(group), to: weight)
  @spares.set_weight(group, from: @ledger.weight(group), to: weight)
  @ledger.set_weight(group, weight)
  @update_line(group)
}

// Drops the padding of the groups whose turn it is, before any time passes in that turn.
fn Books.drop_paddings(edit self) {
  proved require @is_sound()
  claim @has_only_lost_padding_since(old self) and @has_no_padding_in_use()

  if @slice is some(slice) { @drop_padding(slice.owner) }
  holders = @ledger.holders_with_padding()
  for done, holder in holders {
    invariant @has_only_lost_padding_since(old self)
    invariant @slice is not some(slice) or @ledger.standing(slice.owner).padding == 0
    invariant every at in 0..done { @ledger.standing(holders[at]).padding == 0 }

    @drop_padding(holder)
  }
}

fn Books.drop_padding(edit self, group: Size) {
  proved require @is_sound()
  claim @has_only_lost_padding_since(old self) and @ledger.standing(group).padding == 0

  if not @ledger.has_padding(group) { return }

  @ledger.drop_padding(group)
  @update_line(group)
}
