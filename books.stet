// The arbiter's records, and the calls that change them. The steps of those calls are in books/.
//
// A call that's told the time lists the waiters that it lets in, in `granted`.

part of arbiter

// The turn of the group that last won the lock. `mode` is that of the request that won it, and
// `start` is how the ledger stood at that moment. It ends before `ends_at` if its owner stays away.
data Slice { owner: Size, mode: Mode, ends_at: Int, start: SliceStart }

type Books {
  slice_length: Ticks,
  linger: Ticks,
  has_late_alarms: Bool = false,
  ledger: Ledger,
  requests: Requests,
  line: Line,
  loans: Loans,
  spares: Spares,
  slice: Slice? = none,  // This is none once the slice has ended.
  has_writer: Bool = false,
  longest_ended_waits: List<Ticks> = [],

  // The turns that have begun since the last review, and how many empty costs that left on record.
  turns_since_review: Size = 0,
  empty_costs_at_review: Size = 0,
}

fn Books.new(options: Options) -> Books {
  claim result.is_sound()
    and result.is_settled()
    and result.spares_readers()
    and result.recalls_loans()

  Books {
    slice_length: options.slice,
    linger: options.linger,
    ledger: Ledger.new(options.max_credit, options.idle_after),
    requests: Requests.new(),
    line: Line.new(),
    loans: Loans.new(),
    spares: Spares.new(),
  }
}

fn Books.add_group(edit self, weight: Weight, is_borrower: Bool) {
  proved require @is_sound() and @is_settled() and @spares_readers() and @recalls_loans()
  claim @is_sound() and @is_settled() and @spares_readers() and @recalls_loans()
  claim @requests.is_like(old @requests)

  if is_borrower { @loans.add_borrower(@ledger.group_count()) }
  @ledger.add_group(weight)
  @requests.add_group()
  @longest_ended_waits.push(0)
}

fn Books.now(self) -> Ticks { @ledger.now }

inline fn Books.request(
  edit self,
  group: Size,
  mode: Mode,
  now: Ticks,
  edit granted: List<Ticket>,
) -> Ticket {
  proved require @is_sound() and group < @group_count()
  spec asked = Request { group, mode, asked_at: now }
  spec before = (old @ledger).standing(group)
  claim @now() == now and @follows(old self, granted)
  claim (old @requests).holder(result) is none and (old @requests).waiter(result) is none
  claim @requests.holder(result) == asked or @requests.waiter(result) == asked
  claim every other: Ticket { other == result or @keeps(old self, other) }
  claim every other: Int { @has_left_as(old self, other) }
  claim if before.open_requests == 0 and granted.is_empty() {
    @ledger.lag(group) <= @ledger.credit_limit(before)
  }

  granted.clear()
  @move_clock(now)
  @review_credit_if_due()
  request = Request { group, mode, asked_at: now }
  @open_request(request)

  // Coming back within a slice takes no look at the other groups.
  if @owns_slice(group) and @may_reenter(request) {
    holder = @reenter(request)

    // Another reader may have just finished cooling off.
    if mode == :read { @grant_waiters(edit granted) }
    return holder
  }

  // A request that would go to the front of the line and be granted there needn't join it.
  is_first_of_group = not @requests.has_waiter(group)
  if is_first_of_group and @would_lead_line(group) and @may_enter(request, @line.size() + 1) {
    holder = @pass_line(request)
    @grant_waiters(edit granted)
    return holder
  }

  ticket = @join_line(request)
  @grant_waiters(edit granted)
  granted.retain(other => other != ticket)
  ticket
}

// If the ticket was holding the lock, this returns its group.
inline fn Books.release(
  edit self,
  ticket: Ticket,
  now: Ticks,
  edit granted: List<Ticket>,
) -> Size? {
  proved require @is_sound()
  spec ended = (old @requests).holder(ticket) else (old @requests).waiter(ticket)
  claim @now() == now and @follows(old self, granted)
  claim result == (old @requests).holder(ticket)?.group
  claim @ledger.writers_idle_at
    == if ended?.mode == :write { now + @ledger.idle_after } else { (old @ledger).writers_idle_at }
  claim @requests.holder(ticket) is none and @requests.waiter(ticket) is none
  claim every other: Ticket { other == ticket or @keeps(old self, other) }
  claim every group: Int {
    @ledger.standing(group).open_requests
      == (old @ledger).standing(group).open_requests - Int(ended?.group == group)
  }

  claim every group: Int {
    standing = @ledger.standing(group)
    if ended is some(request) and request.group == group and standing.open_requests == 0 {
      standing.left_at == now
        and (standing.credit_on_leaving == @ledger.lag(group) or not granted.is_empty())
    } else {
      @has_left_as(old self, group)
    }
  }

  granted.clear()
  @move_clock(now)
  status = @requests.status(ticket)
  request = @requests.get(ticket)
  if status != :finished {
    @review_credit_if_due()
    @finish(ticket, request, status)
  }

  // A sleeping thread takes far longer to wake than a brief hold lasts. So inside a slice, the lock
  // stays free until the next call, and a thread of the owner's that's awake may take it first.
  if @waiter_on_offer() is none { @grant_waiters(edit granted) }
  if status == :holding { request.group } else { none }
}

fn Books.advance(edit self, now: Ticks, edit granted: List<Ticket>) {
  proved require @is_sound()
  claim @now() == now and @follows(old self, granted)
  claim every ticket: Ticket { @keeps(old self, ticket) }
  claim every group: Int { @has_left_as(old self, group) }

  granted.clear()
  @move_clock(now)
  @grant_waiters(edit granted)
}

fn Books.set_weight(
  edit self,
  group: Size,
  weight: Weight,
  now: Ticks,
  edit granted: List<Ticket>,
) {
  proved require @is_sound() and group < @group_count()
  spec before = (old @ledger).standing(group)
  claim @now() == now and @follows(old self, granted)
  claim every ticket: Ticket { @keeps(old self, ticket) }
  claim every other: Int { other == group or @has_left_as(old self, other) }
  claim @ledger.standing(group).weight == weight
    and @ledger.standing(group).left_at == before.left_at
  claim every other: Int {
    @ledger.standing(other).open_requests == (old @ledger).standing(other).open_requests
  }

  granted.clear()
  @move_clock(now)
  if weight != @ledger.weight(group) { @change_weight(group, weight) }
  @grant_waiters(edit granted)
}

fn Books.is_free(self) -> Bool { @ledger.meter.is_free() }

fn Books.owns_slice(self, group: Size) -> Bool { @slice?.owner == group }
