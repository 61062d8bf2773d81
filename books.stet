// The arbiter's records, and the rules by which it grants the lock.
//
// A call that's told the time lists the waiters that it lets in, in `granted`.

part of arbiter

// The turn of the group that last won the lock. `mode` is that of the request that won it.
data Slice { owner: Size, mode: Mode, ends_at: Int }

type Books {
  slice_length: Ticks,
  ledger: Ledger,
  requests: Requests,
  line: Line,
  slice: Slice? = none,  // This is none once the slice has ended.
  has_writer: Bool = false,
  longest_ended_waits: List<Ticks> = [],
}

fn Books.new(options: Options) -> Books {
  Books {
    slice_length: options.slice,
    ledger: Ledger.new(options.max_credit, options.idle_after),
    requests: Requests.new(),
    line: Line.new(),
  }
}

fn Books.add_group(edit self, weight: Weight) {
  @ledger.add_group(weight)
  @requests.add_group()
  @longest_ended_waits.push(0)
}

fn Books.now(self) -> Ticks { @ledger.now }

fn Books.request(
  edit self,
  group: Size,
  mode: Mode,
  now: Ticks,
  edit granted: List<Ticket>,
) -> Ticket {
  granted.clear()
  @move_clock(now)
  @ledger.open_request(group, mode)
  request = Request { group, mode, asked_at: now }

  // Coming back within a slice takes no look at the other groups.
  if @owns_slice(group) and @may_reenter(request) {
    holder = @reenter(request)

    // Another reader may have just finished cooling off.
    if mode == :read { @grant_waiters(edit granted) }
    return holder
  }

  // A request that would go to the front of the line and be granted there needn't join it.
  is_first_of_group = not @requests.has_waiter(group)
  if is_first_of_group and @would_lead_line(group) and @may_enter(request, @line.size() + 1) {
    @start_turn(request)
    holder = @requests.add_holder(request)
    @grant_waiters(edit granted)
    return holder
  }

  ticket = @requests.add_waiter(request)
  if is_first_of_group { @update_line(group) }
  @grant_waiters(edit granted)
  granted.retain(other => other != ticket)
  ticket
}

// If the ticket was holding the lock, this returns its group.
fn Books.release(edit self, ticket: Ticket, now: Ticks, edit granted: List<Ticket>) -> Size? {
  granted.clear()
  @move_clock(now)
  status = @requests.status(ticket)
  request = @requests.get(ticket)
  if status != :finished {
    @requests.finish(ticket)
    if status == :holding { @end_hold(request) } else { @end_wait(request) }
    @ledger.close_request(request.group, request.mode)
  }

  // A sleeping thread takes far longer to wake than a brief hold lasts. So inside a slice, the lock
  // stays free until the next call, and a thread of the owner's that's awake may take it first.
  if @waiter_on_offer() is none { @grant_waiters(edit granted) }
  if status == :holding { request.group } else { none }
}

fn Books.advance(edit self, now: Ticks, edit granted: List<Ticket>) {
  granted.clear()
  @move_clock(now)
  @grant_waiters(edit granted)
}

// Says when the first in line may next be let in, if time is all that holds it up.
fn Books.line_alarm(self) -> Alarm? {
  ticket = try @requests.first_waiting(try @first_in_line())
  request = @requests.get(ticket)

  // This ignores whether the lock is held, so that it stays put while a slice's owner comes and
  // goes.
  var at = @now()
  if @is_cooling_off(request.group, @line.size()) {
    at = try @ledger.stays_ahead_until(request.group)
  }

  if @slice is some(slice) and @is_held_up_by(slice, request) {
    at = max(at, try Ticks.of(slice.ends_at))
  }

  if at > @now() { Alarm { at, ticket } } else { none }
}

fn Books.longest_wait(self, group: Size) -> Ticks {
  ended = @longest_ended_waits[group]
  oldest = @requests.first_waiting(group) else return ended
  max(ended, @now() - @requests.get(oldest).asked_at)
}

fn Books.move_clock(edit self, now: Ticks) {
  if now == @now() { return }

  @ledger.advance(now)
  if @slice is some(slice) and slice.ends_at <= now { @slice = none }
}

fn Books.first_in_line(self) -> Size? { @line.first(@ledger.class_usage)?.group }

// Whether a group that has no waiter would be served next, if it asked now.
fn Books.would_lead_line(self, group: Size) -> Bool {
  if @slice is some(slice) and @requests.has_waiter(slice.owner) { return false }
  first = @line.first(@ledger.class_usage) else return true
  @ledger.usage(group) < first.usage
}

// This has to follow a change to a group's first waiter, or to whether it holds the lock.
fn Books.update_line(edit self, group: Size) {
  if @requests.first_waiting(group) is some(ticket) {
    entry = Entry { group, usage: @ledger.usage(group), arrival: ticket.serial }
    @line.put(entry, @ledger.meter.is_holding(group), @ledger.class_usage)
  } else {
    @line.remove(group)
  }
}

inline fn Books.grant_waiters(edit self, edit granted: List<Ticket>) {
  while not @has_writer and @next_in_line() is some(ticket) {
    if not @may_enter(@requests.get(ticket), @line.size()) { return }
    @grant(ticket)
    granted.push(ticket)
  }
}

fn Books.grant(edit self, ticket: Ticket) {
  request = @requests.get(ticket)
  @requests.promote(ticket)
  @start_turn(request)
  @end_wait(request)
}

// Starts a hold for the slice's owner.
fn Books.reenter(edit self, request: Request) -> Ticket {
  @start_hold(request)
  if @requests.has_waiter(request.group) { @update_line(request.group) }
  @requests.add_holder(request)
}

// Starts the hold of the request that's next in line, and a slice if none is running.
fn Books.start_turn(edit self, request: Request) {
  if not @owns_slice(request.group) { @ledger.waive_cooling_off(request.group) }
  if @slice is none and @slice_length > 0 {
    @slice = Slice { owner: request.group, mode: request.mode, ends_at: @now() + @slice_length }
  }

  @start_hold(request)
}

// Returns the only waiter that may be granted next. Nobody passes it, even if it can't enter yet,
// so a stream of readers can't starve a writer.
fn Books.next_in_line(self) -> Ticket? {
  if @first_in_slice() is some(ticket) { return ticket }
  @requests.first_waiting(try @first_in_line())
}

// Returns the first waiter of the running slice's owner.
fn Books.first_in_slice(self) -> Ticket? { @requests.first_waiting(try @slice?.owner) }

// The same, if the lock is free for it.
fn Books.waiter_on_offer(self) -> Ticket? {
  if @is_free() { @first_in_slice() } else { none }
}

// A slice's owner may take a free lock ahead of its own waiters, but can't keep it from them by
// adding readers.
fn Books.may_reenter(self, request: Request) -> Bool {
  @is_free() or (@has_room_for(request.mode) and not @requests.has_waiter(request.group))
}

// `in_line` is how many groups are waiting, which includes the request's own.
fn Books.may_enter(self, request: Request, in_line: Size) -> Bool {
  if not @has_room_for(request.mode) { return false }
  if @slice is some(slice) and @is_held_up_by(slice, request) { return false }
  not @is_cooling_off(request.group, in_line)
}

// A group that's ahead of its share sits out, once its own slice is over. That's to leave the lock
// to active groups that aren't in line, so if there are none, the first in line needn't.
fn Books.is_cooling_off(self, group: Size, in_line: Size) -> Bool {
  @ledger.is_ahead(group) and in_line < @ledger.active_groups() and not @owns_slice(group)
}

fn Books.is_free(self) -> Bool { @ledger.meter.is_free() }

fn Books.has_room_for(self, mode: Mode) -> Bool {
  match mode {
    :write => @is_free()
    :read => not @has_writer
  }
}

// A slice is for its owner alone, except that one which a reader won is open to other readers while
// its owner isn't waiting.
fn Books.is_held_up_by(self, slice: Slice, request: Request) -> Bool {
  if slice.owner == request.group { return false }
  slice.mode == :write or request.mode == :write or @requests.has_waiter(slice.owner)
}

fn Books.owns_slice(self, group: Size) -> Bool { @slice?.owner == group }

// Follows a request's leaving its queue, whether it was granted or withdrawn.
fn Books.end_wait(edit self, request: Request) {
  waited = @now() - request.asked_at
  if waited > @longest_ended_waits[request.group] { @longest_ended_waits[request.group] = waited }
  @update_line(request.group)
}

fn Books.start_hold(edit self, request: Request) {
  @has_writer = request.mode == :write
  @ledger.start_hold(request.group)
}

fn Books.end_hold(edit self, request: Request) {
  @has_writer = false
  @ledger.end_hold(request.group)
  if @requests.has_waiter(request.group) { @update_line(request.group) }
}
