// Decides who holds the lock. It has no clock and never waits: each call is told the time, in any
// unit, so it suits an event loop or a simulation. For a lock that blocks, see fairlock.stet.

pub module

part shortcut

import ./core/ledger { Ledger }
import ./core/line { Entry, Line }
import ./core/requests { Request, Requests }
import ./core/units

pub type Ticks = units.Ticks
pub type Weight = units.Weight
pub type Mode = units.Mode
pub type Ticket = requests.Ticket
pub type Status = requests.Status

pub data Options {
  // How long a group that wins the lock can come back without waiting in line.
  slice: Ticks,
  // The most holding time that a group can be owed for having stayed away.
  max_credit: Ticks,
  // How long after its last request a group keeps its share, so that heavy users sit out for it.
  idle_after: Ticks,
}

// When to call `advance`, which may be at once, and the waiter that may be granted then.
pub data Alarm { at: Ticks, ticket: Ticket }

pub data GroupReport {
  weight: Weight,
  // The time that the group has been charged, which includes its part of any overlap of readers.
  held: Ticks,
  // This counts a wait that was given up, or that's still going on.
  longest_wait: Ticks,
}

// The turn of the group that last won the lock. `mode` is that of the request that won it.
data Slice { owner: Size, mode: Mode, ends_at: Int }

pub type Arbiter {
  slice_length: Ticks,
  ledger: Ledger,
  requests: Requests = Requests.new(),
  line: Line = Line.new(),
  slice: Slice? = none,  // This is none once the slice has ended.
  has_writer: Bool = false,
  longest_ended_waits: List<Ticks> = [],
  shortcut: Shortcut = :closed,

  // The waiting requests that were given the lock by the latest call that was told the time.
  pub readonly granted: List<Ticket> = [],
}

pub fn Arbiter.new(options: Options) -> Arbiter {
  Arbiter {
    slice_length: options.slice,
    ledger: Ledger.new(options.max_credit, options.idle_after),
  }
}

// Adds a group, and returns its number. Groups are numbered from 0.
pub fn Arbiter.add_group(edit self, weight: Weight) -> Size {
  @ledger.add_group(weight)
  @requests.add_group()
  @longest_ended_waits.push(0)
  @group_count() - 1
}

pub fn Arbiter.group_count(self) -> Size { @ledger.group_count() }

// The latest time that a call was told. No call may be told an earlier one.
pub fn Arbiter.now(self) -> Ticks { @ledger.now }

// Says how a request stands. The ticket has to come from this arbiter.
pub fn Arbiter.status(self, ticket: Ticket) -> Status {
  if @is_shortcut_holder(ticket) { :holding } else { @requests.status(ticket) }
}

// Asks for the lock. If the ticket's status isn't `:holding` at once, a later call lists it in
// `granted`. Either way, pass it to `release` in the end.
pub fn Arbiter.request(edit self, group: Size, mode: Mode, now: Ticks) -> Ticket {
  require group < @group_count(), now >= @now()

  if @try_reenter(group, mode, now) is some(holder) { return holder }

  @move_clock(now)
  @ledger.open_request(group, mode)
  request = Request { group, mode, asked_at: now }

  // Coming back within a slice takes no look at the other groups.
  if @owns_slice(group) and @may_reenter(request) {
    holder = @reenter(request)
    if mode == :read { @grant_waiters() }  // Another reader may have just finished cooling off.
    return holder
  }

  // A request that would go to the front of the line and be granted there needn't join it.
  is_first_of_group = not @requests.has_waiter(group)
  if is_first_of_group and @would_lead_line(group) and @may_enter(request, @line.size() + 1) {
    @start_turn(request)
    holder = @requests.add_holder(request)
    @grant_waiters()
    return holder
  }

  ticket = @requests.add_waiter(request)
  if is_first_of_group { @update_line(group) }
  @grant_waiters()
  @granted.retain(other => other != ticket)
  ticket
}

// Releases the lock if the ticket holds it, or else gives up waiting. Doing so twice is harmless.
pub fn Arbiter.release(edit self, ticket: Ticket, now: Ticks) {
  require now >= @now()

  if @try_leave(ticket, now) { return }

  @move_clock(now)
  status = @requests.status(ticket)
  request = @requests.get(ticket)
  if status != :finished {
    @requests.finish(ticket)
    if status == :holding { @end_hold(request) } else { @end_wait(request) }
    @ledger.close_request(request.group, request.mode)
  }

  // A sleeping thread takes far longer to wake than a brief hold lasts. So inside a slice, the lock
  // stays free until the next call, and a thread of the owner's that's awake may take it first.
  if @waiter_on_offer() is none { @grant_waiters() }
  if status == :holding and @is_free() { @open_shortcut(request.group) }
}

// Lets time pass, which may end a slice or a cooling-off period, and so grant the lock.
pub fn Arbiter.advance(edit self, now: Ticks) {
  require now >= @now()

  @move_clock(now)
  @grant_waiters()
}

// Says when `advance` is next needed, if no other call comes first. It may be early, but a free
// lock is never due to a waiter before then. Ask again after each call.
pub fn Arbiter.next_alarm(self) -> Alarm? {
  if @shortcut is not :taken(_, _) and @waiter_on_offer() is some(ticket) {
    return Alarm { at: @now(), ticket }
  }

  ticket = try @requests.first_waiting(try @first_in_line())
  request = @requests.get(ticket)

  // This ignores whether the lock is held, so that it stays put while a slice's owner comes and
  // goes.
  var at = @now()
  if @is_cooling_off(request.group, @line.size()) {
    at = try @ledger.stays_ahead_until(request.group)
  }

  if @slice is some(slice) and @is_held_up_by(slice, request) {
    at = max(at, try Ticks.of(slice.ends_at))
  }

  if at > @now() { Alarm { at, ticket } } else { none }
}

// How long anyone has held the lock, up to `now()`. It's the sum of the groups' `held`.
pub fn Arbiter.total_held(self) -> Ticks { @ledger.meter.total }

// Reports on a group, up to `now()`.
pub fn Arbiter.report(self, group: Size) -> GroupReport {
  require group < @group_count()

  var longest_wait = @longest_ended_waits[group]
  if @requests.first_waiting(group) is some(oldest) {
    longest_wait = max(longest_wait, @now() - @requests.get(oldest).asked_at)
  }

  GroupReport { weight: @ledger.weight(group), held: @ledger.meter.charged(group), longest_wait }
}

// Every call that's told the time begins here, unless it takes the shortcut.
fn Arbiter.move_clock(edit self, now: Ticks) {
  @granted.clear()
  @close_shortcut()
  if now == @now() { return }

  @ledger.advance(now)
  if @slice is some(slice) and slice.ends_at <= now { @slice = none }
}

fn Arbiter.first_in_line(self) -> Size? { @line.first(@ledger.class_usage)?.group }

// Whether a group that has no waiter would be served next, if it asked now.
fn Arbiter.would_lead_line(self, group: Size) -> Bool {
  if @slice is some(slice) and @requests.has_waiter(slice.owner) { return false }
  first = @line.first(@ledger.class_usage) else return true
  @ledger.usage(group) < first.usage
}

// This has to follow a change to a group's first waiter, or to whether it holds the lock.
fn Arbiter.update_line(edit self, group: Size) {
  if @requests.first_waiting(group) is some(ticket) {
    entry = Entry { group, usage: @ledger.usage(group), arrival: ticket.serial }
    @line.put(entry, @ledger.meter.is_holding(group), @ledger.class_usage)
  } else {
    @line.remove(group)
  }
}

inline fn Arbiter.grant_waiters(edit self) {
  while not @has_writer and @next_in_line() is some(ticket) {
    if not @may_enter(@requests.get(ticket), @line.size()) { return }
    @grant(ticket)
  }
}

fn Arbiter.grant(edit self, ticket: Ticket) {
  request = @requests.get(ticket)
  @requests.promote(ticket)
  @start_turn(request)
  @end_wait(request)
  @granted.push(ticket)
}

// Starts a hold for the slice's owner.
fn Arbiter.reenter(edit self, request: Request) -> Ticket {
  @start_hold(request)
  if @requests.has_waiter(request.group) { @update_line(request.group) }
  @requests.add_holder(request)
}

// Starts the hold of the request that's next in line, and a slice if none is running.
fn Arbiter.start_turn(edit self, request: Request) {
  if not @owns_slice(request.group) { @ledger.waive_cooling_off(request.group) }
  if @slice is none and @slice_length > 0 {
    @slice = Slice { owner: request.group, mode: request.mode, ends_at: @now() + @slice_length }
  }

  @start_hold(request)
}

// Returns the only waiter that may be granted next. Nobody passes it, even if it can't enter yet,
// so a stream of readers can't starve a writer.
fn Arbiter.next_in_line(self) -> Ticket? {
  if @first_in_slice() is some(ticket) { return ticket }
  @requests.first_waiting(try @first_in_line())
}

// Returns the first waiter of the running slice's owner, if the lock is free for it.
fn Arbiter.waiter_on_offer(self) -> Ticket? {
  if @is_free() { @first_in_slice() } else { none }
}

// A slice's owner may take a free lock ahead of its own waiters, but can't keep it from them by
// adding readers.
fn Arbiter.may_reenter(self, request: Request) -> Bool {
  @is_free() or (@has_room_for(request.mode) and not @requests.has_waiter(request.group))
}

// `in_line` is how many groups are waiting, which includes the request's own.
fn Arbiter.may_enter(self, request: Request, in_line: Size) -> Bool {
  if not @has_room_for(request.mode) { return false }
  if @slice is some(slice) and @is_held_up_by(slice, request) { return false }
  not @is_cooling_off(request.group, in_line)
}

// A group that's ahead of its share sits out, once its own slice is over. That's to leave the lock
// to active groups that aren't in line, so if there are none, the first in line needn't.
fn Arbiter.is_cooling_off(self, group: Size, in_line: Size) -> Bool {
  @ledger.is_ahead(group) and in_line < @ledger.active_groups() and not @owns_slice(group)
}

fn Arbiter.is_free(self) -> Bool { @ledger.meter.is_free() }

fn Arbiter.has_room_for(self, mode: Mode) -> Bool {
  match mode {
    :write => @is_free()
    :read => not @has_writer
  }
}

// A slice is for its owner alone, except that one which a reader won is open to other readers while
// its owner isn't waiting.
fn Arbiter.is_held_up_by(self, slice: Slice, request: Request) -> Bool {
  if slice.owner == request.group { return false }
  slice.mode == :write or request.mode == :write or @requests.has_waiter(slice.owner)
}

fn Arbiter.owns_slice(self, group: Size) -> Bool { @slice?.owner == group }

// Follows a request's leaving its queue, whether it was granted or withdrawn.
fn Arbiter.end_wait(edit self, request: Request) {
  waited = @now() - request.asked_at
  if waited > @longest_ended_waits[request.group] { @longest_ended_waits[request.group] = waited }
  @update_line(request.group)
}

fn Arbiter.start_hold(edit self, request: Request) {
  @has_writer = request.mode == :write
  @ledger.start_hold(request.group)
}

fn Arbiter.end_hold(edit self, request: Request) {
  @has_writer = false
  @ledger.end_hold(request.group)
  if @requests.has_waiter(request.group) { @update_line(request.group) }
}
