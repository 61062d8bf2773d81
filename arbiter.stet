// Decides who holds the lock. It has no clock and never waits: each call is told the time, in any
// unit, so it suits an event loop or a simulation. For a lock that blocks, see fairlock.stet.

pub module

part books, shortcut

import ./core/ledger { Ledger }
import ./core/line { Entry, Line }
import ./core/requests { Request, Requests }
import ./core/units

pub type Ticks = units.Ticks
pub type Weight = units.Weight
pub type Mode = units.Mode
pub type Ticket = requests.Ticket
pub type Status = requests.Status

pub data Options {
  // How long a group that wins the lock can come back without waiting in line.
  slice: Ticks,
  // The most holding time that a group can be owed for having stayed away.
  max_credit: Ticks,
  // How long after its last request a group keeps its share, so that heavy users sit out for it.
  idle_after: Ticks,
}

// When to call `advance`, which may be at once, and the waiter that may be granted then.
pub data Alarm { at: Ticks, ticket: Ticket }

pub data GroupReport {
  weight: Weight,
  // The time that the group has been charged, which includes its part of any overlap of readers.
  held: Ticks,
  // This counts a wait that was given up, or that's still going on.
  longest_wait: Ticks,
}

pub type Arbiter {
  books: Books,
  shortcut: Shortcut = :closed,

  // The waiting requests that were given the lock by the latest call that was told the time.
  pub readonly granted: List<Ticket> = [],
}

pub fn Arbiter.new(options: Options) -> Arbiter { Arbiter { books: Books.new(options) } }

// Adds a group, and returns its number. Groups are numbered from 0.
pub fn Arbiter.add_group(edit self, weight: Weight) -> Size {
  @books.add_group(weight)
  @group_count() - 1
}

pub fn Arbiter.group_count(self) -> Size { @books.ledger.group_count() }

// The latest time that a call was told. No call may be told an earlier one.
pub fn Arbiter.now(self) -> Ticks { @books.ledger.now }

// Says how a request stands. The ticket has to come from this arbiter.
pub fn Arbiter.status(self, ticket: Ticket) -> Status {
  if @is_shortcut_holder(ticket) { :holding } else { @books.requests.status(ticket) }
}

// Asks for the lock. If the ticket's status isn't `:holding` at once, a later call lists it in
// `granted`. Either way, pass it to `release` in the end.
pub fn Arbiter.request(edit self, group: Size, mode: Mode, now: Ticks) -> Ticket {
  require group < @group_count(), now >= @now()

  if @try_reenter(group, mode, now) is some(holder) { return holder }

  @close_shortcut()
  @books.request(group, mode, now, edit @granted)
}

// Releases the lock if the ticket holds it, or else gives up waiting. Doing so twice is harmless.
pub fn Arbiter.release(edit self, ticket: Ticket, now: Ticks) {
  require now >= @now()

  if @try_leave(ticket, now) { return }

  @close_shortcut()
  if @books.release(ticket, now, edit @granted) is some(group) and @books.allows_shortcut(group) {
    @shortcut = :open(group)
  }
}

// Lets time pass, which may end a slice or a cooling-off period, and so grant the lock.
pub fn Arbiter.advance(edit self, now: Ticks) {
  require now >= @now()

  @close_shortcut()
  @books.advance(now, edit @granted)
}

// Says when `advance` is next needed, if no other call comes first. It may be early, but a free
// lock is never due to a waiter before then. Ask again after each call.
pub fn Arbiter.next_alarm(self) -> Alarm? {
  if @shortcut is not :taken(_, _) and @books.waiter_on_offer() is some(ticket) {
    return Alarm { at: @now(), ticket }
  }

  @books.line_alarm()
}

// How long anyone has held the lock, up to `now()`. It's the sum of the groups' `held`.
pub fn Arbiter.total_held(self) -> Ticks { @books.ledger.meter.total }

// Reports on a group, up to `now()`.
pub fn Arbiter.report(self, group: Size) -> GroupReport {
  require group < @group_count()

  GroupReport {
    weight: @books.ledger.weight(group),
    held: @books.ledger.meter.charged(group),
    longest_wait: @books.longest_wait(group),
  }
}
