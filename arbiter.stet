// Decides who holds the lock. It has no clock and never waits: each call is told the time, in any
// unit, so it suits an event loop or a simulation. For a lock that blocks, see fairlock.stet.

pub module

part books, shortcut, terms, proofs/books
part books/alarms
part books/clock
part books/grants
part books/lending
part books/reviews
part books/tickets
part books/weights

import ./core/ledger { Ledger, SliceStart, Standing }
import ./core/line { Entry, Line }
import ./core/loans { Loans }
import ./core/requests { Request, Requests }
import ./core/spares { Spares }
import ./core/units

pub type Ticks = units.Ticks
pub type Weight = units.Weight
pub type Mode = units.Mode
pub type Ticket = requests.Ticket
pub type Status = requests.Status

pub data Options {
  // How long a group that wins the lock can come back without waiting in line.
  slice: Ticks,
  // The most holding time that a group can be owed for having stayed away.
  max_credit: Ticks,
  // How long after its last request a group keeps its share, so that heavy users sit out for it.
  idle_after: Ticks,
  // How long a slice's owner can stay away before its slice ends early. By default it never does.
  linger: Ticks = (1 << 62) - 1,
}

// When to call `advance`, which may be at once, and a waiter that can keep that time.
pub data Alarm { at: Ticks, ticket: Ticket }

pub data GroupReport {
  weight: Weight,
  // The time that the group has been charged, which includes its part of any overlap of readers.
  held: Ticks,
  // This counts a wait that was given up, or that's still going on.
  longest_wait: Ticks,
  // The part of `held` that was on loan, and not yet recalled.
  borrowed: Ticks = 0,
}

pub type Arbiter {
  books: Books,
  shortcut: Shortcut = :closed,

  // The waiting requests that were given the lock by the latest call that was told the time.
  pub readonly granted: List<Ticket> = [],
}
  claim @books.is_sound()
    and @books.is_settled()
    and @books.spares_readers()
    and @books.recalls_loans()
    and @has_sound_shortcut()

  // Each tick in which anyone held the lock is charged once, and only to groups that held it.
  claim every method {
    @total_held()
      == (old self).total_held() + if (old self).is_held() { @now() - (old self).now() } else { 0 }
  }
  claim every method {
    every group: Int {
      @charge(group) == (old self).charge(group)
        or (@charge(group) > (old self).charge(group) and (old self).is_held_by(group))
    }
  }

  // In a slice, a hold is begun only by its owner, or by a reader if a reader won it. Except for
  // the owner's, no hold begins while a group that's further behind is left waiting.
  claim every method {
    every ticket: Ticket {
      if @holder(ticket) is some(held) and (old self).holder(ticket) is none {
        if @surviving_slice(old self) is some(slice) {
          held.group == slice.owner
            or (slice.mode == :read and held.mode == :read and @no_waiter_is_behind(held.group))
        } else {
          @no_waiter_is_behind(held.group)
        }
      }
    }
  }

  // A slice is never made longer, and is cut short exactly when its owner has been away for
  // `linger`. A new one goes to a group that's furthest behind.
  claim every method {
    if @surviving_slice(old self) is some(running) {
      @books.slice == running
    } else if @books.slice is some(slice) {
      slice.ends_at == @now() + (old @books).slice_length and @no_waiter_is_behind(slice.owner)
    } else {
      true
    }
  }

  // The options never change.
  claim every method { @books.has_options_of(old @books) }

  // A group's break is timed from the end of its last request.
  claim every method {
    every group: Int {
      if @is_away(group) and not (old self).is_away(group) {
        @standing(group).left_at == @now()
      } else {
        group >= (old self).group_count()
          or @standing(group).left_at == (old self).standing(group).left_at
      }
    }
  }

  // Until it next leaves, only `set_weight` changes its weight or restates what it left with.
  claim every method except [set_weight] {
    every group in 0..(old self).group_count() {
      (@is_away(group) and not (old self).is_away(group)) or @books.has_left_as(old @books, group)
    }
  }

// A writer never overlaps anyone.
pub proof fn Arbiter.keeps_writers_alone(self) {
  claim every writer: Ticket {
    every other: Ticket {
      if @holder(writer)?.mode == :write and @holder(other) is not none { other == writer }
    }
  }

  @books.reflects_tickets()
}

// Outside a slice, the lock is left free only if every waiter is ahead of its share, and some
// active group isn't in line.
pub proof fn Arbiter.keeps_lock_in_use(self) {
  claim if @books.slice is none and not @is_held() {
    every ticket: Ticket {
      if @waiter(ticket) is some(asked) {
        @lag(asked.group) < 0 and @books.requests.waiting_groups() < @books.ledger.active_groups()
      }
    }
  }

  @matches_books()
}

// A group has gone once it has neither held nor waited for `linger`, and then it owns no slice.
pub proof fn Arbiter.ends_deserted_slices(self, group: Int, time: Int) {
  claim @is_gone(group, time)
    == (@is_away(group) and time >= @standing(group).left_at + @books.linger)
  claim @books.slice is not some(slice) or not @is_gone(slice.owner, @now())

  @matches_books()
}

// While no writer is active, nobody sits out. A reader can wait only for a slice that a write won,
// or behind a waiter of the slice's owner.
pub proof fn Arbiter.spares_readers(self) {
  claim if not @is_writer_active() {
    every ticket: Ticket {
      @waiter(ticket) is none
        or (@books.slice is some(slice)
          and (slice.mode == :write or @books.requests.front(slice.owner) is not none))
    }
  }

  @books.reflects_tickets()
  @books.requests.counts_writes()
}

// A loan that hasn't been recalled is a hold beside no other group's and outside any slice. Its
// group is still in debt, and every waiter is sitting out.
pub proof fn Arbiter.lends_only_idle_time(self, ticket: Ticket) {
  claim if @books.loans.lent_to is some(borrower) {
    @is_held_by(borrower)
      and @lag(borrower) < 0
      and @books.slice is none
      and (@holder(ticket) is not some(held) or held.group == borrower)
      and (@waiter(ticket) is not some(asked) or @sits_out(asked))
  }

  @books.reflects_tickets()
  @books.requests.counts_writes()
}

// A group that has been away for `idle_after` no longer has a share.
pub proof fn Arbiter.retires_idle_groups(self, group: Int) {
  claim if @is_away(group) and @now() >= @standing(group).left_at + @books.ledger.idle_after {
    not @standing(group).is_active
  }

  claim @is_away(group) or @standing(group).is_active

  @matches_books()
}

pub fn Arbiter.new(options: Options) -> Arbiter {
  claim result.total_held() == 0 and result.now() == 0 and result.group_count() == 0
  claim result.books.slice_length == options.slice and result.books.slice is none
  claim result.books.linger == options.linger and result.writers_idle_at() == 0
  claim result.books.ledger.max_credit == options.max_credit
  claim result.books.ledger.idle_after == options.idle_after

  Arbiter { books: Books.new(options) }
}

// Tells the arbiter that its alarms are kept by a timer, which can be late by far more than
// `linger`. A slice that ends early then keeps a waiter out until the timer fires, so it uses up
// its owner's credit until then, or else for its full length.
internal fn Arbiter.expect_late_alarms(edit self) { @books.has_late_alarms = true }

// Adds a group, and returns its number. Groups are numbered from 0. It starts level with its share
// as of `now()`, so call `advance` first if time has passed. This leaves `granted` as it was.
//
// A borrower is lent the lock while it's sitting out, if the lock would otherwise stay free.
pub fn Arbiter.add_group(edit self, weight: Weight, is_borrower: Bool = false) -> Size {
  claim result == (old self).group_count() and @standing(result).weight == weight
  claim @writers_idle_at() == (old self).writers_idle_at()
  claim every ticket: Ticket {
    @holder(ticket) == (old self).holder(ticket) and @waiter(ticket) == (old self).waiter(ticket)
  }

  @books.add_group(weight, is_borrower)
  @group_count() - 1
}

pub fn Arbiter.group_count(self) -> Size { @books.ledger.group_count() }

// The latest time that a call was told. No call may be told an earlier one.
pub fn Arbiter.now(self) -> Ticks { @books.ledger.now }

// Says how a request stands. The ticket has to come from this arbiter.
pub fn Arbiter.status(self, ticket: Ticket) -> Status {
  claim (result == :holding) == (@holder(ticket) is not none)
  claim (result == :waiting) == (@waiter(ticket) is not none)

  if @is_shortcut_holder(ticket) { :holding } else { @books.requests.status(ticket) }
}

// Asks for the lock. If the ticket's status isn't `:holding` at once, a later call lists it in
// `granted`. Either way, pass it to `release` in the end.
pub fn Arbiter.request(edit self, group: Size, mode: Mode, now: Ticks) -> Ticket {
  require group < @group_count(), now >= @now()
  claim @now() == now and not (old self).is_open(result) and @lists_grants_since(old self)
  claim (@holder(result) else @waiter(result)) == Request { group, mode, asked_at: now }
  claim every other: Ticket { other == result or @keeps(old self, other) }
  claim @writers_idle_at() == (old self).writers_idle_at()

  // A group comes back with no more credit than its break allows. (Another's grant can move par.)
  claim if (old self).is_away(group) and @granted.is_empty() {
    @lag(group) <= @books.ledger.credit_limit((old self).standing(group))
  }

  proof @matches_books()
  if @try_reenter(group, mode, now) is some(holder) { return holder }

  @close_shortcut()
  proof @matches_books()
  spec closed = @books
  ticket = @books.request(group, mode, now, edit @granted)
  prove @surviving_slice(old self) == @books.surviving_slice(closed)
  proof @matches_books()
  proof @books.reflects_tickets()
  ticket
}

// Releases the lock if the ticket holds it, or else gives up waiting. Doing so twice is harmless.
pub fn Arbiter.release(edit self, ticket: Ticket, now: Ticks) {
  require now >= @now()
  claim @now() == now and not @is_open(ticket) and @lists_grants_since(old self)
  claim every other: Ticket { other == ticket or @keeps(old self, other) }
  claim @times_writers_since(old self, ticket)

  if @try_leave(ticket, now) { return }

  @close_shortcut()
  proof @matches_books()
  spec closed = @books
  leaver = @books.release(ticket, now, edit @granted)
  prove @surviving_slice(old self) == @books.surviving_slice(closed)
  proof @books.reflects_tickets()
  proof @books.is_taken_by_grants(@granted)
  if leaver is some(group) and @books.allows_shortcut(group) { @shortcut = :open(group) }
  proof @matches_books()
}

// Lets time pass, which may end a slice or a cooling-off period, and so grant the lock.
pub fn Arbiter.advance(edit self, now: Ticks) {
  require now >= @now()
  claim @now() == now and @lists_grants_since(old self)
  claim every ticket: Ticket { @keeps(old self, ticket) }
  claim @writers_idle_at() == (old self).writers_idle_at()

  @close_shortcut()
  proof @matches_books()
  spec closed = @books
  @books.advance(now, edit @granted)
  prove @surviving_slice(old self) == @books.surviving_slice(closed)
  proof @matches_books()
  proof @books.reflects_tickets()
}

// Lets time pass as `advance` does, and gives a group a new weight from `now` on. A group that's
// ahead of its share stays so by the same ticks of holding, and any other keeps its place in line.
pub fn Arbiter.set_weight(edit self, group: Size, weight: Weight, now: Ticks) {
  require group < @group_count(), now >= @now()
  claim @now() == now and @lists_grants_since(old self) and @standing(group).weight == weight
  claim every ticket: Ticket { @keeps(old self, ticket) }
  claim every other: Int { other == group or @books.has_left_as(old @books, other) }
  claim @writers_idle_at() == (old self).writers_idle_at()

  @close_shortcut()
  proof @matches_books()
  spec closed = @books
  @books.set_weight(group, weight, now, edit @granted)
  prove @surviving_slice(old self) == @books.surviving_slice(closed)
  proof @matches_books()
  proof @books.reflects_tickets()
}

// Says when `advance` is next needed, if no other call comes first. It may be early, but the lock
// is never due to a waiter before then, and nor is a loan or its recall. Ask again after each call.
pub fn Arbiter.next_alarm(self) -> Alarm? {
  if @shortcut is not :taken(_, _) and @books.waiter_on_offer() is some(ticket) {
    return Alarm { at: @now(), ticket }
  }

  @books.line_alarm()
}

// Given `next_alarm()`, returns a time before which no other waiter than the alarm's can be let in,
// or none if time alone can't do that. A reader may be joined, and a writer only passed.
internal fn Arbiter.others_due_at(self, alarm: Alarm) -> Ticks? {
  Request { group, mode, .. } = @books.requests.get(alarm.ticket)
  if mode == :write { return @books.stays_first_until(group) }
  if @books.line.size() > 1 or @books.ledger.open_requests(group) > 1 { alarm.at } else { none }
}

// Whether a group holds the lock, and only holders keep out the next waiter, which is another
// group's. That's as of `now()`, so call `advance` first if time has passed.
pub fn Arbiter.should_give_way(self, group: Size) -> Bool {
  require group < @group_count()
  claim result
    == (@is_held_by(group)
      and @next_waiter() is some(asked)
      and asked.group != group
      and not @sits_out(asked)
      and not @waits_for_slice(asked))

  proof @matches_books()
  proof @books.reflects_tickets()
  proof @books.requests.counts_writes()
  is_holding =
    @books.ledger.meter.is_holding(group) or (@shortcut is :taken(owner, _) and owner == group)
  is_holding and @books.is_due_to_other(group)
}

// How long anyone has held the lock, up to `now()`. It's the sum of the groups' `held`.
pub fn Arbiter.total_held(self) -> Ticks {
  claim result == range_list(0, @group_count()).sum(group => @charge(group))

  proof @books.ledger.meter.adds_up()
  @books.ledger.meter.total
}

// Reports on a group, up to `now()`.
pub fn Arbiter.report(self, group: Size) -> GroupReport {
  require group < @group_count()
  claim result.held == @charge(group) and result.weight == @standing(group).weight

  GroupReport {
    weight: @books.ledger.weight(group),
    held: @books.ledger.meter.charged(group),
    longest_wait: @books.longest_wait(group),
    borrowed: @books.loans.borrowed(group),
  }
}
