// Keeps a waiter on a busy core from making others oversleep.
//
// The waiter that the arbiter's alarm names may not get to run. So if another could be let in by
// then, as a reader can beside it, a *lookout* on every core keeps that time too. A package can't
// tell which core it's on, but a unit of work stays on one, so each unit that's waiting has a
// lookout.

part of fairlock

// Brief calls move the alarm all the time, and lookouts that followed it would slow them down. So
// they rest for this many microseconds between rounds, and longer the more of them there are.
const shortest_rest = 1000
const rest_per_lookout = 20

// Every lookout will look by `ends_at`. They needn't before `rested_at`.
data Round { ends_at: Int = 0, rested_at: Int = 0, rest: Int = 0 }

// Starts a round if one is needed, or brings its end forward.
fn LockState.call_lookouts(edit self, alarm: Alarm) {
  is_over = @round.ends_at <= @arbiter.now()
  if not is_over and @round.ends_at == @round.rested_at { return }

  due_at = @arbiter.others_due_at(alarm) else return
  rested_at = if is_over { @round.ends_at + @round.rest } else { @round.rested_at }
  ends_at = max(due_at, rested_at)
  if not is_over and @round.ends_at <= ends_at { return }

  lookouts = @roster.lookouts()
  @round = Round { ends_at, rested_at, rest: shortest_rest + lookouts.size * rest_per_lookout }
  for lookout in lookouts { @wake_by(lookout, ends_at) }
}

// Takes a ticket off the roster, once it's no longer waiting.
inline fn LockState.relieve(edit self, ticket: Ticket) {
  successor = @roster.remove(ticket) else return
  if @round.ends_at > @arbiter.now() { @wake_by(successor, @round.ends_at) }
}

// Returns the round's end, if a waiter is a lookout and that's later than `now`.
fn LockState.watch_until(self, ticket: Ticket, now: Int) -> Int? {
  if @round.ends_at > now and @roster.is_lookout(ticket) { @round.ends_at } else { none }
}
