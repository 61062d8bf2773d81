// Runs simulated threads through the arbiter, for the tests of whole workloads.

import ../arbiter { Arbiter, Mode, Options, Ticket, Weight }

pub const options = Options { slice: 20, max_credit: 100, idle_after: 1000 }

// A thread that holds the lock for `hold` ticks and pauses for `pause`, over and over.
pub data Worker {
  group: Size,
  hold: Int,
  pause: Int = 0,
  period: Int? = none,  // If this is set, it pauses until the next multiple of it instead.
  mode: Mode = :write,
  starts_at: Int = 0,
  stops_at: Int = never_again,  // It asks only before this.
  is_busy: Bool = false,        // If so, it asks for each hold before it releases the last.
}

pub const never_again = 1 << 60

// A busy writer for each of the first groups.
pub fn busy_workers(groups: Size, hold: Int, starts_at: Int = 0) -> List<Worker> {
  List.filled_by(groups, group => Worker { group, hold, starts_at, is_busy: true })
}

pub type Activity = pausing_until(Int) | waiting(Ticket) | holding_until(Int, Ticket)

// `advance` is called `lateness` after each alarm, as a slow wake would have it.
pub data Run {
  arbiter: Arbiter,
  workers: List<Worker>,
  activities: List<Activity>,
  lateness: Int = 0,
  busy_ticks: Int = 0,
}

// The first groups are the borrowers.
pub fn Run.new(
  weights: [Weight],
  workers: [Worker],
  borrowers: Int = 0,
  chosen: Options = options,
) -> Run {
  var arbiter = Arbiter.new(chosen)
  for group, weight in weights {
    _ = arbiter.add_group(weight, is_borrower: group < borrowers)
  }

  Run { arbiter, workers, activities: workers.map(worker => :pausing_until(worker.starts_at)) }
}

// Goes from event to event, and lets the arbiter act only when a worker calls it or an alarm is
// due.
pub fn Run.until(edit self, end: Int) {
  while @arbiter.now() < end {
    var now = min(end, (@arbiter.next_alarm()?.at else end) + @lateness), actor: Int? = none
    for index, activity in @activities {
      if activity is :pausing_until(at) | :holding_until(at, _) and at < now {
        (now, actor) = (at, index)
      }
    }

    if @activities.any(activity => activity is :holding_until(_, _)) {
      @busy_ticks += now - @arbiter.now()
    }

    if actor is some(index) { @act(index, now) } else { @arbiter.advance(now) }
    @start_holds()
  }

  charged = List.filled_by(@arbiter.group_count(), group => @held(group)).sum()
  expect charged == @busy_ticks and @arbiter.total_held() == @busy_ticks
}

fn Run.act(edit self, index: Int, now: Int) {
  worker = @workers[index]
  if @activities[index] is :holding_until(_, ticket) {
    back_at = if worker.period is some(period) {
      (now + 1).round_up(period)
    } else {
      now + worker.pause
    }

    next_at = if back_at < worker.stops_at { back_at } else { never_again }
    @activities[index] = if worker.is_busy {
      :waiting(@arbiter.request(worker.group, worker.mode, now))
    } else {
      :pausing_until(next_at)
    }

    @arbiter.release(ticket, now)
  } else {
    @activities[index] = :waiting(@arbiter.request(worker.group, worker.mode, now))
  }
}

fn Run.start_holds(edit self) {
  var holders = 0, writers = 0
  for index, worker in @workers {
    if @activities[index] is :waiting(ticket) and @arbiter.status(ticket) == :holding {
      @activities[index] = :holding_until(@arbiter.now() + worker.hold, ticket)
    }

    if @activities[index] is :holding_until(_, _) {
      holders += 1
      if worker.mode == :write { writers += 1 }
    }
  }

  expect writers == 0 or holders == 1
}

pub fn Run.set_weight(edit self, group: Size, weight: Weight) {
  @arbiter.set_weight(group, weight, @arbiter.now())
  @start_holds()
}

pub fn Run.held(self, group: Size) -> Int { @arbiter.report(group).held }

pub fn Run.borrowed(self, group: Size) -> Int { @arbiter.report(group).borrowed }

pub fn Run.longest_wait(self, group: Size) -> Int { @arbiter.report(group).longest_wait }

// Adds a group that at once asks to write, and returns how long it waits.
pub fn Run.wait_of_newcomer(edit self, weight: Weight) -> Int {
  group = @arbiter.add_group(weight)
  @workers.push(Worker { group, hold: 0, pause: never_again })
  @activities.push(:pausing_until(@arbiter.now()))
  while @activities.last() != :pausing_until(never_again) { @until(@arbiter.now() + 100) }
  @longest_wait(group)
}
