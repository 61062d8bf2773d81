const export_job = 0
const desk = 1
const audit = 2

// With an `idle_after` of 0, a group counts only while it has a request open.
fn arbiter_for(weights: [Weight], slice: Ticks = 0, idle_after: Ticks = 0) -> Arbiter {
  var arbiter = Arbiter.new(Options { slice, max_credit: 1000, idle_after })
  for weight in weights { _ = arbiter.add_group(weight) }
  arbiter
}

test "a writer waits for every reader, and later readers wait for the writer" {
  var arbiter = arbiter_for([1, 1, 1])
  first = arbiter.request(export_job, :read, 0)
  second = arbiter.request(audit, :read, 0)
  writer = arbiter.request(desk, :write, 0)
  late = arbiter.request(audit, :read, 10)
  expect [first, second].all(reader => arbiter.status(reader) == :holding)

  arbiter.release(first, 20)
  expect arbiter.granted == []
  arbiter.release(second, 30)
  expect arbiter.granted == [writer]
  arbiter.release(writer, 31)
  expect arbiter.granted == [late]
}

test "a free lock goes to the group that's furthest behind for its weight" {
  var arbiter = arbiter_for([1, 10, 1])
  arbiter.release(arbiter.request(export_job, :write, 0), 10)
  arbiter.release(arbiter.request(desk, :write, 10), 60)
  holder = arbiter.request(audit, :write, 60)

  // The desk has held the lock five times as long and asks later, but has ten times the weight.
  _ = arbiter.request(export_job, :write, 61)
  from_desk = arbiter.request(desk, :write, 62)
  arbiter.release(holder, 63)
  expect arbiter.granted == [from_desk]
}

test "a group's own requests are served in order" {
  var arbiter = arbiter_for([1], slice: 100)
  tickets = [Mode.read, :write, :read, :read].map(mode => arbiter.request(0, mode, 0))
  arbiter.release(tickets[0], 1)
  expect arbiter.granted == [tickets[1]]
  arbiter.release(tickets[1], 2)
  expect arbiter.granted == [tickets[2], tickets[3]]
}

test "a slice's owner comes back ahead of the line until the slice ends" {
  var arbiter = arbiter_for([1, 1], slice: 10)
  first = arbiter.request(desk, :write, 0)
  waiter = arbiter.request(export_job, :write, 0)
  arbiter.release(first, 1)

  again = arbiter.request(desk, each(Mode.all), 9)
  expect arbiter.status(again) == :holding
  arbiter.release(again, 9)
  expect arbiter.status(waiter) == :waiting

  too_late = arbiter.request(desk, :write, 10)
  expect arbiter.granted == [waiter] and arbiter.status(too_late) == :waiting
}

fn enters_others_slice(won_by: Mode, wanted: Mode) -> Bool {
  var arbiter = arbiter_for([1, 1, 1], slice: 10)
  arbiter.release(arbiter.request(desk, won_by, 0), 1)
  ticket = arbiter.request(audit, wanted, 2)
  arbiter.status(ticket) == :holding
}

test enters_others_slice {
  :read, :read   => true
  :read, :write  => false
  :write, :read  => false
  :write, :write => false
}

test "a writer that gives up lets in the readers behind it" {
  var arbiter = arbiter_for([1])
  _ = arbiter.request(0, :read, 0)
  writer = arbiter.request(0, :write, 0)
  reader = arbiter.request(0, :read, 0)
  arbiter.release(writer, 5)
  expect arbiter.granted == [reader] and arbiter.status(writer) == :finished
}

test "releasing a ticket again doesn't release the one that took its slot" {
  var arbiter = arbiter_for([1])
  first = arbiter.request(0, :write, 0)
  arbiter.release(first, 1)
  second = arbiter.request(0, :write, 1)
  arbiter.release(first, 2)
  expect second.slot == first.slot and arbiter.status(second) == :holding
}
