// The requests that are waiting for the lock or holding it, with a queue for each group.
//
// The queues are doubly linked lists in one arena, so any request can leave in constant time, and a
// steady load allocates nothing.

part proofs/requests

import ./units { Mode, Ticks }

// Refers to one request. No two open requests have the same `slot`, and slots are small and reused,
// so a caller can index a list of its own by them. Serial numbers rise, and are never reused.
pub type Ticket { pub readonly slot: Size, pub readonly serial: Int }

pub Ticket is Equal

pub data Request { group: Size, mode: Mode, asked_at: Ticks }

pub type Status = waiting | holding | finished

type Slot { request: Request, serial: Int, status: Status, before: Size?, after: Size? }
type Queue { first: Size? = none, last: Size? = none }

pub type Requests {
  slots: List<Slot> = [],
  vacant: List<Size> = [],
  queues: List<Queue> = [],
  pub readonly last_serial: Int = 0,
}
  claim 0 <= @last_serial and every slot in @slots { 0 < slot.serial <= @last_serial }
  claim every slot in @slots {
    slot.status == :finished or slot.request.group < @queues.size
  }

  // No open request's slot is given to another.
  claim every slot in @vacant { slot < @slots.size and @slots[slot].status == :finished }
  claim every j in 0..@vacant.size {
    every i in 0..j { @vacant[i] != @vacant[j] }
  }

  // Each group's waiters are linked both ways, from the oldest to the newest.
  claim every group, queue in @queues {
    (queue.first is none) == (queue.last is none)
      and (queue.first is not some(first)
        or (waits_in(@slots, first, group) and @slots[first].before is none))
      and (queue.last is not some(last)
        or (waits_in(@slots, last, group) and @slots[last].after is none))
  }
  claim every at, slot in @slots {
    if slot.status == :waiting {
      if slot.before is some(other) {
        waits_in(@slots, other, slot.request.group)
          and @slots[other].after == at
          and @slots[other].serial < slot.serial
      } else {
        @queues.get(slot.request.group) is some(queue) and queue.first == at
      }
    }
  }
  claim every at, slot in @slots {
    if slot.status == :waiting {
      if slot.after is some(other) {
        waits_in(@slots, other, slot.request.group) and @slots[other].before == at
      } else {
        @queues.get(slot.request.group) is some(queue) and queue.last == at
      }
    }
  }

pub fn Requests.new() -> Requests {
  claim result.group_count() == 0 and result.waiting_groups() == 0 and result.write_count() == 0

  Requests {}
}

// Makes a queue for one more group. Groups are numbered from 0.
pub fn Requests.add_group(edit self) {
  claim @group_count() == (old self).group_count() + 1 and @is_like(old self)
  claim @front(@group_count() - 1) is none and @last_serial == old @last_serial
  claim @holder_count(@group_count() - 1) == 0 and @waiter_count(@group_count() - 1) == 0

  @queues.push(Queue {})
}

pub fn Requests.status(self, ticket: Ticket) -> Status {
  claim (result == :holding) == (@holder(ticket) is not none)
  claim (result == :waiting) == (@waiter(ticket) is not none)

  slot = @slots[ticket.slot]
  if slot.serial == ticket.serial { slot.status } else { :finished }
}

// Returns what was asked for. It means nothing if the ticket is finished.
pub fn Requests.get(self, ticket: Ticket) -> Request {
  claim if @holder(ticket) is some(request) { result == request }
  claim if @waiter(ticket) is some(request) { result == request }

  @slots[ticket.slot].request
}

pub fn Requests.has_waiter(self, group: Size) -> Bool {
  claim result == (@front(group) is not none)

  @queues[group].first is not none
}

// Returns the request that has waited longest in a group.
pub fn Requests.first_waiting(self, group: Size) -> Ticket? {
  claim result == @front(group)

  slot = try @queues[group].first
  Ticket { slot, serial: @slots[slot].serial }
}

// Returns the ticket that the next request will get.
pub fn Requests.next_ticket(self) -> Ticket {
  claim @is_next(result)

  Ticket { slot: @vacant.last() else @slots.size, serial: @last_serial + 1 }
}

// Does what adding a request and finishing it would, if a slot is vacant.
pub fn Requests.skip_ticket(edit self) {
  claim @group_count() == (old self).group_count() and @is_like(old self)
  claim @last_serial == old @last_serial + 1

  @last_serial += 1
}

// Records a request that holds the lock without having waited.
pub fn Requests.add_holder(edit self, request: Request) -> Ticket {
  proved require request.group < @group_count()
  claim (old self).is_next(result) and @last_serial == result.serial
  claim (old self).holder(result) is none and (old self).waiter(result) is none
  claim @holder(result) == request and @waiter(result) is none
  claim @differs_in(old self, result, request.group)

  @last_serial += 1
  filled = Slot { request, serial: @last_serial, status: :holding, before: none, after: none }
  fill(edit @slots, edit @vacant, filled)
}

// Records a request at the back of its group's queue.
pub fn Requests.add_waiter(edit self, request: Request) -> Ticket {
  claim (old self).is_next(result) and @last_serial == result.serial
  claim (old self).holder(result) is none and (old self).waiter(result) is none
  claim @waiter(result) == request and @holder(result) is none
  claim @differs_in(old self, result, request.group)
  claim @front(request.group) == ((old self).front(request.group) else result)

  edit queue = @queues[request.group]
  @last_serial += 1
  filled = Slot { request, serial: @last_serial, status: :waiting, before: queue.last, after: none }
  ticket = fill(edit @slots, edit @vacant, filled)
  if queue.last is some(slot) {
    @slots[slot].after = ticket.slot
  } else {
    queue.first = ticket.slot
  }

  queue.last = ticket.slot
  ticket
}

// Turns a waiter into a holder.
pub fn Requests.promote(edit self, ticket: Ticket) {
  require @status(ticket) == :waiting
  claim (old self).waiter(ticket) is some(request)
    and @holder(ticket) == request
    and @waiter(ticket) is none
    and @differs_in(old self, ticket, request.group)
  claim @last_serial == old @last_serial

  unlink(edit @slots, edit @queues, ticket.slot)
  @slots[ticket.slot].status = :holding
}

// Forgets a waiter or a holder.
pub fn Requests.finish(edit self, ticket: Ticket) {
  require @status(ticket) != :finished
  claim @holder(ticket) is none and @waiter(ticket) is none
  claim if (old self).holder(ticket) is some(held) { @differs_in(old self, ticket, held.group) }
  claim if (old self).waiter(ticket) is some(asked) { @differs_in(old self, ticket, asked.group) }
  claim @last_serial == old @last_serial

  if @slots[ticket.slot].status == :waiting { unlink(edit @slots, edit @queues, ticket.slot) }
  @slots[ticket.slot].status = :finished
  @vacant.push(ticket.slot)
}

fn fill(edit slots: List<Slot>, edit vacant: List<Size>, take filled: Slot) -> Ticket {
  serial = filled.serial
  if vacant.pop() is some(slot) {
    slots[slot] = filled
    return Ticket { slot, serial }
  }

  slots.push(filled)
  Ticket { slot: slots.size - 1, serial }
}

fn unlink(edit slots: [Slot], edit queues: [Queue], slot: Size) {
  Slot { request, before, after, .. } = slots[slot]
  edit queue = queues[request.group]
  if before is some(other) { slots[other].after = after } else { queue.first = after }
  if after is some(other) { slots[other].before = before } else { queue.last = before }
}

spec fn waits_in(slots: [Slot], at: Int, group: Int) -> Bool {
  slots.get(at) is some(slot) and slot.status == :waiting and slot.request.group == group
}

// What a ticket asked for, if it holds the lock.
pub spec fn Requests.holder(self, ticket: Ticket) -> Request? {
  opaque
  slot = try @slots.get(ticket.slot)
  if slot.serial == ticket.serial and slot.status == :holding { slot.request } else { none }
}

// The same, if it's waiting.
pub spec fn Requests.waiter(self, ticket: Ticket) -> Request? {
  opaque
  slot = try @slots.get(ticket.slot)
  if slot.serial == ticket.serial and slot.status == :waiting { slot.request } else { none }
}

// The ticket at the front of a group's queue.
pub spec fn Requests.front(self, group: Int) -> Ticket? {
  opaque
  slot = try (try @queues.get(group)).first
  Ticket { slot, serial: (try @slots.get(slot)).serial }
}

pub spec fn Requests.group_count(self) -> Int { @queues.size }

pub spec fn Requests.holder_count(self, group: Int) -> Int {
  opaque
  @slots.count(slot => slot.status == :holding and slot.request.group == group)
}

pub spec fn Requests.waiter_count(self, group: Int) -> Int {
  opaque
  @slots.count(slot => slot.status == :waiting and slot.request.group == group)
}

// How many writes hold the lock or wait for it.
pub spec fn Requests.write_count(self) -> Int {
  opaque
  @slots.count(slot => slot.status != :finished and slot.request.mode == :write)
}

pub spec fn Requests.is_write(self, ticket: Ticket) -> Bool {
  @holder(ticket)?.mode == :write or @waiter(ticket)?.mode == :write
}

pub spec fn Requests.waiting_groups(self) -> Int {
  opaque
  @queues.count(queue => queue.first is not none)
}

// Whether all that differs from `earlier` is one ticket of `group`'s, and the counts show it.
pub spec fn Requests.differs_in(self, earlier: Requests, ticket: Ticket, group: Int) -> Bool {
  holders = Int(@holder(ticket) is not none) - Int(earlier.holder(ticket) is not none)
  waiters = Int(@waiter(ticket) is not none) - Int(earlier.waiter(ticket) is not none)
  fronts = Int(@front(group) is not none) - Int(earlier.front(group) is not none)
  @group_count() == earlier.group_count()
    and @last_serial >= earlier.last_serial
    and @waiting_groups() == earlier.waiting_groups() + fronts
    and @write_count()
      == earlier.write_count() + Int(@is_write(ticket)) - Int(earlier.is_write(ticket))
    and every other: Ticket { other == ticket or @holder(other) == earlier.holder(other) }
    and every other: Ticket { other == ticket or @waiter(other) == earlier.waiter(other) }
    and every other in 0..@group_count() {
      @holder_count(other) == earlier.holder_count(other) + if other == group { holders } else { 0 }
    }
    and every other in 0..@group_count() {
      @waiter_count(other) == earlier.waiter_count(other) + if other == group { waiters } else { 0 }
    }
    and every other in 0..@group_count() {
      (other == group and waiters != 0) or @front(other) == earlier.front(other)
    }
}

// Whether the same requests are open as in `earlier`.
pub spec fn Requests.is_like(self, earlier: Requests) -> Bool {
  @waiting_groups() == earlier.waiting_groups()
    and @write_count() == earlier.write_count()
    and every ticket: Ticket { @holder(ticket) == earlier.holder(ticket) }
    and every ticket: Ticket { @waiter(ticket) == earlier.waiter(ticket) }
    and every group in 0..@group_count() { @holder_count(group) == earlier.holder_count(group) }
    and every group in 0..@group_count() { @waiter_count(group) == earlier.waiter_count(group) }
    and every group in 0..@group_count() { @front(group) == earlier.front(group) }
}

pub spec fn Requests.is_next(self, ticket: Ticket) -> Bool {
  ticket.slot == (@vacant.last() else @slots.size) and ticket.serial == @last_serial + 1
}
